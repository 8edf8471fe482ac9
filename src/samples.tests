// What the tests of several modules share.
import ./catalog { Catalog }
import ./job
import ./plan { Plan }
import ./space { Direction }

pub const shop_table: [u8] = embed "../examples/fittings.csv"

pub fn shop() -> Catalog { catalog.read(shop_table.utf8_lossy()) }
pub fn planned(text: Str) -> Plan { plan.make(job.read(text), shop()) }

// A socket's measurements. There are so few that ties are common, and so are bushes that sink.
pub type Measure = Int where 1 <= it <= 9
pub data Cup { depth: Measure, face: Measure } where depth <= face

// Pushes each part home in the one before it. Returns how far from the fitting's center the pipe
// stops, and how far the parts reach.
pub fn measured(parts: [Cup]) -> (Int, Int) {
  var bottom = 0, ends = List<Int>()
  for part in parts {
    ends.push(bottom + part.face)
    bottom += part.face - part.depth
  }

  (bottom, ends.max() else panic("there's a fitting"))
}

pub table Bore | diameter: Int {
  small        | 15
  medium       | 22
  large        | 28
}

// These lengths fall on both sides of what the shop's fittings need.
pub type Length = Int where 1 <= it <= 300

pub data Leg { direction: Direction, length: Length, bore: Bore }

// A leg of the main, which may have a branch at its start.
pub data Step { leg: Leg, branch: Leg? }

fn said(leg: Leg, direction: Direction) -> Text {
  "{direction.name} {leg.length} mm in {leg.bore.diameter}"
}

// Writes a job that the shop can fit, by turning any leg that couldn't be joined as it is.
pub fn job_text(first: Leg, steps: [Step]) -> Text {
  var text = said(first, first.direction), heading = first.direction
  for step in steps {
    if step.branch is some(branch) {
      is_in_line = branch.direction == heading or branch.direction == heading.opposite()
      side = if is_in_line { heading.left() else :east } else { branch.direction }
      text.add("\nbranch {said(branch, side)}, back")
      if step.leg.direction == side.opposite() { heading = side.opposite() }
    } else if step.leg.direction != heading.opposite() {
      heading = step.leg.direction
    }

    text.add("\n{said(step.leg, heading)}")
  }

  text
}
