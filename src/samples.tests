// What the tests of several modules share.
import random
import ./catalog { Catalog, Shape }
import ./cutting { Mm }
import ./job { Job, Run }
import ./plan { Plan }
import ./space { Direction }

pub const shop_table: [u8] = embed "../examples/fittings.csv"

pub fn shop() -> Catalog { catalog.read(shop_table.utf8_lossy()) }

// With no stock lengths, every run is one piece, and pipe is picked by the millimeter.
fn shop_fittings() -> Catalog { Catalog { ..shop(), lengths: [] } }
pub fn planned(text: Str) -> Plan { plan.make(job.read(text), shop_fittings()) }

// The table for the cases that were worked out by hand. It has no coupling for 15 mm pipe.
pub const small_table = """
  code,kind,size,face,depth,length,description
  E15,elbow,15,20,11,,Copper elbow 15
  E22,elbow,22,28,16,,Copper elbow 22
  E22-15,elbow,22x15,26x23,16x11,,Copper reducing elbow 22 x 15
  T15,tee,15,20,11,,Copper tee 15
  T22,tee,22,29,16,,Copper tee 22
  T22-22-15,tee,22x22x15,25x25x24,16x16x11,,Copper reducing tee 22 x 22 x 15
  T22-15-15,tee,22x15x15,25x23x24,16x11x11,,Copper reducing tee 22 x 15 x 15
  C22,coupling,22,17,16,,Copper coupling 22
  R22-15,reducer,22x15,19x14,16x11,,Copper reducing coupling 22 x 15
  B22-15,bush,22x15,32,11,,Copper fitting reducer 22 x 15
  P22-3,pipe,22,,,3000,Copper tube 22 x 3 m
  P22-2,pipe,22,,,2000,Copper tube 22 x 2 m
  P15-3,pipe,15,,,3000,
  """

pub fn small_table_without(codes: [Str]) -> Text {
  small_table.lines().filter(row => not codes.has(row.cut(',').0)).join("\n")
}

// The shop's fittings, with no 28 mm lengths, and others so short that many runs are split.
pub fn offcut_shop() -> Catalog {
  lengths = catalog.read("""
    code,kind,size,face,depth,length
    P22-600,pipe,22,,,600
    P15-500,pipe,15,,,500
    P22-900,pipe,22,,,900
    P22-750,pipe,22,,,750
    """).lengths
  Catalog { ..shop(), lengths }
}

// A socket's measurements. There are so few that ties are common, and so are bushes that sink.
pub type Measure = Int where 1 <= it <= 9
pub data Cup { depth: Measure, face: Measure } where depth <= face

// Pushes each part home in the one before it. Returns how far from the fitting's center the pipe
// stops, and how far the parts reach.
pub fn measured(parts: [Cup]) -> (Int, Int) {
  var bottom = 0, ends = List<Int>()
  for part in parts {
    ends.push(bottom + part.face)
    bottom += part.face - part.depth
  }

  (bottom, ends.max() else panic("there's a fitting"))
}

pub table Bore | diameter: Int {
  small        | 15
  medium       | 22
  large        | 28
}

// These lengths fall on both sides of what the shop's fittings need.
pub type Length = Int where 1 <= it <= 300

pub data Leg { direction: Direction, length: Length, bore: Bore }

// A leg of the main, which may have a branch at its start.
pub data Step { leg: Leg, branch: Leg? }

fn said(leg: Leg, direction: Direction) -> Text {
  "{direction.name} {leg.length} mm in {leg.bore.diameter}"
}

// Writes a job that the shop can fit, by turning any leg that couldn't be joined as it is.
pub fn job_text(first: Leg, steps: [Step]) -> Text {
  var text = said(first, first.direction), heading = first.direction
  for step in steps {
    if step.branch is some(branch) {
      is_in_line = branch.direction == heading or branch.direction == heading.opposite()
      side = if is_in_line { heading.left() else :east } else { branch.direction }
      text.add("\nbranch {said(branch, side)}, back")
      if step.leg.direction == side.opposite() { heading = side.opposite() }
    } else if step.leg.direction != heading.opposite() {
      heading = step.leg.direction
    }

    text.add("\n{said(step.leg, heading)}")
  }

  text
}

// An opening that nothing is joined to. `direction` points away from the pipework.
pub data Opening { node: Size, direction: Direction, diameter: Mm, is_spare: Bool = false }

// The fitting that belongs at a node, with its diameters in the order of its sockets.
pub data Wanted { node: Size, shape: Shape, pipes: List<Mm> }

// A job with branches off branches, and every form of junction, and what should be made of it.
pub data Pipework { runs: List<Run> = [], wanted: List<Wanted> = [], openings: List<Opening> = [] }

pub fn Pipework.new(seed: u64) -> Pipework {
  var rng = random.new(seed), work = Pipework {}
  direction = Direction.all[rng.below(6)]
  diameter = work.lay(edit rng, 0, direction, false, 0)
  work.openings.push(Opening { node: 0, direction: direction.opposite(), diameter })
  work
}

pub fn Pipework.planned(self) -> Plan {
  plan.make(Job { title: "Drawn", runs: @runs }, shop_fittings())
}

// The same pipework with every other run ten times as long, so that some are split and some too
// short.
pub fn Pipework.stretched(self) -> Job {
  runs = List.filled_by(@runs.size, i => {
    Run { ..@runs[i], length: @runs[i].length * if i % 2 == 0 { 10 } else { 1 } }
  })

  Job { title: "Stretched", runs }
}

// The stretched pipework, but in `offcut_shop` each open end has room for any trim.
pub fn Pipework.with_short_ends(self) -> Job {
  var work = @stretched()
  for i, edit run in work.runs {
    if i == 0 or @runs.all(other => other.from != i + 1) { run.length = min(@runs[i].length, 200) }
  }

  work
}

// Lays a run and all that comes after it. Returns the run's diameter.
fn Pipework.lay(
  edit self,
  edit rng: random.Rng,
  from: Size,
  ahead: Direction,
  is_branch: Bool,
  depth: Int,
) -> Mm {
  own = Bore.all[rng.below(3)].diameter
  @runs.push(Run { from, direction: ahead, length: rng.between(1, 300), diameter: own, is_branch })
  node = @runs.size
  if rng.below(5) < depth {
    @openings.push(Opening { node, direction: ahead, diameter: own })
    return own
  }

  side = Direction.all.filter(other => other != ahead and other != ahead.opposite())[rng.below(4)]
  next = depth + 1
  match rng.below(6) {
    0 => @want(node, :straight, [own, @lay(edit rng, node, ahead, false, next)])
    1 => @want(node, :elbow, [own, @lay(edit rng, node, side, false, next)])
    2 => {  // The main goes on after the branch.
      branch = @lay(edit rng, node, side, true, next)
      @want(node, :tee, [own, @lay(edit rng, node, ahead, false, next), branch])
    }
    3 => {  // The main isn't carried on.
      @want(node, :tee, [own, own, @lay(edit rng, node, side, true, next)])
      @openings.push(Opening { node, direction: ahead, diameter: own, is_spare: true })
    }
    4 => {  // What's called the branch goes straight on, and the main turns.
      through = @lay(edit rng, node, ahead, true, next)
      @want(node, :tee, [own, through, @lay(edit rng, node, side, false, next)])
    }
    else => {  // The run arrives by the tee's side, and pipes leave to the left and the right.
      first = @lay(edit rng, node, side, true, next)
      second = @lay(edit rng, node, side.opposite(), rng.chance(0.5), next)
      @want(node, :tee, [first, second, own])
    }
  }

  own
}

fn Pipework.want(edit self, node: Size, shape: Shape, take pipes: List<Mm>) {
  @wanted.push(Wanted { node, shape, pipes })
}
