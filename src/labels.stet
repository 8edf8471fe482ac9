// Dimensions the drawing, and names its runs, junctions and open ends. Each label has several
// possible places, and takes the one where it covers least.
import markup
import ./drawing { OpenEnd }
import ./plan { Pipe, Plan }
import ./plane { Bounds, Segment, Vec }
import ./space { Direction }
import ./svg
import ./view { Corner, View }

// The ground within `radius` of a segment. `weight` is how bad it is to cover it.
data Footprint { segment: Segment, radius: F64, weight: F64 }

const text_weight = 5.0
const pipe_weight = 3.0
const line_weight = 1.0
const margin_weight = 0.1     // This keeps some space around a dimension's text.
const extension_weight = 0.2  // Neighboring dimensions may well share an extension line.

// One place for a label. `penalty` says how much worse it is than the first choice, if both are
// free.
data Candidate { marks: List<Html>, footprints: List<Footprint>, penalty: F64 }

pub type Labels { pub readonly marks: List<Html> = [], taken: List<(Bounds, Footprint)> = [] }

pub fn place(fitted: Plan, seen: View) -> Labels {
  var labels = Labels {}
  for pipe in seen.pipes {
    labels.occupy(Footprint { segment: pipe, radius: 5.0, weight: pipe_weight })
  }

  for junction in fitted.junctions { labels.occupy(disc(seen.nodes[junction.node], 14.0)) }
  ends = drawing.open_ends(fitted, seen)
  for end in ends { labels.occupy(disc(end.at, 7.0)) }

  // The labels with the least freedom go first.
  for i in 0..seen.pipes.size { labels.add_best(run_numbers(i + 1, seen.middle_piece(i))) }
  for i, whole in fitted.pipes {
    labels.add_best(dimensions(i + 1, whole, seen.pipes[i], seen.corner))
  }

  for end in ends { labels.add_best(open_notes(end)) }
  for junction in fitted.junctions {
    labels.add_best(junction_tags(junction.name, seen.nodes[junction.node]))
  }

  labels
}

// This holds the pipes as well as the labels.
pub fn Labels.bounds(self) -> Bounds { plane.enclosing(@taken.map(entry => entry.0)) }

fn Footprint.bounds(self) -> Bounds { @segment.bounds(@radius) }

fn Footprint.overlap(self, other: Footprint) -> F64 {
  max(@radius + other.radius - @segment.distance(other.segment), 0.0) * @weight * other.weight
}

fn Labels.occupy(edit self, footprint: Footprint) { @taken.push((footprint.bounds(), footprint)) }

fn Labels.add_best(edit self, candidates: [Candidate]) {
  area =
    plane.enclosing(candidates.flat_map(candidate => candidate.footprints.map(own => own.bounds())))
  nearby = @taken.filter(entry => entry.0.overlaps(area))
  costs = candidates.map(candidate => {
    var cost = candidate.penalty
    for own in candidate.footprints {
      bounds = own.bounds()
      for (other_bounds, other) in nearby {
        if bounds.overlaps(other_bounds) { cost += own.overlap(other) }
      }
    }

    cost
  })

  best = candidates[costs.find_min_by(cost => cost) else panic("a label has places to go")]
  @marks.extend(best.marks)
  for footprint in best.footprints { @occupy(footprint) }
}

fn disc(center: Vec, radius: F64) -> Footprint {
  Footprint { segment: Segment { from: center, to: center }, radius, weight: text_weight }
}

// Text that's centered on a point, and reads along `heading`.
fn lettering(center: Vec, heading: Vec, words: Str) -> Footprint {
  half = heading.times(max(svg.text_width(words) / 2.0 - 4.0, 0.0))
  Footprint { segment: plane.around(center, half), radius: 9.0, weight: text_weight }
}

const rightward = Vec { x: 1.0, y: 0.0 }

fn turned(heading: Vec, degrees: F64) -> Vec {
  (sin, cos) = (degrees.to_radians().sin(), degrees.to_radians().cos())
  Vec { x: heading.x * cos - heading.y * sin, y: heading.x * sin + heading.y * cos }
}

// A balloon on the pipe itself.
fn run_numbers(number: Int, pipe: Segment) -> List<Candidate> {
  words = "{number}"
  radius = 6 + 3 * words.size
  [0.5, 0.42, 0.58, 0.34, 0.66].map(fraction => {
    at = pipe.at(fraction)
    Candidate {
      marks: [svg.circle("balloon", at, radius), svg.text("number center", at, words)],
      footprints: [disc(at, F64(radius))],
      penalty: (fraction - 0.5).abs(),
    }
  })
}

fn open_notes(end: OpenEnd) -> List<Candidate> {
  words = "OPEN Ø{end.diameter}"
  [0.0, 30.0, -30.0, 60.0, -60.0, 90.0, -90.0, 120.0, -120.0].map(degrees => {
    heading = turned(end.heading, degrees)
    half_width = svg.text_width(words) / 2.0
    at = end.at.plus(Vec { x: heading.x * (half_width + 14.0), y: heading.y * 22.0 })
    Candidate {
      marks: [svg.text("end center", at, words)],
      footprints: [lettering(at, rightward, words)],
      penalty: degrees.abs() / 30.0,
    }
  })
}

fn junction_tags(name: Str, center: Vec) -> List<Candidate> {
  half = Vec { x: svg.text_width(name) / 2.0 + 4.0, y: 8.0 }
  List.filled_by(24, i => {
    distance = if i < 12 { 26.0 } else { 36.0 }
    at = center.plus(turned(rightward, F64(i) * 30.0).times(distance))
    Candidate {
      marks: [
        svg.rectangle("tag", at.minus(half), half.times(2.0)),
        svg.text("letter center", at, name),
      ],
      footprints: [lettering(at, rightward, name)],
      penalty: distance,
    }
  })
}

// A dimension line stands off from its pipe along one of the other two axes.
fn dimensions(number: Int, whole: Pipe, pipe: Segment, corner: Corner) -> List<Candidate> {
  along = whole.run.direction
  var candidates = List<Candidate>()
  for side in Direction.all {
    if side == along or side == along.opposite() { continue }
    for distance in [36.0, 50.0, 66.0] {
      for slide in [0.0, -1.0, 1.0] {
        candidates.push(dimension(number, whole, pipe, corner.heading(side), distance, slide))
      }
    }
  }

  candidates
}

// `slide` is 0 for text at the middle of the line, and -1 or 1 for text near an end.
fn dimension(
  number: Int,
  whole: Pipe,
  pipe: Segment,
  side: Vec,
  distance: F64,
  slide: F64,
) -> Candidate {
  is_short = whole.cut is :too_short(_)

  // In a crowded drawing, a dimension may be nearer to another pipe, so it says whose it is.
  remark: Text = if is_short { "TOO SHORT" } else { "Ø{whole.run.diameter}" }
  words = "({number}) {whole.run.length} {remark}"

  // Text reads from left to right, or upward, and stands on the side away from the pipe.
  span = pipe.span()
  degrees = if span.x.abs() < 1.0 { -90 } else if span.x * span.y > 0.0 { 30 } else { -30 }
  heading = turned(rightward, F64(degrees))
  normal = turned(heading, 90.0)
  line = pipe.shifted(side.times(distance))
  room = max(span.length() - svg.text_width(words) - 16.0, 0.0) / span.length()
  at = line.at(0.5 + slide * room / 2.0)
    .plus(normal.times(if normal.dot(side) > 0.0 { 11.0 } else { -11.0 }))

  var candidate = Candidate {
    marks: [
      svg.line("dimension", line),
      svg.text(if is_short { "measure center flag" } else { "measure center" }, at, words, degrees),
    ],
    footprints: [
      Footprint { segment: line, radius: 4.0, weight: line_weight },
      lettering(at, heading, words),
      Footprint {
        segment: plane.around(at, heading.times(20.0)),
        radius: 20.0,
        weight: margin_weight,
      },
    ],
    penalty: distance / 4.0 + slide.abs() * 6.0,
  }

  for (node, tip, inward) in [(pipe.from, line.from, span), (pipe.to, line.to, span.times(-1.0))] {
    extension = Segment { from: node.plus(side.times(12.0)), to: tip.plus(side.times(5.0)) }
    candidate.marks.push(svg.line("extension", extension))
    candidate.footprints.push(Footprint {
      segment: extension,
      radius: 2.0,
      weight: extension_weight,
    })

    for barb in [-15.0, 15.0] {
      tail = tip.plus(turned(inward, barb).times(9.0 / span.length()))
      candidate.marks.push(svg.line("dimension", Segment { from: tip, to: tail }))
    }
  }

  candidate
}
