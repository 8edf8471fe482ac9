// Draws the pipes and their fittings.
import markup
import ./cutting { Mm }
import ./plan { Junction, Plan }
import ./plane { Segment, Vec }
import ./svg
import ./view { View }

const socket_length = 18.0
const bush_length = 10.0
const half_gap = 9.0  // where a pipe passes behind another

// How many diameters have a look of their own in style.svg. After that, the looks repeat.
const pipe_styles = 5

pub fn diameters(fitted: Plan) -> List<Mm> {
  Set.of(fitted.pipes.map(pipe => pipe.run.diameter)).keys().sorted()
}

// `rank` is the position in `diameters`.
pub fn pipe_class(rank: Int) -> Text { "pipe size{rank % pipe_styles}" }

pub fn draw(fitted: Plan, seen: View) -> List<Html> {
  var marks = List<Html>()
  sizes = diameters(fitted)
  for i, pipe in fitted.pipes {
    rank = sizes.find(pipe.run.diameter) else panic("every diameter is listed")
    class: Text = if pipe.cut is :too_short(_) { "pipe short" } else { pipe_class(rank) }
    for part in visible_parts(seen.pipes[i], seen.hidden[i]) { marks.push(svg.line(class, part)) }
  }

  for junction in fitted.junctions { marks.append(fitting(junction, seen)) }
  for end in open_ends(fitted, seen) { marks.push(svg.circle("open", end.at, 5)) }
  marks
}

fn visible_parts(pipe: Segment, hidden: [F64]) -> List<Segment> {
  gap = half_gap / pipe.span().length()
  var parts = List<Segment>(), from = 0.0
  for fraction in hidden {
    if fraction - gap > from {
      parts.push(Segment { from: pipe.at(from), to: pipe.at(fraction - gap) })
    }

    from = fraction + gap
  }

  if from < 1.0 { parts.push(Segment { from: pipe.at(from), to: pipe.to }) }
  parts
}

fn fitting(junction: Junction, seen: View) -> List<Html> {
  center = seen.nodes[junction.node]
  var marks: List<Html> = [svg.circle("hub", center, 4)]
  for i, arm in junction.arms {
    heading = seen.corner.heading(arm.direction)
    across = Vec { x: -heading.y, y: heading.x }.times(7.0)
    var mouth = center.plus(heading.times(socket_length))
    marks.push(svg.line("socket", Segment { from: center, to: mouth }))
    marks.push(svg.line("rim", plane.around(mouth, across)))
    for _ in junction.assembly.outlets[i].bushes {
      next = mouth.plus(heading.times(bush_length))
      marks.push(svg.line("bush", Segment { from: mouth.plus(heading), to: next }))
      mouth = next
      marks.push(svg.line("rim", plane.around(mouth, across)))
    }
  }

  marks
}

// `heading` points away from the pipework.
pub data OpenEnd { at: Vec, heading: Vec, diameter: Mm }

// The pipe ends that meet nothing, and the spare outlets of tees.
pub fn open_ends(fitted: Plan, seen: View) -> List<OpenEnd> {
  var ends = List<OpenEnd>()
  for i, pipe in fitted.pipes {
    heading = seen.corner.heading(pipe.run.direction)
    diameter = pipe.run.diameter
    if pipe.start is none {
      ends.push(OpenEnd { at: seen.pipes[i].from, heading: heading.times(-1.0), diameter })
    }

    if pipe.finish is none {
      ends.push(OpenEnd { at: seen.pipes[i].to, heading, diameter })
    }
  }

  for junction in fitted.junctions {
    for i, arm in junction.arms {
      if arm.role is not :spare { continue }
      outlet = junction.assembly.outlets[i]
      heading = seen.corner.heading(arm.direction)
      distance = socket_length + bush_length * F64(outlet.bushes.size) + 7.0
      at = seen.nodes[junction.node].plus(heading.times(distance))
      ends.push(OpenEnd { at, heading, diameter: outlet.mouth().diameter })
    }
  }

  ends
}
