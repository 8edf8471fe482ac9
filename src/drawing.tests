import ./lists
import ./samples { Pipework, planned }

fn drawn(text: Str) -> Text {
  fitted = planned(text)
  Html.join(draw(fitted, view.make(fitted.runs(), :se))).xml()
}

test "each pipe, socket, bush and open end is drawn" {
  marks = drawn("north 2 m in 28, up 1 in 22, branch left 1 in 15")
  expect ["size0", "size1", "size2", "hub", "socket", "bush", "open"].map(
    class => marks.count("{class}\"")
  ) == [1, 1, 1, 2, 5, 1, 3]
}

test "a run that's too short looks different" {
  expect drawn("north 2 m in 22, up 10 mm, east 1 m").count("pipe short") == 1
}

test "a pipe has a gap wherever it's hidden" {
  pipe = Segment { from: Vec { x: 0.0, y: 0.0 }, to: Vec { x: 0.0, y: 128.0 } }
  expect visible_parts(pipe, [0.0, 0.5, 0.5625]).map(part => (part.from.y, part.to.y))
    == [(9.0, 55.0), (81.0, 128.0)]
}

test "the drawing has as many fittings and bushes as the picking list" (seed: u64) {
  fitted = Pipework(seed).planned()
  marks = Html.join(draw(fitted, view.make(fitted.runs(), :se))).xml()
  var fittings = 0, bushes = 0
  for row in lists.picking_list(fitted).rows {
    quantity = row.cells[0].to_int() else continue  // Pipe is listed by its length.
    if row.cells[1].starts_with("B") { bushes += quantity } else { fittings += quantity }
  }

  expect (marks.count(`"hub"`), marks.count(`"bush"`)) == (fittings, bushes)
}

test "each opening is marked once, where it is and with its size" (seed: u64, corner: view.Corner) {
  work = Pipework(seed)
  fitted = work.planned()
  seen = view.make(work.runs, corner)
  var ends = open_ends(fitted, seen)
  expect Html.join(draw(fitted, seen)).xml().count(`"open"`) == work.openings.size
  for opening in work.openings {
    heading = corner.heading(opening.direction)
    found = ends.find_where(end => {
      // A spare outlet's mark is past the socket and up to two bushes.
      offset = end.at.minus(seen.nodes[opening.node])
      distance = if opening.is_spare { offset.length().clamp(25.0, 45.0) } else { 0.0 }
      end.diameter == opening.diameter
        and end.heading.minus(heading).length() < 0.001
        and offset.minus(heading.times(distance)).length() < 0.001
    })

    ends.remove(found else panic("{opening} isn't marked"))
  }

  expect ends.is_empty()
}
