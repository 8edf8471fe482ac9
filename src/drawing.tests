import ./samples { planned }

fn drawn(text: Str) -> Text {
  fitted = planned(text)
  Html.join(draw(fitted, view.make(fitted.runs(), :se))).xml()
}

test "each pipe, socket, bush and open end is drawn" {
  marks = drawn("north 2 m in 28, up 1 in 22, branch left 1 in 15")
  expect ["size0", "size1", "size2", "hub", "socket", "bush", "open"].map(
    class => marks.count("{class}\"")
  ) == [1, 1, 1, 2, 5, 1, 3]
}

test "a run that's too short looks different" {
  expect drawn("north 2 m in 22, up 10 mm, east 1 m").count("pipe short") == 1
}

test "a pipe has a gap wherever it's hidden" {
  pipe = Segment { from: Vec { x: 0.0, y: 0.0 }, to: Vec { x: 0.0, y: 128.0 } }
  expect visible_parts(pipe, [0.0, 0.5, 0.5625]).map(part => (part.from.y, part.to.y))
    == [(9.0, 55.0), (81.0, 128.0)]
}
