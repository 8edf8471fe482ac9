fn clashes(text: Str) -> List<(Int, Int)> { find(job.read("22 mm pipe, {text}").runs) }

test "pipes that are joined don't collide" {
  expect clashes("north 1 m, branch left 1, back, branch right 1, up 1").is_empty()
}

test "a pipe that crosses or lands on another collides with it" {
  expect clashes("north 2 m, east 1, south 1, west 2") == [(0, 3)]
  expect clashes("north 1 m, east 1, south 1, west 1") == [(0, 3)]
}

test "pipes may touch, but no more" {
  expect clashes("north 2 m, east 1, up 22 mm, south 1 m, west 2").is_empty()
  expect clashes("north 2 m, east 1, up 21 mm, south 1 m, west 2").has((0, 4))
}
