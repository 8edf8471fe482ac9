const elbow: End = :fitted(Socket { diameter: 22, face: 28, depth: 16 })
const tee: End = :fitted(Socket { diameter: 22, face: 30, depth: 17 })

test "each fitting's allowance comes off the run" {
  expect cut(2000, :open, :open) == :length(2000)
  expect cut(2000, :open, elbow) == :length(1988)
  expect cut(2000, tee, :open) == :length(1987)
  expect cut(1000, elbow, tee) == :length(975)
}

test "fittings may touch, but not overlap" {
  expect cut(58, elbow, tee) == :length(33)
  expect cut(57, elbow, tee) == :too_short(58)
  expect cut(27, :open, elbow) == :too_short(28)
}

test "a run is too short even though the subtraction leaves some pipe" {
  expect cut(40, elbow, tee) == :too_short(58)
}
