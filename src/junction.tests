fn arranged(directions: [Direction]) -> (Shape, List<Direction>) {
  (shape, arms) = arrange(directions.map(direction => Arm { run: 0, role: :leaves, direction }))
  (shape, arms.map(arm => arm.direction))
}

test "two pipes need an elbow, unless they're in line" {
  expect arranged([:south, :north]) == (:straight, [:south, :north])
  expect arranged([:south, :up]) == (:elbow, [:south, :up])
}

test "a tee's branch is the pipe that isn't in line, whichever was called the branch" {
  expect arranged([:south, :north, :up]) == (:tee, [:south, :north, :up])
  expect arranged([:south, :west, :north]) == (:tee, [:south, :north, :west])
  expect arranged([:down, :west, :east]) == (:tee, [:west, :east, :down])
}

test "no fitting has these shapes" {
  expect arranged([:up, :up]) fails :doubles_back
  expect arranged([:down, :up, each(:up, :down)]) fails :doubles_back
  expect arranged([:south, :west, :up]) fails :corner
  expect arranged([:south, :west, :north, :east]) fails :crowded
}
