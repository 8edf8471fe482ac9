// Decides from the directions alone what shape of fitting a junction needs.
import ./catalog { Shape }
import ./space { Direction }

pub type Role =
  | arrives
  | leaves
  | spare  // a tee's outlet that's left open, at the size of the run that arrives

// One way out of a junction. `run` is an index in the job.
pub data Arm { run: Size, role: Role, direction: Direction }

pub table Misfit | message: Str {
  doubles_back   | "two pipes would lie in the same place"
  no_side        | "a branch goes straight on, and nothing leaves by the tee's side"
  corner         | "three pipes meet at a corner, but a tee needs two of them in line"
  crowded        | "more than three pipes meet, but a tee takes only three"
}

// The cosine of the angle between two arms.
spec fn cosine(a: Arm, b: Arm) -> Int {
  a.direction.x * b.direction.x + a.direction.y * b.direction.y + a.direction.z * b.direction.z
}

pub spec fn has_shape(arms: [Arm], shape: Shape) -> Bool {
  match shape {
    :straight => arms.size == 2 and cosine(arms[0], arms[1]) == -1
    :elbow => arms.size == 2 and cosine(arms[0], arms[1]) == 0
    :tee => arms.size == 3 and cosine(arms[0], arms[1]) == -1 and cosine(arms[0], arms[2]) == 0
  }
}

// There are two or three arms, no two go the same way, and of three, two are in line.
spec fn can_be_fitted(arms: [Arm]) -> Bool {
  if arms.size == 2 { return cosine(arms[0], arms[1]) < 1 }
  if arms.size != 3 { return false }
  cosines = [cosine(arms[0], arms[1]), cosine(arms[0], arms[2]), cosine(arms[1], arms[2])]
  cosines.has(-1) and not cosines.has(1)
}

// Returns the shape, and the arms in the order of a Fitting's sockets.
pub fn arrange(arms: [Arm]) -> (Shape, List<Arm>) {
  require arms.size >= 2
  claim succeeds == can_be_fitted(arms)
  claim if succeeds { has_shape(result.1, result.0) }
  claim if succeeds {
    result.1.size == arms.size and every arm in arms { result.1.has(arm) }
  }

  claim if succeeds {
    every arm in result.1 { arms.has(arm) }
  }

  if arms.size > 3 { fail Misfit.crowded }
  a = arms[0]
  b = arms[1]
  if a.direction == b.direction { fail Misfit.doubles_back }
  if arms.size == 2 {
    return (if in_line(a, b) { :straight } else { :elbow }, [a, b])
  }

  c = arms[2]
  if c.role is :spare and c.direction == b.direction { fail Misfit.no_side }
  if c.direction == a.direction or c.direction == b.direction { fail Misfit.doubles_back }
  if in_line(a, b) { return (:tee, [a, b, c]) }
  if in_line(a, c) { return (:tee, [a, c, b]) }
  if in_line(b, c) { return (:tee, [b, c, a]) }
  fail Misfit.corner
}

fn in_line(a: Arm, b: Arm) -> Bool { a.direction == b.direction.opposite() }
