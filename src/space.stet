// Directions in the building. x grows to the east, y to the north and z upward.

pub table Direction | x: Int | y: Int | z: Int {
  north             | 0      | 1      | 0
  east              | 1      | 0      | 0
  south             | 0      | -1     | 0
  west              | -1     | 0      | 0
  up                | 0      | 0      | 1
  down              | 0      | 0      | -1
}

pub fn Direction.opposite(self) -> Direction {
  claim result.x == -@x and result.y == -@y and result.z == -@z

  match self {
    :north => :south
    :east => :west
    :south => :north
    :west => :east
    :up => :down
    :down => :up
  }
}

// Both are level, and the first is a quarter turn counterclockwise from the second, seen from
// above.
pub spec fn is_left_of(turned: Direction, facing: Direction) -> Bool {
  turned.z == 0 and turned.x == -facing.y and turned.y == facing.x
}

// Someone who faces up or down has no left.
pub fn Direction.left(self) -> Direction? {
  claim (result is none) == (@z != 0)
  claim if result is some(turned) { is_left_of(turned, self) }

  match self {
    :north => :west
    :east => :north
    :south => :east
    :west => :south
    :up | :down => none
  }
}

// x, y and z.
pub type Point = [Int; 3]

pub fn moved(point: Point, direction: Direction, distance: Int) -> Point {
  [
    point[0] + direction.x * distance,
    point[1] + direction.y * distance,
    point[2] + direction.z * distance,
  ]
}
