// Why the gaps along the three axes tell whether two center lines come close: some pair of their
// points is just that far apart on every axis, and no pair is closer on any.
part of clash

spec fn joins(line: CenterLine, a: Point, b: Point) -> Bool {
  every axis in 0..3 {
    line.low[axis] == min(a[axis], b[axis]) and line.high[axis] == max(a[axis], b[axis])
  }
}

spec fn gap_along(a: CenterLine, b: CenterLine, axis: Int) -> Int {
  require 0 <= axis < 3

  max(max(a.low[axis] - b.high[axis], b.low[axis] - a.high[axis]), 0)
}

spec fn has_small_gaps(a: CenterLine, b: CenterLine, both_diameters: Int) -> Bool {
  4 * (square(gap_along(a, b, 0)) + square(gap_along(a, b, 1)) + square(gap_along(a, b, 2)))
    < square(both_diameters)
}

// The point of the first line that's nearest to the second.
spec fn nearest(a: CenterLine, b: CenterLine) -> Point {
  [
    min(max(a.low[0], b.low[0]), a.high[0]),
    min(max(a.low[1], b.low[1]), a.high[1]),
    min(max(a.low[2], b.low[2]), a.high[2]),
  ]
}

proof fn square_grows(small: Int, large: Int) {
  require 0 <= small and (small <= large or small <= -large)
  claim square(small) <= square(large)
}

proof fn gaps_tell(
  first: CenterLine,
  second: CenterLine,
  a: Point,
  b: Point,
  c: Point,
  d: Point,
  both_diameters: Int,
) {
  require joins(first, a, b) and joins(second, c, d)
  claim has_small_gaps(first, second, both_diameters) == come_close(a, b, c, d, both_diameters)

  p = nearest(first, second)
  q = nearest(second, first)
  prove is_between(p, a, b) and is_between(q, c, d)
  prove every axis in 0..3 {
    square(p[axis] - q[axis]) == square(gap_along(first, second, axis))
  } by {
    prove (p[axis] - q[axis]).abs() == gap_along(first, second, axis)
  }

  prove every r: Point {
    every s: Point {
      if is_between(r, a, b) and is_between(s, c, d) and are_close(r, s, both_diameters) {
        has_small_gaps(first, second, both_diameters)
      }
    }
  } by {
    none_is_closer(first, second, a, b, c, d, r, s)
  }
}

proof fn none_is_closer(
  first: CenterLine,
  second: CenterLine,
  a: Point,
  b: Point,
  c: Point,
  d: Point,
  p: Point,
  q: Point,
) {
  require joins(first, a, b) and joins(second, c, d) and is_between(p, a, b) and is_between(q, c, d)
  claim square(gap_along(first, second, 0)) <= square(p[0] - q[0])
  claim square(gap_along(first, second, 1)) <= square(p[1] - q[1])
  claim square(gap_along(first, second, 2)) <= square(p[2] - q[2])

  square_grows(gap_along(first, second, 0), p[0] - q[0])
  square_grows(gap_along(first, second, 1), p[1] - q[1])
  square_grows(gap_along(first, second, 2), p[2] - q[2])
}

proof fn runs_hit_by_gaps(
  runs: [Run],
  nodes: [Point],
  lines: [CenterLine],
  earlier: Int,
  later: Int,
) {
  require 0 <= earlier < later < runs.size and runs.size == lines.size == nodes.size - 1
  require every i, run in runs {
    run.from <= i and joins(lines[i], nodes[run.from], nodes[i + 1])
  }

  claim hits(runs, nodes, earlier, later)
    == (has_small_gaps(lines[earlier], lines[later], runs[earlier].diameter + runs[later].diameter)
      and runs[later].from != earlier + 1
      and runs[later].from != runs[earlier].from)

  (a, b) = (nodes[runs[earlier].from], nodes[earlier + 1])
  (c, d) = (nodes[runs[later].from], nodes[later + 1])
  gaps_tell(lines[earlier], lines[later], a, b, c, d, runs[earlier].diameter + runs[later].diameter)
}
