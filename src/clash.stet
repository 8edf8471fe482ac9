// Finds pipes that would pass through each other. A drawing alone can't show that, since pipes at
// different depths cross in it too.
import ./job { Run }
import ./space { Point }

part proofs/clash

spec fn is_between(point: Point, a: Point, b: Point) -> Bool {
  every axis in 0..3 {
    min(a[axis], b[axis]) <= point[axis] <= max(a[axis], b[axis])
  }
}

spec fn square(n: Int) -> Int { n * n }

// The points are closer than the sum of two radii.
spec fn are_close(p: Point, q: Point, both_diameters: Int) -> Bool {
  4 * (square(p[0] - q[0]) + square(p[1] - q[1]) + square(p[2] - q[2])) < square(both_diameters)
}

// The runs share no node, and some point of one's center line is too close to one of the other's.
spec fn hits(runs: [Run], nodes: [Point], earlier: Int, later: Int) -> Bool {
  a = runs.get(earlier) else return false
  b = runs.get(later) else return false
  earlier < later < nodes.size - 1
    and a.from < nodes.size
    and b.from < nodes.size
    and a.from != b.from
    and a.from != later + 1
    and b.from != earlier + 1
    and come_close(
      nodes[a.from],
      nodes[earlier + 1],
      nodes[b.from],
      nodes[later + 1],
      a.diameter + b.diameter,
    )
}

spec fn come_close(a: Point, b: Point, c: Point, d: Point, both_diameters: Int) -> Bool {
  opaque
  any p: Point {
    any q: Point {
      is_between(p, a, b) and is_between(q, c, d) and are_close(p, q, both_diameters)
    }
  }
}

spec fn is_first_hit(runs: [Run], nodes: [Point], earlier: Int, later: Int) -> Bool {
  hits(runs, nodes, earlier, later)
    and every other in 0..earlier { not hits(runs, nodes, other, later) }
}

// For each run that hits an earlier one, returns the index of the first that it hits, and its own.
pub fn find(runs: [Run]) -> List<(Int, Int)> {
  claim every pair in result { is_first_hit(runs, job.positions(runs), pair.0, pair.1) }

  // No collision goes unreported.
  claim every later in 0..runs.size {
    every earlier in 0..later {
      if hits(runs, job.positions(runs), earlier, later) { result.any(pair => pair.1 == later) }
    }
  }

  nodes = job.positions(runs)
  lines = List.filled_by(runs.size, i => CenterLine(nodes[runs[i].from], nodes[i + 1]))
  var clashes = List<(Int, Int)>()
  for later, run in runs {
    for earlier in 0..later {
      invariant every other in 0..earlier { not hits(runs, nodes, other, later) }

      proof runs_hit_by_gaps(runs, nodes, lines, earlier, later)
      if collide(lines[earlier], lines[later], runs[earlier].diameter + run.diameter)
          and not job.are_joined(runs, earlier, later) {
        clashes.push((earlier, later))
        break
      }
    }
  }

  clashes
}

type CenterLine { low: Point, high: Point }

fn CenterLine.new(a: Point, b: Point) -> CenterLine {
  claim joins(result, a, b)

  CenterLine {
    low: [min(a[0], b[0]), min(a[1], b[1]), min(a[2], b[2])],
    high: [max(a[0], b[0]), max(a[1], b[1]), max(a[2], b[2])],
  }
}

// Whether the lines are closer than the sum of the radii. Gaps are doubled, to stay whole numbers.
fn collide(a: CenterLine, b: CenterLine, both_diameters: Int) -> Bool {
  proved require both_diameters >= 0
  claim result == has_small_gaps(a, b, both_diameters)

  var squared: i128 = 0
  for axis in 0..3 {
    gap = 2 * max(max(a.low[axis] - b.high[axis], b.low[axis] - a.high[axis]), 0)
    if gap >= both_diameters { return false }
    squared += i128(gap) * gap
  }

  squared < i128(both_diameters) * both_diameters
}
