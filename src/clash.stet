// Finds pipes that would pass through each other. A drawing alone can't show that, since pipes at
// different depths cross in it too.
import ./job { Run }
import ./space { Point }

// For each run that hits an earlier one, returns the index of the first that it hits, and its own.
pub fn find(runs: [Run]) -> List<(Int, Int)> {
  nodes = job.positions(runs)
  lines = List.filled_by(runs.size, i => CenterLine(nodes[runs[i].from], nodes[i + 1]))
  var clashes = List<(Int, Int)>()
  for later, run in runs {
    for earlier in 0..later {
      if collide(lines[earlier], lines[later], runs[earlier].diameter + run.diameter)
          and not job.are_joined(runs, earlier, later) {
        clashes.push((earlier, later))
        break
      }
    }
  }

  clashes
}

type CenterLine { low: Point, high: Point }

// The ends differ along only one axis.
fn CenterLine.new(a: Point, b: Point) -> CenterLine {
  is_rising = a[0] + a[1] + a[2] < b[0] + b[1] + b[2]
  if is_rising { CenterLine { low: a, high: b } } else { CenterLine { low: b, high: a } }
}

// Whether the lines are closer than the sum of the radii. Gaps are doubled, to stay whole numbers.
fn collide(a: CenterLine, b: CenterLine, both_diameters: Int) -> Bool {
  var squared: i128 = 0
  for axis in 0..3 {
    gap = 2 * max(max(a.low[axis] - b.high[axis], b.low[axis] - a.high[axis]), 0)
    if gap >= both_diameters { return false }
    squared += i128(gap) * gap
  }

  squared < i128(both_diameters) * both_diameters
}
