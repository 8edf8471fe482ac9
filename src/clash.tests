import random
import ./space { Direction }

fn clashes(text: Str, diameter: Str = "22 mm") -> List<(Int, Int)> {
  find(job.read("{diameter} pipe, {text}").runs)
}

test "pipes that are joined don't collide" {
  expect clashes("north 1 m, branch left 1, back, branch right 1, up 1").is_empty()
}

test "a pipe that crosses or lands on another collides with it" {
  expect clashes("north 2 m, east 1, south 1, west 2") == [(0, 3)]
  expect clashes("north 1 m, east 1, south 1, west 1") == [(0, 3)]
}

test "pipes may touch, but no more" {
  expect clashes("north 2 m, east 1, up 22 mm, south 1 m, west 2").is_empty()
  expect clashes("north 2 m, east 1, up 21 mm, south 1 m, west 2").has((0, 4))
}

test "an open end counts as rounded" {
  expect clashes("north 2 m, east 1, south 1, west 985 mm") == [(0, 3)]
}

test "pipes that lie side by side are as far apart as both gaps make them" {
  (east, up, is_hit) = each((15, 16, true), (16, 16, false))
  expect clashes("north 2 m, east {east} mm, up {up} mm, south 1 m").has((0, 3)) == is_hit
}

test "a pipe that hits several names the first" {
  expect clashes("north 2 m, east 1, south 2, east 1, north 1, west 3") == [(0, 5)]
}

test "the largest measurements don't overflow" {
  far = "1000000 m"
  expect clashes("north {far}, east 700000 m, up 700000 m, south {far}", far).has((0, 3))
  expect not clashes("north {far}, east 710000 m, up 710000 m, south {far}", far).has((0, 3))
}

// Every whole millimeter of each run's center line, from its start to its end.
fn traced(runs: [Run]) -> List<List<Point>> {
  var lines = List<List<Point>>()
  for run in runs {
    start: Point = if run.from == 0 {
      [0, 0, 0]
    } else {
      lines[run.from - 1][runs[run.from - 1].length]
    }

    way = run.direction
    lines.push(List.filled_by(run.length + 1, n => [
      start[0] + n * way.x,
      start[1] + n * way.y,
      start[2] + n * way.z,
    ]))
  }

  lines
}

fn distance(p: Point, q: Point) -> F64 {
  F64((p[0] - q[0]).pow(2) + (p[1] - q[1]).pow(2) + (p[2] - q[2]).pow(2)).sqrt()
}

// The runs are so short and thick that many collide, and many just touch.
test "the collisions are those that are found by trying every pair of points" (seed: u64) {
  var rng = random.new(seed), runs = List<Run>()
  for i in 0..rng.between(2, 12) {
    runs.push(Run {
      from: if rng.chance(0.7) { i } else { rng.below(i + 1) },
      direction: Direction.all[rng.below(6)],
      length: rng.between(1, 8),
      diameter: rng.between(1, 6),
    })
  }

  lines = traced(runs)
  var expected = List<(Int, Int)>()
  for later, run in runs {
    for earlier, other in runs[..later] {
      is_joined = [other.from, earlier + 1].any(node => node == run.from or node == later + 1)
      radii = F64(run.diameter + other.diameter) / 2.0
      if not is_joined and lines[later].any(p => lines[earlier].any(q => distance(p, q) < radii)) {
        expected.push((earlier, later))
        break
      }
    }
  }

  expect find(runs) == expected
}
