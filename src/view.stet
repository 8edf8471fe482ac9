// Lays a job out as an isometric, seen from above one corner of the building.
//
// Like a fitter's sketch, it isn't to scale, so that a short run has room for its labels beside a
// long one. But what's further east, north or up in the job is so in the drawing too.
import ./job { Run }
import ./plane { Segment, Vec }
import ./space { Direction, Point }

// The columns say where the viewer stands.
pub table Corner | east: Int | north: Int | title: Str {
  se             | 1         | -1         | "south-east"
  sw             | -1        | -1         | "south-west"
  ne             | 1         | 1          | "north-east"
  nw             | -1        | 1          | "north-west"
}

const cos_30 = 0.8660254037844386

fn Corner.project(self, point: Point) -> Vec {
  Vec {
    x: F64(@east * point[1] - @north * point[0]) * cos_30,
    y: F64(@east * point[0] + @north * point[1]) / 2.0 - F64(point[2]),
  }
}

// The direction on the sheet, one pixel long.
pub fn Corner.heading(self, direction: Direction) -> Vec {
  @project([direction.x, direction.y, direction.z])
}

fn Corner.nearness(self, point: Point) -> F64 {
  F64(@east * point[0] + @north * point[1] + point[2])
}

pub data View {
  corner: Corner,
  nodes: List<Vec>,
  pipes: List<Segment>,     // one for each run
  hidden: List<List<F64>>,  // for each run, how far along it passes behind others, in order
  clutter: Int,
}

// If no corner is asked for, this uses the one from which the pipes hide each other least.
pub fn make(runs: [Run], corner: Corner?) -> View {
  points = spread(runs)
  if corner is some(chosen) { return look(runs, points, chosen) }
  Corner.all.map(each_corner => look(runs, points, each_corner)).min_by(seen => seen.clutter)
    else panic("there are four corners")
}

// Pipes that pass closer than this to a fitting or an open end seem to touch it.
const clearance = 24.0

fn look(runs: [Run], points: [Point], corner: Corner) -> View {
  nodes = points.map(point => corner.project(point))
  pipes = List.filled_by(runs.size, i => Segment { from: nodes[runs[i].from], to: nodes[i + 1] })
  bounds = pipes.map(pipe => pipe.bounds(clearance / 2.0))
  var hidden = List.filled(runs.size, List<F64>()), clutter = 0
  for later in 0..runs.size {
    for earlier in 0..later {
      if not bounds[earlier].overlaps(bounds[later]) or job.are_joined(runs, earlier, later) {
        continue
      }

      if pipes[earlier].end_distance(pipes[later]) < clearance { clutter += 3 }
      (first, second) = pipes[earlier].crossing(pipes[later]) else continue
      clutter += 1
      if nearness_along(earlier, first, runs, points, corner)
          < nearness_along(later, second, runs, points, corner) {
        hidden[earlier].push(first)
      } else {
        hidden[later].push(second)
      }
    }
  }

  for edit fractions in hidden { fractions.sort_by(fraction => fraction) }
  View { corner, nodes, pipes, hidden, clutter }
}

fn nearness_along(run: Size, fraction: F64, runs: [Run], points: [Point], corner: Corner) -> F64 {
  corner.nearness(points[runs[run].from]) * (1.0 - fraction)
    + corner.nearness(points[run + 1]) * fraction
}

// Moves the nodes from millimeters to pixels, one axis at a time.
fn spread(runs: [Run]) -> List<Point> {
  actual = job.positions(runs)
  var points = actual
  for axis in 0..3 {
    pixels = spread_axis(runs, actual.map(point => point[axis]))
    for edit point in points { point[axis] = pixels[point[axis]] }
  }

  points
}

// Gives each coordinate the lowest pixel that keeps the order, and leaves room for every run.
fn spread_axis(runs: [Run], coordinates: [Int]) -> Map<Int, Int> {
  var lower_ends = Map<Int, List<Int>>()
  for coordinate in coordinates.sorted() { lower_ends[coordinate] = [] }
  for i, run in runs {
    (a, b) = (coordinates[run.from], coordinates[i + 1])
    if a != b { lower_ends[max(a, b)].push(min(a, b)) }
  }

  var pixels = Map<Int, Int>(), next = 0
  for coordinate, ends in lower_ends {
    var pixel = next
    for end in ends {
      pixel = max(pixel, pixels[end] + drawn_length(coordinate - end))
    }

    pixels[coordinate] = pixel
    next = pixel + least_step
  }

  pixels
}

const least_step = 36

fn drawn_length(millimeters: Int) -> Int { min(90 + (millimeters * 12).isqrt(), 440) }
