// Lays a job out as an isometric, seen from above one corner of the building.
//
// Like a fitter's sketch, it isn't to scale, so that a short run has room for its labels beside a
// long one. But what's further east, north or up in the job is so in the drawing too.
import ./job { Run, Spot }
import ./plane { Segment, Vec }
import ./space { Direction, Point }

// The columns say where the viewer stands.
pub table Corner | east: Int | north: Int | title: Str {
  se             | 1         | -1         | "south-east"
  sw             | -1        | -1         | "south-west"
  ne             | 1         | 1          | "north-east"
  nw             | -1        | 1          | "north-west"
}

const cos_30 = 0.8660254037844386

fn Corner.project(self, point: Point) -> Vec {
  Vec {
    x: F64(@east * point[1] - @north * point[0]) * cos_30,
    y: F64(@east * point[0] + @north * point[1]) / 2.0 - F64(point[2]),
  }
}

// The direction on the sheet, one pixel long.
pub fn Corner.heading(self, direction: Direction) -> Vec {
  @project([direction.x, direction.y, direction.z])
}

fn Corner.nearness(self, point: Point) -> F64 {
  F64(@east * point[0] + @north * point[1] + point[2])
}

// The nodes along a run: its start, any joints, and its end.
type Route = List<Int>

pub data View {
  corner: Corner,
  nodes: List<Vec>,         // the job's own, and then one for each joint
  routes: List<Route>,      // one for each run
  pipes: List<Segment>,     // one for each run
  hidden: List<List<F64>>,  // for each run, how far along it passes behind others, in order
  clutter: Int,
}

// The run's middle piece, which is all of it unless it has joints.
pub fn View.middle_piece(self, run: Size) -> Segment {
  route = @routes[run]
  Segment { from: @nodes[route[route.size / 2 - 1]], to: @nodes[route[route.size / 2]] }
}

// If no corner is asked for, this uses the one from which the pipes hide each other least. Each
// run's joints are in order from its start.
pub fn make(runs: [Run], corner: Corner?, joints: [Spot] = []) -> View {
  points = spread(runs, joints)
  routes = routes_of(runs, joints)
  if corner is some(chosen) { return look(runs, routes, points, chosen) }
  views = Corner.all.map(each_corner => look(runs, routes, points, each_corner))
  views.min_by(seen => seen.clutter) else panic("there are four corners")
}

fn routes_of(runs: [Run], joints: [Spot]) -> List<Route> {
  var routes = List.filled_by(runs.size, i => List.filled(1, Int(runs[i].from)))
  for k, joint in joints { routes[joint.run].push(runs.size + 1 + k) }
  for i in 0..runs.size { routes[i].push(i + 1) }
  routes
}

// Pipes that pass closer than this to a fitting or an open end seem to touch it.
const clearance = 24.0

fn look(runs: [Run], routes: [Route], points: [Point], corner: Corner) -> View {
  nodes = points.map(point => corner.project(point))
  pipes = List.filled_by(runs.size, i => Segment { from: nodes[runs[i].from], to: nodes[i + 1] })
  bounds = pipes.map(pipe => pipe.bounds(clearance / 2.0))
  var hidden = List.filled(runs.size, List<F64>()), clutter = 0
  for later in 0..runs.size {
    for earlier in 0..later {
      if not bounds[earlier].overlaps(bounds[later]) or job.are_joined(runs, earlier, later) {
        continue
      }

      if passes_a_node(pipes[earlier], routes[later], nodes)
          or passes_a_node(pipes[later], routes[earlier], nodes) {
        clutter += 3
      }

      (first, second) = pipes[earlier].crossing(pipes[later]) else continue
      clutter += 1
      if nearness_along(earlier, first, runs, points, corner)
          < nearness_along(later, second, runs, points, corner) {
        hidden[earlier].push(first)
      } else {
        hidden[later].push(second)
      }
    }
  }

  for edit fractions in hidden { fractions.sort_by(fraction => fraction) }
  View { corner, nodes, routes, pipes, hidden, clutter }
}

fn passes_a_node(pipe: Segment, route: Route, nodes: [Vec]) -> Bool {
  route.any(node => pipe.distance_to(nodes[node]) < clearance)
}

fn nearness_along(run: Size, fraction: F64, runs: [Run], points: [Point], corner: Corner) -> F64 {
  corner.nearness(points[runs[run].from]) * (1.0 - fraction)
    + corner.nearness(points[run + 1]) * fraction
}

// Moves the nodes from millimeters to pixels, one axis at a time.
fn spread(runs: [Run], joints: [Spot] = []) -> List<Point> {
  var actual = job.positions(runs)
  for joint in joints {
    run = runs[joint.run]
    actual.push(space.moved(actual[run.from], run.direction, joint.from_start))
  }

  routes = routes_of(runs, joints)
  var points = actual
  for axis in 0..3 {
    pixels = spread_axis(routes, actual.map(point => point[axis]))
    for edit point in points { point[axis] = pixels[point[axis]] }
  }

  points
}

// Gives each coordinate the lowest pixel that keeps the order, and leaves room for every piece.
fn spread_axis(routes: [Route], coordinates: [Int]) -> Map<Int, Int> {
  // For each coordinate, the other end of each piece that goes down from it, and that piece's room.
  var lower_ends = Map<Int, List<(Int, Int)>>()
  for coordinate in coordinates.sorted() { lower_ends[coordinate] = [] }
  for route in routes {
    whole = (coordinates[route[route.size - 1]] - coordinates[route[0]]).abs()
    if whole == 0 { continue }
    for i in 1..route.size {
      (a, b) = (coordinates[route[i - 1]], coordinates[route[i]])
      room = max(drawn_length(whole) * (a - b).abs() / whole, least_room)
      lower_ends[max(a, b)].push((min(a, b), room))
    }
  }

  var pixels = Map<Int, Int>(), next = 0
  for coordinate, ends in lower_ends {
    var pixel = next
    for (end, room) in ends { pixel = max(pixel, pixels[end] + room) }
    pixels[coordinate] = pixel
    next = pixel + least_step
  }

  pixels
}

const least_step = 36
const least_room = 90  // for the fittings at both ends of a piece, and a run's number between them

fn drawn_length(millimeters: Int) -> Int { min(least_room + (millimeters * 12).isqrt(), 440) }
