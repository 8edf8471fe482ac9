import ./samples { Leg, Step }

fn runs_of(text: Str) -> List<Run> { job.read("22 mm pipe, {text}").runs }
fn is_near(a: Vec, b: Vec) -> Bool { a.minus(b).length() < 0.001 }

test "the far side of the building is up the sheet, and nothing is mirrored" {
  (corner, far_right, far_left) = each(
    (Corner.se, Direction.north, Direction.west),
    (Corner.sw, Direction.east, Direction.north),
    (Corner.nw, Direction.south, Direction.east),
    (Corner.ne, Direction.west, Direction.south),
  )

  expect is_near(corner.heading(far_right), Vec { x: 0.866, y: -0.5 })
  expect is_near(corner.heading(far_left), Vec { x: -0.866, y: -0.5 })
  expect is_near(corner.heading(:up), Vec { x: 0.0, y: -1.0 })
}

test "the pipe that's behind is the one that's hidden" {
  // The last two runs are higher, and pass over the second and the first.
  over = make(runs_of("north 4 m, east 2, up 10 cm, south 2 m, west 4"), :se)
  expect over.hidden.map(fractions => fractions.size) == [1, 1, 0, 0, 0]
  under = make(runs_of("north 4 m, east 2, down 10 cm, south 1 m, west 9"), :nw)
  expect under.hidden[0].is_empty() and not under.hidden[4].is_empty()
}

test "a corner is chosen from which nothing is hidden" {
  runs = runs_of("east 2 m, up 10 cm, south 2 m")
  expect make(runs, :se).clutter > 0
  expect make(runs, none).clutter == 0
}

test "every run is drawn its own way, with room for its labels" (
  first: Leg,
  steps: List<Step>,
  corner: Corner,
) {
  runs = job.read(samples.job_text(first, steps)).runs
  for i, pipe in make(runs, corner).pipes {
    expect pipe.span().length() > 90.0
    expect is_near(pipe.span().times(1.0 / pipe.span().length()), corner.heading(runs[i].direction))
  }
}

test "nodes keep their order along each axis" (first: Leg, steps: List<Step>) {
  runs = job.read(samples.job_text(first, steps)).runs
  actual = job.positions(runs)
  drawn = spread(runs)
  for i in 0..actual.size {
    for j in 0..i {
      for axis in 0..3 {
        expect (drawn[i][axis] - drawn[j][axis]).sign()
          == (actual[i][axis] - actual[j][axis]).sign()
      }
    }
  }
}

test "a joint is on its run, in order among the other nodes, with room on both sides" (
  corner: Corner,
) {
  runs = runs_of("north 7 m, east 1, south 3.5, up 1")
  joints = [
    Spot { run: 0, from_start: 3000 },
    Spot { run: 0, from_start: 6900 },
    Spot { run: 2, from_start: 3000 },
  ]

  seen = make(runs, corner, joints)
  expect seen.routes == [[0, 5, 6, 1], [1, 2], [2, 7, 3], [3, 4]]
  for i, route in seen.routes {
    for k in 1..route.size {
      piece = seen.nodes[route[k]].minus(seen.nodes[route[k - 1]])
      expect piece.length() > 89.9
      expect is_near(piece.times(1.0 / piece.length()), corner.heading(runs[i].direction))
    }
  }

  // These are 0, 3, 3.5, 4, 6.9 and 7 m north of the start.
  northings = [0, 5, 3, 7, 6, 1].map(node => spread(runs, joints)[node][1])
  for k in 1..northings.size { expect northings[k - 1] < northings[k] }
}

test "a pipe that seems to pass through a joint counts against a corner" {
  // The last run passes over the first, about halfway along it in the drawing.
  runs = runs_of("north 4 m, up 10 cm, east 1 m, south 3 m, west 4 m")
  expect make(runs, :se, [Spot { run: 0, from_start: 2100 }]).clutter
    == make(runs, :se, [Spot { run: 0, from_start: 3500 }]).clutter + 3
}
