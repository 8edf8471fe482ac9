import ./catalog
import ./space
import ./samples { Cup, Leg, Pipework, Step, planned }

fn parts(fitted: Plan) -> List<Text> {
  fitted.junctions.map(each_junction => {
    each_junction.assembly.parts().map(part => part.code).join("+")
  })
}

fn refused(text: Str) -> Text {
  _ = planned(text) catch JobError(e) { return "{e.line}: {e.message}" }
  "accepted"
}

test "the spec's job gets an elbow and a reducing tee with a spare outlet" {
  fitted = planned("22 mm pipe, two meters north, up one, then a branch to the left 600 mm in 15")
  expect parts(fitted) == ["E22", "T22-22-15"]
  expect fitted.pipes.map(pipe => pipe.cut) == [:length(1988), :length(979), :length(587)]
  expect fitted.junctions[1].arms[1] == Arm { run: 1, role: :spare, direction: :up }
}

test "runs in line are joined by a coupling or a reducer" {
  fitted = planned("east 1 m in 22, east 1 m, east 1 m in 15")
  expect parts(fitted) == ["C22", "R22-15"]
  expect fitted.pipes.map(pipe => pipe.cut) == [:length(999), :length(996), :length(997)]
}

test "a bush counts toward the allowance and toward being too short" {
  expect planned("up 1 m in 28, east 56 mm in 22").pipes[1].cut == :length(16)
  expect planned("up 1 m in 28, east 55 mm in 22").pipes[1].cut == :too_short(56)
}

type Stack = List<Cup> where it.size <= 5

test "a run is too short just when it can't hold every part at both of its ends" (
  elbow: Cup,
  bushes: Stack,
) {
  var rows = "code,kind,size,face,depth\nE,elbow,40,{elbow.face},{elbow.depth}\n"
  for i, bush in bushes {
    rows.add("B{i},bush,{40 - i}x{39 - i},{bush.face},{bush.depth}\n")
  }

  (allowance, reach) = samples.measured([elbow] + bushes)
  spare = each(-1, 0, 1)
  said = "north 1 m in 40, up {2 * reach + spare} mm in {40 - bushes.size}, east 1 m in 40"
  cut = make(job.read(said), catalog.read(rows)).pipes[1].cut
  if spare < 0 {
    expect cut == :too_short(2 * reach)
  } else {
    expect cut == :length(2 * reach + spare - 2 * allowance)
  }
}

test "a junction that can't be made is refused" {
  expect refused("up 1 m in 35\neast 1")
    == "2: at the end of run 1, the table has no elbow for 35 x 35 mm, even with bushes"
  expect refused("up 1 m in 35, up 1 in 22")
    == "1: at the end of run 1, the table has no coupling or reducer for 35 x 22 mm, even with bushes"
  expect refused("up 1 m in 15, down 2")
    == "1: at the end of run 1, two pipes would lie in the same place"
  expect refused("up 1 m in 15\nbranch east 1\nback\nnorth 1")
    == "4: at the end of run 1, three pipes meet at a corner, but a tee needs two of them in line"
  expect refused("up 1 m in 15, branch up 1")
    == "1: at the end of run 1, a branch goes straight on, and nothing leaves by the tee's side"
}

expect [0, 25, 26, 701, 702].map(index => junction_name(index)) == ["A", "Z", "AA", "ZZ", "AAA"]

// The joint that the junction at this node has in this direction.
fn meeting_at(fitted: Plan, node: Int, direction: space.Direction) -> Meeting? {
  index = try fitted.junctions.find_where(candidate => candidate.node == node)
  found = fitted.junctions[index]
  arm = found.arms.find_where(candidate => candidate.direction == direction)
    else panic("the fitting has no outlet that way")
  Meeting { junction: index, joint: found.assembly.joints[arm] }
}

test "an end is open just where no other run meets it" (first: Leg, steps: List<Step>) {
  fitted = planned(samples.job_text(first, steps))
  for i, pipe in fitted.pipes {
    expect (pipe.start is none) == (i == 0)
    expect (pipe.finish is none) == fitted.pipes.all(other => other.run.from != i + 1)
    expect pipe.start == meeting_at(fitted, pipe.run.from, pipe.run.direction)
    expect pipe.finish == meeting_at(fitted, i + 1, pipe.run.direction.opposite())
  }
}

test "the tees are at the junctions where they were said to be" (first: Leg, steps: List<Step>) {
  var said = List<Int>(), run_count = 1
  for step in steps {
    if step.branch is not none {
      said.push(run_count)
      run_count += 1
    }

    run_count += 1
  }

  wording = each("\nbranch", ", then a tee,", " to a tee, then", " to the branch")
  fitted = planned(samples.job_text(first, steps).replace("\nbranch", wording))
  expect fitted.junctions.filter(found => found.arms.size == 3).map(tee => tee.node) == said
}

test "every junction among nested branches gets a fitting of its shape and sizes" (seed: u64) {
  work = Pipework(seed)
  made = work.planned().junctions.map(found => samples.Wanted {
    node: found.node,
    shape: found.assembly.fitting.shape,
    pipes: found.assembly.joints.map(joint => joint.mouth().diameter),
  })

  expect made == work.wanted.sorted_by(wanted => wanted.node)
}
