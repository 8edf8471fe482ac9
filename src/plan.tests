import ./catalog
import ./space
import ./samples { Cup, Leg, Pipework, Step, planned }

fn parts(fitted: Plan) -> List<Text> {
  fitted.junctions.map(each_junction => {
    each_junction.assembly.parts().map(part => part.code).join("+")
  })
}

fn refused(text: Str) -> Text {
  _ = planned(text) catch JobError(e) { return "{e.line}: {e.message}" }
  "accepted"
}

// With no reducer, a joint in 15 mm pipe is bushed down on both sides.
fn from_lengths(text: Str, trim: Trim = 0) -> Plan {
  make(job.read(text), catalog.read(samples.small_table_without(["R22-15"])), trim: trim)
}

// The cutting plan's pieces, in the order of their names.
fn sawn_with(trim: Trim, text: Str) -> List<Int> {
  from_lengths(text, trim).cutting_plan.lengths
    .flat_map(pulled => pulled.pieces)
    .sorted_by(piece => piece.name[..])
    .map(piece => Int(piece.sawn))
}

// --- Junctions

test "the spec's job gets an elbow and a reducing tee with a spare outlet" {
  fitted = planned("22 mm pipe, two meters north, up one, then a branch to the left 600 mm in 15")
  expect parts(fitted) == ["E22", "T22-22-15"]
  expect fitted.pipes.map(pipe => pipe.cut) == [:length(1988), :length(979), :length(587)]
  expect fitted.junctions[1].arms[1] == Arm { run: 1, role: :spare, direction: :up }
}

test "runs in line are joined by a coupling or a reducer" {
  fitted = planned("east 1 m in 22, east 1 m, east 1 m in 15")
  expect parts(fitted) == ["C22", "R22-15"]
  expect fitted.pipes.map(pipe => pipe.cut) == [:length(999), :length(996), :length(997)]
}

test "a bush counts toward the allowance and toward being too short" {
  expect planned("up 1 m in 28, east 56 mm in 22").pipes[1].cut == :length(16)
  expect planned("up 1 m in 28, east 55 mm in 22").pipes[1].cut == :too_short(56)
}

type Stack = List<Cup> where it.size <= 5

test "a run is too short just when it can't hold every part at both of its ends" (
  elbow: Cup,
  bushes: Stack,
) {
  var rows = "code,kind,size,face,depth\nE,elbow,40,{elbow.face},{elbow.depth}\n"
  for i, bush in bushes {
    rows.add("B{i},bush,{40 - i}x{39 - i},{bush.face},{bush.depth}\n")
  }

  (allowance, reach) = samples.measured([elbow] + bushes)
  spare = each(-1, 0, 1)
  said = "north 1 m in 40, up {2 * reach + spare} mm in {40 - bushes.size}, east 1 m in 40"
  cut = make(job.read(said), catalog.read(rows)).pipes[1].cut
  if spare < 0 {
    expect cut == :too_short(2 * reach)
  } else {
    expect cut == :length(2 * reach + spare - 2 * allowance)
  }
}

test "a junction that can't be made is refused" {
  expect refused("up 1 m in 35\neast 1")
    == "2: at the end of run 1, the table has no elbow for 35 x 35 mm, even with bushes"
  expect refused("up 1 m in 35, up 1 in 22")
    == "1: at the end of run 1, the table has no coupling or reducer for 35 x 22 mm, even with bushes"
  expect refused("up 1 m in 15, down 2")
    == "1: at the end of run 1, two pipes would lie in the same place"
  expect refused("up 1 m in 15\nbranch east 1\nback\nnorth 1")
    == "4: at the end of run 1, three pipes meet at a corner, but a tee needs two of them in line"
  expect refused("up 1 m in 15, branch up 1")
    == "1: at the end of run 1, a branch goes straight on, and nothing leaves by the tee's side"
}

expect [0, 25, 26, 701, 702].map(index => junction_name(index)) == ["A", "Z", "AA", "ZZ", "AAA"]

// The outlet that the junction at this node has in this direction.
fn meeting_at(fitted: Plan, node: Int, direction: space.Direction) -> Meeting? {
  index = try fitted.junctions.find_where(candidate => candidate.node == node)
  found = fitted.junctions[index]
  arm = found.arms.find_where(candidate => candidate.direction == direction)
    else panic("the fitting has no outlet that way")
  Meeting { junction: index, outlet: found.assembly.outlets[arm] }
}

test "an end is open just where no other run meets it" (first: Leg, steps: List<Step>) {
  fitted = planned(samples.job_text(first, steps))
  for i, pipe in fitted.pipes {
    expect (pipe.start is none) == (i == 0)
    expect (pipe.finish is none) == fitted.pipes.all(other => other.run.from != i + 1)
    expect pipe.start == meeting_at(fitted, pipe.run.from, pipe.run.direction)
    expect pipe.finish == meeting_at(fitted, i + 1, pipe.run.direction.opposite())
  }
}

test "the tees are at the junctions where they were said to be" (first: Leg, steps: List<Step>) {
  var said = List<Int>(), run_count = 1
  for step in steps {
    if step.branch is not none {
      said.push(run_count)
      run_count += 1
    }

    run_count += 1
  }

  wording = each("\nbranch", ", then a tee,", " to a tee, then", " to the branch")
  fitted = planned(samples.job_text(first, steps).replace("\nbranch", wording))
  expect fitted.junctions.filter(found => found.arms.size == 3).map(tee => tee.node) == said
}

test "every junction among nested branches gets a fitting of its shape and sizes" (seed: u64) {
  work = Pipework(seed)
  made = work.planned().junctions.map(found => samples.Wanted {
    node: found.node,
    shape: found.assembly.fitting.shape,
    pipes: found.assembly.outlets.map(outlet => outlet.mouth().diameter),
  })

  expect made == work.wanted.sorted_by(wanted => wanted.node)
}

// --- Long runs

test "a run is split just when its cut length and its trim are more than the longest stock" {
  fitted = from_lengths("22 mm pipe, north 3012 mm, east 3025 mm, up 10 mm, east 2500 mm")
  expect fitted.pipes.map(pipe => pipe.pieces.map(piece => piece.cut))
    == [[:length(3000)], [:length(2899), :length(100)], [:too_short(56)], [:length(2488)]]

  trimmed = from_lengths("22 mm pipe, north 3000 mm, east 3001 mm", trim: 12)
  expect trimmed.pipes.map(pipe => pipe.pieces.map(piece => piece.cut))
    == [[:length(2988)], [:length(2887), :length(100)]]
}

test "joints are lettered after the job's own junctions, by run and then from its start" {
  fitted = from_lengths("north 7 m in 22, branch up 4 m in 15, back, north 1 m")
  expect fitted.junctions.map(found => found.name) == ["A", "B", "C", "D"]
  expect parts(fitted)[1..] == ["C22", "C22", "C22+B22-15+B22-15"]
}

test "a lopsided coupling is set as it would be between two runs" {
  stock =
    catalog.read("code,kind,size,face,depth,length\nC,coupling,22,30x20,10,\nP,pipe,22,,,3000")
  pieces = make(job.read("up 7 m in 22"), stock).pipes[0].pieces
  runs = make(job.read("up 3020 mm in 22, up 3030 mm, up 950 mm"), stock).pipes
  expect pieces == runs.flat_map(pipe => pipe.pieces)
}

test "a split run is fitted just as its pieces would be, if they were said one by one" (seed: u64) {
  stock = samples.offcut_shop()
  fitted = make(Pipework(seed).stretched(), stock)
  for i, pipe in fitted.pipes {
    expect pipe.pieces.sum(piece => Int(piece.stated)) == pipe.run.length
    expect pipe.pieces[0].start == pipe.start
    expect pipe.pieces[pipe.pieces.size - 1].finish == pipe.finish
    in_line = planned("up 1 m in {pipe.run.diameter}, up 1 m")
    for k in 1..pipe.pieces.size {
      (some(before), some(after)) =
        (pipe.pieces[k - 1].finish, pipe.pieces[k].start) else panic("a joint isn't open")
      expect before.junction == after.junction
      joint = fitted.junctions[before.junction]
      expect joint.assembly == in_line.junctions[0].assembly
      expect [before.outlet, after.outlet] == joint.assembly.outlets
      expect fitted.joints[joint.node - fitted.pipes.size - 1]
        == Spot { run: i, from_start: pipe.pieces[..k].sum(piece => Int(piece.stated)) }
    }
  }

  expect fitted.joints.size == fitted.pipes.sum(pipe => pipe.pieces.size - 1)
}

test "the last of 26 pieces is z" {
  [pipe] = from_lengths("up 78050 mm in 22").pipes else panic("there's one run")
  expect [0, 1, 25].map(piece => pipe.piece_name(0, piece)) == ["1a", "1b", "1z"]
  expect pipe.pieces.size == 26
}

test "trim doesn't lift the limit of 26 pieces" {
  expect from_lengths("up 77950 mm in 22", 50).pipes[0].pieces.size == 26
  expect from_lengths("north 3 m in 22\nup 78013 mm", 50) fails JobError {
    line: 2,
    message: "run 2 is too long for one 3000 mm length, and it would take more than 26 pieces",
  }
}

test "a run that can't be split is refused, with its line and its number" {
  (coupling, length, problem) = each(
    ("", "4 m", "the table has no coupling for 22 mm, even with bushes"),
    ("C,reducer,22x15,17,16,", "4 m", "the table has no coupling for 22 mm, even with bushes"),
    ("C,coupling,22,17,16,", "78063 mm", "it would take more than 26 pieces"),
    ("C,coupling,22,1600,1600,", "7 m", "a piece would be too short for its fittings"),
  )

  stock = catalog.read(
    "code,kind,size,face,depth,length\nE,elbow,22,28,16,\nP,pipe,22,,,3000\n{coupling}"
  )

  expect make(job.read("22 mm pipe\nup 1 m\nnorth {length}\n# end"), stock) fails JobError {
    line: 3,
    message: "run 2 is too long for one 3000 mm length, and {problem}",
  }
}

test "a run that can't be split says so if it's only too long with its trim" {
  stock = catalog.read("code,kind,size,face,depth,length\nE,elbow,22,28,16,\nP,pipe,22,,,3000")
  expect make(job.read("north 3 m in 22"), stock, trim: 1) fails JobError {
    line: 1,
    message: "run 1 is too long for one 3000 mm length with its trim, and the table has no coupling for 22 mm, even with bushes",
  }
}

// --- Trim

test "a piece is sawn longer for each of its open ends, but not for a tee's spare outlet" {
  expect sawn_with(30, "north 1950 mm in 22") == [1950 + 60]
  expect sawn_with(300, "north 600 mm in 22, up 750 mm, a 15 mm branch east 400 mm")
    == [588 + 300, 729, 387 + 300]
  expect sawn_with(75, "up 1 m in 22, north 4 m") == [988 + 75, 3000, 986 + 75]
}

test "a piece and its trim may take up a whole length" {
  expect sawn_with(50, "north 2900 mm in 22") == [3000]
  expect sawn_with(50, "up 1 m in 22, north 5964 mm") == [1038, 3000, 3000]
}

test "a piece that no length would yield with its trim gets a joint moved or added" {
  (said, sawn) = each(
    ("north 2901 mm", "2849 150"),
    ("north 4 m", "3000 1098"),
    ("north 2 m, north 2 m", "2049 2049"),
    ("up 1 m\nnorth 2963 mm", "1038 2849 150"),
    ("up 1 m\nnorth 5965 mm", "1038 3000 2849 150"),
  )

  expect sawn_with(50, "22 mm pipe\n{said}").map(piece => "{piece}").join(" ") == sawn
}

// Whether the longest stock yields each piece, with this trim on its open ends.
fn has_room(fitted: Plan, trim: Trim, stock: Catalog) -> Bool {
  fitted.pipes.all(pipe => pipe.pieces.all(piece => {
    :length(cut) = piece.cut else return true
    longest = stock.longest(pipe.run.diameter) else return true
    cut + trim * [piece.start, piece.finish].count(end => end is none) <= longest.length
  }))
}

test "any trim is given room, and changes no run, nor any piece if there was room already" (
  seed: u64,
  trim: Trim,
) {
  (work, stock) = (Pipework(seed).stretched(), samples.offcut_shop())
  (plain, trimmed) = (make(work, stock), make(work, stock, trim: trim))
  expect has_room(trimmed, trim, stock)
  for i, pipe in trimmed.pipes {
    expect pipe.pieces.sum(piece => Int(piece.stated)) == work.runs[i].length
    whole = plain.pipes[i]
    expect (pipe.run, pipe.start, pipe.finish, pipe.cut)
      == (whole.run, whole.start, whole.finish, whole.cut)
  }

  if has_room(plain, trim, stock) {
    expect Plan { ..trimmed, trim: 0, cutting_plan: plain.cutting_plan } == plain
  }
}
