// Fits a whole job: the parts at each junction, and the piece of pipe for each run.
import ./assembly { Assembly, Joint }
import ./catalog { Catalog }
import ./cutting { Cut, End }
import ./job { Job, JobError, Run }
import ./junction { Arm }

// `assembly` has a joint for each of the arms.
pub data Junction { name: Text, node: Size, arms: List<Arm>, assembly: Assembly }

// The fitting that a pipe end meets. `junction` is an index in the plan.
pub data Meeting { junction: Size, joint: Joint }

// An end that meets nothing is open.
pub type Piece {
  pub readonly run: Run,
  pub readonly start: Meeting?,
  pub readonly finish: Meeting?,
  pub readonly cut: Cut,
}
  claim is_open_or_fits(@start, @run) and is_open_or_fits(@finish, @run)
  claim cutting.is_right_cut(@cut, @run.length, end_at(@start), end_at(@finish))

pub data Plan { title: Text, junctions: List<Junction>, pieces: List<Piece> }

pub fn Plan.runs(self) -> List<Run> { @pieces.map(piece => piece.run) }

spec fn is_open_or_fits(end: Meeting?, run: Run) -> Bool {
  if end is some(meeting) { assembly.takes(meeting.joint, run.diameter) } else { true }
}

spec fn all_fit(ends: [Meeting?], runs: [Run]) -> Bool {
  ends.size == runs.size and every i, end in ends { is_open_or_fits(end, runs[i]) }
}

fn end_at(end: Meeting?) -> End {
  // Piece's claim calls this too, so it has to be right by itself.
  claim (result is :open) == (end is none)
  claim if end is some(meeting) {
    result is :fitted(socket) and socket == meeting.joint.mouth()
  }

  if end is some(meeting) { :fitted(meeting.joint.mouth()) } else { :open }
}

fn Piece.new(run: Run, take start: Meeting?, take finish: Meeting?) -> Piece {
  proved require is_open_or_fits(start, run) and is_open_or_fits(finish, run)
  claim result.run == run

  cut = cutting.cut(run.length, end_at(start), end_at(finish))
  Piece { run, start, finish, cut }
}

pub fn make(work: Job, stock: Catalog) -> Plan {
  // No run is dropped, added or changed.
  claim if succeeds { result.pieces.map(piece => piece.run) == work.runs }
  claim if succeeds {
    every fitted in result.junctions { assembly.is_stocked(fitted.assembly, stock) }
  }

  runs = work.runs
  var junctions = List<Junction>()
  var starts: List<Meeting?> = List.filled(runs.size, none)
  var finishes: List<Meeting?> = List.filled(runs.size, none)
  for node, arms in arms_by_node(runs) {
    invariant all_fit(starts, runs) and all_fit(finishes, runs)

    if arms.size < 2 { continue }
    fitted = fit(junction_name(junctions.size), node, arms, runs, stock)
    for i, arm in fitted.arms {
      meeting = Meeting { junction: junctions.size, joint: fitted.assembly.joints[i] }
      match arm.role {
        :arrives => finishes[arm.run] = meeting
        :leaves => starts[arm.run] = meeting
        :spare => {}
      }
    }

    junctions.push(fitted)
  }

  var pieces = List<Piece>()
  for i, run in runs { pieces.push(Piece(run, starts[i], finishes[i])) }
  Plan { title: work.title, junctions, pieces }
}

// The run that arrives at a node comes first.
fn arms_by_node(runs: [Run]) -> List<List<Arm>> {
  var nodes = List.filled(runs.size + 1, List<Arm>())
  for i, run in runs {
    nodes[run.from].push(Arm { run: i, role: :leaves, direction: run.direction })
    nodes[i + 1].push(Arm { run: i, role: :arrives, direction: run.direction.opposite() })
  }

  for edit arms in nodes {
    if arms.size == 2 and runs[arms[1].run].is_branch {
      arms.push(Arm { run: arms[0].run, role: :spare, direction: arms[0].direction.opposite() })
    }
  }

  nodes
}

fn fit(name: Str, node: Size, arms: [Arm], runs: [Run], stock: Catalog) -> Junction {
  require arms.size >= 2
  claim if succeeds { assembly.is_stocked(result.assembly, stock) }
  claim if succeeds {
    result.assembly.joints.size == result.arms.size and every i, arm in result.arms {
      arm.run < runs.size and assembly.takes(result.assembly.joints[i], runs[arm.run].diameter)
    }
  }

  (shape, ordered) = junction.arrange(arms) catch misfit {
    fail refusal(arms, runs, misfit.message)
  }

  pipes = ordered.map(arm => runs[arm.run].diameter)
  chosen = assembly.choose(stock, shape, pipes) else {
    kind = if shape is :straight { "coupling or reducer" } else { "{shape.name}" }
    sizes = pipes.map(pipe => "{pipe}").join(" x ")
    fail refusal(arms, runs, "the table has no {kind} for {sizes} mm, even with bushes")
  }

  Junction { name, node, arms: ordered, assembly: chosen }
}

// Points to the line that completed the junction.
fn refusal(arms: [Arm], runs: [Run], problem: Str) -> JobError {
  line = arms.map(arm => runs[arm.run].line).max() else panic("a junction has arms")
  JobError { line, message: "at the end of run {arms[0].run + 1}, {problem}" }
}

// A to Z, and then AA, as a spreadsheet names its columns.
fn junction_name(index: Size) -> Text {
  letter = "{Char(u8(65 + index % 26))}"
  if index < 26 { letter } else { junction_name(index / 26 - 1) + letter }
}
