// Fits a whole job: the parts at each junction, and the pieces of pipe for each run.
import ./assembly { Assembly, Outlet }
import ./catalog { Catalog }
import ./cutting { Cut, End, Mm, Span, Trim }
import ./job { Job, JobError, Run, Spot }
import ./junction { Arm, Role }
import ./sawing { CuttingPlan, Saw, Wanted }
import ./splitting { Ends }

part proofs/plan

// `assembly` has an outlet for each of the arms.
pub data Junction { name: Text, node: Size, arms: List<Arm>, assembly: Assembly }

// The fitting that a pipe end meets. `junction` is an index in the plan.
pub data Meeting { junction: Size, outlet: Outlet }

// What's cut in one go. `stated` is its part of the run, from center to center.
pub data Piece { stated: Mm, start: Meeting?, finish: Meeting?, cut: Cut }

// The pipe for one whole run. An end that meets nothing is open.
pub type Pipe {
  pub readonly run: Run,
  pub readonly start: Meeting?,
  pub readonly finish: Meeting?,
  pub readonly cut: Cut,  // as if it were in one piece
  pub readonly pieces: List<Piece>,
}
  claim is_open_or_fits(@start, @run) and is_open_or_fits(@finish, @run)
  claim cutting.is_right_cut(@cut, @run.length, end_at(@start), end_at(@finish))
  claim 1 <= @pieces.size <= splitting.most_pieces
    and @pieces[0].start == @start
    and @pieces[@pieces.size - 1].finish == @finish
  claim every piece in @pieces {
    is_right_piece(piece, @run) and (piece.cut is :length(_)) == (@cut is :length(_))
  }

  // No part of the run is lost or gained by splitting it.
  claim @pieces.sum(piece => piece.stated) == @run.length

// After the job's own junctions, there's one for each of `joints`, where two pieces of a run meet.
// Their nodes follow the job's in the same way.
pub data Plan {
  title: Text,
  junctions: List<Junction>,
  joints: List<Spot>,
  pipes: List<Pipe>,
  trim: Trim,
  cutting_plan: CuttingPlan,
}

pub fn Plan.runs(self) -> List<Run> {
  // The claim about flags calls this too, so it has to be right by itself.
  claim result.size == @pipes.size and every i, pipe in @pipes { result[i] == pipe.run }

  @pipes.map(pipe => pipe.run)
}

spec fn is_open_or_fits(end: Meeting?, run: Run) -> Bool {
  if end is some(meeting) { assembly.takes(meeting.outlet, run.diameter) } else { true }
}

spec fn is_right_piece(piece: Piece, run: Run) -> Bool {
  is_open_or_fits(piece.start, run)
    and is_open_or_fits(piece.finish, run)
    and cutting.is_right_cut(piece.cut, piece.stated, end_at(piece.start), end_at(piece.finish))
}

spec fn all_fit(ends: [Meeting?], runs: [Run]) -> Bool {
  ends.size == runs.size and every i, end in ends { is_open_or_fits(end, runs[i]) }
}

fn end_at(end: Meeting?) -> End {
  // Pipe's claim calls this too, so it has to be right by itself.
  claim (result is :open) == (end is none)
  claim if end is some(meeting) {
    result is :fitted(socket) and socket == meeting.outlet.mouth()
  }

  if end is some(meeting) { :fitted(meeting.outlet.mouth()) } else { :open }
}

fn Piece.new(stated: Mm, take start: Meeting?, take finish: Meeting?) -> Piece {
  cut = cutting.cut(stated, end_at(start), end_at(finish))
  Piece { stated, start, finish, cut }
}

// How much longer the piece is sawn, for both of its ends together.
pub fn Piece.trim(self, per_open_end: Trim) -> Int {
  end_at(@start).trim(per_open_end) + end_at(@finish).trim(per_open_end)
}

// There's none if the piece is too short to be cut.
pub fn Piece.sawn(self, trim: Trim) -> Span? {
  :length(cut) = @cut else return none
  cut + @trim(trim)
}

// These two measure a piece for the claims.
pub spec fn open_ends_of(piece: Piece) -> Int {
  (if piece.start is none { 1 } else { 0 }) + (if piece.finish is none { 1 } else { 0 })
}

pub spec fn is_sawn_to(piece: Piece, sawn: Int, trim: Int) -> Bool {
  piece.cut is :length(cut) and sawn == cut + open_ends_of(piece) * trim
}

fn Pipe.new(run: Run, take start: Meeting?, take finish: Meeting?) -> Pipe {
  proved require is_open_or_fits(start, run) and is_open_or_fits(finish, run)
  claim result.run == run and result.pieces.size == 1

  whole = Piece(run.length, start, finish)
  Pipe { run, start, finish, cut: whole.cut, pieces: [whole] }
}

// Divides the pipe into pieces that are sawn no longer than `longest`. Its joints will be the
// plan's junctions from `first_joint` on.
fn Pipe.split(edit self, longest: Mm, trim: Trim, coupling: Assembly, first_joint: Size) {
  proved require outgrows(self, longest, trim)
  proved require assembly.suits(coupling, :straight, [@run.diameter, @run.diameter])
  claim is_same_run(self, old self)
  claim if succeeds { is_split_by(self, coupling, longest, trim) }
  claim if succeeds {
    every piece in @pieces {
      piece.cut is :length(cut) and cut + open_ends_of(piece) * trim <= longest
    }
  }

  claim if succeeds {
    every k in 1..@pieces.size {
      meet_in(@pieces[k - 1], @pieces[k], first_joint + k - 1, coupling)
    }
  }

  (near, far) = (coupling.outlets[0], coupling.outlets[1])
  lengths = splitting.split(@run.length, @ends_with(coupling, trim), longest)
  last = lengths.size - 1
  @pieces = List.filled_by(
    lengths.size,
    k => Piece(
      lengths[k],
      if k == 0 { @start } else { Meeting { junction: first_joint + k - 1, outlet: far } },
      if k == last { @finish } else { Meeting { junction: first_joint + k, outlet: near } },
    ),
  )
}

fn Pipe.ends_with(self, coupling: Assembly, trim: Trim) -> Ends {
  require coupling.outlets.size == 2

  // The claim about splitting calls this too, so it has to be right by itself.
  claim result.trim == trim and result.start == end_at(@start) and result.finish == end_at(@finish)

  Ends {
    start: end_at(@start),
    near: coupling.outlets[0].mouth(),
    far: coupling.outlets[1].mouth(),
    finish: end_at(@finish),
    trim,
  }
}

// Where its pieces meet. `index` is the run's in the job.
fn Pipe.joints(self, index: Size) -> List<Spot> {
  List.filled_by(@pieces.size - 1, k => Spot {
    run: index,
    from_start: @pieces[..k + 1].sum(piece => Int(piece.stated)),
  })
}

// The run's number, with a letter if it has several pieces. `index` is the run's in the job.
pub fn Pipe.piece_name(self, index: Size, piece: Size) -> Text {
  // The claim about the cut list calls this too, so it has to be right by itself.
  claim if @pieces.size == 1 { result == "{index + 1}" }

  if @pieces.size == 1 { "{index + 1}" } else { "{index + 1}{Char(u8(97 + piece))}" }
}

// The two ends of the run at this index, as seen from the nodes that they're at.
spec fn start_arm(index: Size, run: Run) -> Arm {
  Arm { run: index, role: :leaves, direction: run.direction }
}

spec fn finish_arm(index: Size, run: Run) -> Arm {
  Arm { run: index, role: :arrives, direction: run.direction.opposite() }
}

spec fn is_at(arm: Arm, node: Int, runs: [Run]) -> Bool {
  run = runs.get(arm.run) else return false
  match arm.role {
    :leaves => run.from == node and arm == start_arm(arm.run, run)
    :arrives => arm.run + 1 == node and arm == finish_arm(arm.run, run)
    :spare => arm.run + 1 == node  // So it has the diameter of the run that arrives.
  }
}

// How many pipe ends are at a node.
spec fn ends_at(node: Int, runs: [Run]) -> Int {
  runs.count(run => run.from == node) + if node > 0 { 1 } else { 0 }
}

// The end goes into the junction at this node, by the outlet that was made for it.
spec fn enters(end: Meeting?, node: Int, arm: Arm, junctions: [Junction]) -> Bool {
  meeting = end else return false
  met = junctions.get(meeting.junction) else return false
  met.node == node and has_outlet(met, arm, meeting.outlet)
}

spec fn has_outlet(met: Junction, arm: Arm, outlet: Outlet) -> Bool {
  any i in 0..met.arms.size { met.arms[i] == arm and met.assembly.outlets.get(i) == outlet }
}

// An end is open if it's alone at its node, and otherwise enters the junction there.
spec fn is_right_end(
  end: Meeting?,
  node: Int,
  arm: Arm,
  runs: [Run],
  junctions: [Junction],
) -> Bool {
  if ends_at(node, runs) < 2 { end is none } else { enters(end, node, arm, junctions) }
}

spec fn are_in_order(junctions: [Junction]) -> Bool {
  every i in 1..junctions.size { junctions[i - 1].node < junctions[i].node }
}

// A fitting has an outlet for each pipe that meets there, and a branch always gets a tee.
spec fn outlets_at(node: Int, runs: [Run]) -> Int {
  has_branch = node > 0 and runs.any(run => run.from == node and run.is_branch)
  if has_branch { max(ends_at(node, runs), 3) } else { ends_at(node, runs) }
}

spec fn is_right_fitting(fitted: Junction, runs: [Run]) -> Bool {
  shape = fitted.assembly.fitting.shape
  shape.outlets == outlets_at(fitted.node, runs)
    and junction.has_shape(fitted.arms, shape)
    and every arm in fitted.arms { is_at(arm, fitted.node, runs) }
}

// The parts take these arms' pipes, and the table has none that are fewer or more compact.
spec fn has_best_parts(fitted: Junction, runs: [Run], stock: Catalog) -> Bool {
  opaque
  shape = fitted.assembly.fitting.shape
  pipes = fitted.arms.map(arm => runs.get(arm.run)?.diameter else 1)
  assembly.suits(fitted.assembly, shape, pipes) and every other: Assembly {
    if assembly.suits(other, shape, pipes) and assembly.is_stocked(other, stock) {
      assembly.beats(fitted.assembly, other)
    }
  }
}

// The junction is a coupling between two pieces of one run.
spec fn is_right_joint(fitted: Junction, runs: [Run]) -> Bool {
  [before, after] = fitted.arms else return false
  run = runs.get(before.run) else return false
  fitted.assembly.fitting.shape is :straight
    and before == finish_arm(before.run, run)
    and after == start_arm(before.run, run)
}

// In one piece, its cut length and its trim would be more than `longest`.
spec fn outgrows(pipe: Pipe, longest: Int, trim: Int) -> Bool {
  open_ends = (if pipe.start is none { 1 } else { 0 }) + (if pipe.finish is none { 1 } else { 0 })
  pipe.cut is :length(cut) and cut + open_ends * trim > longest
}

spec fn is_split_by(pipe: Pipe, coupling: Assembly, longest: Int, trim: Trim) -> Bool {
  coupling.outlets.size == 2
    and splitting.is_right_split(
      pipe.pieces.map(piece => piece.stated),
      pipe.run.length,
      pipe.ends_with(coupling, trim),
      longest,
    )
}

// The pieces go into the two sides of the junction at this index, which has these parts.
spec fn meet_in(before: Piece, after: Piece, junction: Int, coupling: Assembly) -> Bool {
  (some(near), some(far)) = (before.finish, after.start) else return false
  near.junction == far.junction == junction and coupling.outlets == [near.outlet, far.outlet]
}

// A run that's too long has a coupling of its own between each two pieces. Any other is one piece.
spec fn is_cut_to_stock(
  index: Int,
  pipe: Pipe,
  junctions: [Junction],
  stock: Catalog,
  trim: Trim,
) -> Bool {
  longest = stock.longest(pipe.run.diameter)?.length else return pipe.pieces.size == 1
  if not outgrows(pipe, longest, trim) { return pipe.pieces.size == 1 }
  first = pipe.pieces[0].finish?.junction else return false
  coupling = junctions.get(first)?.assembly else return false
  is_split_by(pipe, coupling, longest, trim) and every k in 1..pipe.pieces.size {
    meet_in(pipe.pieces[k - 1], pipe.pieces[k], first + k - 1, coupling)
      and junctions.get(first + k - 1) is some(joint)
      and joint.assembly == coupling
      and every arm in joint.arms { arm.run == index }
  }
}

pub fn make(work: Job, stock: Catalog, saw: Saw = 0, trim: Trim = 0) -> Plan {
  // No run is dropped, added or changed.
  claim if succeeds { result.pipes.map(pipe => pipe.run) == work.runs }
  claim if succeeds {
    every fitted in result.junctions { assembly.is_stocked(fitted.assembly, stock) }
  }

  // An end is only open if nothing else is at its node.
  claim if succeeds {
    every i, pipe in result.pipes {
      is_right_end(pipe.start, pipe.run.from, start_arm(i, pipe.run), work.runs, result.junctions)
        and is_right_end(pipe.finish, i + 1, finish_arm(i, pipe.run), work.runs, result.junctions)
    }
  }

  // No node has two fittings, and each fitting is the one that its node needs.
  claim if succeeds { are_in_order(result.junctions) }
  claim if succeeds {
    every fitted in result.junctions {
      has_best_parts(fitted, work.runs, stock)
        and if fitted.node <= work.runs.size {
          is_right_fitting(fitted, work.runs)
        } else {
          is_right_joint(fitted, work.runs)
        }
    }
  }

  // Just the runs that are too long are split, and their pieces are joined.
  claim if succeeds {
    every i, pipe in result.pipes { is_cut_to_stock(i, pipe, result.junctions, stock, trim) }
  }

  claim if succeeds {
    result.trim == trim
      and result.cutting_plan.saw == saw
      and sawing.supplies(
        result.cutting_plan.lengths,
        pieces_to_cut(result.pipes, trim),
        stock,
        saw,
      )
  }

  runs = work.runs
  var junctions = List<Junction>()
  var starts: List<Meeting?> = List.filled(runs.size, none)
  var finishes: List<Meeting?> = List.filled(runs.size, none)
  for node, arms in arms_by_node(runs) {
    invariant all_fit(starts, runs) and all_fit(finishes, runs)

    if arms.size < 2 { continue }
    fitted = fit(junction_name(junctions.size), node, arms, runs, stock)
    spec before = (starts, finishes)
    connect(fitted, junctions.size, runs, edit starts, edit finishes)
    proof one_more_is_joined(fitted, before.0, before.1, starts, finishes, runs, junctions)
    junctions.push(fitted)
  }

  var pipes = List<Pipe>()
  for i, run in runs { pipes.push(Pipe(run, starts[i], finishes[i])) }
  spec own = junctions
  prove has_right_ends(pipes, runs, own)
  prove are_in_order(own)
  prove every fitted in own {
    fitted.node <= runs.size
      and is_right_fitting(fitted, runs)
      and has_best_parts(fitted, runs, stock)
  }

  spec whole = pipes
  joints = split_long_runs(runs, edit pipes, edit junctions, stock, trim)
  proof splitting_keeps_ends(whole, pipes, own, junctions, runs, stock)
  cutting_plan = sawing.arrange(pieces_to_cut(pipes, trim), stock, saw)
  Plan { title: work.title, junctions, joints, pipes, trim, cutting_plan }
}

// How many pieces are cut for the runs before this one.
spec fn cuts_before(run: Int, pipes: [Pipe]) -> Int {
  require 0 <= run <= pipes.size

  pipes[..run].sum(pipe => if pipe.cut is :length(_) { pipe.pieces.size } else { 0 })
}

// These are in the cut list's order. A run that's too short takes no pipe.
fn pieces_to_cut(pipes: [Pipe], trim: Trim) -> List<Wanted> {
  // The claim about the cutting plan calls this too, so it has to be right by itself.
  claim result.size == cuts_before(pipes.size, pipes)
  claim every i, pipe in pipes {
    every k, piece in pipe.pieces {
      if piece.cut is :length(_) {
        result.get(cuts_before(i, pipes) + k) is some(wanted)
          and wanted.name == pipe.piece_name(i, k)
          and wanted.diameter == pipe.run.diameter
          and is_sawn_to(piece, wanted.sawn, trim)
      }
    }
  }

  claim every wanted in result {
    any pipe in pipes {
      pipe.run.diameter == wanted.diameter
        and any piece in pipe.pieces { is_sawn_to(piece, wanted.sawn, trim) }
    }
  }

  var wanted = List<Wanted>()
  for i, pipe in pipes {
    invariant wanted.size == cuts_before(i, pipes)

    if pipe.cut is :too_short(_) { continue }
    for k, piece in pipe.pieces {
      sawn = piece.sawn(trim) else panic("no piece of a run that can be cut is too short")
      wanted.push(Wanted { name: pipe.piece_name(i, k), diameter: pipe.run.diameter, sawn })
    }
  }

  wanted
}

// Adds a junction for each joint, and returns where they are.
fn split_long_runs(
  runs: [Run],
  edit pipes: List<Pipe>,
  edit junctions: List<Junction>,
  stock: Catalog,
  trim: Trim,
) -> List<Spot> {
  proved require pipes.size == runs.size
    and every i, pipe in pipes { pipe.run == runs[i] and pipe.pieces.size == 1 }

  claim pipes.size == runs.size and every i, pipe in pipes { is_same_run(pipe, (old pipes)[i]) }
  claim if succeeds { has_joints_after(old junctions, junctions, runs, stock) }
  claim if succeeds {
    every i, pipe in pipes {
      is_cut_to_stock(i, pipe, junctions, stock, trim) and can_be_sawn(pipe, trim, stock)
    }
  }

  var joints = List<Spot>()
  for i, run in runs {
    invariant pipes.size == runs.size
      and every k, pipe in pipes { is_same_run(pipe, (old pipes)[k]) }
    invariant junctions.size == (old junctions).size + joints.size
    invariant has_joints_after(old junctions, junctions, runs, stock)
    invariant every k, pipe in pipes {
      if k < i {
        is_cut_to_stock(k, pipe, junctions, stock, trim) and can_be_sawn(pipe, trim, stock)
      } else {
        pipe.pieces.size == 1
      }
    }

    longest = stock.longest(run.diameter)?.length else continue
    :length(cut) = pipes[i].cut else continue
    if cut + pipes[i].pieces[0].trim(trim) <= longest { continue }

    coupling = assembly.choose(stock, :straight, [run.diameter, run.diameter]) else {
      problem = "the table has no coupling for {run.diameter} mm, even with bushes"
      fail too_long(i, pipes[i], longest, problem)
    }

    spec before = pipes
    spec earlier = junctions
    pipes[i].split(longest, trim, coupling, junctions.size) catch obstacle {
      fail too_long(i, pipes[i], longest, obstacle.message)
    }

    first_node = runs.size + 1 + joints.size
    junctions.append(List.filled_by(pipes[i].pieces.size - 1, k => Junction {
      name: junction_name(junctions.size + k),
      node: first_node + k,
      arms: [
        Arm { run: i, role: :arrives, direction: run.direction.opposite() },
        Arm { run: i, role: :leaves, direction: run.direction },
      ],
      assembly: coupling,
    }))

    // The earlier runs keep their joints, and this one has its own.
    prove every k in 0..i { is_cut_to_stock(k, before[k], junctions, stock, trim) }
    prove every k in 0..i { is_cut_to_stock(k, pipes[k], junctions, stock, trim) }
    prove junctions[earlier.size].assembly == coupling
    prove is_cut_to_stock(i, pipes[i], junctions, stock, trim)
    joints.append(pipes[i].joints(i))
  }

  joints
}

fn too_long(index: Size, pipe: Pipe, longest: Mm, problem: Str) -> JobError {
  cause = if pipe.cut is :length(cut) and cut <= longest { " with its trim" } else { "" }
  JobError {
    line: pipe.run.line,
    message: "run {index + 1} is too long for one {longest} mm length{cause}, and {problem}",
  }
}

// Puts each pipe end that's at this junction into its outlet. `index` is the junction's in the
// plan.
fn connect(
  fitted: Junction,
  index: Size,
  runs: [Run],
  edit starts: List<Meeting?>,
  edit finishes: List<Meeting?>,
) {
  proved require all_fit(starts, runs) and all_fit(finishes, runs) and takes_its_pipes(fitted, runs)
  proved require every arm in fitted.arms { is_at(arm, fitted.node, runs) }
  claim all_fit(starts, runs) and all_fit(finishes, runs)
  claim are_connected(fitted.arms, fitted, index, runs, old starts, old finishes, starts, finishes)

  for i, arm in fitted.arms {
    meeting = Meeting { junction: index, outlet: fitted.assembly.outlets[i] }
    match arm.role {
      :arrives => finishes[arm.run] = meeting
      :leaves => starts[arm.run] = meeting
      :spare => {}
    }
  }
}

// The run that arrives at a node comes first.
fn arms_by_node(runs: [Run]) -> List<List<Arm>> {
  proved require every i, run in runs { min(i, 1) <= run.from <= i }
  claim result.size == runs.size + 1
  claim every node, arms in result {
    are_arms_at(arms, node, runs) and arms.size == outlets_at(node, runs)
  }

  var nodes = List.filled(runs.size + 1, List<Arm>())
  for i, run in runs {
    invariant every node, arms in nodes { has_arms_below(i, arms, node, runs) }

    spec before = nodes
    nodes[run.from].push(Arm { run: i, role: :leaves, direction: run.direction })
    nodes[i + 1].push(Arm { run: i, role: :arrives, direction: run.direction.opposite() })
    prove every node, arms in nodes { has_arms_below(i + 1, arms, node, runs) } by {
      one_more_run(i, before[node], arms, node, runs)
    }
  }

  spec plain = nodes
  for edit arms in nodes {
    if arms.size == 2 and runs[arms[1].run].is_branch {
      arms.push(Arm { run: arms[0].run, role: :spare, direction: arms[0].direction.opposite() })
    }
  }

  prove every node, arms in nodes {
    are_arms_at(arms, node, runs) and arms.size == outlets_at(node, runs)
  } by {
    spare_makes_a_tee(plain[node], arms, node, runs)
  }

  nodes
}

spec fn takes_its_pipes(fitted: Junction, runs: [Run]) -> Bool {
  fitted.assembly.outlets.size == fitted.arms.size and every i, arm in fitted.arms {
    arm.run < runs.size and assembly.takes(fitted.assembly.outlets[i], runs[arm.run].diameter)
  }
}

fn fit(name: Str, node: Size, arms: [Arm], runs: [Run], stock: Catalog) -> Junction {
  require arms.size >= 2
  claim if succeeds { assembly.is_stocked(result.assembly, stock) }
  claim if succeeds {
    result.node == node
      and result.assembly.fitting.shape.outlets == arms.size
      and junction.has_shape(result.arms, result.assembly.fitting.shape)
      and takes_its_pipes(result, runs)
      and has_best_parts(result, runs, stock)
      and every arm: Arm { result.arms.has(arm) == arms.has(arm) }
  }

  (shape, ordered) = junction.arrange(arms) catch misfit {
    fail refusal(arms, runs, misfit.message)
  }

  pipes = ordered.map(arm => runs[arm.run].diameter)
  chosen = assembly.choose(stock, shape, pipes) else {
    kind = if shape is :straight { "coupling or reducer" } else { "{shape.name}" }
    sizes = pipes.map(pipe => "{pipe}").join(" x ")
    fail refusal(arms, runs, "the table has no {kind} for {sizes} mm, even with bushes")
  }

  Junction { name, node, arms: ordered, assembly: chosen }
}

// Points to the line that completed the junction.
fn refusal(arms: [Arm], runs: [Run], problem: Str) -> JobError {
  line = arms.map(arm => runs[arm.run].line).max() else panic("a junction has arms")
  JobError { line, message: "at the end of run {arms[0].run + 1}, {problem}" }
}

// A to Z, and then AA, as a spreadsheet names its columns.
fn junction_name(index: Size) -> Text {
  letter = "{Char(u8(65 + index % 26))}"
  if index < 26 { letter } else { junction_name(index / 26 - 1) + letter }
}
