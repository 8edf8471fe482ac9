// Fits the job's own junctions, and puts each pipe end into the one at its node.
part of plan

spec fn all_fit(ends: [Meeting?], runs: [Run]) -> Bool {
  ends.size == runs.size and every i, end in ends { is_open_or_fits(end, runs[i]) }
}

// The two ends of the run at this index, as seen from the nodes that they're at.
spec fn start_arm(index: Size, run: Run) -> Arm {
  Arm { run: index, role: :leaves, direction: run.direction }
}

spec fn finish_arm(index: Size, run: Run) -> Arm {
  Arm { run: index, role: :arrives, direction: run.direction.opposite() }
}

spec fn is_at(arm: Arm, node: Int, runs: [Run]) -> Bool {
  run = runs.get(arm.run) else return false
  match arm.role {
    :leaves => run.from == node and arm == start_arm(arm.run, run)
    :arrives => arm.run + 1 == node and arm == finish_arm(arm.run, run)
    :spare => arm.run + 1 == node  // So it has the diameter of the run that arrives.
  }
}

// How many pipe ends are at a node.
spec fn ends_at(node: Int, runs: [Run]) -> Int {
  runs.count(run => run.from == node) + if node > 0 { 1 } else { 0 }
}

// The end goes into the junction at this node, by the outlet that was made for it.
spec fn enters(end: Meeting?, node: Int, arm: Arm, junctions: [Junction]) -> Bool {
  meeting = end else return false
  met = junctions.get(meeting.junction) else return false
  met.node == node and has_outlet(met, arm, meeting.outlet)
}

spec fn has_outlet(met: Junction, arm: Arm, outlet: Outlet) -> Bool {
  any i in 0..met.arms.size { met.arms[i] == arm and met.assembly.outlets.get(i) == outlet }
}

// An end is open if it's alone at its node, and otherwise enters the junction there.
spec fn is_right_end(
  end: Meeting?,
  node: Int,
  arm: Arm,
  runs: [Run],
  junctions: [Junction],
) -> Bool {
  if ends_at(node, runs) < 2 { end is none } else { enters(end, node, arm, junctions) }
}

spec fn are_in_order(junctions: [Junction]) -> Bool {
  every i in 1..junctions.size { junctions[i - 1].node < junctions[i].node }
}

// A fitting has an outlet for each pipe that meets there, and a branch always gets a tee.
spec fn outlets_at(node: Int, runs: [Run]) -> Int {
  has_branch = node > 0 and runs.any(run => run.from == node and run.is_branch)
  if has_branch { max(ends_at(node, runs), 3) } else { ends_at(node, runs) }
}

spec fn is_right_fitting(fitted: Junction, runs: [Run]) -> Bool {
  shape = fitted.assembly.fitting.shape
  shape.outlets == outlets_at(fitted.node, runs)
    and junction.has_shape(fitted.arms, shape)
    and every arm in fitted.arms { is_at(arm, fitted.node, runs) }
}

// The parts take these arms' pipes, and the table has none that are fewer or more compact.
spec fn has_best_parts(fitted: Junction, runs: [Run], stock: Catalog) -> Bool {
  opaque
  shape = fitted.assembly.fitting.shape
  pipes = fitted.arms.map(arm => runs.get(arm.run)?.diameter else 1)
  assembly.suits(fitted.assembly, shape, pipes) and every other: Assembly {
    if assembly.suits(other, shape, pipes) and assembly.is_stocked(other, stock) {
      assembly.beats(fitted.assembly, other)
    }
  }
}

// Returns the junctions, and a pipe in one piece for each run.
fn fit_junctions(runs: [Run], stock: Catalog) -> (List<Junction>, List<Pipe>) {
  proved require every i, run in runs { min(i, 1) <= run.from <= i }
  claim if succeeds {
    result.1.size == runs.size
      and every i, pipe in result.1 { pipe.run == runs[i] and pipe.pieces.size == 1 }
  }

  claim if succeeds {
    has_right_ends(result.1, runs, result.0) and are_in_order(result.0)
  }

  claim if succeeds {
    every fitted in result.0 {
      fitted.node <= runs.size
        and is_right_fitting(fitted, runs)
        and has_best_parts(fitted, runs, stock)
        and assembly.is_stocked(fitted.assembly, stock)
    }
  }

  var junctions = List<Junction>()
  var starts: List<Meeting?> = List.filled(runs.size, none)
  var finishes: List<Meeting?> = List.filled(runs.size, none)
  for node, arms in arms_by_node(runs) {
    invariant all_fit(starts, runs) and all_fit(finishes, runs)

    if arms.size < 2 { continue }
    fitted = fit(junction_name(junctions.size), node, arms, runs, stock)
    spec before = (starts, finishes)
    connect(fitted, junctions.size, runs, edit starts, edit finishes)
    proof one_more_is_joined(fitted, before.0, before.1, starts, finishes, runs, junctions)
    junctions.push(fitted)
  }

  var pipes = List<Pipe>()
  for i, run in runs { pipes.push(Pipe(run, starts[i], finishes[i])) }
  (junctions, pipes)
}

// Puts each pipe end that's at this junction into its outlet. `index` is the junction's in the
// plan.
fn connect(
  fitted: Junction,
  index: Size,
  runs: [Run],
  edit starts: List<Meeting?>,
  edit finishes: List<Meeting?>,
) {
  proved require all_fit(starts, runs) and all_fit(finishes, runs) and takes_its_pipes(fitted, runs)
  proved require every arm in fitted.arms { is_at(arm, fitted.node, runs) }
  claim all_fit(starts, runs) and all_fit(finishes, runs)
  claim are_connected(fitted.arms, fitted, index, runs, old starts, old finishes, starts, finishes)

  for i, arm in fitted.arms {
    meeting = Meeting { junction: index, outlet: fitted.assembly.outlets[i] }
    match arm.role {
      :arrives => finishes[arm.run] = meeting
      :leaves => starts[arm.run] = meeting
      :spare => {}
    }
  }
}

// The run that arrives at a node comes first.
fn arms_by_node(runs: [Run]) -> List<List<Arm>> {
  proved require every i, run in runs { min(i, 1) <= run.from <= i }
  claim result.size == runs.size + 1
  claim every node, arms in result {
    are_arms_at(arms, node, runs) and arms.size == outlets_at(node, runs)
  }

  var nodes = List.filled(runs.size + 1, List<Arm>())
  for i, run in runs {
    invariant every node, arms in nodes { has_arms_below(i, arms, node, runs) }

    spec before = nodes
    nodes[run.from].push(Arm { run: i, role: :leaves, direction: run.direction })
    nodes[i + 1].push(Arm { run: i, role: :arrives, direction: run.direction.opposite() })
    prove every node, arms in nodes { has_arms_below(i + 1, arms, node, runs) } by {
      one_more_run(i, before[node], arms, node, runs)
    }
  }

  spec plain = nodes
  for edit arms in nodes {
    if arms.size == 2 and runs[arms[1].run].is_branch {
      arms.push(Arm { run: arms[0].run, role: :spare, direction: arms[0].direction.opposite() })
    }
  }

  prove every node, arms in nodes {
    are_arms_at(arms, node, runs) and arms.size == outlets_at(node, runs)
  } by {
    spare_makes_a_tee(plain[node], arms, node, runs)
  }

  nodes
}

spec fn takes_its_pipes(fitted: Junction, runs: [Run]) -> Bool {
  fitted.assembly.outlets.size == fitted.arms.size and every i, arm in fitted.arms {
    arm.run < runs.size and assembly.takes(fitted.assembly.outlets[i], runs[arm.run].diameter)
  }
}

fn fit(name: Str, node: Size, arms: [Arm], runs: [Run], stock: Catalog) -> Junction {
  require arms.size >= 2
  claim if succeeds { assembly.is_stocked(result.assembly, stock) }
  claim if succeeds {
    result.node == node
      and result.assembly.fitting.shape.outlets == arms.size
      and junction.has_shape(result.arms, result.assembly.fitting.shape)
      and takes_its_pipes(result, runs)
      and has_best_parts(result, runs, stock)
      and every arm: Arm { result.arms.has(arm) == arms.has(arm) }
  }

  (shape, ordered) = junction.arrange(arms) catch misfit {
    fail refusal(arms, runs, misfit.message)
  }

  pipes = ordered.map(arm => runs[arm.run].diameter)
  chosen = assembly.choose(stock, shape, pipes) else {
    kind = if shape is :straight { "coupling or reducer" } else { "{shape.name}" }
    sizes = pipes.map(pipe => "{pipe}").join(" x ")
    fail refusal(arms, runs, "the table has no {kind} for {sizes} mm, even with bushes")
  }

  Junction { name, node, arms: ordered, assembly: chosen }
}

// Points to the line that completed the junction.
fn refusal(arms: [Arm], runs: [Run], problem: Str) -> JobError {
  line = arms.map(arm => runs[arm.run].line).max() else panic("a junction has arms")
  JobError { line, message: "at the end of run {arms[0].run + 1}, {problem}" }
}
