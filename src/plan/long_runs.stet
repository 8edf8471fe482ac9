// Splits each run that outgrows its stock, and adds a coupling at each joint. src/splitting works
// out the lengths.
part of plan

// The junction is a coupling between two pieces of one run.
spec fn is_right_joint(fitted: Junction, runs: [Run]) -> Bool {
  [before, after] = fitted.arms else return false
  run = runs.get(before.run) else return false
  fitted.assembly.fitting.shape is :straight
    and before == finish_arm(before.run, run)
    and after == start_arm(before.run, run)
}

// In one piece, its cut length and its trim would be more than `longest`.
spec fn outgrows(pipe: Pipe, longest: Int, trim: Int) -> Bool {
  open_ends = (if pipe.start is none { 1 } else { 0 }) + (if pipe.finish is none { 1 } else { 0 })
  pipe.cut is :length(cut) and cut + open_ends * trim > longest
}

spec fn is_split_by(pipe: Pipe, coupling: Assembly, longest: Int, trim: Trim) -> Bool {
  coupling.outlets.size == 2
    and splitting.is_right_split(
      pipe.pieces.map(piece => piece.stated),
      pipe.run.length,
      pipe.ends_with(coupling, trim),
      longest,
    )
}

// The pieces go into the two sides of the junction at this index, which has these parts.
spec fn meet_in(before: Piece, after: Piece, junction: Int, coupling: Assembly) -> Bool {
  (some(near), some(far)) = (before.finish, after.start) else return false
  near.junction == far.junction == junction and coupling.outlets == [near.outlet, far.outlet]
}

// A run that's too long has a coupling of its own between each two pieces. Any other is one piece.
spec fn is_cut_to_stock(
  index: Int,
  pipe: Pipe,
  junctions: [Junction],
  stock: Catalog,
  trim: Trim,
) -> Bool {
  longest = stock.longest(pipe.run.diameter)?.length else return pipe.pieces.size == 1
  if not outgrows(pipe, longest, trim) { return pipe.pieces.size == 1 }
  first = pipe.pieces[0].finish?.junction else return false
  coupling = junctions.get(first)?.assembly else return false
  is_split_by(pipe, coupling, longest, trim) and every k in 1..pipe.pieces.size {
    meet_in(pipe.pieces[k - 1], pipe.pieces[k], first + k - 1, coupling)
      and junctions.get(first + k - 1) is some(joint)
      and joint.assembly == coupling
      and every arm in joint.arms { arm.run == index }
  }
}

// Adds a junction for each joint, and returns where they are.
fn split_long_runs(
  runs: [Run],
  edit pipes: List<Pipe>,
  edit junctions: List<Junction>,
  stock: Catalog,
  trim: Trim,
) -> List<Spot> {
  proved require pipes.size == runs.size
    and every i, pipe in pipes { pipe.run == runs[i] and pipe.pieces.size == 1 }

  claim pipes.size == runs.size and every i, pipe in pipes { is_same_run(pipe, (old pipes)[i]) }
  claim if succeeds { has_joints_after(old junctions, junctions, runs, stock) }
  claim if succeeds {
    every i, pipe in pipes {
      is_cut_to_stock(i, pipe, junctions, stock, trim) and can_be_sawn(pipe, trim, stock)
    }
  }

  var joints = List<Spot>()
  for i, run in runs {
    invariant pipes.size == runs.size
      and every k, pipe in pipes { is_same_run(pipe, (old pipes)[k]) }
    invariant junctions.size == (old junctions).size + joints.size
    invariant has_joints_after(old junctions, junctions, runs, stock)
    invariant every k, pipe in pipes {
      if k < i {
        is_cut_to_stock(k, pipe, junctions, stock, trim) and can_be_sawn(pipe, trim, stock)
      } else {
        pipe.pieces.size == 1
      }
    }

    longest = stock.longest(run.diameter)?.length else continue
    :length(cut) = pipes[i].cut else continue
    if cut + pipes[i].pieces[0].trim(trim) <= longest { continue }

    coupling = assembly.choose(stock, :straight, [run.diameter, run.diameter]) else {
      problem = "the table has no coupling for {run.diameter} mm, even with bushes"
      fail too_long(i, pipes[i], longest, problem)
    }

    spec before = pipes
    spec earlier = junctions
    pipes[i].split(longest, trim, coupling, junctions.size) catch obstacle {
      fail too_long(i, pipes[i], longest, obstacle.message)
    }

    first_node = runs.size + 1 + joints.size
    junctions.append(List.filled_by(pipes[i].pieces.size - 1, k => Junction {
      name: junction_name(junctions.size + k),
      node: first_node + k,
      arms: [
        Arm { run: i, role: :arrives, direction: run.direction.opposite() },
        Arm { run: i, role: :leaves, direction: run.direction },
      ],
      assembly: coupling,
    }))

    // The earlier runs keep their joints, and this one has its own.
    prove every k in 0..i { is_cut_to_stock(k, before[k], junctions, stock, trim) }
    prove every k in 0..i { is_cut_to_stock(k, pipes[k], junctions, stock, trim) }
    prove junctions[earlier.size].assembly == coupling
    prove is_cut_to_stock(i, pipes[i], junctions, stock, trim)
    joints.append(pipes[i].joints(i))
  }

  joints
}

fn too_long(index: Size, pipe: Pipe, longest: Mm, problem: Str) -> JobError {
  cause = if pipe.cut is :length(cut) and cut <= longest { " with its trim" } else { "" }
  JobError {
    line: pipe.run.line,
    message: "run {index + 1} is too long for one {longest} mm length{cause}, and {problem}",
  }
}

// Divides the pipe into pieces that are sawn no longer than `longest`. Its joints will be the
// plan's junctions from `first_joint` on.
fn Pipe.split(edit self, longest: Mm, trim: Trim, coupling: Assembly, first_joint: Size) {
  proved require outgrows(self, longest, trim)
  proved require assembly.suits(coupling, :straight, [@run.diameter, @run.diameter])
  claim is_same_run(self, old self)
  claim if succeeds { is_split_by(self, coupling, longest, trim) }
  claim if succeeds {
    every piece in @pieces {
      piece.cut is :length(cut) and cut + open_ends_of(piece) * trim <= longest
    }
  }

  claim if succeeds {
    every k in 1..@pieces.size {
      meet_in(@pieces[k - 1], @pieces[k], first_joint + k - 1, coupling)
    }
  }

  (near, far) = (coupling.outlets[0], coupling.outlets[1])
  lengths = splitting.split(@run.length, @ends_with(coupling, trim), longest)
  last = lengths.size - 1
  @pieces = List.filled_by(
    lengths.size,
    k => Piece(
      lengths[k],
      if k == 0 { @start } else { Meeting { junction: first_joint + k - 1, outlet: far } },
      if k == last { @finish } else { Meeting { junction: first_joint + k, outlet: near } },
    ),
  )
}

fn Pipe.ends_with(self, coupling: Assembly, trim: Trim) -> Ends {
  require coupling.outlets.size == 2

  // The claim about splitting calls this too, so it has to be right by itself.
  claim result.trim == trim and result.start == end_at(@start) and result.finish == end_at(@finish)

  Ends {
    start: end_at(@start),
    near: coupling.outlets[0].mouth(),
    far: coupling.outlets[1].mouth(),
    finish: end_at(@finish),
    trim,
  }
}

// Where its pieces meet. `index` is the run's in the job.
fn Pipe.joints(self, index: Size) -> List<Spot> {
  List.filled_by(@pieces.size - 1, k => Spot {
    run: index,
    from_start: @pieces[..k + 1].sum(piece => Int(piece.stated)),
  })
}
