// Why every pipe end is joined to the junction at its node, as `fit_junctions` goes from node to
// node, and stays so when the long runs are split.
part of plan

// Every arm belongs at this node, and no pipe end that's there is missing.
spec fn are_arms_at(arms: [Arm], node: Int, runs: [Run]) -> Bool {
  (every arm in arms { is_at(arm, node, runs) }) and every i, run in runs {
    (run.from != node or arms.has(start_arm(i, run)))
      and (i + 1 != node or arms.has(finish_arm(i, run)))
  }
}

// The ends at nodes below `limit` are right, and the others are still open.
spec fn are_joined_below(
  limit: Int,
  starts: [Meeting?],
  finishes: [Meeting?],
  runs: [Run],
  junctions: [Junction],
) -> Bool {
  starts.size == finishes.size == runs.size and every i, run in runs {
    is_joined_if(run.from < limit, starts[i], run.from, start_arm(i, run), runs, junctions)
      and is_joined_if(i + 1 < limit, finishes[i], i + 1, finish_arm(i, run), runs, junctions)
  }
}

spec fn is_joined_if(
  is_done: Bool,
  end: Meeting?,
  node: Int,
  arm: Arm,
  runs: [Run],
  junctions: [Junction],
) -> Bool {
  if is_done { is_right_end(end, node, arm, runs, junctions) } else { end is none }
}

// The ends that are among `done` now meet the junction, and the others are as they were.
spec fn are_connected(
  done: [Arm],
  fitted: Junction,
  index: Int,
  runs: [Run],
  old_starts: [Meeting?],
  old_finishes: [Meeting?],
  starts: [Meeting?],
  finishes: [Meeting?],
) -> Bool {
  old_starts.size == old_finishes.size == starts.size == finishes.size == runs.size
    and every i, run in runs {
      is_connected(done, fitted, index, start_arm(i, run), old_starts[i], starts[i])
        and is_connected(done, fitted, index, finish_arm(i, run), old_finishes[i], finishes[i])
    }
}

spec fn is_connected(
  done: [Arm],
  fitted: Junction,
  index: Int,
  arm: Arm,
  before: Meeting?,
  after: Meeting?,
) -> Bool {
  if not done.has(arm) { return after == before }
  after is some(meeting) and meeting.junction == index and has_outlet(fitted, arm, meeting.outlet)
}

proof fn one_more_is_joined(
  fitted: Junction,
  old_starts: [Meeting?],
  old_finishes: [Meeting?],
  starts: [Meeting?],
  finishes: [Meeting?],
  runs: [Run],
  junctions: [Junction],
) {
  require are_joined_below(fitted.node, old_starts, old_finishes, runs, junctions)
  require are_arms_at(fitted.arms, fitted.node, runs) and ends_at(fitted.node, runs) >= 2
  require are_connected(
    fitted.arms, fitted, junctions.size, runs, old_starts, old_finishes, starts, finishes,
  )
  claim are_joined_below(fitted.node + 1, starts, finishes, runs, junctions + [fitted])
}

// The arms are those of the runs below `limit`, and the one that arrives is first.
spec fn has_arms_below(limit: Int, arms: [Arm], node: Int, runs: [Run]) -> Bool {
  0 <= limit <= runs.size
    and arms.size
      == runs[..limit].count(run => run.from == node) + (if 0 < node <= limit { 1 } else { 0 })
    and (node <= limit or arms.size == 0)
    and (every k, arm in arms {
      is_at(arm, node, runs)
        and arm.role == if k == 0 and node > 0 { Role.arrives } else { Role.leaves }
    })
    and every i in 0..limit {
      (runs[i].from != node or arms.has(start_arm(i, runs[i])))
        and (i + 1 != node or arms.has(finish_arm(i, runs[i])))
    }
}

proof fn one_more_run(i: Size, before: [Arm], after: [Arm], node: Int, runs: [Run]) {
  require i < runs.size and runs[i].from <= i and has_arms_below(i, before, node, runs)
  require after
    == if runs[i].from == node {
      before + [start_arm(i, runs[i])]
    } else if i + 1 == node {
      before + [finish_arm(i, runs[i])]
    } else {
      before
    }

  claim has_arms_below(i + 1, after, node, runs)
}

proof fn spare_makes_a_tee(plain: [Arm], arms: [Arm], node: Int, runs: [Run]) {
  require has_arms_below(runs.size, plain, node, runs)
    and 0 <= node <= runs.size
    and (node > 0 or plain.size < 2)
  require if plain.size == 2 and runs[plain[1].run].is_branch {
    arms.size == 3 and arms[..2] == plain and arms[2].role is :spare and arms[2].run == plain[0].run
  } else {
    arms == plain
  }

  claim are_arms_at(arms, node, runs)
  claim arms.size == outlets_at(node, runs)
}

spec fn is_same_run(a: Pipe, b: Pipe) -> Bool {
  a.run == b.run and a.start == b.start and a.finish == b.finish and a.cut == b.cut
}

// The job's own junctions are as they were, and the rest are joints whose nodes follow the job's.
spec fn has_joints_after(own: [Junction], all: [Junction], runs: [Run], stock: Catalog) -> Bool {
  own.size <= all.size and every i, fitted in all {
    if i < own.size {
      fitted == own[i]
    } else {
      fitted.node == runs.size + 1 + i - own.size
        and is_right_joint(fitted, runs)
        and has_best_parts(fitted, runs, stock)
        and assembly.is_stocked(fitted.assembly, stock)
    }
  }
}

spec fn can_be_sawn(pipe: Pipe, trim: Int, stock: Catalog) -> Bool {
  every piece in pipe.pieces {
    if piece.cut is :length(cut) {
      sawing.fits_stock(pipe.run.diameter, cut + open_ends_of(piece) * trim, stock)
    }
  }
}

spec fn has_right_ends(pipes: [Pipe], runs: [Run], junctions: [Junction]) -> Bool {
  every i, pipe in pipes {
    is_right_end(pipe.start, pipe.run.from, start_arm(i, pipe.run), runs, junctions)
      and is_right_end(pipe.finish, i + 1, finish_arm(i, pipe.run), runs, junctions)
  }
}
