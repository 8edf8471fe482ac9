// Gathers the pieces for the saw. src/sawing shares them out among the lengths.
part of plan

// How many pieces are cut for the runs before this one.
spec fn cuts_before(run: Int, pipes: [Pipe]) -> Int {
  require 0 <= run <= pipes.size

  pipes[..run].sum(pipe => if pipe.cut is :length(_) { pipe.pieces.size } else { 0 })
}

// These are in the cut list's order. A run that's too short takes no pipe.
fn pieces_to_cut(pipes: [Pipe], trim: Trim) -> List<Wanted> {
  // The claim about the cutting plan calls this too, so it has to be right by itself.
  claim result.size == cuts_before(pipes.size, pipes)
  claim every i, pipe in pipes {
    every k, piece in pipe.pieces {
      if piece.cut is :length(_) {
        result.get(cuts_before(i, pipes) + k) is some(wanted)
          and wanted.name == pipe.piece_name(i, k)
          and wanted.diameter == pipe.run.diameter
          and is_sawn_to(piece, wanted.sawn, trim)
      }
    }
  }

  claim every wanted in result {
    any pipe in pipes {
      pipe.run.diameter == wanted.diameter
        and any piece in pipe.pieces { is_sawn_to(piece, wanted.sawn, trim) }
    }
  }

  var wanted = List<Wanted>()
  for i, pipe in pipes {
    invariant wanted.size == cuts_before(i, pipes)

    if pipe.cut is :too_short(_) { continue }
    for k, piece in pipe.pieces {
      sawn = piece.sawn(trim) else panic("no piece of a run that can be cut is too short")
      wanted.push(Wanted { name: pipe.piece_name(i, k), diameter: pipe.run.diameter, sawn })
    }
  }

  wanted
}
