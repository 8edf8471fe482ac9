// Divides a run that's longer than the shop's pipe into pieces, which couplings join.
import ./cutting { End, Mm, Socket, Trim }

pub const most_pieces = 26
const least_last_cut = 100

// What a run's pieces go into. Each coupling takes the piece before it by `near`, and the piece
// after it by `far`. An end that's open gets `trim`.
pub data Ends { start: End, near: Socket, far: Socket, finish: End, trim: Trim = 0 }

pub table Obstacle | message: Str {
  too_many_pieces  | "it would take more than {most_pieces} pieces"
  overlap          | "a piece would be too short for its fittings"
}

pub spec fn start_of(piece: Int, ends: Ends) -> End {
  if piece == 0 { ends.start } else { :fitted(ends.far) }
}

pub spec fn finish_of(piece: Int, count: Int, ends: Ends) -> End {
  if piece == count - 1 { ends.finish } else { :fitted(ends.near) }
}

spec fn allowance_of(end: End) -> Int { cutting.face_of(end) - cutting.depth_of(end) }

// What's cut for one of the pieces.
spec fn cut_of(piece: Int, pieces: [Mm], ends: Ends) -> Int {
  require 0 <= piece < pieces.size

  pieces[piece]
    - allowance_of(start_of(piece, ends))
    - allowance_of(finish_of(piece, pieces.size, ends))
}

spec fn trim_on(end: End, ends: Ends) -> Int {
  if end is :open { ends.trim } else { 0 }
}

// What's sawn for it, with the trim.
spec fn sawn_of(piece: Int, pieces: [Mm], ends: Ends) -> Int {
  require 0 <= piece < pieces.size

  cut_of(piece, pieces, ends)
    + trim_on(start_of(piece, ends), ends)
    + trim_on(finish_of(piece, pieces.size, ends), ends)
}

// The least cut that reaches the bottom of both of a piece's sockets.
spec fn need_of(piece: Int, count: Int, ends: Ends) -> Int {
  cutting.depth_of(start_of(piece, ends)) + cutting.depth_of(finish_of(piece, count, ends))
}

// How far this many whole lengths would go, with the couplings between them, less the trim.
spec fn reach_of(count: Int, ends: Ends, longest: Int) -> Int {
  joint = ends.near.face - ends.near.depth + ends.far.face - ends.far.depth
  pipe = count * longest - trim_on(ends.start, ends) - trim_on(ends.finish, ends)
  allowance_of(ends.start) + pipe + (count - 1) * joint + allowance_of(ends.finish)
}

// The pieces add up to the run, and each can be sawn from one length and fills its sockets.
spec fn can_be_made(pieces: [Mm], run: Int, ends: Ends, longest: Int) -> Bool {
  pieces.sum() == run and every k in 0..pieces.size {
    need_of(k, pieces.size, ends) <= cut_of(k, pieces, ends) and sawn_of(k, pieces, ends) <= longest
  }
}

// The pieces are the fewest, and all but the last are whole, unless one gave up just enough for it.
pub spec fn is_right_split(pieces: [Mm], run: Int, ends: Ends, longest: Int) -> Bool {
  last = pieces.size - 1
  if last < 1 or last >= 26 { return false }
  least = max(100, need_of(last, pieces.size, ends))
  can_be_made(pieces, run, ends, longest)
    and reach_of(last, ends, longest) < run
    and (every k in 0..last - 1 { sawn_of(k, pieces, ends) == longest })
    and cut_of(last, pieces, ends) >= least
    and (sawn_of(last - 1, pieces, ends) == longest or cut_of(last, pieces, ends) == least)
}

// Returns each piece's length from center to center, from the run's start. `longest` is the most
// that can be sawn in one piece.
pub fn split(run: Mm, ends: Ends, longest: Mm) -> List<Mm> {
  require run - ends.start.allowance() - ends.finish.allowance()
    > longest - ends.start.trim(ends.trim) - ends.finish.trim(ends.trim)
  claim if succeeds { is_right_split(result, run, ends, longest) }
  claim if fails :too_many_pieces { reach_of(26, ends, longest) < run }

  last_allowances = ends.far.allowance() + ends.finish.allowance()
  most_last = longest - ends.finish.trim(ends.trim) + last_allowances
  least_last = max(least_last_cut + last_allowances, ends.far.face + ends.finish.reach())
  if least_last > most_last { fail Obstacle.overlap }

  var pieces = List<Mm>(), rest = run, from = ends.start
  while pieces.is_empty() or rest > most_last {
    if pieces.size + 1 == most_pieces { fail Obstacle.too_many_pieces }

    // This is a whole length, unless that would leave too little for the last piece.
    whole = from.allowance() + longest - from.trim(ends.trim) + ends.near.allowance()
    piece = min(whole, rest - least_last)
    if piece < from.reach() + ends.near.face { fail Obstacle.overlap }
    pieces.push(piece)
    rest -= piece
    from = :fitted(ends.far)
  }

  pieces.push(rest)
  pieces
}
