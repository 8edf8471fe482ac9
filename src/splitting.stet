// Divides a run that's longer than the shop's pipe into pieces, which couplings join.
import ./cutting { End, Mm, Socket }

pub const most_pieces = 26
const least_last_cut = 100

// What a run's pieces go into. Each coupling takes the piece before it by `near`, and the piece
// after it by `far`.
pub data Ends { start: End, near: Socket, far: Socket, finish: End }

pub table Obstacle | message: Str {
  too_many_pieces  | "it would take more than {most_pieces} pieces"
  overlap          | "a piece would be too short for its fittings"
}

// Returns each piece's length from center to center, from the run's start. `longest` is the most
// that can be cut in one piece.
pub fn split(run: Mm, ends: Ends, longest: Mm) -> List<Mm> {
  require run - ends.start.allowance() - ends.finish.allowance() > longest

  last_allowances = ends.far.allowance() + ends.finish.allowance()
  most_last = longest + last_allowances
  least_last = max(least_last_cut + last_allowances, ends.far.face + ends.finish.reach())
  if least_last > most_last { fail Obstacle.overlap }

  var pieces = List<Mm>(), rest = run, from = ends.start
  while pieces.is_empty() or rest > most_last {
    if pieces.size + 1 == most_pieces { fail Obstacle.too_many_pieces }

    // This is a whole length, unless that would leave too little for the last piece.
    piece = min(from.allowance() + longest + ends.near.allowance(), rest - least_last)
    if piece < from.reach() + ends.near.face { fail Obstacle.overlap }
    pieces.push(piece)
    rest -= piece
    from = :fitted(ends.far)
  }

  pieces.push(rest)
  pieces
}
