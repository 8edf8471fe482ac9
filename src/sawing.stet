// Works out which stock lengths to pull, and which pieces to saw from each.
import ./catalog { Catalog, StockLength }
import ./cutting { Mm }

// How much pipe each cut wastes.
pub type Saw = Int where 0 <= it <= 10

// A piece to cut, under its name in the cut list.
pub data Wanted { name: Text, diameter: Mm, cut: Mm }

// One length off the rack, and its pieces in the order that they're cut.
pub data Pulled { stock: StockLength, pieces: List<Wanted> }

// `diameters` are those that are sold in lengths, even if the job takes none of them.
pub data CuttingPlan { saw: Saw, diameters: List<Mm>, lengths: List<Pulled> }

// What remains of a length once a piece is cut from it.
pub fn left_after(left: Int, piece: Wanted, saw: Saw) -> Int { max(left - piece.cut - saw, 0) }

// No piece may be longer than its diameter's longest stock. A diameter with none is left out.
pub fn arrange(pieces: [Wanted], stock: Catalog, saw: Saw) -> CuttingPlan {
  diameters = Set.of(stock.lengths.map(sold => sold.diameter)).keys().sorted()
  var lengths = List<Pulled>()
  for diameter in diameters {
    longest = stock.longest(diameter) else panic("the diameter came from the stock")
    own = pieces.filter(piece => piece.diameter == diameter).sorted_by(piece => -piece.cut)
    for group in first_fit(own, longest.length, saw) {
      lengths.push(Pulled { stock: shortest_for(group, diameter, stock, saw), pieces: group })
    }
  }

  CuttingPlan { saw, diameters, lengths }
}

// Puts each piece in the first length that has enough left, and returns each length's pieces.
fn first_fit(pieces: [Wanted], length: Mm, saw: Saw) -> List<List<Wanted>> {
  var groups = List<List<Wanted>>(), left = List<Int>(), at = 0
  for i, piece in pieces {
    // A length that couldn't take the last piece can't take another like it. Without this, each
    // whole length of a split run would search all of the others.
    if i > 0 and piece.cut != pieces[i - 1].cut { at = 0 }
    while at < left.size and left[at] < piece.cut { at += 1 }
    if at == left.size {
      groups.push([])
      left.push(length)
    }

    groups[at].push(piece)
    left[at] = left_after(left[at], piece, saw)
  }

  groups
}

// A tie goes to the earliest row. The last piece needs no room for the saw.
fn shortest_for(pieces: [Wanted], diameter: Mm, stock: Catalog, saw: Saw) -> StockLength {
  needed = pieces.sum(piece => piece.cut + saw) - saw
  stock.lengths
      .filter(sold => sold.diameter == diameter and sold.length >= needed)
      .min_by(sold => sold.length)
    else panic("the longest stock yields them")
}
