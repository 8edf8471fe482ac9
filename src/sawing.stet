// Works out which stock lengths to pull, and which pieces to saw from each.
import ./catalog { Catalog, StockLength }
import ./cutting { Mm, Span }

// How much pipe each cut wastes.
pub type Saw = Int where 0 <= it <= 10

// A piece to cut, under its name in the cut list. `sawn` is its length as it leaves the shop.
pub data Wanted { name: Text, diameter: Mm, sawn: Span }

// One length off the rack, and its pieces in the order that they're cut.
pub data Pulled { stock: StockLength, pieces: List<Wanted> }

// `diameters` are those that are sold in lengths, even if the job takes none of them.
pub data CuttingPlan { saw: Saw, diameters: List<Mm>, lengths: List<Pulled> }

// What remains of a length once a piece is cut from it.
pub fn left_after(left: Int, piece: Wanted, saw: Saw) -> Int { max(left - piece.sawn - saw, 0) }

// How much pipe the pieces take, with a cut of the saw between each two.
spec fn room_for(pieces: [Wanted], saw: Int) -> Int { pieces.sum(piece => piece.sawn + saw) - saw }

spec fn yields(sold: StockLength, pieces: [Wanted], saw: Int) -> Bool {
  room_for(pieces, saw) <= sold.length and every piece in pieces { piece.diameter == sold.diameter }
}

spec fn is_sold(diameter: Int, stock: Catalog) -> Bool {
  stock.lengths.any(sold => sold.diameter == diameter)
}

// The length is the shop's, is needed, yields its pieces, and is the shortest that would.
spec fn is_well_chosen(pulled: Pulled, stock: Catalog, saw: Int) -> Bool {
  stock.lengths.has(pulled.stock)
    and pulled.pieces.size > 0
    and yields(pulled.stock, pulled.pieces, saw)
    and every other in stock.lengths {
      if yields(other, pulled.pieces, saw) { pulled.stock.length <= other.length }
    }
}

spec fn times_cut(piece: Wanted, lengths: [Pulled]) -> Int {
  lengths.sum(pulled => pulled.pieces.count(other => other == piece))
}

// Every piece of a stocked diameter is cut just once, and nothing else is.
pub spec fn supplies(lengths: [Pulled], pieces: [Wanted], stock: Catalog, saw: Int) -> Bool {
  (every pulled in lengths { is_well_chosen(pulled, stock, saw) }) and every piece: Wanted {
    times_cut(piece, lengths)
      == if is_sold(piece.diameter, stock) { pieces.count(other => other == piece) } else { 0 }
  }
}

// The diameter has a length that's at least this long, unless it isn't sold in lengths.
pub spec fn fits_stock(diameter: Mm, sawn: Int, stock: Catalog) -> Bool {
  if stock.longest(diameter) is some(longest) { sawn <= longest.length } else { true }
}

// A diameter that isn't sold in lengths is left out.
pub fn arrange(pieces: [Wanted], stock: Catalog, saw: Saw) -> CuttingPlan {
  proved require every piece in pieces { fits_stock(piece.diameter, piece.sawn, stock) }
  claim result.saw == saw and supplies(result.lengths, pieces, stock, saw)

  diameters = Set.of(stock.lengths.map(sold => sold.diameter)).keys().sorted()
  var lengths = List<Pulled>()
  for i, diameter in diameters {
    invariant every pulled in lengths { is_well_chosen(pulled, stock, saw) }
    invariant every piece: Wanted {
      times_cut(piece, lengths)
        == if diameters[..i].has(piece.diameter) {
          pieces.count(other => other == piece)
        } else {
          0
        }
    }

    lengths.append(lengths_of(diameter, pieces, stock, saw))
  }

  CuttingPlan { saw, diameters, lengths }
}

fn lengths_of(diameter: Mm, pieces: [Wanted], stock: Catalog, saw: Saw) -> List<Pulled> {
  proved require every piece in pieces { fits_stock(piece.diameter, piece.sawn, stock) }
  claim every pulled in result { is_well_chosen(pulled, stock, saw) }
  claim every piece: Wanted {
    times_cut(piece, result)
      == if piece.diameter == diameter { pieces.count(other => other == piece) } else { 0 }
  }

  longest = stock.longest(diameter) else panic("the diameter came from the stock")
  own = pieces.filter(piece => piece.diameter == diameter).sorted_by(piece => -piece.sawn)
  first_fit(own, longest.length, saw)
    .map(group => Pulled { stock: shortest_for(group, diameter, stock, saw), pieces: group })
}

// Puts each piece in the first length that has enough left, and returns each length's pieces.
fn first_fit(pieces: [Wanted], length: Mm, saw: Saw) -> List<List<Wanted>> {
  proved require every piece in pieces { piece.sawn <= length }
  claim every group in result { room_for(group, saw) <= length }
  claim every group in result {
    group.size > 0 and every piece in group { pieces.has(piece) }
  }

  claim every piece: Wanted {
    result.sum(group => group.count(other => other == piece))
      == pieces.count(other => other == piece)
  }

  var groups = List<List<Wanted>>(), left = List<Int>(), at = 0
  for i, piece in pieces {
    invariant groups.size == left.size and at <= left.size
    invariant every k, group in groups {
      room_for(group, saw) <= length and left[k] == max(length - room_for(group, saw) - saw, 0)
    }

    // A length that couldn't take the last piece can't take another like it. Without this, each
    // whole length of a split run would search all of the others.
    if i > 0 and piece.sawn != pieces[i - 1].sawn { at = 0 }
    while at < left.size and left[at] < piece.sawn { at += 1 }
    if at == left.size {
      groups.push([])
      left.push(length)
    }

    groups[at].push(piece)
    left[at] = left_after(left[at], piece, saw)
  }

  groups
}

// A tie goes to the earliest row. The last piece needs no room for the saw.
fn shortest_for(pieces: [Wanted], diameter: Mm, stock: Catalog, saw: Saw) -> StockLength {
  proved require any sold in stock.lengths {
    sold.diameter == diameter and room_for(pieces, saw) <= sold.length
  }

  needed = pieces.sum(piece => piece.sawn + saw) - saw
  stock.lengths
      .filter(sold => sold.diameter == diameter and sold.length >= needed)
      .min_by(sold => sold.length)
    else panic("the longest stock yields them")
}
