import random
import ./catalog { Part }

// The codes are P0, P1 and so on.
fn rack(lengths: [(Mm, Mm)]) -> Catalog {
  Catalog {
    lengths: List.filled_by(lengths.size, i => StockLength {
      part: Part { code: "P{i}", description: "" },
      diameter: lengths[i].0,
      length: lengths[i].1,
    }),
  }
}

// The names are 1, 2 and so on.
fn wanted(cuts: [(Mm, Mm)]) -> List<Wanted> {
  List.filled_by(cuts.size, i => Wanted { name: "{i + 1}", diameter: cuts[i].0, sawn: cuts[i].1 })
}

// Each length in 22 mm as its code and its pieces' names.
fn sawn(cuts: [Mm], lengths: [Mm], saw: Saw = 0) -> List<Text> {
  pieces = wanted(cuts.map(cut => (Mm(22), cut)))
  arrange(pieces, rack(lengths.map(length => (Mm(22), length))), saw).lengths.map(pulled => {
    "{pulled.stock.part.code}: {pulled.pieces.map(piece => piece.name).join(" ")}"
  })
}

test "three 1600 mm pieces take three lengths" {
  expect sawn([1600, 1600, 1600], [3000]) == ["P0: 1", "P0: 2", "P0: 3"]
}

test "the longest pieces go first, each in the first length that has room" {
  expect sawn([300, 2600, 2000, 700, 300], [3000]) == ["P0: 2 1", "P0: 3 4 5"]
}

test "each length is swapped for the shortest that will do, and a tie goes to the earliest row" {
  expect sawn([2001, 2000], [2000, 3000, 3000, 2000]) == ["P1: 1", "P0: 2"]
}

test "the saw takes room after every piece but a length's last" {
  expect sawn([1499, 1499], [3000], saw: 2) == ["P0: 1 2"]
  expect sawn([1499, 1499], [3000], saw: 3) == ["P0: 1", "P0: 2"]
  expect sawn([999, 999], [3000, 2000], saw: 2) == ["P1: 1 2"]
  expect sawn([999, 999], [3000, 2000], saw: 3) == ["P0: 1 2"]
  expect sawn([3000], [3000], saw: 10) == ["P0: 1"]
}

// The README gives this example. Two lengths would do, each cut as 1300, 900 and 800.
test "the plan doesn't always use the fewest lengths" {
  expect sawn([1300, 1300, 900, 900, 800, 800], [3000]).size == 3
}

// Whether the pieces can be cut from this length, one after another.
fn can_cut(length: Int, pieces: [Wanted], saw: Int) -> Bool {
  var left = length
  for piece in pieces {
    if left < piece.sawn { return false }
    left = max(left - piece.sawn - saw, 0)
  }

  true
}

// The rule as the shop gave it.
fn arrange_slowly(pieces: [Wanted], lengths: [StockLength], saw: Int) -> List<Pulled> {
  var plan = List<Pulled>()
  for diameter in [15, 22, 28] {
    sold = lengths.filter(row => row.diameter == diameter).sorted_by(row => row.length)
    longest = sold.last() else continue
    var groups = List<List<Wanted>>()
    for cut in reverse 1..=longest.length {
      for piece in pieces {
        if piece.diameter != diameter or piece.sawn != cut { continue }
        match groups.find_where(group => can_cut(longest.length, group + [piece], saw)) {
          some(at) => groups[at].push(piece)
          none => groups.push([piece])
        }
      }
    }

    for group in groups {
      stock = sold.first_where(row => can_cut(row.length, group, saw)) else panic("one will do")
      plan.push(Pulled { stock, pieces: group })
    }
  }

  plan
}

// The steps are coarse, so that ties and exact fits are common.
test "the plan is the one that the slow rule gives" (seed: u64, saw: Saw) {
  var rng = random.new(seed), lengths = List<(Mm, Mm)>(), cuts = List<(Mm, Mm)>()
  diameters: List<Mm> = [22, 15, 28]
  for _ in 0..rng.below(7) {
    lengths.push((diameters[rng.below(3)], 500 + 100 * rng.below(4)))
  }

  stock = rack(lengths)
  for _ in 0..rng.below(40) {
    diameter = diameters[rng.below(3)]
    longest = stock.longest(diameter)?.length else 5000
    cuts.push((diameter, 50 * (1 + rng.below(longest / 50)) - saw * rng.below(3)))
  }

  pieces = wanted(cuts)
  expect arrange(pieces, stock, saw).lengths == arrange_slowly(pieces, stock.lengths, saw)
}
