fn socket(face: Int, depth: Int) -> Socket { Socket { diameter: 22, face, depth } }

fn coupled(start: End, finish: End) -> Ends {
  Ends { start, near: socket(17, 16), far: socket(17, 16), finish }
}

const elbow: End = :fitted(socket(28, 16))

test "every piece but the last is a whole length" {
  expect split(7000, coupled(elbow, elbow), 3000) == [3013, 3002, 985]
}

test "the couplings' allowances can save a piece" {
  expect split(6002, coupled(:open, :open), 3000) == [3001, 3001]
  expect split(6003, coupled(:open, :open), 3000) == [3001, 2901, 101]
}

test "the piece before the last gives up just enough" {
  expect split(3013, coupled(elbow, :open), 3000) == [2912, 101]
  expect split(3113, coupled(elbow, :open), 3000) == [3012, 101]
  expect split(3114, coupled(elbow, :open), 3000) == [3013, 101]
  expect split(3115, coupled(elbow, :open), 3000) == [3013, 102]
  expect split(3100, coupled(:open, :fitted(socket(200, 190))), 3000) == [2883, 217]
}

test "trim shortens the first piece, but doesn't count toward the last one's 100 mm" {
  ends = Ends { ..coupled(:open, :open), trim: 300 }
  expect split(5402, ends, 3000) == [2701, 2701]
  expect split(5403, ends, 3000) == [2701, 2601, 101]
  expect split(2401, ends, 3000) == [2300, 101]
}

test "a piece and its trim have to leave room for the fittings" {
  deep = Ends {
    start: :open,
    near: socket(201, 201),
    far: socket(17, 16),
    finish: :open,
    trim: 300,
  }

  expect split(1000, deep, 500) fails :overlap
  expect split(1000, Ends { ..deep, near: deep.far, far: deep.near }, 500) fails :overlap
  expect split(117, Ends { ..deep, near: deep.far }, 500) fails :overlap
}

test "a run takes 26 pieces at most" {
  expect split(26 * 500 + 25 * 2, coupled(:open, :open), 500).size == 26
  expect split(26 * 500 + 25 * 2 + 1, coupled(:open, :open), 500) fails :too_many_pieces
}

test "no piece may be too short for its fittings" {
  deep: End = :fitted(socket(485, 485))
  expect split(2000, coupled(deep, :open), 500) fails :overlap
  expect split(2000, coupled(:open, deep), 500) fails :overlap
  expect split(602, coupled(:fitted(socket(484, 484)), :open), 500) == [501, 101]
  expect split(601, coupled(:fitted(socket(484, 484)), :open), 500) fails :overlap
}

// The rule as the shop gave it, in cut lengths and a millimeter at a time.
fn split_slowly(run: Int, ends: Ends, longest: Int) -> List<Int>? {
  for count in 2..=26 {
    starts = [ends.start] + List.filled(count - 1, End.fitted(ends.far))
    finishes = List.filled(count - 1, End.fitted(ends.near)) + [ends.finish]
    allowances = List.filled_by(count, i => starts[i].allowance() + finishes[i].allowance())
    needs = List.filled_by(count, i => starts[i].reach() + finishes[i].reach() - allowances[i])
    last = count - 1
    trims =
      List.filled_by(count, i => [starts[i], finishes[i]].count(end => end is :open) * ends.trim)
    var cuts = trims.map(trim => longest - trim)
    cuts[last] = run - allowances.sum() - cuts[..last].sum()
    if cuts[last] + trims[last] > longest { continue }
    while cuts[last] < 100 or cuts[last] < needs[last] {
      cuts[last] += 1
      cuts[last - 1] -= 1
    }

    for i, cut in cuts {
      if cut < needs[i] or cut + trims[i] > longest { return none }
    }

    return List.filled_by(count, i => cuts[i] + allowances[i])
  }

  none
}

// These are large enough for sockets that a 500 mm length can't fill.
type Measure = Int where 1 <= it <= 400
type Longest = Int where 500 <= it <= 700
type Lengths = Int where 1 <= it <= 27

fn drawn_socket(drawn: (Measure, Measure)) -> Socket {
  socket(max(drawn.0, drawn.1), min(drawn.0, drawn.1))
}

fn drawn_end(drawn: (Measure, Measure)?) -> End {
  if drawn is some(measures) { :fitted(drawn_socket(measures)) } else { :open }
}

test "a run is split or refused just as the slow rule has it" (
  outer: [(Measure, Measure)?; 2],
  inner: [(Measure, Measure); 2],
  longest: Longest,
  lengths: Lengths,
  extra: Measure,
  trim: Trim,
) {
  ends = Ends {
    start: drawn_end(outer[0]),
    near: drawn_socket(inner[0]),
    far: drawn_socket(inner[1]),
    finish: drawn_end(outer[1]),
    trim: each(0, trim),
  }

  joints = (lengths - 1) * (ends.near.allowance() + ends.far.allowance())
  whole = ends.start.allowance() + lengths * longest + joints + ends.finish.allowance()
  trims = outer.count(end => end is none) * ends.trim
  run = Mm.of(whole - trims + each(Int(extra), longest - extra)) else return
  pieces: List<Int>? = split(run, ends, longest).map(piece => Int(piece)) catch _ { none }
  expect pieces == split_slowly(run, ends, longest)
}
