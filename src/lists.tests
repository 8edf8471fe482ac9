import ./assembly
import ./catalog { Catalog }
import ./samples { Leg, Pipework, Step, planned }

test "the lists show each allowance, and give a short run no length" {
  expect as_text(planned("job: Shed\nnorth 1 m in 28, up 100 mm in 22, east 50, down 300")) == """
    Shed

    Cut list (mm)
    Run  Dia  Way    Stated  From             Enters  Allow  To      Enters  Allow        Cut
      1   28  north    1000  open                  -      0  A: E28      19     16        984
      2   22  up        100  A: E28 + B28-22      16     40  B: E22      16     12         48
      3   22  east       50  B: E22               16     12  C: E22      16     12  TOO SHORT
      4   22  down      300  C: E22               16     12  open         -      0        288

    Picking list
    Quantity  Code    Description
           1  B28-22  Copper fitting reducer 28 x 22
           2  E22     Copper elbow 22
           1  E28     Copper elbow 28
      336 mm  pipe    22 mm pipe, in 2 pieces, without 1 run too short to cut
      984 mm  pipe    28 mm pipe, in 1 piece

    Run 3 is too short: it's 50 mm, and its fittings need 56 mm.

    """
}

fn number(cell: Str) -> Int {
  if cell == "-" { 0 } else { cell.to_int() else panic("not a number") }
}

test "the printed numbers add up, or the run is flagged" (first: Leg, steps: List<Step>) {
  fitted = planned(samples.job_text(first, steps))
  for row in cut_list(fitted).rows {
    [run, _, _, stated, _, enters_a, allow_a, _, enters_b, allow_b, cut] =
      row.cells else panic("a row has 11 cells")
    pipe = number(stated) - number(allow_a) - number(allow_b)
    is_short = pipe < number(enters_a) + number(enters_b)
    expect cut == if is_short { "TOO SHORT" } else { "{pipe}" }
    expect row.is_flagged == is_short
    expect flags(fitted).any(flag => flag.starts_with("Run {run} is too short")) == is_short
  }
}

// In these jobs, the main always goes on, so every part is next to a pipe.
test "the picking list has what the cut list names" (first: Leg, steps: List<Step>) {
  fitted = planned(samples.job_text(first, steps))
  var wanted = Map<Text, Int>(), seen = Set<Text>()
  for row in cut_list(fitted).rows {
    wanted.get_or_insert("{row.cells[1]} mm", 0) += row.cells[10].to_int() else 0
    for end in [row.cells[4], row.cells[7]] {
      (name, some(codes)) = end.cut_text(": ") else continue
      for i, code in codes.split_text(" + ") {
        if i > 0 or not seen.has(name) { wanted.increment(code) }
      }

      seen.add(name)
    }
  }

  picked = Map.of(picking_list(fitted).rows, row => {
    item = if row.cells[1] == "pipe" { row.cells[2].cut_text(" pipe").0 } else { row.cells[1][..] }
    ("{item}", number(row.cells[0].trim_suffix(" mm")))
  })

  expect picked == wanted
}

// A bush in a tee's spare outlet is next to no pipe, so the cut list doesn't name it.
test "the picking list has every junction's parts, even in a spare outlet" (seed: u64) {
  work = Pipework(seed)
  var wanted = Map<Text, Int>()
  for junction in work.wanted {
    chosen =
      assembly.choose(samples.shop(), junction.shape, junction.pipes) else panic("it's in stock")
    wanted.increment(chosen.fitting.part.code)
    for outlet in chosen.outlets {
      for bush in outlet.bushes { wanted.increment(bush.part.code) }
    }
  }

  picked = picking_list(work.planned()).rows.filter(row => row.cells[1] != "pipe")
  expect picked.map(row => (row.cells[1], number(row.cells[0])))
    == wanted.keys().sorted().map(code => (code, wanted[code]))
}

test "a collision is flagged, though its pipes can still be cut" {
  fitted = planned("north 2 m in 22, east 1, south 1, west 2")
  expect flags(fitted) == ["Run 4 collides with run 1."]
  expect fitted.pipes.all(pipe => pipe.cut is :length(_))
}

test "a split run's rows are lettered, and their printed numbers add up to it" (seed: u64) {
  work = Pipework(seed).stretched()
  var rows = cut_list(plan.make(work, samples.offcut_shop())).rows.map(row => row.cells)
  for i, run in work.runs {
    count = rows.count(row => row[0].trim_chars(letters) == "{i + 1}")
    own = copy rows[..count]
    rows.remove_range(0, count)
    expect own.sum(row => number(row[3])) == run.length
    if count == 1 {
      expect own[0][0] == "{i + 1}"
      continue
    }

    expect own.sum(row => number(row[6]) + number(row[9]) + number(row[10])) == run.length
    for k, row in own {
      expect row[..3] == ["{i + 1}{alphabet[k..k + 1]}", "{run.diameter}", "{run.direction.name}"]
    }
  }

  expect rows.is_empty()
}

const alphabet = "abcdefghijklmnopqrstuvwxyz"
const letters = ascii_set(alphabet)

test "a diameter whose only run is too short pulls no length, so there's no cutting plan" {
  fitted = plan.make(job.read("up 10 mm in 22, east 10 mm"), samples.offcut_shop())
  expect picking_list(fitted).rows == [
    Row { cells: ["1", "E22", "Copper elbow 22"] },
    Row { cells: ["-", "pipe", "22 mm pipe, without 2 runs too short to cut"], is_flagged: true },
  ]

  expect not as_text(fitted).contains("Cutting plan")
}

// Walks down the printed cutting plan. It expects each piece to fit what's left of its length, and
// those lengths to be the ones that are picked. Returns each piece's name, diameter and Sawn,
// sorted.
fn checked_cutting_plan(fitted: Plan, stock: Catalog, saw: sawing.Saw) -> List<(Text, Text, Text)> {
  var pulled = Map<Text, Int>(), pieces = List<(Text, Text, Text)>(), left = 0, diameter = 0
  for row in cutting_plan(fitted)?.rows else [] {
    [pipe, code, length, run, sawn, remains] = row.cells else panic("a row has 6 cells")
    if not pipe.is_empty() {
      sold = stock.lengths.first_where(sold => sold.part.code == code) else panic("it's in stock")
      pulled.increment(code)
      expect (number(pipe), number(length)) == (pulled.values().sum(), sold.length)
      left = sold.length
      diameter = sold.diameter
    }

    expect number(sawn) <= left
    left = max(left - number(sawn) - saw, 0)
    expect number(remains) == left
    pieces.push((run, "{diameter}", sawn))
  }

  picked = picking_list(fitted).rows.filter(row => row.cells[1].starts_with("P"))
  expect picked.map(row => (row.cells[1], number(row.cells[0])))
    == pulled.keys().sorted().map(code => (code, pulled[code]))

  pieces.sorted()
}

test "the picked lengths are the cutting plan's, and yield each stocked piece just once" (
  seed: u64,
  saw: sawing.Saw,
) {
  stock = samples.offcut_shop()
  fitted = plan.make(Pipework(seed).stretched(), stock, saw)
  listed = cut_list(fitted).rows.filter(row => row.cells[1] != "28" and not row.is_flagged)
  expect checked_cutting_plan(fitted, stock, saw)
    == listed.map(row => (row.cells[0], row.cells[1], row.cells[10])).sorted()
}

test "trim adds two columns, and goes into the total of a diameter with no lengths" {
  said = "north 1 m in 28, up 100 mm in 22, east 50, down 300"
  fitted = plan.make(job.read(said), samples.offcut_shop(), trim: 25)
  expect as_text(fitted) == """
    Pipe run sketch

    Cut list (mm)
    Run  Dia  Way    Stated  From             Enters  Allow  To      Enters  Allow        Cut  Trim  Sawn
      1   28  north    1000  open                  -      0  A: E28      19     16        984    25  1009
      2   22  up        100  A: E28 + B28-22      16     40  B: E22      16     12         48     0    48
      3   22  east       50  B: E22               16     12  C: E22      16     12  TOO SHORT     -     -
      4   22  down      300  C: E22               16     12  open         -      0        288    25   313

    Picking list
    Quantity  Code     Description
           1  B28-22   Copper fitting reducer 28 x 22
           2  E22      Copper elbow 22
           1  E28      Copper elbow 28
           1  P22-600  22 mm pipe, 600 mm
           -  pipe     22 mm pipe, without 1 run too short to cut
     1009 mm  pipe     28 mm pipe, in 1 piece

    Cutting plan (mm)
    Pipe  Code     Length  Run  Sawn  Left
       1  P22-600     600    4   313   287
                             2    48   239

    Run 3 is too short: it's 50 mm, and its fittings need 56 mm.

    """
}

test "the longest run that can be said has room for the most trim" {
  fitted = plan.make(job.read("up 1000000 m in 28"), samples.offcut_shop(), trim: 300)
  expect cut_list(fitted).rows[0].cells[10..] == ["1000000000", "600", "1000000600"]
  expect picking_list(fitted).rows[0].cells[0] == "1000000600 mm"
}

test "trim is only on open ends, and the other lists go by the cut list's Sawn" (
  seed: u64,
  saw: sawing.Saw,
  trim: Trim,
) {
  (work, stock) = (Pipework(seed).with_short_ends(), samples.offcut_shop())
  fitted = plan.make(work, stock, saw, trim)
  plain = cut_list(plan.make(work, stock, saw))
  if trim == 0 {
    expect cut_list(fitted) == plain
    return
  }

  rows = cut_list(fitted).rows.map(row => row.cells)
  expect rows.map(row => copy row[..11]) == plain.rows.map(row => row.cells)
  for row in rows {
    extra = trim * row.count(cell => cell == "open")
    expect row[11..].join(" ")
      == if row[10] == "TOO SHORT" { "- -" } else { "{extra} {number(row[10]) + extra}" }
  }

  stocked = rows.filter(row => row[1] != "28" and row[12] != "-")
  expect checked_cutting_plan(fitted, stock, saw)
    == stocked.map(row => (row[0], row[1], row[12])).sorted()

  total = picking_list(fitted).rows.first_where(row => row.cells[2].starts_with("28 mm pipe"))
  expect (total.map(row => number(row.cells[0].trim_suffix(" mm"))) else 0)
    == rows.filter(row => row[1] == "28").sum(row => number(row[12]))
}
