// The cut list, the picking list, the cutting plan and the flags, as rows of text.
import printf
import unicode { Align }
import ./catalog { Part }
import ./clash
import ./cutting { Cut, Mm, Trim }
import ./job { Run }
import ./plan { Meeting, Piece, Pipe, Plan }
import ./sawing { Pulled, Wanted }

pub data Row { cells: List<Text>, is_flagged: Bool = false }
pub data Table { title: Text, columns: List<(Text, Align)>, rows: List<Row> }

spec fn shows_run(row: Row, name: Str, run: Run, stated: Int) -> Bool {
  row.cells.size > 4
    and row.cells[0] == name
    and row.cells[1] == "{run.diameter}"
    and row.cells[2] == run.direction.name
    and row.cells[3] == "{stated}"
}

// The row has the piece's cut length, or else is flagged and says that it's too short.
spec fn shows_cut(row: Row, cut: Cut) -> Bool {
  row.cells.size > 10 and match cut {
    :length(pipe) => not row.is_flagged and row.cells[10] == "{pipe}"
    :too_short(_) => row.is_flagged and row.cells[10] == "TOO SHORT"
  }
}

// With no trim, the row ends at its cut length. Otherwise it ends with Trim and Sawn.
spec fn shows_trim(cells: [Text], piece: Piece, trim: Trim) -> Bool {
  if trim == 0 { return cells.size == 11 }
  extra = plan.open_ends_of(piece) * trim
  cells.size == 13 and match piece.cut {
    :length(pipe) => cells[11] == "{extra}" and cells[12] == "{pipe + extra}"
    :too_short(_) => cells[11] == "-" and cells[12] == "-"
  }
}

// The three cells from `at` say that the end is open, or give the depth and the allowance that its
// cut was worked out from.
spec fn shows_end(cells: [Text], at: Size, end: Meeting?) -> Bool {
  at + 3 <= cells.size and match end {
    none => cells[at] == "open" and cells[at + 1] == "-" and cells[at + 2] == "0"
    some(meeting) => {
      mouth = meeting.outlet.mouth()
      cells[at + 1] == "{mouth.depth}" and cells[at + 2] == "{mouth.face - mouth.depth}"
    }
  }
}

// How many pieces the runs before this one have.
spec fn pieces_before(run: Int, pipes: [Pipe]) -> Int {
  require 0 <= run <= pipes.size

  pipes[..run].sum(pipe => pipe.pieces.size)
}

spec fn shows_piece(row: Row, name: Str, run: Run, piece: Piece, trim: Trim) -> Bool {
  shows_run(row, name, run, piece.stated)
    and shows_cut(row, piece.cut)
    and shows_end(row.cells, 4, piece.start)
    and shows_end(row.cells, 7, piece.finish)
    and shows_trim(row.cells, piece, trim)
}

pub fn cut_list(fitted: Plan) -> Table {
  claim result.rows.size == pieces_before(fitted.pipes.size, fitted.pipes)
  claim every i, pipe in fitted.pipes {
    every k, piece in pipe.pieces {
      result.rows.get(pieces_before(i, fitted.pipes) + k) is some(row)
        and shows_piece(row, pipe.piece_name(i, k), pipe.run, piece, fitted.trim)
    }
  }

  var rows = List<Row>()
  for i, pipe in fitted.pipes {
    for k, piece in pipe.pieces {
      rows.push(piece_row(pipe.piece_name(i, k), pipe.run, piece, fitted))
    }
  }

  var columns: List<(Text, Align)> = [
    ("Run", :right),
    ("Dia", :right),
    ("Way", :left),
    ("Stated", :right),
    ("From", :left),
    ("Enters", :right),
    ("Allow", :right),
    ("To", :left),
    ("Enters", :right),
    ("Allow", :right),
    ("Cut", :right),
  ]

  if fitted.trim > 0 { columns.append([("Trim", :right), ("Sawn", :right)]) }
  Table { title: "Cut list (mm)", columns, rows }
}

fn piece_row(name: Str, run: Run, piece: Piece, fitted: Plan) -> Row {
  claim shows_piece(result, name, run, piece, fitted.trim)

  // A piece between two fittings is sawn to its Cut exactly.
  claim if fitted.trim > 0
      and piece.start is not none
      and piece.finish is not none
      and not result.is_flagged {
    result.cells[11] == "0" and result.cells[12] == result.cells[10]
  }

  var cells: List<Text> = [name, "{run.diameter}", "{run.direction.name}", "{piece.stated}"]
  cells.append(end_cells(piece.start, fitted))
  cells.append(end_cells(piece.finish, fitted))
  cells.push(cut_cell(piece.cut))
  if fitted.trim > 0 { cells.append(trim_cells(piece, fitted.trim)) }
  Row { cells, is_flagged: piece.cut is :too_short(_) }
}

fn cut_cell(cut: Cut) -> Text {
  match cut {
    :length(pipe) => "{pipe}"
    :too_short(_) => "TOO SHORT"
  }
}

fn trim_cells(piece: Piece, trim: Trim) -> List<Text> {
  sawn = piece.sawn(trim) else return ["-", "-"]
  ["{piece.trim(trim)}", "{sawn}"]
}

fn end_cells(end: Meeting?, fitted: Plan) -> List<Text> {
  claim result.size == 3 and shows_end(result, 0, end)

  meeting = end else return ["open", "-", "0"]
  junction = fitted.junctions[meeting.junction]
  codes = [junction.assembly.fitting.part.code] + meeting.outlet.bushes.map(bush => bush.part.code)
  mouth = meeting.outlet.mouth()
  ["{junction.name}: {codes.join(" + ")}", "{mouth.depth}", "{mouth.allowance()}"]
}

pub fn picking_list(fitted: Plan) -> Table {
  var rows = List<Row>()
  for entry in to_pick(fitted).entry_list().sorted_by(each_entry => each_entry.key.code[..]) {
    rows.push(Row { cells: ["{entry.value}", entry.key.code, entry.key.description] })
  }

  for diameter in Set.of(fitted.pipes.map(pipe => pipe.run.diameter)).keys().sorted() {
    pipes = fitted.pipes.filter(pipe => pipe.run.diameter == diameter)
    is_in_lengths = fitted.cutting_plan.diameters.has(diameter)
    if pipe_row(diameter, pipes, fitted.trim, is_in_lengths) is some(row) { rows.push(row) }
  }

  Table {
    title: "Picking list",
    columns: [("Quantity", :right), ("Code", :left), ("Description", :left)],
    rows,
  }
}

// How many to pick of each fitting, bush and length.
fn to_pick(fitted: Plan) -> Map<Part, Int> {
  claim every part: Part {
    (result.get(part) else 0)
      == fitted.junctions
          .flat_map(junction => junction.assembly.parts())
          .count(other => other == part)
        + fitted.cutting_plan.lengths.count(pulled => pulled.stock.part == part)
  }

  fittings = fitted.junctions.flat_map(junction => junction.assembly.parts())
  tally(fittings + fitted.cutting_plan.lengths.map(pulled => pulled.stock.part))
}

fn tally(parts: [Part]) -> Map<Part, Int> {
  claim every part: Part {
    (result.get(part) else 0) == parts.count(other => other == part)
  }

  var counts = Map<Part, Int>()
  for part in parts { counts.increment(part) }
  counts
}

// A diameter that's picked in lengths only has a row if some run was left out.
fn pipe_row(diameter: Mm, pipes: [Pipe], trim: Trim, is_in_lengths: Bool) -> Row? {
  left_out = pipes.count(pipe => pipe.cut is :too_short(_))
  if is_in_lengths and left_out == 0 { return none }

  var quantity = "-", description = "{diameter} mm pipe"
  if not is_in_lengths {
    lengths = pipes.flat_map(pipe => pipe.pieces.filter_map(piece => piece.sawn(trim)))
    quantity = "{lengths.sum()} mm"
    description.add(", in {lengths.size.with_noun("piece", "pieces")}")
  }

  if left_out > 0 {
    description.add(", without {left_out.with_noun("run", "runs")} too short to cut")
  }

  Row { cells: [quantity, "pipe", description], is_flagged: left_out > 0 }
}

// How many pieces are sawn from the lengths before this one.
spec fn sawn_before(length: Int, lengths: [Pulled]) -> Int {
  require 0 <= length <= lengths.size

  lengths[..length].sum(pulled => pulled.pieces.size)
}

spec fn shows_sawn(row: Row, piece: Wanted) -> Bool {
  row.cells.size == 6 and row.cells[3] == piece.name and row.cells[4] == "{piece.sawn}"
}

// There's none if no length is pulled.
pub fn cutting_plan(fitted: Plan) -> Table? {
  spec lengths = fitted.cutting_plan.lengths
  claim (result?.rows.size else 0) == sawn_before(lengths.size, lengths)
  claim if result is some(list) {
    every i, pulled in lengths {
      every k, piece in pulled.pieces {
        list.rows.get(sawn_before(i, lengths) + k) is some(row) and shows_sawn(row, piece)
      }
    }
  }

  var rows = List<Row>()
  for i, pulled in fitted.cutting_plan.lengths {
    heading: List<Text> = ["{i + 1}", pulled.stock.part.code, "{pulled.stock.length}"]
    var left: Int = pulled.stock.length
    for k, piece in pulled.pieces {
      left = sawing.left_after(left, piece, fitted.cutting_plan.saw)
      var cells: List<Text> = if k == 0 { heading } else { ["", "", ""] }
      cells.append([piece.name, "{piece.sawn}", "{left}"])
      rows.push(Row { cells })
    }
  }

  if rows.is_empty() { return none }
  Table {
    title: "Cutting plan (mm)",
    columns: [
      ("Pipe", :right),
      ("Code", :left),
      ("Length", :right),
      ("Run", :right),
      (if fitted.trim > 0 { "Sawn" } else { "Cut" }, :right),
      ("Left", :right),
    ],
    rows,
  }
}

// What the clerk has to take up with the customer.
pub fn flags(fitted: Plan) -> List<Text> {
  claim result.size
    == fitted.pipes.count(pipe => pipe.cut is :too_short(_)) + clash.find(fitted.runs()).size

  var found = List<Text>()
  for i, pipe in fitted.pipes {
    if pipe.cut is :too_short(needs) {
      found.push(
        "Run {i + 1} is too short: it's {pipe.run.length} mm, and its fittings need {needs} mm."
      )
    }
  }

  for (earlier, later) in clash.find(fitted.runs()) {
    found.push("Run {later + 1} collides with run {earlier + 1}.")
  }

  found
}

pub fn as_text(fitted: Plan) -> Text {
  var text = "{printf.replace_control_chars(fitted.title)}\n"
  var tables: List<Table> = [cut_list(fitted), picking_list(fitted)]
  if cutting_plan(fitted) is some(list) { tables.push(list) }
  for list in tables {
    rows = [list.columns.map(column => column.0)] + list.rows.map(row => row.cells)
    text.add("\n{list.title}\n{unicode.format_table(rows, list.columns.map(column => column.1))}")
  }

  found = flags(fitted)
  if not found.is_empty() { text.add("\n{found.join("\n")}\n") }
  text
}
