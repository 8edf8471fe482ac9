// The shop's table of fittings and pipe, and how it's read from CSV.
import csv
import ./cutting { Mm, Socket }

// What the picker looks for on the shelf.
pub data Part { code: Text, description: Text }

pub table Shape | outlets: Int {
  straight      | 2
  elbow         | 2
  tee           | 3
}

// A tee's sockets are the two ends of its straight run, and then its branch.
pub data Fitting { part: Part, shape: Shape, sockets: List<Socket> }
  where sockets.size == shape.outlets

// A reducer whose spigot goes to the bottom of another part's socket. The face of its own socket is
// measured from the end of the spigot, so it's the length of the whole bush.
pub data Bush { part: Part, spigot: Mm, socket: Socket } where socket.diameter < spigot

const least_stock_length = 500

// A length that pipe is sold in.
pub data StockLength { part: Part, diameter: Mm, length: Mm } where length >= least_stock_length

pub data Catalog {
  fittings: List<Fitting> = [],
  bushes: List<Bush> = [],
  lengths: List<StockLength> = [],
}

// The longest length that this diameter is sold in, if it's sold in lengths.
pub fn Catalog.longest(self, diameter: Mm) -> StockLength? {
  claim (result is none) == @lengths.all(sold => sold.diameter != diameter)
  claim if result is some(found) {
    @lengths.has(found) and found.diameter == diameter and every sold in @lengths {
      if sold.diameter == diameter { sold.length <= found.length }
    }
  }

  @lengths.filter(sold => sold.diameter == diameter).max_by(sold => sold.length)
}

pub data TableError { line: Int, message: Text }

type Kind = elbow | tee | coupling | reducer | bush | pipe

// A row as it's written.
data Row { line: Int, code: Str, size: Str, face: Str, depth: Str, length: Str, description: Str }

const required_columns: List<Text> = ["code", "kind", "size", "face", "depth"]

pub fn read(text: Str) -> Catalog {
  read_rows(text) catch csv.ParseError(e) {
    fail TableError { line: e.line, message: "{e.kind.message()}" }
  }
}

fn read_rows(text: Str) -> Catalog {
  // A line of spaces would throw off the guess.
  separator = csv.guess_separator(text.lines().filter(line => not line.is_blank()).join("\n"))
  var reader = csv.reader(text, separator)
  names = read_header(edit reader)
  var catalog = Catalog {}, codes = Set<Text>()
  while next_row(edit reader) {
    if reader.row.size != names.size {
      fail TableError {
        line: reader.line,
        message: "a row has a different number of cells than the header",
      }
    }

    row = Row {
      line: reader.line,
      code: cell(reader.row, names, "code"),
      size: cell(reader.row, names, "size"),
      face: cell(reader.row, names, "face"),
      depth: cell(reader.row, names, "depth"),
      length: cell(reader.row, names, "length"),
      description: cell(reader.row, names, "description"),
    }

    if row.code.is_empty() { fail row.error("the code is blank") }
    if codes.has(row.code) { fail row.error("the code {row.code} is used twice") }
    codes.add(row.code)

    kind = Kind.from_name(cell(reader.row, names, "kind").lower_ascii())
      else fail row.error("the kind must be elbow, tee, coupling, reducer, bush or pipe")
    match kind {
      :elbow => catalog.fittings.push(row.fitting(row.part(kind), :elbow))
      :tee => catalog.fittings.push(row.fitting(row.part(kind), :tee))
      :coupling | :reducer => catalog.fittings.push(row.fitting(row.part(kind), :straight))
      :bush => catalog.bushes.push(row.bush(row.part(kind)))
      :pipe => {
        // Only pipe uses this column, so a table without any may repeat it.
        if names.count(name => name == "length") > 1 {
          fail row.error("two columns are called length")
        }

        catalog.lengths.push(row.stock_length())
      }
    }
  }

  catalog
}

// Moves to the next row that isn't blank, if there is one.
fn next_row(edit reader: csv.Reader) -> Bool {
  while reader.next() {
    if reader.row.any(written => not written.is_blank()) { return true }
  }

  false
}

// Returns the columns' names. csv's named reader won't do, since it refuses a repeat of any name.
fn read_header(edit reader: csv.Reader) -> List<Text> {
  if not next_row(edit reader) { fail TableError { line: 1, message: "the table is empty" } }
  names = reader.row.map(name => name.trim().lower_ascii())
  if required_columns.first_where(name => not names.has(name)) is some(name) {
    fail TableError { line: reader.line, message: "there's no column called {name}" }
  }

  for name in required_columns + ["description"] {
    if names.count(other => other == name) > 1 {
      fail TableError { line: reader.line, message: "two columns are called {name}" }
    }
  }

  names
}

// A column that isn't there is blank.
fn cell(cells: [Text], names: [Text], column: Str) -> Str {
  if names.find_where(name => name == column) is some(at) { cells[at].trim() } else { "" }
}

fn Row.error(self, message: Str) -> TableError { TableError { line: @line, message } }

fn Row.part(self, kind: Kind) -> Part {
  if not @description.is_empty() { return Part { code: @code, description: @description } }
  Part { code: @code, description: "{kind.name} {@size}" }
}

fn Row.fitting(self, take part: Part, shape: Shape) -> Fitting {
  diameters = @numbers("size", @size, shape.outlets)
  faces = @numbers("face", @face, shape.outlets)
  depths = @numbers("depth", @depth, shape.outlets)
  var sockets = List<Socket>()
  for i in 0..shape.outlets { sockets.push(@socket(diameters[i], faces[i], depths[i])) }
  Fitting { part, shape, sockets }
}

fn Row.bush(self, take part: Part) -> Bush {
  diameters = @numbers("size", @size, 2)
  if diameters[0] <= diameters[1] {
    fail @error("a bush's size is its spigot and then its smaller socket, as in 22x15")
  }

  socket = @socket(diameters[1], @numbers("face", @face, 1)[0], @numbers("depth", @depth, 1)[0])
  Bush { part, spigot: diameters[0], socket }
}

fn Row.stock_length(self) -> StockLength {
  diameter = @numbers("size", @size, 1)[0]
  length = @numbers("length", @length, 1)[0]
  if length < least_stock_length {
    fail @error("a pipe's length must be at least {least_stock_length} mm, and not {length}")
  }

  var description: Text = @description
  if description.is_empty() { description = "{diameter} mm pipe, {length} mm" }
  StockLength { part: Part { code: @code, description }, diameter, length }
}

fn Row.socket(self, diameter: Mm, face: Mm, depth: Mm) -> Socket {
  if depth > face {
    fail @error("the depth {depth} is more than the face {face}")
  }

  Socket { diameter, face, depth }
}

// Reads a cell such as 22x22x15 as `count` numbers. A single number stands for all of them.
fn Row.numbers(self, column: Str, written: Str, count: Int) -> List<Mm> {
  var numbers = List<Mm>()
  for digits in written.lower_ascii().replace("×", "x").split('x') {
    some(number) = millimeters(digits.trim())
      else fail @error("the {column} must be in whole millimeters above 0, and not \"{written}\"")
    numbers.push(number)
  }

  if numbers.size == 1 { return List.filled(count, numbers[0]) }
  if numbers.size != count {
    wanted = if count == 1 { "one number" } else { "one number or {count}" }
    fail @error("the {column} must be {wanted}, and not \"{written}\"")
  }

  numbers
}

fn millimeters(digits: Str) -> Mm? { Mm.of(try digits.parse_digits(10)) }
