import random
import ./samples

fn with_header(rows: Str) -> Catalog { read("code,kind,size,face,depth\n{rows}") }

fn refusal(rows: Str) -> Text {
  _ = with_header(rows) catch e { return "{e.line}: {e.message}" }
  "accepted"
}

test "a cell has one number for every socket, or one for each" {
  expect with_header("T,tee,22x22x15,25,16 X 16 × 11").fittings == [
    Fitting {
      part: Part { code: "T", description: "tee 22x22x15" },
      shape: :tee,
      sockets: [
        Socket { diameter: 22, face: 25, depth: 16 },
        Socket { diameter: 22, face: 25, depth: 16 },
        Socket { diameter: 15, face: 25, depth: 11 },
      ],
    },
  ]
}

test "a bush has a spigot and one socket" {
  expect with_header("B,bush,22x15,32,11").bushes == [
    Bush {
      part: Part { code: "B", description: "bush 22x15" },
      spigot: 22,
      socket: Socket { diameter: 15, face: 32, depth: 11 },
    },
  ]
}

fn with_lengths(rows: Str) -> Catalog { read("code,kind,size,face,depth,length\n{rows}") }

test "a pipe has a size and a length, and its face and depth are ignored" {
  ignored = each(",", "9,20", "n/a,1x2x3")
  expect with_lengths("P,Pipe,15,{ignored},3000\nQ,pipe,15,{ignored},500") == Catalog {
    lengths: [
      StockLength {
        part: Part { code: "P", description: "15 mm pipe, 3000 mm" },
        diameter: 15,
        length: 3000,
      },
      StockLength {
        part: Part { code: "Q", description: "15 mm pipe, 500 mm" },
        diameter: 15,
        length: 500,
      },
    ],
  }
}

test "the example table has every diameter in 2 m and 3 m lengths" {
  expect samples.shop().lengths.map(sold => (sold.diameter, sold.length))
    == [(15, 2000), (15, 3000), (22, 2000), (22, 3000), (28, 2000), (28, 3000)]
}

test "any other row's length is ignored" {
  row = each("E,elbow,15,20,11", "B,bush,22x15,32,11")
  expect with_lengths("{row},{each("", "3", "3000", "long")}") == with_header(row)
}

test "a pipe without one size and one length of 500 or more is refused" {
  (row, message) = each(
    ("15,,,499", "a pipe's length must be at least 500 mm, and not 499"),
    ("15,,,", `the length must be in whole millimeters above 0, and not ""`),
    ("15,,,3 m", `the length must be in whole millimeters above 0, and not "3 m"`),
    ("15,,,2000x3000", `the length must be one number, and not "2000x3000"`),
    ("15x15,,,3000", `the size must be one number, and not "15x15"`),
  )

  expect with_lengths("E,elbow,15,20,11,\nP,pipe,{row}") fails TableError { line: 3, message }
  expect refusal("P,pipe,15,,") == `2: the length must be in whole millimeters above 0, and not ""`
}

test "the length can only be given twice in a table without pipe" {
  fittings = "code,kind,size,face,depth,length,Length\nE,elbow,15,20,11,40,4\n"
  expect read(fittings) == with_header("E,elbow,15,20,11")
  expect read("{fittings}P,pipe,15,,,3000,2000") fails TableError {
    line: 3,
    message: "two columns are called length",
  }
}

test "a spreadsheet's export is read, with its own columns, order and blank rows" {
  catalog = read(
    "\u{feff}Price;Depth;Face;Size;Kind; Code;Description\r\n1,20;11;20;15;Elbow; E15 ;Bend\r\n;;;;;;\r\n"
  )

  expect catalog.fittings.map(fitting => fitting.part)
    == [Part { code: "E15", description: "Bend" }]
  expect catalog.fittings[0].sockets[1] == Socket { diameter: 15, face: 20, depth: 11 }
}

test "columns that aren't used may share a name, and a line of spaces is a blank row" {
  written = each(
    "code,kind,size,face,depth,Price,Price\nE,elbow,15,20,11,1.00,1.20",
    "code,kind,size,face,depth\nE,elbow,15,20,11\n \n",
    " \ncode;kind;size;face;depth\n \nE;elbow;15;20;11",
  )

  expect read(written) == with_header("E,elbow,15,20,11")
}

test "a row that can't be trusted is refused, with its line" {
  expect refusal("E,elbow,15,20,11\nE,elbow,22,28,16") == "3: the code E is used twice"
  expect refusal(",elbow,15,20,11") == "2: the code is blank"
  expect refusal("V,valve,15,20,11")
    == "2: the kind must be elbow, tee, coupling, reducer, bush or pipe"
  expect refusal("E,elbow,15,11,20") == "2: the depth 20 is more than the face 11"
  expect refusal("T,tee,22x15,25,16") == `2: the size must be one number or 3, and not "22x15"`
  expect refusal("B,bush,22x15,32x20,11") == `2: the face must be one number, and not "32x20"`
  expect refusal("B,bush,{each("15x22", "22")},32,11")
    == "2: a bush's size is its spigot and then its smaller socket, as in 22x15"
  expect refusal("E,elbow,15,20").starts_with("2: ")
}

test "a measurement is a whole number above 0" {
  bad = each("", "0", "-3", "10.5", "11x", "99999999999999999999")
  expect refusal("E,elbow,15,20,{bad}")
    == "2: the depth must be in whole millimeters above 0, and not \"{bad}\""
}

test "a missing column is named" {
  expect read("code,kind,size,face\n") fails TableError {
    line: 1,
    message: "there's no column called depth",
  }

  expect read("") fails TableError { line: 1, .. }
}

test "other columns and blank rows never change what's read" (seed: u64) {
  plain = samples.shop_table.utf8_lossy()
  var rng = random.new(seed)
  var rows = plain.lines().map(line => line.split(',').map(cell => "{cell}"))
  for _ in 0..rng.below(5) {
    at = rng.below(rows[0].size + 1)
    for edit row in rows { row.insert(at, ["price", "Price", "", "22"][rng.below(4)]) }
  }

  var lines = rows.map(row => row.join(","))
  for _ in 0..rng.below(4) {
    lines.insert(rng.below(lines.size + 1), ["", " ", "\t", ",,", ",".repeat(20)][rng.below(5)])
  }

  expect read(lines.join("\n").replace(",", each(",", ";", "\t"))) == samples.shop()
}

test "a column that's used can't be given twice, and no row may be out of step with the header" {
  name = each("code", "Kind", "size", "face", " depth", "description")
  expect read("code,kind,size,face,depth,description,{name}\n") fails TableError { line: 1, .. }
  expect refusal(each("E,elbow,15,20", "E,elbow,15,20,11,5"))
    == "2: a row has a different number of cells than the header"
}

// A socket whose depth is the lesser of two measurements.
fn socket_of(drawn: [Mm; 3]) -> Socket {
  Socket { diameter: drawn[0], face: max(drawn[1], drawn[2]), depth: min(drawn[1], drawn[2]) }
}

table shape_of(kind: Kind) -> Shape? {
  :elbow                => :elbow
  :tee                  => :tee
  :coupling or :reducer => :straight
  :bush or :pipe        => none
}

test "every part is read back as it was written, whatever the order of the columns" (
  drawn: List<(Kind, [[Mm; 3]; 3])>,
  seed: u64,
) {
  var expected = Catalog {}
  var rows: List<List<Text>> = [["code", "description", "kind", "size", "face", "depth", "length"]]
  for i, (kind, numbers) in drawn {
    part = Part { code: "P{i}", description: "part {i}" }
    var sockets = numbers.map(own => socket_of(own)), sizes = sockets.map(socket => socket.diameter)
    length = max(numbers[2][2], 500)
    if kind is :pipe {
      sizes.truncate(1)
      expected.lengths.push(StockLength { part, diameter: sizes[0], length })
    } else if shape_of(kind) is some(shape) {
      sockets.truncate(shape.outlets)
      sizes.truncate(shape.outlets)
      expected.fittings.push(Fitting { part, shape, sockets })
    } else {
      spigot = max(sizes[0], sizes[1])
      if sizes[0] == sizes[1] { continue }  // That isn't a bush, and is refused above.
      sockets = [Socket { ..sockets[0], diameter: min(sizes[0], sizes[1]) }]
      sizes = [spigot, sockets[0].diameter]
      expected.bushes.push(Bush { part, spigot, socket: sockets[0] })
    }

    rows.push([
      part.code,
      part.description,
      "{kind.name}",
      sizes.map(size => "{size}").join("x"),
      sockets.map(socket => "{socket.face}").join("x"),
      sockets.map(socket => "{socket.depth}").join("x"),
      "{length}",
    ])
  }

  var rng = random.new(seed), columns = [0, 1, 2, 3, 4, 5, 6]
  rng.shuffle(edit columns)
  separator = each(",", ";")
  expect read(rows.map(row => columns.map(column => row[column]).join(separator)).join("\n"))
    == expected
}
