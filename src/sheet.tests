import ./samples { Leg, Pipework, Step, planned }

// The content of every text element, with a bar after each.
fn words_of(sheet: Str) -> Text {
  sheet.lines()
    .filter_map(line => line.strip_suffix("</text>").map(rest => "{rest.cut('>').1 else ""}|"))
    .join("")
}

test "the sheet has every row of both lists, and every flag" (first: Leg, steps: List<Step>) {
  fitted = planned(samples.job_text(first, steps))
  words = words_of(render(fitted, none)).replace("&#39;", "'")
  for row in lists.cut_list(fitted).rows + lists.picking_list(fitted).rows {
    expect words.contains("|{row.cells.join("|")}|")
  }

  for flag in lists.flags(fitted) { expect words.contains("|{flag}|") }
}

test "the sheet has the cutting plan after the other lists, unless it's empty" (seed: u64) {
  fitted = plan.make(Pipework(seed).stretched(), samples.offcut_shop(), saw: 3)
  words = words_of(render(fitted, none))
  for row in lists.cut_list(fitted).rows + lists.picking_list(fitted).rows {
    expect words.contains("|{row.cells.join("|")}|")
  }

  if lists.cutting_plan(fitted) is some(list) {
    cells = list.rows.flat_map(row => row.cells).join("|")
    expect words.ends_with("|Cutting plan (mm)|Pipe|Code|Length|Run|Cut|Left|{cells}|")
  } else {
    expect not words.contains("Cutting plan")
  }
}

test "trim adds its columns to the sheet, and leaves the drawing as it was" (
  seed: u64,
  corner: Corner,
) {
  (work, stock) = (Pipework(seed).with_short_ends(), samples.offcut_shop())
  fitted = plan.make(work, stock, trim: 40)
  sheet = render(fitted, corner)
  cells = lists.cut_list(fitted).rows.flat_map(row => row.cells).join("|")
  expect words_of(sheet).contains("|Allow|Cut|Trim|Sawn|{cells}|")
  expect words_of(sheet).contains("|Run|Sawn|Left|") == (lists.cutting_plan(fitted) is not none)
  expect marks_in(sheet, "drawing") == marks_in(render(plan.make(work, stock), corner), "drawing")
}

test "the sheet says which corner it's seen from" {
  expect render(planned("up 1 m in 15"), :nw).contains("From the north-west.")
}

test "a title can't break the SVG" {
  sheet = render(planned("job: A & B <script>\u{1}\nup 1 m in 15"), none)
  expect words_of(sheet).starts_with("A &amp; B &lt;script&gt;\u{fffd}|")
  expect not sheet.contains("<script")
}

// An element of the printed SVG. A circle or a text is at one point, so both of its ends are there.
data Mark { class: Text, segment: Segment, words: Text }

fn quoted(element: Str, name: Str) -> Str? { (try element.cut_text(" {name}=\"").1).cut('"').0 }

fn point(element: Str, x: Str, y: Str) -> Vec? {
  Vec { x: try (try quoted(element, x)).to_float(), y: try (try quoted(element, y)).to_float() }
}

fn mark_of(element: Str) -> Mark? {
  class = try quoted(element, "class")
  if point(element, "x1", "y1") is some(from) {
    return Mark { class, segment: Segment { from, to: try point(element, "x2", "y2") }, words: "" }
  }

  if point(element, "cx", "cy") is some(at) { return Mark { class, segment: dot(at), words: "" } }
  (x, y) = (try (try quoted(element, "transform")).strip_prefix("translate(")).cut(')').0.cut(' ')
  at = Vec { x: try x.to_float(), y: try (try y).to_float() }
  Mark { class, segment: dot(at), words: (try element.cut('>').1).cut('<').0 }
}

fn marks_in(sheet: Str, group: Str) -> List<Mark> {
  rest = sheet.cut_text("<g class=\"{group}\"").1 else panic("the sheet has no {group}")
  rest.cut_text("</g>").0.lines().filter_map(element => mark_of(element))
}

fn dot(at: Vec) -> Segment { Segment { from: at, to: at } }

// The SVG gives pixels to one decimal place.
fn is_near(a: Vec, b: Vec) -> Bool { a.minus(b).length() < 0.2 }
fn lies_on(at: Vec, line: Segment) -> Bool { dot(at).distance(line) < 0.2 }

// Where the one text with this class and these first words is.
fn place_of(marks: [Mark], class: Str, words: Str) -> Vec {
  [found] = marks.filter(
    mark => mark.class.starts_with(class) and "{mark.words} ".starts_with("{words} ")
  ) else panic("there isn't just one {words}")
  found.segment.from
}

test "each run is drawn in its place, with its legend's look, its number and its dimension" (
  seed: u64,
  corner: Corner,
) {
  work = Pipework(seed)
  fitted = work.planned()
  sheet = render(fitted, corner)
  (marks, legend) = (marks_in(sheet, "drawing"), marks_in(sheet, "lists"))
  seen = view.make(work.runs, corner)
  for i, run in work.runs {
    pipe = Segment { from: seen.nodes[run.from], to: seen.nodes[i + 1] }
    key = legend.find_where(mark => mark.words == "Ø{run.diameter} pipe")
      else panic("it's in the legend")
    look: Text = if fitted.pipes[i].cut is :too_short(_) {
      "pipe short"
    } else {
      legend[key - 1].class
    }

    // A pipe has a gap of 18 pixels wherever it passes behind another.
    var drawn = 0.0
    for mark in marks {
      if mark.class == look
          and lies_on(mark.segment.from, pipe)
          and lies_on(mark.segment.to, pipe) {
        drawn += mark.segment.span().length()
      }
    }

    expect drawn > pipe.span().length() - 18.0 * F64(seen.hidden[i].size) - 1.0
    expect lies_on(place_of(marks, "number", "{i + 1}"), pipe)

    // The length stands 11 pixels off a line that's the pipe, moved aside by at most 66.
    written = place_of(marks, "measure", "({i + 1}) {run.length}")
    expect marks.any(mark => {
      mark.class == "dimension"
        and is_near(mark.segment.span(), pipe.span())
        and mark.segment.from.minus(pipe.from).length() < 66.2
        and dot(written).distance(mark.segment) < 11.2
    })
  }
}

test "each fitting is drawn at its node, with its name and a socket for each outlet" (
  seed: u64,
  corner: Corner,
) {
  work = Pipework(seed)
  fitted = work.planned()
  marks = marks_in(render(fitted, corner), "drawing")
  nodes = view.make(work.runs, corner).nodes
  for junction in fitted.junctions {
    center = nodes[junction.node]
    expect marks.any(mark => mark.class == "hub" and is_near(mark.segment.from, center))
    expect place_of(marks, "letter", junction.name).minus(center).length() < 36.2
    for arm in junction.arms {
      mouth = center.plus(corner.heading(arm.direction).times(18.0))
      expect marks.any(
        mark => mark.class == "socket"
          and is_near(mark.segment.from, center)
          and is_near(mark.segment.to, mouth)
      )
    }
  }
}

test "the compass points the ways that the runs do" {
  corner = each(Corner.all)
  marks = marks_in(render(planned("up 1 m in 15"), corner), "compass")
  for (letter, direction) in [
    ("N", Direction.north),
    ("E", :east),
    ("S", :south),
    ("W", :west),
    ("up", :up),
  ] {
    expect is_near(place_of(marks, "center", letter), corner.heading(direction).times(48.0))
  }
}

test "a split run has one dimension, and each joint is drawn on it in order, with its letter" (
  seed: u64,
  corner: Corner,
) {
  fitted = plan.make(Pipework(seed).stretched(), samples.offcut_shop())
  marks = marks_in(render(fitted, corner), "drawing")
  seen = view.make(fitted.runs(), corner, fitted.joints)
  expect marks.count(mark => mark.class.starts_with("measure")) == fitted.pipes.size
  expect marks.count(mark => mark.class == "hub") == fitted.junctions.size
  for i, pipe in fitted.pipes {
    line = seen.pipes[i]
    _ = place_of(marks, "measure", "({i + 1}) {pipe.run.length}")
    balloon = place_of(marks, "number", "{i + 1}")
    expect lies_on(balloon, line)

    var reached = 0.0
    for piece in pipe.pieces[1..] {
      joint = fitted.junctions[piece.start?.junction else panic("a joint isn't open")]
      center = seen.nodes[joint.node]
      expect lies_on(center, line) and center.minus(line.from).length() > reached + 89.9
      reached = center.minus(line.from).length()
      expect marks.any(mark => mark.class == "hub" and is_near(mark.segment.from, center))
      expect place_of(marks, "letter", joint.name).minus(center).length() < 36.2
      expect balloon.minus(center).length() > 30.0
    }
  }
}
