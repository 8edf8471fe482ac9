// Puts the drawing and the lists on one SVG page.
import markup
import ./drawing
import ./labels
import ./lists { Table }
import ./plan { Plan }
import ./plane { Segment, Vec }
import ./space { Direction }
import ./svg
import ./view { Corner }

const style: Html = embed "style.svg"
const margin = 32.0
const row_height = 22.0
const least_width = 800.0
const compass_room = 130.0

// The page so far. It grows downward, and widens to hold whatever is put on it.
type Page { marks: List<Html> = [], y: F64 = 0.0, width: F64 = least_width }

pub fn render(fitted: Plan, corner: Corner?) -> Text {
  seen = view.make(fitted.runs(), corner, fitted.joints)

  // The lists come first, so that the drawing's frame can be as wide as they are.
  var below = Page {}
  below.add_legend(fitted)
  for flag in lists.flags(fitted) { below.add_line("flag", flag) }
  below.add_table(lists.cut_list(fitted))
  below.add_line(
    "note",
    "Enters: how far the pipe goes in. Allow: from the fitting's center to the pipe's end.",
  )
  below.add_table(lists.picking_list(fitted))
  if lists.cutting_plan(fitted) is some(list) { below.add_table(list) }

  var page = Page { width: below.width }
  page.add_line("title", fitted.title, scale: 1.7)
  page.add_line(
    "note",
    "From the {seen.corner.title}. Center to center, in millimeters. Not to scale.",
  )
  page.add_drawing(fitted, seen)
  page.marks.push(svg.group("lists", Vec { x: 0.0, y: page.y }, below.marks))

  size = Vec { x: page.width + 2.0 * margin, y: page.y + below.y + 2.0 * margin }
  (width, height) = (svg.pixels(size.x), svg.pixels(size.y))
  document: Html = """
    <svg xmlns="http://www.w3.org/2000/svg" width="{width}" height="{height}" viewBox="0 0 {width} {height}">
    <title>{fitted.title}</title>
    {style}<pattern id="dots" width="34.64" height="20" patternUnits="userSpaceOnUse">
    <circle class="dot" cx="8.66" cy="5" r="1"/><circle class="dot" cx="25.98" cy="15" r="1"/>
    </pattern>
    {svg.rectangle("paper", Vec { x: 0.0, y: 0.0 }, size)}{svg.group("page", Vec { x: margin, y: margin }, page.marks)}</svg>\n
    """
  document.xml()
}

// `scale` is the size of the class's font, against the usual one.
fn Page.add_line(edit self, class: Str, words: Str, scale: F64 = 1.0) {
  @marks.push(svg.text(class, Vec { x: 0.0, y: @y + row_height * scale / 2.0 }, words))
  @y += row_height * scale
  @width = max(@width, svg.text_width(words) * scale)
}

fn Page.add_drawing(edit self, fitted: Plan, seen: view.View) {
  placed = labels.place(fitted, seen)
  marks = drawing.draw(fitted, seen) + placed.marks
  bounds = placed.bounds()
  size = bounds.high.minus(bounds.low)
  @width = max(@width, size.x + compass_room + 2.0 * margin)
  frame = Vec { x: @width, y: max(size.y + 2.0 * margin, 200.0) }
  @y += 8.0
  @marks.push(svg.rectangle("frame", Vec { x: 0.0, y: @y }, frame))

  // The drawing is centered, unless that would put it under the compass.
  left = min((frame.x - size.x) / 2.0, frame.x - size.x - compass_room - margin)
  top_left = Vec { x: left, y: @y + (frame.y - size.y) / 2.0 }
  @marks.push(svg.group("drawing", top_left.minus(bounds.low), marks))
  @marks.push(svg.group("compass", Vec { x: frame.x - 75.0, y: @y + 75.0 }, compass(seen.corner)))
  @y += frame.y + 8.0
}

fn compass(corner: Corner) -> List<Html> {
  var marks = List<Html>()
  for (direction, label) in [
    (Direction.north, "N"),
    (:east, "E"),
    (:south, "S"),
    (:west, "W"),
    (:up, "up"),
  ] {
    heading = corner.heading(direction)
    marks.push(svg.line("rule", Segment { from: Vec { x: 0.0, y: 0.0 }, to: heading.times(36.0) }))
    class = if direction is :north { "center bold" } else { "center note" }
    marks.push(svg.text(class, heading.times(48.0), label))
  }

  marks
}

fn Page.add_legend(edit self, fitted: Plan) {
  var x = 0.0
  y = @y + row_height / 2.0
  for rank, diameter in drawing.diameters(fitted) {
    @marks.push(svg.line(drawing.pipe_class(rank), Segment {
      from: Vec { x, y },
      to: Vec { x: x + 30.0, y },
    }))

    words = "Ø{diameter} pipe"
    @marks.push(svg.text("note", Vec { x: x + 38.0, y }, words))
    x += 62.0 + svg.text_width(words)
  }

  @y += row_height + 6.0
  @width = max(@width, x)
}

fn Page.add_table(edit self, list: Table) {
  @y += 14.0
  @add_line("heading", list.title, scale: 1.2)
  header = lists.Row { cells: list.columns.map(column => column.0) }
  rows = [header] + list.rows

  var edges: List<F64> = [0.0]
  for column in 0..list.columns.size {
    var widest = 0.0
    for row in rows { widest = max(widest, svg.text_width(row.cells[column])) }
    edges.push(edges[column] + widest + 20.0)
  }

  right = edges[list.columns.size]
  for i, row in rows {
    look = if i == 0 { "bold" } else if row.is_flagged { "flag" } else { "cell" }
    for column, words in row.cells {
      (side, x) = if list.columns[column].1 is :right {
        ("right", edges[column + 1] - 10.0)
      } else {
        ("left", edges[column] + 10.0)
      }

      @marks.push(svg.text("{look} {side}", Vec { x, y: @y + row_height / 2.0 }, words))
    }

    @y += row_height
    underline = Segment { from: Vec { x: 0.0, y: @y }, to: Vec { x: right, y: @y } }
    @marks.push(svg.line(if i == 0 { "rule" } else { "faint" }, underline))
  }

  @y += 4.0
  @width = max(@width, right)
}
