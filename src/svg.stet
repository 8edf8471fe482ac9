// The few SVG elements that the sheet is made of. Their looks are in style.svg.
import markup
import unicode
import ./plane { Segment, Vec }

pub fn pixels(value: F64) -> Text { value.to_fixed(1) }

pub fn line(class: Str, segment: Segment) -> Html {
  Segment { from, to } = segment
  """
    <line class="{class}" x1="{pixels(from.x)}" y1="{pixels(from.y)}" x2="{pixels(to.x)}" y2="{pixels(to.y)}"/>\n
    """
}

pub fn circle(class: Str, center: Vec, radius: Int) -> Html {
  """
    <circle class="{class}" cx="{pixels(center.x)}" cy="{pixels(center.y)}" r="{radius}"/>\n
    """
}

// The text is turned clockwise by `degrees`. `at` is halfway up its letters.
pub fn text(class: Str, at: Vec, words: Str, degrees: Int = 0) -> Html {
  """
    <text class="{class}" transform="translate({pixels(at.x)} {pixels(at.y)}) rotate({degrees})" dy=".35em">{words}</text>\n
    """
}

pub fn group(class: Str, shift: Vec, content: [Html]) -> Html {
  """
    <g class="{class}" transform="translate({pixels(shift.x)} {pixels(shift.y)})">\n{content}</g>\n
    """
}

pub fn rectangle(class: Str, corner: Vec, size: Vec) -> Html {
  """
    <rect class="{class}" x="{pixels(corner.x)}" y="{pixels(corner.y)}" width="{pixels(size.x)}" height="{pixels(size.y)}"/>\n
    """
}

// The width of text in the sheet's usual font, whose letters are all as wide as each other.
pub fn text_width(words: Str) -> F64 { F64(unicode.display_width(words)) * 7.9 }
