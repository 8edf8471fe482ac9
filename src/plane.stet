// Geometry on the sheet, in pixels. y grows downward, as in SVG.

pub data Vec { x: F64, y: F64 }

pub fn Vec.plus(self, other: Vec) -> Vec { Vec { x: @x + other.x, y: @y + other.y } }
pub fn Vec.minus(self, other: Vec) -> Vec { Vec { x: @x - other.x, y: @y - other.y } }
pub fn Vec.times(self, factor: F64) -> Vec { Vec { x: @x * factor, y: @y * factor } }
pub fn Vec.dot(self, other: Vec) -> F64 { @x * other.x + @y * other.y }
pub fn Vec.length(self) -> F64 { @dot(self).sqrt() }
fn Vec.cross(self, other: Vec) -> F64 { @x * other.y - @y * other.x }

pub data Segment { from: Vec, to: Vec }

pub fn Segment.span(self) -> Vec { @to.minus(@from) }
pub fn Segment.at(self, fraction: F64) -> Vec { @from.plus(@span().times(fraction)) }

// How far along each segment they cross, as fractions of their lengths.
pub fn Segment.crossing(self, other: Segment) -> (F64, F64)? {
  turn = @span().cross(other.span())
  if turn.abs() < 0.001 { return none }
  apart = other.from.minus(@from)
  here = apart.cross(other.span()) / turn
  there = apart.cross(@span()) / turn
  if 0.0 <= here <= 1.0 and 0.0 <= there <= 1.0 { (here, there) } else { none }
}

pub fn Segment.distance_to(self, point: Vec) -> F64 {
  squared = @span().dot(@span())
  fraction = if squared == 0.0 { 0.0 } else { point.minus(@from).dot(@span()) / squared }
  point.minus(@at(fraction.clamp(0.0, 1.0))).length()
}

// The least distance from an end of either segment to the other segment.
fn Segment.end_distance(self, other: Segment) -> F64 {
  min(
    min(@distance_to(other.from), @distance_to(other.to)),
    min(other.distance_to(@from), other.distance_to(@to)),
  )
}

// An upright rectangle.
pub data Bounds { low: Vec, high: Vec }

pub fn Segment.bounds(self, margin: F64) -> Bounds {
  Bounds {
    low: Vec { x: min(@from.x, @to.x) - margin, y: min(@from.y, @to.y) - margin },
    high: Vec { x: max(@from.x, @to.x) + margin, y: max(@from.y, @to.y) + margin },
  }
}

pub fn Bounds.overlaps(self, other: Bounds) -> Bool {
  @low.x <= other.high.x
    and other.low.x <= @high.x
    and @low.y <= other.high.y
    and other.low.y <= @high.y
}

pub fn enclosing(all_bounds: [Bounds]) -> Bounds {
  var whole = all_bounds[0]
  for bounds in all_bounds {
    whole.low = Vec { x: min(whole.low.x, bounds.low.x), y: min(whole.low.y, bounds.low.y) }
    whole.high = Vec { x: max(whole.high.x, bounds.high.x), y: max(whole.high.y, bounds.high.y) }
  }

  whole
}

pub fn Segment.distance(self, other: Segment) -> F64 {
  if @crossing(other) is none { @end_distance(other) } else { 0.0 }
}

pub fn Segment.shifted(self, by_vector: Vec) -> Segment {
  Segment { from: @from.plus(by_vector), to: @to.plus(by_vector) }
}

// The segment that reaches as far as `half` to each side of the point.
pub fn around(center: Vec, half: Vec) -> Segment {
  Segment { from: center.minus(half), to: center.plus(half) }
}
