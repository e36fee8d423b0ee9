// Points, upright rectangles, and the transforms that carry a drawing into a frame.

pub data Point { x: F64, y: F64 }

// A rectangle includes its edges, and may have no width or height.
pub data Rect { min_x: F64, min_y: F64, max_x: F64, max_y: F64 }

pub fn Rect.at(point: Point) -> Rect {
  Rect { min_x: point.x, min_y: point.y, max_x: point.x, max_y: point.y }
}

pub fn Rect.sized(x: F64, y: F64, width: F64, height: F64) -> Rect {
  Rect { min_x: x, min_y: y, max_x: x + width, max_y: y + height }
}

pub fn Rect.width(self) -> F64 { @max_x - @min_x }
pub fn Rect.height(self) -> F64 { @max_y - @min_y }
pub fn Rect.longer_side(self) -> F64 { max(@width(), @height()) }
pub fn Rect.low_corner(self) -> Point { Point { x: @min_x, y: @min_y } }
pub fn Rect.high_corner(self) -> Point { Point { x: @max_x, y: @max_y } }

pub fn Rect.center(self) -> Point {
  Point { x: (@min_x + @max_x) / 2.0, y: (@min_y + @max_y) / 2.0 }
}

pub fn Rect.has(self, point: Point) -> Bool {
  @min_x <= point.x <= @max_x and @min_y <= point.y <= @max_y
}

pub fn Rect.contains(self, other: Rect) -> Bool {
  claim every point: Point {
    if result and other.has(point) { @has(point) }
  }

  @has(other.low_corner()) and @has(other.high_corner())
}

// Rectangles that only share an edge or a corner aren't apart.
pub fn Rect.is_apart_from(self, other: Rect) -> Bool {
  claim every point: Point {
    if result { not (@has(point) and other.has(point)) }
  }

  @max_x < other.min_x or other.max_x < @min_x or @max_y < other.min_y or other.max_y < @min_y
}

pub fn Rect.union(self, other: Rect) -> Rect {
  Rect {
    min_x: min(@min_x, other.min_x),
    min_y: min(@min_y, other.min_y),
    max_x: max(@max_x, other.max_x),
    max_y: max(@max_y, other.max_y),
  }
}

// Moves every edge outward, or inward if the distance is negative.
pub fn Rect.grown(self, distance: F64) -> Rect {
  Rect {
    min_x: @min_x - distance,
    min_y: @min_y - distance,
    max_x: @max_x + distance,
    max_y: @max_y + distance,
  }
}

// The square of the shortest distance between the two, which is 0 if they touch.
pub fn Rect.squared_gap(self, other: Rect) -> F64 {
  across = max(0.0, max(@min_x - other.max_x, other.min_x - @max_x))
  along = max(0.0, max(@min_y - other.max_y, other.min_y - @max_y))
  across * across + along * along
}

// Carries the drawing's point `from` to the frame's point `to`, and scales around it. Unlike a
// plain offset, this stays accurate for a small drawing that's far from the origin.
pub data Transform { scale: F64, from: Point, to: Point }

// Takes a point of the drawing to the frame.
pub fn Transform.apply(self, point: Point) -> Point {
  Point { x: (point.x - @from.x) * @scale + @to.x, y: (point.y - @from.y) * @scale + @to.y }
}

pub fn Transform.apply_to_rect(self, rect: Rect) -> Rect {
  low = @apply(rect.low_corner())
  high = @apply(rect.high_corner())
  Rect { min_x: low.x, min_y: low.y, max_x: high.x, max_y: high.y }
}

// The transform that takes the frame back to the drawing.
pub fn Transform.inverse(self) -> Transform {
  Transform { scale: 1.0 / @scale, from: @to, to: @from }
}

// For a graphics library that wants `point * scale + offset`.
pub fn Transform.offset(self) -> Point { @apply(Point { x: 0.0, y: 0.0 }) }

// Keeps a scale finite when the content is vanishingly small.
const max_scale = 1e100

// The largest scale at which the content fits the room. A single point fits at any, and gets 1.
pub fn fitting_scale(content: Rect, room: Rect) -> F64 {
  if content.longer_side() == 0.0 { return 1.0 }
  var scale = max_scale
  if content.width() > 0.0 { scale = min(scale, room.width() / content.width()) }
  if content.height() > 0.0 { scale = min(scale, room.height() / content.height()) }
  scale
}

// Where content sits in a room that's larger than it, from 0 at the low edge to 1 at the high one.
pub data Alignment { x: F64, y: F64 }

pub const centered = Alignment { x: 0.5, y: 0.5 }

// Puts content in a room at a scale that fits. If rounding would leave it sticking out, the scale
// and the alignment give way by as little.
pub fn place(content: Rect, room: Rect, scale: F64, alignment: Alignment = centered) -> Transform {
  claim room.contains(result.apply_to_rect(content))

  for give in [0.0, 1e-15, 1e-12, 1e-9] {
    tried = scale * (1.0 - give)
    to = Point {
      x: room.min_x + (room.width() - content.width() * tried) * alignment.x * (1.0 - give),
      y: room.min_y + (room.height() - content.height() * tried) * alignment.y * (1.0 - give),
    }

    transform = Transform { scale: tried, from: content.low_corner(), to }
    if room.contains(transform.apply_to_rect(content)) { return transform }
  }

  panic("the content doesn't fit its room at this scale")
}
