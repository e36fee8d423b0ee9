// Points, upright rectangles, and the transforms that carry a drawing into a frame.

pub data Point { x: F64, y: F64 }

// A rectangle includes its edges, and may have no width or height.
pub data Rect { min_x: F64, min_y: F64, max_x: F64, max_y: F64 }

pub fn Rect.at(point: Point) -> Rect {
  Rect { min_x: point.x, min_y: point.y, max_x: point.x, max_y: point.y }
}

pub fn Rect.sized(x: F64, y: F64, width: F64, height: F64) -> Rect {
  Rect { min_x: x, min_y: y, max_x: x + width, max_y: y + height }
}

pub fn Rect.width(self) -> F64 { @max_x - @min_x }
pub fn Rect.height(self) -> F64 { @max_y - @min_y }
pub fn Rect.longer_side(self) -> F64 { max(@width(), @height()) }
pub fn Rect.low_corner(self) -> Point { Point { x: @min_x, y: @min_y } }
pub fn Rect.high_corner(self) -> Point { Point { x: @max_x, y: @max_y } }

pub fn Rect.center(self) -> Point {
  Point { x: (@min_x + @max_x) / 2.0, y: (@min_y + @max_y) / 2.0 }
}

pub fn Rect.has(self, point: Point) -> Bool {
  @min_x <= point.x <= @max_x and @min_y <= point.y <= @max_y
}

// Whether it has any point, which it doesn't if it's inside out or has a NaN.
pub spec fn Rect.is_proper(self) -> Bool { @min_x <= @max_x and @min_y <= @max_y }

pub spec fn Rect.is_finite(self) -> Bool {
  @min_x.is_finite() and @min_y.is_finite() and @max_x.is_finite() and @max_y.is_finite()
}

pub fn Rect.contains(self, other: Rect) -> Bool {
  claim every point: Point {
    if result and other.has(point) { @has(point) }
  }

  claim if other.is_proper() and not result {
    any point: Point { other.has(point) and not @has(point) }
  }

  @has(other.low_corner()) and @has(other.high_corner())
}

// Rectangles that only share an edge or a corner aren't apart.
pub fn Rect.is_apart_from(self, other: Rect) -> Bool {
  claim every point: Point {
    if result { not (@has(point) and other.has(point)) }
  }

  claim if @is_proper() and other.is_proper() and not result {
    spec shared = Point { x: max(@min_x, other.min_x), y: max(@min_y, other.min_y) }
    @has(shared) and other.has(shared)
  }

  @max_x < other.min_x or other.max_x < @min_x or @max_y < other.min_y or other.max_y < @min_y
}

// Whether one reaches into the other. To share an edge or a corner isn't enough.
pub fn Rect.overlaps(self, other: Rect) -> Bool {
  claim every point: Point {
    if @min_x < point.x < @max_x and @min_y < point.y < @max_y and other.has(point) { result }
  }

  claim if @is_apart_from(other) { not result }

  other.min_x < @max_x and @min_x < other.max_x and other.min_y < @max_y and @min_y < other.max_y
}

// Whether no edge of the other is beyond its own. An absent one has no edges.
pub spec fn Rect.encloses(self, other: Rect?) -> Bool {
  inner = other else return true
  @min_x <= inner.min_x
    and inner.max_x <= @max_x
    and @min_y <= inner.min_y
    and inner.max_y <= @max_y
}

// The least rectangle around both.
pub fn Rect.union(self, other: Rect) -> Rect {
  claim every outer: Rect {
    outer.encloses(result) == (outer.encloses(self) and outer.encloses(other))
  }

  Rect {
    min_x: min(@min_x, other.min_x),
    min_y: min(@min_y, other.min_y),
    max_x: max(@max_x, other.max_x),
    max_y: max(@max_y, other.max_y),
  }
}

// The part of it that's in another, which is inside out if they're apart.
pub fn Rect.clipped_to(self, other: Rect) -> Rect {
  claim every point: Point { result.has(point) == (@has(point) and other.has(point)) }

  Rect {
    min_x: max(@min_x, other.min_x),
    min_y: max(@min_y, other.min_y),
    max_x: min(@max_x, other.max_x),
    max_y: min(@max_y, other.max_y),
  }
}

// Moves every edge outward, or inward if the distance is negative.
pub fn Rect.grown(self, distance: F64) -> Rect {
  Rect {
    min_x: @min_x - distance,
    min_y: @min_y - distance,
    max_x: @max_x + distance,
    max_y: @max_y + distance,
  }
}

// The square of the shortest distance between the two, which is 0 if they touch.
pub fn Rect.squared_gap(self, other: Rect) -> F64 {
  across = max(0.0, max(@min_x - other.max_x, other.min_x - @max_x))
  along = max(0.0, max(@min_y - other.max_y, other.min_y - @max_y))
  across * across + along * along
}

// Carries the drawing's point `from` to the frame's point `to`, and scales around it. Unlike a
// plain offset, this stays accurate for a small drawing that's far from the origin.
pub data Transform { scale: F64, from: Point, to: Point }

// Takes a point of the drawing to the frame.
pub fn Transform.apply(self, point: Point) -> Point {
  Point { x: (point.x - @from.x) * @scale + @to.x, y: (point.y - @from.y) * @scale + @to.y }
}

pub fn Transform.apply_to_rect(self, rect: Rect) -> Rect {
  low = @apply(rect.low_corner())
  high = @apply(rect.high_corner())
  Rect { min_x: low.x, min_y: low.y, max_x: high.x, max_y: high.y }
}

// Rounding never swaps two points, so whatever is in a rectangle is drawn in the rectangle's image.
pub proof fn drawn_within(transform: Transform, rect: Rect, box: Rect) {
  require transform.scale > 0.0, box.is_finite(), box.contains(transform.apply_to_rect(rect))
  claim every point: Point {
    if rect.has(point) { box.has(transform.apply(point)) }
  }
}

// The transform that takes the frame back to the drawing.
pub fn Transform.inverse(self) -> Transform {
  // Each undoes the other, apart from rounding.
  claim every point: Point {
    spec back = @apply(result.apply(point))
    spec slack = 1e-8 * (1.0 + @scale)
    if 1e-6 <= @scale <= 1e6 and @from.is_modest() and @to.is_modest() and point.is_modest() {
      (back.x - point.x).abs() <= slack and (back.y - point.y).abs() <= slack
    }
  }

  Transform { scale: 1.0 / @scale, from: @to, to: @from }
}

spec fn Point.is_modest(self) -> Bool { @x.abs() <= 1e6 and @y.abs() <= 1e6 }

// For a graphics library that wants `point * scale + offset`.
pub fn Transform.offset(self) -> Point { @apply(Point { x: 0.0, y: 0.0 }) }

// Keeps a scale finite when the content is vanishingly small.
const max_scale = 1e100

// The largest scale at which the content fits the room. A single point fits at any, and gets 1.
pub fn fitting_scale(content: Rect, room: Rect) -> F64 {
  spec width = content.width()
  spec height = content.height()
  spec has_usual_sides = (width == 0.0 or is_usual(width))
    and (height == 0.0 or is_usual(height))
    and is_usual(room.width())
    and is_usual(room.height())

  // Apart from rounding, the content fits both ways, and fills the room one way.
  claim if has_usual_sides {
    width * result <= room.width() * (1.0 + 1e-14)
      and height * result <= room.height() * (1.0 + 1e-14)
  }

  claim if has_usual_sides and (width > 0.0 or height > 0.0) {
    width * result >= room.width() * (1.0 - 1e-14)
      or height * result >= room.height() * (1.0 - 1e-14)
  }

  if content.longer_side() == 0.0 { return 1.0 }
  var scale = max_scale
  if content.width() > 0.0 { scale = min(scale, room.width() / content.width()) }
  if content.height() > 0.0 { scale = min(scale, room.height() / content.height()) }
  scale
}

spec fn is_usual(length: F64) -> Bool { 1e-20 <= length <= 1e20 }

// Where content sits in a room that's larger than it, from 0 at the low edge to 1 at the high one.
pub data Alignment { x: F64, y: F64 }

pub const centered = Alignment { x: 0.5, y: 0.5 }

// Where a box sits in a room. One that's centered but for rounding is exactly so.
pub fn alignment_of(box: Rect, room: Rect) -> Alignment {
  Alignment {
    x: share_of_slack(box.min_x - room.min_x, room.max_x - box.max_x, room.width()),
    y: share_of_slack(box.min_y - room.min_y, room.max_y - box.max_y, room.height()),
  }
}

fn share_of_slack(before: F64, after: F64, length: F64) -> F64 {
  if (before - after).abs() <= length * 1e-8 { 0.5 } else { before / (before + after) }
}

// The center of a box of some size that sits this way in a room.
pub fn Alignment.center_in(self, room: Rect, width: F64, height: F64) -> Point {
  Point {
    x: room.min_x + (room.width() - width) * @x + width / 2.0,
    y: room.min_y + (room.height() - height) * @y + height / 2.0,
  }
}

// Puts content in a room at a scale that fits. If rounding would leave it sticking out, the scale
// and the alignment give way by as little.
pub fn place(content: Rect, room: Rect, scale: F64, alignment: Alignment = centered) -> Transform {
  claim room.contains(result.apply_to_rect(content))
  claim result.scale > 0.0 and result.scale.is_finite()

  // A share of the slack may be less than a float can tell, so the last try backs off by more.
  for (give, retreat) in [(0.0, 0.0), (1e-15, 0.0), (1e-12, 0.0), (1e-9, 0.0), (1e-12, 1e-15)] {
    tried = scale * (1.0 - give)
    var to = Point {
      x: room.min_x + (room.width() - content.width() * tried) * alignment.x * (1.0 - give),
      y: room.min_y + (room.height() - content.height() * tried) * alignment.y * (1.0 - give),
    }

    if retreat > 0.0 {
      to.x = max(room.min_x, to.x - room.max_x.abs() * retreat)
      to.y = max(room.min_y, to.y - room.max_y.abs() * retreat)
    }

    transform = Transform { scale: tried, from: content.low_corner(), to }
    if 0.0 < tried < F64.infinity() and room.contains(transform.apply_to_rect(content)) {
      return transform
    }
  }

  panic("the content doesn't fit its room at this scale")
}
