// The tests' own geometry and arithmetic. It calls none of the package's, so that one slip can't
// change both.

import insets { Point, Rect, Shape, View }
import math { tau }

pub fn corners(shape: Shape) -> List<Point> { shape.paths.flat_map(path => copy path) }

// Points all along a shape's edges.
pub fn samples(shape: Shape) -> List<Point> {
  var found = corners(shape)
  for path in shape.paths {
    edge_count = match shape.kind {
      :points => 0
      :lines => path.size - 1
      :area => path.size
    }

    for at in 0..edge_count {
      (a, b) = (path[at], path[(at + 1) % path.size])
      for step in 1..16 {
        found.push(Point {
          x: a.x + (b.x - a.x) * F64(step) / 16.0,
          y: a.y + (b.y - a.y) * F64(step) / 16.0,
        })
      }
    }
  }

  found
}

// How many of an area's rings go around a point, by adding up angles.
pub fn rings_around(shape: Shape, point: Point) -> Int {
  if shape.kind is not :area { return 0 }
  shape.paths.count(ring => {
    var angle = 0.0
    for at, a in ring {
      b = ring[(at + 1) % ring.size]
      (ax, ay, bx, by) = (a.x - point.x, a.y - point.y, b.x - point.x, b.y - point.y)
      angle += (ax * by - ay * bx).atan2(ax * bx + ay * by)
    }

    ((angle / tau).round().to_int() else panic("an angle is finite")) % 2 != 0
  })
}

// The point of the drawing that a view draws at (x, y).
pub fn source(view: View, x: F64, y: F64) -> Point {
  offset = view.transform.offset()
  Point { x: (x - offset.x) / view.scale(), y: (y - offset.y) / view.scale() }
}

pub fn under_middle(box: Rect, view: View) -> Point {
  source(view, (box.min_x + box.max_x) / 2.0, (box.min_y + box.max_y) / 2.0)
}

pub fn widened(box: Rect, by: F64) -> Rect {
  Rect {
    min_x: box.min_x - by,
    min_y: box.min_y - by,
    max_x: box.max_x + by,
    max_y: box.max_y + by,
  }
}

pub fn is_under(box: Rect, main: View, shape: Shape) -> Bool {
  samples(shape).any(point => lands_in(box, main, point))
    or rings_around(shape, under_middle(box, main)) % 2 == 1
}

pub fn lands_in(box: Rect, view: View, point: Point) -> Bool {
  x = point.x * view.scale() + view.transform.offset().x
  y = point.y * view.scale() + view.transform.offset().y
  box.min_x - 1e-6 < x < box.max_x + 1e-6 and box.min_y - 1e-6 < y < box.max_y + 1e-6
}

pub fn spread(values: [F64]) -> F64 {
  sorted = values.sorted_by(value => value)
  sorted[sorted.size - 1] - sorted[0]
}

// This is negative if they overlap.
pub fn gap(a: Rect, b: Rect) -> F64 {
  max(max(a.min_x, b.min_x) - min(a.max_x, b.max_x), max(a.min_y, b.min_y) - min(a.max_y, b.max_y))
}

// How far inside another box one is.
pub fn depth(inner: Rect, outer: Rect) -> F64 {
  min(
    min(inner.min_x - outer.min_x, inner.min_y - outer.min_y),
    min(outer.max_x - inner.max_x, outer.max_y - inner.max_y),
  )
}

pub fn is_rising(list: [Int]) -> Bool {
  every at in 1..list.size { list[at - 1] < list[at] }
}

pub fn is_at_least(value: F64, floor: F64) -> Bool { value >= floor * (1.0 - 1e-8) }

pub fn is_about(value: F64, exact: F64) -> Bool {
  is_at_least(value, exact) and is_at_least(exact, value)
}

pub fn is_about_at(box: Rect, exact: Rect) -> Bool {
  depth(box, exact) >= -1e-6 and depth(exact, box) >= -1e-6
}

pub fn is_about_exactly(value: F64, exact: F64) -> Bool { (value / exact).is_near(1.0, 1.5e-15) }

// The largest round scale that's no more than this one, apart from the errors of floats.
pub fn next_round(scale: F64) -> F64 {
  var exponent = (-scale.log10()).floor().to_int() else panic("a scale is finite")
  loop {
    for tenths in [10, 15, 20, 25, 30, 40, 50, 60, 80] {
      round = 1.0 / F64.from_decimal(tenths, exponent - 1)
      if round <= scale * (1.0 + 1e-11) { return round }
    }

    exponent += 1
  }
}
