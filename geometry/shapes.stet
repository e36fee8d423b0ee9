// The shapes that a drawing is made of.

import ./plane { Point, Rect, Transform }

// How a shape's paths are read: as loose points, as open lines, or as rings around an area. A ring
// closes itself. A point is in the area if an odd number of rings go around it, so a ring inside
// another is a hole.
pub type ShapeKind = points | lines | area

pub data Shape { kind: ShapeKind, paths: List<List<Point>> }

pub fn Shape.point(x: F64, y: F64) -> Shape { Shape { kind: :points, paths: [[Point { x, y }]] } }
pub fn Shape.line(take path: List<Point>) -> Shape { Shape { kind: :lines, paths: [path] } }
pub fn Shape.polygon(take ring: List<Point>) -> Shape { Shape { kind: :area, paths: [ring] } }

pub fn Shape.rectangle(x: F64, y: F64, width: F64, height: F64) -> Shape {
  Shape.polygon([
    Point { x, y },
    Point { x: x + width, y },
    Point { x: x + width, y: y + height },
    Point { x, y: y + height },
  ])
}

pub spec fn Shape.has_points(self) -> Bool {
  any path in @paths { not path.is_empty() }
}

pub spec fn Shape.lies_in(self, rect: Rect) -> Bool {
  every path in @paths { has_all(rect, path) }
}

pub spec fn has_all(rect: Rect, path: [Point]) -> Bool {
  every point in path { rect.has(point) }
}

// The least rectangle around the shape, or none if it has no points.
pub fn Shape.bounds(self) -> Rect? {
  claim (result is not none) == @has_points()
  claim every outer: Rect { outer.encloses(result) == @lies_in(outer) }

  var bounds: Rect? = none
  for path in @paths {
    spec before = bounds
    for at, point in path {
      invariant every outer: Rect {
        outer.encloses(bounds) == (outer.encloses(before) and has_all(outer, path[..at]))
      }

      bounds = (bounds else Rect.at(point)).union(Rect.at(point))
    }
  }

  bounds
}

// The other end of the edge that arrives at a path's point. Where none does, it's the point itself.
pub fn ShapeKind.edge_start(self, path: [Point], at: Size) -> Point {
  require at < path.size

  match self {
    :points => path[at]
    :lines => path[max(at - 1, 0)]
    :area => if at == 0 { path[path.size - 1] } else { path[at - 1] }
  }
}

// Whether all of the shape is drawn inside a box of the frame.
pub fn Shape.is_within(self, box: Rect, transform: Transform) -> Bool {
  claim result == every path in @paths {
    every point in path { box.has(transform.apply(point)) }
  }

  @paths.all(path => path.all(point => box.has(transform.apply(point))))
}

// Whether any of the shape is drawn in a box of the frame, or on its edge.
pub fn Shape.touches(self, box: Rect, transform: Transform) -> Bool {
  // It misses no point or edge of any path, and no box that's inside an area.
  claim result or every path in @paths { misses(box, @kind, path, path.size, transform) }

  spec is_inside = @kind is :area and edges_left_of(box.center(), @paths, transform) % 2 == 1
  claim if is_inside { result }

  // It finds nothing else.
  claim if result and not is_inside {
    any path in @paths {
      any at in 0..path.size { not is_clear_of(drawn_edge(@kind, path, at, transform), box) }
    }
  }

  // A corner would do, but for rounding when it lies on an edge.
  middle = box.center()
  var surrounds_middle = false
  for done, path in @paths {
    invariant every earlier in @paths[..done] {
      misses(box, @kind, earlier, earlier.size, transform)
    }

    invariant if @kind is :area {
      surrounds_middle == (edges_left_of(middle, @paths[..done], transform) % 2 == 1)
    }

    spec before = edges_left_of(middle, @paths[..done], transform)
    for at, point in path {
      invariant misses(box, @kind, path, at, transform)
      invariant if @kind is :area {
        surrounds_middle == ((before + ring_edges_left_of(middle, path, at, transform)) % 2 == 1)
      }

      start = transform.apply(@kind.edge_start(path, at))
      end = transform.apply(point)
      if edge_touches(start, end, box) { return true }
      if crossing(start, end, middle.y) is some(x) and x < middle.x {
        surrounds_middle = not surrounds_middle
      }
    }
  }

  // No edge meets the box, so it's either wholly inside an area or wholly outside.
  @kind is :area and surrounds_middle
}

// The x at which an edge crosses a height. A point at just that height counts as below it, so that
// a ring always has an even number of crossings.
pub fn crossing(start: Point, end: Point, y: F64) -> F64? {
  // However long the edge is, rounding never puts the crossing beyond its ends.
  claim if result is some(x) { not_beyond(x, start.x, end.x) }

  if (start.y > y) == (end.y > y) { return none }
  x = start.x + (y - start.y) / (end.y - start.y) * (end.x - start.x)
  x.clamp(min(start.x, end.x), max(start.x, end.x))
}

fn edge_touches(start: Point, end: Point, box: Rect) -> Bool {
  claim if runs_through(Edge { start, end }, box) { result }
  claim if is_clear_of(Edge { start, end }, box) { not result }

  if box.has(end) { return true }
  if Rect.at(start).union(Rect.at(end)).is_apart_from(box) { return false }

  // Without this step, the proof takes a long search.
  proof corners_bound_turns(Edge { start, end }, box)

  // The edge misses only if all four corners are on one side of it.
  sides = [
    side(start, end, box.min_x, box.min_y),
    side(start, end, box.max_x, box.min_y),
    side(start, end, box.min_x, box.max_y),
    side(start, end, box.max_x, box.max_y),
  ]
  not (sides.all(each => each > 0.0) or sides.all(each => each < 0.0))
}

fn side(start: Point, end: Point, x: F64, y: F64) -> F64 {
  (end.x - start.x) * (y - start.y) - (end.y - start.y) * (x - start.x)
}

// The terms of the claims on `touches`. They share none of its code.

pub spec data Edge { start: Point, end: Point }

// The edge that arrives at a path's point. A loose point, or a line's first, has one of no length.
pub spec fn drawn_edge(kind: ShapeKind, path: [Point], at: Int, transform: Transform) -> Edge {
  require 0 <= at < path.size

  from = if kind is :points or (kind is :lines and at == 0) {
    at
  } else if at == 0 {
    path.size - 1
  } else {
    at - 1
  }

  Edge { start: transform.apply(path[from]), end: transform.apply(path[at]) }
}

pub spec fn Edge.span(self) -> Rect { Rect.at(@start).union(Rect.at(@end)) }

// This is 0 for a point on the edge's line, and has one sign on each side of it.
pub spec fn Edge.turn_to(self, point: Point) -> F64 {
  (@end.x - @start.x) * (point.y - @start.y) - (@end.y - @start.y) * (point.x - @start.x)
}

// The edge ends in the box, or else reaches it both ways and passes between two of its points.
pub spec fn runs_through(edge: Edge, box: Rect) -> Bool {
  if box.has(edge.end) { return true }
  not edge.span().is_apart_from(box)
    and (any left: Point { box.has(left) and edge.turn_to(left) >= 0.0 })
    and (any right: Point { box.has(right) and edge.turn_to(right) <= 0.0 })
}

// None of a path's first few edges runs through the box.
pub spec fn misses(
  box: Rect,
  kind: ShapeKind,
  path: [Point],
  count: Int,
  transform: Transform,
) -> Bool {
  every at in 0..min(count, path.size) {
    not runs_through(drawn_edge(kind, path, at, transform), box)
  }
}

// The edge ends outside the box, and either stops short of it or has all its corners on one side.
pub spec fn is_clear_of(edge: Edge, box: Rect) -> Bool {
  corners = [
    box.low_corner(),
    box.high_corner(),
    Point { x: box.min_x, y: box.max_y },
    Point { x: box.max_x, y: box.min_y },
  ]
  not box.has(edge.end)
    and (edge.span().is_apart_from(box)
      or (every corner in corners { edge.turn_to(corner) > 0.0 })
      or (every corner in corners { edge.turn_to(corner) < 0.0 }))
}

// How many edges a walk to the left from a point would cross. It's odd for a point inside an area.
pub spec fn edges_left_of(point: Point, rings: [List<Point>], transform: Transform) -> Int {
  rings.sum(ring => ring_edges_left_of(point, ring, ring.size, transform))
}

pub spec fn ring_edges_left_of(
  point: Point,
  ring: [Point],
  count: Int,
  transform: Transform,
) -> Int {
  if not (0 < count <= ring.size) { return 0 }
  Edge { start, end } = drawn_edge(:area, ring, count - 1, transform)
  x = start.x + (point.y - start.y) / (end.y - start.y) * (end.x - start.x)
  is_crossed = (start.y > point.y) != (end.y > point.y)
    and x.clamp(min(start.x, end.x), max(start.x, end.x)) < point.x
  ring_edges_left_of(point, ring, count - 1, transform) + if is_crossed { 1 } else { 0 }
}

// If a box's corners are all on one side of a line, so is the rest of it, even after rounding.
proof fn corners_bound_turns(edge: Edge, box: Rect) {
  claim if is_clear_of(edge, box) { not runs_through(edge, box) }

  spec across = edge.end.x - edge.start.x
  spec along = edge.end.y - edge.start.y
  prove every point: Point {
    if box.has(point) {
      not_beyond(
        across * (point.y - edge.start.y),
        across * (box.min_y - edge.start.y),
        across * (box.max_y - edge.start.y),
      )
    }
  }

  prove every point: Point {
    if box.has(point) {
      not_beyond(
        along * (point.x - edge.start.x),
        along * (box.min_x - edge.start.x),
        along * (box.max_x - edge.start.x),
      )
    }
  }
}

spec fn not_beyond(x: F64, a: F64, b: F64) -> Bool {
  not (x < a and x < b) and not (x > a and x > b)
}
