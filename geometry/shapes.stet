// The shapes that a drawing is made of.

import ./plane { Point, Rect, Transform }

// How a shape's paths are read: as loose points, as open lines, or as rings around an area. A ring
// closes itself. A point is in the area if an odd number of rings go around it, so a ring inside
// another is a hole.
pub type ShapeKind = points | lines | area

pub data Shape { kind: ShapeKind, paths: List<List<Point>> }

pub fn Shape.point(x: F64, y: F64) -> Shape { Shape { kind: :points, paths: [[Point { x, y }]] } }
pub fn Shape.line(take path: List<Point>) -> Shape { Shape { kind: :lines, paths: [path] } }
pub fn Shape.polygon(take ring: List<Point>) -> Shape { Shape { kind: :area, paths: [ring] } }

pub fn Shape.rectangle(x: F64, y: F64, width: F64, height: F64) -> Shape {
  Shape.polygon([
    Point { x, y },
    Point { x: x + width, y },
    Point { x: x + width, y: y + height },
    Point { x, y: y + height },
  ])
}

pub spec fn Shape.lies_in(self, rect: Rect) -> Bool {
  every path in @paths { has_all(rect, path) }
}

pub spec fn has_all(rect: Rect, path: [Point]) -> Bool {
  every point in path { rect.has(point) }
}

// The least rectangle around the shape, or none if it has no points.
pub fn Shape.bounds(self) -> Rect? {
  claim (result is none) == every path in @paths { path.is_empty() }
  claim every outer: Rect { outer.encloses(result) == @lies_in(outer) }

  var bounds: Rect? = none
  for done, path in @paths {
    invariant every outer: Rect {
      outer.encloses(bounds) == every earlier in @paths[..done] { has_all(outer, earlier) }
    }

    spec before = bounds
    for at, point in path {
      invariant every outer: Rect {
        outer.encloses(bounds) == (outer.encloses(before) and has_all(outer, path[..at]))
      }

      bounds = (bounds else Rect.at(point)).union(Rect.at(point))
    }
  }

  bounds
}

// The other end of the edge that arrives at a path's point. Where none does, it's the point itself.
pub fn ShapeKind.edge_start(self, path: [Point], at: Size) -> Point {
  require at < path.size

  match self {
    :points => path[at]
    :lines => path[max(at - 1, 0)]
    :area => if at == 0 { path[path.size - 1] } else { path[at - 1] }
  }
}

// Whether all of the shape is drawn inside a box of the frame.
pub fn Shape.is_within(self, box: Rect, transform: Transform) -> Bool {
  claim result == every path in @paths {
    every point in path { box.has(transform.apply(point)) }
  }

  @paths.all(path => path.all(point => box.has(transform.apply(point))))
}

// Whether any of the shape is drawn in a box of the frame, or on its edge.
pub fn Shape.touches(self, box: Rect, transform: Transform) -> Bool {
  corner = box.low_corner()
  var surrounds_corner = false
  for path in @paths {
    for at, point in path {
      start = transform.apply(@kind.edge_start(path, at))
      end = transform.apply(point)
      if edge_touches(start, end, box) { return true }
      if crossing(start, end, corner.y) is some(x) and x < corner.x {
        surrounds_corner = not surrounds_corner
      }
    }
  }

  // No edge meets the box, so it's either wholly inside an area or wholly outside.
  @kind is :area and surrounds_corner
}

// The x at which an edge crosses a height. A point at just that height counts as below it, so that
// a ring always has an even number of crossings.
pub fn crossing(start: Point, end: Point, y: F64) -> F64? {
  if (start.y > y) == (end.y > y) { return none }
  start.x + (y - start.y) / (end.y - start.y) * (end.x - start.x)
}

fn edge_touches(start: Point, end: Point, box: Rect) -> Bool {
  if box.has(end) { return true }
  if Rect.at(start).union(Rect.at(end)).is_apart_from(box) { return false }

  // The edge misses only if all four corners are on one side of it.
  sides = [
    side(start, end, box.min_x, box.min_y),
    side(start, end, box.max_x, box.min_y),
    side(start, end, box.min_x, box.max_y),
    side(start, end, box.max_x, box.max_y),
  ]
  not (sides.all(each => each > 0.0) or sides.all(each => each < 0.0))
}

fn side(start: Point, end: Point, x: F64, y: F64) -> F64 {
  (end.x - start.x) * (y - start.y) - (end.y - start.y) * (x - start.x)
}
