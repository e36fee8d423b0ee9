const origin = Point { x: 0.0, y: 0.0 }
const unchanged = Transform { scale: 1.0, from: origin, to: origin }

fn touches(shape: Shape, x: F64, y: F64) -> Bool {
  shape.touches(Rect.sized(x, y, 2.0, 2.0), unchanged)
}

expect Shape.rectangle(1.0, 2.0, 3.0, 4.0).bounds() == Rect.sized(1.0, 2.0, 3.0, 4.0)
expect Shape.line([]).bounds() is none
expect Shape.rectangle(1.0, 1.0, 2.0, 2.0).is_within(Rect.sized(1.0, 1.0, 2.0, 2.0), unchanged)
expect not Shape.rectangle(1.0, 1.0, 2.0, 2.5).is_within(Rect.sized(1.0, 1.0, 2.0, 2.0), unchanged)

test "the same corners make three different shapes" {
  paths: List<List<Point>> = [[origin, Point { x: 20.0, y: 0.0 }, Point { x: 20.0, y: 20.0 }]]
  kind = each(ShapeKind.all)
  shape = Shape { kind, paths }
  expect touches(shape, -1.0, -1.0)
  expect touches(shape, 9.0, -1.0) == (kind is not :points)
  expect touches(shape, 9.0, 9.0) == (kind is :area)  // This is on the closing edge.
  expect touches(shape, 14.0, 4.0) == (kind is :area)
  expect not touches(shape, 4.0, 14.0)
}

test "a hole is empty" {
  outer = Shape.rectangle(0.0, 0.0, 30.0, 30.0)
  inner = Shape.rectangle(10.0, 10.0, 10.0, 10.0)
  shape = Shape { kind: :area, paths: outer.paths + inner.paths }
  expect touches(shape, 4.0, 14.0) and not touches(shape, 14.0, 14.0)
}

type Small = Int where 0 <= it <= 8

// With whole coordinates up to 8, an edge meets a box's side at a multiple of 1/840 of its length.
test "an edge touches a box exactly when a walk along it does" (
  a: (Small, Small),
  b: (Small, Small),
  corner: (Small, Small),
) {
  is_met = any step in 0..=840 {
    x = a.0 * 840 + (b.0 - a.0) * step
    y = a.1 * 840 + (b.1 - a.1) * step
    0 <= x - corner.0 * 840 <= 1680 and 0 <= y - corner.1 * 840 <= 1680
  }

  line = Shape.line([Point { x: F64(a.0), y: F64(a.1) }, Point { x: F64(b.0), y: F64(b.1) }])
  expect touches(line, F64(corner.0), F64(corner.1)) == is_met
}
