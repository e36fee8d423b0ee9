import math { tau }
import random

const origin = Point { x: 0.0, y: 0.0 }
const unchanged = Transform { scale: 1.0, from: origin, to: origin }

fn touches(shape: Shape, x: F64, y: F64) -> Bool {
  shape.touches(Rect.sized(x, y, 2.0, 2.0), unchanged)
}

expect Shape.rectangle(1.0, 2.0, 3.0, 4.0).bounds() == Rect.sized(1.0, 2.0, 3.0, 4.0)
expect Shape.line([]).bounds() is none
expect Shape.rectangle(1.0, 1.0, 2.0, 2.0).is_within(Rect.sized(1.0, 1.0, 2.0, 2.0), unchanged)
expect not Shape.rectangle(1.0, 1.0, 2.0, 2.5).is_within(Rect.sized(1.0, 1.0, 2.0, 2.0), unchanged)

test "the same corners make three different shapes" {
  paths: List<List<Point>> = [[origin, Point { x: 20.0, y: 0.0 }, Point { x: 20.0, y: 20.0 }]]
  kind = each(ShapeKind.all)
  shape = Shape { kind, paths }
  expect touches(shape, -1.0, -1.0)
  expect touches(shape, 9.0, -1.0) == (kind is not :points)
  expect touches(shape, 9.0, 9.0) == (kind is :area)  // This is on the closing edge.
  expect touches(shape, 14.0, 4.0) == (kind is :area)
  expect not touches(shape, 4.0, 14.0)
}

test "a hole is empty" {
  outer = Shape.rectangle(0.0, 0.0, 30.0, 30.0)
  inner = Shape.rectangle(10.0, 10.0, 10.0, 10.0)
  shape = Shape { kind: :area, paths: outer.paths + inner.paths }
  expect touches(shape, 4.0, 14.0) and not touches(shape, 14.0, 14.0)
}

// Rounding puts the box's corner just inside the left edge by one formula, and outside by another.
test "a box inside an area touches it, even with a corner on its edge" {
  ring: List<Point> =
    [(50.0, 130.0), (150.0, 90.0), (150.0, 50.0), (60.0, 40.0)].map(((x, y)) => Point { x, y })
  transform = Transform {
    scale: 2.0 / 3.0,
    from: Point { x: 30.0, y: 40.0 },
    to: Point { x: 40.0, y: 50.0 },
  }

  expect Shape.polygon(ring).touches(Rect.sized(59.0, 70.0, 17.0, 10.0).grown(1.1), transform)
}

type Small = Int where 0 <= it <= 8

// With whole coordinates up to 8, an edge meets a box's side at a multiple of 1/840 of its length.
test "an edge touches a box exactly when a walk along it does" (
  a: (Small, Small),
  b: (Small, Small),
  corner: (Small, Small),
) {
  is_met = any step in 0..=840 {
    x = a.0 * 840 + (b.0 - a.0) * step
    y = a.1 * 840 + (b.1 - a.1) * step
    0 <= x - corner.0 * 840 <= 1680 and 0 <= y - corner.1 * 840 <= 1680
  }

  line = Shape.line([Point { x: F64(a.0), y: F64(a.1) }, Point { x: F64(b.0), y: F64(b.1) }])
  expect touches(line, F64(corner.0), F64(corner.1)) == is_met
}

type Spot = (Int, Int)

// The same walk, for a box of any size. The box is measured in halves, so the steps are halved too.
fn walk_meets(a: Spot, b: Spot, low: Spot, high: Spot) -> Bool {
  any step in 0..=1680 {
    x = a.0 * 1680 + (b.0 - a.0) * step
    y = a.1 * 1680 + (b.1 - a.1) * step
    low.0 * 840 <= x <= high.0 * 840 and low.1 * 840 <= y <= high.1 * 840
  }
}

// How many times a ring goes around a point that isn't on it, by adding up angles.
fn turns_around(ring: [Spot], x: F64, y: F64) -> Int {
  var angle = 0.0
  for at, a in ring {
    b = ring[(at + 1) % ring.size]
    (ax, ay, bx, by) = (F64(a.0) - x, F64(a.1) - y, F64(b.0) - x, F64(b.1) - y)
    angle += (ax * by - ay * bx).atan2(ax * bx + ay * by)
  }

  (angle / tau).round().to_int() else panic("an angle is finite")
}

type Contact = on_edge | inside | in_hole | outside

fn plain_contact(kind: ShapeKind, paths: [List<Spot>], low: Spot, high: Spot) -> Contact {
  for path in paths {
    for at, a in path {
      b = match kind {
        :points => a
        :lines => path.get(at + 1) else a
        :area => path.get(at + 1) else path[0]
      }

      if walk_meets(a, b, low, high) { return :on_edge }
    }
  }

  if kind is not :area { return :outside }
  turns =
    paths.map(ring => turns_around(ring, F64(low.0 + high.0) / 4.0, F64(low.1 + high.1) / 4.0))
  if turns.sum() % 2 != 0 {
    :inside
  } else if turns.any(each => each != 0) {
    :in_hole
  } else {
    :outside
  }
}

// Compares `touches` with the plain version on up to three paths, which may be empty, nested or
// tangled. Returns what the plain version found.
fn compare_contact(kind: ShapeKind, seed: Int) -> Contact {
  var rng = random.new(seed)
  paths = List.filled_by(1 + rng.below(3), _ => {
    if rng.below(3) > 0 {
      return List.filled_by(rng.below(6), _ => (rng.below(9), rng.below(9)))
    }

    (near, far) = (rng.below(3), 6 + rng.below(3))
    [(near, near), (far, near), (far, far), (near, far)]
  })

  low: Spot = (rng.below(16), rng.below(16))
  high: Spot = (low.0 + rng.below(4), low.1 + rng.below(4))
  contact = plain_contact(kind, paths, low, high)

  // This takes a shape's (x, y) to (2x + 100, 2y - 50), which is where the box's halves are.
  transform = Transform {
    scale: 2.0,
    from: Point { x: -5.0, y: 5.0 },
    to: Point { x: 90.0, y: -40.0 },
  }

  box = Rect.sized(F64(low.0 + 100), F64(low.1 - 50), F64(high.0 - low.0), F64(high.1 - low.1))
  shape = Shape {
    kind,
    paths: paths.map(path => path.map(((x, y)) => Point { x: F64(x), y: F64(y) })),
  }

  expect shape.touches(box, transform) == (contact is :on_edge | :inside)
  contact
}

test "a shape of several paths touches a box exactly when the plain version says so" (
  kind: ShapeKind,
  seed: u32,
) {
  _ = compare_contact(kind, seed)
}

test "the compared boxes fall on edges, inside areas, in holes and outside" {
  contacts = List.filled_by(1000, seed => compare_contact(:area, seed))
  for contact in Contact.all { expect contacts.count(each => each == contact) >= 30 }
}

test "an area that's all on one side of a box doesn't touch it, however far it reaches" (
  seed: u32,
  is_on_left: Bool,
) {
  var rng = random.new(seed)
  ring = List.filled_by(3 + rng.below(3), _ => {
    reach = [10.0, 1e9, 1e20, 1e50][rng.below(4)]
    x = 3.0 + rng.float() * reach
    Point { x: if is_on_left { -x } else { x }, y: (rng.float() - 0.5) * reach }
  })

  expect not touches(Shape.polygon(ring), -1.0, -1.0)
}
