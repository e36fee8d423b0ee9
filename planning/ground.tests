import random
import ../geometry/plane { fitting_scale, place }
import ../geometry/shapes { ShapeKind }
import ../model/request { Feature, Frame, Options }

const frame = Frame { width: 160.0, height: 160.0 }

fn ground_of(features: [Feature], shrink: F64 = 1.0) -> (Ground, Transform) {
  request = Request(features, frame, 0, Options { padding: 0.0 })
  bounds = request.bounds_of(request.subjects)
  scale = fitting_scale(bounds, request.room())
  (Ground(request, request.subjects, bounds, scale), place(bounds, request.room(), scale * shrink))
}

test "an optional feature may be covered, at the cost of its share" {
  (ground, main) = ground_of([
    Feature { shape: Shape.rectangle(0.0, 0.0, 50.0, 160.0), importance: 3.0 },
    Feature { shape: Shape.rectangle(140.0, 140.0, 20.0, 20.0), role: :optional },
  ])
  expect ground.covered_share(Rect.sized(10.0, 10.0, 5.0, 5.0), main) is none
  expect ground.covered_share(Rect.sized(60.0, 10.0, 50.0, 50.0), main) == 0.0
  expect ground.covered_share(Rect.sized(100.0, 100.0, 60.0, 60.0), main) is some(share)
    and share.is_near(0.25, 1e-6)
}

test "a box is free if it's well clear of a shape, and never if it touches" (
  seed: u16,
  kind: ShapeKind,
  is_shrunk: Bool,
) {
  var rng = random.new(seed)

  // Round numbers put many edges right on the borders of cells.
  paths = List.filled_by(2, _ => List.filled_by(1 + rng.below(5), _ => {
    Point { x: F64(rng.below(17) * 10), y: F64(rng.below(17) * 10) }
  }))

  shape = Shape { kind, paths }
  (ground, main) = ground_of([Feature { shape }], if is_shrunk { 0.5 } else { 1.0 })
  for _ in 0..100 {
    box = Rect.sized(
      F64(rng.below(150)),
      F64(rng.below(150)),
      F64(rng.below(30)),
      F64(rng.below(30)),
    )
    is_free = ground.covered_share(box, main) is not none
    if shape.touches(box, main) { expect not is_free }
    if not shape.touches(box.grown(1.1), main) { expect is_free }
  }
}
