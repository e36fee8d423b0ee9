import ../geometry/plane { Alignment, place }
import ../geometry/shapes { Shape }
import ../model/request { Feature, Frame, Options, Role }

const frame = Frame { width: 200.0, height: 100.0 }
const top_right = Point { x: 200.0, y: 0.0 }

// Land fills the middle of the frame, and leaves a strip of 50 on each side.
fn spot_for(side: F64, target: Point, obstacles: [Rect] = [], role: Role = :required) -> Spot? {
  features = [Feature { shape: Shape.rectangle(0.0, 0.0, 96.0, 96.0), role }]
  request = Request(features, frame, 1, Options {})
  bounds = request.bounds[0]
  main = place(bounds, request.room(), 1.0)
  need = Need { width: side, height: side, target: Target { point: target, aim: :own_side } }
  find_spot(request, Ground(request, [0], bounds, 1.0), main, obstacles, need)
}

expect spot_for(30.0, top_right) == Spot { box: Rect.sized(168.0, 2.0, 30.0, 30.0), covered: 0.0 }
expect spot_for(30.0, Point { x: 0.0, y: 90.0 })?.box == Rect.sized(2.0, 68.0, 30.0, 30.0)
expect spot_for(60.0, top_right) is none
expect spot_for(120.0, top_right, role: :optional) is none
expect spot_for(60.0, top_right, role: :optional) is some(spot) and spot.covered > 0.0
expect spot_for(30.0, top_right, role: :optional)?.covered == 0.0

test "a box stands beside one that took its corner" {
  spot = spot_for(30.0, top_right, [Rect.sized(168.0, 2.0, 30.0, 30.0)]) else panic("no spot")
  expect spot.box.min_x == 168.0 and spot.box.min_y.is_near(34.0, 1e-6)
}

// At some of these sizes, the last of 160 steps would be rounded past the edge.
test "empty room is found where a box only fits against the far edge" {
  side = 120.0 + F64(each(0..12)) * 0.0371
  features = [Feature { shape: Shape.rectangle(0.0, 0.0, 876.0, 576.0 - 12.1 - side) }]
  request = Request(features, Frame { width: 900.0, height: 600.0 }, 1, Options {})
  bounds = request.bounds[0]
  main = place(bounds, request.room(), 1.0, Alignment { x: 0.5, y: 0.0 })
  need = Need { width: side, height: side, target: Target { point: top_right, aim: :own_side } }
  spot = find_empty_spot(request, Ground(request, [0], bounds, 1.0), main, [], need)
  expect spot is some(found) and found.box.max_y.is_near(588.0, 1e-9)
}

expect toward(Point { x: 20.0, y: 30.0 }, frame.rect()) == Point { x: 20.0, y: 30.0 }
expect toward(Point { x: 500.0, y: 90.0 }, frame.rect()) == Point { x: 200.0, y: 60.0 }
