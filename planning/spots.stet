// Finds the best vacant spot for an inset or a floating panel.

import ../geometry/plane { Point, Rect, Transform }
import ../model/request { Request }
import ./ground { Ground }
import ./places { Opening, Places, close_steps, finest_steps, usual_steps }

// What an inset would like to be near, how closely it looks, and how much that counts. At a round
// scale it would like to stay where it was, and its bay or hole may now be a tight fit.
pub table Aim  | steps: Int  | pull: F64 {
  own_side     | usual_steps | 1.0
  former_place | close_steps | 4.0
}

// A point of the frame that an inset would like to be near.
pub data Target { point: Point, aim: Aim }

// What an inset is looking for.
pub data Need { width: F64, height: F64, target: Target }

// `covered` is the share of importance in the optional features that the box hides.
pub data Spot { box: Rect, covered: F64 }

// An inset's spot, which is the padding away from the frame's edges, required features and
// obstacles.
pub fn find_spot(
  request: Request,
  ground: Ground,
  main: Transform,
  obstacles: [Rect],
  need: Need,
) -> Spot? {
  claim if result is some(spot) {
    every obstacle in obstacles { spot.box.is_apart_from(obstacle) }
  }

  claim if result is some(spot) { request.room().encloses(spot.box) }

  places = places_for(request, obstacles, need, need.target.aim.steps)
  best_spot(request, places, obstacles, :inset(need.target), box => {
    ground.covered_share(box.grown(request.padding()), main)
  })
}

// A spot that's the padding away from optional features too. Where the ground shows none, the
// shapes themselves decide on the boxes that it's too coarse for.
pub fn find_empty_spot(
  request: Request,
  ground: Ground,
  main: Transform,
  obstacles: [Rect],
  need: Need,
) -> Spot? {
  claim if result is some(spot) {
    every obstacle in obstacles { spot.box.is_apart_from(obstacle) }
  }

  claim if result is some(spot) { request.room().encloses(spot.box) }

  places = places_for(request, obstacles, need, finest_steps)
  var is_any_close = false
  plain = best_spot(request, places, obstacles, :inset(need.target), box => {
    surround = request.almost_padded(box)
    if not ground.may_be_empty(surround, main) { return none }
    is_any_close = true
    if ground.covered_share(surround, main) == 0.0 { some(0.0) } else { none }
  })

  if plain is not none or not is_any_close { return plain }
  best_spot(request, places, obstacles, :inset(need.target), box => {
    if ground.is_empty(request, request.almost_padded(box), main) { some(0.0) } else { none }
  })
}

fn places_for(request: Request, obstacles: [Rect], need: Need, steps: Int) -> Places {
  claim identical(result.room, request.room())

  // Rectangles that touch aren't apart, so an inset stands a hair farther off than the padding.
  standoff = request.padding() + request.main_box.longer_side() * 1e-12
  opening = Opening {
    room: request.room(),
    width: need.width,
    height: need.height,
    obstacles: obstacles.map(box => box.grown(standoff)),
  }

  opening.inset_places(steps)
}

// What a spot is for. A panel has no side of its own, so any corner suits it as well as another.
pub type Tenant = inset(Target) | panel

// The place that covers least, and after that, looks best. `covered_by` gives the share of
// importance under a box, or none if the box may not go there.
pub fn best_spot(
  request: Request,
  places: Places,
  obstacles: [Rect],
  tenant: Tenant,
  covered_by: fn(Rect) -> F64?,
) -> Spot? {
  claim if result is some(spot) and tenant is :inset(_) {
    every obstacle in obstacles { spot.box.is_apart_from(obstacle) }
  }

  claim if result is some(spot) { places.room.encloses(spot.box) }

  room = places.room
  var best: Spot? = none, lowest_cost = F64.infinity()
  for (min_y, max_y) in places.rows {
    row = Rect { ..room, min_y, max_y }
    in_row = obstacles.filter(each => not tenant.clears(request, row, each))
    for (min_x, max_x) in places.columns {
      box = Rect { ..row, min_x, max_x }
      if not in_row.all(each => tenant.clears(request, box, each)) { continue }
      if from_corners(box, room) >= lowest_cost { continue }
      covered = covered_by(box) else continue
      cost = tenant.awkwardness(box, room) + covering(covered)
      if cost < lowest_cost {
        best = Spot { box, covered }
        lowest_cost = cost
      }
    }
  }

  best
}

// An inset may never touch an obstacle, even with no padding. A panel may be exactly the padding
// from one, since a caller may have sized it to fit.
fn Tenant.clears(self, request: Request, box: Rect, obstacle: Rect) -> Bool {
  match self {
    :inset(_) =>
      box.is_apart_from(obstacle) and box.grown(request.padding()).is_apart_from(obstacle)
    :panel => not request.almost_padded(box).overlaps(obstacle)
  }
}

// A box looks best against an edge, better still in a corner, and near what it stands for. This is
// always under 10, so any of it is better than covering a feature.
fn Tenant.awkwardness(self, box: Rect, room: Rect) -> F64 {
  from_corners(box, room) + match self {
    :inset(target) => target.aim.pull * distance(box, target.point, room)
    :panel => 0.0
  }
}

// This goes by ratios, so that the lesser of two minor features is still the one to be covered.
fn covering(share: F64) -> F64 {
  if share > 0.0 { 10.0 + 2.0 * (share * 1e12).log1p() } else { 0.0 }
}

fn from_corners(box: Rect, room: Rect) -> F64 {
  from_side = min(box.min_x - room.min_x, room.max_x - box.max_x) / room.width()
  from_end = min(box.min_y - room.min_y, room.max_y - box.max_y) / room.height()
  4.0 * min(from_side, from_end) + from_side + from_end
}

// How far a box's center is from a point, in shares of the room's sides.
pub fn distance(box: Rect, point: Point, room: Rect) -> F64 {
  across = (box.center().x - point.x) / room.width()
  along = (box.center().y - point.y) / room.height()
  (across * across + along * along).sqrt()
}

// The point itself if it's in the frame, or else where the way to it from the middle leaves.
pub fn toward(point: Point, frame: Rect) -> Point {
  middle = frame.center()
  across = point.x - middle.x
  along = point.y - middle.y
  beyond = max(1.0, 2.0 * max(across.abs() / frame.width(), along.abs() / frame.height()))
  Point { x: middle.x + across / beyond, y: middle.y + along / beyond }
}
