// Finds the best vacant spot for a box of a given size.

import ../geometry/plane { Point, Rect, Transform }
import ../model/request { Request }
import ./ground { Ground }

// Spots are tried at this many steps across the frame each way, and beside each obstacle. A box
// that had a place gets a closer look, since its bay or hole may now be a tight fit.
const steps = 40
const close_steps = 160

// The search for empty room mustn't miss the far edge, and with a power of two, rounding can't.
const finest_steps = 256

// What a box is looking for: its size, and a point of the frame that it would like to be near.
// That's where it was, if it had a place.
pub data Need { width: F64, height: F64, target: Point, had_place: Bool = false }

// `covered` is the share of importance in the optional features that the box hides.
pub data Spot { box: Rect, covered: F64 }

// The spot is the padding away from the frame's edges, required features and obstacles.
pub fn find_spot(
  request: Request,
  ground: Ground,
  main: Transform,
  obstacles: [Rect],
  need: Need,
) -> Spot? {
  claim if result is some(spot) {
    every obstacle in obstacles { spot.box.is_apart_from(obstacle) }
  }

  claim if result is some(spot) { request.room().encloses(spot.box) }

  step_count = if need.had_place { close_steps } else { steps }
  best_spot(request, obstacles, need, step_count, box => {
    ground.covered_share(box.grown(request.padding()), main)
  })
}

// A spot that's the padding away from optional features too. Where the ground shows none, the
// shapes themselves decide on the boxes that it's too coarse for.
pub fn find_empty_spot(
  request: Request,
  ground: Ground,
  main: Transform,
  obstacles: [Rect],
  need: Need,
) -> Spot? {
  claim if result is some(spot) {
    every obstacle in obstacles { spot.box.is_apart_from(obstacle) }
  }

  claim if result is some(spot) { request.room().encloses(spot.box) }

  var is_any_close = false
  plain = best_spot(request, obstacles, need, finest_steps, box => {
    surround = request.almost_padded(box)
    if not ground.may_be_empty(surround, main) { return none }
    is_any_close = true
    if ground.covered_share(surround, main) == 0.0 { some(0.0) } else { none }
  })

  if plain is not none or not is_any_close { return plain }
  best_spot(request, obstacles, need, finest_steps, box => {
    if ground.is_empty(request, request.almost_padded(box), main) { some(0.0) } else { none }
  })
}

// `covered_by` gives the share of importance under a box, or none if the box may not go there.
fn best_spot(
  request: Request,
  obstacles: [Rect],
  need: Need,
  step_count: Int,
  covered_by: fn(Rect) -> F64?,
) -> Spot? {
  claim if result is some(spot) {
    every obstacle in obstacles { spot.box.is_apart_from(obstacle) }
  }

  claim if result is some(spot) { request.room().encloses(spot.box) }

  room = request.room()
  padding = request.padding()

  // Rectangles that touch aren't apart, so a box stands a hair farther off than the padding.
  standoff = padding + request.main_box.longer_side() * 1e-12
  xs = starts(
    room.min_x,
    room.max_x,
    need.width,
    step_count,
    obstacles.map(each => (each.min_x - standoff, each.max_x + standoff)),
  )
  ys = starts(
    room.min_y,
    room.max_y,
    need.height,
    step_count,
    obstacles.map(each => (each.min_y - standoff, each.max_y + standoff)),
  )

  var best: Spot? = none, lowest_cost = F64.infinity()
  for y in ys {
    // Rounding mustn't take a box past the edge that it's flush with.
    row = Rect { ..room, min_y: y, max_y: min(y + need.height, room.max_y) }
    in_row = obstacles.filter(each => not is_clear_of(row, each, padding))
    for x in xs {
      box = Rect { ..row, min_x: x, max_x: min(x + need.width, room.max_x) }
      if not in_row.all(each => is_clear_of(box, each, padding)) { continue }
      if from_corners(box, room) >= lowest_cost { continue }
      covered = covered_by(box) else continue
      cost = awkwardness(box, room, need) + covering(covered)
      if cost < lowest_cost {
        best = Spot { box, covered }
        lowest_cost = cost
      }
    }
  }

  best
}

fn is_clear_of(box: Rect, obstacle: Rect, padding: F64) -> Bool {
  box.is_apart_from(obstacle) and box.grown(padding).is_apart_from(obstacle)
}

// Where a box of some length might start along one axis, between two walls and among some spans.
fn starts(low: F64, high: F64, length: F64, step_count: Int, spans: [(F64, F64)]) -> List<F64> {
  claim every start in result { low <= start and min(start + length, high) <= high }

  slack = high - low - length
  if slack < 0.0 { return [] }

  var found = List.filled_by(step_count + 1, step => low + slack * F64(step) / F64(step_count))
  for (start, end) in spans { found.extend([start - length, end]) }
  found.sort_by(start => start)
  found.dedup()
  found.retain(start => low <= start <= low + slack and keeps_length(start, length, high))
  found
}

// Far along a very long frame, floats are so coarse that a box would come out another size.
fn keeps_length(start: F64, length: F64, high: F64) -> Bool {
  claim if result { min(start + length, high) <= high }

  (min(start + length, high) - start - length).abs() <= length * 1e-9
}

// This goes by ratios, so that the lesser of two minor features is still the one to be covered.
pub fn covering(share: F64) -> F64 {
  if share > 0.0 { 10.0 + 2.0 * (share * 1e12).log1p() } else { 0.0 }
}

// A box looks best against an edge, better still in a corner, and near what it stands for. This is
// always under 10, so any of it is better than covering a feature.
fn awkwardness(box: Rect, room: Rect, need: Need) -> F64 {
  pull = if need.had_place { 4.0 } else { 1.0 }
  from_corners(box, room) + pull * distance(box, need.target, room)
}

pub fn from_corners(box: Rect, room: Rect) -> F64 {
  from_side = min(box.min_x - room.min_x, room.max_x - box.max_x) / room.width()
  from_end = min(box.min_y - room.min_y, room.max_y - box.max_y) / room.height()
  4.0 * min(from_side, from_end) + from_side + from_end
}

// How far a box's center is from a point, in shares of the room's sides.
pub fn distance(box: Rect, point: Point, room: Rect) -> F64 {
  across = (box.center().x - point.x) / room.width()
  along = (box.center().y - point.y) / room.height()
  (across * across + along * along).sqrt()
}

// The point itself if it's in the frame, or else where the way to it from the middle leaves.
pub fn toward(point: Point, frame: Rect) -> Point {
  middle = frame.center()
  across = point.x - middle.x
  along = point.y - middle.y
  beyond = max(1.0, 2.0 * max(across.abs() / frame.width(), along.abs() / frame.height()))
  Point { x: middle.x + across / beyond, y: middle.y + along / beyond }
}
