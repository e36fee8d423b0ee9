// Finds places for the floating panels, around a main view that's already placed.

import ../geometry/plane { Rect, Transform }
import ../model/panels { hair }
import ./footprints { Footprint }
import ./spots { Spot, covering, from_corners }

// Spots are tried at this many steps across the room each way, and beside each obstacle. A bay or a
// hole is largest before the main view shrinks, so there a closer look may save it from that.
// The same goes for a round scale, where shrinking would cost a whole step.
const steps = 40
const close_steps = 160

// How many orders of placing the panels are tried.
const attempts = 3

// A box for each panel, and the share of importance that the floating ones cover.
pub data Placing { boxes: List<Rect>, covered: F64 }

data Floater { at: Int, width: F64, height: F64 }

// Keeps clear of the fixed panels, and of whatever else is taken. The largest is placed first, but
// one that finds no room goes first in the next attempt.
pub fn place_floating(footprint: Footprint, main: Transform, taken: [Rect] = []) -> Placing? {
  request = footprint.request
  obstacles = taken + request.fixed_in_view()
  var order = List<Floater>()
  for at, panel in request.panels {
    if panel is :floating(width, height) { order.push(Floater { at, width, height }) }
  }

  order.sort_by(floater => -floater.width * floater.height)
  for _ in 0..attempts {
    spots = spots_in_order(footprint, main, copy obstacles, order)
    if spots.size == order.size {
      var placing = Placing { boxes: request.reserve.boxes, covered: 0.0 }
      for rank, spot in spots {
        placing.boxes[order[rank].at] = spot.box
        placing.covered += spot.covered
      }

      return placing
    }

    if spots.is_empty() { break }
    stuck = order.remove(spots.size)
    order.insert(0, stuck)
  }

  none
}

// The spots of those before the first that finds none.
fn spots_in_order(
  footprint: Footprint,
  main: Transform,
  take obstacles: List<Rect>,
  order: [Floater],
) -> List<Spot> {
  var spots = List<Spot>()
  for floater in order {
    var found = best_spot(footprint, main, obstacles, floater, steps)
    if (footprint.is_full_size or footprint.is_exact)
        and not (found is some(rough) and rough.covered == 0.0) {
      found = best_spot(footprint, main, obstacles, floater, close_steps)
    }

    spot = found else break
    obstacles.push(spot.box)
    spots.push(spot)
  }

  spots
}

// Unlike an inset, a panel may be exactly the padding from an obstacle, since a caller may have
// sized it to fit. It has no side of its own, so any corner is as good as another.
fn best_spot(
  footprint: Footprint,
  main: Transform,
  obstacles: [Rect],
  floater: Floater,
  step_count: Int,
) -> Spot? {
  request = footprint.request
  room = request.room()
  beside =
    (obstacles + [main.apply_to_rect(footprint.bounds)]).map(box => box.grown(request.padding()))
  xs = spans(
    room.min_x,
    room.max_x,
    floater.width,
    step_count,
    beside.map(box => (box.min_x, box.max_x)),
  )
  ys = spans(
    room.min_y,
    room.max_y,
    floater.height,
    step_count,
    beside.map(box => (box.min_y, box.max_y)),
  )

  var best: Spot? = none, lowest_cost = F64.infinity()
  for (min_y, max_y) in ys {
    for (min_x, max_x) in xs {
      box = Rect { min_x, min_y, max_x, max_y }
      cost = from_corners(box, room)
      if cost >= lowest_cost { continue }
      covered = footprint.covered_by(box, main) else continue
      surround = request.almost_padded(box)
      if obstacles.any(each => surround.overlaps(each)) { continue }
      if cost + covering(covered) < lowest_cost {
        best = Spot { box, covered }
        lowest_cost = cost + covering(covered)
      }
    }
  }

  best
}

// Where a box of some length might lie along one axis, between two walls and among other spans.
fn spans(
  low: F64,
  high: F64,
  length: F64,
  step_count: Int,
  others: [(F64, F64)],
) -> List<(F64, F64)> {
  slack = high - low - length
  if slack < -hair(high) { return [] }
  if slack <= 0.0 { return [(low, high)] }

  var found = List.filled_by(step_count, step => {
    start = low + slack * F64(step) / F64(step_count)
    (start, start + length)
  })

  found.push((high - length, high))
  for (start, end) in others { found.extend([(start - length, start), (end, end + length)]) }
  found.sort_by(span => span)
  found.dedup()
  found.filter(((start, end)) => low <= start and end <= high)
}
