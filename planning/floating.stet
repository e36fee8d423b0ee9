// Finds places for the floating panels, around a main view that's already placed.

import ../geometry/plane { Rect, Transform }
import ./footprints { Footprint }
import ./places { Opening, close_steps, usual_steps }
import ./spots { Spot, best_spot }

// How many orders of placing the panels are tried.
const attempts = 3

// A box for each panel, and the share of importance that the floating ones cover.
pub data Placing { boxes: List<Rect>, covered: F64 }

data Floater { at: Int, width: F64, height: F64 }

// Keeps clear of the fixed panels, and of whatever else is taken. The largest is placed first, but
// one that finds no room goes first in the next attempt.
pub fn place_floating(footprint: Footprint, main: Transform, taken: [Rect] = []) -> Placing? {
  request = footprint.site.request
  obstacles = taken + request.fixed_in_view()
  var order = List<Floater>()
  for at, panel in request.panels {
    if panel is :floating(width, height) { order.push(Floater { at, width, height }) }
  }

  order.sort_by(floater => -floater.width * floater.height)
  for _ in 0..attempts {
    spots = spots_in_order(footprint, main, copy obstacles, order)
    if spots.size == order.size {
      var placing = Placing { boxes: request.reserve.boxes, covered: 0.0 }
      for rank, spot in spots {
        placing.boxes[order[rank].at] = spot.box
        placing.covered += spot.covered
      }

      return placing
    }

    if spots.is_empty() { break }
    stuck = order.remove(spots.size)
    order.insert(0, stuck)
  }

  none
}

// The spots of those before the first that finds none.
fn spots_in_order(
  footprint: Footprint,
  main: Transform,
  take obstacles: List<Rect>,
  order: [Floater],
) -> List<Spot> {
  var spots = List<Spot>()
  for floater in order {
    spot = spot_for(footprint, main, obstacles, floater) else break
    obstacles.push(spot.box)
    spots.push(spot)
  }

  spots
}

fn spot_for(footprint: Footprint, main: Transform, obstacles: [Rect], floater: Floater) -> Spot? {
  request = footprint.site.request

  // The main view's bounds aren't in the way, but a place beside them is worth a try.
  beside = obstacles + [main.apply_to_rect(footprint.site.framing.bounds)]
  opening = Opening {
    room: request.room(),
    width: floater.width,
    height: floater.height,
    obstacles: beside.map(box => box.grown(request.padding())),
  }

  // A bay or a hole is largest before the main view shrinks, so there a closer look may save it
  // from that.
  may_look_closer = footprint.is_full_size() or footprint.pass.looks_closely_for_panels()
  var found: Spot? = none
  for steps in [usual_steps, close_steps] {
    found = best_spot(request, opening.panel_places(steps), obstacles, :panel, box => {
      footprint.covered_by(box, main)
    })

    if found?.covered == 0.0 or not may_look_closer { break }
  }

  found
}
