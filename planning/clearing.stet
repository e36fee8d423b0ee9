// Slides and shrinks the main view until it's clear of the panels.

import ../geometry/plane { Alignment, Rect, centered, fitting_scale }
import ../model/request { Request }
import ./floating { Placing, place_floating }
import ./footprints { Footprint }
import ./framings { Framing, put_back_scale }
import ./places { Opening }
import ./sites { Site }
import ./trials { covering_cost, off_center_cost }

// The search for a scale goes down by about this share at a time, but by more if that would take
// too many steps. It then halves the last step this many times.
const scale_step = 0.03
const max_scale_steps = 150
const halvings = 8

// A place for the main view, and the share of importance that the fixed panels cover there.
pub data Slide { alignment: Alignment, covered: F64 }

// A slide at which the floating panels find room too.
pub data Stance { slide: Slide, floating: Placing }

pub fn Stance.covered(self) -> F64 { @slide.covered + @floating.covered }

// The scale that's worth most once the panels are clear, or none if no scale that's of any use
// clears them. A panel may fit a hole only at a large scale, so this can't just bisect.
pub fn clearing_scale(site: Site) -> F64? {
  depth = max(0.0, (site.framing.scale / least_useful_scale(site.request, site.framing)).ln())
  steps = (depth / scale_step).ceil().to_int_clamped(1, max_scale_steps)

  // A shrink here is the logarithm of what the scale is divided by, which is also what that costs.
  var best: F64? = none, lowest_cost = F64.infinity(), step = depth / F64(steps)
  for count in 0..=steps {
    shrink = F64(count) * step
    if shrink >= lowest_cost { break }
    if cost_of(site, shrink) is some(cost) and cost < lowest_cost {
      best = shrink
      lowest_cost = cost
    }
  }

  var shrink = try best
  for _ in 0..halvings {
    step /= 2.0
    if step < shrink and cost_of(site, shrink - step) is some(cost) and cost < lowest_cost {
      shrink -= step
      lowest_cost = cost
    }
  }

  site.framing.scale / shrink.exp()
}

// Below this, a group would miss its margin, or the room that's sure to be left would do better.
fn least_useful_scale(request: Request, framing: Framing) -> F64 {
  var least = fitting_scale(framing.bounds, request.reserve.room)
  for group in framing.departed {
    put_back = put_back_scale(request, framing.bounds, group.bounds)
    least = max(least, (1.0 + request.options.margin) * put_back * (1.0 + 1e-8))
  }

  least
}

fn cost_of(site: Site, shrink: F64) -> F64? {
  stances = stances_of(Footprint(site, site.framing.scale / shrink.exp(), :first))
  shrink + covering_cost * (try stances.min_by(stance => stance.covered())).covered()
}

// The main view at the center and at each edge, or as near to those as the panels allow.
pub fn stances_of(footprint: Footprint) -> List<Stance> {
  slides_of(footprint).filter_map(slide => {
    Stance { slide, floating: try place_floating(footprint, footprint.main(slide.alignment)) }
  })
}

fn slides_of(footprint: Footprint) -> List<Slide> {
  request = footprint.site.request
  bounds = footprint.site.framing.bounds
  wanted = alignments(request, bounds, footprint.scale)
  fixed = request.fixed_in_view()
  if fixed.is_empty() {
    return wanted.map(alignment => Slide { alignment, covered: 0.0 })
  }

  room = request.room()
  (width, height) = (bounds.width() * footprint.scale, bounds.height() * footprint.scale)
  obstacles = fixed.map(box => box.grown(request.padding()))
  places = Opening { room, width, height, obstacles }.main_view_places()
  clear = places.filter_map(alignment => slide_to(footprint, alignment, fixed))

  (slack_x, slack_y) = (1.0 - width / room.width(), 1.0 - height / room.height())
  var found = List<Slide>()
  for alignment in wanted {
    nearest = clear.min_by(slide => {
      across = (slide.alignment.x - alignment.x) * slack_x
      along = (slide.alignment.y - alignment.y) * slack_y
      covering_cost * slide.covered + off_center_cost * (across * across + along * along).sqrt()
    })

    if nearest is some(slide) { found.push_unique(slide) }
  }

  found
}

pub fn slide_to(footprint: Footprint, alignment: Alignment, fixed: [Rect]) -> Slide? {
  main = footprint.main(alignment)
  var covered = 0.0
  for box in fixed { covered += try footprint.covered_by(box, main) }
  Slide { alignment, covered }
}

// The center, and each edge that the content has room to slide to.
fn alignments(request: Request, content: Rect, scale: F64) -> List<Alignment> {
  room = request.room()
  var found: List<Alignment> = [centered]
  for y in [0.5, 0.0, 1.0] {
    for x in [0.5, 0.0, 1.0] {
      slides_x = x == 0.5 or content.width() * scale < room.width() * 0.999
      slides_y = y == 0.5 or content.height() * scale < room.height() * 0.999
      if slides_x and slides_y { found.push_unique(Alignment { x, y }) }
    }
  }

  found
}
