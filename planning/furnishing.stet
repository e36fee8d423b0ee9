// Makes one trial plan: places the main view, and tucks insets into the room that it leaves.

import ../geometry/plane { Alignment, Rect, Transform, fitting_scale, place }
import ../model/panels { fixed_boxes }
import ../model/request { Request, drawn_with_bounds }
import ./clearing { Stance }
import ./floating { place_floating }
import ./footprints { Footprint }
import ./framings { earns_margin }
import ./plan { Plan, PlannedInset, locator_of, margin_from_bounds }
import ./spots { Need, Spot, Target, distance, find_spot, toward }
import ./trials { Trial, are_sound, covering_cost, off_center_cost }
import ./wishes { Sizing, Wish, are_for }

// What it costs to put a required group a whole frame away from the side where it really is.
const wrong_side_cost = 0.15

// A main view at one scale, and the insets that are wanted in it.
pub type Scene {
  pub readonly footprint: Footprint,
  pub readonly wishes: List<Wish>,
  // The sizes to try for an inset's longest side, from the largest down.
  limits: [F64],
}
  claim are_for(@wishes, @footprint.site.framing.departed)

pub fn Scene.new(take footprint: Footprint, take wishes: List<Wish>, limits: [F64]) -> Scene {
  proved require are_for(wishes, footprint.site.framing.departed)

  Scene { footprint, wishes, limits }
}

pub fn Scene.request(self) -> read Request { @footprint.site.request }

// A floating panel may take the only spot that suits an inset, or the reverse. So each gets a turn
// at choosing first. A trial that's worth no more than `bar` may be passed over.
pub fn Scene.trials(self, stance: Stance, bar: F64) -> List<Trial> {
  claim are_sound(result, @request())

  slide = stance.slide
  fixed = fixed_boxes(@request().panels)
  var found = List<Trial>()
  if fixed.size < @request().panels.size
      and @furnish(slide.alignment, fixed) is some(trial)
      and trial.worth - covering_cost * slide.covered > bar
      and place_floating(@footprint, trial.plan.main, trial.plan.taken()) is some(floating)
      and (@footprint.pass.may_cover() or floating.covered <= stance.floating.covered) {
    found.push(trial.with_panels(floating.boxes, slide.covered + floating.covered))
  }

  if @furnish(slide.alignment, stance.floating.boxes) is some(trial) {
    found.push(trial.with_panels(stance.floating.boxes, stance.covered()))
  }

  found
}

// Grants what wishes it can, around the panels. Returns none if a group wouldn't earn its margin at
// this scale, or if a required one finds no room.
pub fn Scene.furnish(self, alignment: Alignment, panels: [Rect]) -> Trial? {
  claim if result is some(trial) { trial.plan.is_sound(@request()) }

  // A group that is left out earns the margin too.
  claim if result is some(trial) {
    every group in @footprint.site.framing.departed {
      trial.plan.gains_margin_by(@request(), group.members[..])
    }
  }

  site = @footprint.site
  request = site.request
  room = request.room()
  kept = site.framing.bounds
  main = @footprint.main(alignment)
  proof drawn_with_bounds(request, site.subjects[..], kept, request.main_box, main)
  for group in site.framing.departed {
    if not earns_margin(request, kept, main.scale, group.bounds) { return none }
  }

  // A group that has moved may still reach into the frame, and mustn't be covered there either.
  var keep_clear = @wishes.filter_map(wish => {
    is_kept_clear =
      wish.is_required or not @footprint.pass.may_cover() and wish.reason is :outlying(_)
    if is_kept_clear { main.apply_to_rect(wish.bounds) } else { none }
  })

  keep_clear.append(request.in_view(panels))

  var plan = Plan(main, site.subjects, panels), covered = 0.0
  var worth = (@footprint.scale / site.plain).ln()
  worth -= off_center_cost * distance(main.apply_to_rect(kept), room.center(), room)
  prove every group in site.framing.departed {
    plan.gains_margin_by(request, group.members[..])
  } by {
    margin_from_bounds(plan, request, kept, group.members[..], group.bounds)
  }

  for done, wish in @wishes {
    invariant plan.earns_margins(request)

    // Each outlying inset holds its features, and each required wish so far has its inset.
    invariant every inset in plan.insets {
      inset.wish.reason is :crowded
        or request.draws(inset.wish.members[..], inset.box, inset.transform)
    }

    invariant every earlier in @wishes[..done] {
      if earlier.is_required {
        any inset in plan.insets { @grants(inset, earlier) }
      }
    }

    if plan.insets.size < request.max_insets
        and wish.may_have_inset()
        and @best_offer(plan, keep_clear, wish) is some(offer) {
      if wish.reason is :crowded {
        keep_clear.push(locator_of(offer.inset.box, offer.inset.transform, main))
      }

      worth += offer.inset.worth
      covered += offer.covered
      plan.add(offer.inset)
    } else if wish.is_required {
      return none
    } else {
      worth += wish.denied_worth
    }
  }

  Trial { plan, worth, covered }
}

// The inset is the wish's own, and holds all that's within the wish's bounds.
spec fn Scene.grants(self, inset: PlannedInset, wish: Wish) -> Bool {
  request = @request()
  identical(inset.wish, wish)
    and request.main_box.encloses(inset.box)
    and if request.has_bounds(wish.members[..], wish.bounds) {
      request.draws(wish.members[..], inset.box, inset.transform)
    } else {
      true
    }
}

data Offer { inset: PlannedInset, covered: F64 }

// The inset for a wish that's worth most, if there's room for one that's worth having.
fn Scene.best_offer(self, plan: Plan, keep_clear: [Rect], wish: Wish) -> Offer? {
  claim if result is some(offer) {
    every other in plan.insets { offer.inset.box.is_apart_from(other.box) }
  }

  claim if result is some(offer) { @grants(offer.inset, wish) }

  var best: Offer? = none, tried: Sizing? = none
  var worth_to_beat = if wish.is_required { -F64.infinity() } else { wish.denied_worth }
  for limit in @limits {
    sizing = wish.sizing(@request(), limit) else break
    if wish.worth(sizing.scale) <= worth_to_beat { break }
    if tried == sizing { continue }
    tried = sizing
    if @offer(plan, keep_clear, wish, sizing) is some(offer) and offer.inset.worth > worth_to_beat {
      worth_to_beat = offer.inset.worth
      best = offer
    }
  }

  best
}

fn Scene.offer(self, plan: Plan, keep_clear: [Rect], wish: Wish, sizing: Sizing) -> Offer? {
  claim if result is some(offer) {
    every other in plan.insets { offer.inset.box.is_apart_from(other.box) }
  }

  claim if result is some(offer) { @grants(offer.inset, wish) }

  request = @request()
  var obstacles = plan.insets.map(inset => inset.box) + keep_clear
  if wish.reason is :crowded {
    // The locator will be the same wherever the box goes, apart from rounding.
    trial_box = Rect.sized(0.0, 0.0, sizing.width, sizing.height)
    obstacles.push(locator_of(trial_box, try fill(request, trial_box, wish, sizing), plan.main))
  }

  need = need_of(request, wish, sizing, plan.main)
  spot = try find_spot(request, @footprint.site.ground, plan.main, obstacles, need)
  if spot.covered > 0.0 and not @footprint.pass.may_cover() { return none }
  transform = try fill(request, spot.box, wish, sizing)
  proof if request.has_bounds(wish.members[..], wish.bounds) {
    drawn_with_bounds(request, wish.members[..], wish.bounds, spot.box, transform)
  }

  if wish.reason is :crowded {
    locator = locator_of(spot.box, transform, plan.main)
    is_clear = plan.insets.all(other => other.box.is_apart_from(locator))
      and not plan.panels.any(panel => panel.overlaps(locator))
    if not is_clear or not spot.box.is_apart_from(locator) { return none }
  }

  worth = worth_in(request, wish, sizing, spot, need)
  Offer { inset: PlannedInset { box: spot.box, transform, wish, worth }, covered: spot.covered }
}

pub fn need_of(request: Request, wish: Wish, sizing: Sizing, main: Transform) -> Need {
  target = if wish.past is :inset_at(alignment) {
    point = alignment.center_in(request.room(), sizing.width, sizing.height)
    Target { point, aim: :former_place }
  } else {
    Target { point: toward(main.apply(wish.bounds.center()), request.main_box), aim: :own_side }
  }

  Need { width: sizing.width, height: sizing.height, target }
}

// What it's worth to grant a wish in a spot.
pub fn worth_in(request: Request, wish: Wish, sizing: Sizing, spot: Spot, need: Need) -> F64 {
  // The first third is free, since even the nearest corner may be that far from the target.
  astray = if wish.is_required {
    max(0.0, distance(spot.box, need.target.point, request.room()) - 0.33)
  } else {
    0.0
  }

  wish.worth(sizing.scale) - covering_cost * spot.covered - wrong_side_cost * astray
}

// Centers a wish's features in a box. Its sides were rounded, so the scale is fitted to them again.
// Far along a very long frame, rounding can leave too little of the box, and then this returns
// none.
pub fn fill(request: Request, box: Rect, wish: Wish, sizing: Sizing) -> Transform? {
  claim if result is some(transform) {
    transform.scale > 0.0 and box.contains(transform.apply_to_rect(wish.bounds))
  }

  inside = box.grown(-request.padding())
  if inside.width() <= 0.0 or inside.height() <= 0.0 { return none }
  if wish.bounds.longer_side() == 0.0 { return place(wish.bounds, inside, sizing.scale) }

  transform = place(wish.bounds, inside, min(sizing.scale, fitting_scale(wish.bounds, inside)))
  if transform.scale >= wish.least_scale { transform } else { none }
}
