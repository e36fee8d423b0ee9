// Makes one trial plan: places the main view, and tucks insets into the room that it leaves.

import ../geometry/plane { Alignment, Rect, Transform, fitting_scale, place }
import ../model/request { Request, drawn_with_bounds }
import ./framings { Framing, earns_margin }
import ./ground { Ground }
import ./plan { Plan, PlannedInset, locator_of, margin_from_bounds }
import ./spots { Need, Spot, Target, distance, find_spot, toward }
import ./wishes { Scales, Sizing, Wish, are_for }

// What it costs to cover all of the importance, and to push the main view a whole frame off center.
pub const covering_cost = 3.0
pub const off_center_cost = 0.02

// What it costs to put a required group a whole frame away from the side where it really is.
const wrong_side_cost = 0.15

// Showing the whole drawing with no insets is worth 0. `covered` is the share of importance that's
// under its insets and panels.
pub data Trial { plan: Plan, worth: F64, covered: F64 = 0.0, grants: List<Grant> = [] }

// For each of a trial's insets, its wish, and what it adds to the trial's worth.
pub data Grant { wish: Wish, worth: F64 }

pub spec fn are_sound(trials: [Trial], request: Request) -> Bool {
  every trial in trials { trial.plan.is_sound(request) }
}

pub data Scene {
  request: read Request,
  framing: read Framing,
  // The main view's features, and the ground that they take up.
  subjects: Frozen<List<Int>>,
  ground: read Ground,
  wishes: List<Wish>,
  // The sizes to try for an inset's longest side, from the largest down.
  limits: [F64],
  // Whether the main view's scale is a round one, which has to be kept to the last digit.
  is_exact: Bool = false,
  // Whether an inset may cover an optional feature where that pays.
  may_cover: Bool = true,
}

// Grants what wishes it can, around the panels. Returns none if a group wouldn't earn its margin at
// this scale, or if a required one finds no room.
pub fn Scene.furnish(self, scales: Scales, alignment: Alignment, panels: [Rect]) -> Trial? {
  proved require @framing.is_measured(@request, @subjects[..])
    and are_for(@wishes, @framing.departed)
  claim if result is some(trial) { trial.plan.is_sound(@request) }

  // A group that is left out earns the margin too.
  claim if result is some(trial) {
    every group in @framing.departed { trial.plan.gains_margin_by(@request, group.members[..]) }
  }

  room = @request.room()
  kept = @framing.bounds
  main = @request.place_main(kept, scales.main, alignment, @is_exact)
  proof drawn_with_bounds(@request, @subjects[..], kept, @request.main_box, main)
  for group in @framing.departed {
    if not earns_margin(@request, kept, main.scale, group.bounds) { return none }
  }

  // A group that has moved may still reach into the frame, and mustn't be covered there either.
  var keep_clear = @wishes.filter_map(wish => {
    is_kept_clear = wish.is_required or not @may_cover and wish.reason is :outlying(_)
    if is_kept_clear { main.apply_to_rect(wish.bounds) } else { none }
  })

  keep_clear.append(@request.in_view(panels))

  var plan = Plan(main, @subjects, panels), grants = List<Grant>(), covered = 0.0
  var worth = (scales.main / scales.plain).ln()
  worth -= off_center_cost * distance(main.apply_to_rect(kept), room.center(), room)
  prove every group in @framing.departed { plan.gains_margin_by(@request, group.members[..]) } by {
    margin_from_bounds(plan, @request, kept, group.members[..], group.bounds)
  }

  for done, wish in @wishes {
    invariant plan.earns_margins(@request)
    invariant every inset in plan.insets {
      inset.reason is :crowded or @request.draws(inset.subjects[..], inset.box, inset.transform)
    }

    invariant every earlier in @wishes[..done] {
      if earlier.is_required {
        any inset in plan.insets { @grants(inset, earlier) }
      }
    }

    if plan.insets.size < @request.max_insets
        and not wish.stays_out
        and @best_offer(plan, keep_clear, wish) is some(offer) {
      if wish.reason is :crowded {
        keep_clear.push(locator_of(offer.inset.box, offer.inset.transform, main))
      }

      worth += offer.worth
      covered += offer.covered
      grants.push(Grant { wish, worth: offer.worth })
      plan.add(offer.inset)
    } else if wish.is_required {
      return none
    } else {
      worth += wish.denied_worth
    }
  }

  Trial { plan, worth, covered, grants }
}

// The inset is the wish's own, and holds all that's within the wish's bounds.
spec fn Scene.grants(self, inset: PlannedInset, wish: Wish) -> Bool {
  identical(inset.subjects, wish.members)
    and identical(inset.reason, wish.reason)
    and @request.main_box.encloses(inset.box)
    and if @request.has_bounds(wish.members[..], wish.bounds) {
      @request.draws(wish.members[..], inset.box, inset.transform)
    } else {
      true
    }
}

data Offer { inset: PlannedInset, worth: F64, covered: F64 }

// The inset for a wish that's worth most, if there's room for one that's worth having.
fn Scene.best_offer(self, plan: Plan, keep_clear: [Rect], wish: Wish) -> Offer? {
  claim if result is some(offer) {
    every other in plan.insets { offer.inset.box.is_apart_from(other.box) }
  }

  claim if result is some(offer) { @grants(offer.inset, wish) }

  var best: Offer? = none, tried: Sizing? = none
  var worth_to_beat = if wish.is_required { -F64.infinity() } else { wish.denied_worth }
  for limit in @limits {
    sizing = wish.sizing(@request, limit) else break
    if wish.worth(sizing.scale) <= worth_to_beat { break }
    if tried == sizing { continue }
    tried = sizing
    if @offer(plan, keep_clear, wish, sizing) is some(offer) and offer.worth > worth_to_beat {
      worth_to_beat = offer.worth
      best = offer
    }
  }

  best
}

fn Scene.offer(self, plan: Plan, keep_clear: [Rect], wish: Wish, sizing: Sizing) -> Offer? {
  claim if result is some(offer) {
    every other in plan.insets { offer.inset.box.is_apart_from(other.box) }
  }

  claim if result is some(offer) { @grants(offer.inset, wish) }

  var obstacles = plan.insets.map(inset => inset.box) + keep_clear
  if wish.reason is :crowded {
    // The locator will be the same wherever the box goes, apart from rounding.
    trial_box = Rect.sized(0.0, 0.0, sizing.width, sizing.height)
    obstacles.push(locator_of(trial_box, try fill(@request, trial_box, wish, sizing), plan.main))
  }

  need = need_of(@request, wish, sizing, plan.main)
  spot = try find_spot(@request, @ground, plan.main, obstacles, need)
  if spot.covered > 0.0 and not @may_cover { return none }
  transform = try fill(@request, spot.box, wish, sizing)
  proof if @request.has_bounds(wish.members[..], wish.bounds) {
    drawn_with_bounds(@request, wish.members[..], wish.bounds, spot.box, transform)
  }

  if wish.reason is :crowded {
    locator = locator_of(spot.box, transform, plan.main)
    is_clear = plan.insets.all(other => other.box.is_apart_from(locator))
      and not plan.panels.any(panel => panel.overlaps(locator))
    if not is_clear or not spot.box.is_apart_from(locator) { return none }
  }

  Offer {
    inset: PlannedInset { box: spot.box, transform, subjects: wish.members, reason: wish.reason },
    worth: worth_in(@request, wish, sizing, spot, need),
    covered: spot.covered,
  }
}

pub fn need_of(request: Request, wish: Wish, sizing: Sizing, main: Transform) -> Need {
  target = if wish.place is some(alignment) {
    Target {
      point: alignment.center_in(request.room(), sizing.width, sizing.height),
      aim: :former_place,
    }
  } else {
    Target { point: toward(main.apply(wish.bounds.center()), request.main_box), aim: :own_side }
  }

  Need { width: sizing.width, height: sizing.height, target }
}

// What it's worth to grant a wish in a spot.
pub fn worth_in(request: Request, wish: Wish, sizing: Sizing, spot: Spot, need: Need) -> F64 {
  // The first third is free, since even the nearest corner may be that far from the target.
  astray = if wish.is_required {
    max(0.0, distance(spot.box, need.target.point, request.room()) - 0.33)
  } else {
    0.0
  }

  wish.worth(sizing.scale) - covering_cost * spot.covered - wrong_side_cost * astray
}

// Centers a wish's features in a box. Its sides were rounded, so the scale is fitted to them again.
// Far along a very long frame, rounding can leave too little of the box, and then this returns
// none.
pub fn fill(request: Request, box: Rect, wish: Wish, sizing: Sizing) -> Transform? {
  claim if result is some(transform) {
    transform.scale > 0.0 and box.contains(transform.apply_to_rect(wish.bounds))
  }

  inside = box.grown(-request.padding())
  if inside.width() <= 0.0 or inside.height() <= 0.0 { return none }
  if wish.bounds.longer_side() == 0.0 { return place(wish.bounds, inside, sizing.scale) }

  transform = place(wish.bounds, inside, min(sizing.scale, fitting_scale(wish.bounds, inside)))
  if transform.scale >= wish.least_scale { transform } else { none }
}
