// Takes a finished plan down to a round scale. A smaller main view may bring a coast, a group or a
// locator under an inset or a panel. So the plan is furnished again, with the choices that it made.

import ../geometry/plane { Alignment, Rect, alignment_of, centered, fitting_scale }
import ../geometry/round_scales { round_fitting_scale }
import ../model/panels { fixed_boxes }
import ../model/request { Request }
import ./clearing { Stance, slide_to, stances_of }
import ./floating { place_floating }
import ./footprints { Footprint }
import ./framings { Framing, settle }
import ./furnishing { Scene, Trial }
import ./ground { Ground }
import ./growing { Growth, leeway }
import ./plan { Plan, PlannedInset }
import ./planner { Planner, first_limits, with_panels }
import ./wishes { Scales, Wish, are_for }

// What it's worth to keep an inset, and to leave the main view where it was. The first outweighs
// the second, which outweighs all else.
const same_inset_worth = 1e5
const same_place_worth = 1e3

// This takes a round scale less than one step down.
const just_under = 0.99

// The framing is the one that the plan was made from.
pub fn rounded(planner: Planner, plan: Plan, proposed: Framing) -> Plan {
  claim if plan.is_sound(planner.request) { result.is_sound(planner.request) }

  request = planner.request
  var framing = proposed, most = plan.main.scale
  loop {
    // The margin outranks keeping the same groups. Those that cost least go back first, since the
    // rest may then earn it.
    groups = framing.departed.sorted_by(
      group => -fitting_scale(framing.bounds.union(group.bounds), request.room())
    )
    framing = settle(request, framing.bounds, groups, bounds => round_scale(request, bounds, most))
    scale = round_scale(request, framing.bounds, most)
    if scale == plan.main.scale { return plan }
    if refurnished(planner, plan, framing, scale) is some(found) { return found }

    // A hole may have become too small for its panel, or for a required group's inset.
    whole = Plan.round_whole(request, scale)
    if whole.main.scale >= scale * just_under { return whole }
    most = scale * just_under
  }
}

fn round_scale(request: Request, bounds: Rect, most: F64) -> F64 {
  round_fitting_scale(bounds, request.room(), request.main_box, most)
}

// The plan at this scale that's most like the former one, or none if a panel or a required group
// finds no room.
fn refurnished(planner: Planner, former: Plan, proposed: Framing, scale: F64) -> Plan? {
  claim if result is some(plan) { plan.is_sound(planner.request) }

  request = planner.request
  (framing, kept) = proposed.measured(request)
  subjects = Frozen.of(kept)
  ground = Ground(request, subjects[..], framing.bounds, framing.scale)
  footprint = Footprint { ..Footprint(request, framing, ground, scale), is_exact: true }
  scales = Scales { main: scale, plain: planner.plain }

  // Where insets may grow, none may cover anything, or one could push another over a feature.
  var scenes = List<Scene>()
  for may_grow in [false, true] {
    invariant are_ready(scenes, request)

    wishes = former_wishes(request, former, framing, scales, may_grow)
    for first_limit in first_limits {
      limits = planner.limits[first_limit..]
      scenes.push(Scene {
        request,
        framing,
        subjects,
        ground,
        wishes: copy wishes,
        limits,
        is_exact: true,
        may_cover: not may_grow,
      })
    }
  }

  // Once a group has been put back, the old place is no guide.
  drawn = former.main.apply_to_rect(framing.bounds)
  alignment = if subjects == former.subjects {
    alignment_of(drawn, request.room())
  } else {
    centered
  }

  var best = Trial { plan: Plan.whole(request), worth: -F64.infinity() }
  try_former_panels(edit best, scenes, footprint, alignment, scales, former.panels)
  if slide_to(footprint, alignment, in_view(request, fixed_boxes(request.panels))) is some(slide)
      and place_floating(footprint, footprint.main(alignment)) is some(floating) {
    try_stances(planner, edit best, scenes, footprint, [Stance { slide, floating }])
  }

  // The main view only slides where that saves an inset or makes room for a panel.
  wanted = scenes[0].wishes.count(wish => wish.place is not none)
  if not best.worth.is_finite() or best.plan.insets.size < wanted {
    best.worth += same_place_worth
    try_stances(planner, edit best, scenes, footprint, stances_of(footprint))
  }

  if not best.worth.is_finite() { return none }
  Growth { request, framing, ground, limit: planner.limits[0] }.grown(best).plan
}

spec fn are_ready(scenes: [Scene], request: Request) -> Bool {
  every scene in scenes {
    identical(scene.request, request)
      and scene.framing.is_measured(scene.request, scene.subjects[..])
      and are_for(scene.wishes, scene.framing.departed)
  }
}

// This is tried first, so that the floating panels only move if that pays.
fn try_former_panels(
  edit best: Trial,
  scenes: [Scene],
  footprint: Footprint,
  alignment: Alignment,
  scales: Scales,
  panels: [Rect],
) {
  proved require are_ready(scenes, footprint.request) and best.plan.is_sound(footprint.request)
  claim best.plan.is_sound(footprint.request)

  slide = slide_to(footprint, alignment, in_view(footprint.request, panels)) else return
  for scene in scenes {
    if scene.furnish(scales, alignment, panels) is some(trial) {
      keep_better(edit best, with_panels(trial, panels, slide.covered))
    }
  }
}

fn try_stances(
  planner: Planner,
  edit best: Trial,
  scenes: [Scene],
  footprint: Footprint,
  stances: [Stance],
) {
  proved require are_ready(scenes, planner.request) and best.plan.is_sound(planner.request)
  claim best.plan.is_sound(planner.request)

  for stance in stances {
    for scene in scenes {
      for trial in take planner.trials(scene, footprint, stance, best.worth) {
        keep_better(edit best, trial)
      }
    }
  }
}

fn keep_better(edit best: Trial, take trial: Trial) {
  if trial.worth > best.worth { best = trial }
}

fn in_view(request: Request, panels: [Rect]) -> List<Rect> {
  panels.filter(box => box.overlaps(request.main_box))
}

// Wishes for just the insets that a plan has, in its order.
fn former_wishes(
  request: Request,
  former: Plan,
  framing: Framing,
  scales: Scales,
  may_grow: Bool,
) -> List<Wish> {
  claim are_for(result, framing.departed)

  groups = framing.departed.map(group => Wish.for_group(request, group, [], framing, scales))
  patches = former.insets.filter(inset => inset.reason is :crowded)
  (groups + patches.map(inset => patch_wish(request, inset, scales)))
    .map(wish => as_before(request, wish, former, may_grow))
    .sorted_by(wish => position_in(former, wish) else former.insets.size)
}

fn position_in(plan: Plan, wish: Wish) -> Int? {
  plan.insets.find_where(inset => inset.subjects == wish.members)
}

fn patch_wish(request: Request, inset: PlannedInset, scales: Scales) -> Wish {
  Wish {
    members: inset.subjects,
    bounds: request.bounds_of(inset.subjects[..]),
    share: request.share_of(inset.subjects[..]),
    reason: :crowded,
    is_required: false,
    least_scale: scales.main * request.options.min_zoom,
    wanted_scale: inset.transform.scale,
    main_scale: scales.main,
    denied_worth: 0.0,
  }
}

// A group that was left out stays out. An inset would like the place and the scale that it had, but
// one that wasn't enlarged follows the main view down. With `may_grow`, one that was reduced may
// use any empty room, so long as that takes nothing from another.
fn as_before(request: Request, wish: Wish, former: Plan, may_grow: Bool) -> Wish {
  at = position_in(former, wish) else return Wish { ..wish, denied_worth: same_inset_worth }
  inset = former.insets[at]
  was_enlarged = inset.transform.scale > former.main.scale * (1.0 + leeway)
  scale = if was_enlarged {
    inset.transform.scale
  } else {
    min(inset.transform.scale, wish.main_scale)
  }

  place = alignment_of(inset.box, request.room())
  held = Wish { ..wish, wanted_scale: scale, denied_worth: -same_inset_worth, place }
  if not may_grow { return held }

  least_scale = max(wish.least_scale, scale * (1.0 - leeway))
  Wish { ..held, least_scale, wanted_scale: max(scale, wish.main_scale) }
}
