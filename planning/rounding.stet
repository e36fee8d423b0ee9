// Takes a finished plan down to a round scale. A smaller main view may bring a coast, a group or a
// locator under an inset or a panel. So the plan is furnished again, with the choices that it made.

import ../geometry/plane { Alignment, Rect, Transform, alignment_of, centered }
import ../geometry/round_scales { round_fitting_scale }
import ../model/request { Request }
import ./clearing { Stance, slide_to, stances_of }
import ./floating { place_floating }
import ./footprints { Footprint }
import ./framings { Framing, put_back_scale, settle }
import ./furnishing { Scene }
import ./growing { grown, leeway }
import ./passes { Direction, InsetSizes }
import ./plan { Plan, PlannedInset }
import ./sites { Site }
import ./trials { Trial, are_sound, covering_cost }
import ./wishes { Past, Scales, Wish, are_for }

// This takes a round scale less than one step down.
const just_under = 0.99

// The search for a scale stops a little short of an exact fit. So a plan that has this share of a
// round scale may fit at that.
const nearly = 0.999

// The framing is the one that the plan was made from.
pub fn rounded(request: Request, plain: F64, plan: Plan, proposed: Framing) -> Plan {
  claim if plan.is_sound(request) { result.is_sound(request) }

  if rounded_up(request, plain, plan, proposed) is some(found) { return found }

  var framing = proposed, most = plan.main.scale, best: Trial? = none
  loop {
    // The margin outranks keeping the same groups. Those that cost least go back first, since the
    // rest may then earn it.
    groups =
      framing.departed.sorted_by(group => -put_back_scale(request, framing.bounds, group.bounds))
    framing = settle(request, framing.bounds, groups, bounds => round_scale(request, bounds, most))
    scale = round_scale(request, framing.bounds, most)
    if scale == plan.main.scale { return plan }

    // Once there's a plan, a smaller one has to pay for itself by uncovering something.
    if best is some(kept) and (kept.plan.main.scale / scale).ln() >= covering_cost * kept.covered {
      return kept.plan
    }

    // There may be none, if a hole has become too small for its panel or a required group's inset.
    if (refurnished(Site(request, plain, framing), plan, scale)
          else whole_at(request, plain, scale))
        is some(trial) {
      is_better = if best is some(kept) { uncovers(request, trial, kept) } else { true }
      if is_better and not hides_any(request, trial) { return trial.plan }
      if is_better { best = trial }
    }

    most = scale * just_under
  }
}

// The plan at a round scale that it's just short of, if it fits there and loses nothing.
fn rounded_up(request: Request, plain: F64, plan: Plan, framing: Framing) -> Plan? {
  claim if result is some(found) { found.is_sound(request) }

  scale = round_scale(request, framing.bounds, plan.main.scale / nearly)
  if scale <= plan.main.scale { return none }
  found = (try refurnished(Site(request, plain, framing), plan, scale)).plan
  omitted = Set.of(plan.to_layout(request).omitted)
  loses_nothing = found.insets.size == plan.insets.size
    and found.to_layout(request).omitted.all(at => omitted.has(at))
  if loses_nothing { found } else { none }
}

// A feature that's only within the padding of an inset or a panel is charged for, but still shown.
fn hides_any(request: Request, trial: Trial) -> Bool {
  if trial.covered == 0.0 { return false }
  plan = trial.plan
  covers = plan.insets.map(inset => inset.box) + request.in_view(plan.panels)
  plan.subjects.any(at => covers.any(cover => request.is_under(at, cover, plan.main)))
}

// Whether one trial shows something that the other covers, and that pays at the usual price.
fn uncovers(request: Request, trial: Trial, other: Trial) -> Bool {
  trial.covered < other.covered
    and trial.worth > other.worth
    and omitted_share(request, trial.plan) < omitted_share(request, other.plan)
}

fn omitted_share(request: Request, plan: Plan) -> F64 {
  request.share_of(plan.to_layout(request).omitted)
}

// The whole drawing, if it fits the room that the panels are sure to leave at this scale.
fn whole_at(request: Request, plain: F64, scale: F64) -> Trial? {
  claim if result is some(trial) { trial.plan.is_sound(request) }

  plan = Plan.whole(request, :round(scale))
  if plan.main.scale < scale * just_under { return none }
  Trial { plan, worth: (scale / plain).ln(), covered: 0.0 }
}

fn round_scale(request: Request, bounds: Rect, most: F64) -> F64 {
  round_fitting_scale(bounds, request.room(), request.main_box, most)
}

// The trial at this scale that's most like the former plan, or none if a panel or a required group
// finds no room.
fn refurnished(site: Site, former: Plan, scale: F64) -> Trial? {
  claim if result is some(trial) { trial.plan.is_sound(site.request) }

  request = site.request
  direction: Direction = if scale > former.main.scale { :up } else { :down }
  var scenes = List<Scene>()
  for sizes in InsetSizes.all {
    invariant are_ready(scenes, request)

    footprint = Footprint(site, scale, :again(direction, sizes))
    wishes = former_wishes(request, former, site.framing, footprint.scales(), sizes)
    for limits in site.ladders { scenes.push(Scene(footprint, wishes, limits)) }
  }

  footprint = scenes[0].footprint

  // Once a group has been put back, the old place is no guide.
  drawn = former.main.apply_to_rect(site.framing.bounds)
  alignment = if site.subjects == former.subjects {
    alignment_of(drawn, request.room())
  } else {
    centered
  }

  main = footprint.main(alignment)
  wanted = scenes[0].wishes.count(wish => wish.may_have_inset())
  var trials = with_former_panels(scenes, footprint, alignment, former.panels)
  if slide_to(footprint, alignment, request.fixed_in_view()) is some(slide)
      and place_floating(footprint, main) is some(floating) {
    try_stances(edit trials, scenes, footprint, [Stance { slide, floating }], wanted)
  }

  // The main view only slides where that saves an inset, makes room for a panel or uncovers
  // something.
  is_settled = likest(request, trials, main) is some(in_place)
    and in_place.plan.insets.size == wanted
    and not hides_any(request, in_place)
  if not is_settled {
    try_stances(edit trials, scenes, footprint, stances_of(footprint), wanted)
  }

  grown(site, try likest(request, trials, main))
}

// The trial that keeps the most insets, and after that, leaves the main view in its place. One
// that's less alike only wins by uncovering something.
fn likest(request: Request, trials: [Trial], main: Transform) -> Trial? {
  claim if are_sound(trials, request) and result is some(trial) { trial.plan.is_sound(request) }

  ranked =
    trials.sorted_by(trial => (-trial.plan.insets.size, trial.plan.main != main, -trial.worth))
  var best = try ranked.first()
  for trial in ranked {
    if uncovers(request, trial, best) { best = trial }
  }

  best
}

spec fn are_ready(scenes: [Scene], request: Request) -> Bool {
  every scene in scenes { identical(scene.request(), request) }
}

// These come first, so that the floating panels only move if that pays.
fn with_former_panels(
  scenes: [Scene],
  footprint: Footprint,
  alignment: Alignment,
  panels: [Rect],
) -> List<Trial> {
  proved require are_ready(scenes, footprint.site.request)
  claim are_sound(result, footprint.site.request)

  slide = slide_to(footprint, alignment, footprint.site.request.in_view(panels)) else return []
  scenes.filter_map(scene => {
    (try scene.furnish(alignment, panels)).with_panels(panels, slide.covered)
  })
}

// Once a trial has all the `wanted` insets, another is no use unless it's worth more.
fn try_stances(
  edit trials: List<Trial>,
  scenes: [Scene],
  footprint: Footprint,
  stances: [Stance],
  wanted: Int,
) {
  proved require are_ready(scenes, footprint.site.request)
    and are_sound(trials, footprint.site.request)
  claim are_sound(trials, footprint.site.request)

  for stance in stances {
    for scene in scenes {
      var bar = -F64.infinity()
      for trial in trials {
        if trial.plan.insets.size == wanted { bar = max(bar, trial.worth) }
      }

      trials.append(scene.trials(stance, bar))
    }
  }
}

// Wishes for just the insets that a plan has, in its order.
fn former_wishes(
  request: Request,
  former: Plan,
  framing: Framing,
  scales: Scales,
  sizes: InsetSizes,
) -> List<Wish> {
  claim are_for(result, framing.departed)

  groups = framing.departed.map(group => Wish.for_group(request, group, [], framing, scales))
  patches = former.insets.filter(inset => inset.wish.reason is :crowded)
  (groups + patches.map(inset => patch_wish(request, inset, scales)))
    .map(wish => as_before(request, wish, former, sizes))
    .sorted_by(wish => position_in(former, wish) else former.insets.size)
}

fn position_in(plan: Plan, wish: Wish) -> Int? {
  plan.insets.find_where(inset => inset.wish.members == wish.members)
}

fn patch_wish(request: Request, inset: PlannedInset, scales: Scales) -> Wish {
  Wish {
    ..inset.wish,
    least_scale: scales.main * request.options.min_zoom,
    wanted_scale: inset.transform.scale,
    main_scale: scales.main,
  }
}

// A group that was left out stays out. An inset would like the place and the scale that it had, but
// one that wasn't enlarged follows the main view down. If sizes are growing, one that was reduced
// may use any empty room, so long as that takes nothing from another.
fn as_before(request: Request, wish: Wish, former: Plan, sizes: InsetSizes) -> Wish {
  at = position_in(former, wish) else return Wish { ..wish, past: :no_inset }
  inset = former.insets[at]
  was_enlarged = inset.transform.scale > former.main.scale * (1.0 + leeway)
  scale = if was_enlarged {
    inset.transform.scale
  } else {
    min(inset.transform.scale, wish.main_scale)
  }

  past = Past.inset_at(alignment_of(inset.box, request.room()))
  held = Wish { ..wish, wanted_scale: scale, past }
  if sizes is :held { return held }

  least_scale = max(wish.least_scale, scale * (1.0 - leeway))
  Wish { ..held, least_scale, wanted_scale: max(scale, wish.main_scale) }
}
