// Chooses the plan that's worth most. For each framing it tries the main view at several scales and
// alignments, tucks the insets into the room that's left, and adds up what that's worth.

import ../geometry/plane { Rect }
import ../model/request { Request }
import ./clearing { clearing_scale, stances_of }
import ./crowds { Patch, crowded_patches }
import ./footprints { Footprint }
import ./framings { Framing, earns_margin, framings_of }
import ./furnishing { Scene }
import ./groups { Group }
import ./growing { best_once_grown }
import ./outliers { Outliers }
import ./plan { Plan, plain_scale }
import ./rounding { rounded }
import ./sites { Site }
import ./trials { Trial, are_sound, covering_cost, off_center_cost }
import ./wishes { Scales, Wish, are_for, largest_side }

// The main view may give up some of its scale to make room, or to let a large group have an inset.
const shrinks = [1.0, 0.95, 0.9, 0.84, 0.77, 0.7, 0.6, 0.5, 0.4]

// How many of the most promising framings are tried for each number of required insets.
const framings_per_count = 3

// How many more are tried in all, with strays set apart.
const regrouped_framings = 4

pub fn best_plan(request: Request) -> Plan {
  claim result.is_sound(request)

  plain = plain_scale(request)
  planner = Planner { request, plain, patches: crowded_patches(request, plain) }
  var best = planner.whole_drawing()

  // The whole drawing is tried too, since moving nothing leaves all the insets for crowds.
  framings = planner.shortlist() + [best.framing]
  for framing in framings { planner.try_framing(edit best, framing) }

  if request.options.round_scale {
    rounded(request, plain, best.plan, best.framing)
  } else {
    best.plan
  }
}

// The best plan so far, and the framing that it was made from. A trial has to be worth more than
// `bar` to replace it. That's what the best trial was worth before its insets grew. Growing may
// take an inset far from its own side, but that mustn't cost the main view its scale.
data Choice { plan: Plan, framing: Framing, bar: F64 }

data Planner { request: read Request, plain: F64, patches: List<Patch> }

// The choice if no trial does better.
fn Planner.whole_drawing(self) -> Choice {
  claim result.plan.is_sound(@request)

  plan = Plan.whole(@request, :largest)

  // That plan takes no care where the main view and the panels go, so it shouldn't win a tie.
  bar = if @request.has_panels_in_view() {
    (plan.main.scale / @plain).ln() - off_center_cost
  } else {
    0.0
  }

  framing = Framing { bounds: @request.bounds_of(@request.subjects), scale: @plain, departed: [] }
  Choice { plan, framing, bar }
}

// The framings to try, from the most promising down. Some are kept for each number of insets, since
// there may be no room for those that need the most.
fn Planner.shortlist(self) -> List<Framing> {
  outliers = Outliers(@request)
  usual = @most_promising(outliers.core, outliers.groupings, framings_per_count)

  // Setting strays apart has to promise more than any usual framing that needs as many insets.
  regrouped = @most_promising(outliers.core, outliers.regroupings, 1)
    .filter(((promise, framing)) => {
      usual.all(each => each.0 < promise or each.1.required_count() != framing.required_count())
    })

  (usual + regrouped.first_items(regrouped_framings)).sorted_by(each => -each.0).map(each => each.1)
}

// The best few framings for each number of required insets, with what they promise.
fn Planner.most_promising(
  self,
  core: Rect,
  groupings: [List<Group>],
  per_count: Int,
) -> List<(F64, Framing)> {
  var ranked = List<(F64, Framing)>()
  for groups in groupings {
    for framing in take framings_of(@request, core, groups) {
      if @best_promise(framing) is some(promise) { ranked.push((promise, framing)) }
    }
  }

  ranked.sort_by(each => -each.0)
  var found = List<(F64, Framing)>(), kept_by_count = Map<Int, Int>()
  for (promise, framing) in take ranked {
    edit kept = kept_by_count.get_or_insert(framing.required_count(), 0)
    kept += 1
    if kept <= per_count { found.push((promise, framing)) }
  }

  found
}

// The wishes for insets with sides of up to `limit`, in the order to grant them. The required ones
// come first, from the largest down, since those are the hardest to fit. The others go by their
// gain.
fn Planner.wishes(self, framing: Framing, scale: F64, limit: F64) -> List<Wish> {
  claim are_for(result, framing.departed)

  scales = Scales { main: scale, plain: @plain }
  var wishes =
    framing.departed.map(group => Wish.for_group(@request, group, @patches, framing, scales))

  // Of patches that overlap, only the one that gains most is kept.
  crowds = @patches.filter_map(patch => Wish.for_patch(@request, patch, framing, scales))
  var distinct = List<Wish>()
  for crowd in crowds.sorted_by(wish => -wish.gain(@request, limit)) {
    invariant every wish in distinct { wish.reason is :crowded }

    is_new = distinct.all(other => other.bounds.is_apart_from(crowd.bounds))
    if is_new and crowd.gain(@request, limit) > 0.0 { distinct.push(crowd) }
  }

  wishes.append(distinct)
  wishes.sorted_by(wish => {
    rank = if wish.is_required { wish.bounds.longer_side() } else { wish.gain(@request, limit) }
    (not wish.is_required, -rank)
  })
}

// What a plan would be worth if there were room for everything, or none if there can't be one.
fn Planner.promise(self, wishes: [Wish], scale: F64, limit: F64) -> F64? {
  var promise = (scale / @plain).ln()
  for at, wish in wishes {
    if wish.is_required and wish.sizing(@request, limit) is none { return none }
    promise += wish.denied_worth
    if at < @request.max_insets { promise += wish.gain(@request, limit) }
  }

  promise
}

// The most that a framing promises at any scale that earns its margins. A group may be too large
// for an inset until the main view has shrunk. Once none is, shrinking only promises less.
fn Planner.best_promise(self, framing: Framing) -> F64? {
  limit = largest_side(@request)
  var best: F64? = none
  for shrink in shrinks {
    scale = framing.scale * shrink
    earns_margins =
      framing.departed.all(group => earns_margin(@request, framing.bounds, scale, group.bounds))
    if not earns_margins { break }
    promise = @promise(@wishes(framing, scale, limit), scale, limit) else continue
    best = max(best else promise, promise)
    if @could_inset_every_group(framing, scale) { break }
  }

  best
}

fn Planner.could_inset_every_group(self, framing: Framing, scale: F64) -> Bool {
  scales = Scales { main: scale, plain: @plain }
  framing.departed.all(group => {
    wish = Wish.for_group(@request, group, @patches, framing, scales)
    wish.sizing(@request, largest_side(@request)) is not none
  })
}

fn Planner.try_framing(self, edit best: Choice, proposed: Framing) {
  claim if (old best).plan.is_sound(@request) { best.plan.is_sound(@request) }

  // Mapping the ground is the slow part, so it's only done for a framing that might win.
  if @best_promise(proposed) is some(most) and most <= best.bar { return }
  site = Site(@request, @plain, proposed)

  for scale in scales_for(site) {
    footprint = Footprint(site, scale, :first)
    stances = stances_of(footprint)
    var rivals = List<Trial>(), bar = best.bar

    for limits in site.ladders {
      invariant are_sound(rivals, @request)

      scene = Scene(copy footprint, @wishes(site.framing, scale, limits[0]), limits)
      promise = @promise(scene.wishes, scale, limits[0]) else continue
      for stance in stances {
        if promise - covering_cost * stance.slide.covered <= bar { continue }
        found = scene.trials(stance, bar)
        for trial in found { bar = max(bar, trial.worth) }
        rivals.append(found)
      }
    }

    if bar > best.bar {
      best = Choice { plan: best_once_grown(site, rivals), framing: proposed, bar }
    }
  }
}

// The scales to try for a site's main view, from the largest down.
fn scales_for(site: Site) -> List<F64> {
  framing = site.framing
  var scales = List.filled_by(shrinks.size, at => framing.scale * shrinks[at])
  if not site.request.has_panels_in_view() { return scales }
  clearing = clearing_scale(site) else return scales

  // If the floor has given way, the groups still need room, or they'd shrink the view even more.
  if clearing < scales[scales.size - 1] and not framing.departed.is_empty() {
    for shrink in shrinks { scales.push(clearing * shrink) }
  } else {
    scales.push_unique(clearing)
  }

  scales.sorted_by(scale => -scale)
}
