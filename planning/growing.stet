// Grows a finished trial's reduced insets into the empty room that's left. An inset may have been
// reduced to sit nearer its own side, or to leave room for others that didn't need it. But readers
// take a reduced island to be smaller than it is.

import ../geometry/plane { Rect, Transform }
import ../model/request { drawn_with_bounds }
import ./furnishing { fill, need_of, worth_in }
import ./plan { Plan }
import ./sites { Site }
import ./spots { find_empty_spot }
import ./trials { Trial, are_sound }
import ./wishes { Wish, largest_side }

// More than `place` ever takes off a scale.
pub const leeway = 1e-8

// The best of some trials at one scale, once it has grown. The main view may have slid just to suit
// a reduced inset, so another trial may then be better, if it has no more of those.
pub fn best_once_grown(site: Site, trials: [Trial]) -> Plan {
  require trials.size > 0
  claim if are_sound(trials, site.request) { result.is_sound(site.request) }

  ranked = trials.sorted_by(trial => -trial.worth)
  var best = grown(site, ranked[0])
  for trial in ranked[1..] {
    if trial.worth <= best.worth { break }
    rival = grown(site, trial)
    if rival.worth > best.worth and reduced_count(rival.plan) <= reduced_count(best.plan) {
      best = rival
    }
  }

  best.plan
}

fn reduced_count(plan: Plan) -> Int {
  plan.insets.count(inset => is_reduced(inset.transform.scale, plan.main))
}

fn is_reduced(scale: F64, main: Transform) -> Bool { scale < main.scale * (1.0 - leeway) }

// Gives each reduced inset the main view's scale, if its box is then allowed and finds room.
pub fn grown(site: Site, take trial: Trial) -> Trial {
  claim if (old trial).plan.is_sound(site.request) { result.plan.is_sound(site.request) }

  // One that moves may leave room for another.
  var has_grown = true
  while has_grown {
    has_grown = false
    for at in 0..trial.plan.insets.size {
      if grow(site, edit trial, at) { has_grown = true }
    }
  }

  trial
}

fn grow(site: Site, edit trial: Trial, at: Int) -> Bool {
  require 0 <= at < trial.plan.insets.size
  claim if (old trial).plan.is_sound(site.request) { trial.plan.is_sound(site.request) }

  request = site.request
  main = trial.plan.main
  inset = trial.plan.insets[at]
  if not is_reduced(inset.transform.scale, main) { return false }

  bounds = request.bounds_of(inset.wish.members[..])
  wish = Wish { ..inset.wish, bounds, wanted_scale: inset.wish.main_scale }
  sizing = wish.sizing(request, largest_side(request)) else return false
  if is_reduced(sizing.scale, main) { return false }

  need = need_of(request, wish, sizing, main)
  spot = find_empty_spot(request, site.ground, main, obstacles_to(site, at, trial.plan), need)
    else return false
  transform = fill(request, spot.box, wish, sizing) else return false
  if transform.scale <= inset.transform.scale { return false }
  proof drawn_with_bounds(request, inset.wish.members[..], bounds, spot.box, transform)

  worth = worth_in(request, wish, sizing, spot, need)
  trial.worth += worth - inset.worth
  trial.plan.move_inset(request, at, spot.box, transform, worth)
  true
}

// All that an inset has to keep off, apart from the ground.
fn obstacles_to(site: Site, at: Int, plan: Plan) -> List<Rect> {
  require 0 <= at < plan.insets.size
  claim every i in 0..plan.insets.size {
    i == at or any box in result { identical(box, plan.insets[i].box) }
  }

  (plan.insets[..at] + plan.insets[at + 1..]).map(inset => inset.box)
    + plan.patch_locators()
    + site.request.in_view(plan.panels)
    + departed_in_view(site, plan.main)
}

// For each group that has moved, the bounds of its features that still reach into the main view.
fn departed_in_view(site: Site, main: Transform) -> List<Rect> {
  request = site.request
  site.framing.departed.filter_map(group => {
    if main.apply_to_rect(group.bounds).is_apart_from(request.main_box) { return none }
    in_view = group.members.filter(at => request.is_under(at, request.main_box, main))
    if in_view.is_empty() { none } else { main.apply_to_rect(request.bounds_of(in_view)) }
  })
}
