// A trial is a plan with what it's worth, so that it can be compared with others.

import ../geometry/plane { Rect }
import ../model/request { Request }
import ./plan { Plan }

// What it costs to cover all of the importance, and to push the main view a whole frame off center.
pub const covering_cost = 3.0
pub const off_center_cost = 0.02

// Showing the whole drawing with no insets is worth 0. `covered` is the share of importance that
// its insets and panels covered as they were placed. It isn't lowered if an inset later grows into
// empty room.
pub data Trial { plan: Plan, worth: F64, covered: F64 }

pub spec fn are_sound(trials: [Trial], request: Request) -> Bool {
  every trial in trials { trial.plan.is_sound(request) }
}

// `covered` is the share of importance that's under the panels.
pub fn Trial.with_panels(take self, panels: [Rect], covered: F64) -> Trial {
  @plan.panels = panels
  @worth -= covering_cost * covered
  @covered += covered
  self
}

// A feature that's only within the padding of an inset or a panel is charged for, but still shown.
pub fn Trial.hides_any(self, request: Request) -> Bool {
  if @covered == 0.0 { return false }
  covers = @plan.insets.map(inset => inset.box) + request.in_view(@plan.panels)
  @plan.subjects.any(at => covers.any(cover => request.is_under(at, cover, @plan.main)))
}

// Whether it shows something that another trial hides, and that pays at the usual price. To clip a
// feature less isn't enough, since that's omitted either way.
pub fn Trial.pays_to_show_more(self, other: Trial, request: Request) -> Bool {
  pays = @covered < other.covered and @worth > other.worth
  pays and @omitted_share(request) < other.omitted_share(request)
}

fn Trial.omitted_share(self, request: Request) -> F64 {
  request.share_of(@plan.to_layout(request).omitted)
}
