// A trial is a plan with what it's worth, so that it can be compared with others.

import ../geometry/plane { Rect }
import ../model/request { Request }
import ./plan { Plan }

// What it costs to cover all of the importance, and to push the main view a whole frame off center.
pub const covering_cost = 3.0
pub const off_center_cost = 0.02

// Showing the whole drawing with no insets is worth 0. `covered` is the share of importance that
// its insets and panels covered as they were placed. It isn't lowered if an inset later grows into
// empty room.
pub data Trial { plan: Plan, worth: F64, covered: F64 }

pub spec fn are_sound(trials: [Trial], request: Request) -> Bool {
  every trial in trials { trial.plan.is_sound(request) }
}

// `covered` is the share of importance that's under the panels.
pub fn Trial.with_panels(take self, panels: [Rect], covered: F64) -> Trial {
  @plan.panels = panels
  @worth -= covering_cost * covered
  @covered += covered
  self
}
