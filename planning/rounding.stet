// Chooses the round scale for a finished plan. That's usually the next one down.

import ../geometry/plane { Rect }
import ../geometry/round_scales { round_fitting_scale }
import ../model/request { Request }
import ./framings { Framing, put_back_scale, settle }
import ./plan { Plan }
import ./refurnishing { refurnished }
import ./sites { Site }
import ./trials { Trial, covering_cost }

// This takes a round scale less than one step down.
const just_under = 0.99

// The search for a scale stops a little short of an exact fit. So a plan that has this share of a
// round scale may fit at that.
const nearly = 0.999

// The framing is the one that the plan was made from, and `plain` is the whole drawing's scale.
pub fn rounded(request: Request, plain: F64, plan: Plan, framing: Framing) -> Plan {
  claim if plan.is_sound(request) { result.is_sound(request) }

  rounding = Rounding { request, plain, former: plan }
  rounding.up(framing) else rounding.down(framing)
}

data Rounding { request: read Request, plain: F64, former: read Plan }

// The plan at a round scale that it's just short of, if it fits there and loses nothing.
fn Rounding.up(self, framing: Framing) -> Plan? {
  claim if result is some(found) { found.is_sound(@request) }

  scale = round_scale(@request, framing.bounds, @former.main.scale / nearly)
  if scale <= @former.main.scale { return none }
  found = (try refurnished(Site(@request, @plain, framing), @former, scale)).plan
  omitted = Set.of(@former.to_layout(@request).omitted)
  loses_nothing = found.insets.size == @former.insets.size
    and found.to_layout(@request).omitted.all(at => omitted.has(at))
  if loses_nothing { found } else { none }
}

// The plan at the first step down where it fits, or at a lower one where that pays.
fn Rounding.down(self, framing: Framing) -> Plan {
  claim if @former.is_sound(@request) { result.is_sound(@request) }

  highest = Step(@request, framing, most: @former.main.scale)
  if highest.scale == @former.main.scale { return @former }

  var best = @first_fit(highest)
  while best.trial.hides_any(@request) and @lower_fit(best) is some(lower) { best = lower }
  best.trial.plan
}

// A trial, and the step that it's at.
data Fit { step: Step, trial: Trial }

// A step may have no trial, if a hole has become too small for its panel or a required group's
// inset. But the whole drawing always fits in the end.
fn Rounding.first_fit(self, take step: Step) -> Fit {
  claim result.trial.plan.is_sound(@request)

  loop {
    if @trial_at(step) is some(trial) { return Fit { step, trial } }
    step = step.next(@request)
  }
}

// The next fit down that pays for its lost scale by showing more.
fn Rounding.lower_fit(self, fit: Fit) -> Fit? {
  claim if result is some(lower) { lower.trial.plan.is_sound(@request) }

  most_to_gain = covering_cost * fit.trial.covered
  var step = fit.step.next(@request)
  while (fit.trial.plan.main.scale / step.scale).ln() < most_to_gain {
    if @trial_at(step) is some(trial) and trial.pays_to_show_more(fit.trial, @request) {
      return Fit { step, trial }
    }

    step = step.next(@request)
  }

  none
}

fn Rounding.trial_at(self, step: Step) -> Trial? {
  claim if result is some(trial) { trial.plan.is_sound(@request) }

  refurnished(Site(@request, @plain, step.framing), @former, step.scale) else @whole_at(step.scale)
}

// The whole drawing, if it fits the room that the panels are sure to leave at this scale.
fn Rounding.whole_at(self, scale: F64) -> Trial? {
  claim if result is some(trial) { trial.plan.is_sound(@request) }

  plan = Plan.whole(@request, :round(scale))
  if plan.main.scale < scale * just_under { return none }
  Trial { plan, worth: (scale / @plain).ln(), covered: 0.0 }
}

// A round scale, and a framing whose groups all earn the margin at it.
data Step { framing: Framing, scale: F64 }

// The highest step, up to a scale of `most`. The margin outranks keeping the same groups. Those
// that cost least go back first, since the rest may then earn it.
fn Step.new(request: Request, take wanted: Framing, most: F64) -> Step {
  kept = wanted.bounds
  wanted.departed.sort_by(group => -put_back_scale(request, kept, group.bounds))
  framing = settle(request, kept, wanted.departed, bounds => round_scale(request, bounds, most))
  Step { scale: round_scale(request, framing.bounds, most), framing }
}

fn Step.next(take self, request: Request) -> Step {
  Step(request, @framing, most: @scale * just_under)
}

fn round_scale(request: Request, bounds: Rect, most: F64) -> F64 {
  round_fitting_scale(bounds, request.room(), request.main_box, most)
}
