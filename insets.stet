// Decides which outlying or crowded parts of a drawing deserve their own boxes, and tucks those
// insets into the main view's empty space. `arrange` does the whole job.

pub module

import ./geometry/plane
import ./geometry/shapes
import ./model/layout
import ./model/panels as panel
import ./model/promises
import ./model/request
import ./model/rules
import ./planning/planner
import ./planning/vetting

pub type Point = plane.Point
pub type Rect = plane.Rect
pub type Transform = plane.Transform
pub type Shape = shapes.Shape
pub type ShapeKind = shapes.ShapeKind

pub type Feature = request.Feature
pub type Role = request.Role
pub type Frame = request.Frame
pub type Options = request.Options
pub type Panel = panel.Panel
pub type Problem = request.Problem

pub type Layout = layout.Layout
pub type View = layout.View
pub type Inset = layout.Inset
pub type Reason = layout.Reason

// Lays a drawing out as a main view and at most `max_insets` insets, and leaves room for up to 16
// panels. It only fails for a bad argument, or for panels that leave no room. Where no inset helps
// or fits, the main view shows all that's required.
pub fn arrange(
  features: [Feature],
  frame: Frame,
  max_insets: Int,
  options: Options = Options {},
  panels: [Panel] = [],
) -> Layout fails Problem {
  // It never refuses a request that is within the limits, and never accepts another.
  claim succeeds == request.is_valid_request(features, frame, max_insets, options, panels)

  // These are the rules that README.md calls proved. They hold whatever the planner proposes.
  claim if succeeds { promises.shows_required(result, features) }
  claim if succeeds { promises.keeps_insets_apart(result) }
  claim if succeeds { promises.covers_no_required(result, features) }
  claim if succeeds {
    promises.insets_earn_margin(result, features, frame, options)
  }

  claim if succeeds {
    promises.leaving_earns_margin(result, features, frame, options)
  }

  claim if succeeds {
    result.insets.size <= max_insets and promises.stays_in_frame(result, frame, options, panels)
  }

  claim if succeeds { promises.locates_insets(result) }
  claim if succeeds { promises.places_panels(result, frame, panels) }
  claim if succeeds { promises.panels_hide_nothing(result, features) }
  claim if succeeds { promises.rounds_scale(result, options) }
  claim if succeeds {
    rules.broken_rule(result, features, frame, max_insets, options, panels) is none
  }

  // The caller gets the vetted layout unchanged, and only the whole drawing is the fallback.
  claim if succeeds {
    last vetting.vetted returned layout and identical(result, layout)
  }

  claim if succeeds and result.is_fallback {
    rules.is_whole(result, features, frame, options, panels)
  }

  checked = request.Request.new(features, frame, max_insets, options, panels)
  vetting.vetted(planner.best_plan(checked).to_layout(checked), checked)
}
