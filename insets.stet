// Decides which outlying or crowded parts of a drawing deserve their own boxes, and tucks those
// insets into the main view's empty space. `arrange` does the whole job.

pub module

import ./geometry/plane
import ./geometry/shapes
import ./model/layout
import ./model/request
import ./model/rules
import ./planning/planner

pub type Point = plane.Point
pub type Rect = plane.Rect
pub type Transform = plane.Transform
pub type Shape = shapes.Shape
pub type ShapeKind = shapes.ShapeKind

pub type Feature = request.Feature
pub type Role = request.Role
pub type Frame = request.Frame
pub type Options = request.Options
pub type Problem = request.Problem

pub type Layout = layout.Layout
pub type View = layout.View
pub type Inset = layout.Inset
pub type Reason = layout.Reason

// Lays a drawing out as a main view and at most `max_insets` insets. It only fails for a bad
// argument. Where no inset helps or fits, the main view shows everything.
pub fn arrange(
  features: [Feature],
  frame: Frame,
  max_insets: Int,
  options: Options = Options {},
) -> Layout fails Problem {
  // Each of these follows from the check at the end, whatever the planner does.
  claim if succeeds { result.insets.size <= max_insets }
  claim if succeeds {
    every inset in result.insets { frame.rect().contains(inset.view.box) }
  }

  claim if succeeds {
    every i in 0..result.insets.size {
      every j in 0..i {
        result.insets[i].view.box.is_apart_from(result.insets[j].view.box)
      }
    }
  }

  claim if succeeds {
    every feature in features {
      if feature.role is :required {
        rules.fits_a_view(result, feature.shape) and not rules.is_covered(result, feature.shape)
      }
    }
  }

  // This covers the margin and the locators too.
  claim if succeeds {
    rules.broken_rule(result, features, frame, max_insets, options) is none
  }

  checked = request.Request.new(features, frame, max_insets, options)
  arranged = planner.best_plan(checked).to_layout(checked)
  if rules.broken_rule(arranged, features, frame, max_insets, options) is some(rule) {
    panic("the planned layout breaks the rule {rule}")
  }

  arranged
}
