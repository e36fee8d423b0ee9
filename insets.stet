// Decides which outlying or crowded parts of a drawing deserve their own boxes, and tucks those
// insets into the main view's empty space. `arrange` does the whole job.

pub module

import ./geometry/plane
import ./geometry/shapes
import ./model/layout
import ./model/request
import ./model/rules
import ./planning/planner

pub type Point = plane.Point
pub type Rect = plane.Rect
pub type Transform = plane.Transform
pub type Shape = shapes.Shape
pub type ShapeKind = shapes.ShapeKind

pub type Feature = request.Feature
pub type Role = request.Role
pub type Frame = request.Frame
pub type Options = request.Options
pub type Problem = request.Problem

pub type Layout = layout.Layout
pub type View = layout.View
pub type Inset = layout.Inset
pub type Reason = layout.Reason

// Lays a drawing out as a main view and at most `max_insets` insets. It only fails for a bad
// argument. Where no inset helps or fits, the main view shows everything.
pub fn arrange(
  features: [Feature],
  frame: Frame,
  max_insets: Int,
  options: Options = Options {},
) -> Layout fails Problem {
  // It never refuses a request that is within the limits, and never accepts another.
  claim succeeds == request.is_valid_request(features, frame, max_insets, options)

  claim if succeeds {
    result.insets.size <= max_insets and result.main.box == frame.rect()
  }

  claim if succeeds {
    every inset in result.insets { frame.rect().contains(inset.view.box) }
  }

  claim if succeeds {
    every i in 0..result.insets.size {
      every j in 0..i {
        result.insets[i].view.box.is_apart_from(result.insets[j].view.box)
      }
    }
  }

  // A required feature is whole in the main view or in an outlying inset, and no inset is over it.
  claim if succeeds {
    every feature in features {
      if feature.role is :required {
        shows_whole(result.main, feature) or any inset in result.insets {
          inset.reason is :outlying(_) and shows_whole(inset.view, feature)
        }
      }
    }
  }

  claim if succeeds {
    every feature in features {
      every inset in result.insets {
        if feature.role is :required {
          not feature.shape.touches(inset.view.box, result.main.transform)
        }
      }
    }
  }

  // Each outlying inset earns the margin, as measured on features that the two views really show.
  spec room = frame.rect().grown(-options.padding * min(frame.width, frame.height))

  claim if succeeds {
    every inset in result.insets {
      if inset.reason is :outlying(_) {
        shows_subjects(result.main, features)
          and shows_subjects(inset.view, features)
          and rules.extent_of(features, result.main.subjects) is some(kept)
          and rules.extent_of(features, inset.view.subjects) is some(moved)
          and result.main.scale()
            >= (1.0 + options.margin) * plane.fitting_scale(kept.union(moved), room)
      }
    }
  }

  // Nothing leaves the main view for less, whatever the layout says about its insets.
  claim if succeeds {
    every feature in features {
      if feature.role is not :backdrop and not shows_whole(result.main, feature) {
        rules.whole_extent(features) is some(whole)
          and result.main.scale() >= (1.0 + options.margin) * plane.fitting_scale(whole, room)
      }
    }
  }

  // A locator is its inset's window as the main view draws it, and no inset hides a patch's.
  claim if succeeds {
    every inset in result.insets {
      inset.locator == result.main.transform.apply_to_rect(inset.view.window())
    }
  }

  claim if succeeds {
    every inset in result.insets {
      every other in result.insets {
        if inset.reason is :crowded { other.view.box.is_apart_from(inset.locator) }
      }
    }
  }

  claim if succeeds {
    rules.broken_rule(result, features, frame, max_insets, options) is none
  }

  checked = request.Request.new(features, frame, max_insets, options)
  arranged = planner.best_plan(checked).to_layout(checked)
  if rules.broken_rule(arranged, features, frame, max_insets, options) is some(rule) {
    panic("the planned layout breaks the rule {rule}")
  }

  arranged
}

spec fn shows_whole(view: View, feature: Feature) -> Bool {
  view.scale() > 0.0 and every path in feature.shape.paths {
    every point in path { view.box.has(view.transform.apply(point)) }
  }
}

spec fn shows_subjects(view: View, features: [Feature]) -> Bool {
  every at in view.subjects {
    0 <= at < features.size
      and features[at].role is not :backdrop
      and shows_whole(view, features[at])
  }
}
