// Checks a finished layout against the rules in promises.stet. The other rules of NOTES.md, on
// scatters and on growing insets, are only tested.
//
// The check works from the caller's own shapes, and uses none of the planner's bounds or grids.
// What the layout says about itself, such as a view's subjects or an inset's reason, is checked
// against what its views really show.

import ../geometry/plane { Rect, Transform, fitting_scale }
import ../geometry/round_scales { is_round }
import ../geometry/shapes { Shape }
import ./layout { Inset, Layout, View }
import ./panels { Panel, are_placed, main_box }
import ./promises
import ./request { Feature, Frame, Options }

pub type Rule =
  | shown_whole
  | insets_apart
  | features_clear
  | margin_earned
  | within_limits
  | locators
  | true_subjects
  | panels_placed
  | panels_clear
  | round_scale

pub fn broken_rule(
  layout: Layout,
  features: [Feature],
  frame: Frame,
  max_insets: Int,
  options: Options,
  panels: [Panel] = [],
) -> Rule? {
  claim never panics
  claim if result is none { promises.shows_required(layout, features) }
  claim if result is none { promises.keeps_insets_apart(layout) }
  claim if result is none { promises.covers_no_required(layout, features) }
  claim if result is none {
    promises.insets_earn_margin(layout, features, frame, options)
  }

  claim if result is none {
    promises.leaving_earns_margin(layout, features, frame, options)
  }

  claim if result is none {
    layout.insets.size <= max_insets and promises.stays_in_frame(layout, frame, options, panels)
  }

  claim if result is none { promises.locates_insets(layout) }
  claim if result is none { promises.places_panels(layout, frame, panels) }
  claim if result is none { promises.panels_hide_nothing(layout, features) }
  claim if result is none { promises.rounds_scale(layout, options) }

  // A main view that holds everything clear of the panels is never refused.
  claim if is_whole(layout, features, frame, options, panels) and max_insets >= 0 { result is none }

  padding = options.padding * frame.shorter_side()
  box = main_box(frame.rect(), padding, panels)
  if not is_within_limits(layout, frame, box, max_insets) { return :within_limits }
  if not are_apart(layout) { return :insets_apart }
  if not shows_required(layout, features) { return :shown_whole }
  if not leaves_required_clear(layout, features) { return :features_clear }
  if not are_locators_visible(layout.insets) { return :locators }
  if not are_locators_true(layout) { return :locators }
  if not has_true_subjects(layout, features) { return :true_subjects }
  if not are_placed(layout.panels, frame.rect(), panels) { return :panels_placed }
  if layout.panels.any(panel => hides_anything(panel, layout, features)) { return :panels_clear }
  if options.round_scale and not is_round(layout.main.scale()) { return :round_scale }

  room = layout.main.box.grown(-padding)
  prove identical(-padding, -options.padding * frame.shorter_side())
  if not earns_margins(layout, features, room, options.margin) { return :margin_earned }
  if not accounts_for_the_rest(layout, features, room, options.margin) { return :margin_earned }
  none
}

pub spec fn is_whole(
  layout: Layout,
  features: [Feature],
  frame: Frame,
  options: Options,
  panels: [Panel],
) -> Bool {
  main = layout.main
  layout.insets.is_empty()
    and main.box == main_box(frame.rect(), options.padding * frame.shorter_side(), panels)
    and frame.rect().contains(main.box)
    and are_placed(layout.panels, frame.rect(), panels)
    and (every panel in layout.panels {
      every feature in features {
        if feature.role is not :backdrop and panel.overlaps(main.box) {
          promises.lies_beside(feature, panel, main)
        }
      }
    })
    and has_usable_scale(main)
    and promises.rounds_scale(layout, options)
    and (every feature in features { feature.role is :backdrop or fits(main, feature.shape) })
    and main.subjects.size > 0
    and every at in main.subjects {
      0 <= at < features.size
        and features[at].role is not :backdrop
        and features[at].shape.has_points()
    }
}

fn is_within_limits(layout: Layout, frame: Frame, box: Rect, max_insets: Int) -> Bool {
  layout.insets.size <= max_insets
    and layout.main.box == box
    and frame.rect().contains(box)
    and has_usable_scale(layout.main)
    and layout.insets.all(
      inset => layout.main.box.contains(inset.view.box) and has_usable_scale(inset.view)
    )
}

// At a scale of 0, any box would hold every feature.
fn has_usable_scale(view: View) -> Bool { view.scale() > 0.0 and view.scale().is_finite() }

fn are_apart(layout: Layout) -> Bool {
  claim result == promises.keeps_insets_apart(layout)

  insets = layout.insets
  every i in 0..insets.size {
    every j in 0..i { insets[i].view.box.is_apart_from(insets[j].view.box) }
  }
}

fn shows_required(layout: Layout, features: [Feature]) -> Bool {
  features.all(feature => feature.role is not :required or fits_a_view(layout, feature.shape))
}

fn fits_a_view(layout: Layout, shape: Shape) -> Bool {
  fits(layout.main, shape) or layout.insets.any(inset => fits(inset.view, shape))
}

fn fits(view: View, shape: Shape) -> Bool { shape.is_within(view.box, view.transform) }

fn leaves_required_clear(layout: Layout, features: [Feature]) -> Bool {
  features.all(feature => feature.role is not :required or not is_covered(layout, feature.shape))
}

fn is_covered(layout: Layout, shape: Shape) -> Bool {
  layout.insets.any(inset => shape.touches(inset.view.box, layout.main.transform))
}

fn hides_anything(panel: Rect, layout: Layout, features: [Feature]) -> Bool {
  hides_inset = layout.insets.any(inset => {
    panel.overlaps(inset.view.box) or (inset.reason is :crowded and panel.overlaps(inset.locator))
  })

  // The main view is clipped to its box, so a strip covers none of it.
  main = layout.main
  hides_inset
    or (panel.overlaps(main.box) and features.any(feature => {
      feature.role is :required
        and not is_beside(feature.shape, panel, main.transform)
        and feature.shape.touches(panel.clipped_to(main.box), main.transform)
    }))
}

fn is_beside(shape: Shape, box: Rect, transform: Transform) -> Bool {
  shape.paths.all(path => path.all(point => transform.apply(point).x < box.min_x))
    or shape.paths.all(path => path.all(point => transform.apply(point).x > box.max_x))
    or shape.paths.all(path => path.all(point => transform.apply(point).y < box.min_y))
    or shape.paths.all(path => path.all(point => transform.apply(point).y > box.max_y))
}

fn are_locators_visible(insets: [Inset]) -> Bool {
  insets.all(inset => {
    inset.reason is not :crowded or insets.all(other => other.view.box.is_apart_from(inset.locator))
  })
}

fn are_locators_true(layout: Layout) -> Bool {
  layout.insets.all(
    inset => inset.locator == layout.main.transform.apply_to_rect(inset.view.window())
  )
}

// Each view holds its subjects, and the main view also holds those of every crowded patch.
fn has_true_subjects(layout: Layout, features: [Feature]) -> Bool {
  all_fit(layout.main, features, layout.main.subjects) and layout.insets.all(inset => {
    all_fit(inset.view, features, inset.view.subjects)
      and (inset.reason is not :crowded or all_fit(layout.main, features, inset.view.subjects))
  })
}

fn all_fit(view: View, features: [Feature], members: [Int]) -> Bool {
  members.all(
    at => 0 <= at < features.size
      and features[at].role is not :backdrop
      and fits(view, features[at].shape)
  )
}

// The subjects have to be true. Then a list that leaves something out can only lessen the gain.
fn earns_margins(layout: Layout, features: [Feature], room: Rect, margin: F64) -> Bool {
  kept = extent_of(features, layout.main.subjects) else return false
  layout.insets.all(inset => {
    if inset.reason is :crowded { return true }
    moved = extent_of(features, inset.view.subjects) else return false
    is_larger(layout.main, kept.union(moved), room, margin)
  })
}

// A single point fits at any scale, so no view is larger than one of that.
fn is_larger(main: View, content: Rect, room: Rect, margin: F64) -> Bool {
  content.longer_side() > 0.0 and main.scale() >= (1.0 + margin) * fitting_scale(content, room)
}

// Whatever isn't in the main view is in an inset that had to earn the margin, or else is optional.
// A layout doesn't name the groups that it leaves out, so those only have to earn it together.
fn accounts_for_the_rest(layout: Layout, features: [Feature], room: Rect, margin: F64) -> Bool {
  if features.all(feature => feature.role is :backdrop or fits(layout.main, feature.shape)) {
    return true
  }

  whole = whole_extent(features) else return false
  is_larger(layout.main, whole, room, margin) and features.all(feature => {
    feature.role is not :required
      or fits(layout.main, feature.shape)
      or layout.insets.any(
        inset => inset.reason is :outlying(_) and fits(inset.view, feature.shape)
      )
  })
}

// The least rectangle around some features, or none if they have no points.
pub fn extent_of(features: [Feature], members: [Int]) -> Rect? {
  require every member in members { 0 <= member < features.size }
  claim never panics
  claim (result is not none) == any member in members { features[member].shape.has_points() }
  claim every outer: Rect {
    outer.encloses(result) == every member in members { features[member].shape.lies_in(outer) }
  }

  var extent: Rect? = none
  for member in members {
    bounds = features[member].shape.bounds() else continue
    extent = (extent else bounds).union(bounds)
  }

  extent
}

// The least rectangle around all but the backdrops.
pub fn whole_extent(features: [Feature]) -> Rect? {
  claim never panics
  claim every outer: Rect {
    outer.encloses(result)
      == every feature in features { feature.role is :backdrop or feature.shape.lies_in(outer) }
  }

  positions = List.filled_by(features.size, at => Int(at))
  extent_of(features, positions.filter(at => features[at].role is not :backdrop))
}
