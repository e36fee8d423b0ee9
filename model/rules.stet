// The rules of NOTES.md, as a check on a finished layout. It works from the caller's own shapes,
// and uses none of the planner's bounds, grids or groups.

import ../geometry/plane { Rect, fitting_scale }
import ../geometry/shapes { Shape }
import ./layout { Inset, Layout }
import ./request { Feature, Frame, Options }

pub type Rule =
  | shown_whole
  | insets_apart
  | features_clear
  | margin_earned
  | within_limits
  | locators

pub fn broken_rule(
  layout: Layout,
  features: [Feature],
  frame: Frame,
  max_insets: Int,
  options: Options,
) -> Rule? {
  if not is_within_limits(layout, frame, max_insets) { return :within_limits }
  if not are_apart(layout.insets) { return :insets_apart }
  if not shows_required(layout, features) { return :shown_whole }
  if not leaves_required_clear(layout, features) { return :features_clear }
  if not are_locators_visible(layout.insets) { return :locators }

  room = frame.rect().grown(-options.padding * frame.shorter_side())
  if not earns_margins(layout, features, room, options.margin) { return :margin_earned }
  none
}

fn is_within_limits(layout: Layout, frame: Frame, max_insets: Int) -> Bool {
  layout.insets.size <= max_insets
    and layout.main.box == frame.rect()
    and layout.insets.all(inset => frame.rect().contains(inset.view.box))
}

fn are_apart(insets: [Inset]) -> Bool {
  every i in 0..insets.size {
    every j in 0..i { insets[i].view.box.is_apart_from(insets[j].view.box) }
  }
}

fn shows_required(layout: Layout, features: [Feature]) -> Bool {
  features.all(feature => feature.role is not :required or fits_a_view(layout, feature.shape))
}

pub fn fits_a_view(layout: Layout, shape: Shape) -> Bool {
  shape.is_within(layout.main.box, layout.main.transform)
    or layout.insets.any(inset => shape.is_within(inset.view.box, inset.view.transform))
}

fn leaves_required_clear(layout: Layout, features: [Feature]) -> Bool {
  features.all(feature => feature.role is not :required or not is_covered(layout, feature.shape))
}

pub fn is_covered(layout: Layout, shape: Shape) -> Bool {
  layout.insets.any(inset => shape.touches(inset.view.box, layout.main.transform))
}

fn are_locators_visible(insets: [Inset]) -> Bool {
  insets.all(inset => {
    inset.reason is not :crowded or insets.all(other => other.view.box.is_apart_from(inset.locator))
  })
}

fn earns_margins(layout: Layout, features: [Feature], room: Rect, margin: F64) -> Bool {
  kept = extent_of(features, layout.main.subjects) else return false
  layout.insets.all(inset => {
    if inset.reason is :crowded { return true }
    moved = extent_of(features, inset.view.subjects) else return false
    layout.main.scale() >= (1.0 + margin) * fitting_scale(kept.union(moved), room)
  })
}

fn extent_of(features: [Feature], members: [Int]) -> Rect? {
  var extent: Rect? = none
  for member in members {
    bounds = try features[member].shape.bounds()
    extent = (extent else bounds).union(bounds)
  }

  extent
}
