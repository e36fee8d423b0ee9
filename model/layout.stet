// What a caller gets back. A feature is named by its position in the caller's list, and lists of
// features are in rising order.

import ../geometry/plane { Rect, Transform }

// To draw a view, apply its transform to the features, and clip them to its box.
pub data View {
  // Where the view is in the frame. The main view's box is all that the strips leave of it.
  box: Rect,
  transform: Transform,
  // The features that the view was fitted around.
  subjects: List<Int>,
  // Every feature that's whole in the box with no inset or panel over it, apart from backdrops.
  shown: List<Int>,
}

// Frame units for each unit of the drawing.
pub fn View.scale(self) -> F64 { @transform.scale }

// The part of the drawing that's in the box.
pub fn View.window(self) -> Rect { @transform.inverse().apply_to_rect(@box) }

pub type Reason =
  // The group was moved out of the main view, which is `gain` times as large as it could be with
  // the group put back.
  | outlying(gain: F64)
  // The patch stays in the main view too.
  | crowded

pub data Inset {
  view: View,
  reason: Reason,
  // The inset's scale divided by the main view's.
  relative_scale: F64,
  // The outline of the inset's window, as the main view draws it. For an outlying group it lies
  // where the group really is, which is usually off the frame.
  locator: Rect,
}

pub data Layout {
  main: View,
  insets: List<Inset>,
  // The main view's scale divided by the one at which the whole drawing fits its box.
  enlargement: F64,
  // The optional features that no view shows whole.
  omitted: List<Int>,
  // Whether this is the whole drawing, given in place of a plan that failed the check.
  is_fallback: Bool = false,
  // A box for each panel, in the caller's order.
  panels: List<Rect> = [],
}
