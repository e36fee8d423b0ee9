// Pieces of drawings that the tests share, and the `arrange` that they all call.

import insets { Feature, Frame, Layout, Options, Panel, Point, Rect, Role, Shape }
import ../model/request { Request }
import ../model/rules
import ../planning/planner

// With the default padding, this leaves a room of 980 by 480.
pub const wide = Frame { width: 1000.0, height: 500.0 }
pub const square = Frame { width: 500.0, height: 500.0 }
pub const page = Frame { width: 900.0, height: 600.0 }

// `insets.arrange` falls back to the whole drawing if the planner slips. So this also expects that
// the planner's own layout was the one returned, and that it says so.
pub fn arrange(
  features: [Feature],
  frame: Frame,
  max_insets: Int,
  options: Options = Options {},
  panels: [Panel] = [],
) -> Layout {
  layout = insets.arrange(features, frame, max_insets, options, panels)
  request = Request(features, frame, max_insets, options, panels)
  planned = planner.best_plan(request).to_layout(request)
  expect rules.broken_rule(planned, features, frame, max_insets, options, panels) is none
  expect layout == planned and not layout.is_fallback
  layout
}

pub fn land(x: F64, y: F64, width: F64, height: F64, role: Role = :required) -> Feature {
  Feature { shape: Shape.rectangle(x, y, width, height), role }
}

pub fn town(x: F64, y: F64) -> Feature { Feature { shape: Shape.point(x, y) } }

pub fn rect(min_x: F64, min_y: F64, max_x: F64, max_y: F64) -> Rect {
  Rect { min_x, min_y, max_x, max_y }
}

pub fn fixed(min_x: F64, min_y: F64, max_x: F64, max_y: F64) -> Panel {
  :fixed(rect(min_x, min_y, max_x, max_y))
}

pub fn path(corners: [(F64, F64)]) -> List<Point> { corners.map(((x, y)) => Point { x, y }) }

// A square of towns, `count` to a side.
pub fn block(x: F64, y: F64, count: Int, spacing: F64) -> List<Feature> {
  List.filled_by(
    count * count,
    at => town(x + F64(at % count) * spacing, y + F64(at / count) * spacing),
  )
}

// The positions from `start` up to `end`, as a view lists its features.
pub fn positions(start: Int, end: Int) -> List<Int> {
  List.filled_by(end - start, at => start + at)
}
