// Pieces of drawings that the tests share, and the `arrange` that they all call.

import insets { Feature, Frame, Layout, Options, Panel, Point, Rect, Role, Shape }
import ../../model/request { Request }
import ../../model/rules
import ../../planning/planner

// With the default padding, this leaves a room of 980 by 480.
pub const wide = Frame { width: 1000.0, height: 500.0 }
pub const square_frame = Frame { width: 500.0, height: 500.0 }
pub const tall = Frame { width: 21.0, height: 29.7 }

// Its padding is 12, which leaves a room of 876 by 576.
pub const page = Frame { width: 900.0, height: 600.0 }

// `insets.arrange` falls back to the whole drawing if the planner slips. So this also expects that
// the planner's own layout was the one returned, and that it says so.
pub fn arrange(
  features: [Feature],
  frame: Frame,
  max_insets: Int,
  options: Options = Options {},
  panels: [Panel] = [],
) -> Layout {
  layout = insets.arrange(features, frame, max_insets, options, panels)
  request = Request(features, frame, max_insets, options, panels)
  planned = planner.best_plan(request).to_layout(request)
  expect rules.broken_rule(planned, features, frame, max_insets, options, panels) is none
  expect layout == planned and not layout.is_fallback
  layout
}

// A layout on the page, with the default options.
pub fn laid_out(features: [Feature], max_insets: Int = 0, panels: [Panel] = []) -> Layout {
  arrange(features, page, max_insets, Options {}, panels)
}

// The same at a round scale.
pub fn rounded(features: [Feature], max_insets: Int = 0, panels: [Panel] = []) -> Layout {
  arrange(features, page, max_insets, Options { round_scale: true }, panels)
}

pub fn land(x: F64, y: F64, width: F64, height: F64, role: Role = :required) -> Feature {
  Feature { shape: Shape.rectangle(x, y, width, height), role }
}

pub fn town(x: F64, y: F64) -> Feature { Feature { shape: Shape.point(x, y) } }

// Alone, it fits the page at a scale of 5.76, and the wide or the square frame at 4.8.
pub const mainland = mainland_sized(100.0, 100.0)

pub fn mainland_sized(width: F64, height: F64) -> Feature {
  Feature { ..land(0.0, 0.0, width, height), importance: 100.0 }
}

// Where the main view draws `mainland`.
pub fn drawn_mainland(layout: Layout) -> Rect {
  layout.main.transform.apply_to_rect(rect(0.0, 0.0, 100.0, 100.0))
}

// It's the size of `mainland`, but no more important than any other feature.
pub const plain_mainland = land(0.0, 0.0, 100.0, 100.0)

pub fn island(x: F64) -> Feature { land(x, 0.0, 10.0, 10.0) }

// An optional point.
pub fn sight(x: F64, y: F64, importance: F64) -> Feature {
  Feature { ..town(x, y), importance, role: :optional }
}

pub fn stray(x: F64, y: F64 = 0.0) -> Feature { sight(x, y, 1e-6) }

pub fn rect(min_x: F64, min_y: F64, max_x: F64, max_y: F64) -> Rect {
  Rect { min_x, min_y, max_x, max_y }
}

pub fn fixed(min_x: F64, min_y: F64, max_x: F64, max_y: F64) -> Panel {
  :fixed(rect(min_x, min_y, max_x, max_y))
}

pub fn path(corners: [(F64, F64)]) -> List<Point> { corners.map(((x, y)) => Point { x, y }) }

// A square of towns, `count` to a side.
pub fn block(x: F64, y: F64, count: Int, spacing: F64) -> List<Feature> {
  List.filled_by(
    count * count,
    at => town(x + F64(at % count) * spacing, y + F64(at / count) * spacing),
  )
}

// The positions from `start` up to `end`, as a view lists its features.
pub fn positions(start: Int, end: Int) -> List<Int> {
  List.filled_by(end - start, at => start + at)
}
