import insets { Feature, Frame, Options, Point, Rect, Shape }
import ./support/drawings { arrange, land, town, wide }

test "a compact drawing is centered at the largest scale that fits" {
  layout = arrange([land(100.0, 100.0, 48.0, 48.0), town(110.0, 110.0)], wide, 3)
  expect layout.insets.is_empty() and layout.omitted.is_empty() and layout.enlargement == 1.0
  expect layout.main.scale() == 10.0 and layout.main.shown == [0, 1]
  expect layout.main.transform.apply(Point { x: 124.0, y: 124.0 }) == Point { x: 500.0, y: 250.0 }
  expect layout.main.window() == Rect.sized(74.0, 99.0, 100.0, 50.0)
}

test "a backdrop has no say in the framing" {
  layout = arrange([land(-1e3, -1e3, 5e3, 5e3, :backdrop), land(0.0, 0.0, 48.0, 48.0)], wide, 3)
  expect layout.main.scale() == 10.0 and layout.main.shown == [1] and layout.omitted.is_empty()
}

test "a lone point is centered at a scale of 1" {
  main = arrange([town(7.0, 7.0), town(7.0, 7.0)], wide, 3).main
  expect main.scale() == 1.0
  expect main.transform.apply(Point { x: 7.0, y: 7.0 }) == Point { x: 500.0, y: 250.0 }
}

test "a bad feature is named" {
  good = town(0.0, 0.0)
  expect arrange([], wide, 1) fails :nothing_to_show
  expect arrange([land(0.0, 0.0, 1.0, 1.0, :backdrop)], wide, 1) fails :nothing_to_show
  expect arrange([good, Feature { shape: Shape.line([]) }], wide, 1) fails :empty_shape(1)

  bad = each(F64.nan(), F64.infinity(), -1e51)
  expect arrange([good, town(bad, 0.0)], wide, 1) fails :bad_coordinate(1)
  expect arrange([town(0.0, bad), good], wide, 1) fails :bad_coordinate(0)
  expect arrange([Feature { ..good, importance: bad }], wide, 1) fails :bad_importance(0)
  expect arrange([Feature { ..good, importance: 0.0 }], wide, 1) fails :bad_importance(0)
}

test "a bad frame, count or option is refused" {
  drawing = [town(0.0, 0.0)]
  expect arrange(drawing, wide, -1) fails :bad_max_insets
  expect arrange(drawing, Frame { width: 1.0, height: 0.0 }, 1) fails :bad_frame
  expect arrange(drawing, wide, 1, Options { padding: 0.07 }) fails :bad_padding
  expect arrange(drawing, wide, 1, Options { min_inset_size: 0.5 }) fails :bad_inset_sizes
  expect arrange(drawing, wide, 1, Options { min_zoom: 1.0 }) fails :bad_min_zoom

  bad = each(F64.nan(), F64.infinity(), -1.0)
  expect arrange(drawing, Frame { width: bad, height: 1.0 }, 1) fails :bad_frame
  expect arrange(drawing, wide, 1, Options { margin: bad }) fails :bad_margin
  expect arrange(drawing, wide, 1, Options { padding: bad }) fails :bad_padding
  expect arrange(drawing, wide, 1, Options { max_inset_size: bad }) fails :bad_inset_sizes
  expect arrange(drawing, wide, 1, Options { min_spacing: bad }) fails :bad_min_spacing
  expect arrange(drawing, wide, 1, Options { min_zoom: bad }) fails :bad_min_zoom
}
