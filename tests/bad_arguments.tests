import insets { Feature, Frame, Options, Panel, Shape }
import ./support/drawings { arrange, fixed, laid_out, land, mainland, town, wide }

test "a bad feature is named" {
  good = town(0.0, 0.0)
  expect arrange([], wide, 1) fails :nothing_to_show
  expect arrange([land(0.0, 0.0, 1.0, 1.0, :backdrop)], wide, 1) fails :nothing_to_show
  expect arrange([good, Feature { shape: Shape.line([]) }], wide, 1) fails :empty_shape(1)

  bad = each(F64.nan(), F64.infinity(), -1e51)
  expect arrange([good, town(bad, 0.0)], wide, 1) fails :bad_coordinate(1)
  expect arrange([town(0.0, bad), good], wide, 1) fails :bad_coordinate(0)
  expect arrange([Feature { ..good, importance: bad }], wide, 1) fails :bad_importance(0)
  expect arrange([Feature { ..good, importance: 0.0 }], wide, 1) fails :bad_importance(0)
}

test "a bad frame, count or option is refused" {
  drawing = [town(0.0, 0.0)]
  expect arrange(drawing, wide, -1) fails :bad_max_insets
  expect arrange(drawing, Frame { width: 1.0, height: 0.0 }, 1) fails :bad_frame
  expect arrange(drawing, wide, 1, Options { padding: 0.07 }) fails :bad_padding
  expect arrange(drawing, wide, 1, Options { min_inset_size: 0.5 }) fails :bad_inset_sizes
  expect arrange(drawing, wide, 1, Options { min_zoom: 1.0 }) fails :bad_min_zoom

  bad = each(F64.nan(), F64.infinity(), -1.0)
  expect arrange(drawing, Frame { width: bad, height: 1.0 }, 1) fails :bad_frame
  expect arrange(drawing, wide, 1, Options { margin: bad }) fails :bad_margin
  expect arrange(drawing, wide, 1, Options { padding: bad }) fails :bad_padding
  expect arrange(drawing, wide, 1, Options { max_inset_size: bad }) fails :bad_inset_sizes
  expect arrange(drawing, wide, 1, Options { min_spacing: bad }) fails :bad_min_spacing
  expect arrange(drawing, wide, 1, Options { min_zoom: bad }) fails :bad_min_zoom
}

test "a bad panel is named" {
  bad = each(
    Panel.floating(1000.0, 50.0),
    :floating(50.0, 601.0),
    :floating(0.0, 50.0),
    :floating(50.0, -1.0),
    :floating(F64.nan(), 50.0),
    :floating(50.0, F64.infinity()),
    fixed(800.0, 0.0, 950.0, 100.0),
    fixed(0.0, -1.0, 50.0, 100.0),
    fixed(50.0, 0.0, 50.0, 100.0),
    fixed(0.0, 100.0, 50.0, 0.0),
    fixed(0.0, 0.0, F64.nan(), 100.0),
  )
  expect laid_out([mainland], 0, [:floating(10.0, 10.0), bad]) fails :bad_panel(1)
}
