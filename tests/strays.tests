// An optional point of almost no importance shouldn't cost the rest of the map anything.

import insets { Feature, Options }
import ./drawings { arrange, land, page, town }

// Alone, it fits the page at a scale of 5.76.
const mainland = Feature { ..land(0.0, 0.0, 100.0, 100.0), importance: 100.0 }
const island = land(900.0, 0.0, 10.0, 10.0)

fn stray(x: F64, y: F64 = 0.0) -> Feature {
  Feature { ..town(x, y), importance: 1e-6, role: :optional }
}

test "an island keeps its inset, and the stray beyond it is left out" {
  near = each(island, Feature { ..island, importance: 20.0, role: :optional })
  (round_scale, scale) = each((false, 5.76), (true, 5.0))
  layout = arrange([mainland, near, stray(each(1400.0, 1600.0))], page, 1, Options { round_scale })
  expect layout.main.scale() == scale and layout.omitted == [2]
  expect layout.insets is [inset] and inset.view.subjects == [1] and inset.relative_scale == 1.0
}

test "with no insets, a stray is left out if that earns the margin" {
  far = arrange([mainland, island, stray(1600.0)], page, 0)
  expect far.main.scale().is_near(0.9626, 5e-5) and far.omitted == [2]

  near = arrange([mainland, island, stray(1000.0)], page, 0)
  expect near.main.scale() == 0.876 and near.omitted.is_empty()
}

test "a stray gets an inset that's spare" {
  layout = arrange([mainland, island, stray(1600.0)], page, 2)
  expect layout.main.scale() == 5.76
  expect layout.insets.map(inset => inset.view.subjects) == [[1], [2]]
}
