// At a round scale too, an optional feature is only covered where that pays.

import insets { Feature, Options, Shape }
import ./drawings { arrange, fixed, land, page, path, town }

const on = Options { round_scale: true }

// An L, which leaves a bay. Alone, it fits the page at a scale of 5.76.
const arms: List<Feature> = [land(0.0, 0.0, 100.0, 10.0), land(0.0, 0.0, 10.0, 100.0)]

fn sight(x: F64, y: F64, importance: F64) -> Feature {
  Feature { ..town(x, y), importance, role: :optional }
}

test "the main view slides to keep an optional point from under a panel" {
  drawing = arms + [sight(100.0, 100.0, each(1000.0, 1.0))]
  layout = arrange(drawing, page, 0, on, [fixed(500.0, 400.0, 720.0, 570.0)])
  expect layout.main.scale() == 5.0 and layout.omitted.is_empty()
}

test "it slides for an optional area too" {
  corners = [(0.0, 0.0), (100.0, 0.0), (100.0, 20.0), (20.0, 20.0), (20.0, 100.0), (0.0, 100.0)]
  ell = Feature { shape: Shape.polygon(path(corners)), role: :optional }
  layout = arrange([ell], page, 0, on, [fixed(300.0, 150.0, 900.0, 600.0)])
  expect layout.main.scale() == 5.0 and layout.omitted.is_empty()
}
