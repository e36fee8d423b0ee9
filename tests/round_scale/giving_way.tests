// The smaller map may bring something under a panel or an inset. Things then give way for a
// required feature, and for an optional one where that pays.

import insets { Feature, Frame, Options, Panel, Point, Rect, Shape }
import random
import ../support/drawings {
  arrange, block, drawn_mainland, fixed, laid_out, land, mainland, path, rect, rounded, sight, town,
}
import ../support/measures { is_about_at }

test "a rounded main view leaves the center only where a panel would cover it there" {
  ell = Feature {
    shape: Shape.polygon(path([
      (0.0, 0.0),
      (100.0, 0.0),
      (100.0, 20.0),
      (20.0, 20.0),
      (20.0, 100.0),
      (0.0, 100.0),
    ])),
  }

  roomy: List<Panel> = [fixed(400.0, 250.0, 900.0, 600.0)]
  expect drawn_mainland(rounded([ell], 0, roomy)) == rect(200.0, 50.0, 700.0, 550.0)

  snug: List<Panel> = [fixed(300.0, 150.0, 900.0, 600.0)]
  expect drawn_mainland(laid_out([ell], 0, snug)) == rect(162.0, 12.0, 738.0, 588.0)
  layout = rounded([ell], 0, snug)
  expect layout.main.scale() == 5.0 and drawn_mainland(layout).min_y <= 38.0
}

// A square with a hole of 60 by 60 in its middle.
const ring = Feature {
  shape: Shape {
    kind: :area,
    paths: mainland.shape.paths + Shape.rectangle(20.0, 20.0, 60.0, 60.0).paths,
  },
}

test "rounding leaves a floating panel where it was, unless its hole has become too small" {
  frame = Frame { width: 700.0, height: 600.0 }
  small: List<Panel> = [:floating(30.0, 200.0)]
  expect arrange([ring], frame, 0, Options { round_scale: true }, small).panels
    == arrange([ring], frame, 0, Options {}, small).panels

  flat: List<Panel> = [:floating(300.0, 60.0)]
  before = arrange([ring], frame, 0, Options {}, flat)
  expect before.main.scale() == 5.76 and drawn_mainland(before).contains(before.panels[0])
  layout = arrange([ring], frame, 0, Options { round_scale: true }, flat)
  expect layout.main.scale() == 5.0 and drawn_mainland(layout).is_apart_from(layout.panels[0])
}

test "a round scale goes down by more steps where a fixed panel no longer fits its hole" {
  panels: List<Panel> = [fixed(300.0, 150.0, 600.0, 450.0)]
  expect laid_out([ring], 0, panels).main.scale() == 5.76

  // There's 276 beside the panel.
  expect rounded([ring], 0, panels).main.scale() == 2.5
}

// An L, which leaves a bay. Alone, it fits the page at a scale of 5.76.
const arms: List<Feature> = [land(0.0, 0.0, 100.0, 10.0), land(0.0, 0.0, 10.0, 100.0)]

test "a rounded main view slides to keep an optional point from under a panel" {
  drawing = arms + [sight(100.0, 100.0, each(1000.0, 1.0))]
  layout = rounded(drawing, 0, [fixed(500.0, 400.0, 720.0, 570.0)])
  expect layout.main.scale() == 5.0 and layout.omitted.is_empty()
}

test "a rounded main view slides to keep an optional area from under a panel" {
  corners = [(0.0, 0.0), (100.0, 0.0), (100.0, 20.0), (20.0, 20.0), (20.0, 100.0), (0.0, 100.0)]
  ell = Feature { shape: Shape.polygon(path(corners)), role: :optional }
  layout = rounded([ell], 0, [fixed(300.0, 150.0, 900.0, 600.0)])
  expect layout.main.scale() == 5.0 and layout.omitted.is_empty()
}

test "a rounded main view doesn't slide to show a trifle" {
  drawing = arms + [sight(100.0, 100.0, 1e-6)]
  layout = rounded(drawing, 0, [fixed(500.0, 400.0, 720.0, 570.0)])
  expect layout.omitted == [2]
  expect layout.main.transform.apply(Point { x: 50.0, y: 50.0 }) == Point { x: 450.0, y: 300.0 }
}

test "a rounded main view doesn't slide just to clip an optional area less" {
  drawing = [land(0.0, 0.0, 100.0, 100.0, :optional)]
  panels: List<Panel> = [fixed(0.0, 0.0, 400.0, 100.0)]
  before = laid_out(drawing, 0, panels)
  expect is_about_at(drawn_mainland(before), rect(312.0, 12.0, 888.0, 588.0))
  expect before.omitted == [0]

  layout = rounded(drawing, 0, panels)
  expect is_about_at(drawn_mainland(layout), rect(388.0, 50.0, 888.0, 550.0))
  expect layout.omitted == [0]
}

// Optional points all around a lake of 60 by 60, inside a required border.
fn shores(importance: F64) -> List<Feature> {
  var points = List<Feature>()
  for at in 0..4 {
    along = 20.0 + 15.0 * F64(at)
    for (x, y) in [(along, 20.0), (80.0, along), (100.0 - along, 80.0), (20.0, 100.0 - along)] {
      points.push(sight(x, y, importance))
    }
  }

  border = path([(0.0, 0.0), (100.0, 0.0), (100.0, 100.0), (0.0, 100.0), (0.0, 0.0)])
  [Feature { shape: Shape.line(border) }] + points
}

test "where no slide would show optional points, a round scale goes lower if that pays" {
  panels: List<Panel> = [fixed(300.0, 150.0, 600.0, 450.0)]
  expect laid_out(shores(1.0), 0, panels).omitted.is_empty()

  // There's 276 beside the panel.
  weighty = rounded(shores(1.0), 0, panels)
  expect weighty.main.scale() == 2.5 and weighty.omitted.is_empty()

  slight = rounded(shores(0.001), 0, panels)
  expect slight.main.scale() == 5.0 and not slight.omitted.is_empty()
}

// The bay holds some sights, and may also have to hold panels, an island and a downtown's inset.
test "rounding never hides a feature that has most of the importance" (seed: u32) {
  set_time_limit(120s)
  var rng = random.new(seed), features = copy arms, panels = List<Panel>()
  (x, y) = (60.0 + rng.float() * 40.0, 60.0 + rng.float() * 40.0)
  features.push(sight(x, y, 1000.0))
  if rng.below(2) == 0 { features.push(town(1500.0, 1500.0)) }
  if rng.below(2) == 0 {
    features.append(block(2.0, 2.0, 3, 0.3).map(each => Feature { ..each, importance: 3.0 }))
  }

  // This ends just short of where the sight would be drawn with nothing in its way.
  (width, height) = (30.0 + rng.float() * 150.0, 30.0 + rng.float() * 150.0)
  if rng.below(4) > 0 {
    panels.push(:fixed(Rect.sized(142.0 + x * 5.76 - width, y * 5.76 - height, width, height)))
  }

  if rng.below(4) == 0 { panels.push(:floating(width + 100.0, height + 100.0)) }
  expect laid_out(features, 2, panels).omitted.is_empty()
  expect rounded(features, 2, panels).omitted.is_empty()
}
