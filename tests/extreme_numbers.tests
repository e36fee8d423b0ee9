// Tiny and vast drawings, frames and options, where floats are at their coarsest.

import insets { Feature, Frame, Options, Panel, Point }
import random
import ./support/cases { Case }
import ./support/drawings { arrange, block, land, town }
import ./support/generators { Budget, drawing_from, panels_from }

fn moved(features: [Feature], scale: F64, shift: F64) -> List<Feature> {
  var all = copy features
  for edit feature in all {
    for edit path in feature.shape.paths {
      for edit point in path {
        point = Point { x: (point.x + shift) * scale, y: (point.y - shift) * scale }
      }
    }
  }

  all
}

test "the units of the drawing and the frame don't matter" {
  drawing = [land(0.0, 0.0, 100.0, 100.0), town(900.0, 0.0)] + block(50.0, 50.0, 4, 0.5)
  unit = each(1e-45, 1.0, 1e45)
  frame = Frame { width: 2.0 * unit, height: unit }
  layout = arrange(moved(drawing, each(1e-40, 1.0, 1e35), each(0.0, 1e12)), frame, 2)
  expect layout.insets.size == 2 and layout.enlargement.is_near(4.8 / 980.0 * 900.0, 0.01)
}

data Extremes {
  scale: u8,
  shift: u8,
  frame: u8,
  padding: u8,
  inset_size: u8,
  margin: u8,
  spacing: u8,
  zoom: u8,
}

test "extreme numbers give a layout, and not a panic" (seed: u32, budget: Budget, pick: Extremes) {
  set_time_limit(120s)
  check_extremes(seed, budget, pick, has_panels: false)
}

test "extreme numbers with panels give a layout" (seed: u32, budget: Budget, pick: Extremes) {
  set_time_limit(120s)
  check_extremes(seed, budget, pick, has_panels: true)
}

test "extreme numbers at a round scale give a layout" (
  seed: u32,
  budget: Budget,
  pick: Extremes,
  has_panels: Bool,
) {
  set_time_limit(120s)
  check_extremes(seed, budget, pick, has_panels, round_scale: true)
}

fn check_extremes(
  seed: Int,
  budget: Int,
  pick: Extremes,
  has_panels: Bool,
  round_scale: Bool = false,
) {
  scale = [1.0, 1e-320, 1e-150, 1e-99, 1e30][pick.scale % 5]
  shift = [0.0, 1e14, 1e16, 1e19][pick.shift % 4]
  (width, height) = [
    (3.0, 2.0),
    (1e-50, 1e-50),
    (1e50, 1e50),
    (1e6, 1.0),
    (1.0, 1e13),
    (1e50, 1e-50),
  ][pick.frame % 6]
  (least, most) = [(0.14, 0.45), (0.001, 0.001), (0.001, 1.0), (1.0, 1.0)][pick.inset_size % 4]
  options = Options {
    margin: [0.0, 0.0, 1e-17, 0.2, 1e308][pick.margin % 5],
    min_spacing: [0.02, 1.0, 1e-300][pick.spacing % 3],
    min_zoom: [2.0, 1.0 + F64.epsilon(), 1e308][pick.zoom % 3],
    padding: [0.0, 1e-17, 0.1, 0.4][pick.padding % 4] * least,
    min_inset_size: least,
    max_inset_size: most,
    round_scale,
  }

  frame = Frame { width, height }
  var rng = random.new(seed), panels = List<Panel>()
  if has_panels { panels = panels_from(edit rng, frame, options) }
  case = Case(moved(drawing_from(seed), scale, shift), frame, budget, options, panels)
  case.check_sizes()
  layout = case.layout
  expect layout.main.scale() > 0.0 and layout.enlargement.is_finite()
  expect layout.insets.all(
    inset => inset.relative_scale > 0.0 and inset.locator.longer_side().is_finite()
  )
}

test "a frame so long that rounding swallows a box still gets a sound layout" {
  layout = arrange(drawing_from(141), Frame { width: 1e50, height: 1e-50 }, 2, Options {
    margin: 0.0,
    padding: 0.0,
  })

  expect layout.insets.all(inset => inset.view.scale() > 0.0 and inset.view.box.width() > 0.0)
}

test "a frame so long that rounding would stretch a box still keeps the limits on its sides" {
  options = Options { margin: 0.0, padding: 0.0, min_inset_size: 0.001, max_inset_size: 0.001 }
  case = Case(drawing_from(5), Frame { width: 1.0, height: 1e13 }, 2, options)
  case.check_sizes()
  expect not case.layout.insets.is_empty()
}

test "a tiny drawing can slide to the edge of a very long frame" {
  drawing = moved(drawing_from(6), 1e-150, 0.0)
  options = Options { margin: 0.0, padding: 0.4 * 0.14 }
  expect arrange(drawing, Frame { width: 1e50, height: 1e-50 }, 2, options).main.scale() > 0.0
}
