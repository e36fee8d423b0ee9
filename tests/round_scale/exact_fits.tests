// A sheet that just fits beside a panel at a round scale gets that scale.

import insets { Options, Panel }
import random
import ../support/drawings { arrange, fixed, laid_out, land, page, rect, rounded }

test "a sheet that just fits beside a legend is drawn at 1:25,000" {
  layout = rounded([land(0.0, 0.0, 15e6, 12.5e6)], 0, [fixed(0.0, 0.0, 276.0, 120.0)])
  drawn = layout.main.transform.apply_to_rect(rect(0.0, 0.0, 15e6, 12.5e6))
  expect layout.main.scale() == 1.0 / 25_000.0
  expect drawn.min_x.is_near(288.0, 1e-9) and drawn.max_x.is_near(888.0, 1e-9)
}

test "an exact fit keeps its round scale beside either kind of panel" {
  panel = each(fixed(0.0, 0.0, 376.0, 100.0), Panel.floating(364.0, 200.0))
  expect rounded([land(0.0, 0.0, 500.0, 500.0)], 0, [panel]).main.scale() == 1.0
}

test "a sheet that doesn't quite fit at a round scale goes down a step" {
  layout = rounded([land(0.0, 0.0, 500.0, 500.0)], 0, [fixed(0.0, 0.0, 376.1, 100.0)])
  expect layout.main.scale() == 1.0 / 1.5
}

test "with no padding, a sheet may touch a strip at a round scale, but no other panel" {
  (panel, scale) = each(
    (fixed(0.0, 0.0, 300.0, 100.0), 1.0 / 1.5),
    (fixed(0.0, 0.0, 299.9, 100.0), 1.0),
    (fixed(0.0, 0.0, 300.0, 600.0), 1.0),
  )
  options = Options { round_scale: true, padding: 0.0 }
  expect arrange([land(0.0, 0.0, 600.0, 600.0)], page, 0, options, [panel]).main.scale() == scale
}

// Panels that leave a gap across the frame, for a sheet that's too tall to pass above or below
// them.
fn panels_around(edit rng: random.Rng, gap: F64, padding: F64) -> List<Panel> {
  rest = 900.0 - gap
  height = 200.0 + rng.float() * 150.0
  left = rest * (0.2 + 0.6 * rng.float())
  match rng.below(5) {
    0 => [fixed(0.0, 0.0, rest, height)]
    1 => [fixed(gap, 600.0 - height, 900.0, 600.0)]
    2 => [:floating(rest - padding, height)]
    3 => [fixed(0.0, 0.0, left, height), fixed(left + gap, 0.0, 900.0, height)]
    else => [fixed(0.0, 100.0, left, 500.0), :floating(rest - left - padding, height)]
  }
}

test "a sheet gets a round scale just when it fits between the panels, with its padding" (
  seed: u32,
) {
  set_time_limit(120s)
  var rng = random.new(seed)
  units = [1.0, 1.5, 2.0, 2.5, 3.0, 4.0, 5.0, 6.0, 8.0][rng.below(9)] * [1.0, 1e4][rng.below(2)]
  options = Options { round_scale: true, padding: [0.005, 0.02][rng.below(2)] }
  padding = options.padding * 600.0
  (width, height) = (F64(400 + rng.below(300)), F64(450 + rng.below(100)))
  spare = [0.0, 0.0, 0.01, -0.01][rng.below(4)]
  panels = panels_around(edit rng, width + 2.0 * padding + spare, padding)

  sheet = land(0.0, 0.0, width * units, height * units)
  scale = arrange([sheet], page, 0, options, panels).main.scale() * units
  expect if spare >= 0.0 { scale.is_near(1.0, 1e-12) } else { scale < 0.9 }
}

test "an exact fit keeps its inset, at the main view's round scale" {
  drawing = [land(0.0, 0.0, 500.0, 500.0), land(-9000.0, 400.0, each(100.0, 40.0), 40.0)]
  layout = rounded(drawing, 1, [fixed(0.0, 0.0, 376.0, 100.0)])
  expect layout.main.scale() == 1.0 and layout.insets[0].relative_scale.is_near(1.0, 1e-12)
}

// The ground's cells are too coarse to tell, and may cost the unrounded scale about 1%.
test "an L that just fits around a legend gets its round scale, if it was within 0.1%" {
  set_time_limit(120s)
  var close_count = 0
  for step in 0..12 {
    arm = 400.0 + F64(step) * 0.5
    ell = [land(0.0, 0.0, 700.0, 100.0), land(0.0, 0.0, arm, 500.0)]
    panels: List<Panel> = [fixed(arm + 24.0, 200.0, 900.0, 600.0)]
    if laid_out(ell, 0, panels).main.scale() >= 0.999 {
      close_count += 1
      expect rounded(ell, 0, panels).main.scale() == 1.0
    }
  }

  expect close_count > 0
}
