// A sheet that just fits beside a panel at a round scale gets that scale.

import insets { Options, Panel }
import ./drawings { arrange, fixed, land, page, rect }

const on = Options { round_scale: true }

test "a sheet that just fits beside a legend is drawn at 1:25,000" {
  layout = arrange([land(0.0, 0.0, 15e6, 12.5e6)], page, 0, on, [fixed(0.0, 0.0, 276.0, 120.0)])
  drawn = layout.main.transform.apply_to_rect(rect(0.0, 0.0, 15e6, 12.5e6))
  expect layout.main.scale() == 1.0 / 25_000.0
  expect drawn.min_x.is_near(288.0, 1e-9) and drawn.max_x.is_near(888.0, 1e-9)
}

test "an exact fit keeps its scale beside either kind of panel" {
  panel = each(fixed(0.0, 0.0, 376.0, 100.0), Panel.floating(364.0, 200.0))
  expect arrange([land(0.0, 0.0, 500.0, 500.0)], page, 0, on, [panel]).main.scale() == 1.0
}

test "a sheet that doesn't quite fit goes down a step" {
  layout = arrange([land(0.0, 0.0, 500.0, 500.0)], page, 0, on, [fixed(0.0, 0.0, 376.1, 100.0)])
  expect layout.main.scale() == 1.0 / 1.5
}
