// Which round scale the main view gets, and where it's then drawn.

import insets { Frame, Options, Point }
import ../support/drawings {
  arrange, drawn_mainland, fixed, mainland, mainland_sized, page, rect, rounded, town,
}

test "the main view goes down to the next round scale, and stays centered" {
  layout = rounded([mainland])
  expect layout.main.scale() == 5.0 and drawn_mainland(layout) == rect(200.0, 50.0, 700.0, 550.0)
  expect layout.enlargement.is_near(0.868, 5e-4)
  expect arrange([mainland], page, 0).main.scale() == 5.76
}

test "a scale that's already round stays" {
  (side, units) = each((576.0, 1.0), (864.0, 1.5), (1728.0, 3.0))
  layout = rounded([mainland_sized(side, side)])
  expect layout.main.scale() == 1.0 / units and layout.enlargement == 1.0
}

expect rounded([mainland_sized(577.0, 577.0)]).main.scale() == 1.0 / 1.5
expect rounded([mainland_sized(4700.0, 4700.0)]).main.scale() == 1.0 / 10.0
expect rounded([mainland_sized(14_000_000.0, 14_000_000.0)]).main.scale() == 1.0 / 25_000.0
expect rounded([mainland_sized(0.001, 0.001)]).main.scale() == 500_000.0

test "with round_scale, a lone point is still centered at a scale of 1" {
  main = rounded([town(7.0, 7.0)]).main
  expect main.scale() == 1.0
  expect main.transform.apply(Point { x: 7.0, y: 7.0 }) == Point { x: 450.0, y: 300.0 }
}

test "beside a strip, a rounded main view is centered in what's left" {
  thin = rounded([mainland], 0, [fixed(0.0, 0.0, 900.0, 50.0)])
  expect thin.main.scale() == 5.0 and drawn_mainland(thin) == rect(200.0, 75.0, 700.0, 575.0)

  thick = rounded([mainland], 0, [fixed(0.0, 0.0, 900.0, 100.0)])
  expect thick.main.scale() == 4.0 and drawn_mainland(thick) == rect(250.0, 150.0, 650.0, 550.0)
}

test "a main view that shrank for a panel is rounded down from there" {
  layout = rounded([mainland], 0, [fixed(100.0, 100.0, 900.0, 600.0)])
  expect layout.main.scale() == 1.0 / 1.5
}

test "a drawing that fills the frame at a round scale keeps it, with any padding" {
  (units, padding) = (each(1.5, 3.0, 10.0, 25_000.0, 1e5), each(0.0, 0.02))
  height = each(210.0, 297.0, 420.0, 594.0, 841.0)
  side = height * (1.0 - 2.0 * padding) * units
  frame = Frame { width: 1000.0, height }
  scale = arrange([mainland_sized(side, side)], frame, 0, Options {
    round_scale: true,
    padding,
  }).main.scale()

  expect scale == 1.0 / units or padding == 0.0 and (scale * units).is_near(1.0, 1e-15)
}
