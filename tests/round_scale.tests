import insets { Feature, Frame, Layout, Options, Panel, Point, Rect, Shape }
import ./support/drawings {
  arrange, block, fixed, island, laid_out, land, mainland, mainland_sized, page, path, positions,
  rect, rounded, town,
}

fn drawn_mainland(layout: Layout) -> Rect {
  layout.main.transform.apply_to_rect(rect(0.0, 0.0, 100.0, 100.0))
}

test "the main view goes down to the next round scale, and stays centered" {
  layout = rounded([mainland])
  expect layout.main.scale() == 5.0 and drawn_mainland(layout) == rect(200.0, 50.0, 700.0, 550.0)
  expect layout.enlargement.is_near(0.868, 5e-4)
  expect arrange([mainland], page, 0).main.scale() == 5.76
}

test "a scale that's already round stays" {
  (side, units) = each((576.0, 1.0), (864.0, 1.5), (1728.0, 3.0))
  layout = rounded([mainland_sized(side, side)])
  expect layout.main.scale() == 1.0 / units and layout.enlargement == 1.0
}

expect rounded([mainland_sized(577.0, 577.0)]).main.scale() == 1.0 / 1.5
expect rounded([mainland_sized(4700.0, 4700.0)]).main.scale() == 1.0 / 10.0
expect rounded([mainland_sized(14_000_000.0, 14_000_000.0)]).main.scale() == 1.0 / 25_000.0
expect rounded([mainland_sized(0.001, 0.001)]).main.scale() == 500_000.0

test "a lone point is centered at a scale of 1" {
  main = rounded([town(7.0, 7.0)]).main
  expect main.scale() == 1.0
  expect main.transform.apply(Point { x: 7.0, y: 7.0 }) == Point { x: 450.0, y: 300.0 }
}

test "an outlying inset and its gain take the round scale" {
  layout = rounded([mainland, island(900.0)], 1)
  expect layout.main.scale() == 5.0 and layout.enlargement.is_near(5.194, 5e-4)
  expect layout.insets is [inset] and inset.view.subjects == [1] and inset.relative_scale == 1.0
  expect layout.insets[0].reason == :outlying(layout.enlargement)
}

test "the same group and patch get insets" {
  layout = rounded([mainland, island(900.0)] + block(90.0, 90.0, 5, 0.5), 2)
  expect layout.main.scale() == 5.0 and layout.insets.size == 2
  expect layout.insets[0].reason is :outlying(_) and layout.insets[0].view.subjects == [1]
  expect layout.insets[1].reason is :crowded and layout.insets[1].view.subjects == positions(2, 27)
}

test "beside a strip, the main view is centered in what's left" {
  thin = rounded([mainland], 0, [fixed(0.0, 0.0, 900.0, 50.0)])
  expect thin.main.scale() == 5.0 and drawn_mainland(thin) == rect(200.0, 75.0, 700.0, 575.0)

  thick = rounded([mainland], 0, [fixed(0.0, 0.0, 900.0, 100.0)])
  expect thick.main.scale() == 4.0 and drawn_mainland(thick) == rect(250.0, 150.0, 650.0, 550.0)
}

test "a main view that shrank for a panel goes down from there" {
  layout = rounded([mainland], 0, [fixed(100.0, 100.0, 900.0, 600.0)])
  expect layout.main.scale() == 1.0 / 1.5
}

test "a drawing that fills the frame at a round scale keeps it, with any padding" {
  (units, padding) = (each(1.5, 3.0, 10.0, 25_000.0, 1e5), each(0.0, 0.02))
  height = each(210.0, 297.0, 420.0, 594.0, 841.0)
  side = height * (1.0 - 2.0 * padding) * units
  frame = Frame { width: 1000.0, height }
  scale = arrange([mainland_sized(side, side)], frame, 0, Options {
    round_scale: true,
    padding,
  }).main.scale()

  expect scale == 1.0 / units or padding == 0.0 and (scale * units).is_near(1.0, 1e-15)
}

test "a main view that slid to an edge stays there, at exactly its scale" {
  drawing = [mainland, land(-900.0, 0.0, 48.0, 48.0)]
  before = arrange(drawing, page, 1)
  expect drawn_mainland(before).max_x.is_near(888.0, 1e-9) and before.insets[0].relative_scale < 0.9

  // The smaller main view also leaves the inset room for its scale.
  layout = rounded(drawing, 1)
  expect drawn_mainland(layout) == rect(388.0, 50.0, 888.0, 550.0) and layout.main.scale() == 5.0
  expect layout.insets[0].relative_scale.is_near(1.0, 1e-12)
}

test "an island that had the main view's scale doesn't become a speck" {
  drawing = [mainland, land(900.0, 0.0, 5.4, 5.4)]
  expect arrange(drawing, page, 1).insets[0].relative_scale == 1.0
  expect rounded(drawing, 1).insets[0].relative_scale == 1.0
}

test "a group goes back if it misses the margin at the round scale" {
  near = Feature { ..island(190.0), role: each(:required, :optional) }
  expect arrange([mainland, near], page, 1).main.subjects == [0]

  // Its gain would be 5 / 4.38.
  layout = rounded([mainland, near], 1)
  expect layout.insets.is_empty() and layout.main.shown == [0, 1] and layout.main.scale() == 4.0
  expect drawn_mainland(layout) == rect(50.0, 100.0, 450.0, 500.0)

  kept = arrange([mainland, near], page, 1, Options { round_scale: true, margin: 0.14 }).main
  expect kept.subjects == [0] and kept.scale() == 5.0
}

test "the other groups and patches then keep their insets" {
  drawing = [mainland, island(190.0), land(0.0, 9000.0, 10.0, 10.0)] + block(90.0, 90.0, 5, 0.5)
  expect arrange(drawing, page, 3).insets.size == 3

  layout = rounded(drawing, 3)
  expect layout.main.scale() == 4.0
  expect layout.insets.map(inset => inset.view.subjects) == [[2], positions(3, 28)]
}

test "where two groups miss the margin, the nearer goes back, and the other may then earn it" {
  drawing = [mainland, island(215.0), island(-100.0)]
  expect arrange(drawing, page, 2, Options { margin: 0.3 }).insets.size == 2

  layout = arrange(drawing, page, 2, Options { round_scale: true, margin: 0.3 })
  expect layout.main.subjects == [0, 2] and layout.main.scale() == 4.0
}

test "an inset moves off a group that the smaller map brings into the frame" {
  reef = rect(-150.0, 0.0, -35.0, 2.0)
  drawing = [
    mainland_sized(120.0, 120.0),
    Feature { ..land(-150.0, 0.0, 115.0, 2.0), importance: 0.01 },
  ]
  before = arrange(drawing, page, 1)
  layout = rounded(drawing, 1)
  drawn = layout.main.transform.apply_to_rect(reef)
  expect layout.main.scale() == 4.0 and drawn.overlaps(before.insets[0].view.box)
  expect layout.insets is [inset] and drawn.is_apart_from(inset.view.box)

  // The main view had slid to the right edge, and stays there.
  for main in [before.main, layout.main] {
    expect main.transform.apply(Point { x: 120.0, y: 0.0 }).x.is_near(888.0, 1e-9)
  }
}

// A square with a hole of 60 by 60 in its middle.
const ring = Feature {
  shape: Shape {
    kind: :area,
    paths: mainland.shape.paths + Shape.rectangle(20.0, 20.0, 60.0, 60.0).paths,
  },
}

test "the main view leaves the center only where a panel would cover it there" {
  ell = Feature {
    shape: Shape.polygon(path([
      (0.0, 0.0),
      (100.0, 0.0),
      (100.0, 20.0),
      (20.0, 20.0),
      (20.0, 100.0),
      (0.0, 100.0),
    ])),
  }

  roomy: List<Panel> = [fixed(400.0, 250.0, 900.0, 600.0)]
  expect drawn_mainland(rounded([ell], 0, roomy)) == rect(200.0, 50.0, 700.0, 550.0)

  snug: List<Panel> = [fixed(300.0, 150.0, 900.0, 600.0)]
  expect drawn_mainland(laid_out([ell], 0, snug)) == rect(162.0, 12.0, 738.0, 588.0)
  layout = rounded([ell], 0, snug)
  expect layout.main.scale() == 5.0 and drawn_mainland(layout).min_y <= 38.0
}

test "a floating panel stays where it was, or leaves a hole that has become too small" {
  frame = Frame { width: 700.0, height: 600.0 }
  small: List<Panel> = [:floating(30.0, 200.0)]
  expect arrange([ring], frame, 0, Options { round_scale: true }, small).panels
    == arrange([ring], frame, 0, Options {}, small).panels

  flat: List<Panel> = [:floating(300.0, 60.0)]
  before = arrange([ring], frame, 0, Options {}, flat)
  expect before.main.scale() == 5.76 and drawn_mainland(before).contains(before.panels[0])
  layout = arrange([ring], frame, 0, Options { round_scale: true }, flat)
  expect layout.main.scale() == 5.0 and drawn_mainland(layout).is_apart_from(layout.panels[0])
}

test "the scale goes down by more steps where a fixed panel no longer fits its hole" {
  panels: List<Panel> = [fixed(300.0, 150.0, 600.0, 450.0)]
  expect laid_out([ring], 0, panels).main.scale() == 5.76

  // There's 276 beside the panel.
  expect rounded([ring], 0, panels).main.scale() == 2.5
}
