import insets { Feature, Frame, Layout, Options, Panel, Rect, Shape }
import ./support/drawings {
  arrange, block, fixed, island, laid_out, land, mainland, page, path, positions, rect, town, wide,
}
import ./support/generators { Budget, drawing_with_parts }

const ell = Feature {
  shape: Shape.polygon(path([
    (0.0, 0.0),
    (146.0, 0.0),
    (146.0, 48.0),
    (73.0, 48.0),
    (73.0, 96.0),
    (0.0, 96.0),
  ])),
  importance: 100.0,
}

const with_island_and_downtown = [mainland, island(900.0)] + block(90.0, 90.0, 5, 0.5)

fn has_one_gain(layout: Layout, expected: F64) -> Bool {
  layout.insets is [inset] and inset.reason is :outlying(gain) and (gain - expected).abs() < 5e-4
}

test "the main view stays, slides or shrinks for a fixed panel, as it must" {
  alone = laid_out([mainland], 0, []).main
  expect laid_out([mainland], 0, [fixed(0.0, 0.0, 120.0, 100.0)]).main == alone

  slid = laid_out([mainland], 0, [fixed(0.0, 0.0, 250.0, 100.0)]).main
  expect slid.scale().is_near(5.76, 1e-9) and 262.0 <= slid.transform.offset().x < 262.001

  shrunk = laid_out([mainland], 0, [fixed(100.0, 100.0, 900.0, 600.0)])
  expect 0.759 <= shrunk.main.scale() <= 0.76 + 1e-9 and shrunk.main.box == page.rect()
}

test "the main view slides to an exact fit between two panels" {
  panels: List<Panel> = [fixed(0.0, 0.0, 201.0, 100.0), fixed(801.0, 500.0, 900.0, 600.0)]
  main = laid_out([mainland], 0, panels).main
  expect main.scale().is_near(5.76, 1e-9) and main.transform.offset().x.is_near(213.0, 1e-9)
}

test "a lone point slides out from under a panel, at a scale of 1" {
  main = laid_out([town(0.0, 0.0)], 0, [fixed(430.0, 200.0, 600.0, 400.0)]).main
  expect main.scale() == 1.0 and main.transform.offset().x.is_near(418.0, 1e-9)
}

test "the margin is measured after the main view has shrunk for a panel" {
  drawing = [mainland, island(190.0)]
  expect has_one_gain(laid_out(drawing, 1, []), 1.315)

  layout = laid_out(drawing, 1, [fixed(0.0, 0.0, 400.0, 100.0)])
  expect layout.insets.is_empty() and layout.main.scale().is_near(4.38, 1e-9)
  expect layout.enlargement.is_near(1.0, 1e-9)
}

test "a group still moves where the floor has given way" {
  layout = laid_out([mainland, island(9000.0)], 1, [fixed(150.0, 150.0, 900.0, 600.0)])
  expect layout.insets.size == 1 and 1.25 <= layout.main.scale() <= 1.26 + 1e-9
}

test "a panel covers a point only if it's optional, and that pays" {
  panels: List<Panel> = [fixed(700.0, 400.0, 900.0, 600.0)]
  minor = Feature { ..town(130.0, 80.0), importance: 0.001, role: :optional }
  covered = laid_out([ell, minor], 0, panels)
  expect covered.main.scale().is_near(6.0, 1e-9) and covered.main.shown == [0]
  expect covered.omitted == [1]

  kept = each(Feature { ..minor, role: :required }, Feature { ..minor, importance: 50.0 })
  shown = laid_out([ell, kept], 0, panels)
  expect 5.0 <= shown.main.scale() <= 5.2 and shown.main.shown == [0, 1]
  expect shown.omitted.is_empty()
}

test "a floating panel sits in a bay, and else the main view shrinks for it" {
  legend: List<Panel> = [:floating(300.0, 200.0)]
  in_bay = laid_out([ell], 0, legend)
  expect in_bay.main.scale().is_near(6.0, 1e-9)
    and in_bay.panels == [rect(588.0, 388.0, 888.0, 588.0)]

  beside = laid_out([land(0.0, 0.0, 146.0, 96.0)], 0, legend)
  expect 3.86 <= beside.main.scale() <= 3.87
  expect beside.enlargement.is_near(beside.main.scale() / 6.0, 1e-9)
}

test "a floating panel sits in a hole that's only a little larger" {
  paths =
    Shape.rectangle(0.0, 0.0, 146.0, 96.0).paths + Shape.rectangle(31.0, 22.0, 57.0, 40.0).paths
  layout = laid_out([Feature { shape: Shape { kind: :area, paths } }], 0, [:floating(300.0, 200.0)])
  expect layout.main.scale().is_near(6.0, 1e-9)
}

test "a floating panel may sit where an area's rings overlap, but not where two features do" {
  halves = [land(0.0, 0.0, 100.0, 96.0), land(46.0, 0.0, 100.0, 96.0)]
  rings = Shape { kind: :area, paths: halves[0].shape.paths + halves[1].shape.paths }
  legend: List<Panel> = [:floating(200.0, 150.0)]
  layout = laid_out([Feature { shape: rings }], 0, legend)
  expect layout.main.scale().is_near(6.0, 1e-9)
  expect 288.0 <= layout.panels[0].min_x and layout.panels[0].max_x <= 612.0

  expect 4.5 <= laid_out(halves, 0, legend).main.scale() <= 4.55
}

test "floating panels take the corners first" {
  corners = laid_out([mainland], 0, List.filled(4, Panel.floating(100.0, 50.0))).panels
  expect corners.map(box => (box.min_x, box.min_y)).sorted_by(corner => corner)
    == [(12.0, 12.0), (12.0, 538.0), (788.0, 12.0), (788.0, 538.0)]
}

test "floating panels as wide as the room stack up from its ends" {
  layout = laid_out([town(0.0, 0.0)], 0, List.filled(3, Panel.floating(876.0, 47.0)))
  expect layout.panels.map(box => box.min_y) == [12.0, 541.0, 71.0]
}

test "a floating panel takes a place that it was sized to fit exactly" {
  layout = laid_out([mainland], 0, [fixed(0.0, 0.0, 300.0, 200.0), :floating(288.0, 376.0)])
  expect layout.main.scale().is_near(5.76, 1e-9)
    and layout.panels[1] == rect(12.0, 212.0, 300.0, 588.0)
}

test "panels come back in order, and leave room for both kinds of inset" {
  panels: List<Panel> = [
    :floating(120.0, 200.0),
    fixed(780.0, 0.0, 900.0, 200.0),
    :floating(120.0, 40.0),
  ]
  layout = laid_out(with_island_and_downtown, 2, panels)
  expect layout.panels.map(box => (box.width().round(), box.height().round()))
    == [(120.0, 200.0), (120.0, 200.0), (120.0, 40.0)]
  expect layout.panels[1] == rect(780.0, 0.0, 900.0, 200.0)
    and layout.main.scale().is_near(5.76, 1e-9)
  expect layout.insets.map(inset => inset.reason is :crowded) == [false, true]
  expect layout.insets.map(inset => inset.view.subjects) == [[1], positions(2, 27)]
}

test "a strip leaves the views of a smaller frame" {
  drawing = [mainland, island(170.0)]
  expect laid_out(drawing, 1, []).insets.is_empty()

  layout = laid_out(drawing, 1, [fixed(600.0, 0.0, 900.0, 600.0)])
  expect layout.main.box == rect(0.0, 0.0, 600.0, 600.0) and has_one_gain(layout, 1.386)
  smaller = arrange(drawing, Frame { width: 600.0, height: 600.0 }, 1)
  expect layout == Layout { ..smaller, panels: [rect(600.0, 0.0, 900.0, 600.0)] }
}

test "a panel may be a strip of what another leaves, in either order" {
  var panels: List<Panel> = [fixed(700.0, 60.0, 900.0, 600.0), fixed(12.0, 12.0, 888.0, 60.0)]
  if each(true, false) { panels.reverse() }
  expect laid_out([mainland, island(170.0)], 1, panels).main.box == rect(0.0, 60.0, 700.0, 600.0)
}

test "under a strip, padding and inset sizes are still shares of the whole frame" {
  layout = laid_out([mainland, island(900.0)], 1, [fixed(0.0, 0.0, 900.0, 300.0)])
  expect layout.main.scale().is_near(2.76, 1e-9) and layout.insets[0].view.box.min_y >= 312.0
  expect layout.insets[0].view.box.height().is_near(84.0, 1e-9)
}

test "with no padding, a feature reaches a strip's edge and is still shown" {
  layout = arrange([mainland], page, 0, Options { padding: 0.0 }, [fixed(0.0, 0.0, 900.0, 100.0)])
  expect layout.main.scale() == 5.0 and layout.main.shown == [0]
}

test "sixteen panels are placed, and seventeen are refused" {
  panels = List.filled(17, Panel.floating(10.0, 10.0))
  expect laid_out([mainland], 0, panels) fails :too_many_panels
  expect laid_out([mainland], 0, panels[..16]).panels.size == 16
}

test "panels that leave no room are refused, whatever the drawing" {
  drawing = if each(true, false) {
    with_island_and_downtown[..1]
  } else {
    with_island_and_downtown[..]
  }

  max_insets = each(0, 4)
  (large, half) = (Panel.floating(800.0, 400.0), Panel.floating(800.0, 200.0))
  expect laid_out(drawing, max_insets, [:fixed(page.rect())]) fails :no_room_for_panels
  expect laid_out(drawing, max_insets, [large, large]) fails :no_room_for_panels
  expect laid_out(drawing, max_insets, [:floating(890.0, 50.0)]) fails :no_room_for_panels
  expect laid_out(drawing, max_insets, [half, half]).panels.size == 2
}

// The bay is where a panel would go first, but only the bay is large enough for the territory.
test "a floating panel leaves an inset the only place that suits it" {
  outline = [(0.0, 0.0), (146.0, 0.0), (146.0, 50.0), (100.0, 50.0), (100.0, 96.0), (0.0, 96.0)]
  lake = Shape.rectangle(20.0, 20.0, 30.0, 30.0).paths
  drawing = [
    Feature { shape: Shape { kind: :area, paths: lake + [path(outline)] }, importance: 10.0 },
    land(900.0, 900.0, 36.0, 36.0),
  ]
  alone = laid_out(drawing, 1, [])
  layout = laid_out(drawing, 1, [:floating(100.0, 100.0)])
  expect alone.insets.size == 1 and layout == Layout { ..alone, panels: layout.panels }
}

test "a floating panel leaves a patch's locator in sight" {
  corners = [town(0.0, 0.0), town(0.0, 96.0), town(146.0, 0.0), town(146.0, 96.0)]
  drawing = corners + block(each(5.0, 140.0), each(5.0, 90.0), 5, 0.2)
  layout = arrange(drawing, page, 1, Options { margin: 1e6 }, [
    :floating(60.0, 10.0),
    :floating(200.0, 200.0),
  ])
  expect layout.insets.size == 1 and layout.main.scale().is_near(6.0, 1e-9)
}

// A patch's locator may reach past a frame's edge but not under a strip, so those are turned off.
test "beside a strip, any drawing has the views of a smaller frame" (seed: u32, budget: Budget) {
  set_time_limit(120s)
  options = Options { min_spacing: 0.0 }
  strip = Rect.sized(700.0, 0.0, 300.0, 500.0)
  smaller =
    arrange(drawing_with_parts(seed), Frame { width: 700.0, height: 500.0 }, budget, options)
  expect arrange(drawing_with_parts(seed), wide, budget, options, [:fixed(strip)])
    == Layout { ..smaller, panels: [strip] }
}
