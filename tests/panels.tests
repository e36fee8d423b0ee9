// The page is 900 by 600, so the padding is 12.

import insets { Feature, Frame, Layout, Options, Panel, Rect }
import ./drawings { arrange, block, fixed, land, page, rect }

const square = Feature { ..land(0.0, 0.0, 100.0, 100.0), importance: 100.0 }

fn island(x: F64) -> Feature { land(x, 0.0, 10.0, 10.0) }

const with_island_and_downtown = [square, island(900.0)] + block(90.0, 90.0, 5, 0.5)

fn laid_out(features: [Feature], max_insets: Int, panels: [Panel]) -> Layout {
  arrange(features, page, max_insets, Options {}, panels)
}

fn has_one_gain(layout: Layout, expected: F64) -> Bool {
  layout.insets is [inset] and inset.reason is :outlying(gain) and (gain - expected).abs() < 5e-4
}

test "a strip leaves the views of a smaller frame" {
  drawing = [square, island(170.0)]
  expect laid_out(drawing, 1, []).insets.is_empty()

  layout = laid_out(drawing, 1, [fixed(600.0, 0.0, 900.0, 600.0)])
  expect layout.main.box == rect(0.0, 0.0, 600.0, 600.0) and has_one_gain(layout, 1.386)
  smaller = arrange(drawing, Frame { width: 600.0, height: 600.0 }, 1)
  expect layout == Layout { ..smaller, panels: [rect(600.0, 0.0, 900.0, 600.0)] }
}

test "a panel may be a strip of what another leaves, in either order" {
  var panels: List<Panel> = [fixed(700.0, 60.0, 900.0, 600.0), fixed(12.0, 12.0, 888.0, 60.0)]
  if each(true, false) { panels.reverse() }
  expect laid_out([square, island(170.0)], 1, panels).main.box == rect(0.0, 60.0, 700.0, 600.0)
}

test "under a strip, padding and inset sizes are still shares of the whole frame" {
  layout = laid_out([square, island(900.0)], 1, [fixed(0.0, 0.0, 900.0, 300.0)])
  expect layout.main.scale().is_near(2.76, 1e-9) and layout.insets[0].view.box.min_y >= 312.0
  expect layout.insets[0].view.box.height().is_near(84.0, 1e-9)
}

test "with no padding, a feature reaches a strip's edge and is still shown" {
  layout = arrange([square], page, 0, Options { padding: 0.0 }, [fixed(0.0, 0.0, 900.0, 100.0)])
  expect layout.main.scale() == 5.0 and layout.main.shown == [0]
}

test "a bad panel is named" {
  bad = each(
    Panel.floating(1000.0, 50.0),
    :floating(50.0, 601.0),
    :floating(0.0, 50.0),
    :floating(50.0, -1.0),
    :floating(F64.nan(), 50.0),
    :floating(50.0, F64.infinity()),
    fixed(800.0, 0.0, 950.0, 100.0),
    fixed(0.0, -1.0, 50.0, 100.0),
    fixed(50.0, 0.0, 50.0, 100.0),
    fixed(0.0, 100.0, 50.0, 0.0),
    fixed(0.0, 0.0, F64.nan(), 100.0),
  )
  expect laid_out([square], 0, [:floating(10.0, 10.0), bad]) fails :bad_panel(1)
}

test "sixteen panels are placed, and seventeen are refused" {
  panels = List.filled(17, Panel.floating(10.0, 10.0))
  expect laid_out([square], 0, panels) fails :too_many_panels
  expect laid_out([square], 0, panels[..16]).panels.size == 16
}

test "panels that leave no room are refused, whatever the drawing" {
  drawing = if each(true, false) {
    with_island_and_downtown[..1]
  } else {
    with_island_and_downtown[..]
  }

  max_insets = each(0, 4)
  (large, half) = (Panel.floating(800.0, 400.0), Panel.floating(800.0, 200.0))
  expect laid_out(drawing, max_insets, [:fixed(page.rect())]) fails :no_room_for_panels
  expect laid_out(drawing, max_insets, [large, large]) fails :no_room_for_panels
  expect laid_out(drawing, max_insets, [:floating(890.0, 50.0)]) fails :no_room_for_panels
  expect laid_out(drawing, max_insets, [half, half]).panels.size == 2
}
