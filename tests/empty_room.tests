// An outlying inset takes the main view's scale wherever there's empty room for that.

import insets { Feature, Layout, Point }
import ./drawings { arrange, land, page }

fn mainland(width: F64) -> Feature {
  Feature { ..land(0.0, 0.0, width, 100.0), importance: 100.0 }
}

fn expect_full_size(layout: Layout, width: F64, side: F64) {
  [inset] = layout.insets else panic("expected one inset")
  expect layout.main.scale() == 5.76 and inset.relative_scale.is_near(1.0, 1e-9)
  expect inset.view.box.width().is_near(side, 1e-6) and inset.view.box.height().is_near(side, 1e-6)
  expect layout.main.transform.apply(Point { x: width / 2.0, y: 0.0 }).x.is_near(450.0, 1e-6)
}

test "an island to the north or the south has the main view's scale, beside a centered mainland" {
  island = land(20.0, each(-120.0, 120.0, 190.0, 200.0, 240.0, 300.0), 30.0, 30.0)
  expect_full_size(arrange([mainland(60.0), island], page, 1), 60.0, 196.8)
}

test "so does a larger island that's farther off" {
  expect_full_size(arrange([mainland(56.0), land(34.0, 532.0, 36.0, 36.0)], page, 1), 56.0, 231.36)
}
