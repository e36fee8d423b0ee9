// An outlying inset takes the main view's scale wherever there's empty room for that.

import insets { Layout, Point, Rect }
import ./support/drawings { arrange, block, laid_out, land, mainland_sized, page, positions }
import ./support/generators { country_from }
import ./support/measures { gap }

fn expect_full_size(layout: Layout, width: F64, side: F64) {
  [inset] = layout.insets else panic("expected one inset")
  expect layout.main.scale() == 5.76 and inset.relative_scale.is_near(1.0, 1e-9)
  expect inset.view.box.width().is_near(side, 1e-6) and inset.view.box.height().is_near(side, 1e-6)
  expect layout.main.transform.apply(Point { x: width / 2.0, y: 0.0 }).x.is_near(450.0, 1e-6)
}

test "an island to the north or the south has the main view's scale, beside a centered mainland" {
  remote = land(20.0, each(-120.0, 120.0, 190.0, 200.0, 240.0, 300.0), 30.0, 30.0)
  expect_full_size(arrange([mainland_sized(60.0, 100.0), remote], page, 1), 60.0, 196.8)
}

test "a larger island that's farther off has the main view's scale" {
  expect_full_size(
    arrange([mainland_sized(56.0, 100.0), land(34.0, 532.0, 36.0, 36.0)], page, 1),
    56.0,
    231.36,
  )
}

// Whether a box fits anywhere, with the padding around it. The planner tries places a few apart,
// so away from the corners it needs that much to spare.
fn has_room(width: F64, height: F64, taken: [Rect]) -> Bool {
  fits_at([12.0, 888.0 - width], [12.0, 588.0 - height], width, height, taken)
    or fits_at(
      taken.map(box => box.max_x + 12.001) + [12.0],
      taken.map(box => box.max_y + 12.001) + [12.0],
      width + 5.0,
      height + 5.0,
      taken,
    )
}

fn fits_at(xs: [F64], ys: [F64], width: F64, height: F64, taken: [Rect]) -> Bool {
  xs.any(x => ys.any(y => {
    surround = Rect.sized(x, y, width, height).grown(12.0)
    page.rect().grown(1e-6).contains(surround) and taken.all(box => box.is_apart_from(surround))
  }))
}

test "no inset is reduced where its full-size box is allowed, and there's empty room for it" (
  seed: u32,
  round_scale: Bool,
) {
  set_time_limit(120s)
  country = country_from(seed)
  layout = country.layout(round_scale)
  features = List.filled_by(country.features.size, at => country.drawn(at, layout))
  for inset in layout.insets {
    var bounds = features[inset.view.subjects[0]]
    for at in inset.view.subjects { bounds = bounds.union(features[at]) }
    (width, height) = (max(84.0, bounds.width() + 24.0), max(84.0, bounds.height() + 24.0))
    if inset.relative_scale < 1.0 - 1e-6 and max(width, height) <= 270.0 {
      others = layout.insets.map(other => other.view.box).filter(box => box != inset.view.box)
      expect not has_room(width, height, features + others + layout.panels)
    }
  }
}

// The mainland leaves just the box and its padding, which is less than the ground's cells can tell.
test "the full-size box is found where it only just fits" {
  width = (876.0 - 196.8 - 12.0) / 5.76 - each(1e-6, 0.3)
  layout = arrange([mainland_sized(width, 100.0), land(900.0, 0.0, 30.0, 30.0)], page, 1)
  expect layout.main.scale() == 5.76 and layout.insets[0].relative_scale.is_near(1.0, 1e-9)
}

test "an inset that grows to full size keeps the padding from a patch's locator" {
  drawing =
    [mainland_sized(80.0, 100.0), land(-620.0, 580.0, 40.0, 40.0)] + block(130.0, 99.0, 3, 0.5)
  layout = laid_out(drawing, 2)
  [remote, patch] = layout.insets else panic("expected two insets")
  expect layout.main.scale() == 5.76
  expect patch.reason is :crowded and patch.view.subjects == positions(2, 11)
  expect remote.view.subjects == [1] and remote.relative_scale.is_near(1.0, 1e-9)
  expect gap(remote.view.box, patch.locator) >= 12.0 - 1e-9
}
