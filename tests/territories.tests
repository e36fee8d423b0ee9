// A territory may be too large for any inset until the main view has shrunk.

import insets { Feature, Options, Role }
import random
import ./support/drawings { arrange, land, mainland, page, town }

test "the main view shrinks a little to give a large territory an inset" {
  side = each(170.0, 180.0, 200.0)
  layout = arrange([mainland, land(300.0, 0.0, side, side)], page, 1)
  [inset] = layout.insets else panic("expected one inset")
  expect inset.view.subjects == [1] and inset.relative_scale >= 0.25 and layout.enlargement >= 2.5
}

// At its full scale, the main view would be 3.29 times as large.
test "a territory stays if the shrunken main view would miss the margin" {
  layout = arrange([mainland, land(300.0, 0.0, 200.0, 200.0)], page, 1, Options { margin: 2.0 })
  expect layout.insets.is_empty() and layout.enlargement == 1.0
}

// A minor optional territory may be left out, so an optional one here has a weighty capital.
test "a territory of any size gets an inset, if some main view plainly allows one" (seed: u32) {
  set_time_limit(120s)
  var rng = random.new(seed)
  side = 100.0 + rng.float() * 280.0
  distance = 300.0 + rng.float() * 500.0
  x = [100.0 + distance, -distance - side][rng.below(2)]
  (role, importance) = [(Role.required, 1.0), (:required, 100.0), (:optional, 100.0)][rng.below(3)]
  capital = Feature { ..town(x + 1.0, 1.0), importance, role }
  drawing = [mainland, land(x, 0.0, side, side, role), capital, town(1.0, 1.0)]

  // The largest inset has 246 inside it, and may have a quarter of the main view's scale. The two
  // fit side by side. A search by steps may fall short of the largest main view, but not by a
  // fifth.
  sure_scale = 0.8 * min(5.76, 4.0 * 246.0 / side)
  plain_scale = min(876.0 / (100.0 + distance + side), 576.0 / side)
  margin = rng.float() * (sure_scale / plain_scale - 1.0)

  layout = arrange(drawing, page, 1, Options { margin })
  expect layout.insets.map(inset => inset.view.subjects) == [[1, 2]]
  expect layout.main.scale() >= sure_scale
}

// Several other sets of groups would promise more, if only the main view could shrink that far.
test "plans that shrink past the margin don't crowd out one that keeps it" {
  places = [
    (0.0, 0.0, 100.0, 20.0, Role.required),
    (-370.0, -269.0, 343.0, 0.5, :optional),
    (264.0, 359.0, 79.0, 0.4, :optional),
    (34.0, -773.0, 296.0, 0.5, :required),
    (589.0, -104.0, 260.0, 0.2, :optional),
    (353.0, -420.0, 257.0, 0.7, :required),
    (-566.0, 605.0, 144.0, 1.0, :optional),
    (-10.0, 847.0, 78.0, 0.5, :optional),
  ]

  drawing = places.map(((x, y, side, importance, role)) => Feature {
    ..land(x, y, side, side, role),
    importance,
  })

  layout = arrange(drawing, page, 2, Options { margin: 0.537 })
  expect layout.insets.size == 2 and layout.enlargement > 2.0
}
