// A territory may be too large for any inset until the main view has shrunk.

import insets { Feature, Options }
import ./drawings { arrange, land, page }

// Alone, it fits the page at a scale of 5.76.
const mainland = Feature { ..land(0.0, 0.0, 100.0, 100.0), importance: 100.0 }

test "the main view shrinks a little to give a large territory an inset" {
  side = each(170.0, 180.0, 200.0)
  layout = arrange([mainland, land(300.0, 0.0, side, side)], page, 1)
  [inset] = layout.insets else panic("expected one inset")
  expect inset.view.subjects == [1] and inset.relative_scale >= 0.25 and layout.enlargement >= 2.5
}

// At its full scale, the main view would be 3.29 times as large.
test "a territory stays if the shrunken main view would miss the margin" {
  layout = arrange([mainland, land(300.0, 0.0, 200.0, 200.0)], page, 1, Options { margin: 2.0 })
  expect layout.insets.is_empty() and layout.enlargement == 1.0
}
