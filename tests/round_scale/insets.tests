// What a round scale does to the insets, and to the groups that they show.

import insets { Feature, Options, Point }
import ../support/drawings {
  arrange, block, drawn_mainland, island, land, mainland, mainland_sized, page, positions, rect,
  rounded,
}
import ../support/generators { country_from }

test "an outlying inset and its gain take the round scale" {
  layout = rounded([mainland, island(900.0)], 1)
  expect layout.main.scale() == 5.0 and layout.enlargement.is_near(5.194, 5e-4)
  expect layout.insets is [inset] and inset.view.subjects == [1] and inset.relative_scale == 1.0
  expect layout.insets[0].reason == :outlying(layout.enlargement)
}

test "at a round scale, the same group and patch get insets" {
  layout = rounded([mainland, island(900.0)] + block(90.0, 90.0, 5, 0.5), 2)
  expect layout.main.scale() == 5.0 and layout.insets.size == 2
  expect layout.insets[0].reason is :outlying(_) and layout.insets[0].view.subjects == [1]
  expect layout.insets[1].reason is :crowded and layout.insets[1].view.subjects == positions(2, 27)
}

test "a main view that slid to an edge stays there, at exactly its round scale" {
  drawing = [mainland, land(-900.0, 0.0, 48.0, 48.0)]
  before = arrange(drawing, page, 1)
  expect drawn_mainland(before).max_x.is_near(888.0, 1e-9) and before.insets[0].relative_scale < 0.9

  // The smaller main view also leaves the inset room for its scale.
  layout = rounded(drawing, 1)
  expect drawn_mainland(layout) == rect(388.0, 50.0, 888.0, 550.0) and layout.main.scale() == 5.0
  expect layout.insets[0].relative_scale.is_near(1.0, 1e-12)
}

test "rounding doesn't make a speck of an island that had the main view's scale" {
  drawing = [mainland, land(900.0, 0.0, 5.4, 5.4)]
  expect arrange(drawing, page, 1).insets[0].relative_scale == 1.0
  expect rounded(drawing, 1).insets[0].relative_scale == 1.0
}

test "a group goes back if it misses the margin at the round scale" {
  near = Feature { ..island(190.0), role: each(:required, :optional) }
  expect arrange([mainland, near], page, 1).main.subjects == [0]

  // Its gain would be 5 / 4.38.
  layout = rounded([mainland, near], 1)
  expect layout.insets.is_empty() and layout.main.shown == [0, 1] and layout.main.scale() == 4.0
  expect drawn_mainland(layout) == rect(50.0, 100.0, 450.0, 500.0)

  kept = arrange([mainland, near], page, 1, Options { round_scale: true, margin: 0.14 }).main
  expect kept.subjects == [0] and kept.scale() == 5.0
}

test "when rounding puts a group back, the other groups and patches keep their insets" {
  drawing = [mainland, island(190.0), land(0.0, 9000.0, 10.0, 10.0)] + block(90.0, 90.0, 5, 0.5)
  expect arrange(drawing, page, 3).insets.size == 3

  layout = rounded(drawing, 3)
  expect layout.main.scale() == 4.0
  expect layout.insets.map(inset => inset.view.subjects) == [[2], positions(3, 28)]
}

test "if rounding costs two groups the margin, the nearer goes back and the other may earn it" {
  drawing = [mainland, island(215.0), island(-100.0)]
  expect arrange(drawing, page, 2, Options { margin: 0.3 }).insets.size == 2

  layout = arrange(drawing, page, 2, Options { round_scale: true, margin: 0.3 })
  expect layout.main.subjects == [0, 2] and layout.main.scale() == 4.0
}

test "an inset moves off a group that rounding brings into the frame" {
  reef = rect(-150.0, 0.0, -35.0, 2.0)
  drawing = [
    mainland_sized(120.0, 120.0),
    Feature { ..land(-150.0, 0.0, 115.0, 2.0), importance: 0.01 },
  ]
  before = arrange(drawing, page, 1)
  layout = rounded(drawing, 1)
  drawn = layout.main.transform.apply_to_rect(reef)
  expect layout.main.scale() == 4.0 and drawn.overlaps(before.insets[0].view.box)
  expect layout.insets is [inset] and drawn.is_apart_from(inset.view.box)

  // The main view had slid to the right edge, and stays there.
  for main in [before.main, layout.main] {
    expect main.transform.apply(Point { x: 120.0, y: 0.0 }).x.is_near(888.0, 1e-9)
  }
}

test "at a round scale, a reduced inset grows up to an optional mainland, and no farther" {
  large = Feature { ..land(0.0, 0.0, 100.0, 80.0, :optional), importance: 3.0 }
  drawing = [large, land(500.0, 0.0, 30.0, 30.0), land(0.0, -600.0, 10.0, 10.0)]
  layout = rounded(drawing, 2)
  expect layout.main.scale() == 20.0 / 3.0 and layout.omitted.is_empty()
  expect layout.insets.map(inset => inset.view.subjects) == [[1], [2]]
  expect layout.insets[0].view.box.width() > arrange(drawing, page, 2).insets[0].view.box.width()
}

test "an inset that a round scale grows is clear of every feature" (seed: u32) {
  set_time_limit(120s)
  var country = country_from(seed)
  country.features[0].role = :optional
  before = country.layout(round_scale: false)
  layout = country.layout(round_scale: true)
  for inset in layout.insets {
    former = before.insets.first_where(each => each.view.subjects == inset.view.subjects)
      else panic("rounding gives nothing a new inset")
    if inset.view.box.longer_side() > former.view.box.longer_side() + 1e-6 {
      for at in 0..country.features.size {
        expect country.drawn(at, layout).is_apart_from(inset.view.box.grown(11.999))
      }
    }
  }
}
