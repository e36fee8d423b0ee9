import insets { Feature, Options, Role, Shape }
import random
import ./support/cases { Case }
import ./support/drawings {
  arrange, island, laid_out, land, mainland, path, plain_mainland, square_frame, town, wide,
}
import ./support/measures { is_at_least }

test "remote islands move to an inset on their own side" {
  x = each(-900.0, 900.0)
  layout =
    arrange([plain_mainland, land(x, 0.0, 10.0, 10.0), land(x + 20.0, 0.0, 5.0, 5.0)], wide, 3)
  [inset] = layout.insets else panic("expected one inset")
  expect layout.main.scale() == 4.8 and layout.main.subjects == [0] and layout.enlargement > 4.0
  expect inset.view.subjects == [1, 2] and inset.view.shown == [1, 2] and layout.omitted.is_empty()
  expect inset.relative_scale.is_near(1.0, 1e-9)
  expect inset.reason is :outlying(gain) and gain.is_near(layout.enlargement, 1e-9)
  expect (inset.view.box.center().x > 500.0) == (x > 0.0)
  expect inset.locator.has(layout.main.transform.apply(inset.view.window().center()))
}

// With the island, the drawing is 245 wide and fits at a scale of 4, so the gain is 20%.
test "an island only moves if the gain reaches the margin" {
  drawing = [plain_mainland, land(240.0, 0.0, 5.0, 5.0)]
  expect arrange(drawing, wide, 1, Options { margin: 0.19 }).insets.size == 1
  expect arrange(drawing, wide, 1, Options { margin: 0.21 }).insets.is_empty()
}

test "an optional island is only left out if the gain reaches the margin" {
  drawing = [plain_mainland, Feature { ..land(240.0, 0.0, 5.0, 5.0, :optional), importance: 0.01 }]
  expect arrange(drawing, wide, 0, Options { margin: 0.19 }).omitted == [1]
  expect arrange(drawing, wide, 0, Options { margin: 0.21 }).omitted.is_empty()
}

test "an island that costs nothing stays, even with no margin" {
  layout = arrange([plain_mainland, land(180.0, 0.0, 5.0, 5.0)], wide, 1, Options { margin: 0.0 })
  expect layout.insets.is_empty()
}

test "with one inset, the island that costs most gets it" {
  drawing = [plain_mainland, land(-200.0, 0.0, 5.0, 5.0), land(900.0, 0.0, 5.0, 5.0)]
  expect arrange(drawing, wide, 0).insets.is_empty()
  expect arrange(drawing, wide, 1).insets.map(inset => inset.view.subjects) == [[2]]
  expect arrange(drawing, wide, Int.max_value()).insets.size == 2
}

test "an inset goes in a bay, within the mainland's bounds" {
  corners = [(0.0, 0.0), (100.0, 0.0), (100.0, 100.0), (50.0, 100.0), (50.0, 50.0), (0.0, 50.0)]
  layout =
    arrange([Feature { shape: Shape.polygon(path(corners)) }, town(900.0, 0.0)], square_frame, 1)
  expect layout.main.scale() == 4.8
  expect layout.insets[0].view.box.max_x < 250.0 and layout.insets[0].view.box.min_y > 250.0
}

test "a main view that fills the frame gives up a little, and the margin counts that" {
  far = arrange([plain_mainland, town(900.0, 0.0)], square_frame, 1)
  expect far.insets.size == 1 and 3.6 < far.main.scale() < 4.0

  // This would gain 30% if the inset took no room.
  expect arrange([plain_mainland, town(130.0, 0.0)], square_frame, 1).insets.is_empty()
}

test "a large territory is drawn smaller, and a speck larger" {
  layout =
    arrange([plain_mainland, land(-900.0, 0.0, 80.0, 80.0), land(900.0, 0.0, 0.1, 0.1)], wide, 2)
  expect 0.25 <= layout.insets[0].relative_scale < 1.0 and layout.insets[1].relative_scale > 50.0
}

test "far-flung islands share an inset only if they have to" {
  drawing = [plain_mainland, land(5000.0, 0.0, 5.0, 5.0), land(5000.0, 600.0, 5.0, 5.0)]
  expect arrange(drawing, wide, 1).insets.map(inset => inset.view.subjects) == [[1, 2]]
  expect arrange(drawing, wide, 2).insets.size == 2
}

test "an optional island gets an inset if there's one to spare, and is otherwise left out" {
  drawing = [plain_mainland, land(900.0, 0.0, 5.0, 5.0, :optional)]
  expect arrange(drawing, wide, 1).omitted.is_empty()
  without = arrange(drawing, wide, 0)
  expect without.omitted == [1] and without.main.scale() == 4.8
}

test "an important optional island isn't left out for a small gain" {
  remote = Feature { ..land(300.0, 0.0, 5.0, 5.0, :optional), importance: 5.0 }
  expect arrange([plain_mainland, remote], wide, 0).omitted.is_empty()
}

test "an inset covers the less important of two optional features" {
  importance = each(0.1, 10.0)
  drawing = [
    Feature { ..plain_mainland, importance: 1000.0 },
    Feature { ..land(-52.0, 0.0, 52.0, 100.0, :optional), importance },
    land(100.0, 0.0, 52.0, 100.0, :optional),
    town(5000.0, 0.0),
  ]
  expect arrange(drawing, wide, 1).omitted == [if importance < 1.0 { 1 } else { 2 }]
}

test "the main view slides over to keep an inset on its own side" {
  x = each(-900.0, 900.0)
  layout = arrange([land(0.0, 0.0, 80.0, 100.0), town(x, 50.0)], square_frame, 1)
  expect layout.main.scale() == 4.8 and (layout.insets[0].view.box.center().x > 250.0) == (x > 0.0)
}

// The wedge is nowhere near the frame, but its edges are so long that rounding loses their ends.
test "a vast outlying area doesn't cost the drawing its insets" {
  wedge = Shape.polygon(path([(1e20, -1e20), (300.0, 99.0), (2e20, -1e20)]))
  drawing = [
    Feature { ..plain_mainland, importance: 1e50 },
    Feature { shape: wedge },
    town(-1e24, 0.0),
  ]
  layout = arrange(drawing, wide, 3)
  expect layout.main.scale() == 4.8 and layout.insets.size == 2
}

test "a minor optional island is left out, with insets to spare, if room would cost too much" {
  importance = each(0.01, 1.0)
  remote = Feature { ..land(900.0, 0.0, 5.0, 5.0, :optional), importance }
  expect arrange([plain_mainland, remote], square_frame, 3).omitted.size
    == if importance < 1.0 { 1 } else { 0 }
}

test "a chain of islands that starts near the mainland has a locator that's partly in the frame" {
  chain = List.filled_by(8, at => land(140.0 + F64(at) * 20.0, 0.0, 3.0, 3.0))
  layout = arrange([mainland] + chain, wide, 3)
  [inset] = layout.insets else panic("expected one inset")
  expect inset.locator.min_x < 1000.0 < inset.locator.max_x
}

// Each island is on its own side, nearer to the mainland than to another, so it's a group by
// itself.
test "each optional island that's left out earns the margin by itself" (seed: u32) {
  set_time_limit(120s)
  var rng = random.new(seed), features: List<Feature> = [land(-50.0, -50.0, 100.0, 100.0)]
  for (x, y) in [(1.0, 0.0), (-1.0, 0.0), (0.0, 1.0), (0.0, -1.0)] {
    distance = 55.0 + [30.0, 100.0, 1000.0][rng.below(3)] * rng.float()
    role = [Role.optional, :optional, :required, :backdrop][rng.below(4)]
    features.push(Feature { ..town(x * distance, y * distance), importance: 0.01, role })
  }

  case = Case(features, [wide, square_frame][rng.below(2)], rng.below(3), Options {
    margin: rng.float(),
  })

  case.check()
  main = case.layout.main
  for at in case.layout.omitted {
    if not main.subjects.has(at) {
      expect is_at_least(main.scale() / case.fit(main.subjects + [at]), 1.0 + case.options.margin)
    }
  }
}

test "an optional ferry line ties an island to the mainland, unless it's a backdrop" {
  line = Shape.line(path([(100.0, 5.0), (900.0, 5.0)]))
  ferry = Feature { shape: line, importance: 1e-6, role: :optional }
  tied = laid_out([mainland, island(900.0), ferry], 1)
  expect tied.insets.is_empty() and tied.main.scale().is_near(0.9626, 5e-5)

  free = laid_out([mainland, island(900.0), Feature { ..ferry, role: :backdrop }], 1)
  expect free.insets.map(inset => inset.view.subjects) == [[1]] and free.main.scale() == 5.76
}
