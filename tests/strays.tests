// An optional point of almost no importance shouldn't cost the rest of the map anything.

import insets { Feature, Layout, Options }
import math { tau }
import random
import ./support/drawings {
  arrange, block, island, laid_out, land, mainland, page, positions, sight, stray, town,
}

test "an island keeps its inset, and the stray beyond it is left out" {
  near = each(island(900.0), Feature { ..island(900.0), importance: 20.0, role: :optional })
  (round_scale, scale) = each((false, 5.76), (true, 5.0))
  layout = arrange([mainland, near, stray(each(1400.0, 1600.0))], page, 1, Options { round_scale })
  expect layout.main.scale() == scale and layout.omitted == [2]
  expect layout.insets is [inset] and inset.view.subjects == [1] and inset.relative_scale == 1.0
}

test "with no insets, a stray is left out if that earns the margin" {
  far = arrange([mainland, island(900.0), stray(1600.0)], page, 0)
  expect far.main.scale().is_near(0.9626, 5e-5) and far.omitted == [2]

  near = arrange([mainland, island(900.0), stray(1000.0)], page, 0)
  expect near.main.scale() == 0.876 and near.omitted.is_empty()
}

test "a stray gets an inset that's spare" {
  layout = arrange([mainland, island(900.0), stray(1600.0)], page, 2)
  expect layout.main.scale() == 5.76
  expect layout.insets.map(inset => inset.view.subjects) == [[1], [2]]
}

// A mainland with some remote places, each of which fits one inset. A place is one island or two,
// and the second may be a long way on.
fn country_with_places(edit rng: random.Rng, place_count: Int) -> List<Feature> {
  var features: List<Feature> = [mainland]
  for (x, y) in [(1.0, 0.0), (0.0, 1.0), (-1.0, 0.0)].first_items(place_count) {
    distance = 700.0 + rng.float() * 500.0
    for farther in [0.0, 20.0 + rng.float() * 140.0].first_items(1 + rng.below(2)) {
      features.push(land(x * (distance + farther), y * (distance + farther), 10.0, 10.0))
    }
  }

  features
}

// It's beyond an island, beside it or on the way to it, and well away from the mainland.
fn stray_from(edit rng: random.Rng, islands: [Feature]) -> Feature {
  corner = islands[rng.below(islands.size)].shape.paths[0][0]
  loop {
    (distance, angle) = (50.0 + rng.float() * 900.0, rng.float() * tau)
    (x, y) = (corner.x + distance * angle.cos(), corner.y + distance * angle.sin())
    if max(x.abs(), y.abs()) > 350.0 { return stray(x, y) }
  }
}

test "wherever strays lie, the map keeps its scale and its islands" (seed: u32) {
  set_time_limit(120s)
  var rng = random.new(seed)
  place_count = 1 + rng.below(3)
  var country = country_with_places(edit rng, place_count)
  if rng.below(3) == 0 {
    for edit place in country[1..] {
      place = Feature { ..place, importance: 20.0, role: :optional }
    }
  }

  strays = List.filled_by(1 + rng.below(2), _ => stray_from(edit rng, country[1..]))
  before = arrange(country, page, place_count)
  layout = arrange(country + strays, page, place_count)
  expect before.omitted.is_empty() and layout.omitted.all(at => at >= country.size)
  expect layout.main.scale() >= before.main.scale()
}

test "wherever a stray lies, it costs a map with no insets less than the margin" (seed: u32) {
  set_time_limit(120s)
  var rng = random.new(seed)
  country = country_with_places(edit rng, 1 + rng.below(3))
  layout = arrange(country + [stray_from(edit rng, country[1..])], page, 0)
  expect layout.main.scale() * 1.2 > arrange(country, page, 0).main.scale()
}

test "the optional part of a remote scatter isn't a stray" {
  var scatter = block(900.0, 0.0, 4, 100.0)
  for edit point in scatter[1..] {
    point = Feature { ..point, importance: 1e-6, role: :optional }
  }

  layout = arrange([mainland] + scatter + [stray(2200.0)], page, each(0, 1))
  views = [layout.main] + layout.insets.map(inset => inset.view)
  expect views.any(view => positions(1, 17).all(at => view.subjects.has(at)))
}

test "an optional neighbor that matters keeps its place in the inset" {
  neighbor = Feature { ..land(940.0, 0.0, 10.0, 10.0, :optional), importance: 5.0 }
  layout = arrange([mainland, island(900.0), neighbor, stray(1600.0)], page, 1)
  expect layout.insets.map(inset => inset.view.subjects) == [[1, 2]] and layout.omitted == [3]
}

test "a stray doesn't give a remote capital the main view" {
  capital = Feature { ..town(900.0, 0.0), importance: each(3000.0, 1e6) }
  strays = [stray(each(1000.0, 1600.0)), stray(900.0, 300.0)]
  layout = arrange([mainland, capital] + strays.first_items(each(1, 2)), page, 1)
  expect layout.main.subjects == [0] and layout.main.scale() == 5.76
  expect layout.insets is [inset] and inset.view.subjects.has(1)
}

test "an optional mainland isn't a stray beside its capital" {
  capital = Feature { ..town(each(50.0, 110.0), 50.0), importance: 1e6 }
  layout = arrange([Feature { ..mainland, role: :optional }, capital, island(900.0)], page, 1)
  expect layout.main.subjects.has(0)
}

const great_capital = Feature { ..town(900.0, 0.0), importance: 1e6 }

fn expect_mainland_in_main_view(layout: Layout, omitted: [Int]) {
  expect layout.main.subjects == [0] and layout.main.scale() == 5.76 and layout.omitted == omitted
  expect layout.insets.map(inset => inset.view.subjects) == [[1]]
}

fn expect_points_in_main_view(layout: Layout, points: [Int]) {
  expect layout.main.subjects == points and layout.main.scale().is_near(8.76, 1e-9)
  expect layout.insets.map(inset => inset.view.subjects) == [[0]] and layout.omitted.is_empty()
}

test "a capital is still a single point while its stray has at most 1% of its importance" {
  trifling = laid_out([mainland, great_capital, sight(1000.0, 0.0, 9999.0)], 1)
  expect_mainland_in_main_view(trifling, omitted: [2])

  weighty = laid_out([mainland, great_capital, sight(1000.0, 0.0, 10_001.0)], 1)
  expect_points_in_main_view(weighty, [1, 2])
}

test "a capital is still a single point with eight strays, and not with nine" {
  eight = laid_out([mainland, great_capital] + List.filled(8, stray(1000.0)), 1)
  expect_mainland_in_main_view(eight, omitted: positions(2, 10))

  nine = laid_out([mainland, great_capital] + List.filled(9, stray(1000.0)), 1)
  expect_points_in_main_view(nine, positions(1, 11))
}

test "a stray is only parted from its island at a quarter of the mainland's side" {
  territory = Feature { ..land(900.0, 0.0, 40.0, 40.0), importance: 20.0 }
  near = laid_out([mainland, territory, stray(964.0)], 1)
  expect near.main.scale() == 5.76 and near.omitted.is_empty()
  expect near.insets is [shared] and shared.view.subjects == [1, 2]
  expect near.insets[0].relative_scale.is_near(0.667, 5e-4)

  far = laid_out([mainland, territory, stray(966.0)], 1)
  expect_mainland_in_main_view(far, omitted: [2])
  expect far.insets[0].relative_scale.is_near(1.0, 1e-9)
}
