// Suburbs stay together, and only a mainland's islands get an inset each.

import insets { Feature, Layout, Shape }
import math { tau }
import random
import ./support/drawings {
  arrange, block, land, mainland, page, path, plain_mainland, positions, town, wide,
}

// A downtown of 49 points, and then 14 suburbs.
fn city() -> List<Feature> {
  suburbs = positions(0, 15).filter(at => at != 7)
  block(-0.75, -0.75, 7, 0.25)
    + suburbs.map(at => town(F64(at % 5 - 2) * 10.0, F64(at / 5 - 1) * 10.0))
}

fn as_squares(towns: [Feature], side: F64) -> List<Feature> {
  towns.map(each => land(each.shape.paths[0][0].x, each.shape.paths[0][0].y, side, side))
}

test "a city keeps its suburbs and its downtown's inset, however many insets are allowed" {
  layout = arrange(each(city(), as_squares(city(), 0.1)), page, each(4, 6, 14))
  expect layout.main.subjects == positions(0, 63)
  [inset] = layout.insets else panic("expected one inset")
  expect inset.reason is :crowded and inset.view.subjects == positions(0, 49)
}

test "a remote point leaves a city, and the suburbs stay" {
  layout = arrange(city() + [town(500.0, 0.0)], page, 14)
  expect layout.main.subjects == positions(0, 63)
  [remote, downtown] = layout.insets else panic("expected two insets")
  expect remote.reason is :outlying(_) and remote.view.subjects == [63]
  expect downtown.reason is :crowded and downtown.view.subjects == positions(0, 49)
}

test "a square under the downtown is a mainland, whose islands go into insets" {
  layout = arrange(city() + [Feature { ..land(-1.0, -1.0, 2.0, 2.0), importance: 10.0 }], page, 14)
  expect layout.main.subjects == positions(0, 49) + [63]
  expect layout.insets.all(inset => inset.reason is :outlying(_))
  expect layout.insets.flat_map(inset => copy inset.view.subjects).sorted() == positions(49, 63)
}

test "a remote scatter shares one inset, however many are allowed" {
  layout = arrange(block(0.0, 0.0, 7, 10.0) + block(2000.0, 0.0, 4, 30.0), page, each(1, 6, 20))
  expect layout.main.subjects == positions(0, 49)
  expect layout.insets.map(inset => inset.view.subjects) == [positions(49, 65)]
}

test "an even scatter isn't broken up, however many insets are allowed" {
  expect arrange(block(0.0, 0.0, 5, 10.0), wide, Int.max_value()).insets.is_empty()
}

fn row_of_squares(count: Int) -> List<Feature> {
  List.filled_by(count, at => land(30.0 * F64(at), 0.0, 10.0, 10.0))
}

test "ten pieces at similar gaps are a scatter, and nine may be parted" {
  expect arrange(row_of_squares(10), page, each(2, 9)).insets.is_empty()
  expect not arrange(row_of_squares(9), page, 9).insets.is_empty()
}

test "a country of points needs its outline to have a dozen islands" {
  drawing = block(0.0, 0.0, 11, 10.0) + ring_of(12, 5000.0)
  expect arrange(drawing, page, 12).main.subjects == positions(0, 133)

  outlined = arrange(drawing + [land(0.0, 0.0, 100.0, 100.0)], page, 12)
  expect outlined.main.subjects == positions(0, 121) + [133]
}

test "a mainland may have as many islands as there are insets" {
  islands =
    List.filled_by(12, at => town(5000.0 * (F64(at) / 2.0).cos(), 5000.0 * (F64(at) / 2.0).sin()))
  layout = arrange([Feature { ..plain_mainland, importance: 5.0 }] + islands, wide, 12)
  expect layout.main.subjects == [0] and layout.main.scale() == 4.8
}

test "a close ring of islands may be parted around a mainland" {
  home = Feature { ..mainland, importance: 10.0 }
  expect arrange([home] + ring_of(24, 5000.0), page, 24).main.subjects == [0]
}

// Even the least gap would be wide enough to split at, beside a core so small.
test "a remote scatter stays whole beside the smallest of cores" {
  core = [town(0.0, 0.0), town(5e-324, 0.0)].map(each => Feature { ..each, importance: 100.0 })
  layout = arrange(core + block(2000.0, 0.0, 4, 30.0), page, 20)
  expect are_together(layout, positions(2, 18))
}

type Downtown =
  | towns
  | buildings
  | crammed_buildings
  | streets
  | flat_areas
  | towns_in_one_feature
  | buildings_among_trees
  | towns_and_a_kiosk

// It's about 1 each way, and none of it is a mainland.
fn downtown_of(kind: Downtown, count: Int) -> List<Feature> {
  spacing = 1.0 / F64(count)
  towns = block(0.0, 0.0, count, spacing)
  all_in_one = Feature {
    shape: Shape { kind: :points, paths: towns.map(each => each.shape.paths[0]) },
  }

  match kind {
    :towns => towns
    :buildings => as_squares(towns, spacing / 2.0)
    :crammed_buildings => as_squares(towns, spacing - 1e-9)
    :streets => positions(0, count).map(at => Feature {
      shape: Shape.line(path([(F64(at) * spacing, 0.0), (F64(at) * spacing, 1.0)])),
    })
    :flat_areas => as_squares(towns, 0.0)
    :towns_in_one_feature => [all_in_one]
    :buildings_among_trees => as_squares(towns, spacing / 2.0) + [all_in_one]
    // Among just a few towns, the kiosk would outweigh them, and be a mainland.
    :towns_and_a_kiosk => block(0.0, 0.0, count + 3, spacing) + [land(0.0, 0.0, 0.01, 0.01)]
  }
}

// Points or small squares, about `spacing` apart, that fill rows of five around (x, y).
fn suburbs_around(edit rng: random.Rng, x: F64, y: F64, count: Int, spacing: F64) -> List<Feature> {
  towns = positions(0, count + 1)
    .filter(at => at != 7)
    .map(
      at => town(
        x + (F64(at % 5 - 2) + rng.float() / 10.0) * spacing,
        y + (F64(at / 5 - 1) + rng.float() / 10.0) * spacing,
      )
    )

  if rng.below(2) == 0 { towns } else { as_squares(towns, 0.01) }
}

// Whether some view was fitted around all of these features.
fn are_together(layout: Layout, members: [Int]) -> Bool {
  views = [layout.main] + layout.insets.map(inset => inset.view)
  views.any(view => members.all(at => view.subjects.has(at)))
}

test "with no mainland, no number of insets parts a scatter, at home or far away" (seed: u32) {
  set_time_limit(120s)
  var rng = random.new(seed)
  importance = [1.0, 1000.0][rng.below(2)]
  downtown = downtown_of(Downtown.all[rng.below(Downtown.all.size)], 2 + rng.below(7))
  home = downtown.map(each => Feature { ..each, importance })
    + suburbs_around(edit rng, 0.0, 0.0, 9 + rng.below(16), 10.0)

  var features = copy home
  if rng.below(2) == 0 {
    features.append(suburbs_around(edit rng, 3000.0, 0.0, 10 + rng.below(10), 15.0))
  }

  layout = arrange(features, page, rng.below(30))
  expect are_together(layout, positions(0, home.size))
  expect are_together(layout, positions(home.size, features.size))
}

// Each is so near the next that together they're one group, well apart from the middle.
fn ring_of(count: Int, radius: F64) -> List<Feature> {
  List.filled_by(count, at => {
    angle = F64(at) / F64(count) * tau
    town(radius * angle.cos(), radius * angle.sin())
  })
}

test "with no mainland, a ring of suburbs isn't parted" {
  set_time_limit(120s)
  downtown = downtown_of(each(Downtown.all), each(2, 7))
  features = downtown.map(each => Feature { ..each, importance: 1000.0 }) + ring_of(24, 20.0)
  expect are_together(arrange(features, page, 24), positions(downtown.size, features.size))
}

test "a scatter that's far off to one side of a mainland isn't parted" {
  home = Feature { ..land(0.0, 0.0, 60.0, 60.0), importance: 10.0 }
  layout = arrange([home] + block(2000.0, 0.0, 4, 30.0), page, each(1, 6, 20))
  expect layout.insets.map(inset => inset.view.subjects) == [positions(1, 17)]
}

type Mainland = area | line | parcels | coast_segments

// It's 100 each way, from (0, 0).
fn mainland_of(kind: Mainland) -> List<Feature> {
  corners = path([(0.0, 0.0), (100.0, 0.0), (100.0, 100.0), (0.0, 100.0)])
  match kind {
    :area => [Feature { shape: Shape.polygon(corners) }]
    :line => [Feature { shape: Shape.line(corners) }]
    :parcels => as_squares(block(0.0, 0.0, 10, 10.0), 10.0)
    :coast_segments =>
      positions(0, 4).map(at => Feature { shape: Shape.line([corners[at], corners[(at + 1) % 4]]) })
  }
}

test "a mainland of any makeup, with towns and islets, may have a dozen islands" (seed: u32) {
  set_time_limit(120s)
  var rng = random.new(seed), country = mainland_of(Mainland.all[rng.below(Mainland.all.size)])
  importance = [1.0, 1000.0][rng.below(2)]
  for _ in 0..[0, 3, 200][rng.below(3)] {
    country.push(Feature { ..town(rng.float() * 100.0, rng.float() * 100.0), importance })
  }

  side = [0.0, 2.0][rng.below(2)]
  for at in 0..rng.below(9) {
    country.push(Feature {
      ..land(101.0 + rng.float() * 9.0, F64(at) * 12.0, side, side),
      importance,
    })
  }

  islands = ring_of(10 + rng.below(3), 5000.0)
  layout = arrange(country + islands, page, 12)
  expect layout.main.subjects.all(at => at < country.size) and layout.main.scale() > 3.0
}
