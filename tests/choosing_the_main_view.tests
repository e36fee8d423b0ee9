// The rules allow a layout with the wrong side in the main view. So these try drawings where it's
// plain which side a user wants there.

import insets { Feature, Point, Shape }
import math { tau }
import random
import ./support/drawings { arrange, block, land, plain_mainland, town, wide }

test "the main view isn't fitted to a single point, however important" {
  capital = Feature { ..town(9000.0, 0.0), importance: 1e9 }
  expect arrange([capital, plain_mainland], wide, 1).main.subjects != [0]
  expect arrange([capital, town(0.0, 0.0)], wide, 1).main.subjects == [0, 1]
}

test "an islet doesn't take the main view from a city of points" {
  city = block(0.0, 0.0, 5, 25.0) + block(60.0, 60.0, 20, 0.1)
  layout = arrange(city + [land(900.0, 0.0, 2.0, 2.0)], wide, 3)
  expect layout.main.subjects.size == 425 and layout.main.scale() == 4.8
  expect layout.insets.map(inset => inset.view.subjects.size) == [1, 400]
}

test "a hundred islets don't take the main view from a mainland, though they spread wider" {
  layout = arrange([plain_mainland] + block(1500.0, 0.0, 10, 22.0), wide, 1)
  expect layout.main.subjects == [0] and layout.insets[0].view.subjects.size == 100
}

test "a remote point gets an inset, however many features share it" {
  layout = arrange([plain_mainland] + List.filled(each(1, 20), town(9000.0, 0.0)), wide, 3)
  expect layout.main.subjects == [0] and layout.main.scale() == 4.8 and layout.insets.size == 1
}

type Makeup = one_shape | parcels | towns | city | buildings | dotted_coast | coast_segments

fn on_coast(step: Int, steps: Int) -> Point {
  angle = F64(step) / F64(steps) * tau
  Point { x: 50.0 + 50.0 * angle.cos(), y: 50.0 + 50.0 * angle.sin() }
}

// A country that's about 100 each way.
fn country_of(makeup: Makeup, edit rng: random.Rng) -> List<Feature> {
  count = 200 + rng.below(400)
  match makeup {
    :one_shape => [land(0.0, 0.0, 100.0, 100.0)]
    :parcels => List.filled_by(400, at => land(F64(at % 20) * 5.0, F64(at / 20) * 5.0, 5.0, 5.0))
    :towns => List.filled_by(count, _ => town(rng.float() * 100.0, rng.float() * 100.0))
    :city => block(0.0, 0.0, 5, 25.0) + block(60.0, 60.0, count.isqrt(), 0.01 + rng.float() / 5.0)
    :buildings =>
      List.filled_by(count, _ => land(rng.float() * 100.0, rng.float() * 100.0, 0.1, 0.1))
    :dotted_coast => List.filled_by(count, at => town(on_coast(at, count).x, on_coast(at, count).y))
    :coast_segments => List.filled_by(count, at => Feature {
      shape: Shape.line([on_coast(at, count), on_coast(at + 1, count)]),
    })
  }
}

// A small shape, or a single point that may have any number of features and any importance.
fn islet(edit rng: random.Rng, x: F64, y: F64) -> List<Feature> {
  side = [0.0, 0.01, 2.0, 20.0][rng.below(4)]
  if side > 0.0 { return [land(x, y, side, side)] }
  importance = [1.0, 30.0, 1e9][rng.below(3)]
  List.filled([1, 5, 500][rng.below(3)], Feature { ..town(x, y), importance })
}

test "a country keeps the main view, whatever it's made of, and remote islets get insets" (
  seed: u32,
) {
  set_time_limit(120s)
  var rng = random.new(seed)
  country = country_of(Makeup.all[rng.below(Makeup.all.size)], edit rng)
  var features = copy country
  for (x, y) in [(1.0, 0.0), (0.0, 1.0), (-1.0, 0.0)].first_items(1 + rng.below(3)) {
    distance = 600.0 + rng.float() * 3000.0
    features.append(islet(edit rng, x * distance, y * distance))
  }

  main = arrange(features, wide, 3).main
  expect main.subjects.all(at => at < country.size) and main.subjects.size >= country.size * 9 / 10
  expect main.scale() >= 3.0
}
