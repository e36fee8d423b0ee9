// The rules allow a layout with no insets, or with the wrong side in the main view. So these try
// drawings where it's plain what a user wants, and expect just that.

import insets { Feature, Options, Point, Shape }
import math { tau }
import random
import ./support/drawings { arrange, block, land, town, wide }

type Makeup = one_shape | parcels | towns | city | buildings | dotted_coast | coast_segments

fn on_coast(step: Int, steps: Int) -> Point {
  angle = F64(step) / F64(steps) * tau
  Point { x: 50.0 + 50.0 * angle.cos(), y: 50.0 + 50.0 * angle.sin() }
}

// A country that's about 100 each way.
fn country_of(makeup: Makeup, edit rng: random.Rng) -> List<Feature> {
  count = 200 + rng.below(400)
  match makeup {
    :one_shape => [land(0.0, 0.0, 100.0, 100.0)]
    :parcels => List.filled_by(400, at => land(F64(at % 20) * 5.0, F64(at / 20) * 5.0, 5.0, 5.0))
    :towns => List.filled_by(count, _ => town(rng.float() * 100.0, rng.float() * 100.0))
    :city => block(0.0, 0.0, 5, 25.0) + block(60.0, 60.0, count.isqrt(), 0.01 + rng.float() / 5.0)
    :buildings =>
      List.filled_by(count, _ => land(rng.float() * 100.0, rng.float() * 100.0, 0.1, 0.1))
    :dotted_coast => List.filled_by(count, at => town(on_coast(at, count).x, on_coast(at, count).y))
    :coast_segments => List.filled_by(count, at => Feature {
      shape: Shape.line([on_coast(at, count), on_coast(at + 1, count)]),
    })
  }
}

// A small shape, or a single point that may have any number of features and any importance.
fn islet(edit rng: random.Rng, x: F64, y: F64) -> List<Feature> {
  side = [0.0, 0.01, 2.0, 20.0][rng.below(4)]
  if side > 0.0 { return [land(x, y, side, side)] }
  importance = [1.0, 30.0, 1e9][rng.below(3)]
  List.filled([1, 5, 500][rng.below(3)], Feature { ..town(x, y), importance })
}

test "a country keeps the main view, whatever it's made of, and remote islets get insets" (
  seed: u32,
) {
  set_time_limit(120s)
  var rng = random.new(seed)
  country = country_of(Makeup.all[rng.below(Makeup.all.size)], edit rng)
  var features = copy country
  for (x, y) in [(1.0, 0.0), (0.0, 1.0), (-1.0, 0.0)].first_items(1 + rng.below(3)) {
    distance = 600.0 + rng.float() * 3000.0
    features.append(islet(edit rng, x * distance, y * distance))
  }

  main = arrange(features, wide, 3).main
  expect main.subjects.all(at => at < country.size) and main.subjects.size >= country.size * 9 / 10
  expect main.scale() >= 3.0
}

// Towns that are all about 1 from their neighbors, in a ring or else in a band at any angle.
fn even_crowd(edit rng: random.Rng) -> List<Point> {
  length = 150 + rng.below(150)
  if rng.below(4) == 0 {
    radius = F64(length) / tau
    return List.filled_by(length, at => {
      angle = F64(at) / radius
      Point { x: radius * angle.cos(), y: radius * angle.sin() }
    })
  }

  rows = [1, 2, 5, 12][rng.below(4)]
  angle = [0.0, 0.25, 0.125, rng.float()][rng.below(4)] * tau
  jitter = [0.0, 0.1][rng.below(2)]
  List.filled_by(length * rows, at => {
    along = F64(at / rows) + jitter * rng.float()
    across = F64(at % rows) + jitter * rng.float()
    Point {
      x: along * angle.cos() - across * angle.sin(),
      y: along * angle.sin() + across * angle.cos(),
    }
  })
}

test "an even crowd of any outline gets no inset, until it has a downtown" (seed: u32) {
  set_time_limit(120s)
  var rng = random.new(seed)
  points = even_crowd(edit rng)
  towns = points.map(point => town(point.x, point.y))
  options = Options { min_spacing: 0.05 }
  expect arrange(towns, wide, 3, options).insets.is_empty()

  site = points[rng.below(points.size)]
  layout = arrange(towns + block(site.x + 0.2, site.y + 0.2, 7, 0.05), wide, 3, options)
  expect layout.insets.any(inset => inset.view.subjects.count(at => at >= towns.size) == 49)
}
