// The mainland is drawn at a scale of 4.8 here, so towns are crowded if they're under about 2
// apart.

import insets { Feature, Options, Point, Rect, Role }
import math { tau }
import random
import ./support/cases { Case }
import ./support/drawings {
  arrange, block, land, page, plain_mainland, positions, square_frame, town, wide,
}

test "a downtown gets an inset that spreads it out, and a locator" {
  layout = arrange([plain_mainland] + block(70.0, 20.0, 6, 0.5), wide, 3)
  [inset] = layout.insets else panic("expected one inset")
  expect inset.reason is :crowded and inset.view.subjects.size == 36
  expect inset.view.scale() * 0.5 >= 10.0 and inset.relative_scale == inset.view.scale() / 4.8
  expect layout.main.scale() == 4.8 and layout.main.shown.size == 37

  downtown = layout.main.transform.apply_to_rect(Rect.sized(70.0, 20.0, 2.5, 2.5))
  expect inset.locator.contains(downtown) and downtown.grown(3.0).contains(inset.locator)
}

test "no inset is made for towns that are readable, or where it's turned off" {
  expect arrange([plain_mainland] + block(70.0, 20.0, 6, 2.5), wide, 3).insets.is_empty()
  drawing = [plain_mainland] + block(70.0, 20.0, 6, 0.5)
  expect arrange(drawing, wide, 0).insets.is_empty()
  expect arrange(drawing, wide, 3, Options { min_spacing: 0.0 }).insets.is_empty()
}

test "an inset has to give the zoom that was asked for" {
  // The largest inset is 4.27 times the main view.
  drawing = [plain_mainland] + block(40.0, 40.0, 11, 1.0)
  expect arrange(drawing, wide, 1, Options { min_zoom: 4.2 }).insets[0].view.subjects.size == 121

  // Only a part of the downtown can be shown larger than that, and no part very much larger.
  partial = arrange(drawing, wide, 1, Options { min_zoom: 4.3 }).insets[0]
  expect partial.view.subjects.size < 121 and partial.relative_scale >= 4.3
  expect arrange(drawing, wide, 1, Options { min_zoom: 10.0 }).insets.is_empty()
}

test "an even crowd has no patch to pick" {
  expect arrange(block(0.0, 0.0, 60, 1.0), wide, 3).insets.is_empty()
}

test "an evenly crowded line has no patch to pick, even at its ends" {
  stations = List.filled_by(200, at => town(F64(at), 0.0))
  expect arrange(stations, wide, 3).insets.is_empty()
}

// The line is short beside the whole drawing, so only the main view's contents can rule it out.
test "an evenly crowded line has no patch if it fills the main view once a far point has gone" {
  stations = List.filled_by(200, at => town(F64(at), 0.0))
  [inset] = arrange(stations + [town(5000.0, 0.0)], page, 3).insets else panic("expected one inset")
  expect inset.reason is :outlying(_) and inset.view.subjects == [200]
}

// A downtown whose towns are 1 apart, and a row of towns about 100 long that starts from its edge.
fn downtown_and_row(gap: F64, count: Int) -> List<Feature> {
  block(0.0, 0.0, 7, 1.0) + List.filled_by(count, at => town(6.0 + gap * F64(at + 1), 3.0))
}

test "a downtown stands out from a row whose gaps are over 1.5 times its own" {
  (gap, count) = each((2.0, 50), (1.51, 66))
  [inset] = arrange(downtown_and_row(gap, count), page, 1).insets else panic("expected one inset")
  expect inset.reason is :crowded and positions(0, 49).all(at => inset.view.shown.has(at))
}

test "a downtown and a row whose gaps are up to 1.5 times its own are one even crowd" {
  expect arrange(downtown_and_row(each(1.0, 1.5), 66), page, 1, Options {
    min_spacing: 0.05,
  }).insets.is_empty()
}

test "with one inset, the more important of two downtowns gets it" {
  importance = each(0.5, 2.0)
  east = block(80.0, 80.0, 5, 0.3).map(feature => Feature { ..feature, importance })
  drawing = [plain_mainland] + block(10.0, 10.0, 5, 0.3) + east
  expect arrange(drawing, wide, 1).insets[0].view.subjects[0]
    == if importance < 1.0 { 1 } else { 26 }
  expect arrange(drawing, wide, 2).insets.size == 2
}

test "an island and a downtown compete for one inset" {
  city = [plain_mainland] + block(50.0, 50.0, 6, 0.1)
  expect arrange(city + [town(3000.0, 0.0)], wide, 1).insets[0].reason is :outlying(_)
  expect arrange(city + [town(260.0, 0.0)], wide, 1).insets[0].reason is :crowded
  expect arrange(city + [town(3000.0, 0.0)], wide, 2).insets.size == 2
}

test "a downtown doesn't push its suburbs out of the main view" {
  layout = arrange(block(0.0, 0.0, 5, 25.0) + block(60.0, 60.0, 20, 0.1), wide, 4)
  expect layout.main.subjects.size == 425 and layout.insets.map(inset => inset.reason) == [:crowded]
}

test "a full frame makes room for a dense downtown" {
  layout = arrange([plain_mainland] + block(50.0, 50.0, 6, 0.05), square_frame, 1)
  expect layout.insets.size == 1 and 0.7 <= layout.enlargement < 1.0
}

test "a crowded island is drawn large enough to read" {
  crowded = block(900.0, 0.0, 4, 0.5) + [land(898.0, -2.0, 6.0, 6.0)]
  layout = arrange([plain_mainland] + crowded, wide, 1)
  expect layout.insets[0].reason is :outlying(_) and layout.insets[0].view.scale() * 0.5 >= 10.0
}

// The mainland's center is beside the towns, so together they're a tight cluster of centers.
test "towns in one spot aren't a crowd, even beside the center of something large" {
  drawing = [plain_mainland] + block(50.1, 50.0, 3, 0.0)
  expect arrange(drawing, wide, 1, Options { min_zoom: each(2.0, 1e308) }).insets.is_empty()
}

test "shapes of different sizes that share a center aren't a crowd" {
  rings =
    [0.25, 0.5, 0.75, 1.0, 1.25].map(side => land(51.0 - side / 2.0, 50.0 - side / 2.0, side, side))
  expect arrange([plain_mainland] + rings, wide, 1).insets.is_empty()
}

// The town is in the crook of the mainland, at the near end of a long causeway.
test "a patch in an outlying group gets no inset of its own, even within the mainland's bounds" {
  arms = [land(0.0, 0.0, 20.0, 100.0), land(0.0, 0.0, 100.0, 20.0)]
  causeway = Feature { ..land(80.0, 80.0, 600.0, 0.0, :optional), importance: 0.001 }
  towns =
    block(78.0, 78.0, 4, 0.2).map(each => Feature { ..each, importance: 0.02, role: :optional })
  layout = arrange(arms + [causeway] + towns, wide, 3)
  expect layout.main.subjects == [0, 1] and layout.insets.is_empty()
}

// The towns are drawn 9.6 apart, which is 0.0192 of the frame's shorter side.
test "towns are only crowded if they're closer than min_spacing" {
  drawing = [plain_mainland] + block(70.0, 20.0, 3, 2.0)
  expect arrange(drawing, wide, 1, Options { min_spacing: 0.0193 }).insets.size == 1
  expect arrange(drawing, wide, 1, Options { min_spacing: 0.0191 }).insets.is_empty()
}

test "a patch needs 1% of the importance" {
  importance = each(890.0, 892.0)
  drawing = [Feature { ..plain_mainland, importance }] + block(70.0, 20.0, 3, 0.5)
  expect arrange(drawing, wide, 1).insets.size == if importance < 891.0 { 1 } else { 0 }
}

test "a lower min_spacing tells a downtown from chance clumps" {
  var rng = random.new(1)
  towns = List.filled_by(500, _ => town(rng.float() * 100.0, rng.float() * 100.0))
  drawing = block(50.0, 50.0, 5, 0.2) + towns
  expect arrange(drawing, page, 4).insets.any(inset => inset.view.subjects[0] >= 25)

  [inset] = arrange(drawing, page, 4, Options { min_spacing: 0.005 }).insets
    else panic("expected one inset")
  expect inset.view.subjects.first_items(25) == positions(0, 25)
}

// A locator reaches past its towns, over ground that would otherwise be vacant.
test "many downtowns never hide each other's locators" {
  set_time_limit(120s)

  // No downtown can earn this margin, so they all stay in the main view.
  options = Options { margin: 1e6, min_inset_size: 0.4, min_spacing: 0.06, min_zoom: 1.1 }
  var most = 0
  for seed in 0..30 {
    var rng = random.new(seed), towns = List<Feature>()
    for _ in 0..4 {
      towns.append(block(rng.float() * 200.0, rng.float() * 100.0, 3, 3.0))
    }

    role: Role = if seed % 2 == 0 { :optional } else { :required }
    case = Case(towns.map(each => Feature { ..each, role }), wide, 4, options)
    case.check()
    most = max(most, case.layout.insets.count(inset => inset.reason is :crowded))
  }

  expect most >= 3
}

// Towns that are all about 1 from their neighbors, in a ring or else in a band at any angle.
fn even_crowd(edit rng: random.Rng) -> List<Point> {
  length = 150 + rng.below(150)
  if rng.below(4) == 0 {
    radius = F64(length) / tau
    return List.filled_by(length, at => {
      angle = F64(at) / radius
      Point { x: radius * angle.cos(), y: radius * angle.sin() }
    })
  }

  rows = [1, 2, 5, 12][rng.below(4)]
  angle = [0.0, 0.25, 0.125, rng.float()][rng.below(4)] * tau
  jitter = [0.0, 0.1][rng.below(2)]
  List.filled_by(length * rows, at => {
    along = F64(at / rows) + jitter * rng.float()
    across = F64(at % rows) + jitter * rng.float()
    Point {
      x: along * angle.cos() - across * angle.sin(),
      y: along * angle.sin() + across * angle.cos(),
    }
  })
}

test "an even crowd of any outline gets no inset, until it has a downtown" (seed: u32) {
  set_time_limit(120s)
  var rng = random.new(seed)
  points = even_crowd(edit rng)
  towns = points.map(point => town(point.x, point.y))
  options = Options { min_spacing: 0.05 }
  expect arrange(towns, wide, 3, options).insets.is_empty()

  site = points[rng.below(points.size)]
  layout = arrange(towns + block(site.x + 0.2, site.y + 0.2, 7, 0.05), wide, 3, options)
  expect layout.insets.any(inset => inset.view.subjects.count(at => at >= towns.size) == 49)
}
