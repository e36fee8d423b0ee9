// Tries the rules on generated drawings. `arrange` checks them too, and panics if one is broken, so
// these look at them another way, and call none of its geometry.

import insets {
  Feature, Frame, Layout, Options, Point, Rect, Role, Shape, ShapeKind, View, arrange,
}
import random
import ./drawings { block, land, town, wide }

type Budget = Int where 0 <= it <= 5

// A mainland, and some clumps of small features, either on it or far away.
fn drawing_from(seed: Int) -> List<Feature> {
  var rng = random.new(seed), features = List<Feature>()
  features.push(Feature { shape: scribble(edit rng, 0.0, 0.0, 100.0), importance: 20.0 })
  for _ in 0..rng.below(6) {
    distance = [80.0, 300.0, 3000.0][rng.below(3)]
    x = (rng.float() - 0.3) * distance
    y = (rng.float() - 0.3) * distance
    size = [1.0, 6.0, 40.0][rng.below(3)]
    role = [Role.required, :required, :optional, :backdrop][rng.below(4)]
    for _ in 0..=rng.below(12) {
      shape = scribble(edit rng, x + rng.float() * size, y + rng.float() * size, size / 5.0)
      features.push(Feature { shape, importance: 0.1 + rng.float(), role })
    }
  }

  features
}

fn scribble(edit rng: random.Rng, x: F64, y: F64, size: F64) -> Shape {
  path = List.filled_by(2 + rng.below(5), _ => Point {
    x: x + rng.float() * size,
    y: y + rng.float() * size,
  })

  Shape { kind: ShapeKind.all[rng.below(3)], paths: [path] }
}

// Points all along a shape's edges.
fn samples(shape: Shape) -> List<Point> {
  path = shape.paths[0]
  var found = copy path
  edge_count = match shape.kind {
    :points => 0
    :lines => path.size - 1
    :area => path.size
  }

  for at in 0..edge_count {
    (a, b) = (path[at], path[(at + 1) % path.size])
    for step in 1..16 {
      found.push(Point {
        x: a.x + (b.x - a.x) * F64(step) / 16.0,
        y: a.y + (b.y - a.y) * F64(step) / 16.0,
      })
    }
  }

  found
}

fn lands_in(box: Rect, view: View, point: Point) -> Bool {
  x = point.x * view.scale() + view.transform.offset().x
  y = point.y * view.scale() + view.transform.offset().y
  box.min_x - 1e-6 < x < box.max_x + 1e-6 and box.min_y - 1e-6 < y < box.max_y + 1e-6
}

fn spread(values: [F64]) -> F64 {
  sorted = values.sorted_by(value => value)
  sorted[sorted.size - 1] - sorted[0]
}

fn check_features(features: [Feature], layout: Layout) {
  views = [layout.main] + layout.insets.map(inset => inset.view)
  for at, feature in features {
    points = samples(feature.shape)
    showing = views.filter(view => view.shown.has(at))
    for view in showing { expect points.all(point => lands_in(view.box, view, point)) }
    expect layout.omitted.has(at) == (showing.is_empty() and feature.role is not :backdrop)
    if feature.role is :required {
      expect not showing.is_empty()
      for inset in layout.insets {
        expect not points.any(point => lands_in(inset.view.box, layout.main, point))
      }
    }
  }
}

fn check_insets(features: [Feature], layout: Layout, frame: Frame, margin: F64) {
  for at, inset in layout.insets {
    box = inset.view.box
    expect box.min_x > 0.0
      and box.max_x < frame.width
      and box.min_y > 0.0
      and box.max_y < frame.height
    for other in layout.insets[..at] {
      across = min(box.max_x, other.view.box.max_x) - max(box.min_x, other.view.box.min_x)
      along = min(box.max_y, other.view.box.max_y) - max(box.min_y, other.view.box.min_y)
      expect across < 0.0 or along < 0.0
    }

    expect inset.view.subjects.all(subject => inset.view.shown.has(subject))
    for feature in features {
      point = feature.shape.paths[0][0]
      expect lands_in(inset.locator, layout.main, point) == lands_in(box, inset.view, point)
    }

    if inset.reason is :outlying(gain) {
      points =
        (layout.main.subjects + inset.view.subjects).flat_map(each => features[each].shape.paths[0])
      borders = 0.04 * min(frame.width, frame.height)
      put_back = min(
        (frame.width - borders) / spread(points.map(point => point.x)),
        (frame.height - borders) / spread(points.map(point => point.y)),
      )
      expect gain.is_near(layout.main.scale() / put_back, 1e-6) and gain >= 1.0 + margin - 1e-9
    } else {
      expect inset.relative_scale >= 2.0 - 1e-9
    }
  }
}

test "any drawing keeps the rules" (seed: u32, budget: Budget, is_wide: Bool, margin_percent: u8) {
  set_time_limit(120s)
  features = drawing_from(seed)
  frame = if is_wide { wide } else { Frame { width: 21.0, height: 29.7 } }
  margin = F64(margin_percent) / 100.0
  layout = arrange(features, frame, budget, Options { margin })
  expect layout.insets.size <= budget
  check_features(features, layout)
  check_insets(features, layout, frame, margin)
}

test "the generated drawings do get insets of both kinds" {
  reasons = List
    .filled_by(40, seed => arrange(drawing_from(seed), wide, 3))
    .flat_map(layout => { layout.insets.map(inset => inset.reason) })
  expect reasons.count(reason => reason is :crowded) >= 5
  expect reasons.count(reason => reason is :outlying(_)) >= 20
}

fn moved(features: [Feature], scale: F64, shift: F64) -> List<Feature> {
  var all = copy features
  for edit feature in all {
    for edit path in feature.shape.paths {
      for edit point in path {
        point = Point { x: (point.x + shift) * scale, y: (point.y - shift) * scale }
      }
    }
  }

  all
}

test "the units of the drawing and the frame don't matter" {
  drawing = [land(0.0, 0.0, 100.0, 100.0), town(900.0, 0.0)] + block(50.0, 50.0, 4, 0.5)
  unit = each(1e-45, 1.0, 1e45)
  frame = Frame { width: 2.0 * unit, height: unit }
  layout = arrange(moved(drawing, each(1e-40, 1.0, 1e35), each(0.0, 1e12)), frame, 2)
  expect layout.insets.size == 2 and layout.enlargement.is_near(4.8 / 980.0 * 900.0, 0.01)
}

data Extremes { scale: u8, shift: u8, frame: u8, padding: u8, inset_size: u8 }

test "extreme numbers give a layout, and not a panic" (seed: u32, budget: Budget, pick: Extremes) {
  set_time_limit(120s)
  scale = [1.0, 1e-320, 1e-150, 1e-99, 1e30][pick.scale % 5]
  shift = [0.0, 1e14, 1e16, 1e19][pick.shift % 4]
  (width, height) = [
    (3.0, 2.0),
    (1e-50, 1e-50),
    (1e50, 1e50),
    (1e6, 1.0),
    (1.0, 1e13),
    (1e50, 1e-50),
  ][pick.frame % 6]
  (least, most) = [(0.14, 0.45), (0.001, 0.001), (0.001, 1.0), (1.0, 1.0)][pick.inset_size % 4]
  options = Options {
    margin: 0.0,
    padding: [0.0, 1e-17, 0.1, 0.4][pick.padding % 4] * least,
    min_inset_size: least,
    max_inset_size: most,
  }

  layout =
    arrange(moved(drawing_from(seed), scale, shift), Frame { width, height }, budget, options)
  expect layout.main.scale() > 0.0 and layout.enlargement.is_finite()
  expect layout.insets.all(
    inset => inset.relative_scale > 0.0 and inset.locator.longer_side().is_finite()
  )
}

test "a frame so long that rounding swallows a box still gets a sound layout" {
  layout = arrange(drawing_from(141), Frame { width: 1e50, height: 1e-50 }, 2, Options {
    margin: 0.0,
    padding: 0.0,
  })

  expect layout.insets.all(inset => inset.view.scale() > 0.0 and inset.view.box.width() > 0.0)
}

test "a tiny drawing can slide to the edge of a very long frame" {
  drawing = moved(drawing_from(6), 1e-150, 0.0)
  options = Options { margin: 0.0, padding: 0.4 * 0.14 }
  expect arrange(drawing, Frame { width: 1e50, height: 1e-50 }, 2, options).main.scale() > 0.0
}
