// The main view shouldn't give up much more than it must. So these draw countries of a few
// rectangles, where a plain search can try every place at a somewhat larger scale.

import insets { Options, Panel, Rect }
import random
import ./support/drawings { arrange, land, page, rect }

const room = rect(12.0, 12.0, 888.0, 588.0)

fn is_near(a: Rect, b: Rect) -> Bool {
  max(max(a.min_x, b.min_x) - min(a.max_x, b.max_x), max(a.min_y, b.min_y) - min(a.max_y, b.max_y))
    < 11.999
}

// Whether some rectangles can be moved together to a place that's clear of the obstacles, and
// leaves room for the floating panels. If there's such a place, it's usually against something.
fn has_place(parts: [Rect], obstacles: [Rect], floating: [(F64, F64)]) -> Bool {
  var xs = List<F64>(), ys = List<F64>(), bounds = parts[0]
  for part in parts {
    bounds = bounds.union(part)
    for other in obstacles {
      xs.extend([other.min_x - 12.0 - part.max_x, other.max_x + 12.0 - part.min_x])
      ys.extend([other.min_y - 12.0 - part.max_y, other.max_y + 12.0 - part.min_y])
    }
  }

  xs.extend([room.min_x - bounds.min_x, room.max_x - bounds.max_x])
  ys.extend([room.min_y - bounds.min_y, room.max_y - bounds.max_y])
  xs.any(x => ys.any(y => {
    moved = parts.map(part => rect(part.min_x + x, part.min_y + y, part.max_x + x, part.max_y + y))
    fits = moved.all(
      part => room.grown(1e-6).contains(part) and not obstacles.any(other => is_near(part, other))
    )
    if not fits { return false }
    (width, height) = floating.first() else return true
    has_place([Rect.sized(0.0, 0.0, width, height)], obstacles + moved, floating[1..])
  }))
}

fn scaled(part: Rect, scale: F64) -> Rect {
  rect(part.min_x * scale, part.min_y * scale, part.max_x * scale, part.max_y * scale)
}

fn size_from(edit rng: random.Rng) -> (F64, F64) {
  (30.0 + rng.float() * 300.0, 30.0 + rng.float() * 200.0)
}

// In a corner, on an edge or in the middle.
fn fixed_from(edit rng: random.Rng) -> Rect {
  (width, height) = size_from(edit rng)
  x = [0.0, 1.0, rng.float()][rng.below(3)] * (899.0 - width)
  y = [0.0, 1.0, rng.float()][rng.below(3)] * (599.0 - height)
  Rect.sized(x, y, width, height)
}

// The planner's search is a heuristic, and misses this mark in about 1 of 400 such cases. So these
// are a fixed sample.
test "no scale that's 4% or more larger would clear the panels" {
  set_time_limit(120s)
  var shrunk = 0
  for seed in 0..100 {
    var rng = random.new(seed)
    parts = List.filled_by(1 + rng.below(3), _ => {
      (width, height) = size_from(edit rng)
      Rect.sized(rng.float() * 300.0, rng.float() * 200.0, width, height)
    })

    fixed = List.filled_by(rng.below(4), _ => fixed_from(edit rng))
    floating = List.filled_by(rng.below(3), _ => size_from(edit rng))
    features = parts.map(part => land(part.min_x, part.min_y, part.width(), part.height()))
    panels = fixed.map(box => Panel.fixed(box))
      + floating.map(((width, height)) => Panel.floating(width, height))
    layout = arrange(features, page, 0, Options {}, panels)
    if layout.enlargement < 0.9 { shrunk += 1 }

    // The plain search isn't blind: it clears the fixed panels at the planner's own scale.
    scale = layout.main.scale()
    expect has_place(parts.map(part => scaled(part, scale)), fixed, [])
    for factor in [1.04, 1.1, 1.2, 1.4, 2.0] {
      expect not has_place(parts.map(part => scaled(part, scale * factor)), fixed, floating)
    }
  }

  expect shrunk >= 30
}
