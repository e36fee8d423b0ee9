// Makes drawings, panels and countries from a seed.

import insets { Feature, Frame, Layout, Options, Panel, Point, Rect, Role, Shape, ShapeKind }
import math { tau }
import random
import ../../model/request { Request }
import ./drawings { arrange, land, page, rect, town }

pub type Budget = Int where 0 <= it <= 5

// A mainland, and some clumps of small features, either on it or far away.
pub fn drawing_from(seed: Int) -> List<Feature> {
  var rng = random.new(seed), features = List<Feature>()
  features.push(Feature { shape: scribble(edit rng, 0.0, 0.0, 100.0), importance: 20.0 })
  for _ in 0..rng.below(6) {
    distance = [80.0, 300.0, 3000.0][rng.below(3)]
    x = (rng.float() - 0.3) * distance
    y = (rng.float() - 0.3) * distance
    size = [1.0, 6.0, 40.0][rng.below(3)]
    role = [Role.required, :required, :optional, :backdrop][rng.below(4)]
    for _ in 0..=rng.below(12) {
      shape = scribble(edit rng, x + rng.float() * size, y + rng.float() * size, size / 5.0)
      features.push(Feature { shape, importance: 0.1 + rng.float(), role })
    }
  }

  features
}

fn scribble(edit rng: random.Rng, x: F64, y: F64, size: F64) -> Shape {
  path = List.filled_by(2 + rng.below(5), _ => Point {
    x: x + rng.float() * size,
    y: y + rng.float() * size,
  })

  Shape { kind: ShapeKind.all[rng.below(3)], paths: [path] }
}

// The same, but some features have a second part, and the mainland may be solid, have a lake, or be
// in two halves. A box could sit inside any of those without meeting an edge.
pub fn drawing_with_parts(seed: Int) -> List<Feature> {
  var rng = random.new(seed + 1), features = drawing_from(seed)
  for edit feature in features {
    corner = feature.shape.paths[0][0]
    if rng.below(4) == 0 {
      feature.shape.paths.append(scribble(edit rng, corner.x, corner.y, 8.0).paths)
    }
  }

  solid = Shape.rectangle(0.0, 0.0, 100.0, 100.0).paths
  lake = Shape.rectangle(10.0, 10.0, 20.0 + rng.float() * 60.0, 20.0 + rng.float() * 60.0).paths
  halves =
    Shape.rectangle(0.0, 0.0, 20.0, 100.0).paths + Shape.rectangle(60.0, 0.0, 40.0, 100.0).paths
  if [solid, solid + lake, halves].get(rng.below(5)) is some(paths) {
    features[0].shape = Shape { kind: :area, paths }
  }

  features
}

// Strips, panels in corners, on edges and in the middle, and floating ones. Any that would leave no
// room is passed over.
pub fn panels_from(edit rng: random.Rng, frame: Frame, options: Options) -> List<Panel> {
  var panels = List<Panel>()
  for _ in 0..[1, 2, 3, 6][rng.below(4)] {
    (min_x, max_x) = span_from(edit rng, frame.width)
    (min_y, max_y) = span_from(edit rng, frame.height)
    panels.push(
      if rng.below(2) == 0 {
        :fixed(Rect { min_x, min_y, max_x, max_y })
      } else {
        :floating(max_x - min_x, max_y - min_y)
      }
    )

    _ = Request([town(0.0, 0.0)], frame, 0, options, panels) catch :no_room_for_panels {
      _ = panels.pop()
    }
  }

  panels
}

fn span_from(edit rng: random.Rng, whole: F64) -> (F64, F64) {
  length = whole * (0.01 + rng.float() * [0.1, 0.3, 0.3, 0.9][rng.below(4)])
  start = (whole - length) * rng.float()
  [
    (0.0, whole),
    (0.0, length),
    (0.0, length),
    (whole - length, whole),
    (start, start + length),
  ][rng.below(5)]
}

// A country of rectangles, where a plain search can find all the empty room.
pub data Country { features: List<Feature>, budget: Int, panels: List<Panel> }

pub fn country_from(seed: Int) -> Country {
  var rng = random.new(seed), features = List<Feature>(), panels = List<Panel>()
  for _ in 0..=rng.below(2) {
    role = [Role.required, :optional][rng.below(2)]
    part = land(0.0, 0.0, 20.0 + rng.float() * 100.0, 40.0 + rng.float() * 60.0, role)
    features.push(Feature { ..part, importance: [3.0, 100.0][rng.below(2)] })
  }

  budget = 1 + rng.below(3)
  for _ in 0..budget {
    (distance, angle) = (200.0 + rng.float() * 600.0, rng.float() * tau)
    (width, height) = (10.0 + rng.float() * 30.0, 10.0 + rng.float() * 30.0)
    role = [Role.required, :required, :optional][rng.below(3)]
    features.push(land(distance * angle.cos(), distance * angle.sin(), width, height, role))
  }

  if rng.below(6) == 0 { panels.push(:floating(150.0, 100.0)) }
  if rng.below(6) == 0 { panels.push(:fixed(rect(0.0, 0.0, 200.0, 60.0))) }
  Country { features, budget, panels }
}

pub fn Country.layout(self, round_scale: Bool) -> Layout {
  arrange(@features, page, @budget, Options { round_scale }, @panels)
}

pub fn Country.drawn(self, at: Int, layout: Layout) -> Rect {
  corners = @features[at].shape.paths[0].map(point => layout.main.transform.apply(point))
  rect(corners[0].x, corners[0].y, corners[2].x, corners[2].y)
}
