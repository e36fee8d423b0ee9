// Checks a layout against every rule. `arrange` checks many of them too, so this looks at them
// another way, with the tests' own geometry.

import insets { Feature, Frame, Layout, Options, Panel, Rect, View }
import random
import ../../model/request { Request }
import ./drawings { arrange, square_frame, tall, wide }
import ./generators { drawing_with_parts, panels_from }
import ./measures {
  corners, depth, gap, is_about, is_about_exactly, is_at_least, is_rising, is_under, lands_in,
  next_round, samples, source, spread, widened,
}

// What was asked for, and the layout that came of it.
pub data Case {
  features: List<Feature>,
  frame: Frame,
  budget: Int,
  options: Options,
  panels: List<Panel>,
  layout: Layout,
}

pub fn Case.new(
  take features: List<Feature>,
  frame: Frame,
  budget: Int,
  options: Options,
  take panels: List<Panel> = [],
) -> Case {
  layout = arrange(features, frame, budget, options, panels)
  expect layout.insets.size <= budget
  expect not panels.is_empty() or layout.main.box == Rect.sized(0.0, 0.0, frame.width, frame.height)
  Case { features, frame, budget, options, panels, layout }
}

// Everything comes from the seed, since a generated number leans toward 0, where little happens.
pub fn case_from(seed: Int, has_panels: Bool = false) -> Case {
  var rng = random.new(seed + 2)
  min_inset_size = [0.01, 0.05, 0.14, 0.3][rng.below(4)]
  options = Options {
    margin: [0.0, 0.2, rng.float() * 3.0][rng.below(3)],
    padding: [0.0, 0.4, rng.float() * 0.4][rng.below(3)] * min_inset_size,
    min_inset_size,
    max_inset_size: [min_inset_size, 0.45, 1.0][rng.below(3)],
    min_spacing: [0.0, 0.02, 0.1, rng.float()][rng.below(4)],
    min_zoom: [1.001, 2.0, 1.001 + rng.float() * 20.0][rng.below(3)],
  }

  frame = [wide, square_frame, tall][rng.below(3)]
  budget = rng.below(6)
  var features = drawing_with_parts(seed), panels = List<Panel>()
  if has_panels {
    panels = panels_from(edit rng, frame, options)
    if rng.below(4) == 0 { features[0].role = :optional }
  }

  Case(features, frame, budget, options, panels)
}

fn Case.length(self, share: F64) -> F64 { share * min(@frame.width, @frame.height) }

fn Case.padding(self) -> F64 { @length(@options.padding) }

// The scale at which some features fit the main view's box.
pub fn Case.fit(self, members: [Int]) -> F64 {
  points = members.flat_map(each => corners(@features[each].shape))
  (width, height) = (spread(points.map(point => point.x)), spread(points.map(point => point.y)))
  if width == 0.0 and height == 0.0 { return 1.0 }
  borders = 2.0 * @padding()
  box = @layout.main.box
  min(
    1e100,
    min((box.max_x - box.min_x - borders) / width, (box.max_y - box.min_y - borders) / height),
  )
}

fn Case.plain_scale(self) -> F64 {
  @fit(
    List.filled_by(@features.size, at => Int(at)).filter(at => @features[at].role is not :backdrop)
  )
}

pub fn Case.panels_in_view(self) -> List<Rect> {
  @layout.panels.filter(box => gap(box, @layout.main.box) < 0.0)
}

pub fn Case.check(self) {
  @check_features()
  @check_lists()
  @check_insets()
  @check_panels()
  @check_sizes()
}

fn Case.check_features(self) {
  main = @layout.main
  views = [main] + @layout.insets.map(inset => inset.view)
  for at, feature in @features {
    points = samples(feature.shape)
    showing = views.filter(view => view.shown.has(at))
    for view in showing { expect points.all(point => lands_in(view.box, view, point)) }
    expect @layout.omitted.has(at) == (showing.is_empty() and feature.role is not :backdrop)
    if feature.role is :required { expect not showing.is_empty() }
    for inset in @layout.insets {
      // `lands_in` is generous by 1e-6.
      if feature.role is :required {
        expect not is_under(widened(inset.view.box, @padding() - 2e-6), main, feature.shape)
      } else if main.shown.has(at) {
        expect not is_under(widened(inset.view.box, -2e-6), main, feature.shape)
      }
    }
  }
}

// Each list is in rising order, has no backdrop, and leaves out nothing that's plainly shown.
fn Case.check_lists(self) {
  boxes = @layout.insets.map(inset => inset.view.box) + @panels_in_view()
  @check_view(@layout.main, boxes)
  for inset in @layout.insets { @check_view(inset.view, []) }
  expect is_rising(@layout.omitted)
}

fn Case.check_view(self, view: View, covers: [Rect]) {
  expect is_rising(view.subjects) and is_rising(view.shown)
  for at, feature in @features {
    if feature.role is :backdrop {
      expect not view.subjects.has(at) and not view.shown.has(at)
    } else if corners(feature.shape).all(point => lands_in(widened(view.box, -2e-6), view, point)) {
      // Samples may miss an edge that clips a box, so this wants a gap as wide as their spacing.
      points = corners(feature.shape)
      step = max(spread(points.map(point => point.x)), spread(points.map(point => point.y)))
        * view.scale() / 16.0
      expect view.shown.has(at)
        or covers.any(box => is_under(widened(box, step), view, feature.shape))
    }
  }
}

fn Case.check_insets(self) {
  main = @layout.main
  clearance = @padding() - 1e-9
  for at, inset in @layout.insets {
    box = inset.view.box
    expect depth(box, main.box) >= max(clearance, 0.0)
    for other in @layout.insets[..at] { expect gap(box, other.view.box) > max(clearance, 0.0) }

    expect inset.view.subjects.all(subject => inset.view.shown.has(subject))
    for point in inset.view.subjects.flat_map(each => corners(@features[each].shape)) {
      expect lands_in(widened(box, -@padding()), inset.view, point)
    }

    for feature in @features {
      point = feature.shape.paths[0][0]
      expect lands_in(inset.locator, main, point) == lands_in(box, inset.view, point)
    }

    // The locator's corners are on the same ground as the box's.
    low = source(main, inset.locator.min_x, inset.locator.min_y)
    high = source(main, inset.locator.max_x, inset.locator.max_y)
    expect lands_in(Rect.sized(box.min_x, box.min_y, 0.0, 0.0), inset.view, low)
    expect lands_in(Rect.sized(box.max_x, box.max_y, 0.0, 0.0), inset.view, high)

    if inset.reason is :crowded {
      expect @layout.insets.all(other => gap(other.view.box, inset.locator) > 0.0)
      expect inset.view.subjects.all(subject => main.subjects.has(subject))
    }
  }
}

fn Case.check_panels(self) {
  main = @layout.main
  clearance = max(@padding() - 1e-9, 0.0)
  expect @layout.panels.size == @panels.size
  for at, box in @layout.panels {
    match @panels[at] {
      :fixed(asked) => expect box == asked
      :floating(width, height) => {
        expect is_about(box.max_x - box.min_x, width) and is_about(box.max_y - box.min_y, height)
        expect depth(box, main.box) >= clearance
        for other_at, other in @layout.panels {
          expect other_at == at or gap(box, other) >= clearance
        }
      }
    }

    for inset in @layout.insets {
      expect gap(box, inset.view.box) >= clearance
      if inset.reason is :crowded { expect gap(box, inset.locator) >= 0.0 }
    }
  }

  for box in @panels_in_view() {
    for at, feature in @features {
      if feature.role is :required {
        expect not is_under(
          widened(box, @padding()).clipped_to(main.box).grown(-2e-6),
          main,
          feature.shape,
        )
      } else if main.shown.has(at) {
        expect not is_under(widened(box, -2e-6), main, feature.shape)
      }
    }
  }
}

// These all go by ratios, so they hold in any units.
pub fn Case.check_sizes(self) {
  main = @layout.main
  plain = @plain_scale()
  expect is_about(@layout.enlargement, main.scale() / plain)
  floor = 0.4 * @fit(main.subjects)
  if @options.round_scale {
    expect is_about_exactly(main.scale(), next_round(main.scale()))
  } else {
    expect is_at_least(main.scale(), floor) or not @must_keep_floor(floor)
  }

  if not @layout.omitted.all(at => main.subjects.has(at)) {
    expect is_at_least(@layout.enlargement, 1.0 + @options.margin)
  }

  for inset in @layout.insets {
    box = inset.view.box
    for side in [box.max_x - box.min_x, box.max_y - box.min_y] {
      expect is_at_least(side, @length(@options.min_inset_size))
      expect is_at_least(@length(@options.max_inset_size), side)
    }

    expect is_about(inset.relative_scale, inset.view.scale() / main.scale())
    if inset.reason is :outlying(gain) {
      expect is_about(gain, main.scale() / @fit(main.subjects + inset.view.subjects))
      expect gain >= (1.0 + @options.margin) * (1.0 - 1e-12)
      expect is_at_least(inset.view.scale(), min(plain, main.scale() / 4.0))
    } else {
      expect inset.relative_scale >= @options.min_zoom * (1.0 - 1e-12)
      expect @options.min_spacing > 0.0 and inset.view.subjects.size >= 5
    }
  }
}

// The floor may only give way where the panels leave no plain room for a view at that scale.
fn Case.must_keep_floor(self, floor: F64) -> Bool {
  if @panels_in_view().is_empty() { return true }
  room = Request(@features, @frame, 0, @options, @panels).reserve.room
  points = @layout.main.subjects.flat_map(each => corners(@features[each].shape))
  spread(points.map(point => point.x)) * floor < room.width()
    and spread(points.map(point => point.y)) * floor < room.height()
}
