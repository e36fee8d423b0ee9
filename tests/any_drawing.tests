// Tries the rules on generated drawings. `arrange` checks them too, so these look at them another
// way, and call none of its geometry.

import insets { Feature, Frame, Layout, Options, Panel, Point, Rect, Role, Shape, ShapeKind, View }
import math { tau }
import random
import ../model/request { Request }
import ./support/drawings { arrange, block, land, square_frame, tall, town, wide }

type Budget = Int where 0 <= it <= 5

// A mainland, and some clumps of small features, either on it or far away.
fn drawing_from(seed: Int) -> List<Feature> {
  var rng = random.new(seed), features = List<Feature>()
  features.push(Feature { shape: scribble(edit rng, 0.0, 0.0, 100.0), importance: 20.0 })
  for _ in 0..rng.below(6) {
    distance = [80.0, 300.0, 3000.0][rng.below(3)]
    x = (rng.float() - 0.3) * distance
    y = (rng.float() - 0.3) * distance
    size = [1.0, 6.0, 40.0][rng.below(3)]
    role = [Role.required, :required, :optional, :backdrop][rng.below(4)]
    for _ in 0..=rng.below(12) {
      shape = scribble(edit rng, x + rng.float() * size, y + rng.float() * size, size / 5.0)
      features.push(Feature { shape, importance: 0.1 + rng.float(), role })
    }
  }

  features
}

fn scribble(edit rng: random.Rng, x: F64, y: F64, size: F64) -> Shape {
  path = List.filled_by(2 + rng.below(5), _ => Point {
    x: x + rng.float() * size,
    y: y + rng.float() * size,
  })

  Shape { kind: ShapeKind.all[rng.below(3)], paths: [path] }
}

// The same, but some features have a second part, and the mainland may be solid, have a lake, or be
// in two halves. A box could sit inside any of those without meeting an edge.
fn drawing_with_parts(seed: Int) -> List<Feature> {
  var rng = random.new(seed + 1), features = drawing_from(seed)
  for edit feature in features {
    corner = feature.shape.paths[0][0]
    if rng.below(4) == 0 {
      feature.shape.paths.append(scribble(edit rng, corner.x, corner.y, 8.0).paths)
    }
  }

  solid = Shape.rectangle(0.0, 0.0, 100.0, 100.0).paths
  lake = Shape.rectangle(10.0, 10.0, 20.0 + rng.float() * 60.0, 20.0 + rng.float() * 60.0).paths
  halves =
    Shape.rectangle(0.0, 0.0, 20.0, 100.0).paths + Shape.rectangle(60.0, 0.0, 40.0, 100.0).paths
  if [solid, solid + lake, halves].get(rng.below(5)) is some(paths) {
    features[0].shape = Shape { kind: :area, paths }
  }

  features
}

fn corners(shape: Shape) -> List<Point> { shape.paths.flat_map(path => copy path) }

// Points all along a shape's edges.
fn samples(shape: Shape) -> List<Point> {
  var found = corners(shape)
  for path in shape.paths {
    edge_count = match shape.kind {
      :points => 0
      :lines => path.size - 1
      :area => path.size
    }

    for at in 0..edge_count {
      (a, b) = (path[at], path[(at + 1) % path.size])
      for step in 1..16 {
        found.push(Point {
          x: a.x + (b.x - a.x) * F64(step) / 16.0,
          y: a.y + (b.y - a.y) * F64(step) / 16.0,
        })
      }
    }
  }

  found
}

// How many of an area's rings go around a point, by adding up angles.
fn rings_around(shape: Shape, point: Point) -> Int {
  if shape.kind is not :area { return 0 }
  shape.paths.count(ring => {
    var angle = 0.0
    for at, a in ring {
      b = ring[(at + 1) % ring.size]
      (ax, ay, bx, by) = (a.x - point.x, a.y - point.y, b.x - point.x, b.y - point.y)
      angle += (ax * by - ay * bx).atan2(ax * bx + ay * by)
    }

    ((angle / tau).round().to_int() else panic("an angle is finite")) % 2 != 0
  })
}

// The point of the drawing that a view draws at (x, y).
fn source(view: View, x: F64, y: F64) -> Point {
  offset = view.transform.offset()
  Point { x: (x - offset.x) / view.scale(), y: (y - offset.y) / view.scale() }
}

fn under_middle(box: Rect, view: View) -> Point {
  source(view, (box.min_x + box.max_x) / 2.0, (box.min_y + box.max_y) / 2.0)
}

fn widened(box: Rect, by: F64) -> Rect {
  Rect {
    min_x: box.min_x - by,
    min_y: box.min_y - by,
    max_x: box.max_x + by,
    max_y: box.max_y + by,
  }
}

fn is_under(box: Rect, main: View, shape: Shape) -> Bool {
  samples(shape).any(point => lands_in(box, main, point))
    or rings_around(shape, under_middle(box, main)) % 2 == 1
}

fn lands_in(box: Rect, view: View, point: Point) -> Bool {
  x = point.x * view.scale() + view.transform.offset().x
  y = point.y * view.scale() + view.transform.offset().y
  box.min_x - 1e-6 < x < box.max_x + 1e-6 and box.min_y - 1e-6 < y < box.max_y + 1e-6
}

fn spread(values: [F64]) -> F64 {
  sorted = values.sorted_by(value => value)
  sorted[sorted.size - 1] - sorted[0]
}

// What was asked for, and the layout that came of it.
data Case {
  features: List<Feature>,
  frame: Frame,
  budget: Int,
  options: Options,
  panels: List<Panel>,
  layout: Layout,
}

fn Case.new(
  take features: List<Feature>,
  frame: Frame,
  budget: Int,
  options: Options,
  take panels: List<Panel> = [],
) -> Case {
  layout = arrange(features, frame, budget, options, panels)
  expect layout.insets.size <= budget
  expect not panels.is_empty() or layout.main.box == Rect.sized(0.0, 0.0, frame.width, frame.height)
  Case { features, frame, budget, options, panels, layout }
}

fn Case.length(self, share: F64) -> F64 { share * min(@frame.width, @frame.height) }
fn Case.padding(self) -> F64 { @length(@options.padding) }

// The scale at which some features fit the main view's box.
fn Case.fit(self, members: [Int]) -> F64 {
  points = members.flat_map(each => corners(@features[each].shape))
  (width, height) = (spread(points.map(point => point.x)), spread(points.map(point => point.y)))
  if width == 0.0 and height == 0.0 { return 1.0 }
  borders = 2.0 * @padding()
  box = @layout.main.box
  min(
    1e100,
    min((box.max_x - box.min_x - borders) / width, (box.max_y - box.min_y - borders) / height),
  )
}

fn Case.plain_scale(self) -> F64 {
  @fit(
    List.filled_by(@features.size, at => Int(at)).filter(at => @features[at].role is not :backdrop)
  )
}

fn Case.check_features(self) {
  main = @layout.main
  views = [main] + @layout.insets.map(inset => inset.view)
  for at, feature in @features {
    points = samples(feature.shape)
    showing = views.filter(view => view.shown.has(at))
    for view in showing { expect points.all(point => lands_in(view.box, view, point)) }
    expect @layout.omitted.has(at) == (showing.is_empty() and feature.role is not :backdrop)
    if feature.role is :required { expect not showing.is_empty() }
    for inset in @layout.insets {
      // `lands_in` is generous by 1e-6.
      if feature.role is :required {
        expect not is_under(widened(inset.view.box, @padding() - 2e-6), main, feature.shape)
      } else if main.shown.has(at) {
        expect not is_under(widened(inset.view.box, -2e-6), main, feature.shape)
      }
    }
  }
}

// Each list is in rising order, has no backdrop, and leaves out nothing that's plainly shown.
fn Case.check_lists(self) {
  boxes = @layout.insets.map(inset => inset.view.box) + @panels_in_view()
  @check_view(@layout.main, boxes)
  for inset in @layout.insets { @check_view(inset.view, []) }
  expect is_rising(@layout.omitted)
}

fn Case.check_view(self, view: View, covers: [Rect]) {
  expect is_rising(view.subjects) and is_rising(view.shown)
  for at, feature in @features {
    if feature.role is :backdrop {
      expect not view.subjects.has(at) and not view.shown.has(at)
    } else if corners(feature.shape).all(point => lands_in(widened(view.box, -2e-6), view, point)) {
      // Samples may miss an edge that clips a box, so this wants a gap as wide as their spacing.
      points = corners(feature.shape)
      step = max(spread(points.map(point => point.x)), spread(points.map(point => point.y)))
        * view.scale() / 16.0
      expect view.shown.has(at)
        or covers.any(box => is_under(widened(box, step), view, feature.shape))
    }
  }
}

fn is_rising(list: [Int]) -> Bool {
  every at in 1..list.size { list[at - 1] < list[at] }
}

fn Case.check_insets(self) {
  main = @layout.main
  clearance = @padding() - 1e-9
  for at, inset in @layout.insets {
    box = inset.view.box
    expect depth(box, main.box) >= max(clearance, 0.0)
    for other in @layout.insets[..at] { expect gap(box, other.view.box) > max(clearance, 0.0) }

    expect inset.view.subjects.all(subject => inset.view.shown.has(subject))
    for point in inset.view.subjects.flat_map(each => corners(@features[each].shape)) {
      expect lands_in(widened(box, -@padding()), inset.view, point)
    }

    for feature in @features {
      point = feature.shape.paths[0][0]
      expect lands_in(inset.locator, main, point) == lands_in(box, inset.view, point)
    }

    // The locator's corners are on the same ground as the box's.
    low = source(main, inset.locator.min_x, inset.locator.min_y)
    high = source(main, inset.locator.max_x, inset.locator.max_y)
    expect lands_in(Rect.sized(box.min_x, box.min_y, 0.0, 0.0), inset.view, low)
    expect lands_in(Rect.sized(box.max_x, box.max_y, 0.0, 0.0), inset.view, high)

    if inset.reason is :crowded {
      expect @layout.insets.all(other => gap(other.view.box, inset.locator) > 0.0)
      expect inset.view.subjects.all(subject => main.subjects.has(subject))
    }
  }
}

// This is negative if they overlap.
fn gap(a: Rect, b: Rect) -> F64 {
  max(max(a.min_x, b.min_x) - min(a.max_x, b.max_x), max(a.min_y, b.min_y) - min(a.max_y, b.max_y))
}

// How far inside another box one is.
fn depth(inner: Rect, outer: Rect) -> F64 {
  min(
    min(inner.min_x - outer.min_x, inner.min_y - outer.min_y),
    min(outer.max_x - inner.max_x, outer.max_y - inner.max_y),
  )
}

fn Case.panels_in_view(self) -> List<Rect> {
  @layout.panels.filter(box => gap(box, @layout.main.box) < 0.0)
}

fn Case.check_panels(self) {
  main = @layout.main
  clearance = max(@padding() - 1e-9, 0.0)
  expect @layout.panels.size == @panels.size
  for at, box in @layout.panels {
    match @panels[at] {
      :fixed(asked) => expect box == asked
      :floating(width, height) => {
        expect is_about(box.max_x - box.min_x, width) and is_about(box.max_y - box.min_y, height)
        expect depth(box, main.box) >= clearance
        for other_at, other in @layout.panels {
          expect other_at == at or gap(box, other) >= clearance
        }
      }
    }

    for inset in @layout.insets {
      expect gap(box, inset.view.box) >= clearance
      if inset.reason is :crowded { expect gap(box, inset.locator) >= 0.0 }
    }
  }

  for box in @panels_in_view() {
    for at, feature in @features {
      if feature.role is :required {
        expect not is_under(
          widened(box, @padding()).clipped_to(main.box).grown(-2e-6),
          main,
          feature.shape,
        )
      } else if main.shown.has(at) {
        expect not is_under(widened(box, -2e-6), main, feature.shape)
      }
    }
  }
}

// The floor may only give way where the panels leave no plain room for a view at that scale.
fn Case.must_keep_floor(self, floor: F64) -> Bool {
  if @panels_in_view().is_empty() { return true }
  room = Request(@features, @frame, 0, @options, @panels).reserve.room
  points = @layout.main.subjects.flat_map(each => corners(@features[each].shape))
  spread(points.map(point => point.x)) * floor < room.width()
    and spread(points.map(point => point.y)) * floor < room.height()
}

fn is_at_least(value: F64, floor: F64) -> Bool { value >= floor * (1.0 - 1e-8) }

fn is_about(value: F64, exact: F64) -> Bool {
  is_at_least(value, exact) and is_at_least(exact, value)
}

fn is_about_exactly(value: F64, exact: F64) -> Bool { (value / exact).is_near(1.0, 1.5e-15) }

// The largest round scale that's no more than this one, apart from the errors of floats.
fn next_round(scale: F64) -> F64 {
  var exponent = (-scale.log10()).floor().to_int() else panic("a scale is finite")
  loop {
    for tenths in [10, 15, 20, 25, 30, 40, 50, 60, 80] {
      round = 1.0 / F64.from_decimal(tenths, exponent - 1)
      if round <= scale * (1.0 + 1e-11) { return round }
    }

    exponent += 1
  }
}

// These all go by ratios, so they hold in any units.
fn Case.check_sizes(self) {
  main = @layout.main
  plain = @plain_scale()
  expect is_about(@layout.enlargement, main.scale() / plain)
  floor = 0.4 * @fit(main.subjects)
  if @options.round_scale {
    expect is_about_exactly(main.scale(), next_round(main.scale()))
  } else {
    expect is_at_least(main.scale(), floor) or not @must_keep_floor(floor)
  }

  if not @layout.omitted.all(at => main.subjects.has(at)) {
    expect is_at_least(@layout.enlargement, 1.0 + @options.margin)
  }

  for inset in @layout.insets {
    box = inset.view.box
    for side in [box.max_x - box.min_x, box.max_y - box.min_y] {
      expect is_at_least(side, @length(@options.min_inset_size))
      expect is_at_least(@length(@options.max_inset_size), side)
    }

    expect is_about(inset.relative_scale, inset.view.scale() / main.scale())
    if inset.reason is :outlying(gain) {
      expect is_about(gain, main.scale() / @fit(main.subjects + inset.view.subjects))
      expect gain >= (1.0 + @options.margin) * (1.0 - 1e-12)
      expect is_at_least(inset.view.scale(), min(plain, main.scale() / 4.0))
    } else {
      expect inset.relative_scale >= @options.min_zoom * (1.0 - 1e-12)
      expect @options.min_spacing > 0.0 and inset.view.subjects.size >= 5
    }
  }
}

fn Case.check(self) {
  @check_features()
  @check_lists()
  @check_insets()
  @check_panels()
  @check_sizes()
}

test "any drawing keeps the rules" (seed: u32, budget: Budget, is_wide: Bool, margin_percent: u8) {
  set_time_limit(120s)
  options = Options { margin: F64(margin_percent) / 100.0 }
  Case(drawing_from(seed), if is_wide { wide } else { tall }, budget, options).check()
}

// Everything comes from the seed, since a generated number leans toward 0, where little happens.
fn case_from(seed: Int, has_panels: Bool = false) -> Case {
  var rng = random.new(seed + 2)
  min_inset_size = [0.01, 0.05, 0.14, 0.3][rng.below(4)]
  options = Options {
    margin: [0.0, 0.2, rng.float() * 3.0][rng.below(3)],
    padding: [0.0, 0.4, rng.float() * 0.4][rng.below(3)] * min_inset_size,
    min_inset_size,
    max_inset_size: [min_inset_size, 0.45, 1.0][rng.below(3)],
    min_spacing: [0.0, 0.02, 0.1, rng.float()][rng.below(4)],
    min_zoom: [1.001, 2.0, 1.001 + rng.float() * 20.0][rng.below(3)],
  }

  frame = [wide, square_frame, tall][rng.below(3)]
  budget = rng.below(6)
  var features = drawing_with_parts(seed), panels = List<Panel>()
  if has_panels {
    panels = panels_from(edit rng, frame, options)
    if rng.below(4) == 0 { features[0].role = :optional }
  }

  Case(features, frame, budget, options, panels)
}

// Strips, panels in corners, on edges and in the middle, and floating ones. Any that would leave no
// room is passed over.
fn panels_from(edit rng: random.Rng, frame: Frame, options: Options) -> List<Panel> {
  var panels = List<Panel>()
  for _ in 0..[1, 2, 3, 6][rng.below(4)] {
    (min_x, max_x) = span_from(edit rng, frame.width)
    (min_y, max_y) = span_from(edit rng, frame.height)
    panels.push(
      if rng.below(2) == 0 {
        :fixed(Rect { min_x, min_y, max_x, max_y })
      } else {
        :floating(max_x - min_x, max_y - min_y)
      }
    )

    _ = Request([town(0.0, 0.0)], frame, 0, options, panels) catch :no_room_for_panels {
      _ = panels.pop()
    }
  }

  panels
}

fn span_from(edit rng: random.Rng, whole: F64) -> (F64, F64) {
  length = whole * (0.01 + rng.float() * [0.1, 0.3, 0.3, 0.9][rng.below(4)])
  start = (whole - length) * rng.float()
  [
    (0.0, whole),
    (0.0, length),
    (0.0, length),
    (whole - length, whole),
    (start, start + length),
  ][rng.below(5)]
}

test "any panels keep the rules, with any shapes and options" (seed: u32) {
  set_time_limit(120s)
  case_from(seed, has_panels: true).check()
}

test "those cases do get strips, insets of both kinds, covered features and a floor that gives way" {
  set_time_limit(120s)
  var strips = 0, crowded = 0, outlying = 0, covered = 0, below_floor = 0
  for seed in 0..150 {
    case = case_from(seed, has_panels: true)
    case.check()
    main = case.layout.main
    if main.box != case.frame.rect() { strips += 1 }
    if case.panels_in_view().is_empty() { continue }
    crowded += case.layout.insets.count(inset => inset.reason is :crowded)
    outlying += case.layout.insets.count(inset => inset.reason is :outlying(_))
    if case.layout.insets.is_empty() and main.subjects.any(at => not main.shown.has(at)) {
      covered += 1
    }

    if main.scale() < 0.39 * case.fit(main.subjects) { below_floor += 1 }
  }

  expect strips >= 10 and crowded >= 10 and outlying >= 20 and covered >= 2 and below_floor >= 2
}

fn Case.rounded(self) -> Case {
  Case(@features, @frame, @budget, Options { ..@options, round_scale: true }, @panels)
}

fn Case.contents(self) -> List<List<Int>> { @layout.insets.map(inset => inset.view.subjects) }

fn Case.is_centered(self) -> Bool {
  main = @layout.main
  points = main.subjects.flat_map(each => corners(@features[each].shape))
  var bounds = Rect.at(points[0])
  for point in points { bounds = bounds.union(Rect.at(point)) }
  lands_in(Rect.at(main.box.center()), main, bounds.center())
}

// Whether every group that has moved would earn its margin at another scale. The groups that were
// left out aren't named, so each of their features has to earn it.
fn Case.keeps_margins_at(self, scale: F64) -> Bool {
  kept = @layout.main.subjects
  moved =
    @layout.insets.filter(inset => inset.reason is :outlying(_)).map(inset => inset.view.subjects)
  left_out = List.filled_by(@features.size, at => Int(at)).filter(at => {
    @features[at].role is :optional and not kept.has(at) and not moved.any(group => group.has(at))
  })

  (moved + left_out.map(at => List.filled(1, at))).all(
    group => scale > (1.0 + @options.margin) * @fit(kept + group)
  )
}

test "a round scale keeps the rules, enlarges the map by 0.1% at most, and gives nothing a new inset" (
  seed: u32,
  has_panels: Bool,
) {
  set_time_limit(120s)
  before = case_from(seed, has_panels)
  case = before.rounded()
  case.check()
  expect is_at_least(next_round(before.layout.main.scale() / 0.999), case.layout.main.scale())
  expect case.contents().all(subjects => before.contents().has(subjects))
  expect before.layout.main.subjects.all(at => case.layout.main.subjects.has(at))
}

// More has to give way in about 1 of 200 cases, where a bay or a hole has become too small. So
// these are a fixed sample, which names its exceptions.
test "where the margin allows, a round scale gives much the same map, one step down" {
  set_time_limit(120s)
  has_panels = each(false, true)
  var with_insets = 0, centered = 0, put_back = 0, exceptions = List<Int>()
  for seed in 0..100 {
    before = case_from(seed, has_panels)
    case = before.rounded()
    case.check()
    scale = next_round(before.layout.main.scale())
    if not before.keeps_margins_at(scale) {
      if case.layout.main.subjects != before.layout.main.subjects { put_back += 1 }
      continue
    }

    with_insets += before.layout.insets.size.sign()
    if before.is_centered() { centered += 1 }
    is_alike = is_about_exactly(case.layout.main.scale(), scale)
      and case.layout.main.subjects == before.layout.main.subjects
      and case.contents() == before.contents()
      and (case.is_centered() or not before.is_centered())
      and every at, inset in before.layout.insets {
        not is_about(inset.relative_scale, 1.0)
          or is_about(case.layout.insets[at].relative_scale, 1.0)
      }

    if not is_alike { exceptions.push(seed) }
  }

  expect with_insets >= 30 and centered >= 20 and put_back >= 5

  // That one has an inset in a lake, which is too small for it a step down.
  expect exceptions == if has_panels { [] } else { [17] }
}

// A patch's locator may reach past a frame's edge but not under a strip, so those are turned off.
test "beside a strip, any drawing has the views of a smaller frame" (seed: u32, budget: Budget) {
  set_time_limit(120s)
  options = Options { min_spacing: 0.0 }
  strip = Rect.sized(700.0, 0.0, 300.0, 500.0)
  smaller =
    arrange(drawing_with_parts(seed), Frame { width: 700.0, height: 500.0 }, budget, options)
  expect arrange(drawing_with_parts(seed), wide, budget, options, [:fixed(strip)])
    == Layout { ..smaller, panels: [strip] }
}

test "any shapes keep the rules, with any options" (seed: u32) {
  set_time_limit(120s)
  case_from(seed).check()
}

test "those cases do get insets of both kinds, insets in lakes, and features left out" {
  set_time_limit(120s)
  var crowded = 0, outlying = 0, in_lakes = 0, left_out = 0
  for seed in 0..200 {
    case = case_from(seed)
    case.check()
    left_out += case.layout.omitted.size.sign()
    for inset in case.layout.insets {
      if inset.reason is :crowded { crowded += 1 } else { outlying += 1 }
      middle = under_middle(inset.view.box, case.layout.main)
      if rings_around(case.features[0].shape, middle) == 2 { in_lakes += 1 }
    }
  }

  expect crowded >= 20 and outlying >= 50 and in_lakes >= 2 and left_out >= 5
}

test "the generated drawings do get insets of both kinds" {
  reasons = List
    .filled_by(40, seed => arrange(drawing_from(seed), wide, 3))
    .flat_map(layout => { layout.insets.map(inset => inset.reason) })
  expect reasons.count(reason => reason is :crowded) >= 5
  expect reasons.count(reason => reason is :outlying(_)) >= 20
}

// A locator reaches past its towns, over ground that would otherwise be vacant.
test "many downtowns never hide each other's locators" {
  set_time_limit(120s)

  // No downtown can earn this margin, so they all stay in the main view.
  options = Options { margin: 1e6, min_inset_size: 0.4, min_spacing: 0.06, min_zoom: 1.1 }
  var most = 0
  for seed in 0..30 {
    var rng = random.new(seed), towns = List<Feature>()
    for _ in 0..4 {
      towns.append(block(rng.float() * 200.0, rng.float() * 100.0, 3, 3.0))
    }

    role: Role = if seed % 2 == 0 { :optional } else { :required }
    case = Case(towns.map(each => Feature { ..each, role }), wide, 4, options)
    case.check()
    most = max(most, case.layout.insets.count(inset => inset.reason is :crowded))
  }

  expect most >= 3
}

// Each island is on its own side, nearer to the mainland than to another, so it's a group by
// itself.
test "each optional island that's left out earns the margin by itself" (seed: u32) {
  set_time_limit(120s)
  var rng = random.new(seed), features: List<Feature> = [land(-50.0, -50.0, 100.0, 100.0)]
  for (x, y) in [(1.0, 0.0), (-1.0, 0.0), (0.0, 1.0), (0.0, -1.0)] {
    distance = 55.0 + [30.0, 100.0, 1000.0][rng.below(3)] * rng.float()
    role = [Role.optional, :optional, :required, :backdrop][rng.below(4)]
    features.push(Feature { ..town(x * distance, y * distance), importance: 0.01, role })
  }

  case = Case(features, [wide, square_frame][rng.below(2)], rng.below(3), Options {
    margin: rng.float(),
  })

  case.check()
  main = case.layout.main
  for at in case.layout.omitted {
    if not main.subjects.has(at) {
      expect is_at_least(main.scale() / case.fit(main.subjects + [at]), 1.0 + case.options.margin)
    }
  }
}

fn moved(features: [Feature], scale: F64, shift: F64) -> List<Feature> {
  var all = copy features
  for edit feature in all {
    for edit path in feature.shape.paths {
      for edit point in path {
        point = Point { x: (point.x + shift) * scale, y: (point.y - shift) * scale }
      }
    }
  }

  all
}

// A power of two changes no ratio, even by rounding.
test "only the ratios of importance matter, and a backdrop changes nothing" (
  seed: u32,
  budget: Budget,
) {
  set_time_limit(120s)
  features = drawing_with_parts(seed)
  layout = arrange(features, wide, budget)
  heavier = features.map(feature => Feature { ..feature, importance: feature.importance * 1024.0 })
  expect arrange(heavier, wide, budget) == layout

  sea = Feature { ..land(-1e4, -1e4, 3e4, 3e4, :backdrop), importance: 1e9 }
  expect arrange(features + [sea], wide, budget) == layout
}

test "the units of the drawing and the frame don't matter" {
  drawing = [land(0.0, 0.0, 100.0, 100.0), town(900.0, 0.0)] + block(50.0, 50.0, 4, 0.5)
  unit = each(1e-45, 1.0, 1e45)
  frame = Frame { width: 2.0 * unit, height: unit }
  layout = arrange(moved(drawing, each(1e-40, 1.0, 1e35), each(0.0, 1e12)), frame, 2)
  expect layout.insets.size == 2 and layout.enlargement.is_near(4.8 / 980.0 * 900.0, 0.01)
}

data Extremes {
  scale: u8,
  shift: u8,
  frame: u8,
  padding: u8,
  inset_size: u8,
  margin: u8,
  spacing: u8,
  zoom: u8,
}

test "extreme numbers give a layout, and not a panic" (seed: u32, budget: Budget, pick: Extremes) {
  set_time_limit(120s)
  check_extremes(seed, budget, pick, has_panels: false)
}

test "so do extreme numbers with panels" (seed: u32, budget: Budget, pick: Extremes) {
  set_time_limit(120s)
  check_extremes(seed, budget, pick, has_panels: true)
}

test "and at a round scale" (seed: u32, budget: Budget, pick: Extremes, has_panels: Bool) {
  set_time_limit(120s)
  check_extremes(seed, budget, pick, has_panels, round_scale: true)
}

fn check_extremes(
  seed: Int,
  budget: Int,
  pick: Extremes,
  has_panels: Bool,
  round_scale: Bool = false,
) {
  scale = [1.0, 1e-320, 1e-150, 1e-99, 1e30][pick.scale % 5]
  shift = [0.0, 1e14, 1e16, 1e19][pick.shift % 4]
  (width, height) = [
    (3.0, 2.0),
    (1e-50, 1e-50),
    (1e50, 1e50),
    (1e6, 1.0),
    (1.0, 1e13),
    (1e50, 1e-50),
  ][pick.frame % 6]
  (least, most) = [(0.14, 0.45), (0.001, 0.001), (0.001, 1.0), (1.0, 1.0)][pick.inset_size % 4]
  options = Options {
    margin: [0.0, 0.0, 1e-17, 0.2, 1e308][pick.margin % 5],
    min_spacing: [0.02, 1.0, 1e-300][pick.spacing % 3],
    min_zoom: [2.0, 1.0 + F64.epsilon(), 1e308][pick.zoom % 3],
    padding: [0.0, 1e-17, 0.1, 0.4][pick.padding % 4] * least,
    min_inset_size: least,
    max_inset_size: most,
    round_scale,
  }

  frame = Frame { width, height }
  var rng = random.new(seed), panels = List<Panel>()
  if has_panels { panels = panels_from(edit rng, frame, options) }
  case = Case(moved(drawing_from(seed), scale, shift), frame, budget, options, panels)
  case.check_sizes()
  layout = case.layout
  expect layout.main.scale() > 0.0 and layout.enlargement.is_finite()
  expect layout.insets.all(
    inset => inset.relative_scale > 0.0 and inset.locator.longer_side().is_finite()
  )
}

test "a frame so long that rounding swallows a box still gets a sound layout" {
  layout = arrange(drawing_from(141), Frame { width: 1e50, height: 1e-50 }, 2, Options {
    margin: 0.0,
    padding: 0.0,
  })

  expect layout.insets.all(inset => inset.view.scale() > 0.0 and inset.view.box.width() > 0.0)
}

test "a frame so long that rounding would stretch a box still keeps the limits on its sides" {
  options = Options { margin: 0.0, padding: 0.0, min_inset_size: 0.001, max_inset_size: 0.001 }
  case = Case(drawing_from(5), Frame { width: 1.0, height: 1e13 }, 2, options)
  case.check_sizes()
  expect not case.layout.insets.is_empty()
}

test "a tiny drawing can slide to the edge of a very long frame" {
  drawing = moved(drawing_from(6), 1e-150, 0.0)
  options = Options { margin: 0.0, padding: 0.4 * 0.14 }
  expect arrange(drawing, Frame { width: 1e50, height: 1e-50 }, 2, options).main.scale() > 0.0
}
