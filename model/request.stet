// What a caller asks for, and the checks on it.

import ../geometry/plane { Rect, Transform, drawn_within }
import ../geometry/shapes { Shape }
import ./panels { Panel, fixed_boxes, main_box }
import ./reserve { Reserve, reserve_for }

pub type Role =
  | required  // Always shown whole, and never covered.
  | optional  // Framed like a required feature, but left out or covered where that pays.
  | backdrop  // Ignored, as a sea or a grid should be.

// Importance is any positive number, and only its ratio to the others matters.
pub data Feature { shape: Shape, importance: F64 = 1.0, role: Role = :required }

// The frame runs from (0, 0) to (width, height), and its axes point the same way as the drawing's.
pub data Frame { width: F64, height: F64 }

pub fn Frame.rect(self) -> Rect {
  Rect { min_x: 0.0, min_y: 0.0, max_x: @width, max_y: @height }
}

// The lengths in Options are shares of this one, so that the defaults suit a frame in any unit.
pub fn Frame.shorter_side(self) -> F64 { min(@width, @height) }

pub data Options {
  // How much larger the main view has to become for an outlying group to move. 0.2 means 20%.
  margin: F64 = 0.2,
  // The space kept inside the frame, and inside and around each inset.
  padding: F64 = 0.02,
  // The least and the most for each side of an inset.
  min_inset_size: F64 = 0.14,
  max_inset_size: F64 = 0.45,
  // Features that are drawn closer together than this are crowded. 0 turns those insets off.
  min_spacing: F64 = 0.02,
  // How many times the main view's scale a crowded patch needs, to be worth an inset.
  min_zoom: F64 = 2.0,
  // Whether the main view goes down to a round scale, such as 1:25,000.
  round_scale: Bool = false,
}

// A number in a case is the feature's or the panel's position in its list.
pub type Problem =
  | nothing_to_show
  | empty_shape(Int)
  | bad_coordinate(Int)
  | bad_importance(Int)
  | bad_frame
  | bad_max_insets
  | bad_margin
  | bad_padding
  | bad_inset_sizes
  | bad_min_spacing
  | bad_min_zoom
  | too_many_panels
  | bad_panel(Int)
  | no_room_for_panels

pub Problem is Shown {
  fn text(self) -> Text {
    match self {
      :nothing_to_show => "there has to be a feature that isn't a backdrop"
      :empty_shape(at) => "feature {at} has no points"
      :bad_coordinate(at) => "feature {at} has a coordinate that isn't from -1e50 to 1e50"
      :bad_importance(at) => "feature {at} has an importance that isn't from 1e-50 to 1e50"
      :bad_frame => "the frame's width and height have to be from 1e-50 to 1e50"
      :bad_max_insets => "max_insets can't be negative"
      :bad_margin => "margin has to be finite, and at least 0"
      :bad_padding => "padding has to be at least 0, and at most 0.4 times min_inset_size"
      :bad_inset_sizes =>
        "inset sizes have to satisfy 0.001 <= min_inset_size <= max_inset_size <= 1"
      :bad_min_spacing => "min_spacing has to be from 0 to 1"
      :bad_min_zoom => "min_zoom has to be finite, and more than 1"
      :too_many_panels => "there can be at most {max_panels} panels"
      :bad_panel(at) => "panel {at} has to have positive sides, and be able to lie inside the frame"
      :no_room_for_panels => "the panels leave no room for the map"
    }
  }
}

// Within these sizes, an area times a scale can't overflow a float.
const smallest = 1e-50
const largest = 1e50

const max_panels = 16

// A request that has passed its checks.
pub type Request {
  pub readonly features: [Feature],
  pub readonly frame: Frame,
  // The caller's limit, or the most that the main view's box could hold if that's fewer.
  pub readonly max_insets: Size,
  pub readonly options: Options,
  pub readonly panels: [Panel],
  // What the strips leave of the frame, and one way to place the panels that suits any drawing.
  pub readonly main_box: Rect,
  pub readonly reserve: Reserve,
  // Each feature's bounds, and its share of the importance. A backdrop has no share.
  pub readonly bounds: List<Rect>,
  pub readonly shares: List<F64>,
  // The positions of the features that aren't backdrops.
  pub readonly subjects: List<Int>,
}
  claim smallest <= @frame.width <= largest and smallest <= @frame.height <= largest
  claim 0.0 <= @options.padding <= 0.4
  claim identical(
    @main_box,
    main_box(@frame.rect(), @options.padding * @frame.shorter_side(), @panels),
  )
  claim @frame.rect().encloses(@main_box)
  claim @reserve.is_sound(@frame.rect(), @main_box, @panels)
  claim every feature in @features { is_valid(feature) }
  claim @bounds.size == @features.size
  claim every at, feature in @features { is_bounds_of(feature.shape, @bounds[at]) }
  claim every at in @subjects {
    0 <= at < @features.size and @features[at].role is not :backdrop
  }
  claim every at, feature in @features { feature.role is :backdrop or @subjects.has(at) }
  claim @subjects.size > 0

const world = Rect { min_x: -largest, min_y: -largest, max_x: largest, max_y: largest }

pub spec fn is_usable(bounds: Rect) -> Bool { bounds.is_proper() and world.encloses(bounds) }

pub spec fn is_bounds_of(shape: Shape, bounds: Rect) -> Bool {
  is_usable(bounds) and every outer: Rect { outer.encloses(bounds) == shape.lies_in(outer) }
}

pub fn Request.new(
  features: [Feature],
  frame: Frame,
  max_insets: Int,
  options: Options,
  panels: [Panel] = [],
) -> Request {
  claim if succeeds {
    identical(result.features, features)
      and identical(result.frame, frame)
      and identical(result.options, options)
      and identical(result.panels, panels)
      and result.max_insets <= max_insets
  }

  claim succeeds == is_valid_request(features, frame, max_insets, options, panels)

  if not (smallest <= frame.width <= largest and smallest <= frame.height <= largest) {
    fail Problem.bad_frame
  }

  if max_insets < 0 { fail Problem.bad_max_insets }
  options.check()

  var bounds = List<Rect>(), subjects = List<Int>(), total = 0.0
  for at, feature in features {
    invariant bounds.size == at
    invariant every done in 0..at { is_valid(features[done]) }
    invariant every done in 0..at { is_bounds_of(features[done].shape, bounds[done]) }
    invariant every done in 0..at { features[done].role is :backdrop or subjects.has(done) }

    if not has_usable_coordinates(feature.shape) { fail Problem.bad_coordinate(at) }
    if not (smallest <= feature.importance <= largest) { fail Problem.bad_importance(at) }
    bounds.push(feature.shape.bounds() else fail Problem.empty_shape(at))
    if feature.role is not :backdrop {
      subjects.push(at)
      total += feature.importance
    }
  }

  if subjects.is_empty() { fail Problem.nothing_to_show }

  if panels.size > max_panels { fail Problem.too_many_panels }
  if panels.find_where(panel => not panel.could_lie_in(frame.rect())) is some(at) {
    fail Problem.bad_panel(at)
  }

  padding = options.padding * frame.shorter_side()
  reserve = reserve_for(frame.rect(), padding, panels) else fail Problem.no_room_for_panels
  box = main_box(frame.rect(), padding, panels)
  Request {
    features,
    frame,
    max_insets: min(max_insets, inset_capacity(box, frame, options)),
    options,
    panels,
    main_box: box,
    reserve,
    bounds,
    shares: features.map(each => if each.role is :backdrop {
      0.0
    } else {
      each.importance / total
    }),
    subjects,
  }
}

// The limits that README.md and NOTES.md give. They're spelled out, so as not to share the code's,
// apart from the search for room.
pub spec fn is_valid_request(
  features: [Feature],
  frame: Frame,
  max_insets: Int,
  options: Options,
  panels: [Panel],
) -> Bool {
  max_insets >= 0
    and 1e-50 <= frame.width <= 1e50
    and 1e-50 <= frame.height <= 1e50
    and 0.0 <= options.margin < F64.infinity()
    and 0.001 <= options.min_inset_size <= options.max_inset_size <= 1.0
    and 0.0 <= options.padding <= 0.4 * options.min_inset_size
    and 0.0 <= options.min_spacing <= 1.0
    and 1.0 < options.min_zoom < F64.infinity()
    and (every feature in features { is_valid(feature) })
    and (any feature in features { feature.role is not :backdrop })
    and panels.size <= 16
    and (every panel in panels { is_valid_panel(panel, frame) })
    and reserve_for(frame.rect(), options.padding * frame.shorter_side(), panels) is not none
}

pub spec fn is_valid_panel(panel: Panel, frame: Frame) -> Bool {
  match panel {
    :fixed(box) =>
      0.0 <= box.min_x < box.max_x <= frame.width and 0.0 <= box.min_y < box.max_y <= frame.height
    :floating(width, height) => 0.0 < width <= frame.width and 0.0 < height <= frame.height
  }
}

pub spec fn is_valid(feature: Feature) -> Bool {
  1e-50 <= feature.importance <= 1e50
    and feature.shape.lies_in(Rect { min_x: -1e50, min_y: -1e50, max_x: 1e50, max_y: 1e50 })
    and feature.shape.has_points()
}

fn inset_capacity(box: Rect, frame: Frame, options: Options) -> Size {
  side = options.min_inset_size * frame.shorter_side()
  pitch = side + options.padding * frame.shorter_side()
  ((box.width() / pitch).ceil() * (box.height() / pitch).ceil()).to_int_clamped(0, 1 << 48)
}

// Each test is written so that a NaN fails it.
fn Options.check(self) {
  if not (@margin >= 0.0 and @margin.is_finite()) { fail Problem.bad_margin }
  if not (0.001 <= @min_inset_size <= @max_inset_size <= 1.0) { fail Problem.bad_inset_sizes }
  if not (0.0 <= @padding <= 0.4 * @min_inset_size) { fail Problem.bad_padding }
  if not (0.0 <= @min_spacing <= 1.0) { fail Problem.bad_min_spacing }
  if not (@min_zoom > 1.0 and @min_zoom.is_finite()) { fail Problem.bad_min_zoom }
}

fn has_usable_coordinates(shape: Shape) -> Bool {
  claim result == shape.lies_in(world)

  shape.paths.all(path => path.all(point => point.x.abs() <= largest and point.y.abs() <= largest))
}

// Turns a length from Options into the frame's units.
pub fn Request.length(self, share: F64) -> F64 { share * @frame.shorter_side() }

pub fn Request.padding(self) -> F64 { @length(@options.padding) }

// A box with all but a hair of the padding around it, so that rounding doesn't rule out what's
// exactly the padding away.
pub fn Request.almost_padded(self, box: Rect) -> Rect { box.grown(@padding() * (1.0 - 1e-11)) }

// The part of the main view's box that its features may fill, where no panel is in the way.
pub fn Request.room(self) -> Rect {
  claim @main_box.encloses(result)

  @main_box.grown(-@padding())
}

// The panels' boxes that reach into the main view's, which leaves out the strips.
pub fn Request.in_view(self, panels: [Rect]) -> List<Rect> {
  panels.filter(box => box.overlaps(@main_box))
}

pub fn Request.fixed_in_view(self) -> List<Rect> { @in_view(fixed_boxes(@panels)) }

// Whether there's any panel that the strips haven't cut off.
pub fn Request.has_panels_in_view(self) -> Bool {
  @panels.any(panel => panel is not :fixed(_)) or @reserve.boxes.any(box => box.overlaps(@main_box))
}

pub fn Request.bounds_of(self, members: [Int]) -> Rect {
  require members.size > 0, every member in members { 0 <= member < @bounds.size }
  claim never panics
  claim is_usable(result)
  claim every outer: Rect {
    outer.encloses(result) == every member in members { @features[member].shape.lies_in(outer) }
  }

  var all = @bounds[members[0]]
  for member in members { all = all.union(@bounds[member]) }
  all
}

pub spec fn Request.has_bounds(self, members: [Int], bounds: Rect) -> Bool {
  members.size > 0 and @are_features(members) and identical(bounds, @bounds_of(members))
}

pub spec fn Request.are_features(self, members: [Int]) -> Bool {
  every member in members { 0 <= member < @features.size }
}

// Whether a transform draws the whole of some features inside a box.
pub spec fn Request.draws(self, members: [Int], box: Rect, transform: Transform) -> Bool {
  transform.scale > 0.0 and every member in members {
    0 <= member < @features.size and @features[member].shape.is_within(box, transform)
  }
}

// To draw features inside a box, it's enough to draw their bounds there.
pub proof fn drawn_with_bounds(
  request: Request,
  members: [Int],
  bounds: Rect,
  box: Rect,
  transform: Transform,
) {
  require request.has_bounds(members, bounds), request.frame.rect().encloses(box)
  require transform.scale > 0.0, box.contains(transform.apply_to_rect(bounds))
  claim request.draws(members, box, transform)

  prove bounds.encloses(bounds)

  drawn_within(transform, bounds, box)
}

// Whether a transform draws any of a feature in a box.
pub fn Request.is_under(self, at: Int, box: Rect, transform: Transform) -> Bool {
  not box.is_apart_from(transform.apply_to_rect(@bounds[at]))
    and @features[at].shape.touches(box, transform)
}

pub fn Request.share_of(self, members: [Int]) -> F64 {
  var share = 0.0
  for member in members { share += @shares[member] }
  share
}
