// A plan says where each view goes. This turns one into the layout that a caller gets.

import ../geometry/plane { Rect, Transform, centered, drawn_within, fitting_scale, place }
import ../geometry/round_scales { is_round, place_exactly, round_fitting_scale }
import ../model/layout { Inset, Layout, View }
import ../model/promises
import ../model/request { Request, drawn_with_bounds }
import ../model/reserve { Reserve }
import ../model/rules { extent_of }
import ./wishes { Wish }

// `worth` is what it's worth to grant the wish in this box.
pub data PlannedInset { box: Rect, transform: Transform, wish: Wish, worth: F64 }

pub type Plan {
  pub readonly main: Transform,
  pub readonly subjects: Frozen<List<Int>>,
  pub readonly insets: List<PlannedInset>,
  pub panels: List<Rect>,
}
  claim every i in 0..@insets.size {
    every j in 0..i { @insets[i].box.is_apart_from(@insets[j].box) }
  }

pub fn Plan.new(
  main: Transform,
  take subjects: Frozen<List<Int>>,
  take panels: List<Rect>,
) -> Plan {
  Plan { main, subjects, insets: [], panels }
}

// The whole drawing is drawn as large as it fits, or else at the largest round scale up to `most`.
pub type WholeScale = largest | round(most: F64)

// The whole drawing in the main view, in the room that the panels are sure to leave.
pub fn Plan.whole(request: Request, wanted: WholeScale) -> Plan {
  claim result.is_sound(request)
  claim result.insets.is_empty() and result.subjects[..] == request.subjects[..]
  claim result.main.scale > 0.0 and result.main.scale.is_finite()
  claim if wanted is :round(_) { is_round(result.main.scale) }
  claim identical(result.panels, request.reserve.boxes)
  claim every at in request.subjects {
    request.features[at].shape.is_within(reserve_at(request, wanted).room, result.main)
  }

  bounds = request.bounds_of(request.subjects)
  room = request.reserve.room
  box = reserve_at(request, wanted).room
  main = match wanted {
    :largest => place(bounds, room, fitting_scale(bounds, room))
    :round(most) =>
      place_exactly(bounds, room, box, round_fitting_scale(bounds, room, box, most), centered)
  }

  proof drawn_within(main, bounds, box)
  proof drawn_with_bounds(request, request.subjects, bounds, request.main_box, main)
  Plan(main, Frozen.of(request.subjects), request.reserve.boxes)
}

// An exact fit at a round scale may need a hair of the padding, so its room takes in half of that.
pub fn reserve_at(request: Request, wanted: WholeScale) -> Reserve {
  claim result.is_sound(request.frame.rect(), request.main_box, request.panels)
  claim identical(result.boxes, request.reserve.boxes)
  claim if wanted is :largest { identical(result, request.reserve) }

  if wanted is :largest { return request.reserve }
  wider = Reserve { ..request.reserve, room: request.reserve.room.grown(request.padding() / 2.0) }
  is_sound = wider.is_sound(request.frame.rect(), request.main_box, request.panels)
  if is_sound { wider } else { request.reserve }
}

pub fn Plan.add(edit self, take inset: PlannedInset) {
  proved require every other in @insets { inset.box.is_apart_from(other.box) }
  claim identical(@insets, old @insets + [old inset])

  @insets.push(inset)
}

// Gives an inset another box.
pub fn Plan.move_inset(
  edit self,
  request: Request,
  at: Int,
  box: Rect,
  transform: Transform,
  worth: F64,
) {
  proved require 0 <= at < @insets.size and request.main_box.encloses(box)
  proved require request.draws(@insets[at].wish.members[..], box, transform)
  proved require every i in 0..@insets.size { i == at or box.is_apart_from(@insets[i].box) }
  claim if (old self).is_sound(request) { @is_sound(request) }
  claim @insets.size == old @insets.size

  @insets[at] = PlannedInset { ..@insets[at], box, transform, worth }
}

// The insets' boxes and the patches' locators, which a panel has to keep off.
pub fn Plan.taken(self) -> List<Rect> { @insets.map(inset => inset.box) + @patch_locators() }

pub fn Plan.patch_locators(self) -> List<Rect> {
  patches = @insets.filter(inset => inset.wish.reason is :crowded)
  patches.map(inset => locator_of(inset.box, inset.transform, @main))
}

// What's proved of every plan that the planner keeps, with no help from the final check.
pub spec fn Plan.is_sound(self, request: Request) -> Bool {
  @insets.size <= request.max_insets
    and (every inset in @insets { request.main_box.encloses(inset.box) })
    and @shows_required(request)
    and @earns_margins(request)
}

// Every required feature is whole in the main view, or else in an outlying inset.
pub spec fn Plan.shows_required(self, request: Request) -> Bool {
  opaque
  request.draws(@subjects[..], request.main_box, @main)
    and (every inset in @insets {
      inset.wish.reason is :crowded
        or request.draws(inset.wish.members[..], inset.box, inset.transform)
    })
    and every at, feature in request.features {
      if feature.role is :required {
        @subjects.has(at) or any inset in @insets {
          inset.wish.reason is :outlying(_) and inset.wish.members.has(at)
        }
      }
    }
}

// Whether the main view is larger, by the margin, than it could be with a group put back.
pub spec fn Plan.gains_margin_by(self, request: Request, group: [Int]) -> Bool {
  request.are_features(@subjects[..])
    and request.are_features(group)
    and extent_of(request.features, @subjects[..]) is some(kept)
    and extent_of(request.features, group) is some(moved)
    and kept.union(moved).longer_side() > 0.0
    and @main.scale
      >= (1.0 + request.options.margin) * fitting_scale(kept.union(moved), request.room())
}

pub spec fn Plan.earns_margins(self, request: Request) -> Bool {
  opaque
  every inset in @insets {
    inset.wish.reason is :crowded or @gains_margin_by(request, inset.wish.members[..])
  }
}

// The scale at which the whole drawing fits the main view's box, with no inset or panel in it.
pub fn plain_scale(request: Request) -> F64 {
  fitting_scale(request.bounds_of(request.subjects), request.room())
}

pub fn locator_of(box: Rect, inset: Transform, main: Transform) -> Rect {
  main.apply_to_rect(inset.inverse().apply_to_rect(box))
}

pub fn Plan.to_layout(self, request: Request) -> Layout {
  claim identical(result.main.box, request.main_box) and identical(result.main.transform, @main)
  claim result.main.subjects[..] == @subjects[..]
  claim result.insets.size == @insets.size
  claim not result.is_fallback and identical(result.panels, @panels)
  claim every i in 0..result.insets.size {
    every j in 0..i {
      result.insets[i].view.box.is_apart_from(result.insets[j].view.box)
    }
  }

  claim every i in 0..@insets.size { is_made_from(result.insets[i], @insets[i], @main) }
  claim if @shows_required(request) { promises.shows_required(result, request.features) }

  covers = @insets.map(inset => inset.box) + request.in_view(@panels)
  main = View {
    box: request.main_box,
    transform: @main,
    subjects: copy @subjects[..],
    shown: shown_in(request, request.main_box, @main, covers),
  }

  insets = @insets.map(inset => Inset {
    view: View {
      box: inset.box,
      transform: inset.transform,
      subjects: copy inset.wish.members[..],
      shown: shown_in(request, inset.box, inset.transform, []),
    },
    reason: inset.wish.reason,
    relative_scale: inset.transform.scale / @main.scale,
    locator: locator_of(inset.box, inset.transform, @main),
  })

  var is_shown = List.filled(request.features.size, false)
  for at in main.shown { is_shown[at] = true }
  for inset in insets {
    for at in inset.view.shown { is_shown[at] = true }
  }

  omitted = request.subjects.filter(at => not is_shown[at])
  Layout { main, insets, enlargement: @main.scale / plain_scale(request), omitted, panels: @panels }
}

// The inset is just as it was planned, and its locator is its window as the main view draws it.
pub spec fn is_made_from(inset: Inset, planned: PlannedInset, main: Transform) -> Bool {
  identical(inset.view.box, planned.box)
    and identical(inset.view.transform, planned.transform)
    and inset.view.subjects[..] == planned.wish.members[..]
    and identical(inset.reason, planned.wish.reason)
    and identical(inset.locator, main.apply_to_rect(inset.view.window()))
}

fn shown_in(request: Request, box: Rect, transform: Transform, covers: [Rect]) -> List<Int> {
  request.subjects.filter(at => {
    box.contains(transform.apply_to_rect(request.bounds[at]))
      and covers.all(cover => not request.is_under(at, cover, transform))
  })
}

// The planner measures the margin on its own bounds, which are the extents of the shapes.
pub proof fn margin_from_bounds(
  plan: Plan,
  request: Request,
  kept: Rect,
  group: [Int],
  moved: Rect,
) {
  require request.has_bounds(plan.subjects[..], kept), request.has_bounds(group, moved)
  require kept.union(moved).longer_side() > 0.0
  require plan.main.scale
    >= (1.0 + request.options.margin) * fitting_scale(kept.union(moved), request.room())
  claim plan.gains_margin_by(request, group)

  bounds_are_extent(request, plan.subjects[..], kept)
  bounds_are_extent(request, group, moved)
  if extent_of(request.features, plan.subjects[..]) is some(a)
      and extent_of(request.features, group) is some(b) {
    same_fit(a.union(b), kept.union(moved), request.room())
  }
}

proof fn bounds_are_extent(request: Request, members: [Int], bounds: Rect) {
  require request.has_bounds(members, bounds)
  claim extent_of(request.features, members) is some(extent) and extent == bounds
}

// Equal rectangles may still differ in the sign of a zero.
proof fn same_fit(a: Rect, b: Rect, room: Rect) {
  require a == b
  claim identical(fitting_scale(a, room), fitting_scale(b, room))
  claim (a.longer_side() > 0.0) == (b.longer_side() > 0.0)

  prove a.width() == b.width() or a.width().is_nan() and b.width().is_nan()
  prove a.height() == b.height() or a.height().is_nan() and b.height().is_nan()
}
