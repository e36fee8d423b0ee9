// A wish is a part of the drawing that could have an inset. This says how large to draw it, and
// what that's worth.
//
// Worth is the logarithm of an enlargement, times the share of importance that gets it, so the
// worths of a plan's parts can be added.

import ../geometry/plane { Alignment, Rect, fitting_scale }
import ../model/layout { Reason }
import ../model/request { Request }
import ./crowds { Patch, readable_scale }
import ./framings { Framing, put_back_scale }
import ./groups { Group }

// An inset's features count half as much as the main view's, or a crowd of islets would shrink the
// main view for its own sake.
const inset_weight = 0.5

// Leaving a feature out is as bad as drawing it at this share of the plain scale.
const left_out_scale = 0.25

// An outlying group may be drawn smaller than it would be without insets, as Alaska usually is, but
// then at no less than this share of the main view's scale.
const min_relative_scale = 0.25

// A crowd would like this many times the scale at which it stops being crowded.
const breathing_room = 1.5

// What an inset costs, so that a group isn't split over two for nothing.
const clutter = 0.005

// The longest side of an inset is tried at this many sizes.
const size_count = 6

// The main view's scale, and the one at which the whole drawing fits.
pub data Scales { main: F64, plain: F64 }

pub data Wish {
  members: Frozen<List<Int>>,
  bounds: Rect,
  share: F64,
  reason: Reason,
  // A plan that can't grant this wish is no plan.
  is_required: Bool,
  // Below the least scale an inset is no use, and above the wanted one it's no better.
  least_scale: F64,
  wanted_scale: F64,
  main_scale: F64,
  // The worth with no inset.
  denied_worth: F64,
  past: Past = :new,
}

// Every wish is new in the first pass. When a plan is furnished again, each has what it got then:
// an inset that sat this way in the room, or none.
pub type Past = new | inset_at(Alignment) | no_inset

// Rounding gives nothing a new inset.
pub fn Wish.may_have_inset(self) -> Bool { @past is not :no_inset }

pub spec fn Wish.is_for(self, group: Group) -> Bool {
  @reason is :outlying(_)
    and identical(@members, group.members)
    and identical(@bounds, group.bounds)
    and @is_required == group.is_required
}

// A group would like the main view's scale, or more if it has a patch that would be crowded at
// that.
pub fn Wish.for_group(
  request: Request,
  group: Group,
  patches: [Patch],
  framing: Framing,
  scales: Scales,
) -> Wish {
  claim result.is_for(group)

  var wanted_scale = scales.main
  for patch in patches {
    readable = readable_scale(request, patch.spacing)
    if group.bounds.contains(patch.bounds) and readable > framing.scale {
      wanted_scale = max(wanted_scale, readable * breathing_room)
    }
  }

  put_back = put_back_scale(request, framing.bounds, group.bounds)
  Wish {
    members: group.members,
    bounds: group.bounds,
    share: group.share,
    reason: :outlying(scales.main / put_back),
    is_required: group.is_required,
    least_scale: min(scales.plain, scales.main * min_relative_scale),
    wanted_scale,
    main_scale: scales.main,
    denied_worth: group.share * min(0.0, (scales.plain * left_out_scale / scales.main).ln()),
  }
}

// Returns none if the patch isn't in the main view, or isn't crowded there. That and the zoom are
// judged at the framing's full scale, so that shrinking the main view can't make a case for an
// inset.
pub fn Wish.for_patch(request: Request, patch: Patch, framing: Framing, scales: Scales) -> Wish? {
  claim if result is some(wish) { wish.reason is :crowded }

  readable = readable_scale(request, patch.spacing)
  if not framing.bounds.contains(patch.bounds) or readable <= framing.scale { return none }
  if framing.departed.any(group => has_any_of(group, patch)) { return none }
  if not patch.stands_out_in(framing.bounds) { return none }

  least_scale = framing.scale * request.options.min_zoom
  wanted_scale = max(readable, least_scale) * breathing_room
  Wish {
    members: patch.members,
    bounds: patch.bounds,
    share: patch.share,
    reason: :crowded,
    is_required: false,
    least_scale,
    wanted_scale,
    main_scale: scales.main,
    denied_worth: 0.0,
  }
}

// A group that has gone may still reach into the main view's bounds. Its members are in order.
fn has_any_of(group: Group, patch: Patch) -> Bool {
  not group.bounds.is_apart_from(patch.bounds) and patch.members.any(member => {
    group.members.get(group.members.partition_point(each => each < member)) == member
  })
}

pub fn Wish.worth(self, scale: F64) -> F64 {
  zoom = (min(scale, @wanted_scale) / @main_scale).ln()

  // Zooming in pays less and less, or a downtown would gain most from a main view that's a speck.
  benefit = if zoom > 0.0 { zoom.log1p() } else { zoom }
  inset_weight * @share * benefit - if @is_required { clutter } else { 0.0 }
}

// What an inset with sides of up to `limit` would add to the worth of denying the wish.
pub fn Wish.gain(self, request: Request, limit: F64) -> F64 {
  sizing = @sizing(request, limit) else return 0.0
  @worth(sizing.scale) - @denied_worth
}

// The sides of an inset's box, and the scale inside it.
pub data Sizing { width: F64, height: F64, scale: F64 }

// The best inset whose sides are at most `limit`, or none if that would be no use.
pub fn Wish.sizing(self, request: Request, limit: F64) -> Sizing? {
  least_side = request.length(request.options.min_inset_size)
  if @bounds.longer_side() == 0.0 {
    return Sizing { width: least_side, height: least_side, scale: @wanted_scale }
  }

  // What would be a speck in even the smallest box is enlarged to fill it. Only a new wish is
  // judged, or a smaller main view would make a speck of an island that had its scale.
  filling = scale_in_square(request, @bounds, least_side)
  is_speck = @past is :new and @wanted_scale < filling / 2.0
  desired = if is_speck { filling } else { @wanted_scale }
  scale = min(desired, scale_in_square(request, @bounds, limit))
  if scale < @least_scale { return none }

  borders = 2.0 * request.padding()
  Sizing {
    width: max(least_side, @bounds.width() * scale + borders),
    height: max(least_side, @bounds.height() * scale + borders),
    scale,
  }
}

pub fn largest_side(request: Request) -> F64 { request.length(request.options.max_inset_size) }

// Lists of the sizes to try for an inset's longest side, each from the largest down. Large insets
// may leave no room for the last, so the later lists hold them all to smaller sizes.
pub fn size_ladders(request: Request) -> List<List<F64>> {
  (least, most) = (request.length(request.options.min_inset_size), largest_side(request))
  sizes =
    List.filled_by(size_count, step => most * (least / most).pow(F64(step) / F64(size_count - 1)))
  [0, size_count / 2, size_count - 1].map(first => copy sizes[first..])
}

fn scale_in_square(request: Request, content: Rect, side: F64) -> F64 {
  fitting_scale(content, Rect.sized(0.0, 0.0, side, side).grown(-request.padding()))
}

// There's a wish for each departed group, and all the others are for crowds.
pub spec fn are_for(wishes: [Wish], departed: [Group]) -> Bool {
  (every group in departed {
    any wish in wishes { wish.is_for(group) }
  })
    and every wish in wishes {
      wish.reason is :crowded or any group in departed { wish.is_for(group) }
    }
}
