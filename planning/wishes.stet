// A wish is a part of the drawing that could have an inset. This says how large to draw it, and
// what that's worth.
//
// Worth is the logarithm of an enlargement, times the share of importance that gets it. So doubling
// a tenth of the drawing is worth the same whatever else is done, and worths can be added.

import /geometry/plane { Rect, fitting_scale }
import /model/layout { Reason }
import /model/request { Request }
import ./framings { Framing }
import ./outliers { Group }

// An inset's features count half as much as the main view's, or a crowd of islets would shrink the
// main view for its own sake.
const inset_weight = 0.5

// Leaving a feature out is as bad as drawing it at this share of the plain scale.
const left_out_scale = 0.25

// An outlying group may be drawn smaller than it would be without insets, as Alaska usually is, but
// then at no less than this share of the main view's scale.
const min_relative_scale = 0.25

// What an inset costs, so that a group isn't split over two for nothing.
const clutter = 0.005

// The main view's scale, and the one at which the whole drawing fits.
pub data Scales { main: F64, plain: F64 }

pub data Wish {
  members: Frozen<List<Int>>,
  bounds: Rect,
  share: F64,
  reason: Reason,
  // A plan that can't grant this wish is no plan.
  is_required: Bool,
  // Below the least scale an inset is no use, and above the wanted one it's no better.
  least_scale: F64,
  wanted_scale: F64,
  // The worth at the wanted scale, and with no inset.
  full_worth: F64,
  denied_worth: F64,
}

pub fn Wish.for_group(request: Request, group: Group, framing: Framing, scales: Scales) -> Wish {
  put_back = fitting_scale(framing.bounds.union(group.bounds), request.room())
  Wish {
    members: group.members,
    bounds: group.bounds,
    share: group.share,
    reason: :outlying(scales.main / put_back),
    is_required: group.is_required,
    least_scale: min(scales.plain, scales.main * min_relative_scale),
    wanted_scale: scales.main,
    full_worth: if group.is_required { -clutter } else { 0.0 },
    denied_worth: group.share * min(0.0, (scales.plain * left_out_scale / scales.main).ln()),
  }
}

pub fn Wish.worth(self, scale: F64) -> F64 {
  @full_worth + inset_weight * @share * min(0.0, (scale / @wanted_scale).ln())
}

// The sides of an inset's box, and the scale inside it.
pub data Sizing { width: F64, height: F64, scale: F64 }

// The best inset whose sides are at most `limit`, or none if that would be no use.
pub fn Wish.sizing(self, request: Request, limit: F64) -> Sizing? {
  least_side = request.length(request.options.min_inset_size)
  if @bounds.longer_side() == 0.0 {
    return Sizing { width: least_side, height: least_side, scale: @wanted_scale }
  }

  // What would be a speck in even the smallest box is enlarged to fill it.
  filling = scale_in_square(request, @bounds, least_side)
  desired = if @wanted_scale < filling / 2.0 { filling } else { @wanted_scale }
  scale = min(desired, scale_in_square(request, @bounds, limit))
  if scale < @least_scale { return none }

  borders = 2.0 * request.padding()
  Sizing {
    width: max(least_side, @bounds.width() * scale + borders),
    height: max(least_side, @bounds.height() * scale + borders),
    scale,
  }
}

fn scale_in_square(request: Request, content: Rect, side: F64) -> F64 {
  fitting_scale(content, Rect.sized(0.0, 0.0, side, side).grown(-request.padding()))
}
