// Searches for the sets of outlying groups whose going would most enlarge the main view.
//
// Only a group on the edge of what's left can matter, so the search peels one group at a time from
// one of the four sides. It looks past steps that gain nothing, since an island to the north and
// one to the east may only pay once both have gone.

import ../geometry/plane { Rect, fitting_scale }
import ../model/request { Request }
import ./groups { Group }

// The bounds that the main view is fitted to, the scale that they allow, and the groups outside.
pub data Framing { bounds: Rect, scale: F64, departed: List<Group> }

// How many insets it can't do without.
pub fn Framing.required_count(self) -> Int { @departed.count(group => group.is_required) }

// The same framing with its bounds taken straight from the features, and the features that stay.
// The search should have had those bounds already. This way, no rule depends on that.
pub fn Framing.measured(self, request: Request) -> (Framing, List<Int>) {
  claim result.0.is_measured(request, result.1)

  var has_departed = List.filled(request.features.size, false)
  for done, group in @departed {
    invariant every at, is_gone in has_departed {
      if is_gone {
        any earlier in @departed[..done] { earlier.members.has(at) }
      }
    }

    for member in group.members[..] { has_departed[member] = true }
  }

  kept = request.subjects.filter(at => not has_departed[at])
  departed = @departed.map(group => group.measured(request))
  (Framing { bounds: request.bounds_of(kept), scale: @scale, departed }, kept)
}

// The bounds are true, and each required feature is either kept or in a required group.
pub spec fn Framing.is_measured(self, request: Request, kept: [Int]) -> Bool {
  request.has_bounds(kept, @bounds)
    and (every group in @departed { request.has_bounds(group.members[..], group.bounds) })
    and every at, feature in request.features {
      if feature.role is :required {
        kept.has(at) or any group in @departed { group.is_required and group.members.has(at) }
      }
    }
}

// This is enough to try every way of peeling up to five groups.
const beam_width = 64

// How many of the best ways to peel each number of groups become framings.
const framings_per_depth = 4

// An optional group needs no inset, so the search goes this much deeper than there are insets.
const optional_depth = 8

// The largest scale that a main view of `kept` could have with a group put back.
pub fn put_back_scale(request: Request, kept: Rect, group: Rect) -> F64 {
  fitting_scale(kept.union(group), request.room())
}

// Whether a main view of `kept` at this scale is larger, by the margin, than any with `group` too.
pub fn earns_margin(request: Request, kept: Rect, scale: F64, group: Rect) -> Bool {
  put_back = put_back_scale(request, kept, group)
  kept.union(group).longer_side() > 0.0
    and scale > put_back
    and scale >= (1.0 + request.options.margin) * put_back
}

// In each framing some group has departed, every one of those earns the margin, and there are
// insets enough for the required ones.
pub fn framings_of(request: Request, core: Rect, groups: [Group]) -> List<Framing> {
  required = groups.filter(group => group.is_required)
  spare_depth = min(groups.size - required.size, optional_depth)
  var proposals = peelings(request, core, groups, request.max_insets + spare_depth)

  // Also start with all the optional groups gone, since there may be too many to peel.
  if spare_depth > 0 {
    proposals.append(peelings(request, core, required, request.max_insets))
  }

  var framings = List<Framing>()
  for proposal in proposals {
    framing = settle(request, proposal, groups, bounds => fitting_scale(bounds, request.room()))
    if framing.departed.is_empty() or framings.any(each => each.bounds == framing.bounds) {
      continue
    }

    if framing.required_count() <= request.max_insets { framings.push(framing) }
  }

  framings
}

// Puts back each group that doesn't earn the margin, until all the rest do. `scale_for` gives the
// scale that the main view would have with some bounds.
pub fn settle(
  request: Request,
  proposal: Rect,
  groups: [Group],
  scale_for: fn(Rect) -> F64,
) -> Framing {
  var bounds = proposal, departed = copy groups
  for _ in 0..=groups.size {
    count = departed.size
    departed.retain(group => {
      stays_out = earns_margin(request, bounds, scale_for(bounds), group.bounds)
      if not stays_out { bounds = bounds.union(group.bounds) }
      stays_out
    })

    if departed.size == count { break }
  }

  Framing { bounds, scale: fitting_scale(bounds, request.room()), departed }
}

// How many groups are gone from the start of each side's order.
type Peeled = [Int; 4]

// The best bounds that are left after peeling each number of groups, up to `depth`.
fn peelings(request: Request, core: Rect, groups: [Group], depth: Int) -> List<Rect> {
  sides = Sides(core, groups)
  var beam: List<Peeled> = [[0, 0, 0, 0]], proposals: List<Rect> = [sides.bounds(beam[0])]
  for _ in 0..min(depth, groups.size) {
    var reached = Set<Peeled>()
    for peeled in beam {
      for side in 0..4 {
        if sides.peel(peeled, side) is some(next) { reached.add(next) }
      }
    }

    beam = reached.keys().sorted_by(peeled => {
      bounds = sides.bounds(peeled)
      (-fitting_scale(bounds, request.room()), bounds.width() + bounds.height())
    })

    beam.truncate(beam_width)
    for peeled in beam.first_items(framings_per_depth) { proposals.push(sides.bounds(peeled)) }

    // The margin may undo all of those, so this also takes the best that it leaves alone.
    if beam.first_where(peeled => is_settled(request, sides.bounds(peeled), groups))
        is some(peeled) {
      proposals.push_unique(sides.bounds(peeled))
    }
  }

  proposals
}

fn is_settled(request: Request, bounds: Rect, groups: [Group]) -> Bool {
  scale = fitting_scale(bounds, request.room())
  groups.all(
    group => bounds.contains(group.bounds) or earns_margin(request, bounds, scale, group.bounds)
  )
}

// For each side, the groups in order from the one that reaches farthest out, and each group's rank
// in that order.
type Sides { core: Rect, groups: [Group], orders: List<List<Int>>, ranks: List<List<Int>> }

fn reach(rect: Rect, side: Int) -> F64 { [-rect.min_x, -rect.min_y, rect.max_x, rect.max_y][side] }

fn Sides.new(core: Rect, groups: [Group]) -> Sides {
  positions = List.filled_by(groups.size, at => Int(at))
  orders = List.filled_by(4, side => positions.sorted_by(at => -reach(groups[at].bounds, side)))
  ranks = orders.map(order => positions.sorted_by(rank => order[rank]))
  Sides { core, groups, orders, ranks }
}

// The bounds of the group that's left on a side's edge, or none if the core is on that edge.
fn Sides.outermost(self, peeled: Peeled, side: Int) -> Rect? {
  bounds = @groups[try @orders[side].get(peeled[side])].bounds
  if reach(bounds, side) > reach(@core, side) { bounds } else { none }
}

fn Sides.bounds(self, peeled: Peeled) -> Rect {
  var bounds = @core
  for side in 0..4 {
    if @outermost(peeled, side) is some(group) { bounds = bounds.union(group) }
  }

  bounds
}

fn Sides.peel(self, peeled: Peeled, side: Int) -> Peeled? {
  _ = try @outermost(peeled, side)
  var next = peeled
  next[side] += 1

  // Every side moves past the groups that have gone by way of another.
  for each_side in 0..4 {
    for group in @orders[each_side][next[each_side]..] {
      is_gone = any other in 0..4 { @ranks[other][group] < next[other] }
      if not is_gone { break }
      next[each_side] += 1
    }
  }

  next
}
