// Splits a drawing into a core, which the main view always shows, and the groups that lie apart.

import ../geometry/linkage { Hierarchy }
import ../geometry/plane { Rect }
import ../model/request { Request }
import ./mainlands { mainland_presences }
import ./strays { regroupings }

// A group lies apart if its gap to the rest is at least this share of the rest's longer side.
const min_remoteness = 1.0 / 32.0

// Suburbs are far apart too, but there are many of them. So a gap only sets a group apart if few
// others are even a third as wide. This is how many there may be. Around a mainland, there may
// also be one for each inset.
const few_gaps = 8

// Many small features mark out more ground than they take up. So each counts as at least this share
// of the longer side of their scatter.
const scatter_grain = 1.0 / 32.0

// A group may be split at a gap of at least this share of the core's longer side.
const min_split_gap = 0.25

// In the search for strays, the groups are split this many more times than there are insets.
const spare_splits = 32

// Strays don't make a place of a single point while they have at most this share of its importance.
const trifling = 0.01

// A group is required if any of its features is.
pub data Group { members: Frozen<List<Int>>, bounds: Rect, share: F64, is_required: Bool }

pub fn Group.measured(self, request: Request) -> Group {
  claim identical(result.members, @members) and request.has_bounds(@members[..], result.bounds)
  claim every at in @members[..] {
    if request.features[at].role is :required { result.is_required }
  }

  Group {
    ..self,
    bounds: request.bounds_of(@members[..]),
    is_required: @members.any(at => request.features[at].role is :required),
  }
}

pub type Outliers {
  pub readonly core: Rect,
  // Ways to group all that's outside the core, from the coarsest to the finest.
  pub readonly groupings: List<List<Group>>,
  // More ways, in which strays stand alone, and have no say in how the rest is grouped.
  pub readonly regroupings: List<List<Group>>,
}

pub fn Outliers.new(request: Request) -> Outliers {
  hierarchy = Hierarchy(request.subjects.map(at => request.bounds[at]))
  shares = hierarchy.totals(request.subjects.map(at => request.shares[at]))
  weights = weights_of(request, hierarchy, shares)
  (core_cluster, branches) = peel(request, hierarchy, weights, shares)
  core = hierarchy.clusters[core_cluster].bounds

  // A scatter has no gap to be split at, unless it lies around a mainland.
  groupings = splittings_of(hierarchy, branches, core, request.max_insets, branch => {
    branch.is_around_mainland or not is_scatter(hierarchy, weights, branch, request.max_insets)
  }).map(clusters => clusters.map(cluster => group_of(request, hierarchy, shares, cluster)))

  // Even there, no stray is picked from more pieces than a mainland may have.
  finer = splittings_of(hierarchy, branches, core, request.max_insets + spare_splits, branch => {
    not is_scatter(hierarchy, weights, branch, request.max_insets)
  })

  pieces = finer[finer.size - 1].map(cluster => group_of(request, hierarchy, shares, cluster))
  Outliers { core, groupings, regroupings: regroupings(core, pieces, request.max_insets) }
}

fn group_of(request: Request, hierarchy: Hierarchy, shares: [F64], cluster: Int) -> Group {
  members = hierarchy.members(cluster).map(at => request.subjects[at])
  is_required = members.any(at => request.features[at].role is :required)
  bounds = hierarchy.clusters[cluster].bounds
  Group { members: Frozen.of(members), bounds, share: shares[cluster], is_required }
}

// For each cluster, its two claims to the main view, and the presence of its chief mainland.
data Weights { presences: List<F64>, spreads: List<F64>, mainlands: List<F64> }

fn weights_of(request: Request, hierarchy: Hierarchy, shares: [F64]) -> Weights {
  presences = presences_of(request, hierarchy)
  mainlands = mainland_presences(request, hierarchy, presences)
  Weights { presences, spreads: spreads_of(hierarchy, shares), mainlands }
}

// Whether a part of a cluster has a mainland that outweighs all the rest of the cluster.
fn Weights.has_mainland_of(self, part: Int, cluster: Int) -> Bool {
  @mainlands[part] > @presences[cluster] / 2.0
}

// Each cluster's claim to the main view, which is its features' importance times the ground that
// they take up. By importance alone, three islets would outvote one mainland. Even a point takes up
// a little ground, by how far apart features usually are.
fn presences_of(request: Request, hierarchy: Hierarchy) -> List<F64> {
  // These are in rising order. Copies of one point say nothing about spacing.
  gaps = hierarchy.clusters.filter_map(cluster => {
    if cluster.size > 1 and cluster.bounds.longer_side() > 0.0 { cluster.gap } else { none }
  })

  usual_gap = if gaps.is_empty() { 0.0 } else { gaps[(gaps.size - 1) / 2] }

  // A few specks mustn't outvote a mainland just by being far from each other.
  var longest = 0.0
  for at in request.subjects { longest = max(longest, request.bounds[at].longer_side()) }
  dot = (if longest > 0.0 { min(usual_gap, longest) } else { usual_gap }) / 4.0

  hierarchy.totals(request.subjects.map(at => {
    side = request.bounds[at].longer_side()
    request.shares[at] * (side * side + dot * dot)
  }))
}

// Each cluster's claim to the main view by the ground that the scatters in it mark out.
fn spreads_of(hierarchy: Hierarchy, shares: [F64]) -> List<F64> {
  var found = List<F64>()
  for at, cluster in hierarchy.clusters {
    var spread = if cluster.halves is some((a, b)) { found[a] + found[b] } else { 0.0 }
    if has_many_pieces(hierarchy, at) {
      grain = cluster.bounds.longer_side() * scatter_grain
      spread = max(spread, shares[at] * grain * grain)
    }

    found.push(spread)
  }

  found
}

// Whether more than a few of a cluster's gaps are at least a third of its widest. That includes a
// cluster of many features that all touch, such as the segments of a coast.
fn has_many_pieces(hierarchy: Hierarchy, cluster: Int) -> Bool {
  wide = hierarchy.clusters[cluster].gap / 3.0
  var pending: List<Int> = [cluster], gap_count = 0
  while gap_count <= few_gaps and pending.pop() is some(next) {
    if hierarchy.clusters[next].gap >= wide and hierarchy.clusters[next].halves is some((a, b)) {
      gap_count += 1
      pending.extend([a, b])
    }
  }

  gap_count > few_gaps
}

// A cluster that lies apart from the core.
pub data Branch { cluster: Int, is_around_mainland: Bool = false }

// Walks down from the whole drawing, and sheds the lesser half for as long as that lies apart.
// Returns the cluster that's left, and those that were shed.
fn peel(
  request: Request,
  hierarchy: Hierarchy,
  weights: Weights,
  shares: [F64],
) -> (Int, List<Branch>) {
  var core = hierarchy.root(), shed = List<Branch>()
  while hierarchy.clusters[core].halves is some((a, b)) {
    // Islands that lie all around a mainland don't mark out a country of their own.
    is_beside = hierarchy.clusters[a].bounds.is_apart_from(hierarchy.clusters[b].bounds)
    claims = [a, b].map(half => {
      // A single point can't have the main view, so it mustn't keep it from the other half.
      if hierarchy.clusters[half].bounds.longer_side() == 0.0 { return -2.0 }
      if is_point_with_strays(request, hierarchy, shares, half) { return -1.0 }
      max(weights.presences[half], if is_beside { weights.spreads[half] } else { 0.0 })
    })

    (greater, lesser) = if claims[0] >= claims[1] { (a, b) } else { (b, a) }
    side = hierarchy.clusters[greater].bounds.longer_side()

    // A main view of one point would have no scale to speak of.
    if side == 0.0 { break }

    gap = hierarchy.clusters[core].gap
    if gap < side * min_remoteness { break }
    if is_scatter(hierarchy, weights, Branch { cluster: core }, request.max_insets) { break }

    // What's much farther off than it is long is a place of its own.
    is_around_mainland = weights.has_mainland_of(greater, greater)
      and hierarchy.clusters[lesser].bounds.longer_side() >= gap / 3.0
    shed.push(Branch { cluster: lesser, is_around_mainland })
    core = greater
  }

  (core, shed)
}

// Whether a cluster would be a single point, but for a few trifling optional features that lie
// apart from it.
fn is_point_with_strays(
  request: Request,
  hierarchy: Hierarchy,
  shares: [F64],
  cluster: Int,
) -> Bool {
  var rest = cluster
  while hierarchy.clusters[rest].bounds.longer_side() > 0.0 {
    (a, b) = hierarchy.clusters[rest].halves else return false
    (greater, lesser) = if shares[a] >= shares[b] { (a, b) } else { (b, a) }
    are_strays = hierarchy.clusters[cluster].size - hierarchy.clusters[greater].size <= few_gaps
      and hierarchy.clusters[lesser].bounds.longer_side() < hierarchy.clusters[rest].gap
      and shares[cluster] <= (1.0 + trifling) * shares[greater]
      and not group_of(request, hierarchy, shares, lesser).is_required
    if not are_strays { return false }
    rest = greater
  }

  true
}

// Whether a cluster falls into more than a few pieces, at the gaps that are a third of its widest.
fn is_scatter(hierarchy: Hierarchy, weights: Weights, branch: Branch, max_insets: Int) -> Bool {
  cluster = branch.cluster
  wide = hierarchy.clusters[cluster].gap / 3.0
  var pending: List<Int> = [cluster], gap_count = 0, has_mainland = branch.is_around_mainland
  while pending.pop() is some(next) {
    if hierarchy.clusters[next].gap > wide and hierarchy.clusters[next].halves is some((a, b)) {
      gap_count += 1
      if gap_count > few_gaps + max_insets { return true }
      pending.extend([a, b])
    } else if weights.has_mainland_of(next, cluster) {
      has_mainland = true
    }
  }

  gap_count > few_gaps and not has_mainland
}

// Far-flung islands may do better in an inset each than in one together, so this splits the
// branches at their widest gaps, one at a time. It returns the clusters at each of the first few
// stages, and then at fewer.
pub fn splittings_of(
  hierarchy: Hierarchy,
  take branches: List<Branch>,
  core: Rect,
  max_insets: Int,
  may_split: fn(Branch) -> Bool,
) -> List<List<Int>> {
  var stages: List<List<Branch>> = [branches]
  for splits in 1..max_insets {
    gaps = branches.map(branch => {
      if may_split(branch) { hierarchy.clusters[branch.cluster].gap } else { -F64.infinity() }
    })

    widest = gaps.find_max_by(gap => gap) else break
    if gaps[widest] < core.longer_side() * min_split_gap { break }
    branch = branches[widest]
    (first, second) = hierarchy.clusters[branch.cluster].halves else break
    branches[widest].cluster = first
    branches.push(Branch { ..branch, cluster: second })
    if splits <= 4 or (splits & (splits - 1)) == 0 { stages.push(branches) }
  }

  if stages.last() != branches { stages.push(branches) }
  stages.map(stage => stage.map(branch => branch.cluster))
}
