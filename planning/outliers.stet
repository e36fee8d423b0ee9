// Splits a drawing into a core, which the main view always shows, and the groups that lie apart.

import ../geometry/linkage { Hierarchy }
import ../geometry/plane { Rect }
import ../model/request { Request }

// A group lies apart if its gap to the rest is at least this share of the rest's longer side.
const min_remoteness = 1.0 / 32.0

// Suburbs are far apart too, but there are many of them. So a gap only sets a group apart if few
// others are even a third as wide. This is how many there may be. Around a mainland, there may
// also be one for each inset.
const few_gaps = 8

// Many small features mark out more ground than they take up. So each counts as at least this share
// of the longer side of their scatter.
const scatter_grain = 1.0 / 32.0

// A group may be split at a gap of at least this share of the core's longer side.
const min_split_gap = 0.25

// A group is required if any of its features is.
pub data Group { members: Frozen<List<Int>>, bounds: Rect, share: F64, is_required: Bool }

pub fn Group.measured(self, request: Request) -> Group {
  claim identical(result.members, @members) and request.has_bounds(@members[..], result.bounds)
  claim every at in @members[..] {
    if request.features[at].role is :required { result.is_required }
  }

  Group {
    ..self,
    bounds: request.bounds_of(@members[..]),
    is_required: @members.any(at => request.features[at].role is :required),
  }
}

pub type Outliers {
  pub readonly core: Rect,
  // Ways to group all that's outside the core, from the coarsest to the finest.
  pub readonly groupings: List<List<Group>>,
}

pub fn Outliers.new(request: Request) -> Outliers {
  hierarchy = Hierarchy(request.subjects.map(at => request.bounds[at]))
  shares = hierarchy.totals(request.subjects.map(at => request.shares[at]))
  (core_cluster, branches) =
    peel(hierarchy, presences(request, hierarchy), spreads(hierarchy, shares), request.max_insets)
  core = hierarchy.clusters[core_cluster].bounds

  required_counts = hierarchy.totals(
    request.subjects.map(at => if request.features[at].role is :required { 1.0 } else { 0.0 })
  )

  splittings = splittings_of(hierarchy, branches, core, request.max_insets)
  groupings = splittings.map(clusters => clusters.map(cluster => Group {
    members: Frozen.of(hierarchy.members(cluster).map(at => request.subjects[at])),
    bounds: hierarchy.clusters[cluster].bounds,
    share: shares[cluster],
    is_required: required_counts[cluster] > 0.0,
  }))

  Outliers { core, groupings }
}

// Each cluster's claim to the main view, which is its features' importance times the ground that
// they take up. By importance alone, three islets would outvote one mainland. Even a point takes up
// a little ground, by how far apart features usually are.
fn presences(request: Request, hierarchy: Hierarchy) -> List<F64> {
  // These are in rising order. Copies of one point say nothing about spacing.
  gaps = hierarchy.clusters.filter_map(cluster => {
    if cluster.size > 1 and cluster.bounds.longer_side() > 0.0 { cluster.gap } else { none }
  })

  usual_gap = if gaps.is_empty() { 0.0 } else { gaps[(gaps.size - 1) / 2] }

  // A few specks mustn't outvote a mainland just by being far from each other.
  var longest = 0.0
  for at in request.subjects { longest = max(longest, request.bounds[at].longer_side()) }
  dot = (if longest > 0.0 { min(usual_gap, longest) } else { usual_gap }) / 4.0

  hierarchy.totals(request.subjects.map(at => {
    side = request.bounds[at].longer_side()
    request.shares[at] * (side * side + dot * dot)
  }))
}

// Each cluster's claim to the main view by the ground that the scatters in it mark out.
fn spreads(hierarchy: Hierarchy, shares: [F64]) -> List<F64> {
  var found = List<F64>()
  for at, cluster in hierarchy.clusters {
    var spread = if cluster.halves is some((a, b)) { found[a] + found[b] } else { 0.0 }
    if has_many_pieces(hierarchy, at) {
      grain = cluster.bounds.longer_side() * scatter_grain
      spread = max(spread, shares[at] * grain * grain)
    }

    found.push(spread)
  }

  found
}

// Whether more than a few of a cluster's gaps are at least a third of its widest. That includes a
// cluster of many features that all touch, such as the segments of a coast.
fn has_many_pieces(hierarchy: Hierarchy, cluster: Int) -> Bool {
  wide = hierarchy.clusters[cluster].gap / 3.0
  var pending: List<Int> = [cluster], gap_count = 0
  while gap_count <= few_gaps and pending.pop() is some(next) {
    if hierarchy.clusters[next].gap >= wide and hierarchy.clusters[next].halves is some((a, b)) {
      gap_count += 1
      pending.extend([a, b])
    }
  }

  gap_count > few_gaps
}

// Walks down from the whole drawing, and sheds the lesser half for as long as that lies apart.
// Returns the cluster that's left, and those that were shed.
fn peel(
  hierarchy: Hierarchy,
  presences: [F64],
  spreads: [F64],
  max_insets: Int,
) -> (Int, List<Int>) {
  var core = hierarchy.root(), shed = List<Int>()
  while hierarchy.clusters[core].halves is some((a, b)) {
    // Islands that lie all around a mainland don't mark out a country of their own.
    is_beside = hierarchy.clusters[a].bounds.is_apart_from(hierarchy.clusters[b].bounds)
    weights = [a, b].map(half => {
      // A single point can't have the main view, so it mustn't keep it from the other half.
      if hierarchy.clusters[half].bounds.longer_side() == 0.0 { return -1.0 }
      max(presences[half], if is_beside { spreads[half] } else { 0.0 })
    })

    (greater, lesser) = if weights[0] >= weights[1] { (a, b) } else { (b, a) }
    side = hierarchy.clusters[greater].bounds.longer_side()

    // A main view of one point would have no scale to speak of.
    if side == 0.0 { break }

    if hierarchy.clusters[core].gap < side * min_remoteness { break }
    if is_scatter(hierarchy, presences, core, max_insets) { break }
    shed.push(lesser)
    core = greater
  }

  (core, shed)
}

// Whether a cluster falls into more than a few pieces, at the gaps that are a third of its widest.
fn is_scatter(hierarchy: Hierarchy, presences: [F64], cluster: Int, max_insets: Int) -> Bool {
  wide = hierarchy.clusters[cluster].gap / 3.0
  var pending: List<Int> = [cluster], gap_count = 0, has_mainland = false
  while pending.pop() is some(next) {
    if hierarchy.clusters[next].gap > wide and hierarchy.clusters[next].halves is some((a, b)) {
      gap_count += 1
      if gap_count > few_gaps + max_insets { return true }
      pending.extend([a, b])
    } else if presences[next] >= presences[cluster] / 2.0 {
      has_mainland = true
    }
  }

  gap_count > few_gaps and not has_mainland
}

// Far-flung islands may do better in an inset each than in one together, so this splits the
// clusters at their widest gaps, one at a time. It returns each of the first few stages, and then
// fewer.
fn splittings_of(
  hierarchy: Hierarchy,
  take clusters: List<Int>,
  core: Rect,
  max_insets: Int,
) -> List<List<Int>> {
  var stages: List<List<Int>> = [clusters]
  for splits in 1..max_insets {
    widest = clusters.find_max_by(cluster => hierarchy.clusters[cluster].gap) else break
    cluster = hierarchy.clusters[clusters[widest]]
    (first, second) = cluster.halves else break
    if cluster.gap < core.longer_side() * min_split_gap { break }
    clusters[widest] = first
    clusters.push(second)
    if splits <= 4 or (splits & (splits - 1)) == 0 { stages.push(clusters) }
  }

  if stages.last() != clusters { stages.push(clusters) }
  stages
}
