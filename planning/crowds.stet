// Finds the patches where features are packed more tightly than they are around them.

import ../geometry/linkage { Hierarchy }
import ../geometry/plane { Rect }
import ../model/request { Request }

// Any scatter has a few features that happen to be close, so a patch needs this many, and this
// share of the importance.
const min_members = 5
const min_share = 0.01

// With its surroundings, which are about nine times as large, a patch may have this many times its
// own features. Any more, and it's just a sample of an even crowd.
const max_surroundings = 2.5

// A crowd runs on evenly for as long as its gaps are at most this many times its spacing.
const even_gap = 1.5

pub data Patch {
  members: Frozen<List<Int>>,
  bounds: Rect,
  share: F64,
  // The usual distance from a feature's center to its neighbor's.
  spacing: F64,
  // The longer side of the even crowd that the patch is only a part of, or else 0.
  sprawl: F64,
}

// A crowd that's alike across half of some bounds has no part to pick there, not even an end.
pub fn Patch.stands_out_in(self, bounds: Rect) -> Bool { @sprawl < bounds.longer_side() / 2.0 }

// The scale at which features of some spacing stop being crowded.
pub fn readable_scale(request: Request, spacing: F64) -> F64 {
  request.length(request.options.min_spacing) / spacing
}

// The patches that are crowded at a scale. They may be nested, since which of them makes the best
// inset depends on the room that there is.
pub fn crowded_patches(request: Request, scale: F64) -> List<Patch> {
  if request.max_insets == 0 or request.options.min_spacing == 0.0 { return [] }

  centers = request.subjects.map(at => Rect.at(request.bounds[at].center()))
  hierarchy = Hierarchy(centers)
  shares = hierarchy.totals(request.subjects.map(at => request.shares[at]))
  spacings = spacings_of(hierarchy)

  var patches = List<Patch>()
  for at in distinct_clusters(hierarchy) {
    if shares[at] < min_share { continue }
    spacing = spacings[at] else continue
    if readable_scale(request, spacing) <= scale { continue }
    sprawl = sprawl_of(hierarchy, at, spacing)
    if patch_around(request, hierarchy.clusters[at].bounds, spacing, sprawl) is some(patch) {
      patches.push(patch)
    }
  }

  whole = request.bounds_of(request.subjects)
  patches.retain(patch => patch.stands_out_in(whole))
  patches
}

// The mean gap within each cluster. Features with the same center can't be told apart at any scale,
// so they don't count, and a cluster of nothing else has no spacing.
fn spacings_of(hierarchy: Hierarchy) -> List<F64?> {
  var sums = List<(F64, Int)>()
  for cluster in hierarchy.clusters {
    sums.push(
      if cluster.halves is some((a, b)) and cluster.gap > 0.0 {
        (sums[a].0 + sums[b].0 + cluster.gap, sums[a].1 + sums[b].1 + 1)
      } else {
        (0.0, 0)
      }
    )
  }

  sums.map(((length, count)) => if count > 0 { some(length / F64(count)) } else { none })
}

// A cluster often grows a feature at a time, so this keeps just the last one of each size, in steps
// of about a fifth.
fn distinct_clusters(hierarchy: Hierarchy) -> List<Int> {
  var found: List<Int> = [hierarchy.root()]
  for cluster in hierarchy.clusters {
    (a, b) = cluster.halves else continue
    for half in [a, b] {
      if size_step(hierarchy.clusters[half].bounds) < size_step(cluster.bounds) { found.push(half) }
    }
  }

  found.filter(at => hierarchy.clusters[at].size >= min_members)
}

fn size_step(bounds: Rect) -> F64 { (bounds.longer_side().log2() * 4.0).floor() }

fn sprawl_of(hierarchy: Hierarchy, cluster: Int, spacing: F64) -> F64 {
  crowd = hierarchy.joined_within(cluster, even_gap * spacing)
  if crowd == cluster { 0.0 } else { hierarchy.clusters[crowd].bounds.longer_side() }
}

// A patch is the features that lie wholly around a cluster of centers, which leaves out a county
// that only happens to be centered on its town.
fn patch_around(request: Request, centers: Rect, spacing: F64, sprawl: F64) -> Patch? {
  reach = centers.grown(2.0 * spacing)
  members = request.subjects.filter(at => reach.contains(request.bounds[at]))
  share = request.share_of(members)
  if members.size < min_members or share < min_share { return none }

  // The cluster's spacing may all have come from a feature that was just left out.
  first_center = request.bounds[members[0]].center()
  if members.all(at => request.bounds[at].center() == first_center) { return none }

  bounds = request.bounds_of(members)
  surroundings = bounds.grown(bounds.longer_side())
  nearby = request.subjects.count(at => surroundings.contains(request.bounds[at]))
  if F64(nearby) > max_surroundings * F64(members.size) { return none }
  Patch { members: Frozen.of(members), bounds, share, spacing, sprawl }
}
