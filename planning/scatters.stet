// Finds the scatters. Suburbs are far apart, as islands are, but there are many of them at similar
// gaps, and they belong together.

import ../geometry/linkage { Hierarchy }
import ./branches { Branch }
import ./survey { Survey }

// A scatter has more pieces than this. Around a mainland, it also needs one more for each inset.
const few_pieces = 9

// Many small features mark out more ground than they take up. So each counts as at least this share
// of the longer side of their scatter.
const scatter_grain = 1.0 / 32.0

// Whether a branch has too many pieces to be parted. Features that touch are one piece here, since
// there's no gap to part them at. So a gap has to be over the least similar one, which may be 0.
pub fn is_scatter(survey: Survey, branch: Branch) -> Bool {
  least = least_similar_gap(survey.hierarchy, branch.cluster)
  most = few_pieces + survey.request.max_insets
  pieces = pieces_of(survey.hierarchy, branch.cluster, most, gap => gap > least) else return true
  pieces.size > few_pieces
    and not branch.is_around_mainland
    and not pieces.any(piece => survey.has_mainland_of(piece, branch.cluster))
}

// Each cluster's claim to the main view by the ground that the scatters in it mark out.
pub fn spreads_of(survey: Survey) -> List<F64> {
  var found = List<F64>()
  for at, cluster in survey.hierarchy.clusters {
    var spread = if cluster.halves is some((a, b)) { found[a] + found[b] } else { 0.0 }
    if marks_out_ground(survey.hierarchy, at) {
      grain = cluster.bounds.longer_side() * scatter_grain
      spread = max(spread, survey.shares[at] * grain * grain)
    }

    found.push(spread)
  }

  found
}

// Many features that all touch, such as the segments of a coast, mark out ground as a scatter does.
// So here a gap may equal the least similar one, and then gaps of 0 count.
fn marks_out_ground(hierarchy: Hierarchy, cluster: Int) -> Bool {
  least = least_similar_gap(hierarchy, cluster)
  pieces_of(hierarchy, cluster, few_pieces, gap => gap >= least) is none
}

// A cluster's gaps are similar down to a third of its widest.
fn least_similar_gap(hierarchy: Hierarchy, cluster: Int) -> F64 {
  hierarchy.clusters[cluster].gap / 3.0
}

// The pieces that a cluster falls into at its wide gaps, or none if there are more than `most`.
fn pieces_of(
  hierarchy: Hierarchy,
  cluster: Int,
  most: Int,
  is_wide: fn(F64) -> Bool,
) -> List<Int>? {
  var pieces: List<Int> = [cluster], at = 0
  while pieces.get(at) is some(piece) {
    if is_wide(hierarchy.clusters[piece].gap) and hierarchy.clusters[piece].halves is some((a, b)) {
      if pieces.size == most { return none }
      pieces[at] = a
      pieces.push(b)
    } else {
      at += 1
    }
  }

  pieces
}
