// A stray is an outlying optional piece that may be better left out. By its gaps, it may stretch a
// group past any inset, or come between two islands that could share one. So this groups the other
// pieces again, as if it weren't there.

import ../geometry/linkage { Hierarchy }
import ../geometry/plane { Rect }
import ./branches { Branch, splits_for, splittings_of }
import ./groups { Group, merged }
import ./scatters { is_scatter }
import ./survey { Survey }

// How many sets of strays are tried.
const set_count = 4

// In the search for strays, the branches are split this many more times than the insets call for.
const spare_splits = 32

// Strays don't make a place of a single point while there are at most this many, and together they
// have at most this share of its importance.
const max_strays = 8
const trifling = 0.01

// Ways to group what lies outside the core. In each, the strays are groups by themselves.
pub fn regroupings(survey: Survey, core: Rect, branches: [Branch]) -> List<List<Group>> {
  max_insets = survey.request.max_insets
  ranked = finest_pieces(survey, core, branches)
    .sorted_by(piece => (piece.is_required, merit(piece, core)))
  optional = ranked[..ranked.count(piece => not piece.is_required)]

  // A set takes the pieces of least merit, and ends where the next has far more.
  counts = List.filled_by(optional.size, at => at + 1).sorted_by(count => {
    next = optional.get(count) else return -F64.infinity()
    merit(optional[count - 1], core) - merit(next, core)
  })

  counts.first_items(set_count).sorted().flat_map(count => {
    groupings_of(core, ranked[count..], max_insets).map(groups => groups + optional[..count])
  })
}

// No stray is picked from a scatter. Even around a mainland, that limits how many pieces there are.
fn finest_pieces(survey: Survey, core: Rect, branches: [Branch]) -> List<Group> {
  max_splits = splits_for(survey.request.max_insets) + spare_splits
  stages = splittings_of(survey.hierarchy, branches, core, max_splits, branch => {
    not is_scatter(survey, branch)
  })

  stages[stages.size - 1].map(cluster => survey.group(cluster))
}

// A piece has more if it's important, and less if it's far off. This is the logarithm of the ratio.
fn merit(piece: Group, core: Rect) -> F64 {
  piece.share.ln() - core.union(piece.bounds).longer_side().ln()
}

fn groupings_of(core: Rect, pieces: [Group], max_insets: Int) -> List<List<Group>> {
  hierarchy = Hierarchy(pieces.map(piece => piece.bounds) + [core])

  // The branches are what joins the core, as it grows into the whole drawing.
  var inner = pieces.size, branches = List<Branch>()
  for at, cluster in hierarchy.clusters {
    if cluster.halves is some((a, b)) and (a == inner or b == inner) {
      branches.push(Branch { cluster: if a == inner { b } else { a } })
      inner = at
    }
  }

  splittings_of(hierarchy, branches, core, splits_for(max_insets), _ => true).map(clusters => {
    clusters.map(cluster => merged(hierarchy.members(cluster).map(at => pieces[at])))
  })
}

// Whether a cluster would be a single point, but for a few trifling optional features that lie
// apart from it.
pub fn is_point_with_strays(survey: Survey, cluster: Int) -> Bool {
  clusters = survey.hierarchy.clusters
  var rest = cluster
  while clusters[rest].bounds.longer_side() > 0.0 {
    (a, b) = clusters[rest].halves else return false
    (greater, lesser) = if survey.shares[a] >= survey.shares[b] { (a, b) } else { (b, a) }
    are_strays = clusters[cluster].size - clusters[greater].size <= max_strays
      and clusters[lesser].bounds.longer_side() < clusters[rest].gap
      and survey.shares[cluster] <= (1.0 + trifling) * survey.shares[greater]
      and not survey.group(lesser).is_required
    if not are_strays { return false }
    rest = greater
  }

  true
}
