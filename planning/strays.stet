// A stray is an outlying optional piece that may be better left out. By its gaps, it may stretch a
// group past any inset, or come between two islands that could share one. So this groups the other
// pieces again, as if it weren't there.

import ../geometry/linkage { Hierarchy }
import ../geometry/plane { Rect }
import ./outliers { Branch, Group, splittings_of }

// How many sets of strays are tried.
const set_count = 4

// Ways to group the pieces that lie outside the core. In each, the strays are groups by themselves.
pub fn regroupings(core: Rect, pieces: [Group], max_insets: Int) -> List<List<Group>> {
  ranked = pieces.sorted_by(piece => (piece.is_required, merit(piece, core)))
  optional = ranked[..ranked.count(piece => not piece.is_required)]

  // A set takes the pieces of least merit, and ends where the next has far more.
  counts = List.filled_by(optional.size, at => at + 1).sorted_by(count => {
    next = optional.get(count) else return -F64.infinity()
    merit(optional[count - 1], core) - merit(next, core)
  })

  counts.first_items(set_count).sorted().flat_map(count => {
    groupings_of(core, ranked[count..], max_insets).map(groups => groups + optional[..count])
  })
}

// A piece has more if it's important, and less if it's far off. This is the logarithm of the ratio.
fn merit(piece: Group, core: Rect) -> F64 {
  piece.share.ln() - core.union(piece.bounds).longer_side().ln()
}

fn groupings_of(core: Rect, pieces: [Group], max_insets: Int) -> List<List<Group>> {
  hierarchy = Hierarchy(pieces.map(piece => piece.bounds) + [core])

  // The branches are what joins the core, as it grows into the whole drawing.
  var inner = pieces.size, branches = List<Branch>()
  for at, cluster in hierarchy.clusters {
    if cluster.halves is some((a, b)) and (a == inner or b == inner) {
      branches.push(Branch { cluster: if a == inner { b } else { a } })
      inner = at
    }
  }

  splittings_of(hierarchy, branches, core, max_insets, _ => true).map(clusters => {
    clusters.map(cluster => merged(hierarchy.members(cluster).map(at => pieces[at])))
  })
}

fn merged(pieces: [Group]) -> Group {
  var bounds = pieces[0].bounds
  for piece in pieces { bounds = bounds.union(piece.bounds) }
  Group {
    members: Frozen.of(pieces.flat_map(piece => copy piece.members[..]).sorted()),
    bounds,
    share: pieces.sum(piece => piece.share),
    is_required: pieces.any(piece => piece.is_required),
  }
}
