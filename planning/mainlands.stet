// Finds the mainlands. One is a landmass, which is a line or an area, or several whose bounds
// touch, along with the towns on it and the islets off its coast.

import ../geometry/linkage { Hierarchy }
import ../geometry/plane { Rect }
import ../model/request { Request }

// With its islets, a mainland is at most this many times as long as its landmass.
const max_reach = 2.0

// Together, the islets take up at most this share of the landmass's ground. Any more, and they're
// all just shapes with gaps between them.
const max_islet_ground = 0.5

// The land in a cluster: its landmasses' longest side, their total ground, and the greatest
// presence of any one. A landmass's ground is the square of its longer side.
data Land { side: F64 = 0.0, ground: F64 = 0.0, presence: F64 = 0.0 }

fn Land.beside(self, other: Land) -> Land {
  Land {
    side: max(@side, other.side),
    ground: @ground + other.ground,
    presence: max(@presence, other.presence),
  }
}

fn Land.makes_mainland_of(self, bounds: Rect) -> Bool {
  @side > 0.0
    and bounds.longer_side() <= max_reach * @side
    and @ground <= (1.0 + max_islet_ground) * @side * @side
}

// For each cluster of the request's subjects, the greatest presence of a mainland in it, or else 0.
pub fn mainland_presences(request: Request, hierarchy: Hierarchy, presences: [F64]) -> List<F64> {
  var lands = landmasses(request, hierarchy, presences), found = List<F64>()
  for at, cluster in hierarchy.clusters {
    var within = 0.0
    if cluster.halves is some((a, b)) {
      lands.push(lands[a].beside(lands[b]))

      // Boxes that touch are joined in no special order, so their halves mean nothing.
      within = if cluster.gap > 0.0 { max(found[a], found[b]) } else { lands[at].presence }
    }

    found.push(if lands[at].makes_mainland_of(cluster.bounds) { presences[at] } else { within })
  }

  found
}

// One subject of each landmass stands for all of it, and the others have no land.
fn landmasses(request: Request, hierarchy: Hierarchy, presences: [F64]) -> List<Land> {
  if not request.subjects.any(at => is_loose_points(request, at)) {
    return touching_sets(hierarchy, presences)
  }

  // Loose points' bounds would pass for land, and join up the shapes among them. So this joins the
  // lines and areas again, by themselves.
  var lands = List.filled(request.subjects.size, Land {}), solids = List<Int>()
  for position, at in request.subjects {
    if request.features[at].shape.kind is not :points { solids.push(position) }
  }

  if solids.is_empty() { return lands }
  joined = Hierarchy(solids.map(position => hierarchy.clusters[position].bounds))
  joined_presences = joined.totals(solids.map(position => presences[position]))
  for at, land in touching_sets(joined, joined_presences) { lands[solids[at]] = land }
  lands
}

// Whether a feature is several points, with nothing between them.
fn is_loose_points(request: Request, at: Int) -> Bool {
  request.features[at].shape.kind is :points and request.bounds[at].longer_side() > 0.0
}

// Of each set of boxes that touch, one gets the whole set's land, and the others get none.
fn touching_sets(hierarchy: Hierarchy, presences: [F64]) -> List<Land> {
  var lands = List<Land>(), leaders = List<Int>()
  lands.reserve(hierarchy.clusters.size)
  for at, cluster in hierarchy.clusters {
    if cluster.gap > 0.0 { break }
    side = cluster.bounds.longer_side()
    land = Land {
      side,
      ground: side * side,
      presence: if side > 0.0 { presences[at] } else { 0.0 },
    }

    if cluster.halves is some((a, b)) {
      leaders.push(leaders[a])
      lands[leaders[a]] = land
      lands[leaders[b]] = Land {}
    } else {
      leaders.push(at)
      lands.push(land)
    }
  }

  lands
}
