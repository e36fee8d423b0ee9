// Joins a drawing's features into clusters by their gaps, and weighs each cluster.

import ../geometry/linkage { Hierarchy }
import ../model/request { Request }
import ./groups { Group }
import ./mainlands { mainland_presences }

// Each list has an entry for each of the hierarchy's clusters.
pub type Survey {
  pub readonly request: read Request,
  pub readonly hierarchy: Hierarchy,
  pub readonly shares: List<F64>,
  pub readonly presences: List<F64>,
  // The presence of the cluster's chief mainland.
  mainlands: List<F64>,
}

pub fn Survey.new(request: Request) -> Survey {
  hierarchy = Hierarchy(request.subjects.map(at => request.bounds[at]))
  shares = hierarchy.totals(request.subjects.map(at => request.shares[at]))
  presences = presences_of(request, hierarchy)
  mainlands = mainland_presences(request, hierarchy, presences)
  Survey { request, hierarchy, shares, presences, mainlands }
}

pub fn Survey.group(self, cluster: Int) -> Group {
  members = @hierarchy.members(cluster).map(at => @request.subjects[at])
  is_required = members.any(at => @request.features[at].role is :required)
  bounds = @hierarchy.clusters[cluster].bounds
  Group { members: Frozen.of(members), bounds, share: @shares[cluster], is_required }
}

// Whether a part of a cluster has a mainland that outweighs all the rest of the cluster.
pub fn Survey.has_mainland_of(self, part: Int, cluster: Int) -> Bool {
  @mainlands[part] > @presences[cluster] / 2.0
}

// Each cluster's claim to the main view, which is its features' importance times the ground that
// they take up. By importance alone, three islets would outvote one mainland. Even a point takes up
// a little ground, by how far apart features usually are.
fn presences_of(request: Request, hierarchy: Hierarchy) -> List<F64> {
  // These are in rising order. Copies of one point say nothing about spacing.
  gaps = hierarchy.clusters.filter_map(cluster => {
    if cluster.size > 1 and cluster.bounds.longer_side() > 0.0 { cluster.gap } else { none }
  })

  usual_gap = if gaps.is_empty() { 0.0 } else { gaps[(gaps.size - 1) / 2] }

  // A few specks mustn't outvote a mainland just by being far from each other.
  var longest = 0.0
  for at in request.subjects { longest = max(longest, request.bounds[at].longer_side()) }
  dot = (if longest > 0.0 { min(usual_gap, longest) } else { usual_gap }) / 4.0

  hierarchy.totals(request.subjects.map(at => {
    side = request.bounds[at].longer_side()
    request.shares[at] * (side * side + dot * dot)
  }))
}
