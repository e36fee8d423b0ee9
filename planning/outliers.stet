// Splits a drawing into a core, which the main view always shows, and the groups that lie apart.

import ../geometry/plane { Rect }
import ../model/request { Request }
import ./branches { Branch, splits_for, splittings_of }
import ./groups { Group }
import ./scatters { is_scatter, spreads_of }
import ./strays { is_point_with_strays, regroupings }
import ./survey { Survey }

// A group lies apart if its gap to the rest is at least this share of the rest's longer side.
const min_remoteness = 1.0 / 32.0

pub type Outliers {
  pub readonly core: Rect,
  // Ways to group all that's outside the core, from the coarsest to the finest.
  pub readonly groupings: List<List<Group>>,
  // More ways, in which strays stand alone, and have no say in how the rest is grouped.
  pub readonly regroupings: List<List<Group>>,
}

pub fn Outliers.new(request: Request) -> Outliers {
  survey = Survey(request)
  (core_cluster, branches) = peel(survey)
  core = survey.hierarchy.clusters[core_cluster].bounds

  // A scatter has no gap to be split at, unless it lies around a mainland.
  stages = splittings_of(
    survey.hierarchy,
    branches,
    core,
    splits_for(request.max_insets),
    branch => { branch.is_around_mainland or not is_scatter(survey, branch) },
  )

  Outliers {
    core,
    groupings: stages.map(clusters => clusters.map(cluster => survey.group(cluster))),
    regroupings: regroupings(survey, core, branches),
  }
}

// Walks down from the whole drawing, and sheds the lesser half for as long as that lies apart.
// Returns the cluster that's left, and those that were shed.
fn peel(survey: Survey) -> (Int, List<Branch>) {
  clusters = survey.hierarchy.clusters
  spreads = spreads_of(survey)
  var core = survey.hierarchy.root(), shed = List<Branch>()
  while clusters[core].halves is some((a, b)) {
    (greater, lesser) = if outranks(survey, spreads, b, a) { (b, a) } else { (a, b) }
    side = clusters[greater].bounds.longer_side()

    // A main view of one point would have no scale to speak of.
    if side == 0.0 { break }

    gap = clusters[core].gap
    if gap < side * min_remoteness or is_scatter(survey, Branch { cluster: core }) { break }

    // What's much farther off than it is long is a place of its own.
    is_around_mainland = survey.has_mainland_of(greater, greater)
      and clusters[lesser].bounds.longer_side() >= gap / 3.0
    shed.push(Branch { cluster: lesser, is_around_mainland })
    core = greater
  }

  (core, shed)
}

// Whether one half of a cluster has a better claim to the main view than the other.
fn outranks(survey: Survey, spreads: [F64], half: Int, other: Int) -> Bool {
  match (extent_of(survey, half), extent_of(survey, other)) {
    (:place, :place) => {
      // Islands that lie all around a mainland don't mark out a country of their own.
      clusters = survey.hierarchy.clusters
      is_beside = clusters[half].bounds.is_apart_from(clusters[other].bounds)
      claims = [half, other].map(at => {
        max(survey.presences[at], if is_beside { spreads[at] } else { 0.0 })
      })

      claims[0] > claims[1]
    }
    // A point can't have the main view, so it mustn't keep it from the other half, whatever it
    // weighs.
    (:place, _) | (:point_with_strays, :single_point) => true
    else => false
  }
}

type Extent = single_point | point_with_strays | place

fn extent_of(survey: Survey, cluster: Int) -> Extent {
  if survey.hierarchy.clusters[cluster].bounds.longer_side() == 0.0 { return :single_point }
  if is_point_with_strays(survey, cluster) { :point_with_strays } else { :place }
}
