// A branch is a cluster that lies apart from the core. Far-flung islands may do better in an inset
// each than in one together, so a branch may be split.

import ../geometry/linkage { Hierarchy }
import ../geometry/plane { Rect }

// A branch may be split at a gap of at least this share of the core's longer side.
const min_split_gap = 0.25

// Splitting a branch this many times makes a group for each inset.
pub fn splits_for(max_insets: Int) -> Int { max_insets - 1 }

pub data Branch { cluster: Int, is_around_mainland: Bool = false }

// Splits the branches at their widest gaps, one at a time. Returns the clusters at each of the
// first few stages, and then at fewer.
pub fn splittings_of(
  hierarchy: Hierarchy,
  take branches: List<Branch>,
  core: Rect,
  max_splits: Int,
  may_split: fn(Branch) -> Bool,
) -> List<List<Int>> {
  var stages: List<List<Branch>> = [branches]
  for splits in 1..=max_splits {
    gaps = branches.map(branch => {
      if may_split(branch) { hierarchy.clusters[branch.cluster].gap } else { -F64.infinity() }
    })

    widest = gaps.find_max_by(gap => gap) else break
    if gaps[widest] < core.longer_side() * min_split_gap { break }
    branch = branches[widest]
    (first, second) = hierarchy.clusters[branch.cluster].halves else break
    branches[widest].cluster = first
    branches.push(Branch { ..branch, cluster: second })
    if splits <= 4 or (splits & (splits - 1)) == 0 { stages.push(branches) }
  }

  if stages.last() != branches { stages.push(branches) }
  stages.map(stage => stage.map(branch => branch.cluster))
}
