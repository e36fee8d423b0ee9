import ../geometry/shapes { Shape }
import ../model/request { Feature, Frame, Options }

const core = Rect.sized(0.0, 0.0, 100.0, 100.0)

// The request is only read for its frame, its options and its count.
fn framings(spots: [(F64, F64)], max_insets: Int, is_required: Bool = true) -> List<Framing> {
  features = [Feature { shape: Shape.point(0.0, 0.0) }]
  frame = Frame { width: 1000.0, height: 1000.0 }
  groups = List.filled_by(spots.size, at => Group {
    members: Frozen.of(List.filled(1, Int(at))),
    bounds: Rect.sized(spots[at].0, spots[at].1, 0.0, 0.0),
    share: 0.01,
    is_required,
  })

  framings_of(Request(features, frame, max_insets, Options { padding: 0.0 }), core, groups)
}

fn best_departed(framings: [Framing]) -> List<Int>? {
  framings
    .max_by(framing => framing.scale)
    .map(best => best.departed.map(group => group.members[0]))
}

expect best_departed(framings([(121.0, 0.0)], 1)) == [0]
expect framings([(119.0, 0.0)], 1).is_empty()
expect framings([(500.0, 0.0)], 0).is_empty()

test "two groups that only pay together go together" {
  spots = [(500.0, 0.0), (0.0, 500.0)]
  expect framings(spots, 1).is_empty()
  expect best_departed(framings(spots, 2)) == [0, 1]
}

test "a nearer group goes when the farther ones are too many" {
  expect best_departed(framings([(400.0, 0.0), (400.0, 90.0), (-250.0, 0.0)], 1)) == [2]
}

test "any number of optional groups can go without insets" {
  spots = List.filled_by(40, at => (500.0, F64(at)))
  expect framings(spots, 0, is_required: false).any(framing => framing.bounds == core)
}

// Several other sets of three would leave a larger view, but each has a group that misses the
// margin.
test "the best set is found behind better ones that the margin undoes" {
  spots = [
    (0.0, 800.0),
    (0.0, 3200.0),
    (3200.0, 0.0),
    (0.0, -3200.0),
    (0.0, -200.0),
    (3200.0, 800.0),
  ]
  expect best_departed(framings(spots, 3)) == [0, 1, 5]
}

type Coordinate = Int where -6 <= it <= 6
type Budget = Int where 0 <= it <= 3

// The best scale of all the sets of groups that could go, found by trying each.
fn plain_best_scale(spots: [(F64, F64)], max_insets: Int) -> F64? {
  room = Rect.sized(0.0, 0.0, 1000.0, 1000.0)
  var scales = List<F64>()
  for set in 1..(1 << spots.size) {
    var kept = core, gone = List<Rect>()
    for at, spot in spots {
      bounds = Rect.sized(spot.0, spot.1, 0.0, 0.0)
      if ((set >> at) & 1) == 1 { gone.push(bounds) } else { kept = kept.union(bounds) }
    }

    scale = fitting_scale(kept, room)
    all_earn = gone.all(bounds => scale >= 1.2 * fitting_scale(kept.union(bounds), room))
    if gone.size <= max_insets and all_earn { scales.push(scale) }
  }

  scales.max_by(scale => scale)
}

test "the search finds the best set of groups to move" (
  cells: [(Coordinate, Coordinate); 6],
  budget: Budget,
) {
  spots = cells.map(((x, y)) => (lattice(x), lattice(y)))
  best = framings(spots, budget).max_by(framing => framing.scale)
  expect best?.scale == plain_best_scale(spots, budget)
}

fn lattice(step: Int) -> F64 { F64(step.sign()) * 100.0 * F64(2.0).powi(step.abs()) }
