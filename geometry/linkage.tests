import math { tau }
import random

fn dot(x: F64) -> Rect { Rect.sized(x, 0.0, 0.0, 0.0) }

test "the farthest box joins last" {
  hierarchy = Hierarchy([dot(0.0), dot(50.0), dot(1.0), dot(3.0)])
  root = hierarchy.clusters[hierarchy.root()]
  expect root.gap == 47.0 and root.size == 4 and root.bounds == Rect.sized(0.0, 0.0, 50.0, 0.0)
  expect hierarchy.members(5) == [0, 2, 3]
  expect hierarchy.totals([1.0, 2.0, 4.0, 8.0]) == [1.0, 2.0, 4.0, 8.0, 5.0, 13.0, 15.0]
  expect [0.9, 1.0, 46.0, 47.0].map(gap => hierarchy.joined_within(0, gap)) == [0, 4, 5, 6]
}

expect Hierarchy([dot(1.0)]).members(0) == [0]
expect Hierarchy(List.filled(100, dot(1.0))).clusters.size == 199
expect Hierarchy(List.filled_by(300, at => dot(F64(0.5).powi(at)))).clusters.size == 599

// Prim's method, which tries every pair.
fn plain_gaps(boxes: [Rect]) -> List<F64> {
  var gaps = List<F64>(), rest = boxes[1..].map(box => (box, box.squared_gap(boxes[0])))
  while rest.find_min_by(each => each.1) is some(nearest) {
    (joined, squared_gap) = rest.swap_remove(nearest)
    gaps.push(squared_gap.sqrt())
    for edit each in rest { each.1 = min(each.1, each.0.squared_gap(joined)) }
  }

  gaps.sorted_by(gap => gap)
}

test "the gaps are those that trying every pair finds" (seed: u16, count: u8) {
  var rng = random.new(seed), boxes = List<Rect>()
  for _ in 0..=Int(count) {
    // Whole numbers make many ties and overlaps.
    boxes.push(
      Rect.sized(F64(rng.below(60)), F64(rng.below(60)), F64(rng.below(4)), F64(rng.below(3)))
    )
  }

  hierarchy = Hierarchy(boxes)
  expect hierarchy.clusters[boxes.size..].map(cluster => cluster.gap) == plain_gaps(boxes)
  expect hierarchy.members(hierarchy.root()).size == boxes.size
}

// Trying every pair would take minutes, so the time limit is part of this test.
test "many long bars, one above another, are joined quickly" {
  set_time_limit(30s)
  var rng = random.new(1)
  bars = List.filled_by(100_000, at => Rect.sized(rng.float() * 1e8, F64(at), 1e8, 0.0))
  expect Hierarchy(bars).clusters[bars.size..].all(cluster => cluster.gap == 1.0)
}

type Pattern = scatter | rows | columns | spiral | ring_and_hub | ring_and_spot

// Boxes that are hard to tell apart by their centers, or that are all about as far from others.
fn boxes_in(pattern: Pattern, count: Int) -> List<Rect> {
  var rng = random.new(count)
  List.filled_by(count, at => {
    (step, share) = (F64(at), F64(at) / F64(count))
    match pattern {
      :scatter => Rect.sized(rng.float(), rng.float(), 0.0, 0.0)
      :rows => Rect.sized(rng.float() * 1e8, step, 1e8 + rng.float() * 1e8, 0.5)
      :columns => Rect.sized(step, rng.float() * 1e8, 0.5, 1e8 + rng.float() * 1e8)
      :spiral => around((rng.float() * -200.0).exp(), step)
      :ring_and_hub => around(if at % 2 == 0 { 1.0 } else { rng.float() * 1e-6 }, share * tau)
      :ring_and_spot => around(if at % 2 == 0 { 1.0 } else { 0.0 }, share * tau)
    }
  })
}

fn around(radius: F64, angle: F64) -> Rect {
  Rect.sized(radius * angle.cos(), radius * angle.sin(), 0.0, 0.0)
}

test "awkward patterns have the gaps that trying every pair finds" {
  boxes = boxes_in(each(Pattern.all), each(9, 100, 1000))
  expect Hierarchy(boxes).clusters[boxes.size..].map(cluster => cluster.gap) == plain_gaps(boxes)
}

test "no pattern takes anything like the time of trying every pair" {
  set_time_limit(60s)
  boxes = boxes_in(each(Pattern.all), 200_000)
  expect Hierarchy(boxes).clusters.size == 2 * boxes.size - 1
}
