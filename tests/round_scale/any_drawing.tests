// Compares generated drawings with and without a round scale.

import insets { Options, Rect }
import ../support/cases { Case, case_from }
import ../support/measures {
  corners, is_about, is_about_exactly, is_at_least, lands_in, next_round,
}

fn Case.rounded(self) -> Case {
  Case(@features, @frame, @budget, Options { ..@options, round_scale: true }, @panels)
}

fn Case.contents(self) -> List<List<Int>> { @layout.insets.map(inset => inset.view.subjects) }

fn Case.is_centered(self) -> Bool {
  main = @layout.main
  points = main.subjects.flat_map(each => corners(@features[each].shape))
  var bounds = Rect.at(points[0])
  for point in points { bounds = bounds.union(Rect.at(point)) }
  lands_in(Rect.at(main.box.center()), main, bounds.center())
}

// Whether every group that has moved would earn its margin at another scale. The groups that were
// left out aren't named, so each of their features has to earn it.
fn Case.keeps_margins_at(self, scale: F64) -> Bool {
  kept = @layout.main.subjects
  moved =
    @layout.insets.filter(inset => inset.reason is :outlying(_)).map(inset => inset.view.subjects)
  left_out = List.filled_by(@features.size, at => Int(at)).filter(at => {
    @features[at].role is :optional and not kept.has(at) and not moved.any(group => group.has(at))
  })

  (moved + left_out.map(at => List.filled(1, at))).all(
    group => scale > (1.0 + @options.margin) * @fit(kept + group)
  )
}

test "rounding keeps the rules, enlarges the map by 0.1% at most, and gives nothing a new inset" (
  seed: u32,
  has_panels: Bool,
) {
  set_time_limit(120s)
  before = case_from(seed, has_panels)
  case = before.rounded()
  case.check()
  expect is_at_least(next_round(before.layout.main.scale() / 0.999), case.layout.main.scale())
  expect case.contents().all(subjects => before.contents().has(subjects))
  expect before.layout.main.subjects.all(at => case.layout.main.subjects.has(at))
}

// More has to give way in about 1 of 200 cases, where a bay or a hole has become too small. So
// these are a fixed sample, which names its exceptions.
test "where the margin allows, a round scale gives much the same map, one step down" {
  set_time_limit(120s)
  has_panels = each(false, true)
  var with_insets = 0, centered = 0, put_back = 0, exceptions = List<Int>()
  for seed in 0..100 {
    before = case_from(seed, has_panels)
    case = before.rounded()
    case.check()
    scale = next_round(before.layout.main.scale())
    if not before.keeps_margins_at(scale) {
      if case.layout.main.subjects != before.layout.main.subjects { put_back += 1 }
      continue
    }

    with_insets += before.layout.insets.size.sign()
    if before.is_centered() { centered += 1 }
    is_alike = is_about_exactly(case.layout.main.scale(), scale)
      and case.layout.main.subjects == before.layout.main.subjects
      and case.contents() == before.contents()
      and (case.is_centered() or not before.is_centered())
      and every at, inset in before.layout.insets {
        not is_about(inset.relative_scale, 1.0)
          or is_about(case.layout.insets[at].relative_scale, 1.0)
      }

    if not is_alike { exceptions.push(seed) }
  }

  expect with_insets >= 30 and centered >= 20 and put_back >= 5

  // That one has an inset in a lake, which is too small for it a step down.
  expect exceptions == if has_panels { [] } else { [17] }
}
