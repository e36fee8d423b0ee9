// Tries every rule on generated drawings, and makes sure that those are varied enough to tell.

import insets { Feature, Options }
import ./support/cases { Case, case_from }
import ./support/drawings { arrange, land, tall, wide }
import ./support/generators { Budget, drawing_from, drawing_with_parts }
import ./support/measures { rings_around, under_middle }

test "any drawing keeps the rules, with any margin" (
  seed: u32,
  budget: Budget,
  is_wide: Bool,
  margin_percent: u8,
) {
  set_time_limit(120s)
  options = Options { margin: F64(margin_percent) / 100.0 }
  Case(drawing_from(seed), if is_wide { wide } else { tall }, budget, options).check()
}

test "the generated drawings do get insets of both kinds" {
  reasons = List
    .filled_by(40, seed => arrange(drawing_from(seed), wide, 3))
    .flat_map(layout => { layout.insets.map(inset => inset.reason) })
  expect reasons.count(reason => reason is :crowded) >= 5
  expect reasons.count(reason => reason is :outlying(_)) >= 20
}

test "any shapes keep the rules, with any options" (seed: u32) {
  set_time_limit(120s)
  case_from(seed).check()
}

test "the generated cases do get insets of both kinds, insets in lakes, and features left out" {
  set_time_limit(120s)
  var crowded = 0, outlying = 0, in_lakes = 0, left_out = 0
  for seed in 0..200 {
    case = case_from(seed)
    case.check()
    left_out += case.layout.omitted.size.sign()
    for inset in case.layout.insets {
      if inset.reason is :crowded { crowded += 1 } else { outlying += 1 }
      middle = under_middle(inset.view.box, case.layout.main)
      if rings_around(case.features[0].shape, middle) == 2 { in_lakes += 1 }
    }
  }

  expect crowded >= 20 and outlying >= 50 and in_lakes >= 2 and left_out >= 5
}

test "any panels keep the rules, with any shapes and options" (seed: u32) {
  set_time_limit(120s)
  case_from(seed, has_panels: true).check()
}

test "the cases with panels do get strips, insets, covered features and a floor that gives way" {
  set_time_limit(120s)
  var strips = 0, crowded = 0, outlying = 0, covered = 0, below_floor = 0
  for seed in 0..150 {
    case = case_from(seed, has_panels: true)
    case.check()
    main = case.layout.main
    if main.box != case.frame.rect() { strips += 1 }
    if case.panels_in_view().is_empty() { continue }
    crowded += case.layout.insets.count(inset => inset.reason is :crowded)
    outlying += case.layout.insets.count(inset => inset.reason is :outlying(_))
    if case.layout.insets.is_empty() and main.subjects.any(at => not main.shown.has(at)) {
      covered += 1
    }

    if main.scale() < 0.39 * case.fit(main.subjects) { below_floor += 1 }
  }

  expect strips >= 10 and crowded >= 10 and outlying >= 20 and covered >= 2 and below_floor >= 2
}

// A power of two changes no ratio, even by rounding.
test "only the ratios of importance matter, and a backdrop changes nothing" (
  seed: u32,
  budget: Budget,
) {
  set_time_limit(120s)
  features = drawing_with_parts(seed)
  layout = arrange(features, wide, budget)
  heavier = features.map(feature => Feature { ..feature, importance: feature.importance * 1024.0 })
  expect arrange(heavier, wide, budget) == layout

  sea = Feature { ..land(-1e4, -1e4, 3e4, 3e4, :backdrop), importance: 1e9 }
  expect arrange(features + [sea], wide, budget) == layout
}
