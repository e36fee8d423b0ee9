import ../geometry/plane { Point, Transform }
import ./request { Role }

const frame = Frame { width: 100.0, height: 100.0 }

fn view(box: Rect, from_x: F64, take subjects: List<Int>) -> View {
  transform = Transform { scale: 1.0, from: Point { x: from_x, y: 0.0 }, to: box.low_corner() }
  View { box, transform, subjects, shown: [] }
}

// A mainland fills the left half of the frame, and two islands have insets on the right.
fn sound_layout() -> Layout {
  insets = [1, 2].map(at => Inset {
    view: view(Rect.sized(70.0, F64(at) * 30.0, 20.0, 20.0), F64(at) * 200.0, [at]),
    reason: :outlying(2.0),
    relative_scale: 1.0,
    locator: Rect.sized(F64(at) * 200.0, 0.0, 20.0, 20.0),
  })

  Layout { main: view(frame.rect(), 0.0, [0]), insets, enlargement: 4.0, omitted: [] }
}

fn verdict(
  layout: Layout,
  max_insets: Int = 2,
  margin: F64 = 0.2,
  islands: Role = :required,
) -> Rule? {
  features = [
    Feature { shape: Shape.rectangle(0.0, 0.0, 50.0, 100.0) },
    Feature { shape: Shape.rectangle(200.0, 0.0, 10.0, 10.0), role: islands },
    Feature { shape: Shape.rectangle(400.0, 0.0, 10.0, 10.0), role: islands },
  ]
  broken_rule(layout, features, frame, max_insets, Options { margin, padding: 0.0 })
}

fn with_first_inset_at(x: F64, y: F64) -> Layout {
  var layout = sound_layout()
  layout.insets[0].view = view(Rect.sized(x, y, 20.0, 20.0), 200.0, [1])
  layout
}

expect verdict(sound_layout()) is none
expect verdict(sound_layout(), max_insets: 1) == :within_limits
expect verdict(with_first_inset_at(90.0, 0.0)) == :within_limits
expect verdict(with_first_inset_at(60.0, 50.0)) == :insets_apart
expect verdict(with_first_inset_at(40.0, 10.0)) == :features_clear
expect verdict(with_first_inset_at(10.0, 10.0)) == :features_clear

// With the nearer island put back, the scale would be 100 / 210.
expect verdict(sound_layout(), margin: 1.09) is none
expect verdict(sound_layout(), margin: 1.11) == :margin_earned

test "a feature that's cut off in every view is caught" {
  var layout = sound_layout()
  layout.insets[0].view.transform.scale = 2.5
  expect verdict(layout) == :shown_whole
}

test "a hidden locator is caught" {
  var layout = sound_layout()
  layout.insets[0].reason = :crowded
  layout.insets[0].locator = Rect.sized(65.0, 65.0, 10.0, 10.0)
  expect verdict(layout) == :locators
}

test "a true locator is only refused if an inset hides it" {
  y = each(5.0, 15.0, 55.0)
  var layout = sound_layout()
  locator = Rect.sized(60.0, y, 10.0, 10.0)
  box = Rect.sized(75.0, 2.0, 20.0, 20.0)
  transform = Transform { scale: 2.0, from: locator.low_corner(), to: box.low_corner() }
  layout.insets.push(Inset {
    view: View { box, transform, subjects: [], shown: [] },
    reason: :crowded,
    relative_scale: 2.0,
    locator,
  })

  expect verdict(layout, max_insets: 3) == if y < 50.0 { none } else { some(Rule.locators) }
}

test "a locator that outlines anything but its inset's window is caught" {
  var layout = sound_layout()
  edit locator = layout.insets[each(0, 1)].locator
  nudge = each(-0.001, 0.001)
  match each(0..5) {
    0 => locator.min_x += nudge
    1 => locator.min_y += nudge
    2 => locator.max_x += nudge
    3 => locator.max_y += nudge
    else => locator = Rect.sized(900.0, 900.0, 20.0, 20.0)
  }

  expect verdict(layout) == :locators
}

test "an island can't dodge the margin by being called crowded" {
  var layout = sound_layout()
  for edit inset in layout.insets { inset.reason = :crowded }
  expect verdict(layout, margin: each(0.2, 100.0)) == :true_subjects

  // Nor does it help to leave the islands off the lists.
  for edit inset in layout.insets { inset.view.subjects = [] }
  expect verdict(layout, margin: each(0.2, 100.0)) == :margin_earned
}

test "the margin can't be measured on features that a view doesn't show" {
  var layout = sound_layout()
  expect verdict(layout, margin: 2.0) == :margin_earned
  match each(0..3) {
    0 => layout.main.subjects = [0, 1, 2]
    1 => layout.insets[0].view.subjects = [1, 2]
    else => layout.insets[0].view.subjects = [1, each(-1, 3)]
  }

  expect verdict(layout, margin: 2.0) == :true_subjects
}

test "an outlying inset has to have something in it, and not just a backdrop" {
  expect verdict(sound_layout(), islands: :backdrop) == :true_subjects
  var layout = sound_layout()
  layout.insets[0].view.subjects = []
  expect verdict(layout) == :margin_earned
}

// Both views show the town, so nothing has moved, and the main view is no larger for the inset.
test "the margin can't be measured on a single point, which fits at any scale" {
  features = [
    Feature { shape: Shape.rectangle(0.0, 0.0, 5.0, 10.0) },
    Feature { shape: Shape.point(1.0, 1.0) },
  ]
  var main = view(frame.rect(), 0.0, [1])
  main.transform.scale = 10.0
  inset = Inset {
    view: view(Rect.sized(70.0, 30.0, 20.0, 20.0), 0.0, [1]),
    reason: :outlying(10.0),
    relative_scale: 0.1,
    locator: Rect.sized(0.0, 0.0, 200.0, 200.0),
  }

  layout = Layout { main, insets: [inset], enlargement: 1.0, omitted: [] }
  expect broken_rule(layout, features, frame, 1, Options { padding: 0.0 }) == :margin_earned
}

// With both islands, the scale would be 100 / 410.
test "leaving islands out has to earn the margin too" {
  layout = Layout { ..sound_layout(), insets: [] }
  expect verdict(layout, margin: 3.09, islands: :optional) is none
  expect verdict(layout, margin: 3.11, islands: :optional) == :margin_earned
  expect verdict(layout, margin: 3.11, islands: :backdrop) is none
  expect verdict(layout) == :shown_whole
}

test "a view can't hold a feature by shrinking it to nothing, or by turning it over" {
  var layout = sound_layout()
  scale = each(0.0, -1.0, F64.infinity(), F64.nan())
  if each(true, false) {
    layout.main.transform.scale = scale
  } else {
    layout.insets[0].view.transform.scale = scale
  }

  expect verdict(layout) == :within_limits
}

// The mainland fills the left half, and the insets are from (70, 30) to (90, 50) and 30 lower.
fn panel_verdict(layout: Layout, panels: [Panel], role: Role = :required) -> Rule? {
  features = [
    Feature { shape: Shape.rectangle(0.0, 0.0, 50.0, 100.0), role },
    Feature { shape: Shape.rectangle(200.0, 0.0, 10.0, 10.0) },
    Feature { shape: Shape.rectangle(400.0, 0.0, 10.0, 10.0) },
  ]
  broken_rule(layout, features, frame, 3, Options { padding: 0.0 }, panels)
}

fn with_panels(take panels: List<Rect>) -> Layout { Layout { ..sound_layout(), panels } }

const vacant = Rect.sized(60.0, 0.0, 20.0, 10.0)

test "a panel that's missing, moved, resized or outside the frame is caught" {
  asked = each(Panel.fixed(vacant), :floating(20.0, 10.0))
  expect panel_verdict(with_panels([vacant]), [asked]) is none
  expect panel_verdict(with_panels([]), [asked]) == :panels_placed
  wrong = each(
    Rect.sized(60.0, 0.0, 20.001, 10.0),
    Rect.sized(60.0, 0.0, 20.0, 9.999),
    Rect.sized(81.0, 0.0, 20.0, 10.0),
  )
  expect panel_verdict(with_panels([wrong]), [asked]) == :panels_placed
}

test "only fixed panels may overlap" {
  (fixed, floating) = (Panel.fixed(vacant), Panel.floating(20.0, 10.0))
  layout = with_panels([vacant, vacant])
  expect panel_verdict(layout, [fixed, fixed]) is none
  expect panel_verdict(layout, [fixed, floating]) == :panels_placed
  expect panel_verdict(layout, [floating, fixed]) == :panels_placed
}

test "a panel over an inset or a required feature is caught" {
  on_inset = Rect.sized(60.0, 21.0, 20.0, 10.0)
  expect panel_verdict(with_panels([on_inset]), [:fixed(on_inset)]) == :panels_clear

  on_land = Rect.sized(each(10.0, 49.0), 10.0, 20.0, 10.0)
  expect panel_verdict(with_panels([on_land]), [:fixed(on_land)]) == :panels_clear
  expect panel_verdict(with_panels([on_land]), [:fixed(on_land)], :optional) is none
}

test "a panel over a patch's locator is caught" {
  var layout = sound_layout()
  locator = Rect.sized(55.0, 5.0, 10.0, 10.0)
  box = Rect.sized(75.0, 2.0, 20.0, 20.0)
  transform = Transform { scale: 2.0, from: locator.low_corner(), to: box.low_corner() }
  layout.insets.push(Inset {
    view: View { box, transform, subjects: [], shown: [] },
    reason: :crowded,
    relative_scale: 2.0,
    locator,
  })

  y = each(14.0, 15.0)
  layout.panels = [Rect.sized(55.0, y, 5.0, 5.0)]
  expect panel_verdict(layout, [:floating(5.0, 5.0)])
    == if y < 15.0 { some(Rule.panels_clear) } else { none }
}

test "the main view's box has to be what the strips leave" {
  strip = Rect.sized(95.0, 0.0, 5.0, 100.0)
  var layout = with_panels([strip])
  expect panel_verdict(layout, [:fixed(strip)]) == :within_limits
  layout.main.box.max_x = 95.0
  expect panel_verdict(layout, [:fixed(strip)]) is none
}
