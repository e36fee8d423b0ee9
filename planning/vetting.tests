import ../geometry/plane { Rect }
import ../geometry/shapes { Shape }
import ../model/panels { Panel }
import ../model/request { Feature, Frame, Options }
import ./planner

const frame = Frame { width: 1000.0, height: 500.0 }

const features: List<Feature> = [
  Feature { shape: Shape.rectangle(0.0, 0.0, 100.0, 100.0) },
  Feature { shape: Shape.rectangle(970.0, 0.0, 10.0, 10.0) },
]

type Slip =
  | loses_island
  | cuts_island
  | covers_mainland
  | misses_margin
  | wrong_locator
  | doubles_inset

test "after a slip in the planner, the caller gets the whole drawing, marked as the fallback" {
  request = Request(features, frame, 2, Options { margin: 3.5 })
  var layout = planner.best_plan(request).to_layout(request)
  expect layout.insets.size == 1 and vetted(layout, request) == layout and not layout.is_fallback

  match each(Slip.all) {
    :loses_island => layout.insets.clear()
    :cuts_island => layout.insets[0].view.transform.scale *= 10.0
    :covers_mainland => layout.main.transform.to.x = layout.insets[0].view.box.min_x - 450.0
    :misses_margin => layout.main.transform.scale = 4.0
    :wrong_locator => layout.insets[0].locator = Rect.sized(0.0, 0.0, 1.0, 1.0)
    :doubles_inset => layout.insets.push(layout.insets[0])
  }

  whole = vetted(layout, request)
  expect whole.insets.is_empty() and whole.omitted.is_empty() and whole.main.shown == [0, 1]
  expect whole.main.scale() == 1.0 and whole.enlargement == 1.0
  expect whole.is_fallback
}

test "the whole drawing isn't the fallback when the planner chose it" {
  request = Request(features, frame, each(0, 2), Options { margin: 9.0 })
  layout = vetted(planner.best_plan(request).to_layout(request), request)
  expect layout.insets.is_empty() and layout.main.shown == [0, 1] and not layout.is_fallback
}

test "the fallback has every panel, and keeps clear of them" {
  title = Rect.sized(0.0, 0.0, 1000.0, 50.0)
  key = Rect.sized(0.0, 200.0, 490.0, 100.0)
  panels: List<Panel> = [:floating(100.0, 400.0), :fixed(title), :fixed(key)]
  request = Request(features, frame, 2, Options {}, panels)
  var layout = planner.best_plan(request).to_layout(request)
  layout.panels.clear()

  whole = vetted(layout, request)
  expect whole.is_fallback and whole.insets.is_empty() and whole.main.shown == [0, 1]
  expect whole.panels == [Rect.sized(500.0, 60.0, 100.0, 400.0), title, key]
  expect whole.main.box == Rect.sized(0.0, 50.0, 1000.0, 450.0)
  expect whole.main.transform.offset().x >= 610.0
    and whole.main.scale().is_near(380.0 / 980.0, 1e-9)
}

test "a scale that should be round and isn't is refused, and the fallback's is round" {
  panels: List<Panel> = each([], [:floating(100.0, 400.0)])
  request = Request(features, frame, 2, Options { round_scale: true }, panels)
  unrounded = Request(features, frame, 2, Options {}, panels)
  whole = vetted(planner.best_plan(unrounded).to_layout(unrounded), request)
  expect whole.is_fallback and whole.main.shown == [0, 1] and keeps_rules(whole, request)
  expect whole.main.scale() == if panels.is_empty() { 1.0 } else { 1.0 / 1.5 }
  expect whole.enlargement == whole.main.scale()
}

test "the fallback keeps a round scale that fits exactly, however its numbers round" {
  (units, side) = (each(1.5, 10.0, 25_000.0, 1e5), F64(each(100..130)))
  drawing = [Feature { shape: Shape.rectangle(0.0, 0.0, 1.0, side * 0.96 * units) }]
  request = Request(drawing, Frame { width: side, height: side }, 0, Options { round_scale: true })
  expect fallback(request).main.scale() == 1.0 / units
}
