import insets { Point, Rect }
import ./support/drawings { arrange, land, town, wide }

test "a compact drawing is centered at the largest scale that fits" {
  layout = arrange([land(100.0, 100.0, 48.0, 48.0), town(110.0, 110.0)], wide, 3)
  expect layout.insets.is_empty() and layout.omitted.is_empty() and layout.enlargement == 1.0
  expect layout.main.scale() == 10.0 and layout.main.shown == [0, 1]
  expect layout.main.transform.apply(Point { x: 124.0, y: 124.0 }) == Point { x: 500.0, y: 250.0 }
  expect layout.main.window() == Rect.sized(74.0, 99.0, 100.0, 50.0)
}

test "a backdrop has no say in the framing" {
  layout = arrange([land(-1e3, -1e3, 5e3, 5e3, :backdrop), land(0.0, 0.0, 48.0, 48.0)], wide, 3)
  expect layout.main.scale() == 10.0 and layout.main.shown == [1] and layout.omitted.is_empty()
}

test "a lone point is centered at a scale of 1" {
  main = arrange([town(7.0, 7.0), town(7.0, 7.0)], wide, 3).main
  expect main.scale() == 1.0
  expect main.transform.apply(Point { x: 7.0, y: 7.0 }) == Point { x: 500.0, y: 250.0 }
}
