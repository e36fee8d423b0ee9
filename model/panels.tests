import random

const frame = Rect.sized(0.0, 0.0, 900.0, 600.0)

fn rect(min_x: F64, min_y: F64, max_x: F64, max_y: F64) -> Rect {
  Rect { min_x, min_y, max_x, max_y }
}

fn left_by(boxes: [Rect]) -> Rect { main_box(frame, 12.0, boxes.map(box => Panel.fixed(box))) }

expect left_by([]) == frame
expect left_by([rect(0.0, 0.0, 900.0, 60.0)]) == rect(0.0, 60.0, 900.0, 600.0)
expect left_by([rect(0.0, 500.0, 900.0, 600.0)]) == rect(0.0, 0.0, 900.0, 500.0)
expect left_by([rect(0.0, 0.0, 200.0, 600.0)]) == rect(200.0, 0.0, 900.0, 600.0)
expect left_by([rect(600.0, 0.0, 900.0, 600.0)]) == rect(0.0, 0.0, 600.0, 600.0)
expect main_box(frame, 12.0, [:floating(900.0, 60.0)]) == frame

test "a strip comes within the padding of three sides, and no farther" {
  expect left_by([rect(12.0, 12.0, 888.0, 60.0)]) == rect(0.0, 60.0, 900.0, 600.0)
  expect left_by([rect(12.001, 12.0, 888.0, 60.0)]) == frame
  expect left_by([rect(12.0, 12.001, 888.0, 60.0)]) == frame
  expect left_by([rect(12.0, 12.0, 887.999, 60.0)]) == frame
  expect left_by([rect(12.0, 500.0, 888.0, 587.999)]) == frame
}

test "a strip isn't missed for the last digit" {
  title = Panel.fixed(rect(0.1 + 0.2, 0.3, 20.7, 3.0))
  expect main_box(rect(0.0, 0.0, 21.0, 29.7), 0.3, [title]).min_y == 3.0
}

test "a panel in a strip, or a thinner strip, cuts off no more" {
  inside = each(rect(10.0, 10.0, 50.0, 50.0), rect(0.0, 0.0, 900.0, 30.0))
  expect left_by([rect(0.0, 0.0, 900.0, 60.0), inside]) == rect(0.0, 60.0, 900.0, 600.0)
}

test "strips make strips of others, in any order" (seed: u16) {
  var boxes: List<Rect> = [
    rect(12.0, 12.0, 888.0, 60.0),
    rect(700.0, 30.0, 900.0, 600.0),
    rect(0.0, 550.0, 690.0, 600.0),
    rect(5.0, 70.0, 100.0, 540.0),
    rect(100.0, 60.0, 700.0, 90.0),
    rect(100.0, 90.0, 300.0, 200.0),
  ]
  var rng = random.new(seed)
  rng.shuffle(edit boxes)
  expect left_by(boxes) == rect(100.0, 90.0, 700.0, 550.0)
}
