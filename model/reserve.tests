import random

const page = Rect.sized(0.0, 0.0, 900.0, 600.0)

fn room_left(panels: [Panel], padding: F64 = 12.0) -> Rect? {
  reserve_for(page, padding, panels)?.room
}

expect room_left([]) == Rect.sized(12.0, 12.0, 876.0, 576.0)
expect room_left([:fixed(page)]) is none
expect room_left([:floating(800.0, 400.0), :floating(800.0, 400.0)]) is none

expect room_left([:floating(800.0, 200.0), :floating(800.0, 200.0)])
  == Rect.sized(12.0, 436.0, 876.0, 152.0)

test "the map needs a square a tenth of the shorter side, with the padding around it" {
  expect room_left([:floating(876.0, 504.0)]) == Rect.sized(12.0, 528.0, 876.0, 60.0)
  expect room_left([:floating(876.0, 504.001)]) is none
  expect room_left([:floating(876.001, 504.0)]) is none
  expect room_left([:fixed(Rect.sized(84.0, 0.0, 816.0, 600.0))])?.width() == 60.0
  expect room_left([:fixed(Rect.sized(83.999, 0.0, 816.0, 600.0))]) is none
}

test "with no padding, the room stands off from a panel, but not from a strip" {
  expect room_left([:floating(900.0, 540.0)], 0.0) is some(room) and room.min_y > 540.0
  expect room_left([:fixed(Rect.sized(0.0, 0.0, 900.0, 540.0))], 0.0)?.min_y == 540.0
}

// A frame of 14 by 10, where all lengths are whole, so every rectangle can be tried. This takes no
// notice of strips.
fn plainly_has_room(fixed: [[Int; 4]], floating: [(Int, Int)], padding: Int) -> Bool {
  sizes = floating + [(1, 1)]
  row = (
    sizes.sum(size => size.0 + padding) + padding,
    (sizes.map(size => size.1).max() else panic("there's a square")) + 2 * padding,
  )
  column = (
    (sizes.map(size => size.0).max() else panic("there's a square")) + 2 * padding,
    sizes.sum(size => size.1 + padding) + padding,
  )
  [row, column].any(((width, height)) => any x in 0..15 - width {
    any y in 0..11 - height {
      fixed.all(box => box[2] <= x or x + width <= box[0] or box[3] <= y or y + height <= box[1])
    }
  })
}

test "there's room just when a clear rectangle holds a row or a column, in any units" (seed: u32) {
  var rng = random.new(seed)
  padding = rng.below(2)
  fixed = List.filled_by(rng.below(6), _ => {
    (x, y) = (max(0, rng.below(18) - 4), max(0, rng.below(14) - 4))
    [x, y, min(14, x + 1 + rng.below(18)), min(10, y + 1 + rng.below(12))]
  })

  floating = List.filled_by(rng.below(4), _ => (1 + rng.below(7), 1 + rng.below(5)))
  unit = [1.0, 0.1, 2.1, 1e-45, 1e45][rng.below(5)]
  var panels =
    floating.map(((width, height)) => Panel.floating(F64(width) * unit, F64(height) * unit))
  for box in fixed {
    edges = box.map(edge => F64(edge) * unit)
    panels.push(:fixed(Rect { min_x: edges[0], min_y: edges[1], max_x: edges[2], max_y: edges[3] }))
  }

  rng.shuffle(edit panels)
  reserve = reserve_for(Rect.sized(0.0, 0.0, 14.0 * unit, 10.0 * unit), F64(padding) * unit, panels)
  expect (reserve is not none) == plainly_has_room(fixed, floating, padding)
}
