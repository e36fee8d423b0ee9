import random

const box = Rect.sized(0.0, 0.0, 900.0, 600.0)
const room = box.grown(-12.0)

fn square(side: F64) -> Rect { Rect.sized(0.0, 0.0, side, side) }

fn fitted(content: Rect, most: F64 = 1e100) -> F64 { round_fitting_scale(content, room, box, most) }

expect [5.0, 4.0, 1.0, 1.0 / 1.5, 1.0 / 25000.0, 500000.0, 1e100].all(is_round)
expect not [6.0, 1.5, 0.0, -1.0, 5.0 + 1e-15, 5.0 - 1e-14, F64.nan()].any(is_round)

test "one unit of the frame stands for each of the nine steps, times each power of ten" {
  tenths = [80, 60, 50, 40, 30, 25, 20, 15, 10]
  expect round_scales.size == 221 * tenths.size
  for at, scale in round_scales {
    exponent = 119 - at / 9
    units = F64.from_decimal(tenths[at % 9], exponent)
    expect (scale * units).is_near(1.0, F64.epsilon())

    // Where a float holds the units exactly, dividing gives the nearest float.
    if 0 <= exponent <= 20 { expect scale == 1.0 / units }
  }
}

test "a scale goes down to the next round one" {
  expect fitted(square(100.0)) == 5.0 and fitted(square(576.000001)) == 1.0 / 1.5
  expect fitted(square(100.0), 4.99) == 4.0 and fitted(square(100.0), 4.0) == 4.0
  expect fitted(square(0.0)) == 1.0 and fitted(square(5e-324)) == 1e100
}

test "a scale that floats have left just short of round stays" {
  content = Rect { min_x: 0.0, min_y: 448.13, max_x: 1.0, max_y: 1024.13 }
  expect fitting_scale(content, room) < 1.0 and fitted(content) == 1.0
}

test "content that fills its room at a round scale keeps it, even with no padding" {
  var lowered = 0
  for side in 1..200 {
    for units in [1.5, 3.0, 6.0, 10.0, 2500.0, 25000.0, 1e5, 3e6] {
      tight = square(F64(side) * 0.7)
      content = square(F64(side) * 0.7 * units)
      expect round_fitting_scale(content, tight, tight.grown(1.0), 1.0) == 1.0 / units

      scale = round_fitting_scale(content, tight, tight, 1.0)
      expect (scale * units).is_near(1.0, 2.0 * F64.epsilon())
      if scale < 1.0 / units { lowered += 1 }
    }
  }

  expect lowered > 0
}

test "content is placed at exactly its scale, however its numbers round" (seed: u32) {
  var rng = random.new(seed)
  for _ in 0..50 {
    tight = Rect.sized(rng.float() * 100.0, 0.0, 1.0 + rng.float() * 900.0, 1.0 + rng.float())
    width = tight.width() * [3.0, 10.0, rng.float()][rng.below(3)]
    content = Rect.sized([0.0, rng.float() * 1e6][rng.below(2)], 0.0, width, rng.float() * 3.0)
    alignment = Alignment { x: [0.0, 0.5, 1.0][rng.below(3)], y: [0.5, 1.0][rng.below(2)] }
    scale = round_fitting_scale(content, tight, tight, 1e100)
    placed = place_exactly(content, tight, tight, scale, alignment)
    drawn = placed.apply_to_rect(content)
    expect placed.scale == scale and tight.contains(drawn)
    expect (drawn.min_x - tight.min_x).is_near((tight.width() - drawn.width()) * alignment.x, 1e-9)
  }
}
