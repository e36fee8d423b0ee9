// The scales that a printed map may state, and how to draw content at exactly one of them.

import ./plane { Alignment, Point, Rect, Transform, fitting_scale }

// One divided by 8, 6, 5, 4, 3, 2.5, 2, 1.5 and 1. They're parsed with their exponents, since
// multiplying by a power of ten would often miss the nearest float.
const reciprocals: List<Text> = [
  "0.125",
  "0.166666666666666666666666666667",
  "0.2",
  "0.25",
  "0.333333333333333333333333333333",
  "0.4",
  "0.5",
  "0.666666666666666666666666666667",
  "1",
]

// These take in every scale that the limits on a request allow.
const least_exponent = -120
const most_exponent = 100

// The nearest float to each round scale, in rising order.
pub const round_scales = list_round_scales()

fn list_round_scales() -> List<F64> {
  var scales = List<F64>()
  for exponent in least_exponent..=most_exponent {
    for digits in reciprocals {
      scales.push("{digits}e{exponent}".to_float() else panic("it's a number"))
    }
  }

  scales
}

pub fn is_round(scale: F64) -> Bool { round_scales.any(round => stands_for(scale, round)) }

// Content that fills its box exactly may need one of the next few floats down.
fn stands_for(scale: F64, round: F64) -> Bool { round * (1.0 - 1e-15) <= scale <= round }

// A scale that's short of a round one by this share was round, but for the errors of floats.
const tolerance = 1e-11

// The largest round scale, up to `most`, at which the content fits the room. Those errors may take
// it past the room, but never out of the box, which is around the room.
pub fn round_fitting_scale(content: Rect, room: Rect, box: Rect, most: F64) -> F64 {
  claim is_round(result)

  limit = min(most, fitting_scale(content, room)) * (1.0 + tolerance)
  for round in reverse round_scales[..round_scales.partition_point(each => each <= limit)] {
    var scale = round
    while stands_for(scale, round) {
      transform = Transform { scale, from: content.low_corner(), to: room.low_corner() }
      if box.contains(transform.apply_to_rect(content)) { return scale }
      scale = scale.nextafter(0.0)
    }
  }

  panic("the content doesn't fit its room at any round scale")
}

// Puts content in a room at a scale from `round_fitting_scale`. Unlike with `place`, only the
// alignment gives way if rounding would leave it sticking out of the box.
pub fn place_exactly(
  content: Rect,
  room: Rect,
  box: Rect,
  scale: F64,
  alignment: Alignment,
) -> Transform {
  require scale > 0.0, scale.is_finite()
  claim box.contains(result.apply_to_rect(content)) and identical(result.scale, scale)

  x = room.min_x + (room.width() - content.width() * scale) * alignment.x
  y = room.min_y + (room.height() - content.height() * scale) * alignment.y
  for retreat in [0.0, 1e-15] {
    to = Point {
      x: max(room.min_x, x - room.max_x.abs() * retreat),
      y: max(room.min_y, y - room.max_y.abs() * retreat),
    }

    transform = Transform { scale, from: content.low_corner(), to }
    if box.contains(transform.apply_to_rect(content)) { return transform }
  }

  panic("the content doesn't fit its box at this scale")
}
