// Times `arrange` on large and awkward drawings. The argument is the number of features.

import insets { Feature, Frame, Options, Panel, Point, Rect, Role, Shape }
import math { tau }
import random

fn main() -> u8 {
  [argument] = Env.args() else return usage()
  count = argument.to_int() else return usage()
  if count < 1 { return usage() }

  var rng = random.new(1)
  islands = List.filled_by(3, at => square(F64(at - 1) * 9000.0, 7000.0, 20.0, :required))
  towns = List.filled_by(count, at => {
    (center, spread) = if at % 2 == 0 { (0.0, 300.0) } else { (200.0, 5.0) }
    Feature { shape: Shape.point(center + rng.normal() * spread, rng.normal() * spread) }
  })

  time("towns and a capital", towns + islands, 4)

  side = count.isqrt()
  parcels = List.filled_by(count, at => square(F64(at % side), F64(at / side), 1.0, :optional))
  time("even parcels", parcels + islands, 4)

  coast = Feature {
    shape: Shape.polygon(List.filled_by(count, at => around(at, count, 500.0 + rng.float()))),
  }

  time("one long coast", [coast] + islands, 4)

  for max_insets in [10, 40, 75] {
    specks = List.filled_by(max_insets, at => {
      point = around(at, max_insets, 5000.0 + rng.float() * 20000.0)
      square(point.x, point.y, 10.0, :required)
    })

    time(
      "{max_insets} remote specks",
      [Feature { ..coast, importance: 100.0 }] + specks,
      max_insets,
    )
  }

  clumps = List.filled_by(count, at => Feature {
    shape: Shape.point(
      F64(at % 7) * 100.0 + rng.float() * 3.0,
      F64(at / 7 % 7) * 100.0 + rng.float() * 3.0,
    ),
  })

  time("49 downtowns", clumps, 49)
  0
}

fn usage() -> u8 {
  Log.line("usage: bench COUNT")
  2
}

fn square(x: F64, y: F64, side: F64, role: Role) -> Feature {
  Feature { shape: Shape.rectangle(x, y, side, side), role }
}

fn around(step: Int, steps: Int, radius: F64) -> Point {
  angle = F64(step) / F64(steps) * tau
  Point { x: radius * angle.cos(), y: radius * angle.sin() }
}

// Times a drawing with no panels, with a title and a legend, and with as many panels as it may
// have. The first and the last are timed at a round scale too.
fn time(name: Str, features: [Feature], max_insets: Int) {
  title = Panel.fixed(Rect.sized(0.0, 0.0, 300.0, 50.0))
  most = List.filled_by(16, at => if at % 2 == 0 {
    Panel.fixed(Rect.sized(F64(at) * 55.0, F64(at % 4) * 280.0, 40.0, 20.0 + F64(at)))
  } else {
    Panel.floating(60.0 + F64(at), 150.0 - F64(at) * 5.0)
  })

  time_with(name, features, max_insets, [])
  time_with("  with 2 panels", features, max_insets, [title, :floating(200.0, 150.0)])
  time_with("  with 16 panels", features, max_insets, most)
  time_with("  at a round scale", features, max_insets, [], round_scale: true)
  time_with("  and with 16 panels", features, max_insets, most, round_scale: true)
}

fn time_with(
  name: Str,
  features: [Feature],
  max_insets: Int,
  panels: [Panel],
  round_scale: Bool = false,
) {
  start = Clock.monotonic()
  layout = insets.arrange(
    features,
    Frame { width: 900.0, height: 600.0 },
    max_insets,
    Options { round_scale },
    panels,
  )
  elapsed = Clock.monotonic() - start
  Console.print(
    "{name}: {layout.insets.size} insets, main view ×{layout.enlargement.to_fixed(2)}, {elapsed.ms()} ms"
  )
}
