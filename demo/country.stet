// An invented country, with a dense capital, a chain of remote islands and a far northern
// territory.

import insets { Feature, Point, Shape }
import math { tau }
import random

pub fn features() -> List<Feature> {
  var rng = random.new(7)
  var all: List<Feature> = [
    Feature { shape: coast(edit rng, 0.0, 0.0, 500.0), importance: 20.0 },
    Feature { shape: coast(edit rng, 560.0, 330.0, 45.0), importance: 3.0 },
    Feature { shape: coast(edit rng, -2300.0, -1700.0, 210.0), importance: 8.0 },
  ]

  for step in 0..5 {
    along = F64(step)
    shape = coast(edit rng, 2600.0 + along * 42.0, 1500.0 + along * along * 6.0, 10.0 + along * 3.0)
    all.push(Feature { shape })
  }

  for _ in 0..30 {
    all.push(Feature {
      shape: Shape.point(rng.float() * 640.0 - 320.0, rng.float() * 400.0 - 200.0),
    })
  }

  for _ in 0..45 {
    all.push(Feature {
      shape: Shape.point(230.0 + rng.normal() * 9.0, -120.0 + rng.normal() * 9.0),
    })
  }

  all
}

// An oval with waves of every size in its outline.
fn coast(edit rng: random.Rng, x: F64, y: F64, radius: F64) -> Shape {
  phases = List.filled_by(30, _ => rng.float() * tau)
  Shape.polygon(List.filled_by(240, step => {
    angle = F64(step) / 240.0 * tau
    var reach = radius
    for at, phase in phases {
      reach += radius * 0.24 * (F64(at + 2) * angle + phase).sin() / F64(at + 2).pow(1.2)
    }

    Point { x: x + reach * angle.cos() * 1.1, y: y + reach * angle.sin() * 0.7 }
  }))
}
