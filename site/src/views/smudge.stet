// A blot of ink. The same seed always draws the same one.
import math
import random { Rng }

const corners = 10

pub view Smudge(seed: Int) {
  <svg viewBox="-20 -20 40 40" aria-hidden="true">
    for layer, radius in [15.0, 11.5, 7.0] key layer {
      <path d={blot(seed * 3 + layer, radius)}/>
    }
    for at, (x, y) in ring(seed, 17.0)[..corners / 2] key at {
      if (seed + at) % 3 == 0 {
        <circle cx={x} cy={if seed % 2 == 0 { y } else { -y }} r="1.1"/>
      }
    }
  </svg>
}

// Points round a circle, each pushed in or out a little.
fn ring(seed: Int, radius: F64) -> List<(F64, F64)> {
  var rng = random.new(seed)
  List.filled_by(corners, at => {
    angle = math.tau * F64(at) / F64(corners)
    reach = radius * (0.68 + 0.55 * rng.float())
    (reach * angle.cos(), 0.9 * reach * angle.sin())
  })
}

// A closed curve through the middles of a ring's sides.
fn blot(seed: Int, radius: F64) -> Text {
  points = ring(seed, radius)
  var path = "M {coordinates(halfway(points[corners - 1], points[0]))}"
  for at, point in points {
    next = points[(at + 1) % corners]
    path.add(" Q {coordinates(point)} {coordinates(halfway(point, next))}")
  }

  path
}

fn halfway(from: (F64, F64), to: (F64, F64)) -> (F64, F64) {
  ((from.0 + to.0) / 2.0, (from.1 + to.1) / 2.0)
}

fn coordinates(point: (F64, F64)) -> Text { "{point.0.to_fixed(1)} {point.1.to_fixed(1)}" }
