import random
import vectors { vec3 }

import ./dig_site { View }
import ./surface { Patch }

fn level_square(side: F64) -> List<Vector> {
  var rng = random.new(1)
  View { width: side, depth: side }.scan(edit rng, (_, _) => 0.0)
}

// Pairs on the three faces of a unit box's corner, with `across` by `across` on each.
fn corner(across: Size) -> List<Pair> {
  axes = [vec3(1.0, 0.0, 0.0), vec3(0.0, 1.0, 0.0), vec3(0.0, 0.0, 1.0)]
  List.filled_by(3 * across * across, i => {
    (u, v) = (F64(i / 3 % across) + 0.5, F64(i / 3 / across) + 0.5)
    center = (axes[(i + 1) % 3] * u + axes[(i + 2) % 3] * v) / F64(across)
    patch = Patch { center, normal: axes[i % 3], radius: 1.0 }
    Pair { older: patch, newer: patch }
  })
}

fn firmness_of(agreeing: [Pair]) -> F64 {
  Hold.new(Surface.around(level_square(1.0), 0.01), agreeing).firmness_at(vec3(3.0, 2.0, 1.0))
}

test "four times as many cells hold twice as firmly, up to 8,000" {
  expect (firmness_of(corner(40)) / firmness_of(corner(20))).is_near(2.0, 0.01)
  expect (firmness_of(corner(120)) / firmness_of(corner(52))).is_near(1.0, 0.001)
  expect firmness_of([]) == 0.0
}

test "a cell that's in several pairs counts once" {
  once = corner(20)
  beside = once.map(pair => {
    Pair { ..pair, newer: Patch { ..pair.newer, center: pair.newer.center * 1.000001 } }
  })

  expect (firmness_of(once + beside) / firmness_of(once)).is_near(1.0, 0.001)
}

test "a square scan's width is about its side, even with something distant in it" {
  distant = level_square(each(0.0, 0.5)).map(place => place + vec3(200.0, 0.0, 0.0))
  expect width_of(Surface.around(level_square(3.0) + distant, 0.01)).is_near(3.1, 0.2)
}
