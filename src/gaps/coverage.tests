import vectors { vec3 }

import ../dig_site { centered_grid, shifted }
import ../rigid { Vector }
import ../surface { Surface }

fn at_origin(points: [Vector]) -> Coverage {
  scan = Surface.new(points, 1.0)
  scan.coverage[(scan.tree.nearest(Vector.zero()) else panic("there are points")).index]
}

test "a patch is solid in the midst of an even grid, and lopsided at its edge" {
  spacing = each(1.0, 10.0)
  ground = centered_grid(10.0 * spacing, spacing)
  expect at_origin(ground) == :solid
  expect at_origin(shifted(ground, vec3(10.0 * spacing, 0.0, 0.0))) == :lopsided
}

test "on thin ground, a patch is lopsided beside a close-up, and uneven beside a peg" {
  thin = centered_grid(100.0, 10.0)
  expect at_origin(thin + shifted(centered_grid(10.0, 1.0), vec3(15.0, 0.0, 0.0))) == :lopsided
  expect at_origin(thin + List.filled_by(30, i => vec3(15.0, 5.0, F64(i)))) == :uneven
}

test "two strings that cross aren't solid" {
  along = List.filled_by(41, i => vec3(F64(i - 20), 0.0, 0.0))
  expect at_origin(along + along.map(point => vec3(0.0, point.x, 0.0))) != :solid
}
