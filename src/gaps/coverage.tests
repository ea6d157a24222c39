import vectors { vec3 }

import ../rigid { Vector }
import ../surface { Surface }

// A level grid, 21 points across, whose middle is at `middle`.
fn grid(spacing: F64, middle: Vector = Vector.zero()) -> List<Vector> {
  List.filled_by(441, i => middle + vec3(F64(i % 21 - 10), F64(i / 21 - 10), 0.0) * spacing)
}

fn at_origin(points: [Vector]) -> Coverage {
  scan = Surface.new(points, 1.0)
  scan.coverage[(scan.tree.nearest(Vector.zero()) else panic("there are points")).index]
}

test "a patch is solid in the midst of an even grid, and lopsided at its edge" {
  spacing = each(1.0, 10.0)
  expect at_origin(grid(spacing)) == :solid
  expect at_origin(grid(spacing, vec3(10.0 * spacing, 0.0, 0.0))) == :lopsided
}

test "on thin ground, a patch is lopsided beside a close-up, and uneven beside a peg" {
  expect at_origin(grid(10.0) + grid(1.0, vec3(15.0, 0.0, 0.0))) == :lopsided
  expect at_origin(grid(10.0) + List.filled_by(30, i => vec3(15.0, 5.0, F64(i)))) == :uneven
}

test "two strings that cross aren't solid" {
  along = List.filled_by(41, i => vec3(F64(i - 20), 0.0, 0.0))
  expect at_origin(along + along.map(point => vec3(0.0, point.x, 0.0))) != :solid
}
