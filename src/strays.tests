import random

import ./dig_site { grid, shifted }

const tolerance = 0.005

// This reaches to 0.6 in x and y.
fn dense_floor() -> List<Vector> { grid(61, 61, 0.01) }

fn stray_count(take points: List<Vector>) -> Size { find(points, tolerance).size }

test "over or under dense ground, a point is a stray from 2.5 cm" {
  side = each(1.0, -1.0)
  expect stray_count(dense_floor() + [vec3(0.3, 0.3, 0.024 * side)]) == 0
  stray = vec3(0.3, 0.3, each(0.03, 0.1, 50.0) * side)
  expect find(dense_floor() + [stray], tolerance) == [stray]
}

test "over thin ground, a point is a stray from a third more than the spacing" {
  spacing = each(0.03, 0.1, 2.0)
  floor = grid(15, 15, spacing)
  expect stray_count(floor + [vec3(7.0, 7.0, 1.0) * spacing]) == 0
  stray = vec3(7.0, 7.0, 1.5) * spacing
  expect find(floor + [stray], tolerance) == [stray]
}

test "past the edge, a point is a stray unless it's level and within 15 cm" {
  expect stray_count(dense_floor() + [vec3(0.74, 0.3, 0.05)]) == 0
  expect stray_count(dense_floor() + [vec3(0.76, 0.3, 0.0)]) == 1
  expect stray_count(dense_floor() + [vec3(0.68, 0.3, 0.08)]) == 1
}

test "a clump is surface by itself once it has 17 cells close together" {
  size = each(1, 8, 16, 17)
  clump = List.filled_by(size, i => {
    vec3(0.3, 0.3, 0.2) + vec3(F64(i % 3), F64(i / 3 % 3), F64(i / 9)) * 0.01
  })

  expect stray_count(dense_floor() + clump) == if size < 17 { size } else { 0 }
}

test "the streak of a raindrop is a stray" {
  streak = List.filled_by(each(3, 8, 15), i => vec3(0.3, 0.3, 0.1 + 0.01 * F64(i)))
  expect stray_count(dense_floor() + streak) == streak.size
}

test "a peg is surface up to its first gap of over 2.5 cm" {
  peg = List.filled_by(8, i => vec3(0.3, 0.3, 0.02 * F64(i + 1)))
  speck = vec3(0.3, 0.3, 0.2)
  expect find(dense_floor() + peg + [speck], tolerance) == [speck]
}

test "a thin fringe of dense ground is surface, however narrow" {
  fringe = shifted(grid(each(1, 2, 3, 10), 7, 0.1), vec3(0.7, 0.0, 0.0))
  expect stray_count(dense_floor() + fringe) == 0
}

test "thin ground that's apart from the rest is surface once it's five points across" {
  across = each(4, 5)
  island = shifted(grid(across, across, each(0.05, 0.5)), vec3(10.0, 0.0, 0.0))
  expect stray_count(dense_floor() + island) == if across < 5 { island.size } else { 0 }
}

test "scan lines are surface, however far apart" {
  gap = each(0.05, 0.1, 0.2, 0.5, 3.0)
  lines = grid(60, 5, 0.03).map(point => vec3(point.x, point.y / 0.03 * gap, 0.0))
  expect stray_count(lines) == 0
}

test "thick dust doesn't hold itself up" {
  var rng = random.new(each(0..3))
  dust = List.filled_by(1000, _ => vec3(rng.float(), rng.float(), rng.float() + 0.1) * 0.6)
  expect stray_count(dense_floor() + dust) == dust.size
  expect stray_count(dust) == dust.size
}

test "at any scale, the strays are some of the points" (extra: List<(i8, i8, i8)>) {
  unit = each(1e-300, 1e-160, 0.001, 1.0, 7e12)
  points = grid(6, 6, 2.0 * unit) + extra.map(((x, y, z)) => vec3(F64(x), F64(y), F64(z)) * unit)
  expect find(points, unit).all(stray => points.has(stray))
}

test "thin ground under grid strings is surface, but a sheet of dust over the ground isn't" {
  strings = List.filled_by(10 * 200, i => {
    (across, along) = (0.5 * F64(i % 5) - 0.05, 0.01 * F64(i / 10))
    if i % 10 < 5 { vec3(across, along, 0.1) } else { vec3(along, across, 0.1) }
  })

  expect stray_count(grid(20, 20, 0.1) + strings) == 0
  dust = shifted(grid(7, 7, 0.1), vec3(0.0, 0.0, 0.1))
  expect stray_count(dense_floor() + dust) == dust.size
}
