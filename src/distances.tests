import random
import vectors { vec3 }

import ./dig_site { grid, moved_by }

fn distance(points: [Vector], cell_size: F64, point: Vector) -> F64 {
  surface = Surface.new(points, cell_size)
  Gauge.new(surface, points).distance_to(point)
}

test "between the samples, the distance is straight to the surface, from either side" {
  height = each(0.0, 0.1, -0.1, 30.0)
  expect distance(grid(20, 20), 0.5, vec3(7.5, 8.5, height)).is_near(height.abs(), 1e-12)
}

test "the surface ends within two samples of the scan's edge" {
  expect 8.0 < distance(grid(20, 20), 0.5, vec3(29.0, 8.0, 0.0)) <= 10.0
}

test "detail that's finer than a cell is kept" {
  ridge = vec3(7.2, 8.2, 0.9)
  expect distance(grid(20, 20) + [ridge], 2.0, ridge) == 0.0
}

test "a lone point that's given as surface isn't taken for a sheet of ground" {
  with_point = grid(20, 20) + [vec3(10.0, 10.0, 40.0)]
  aside = each(vec3(6.0, 0.0, 0.0), vec3(0.0, 6.0, 0.0), vec3(0.0, 0.0, 6.0))
  expect distance(with_point, 0.5, vec3(10.0, 10.0, 40.0) + aside).is_near(6.0, 1e-12)
}

test "level ground between scan lines reads as untouched" {
  lines = List.filled_by(5 * 80, i => vec3(7.5 * F64(i % 5), F64(i / 5), 0.0))
  expect distance(lines, 0.5, vec3(each(11.0, 19.0), 40.0, 0.0)) < 0.01
}

test "a tilted surface is measured in coordinates that lay it level" {
  var rng = random.new(each(0..4))
  axes = dig_site.random_motion(edit rng, 50.0, 1.0)
  points = moved_by(axes, grid(20, 20))
  turn = leveling(Surface.new(points, 0.5))
  for point in points {
    away = point - points[0]
    expect turn.apply(away).z.is_near(0.0, 1e-9)
    expect turn.apply(away).length().is_near(away.length(), 1e-14 * away.length())
  }
}

type Seed = Int where 0 <= it < 200

// The lengths are in meters. The lines are up to 12 times as far apart as the points along them.
test "over or on a plane, however it was sampled, a distance is the height" (seed: Seed) {
  var rng = random.new(seed)
  spacing = 0.01 + 0.03 * rng.float()
  gap = spacing * (1.0 + 11.0 * rng.float())
  axes =
    dig_site.random_motion(edit rng, if seed % 2 == 0 { 0.0 } else { 180.0 * rng.float() }, 1.0)
  phases = List.filled_by(9, _ => rng.float())
  points = List.filled_by(9 * 100, i => {
    place = vec3(gap * F64(i % 9), spacing * (F64(i / 9) + phases[i % 9]), 0.0002 * rng.normal())
    axes.transform_point(place)
  })

  surface = Surface.new(points, 0.01)
  gauge = Gauge.new(surface, points)
  for i in 0..100 {
    height = if i % 2 == 0 { 0.0 } else { 0.3 * rng.float() }
    place = vec3(gap * (3.0 + 2.0 * rng.float()), spacing * (40.0 + 20.0 * rng.float()), height)
    expect gauge.distance_to(axes.transform_point(place)).is_near(height, 0.003)
  }
}

// The lengths are in meters. Only the top of the stone, or the floor of the pit, was scanned.
test "there's no ground under a stone, or across the mouth of a pit" {
  var rng = random.new(each(0..3))
  (spacing, height) = (each(0.005, 0.01, 0.02), each(0.03, -0.1, -0.5))
  points = dig_site.square_scan(edit rng, 0.4, spacing, (x, y) => {
    if dig_site.is_in_square(x, y, 0.1) { height } else { 0.0 }
  })

  surface = Surface.new(points, 0.01)
  gauge = Gauge.new(surface, points)
  for i in 0..25 {
    expect gauge.distance_to(vec3(F64(i % 5 - 2), F64(i / 5 - 2), 0.0) * 0.015) > 0.02
  }
}

test "thin ground goes right up to a densely scanned wall" {
  thin = grid(20, 20, 0.1)
  wall = List.filled_by(3000, i => vec3(0.93, 0.5 + 0.01 * F64(i % 100), 0.01 * F64(i / 100)))
  expect distance(thin + wall, 0.01, vec3(each(0.85, 0.91, 0.95, 1.05), 0.95, 0.0)) < 0.005
}
