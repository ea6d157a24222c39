import vectors { vec3 }

// The square from 0 to 19 on the plane z = 0, with a point at each whole x and y.
fn floor_points() -> List<Vector> {
  List.filled_by(400, i => vec3(F64(i % 20), F64(i / 20), 0.0))
}

fn distance(points: [Vector], cell_size: F64, point: Vector) -> F64 {
  surface = Surface.new(points, cell_size)
  Gauge.new(surface, points).distance_to(point)
}

test "between the samples, the distance is straight to the surface, from either side" {
  height = each(0.0, 0.1, -0.1, 30.0)
  expect distance(floor_points(), 0.5, vec3(7.5, 8.5, height)).is_near(height.abs(), 1e-12)
}

test "the surface ends within two samples of the scan's edge" {
  expect 8.0 < distance(floor_points(), 0.5, vec3(29.0, 8.0, 0.0)) <= 10.0
}

test "detail that's finer than a cell is kept" {
  ridge = vec3(7.2, 8.2, 0.9)
  expect distance(floor_points() + [ridge], 2.0, ridge) == 0.0
}

test "a lone point that's given as surface isn't taken for a sheet of ground" {
  with_point = floor_points() + [vec3(10.0, 10.0, 40.0)]
  aside = each(vec3(6.0, 0.0, 0.0), vec3(0.0, 6.0, 0.0), vec3(0.0, 0.0, 6.0))
  expect distance(with_point, 0.5, vec3(10.0, 10.0, 40.0) + aside).is_near(6.0, 1e-12)
}

test "level ground between scan lines reads as untouched" {
  lines = List.filled_by(5 * 80, i => vec3(7.5 * F64(i % 5), F64(i / 5), 0.0))
  expect distance(lines, 0.5, vec3(each(11.0, 19.0), 40.0, 0.0)) < 0.01
}
