import vectors { vec3 }

import ../dig_site { centered_grid }

fn is_in_flat_gap(points: [Vector], place: Vector) -> Bool {
  Gaps(Surface.new(points, 1.0)).nearest(place, 0.5) is some(gap) and gap.roughness < 0.1
}

test "the ground between a close-up and the next thin point is a gap, however thin that is" {
  spacing = each(30.0, 100.0, 500.0)
  points = centered_grid(6.0 * spacing, spacing) + centered_grid(10.0, 1.0)
  expect is_in_flat_gap(points, vec3(5.0 + spacing / 2.0, 3.0, 0.0))
}

test "a small hole in dense ground is a gap, and a large one isn't" {
  radius = each(10.0, 30.0)
  holed = centered_grid(60.0, 1.0).filter(point => point.length() > radius)
  expect is_in_flat_gap(holed, Vector.zero()) == (radius < 20.0)
}

test "there's no gap past the scan's edge" {
  expect not is_in_flat_gap(centered_grid(30.0, 1.0), vec3(each(33.0, 40.0), 0.0, 0.0))
}
