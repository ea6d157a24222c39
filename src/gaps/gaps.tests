import vectors { vec3 }

// A level grid around the origin, with `steps` to each side.
fn grid(steps: Size, spacing: F64) -> List<Vector> {
  across = 2 * steps + 1
  List.filled_by(
    across * across,
    i => vec3(F64(i % across - steps), F64(i / across - steps), 0.0) * spacing,
  )
}

fn is_in_flat_gap(points: [Vector], place: Vector) -> Bool {
  Gaps(Surface.new(points, 1.0)).nearest(place, 0.5) is some(gap) and gap.roughness < 0.1
}

test "the ground between a close-up and the next thin point is a gap, however thin that is" {
  spacing = each(30.0, 100.0, 500.0)
  expect is_in_flat_gap(grid(6, spacing) + grid(10, 1.0), vec3(5.0 + spacing / 2.0, 3.0, 0.0))
}

test "a small hole in dense ground is a gap, and a large one isn't" {
  radius = each(10.0, 30.0)
  holed = grid(60, 1.0).filter(point => point.length() > radius)
  expect is_in_flat_gap(holed, Vector.zero()) == (radius < 20.0)
}

test "there's no gap past the scan's edge" {
  expect not is_in_flat_gap(grid(30, 1.0), vec3(each(33.0, 40.0), 0.0, 0.0))
}
