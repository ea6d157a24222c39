import vectors { vec3 }

// The share that's taken for string, of lines 1 m long at each x and z over the plane z = 0.
fn share_on_string(lines: [(F64, F64)]) -> F64 {
  points = lines.flat_map(((x, z)) => List.filled_by(200, i => vec3(x, 0.005 * F64(i), z)))
  scan = Surface.new(points, 0.01)
  cells = List.filled_by(scan.patches.size, i => i)
  F64(cells.count(i => is_on_long_string(scan, i, Vector.zero(), vec3(0.0, 0.0, 1.0))))
    / F64(cells.size)
}

test "one line in the air is a string, and the scan lines along a bone aren't" {
  expect share_on_string([(0.0, 0.03)]) == 1.0
  expect share_on_string([(-0.015, 0.009), (-0.014, 0.02), (-0.003, 0.03)]) == 0.0
}
