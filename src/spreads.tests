import vectors { vec3 }

test "a spread is taken about the origin, or about the mean" {
  points = [vec3(1.0, 0.0, 4.0), vec3(3.0, 0.0, 4.0)]
  around = Spread.about_mean(points, point => point)
  expect around.mean == vec3(2.0, 0.0, 4.0)
  expect around.squares.rows == [[1.0, 0.0, 0.0], [0.0; 3], [0.0; 3]]
  expect Spread.about_origin(points, point => point).squares.rows[0] == [5.0, 0.0, 8.0]
}

test "the axis that normals face most comes last, whichever side they point to" {
  (x, y, z) = (vec3(1.0, 0.0, 0.0), vec3(0.0, 1.0, 0.0), vec3(0.0, 0.0, 1.0))
  expect facing_axes([y, -y, x], normal => normal) == [z, x, y]
}
