fn pose_of(turn: Vector, at: Vector) -> Pose { Pose { turn: Quat.from_rotation_vector(turn), at } }

test "a quarter turn about z takes x to y, and then the shift is added" {
  transform = Transform.of(pose_of(vec3(0.0, 0.0, 90.0.to_radians()), vec3(10.0, 20.0, 30.0)))
  expect (transform.apply(vec3(1.0, 0.0, 5.0)) - vec3(10.0, 21.0, 35.0)).length() < 1e-12
}

test "a pose comes back from its matrix" (x: i8, y: i8, z: i8) {
  pose = pose_of(vec3(F64(x), F64(y), F64(z)) / 40.0, vec3(1.0, -2.0, 3.0))
  back = Transform.of(pose).to_pose(vec3(4.0, 5.0, 6.0)) else panic("it's rigid")
  point = vec3(-7.0, 8.0, 9.0)
  expect (back.transform_point(point) - pose.transform_point(point)).length() < 1e-12
}

test "a matrix that scales, shears, mirrors or has a NaN is no pose" {
  x_axis = each(
    vec3(1.01, 0.0, 0.0),
    vec3(1.0, 0.02, 0.0),
    vec3(-1.0, 0.0, 0.0),
    vec3(0.0, 0.0, 0.0),
    vec3(F64.nan(), 0.0, 0.0),
  )

  expect Transform { ..Transform.identity(), x_axis }.to_pose(Vector.zero()) is none
}

test "a rounded matrix keeps a scan at survey coordinates where the viewer showed it" {
  rounded = Transform {
    ..Transform.identity(),
    x_axis: vec3(0.866, 0.5, 0.0),
    y_axis: vec3(-0.5, 0.866, 0.0),
  }

  scan = vec3(500_000.0, 4_000_000.0, 300.0)
  pose = rounded.to_pose(scan) else panic("it's nearly rigid")
  expect (pose.transform_point(scan) - rounded.apply(scan)).length() < 1e-6
}
