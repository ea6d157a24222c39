import ./dig_site { centered_grid, shifted }

fn pose_of(turn: Vector, at: Vector) -> Pose { Pose { turn: Quat.from_rotation_vector(turn), at } }

test "a quarter turn about z takes x to y, and then the shift is added" {
  transform = Transform.of(pose_of(vec3(0.0, 0.0, 90.0.to_radians()), vec3(10.0, 20.0, 30.0)))
  expect (transform.apply(vec3(1.0, 0.0, 5.0)) - vec3(10.0, 21.0, 35.0)).length() < 1e-12
}

test "a pose comes back from its matrix" (x: i8, y: i8, z: i8) {
  pose = pose_of(vec3(F64(x), F64(y), F64(z)) / 40.0, vec3(1.0, -2.0, 3.0))
  back = Transform.of(pose).to_pose(vec3(4.0, 5.0, 6.0)) else panic("it's rigid")
  point = vec3(-7.0, 8.0, 9.0)
  expect (back.transform_point(point) - pose.transform_point(point)).length() < 1e-12
}

test "a matrix that scales, shears, mirrors or has a NaN is no pose" {
  x_axis = each(
    vec3(1.01, 0.0, 0.0),
    vec3(1.0, 0.02, 0.0),
    vec3(-1.0, 0.0, 0.0),
    vec3(0.0, 0.0, 0.0),
    vec3(F64.nan(), 0.0, 0.0),
  )

  expect Transform { ..Transform.identity(), x_axis }.to_pose(Vector.zero()) is none
}

test "a rounded matrix keeps a scan at survey coordinates where the viewer showed it" {
  rounded = Transform {
    ..Transform.identity(),
    x_axis: vec3(0.866, 0.5, 0.0),
    y_axis: vec3(-0.5, 0.866, 0.0),
  }

  scan = vec3(500_000.0, 4_000_000.0, 300.0)
  pose = rounded.to_pose(scan) else panic("it's nearly rigid")
  expect (pose.transform_point(scan) - rounded.apply(scan)).length() < 1e-6
}

test "a transform that's already rigid isn't corrected" (x: i8, y: i8, z: i8) {
  transform = Transform.of(pose_of(vec3(F64(x), F64(y), F64(z)) / 40.0, vec3(1.0, -2.0, 3.0)))
  scan = shifted(centered_grid(1.0, 0.2), vec3(4.0, 5.0, 6.0))
  expect transform.made_rigid(scan) == transform
}

test "a slight scale is taken out, and moves no point by much more than it must" (
  x: i8,
  y: i8,
  z: i8,
) {
  exact = Transform.of(pose_of(vec3(F64(x), F64(y), F64(z)) / 40.0, vec3(1.0, -2.0, 3.0)))
  stretch = each(-4e-4, 1e-7, 1e-11)
  var scaled = copy exact
  scaled.x_axis *= 1.0 + stretch
  scaled.y_axis *= 1.0 + stretch
  scaled.z_axis *= 1.0 + stretch

  middle = vec3(40.0, 50.0, 6.0)
  scan = shifted(centered_grid(1.0, 0.2), middle)
  corrected = scaled.made_rigid(scan)
  for point in scan {
    span = (point - middle).length()
    expect (corrected.apply(point) - corrected.apply(middle)).length().is_near(span, 1e-13)
    expect (corrected.apply(point) - scaled.apply(point)).length()
      <= 1.01 * stretch.abs() * span + 1e-13
  }
}

test "a distant point, at any index, doesn't drag a corrected scan out of place" {
  stretched = Transform { ..Transform.identity(), x_axis: vec3(1.0005, 0.0, 0.0) }
  ground = shifted(centered_grid(1.0, 0.2), vec3(500_000.0, 4_000_000.0, 300.0))
  var scan = copy ground
  scan.insert(each(0, 61, 121), Vector.zero())
  corrected = stretched.made_rigid(scan)
  expect ground.all(point => (corrected.apply(point) - stretched.apply(point)).length() < 0.001)
}

test "any matrix that's nearly rigid can be corrected, right up to the limit" (errors: [i8; 9]) {
  var rough = Transform.of(pose_of(vec3(0.9, -0.4, each(0.0, 1.5, 3.0)), Vector.zero()))
  step = each(3e-6, 1e-5, 3e-5)
  rough.x_axis += vec3(F64(errors[0]), F64(errors[1]), F64(errors[2])) * step
  rough.y_axis += vec3(F64(errors[3]), F64(errors[4]), F64(errors[5])) * step
  rough.z_axis += vec3(F64(errors[6]), F64(errors[7]), F64(errors[8])) * step
  if not rough.is_nearly_rigid() { return }

  scan = shifted(centered_grid(1.0, 0.2), vec3(4.0, 5.0, 6.0))
  corrected = rough.made_rigid(scan)
  expect scan.all(point => (corrected.apply(point) - rough.apply(point)).length() < 0.006)
}
