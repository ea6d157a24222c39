// Rigid motions. The search works on a Pose, whose quaternion can't scale or mirror. The caller
// gives and gets a Transform, which is a matrix.

import sorted
import vectors { vec3 }
import extra/space { Mat3, Quat }

pub type Vector = vectors.Vec3<F64>
pub type Pose = space.Pose<F64>

pub fn vector_of(parts: [F64; 3]) -> Vector { vec3(parts[0], parts[1], parts[2]) }

// Takes the point (x, y, z) to `x * x_axis + y * y_axis + z * z_axis + shift`. So the fields are
// the four columns of a 4 by 4 matrix, without its last row.
pub data Transform { x_axis: Vector, y_axis: Vector, z_axis: Vector, shift: Vector }

pub fn Transform.identity() -> Transform {
  Transform {
    x_axis: vec3(1.0, 0.0, 0.0),
    y_axis: vec3(0.0, 1.0, 0.0),
    z_axis: vec3(0.0, 0.0, 1.0),
    shift: Vector.zero(),
  }
}

pub fn Transform.apply(self, point: Vector) -> Vector {
  // This is the product that a viewer's own matrix code would give. Without it, two swapped
  // columns would mirror the scan, and leave every other claim true.
  claim identical(
    result.x,
    @x_axis.x * point.x + @y_axis.x * point.y + @z_axis.x * point.z + @shift.x,
  )
  claim identical(
    result.y,
    @x_axis.y * point.x + @y_axis.y * point.y + @z_axis.y * point.z + @shift.y,
  )
  claim identical(
    result.z,
    @x_axis.z * point.x + @y_axis.z * point.y + @z_axis.z * point.z + @shift.z,
  )

  @x_axis * point.x + @y_axis * point.y + @z_axis * point.z + @shift
}

// The axes have length 1 and are at right angles, and the third is on the side that makes them
// right-handed. So nothing is scaled, sheared or mirrored, beyond rounding.
pub spec fn Transform.is_rigid(self) -> Bool {
  (@x_axis.dot(@x_axis) - 1.0).abs() <= 1e-12
    and (@y_axis.dot(@y_axis) - 1.0).abs() <= 1e-12
    and (@z_axis.dot(@z_axis) - 1.0).abs() <= 1e-12
    and @x_axis.dot(@y_axis).abs() <= 1e-12
    and @y_axis.dot(@z_axis).abs() <= 1e-12
    and @z_axis.dot(@x_axis).abs() <= 1e-12
    and (@x_axis.cross(@y_axis).dot(@z_axis) - 1.0).abs() <= 1e-12
}

// The quaternion is normalized here, so no drift in the search can reach the scan.
pub fn Transform.of(pose: Pose) -> Transform {
  claim result.is_rigid()

  from_unit_turn(normalized(pose.turn), pose.at)
}

spec fn is_unit(turn: Quat<F64>) -> Bool {
  [x, y, z, w] = turn.parts
  is_bounded = x.abs() <= 2.0 and y.abs() <= 2.0 and z.abs() <= 2.0 and w.abs() <= 2.0
  is_bounded and (x * x + y * y + z * z + w * w - 1.0).abs() <= 1e-14
}

fn normalized(turn: Quat<F64>) -> Quat<F64> {
  claim is_unit(result)

  [x, y, z, w] = turn.parts
  length = (x * x + y * y + z * z + w * w).sqrt()
  is_bounded = x.abs() <= 2.0 and y.abs() <= 2.0 and z.abs() <= 2.0 and w.abs() <= 2.0
  if not (is_bounded and length >= 0.5) { panic("a pose's quaternion has a length near 1") }
  Quat { parts: [x / length, y / length, z / length, w / length] }
}

fn from_unit_turn(turn: Quat<F64>, shift: Vector) -> Transform {
  proved require is_unit(turn)
  claim result.is_rigid()

  rotation = Mat3.from_quat(turn)
  Transform { x_axis: rotation.x, y_axis: rotation.y, z_axis: rotation.z, shift }
}

// This is false if it scales, shears or mirrors by more than a viewer's rounding would explain.
pub fn Transform.is_nearly_rigid(self) -> Bool { @nearest_turn() is not none }

fn Transform.nearest_turn(self) -> Quat<F64>? {
  Quat.from_mat3(Mat3 { x: @x_axis, y: @y_axis, z: @z_axis })
}

// Returns the nearest rigid motion, or none unless this is nearly rigid. The two agree exactly at
// `anchor`, which should be in the scan: at survey coordinates, a correction of 1e-7 about the
// origin would move the scan by half a meter.
pub fn Transform.to_pose(self, anchor: Vector) -> Pose? {
  turn = try @nearest_turn()
  Pose { turn, at: @apply(anchor) - turn.rotate(anchor) }
}

// Returns a rigid transform that puts `scan` where this one does, as nearly as it can. One that's
// already rigid keeps its bits, which a trip through a quaternion would round.
pub fn Transform.made_rigid(self, scan: [Vector]) -> Transform {
  require @is_nearly_rigid(), not scan.is_empty()
  claim result.is_rigid()
  claim if @is_rigid() { identical(result, self) }

  if @distortions().all(error => error.abs() <= 1e-12) { return self }

  // `to_pose` would take part of a stretch for a turn, and no search follows here to undo that. So
  // a Newton-Schulz step toward the nearest rotation takes the stretch out first.
  matrix = Mat3 { x: @x_axis, y: @y_axis, z: @z_axis }
  unstretched = matrix * 1.5 - matrix.times(matrix.transpose()).times(matrix) * 0.5
  turn = Quat.from_mat3(unstretched) else panic("it's nearly a rotation")
  rotation = Transform.of(Pose { turn, at: Vector.zero() })
  middle = middle_of(scan)
  Transform { ..rotation, shift: @apply(middle) - rotation.apply(middle) }
}

// Returns how far this is from keeping lengths, right angles and handedness.
fn Transform.distortions(self) -> [F64; 7] {
  (x, y, z) = (@x_axis, @y_axis, @z_axis)
  volume = x.cross(y).dot(z)
  [x.dot(x) - 1.0, y.dot(y) - 1.0, z.dot(z) - 1.0, x.dot(y), y.dot(z), z.dot(x), volume - 1.0]
}

// A few distant points would drag a mean out of the scan, so this takes each coordinate's median.
fn middle_of(scan: [Vector]) -> Vector {
  vec3(median(scan.map(v => v.x)), median(scan.map(v => v.y)), median(scan.map(v => v.z)))
}

fn median(take values: List<F64>) -> F64 {
  sorted.select_nth(edit values, values.size / 2, (a, b) => a < b)
  values[values.size / 2]
}

// What `is_rigid` means for a scan: on a site 2,000 units across, the square of the distance
// between two points changes by at most 0.0001.
pub proof fn keeps_distances(transform: Transform, a: Vector, b: Vector) {
  require transform.is_rigid(), is_within(transform.shift, 1e3)
  require is_within(a, 1e3), is_within(b, 1e3)

  spec before = (a - b).length_squared()
  spec after = (transform.apply(a) - transform.apply(b)).length_squared()
  claim (after - before).abs() <= 1e-4
}

spec fn is_within(v: Vector, limit: F64) -> Bool {
  v.x.abs() <= limit and v.y.abs() <= limit and v.z.abs() <= limit
}
