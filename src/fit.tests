import ./surface { Patch }

// Pairs on the three faces of a box's corner, with the newer ones moved by `error`.
fn corner(error: Pose) -> List<Pair> {
  axes = [vec3(1.0, 0.0, 0.0), vec3(0.0, 1.0, 0.0), vec3(0.0, 0.0, 1.0)]
  List.filled_by(75, i => {
    normal = axes[i % 3]
    center = axes[(i + 1) % 3] * F64(i / 3 % 5) + axes[(i + 2) % 3] * F64(i / 15)
    newer = Patch { center: error.transform_point(center), normal, radius: 1.0 }
    Pair { older: Patch { center, normal, radius: 1.0 }, newer }
  })
}

fn small_error() -> Pose {
  Pose { turn: Quat.from_rotation_vector(vec3(0.001, -0.002, 0.001)), at: vec3(0.01, 0.02, -0.01) }
}

fn undoes(motion: Pose, error: Pose) -> Bool {
  point = vec3(4.0, 4.0, 4.0)
  (motion.times(error).transform_point(point) - point).length() < 1e-4
}

test "one step undoes a small turn and shift" {
  motion = best_motion(corner(small_error()), 1.0) else panic("a corner fixes the position")
  expect undoes(motion, small_error())
}

test "pairs beyond the cutoff have no pull" {
  dug = corner(Pose { turn: Quat.identity(), at: vec3(-1.0, -1.0, -1.0) })
  motion = best_motion(corner(small_error()) + dug, 1.0) else panic("a corner fixes the position")
  expect undoes(motion, small_error())
}

test "there's no step for fewer than three pairs" {
  expect best_motion(corner(small_error()).first_items(each(0..3)), 1.0) is none
}
