import random

import ./surface { Patch }

// Pairs on the three faces of a box's corner, with the newer ones moved by `error`.
fn corner(error: Pose) -> List<Pair> {
  axes = [vec3(1.0, 0.0, 0.0), vec3(0.0, 1.0, 0.0), vec3(0.0, 0.0, 1.0)]
  List.filled_by(75, i => {
    normal = axes[i % 3]
    center = axes[(i + 1) % 3] * F64(i / 3 % 5) + axes[(i + 2) % 3] * F64(i / 15)
    newer = Patch { center: error.transform_point(center), normal, radius: 1.0 }
    Pair { older: Patch { center, normal, radius: 1.0 }, newer }
  })
}

fn small_error() -> Pose {
  Pose { turn: Quat.from_rotation_vector(vec3(0.001, -0.002, 0.001)), at: vec3(0.01, 0.02, -0.01) }
}

fn undoes(motion: Pose, error: Pose) -> Bool {
  point = vec3(4.0, 4.0, 4.0)
  (motion.times(error).transform_point(point) - point).length() < 1e-4
}

test "one step undoes a small turn and shift" {
  motion = best_motion(corner(small_error()), 1.0) else panic("a corner fixes the position")
  expect undoes(motion, small_error())
}

test "pairs beyond the cutoff have no pull" {
  dug = corner(Pose { turn: Quat.identity(), at: vec3(-1.0, -1.0, -1.0) })
  motion = best_motion(corner(small_error()) + dug, 1.0) else panic("a corner fixes the position")
  expect undoes(motion, small_error())
}

test "there's no step for fewer than three pairs" {
  expect best_motion(corner(small_error()).first_items(each(0..3)), 1.0) is none
}

test "a place's firmness is the least parting, for each unit that any motion moves it" {
  var rng = random.new(each(0..20))
  pairs = corner(Pose.identity())
  place = vec3(rng.normal(), rng.normal(), rng.normal()) * 10.0
  found = (Play.of(pairs) else panic("a corner is firm")).firmness_at(place)

  // This searches for the easiest motion by trial and error.
  var turn = vec3(1.0, 0.0, 0.0), shift = Vector.zero(), least = F64.infinity()
  for round in 0..3000 {
    step = 0.998.powi(round) * (turn.length() + shift.length())
    other_turn = turn + vec3(rng.normal(), rng.normal(), rng.normal()) * (0.1 * step)
    other_shift = shift + vec3(rng.normal(), rng.normal(), rng.normal()) * (0.3 * step)
    squares = pairs.sum(
      pair => (other_shift + other_turn.cross(pair.newer.center)).dot(pair.normal()).powi(2)
    )
    parting = (squares / 75.0).sqrt() / (other_shift + other_turn.cross(place)).length()
    if parting < least { (turn, shift, least) = (other_turn, other_shift, parting) }
  }

  expect 0.999 * found <= least <= 1.05 * found
}
