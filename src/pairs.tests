import vectors { vec3 }
import extra/space { Quat }

import ./dig_site { grid }

fn shifted(at: Vector) -> Pose { Pose { turn: Quat.identity(), at } }

test "a floor pairs with one above it, if that's within reach" {
  floor = Surface.new(grid(10, 10), 0.5)
  scans = Scans { older: floor, newer: floor, reach: 3.0 }
  pairs = scans.pair_up(shifted(vec3(0.3, 0.0, 2.0)), 1000).all()
  expect pairs.size == 200
  expect pairs.all(pair => pair.gap().abs().is_near(2.0, 1e-12))
  expect scans.pair_up(shifted(vec3(0.3, 0.0, 3.1)), 1000).all().is_empty()
}

test "ground beyond the other scan's edge isn't paired" {
  (close_up, wide) = (Surface.new(grid(10, 10), 0.5), Surface.new(grid(30, 30), 0.5))
  pairing = Scans { older: close_up, newer: wide, reach: 50.0 }.pair_up(
    shifted(vec3(-10.0, -10.0, 0.0)),
    1000,
  )
  expect pairing.from_older.pairs.size == 100
  expect 100 <= pairing.from_newer.pairs.size <= 12 * 12
  expect pairing.from_newer.sample_size == 900
}

test "a wall isn't paired with the floor that it crosses" {
  floor = Surface.new(grid(10, 10), 0.5)
  upright = Pose { turn: Quat.from_rotation_vector(vec3(1.5, 0.0, 0.0)), at: vec3(0.0, 5.0, -5.0) }
  expect Scans { older: floor, newer: floor, reach: 50.0 }.pair_up(upright, 1000).all().is_empty()
}

test "a sample is spread over the whole scan" {
  floor = Surface.new(grid(40, 40), 0.5)
  pairs =
    Scans { older: floor, newer: floor, reach: 3.0 }.pair_up(Pose.identity(), 100).from_newer.pairs
  quarters = pairs.group_by(pair => (pair.newer.center.x < 20.0, pair.newer.center.y < 20.0))
  expect quarters.size == 4
  expect quarters.all((_, members) => 20 <= members.size <= 30)
}
