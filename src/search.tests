import random

import ./dig_site { Ground, View }
import ./surface { Surface }

// Both scans are in their true places, so whatever the search's pose moves them by is an error.
fn remaining_error(older: [Vector], newer: [Vector], start: Pose) -> F64 {
  (before, after) = (Surface.new(older, 0.02), Surface.new(newer, 0.02))
  found = best_pose(Scans { older: before, newer: after, reach: 0.3 }, start, 0.01, 50)
  expect found.is_settled
  dig_site.largest_move(found.pose, newer)
}

test "two scans of one bed come together" {
  var rng = random.new(1)
  bed = dig_site.bed(edit rng)
  older = View {}.scan(edit rng, (x, y) => bed.height(x, y))
  newer = View { left: 0.4 }.scan(edit rng, (x, y) => bed.height(x, y))
  expect remaining_error(older, newer, dig_site.random_motion(edit rng, 5.0, 0.08)) < 0.003
}

test "removed earth doesn't pull the scan, even when it's half of the bed" {
  depth = each(0.02, 0.15)
  var rng = random.new(2)
  bed = dig_site.bed(edit rng)
  older = View {}.scan(edit rng, (x, y) => bed.height(x, y))
  newer = View {}.scan(
    edit rng,
    (x, y) => bed.height(x, y) - if x > 0.75 { depth * (1.0 + y) } else { 0.0 },
  )
  expect remaining_error(older, newer, dig_site.random_motion(edit rng, 3.0, 0.05)) < 0.003
}

test "a few bones on a level floor aren't trimmed away" {
  var rng = random.new(3)
  floor = Ground.new(edit rng, 4, 1.5, 0.08, 0.06)
  older = View {}.scan(edit rng, (x, y) => floor.height(x, y))
  newer = View {}.scan(edit rng, (x, y) => floor.height(x, y))
  expect remaining_error(older, newer, dig_site.random_motion(edit rng, 3.0, 0.07)) < 0.003
}

test "a search that runs out of rounds says so" {
  var rng = random.new(1)
  bed = dig_site.bed(edit rng)
  ground = Surface.new(View {}.scan(edit rng, (x, y) => bed.height(x, y)), 0.02)
  scans = Scans { older: ground, newer: ground, reach: 0.3 }
  stage = Stage {
    sample_size: 500,
    kept_share: 1.0,
    tolerance: 0.01,
    precision: 1e-4,
    max_rounds: 1,
  }

  start = dig_site.random_motion(edit rng, 5.0, 0.08)
  expect not stage.run(scans, start).is_settled
  expect Stage { ..stage, max_rounds: 50 }.run(scans, start).is_settled
}
