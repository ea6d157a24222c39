// The ground between the older scan's points is surface, whatever stands beside it.

import math { tau }
import random
import vectors { vec3 }
import extra/space { Quat }

import ../digalign { Vector }
import ../src/dig_site { centered_grid, grid_strings, peg_at, shifted, square_scan }
import ../src/rigid { Pose }
import ./jobs { Seed, misread_count, placed, share_changed }

// Lines at z = 0 that are `gap` apart, from 0 to 2 in x and y, with 1 mm of noise each way.
fn scan_lines(edit rng: random.Rng, gap: F64, spacing: F64) -> List<Vector> {
  lines = 1 + ((2.0 / gap).round().to_int() else panic("the gap is over 0"))
  along = 1 + ((2.0 / spacing).round().to_int() else panic("the spacing is over 0"))
  List.filled_by(lines * along, i => {
    noise = vec3(rng.normal(), rng.normal(), rng.normal()) * 0.001
    vec3(spacing * F64(i % along), gap * F64(i / along), 0.0) + noise
  })
}

test "ground between scan lines reads as untouched, however close the points along them" {
  var rng = random.new(1)
  lift = vec3(0.0, 0.0, each(0.0, 0.005))
  older = shifted(scan_lines(edit rng, 0.1, each(0.001, 0.002)), lift)
  newer = shifted(centered_grid(0.7, 0.01), vec3(1.0, 1.0, 0.0) + lift)
  expect misread_count(placed(older, newer)) == 0
}

// Gaps and shifts of whole centimeters put the lines along the edges of the library's cubes.
test "wherever both scans lie, ground between lines up to 12 cm apart reads as untouched" (
  seed: Seed,
) {
  var rng = random.new(seed)
  older = scan_lines(edit rng, 0.01 * F64(6 + rng.below(7)), 0.001 * 10.0.pow(rng.float().powi(2)))
  newer = shifted(centered_grid(0.7, 0.035), vec3(1.0, 1.0, 0.0))
  heading = if seed % 4 == 0 { tau * rng.float() } else { 0.0 }
  motion = Pose {
    turn: Quat.from_rotation_vector(vec3(0.0, 0.0, heading)),
    at: vec3(F64(rng.below(100)), F64(rng.below(100)), F64(rng.below(100))) * 0.005,
  }

  expect misread_count(placed(older, newer, motion)) == 0
}

test "thin ground reads the same with a close-up merged in" {
  depth = each(0.0, 0.03)
  older = centered_grid(2.0, 0.1) + shifted(centered_grid(0.3, 0.005), vec3(0.01, 0.01, 0.0))
  newer = shifted(centered_grid(1.0, 0.01), vec3(0.0, 0.0, -depth))
  expect misread_count(placed(older, newer), depth) == 0
}

test "thin ground reads the same beside a peg and under strings, which are surface too" {
  (detail, depth) = (each(peg_at(0.05, 0.05), grid_strings(0.05, 0.03)), each(0.0, 0.03))
  older = centered_grid(2.0, 0.1) + detail
  newer = shifted(centered_grid(1.0, 0.01), vec3(0.0, 0.0, -depth))
  expect misread_count(placed(older, newer), depth) == 0
  expect misread_count(placed(older, detail)) == 0
}

type Addition = close_ups | clumps | lines | scatter | pegs | strings

// All but the pegs and the strings are true points of the ground at z = 0.
fn Addition.points(self, edit rng: random.Rng) -> List<Vector> {
  spots = List.filled_by(500, _ => vec3(2.0 * rng.float() - 1.0, 2.0 * rng.float() - 1.0, 0.0))
  spacing = 0.005 + 0.015 * rng.float()
  match self {
    :close_ups => spots[..3].flat_map(spot => shifted(centered_grid(0.25, spacing), spot))
    :clumps => spots[..40].flat_map(spot => shifted(centered_grid(0.03, spacing), spot))
    :lines => grid_strings(0.3 * rng.float(), 0.0)
    :scatter => spots
    :pegs => spots[..3].flat_map(spot => peg_at(spot.x, spot.y))
    :strings => grid_strings(0.3 * rng.float(), 0.025 + 0.2 * rng.float().powi(2))
  }
}

fn expect_true_depth_with(addition: Addition, seed: Seed) {
  var rng = random.new(seed)
  widest_spacing = if addition is :pegs | :strings { 0.1 } else { 0.4 }
  spacing = 0.04 + (widest_spacing - 0.04) * rng.float()
  jitter = if seed % 2 == 0 { 0.0 } else { spacing }
  ground = centered_grid(max(2.0, 8.0 * spacing), spacing)
    .map(spot => spot + vec3(rng.float(), rng.float(), 0.0) * jitter)
  motion =
    dig_site.random_motion(edit rng, if seed % 4 < 2 { 0.0 } else { 180.0 * rng.float() }, 1.0)
  depth = if seed % 8 < 4 { 0.0 } else { 0.03 }
  older = ground + addition.points(edit rng)
  newer = shifted(centered_grid(1.0, 0.03), vec3(0.0, 0.0, -depth))
  expect misread_count(placed(older, newer, motion), depth) == 0
}

test "whatever is added to thin, flat ground, it reads its true depth" (seed: Seed) {
  set_time_limit(120s)
  expect_true_depth_with(each(Addition.all), seed)
}

test "a wide opening among clumps on very thin ground isn't a shadow" {
  expect_true_depth_with(:clumps, 0)
}

test "ground between dense scan lines reads as untouched under strings" {
  var rng = random.new(each(0..3))
  lines = shifted(scan_lines(edit rng, 0.1, 0.001), vec3(-1.0, -1.0, 0.0))
  expect misread_count(placed(lines + grid_strings(0.05, 0.03), centered_grid(0.7, 0.02))) == 0
}

test "the middle of a bare gap reads as untouched if that's 50 cm across, and as changed if 1 m" {
  var rng = random.new(each(0..2))
  (radius, share) = each((0.25, 0.0), (0.5, 1.0))
  older = square_scan(edit rng, 0.8, 0.01, (_, _) => 0.0).filter(spot => spot.length() > radius)
  newer = centered_grid(0.1, 0.01).filter(spot => spot.length() <= 0.1)
  expect share_changed(placed(older, newer)) == share
}
