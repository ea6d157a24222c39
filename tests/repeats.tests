// Ground that repeats isn't aligned a repeat out.

import math { pi, tau }
import random
import vectors { vec3 }

import ../digalign { Options, Transform, identity }
import ../src/dig_site { moved_by, square_scan, wavy_bed }
import ./jobs { Job, Seed, expect_could_slide, expect_right_or_could_slide, tolerance }

fn mound(x: F64, y: F64) -> F64 { 0.08 * (-(x * x + y * y) / 0.02).exp() }

// Ripples that repeat every 10 cm in x, and every 13 cm in y.
fn rippled(has_mound: Bool, shift: F64, is_marked: Bool) -> Job {
  var rng = random.new(1)
  scans = List.filled_by(2, _ => square_scan(edit rng, 1.0, 0.008, (x, y) => {
    ripples = 0.006 * (tau * x / 0.1).sin() + 0.006 * (tau * y / 0.13).sin()
    if has_mound { ripples + mound(x, y) } else { ripples }
  }))

  var job = Job.in_place(scans[0], scans[1], shift)
  if is_marked { job.mark(spot => spot.y < 0.5) }
  job
}

test "ripples with a mound aren't aligned a ripple out" {
  expect_right_or_could_slide(
    rippled(has_mound: true, shift: each(0.06, 0.12), is_marked: each(false, true))
  )
}

test "ripples with a mound are aligned from a start in the right ripple" {
  set_time_limit(120s)
  var job = rippled(has_mound: true, shift: each(0.0, 0.03), is_marked: each(false, true))
  _ = job.align_within(tolerance)
}

test "bare ripples could slide, whatever the start" {
  expect_could_slide(
    rippled(has_mound: false, shift: each(0.0, 0.06), is_marked: each(false, true))
  )
}

test "bare ripples are aligned if the reach is under half the repeat" {
  var job = rippled(has_mound: false, shift: 0.01, is_marked: false)
  _ = job.align_within(tolerance, Options { reach: 0.04 })
}

type Pattern = ripples | paving | studs | rippled_trough

// `u` and `v` count repeats, and the height is a share of a repeat's length.
fn Pattern.height(self, u: F64, v: F64) -> F64 {
  (ridge_u, ridge_v) = ((pi * u).cos().powi(8), (pi * v).cos().powi(8))
  match self {
    :ripples => 0.06 * ((tau * u).sin() + (tau * v).sin())
    :paving => -0.08 * max(ridge_u, ridge_v)
    :studs => 0.15 * ridge_u * ridge_v
    :rippled_trough => 0.06 * (tau * u).sin() + 0.3 * v.abs()
  }
}

// Each 16 seeds have every pattern, with a mound and without, and with one side dug and not.
test "a pattern is aligned only where a mound tells its repeats apart, and then rightly" (
  seed: Seed,
) {
  set_time_limit(120s)
  var rng = random.new(seed)
  (pattern, has_mound, is_dug) = (Pattern.all[seed % 4], seed / 4 % 2 == 0, seed / 8 % 2 == 0)
  (length, other_length) = (0.12 + 0.15 * rng.float(), 0.12 + 0.15 * rng.float())
  width = if seed < 16 { length } else { other_length }
  axes = dig_site.any_turn(edit rng)
  scans = [false, is_dug].map(has_pit => {
    scan = square_scan(edit rng, 0.8, 0.013, (x, y) => {
      if has_pit and x > 0.5 { return wavy_bed(x, y) - 0.15 }
      length * pattern.height(x / length, y / width) + if has_mound { mound(x, y) } else { 0.0 }
    })

    moved_by(axes, scan)
  })

  var job = Job.in_place(scans[0], scans[1])
  slide = axes.turn.rotate(vec3(length * if rng.chance(0.5) { 0.9 } else { -0.9 }, 0.0, 0.0))
  var slid = Job { ..job, start: Transform { ..identity(), shift: slide } }

  // From there the search may end at no repeat, such as a quarter turn round, where shapes differ.
  _ = slid.align_within(tolerance) catch :could_slide(_) | :shapes_differ(_) {}
  if has_mound { _ = job.align_within(tolerance) } else { expect_could_slide(job) }
}
