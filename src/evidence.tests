import random

import ./dig_site { Trench, View }
import ./pairs { Scans }
import ./rigid { Pose, Vector }
import ./surface { Surface }

// The evidence for two scans that are in their true places.
fn evidence(older: [Vector], newer: [Vector], sample_size: Size = 2000) -> Evidence {
  (before, after) = (Surface.new(older, 0.01), Surface.new(newer, 0.01))
  scans = Scans { older: before, newer: after, reach: 0.3 }
  pose = Pose.identity()
  Evidence.of(scans.pair_up(pose, sample_size), scans.pair_by_area(pose, sample_size), 0.005)
}

fn firmness_of(view: View, height: fn(F64, F64) -> F64) -> F64 {
  var rng = random.new(1)
  evidence(view.scan(edit rng, height), view.scan(edit rng, height)).firmness
}

fn ripples(x: F64, y: F64) -> F64 { 0.03 * ((x * 11.0).sin() + (y * 13.0).sin()) }

test "the overlap is the share that both scans saw, and that wasn't dug" {
  var rng = random.new(1)
  older = View {}.scan(edit rng, ripples)
  shifted = View { left: 0.6 }.scan(edit rng, ripples)
  expect evidence(older, shifted).overlap.is_near(0.6, 0.03)

  dug = View {}.scan(edit rng, (x, y) => ripples(x, y) - if x > 0.6 { 0.02 } else { 0.0 })
  expect evidence(older, dug).overlap.is_near(0.4, 0.03)
  expect evidence(older, []) == Evidence { overlap: 0.0, firmness: 0.0, misfit: 0.0 }
}

test "a close-up overlaps a wide scan fully, whichever is older" {
  var rng = random.new(1)
  wide = View {}.scan(edit rng, ripples)
  close_up = View { left: 0.5, width: 0.4, depth: 0.4, spacing: 0.015 }.scan(edit rng, ripples)
  expect evidence(wide, close_up).overlap > 0.95
  expect evidence(close_up, wide).overlap > 0.95
}

test "a plane, a trough, a bowl and a round mound aren't firm, however noisy" {
  view = View { noise: each(0.0, 0.001, 0.004), spacing: 0.03 }
  expect firmness_of(view, (x, y) => 0.3 * x - 0.2 * y) < 0.002
  expect firmness_of(view, (x, y) => 0.05 * (5.0 * x + 3.0 * y).sin()) < 0.002
  expect firmness_of(view, (x, y) => -(4.0 - (x - 0.75).powi(2) - (y - 0.75).powi(2)).sqrt())
    < 0.002
  expect firmness_of(view, (x, y) => 0.2 * (-8.0 * ((x - 0.6).powi(2) + (y - 0.7).powi(2))).exp())
    < 0.002
}

test "rippled ground is firm, even in a long narrow trench" {
  expect firmness_of(View {}, ripples) > 0.15
  expect firmness_of(View { width: 12.0, depth: 0.5 }, ripples) > 0.15
}

test "noise is no misfit, and a change of shape within the tolerance is" {
  var rng = random.new(1)
  view = View { noise: 0.002 }
  older = view.scan(edit rng, ripples)
  expect evidence(older, view.scan(edit rng, ripples)).misfit < 0.1

  warped = view.scan(edit rng, (x, y) => ripples(x, y) + 0.004 * (5.0 * x).sin())
  expect evidence(older, warped).misfit > 0.25
}

test "walls that differ in shape are a misfit, however well the slab around them fits" {
  var rng = random.new(each(0..3))
  (first, second) = (Trench(edit rng, 0.002), Trench(edit rng, 0.002))
  older = first.scan(edit rng)
  expect evidence(older, first.scan(edit rng), 50_000).misfit < 0.1
  expect evidence(older, second.scan(edit rng), 50_000).misfit > 0.2
}

test "noise on smooth walls is no misfit, even if one scan is far thinner there" {
  var rng = random.new(1)
  trench = Trench(edit rng, 0.0)
  older = trench.scan(edit rng, 0.02, 0.002)
  slab = trench.scan(edit rng, 0.02, 0.002).filter(point => point.z > -0.01)
  inside = trench.scan(edit rng, each(0.02, 0.05), 0.002).filter(point => point.z <= -0.01)
  expect evidence(older, slab + inside, 50_000).misfit < 0.17
}
