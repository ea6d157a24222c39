// Where the older scan saw a bone, a stone or a hole, even from one side, and that's gone, it reads
// as change. A wall, a peg, strings and a roof cast no such shadow.

import math { tau }
import random
import vectors { vec3 }

import ../digalign { Vector }
import ../src/dig_site {
  Tripod, any_motion, centered_grid, grid_strings, is_in_square, peg_at, shifted, square_scan,
  wavy_bed,
}
import ../src/rigid { Pose }
import ./jobs { Job, Seed, placed, share_changed, tolerance }

const near_tripod = Tripod { x: -1.5, y: -0.5, step: 0.002, half_side: 0.6 }
const far_tripod = Tripod { x: -3.0, y: -1.0, step: 0.003, half_side: 0.6 }

// No `height` is over `top`.
fn seen_from(
  edit rng: random.Rng,
  tripod: Tripod,
  top: F64,
  height: fn(F64, F64) -> F64,
) -> List<Vector> {
  tripod.scan(edit rng, top + 0.001, 0.001, spot => spot.z < height(spot.x, spot.y))
}

// This tries the scans where they are, and turned and shifted together.
fn expect_changed(edit rng: random.Rng, older: [Vector], newer: [Vector], share: F64) {
  for motion in [Pose.identity(), any_motion(edit rng)] {
    expect share_changed(placed(older, newer, motion)) >= share
  }
}

// It lies on the ground, along the y axis.
data Bone { radius: F64, half_length: F64 = 0.25 }

fn Bone.height(self, x: F64, y: F64) -> F64 {
  if x.abs() >= @radius or y.abs() >= @half_length { return 0.0 }
  @radius + (@radius * @radius - x * x).sqrt()
}

fn Bone.middle(self) -> List<Vector> {
  List.filled_by(41, i => vec3(0.0, 0.04 * @half_length * F64(i - 20), 0.0))
}

test "the place of a lifted bone reads as changed" {
  var rng = random.new(each(0..4))
  bone = Bone { radius: each(0.02, 0.015) }
  older = seen_from(edit rng, far_tripod, 0.04, (x, y) => bone.height(x, y))
  expect_changed(edit rng, older, bone.middle(), 37.0 / 41.0)
}

test "a bone that was left reads as untouched" {
  var rng = random.new(each(0..4))
  bone = Bone { radius: each(0.02, 0.015) }
  older = seen_from(edit rng, far_tripod, 0.04, (x, y) => bone.height(x, y))
  newer = seen_from(edit rng, far_tripod, 0.04, (x, y) => bone.height(x, y))
  expect share_changed(placed(older, newer)) < 0.001
}

// It stands to any side, and its lines are from 1 to 2.4 cm apart at the origin.
fn any_tripod(edit rng: random.Rng) -> Tripod {
  (bearing, range) = (tau * rng.float(), 1.7 + 1.5 * rng.float())
  Tripod { ..far_tripod, x: range * bearing.cos(), y: range * bearing.sin() }
}

test "any lifted bone of 4 cm or more reads as changed, from whichever side" (seed: Seed) {
  var rng = random.new(seed)
  bone = Bone { radius: 0.02 + 0.04 * rng.float().powi(3), half_length: 0.05 + 0.45 * rng.float() }
  older = seen_from(edit rng, any_tripod(edit rng), 2.0 * bone.radius, (x, y) => bone.height(x, y))
  expect_changed(edit rng, older, bone.middle(), 0.9)
}

// The points of an exact grid at z = 0 that are over 3 cm inside a circle around the origin.
fn inside_rim(radius: F64, spacing: F64) -> List<Vector> {
  centered_grid(radius, spacing).filter(spot => spot.length() < radius - 0.03)
}

test "any lifted stone of 10 cm or more reads as changed, from whichever side" (seed: Seed) {
  var rng = random.new(seed)
  (radius, top) = (0.05 + 0.1 * rng.float(), 0.04 + 0.16 * rng.float())
  older = seen_from(edit rng, any_tripod(edit rng), top, (x, y) => {
    top * max(1.0 - (x * x + y * y) / (radius * radius), 0.0).sqrt()
  })

  expect_changed(edit rng, older, inside_rim(radius, radius / 10.0), 0.95)
}

// It's round, has an upright wall, and is centered on the origin.
data Hole { radius: F64, depth: F64 }

fn Hole.height(self, x: F64, y: F64) -> F64 {
  if x * x + y * y < @radius * @radius { -@depth } else { 0.0 }
}

test "a filled hole reads as changed, though only its far wall was seen" {
  var rng = random.new(each(0..2))
  hole = each(
    Hole { radius: 0.05, depth: 0.3 },
    Hole { radius: 0.1, depth: 0.1 },
    Hole { radius: 0.25, depth: 1.2 },
  )

  older = seen_from(edit rng, each(near_tripod, far_tripod), 0.0, (x, y) => hole.height(x, y))
  expect_changed(edit rng, older, inside_rim(hole.radius, 0.005), 0.95)
}

test "a filled hole reads as changed, though only its floor was seen, however deep" {
  var rng = random.new(1)
  hole = Hole { radius: 0.15, depth: each(0.5, 1.2, 3.0, 50.0) }
  older = square_scan(edit rng, 0.6, 0.008, (x, y) => hole.height(x, y))
  expect_changed(edit rng, older, inside_rim(hole.radius, 0.005), 0.95)
}

test "a filled hole in a wavy bed reads as changed once it's aligned, with marks or without" {
  var rng = random.new(each(0..2))
  hole = Hole { radius: 0.1, depth: 0.1 }
  tripod = Tripod { ..far_tripod, half_side: 1.2 }
  older = seen_from(edit rng, tripod, 0.05, (x, y) => wavy_bed(x, y) + hole.height(x, y))
  var job = Job.in_place(older, square_scan(edit rng, 1.2, 0.01, wavy_bed))
  if each(false, true) { job.mark(spot => spot.x.hypot(spot.y) > 0.5) }
  _ = job.align_within(tolerance)

  expect share_changed(job.distances_where(spot => is_in_square(spot.x, spot.y, 0.07))) >= 0.95
}

test "any filled hole of 10 cm or more reads as changed, whatever was seen of it" (seed: Seed) {
  var rng = random.new(seed)
  hole = Hole { radius: 0.05 * 9.0.pow(rng.float()), depth: 0.1 * 40.0.pow(rng.float()) }
  older = if seed % 4 == 0 {
    square_scan(edit rng, 0.6, 0.008 + 0.008 * rng.float(), (x, y) => hole.height(x, y))
  } else {
    seen_from(edit rng, any_tripod(edit rng), 0.0, (x, y) => hole.height(x, y))
  }

  expect_changed(edit rng, older, inside_rim(hole.radius, hole.radius / 10.0), 0.95)
}

test "from 4 m and 6 m away, most of the smallest bone and hole that README.md gives are found" {
  var rng = random.new(each(0..2))
  (range, bone_radius, hole_radius) = each((4.0, 0.02, 0.1), (6.0, 0.03, 0.25))
  tripod = Tripod { ..far_tripod, x: -range, y: 0.0 }
  (bone, hole) = (Bone { radius: bone_radius }, Hole { radius: hole_radius, depth: 0.3 })
  with_bone = seen_from(edit rng, tripod, 2.0 * bone.radius, (x, y) => bone.height(x, y))
  expect share_changed(placed(with_bone, bone.middle())) >= 2.0 / 3.0
  with_hole = seen_from(edit rng, tripod, 0.0, (x, y) => hole.height(x, y))
  expect share_changed(placed(with_hole, inside_rim(hole.radius, 0.005))) >= 0.75
}

test "a wall casts no shadow on thin ground that was scanned, on one side of it or both" {
  var rng = random.new(each(0..2))
  wall = centered_grid(0.6, 0.01).filter(p => p.x >= 0.0).map(p => vec3(0.03, p.y, p.x))
  last_x = each(0.03, 2.0)
  older = centered_grid(2.0, each(0.06, 0.1, 0.2)).filter(spot => spot.x < last_x) + wall
  newer = centered_grid(0.5, 0.02).filter(spot => spot.x < last_x)
  expect share_changed(placed(older, newer, any_motion(edit rng))) == 0.0
}

// A densely scanned slab, with no points within 12 cm of the origin.
fn slab_with_puddle(edit rng: random.Rng) -> List<Vector> {
  square_scan(edit rng, 0.6, 0.01, (_, _) => 0.0).filter(spot => spot.length() > 0.12)
}

test "neither a peg nor strings make a shadow of a bare gap in dense ground" {
  var rng = random.new(each(0..2))
  older = slab_with_puddle(edit rng) + each(peg_at(0.12, 0.0), grid_strings(0.03, 0.05))
  expect share_changed(placed(older, inside_rim(0.12, 0.01), any_motion(edit rng))) == 0.0
}

test "a roof isn't taken for a deep floor, and doesn't hide one" {
  var rng = random.new(each(0..2))
  roof = square_scan(edit rng, 1.0, each(0.02, 0.08), (x, _) => 2.0 + 0.3 * x)
  (older, mouth) = (slab_with_puddle(edit rng) + roof, inside_rim(0.12, 0.01))
  expect share_changed(placed(older, mouth, any_motion(edit rng))) == 0.0
  expect_changed(edit rng, older + shifted(mouth, vec3(0.0, 0.0, -2.0)), mouth, 0.95)
}

// A planning frame, with a string every 10 cm each way.
fn frame_strings(height: F64) -> List<Vector> {
  one_way =
    List.filled_by(13 * 241, i => vec3(0.1 * F64(i % 13 - 6), 0.005 * F64(i / 13 - 120), height))
  one_way + one_way.map(spot => vec3(spot.y, spot.x, height))
}

test "neither a planning frame nor a short string is taken for a bone" {
  var rng = random.new(1)
  short_string = List.filled_by(100, i => vec3(0.05, 0.005 * F64(i - 50), 0.05))
  older = square_scan(edit rng, 1.5, 0.05, (_, _) => 0.0) + each(frame_strings(0.03), short_string)
  expect share_changed(placed(older, centered_grid(0.4, 0.02), any_motion(edit rng))) == 0.0
}
