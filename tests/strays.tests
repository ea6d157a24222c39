// Strays in the older scan change no distance, and real ground isn't taken for them.

import random
import vectors { vec3 }

import ../digalign { Vector }
import ../src/dig_site { Roughness, Tripod, View }
import ./jobs { Job, colored, distances_from, misread_count, problem_of, tolerance }

// How far a place is from (1, 1), in whole centimeters squared, so that a rim is exact.
fn square_from_middle(x: F64, y: F64) -> F64 {
  (100.0 * x - 100.0).round().powi(2) + (100.0 * y - 100.0).round().powi(2)
}

fn is_in_middle(place: Vector) -> Bool { square_from_middle(place.x, place.y) <= 1600.0 }

// A 2 m bed with a point at every centimeter. It's level within 0.7 of (1, 1), and there it keeps
// only one row and column in `thinning`.
fn grid_bed(thinning: Int = 1) -> List<Vector> {
  var points = List<Vector>()
  for i in 0..=200 {
    for j in 0..=200 {
      (x, y) = (F64(i) / 100.0, F64(j) / 100.0)
      if square_from_middle(x, y) > 4900.0 {
        points.push(vec3(x, y, 0.03 * (9.0 * x).sin() * (7.0 * y).sin()))
      } else if i % thinning == 0 and j % thinning == 0 {
        points.push(vec3(x, y, 0.0))
      }
    }
  }

  points
}

fn grid_bed_with_middle_at(height: F64) -> List<Vector> {
  grid_bed().map(place => if is_in_middle(place) { vec3(place.x, place.y, height) } else { place })
}

// Counts the points of a middle at `height` that don't read their distance from the level bed.
fn misread_in_middle(older: [Vector], height: F64) -> Int {
  var job = Job.in_place(older, grid_bed_with_middle_at(height))
  _ = job.align()
  readings = job.distances_where(is_in_middle)
  expect readings.size == 5025
  misread_count(readings, height.abs(), bound: 0.003)
}

test "a stray under the older ground doesn't hide a pit's depth" {
  expect misread_in_middle(grid_bed() + [vec3(1.0, 1.0, -0.19)], -0.2) == 0
}

test "twenty strays at different depths don't hide a pit's depth" {
  spiral = List.filled_by(20, k => {
    (radius, angle) = (0.02 * F64(k), 2.4 * F64(k))
    vec3(1.0 + radius * angle.cos(), 1.0 + radius * angle.sin(), -0.06 - 0.012 * F64(7 * k % 20))
  })

  expect misread_in_middle(grid_bed() + spiral, -0.2) == 0
}

test "a tiny clump of strays doesn't hide a pit's depth" {
  clump = [vec3(1.0, 1.0, -0.19), vec3(1.002, 1.0, -0.19), vec3(1.0, 0.998, -0.191)]
  expect misread_in_middle(grid_bed() + clump, -0.2) == 0
}

test "a stray over the older ground doesn't hide a heap's height" {
  expect misread_in_middle(grid_bed() + [vec3(1.0, 1.0, 0.21)], 0.2) == 0
}

test "thinly scanned ground is surface" {
  expect misread_in_middle(grid_bed(thinning: 10), each(0.0, -0.2)) == 0
}

test "a peg is surface" {
  scan = grid_bed() + List.filled_by(75, k => vec3(1.0, 1.0, 0.002 * F64(k + 1)))
  expect distances_from(:align, scan, scan).last_items(75).all(distance => distance <= 0.003)
}

test "a stray in the newer scan keeps its index and color, and gets its distance" {
  newer = grid_bed() + [vec3(1.0, 1.0, 0.3)]
  var job = Job.in_place(grid_bed(), newer)
  _ = job.align()
  last = newer.size - 1
  expect (job.newer[last].position - newer[last]).length() <= 0.003
  expect job.newer[last].color == colored(newer)[last].color
  expect job.distances[last].is_near(0.3, 0.003)
}

test "every point of the thin ground is surface, right up to the dense ground" {
  scan = grid_bed(thinning: each(5, 10))
  expect distances_from(:align, scan, scan).all(distance => distance <= 0.003)
}

test "a stray under thinly scanned ground doesn't hide a pit's depth" {
  expect misread_in_middle(grid_bed(thinning: 10) + [vec3(1.0, 1.0, -0.19)], -0.2) == 0
}

test "an older scan of nothing but strays has no overlap, even with itself" {
  var rng = random.new(1)
  dust = List.filled_by(each(1, 16, 17, 2000), _ => vec3(rng.float(), rng.float(), rng.float()))
  expect problem_of(Job.in_place(dust, dust)) == :too_little_overlap(0.0)
}

// Lone points and clumps of up to four, from 0.16 to about 0.3 clear of a scan of the bed. They lie
// above it, below it and past its edges.
fn strays_around(
  edit rng: random.Rng,
  bed: dig_site.Ground,
  scan: [Vector],
  count: Size,
) -> List<Vector> {
  var points = List<Vector>()
  while points.size < count {
    (x, y) = (2.1 * rng.float() - 0.3, 2.1 * rng.float() - 0.3)
    place = vec3(x, y, bed.height(x, y) + 0.6 * rng.float() - 0.3)
    if scan.any(point => (point - place).length() < 0.17) { continue }
    clump_size = if rng.chance(0.75) { 1 } else { 2 + rng.below(3) }
    for _ in 0..clump_size {
      points.push(place + vec3(rng.float(), rng.float(), rng.float()) * 0.005)
    }
  }

  points
}

test "strays that are well clear of the older ground change no distance" {
  var rng = random.new(each(0..4))
  bed = dig_site.bed(edit rng)
  older = View { spacing: each(0.015, 0.035) }.scan(edit rng, (x, y) => bed.height(x, y))

  // The newer scan is wider, and has both a pit and a heap.
  newer = View { left: -0.3, width: 2.1 }.scan(edit rng, (x, y) => {
    bed.height(x, y) + if x < 0.9 { 0.0 } else if y < 0.75 { -0.2 } else { 0.2 }
  })

  var mixed = older + strays_around(edit rng, bed, older, each(10, 500))
  rng.shuffle(edit mixed)
  (clean, dusty) = (distances_from(:align, older, newer), distances_from(:align, mixed, newer))
  changes = List.filled_by(newer.size, i => (dusty[i] - clean[i]).abs())
  expect changes.count(change => change > tolerance) == 0
}

// A peg and a ridge of bone, which stand on the ground near (x, y).
fn detail_on(bed: dig_site.Ground, x: F64, y: F64) -> List<Vector> {
  peg = List.filled_by(15, k => vec3(x, y, bed.height(x, y) + 0.01 * F64(k)))
  ridge = List.filled_by(200, k => {
    along = x + 0.005 * F64(k / 10)
    vec3(along, y + 0.2, bed.height(along, y + 0.2) + 0.005 * F64(k % 10))
  })

  peg + ridge
}

// Scans a bed densely on one side and at `spacing` on the other, with fine detail on both, and
// aligns that to a copy with strays in it. For each point that doesn't read as untouched, returns
// how far it is from the dense side or the detail.
fn misread_as_dug(edit rng: random.Rng, bed: dig_site.Ground, spacing: F64) -> List<F64> {
  near = View { width: 0.6, spacing: 0.015 }.scan(edit rng, (x, y) => bed.height(x, y))
  thin = View { left: 0.6, width: 0.9, spacing }.scan(edit rng, (x, y) => bed.height(x, y))
  dense = near + detail_on(bed, 0.2, rng.float()) + detail_on(bed, 1.1, rng.float())
  scan = dense + thin
  distances = distances_from(:align, scan + strays_around(edit rng, bed, scan, 10), scan)

  var gaps = List<F64>()
  for i, distance in distances {
    if distance <= tolerance { continue }
    gaps.push(dense.map(point => (point - scan[i]).length()).min() else panic("there are points"))
  }

  gaps
}

// A thin point that's right beside dense ones can stand to them just as a stray would.
test "thin ground, and detail that joins the ground, read as untouched among strays" {
  var rng = random.new(each(0..4))
  spacing = each(0.03, 0.06, 0.1)
  gentle_bed = dig_site.Ground.new(edit rng, 60, 1.5, 0.12, 0.02)
  gaps = misread_as_dug(edit rng, gentle_bed, spacing)
  expect gaps.size <= 1 and gaps.all(gap => 0.0 < gap < spacing)
}

test "where steep ground suddenly thins out, nine tenths of its 135 points read as untouched" {
  var rng = random.new(each(0..8))
  bed = dig_site.bed(edit rng)
  gaps = misread_as_dug(edit rng, bed, 0.1)
  expect gaps.size <= 13 and gaps.all(gap => gap > 0.0)
}

// Scans the ground for about 15 m around a tripod at the origin.
fn scan_all_round(edit rng: random.Rng, ground: Roughness, step: F64) -> List<Vector> {
  tripod = Tripod { x: 0.0, y: 0.0, step, half_side: F64.infinity(), first_dip: 0.1, sweep: 1.2 }
  tripod.scan(edit rng, ground.highest(), 0.04, spot => spot.z <= ground.height(spot.x, spot.y))
}

// Aligns a scan from a tripod with itself, and returns the distances that read as changed.
fn misread_from_tripod(seed: Int, roughness: F64, angle_step: F64) -> List<F64> {
  var rng = random.new(seed)
  ground = Roughness(edit rng, 0.7, roughness)
  scan = scan_all_round(edit rng, ground, angle_step)
  distances_from(:align, scan, scan).filter(distance => distance > tolerance)
}

// A crest that only just shows over a shadow can be taken for strays. The limits in these tests are
// just over what's lost today, so that they notice if it grows.
test "scans of 52,300 points from a tripod lose only a few, on the roughest ground" {
  set_time_limit(120s)
  (roughness, most_lost) = each((0.02, 0), (0.03, 8), (0.04, 50))
  misread = [0, 1, 2, 3].flat_map(seed => misread_from_tripod(seed, roughness, 0.012))
  expect misread.size <= most_lost
  expect misread.all(distance => distance < 0.1)
}

test "a scan of 209,400 points from a tripod loses under one in a thousand" {
  set_time_limit(120s)
  (roughness, most_lost) = each((0.02, 7), (0.03, 62), (0.04, 198))
  misread = misread_from_tripod(3, roughness, 0.006)
  expect misread.size <= most_lost
  expect misread.all(distance => distance < 0.1)
}

test "strays among a tripod's rings and shadows change no distance" {
  set_time_limit(120s)
  var rng = random.new(each(0..3))
  ground = Roughness(edit rng, 0.7, 0.03)
  scan = scan_all_round(edit rng, ground, 0.012)
  dust = List.filled_by(50, i => {
    (x, y) = (6.0 * rng.float() - 3.0, 6.0 * rng.float() - 3.0)
    clearance = (0.2 + 0.1 * rng.float()) * if i % 2 == 0 { 1.0 } else { -1.0 }
    vec3(x, y, ground.height(x, y) + clearance)
  })

  // The newer scan has a point at each stray, where that would do the most harm.
  newer = scan + dust
  (clean, dusty) = (distances_from(:align, scan, newer), distances_from(:align, scan + dust, newer))
  expect every i in 0..newer.size { dusty[i].is_near(clean[i], tolerance) }
}

// The ground is rough for 3 m around the origin, which holds the scan, and level beyond that.
fn level_far_out(points: [Vector], ground: Roughness) -> List<Vector> {
  points.map(point => {
    share = (3.0 - point.x.hypot(point.y)).clamp(0.0, 1.0)
    point + vec3(0.0, 0.0, share * ground.height(point.x, point.y))
  })
}

test "level ground between a tripod's far rings reads as untouched" {
  set_time_limit(120s)
  var rng = random.new(1)
  (ground, level) = (Roughness(edit rng, 0.7, 0.03), Roughness(edit rng, 0.7, 0.0))
  rings = scan_all_round(edit rng, level, 0.012)
  older = level_far_out(rings, ground)
  newer = level_far_out(rings.map(point => point + vec3(1.5, 1.0, 0.0)), ground)
  distances = distances_from(:align, older, newer)
  expect every i in 0..newer.size {
    not (4.0 < newer[i].length() < 14.0) or distances[i] < tolerance
  }
}
