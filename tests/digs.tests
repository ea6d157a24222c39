// Removed earth doesn't pull the scan, and the distances show how deep it was.

import random
import vectors { vec3 }

import ../digalign { Options, Vector }
import ../src/dig_site { Dig, DigShape, View, square_scan, wavy_bed }
import ./jobs { Job, Seed, depth_dug, dug_bed, positions_of, problem_of, tolerance }

test "no shape of dig pulls a rough bed out of place" (seed: Seed) {
  var rng = random.new(seed)
  (bed, dig) = (dig_site.bed(edit rng), Dig(edit rng, DigShape.all[seed % 4]))
  view = View { spacing: 0.025 }
  older = view.scan(edit rng, (x, y) => bed.height(x, y))
  newer = view.scan(edit rng, (x, y) => bed.height(x, y) - dig.depth(x, y))
  var job = Job.turned(edit rng, older, newer)
  _ = job.align_within(0.003)
}

test "a thin layer that was brushed away doesn't tilt the scan unnoticed" {
  var rng = random.new(1)
  bed = dig_site.bed(edit rng)
  view = View { spacing: 0.02, noise: 0.0005 }
  older = view.scan(edit rng, (x, y) => bed.height(x, y))
  newer = view.scan(edit rng, (x, y) => bed.height(x, y) - if x > 0.9 { 0.007 } else { 0.0 })
  var job = Job(edit rng, older, newer)
  expect problem_of(job) is :shapes_differ(_)

  // A tolerance that suits this scanner tells the layer from the untouched ground.
  _ = job.align_within(0.003, Options { tolerance: 0.002 })
}

test "five rounds of digging, each aligned to the last, don't drift" {
  var rng = random.new(1)
  var last = square_scan(edit rng, 1.0, 0.012, wavy_bed)
  for round in 1..=5 {
    newer = square_scan(edit rng, 1.0, 0.012, (x, y) => {
      wavy_bed(x, y) - if x.hypot(y) < 0.6 { 0.03 * F64(round) } else { 0.0 }
    })

    var job = Job.in_place(last, newer, 0.03)
    _ = job.align_within(0.002)
    expect 0.025 <= job.median_distance(spot => spot.x.hypot(spot.y) < 0.5) <= 0.031
    last = positions_of(job.newer)
  }
}

test "scans in millimeters are aligned and measured, with the options in millimeters" {
  var rng = random.new(1)
  older = square_scan(edit rng, 1.0, 0.012, wavy_bed)
  newer =
    square_scan(edit rng, 1.0, 0.012, (x, y) => wavy_bed(x, y) - if x > 0.4 { 0.1 } else { 0.0 })
  var job = Job.in_place(older.map(spot => spot * 1000.0), newer.map(spot => spot * 1000.0), 30.0)
  _ = job.align_within(2.0, Options { tolerance: 5.0, reach: 300.0 })

  left = job.distances_where(spot => spot.x < 350.0)
  expect 100 * left.count(distance => distance > 5.0) < left.size
  expect job.distances_where(spot => spot.x > 550.0).all(distance => distance > 50.0)
}

// The distance to the bed itself. This tries a grid of places that spans the height over it, and
// then finer grids around the best.
fn true_distance(bed: dig_site.Ground, point: Vector) -> F64 {
  var nearest = vec3(point.x, point.y, bed.height(point.x, point.y))
  var step = (nearest - point).length() / 8.0
  while step > 1e-4 {
    middle = nearest
    for i in 0..17 * 17 {
      (x, y) = (middle.x + step * F64(i % 17 - 8), middle.y + step * F64(i / 17 - 8))
      place = vec3(x, y, bed.height(x, y))
      if (place - point).length() < (nearest - point).length() { nearest = place }
    }

    step /= 8.0
  }

  (nearest - point).length()
}

test "on a bed scanned every centimeter, every distance is true to within the tolerance" {
  set_time_limit(120s)
  seed = each(0..8)
  var rng = random.new(seed)
  (bed, dig) = (dig_site.bed(edit rng), Dig(edit rng, DigShape.all[seed % 4]))
  older = View { spacing: 0.01 }.scan(edit rng, (x, y) => bed.height(x, y))
  var newer = View {}.scan(edit rng, (x, y) => bed.height(x, y) - dig.depth(x, y))

  // Neighbors have much the same distance, which would hide one that went to the wrong index.
  rng.shuffle(edit newer)
  var job = Job(edit rng, older, newer)
  _ = job.align()

  var errors = List<F64>()
  for i, place in positions_of(job.newer) {
    // Near the edge, the nearest part of the bed may be one that wasn't scanned.
    if 0.15 < place.x < 1.35 and 0.15 < place.y < 1.35 {
      errors.push((job.distances[i] - true_distance(bed, place)).abs())
    }
  }

  expect errors.size > 1000 and errors.all(error => error < tolerance)
  expect errors.sum() / F64(errors.size) < 0.001
}

// This scan has a point every 3.5 cm, and the bed curves by more than the tolerance between them.
test "the distances show the pit's depth, and next to nothing on untouched ground" {
  var job = dug_bed(1), rng = random.new(1)
  bed = dig_site.bed(edit rng)
  _ = job.align()

  var untouched = List<F64>()
  for i, place in job.truth {
    if depth_dug(place.x, place.y) == 0.0 {
      untouched.push(job.distances[i])
    } else if i % 10 == 0 and place.x < 1.4 and 0.1 < place.y < 1.4 {
      expect job.distances[i].is_near(true_distance(bed, place), 0.01)
    }
  }

  expect untouched.all(distance => 0.0 <= distance < 0.015)
  expect untouched.count(distance => distance < 0.003) > untouched.size * 3 / 4
}
