import random
import vectors { vec3 }

import ./src/dig_site { Dig, DigShape, Ripples, View, square_scan, wavy_bed }
import ./tests/jobs { Job, Seed, colored, depth_dug, dug_bed, positions_in, problem_of, tolerance }

test "a dug bed is aligned, and keeps its order and colors" {
  before = dug_bed(each(1, 2))
  var job = copy before
  alignment = job.align_within(0.003)
  expect job.newer.map(point => point.color) == before.newer.map(point => point.color)
  expect job.newer[7].position == alignment.transform.apply(before.newer[7].position)
  expect alignment.evidence.overlap.is_near(0.6, 0.04)
}

// The distance to the bed itself. This tries a grid of places that spans the height over it, and
// then finer grids around the best.
fn true_distance(bed: dig_site.Ground, point: Vector) -> F64 {
  var nearest = vec3(point.x, point.y, bed.height(point.x, point.y))
  var step = (nearest - point).length() / 8.0
  while step > 1e-4 {
    middle = nearest
    for i in 0..17 * 17 {
      (x, y) = (middle.x + step * F64(i % 17 - 8), middle.y + step * F64(i / 17 - 8))
      place = vec3(x, y, bed.height(x, y))
      if (place - point).length() < (nearest - point).length() { nearest = place }
    }

    step /= 8.0
  }

  (nearest - point).length()
}

test "on a bed scanned every centimeter, every distance is true to within the tolerance" {
  set_time_limit(120s)
  seed = each(0..8)
  var rng = random.new(seed)
  (bed, dig) = (dig_site.bed(edit rng), Dig(edit rng, DigShape.all[seed % 4]))
  older = View { spacing: 0.01 }.scan(edit rng, (x, y) => bed.height(x, y))
  var newer = View {}.scan(edit rng, (x, y) => bed.height(x, y) - dig.depth(x, y))

  // Neighbors have much the same distance, which would hide one that went to the wrong index.
  rng.shuffle(edit newer)
  var job = Job(edit rng, older, newer)
  _ = job.align()

  var errors = List<F64>()
  for i, place in positions_of(job.newer) {
    // Near the edge, the nearest part of the bed may be one that wasn't scanned.
    if 0.15 < place.x < 1.35 and 0.15 < place.y < 1.35 {
      errors.push((job.distances[i] - true_distance(bed, place)).abs())
    }
  }

  expect errors.size > 1000 and errors.all(error => error < tolerance)
  expect errors.sum() / F64(errors.size) < 0.001
}

// This scan has a point every 3.5 cm, and the bed curves by more than the tolerance between them.
test "the distances show the pit's depth, and next to nothing on untouched ground" {
  var job = dug_bed(1), rng = random.new(1)
  bed = dig_site.bed(edit rng)
  _ = job.align()

  var untouched = List<F64>()
  for i, place in job.truth {
    if depth_dug(place.x, place.y) == 0.0 {
      untouched.push(job.distances[i])
    } else if i % 10 == 0 and place.x < 1.4 and 0.1 < place.y < 1.4 {
      expect job.distances[i].is_near(true_distance(bed, place), 0.01)
    }
  }

  expect untouched.all(distance => 0.0 <= distance < 0.015)
  expect untouched.count(distance => distance < 0.003) > untouched.size * 3 / 4
}

test "a copy of a scan goes back onto it" {
  var rng = random.new(1)
  positions = positions_of(dug_bed(1).older)
  var job = Job(edit rng, positions, positions)
  _ = job.align()

  // It isn't exact, because the two scans' cells group a few close points differently.
  expect job.worst_error() < 1e-5
  expect job.distances.all(distance => 0.0 <= distance < 1e-5)
}

test "there has to be room for exactly one distance a point" {
  job = dug_bed(1)
  distances = List.filled(job.newer.size + each(-1, 1), -1.0)
  expect problem_of(Job { ..job, distances }) == :wrong_distance_count
}

test "a start that's slightly stretched doesn't stretch the scan" {
  var job = dug_bed(1)
  job.start.x_axis *= 1.0005
  _ = job.align()
  for i in 1..job.newer.size {
    span = (job.newer[i].position - job.newer[0].position).length()
    expect span.is_near((job.truth[i] - job.truth[0]).length(), 1e-12)
  }

  expect job.worst_error() < 0.003
}

test "a start that mirrors or scales is refused" {
  var job = dug_bed(1)
  job.start.z_axis *= each(-1.0, 1.02)
  expect problem_of(job) == :bad_start
}

test "a sliver of overlap, or none, is too little" {
  expect problem_of(dug_bed(1, View { left: each(-1.3, 5.0) })) is :too_little_overlap(_)
}

test "an empty scan has no overlap" {
  job = dug_bed(1)
  expect problem_of(Job { ..job, older: [] }) == :too_little_overlap(0.0)
  expect problem_of(Job { ..job, newer: [], distances: [] }) == :too_little_overlap(0.0)
}

test "a start's bad rotation comes after an empty newer scan, and before an empty older one" {
  var job = dug_bed(1)
  job.start.z_axis *= -1.0
  expect problem_of(Job { ..job, newer: [], distances: [] }) == :too_little_overlap(0.0)
  expect problem_of(Job { ..job, older: [] }) == :bad_start
}

test "a flat floor could slide, even with a new pit in it" {
  var rng = random.new(1)
  view = View { spacing: 0.05, noise: each(0.0, 0.002) }
  older = view.scan(edit rng, (_, _) => 0.0)
  newer = view.scan(edit rng, (x, y) => -depth_dug(x, y))
  expect problem_of(Job(edit rng, older, newer)) is :could_slide(_)
}

test "scans of different beds aren't aligned" {
  job = Job { ..dug_bed(1), older: dug_bed(2).older }
  expect problem_of(job) is :too_little_overlap(_)
}

// Two such small, smooth scans can often be laid over each other to within the tolerance.
fn unrelated_mounds(seed: Int) -> Job {
  var rng = random.new(seed)
  view = View { width: 0.4, depth: 0.4, spacing: 0.015 }
  first = dig_site.Ground.new(edit rng, 6, 0.4, 0.2, 0.04)
  second = dig_site.Ground.new(edit rng, 6, 0.4, 0.2, 0.04)
  older = view.scan(edit rng, (x, y) => first.height(x, y))
  newer = view.scan(edit rng, (x, y) => second.height(x, y))
  Job(edit rng, older, newer)
}

test "mounds that are alike by chance aren't aligned" {
  set_time_limit(120s)
  problems = List.filled_by(20, seed => problem_of(unrelated_mounds(seed)))
  expect problems.any(problem => problem is :shapes_differ(_))
}

test "a thin layer that was brushed away doesn't tilt the scan unnoticed" {
  var rng = random.new(1)
  bed = dig_site.bed(edit rng)
  view = View { spacing: 0.02, noise: 0.0005 }
  older = view.scan(edit rng, (x, y) => bed.height(x, y))
  newer = view.scan(edit rng, (x, y) => bed.height(x, y) - if x > 0.9 { 0.007 } else { 0.0 })
  var job = Job(edit rng, older, newer)
  expect problem_of(job) is :shapes_differ(_)

  // A tolerance that suits this scanner tells the layer from the untouched ground.
  _ = job.align_within(0.003, Options { tolerance: 0.002 })
}

test "no shape of dig pulls a rough bed out of place" (seed: Seed) {
  var rng = random.new(seed)
  (bed, dig) = (dig_site.bed(edit rng), Dig(edit rng, DigShape.all[seed % 4]))
  view = View { spacing: 0.025 }
  older = view.scan(edit rng, (x, y) => bed.height(x, y))
  newer = view.scan(edit rng, (x, y) => bed.height(x, y) - dig.depth(x, y))
  var job = Job.turned(edit rng, older, newer)
  _ = job.align_within(0.003)
}

type SlidingShape = plane | furrows | bowl | rings

// `size` is from 1 to 2.
fn SlidingShape.height(self, size: F64, x: F64, y: F64) -> F64 {
  square = (x - 0.7).powi(2) + (y - 0.8).powi(2)
  match self {
    :plane => 0.0
    :furrows => 0.03 * (size * (5.0 * x + 3.0 * y)).sin()
    :bowl => (3.0 * size).sqrt() - (3.0 * size - square).sqrt()
    :rings => 0.03 * (8.0 * size * square.sqrt()).cos()
  }
}

test "no shape of dig holds ground that could slide or spin" (seed: Seed) {
  var rng = random.new(seed)
  ground = SlidingShape.all[seed / 4 % 4]
  (size, dig) = (1.0 + rng.float(), Dig(edit rng, DigShape.all[seed % 4]))
  view = View { noise: 0.002 * rng.float() }
  older = view.scan(edit rng, (x, y) => ground.height(size, x, y))
  newer = view.scan(edit rng, (x, y) => ground.height(size, x, y) - dig.depth(x, y))
  expect problem_of(Job.turned(edit rng, older, newer)) is :could_slide(_)
}

// Two scans of a bed, which have `share` of their ground in common.
fn overlapping(edit rng: random.Rng, share: F64) -> Job {
  bed = Ripples(edit rng, 0.6, 0.025)
  older = View {}.scan(edit rng, (x, y) => bed.height(x, y))
  newer = View { left: 1.5 * (1.0 - share) }.scan(edit rng, (x, y) => bed.height(x, y))
  Job.turned(edit rng, older, newer)
}

test "scans that share under a quarter are refused, and over a half are aligned" (seed: Seed) {
  var rng = random.new(seed)
  expect problem_of(overlapping(edit rng, 0.25 * rng.float())) is :too_little_overlap(_)

  share = 0.5 + 0.5 * rng.float()
  var job = overlapping(edit rng, share)
  expect job.align_within(tolerance).evidence.overlap.is_near(share, 0.04)
}

test "the caller's own limits are applied" {
  expect problem_of(dug_bed(1), Options { min_overlap: 0.7 }) is :too_little_overlap(_)
  expect problem_of(dug_bed(1), Options { min_firmness: 0.4 }) is :could_slide(_)
}

test "evidence at the limits is enough, and the first cause is the one that's reported" {
  enough = Evidence { overlap: 0.3, firmness: 0.02, misfit: 0.2 }
  loose = Evidence { ..enough, firmness: 0.01 }
  expect refusal(enough, true, Options {}) is none
  expect refusal(enough, false, Options {}) == :unsettled
  expect refusal(Evidence { ..enough, misfit: 0.3 }, false, Options {}) == :shapes_differ(0.3)
  expect refusal(loose, false, Options {}) == :could_slide(0.01)
  expect refusal(Evidence { ..loose, overlap: 0.2 }, false, Options {}) == :too_little_overlap(0.2)
}

test "a point that isn't a usable number is named" {
  bad = each(F64.nan(), F64.infinity(), -2e15)
  var job = dug_bed(1)
  job.newer[5].position.z = bad
  expect problem_of(job) == :bad_newer_point(5)
  job.older[9].position.x = bad
  expect problem_of(job) == :bad_older_point(9)
}

test "a start that isn't finite is refused" {
  bad = each(F64.nan(), F64.infinity())
  job = dug_bed(1)
  expect problem_of(Job { ..job, start: Transform { ..job.start, shift: vec3(0.0, bad, 0.0) } })
    == :bad_start
  expect problem_of(Job { ..job, start: Transform { ..job.start, x_axis: vec3(bad, 0.0, 0.0) } })
    == :bad_start
}

test "options that are out of range are refused" {
  bad = each(0.0, -1.0, F64.nan(), F64.infinity())
  job = dug_bed(1)
  expect problem_of(job, Options { tolerance: bad }) == :bad_options
  expect problem_of(job, Options { reach: bad }) == :bad_options
  expect problem_of(job, Options { min_overlap: bad }) == :bad_options
  expect problem_of(job, Options { min_firmness: bad }) == :bad_options
  expect problem_of(job, Options { max_misfit: bad }) == :bad_options
}

test "a problem is described in words" {
  expect describe(:too_little_overlap(0.125)) == "too little overlap: 12.5% agrees"
  expect describe(:could_slide(0.004)) == "the scan could slide: its firmness is 0.004"
  expect describe(:shapes_differ(0.25)) == "the surfaces differ in shape: their misfit is 0.25"
  expect describe(:unsettled) == "the alignment didn't settle"
  expect describe(:bad_start) == "the starting alignment isn't a rotation and a shift"
  expect describe(:wrong_distance_count) == "there has to be one distance for each newer point"
  expect describe(:wrong_mark_count) == "there has to be one mark for each newer point"
  expect describe(:bad_options) == "an option is out of range"
  expect describe(:bad_older_point(9)) == "older point 9 has a coordinate that's NaN or too large"
  expect describe(:bad_newer_point(5)) == "newer point 5 has a coordinate that's NaN or too large"
}

test "any small scans, at any scale, are refused or get finite distances" (
  older: List<(i8, i8, i8)>,
  newer: List<(i8, i8, i8)>,
) {
  unit = each(1e-300, 1e-160, 0.001, 1.0, 7e12)
  place = positions_in(unit, older)
  var points = colored(place + positions_in(unit, newer))
  var distances = List.filled(points.size, -1.0)
  options = Options {
    tolerance: unit,
    reach: max_length,
    min_overlap: 1e-9,
    min_firmness: 1e-9,
    max_misfit: 1.0,
  }

  _ = align(colored(place), edit points, edit distances, identity(), options) catch problem {
    expect problem is :too_little_overlap(_) | :could_slide(_) | :unsettled
    return
  }

  expect distances.all(distance => distance.is_finite() and distance >= 0.0)
}

test "scans in millimeters are aligned and measured, with the options in millimeters" {
  var rng = random.new(1)
  older = square_scan(edit rng, 1.0, 0.012, wavy_bed)
  newer =
    square_scan(edit rng, 1.0, 0.012, (x, y) => wavy_bed(x, y) - if x > 0.4 { 0.1 } else { 0.0 })
  var job = Job.in_place(older.map(spot => spot * 1000.0), newer.map(spot => spot * 1000.0), 30.0)
  _ = job.align_within(2.0, Options { tolerance: 5.0, reach: 300.0 })

  left = job.distances_where(spot => spot.x < 350.0)
  expect 100 * left.count(distance => distance > 5.0) < left.size
  expect job.distances_where(spot => spot.x > 550.0).all(distance => distance > 50.0)
}

test "five rounds of digging, each aligned to the last, don't drift" {
  var rng = random.new(1)
  var last = square_scan(edit rng, 1.0, 0.012, wavy_bed)
  for round in 1..=5 {
    newer = square_scan(edit rng, 1.0, 0.012, (x, y) => {
      wavy_bed(x, y) - if x.hypot(y) < 0.6 { 0.03 * F64(round) } else { 0.0 }
    })

    var job = Job.in_place(last, newer, 0.03)
    _ = job.align_within(0.002)
    expect 0.025 <= job.median_distance(spot => spot.x.hypot(spot.y) < 0.5) <= 0.031
    last = positions_of(job.newer)
  }
}
