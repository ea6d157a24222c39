import math { pi, tau }
import random
import vectors { vec3 }
import extra/space { Quat }

import ./src/dig_site {
  Dig, DigShape, Ripples, Trench, Tripod, View, is_in_square, moved_by, square_scan, wavy_bed,
}
import ./tests/jobs {
  Cut, Job, Seed, colored, depth_dug, dug_bed, expect_could_slide, expect_right_or_could_slide,
  positions_in, problem_of, tolerance,
}

test "a dug bed is aligned, and keeps its order and colors" {
  before = dug_bed(each(1, 2))
  var job = copy before
  alignment = job.align_within(0.003)
  expect job.newer.map(point => point.color) == before.newer.map(point => point.color)
  expect job.newer[7].position == alignment.transform.apply(before.newer[7].position)
  expect alignment.evidence.overlap.is_near(0.6, 0.04)
}

// The distance to the bed itself. This tries a grid of places that spans the height over it, and
// then finer grids around the best.
fn true_distance(bed: dig_site.Ground, point: Vector) -> F64 {
  var nearest = vec3(point.x, point.y, bed.height(point.x, point.y))
  var step = (nearest - point).length() / 8.0
  while step > 1e-4 {
    middle = nearest
    for i in 0..17 * 17 {
      (x, y) = (middle.x + step * F64(i % 17 - 8), middle.y + step * F64(i / 17 - 8))
      place = vec3(x, y, bed.height(x, y))
      if (place - point).length() < (nearest - point).length() { nearest = place }
    }

    step /= 8.0
  }

  (nearest - point).length()
}

test "on a bed scanned every centimeter, every distance is true to within the tolerance" {
  set_time_limit(120s)
  seed = each(0..8)
  var rng = random.new(seed)
  (bed, dig) = (dig_site.bed(edit rng), Dig(edit rng, DigShape.all[seed % 4]))
  older = View { spacing: 0.01 }.scan(edit rng, (x, y) => bed.height(x, y))
  var newer = View {}.scan(edit rng, (x, y) => bed.height(x, y) - dig.depth(x, y))

  // Neighbors have much the same distance, which would hide one that went to the wrong index.
  rng.shuffle(edit newer)
  var job = Job(edit rng, older, newer)
  _ = job.align()

  var errors = List<F64>()
  for i, place in positions_of(job.newer) {
    // Near the edge, the nearest part of the bed may be one that wasn't scanned.
    if 0.15 < place.x < 1.35 and 0.15 < place.y < 1.35 {
      errors.push((job.distances[i] - true_distance(bed, place)).abs())
    }
  }

  expect errors.size > 1000 and errors.all(error => error < tolerance)
  expect errors.sum() / F64(errors.size) < 0.001
}

// This scan has a point every 3.5 cm, and the bed curves by more than the tolerance between them.
test "the distances show the pit's depth, and next to nothing on untouched ground" {
  var job = dug_bed(1), rng = random.new(1)
  bed = dig_site.bed(edit rng)
  _ = job.align()

  var untouched = List<F64>()
  for i, place in job.truth {
    if depth_dug(place.x, place.y) == 0.0 {
      untouched.push(job.distances[i])
    } else if i % 10 == 0 and place.x < 1.4 and 0.1 < place.y < 1.4 {
      expect job.distances[i].is_near(true_distance(bed, place), 0.01)
    }
  }

  expect untouched.all(distance => 0.0 <= distance < 0.015)
  expect untouched.count(distance => distance < 0.003) > untouched.size * 3 / 4
}

test "a copy of a scan goes back onto it" {
  var rng = random.new(1)
  positions = positions_of(dug_bed(1).older)
  var job = Job(edit rng, positions, positions)
  _ = job.align()

  // It isn't exact, because the two scans' cells group a few close points differently.
  expect job.worst_error() < 1e-5
  expect job.distances.all(distance => 0.0 <= distance < 1e-5)
}

test "there has to be room for exactly one distance a point" {
  job = dug_bed(1)
  distances = List.filled(job.newer.size + each(-1, 1), -1.0)
  expect problem_of(Job { ..job, distances }) == :wrong_distance_count
}

test "a start that's slightly stretched doesn't stretch the scan" {
  var job = dug_bed(1)
  job.start.x_axis *= 1.0005
  _ = job.align()
  for i in 1..job.newer.size {
    span = (job.newer[i].position - job.newer[0].position).length()
    expect span.is_near((job.truth[i] - job.truth[0]).length(), 1e-12)
  }

  expect job.worst_error() < 0.003
}

test "a start that mirrors or scales is refused" {
  var job = dug_bed(1)
  job.start.z_axis *= each(-1.0, 1.02)
  expect problem_of(job) == :bad_start
}

test "a sliver of overlap, or none, is too little" {
  expect problem_of(dug_bed(1, View { left: each(-1.3, 5.0) })) is :too_little_overlap(_)
}

test "an empty scan has no overlap" {
  job = dug_bed(1)
  expect problem_of(Job { ..job, older: [] }) == :too_little_overlap(0.0)
  expect problem_of(Job { ..job, newer: [], distances: [] }) == :too_little_overlap(0.0)
}

test "a start's bad rotation comes after an empty newer scan, and before an empty older one" {
  var job = dug_bed(1)
  job.start.z_axis *= -1.0
  expect problem_of(Job { ..job, newer: [], distances: [] }) == :too_little_overlap(0.0)
  expect problem_of(Job { ..job, older: [] }) == :bad_start
}

test "a flat floor could slide, even with a new pit in it" {
  var rng = random.new(1)
  view = View { spacing: 0.05, noise: each(0.0, 0.002) }
  older = view.scan(edit rng, (_, _) => 0.0)
  newer = view.scan(edit rng, (x, y) => -depth_dug(x, y))
  expect problem_of(Job(edit rng, older, newer)) is :could_slide(_)
}

test "scans of different beds aren't aligned" {
  job = Job { ..dug_bed(1), older: dug_bed(2).older }
  expect problem_of(job) is :too_little_overlap(_)
}

// Two such small, smooth scans can often be laid over each other to within the tolerance.
fn unrelated_mounds(seed: Int) -> Job {
  var rng = random.new(seed)
  view = View { width: 0.4, depth: 0.4, spacing: 0.015 }
  first = dig_site.Ground.new(edit rng, 6, 0.4, 0.2, 0.04)
  second = dig_site.Ground.new(edit rng, 6, 0.4, 0.2, 0.04)
  older = view.scan(edit rng, (x, y) => first.height(x, y))
  newer = view.scan(edit rng, (x, y) => second.height(x, y))
  Job(edit rng, older, newer)
}

test "mounds that are alike by chance aren't aligned" {
  set_time_limit(120s)
  problems = List.filled_by(20, seed => problem_of(unrelated_mounds(seed)))
  expect problems.any(problem => problem is :shapes_differ(_))
}

test "a thin layer that was brushed away doesn't tilt the scan unnoticed" {
  var rng = random.new(1)
  bed = dig_site.bed(edit rng)
  view = View { spacing: 0.02, noise: 0.0005 }
  older = view.scan(edit rng, (x, y) => bed.height(x, y))
  newer = view.scan(edit rng, (x, y) => bed.height(x, y) - if x > 0.9 { 0.007 } else { 0.0 })
  var job = Job(edit rng, older, newer)
  expect problem_of(job) is :shapes_differ(_)

  // A tolerance that suits this scanner tells the layer from the untouched ground.
  _ = job.align_within(0.003, Options { tolerance: 0.002 })
}

// Scans a trench, and again once it's been cut back and made 10 cm deeper. The older scan's axes
// are turned by `turn`, since no direction is up.
fn dug_trench(seed: Int, roughness: F64, cuts: [F64; 4], turn: Vector = Vector.zero()) -> Job {
  var rng = random.new(seed)
  before = Trench(edit rng, roughness)
  var after = before.widened(edit rng, cuts)
  after.depth += 0.1
  axes = Quat.from_rotation_vector(turn)
  older = before.scan(edit rng).map(point => axes.rotate(point))
  Job(edit rng, older, after.scan(edit rng).map(point => axes.rotate(point)))
}

test "a trench in a level slab that was widened by 5 cm all round could slide" {
  var rng = random.new(each(0..6))
  trench = Trench(edit rng, 0.001)
  older = trench.scan(edit rng)
  newer = trench.widened(edit rng, [0.05; 4]).scan(edit rng)
  expect problem_of(Job.in_place(older, newer)) is :could_slide(_)
}

test "a trench that was cut back on opposite sides could slide, however rough or turned" {
  set_time_limit(120s)
  cuts = each([0.01; 4], [0.03, 0.05, 0.08, 0.02], [0.04, 0.0, 0.04, 0.0])
  job = dug_trench(1, each(0.0, 0.002), cuts, each(Vector.zero(), vec3(0.9, -0.4, 0.3)))
  expect problem_of(job) is :could_slide(_)
}

// Scans a trench, and again once it's been cut back by 5 cm all round.
fn widened_by_5_cm(edit rng: random.Rng, trench: Trench, furrow_height: F64 = 0.0) -> Job {
  older = furrowed(trench.scan(edit rng), furrow_height)
  newer = furrowed(trench.widened(edit rng, [0.05; 4]).scan(edit rng), furrow_height)
  Job(edit rng, older, newer)
}

fn furrowed(points: [Vector], height: F64) -> List<Vector> {
  points.map(point => point + vec3(0.0, 0.0, height * (12.0 * point.x).sin()))
}

test "a widened shaft, with more wall than ground, could slide" {
  var rng = random.new(1)
  var shaft = Trench(edit rng, 0.0005)
  shaft.depth = 2.5
  expect problem_of(widened_by_5_cm(edit rng, shaft)) is :could_slide(_)
}

test "a widened trench in furrowed ground could slide" {
  var rng = random.new(1)
  trench = Trench(edit rng, 0.0005)
  expect problem_of(widened_by_5_cm(edit rng, trench, furrow_height: 0.04)) is :could_slide(_)
}

test "a widened pit whose sides slope at 1 in 2 could slide" {
  var rng = random.new(1)
  var pit = Trench(edit rng, 0.002)
  (pit.depth, pit.batter) = (0.25, 2.0)
  expect problem_of(widened_by_5_cm(edit rng, pit)) is :could_slide(_)
}

test "a widened scrape, with sides of under 10 degrees, could slide" {
  var rng = random.new(1)
  var scrape = Trench(edit rng, 0.0).widened(edit rng, [0.18; 4])
  scrape.batter = each(6.0, 7.0, 9.0)
  scrape.depth = 0.78 / scrape.batter
  older = scrape.scan(edit rng, 0.02)
  newer = scrape.widened(edit rng, [each(0.07, 0.12); 4]).scan(edit rng, 0.02)
  expect problem_of(Job(edit rng, older, newer)) is :could_slide(_)
}

test "a widened trench is aligned if the ground around it is rough" {
  var rng = random.new(each(0..2))
  (trench, ground) = (Trench(edit rng, 0.001), Ripples(edit rng, 0.4, 0.01))
  older = trench.scan(edit rng).map(point => roughened(point, ground))
  newer = trench.widened(edit rng, [0.05; 4]).scan(edit rng).map(point => roughened(point, ground))
  var job = Job(edit rng, older, newer)
  _ = job.align_within(0.003)
}

test "walls that were only scraped don't count against rough ground that holds the scan" {
  var rng = random.new(each(0..2))
  ground = Ripples(edit rng, 0.4, 0.01)
  (before, after) = (Trench(edit rng, 0.0), Trench(edit rng, 0.002))
  older = before.scan(edit rng, 0.02).map(point => roughened(point, ground))
  newer = after.scan(edit rng, 0.02).map(point => roughened(point, ground))
  var job = Job(edit rng, older, newer)
  _ = job.align_within(0.003)
}

fn roughened(point: Vector, ground: Ripples) -> Vector {
  point + vec3(0.0, 0.0, ground.height(point.x, point.y))
}

test "a trench that was only deepened is held by its walls" {
  var job = dug_trench(1, each(0.0, 0.002), [0.0; 4], each(Vector.zero(), vec3(0.9, -0.4, 0.3)))
  _ = job.align_within(0.003)
}

test "a rough wall that was left is told from the opposite one, which was cut back" {
  var job = dug_trench(each(0..3), 0.003, [0.2, 0.0, 0.0, 0.0])
  _ = job.align_within(0.003)
}

test "a smooth wall that was left only holds the scan if the cut opposite is out of reach" {
  var job = dug_trench(1, 0.0, [0.2, 0.0, 0.0, 0.0])
  expect problem_of(job) == :could_slide(0.0)
  _ = job.align_within(0.003, Options { reach: 0.15 })
}

test "any trench in a level slab that was widened all round could slide" (seed: Seed) {
  var rng = random.new(seed)
  before = Trench(edit rng, 0.003 * rng.float())
  var cuts = [0.01; 4]
  for edit cut in cuts { cut += 0.09 * rng.float() }
  var after = before.widened(edit rng, cuts)
  after.depth += 0.1 * rng.float()
  job = Job.turned(edit rng, before.scan(edit rng), after.scan(edit rng))
  expect problem_of(job) is :could_slide(_)
}

type PitShape = trench | shaft | battered | shallow_sided

// The walls are left to hold the scan, since the ground around them is level or furrowed.
data Site { pit: Trench, furrow_height: F64 }

// Each eight seeds have every shape of pit in both kinds of ground. The gentlest sides are 1 in 4.
fn Site.new(edit rng: random.Rng, seed: Seed, roughness: F64) -> Site {
  var pit = Trench(edit rng, roughness)
  size = rng.float()
  (pit.depth, pit.batter) = match PitShape.all[seed % 4] {
    :trench => (0.2 + 0.6 * size, 0.0)
    :shaft => (0.8 + 1.7 * size, 0.0)
    :battered => (0.3, 0.2 + 1.3 * size)
    :shallow_sided => (0.5 / (1.5 + 2.5 * size), 1.5 + 2.5 * size)
  }

  Site { pit, furrow_height: if seed / 4 % 2 == 0 { 0.0 } else { 0.01 + 0.03 * rng.float() } }
}

fn Site.dug_to(self, edit rng: random.Rng, after: Trench) -> Job {
  older = furrowed(@pit.scan(edit rng), @furrow_height)
  Job.turned(edit rng, older, furrowed(after.scan(edit rng), @furrow_height))
}

test "no shape of pit pulls the scan to walls that were cut back" (seed: Seed) {
  set_time_limit(120s)
  var rng = random.new(seed)
  site = Site(edit rng, seed, 0.002 * rng.float().powi(2))
  var cuts = [0.04; 4]
  for edit cut in cuts { cut += 0.06 * rng.float() }
  var after = site.pit.widened(edit rng, cuts)
  after.depth += 0.04 * rng.float()
  expect problem_of(site.dug_to(edit rng, after)) is :could_slide(_) | :shapes_differ(_)
}

test "any shape of pit that was only deepened is held by its walls" (seed: Seed) {
  set_time_limit(120s)
  var rng = random.new(seed)
  site = Site(edit rng, seed, 0.002 * rng.float().powi(2))
  var after = copy site.pit
  after.depth += 0.02 + 0.02 * rng.float()
  var job = site.dug_to(edit rng, after)
  _ = job.align_within(tolerance)
}

test "no shape of dig pulls a rough bed out of place" (seed: Seed) {
  var rng = random.new(seed)
  (bed, dig) = (dig_site.bed(edit rng), Dig(edit rng, DigShape.all[seed % 4]))
  view = View { spacing: 0.025 }
  older = view.scan(edit rng, (x, y) => bed.height(x, y))
  newer = view.scan(edit rng, (x, y) => bed.height(x, y) - dig.depth(x, y))
  var job = Job.turned(edit rng, older, newer)
  _ = job.align_within(0.003)
}

type SlidingShape = plane | furrows | bowl | rings

// `size` is from 1 to 2.
fn SlidingShape.height(self, size: F64, x: F64, y: F64) -> F64 {
  square = (x - 0.7).powi(2) + (y - 0.8).powi(2)
  match self {
    :plane => 0.0
    :furrows => 0.03 * (size * (5.0 * x + 3.0 * y)).sin()
    :bowl => (3.0 * size).sqrt() - (3.0 * size - square).sqrt()
    :rings => 0.03 * (8.0 * size * square.sqrt()).cos()
  }
}

test "no shape of dig holds ground that could slide or spin" (seed: Seed) {
  var rng = random.new(seed)
  ground = SlidingShape.all[seed / 4 % 4]
  (size, dig) = (1.0 + rng.float(), Dig(edit rng, DigShape.all[seed % 4]))
  view = View { noise: 0.002 * rng.float() }
  older = view.scan(edit rng, (x, y) => ground.height(size, x, y))
  newer = view.scan(edit rng, (x, y) => ground.height(size, x, y) - dig.depth(x, y))
  expect problem_of(Job.turned(edit rng, older, newer)) is :could_slide(_)
}

// Two scans of a bed, which have `share` of their ground in common.
fn overlapping(edit rng: random.Rng, share: F64) -> Job {
  bed = Ripples(edit rng, 0.6, 0.025)
  older = View {}.scan(edit rng, (x, y) => bed.height(x, y))
  newer = View { left: 1.5 * (1.0 - share) }.scan(edit rng, (x, y) => bed.height(x, y))
  Job.turned(edit rng, older, newer)
}

test "scans that share under a quarter are refused, and over a half are aligned" (seed: Seed) {
  var rng = random.new(seed)
  expect problem_of(overlapping(edit rng, 0.25 * rng.float())) is :too_little_overlap(_)

  share = 0.5 + 0.5 * rng.float()
  var job = overlapping(edit rng, share)
  expect job.align_within(tolerance).evidence.overlap.is_near(share, 0.04)
}

test "a corner whose rough walls were both cut back isn't aligned to them" {
  var rng = random.new(each(0..3))
  trench = Trench(edit rng, 0.002)
  older = trench.scan(edit rng, 0.02).filter(point => point.x > 0.0 and point.y > 0.0)
  newer = trench.widened(edit rng, [0.03; 4])
    .scan(edit rng, 0.02)
    .filter(point => point.x > 0.0 and point.y > 0.0)
  expect problem_of(Job(edit rng, older, newer)) is :shapes_differ(_)
}

test "a corner whose rough, gentle sides were both cut back isn't aligned to them" {
  var rng = random.new(1)
  var pit = Trench(edit rng, 0.002)
  (pit.depth, pit.batter) = (0.2, 2.5)
  older = pit.scan(edit rng, 0.02).filter(point => point.x > 0.0 and point.y > 0.0)
  newer = pit.widened(edit rng, [0.05; 4])
    .scan(edit rng, 0.02)
    .filter(point => point.x > 0.0 and point.y > 0.0)
  expect problem_of(Job(edit rng, older, newer)) is :shapes_differ(_)
}

test "the caller's own limits are applied" {
  expect problem_of(dug_bed(1), Options { min_overlap: 0.7 }) is :too_little_overlap(_)
  expect problem_of(dug_bed(1), Options { min_firmness: 0.4 }) is :could_slide(_)
}

test "evidence at the limits is enough, and the first cause is the one that's reported" {
  enough = Evidence { overlap: 0.3, firmness: 0.02, misfit: 0.2 }
  loose = Evidence { ..enough, firmness: 0.01 }
  expect refusal(enough, true, Options {}) is none
  expect refusal(enough, false, Options {}) == :unsettled
  expect refusal(Evidence { ..enough, misfit: 0.3 }, false, Options {}) == :shapes_differ(0.3)
  expect refusal(loose, false, Options {}) == :could_slide(0.01)
  expect refusal(Evidence { ..loose, overlap: 0.2 }, false, Options {}) == :too_little_overlap(0.2)
}

test "a point that isn't a usable number is named" {
  bad = each(F64.nan(), F64.infinity(), -2e15)
  var job = dug_bed(1)
  job.newer[5].position.z = bad
  expect problem_of(job) == :bad_newer_point(5)
  job.older[9].position.x = bad
  expect problem_of(job) == :bad_older_point(9)
}

test "a start that isn't finite is refused" {
  bad = each(F64.nan(), F64.infinity())
  job = dug_bed(1)
  expect problem_of(Job { ..job, start: Transform { ..job.start, shift: vec3(0.0, bad, 0.0) } })
    == :bad_start
  expect problem_of(Job { ..job, start: Transform { ..job.start, x_axis: vec3(bad, 0.0, 0.0) } })
    == :bad_start
}

test "options that are out of range are refused" {
  bad = each(0.0, -1.0, F64.nan(), F64.infinity())
  job = dug_bed(1)
  expect problem_of(job, Options { tolerance: bad }) == :bad_options
  expect problem_of(job, Options { reach: bad }) == :bad_options
  expect problem_of(job, Options { min_overlap: bad }) == :bad_options
  expect problem_of(job, Options { min_firmness: bad }) == :bad_options
  expect problem_of(job, Options { max_misfit: bad }) == :bad_options
}

test "a problem is described in words" {
  expect describe(:too_little_overlap(0.125)) == "too little overlap: 12.5% agrees"
  expect describe(:could_slide(0.004)) == "the scan could slide: its firmness is 0.004"
  expect describe(:shapes_differ(0.25)) == "the surfaces differ in shape: their misfit is 0.25"
  expect describe(:unsettled) == "the alignment didn't settle"
  expect describe(:bad_start) == "the starting alignment isn't a rotation and a shift"
  expect describe(:wrong_distance_count) == "there has to be one distance for each newer point"
  expect describe(:wrong_mark_count) == "there has to be one mark for each newer point"
  expect describe(:bad_options) == "an option is out of range"
  expect describe(:bad_older_point(9)) == "older point 9 has a coordinate that's NaN or too large"
  expect describe(:bad_newer_point(5)) == "newer point 5 has a coordinate that's NaN or too large"
}

test "any small scans, at any scale, are refused or get finite distances" (
  older: List<(i8, i8, i8)>,
  newer: List<(i8, i8, i8)>,
) {
  unit = each(1e-300, 1e-160, 0.001, 1.0, 7e12)
  place = positions_in(unit, older)
  var points = colored(place + positions_in(unit, newer))
  var distances = List.filled(points.size, -1.0)
  options = Options {
    tolerance: unit,
    reach: max_length,
    min_overlap: 1e-9,
    min_firmness: 1e-9,
    max_misfit: 1.0,
  }

  _ = align(colored(place), edit points, edit distances, identity(), options) catch problem {
    expect problem is :too_little_overlap(_) | :could_slide(_) | :unsettled
    return
  }

  expect distances.all(distance => distance.is_finite() and distance >= 0.0)
}

// A square site, with a square in its middle that's scanned more densely.
data DenseMiddle { half_side: F64, spacing: F64, dense_half_side: F64, dense_spacing: F64 }

// `middle` gives the height of the middle, and the rest is the wavy bed.
fn DenseMiddle.scan(self, edit rng: random.Rng, middle: fn(F64, F64) -> F64) -> List<Vector> {
  around = square_scan(edit rng, @half_side, @spacing, wavy_bed)
  square_scan(edit rng, @dense_half_side, @dense_spacing, middle)
    + around.filter(spot => not is_in_square(spot.x, spot.y, @dense_half_side))
}

test "a ninth of the site that's lowered and densely scanned doesn't pull the scan" {
  var rng = random.new(1)
  site = DenseMiddle { half_side: 3.0, spacing: 0.04, dense_half_side: 1.0, dense_spacing: 0.01 }
  older = site.scan(edit rng, wavy_bed)
  var job = Job.in_place(older, site.scan(edit rng, (x, y) => wavy_bed(x, y) - 0.05))
  if each(false, true) { job.mark(spot => spot.x < 2.5) }
  _ = job.align_within(tolerance)
  expect 0.043 <= job.median_distance(spot => is_in_square(spot.x, spot.y, 1.0)) <= 0.053
  expect job.median_distance(spot => not is_in_square(spot.x, spot.y, 1.0)) < 0.005
}

fn wide_scan_from(edit rng: random.Rng, x: F64, height: fn(F64, F64) -> F64) -> List<Vector> {
  tripod = Tripod { x, y: 0.0, step: 0.005, half_side: 8.0 }
  tripod.scan(edit rng, 0.05, 0.04, spot => spot.z < height(spot.x, spot.y))
}

test "a dig around the tripod neither pulls the scan nor leaves too little overlap" {
  set_time_limit(120s)
  var rng = random.new(1)
  cut = each(Cut.lowered(0.05), Cut.reshaped(0.2))
  older = wide_scan_from(edit rng, -0.5, wavy_bed)
  newer = wide_scan_from(edit rng, 0.5, (x, y) => match cut {
    :lowered(depth) if x.hypot(y) < 3.0 => wavy_bed(x, y) - depth
    :reshaped(depth) if x.hypot(y) < 3.5 => wavy_bed(y + 3.0, x) - depth
    else => wavy_bed(x, y)
  })

  var job = Job.in_place(older, newer)
  _ = job.align_within(tolerance)
}

test "ground counts by its area, however densely the dug part was scanned" (seed: Seed) {
  set_time_limit(120s)
  var rng = random.new(seed)
  dug_share = 0.1 + 0.3 * rng.float()
  site = DenseMiddle {
    half_side: 1.5,
    spacing: 0.025 + 0.035 * rng.float(),
    dense_half_side: 1.5 * dug_share.sqrt(),
    dense_spacing: 0.008 + 0.012 * rng.float(),
  }

  depth = 0.02 + 0.15 * rng.float()
  older = site.scan(edit rng, wavy_bed)
  newer = site.scan(edit rng, (x, y) => {
    if seed % 2 == 0 { wavy_bed(x, y) - depth } else { wavy_bed(y + 3.0, x) - 0.1 - depth }
  })

  var job = Job.turned(edit rng, older, newer)
  expect job.align_within(tolerance).evidence.overlap.is_near(1.0 - dug_share, 0.05)
}

fn mound(x: F64, y: F64) -> F64 { 0.08 * (-(x * x + y * y) / 0.02).exp() }

// Ripples that repeat every 10 cm in x, and every 13 cm in y.
fn rippled(has_mound: Bool, shift: F64, is_marked: Bool) -> Job {
  var rng = random.new(1)
  scans = List.filled_by(2, _ => square_scan(edit rng, 1.0, 0.008, (x, y) => {
    ripples = 0.006 * (tau * x / 0.1).sin() + 0.006 * (tau * y / 0.13).sin()
    if has_mound { ripples + mound(x, y) } else { ripples }
  }))

  var job = Job.in_place(scans[0], scans[1], shift)
  if is_marked { job.mark(spot => spot.y < 0.5) }
  job
}

test "ripples with a mound aren't aligned a ripple out" {
  expect_right_or_could_slide(
    rippled(has_mound: true, shift: each(0.06, 0.12), is_marked: each(false, true))
  )
}

test "ripples with a mound are aligned from a start in the right ripple" {
  set_time_limit(120s)
  var job = rippled(has_mound: true, shift: each(0.0, 0.03), is_marked: each(false, true))
  _ = job.align_within(tolerance)
}

test "bare ripples could slide, whatever the start" {
  expect_could_slide(
    rippled(has_mound: false, shift: each(0.0, 0.06), is_marked: each(false, true))
  )
}

test "bare ripples are aligned if the reach is under half the repeat" {
  var job = rippled(has_mound: false, shift: 0.01, is_marked: false)
  _ = job.align_within(tolerance, Options { reach: 0.04 })
}

type Pattern = ripples | paving | studs | rippled_trough

// `u` and `v` count repeats, and the height is a share of a repeat's length.
fn Pattern.height(self, u: F64, v: F64) -> F64 {
  (ridge_u, ridge_v) = ((pi * u).cos().powi(8), (pi * v).cos().powi(8))
  match self {
    :ripples => 0.06 * ((tau * u).sin() + (tau * v).sin())
    :paving => -0.08 * max(ridge_u, ridge_v)
    :studs => 0.15 * ridge_u * ridge_v
    :rippled_trough => 0.06 * (tau * u).sin() + 0.3 * v.abs()
  }
}

// Each 16 seeds have every pattern, with a mound and without, and with one side dug and not.
test "a pattern is aligned only where a mound tells its repeats apart, and then rightly" (
  seed: Seed,
) {
  set_time_limit(120s)
  var rng = random.new(seed)
  (pattern, has_mound, is_dug) = (Pattern.all[seed % 4], seed / 4 % 2 == 0, seed / 8 % 2 == 0)
  (length, other_length) = (0.12 + 0.15 * rng.float(), 0.12 + 0.15 * rng.float())
  width = if seed < 16 { length } else { other_length }
  axes = dig_site.error(edit rng, 180.0 * rng.float(), 0.0)
  scans = [false, is_dug].map(has_pit => {
    scan = square_scan(edit rng, 0.8, 0.013, (x, y) => {
      if has_pit and x > 0.5 { return wavy_bed(x, y) - 0.15 }
      length * pattern.height(x / length, y / width) + if has_mound { mound(x, y) } else { 0.0 }
    })

    moved_by(axes, scan)
  })

  var job = Job.in_place(scans[0], scans[1])
  slide = axes.turn.rotate(vec3(length * if rng.chance(0.5) { 0.9 } else { -0.9 }, 0.0, 0.0))
  var slid = Job { ..job, start: Transform { ..identity(), shift: slide } }

  // From there the search may end at no repeat, such as a quarter turn round, where shapes differ.
  _ = slid.align_within(tolerance) catch :could_slide(_) | :shapes_differ(_) {}
  if has_mound { _ = job.align_within(tolerance) } else { expect_could_slide(job) }
}

// A level slab with a hollow, and two upright walls 1.5 m long, along x = -0.6 and y = -0.6.
data Formwork { thickness: F64 = 0.1, height: F64 = 0.6, hollow_depth: F64 = 0.1 }

fn Formwork.is_solid(self, spot: Vector) -> Bool {
  square = (spot.x - 1.0).powi(2) + (spot.y - 1.0).powi(2)
  spot.z < -@hollow_depth * max(1.0 - square / 0.09, 0.0)
    or (spot.z < @height and (@is_in_wall(spot.x, spot.y) or @is_in_wall(spot.y, spot.x)))
}

fn Formwork.is_in_wall(self, across: F64, along: F64) -> Bool {
  (across + 0.6).abs() < @thickness / 2.0 and 0.0 < along < 1.5
}

fn Formwork.scan_from(self, edit rng: random.Rng, x: F64, y: F64, step: F64) -> List<Vector> {
  tripod = Tripod { x, y, step, half_side: 2.0 }
  tripod.scan(edit rng, @height, @thickness / 2.0, spot => @is_solid(spot))
}

// The older scan is from (-2, -2).
fn formwork_from(x: F64, y: F64) -> Job {
  var rng = random.new(1)
  older = Formwork {}.scan_from(edit rng, -2.0, -2.0, 0.003)
  Job.in_place(older, Formwork {}.scan_from(edit rng, x, y, 0.003))
}

test "the back of a thin wall isn't aligned to its front" {
  set_time_limit(120s)
  var job = formwork_from(2.0, 2.0)
  if each(false, true) { job.mark(spot => spot.x < 1.7) }
  expect_right_or_could_slide(job)
}

test "thin walls that were scanned from the same side hold the scan" {
  set_time_limit(120s)
  var job = formwork_from(-2.0, -1.2)
  _ = job.align_within(tolerance)
}

test "no thin wall misplaces a scan, whichever sides it was seen from" (seed: Seed) {
  set_time_limit(120s)
  var rng = random.new(seed)
  site = Formwork {
    thickness: 0.02 * 9.0.pow(rng.float()),
    height: 0.3 + 0.7 * rng.float(),
    hollow_depth: if rng.chance(0.5) { 0.1 } else { 0.0 },
  }

  // The second tripod is behind both walls, or just one.
  (x, y) = [(2.0, 2.0), (2.0, -1.5), (-1.5, 2.0)][seed % 3]
  older = site.scan_from(edit rng, -2.0, -2.0 + 0.5 * rng.float(), 0.008)
  var job = Job.turned(edit rng, older, site.scan_from(edit rng, x, y, 0.008))
  job.start_off(edit rng, 0.5, Vector.zero())
  expect_right_or_could_slide(job)
}

test "scans in millimeters are aligned and measured, with the options in millimeters" {
  var rng = random.new(1)
  older = square_scan(edit rng, 1.0, 0.012, wavy_bed)
  newer =
    square_scan(edit rng, 1.0, 0.012, (x, y) => wavy_bed(x, y) - if x > 0.4 { 0.1 } else { 0.0 })
  var job = Job.in_place(older.map(spot => spot * 1000.0), newer.map(spot => spot * 1000.0), 30.0)
  _ = job.align_within(2.0, Options { tolerance: 5.0, reach: 300.0 })

  left = job.distances_where(spot => spot.x < 350.0)
  expect 100 * left.count(distance => distance > 5.0) < left.size
  expect job.distances_where(spot => spot.x > 550.0).all(distance => distance > 50.0)
}

test "five rounds of digging, each aligned to the last, don't drift" {
  var rng = random.new(1)
  var last = square_scan(edit rng, 1.0, 0.012, wavy_bed)
  for round in 1..=5 {
    newer = square_scan(edit rng, 1.0, 0.012, (x, y) => {
      wavy_bed(x, y) - if x.hypot(y) < 0.6 { 0.03 * F64(round) } else { 0.0 }
    })

    var job = Job.in_place(last, newer, 0.03)
    _ = job.align_within(0.002)
    expect 0.025 <= job.median_distance(spot => spot.x.hypot(spot.y) < 0.5) <= 0.031
    last = positions_of(job.newer)
  }
}
