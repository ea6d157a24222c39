// A scan is placed by the transform that's given, with no search, and then measured.

import random
import vectors { vec3 }

import ../digalign { Options, Transform, Vector, identity, max_length }
import ../src/dig_site { RoughGround, View, centered_grid, grid, inset, shifted }
import ./jobs { Job, Plot, bits_of, colored, dug_bed, positions_in, problem_of, scanner }

// This takes (x, y, z) to (5 - y, x - 3, z + 1.5).
const quarter_turn = Transform {
  x_axis: vec3(0.0, 1.0, 0.0),
  y_axis: vec3(-1.0, 0.0, 0.0),
  z_axis: vec3(0.0, 0.0, 1.0),
  shift: vec3(5.0, -3.0, 1.5),
}

// A level slab from 0 to 2 m in x and y, with a point every 2 cm.
fn slab() -> List<Vector> { grid(101, 101, 0.02) }

// The slab before and after its middle square meter is dug. Its first corner is at `corner`.
fn dug_slab(depth: F64 = 0.1, corner: Vector = Vector.zero()) -> Job {
  dug = slab()
    .map(spot => if inset(spot, 2.0) >= 0.5 { vec3(spot.x, spot.y, -depth) } else { spot })
  transform = Transform { ..quarter_turn, shift: quarter_turn.shift + corner }
  Job.surveyed(shifted(slab(), corner), shifted(dug, corner), transform)
}

// Whether every distance is within 1 mm of its point's true depth under a slab at `height`.
fn Job.reads_depths_under(self, height: F64) -> Bool {
  every i in 0..@truth.size { @distances[i].is_near(height - @truth[i].z, 0.001) }
}

test "a slab that could slide is placed and measured, and keeps its order and colors" {
  var job = dug_slab()
  expect problem_of(job) is :could_slide(_)
  expect bits_of(job.place()) == bits_of(quarter_turn)
  expect job.worst_error() < 1e-9
  expect job.reads_depths_under(0.0)
  expect job.newer.map(point => point.color) == dug_slab().newer.map(point => point.color)
}

const survey_corner = vec3(512_345.0, 4_187_654.0, 1500.0)

test "a slab at survey coordinates is placed and measured" {
  var job = dug_slab(corner: survey_corner)
  expect bits_of(job.place()) == bits_of(job.start)
  expect job.worst_error() < 1e-6
  expect job.reads_depths_under(1500.0)
}

test "a stray under the older slab doesn't hide a placed pit's depth" {
  var job = dug_slab(0.3)
  job.older += colored([vec3(1.0, 1.0, -0.28)])
  _ = job.place()
  expect job.reads_depths_under(0.0)
}

test "a bed that's placed 3 cm too high stays there, and reads as changed" {
  var job = Plot { side: 2.0 }.dug(each(0..3), :lowered(0.0), _ => true)
  lift = vec3(0.0, 0.0, 0.03)
  job.start = Transform.of(scanner())
  job.start.shift += lift
  job.truth = shifted(job.truth, lift)
  _ = job.place()
  expect job.worst_error() < 1e-9
  expect 0.025 <= job.median_distance(_ => true) <= 0.031
}

test "a slab that hardly overlaps is placed, and measured to the older one's edge" {
  var job = Job.in_place(slab(), shifted(slab(), vec3(1.8, 0.0, 0.0)))
  _ = job.place()
  expect job.worst_error() == 0.0

  // Columns 10 and 60 are at 2 m and 3 m.
  for row in job.distances.chunks(101) {
    expect row[..=10].all(distance => 0.0 <= distance < 0.001)
    expect 0.95 <= row[60] <= 1.0
  }
}

test "a scan of other ground is placed, however unlike or far away it is" {
  var job = Job { ..dug_bed(1), older: dug_bed(2).older }
  gap = each(0.0, 1000.0, 9e14)
  job.start.shift.z += gap
  expect bits_of(job.place()) == bits_of(job.start)
  expect job.distances.all(distance => distance.is_near(gap, 0.5))
}

test "with an empty scan, or an older one of nothing but strays, there's nothing to measure" {
  var rng = random.new(1)
  dust = List.filled_by(each(0, 1, 17, 2000), _ => vec3(rng.float(), rng.float(), rng.float()))
  job = dug_slab()
  expect problem_of(Job { ..job, older: colored(dust) }, call: :place) == :too_little_overlap(0.0)
  empty = Job { ..job, newer: [], distances: [] }
  expect problem_of(empty, call: :place) == :too_little_overlap(0.0)
}

test "placing names a wrong number of distances, a bad option and a bad point" {
  var job = dug_slab()
  short = Job { ..job, distances: copy job.distances[1..] }
  expect problem_of(short, Options { tolerance: 0.0 }, call: :place) == :wrong_distance_count
  expect problem_of(job, Options { tolerance: 0.0 }, call: :place) == :bad_options
  expect problem_of(job, Options { reach: 0.001 }, call: :place) == :bad_options
  expect problem_of(job, Options { min_overlap: 0.0 }, call: :place) == :bad_options
  expect problem_of(job, Options { min_firmness: 0.0 }, call: :place) == :bad_options
  expect problem_of(job, Options { max_misfit: 0.0 }, call: :place) == :bad_options

  last = job.newer.size - 1
  job.newer[last].position.y = F64.nan()
  expect problem_of(job, call: :place) == :bad_newer_point(last)
}

// The older scan is only a stray, so even a call with good arguments is refused.
test "any mix of bad arguments has the same problem in placing as in aligning" {
  var job = Job.surveyed(slab()[..1], slab()[..each(0, 3)], quarter_turn)
  job.distances.grow_by(each(0, 1), -1.0)
  options = Options { reach: each(0.3, 0.0) }
  job.start.shift.x = each(5.0, 2e15, F64.nan())
  job.start.z_axis *= each(1.0, -1.0, 1.02, F64.nan(), F64.infinity())
  job.older[0].position.x = each(0.0, F64.infinity())
  for edit point in job.newer { point.position.z = each(0.0, F64.nan()) }
  expect problem_of(job, options, call: :place) == problem_of(job, options)
}

// Aligns one copy of the job, and places another by the transform that came back.
fn expect_placed_as_aligned(job: Job, options: Options = Options {}) {
  var first = copy job
  transform = first.align(options).transform
  var second = Job { ..job, start: transform }
  expect bits_of(second.place(options)) == bits_of(transform)
  expect second.changeable_bits() == first.changeable_bits()
}

test "placing by an alignment's transform gives its bits, with marks or without" {
  var job = Plot { side: 2.0 }.dug(each(0..2), :reshaped(0.1), spot => spot.x > 0.8)
  job.mark(spot => spot.x > 1.0)
  options = each(Options {}, Options { tolerance: 0.008 })
  expect_placed_as_aligned(job, options)
  expect_placed_as_aligned(Job { ..job, marks: none }, options)
}

test "of the options, only the tolerance affects a placed scan" {
  var usual = dug_bed(1), strict = dug_bed(1), coarse = dug_bed(1)
  _ = usual.place()
  _ = strict.place(Options { reach: 0.005, min_overlap: 1.0, min_firmness: 1.0, max_misfit: 1e-9 })
  _ = coarse.place(Options { tolerance: 0.05 })
  expect strict.changeable_bits() == usual.changeable_bits()
  expect coarse.newer == usual.newer and coarse.distances != usual.distances
}

test "placing by a slightly stretched transform doesn't stretch the scan, and can be repeated" {
  before = dug_slab(corner: each(Vector.zero(), survey_corner))
  var job = copy before
  job.start.x_axis *= 1.0005
  applied = job.place()
  for i, point in job.newer {
    span = (point.position - job.newer[0].position).length()
    expect span.is_near((job.truth[i] - job.truth[0]).length(), 1e-8)
    expect (point.position - job.start.apply(before.newer[i].position)).length() < 0.000501
  }

  var again = Job { ..before, start: applied }
  expect bits_of(again.place()) == bits_of(applied)
  expect again.changeable_bits() == job.changeable_bits()
}

// A slab 20 m square, which is to be placed on itself by an even scale about its middle.
fn wide_slab(scale: F64 = 1.0) -> Job {
  var job = Job.in_place(centered_grid(10.0, 0.2), centered_grid(10.0, 0.2))
  job.start.x_axis *= scale
  job.start.y_axis *= scale
  job.start.z_axis *= scale
  job
}

test "placing takes out an even scale of up to 1.002, and refuses one of 1.003" {
  var job = wide_slab(each(0.9996, 1.002))
  _ = job.place()
  expect job.worst_error() <= 1e-9
  expect problem_of(wide_slab(1.003), call: :place) == :bad_start
}

test "the reach is from the tolerance to 1e15, and the limits are at most 1" {
  var job = wide_slab()
  expect problem_of(job, Options { reach: 0.0049 }, call: :place) == :bad_options
  expect problem_of(job, Options { reach: 2e15 }, call: :place) == :bad_options
  expect problem_of(job, Options { min_overlap: 1.001 }, call: :place) == :bad_options
  expect problem_of(job, Options { min_firmness: 1.001 }, call: :place) == :bad_options
  expect problem_of(job, Options { max_misfit: 1.001 }, call: :place) == :bad_options
  expect job.place(Options { reach: 1e15 }) succeeds
}

test "at any scale, points anywhere are placed and get finite distances" (
  steps: List<(i8, i8, i8)>,
) {
  unit = each(1e-300, 1e-160, 1.0, 7e12)
  ground = grid(10, 10, unit)
  newer = ground + positions_in(each(unit, 7e12), steps)
  var job = Job.surveyed(ground, newer, Transform { ..quarter_turn, shift: Vector.zero() })
  job.start.x_axis *= each(1.0, 1.0005)
  _ = job.place(Options { tolerance: 0.49 * unit, reach: unit })
  expect job.distances.all(distance => distance.is_finite() and distance >= 0.0)
}

// The owner has accepted this limit, as NOTES.md says.
test "an alignment that ends with a shift past the limit can't be placed again" {
  var rng = random.new(1)
  ground = RoughGround(edit rng)
  bed = View { spacing: 0.02 }.scan(edit rng, (x, y) => ground.height(x, y))
  huge = shifted(bed.map(spot => spot * 1e6), vec3(6e14, 0.0, 0.0))
  var job =
    Job.surveyed(huge, huge, Transform { ..identity(), shift: vec3(max_length + 1e4, 0.0, 0.0) })
  job.start.shift.x = max_length
  options = Options { tolerance: 5e3, reach: 3e5 }
  var first = copy job
  job.start = first.align(options).transform
  expect job.start.shift.x > max_length
  expect problem_of(job, options, call: :place) == :bad_start
}
