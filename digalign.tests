// What any call promises, and how its arguments are checked. The other rules have a file each in
// tests/.

import random
import vectors { vec3 }

import ./tests/jobs { Job, colored, dug_bed, positions_in, problem_of }

test "a dug bed is aligned, and keeps its order and colors" {
  before = dug_bed(each(1, 2))
  var job = copy before
  alignment = job.align_within(0.003)
  expect job.newer.map(point => point.color) == before.newer.map(point => point.color)
  expect job.newer[7].position == alignment.transform.apply(before.newer[7].position)
  expect alignment.evidence.overlap.is_near(0.6, 0.04)
}

test "a copy of a scan goes back onto it" {
  var rng = random.new(1)
  positions = positions_of(dug_bed(1).older)
  var job = Job(edit rng, positions, positions)
  _ = job.align()

  // It isn't exact, because the two scans' cells group a few close points differently.
  expect job.worst_error() < 1e-5
  expect job.distances.all(distance => 0.0 <= distance < 1e-5)
}

test "there has to be room for exactly one distance a point" {
  job = dug_bed(1)
  distances = List.filled(job.newer.size + each(-1, 1), -1.0)
  expect problem_of(Job { ..job, distances }) == :wrong_distance_count
}

test "a start that's slightly stretched doesn't stretch the scan" {
  var job = dug_bed(1)
  job.start.x_axis *= 1.0005
  _ = job.align()
  for i in 1..job.newer.size {
    span = (job.newer[i].position - job.newer[0].position).length()
    expect span.is_near((job.truth[i] - job.truth[0]).length(), 1e-12)
  }

  expect job.worst_error() < 0.003
}

test "a start that mirrors or scales is refused" {
  var job = dug_bed(1)
  job.start.z_axis *= each(-1.0, 1.02)
  expect problem_of(job) == :bad_start
}

test "an empty scan has no overlap" {
  job = dug_bed(1)
  expect problem_of(Job { ..job, older: [] }) == :too_little_overlap(0.0)
  expect problem_of(Job { ..job, newer: [], distances: [] }) == :too_little_overlap(0.0)
}

test "a start's bad rotation comes after an empty newer scan, and before an empty older one" {
  var job = dug_bed(1)
  job.start.z_axis *= -1.0
  expect problem_of(Job { ..job, newer: [], distances: [] }) == :too_little_overlap(0.0)
  expect problem_of(Job { ..job, older: [] }) == :bad_start
}

test "the caller's own limits are applied" {
  expect problem_of(dug_bed(1), Options { min_overlap: 0.7 }) is :too_little_overlap(_)
  expect problem_of(dug_bed(1), Options { min_firmness: 0.4 }) is :could_slide(_)
}

test "a point that isn't a usable number is named" {
  bad = each(F64.nan(), F64.infinity(), -2e15)
  var job = dug_bed(1)
  job.newer[5].position.z = bad
  expect problem_of(job) == :bad_newer_point(5)
  job.older[9].position.x = bad
  expect problem_of(job) == :bad_older_point(9)
}

test "a start that isn't finite is refused" {
  bad = each(F64.nan(), F64.infinity())
  job = dug_bed(1)
  expect problem_of(Job { ..job, start: Transform { ..job.start, shift: vec3(0.0, bad, 0.0) } })
    == :bad_start
  expect problem_of(Job { ..job, start: Transform { ..job.start, x_axis: vec3(bad, 0.0, 0.0) } })
    == :bad_start
}

test "options that are out of range are refused" {
  bad = each(0.0, -1.0, F64.nan(), F64.infinity())
  job = dug_bed(1)
  expect problem_of(job, Options { tolerance: bad }) == :bad_options
  expect problem_of(job, Options { reach: bad }) == :bad_options
  expect problem_of(job, Options { min_overlap: bad }) == :bad_options
  expect problem_of(job, Options { min_firmness: bad }) == :bad_options
  expect problem_of(job, Options { max_misfit: bad }) == :bad_options
}

test "a problem is described in words" {
  expect describe(:too_little_overlap(0.125)) == "too little overlap: 12.5% agrees"
  expect describe(:could_slide(0.004)) == "the scan could slide: its firmness is 0.004"
  expect describe(:shapes_differ(0.25)) == "the surfaces differ in shape: their misfit is 0.25"
  expect describe(:unsettled) == "the alignment didn't settle"
  expect describe(:bad_start) == "the starting alignment isn't a rotation and a shift"
  expect describe(:wrong_distance_count) == "there has to be one distance for each newer point"
  expect describe(:wrong_mark_count) == "there has to be one mark for each newer point"
  expect describe(:bad_options) == "an option is out of range"
  expect describe(:bad_older_point(9)) == "older point 9 has a coordinate that's NaN or too large"
  expect describe(:bad_newer_point(5)) == "newer point 5 has a coordinate that's NaN or too large"
}

test "any small scans, at any scale, are refused or get finite distances" (
  older: List<(i8, i8, i8)>,
  newer: List<(i8, i8, i8)>,
) {
  unit = each(1e-300, 1e-160, 0.001, 1.0, 7e12)
  place = positions_in(unit, older)
  var points = colored(place + positions_in(unit, newer))
  var distances = List.filled(points.size, -1.0)
  options = Options {
    tolerance: unit,
    reach: max_length,
    min_overlap: 1e-9,
    min_firmness: 1e-9,
    max_misfit: 1.0,
  }

  _ = align(colored(place), edit points, edit distances, identity(), options) catch problem {
    expect problem is :too_little_overlap(_) | :could_slide(_) | :unsettled
    return
  }

  expect distances.all(distance => distance.is_finite() and distance >= 0.0)
}
