import random
import vectors { vec3 }
import extra/space { Quat }

import ./src/dig_site { View }
import ./src/rigid { Pose }

// Two scans, and the places where the newer one's points belong.
data Job {
  older: List<Point>,
  newer: List<Point>,
  distances: List<F64>,
  truth: List<Vector>,
  start: Transform,
}

fn colored(positions: [Vector]) -> List<Point> {
  List.filled_by(positions.size, i => Point {
    position: positions[i],
    color: Color { red: u8.wrap(i), green: u8.wrap(i >> 8), blue: 255, alpha: u8.wrap(i * 7) },
  })
}

// The newer scan is in its scanner's own coordinates, and the start is 3 degrees and 5 cm out.
fn Job.new(edit rng: random.Rng, older: [Vector], take truth: List<Vector>) -> Job {
  scanner = Pose { turn: Quat.from_rotation_vector(vec3(0.1, -0.2, 2.0)), at: vec3(3.0, -1.0, 1.6) }
  Job {
    older: colored(older),
    newer: colored(truth.map(place => scanner.inverse().transform_point(place))),
    distances: List.filled(truth.size, -1.0),
    truth,
    start: Transform.of(dig_site.error(edit rng, 3.0, 0.05).times(scanner)),
  }
}

// How much was dug away: a sloping pit, over 40% of the bed.
fn depth_dug(x: F64, y: F64) -> F64 {
  if x > 0.9 { 0.08 + 0.05 * y } else { 0.0 }
}

fn dug_bed(seed: Int, view: View = View {}) -> Job {
  var rng = random.new(seed)
  bed = dig_site.bed(edit rng)
  older = View {}.scan(edit rng, (x, y) => bed.height(x, y))
  newer = view.scan(edit rng, (x, y) => bed.height(x, y) - depth_dug(x, y))
  Job(edit rng, older, newer)
}

fn Job.run(edit self, options: Options = Options {}) -> Alignment {
  align(@older, edit @newer, edit @distances, @start, options)
}

fn Job.worst_error(self) -> F64 {
  var worst = 0.0
  for i, point in @newer { worst = max(worst, (point.position - @truth[i]).length()) }
  worst
}

// Runs a job that has to be refused, and to change nothing.
fn problem_of(job: Job, options: Options = Options {}) -> Problem {
  var tried = copy job
  _ = tried.run(options) catch problem {
    expect tried == job
    return problem
  }

  panic("it was aligned")
}

test "a dug bed is aligned, and keeps its order and colors" {
  before = dug_bed(each(1, 2))
  var job = copy before
  alignment = job.run()
  expect job.worst_error() < 0.003
  expect job.newer.map(point => point.color) == before.newer.map(point => point.color)
  expect job.newer[7].position == alignment.transform.apply(before.newer[7].position)
  expect alignment.evidence.overlap.is_near(0.6, 0.04)
}

// The distance to the bed itself, by trying a fine grid of places on it.
fn true_distance(bed: dig_site.Ground, point: Vector) -> F64 {
  var nearest = F64.infinity()
  for i in 0..41 * 41 {
    (x, y) = (point.x + 0.005 * F64(i % 41 - 20), point.y + 0.005 * F64(i / 41 - 20))
    nearest = min(nearest, (vec3(x, y, bed.height(x, y)) - point).length())
  }

  nearest
}

test "the distances show the pit's depth, and next to nothing on untouched ground" {
  var job = dug_bed(1), rng = random.new(1)
  bed = dig_site.bed(edit rng)
  _ = job.run()

  var untouched = List<F64>()
  for i, place in job.truth {
    if depth_dug(place.x, place.y) == 0.0 {
      untouched.push(job.distances[i])
    } else if i % 10 == 0 and place.x < 1.4 and 0.1 < place.y < 1.4 {
      expect job.distances[i].is_near(true_distance(bed, place), 0.01)
    }
  }

  expect untouched.all(distance => 0.0 <= distance < 0.015)
  expect untouched.count(distance => distance < 0.003) > untouched.size * 3 / 4
}

test "a copy of a scan goes back onto it" {
  var rng = random.new(1)
  positions = positions_of(dug_bed(1).older)
  var job = Job(edit rng, positions, positions)
  _ = job.run()

  // It isn't exact, because the two scans' cells group a few close points differently.
  expect job.worst_error() < 1e-5
  expect job.distances.all(distance => 0.0 <= distance < 1e-5)
}

test "there has to be room for exactly one distance a point" {
  job = dug_bed(1)
  distances = List.filled(job.newer.size + each(-1, 1), -1.0)
  expect problem_of(Job { ..job, distances }) == :wrong_distance_count
}

test "a start that's slightly stretched doesn't stretch the scan" {
  var job = dug_bed(1)
  job.start.x_axis *= 1.0005
  _ = job.run()
  for i in 1..job.newer.size {
    span = (job.newer[i].position - job.newer[0].position).length()
    expect span.is_near((job.truth[i] - job.truth[0]).length(), 1e-12)
  }

  expect job.worst_error() < 0.003
}

test "a start that mirrors or scales is refused" {
  var job = dug_bed(1)
  job.start.z_axis *= each(-1.0, 1.02)
  expect problem_of(job) == :bad_start
}

test "a sliver of overlap, or none, is too little" {
  expect problem_of(dug_bed(1, View { left: each(-1.3, 5.0) })) is :too_little_overlap(_)
}

test "an empty scan has no overlap" {
  job = dug_bed(1)
  expect problem_of(Job { ..job, older: [] }) == :too_little_overlap(0.0)
  expect problem_of(Job { ..job, newer: [], distances: [] }) == :too_little_overlap(0.0)
}

test "a flat floor could slide, even with a new pit in it" {
  var rng = random.new(1)
  view = View { spacing: 0.05, noise: each(0.0, 0.002) }
  older = view.scan(edit rng, (_, _) => 0.0)
  newer = view.scan(edit rng, (x, y) => -depth_dug(x, y))
  expect problem_of(Job(edit rng, older, newer)) is :could_slide(_)
}

test "scans of different beds aren't aligned" {
  job = Job { ..dug_bed(1), older: dug_bed(2).older }
  expect problem_of(job) is :too_little_overlap(_)
}

test "the caller's own limits are applied" {
  expect problem_of(dug_bed(1), Options { min_overlap: 0.7 }) is :too_little_overlap(_)
  expect problem_of(dug_bed(1), Options { min_firmness: 0.4 }) is :could_slide(_)
}

test "evidence at the limits is enough, and the first cause is the one that's reported" {
  enough = Evidence { overlap: 0.3, firmness: 0.02 }
  loose = Evidence { ..enough, firmness: 0.01 }
  expect refusal(enough, true, Options {}) is none
  expect refusal(enough, false, Options {}) == :unsettled
  expect refusal(loose, false, Options {}) == :could_slide(0.01)
  expect refusal(Evidence { ..loose, overlap: 0.2 }, false, Options {}) == :too_little_overlap(0.2)
}
