import random
import vectors { vec3 }
import extra/space { Quat }

import ./src/dig_site { View }
import ./src/rigid { Pose }

// Two scans, and the places where the newer one's points belong.
data Job { older: List<Point>, newer: List<Point>, truth: List<Vector>, start: Transform }

fn colored(positions: [Vector]) -> List<Point> {
  List.filled_by(positions.size, i => Point {
    position: positions[i],
    color: Color { red: u8.wrap(i), green: u8.wrap(i >> 8), blue: 255, alpha: u8.wrap(i * 7) },
  })
}

// The newer scan is in its scanner's own coordinates, and the start is 3 degrees and 5 cm out.
fn Job.new(edit rng: random.Rng, older: [Vector], take truth: List<Vector>) -> Job {
  scanner = Pose { turn: Quat.from_rotation_vector(vec3(0.1, -0.2, 2.0)), at: vec3(3.0, -1.0, 1.6) }
  Job {
    older: colored(older),
    newer: colored(truth.map(place => scanner.inverse().transform_point(place))),
    truth,
    start: Transform.of(dig_site.error(edit rng, 3.0, 0.05).times(scanner)),
  }
}

// How much was dug away: a sloping pit, over 40% of the bed.
fn depth_dug(x: F64, y: F64) -> F64 {
  if x > 0.9 { 0.08 + 0.05 * y } else { 0.0 }
}

fn dug_bed(seed: Int, view: View = View {}) -> Job {
  var rng = random.new(seed)
  bed = dig_site.bed(edit rng)
  older = View {}.scan(edit rng, (x, y) => bed.height(x, y))
  newer = view.scan(edit rng, (x, y) => bed.height(x, y) - depth_dug(x, y))
  Job(edit rng, older, newer)
}

fn Job.run(edit self, options: Options = Options {}) -> Alignment {
  align(@older, edit @newer, @start, options)
}

fn Job.worst_error(self) -> F64 {
  var worst = 0.0
  for i, point in @newer { worst = max(worst, (point.position - @truth[i]).length()) }
  worst
}

// Runs a job that has to be refused, and to change nothing.
fn problem_of(job: Job, options: Options = Options {}) -> Problem {
  var tried = copy job
  _ = tried.run(options) catch problem {
    expect tried == job
    return problem
  }

  panic("it was aligned")
}

test "a dug bed is aligned, and keeps its order and colors" {
  before = dug_bed(each(1, 2))
  var job = copy before
  alignment = job.run()
  expect job.worst_error() < 0.003
  expect job.newer.map(point => point.color) == before.newer.map(point => point.color)
  expect job.newer[7].position == alignment.transform.apply(before.newer[7].position)
  expect alignment.evidence.overlap.is_near(0.6, 0.04)
}

test "a start that's slightly stretched doesn't stretch the scan" {
  var job = dug_bed(1)
  job.start.x_axis *= 1.0005
  _ = job.run()
  for i in 1..job.newer.size {
    span = (job.newer[i].position - job.newer[0].position).length()
    expect span.is_near((job.truth[i] - job.truth[0]).length(), 1e-12)
  }

  expect job.worst_error() < 0.003
}

test "a start that mirrors or scales is refused" {
  var job = dug_bed(1)
  job.start.z_axis *= each(-1.0, 1.02)
  expect problem_of(job) == :bad_start
}

test "a sliver of overlap, or none, is too little" {
  expect problem_of(dug_bed(1, View { left: each(-1.3, 5.0) })) is :too_little_overlap(_)
}

test "an empty scan has no overlap" {
  job = dug_bed(1)
  expect problem_of(Job { ..job, older: [] }) == :too_little_overlap(0.0)
  expect problem_of(Job { ..job, newer: [] }) == :too_little_overlap(0.0)
}

test "a flat floor could slide, even with a new pit in it" {
  var rng = random.new(1)
  view = View { spacing: 0.05, noise: each(0.0, 0.002) }
  older = view.scan(edit rng, (_, _) => 0.0)
  newer = view.scan(edit rng, (x, y) => -depth_dug(x, y))
  expect problem_of(Job(edit rng, older, newer)) is :could_slide(_)
}

test "scans of different beds aren't aligned" {
  job = Job { ..dug_bed(1), older: dug_bed(2).older }
  expect problem_of(job) is :too_little_overlap(_)
}

test "the caller's own limits are applied" {
  expect problem_of(dug_bed(1), Options { min_overlap: 0.7 }) is :too_little_overlap(_)
  expect problem_of(dug_bed(1), Options { min_firmness: 0.4 }) is :could_slide(_)
}

test "evidence at the limits is enough, and the first cause is the one that's reported" {
  enough = Evidence { overlap: 0.3, firmness: 0.02 }
  loose = Evidence { ..enough, firmness: 0.01 }
  expect refusal(enough, true, Options {}) is none
  expect refusal(enough, false, Options {}) == :unsettled
  expect refusal(loose, false, Options {}) == :could_slide(0.01)
  expect refusal(Evidence { ..loose, overlap: 0.2 }, false, Options {}) == :too_little_overlap(0.2)
}
