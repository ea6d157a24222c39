// Too little overlap, ground that could slide and a match by chance aren't passed off as
// alignments.

import random

import ../src/dig_site { Dig, DigShape, Roughness, View }
import ./jobs { Job, Seed, depth_dug, dug_bed, problem_of, tolerance }

test "a sliver of overlap, or none, is too little" {
  expect problem_of(dug_bed(1, View { left: each(-1.3, 5.0) })) is :too_little_overlap(_)
}

// Two scans of a bed, which have `share` of their ground in common.
fn overlapping(edit rng: random.Rng, share: F64) -> Job {
  bed = Roughness(edit rng, 0.6, 0.025)
  older = View {}.scan(edit rng, (x, y) => bed.height(x, y))
  newer = View { left: 1.5 * (1.0 - share) }.scan(edit rng, (x, y) => bed.height(x, y))
  Job.turned(edit rng, older, newer)
}

test "scans that share under a quarter are refused, and over a half are aligned" (seed: Seed) {
  var rng = random.new(seed)
  expect problem_of(overlapping(edit rng, 0.25 * rng.float())) is :too_little_overlap(_)

  share = 0.5 + 0.5 * rng.float()
  var job = overlapping(edit rng, share)
  expect job.align_within(tolerance).evidence.overlap.is_near(share, 0.04)
}

test "a flat floor could slide, even with a new pit in it" {
  var rng = random.new(1)
  view = View { spacing: 0.05, noise: each(0.0, 0.002) }
  older = view.scan(edit rng, (_, _) => 0.0)
  newer = view.scan(edit rng, (x, y) => -depth_dug(x, y))
  expect problem_of(Job(edit rng, older, newer)) is :could_slide(_)
}

type SlidingShape = plane | furrows | bowl | rings

// `size` is from 1 to 2.
fn SlidingShape.height(self, size: F64, x: F64, y: F64) -> F64 {
  square = (x - 0.7).powi(2) + (y - 0.8).powi(2)
  match self {
    :plane => 0.0
    :furrows => 0.03 * (size * (5.0 * x + 3.0 * y)).sin()
    :bowl => (3.0 * size).sqrt() - (3.0 * size - square).sqrt()
    :rings => 0.03 * (8.0 * size * square.sqrt()).cos()
  }
}

test "no shape of dig holds ground that could slide or spin" (seed: Seed) {
  var rng = random.new(seed)
  ground = SlidingShape.all[seed / 4 % 4]
  (size, dig) = (1.0 + rng.float(), Dig(edit rng, DigShape.all[seed % 4]))
  view = View { noise: 0.002 * rng.float() }
  older = view.scan(edit rng, (x, y) => ground.height(size, x, y))
  newer = view.scan(edit rng, (x, y) => ground.height(size, x, y) - dig.depth(x, y))
  expect problem_of(Job.turned(edit rng, older, newer)) is :could_slide(_)
}

test "scans of different beds aren't aligned" {
  job = Job { ..dug_bed(1), older: dug_bed(2).older }
  expect problem_of(job) is :too_little_overlap(_)
}

// Two such small, smooth scans can often be laid over each other to within the tolerance.
fn unrelated_mounds(seed: Int) -> Job {
  var rng = random.new(seed)
  view = View { width: 0.4, depth: 0.4, spacing: 0.015 }
  first = dig_site.Ground.new(edit rng, 6, 0.4, 0.2, 0.04)
  second = dig_site.Ground.new(edit rng, 6, 0.4, 0.2, 0.04)
  older = view.scan(edit rng, (x, y) => first.height(x, y))
  newer = view.scan(edit rng, (x, y) => second.height(x, y))
  Job(edit rng, older, newer)
}

test "mounds that are alike by chance aren't aligned" {
  set_time_limit(120s)
  problems = List.filled_by(20, seed => problem_of(unrelated_mounds(seed)))
  expect problems.any(problem => problem is :shapes_differ(_))
}
