// Where only a pit's walls hold the scan, walls that were cut back don't pull it.

import random
import vectors { vec3 }
import extra/space { Quat }

import ../digalign { Options, Vector }
import ../src/dig_site { Roughness, Trench }
import ./jobs { Job, Seed, problem_of, tolerance }

// Scans a trench, and again once it's been cut back and made 10 cm deeper. The older scan's axes
// are turned by `turn`, since no direction is up.
fn dug_trench(seed: Int, roughness: F64, cuts: [F64; 4], turn: Vector = Vector.zero()) -> Job {
  var rng = random.new(seed)
  before = Trench(edit rng, roughness)
  var after = before.widened(edit rng, cuts)
  after.depth += 0.1
  axes = Quat.from_rotation_vector(turn)
  older = before.scan(edit rng).map(point => axes.rotate(point))
  Job(edit rng, older, after.scan(edit rng).map(point => axes.rotate(point)))
}

test "a trench in a level slab that was widened by 5 cm all round could slide" {
  var rng = random.new(each(0..6))
  trench = Trench(edit rng, 0.001)
  older = trench.scan(edit rng)
  newer = trench.widened(edit rng, [0.05; 4]).scan(edit rng)
  expect problem_of(Job.in_place(older, newer)) is :could_slide(_)
}

test "a trench that was cut back on opposite sides could slide, however rough or turned" {
  set_time_limit(120s)
  cuts = each([0.01; 4], [0.03, 0.05, 0.08, 0.02], [0.04, 0.0, 0.04, 0.0])
  job = dug_trench(1, each(0.0, 0.002), cuts, each(Vector.zero(), vec3(0.9, -0.4, 0.3)))
  expect problem_of(job) is :could_slide(_)
}

// Scans a trench, and again once it's been cut back by 5 cm all round.
fn widened_by_5_cm(edit rng: random.Rng, trench: Trench, furrow_height: F64 = 0.0) -> Job {
  older = furrowed(trench.scan(edit rng), furrow_height)
  newer = furrowed(trench.widened(edit rng, [0.05; 4]).scan(edit rng), furrow_height)
  Job(edit rng, older, newer)
}

fn furrowed(points: [Vector], height: F64) -> List<Vector> {
  points.map(point => point + vec3(0.0, 0.0, height * (12.0 * point.x).sin()))
}

test "a widened shaft, with more wall than ground, could slide" {
  var rng = random.new(1)
  var shaft = Trench(edit rng, 0.0005)
  shaft.depth = 2.5
  expect problem_of(widened_by_5_cm(edit rng, shaft)) is :could_slide(_)
}

test "a widened trench in furrowed ground could slide" {
  var rng = random.new(1)
  trench = Trench(edit rng, 0.0005)
  expect problem_of(widened_by_5_cm(edit rng, trench, furrow_height: 0.04)) is :could_slide(_)
}

test "a widened pit whose sides slope at 1 in 2 could slide" {
  var rng = random.new(1)
  var pit = Trench(edit rng, 0.002)
  (pit.depth, pit.batter) = (0.25, 2.0)
  expect problem_of(widened_by_5_cm(edit rng, pit)) is :could_slide(_)
}

test "a widened scrape, with sides of under 10 degrees, could slide" {
  var rng = random.new(1)
  var scrape = Trench(edit rng, 0.0).widened(edit rng, [0.18; 4])
  scrape.batter = each(6.0, 7.0, 9.0)
  scrape.depth = 0.78 / scrape.batter
  older = scrape.scan(edit rng, 0.02)
  newer = scrape.widened(edit rng, [each(0.07, 0.12); 4]).scan(edit rng, 0.02)
  expect problem_of(Job(edit rng, older, newer)) is :could_slide(_)
}

test "a widened trench is aligned if the ground around it is rough" {
  var rng = random.new(each(0..2))
  (trench, ground) = (Trench(edit rng, 0.001), Roughness(edit rng, 0.4, 0.01))
  older = trench.scan(edit rng).map(point => roughened(point, ground))
  newer = trench.widened(edit rng, [0.05; 4]).scan(edit rng).map(point => roughened(point, ground))
  var job = Job(edit rng, older, newer)
  _ = job.align_within(0.003)
}

test "walls that were only scraped don't count against rough ground that holds the scan" {
  var rng = random.new(each(0..2))
  ground = Roughness(edit rng, 0.4, 0.01)
  (before, after) = (Trench(edit rng, 0.0), Trench(edit rng, 0.002))
  older = before.scan(edit rng, 0.02).map(point => roughened(point, ground))
  newer = after.scan(edit rng, 0.02).map(point => roughened(point, ground))
  var job = Job(edit rng, older, newer)
  _ = job.align_within(0.003)
}

fn roughened(point: Vector, ground: Roughness) -> Vector {
  point + vec3(0.0, 0.0, ground.height(point.x, point.y))
}

test "a trench that was only deepened is held by its walls" {
  var job = dug_trench(1, each(0.0, 0.002), [0.0; 4], each(Vector.zero(), vec3(0.9, -0.4, 0.3)))
  _ = job.align_within(0.003)
}

test "a rough wall that was left is told from the opposite one, which was cut back" {
  var job = dug_trench(each(0..3), 0.003, [0.2, 0.0, 0.0, 0.0])
  _ = job.align_within(0.003)
}

test "a smooth wall that was left only holds the scan if the cut opposite is out of reach" {
  var job = dug_trench(1, 0.0, [0.2, 0.0, 0.0, 0.0])
  expect problem_of(job) == :could_slide(0.0)
  _ = job.align_within(0.003, Options { reach: 0.15 })
}

test "any trench in a level slab that was widened all round could slide" (seed: Seed) {
  var rng = random.new(seed)
  before = Trench(edit rng, 0.003 * rng.float())
  var cuts = [0.01; 4]
  for edit cut in cuts { cut += 0.09 * rng.float() }
  var after = before.widened(edit rng, cuts)
  after.depth += 0.1 * rng.float()
  job = Job.turned(edit rng, before.scan(edit rng), after.scan(edit rng))
  expect problem_of(job) is :could_slide(_)
}

type PitShape = trench | shaft | battered | shallow_sided

// The walls are left to hold the scan, since the ground around them is level or furrowed.
data Site { pit: Trench, furrow_height: F64 }

// Each eight seeds have every shape of pit in both kinds of ground. The gentlest sides are 1 in 4.
fn Site.new(edit rng: random.Rng, seed: Seed, roughness: F64) -> Site {
  var pit = Trench(edit rng, roughness)
  size = rng.float()
  (pit.depth, pit.batter) = match PitShape.all[seed % 4] {
    :trench => (0.2 + 0.6 * size, 0.0)
    :shaft => (0.8 + 1.7 * size, 0.0)
    :battered => (0.3, 0.2 + 1.3 * size)
    :shallow_sided => (0.5 / (1.5 + 2.5 * size), 1.5 + 2.5 * size)
  }

  Site { pit, furrow_height: if seed / 4 % 2 == 0 { 0.0 } else { 0.01 + 0.03 * rng.float() } }
}

fn Site.dug_to(self, edit rng: random.Rng, after: Trench) -> Job {
  older = furrowed(@pit.scan(edit rng), @furrow_height)
  Job.turned(edit rng, older, furrowed(after.scan(edit rng), @furrow_height))
}

test "no shape of pit pulls the scan to walls that were cut back" (seed: Seed) {
  set_time_limit(120s)
  var rng = random.new(seed)
  site = Site(edit rng, seed, 0.002 * rng.float().powi(2))
  var cuts = [0.04; 4]
  for edit cut in cuts { cut += 0.06 * rng.float() }
  var after = site.pit.widened(edit rng, cuts)
  after.depth += 0.04 * rng.float()
  expect problem_of(site.dug_to(edit rng, after)) is :could_slide(_) | :shapes_differ(_)
}

test "any shape of pit that was only deepened is held by its walls" (seed: Seed) {
  set_time_limit(120s)
  var rng = random.new(seed)
  site = Site(edit rng, seed, 0.002 * rng.float().powi(2))
  var after = copy site.pit
  after.depth += 0.02 + 0.02 * rng.float()
  var job = site.dug_to(edit rng, after)
  _ = job.align_within(tolerance)
}

test "a corner whose rough walls were both cut back isn't aligned to them" {
  var rng = random.new(each(0..3))
  trench = Trench(edit rng, 0.002)
  older = trench.scan(edit rng, 0.02).filter(point => point.x > 0.0 and point.y > 0.0)
  newer = trench.widened(edit rng, [0.03; 4])
    .scan(edit rng, 0.02)
    .filter(point => point.x > 0.0 and point.y > 0.0)
  expect problem_of(Job(edit rng, older, newer)) is :shapes_differ(_)
}

test "a corner whose rough, gentle sides were both cut back isn't aligned to them" {
  var rng = random.new(1)
  var pit = Trench(edit rng, 0.002)
  (pit.depth, pit.batter) = (0.2, 2.5)
  older = pit.scan(edit rng, 0.02).filter(point => point.x > 0.0 and point.y > 0.0)
  newer = pit.widened(edit rng, [0.05; 4])
    .scan(edit rng, 0.02)
    .filter(point => point.x > 0.0 and point.y > 0.0)
  expect problem_of(Job(edit rng, older, newer)) is :shapes_differ(_)
}
