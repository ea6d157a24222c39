// Helpers that set up a call to the library, make it, and read the answer. Each other file in this
// folder tests one rule with them. Lengths are in meters.

import random
import vectors { vec3 }
import extra/space { Quat }

import ../digalign { Alignment, Color, Options, Point, Problem, Transform, Vector, identity }
import ../src/dig_site { RoughGround, View, moved_by }
import ../src/rigid { Pose }

pub const tolerance = Options {}.tolerance

// Each scene takes about a second. For a longer search, raise this limit.
pub type Seed = Int where 0 <= it < 32

// Two scans, and the places where the newer one's points belong.
pub data Job {
  older: List<Point>,
  newer: List<Point>,
  distances: List<F64>,
  truth: List<Vector>,
  start: Transform,
  marks: List<u8>? = none,
}

pub fn colored(positions: [Vector]) -> List<Point> {
  List.filled_by(positions.size, i => Point {
    position: positions[i],
    color: Color { red: u8.wrap(i), green: u8.wrap(i >> 8), blue: 255, alpha: u8.wrap(i * 7) },
  })
}

pub fn positions_of(points: [Point]) -> List<Vector> { points.map(point => point.position) }

pub fn scanner() -> Pose {
  Pose { turn: Quat.from_rotation_vector(vec3(0.1, -0.2, 2.0)), at: vec3(3.0, -1.0, 1.6) }
}

// Both scans are given in their true places, and the start is shifted by so much in x.
pub fn Job.in_place(older: [Vector], truth: [Vector], shift: F64 = 0.0) -> Job {
  Job {
    older: colored(older),
    newer: colored(truth),
    distances: List.filled(truth.size, -1.0),
    truth,
    start: Transform { ..identity(), shift: vec3(shift, 0.0, 0.0) },
  }
}

// The newer scan is in coordinates that `transform` takes to their true places.
pub fn Job.surveyed(older: [Vector], truth: [Vector], transform: Transform) -> Job {
  newer = truth.map(spot => {
    away = spot - transform.shift
    vec3(away.dot(transform.x_axis), away.dot(transform.y_axis), away.dot(transform.z_axis))
  })

  Job { ..Job.in_place(older, truth), newer: colored(newer), start: transform }
}

// The newer scan is in its scanner's own coordinates, and the start is 3 degrees and 5 cm out.
pub fn Job.new(edit rng: random.Rng, older: [Vector], truth: [Vector]) -> Job {
  Job {
    ..Job.in_place(older, truth),
    newer: colored(moved_by(scanner().inverse(), truth)),
    start: Transform.of(dig_site.random_motion(edit rng, 3.0, 0.05).times(scanner())),
  }
}

// No direction is up, so this turns the older scan's axes any way at all.
pub fn Job.turned(edit rng: random.Rng, older: [Vector], truth: [Vector]) -> Job {
  axes = dig_site.any_turn(edit rng)
  Job(edit rng, moved_by(axes, older), moved_by(axes, truth))
}

// Puts the start 5 cm and `degrees` out, about `middle`.
pub fn Job.start_off(edit self, edit rng: random.Rng, degrees: F64, middle: Vector) {
  @start = Transform.of(dig_site.random_motion(edit rng, degrees, 0.05, middle).times(scanner()))
}

// Marks the points whose true places pass the test.
pub fn Job.mark(edit self, is_marked: fn(Vector) -> Bool) {
  @marks = @truth.map(place => u8(Int(is_marked(place))))
}

pub fn Job.align(edit self, options: Options = Options {}) -> Alignment {
  marks = @marks else return digalign.align(@older, edit @newer, edit @distances, @start, options)
  digalign.align_marked(@older, edit @newer, marks, edit @distances, @start, options)
}

// Places the newer scan by the job's start.
pub fn Job.place(edit self, options: Options = Options {}) -> Transform {
  digalign.place(@older, edit @newer, edit @distances, @start, options)
}

pub type Call = align | place

fn Job.make(edit self, call: Call, options: Options = Options {}) {
  match call {
    :align => _ = @align(options)
    :place => _ = @place(options)
  }
}

// Aligns a job that has to leave every point less than `bound` from its true place.
pub fn Job.align_within(edit self, bound: F64, options: Options = Options {}) -> Alignment {
  alignment = @align(options)
  expect @worst_error() < bound
  alignment
}

// Makes a call that has to be refused, and to change nothing.
pub fn problem_of(job: Job, options: Options = Options {}, call: Call = :align) -> Problem {
  var tried = copy job
  tried.make(call, options) catch problem {
    expect tried.changeable_bits() == job.changeable_bits()
    return problem
  }

  panic("the call succeeded")
}

pub fn expect_could_slide(job: Job) {
  expect problem_of(job) is :could_slide(firmness) and 0.0 <= firmness < Options {}.min_firmness
}

pub fn expect_right_or_could_slide(job: Job) {
  var tried = copy job
  _ = tried.align_within(tolerance) catch problem {
    expect problem is :could_slide(_)
    expect tried.changeable_bits() == job.changeable_bits()
  }
}

// Returns the distances from a call on two scans that are already in place.
pub fn distances_from(call: Call, older: [Vector], newer: [Vector]) -> List<F64> {
  var job = Job.in_place(older, newer)
  job.make(call)
  job.distances
}

// Moves two scans that are in place by one motion, and returns the distances from placing them.
pub fn placed(older: [Vector], newer: [Vector], motion: Pose = Pose.identity()) -> List<F64> {
  distances_from(:place, moved_by(motion, older), moved_by(motion, newer))
}

pub fn Job.worst_error(self) -> F64 {
  var worst = 0.0
  for i, point in @newer { worst = max(worst, (point.position - @truth[i]).length()) }
  worst
}

pub fn Job.distances_where(self, is_counted: fn(Vector) -> Bool) -> List<F64> {
  var counted = List<F64>()
  for i, place in @truth {
    if is_counted(place) { counted.push(@distances[i]) }
  }

  expect not counted.is_empty()
  counted
}

pub fn Job.median_distance(self, is_counted: fn(Vector) -> Bool) -> F64 {
  counted = @distances_where(is_counted)
  counted.sorted_by(distance => distance)[counted.size / 2]
}

// Counts the distances that are `bound` or more from the `expected` one.
pub fn misread_count(distances: [F64], expected: F64 = 0.0, bound: F64 = 0.005) -> Size {
  distances.count(distance => not (distance - expected).abs() < bound)
}

pub fn share_changed(distances: [F64]) -> F64 {
  F64(distances.count(distance => distance > 0.005)) / F64(distances.size)
}

// Bits can be compared even where there's a NaN.
pub fn Job.changeable_bits(self) -> (List<(u64, u64, u64, Color)>, List<u64>) {
  points = @newer.map(p => (p.position.x.bits(), p.position.y.bits(), p.position.z.bits(), p.color))
  (points, @distances.map(distance => distance.bits()))
}

pub fn bits_of(transform: Transform) -> List<u64> {
  columns = [transform.x_axis, transform.y_axis, transform.z_axis, transform.shift]
  columns.flat_map(column => [column.x, column.y, column.z].map(part => part.bits()))
}

// How much was dug away: a sloping pit, over 40% of the bed.
pub fn depth_dug(x: F64, y: F64) -> F64 {
  if x > 0.9 { 0.08 + 0.05 * y } else { 0.0 }
}

pub fn dug_bed(seed: Int, view: View = View {}) -> Job {
  var rng = random.new(seed)
  bed = dig_site.bed(edit rng)
  older = View {}.scan(edit rng, (x, y) => bed.height(x, y))
  newer = view.scan(edit rng, (x, y) => bed.height(x, y) - depth_dug(x, y))
  Job(edit rng, older, newer)
}

// This spacing gives about 7,000 points to the square meter.
pub const close_spacing = 0.012

// A square of rough ground, with a corner at the origin.
pub data Plot { side: F64, degrees_off: F64 = 2.0, spacing: F64 = close_spacing, slope: F64 = 0.3 }

// How the dug part of a plot is left: lowered by so much with its shape kept, or to a new shape
// that's about so far down.
pub type Cut = lowered(F64) | reshaped(F64)

// Scans the plot before and after it's dug, and marks the ground that was left.
pub fn Plot.dug(self, seed: Int, cut: Cut, is_left: fn(Vector) -> Bool) -> Job {
  var rng = random.new(seed)
  (ground, floor) = (RoughGround(edit rng, @slope), RoughGround(edit rng, @slope))
  view = View { width: @side, depth: @side, spacing: @spacing }
  older = view.scan(edit rng, (x, y) => ground.height(x, y))
  newer = view.scan(edit rng, (x, y) => match cut {
    _ if is_left(vec3(x, y, 0.0)) => ground.height(x, y)
    :lowered(depth) => ground.height(x, y) - depth
    :reshaped(depth) => floor.height(x, y) - depth
  })

  var job = Job(edit rng, older, newer)
  job.start_off(edit rng, @degrees_off, vec3(@side, @side, 0.0) / 2.0)
  job.mark(is_left)
  job
}

pub fn positions_in(unit: F64, steps: [(i8, i8, i8)]) -> List<Vector> {
  steps.map(((x, y, z)) => vec3(F64(x), F64(y), F64(z) / 8.0) * unit)
}
