// Only the marked ground decides where the scan goes, and it has to hold the rest.

import random
import vectors { vec3 }

import ../digalign { Options, Point, Vector }
import ../src/dig_site { RoughGround, Trench, View, inset, is_in_square, square_scan, wavy_bed }
import ./jobs {
  Cut, Job, Plot, Seed, bits_of, close_spacing, colored, expect_could_slide, positions_in,
  positions_of, problem_of, tolerance,
}

fn thin_layer_off_most(seed: Int) -> Job {
  Plot { side: 2.0 }.dug(seed, :lowered(0.03), place => place.x > 1.2)
}

test "a thin layer off most of a bed reads as dug, once the rest is marked" {
  before = thin_layer_off_most(each(0..3))
  var job = copy before
  transform = job.align_within(0.002).transform
  expect 0.025 <= job.median_distance(place => place.x <= 1.2) <= 0.031
  expect job.median_distance(place => place.x > 1.2) < 0.002
  expect job.newer
    == before.newer.map(point => Point { ..point, position: transform.apply(point.position) })
}

test "an unmarked layer that's about as thin as the tolerance doesn't tilt the scan" {
  cut = Cut.lowered(each(0.004, 0.008))
  var job = Plot { side: 2.0 }.dug(1, cut, place => place.x > 0.8)
  _ = job.align_within(0.002)
}

fn transform_bits(job: Job) -> List<u64> {
  var tried = copy job
  bits_of(tried.align().transform)
}

// Returns the true places of the marked points, and of the unmarked ones.
fn Job.split(self) -> (List<Vector>, List<Vector>) {
  marks = @marks else panic("the job has marks")
  var marked = List<Vector>(), unmarked = List<Vector>()
  for i, place in @truth {
    if marks[i] == 0 { unmarked.push(place) } else { marked.push(place) }
  }

  (marked, unmarked)
}

// Replaces the unmarked points, and shuffles the new ones among the marked, which keep their order.
fn Job.with_unmarked(self, edit rng: random.Rng, places: [Vector]) -> Job {
  (marked, _) = @split()
  var marks = List.filled(marked.size, u8(1)) + List.filled(places.size, u8(0))
  rng.shuffle(edit marks)
  var truth = List<Vector>(), used = 0
  for i, mark in marks {
    truth.push(if mark == 0 { places[i - used] } else { marked[used] })
    used += Int(mark)
  }

  Job { ..Job(edit rng, positions_of(@older), truth), start: @start, marks }
}

test "lowering, shuffling, adding or dropping unmarked points doesn't change the transform" {
  var rng = random.new(1)
  job = thin_layer_off_most(1)
  (_, unmarked) = job.split()
  lower = unmarked.map(place => place - vec3(0.0, 0.0, 0.2))
  building = List.filled_by(1000, _ => vec3(200.0, 10.0 * rng.float(), 10.0 * rng.float()))
  other = job.with_unmarked(edit rng, each(lower, unmarked, unmarked + building, []))
  expect transform_bits(other) == transform_bits(job)
}

test "a narrow rim is enough, and is measured as if it were the whole newer scan" {
  var rng = random.new(1)
  var job = Plot { side: 3.0 }.dug(each(0..3), :reshaped(0.1), place => inset(place, 3.0) < 0.15)
  var cropped = Job { ..job.with_unmarked(edit rng, []), marks: none }
  expect job.align_within(0.002) == cropped.align()
}

// A level slab 2.6 m square, with a smooth trench whose east wall is cut back from 0.7 to 0.75.
fn east_wall_cut_back(seed: Int, is_scanned: fn(Vector) -> Bool) -> Job {
  var rng = random.new(seed)
  var trench = Trench(edit rng, 0.0)
  trench.slab_side = 2.6
  after = trench.widened(edit rng, [0.05, 0.0, 0.0, 0.0])
  older = trench.scan(edit rng, close_spacing).filter(is_scanned)
  var job = Job(edit rng, older, after.scan(edit rng, close_spacing).filter(is_scanned))
  job.start_off(edit rng, 2.0, Vector.zero())
  job.mark(place => from_wall(place, 0.7) > 0.05 and from_wall(place, 0.75) > 0.05)
  job
}

// The distance to a wall of that trench that stands at `x`.
fn from_wall(place: Vector, x: F64) -> F64 { (place.x - x).hypot(max(place.y.abs() - 0.7, 0.0)) }

test "a smooth wall that's marked holds the scan, though the opposite one was cut back" {
  var job = east_wall_cut_back(each(0..3), _ => true)
  _ = job.align_within(0.002)
}

test "a wall that was cut back and isn't marked doesn't hold the scan" {
  job = east_wall_cut_back(each(0..3), place => from_wall(place, -0.7) > 0.006)
  expect_could_slide(job)
}

// The western 60% is dug, and the eastern 55% is marked.
fn wrongly_marked(seed: Int) -> Job {
  var job = Plot { side: 2.0 }.dug(seed, :reshaped(0.1), place => place.x > 1.2)
  job.mark(place => place.x > 0.9)
  job
}

test "marked ground that turns out to have been dug is discarded" {
  var job = wrongly_marked(each(0..3))
  expect job.align_within(0.002).evidence.overlap.is_near(0.4 / 0.55, 0.04)
}

test "with every point marked, by any byte but 0, the answer is that of a call without marks" {
  var plain = Job { ..wrongly_marked(1), marks: none }
  var marked = Job { ..plain, marks: List.filled_by(plain.newer.size, i => u8(1 + i % 255)) }
  (expected, found) = (plain.align(), marked.align())
  expect bits_of(found.transform) == bits_of(expected.transform)
  expect found.evidence == expected.evidence
  expect marked.changeable_bits() == plain.changeable_bits()
}

test "with no point marked there's no overlap, which comes before the start's rotation" {
  var job = wrongly_marked(1)
  job.mark(_ => false)
  job.start.z_axis *= each(1.0, -1.0)
  expect problem_of(job) == :too_little_overlap(0.0)
}

test "a wrong number of marks comes after the distances, and before the options" {
  var job = wrongly_marked(1)
  job.marks = List.filled(job.newer.size + each(-1, 1), u8(1))
  expect problem_of(job, Options { tolerance: 0.0 }) == :wrong_mark_count
  _ = job.distances.pop()
  expect problem_of(job) == :wrong_distance_count
}

test "a bad point is named by its index in the whole scan, whether it's marked or not" {
  var job = wrongly_marked(1)
  job.newer[100].position.y = F64.nan()
  edit marks = job.marks else panic("the job has marks")
  marks[100] = each(0, 1)
  expect problem_of(job) == :bad_newer_point(100)
  job.mark(_ => false)
  expect problem_of(job) == :bad_newer_point(100)
}

const wide_site = Plot { side: 8.0, degrees_off: 0.3 }

fn is_in_a_corner(place: Vector, plot_side: F64, side: F64) -> Bool {
  min(place.x, plot_side - place.x) < side and min(place.y, plot_side - place.y) < side
}

test "a patch in each corner holds a wide site" {
  set_time_limit(120s)
  var job = wide_site.dug(1, :reshaped(0.1), place => is_in_a_corner(place, 8.0, 0.5))
  _ = job.align_within(0.002)
}

test "a patch in one corner doesn't hold a wide site" {
  set_time_limit(120s)
  side = each(0.3, 0.5)
  expect_could_slide(wide_site.dug(1, :reshaped(0.1), place => place.x < side and place.y < side))
}

// A 3 m bed, of which only a corner 30 cm square is left.
fn one_corner_left(cut: Cut) -> Job {
  Plot { side: 3.0, degrees_off: 0.3 }.dug(1, cut, place => place.x < 0.3 and place.y < 0.3)
}

test "ground that was dug far deeper than the reach has to be held too" {
  expect_could_slide(one_corner_left(:reshaped(each(0.5, 2.0))))
}

test "marked corners that turn out to have been dug hold nothing" {
  var job = one_corner_left(:reshaped(0.1))
  job.mark(place => (place.x < 0.3 and place.y < 0.3) or is_in_a_corner(place, 3.0, 0.2))
  expect_could_slide(job)
}

test "one loose point is enough to refuse a scan, unless it's far beyond the older one" {
  var rng = random.new(1)
  job = one_corner_left(:reshaped(0.1))
  beside = List.filled_by(5000, _ => vec3(0.3 + 0.1 * rng.float(), 0.3 * rng.float(), -0.1))
  var accepted = job.with_unmarked(edit rng, beside + [vec3(7.0, 3.0, 0.0)])
  expect accepted.align() succeeds
  expect_could_slide(job.with_unmarked(edit rng, beside + [vec3(each(3.0, 5.0), 3.0, 0.0)]))
}

test "a distant building has to be held only if the older scan has it too" {
  var rng = random.new(1)
  var job = thin_layer_off_most(1)
  face = View { width: 1.0, depth: 1.0 }.scan(edit rng, (_, _) => 0.0)
  building = face.map(spot => vec3(200.0 + spot.z, spot.x, spot.y))
  job.older += colored(building)
  expect_could_slide(job.with_unmarked(edit rng, building))

  nearer_building = building.map(place => place - vec3(190.0, 0.0, 0.0))
  var accepted = job.with_unmarked(edit rng, nearer_building)
  expect accepted.align() succeeds
}

test "an older close-up has to hold a wide newer scan only if the shared ground is marked" {
  var rng = random.new(1)
  older = square_scan(edit rng, 0.25, 0.012, wavy_bed)
  var job = Job.in_place(older, square_scan(edit rng, 2.0, 0.012, wavy_bed))
  var unmarked = copy job
  expect unmarked.align() succeeds
  job.mark(spot => is_in_square(spot.x, spot.y, 0.25))
  expect_could_slide(job)
}

test "a rim that's only just firm enough holds whatever was dug inside it" {
  var rng = random.new(1)
  plot = Plot { side: 3.0, slope: each(0.07, 0.3) }
  var job = plot.dug(1, :reshaped(each(0.1, 2.0)), place => inset(place, 3.0) < 0.15)
  var rim = job.with_unmarked(edit rng, [])
  firmness = rim.align_within(0.002).evidence.firmness
  _ = job.align_within(0.002, Options { min_firmness: firmness })
}

test "ground that isn't held comes after too little overlap, and before a misfit" {
  var job = one_corner_left(:reshaped(0.1))
  job.mark(place => place.x < 0.4 and place.y < 0.3)
  expect problem_of(job, Options { min_overlap: 0.9 }) is :too_little_overlap(_)
  expect problem_of(job, Options { max_misfit: 1e-9 }) is :could_slide(_)
  expect problem_of(job, Options { max_misfit: 1e-9, min_firmness: 1e-9 }) is :shapes_differ(_)
}

test "a patch or a strip of any size is refused, or holds every point to the tolerance" (
  seed: Seed,
) {
  var rng = random.new(seed)
  side = 1.0 + 1.5 * rng.float()
  width = 0.15 * 6.0.pow(rng.float())
  depth = if seed % 4 == 0 { side } else { width }
  plot = Plot { side, degrees_off: 0.3, slope: 0.1 + 0.4 * rng.float() }
  var job = plot.dug(seed, :reshaped(0.1), place => place.x < width and place.y < depth)
  _ = job.align() catch problem {
    expect problem is :could_slide(_)
    return
  }

  expect job.worst_error() < tolerance
}

test "at any scale, unmarked points anywhere are refused, or don't change the transform" (
  steps: List<(i8, i8, i8)>,
) {
  var rng = random.new(1)
  unit = each(1e-150, 1.0, 1e12)
  ground = RoughGround(edit rng)
  view = View { width: 0.2, depth: 0.2, spacing: 0.02 }
  bed = view.scan(edit rng, (x, y) => ground.height(x, y)).map(place => place * unit)
  options = Options { tolerance: 0.005 * unit, reach: 0.3 * unit, min_firmness: 0.01 }
  var cropped = Job.in_place(bed, bed)
  newer = bed + positions_in(each(0.01 * unit, 7e12), steps)
  marks = List.filled_by(newer.size, i => u8(Int(i < bed.size)))
  var job = Job { ..Job.in_place(bed, newer), marks }
  expected = cropped.align(options)
  found = job.align(options) catch problem {
    expect problem is :could_slide(firmness) and 0.0 <= firmness < options.min_firmness
    return
  }

  expect bits_of(found.transform) == bits_of(expected.transform)
  expect job.distances.all(distance => distance.is_finite() and distance >= 0.0)
}
