// Aligns a newer scan of an excavation with an older one.

import parallel

import ./src/cells { Cells }
import ./src/distances { Gauge }
import ./src/evidence { Evidence }
import ./src/pairs { Scans }
import ./src/rigid { Pose }
import ./src/rivals
import ./src/search
import ./src/strays
import ./src/surface { Surface }

pub type Vector = rigid.Vector
pub type Transform = rigid.Transform

pub data Color { red: u8, green: u8, blue: u8, alpha: u8 }
pub data Point { position: Vector, color: Color }

// Lengths are in the scans' own unit. The defaults suit meters.
pub data Options {
  // How far apart two scans of untouched ground may be. It's over 0, and about four times the
  // scanner's noise is best. Shapes that are narrower than about ten times this don't help to align
  // the scans. An older point may be a stray if it's over five times this from the ground.
  tolerance: F64 = 0.005,
  // How far the start may leave a point from its true place. It's at least the tolerance.
  reach: F64 = 0.3,
  // The limits on an alignment's Evidence. Each is over 0, and at most 1.
  min_overlap: F64 = 0.3,
  min_firmness: F64 = 0.02,
  max_misfit: F64 = 0.2,
}

pub data Alignment {
  // The whole motion that was applied to the newer scan, including the start.
  transform: Transform,
  evidence: Evidence,
}

pub type Problem =
  // This has the overlap that was found.
  | too_little_overlap(F64)
  // The ground that agrees doesn't fix the position. This has the firmness that was found.
  | could_slide(F64)
  // The surfaces lie close together, but aren't the same shape. This has the misfit that was found.
  | shapes_differ(F64)
  // The scan was still moving when the search ended.
  | unsettled
  // The start scales, shears or mirrors, or has a NaN, or a shift past max_length.
  | bad_start
  // There has to be one distance for each newer point.
  | wrong_distance_count
  | bad_options
  // These have the index of the first point with a coordinate that's NaN or past max_length.
  | bad_older_point(Size)
  | bad_newer_point(Size)

Problem is Shown {
  fn text(self) -> Text {
    match self {
      :too_little_overlap(share) => "too little overlap: {(share * 100.0).to_fixed(1)}% agrees"
      :could_slide(firmness) => "the scan could slide: its firmness is {firmness.to_fixed(3)}"
      :shapes_differ(misfit) => "the surfaces differ in shape: their misfit is {misfit.to_fixed(2)}"
      :unsettled => "the alignment didn't settle"
      :bad_start => "the starting alignment isn't a rotation and a shift"
      :wrong_distance_count => "there has to be one distance for each newer point"
      :bad_options => "an option is out of range"
      :bad_older_point(index) => "older point {index} has a coordinate that's NaN or too large"
      :bad_newer_point(index) => "newer point {index} has a coordinate that's NaN or too large"
    }
  }
}

// The largest coordinate, shift or reach. Past this, a double can't hold a tenth of a unit.
export const max_length = 1e15

// A start that's within reach settles in ten rounds or so.
const max_rounds = 50

// Returns the transform that leaves every point where it is.
export fn identity() -> Transform { Transform.identity() }

export fn default_options() -> Options { Options {} }

// Returns a sentence for the user.
export fn describe(problem: Problem) -> Text { problem.text() }

// Moves `newer` onto `older`, and sets `distances[i]` to how far `newer[i]` then is from the older
// surface, which leaves out stray points such as dust. `start` has to take the newer scan's points
// to roughly their places in the older scan's coordinates. If this fails, nothing has changed.
export fn align(
  older: [Point],
  edit newer: [Point],
  edit distances: [F64],
  start: Transform,
  options: Options,
) -> Alignment fails Problem {
  claim if fails {
    identical(newer, old newer) and identical(distances, old distances)
  }

  claim if succeeds {
    result.transform.is_rigid() and is_moved(newer, old newer, result.transform)
  }

  claim if succeeds {
    result.evidence.overlap >= options.min_overlap
      and result.evidence.firmness >= options.min_firmness
      and result.evidence.misfit <= options.max_misfit
  }

  if distances.size != newer.size { fail :wrong_distance_count }
  if not options.are_valid() { fail :bad_options }
  if not is_in_range(start.shift) { fail :bad_start }
  if find_bad_point(older) is some(index) { fail :bad_older_point(index) }
  if find_bad_point(newer) is some(index) { fail :bad_newer_point(index) }

  ((older_surface, older_points), newer_surface) =
    parallel.both_complete(() => without_strays(older, options), () => surface_of(newer, options))

  scans = Scans { older: older_surface, newer: newer_surface, reach: options.reach }
  alignment = locate(scans, start, options)
  gauge = Gauge.new(older_surface, older_points)

  // The lists are all made by now, so running out of memory for one leaves the scan unmoved.
  move(edit newer, alignment.transform)
  distances.parallel_each((i, edit distance) => { distance = gauge.distance_to(newer[i].position) })
  alignment
}

fn Options.are_valid(self) -> Bool {
  0.0 < @tolerance <= @reach <= max_length
    and 0.0 < @min_overlap <= 1.0
    and 0.0 < @min_firmness <= 1.0
    and 0.0 < @max_misfit <= 1.0
}

fn Options.cell_size(self) -> F64 { 2.0 * @tolerance }

fn is_in_range(v: Vector) -> Bool {
  v.x.abs() <= max_length and v.y.abs() <= max_length and v.z.abs() <= max_length
}

fn find_bad_point(points: [Point]) -> Size? {
  points.find_where(point => not is_in_range(point.position))
}

fn positions_of(points: [Point]) -> List<Vector> { points.map(point => point.position) }

fn surface_of(points: [Point], options: Options) -> Surface {
  Surface.new(positions_of(points), options.cell_size())
}

// Returns a scan's surface and its points, as if the strays had never been scanned. They go before
// any patch is fitted, so that they don't tilt the ground beside them either.
fn without_strays(points: [Point], options: Options) -> (Surface, List<Vector>) {
  var cells = Cells.new(positions_of(points), options.cell_size())
  cells.remove(strays.find(cells.means(), options.tolerance))
  kept = parallel.filter(positions_of(points), position => cells.covers(position))
  (Surface.around(cells.means()), kept)
}

fn locate(scans: Scans, start: Transform, options: Options) -> Alignment fails Problem {
  claim if succeeds {
    result.transform.is_rigid()
      and result.evidence.overlap >= options.min_overlap
      and result.evidence.firmness >= options.min_firmness
      and result.evidence.misfit <= options.max_misfit
  }

  middle = scans.newer.patches.get(scans.newer.patches.size / 2) else fail :too_little_overlap(0.0)
  first_pose = start.to_pose(middle.center) else fail :bad_start
  found = search.best_pose(scans, first_pose, options.tolerance, max_rounds)
  support = weigh(scans, found.pose, options)
  if refusal(support, found.is_settled, options) is some(problem) { fail problem }
  Alignment { transform: Transform.of(found.pose), evidence: support }
}

// If the scan could slide until other walls match, nothing holds it.
fn weigh(scans: Scans, pose: Pose, options: Options) -> Evidence {
  pairing = scans.pair_up(pose, search.fine_sample)
  support = Evidence.of(pairing, options.tolerance)
  others = rivals.find(scans, pose, pairing.from_older, options.tolerance, options.max_misfit)
  if others.is_empty() { support } else { Evidence { ..support, firmness: 0.0 } }
}

// A scan that can slide seldom settles, so that's reported first, as the cause.
fn refusal(support: Evidence, is_settled: Bool, options: Options) -> Problem? {
  if not support.overlap >= options.min_overlap { return :too_little_overlap(support.overlap) }
  if not support.firmness >= options.min_firmness { return :could_slide(support.firmness) }
  if not support.misfit <= options.max_misfit { return :shapes_differ(support.misfit) }
  if is_settled { none } else { :unsettled }
}

// Each point has kept its index and its color, and the one transform has moved them all.
spec fn is_moved(after: [Point], before: [Point], transform: Transform) -> Bool {
  after.size == before.size and every i in 0..after.size {
    after[i].color == before[i].color
      and identical(after[i].position, transform.apply(before[i].position))
  }
}

fn move(edit points: [Point], transform: Transform) {
  claim is_moved(points, old points, transform)

  for edit point in points { point.position = transform.apply(point.position) }
}
