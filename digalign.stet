// Aligns a newer scan of an excavation with an older one, or places it where it's known to belong.

part specs

import parallel

import ./src/attempts { Attempt, are_held, hold_at, holding, locate, refusal }
import ./src/cells { Cells }
import ./src/distances { Gauge }
import ./src/evidence { Evidence }
import ./src/hold { Hold }
import ./src/pairs { Scans }
import ./src/rigid
import ./src/strays
import ./src/surface { Surface }

pub type Vector = rigid.Vector
pub type Transform = rigid.Transform

pub data Color { red: u8, green: u8, blue: u8, alpha: u8 }
pub data Point { position: Vector, color: Color }

// Lengths are in the scans' own unit. The defaults suit meters.
pub data Options {
  // How far apart two scans of untouched ground may be. It's over 0, and about four times the
  // scanner's noise is best. Shapes that are narrower than about ten times this don't help to align
  // the scans. An older point may be a stray if it's over five times this from the ground.
  tolerance: F64 = 0.005,
  // How far the start may leave a point from its true place. It's at least the tolerance.
  reach: F64 = 0.3,
  // The limits on an alignment's Evidence. Each is over 0, and at most 1.
  min_overlap: F64 = 0.3,
  min_firmness: F64 = 0.02,
  max_misfit: F64 = 0.2,
}

pub data Alignment {
  // The whole motion that was applied to the newer scan, including the start.
  transform: Transform,
  evidence: Evidence,
}

// A problem's code is its place in this list, so a new one goes last.
pub type Problem =
  // This has the overlap that was found.
  | too_little_overlap(F64)
  // The ground that agrees doesn't fix the position, or is too small or too far to one side to hold
  // the unmarked points. This has the firmness that was found.
  | could_slide(F64)
  // The surfaces lie close together, but aren't the same shape. This has the misfit that was found.
  | shapes_differ(F64)
  // The scan was still moving when the search ended.
  | unsettled
  // The start, or the transform to place by, scales, shears or mirrors, or has a NaN, or a shift
  // past max_length.
  | bad_start
  // There has to be one distance for each newer point.
  | wrong_distance_count
  | bad_options
  // These have the index of the first point with a coordinate that's NaN or past max_length.
  | bad_older_point(Size)
  | bad_newer_point(Size)
  // There has to be one mark for each newer point.
  | wrong_mark_count

Problem is Shown {
  fn text(self) -> Text {
    match self {
      :too_little_overlap(share) => "too little overlap: {(share * 100.0).to_fixed(1)}% agrees"
      :could_slide(firmness) => "the scan could slide: its firmness is {firmness.to_fixed(3)}"
      :shapes_differ(misfit) => "the surfaces differ in shape: their misfit is {misfit.to_fixed(2)}"
      :unsettled => "the alignment didn't settle"
      :bad_start => "the starting alignment isn't a rotation and a shift"
      :wrong_distance_count => "there has to be one distance for each newer point"
      :wrong_mark_count => "there has to be one mark for each newer point"
      :bad_options => "an option is out of range"
      :bad_older_point(index) => "older point {index} has a coordinate that's NaN or too large"
      :bad_newer_point(index) => "newer point {index} has a coordinate that's NaN or too large"
    }
  }
}

// The largest coordinate, shift or reach. Past this, a double can't hold a tenth of a unit.
export const max_length = 1e15

// Returns the transform that leaves every point where it is.
export fn identity() -> Transform { Transform.identity() }

export fn default_options() -> Options { Options {} }

// Returns a sentence for the user.
export fn describe(problem: Problem) -> Text { problem.text() }

// Moves `newer` onto `older`, and sets `distances[i]` to how far `newer[i]` then is from the older
// surface, which leaves out stray points such as dust. `start` has to take the newer scan's points
// to roughly their places in the older scan's coordinates. If this fails, nothing has changed.
export fn align(
  older: [Point],
  edit newer: [Point],
  edit distances: [F64],
  start: Transform,
  options: Options,
) -> Alignment fails Problem {
  claim if fails {
    identical(newer, old newer) and identical(distances, old distances)
  }

  claim if succeeds {
    result.transform.is_rigid() and is_moved(newer, old newer, result.transform)
  }

  claim if succeeds {
    result.evidence.overlap >= options.min_overlap
      and result.evidence.firmness >= options.min_firmness
      and result.evidence.misfit <= options.max_misfit
  }

  // Every distance is written, and is for the point of the same index, where that now lies.
  claim if succeeds {
    distances.size == newer.size and every i in 0..newer.size {
      identical(distances[i], distance_from(older, options, newer[i].position))
    }
  }

  claim if succeeds {
    every distance in distances { distance.is_finite() and distance >= 0.0 }
  }

  // A bad argument is always reported, and first.
  spec fault = argument_fault(older, old newer, distances.size, start, options)
  claim if fault is some(expected) { fails problem and identical(problem, expected) }

  // Any other call is decided by what was measured, so nothing is refused without cause.
  claim if fault is none and fails problem {
    is_first_cause(problem, attempt_for(older, all_positions(old newer), start, options), options)
  }

  claim if succeeds {
    is_report_of(result, attempt_for(older, all_positions(old newer), start, options))
  }

  marks = List.filled(newer.size, u8(1))
  proof all_marked(newer, marks)
  align_marked(older, edit newer, marks, edit distances, start, options)
}

// Like `align`, but only the marked points decide where the scan goes. `marks[i]` is 0 unless
// `newer[i]` is untouched ground. Every point is moved and gets its distance, marked or not. The
// evidence is that of the marked points alone, which also have to hold the rest.
export fn align_marked(
  older: [Point],
  edit newer: [Point],
  marks: [u8],
  edit distances: [F64],
  start: Transform,
  options: Options,
) -> Alignment fails Problem {
  claim if fails {
    identical(newer, old newer) and identical(distances, old distances)
  }

  claim if succeeds {
    result.transform.is_rigid() and is_moved(newer, old newer, result.transform)
  }

  claim if succeeds {
    result.evidence.overlap >= options.min_overlap
      and result.evidence.firmness >= options.min_firmness
      and result.evidence.misfit <= options.max_misfit
  }

  claim if succeeds {
    distances.size == newer.size and every i in 0..newer.size {
      identical(distances[i], distance_from(older, options, newer[i].position))
    }
  }

  claim if succeeds {
    every distance in distances { distance.is_finite() and distance >= 0.0 }
  }

  spec fault = marked_argument_fault(older, old newer, marks, distances.size, start, options)
  claim if fault is some(expected) { fails problem and identical(problem, expected) }

  // The answer is that for the marked points alone, so no unmarked point can pull the scan.
  claim if succeeds {
    is_report_of(result, attempt_for(older, selected(old newer, marks, true), start, options))
  }

  // The unmarked points only decide whether it's accepted.
  claim if succeeds {
    are_held(
      selected(old newer, marks, false),
      result.transform,
      hold_for(older, selected(old newer, marks, true), start, options),
      options,
    )
  }

  claim if fault is none and fails problem {
    is_first_cause(problem, held_attempt_for(older, old newer, marks, start, options), options)
  }

  if distances.size != newer.size { fail :wrong_distance_count }
  if marks.size != newer.size { fail :wrong_mark_count }
  check_values(older, newer, start, options)
  if marks.all(mark => mark == 0) { fail :too_little_overlap(0.0) }
  if not start.is_nearly_rigid() { fail :bad_start }

  ((older_surface, older_points), newer_surface) = parallel.both_complete(
    () => without_strays(older, options),
    () => surface_of(positions_where(newer, marks, is_marked: true), options),
  )

  scans = Scans { older: older_surface, newer: newer_surface, reach: options.reach }
  unmarked = positions_where(newer, marks, is_marked: false)
  attempt = holding(unmarked, scans, locate(scans, start, options), options)
  if refusal(attempt.evidence, attempt.is_settled, options) is some(problem) { fail problem }
  alignment = Alignment { transform: Transform.of(attempt.pose), evidence: attempt.evidence }
  gauge = Gauge.new(older_surface, older_points)
  move_and_measure(edit newer, edit distances, alignment.transform, gauge)
  alignment
}

// Moves `newer` by `transform`, with no search, and sets the distances as `align` does. The ground
// isn't judged, so any error in `transform` shows up in the distances. Returns the transform that
// was applied, which is `transform` unless that had to be corrected to a rigid one. If this fails,
// nothing has changed.
export fn place(
  older: [Point],
  edit newer: [Point],
  edit distances: [F64],
  transform: Transform,
  options: Options,
) -> Transform fails Problem {
  claim if fails {
    identical(newer, old newer) and identical(distances, old distances)
  }

  claim if succeeds { result.is_rigid() and is_moved(newer, old newer, result) }
  claim if succeeds and transform.is_rigid() { identical(result, transform) }

  claim if succeeds {
    distances.size == newer.size and every i in 0..newer.size {
      identical(distances[i], distance_from(older, options, newer[i].position))
    }
  }

  claim if succeeds {
    every distance in distances { distance.is_finite() and distance >= 0.0 }
  }

  spec fault = argument_fault(older, old newer, distances.size, transform, options)
  claim if fault is some(expected) { fails problem and identical(problem, expected) }

  // Any other call succeeds if there's anything to measure to, however badly the ground matches.
  claim if fault is none { succeeds == has_surface(older, options) }
  claim if fault is none and fails problem { identical(problem, :too_little_overlap(0.0)) }

  if distances.size != newer.size { fail :wrong_distance_count }
  check_values(older, newer, transform, options)
  if newer.is_empty() { fail :too_little_overlap(0.0) }
  if not transform.is_nearly_rigid() { fail :bad_start }

  (older_surface, older_points) = without_strays(older, options)
  if older_points.is_empty() { fail :too_little_overlap(0.0) }
  applied = transform.made_rigid(positions_of(newer))
  move_and_measure(edit newer, edit distances, applied, Gauge.new(older_surface, older_points))
  applied
}

fn check_values(older: [Point], newer: [Point], start: Transform, options: Options) fails Problem {
  if not options.are_valid() { fail :bad_options }
  if not is_in_range(start.shift) { fail :bad_start }
  if find_bad_point(older) is some(index) { fail :bad_older_point(index) }
  if find_bad_point(newer) is some(index) { fail :bad_newer_point(index) }
}

fn Options.are_valid(self) -> Bool {
  0.0 < @tolerance <= @reach <= max_length
    and 0.0 < @min_overlap <= 1.0
    and 0.0 < @min_firmness <= 1.0
    and 0.0 < @max_misfit <= 1.0
}

fn Options.cell_size(self) -> F64 { 2.0 * @tolerance }

fn is_in_range(v: Vector) -> Bool {
  v.x.abs() <= max_length and v.y.abs() <= max_length and v.z.abs() <= max_length
}

fn find_bad_point(points: [Point]) -> Size? {
  points.find_where(point => not is_in_range(point.position))
}

fn positions_of(points: [Point]) -> List<Vector> { points.map(point => point.position) }

// Returns the positions of the marked points, or of the unmarked ones, in their order.
fn positions_where(points: [Point], marks: [u8], is_marked: Bool) -> List<Vector> {
  require marks.size == points.size
  claim identical(result, selected(points, marks, is_marked))

  var positions = List<Vector>()
  positions.reserve(marks.count(mark => (mark != 0) == is_marked))
  for i, point in points {
    if (marks[i] != 0) == is_marked { positions.push(point.position) }
  }

  positions
}

fn surface_of(positions: [Vector], options: Options) -> Surface {
  Surface.new(positions, options.cell_size())
}

// Returns a scan's surface and its points, as if the strays had never been scanned. They go before
// any patch is fitted, so that they don't tilt the ground beside them either.
fn without_strays(points: [Point], options: Options) -> (Surface, List<Vector>) {
  var cells = Cells.new(positions_of(points), options.cell_size())
  cells.remove(strays.find(cells.means(), options.tolerance))
  kept = parallel.filter(positions_of(points), position => cells.covers(position))
  (Surface.around(cells.means(), options.cell_size()), kept)
}

fn move(edit points: [Point], transform: Transform) {
  claim is_moved(points, old points, transform)

  for edit point in points { point.position = transform.apply(point.position) }
}

// This makes no list, so if it's a call's last step, running out of memory leaves the scan unmoved.
fn move_and_measure(
  edit newer: [Point],
  edit distances: [F64],
  transform: Transform,
  gauge: Gauge,
) {
  require distances.size == newer.size

  move(edit newer, transform)
  distances.parallel_each((i, edit distance) => { distance = gauge.distance_to(newer[i].position) })
}
