// The terms that the claims in digalign.stet are written in. Nothing here runs. Some of it looks
// like the code that it checks, and has to stay apart from that, so that one slip can't change
// both.

part of digalign

// Each point has kept its index and its color, and the one transform has moved them all.
spec fn is_moved(after: [Point], before: [Point], transform: Transform) -> Bool {
  after.size == before.size and every i in 0..after.size {
    after[i].color == before[i].color
      and identical(after[i].position, transform.apply(before[i].position))
  }
}

// The first thing that's wrong with a call's arguments, if anything is.
spec fn argument_fault(
  older: [Point],
  newer: [Point],
  distance_count: Int,
  start: Transform,
  options: Options,
) -> Problem? {
  if distance_count != newer.size { return :wrong_distance_count }
  if value_fault(older, newer, start, options) is some(problem) { return problem }
  if newer.size == 0 { return :too_little_overlap(0.0) }
  if start.is_nearly_rigid() { none } else { :bad_start }
}

// The same, for a call with marks.
spec fn marked_argument_fault(
  older: [Point],
  newer: [Point],
  marks: [u8],
  distance_count: Int,
  start: Transform,
  options: Options,
) -> Problem? {
  if distance_count != newer.size { return :wrong_distance_count }
  if marks.size != newer.size { return :wrong_mark_count }
  if value_fault(older, newer, start, options) is some(problem) { return problem }
  if every mark in marks { mark == 0 } { return :too_little_overlap(0.0) }
  if start.is_nearly_rigid() { none } else { :bad_start }
}

spec fn value_fault(
  older: [Point],
  newer: [Point],
  start: Transform,
  options: Options,
) -> Problem? {
  if not are_as_documented(options) { return :bad_options }
  if not is_usable(start.shift) { return :bad_start }
  if older.find_where(point => not is_usable(point.position)) is some(index) {
    return :bad_older_point(index)
  }

  if newer.find_where(point => not is_usable(point.position)) is some(index) {
    return :bad_newer_point(index)
  }

  none
}

spec fn are_as_documented(options: Options) -> Bool {
  options.tolerance > 0.0
    and options.reach >= options.tolerance
    and options.reach <= 1e15
    and is_share(options.min_overlap)
    and is_share(options.min_firmness)
    and is_share(options.max_misfit)
}

spec fn is_share(limit: F64) -> Bool { 0.0 < limit <= 1.0 }

// This is false for a NaN.
spec fn is_usable(v: Vector) -> Bool {
  -1e15 <= v.x <= 1e15 and -1e15 <= v.y <= 1e15 and -1e15 <= v.z <= 1e15
}

spec fn all_positions(points: [Point]) -> [Vector] { points.map(point => point.position) }

// The positions of the marked points, or of the unmarked ones, in their order.
spec fn selected(points: [Point], marks: [u8], is_marked: Bool) -> [Vector] {
  claim result.size <= points.size

  last = points.last() else return []
  before = selected(points[..points.size - 1], marks, is_marked)
  if (marks.get(points.size - 1) != 0) == is_marked { before + [last.position] } else { before }
}

proof fn all_marked(points: [Point], marks: [u8]) {
  require points.size <= marks.size, every mark in marks { mark != 0 }
  claim identical(selected(points, marks, true), all_positions(points))
  claim selected(points, marks, false).size == 0

  if points.size > 0 { all_marked(points[..points.size - 1], marks) }
}

// The two surfaces that are matched, if the newer scan has only the points at `marked`.
spec fn scans_for(older: [Point], marked: [Vector], options: Options) -> Scans {
  (older_surface, _) = without_strays(older, options)
  Scans { older: older_surface, newer: surface_of(marked, options), reach: options.reach }
}

// What's found for those surfaces.
spec fn attempt_for(
  older: [Point],
  marked: [Vector],
  start: Transform,
  options: Options,
) -> Attempt {
  locate(scans_for(older, marked, options), start, options)
}

// How the ground that agrees there holds other places.
spec fn hold_for(older: [Point], marked: [Vector], start: Transform, options: Options) -> Hold {
  pose = attempt_for(older, marked, start, options).pose
  hold_at(scans_for(older, marked, options), pose, options)
}

// The attempt for the marked points, once it has been asked to hold the unmarked ones.
spec fn held_attempt_for(
  older: [Point],
  newer: [Point],
  marks: [u8],
  start: Transform,
  options: Options,
) -> Attempt {
  marked = selected(newer, marks, true)
  attempt = attempt_for(older, marked, start, options)
  holding(selected(newer, marks, false), scans_for(older, marked, options), attempt, options)
}

// The problem is true of the attempt and has its measurement, and none that comes before it is
// true.
spec fn is_first_cause(problem: Problem, attempt: Attempt, options: Options) -> Bool {
  Evidence { overlap, firmness, misfit } = attempt.evidence
  overlaps = overlap >= options.min_overlap
  is_firm = firmness >= options.min_firmness
  is_alike = misfit <= options.max_misfit
  match problem {
    :too_little_overlap(found) => not overlaps and identical(found, overlap)
    :could_slide(found) => overlaps and not is_firm and identical(found, firmness)
    :shapes_differ(found) => overlaps and is_firm and not is_alike and identical(found, misfit)
    :unsettled => overlaps and is_firm and is_alike and not attempt.is_settled
    else => false
  }
}

spec fn is_report_of(alignment: Alignment, attempt: Attempt) -> Bool {
  attempt.is_settled
    and identical(alignment.evidence, attempt.evidence)
    and identical(alignment.transform, Transform.of(attempt.pose))
}

spec fn distance_from(older: [Point], options: Options, place: Vector) -> F64 {
  (older_surface, older_points) = without_strays(older, options)
  Gauge.new(older_surface, older_points).distance_to(place)
}

spec fn has_surface(older: [Point], options: Options) -> Bool {
  (_, older_points) = without_strays(older, options)
  older_points.size > 0
}
