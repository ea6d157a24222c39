// Finds whether a scan could slide to another repeat of a pattern, such as ripples or paving. Each
// repeat holds the scan firmly, so only the ground that doesn't repeat can tell which is right.

import parallel
import extra/space { Quat }

import ./cells { Cells }
import ./evidence
import ./fit
import ./pairs { Pair, Scans }
import ./rigid { Pose, Vector }
import ./search
import ./surface { Patch, Surface }
import ./weights { Weights }

// Whether most of the ground that agrees at `pose` also agrees somewhere else, within reach of
// there or of `start`, and nothing shows that to be wrong. `held` has the pairs that agree at
// `pose`, out of a fine sample.
pub fn could_slide(
  scans: Scans,
  start: Pose,
  pose: Pose,
  take held: List<Pair>,
  tolerance: F64,
  max_misfit: F64,
) -> Bool {
  here = Match { pose, agreeing: held }
  probes = Probes.new(scans, here, tolerance) else return false
  found = probes.repeats(start)
  if found.is_empty() { return false }

  // The search can spin a pattern about a round mound until it matches again, and the mound then
  // seems to bear that out.
  if probes.have_spun_from(start) { return true }

  rough_here = Match.at(scans, pose, search.rough_sample, tolerance)
  found.any(repeat => {
    other = search.refine(scans, repeat, tolerance, max_rounds)
    if not probes.is_elsewhere(other, start) { return false }

    // A small sample rules out most repeats.
    rough_there = Match.at(scans, other, search.rough_sample, tolerance)
    if rough_here.is_told_from(rough_there, scans, tolerance, max_misfit) { return false }
    there = Match.at(scans, other, search.fine_sample, tolerance)
    not here.is_told_from(there, scans, tolerance, max_misfit)
  })
}

// A repeat is found close to where it will settle.
const max_rounds = 10

// A pose, and the pairs that agree there.
data Match { pose: Pose, agreeing: List<Pair> }

fn Match.at(scans: Scans, pose: Pose, sample_size: Size, tolerance: F64) -> Match {
  Match { pose, agreeing: scans.pair_up(pose, sample_size).agreeing(tolerance) }
}

// Whether the scans show this match to be better than `other`.
fn Match.is_told_from(self, other: Match, scans: Scans, tolerance: F64, max_misfit: F64) -> Bool {
  allowed_misfit = max(2.0 * evidence.misfit(@agreeing), max_misfit * tolerance)
  is_poorer = 2 * other.agreeing.size < @agreeing.size
    or 2.0 * fit.firmness(other.agreeing) < fit.firmness(@agreeing)
    or evidence.misfit(other.agreeing) > allowed_misfit
  if is_poorer { return true }

  // A mound that's matched here clashes there in both scans at one place, and the ends of a pattern
  // do in each scan at its own. The edge of a dig clashes in just one scan, and that tells nothing.
  lost = Clashes.of(scans, self, other.pose, tolerance)
  gained = Clashes.of(scans, other, @pose, tolerance)
  is_clearly_more(lost.both, gained.both)
    or (is_clearly_more(lost.older, gained.older) and is_clearly_more(lost.newer, gained.newer))
}

// By chance, the square roots of two such counts differ by about 1, since each scan's sample may
// have the same pair.
fn is_clearly_more(count: Size, other: Size) -> Bool { F64(count).sqrt() > F64(other).sqrt() + 4.0 }

// How many of a match's pairs have their older patch, their newer one, or both, off the other scan.
data Clashes { older: Size, newer: Size, both: Size }

fn Clashes.of(scans: Scans, from: Match, to: Pose, tolerance: F64) -> Clashes {
  (motion, back) = (to.times(from.pose.inverse()), to.inverse())
  found = parallel.map(
    from.agreeing,
    pair => (
      is_off(scans.newer, back.transform_point(pair.older.center), tolerance),
      is_off(scans.older, motion.transform_point(pair.newer.center), tolerance),
    ),
  )

  Clashes {
    older: found.count(((older, _)) => older),
    newer: found.count(((_, newer)) => newer),
    both: found.count(((older, newer)) => older and newer),
  }
}

// Whether a place is over or under the surface. Past its edge or in a shadow, it's neither.
fn is_off(surface: Surface, place: Vector, tolerance: F64) -> Bool {
  patch = surface.nearest_patch(place) else return false
  (height, offset) = patch.height_and_offset(place)
  patch.radius > 0.0 and height > tolerance and offset < min(height, patch.radius)
}

const probes_per_axis = 24
const probe_count = 3 * probes_per_axis
const anchor_count = 9

// In tolerances. Poses that are closer than this are the same match.
const least_repeat = 4.0

// A few of the pairs that hold the scan at `pose`, which stand in for all of them. They take turns
// to hold it along each of the axes.
type Probes { scans: read Scans, pose: Pose, axes: [Vector; 3], pairs: List<Pair>, tolerance: F64 }

// Returns none if no pairs agree.
fn Probes.new(scans: Scans, held: Match, tolerance: F64) -> Probes? {
  if held.agreeing.is_empty() { return none }
  axes = pairs.facing_axes(held.agreeing)
  by_axis = axes.map(axis => {
    Weights(held.agreeing.map(pair => fit.stiffness_along(pair, axis))).sample(probe_count / 2)
  })

  // Strides of 7 spread the first few over the whole scan.
  chosen = List.filled_by(probe_count, i => by_axis[i % 3][(i / 3 + 1) * 7 % probes_per_axis])
  Probes { scans, pose: held.pose, axes, pairs: chosen.map(i => held.agreeing[i]), tolerance }
}

// Another pose, the slide to it, and how many probes agree there, in the direction with fewest.
data Repeat { pose: Pose, slide: Vector, hits: Size }

// A fine pattern has hundreds of repeats within reach. This many of the nearest are tried, and as
// many again of those that fit best.
const max_repeats = 8

// Returns other poses at which over half of the probes agree, in each direction.
fn Probes.repeats(self, start: Pose) -> List<Pose> {
  slides = @pairs[..anchor_count].flat_map(anchor => @slides_of(anchor, start))
  distinct = Cells.new(slides, least_repeat * @tolerance).means()
  var found = parallel
    .map(distinct, slide => @settle(slide))
    .filter(repeat => 2 * repeat.hits > probes_per_axis and @is_elsewhere(repeat.pose, start))
    .sorted_by(repeat => repeat.slide.length())

  var poses = List<Pose>()
  while poses.size < 2 * max_repeats {
    if poses.size == max_repeats { found.sort_by(repeat => -repeat.hits) }
    next = found.first() else break
    poses.push(next.pose)
    found.retain(repeat => (repeat.slide - next.slide).length() > least_repeat * @tolerance)
  }

  poses
}

// The cosine of 20 degrees.
const alike_cosine = 0.94

// Returns the slides that take `anchor` to older ground that's like it, and may suit the rest.
fn Probes.slides_of(self, anchor: Pair, start: Pose) -> List<Vector> {
  furthest = @scans.reach + @slide_to(start).length() + anchor.older.radius
  likely = parallel.filter(@scans.older.patches_within(anchor.newer.center, furthest), patch => {
    patch.normal.dot(anchor.newer.normal).abs() > alike_cosine
      and @may_suit(patch.center - anchor.newer.center)
  })

  likely.map(patch => patch.center - anchor.newer.center)
}

// This gives up once the misses lead by three in any direction, which for most slides is at once.
fn Probes.may_suit(self, slide: Vector) -> Bool {
  pose = @slid(slide)
  var leads = [0; 3]
  for i in 0..probe_count / 2 {
    leads[i % 3] += if @is_hit(i, pose) { 1 } else { -1 }
    if leads[i % 3] == -3 { return false }
  }

  true
}

fn Probes.settle(self, slide: Vector) -> Repeat {
  var pose = @slid(slide)
  for cutoff in [3.0, 2.0, 1.0] {
    motion = fit.best_motion(@pairs_at(pose), cutoff * @tolerance) else break
    pose = motion.times(pose)
  }

  var hits = [0; 3]
  for i in 0..probe_count { hits[i % 3] += Int(@is_hit(i, pose)) }
  Repeat { pose, slide: @slide_to(pose), hits: min(hits[0], min(hits[1], hits[2])) }
}

// Whether a probe agrees at `pose`, and still holds the scan there.
fn Probes.is_hit(self, index: Size, pose: Pose) -> Bool {
  (probe, axis) = (@pairs[index], @axes[index % 3])
  pair = @pair_again(probe, pose) else return false
  pair.agrees(@tolerance)
    and fit.stiffness_along(pair, axis) > fit.stiffness_along(probe, axis) / 3.0
}

fn Probes.pairs_at(self, pose: Pose) -> List<Pair> {
  @pairs.filter_map(probe => @pair_again(probe, pose))
}

// Pairs a probe's older patch at another pose, or else its newer one. Either scan may be a
// close-up, and the other's patch may have slid off it.
fn Probes.pair_again(self, probe: Pair, pose: Pose) -> Pair? {
  @scans.pair_for(probe.older, pose)
    else @scans.pair_for_newer(probe.newer, pose.times(@pose.inverse()))
}

fn Probes.slid(self, slide: Vector) -> Pose {
  Pose { turn: Quat.identity(), at: slide }.times(@pose)
}

// Returns how far the probes move on average, to get to `pose`.
fn Probes.slide_to(self, pose: Pose) -> Vector {
  motion = pose.times(@pose.inverse())
  var total = Vector.zero()
  for probe in @pairs {
    total += motion.transform_point(probe.newer.center) - probe.newer.center
  }

  total / F64(probe_count)
}

// Whether `pose` is another match, within reach of this one or of `start`.
fn Probes.is_elsewhere(self, pose: Pose, start: Pose) -> Bool {
  slide = @slide_to(pose)
  slide.length() > least_repeat * @tolerance
    and min(slide.length(), (slide - @slide_to(start)).length()) <= @scans.reach
}

// Whether the turn since `start` has by itself moved most of the probes further than the reach.
fn Probes.have_spun_from(self, start: Pose) -> Bool {
  (motion, slide) = (start.times(@pose.inverse()), @slide_to(start))
  moves = @pairs.map(probe => motion.transform_point(probe.newer.center) - probe.newer.center)
  2 * moves.count(move => (move - slide).length() > @scans.reach) > probe_count
}
