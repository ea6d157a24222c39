// Refines a rough alignment by trimmed closest-point matching.

import parallel
import sorted

import ./fit
import ./pairs { Pair, Scans }
import ./rigid { Pose, Vector }
import ./samples

// At first a wide gap may be changed ground, or may be just the feature that would pull the scans
// together. Keeping many pairs finds the features, and keeping few ignores a large dig. So the
// search makes a run from each of these shares, down through the rest, and takes the best.
const kept_shares = [1.0, 0.75, 0.5, 0.25, 0.0]

// These are the patches sampled from each scan, for those runs and then for the final one.
pub const rough_sample = 2000
pub const fine_sample = 50_000

// This many measure a share of a scan's area to within about a hundredth.
pub const area_sample = 10_000

// `is_settled` is false if the scan was still moving when the rounds ran out.
pub data Found { pose: Pose, is_settled: Bool }

// Returns the pose near `start` at which the most ground agrees to within `tolerance`.
pub fn best_pose(scans: Scans, start: Pose, tolerance: F64, max_rounds: Size) -> Found {
  by_patch = Stage.rough(tolerance, max_rounds)
  best = by_patch.best_of_runs(scans, start)

  // Dense ground shows the most detail, but may be just what was dug. So an uneven scan is searched
  // again by area.
  if max(scans.older.areas.unevenness(), scans.newer.areas.unevenness()) > max_unevenness {
    by_area = Stage { ..by_patch, is_by_area: true }
    other = by_area.best_of_runs(scans, start)
    to_beat = clearly_more * agreeing_area(scans, best, tolerance)
    if agreeing_area(scans, other, tolerance) > to_beat { return by_area.finish(scans, other) }
  }

  by_patch.finish(scans, best)
}

// An even scan has a few hundredths, from its slopes and by chance.
const max_unevenness = 0.05

// Two poses that match the same ground differ by less than this.
const clearly_more = 1.05

// A pair counts for less as its gap nears the tolerance. Thin ground curves more between the two
// centers, so it's allowed a wider gap, or else it would count for less than its area.
fn agreeing_area(scans: Scans, pose: Pose, tolerance: F64) -> F64 {
  scans.pair_by_area(pose, area_sample).all().sum(pair => {
    (_, offset) = pair.older.height_and_offset(pair.newer.center)
    max(1.0 - (pair.gap() / max(tolerance, 0.2 * offset)).powi(2), 0.0)
  })
}

fn Stage.finish(self, scans: Scans, start: Pose) -> Found {
  Stage { ..self, sample_size: fine_sample, precision: 0.005 * @tolerance }.run(scans, start)
}

fn Stage.best_of_runs(self, scans: Scans, start: Pose) -> Pose {
  var candidates = List<Pose>()
  for first in 0..kept_shares.size {
    var pose = start
    for kept_share in kept_shares[first..] {
      pose = Stage { ..self, kept_share }.run(scans, pose).pose
    }

    candidates.push(pose)
    candidates.push(@run(scans, @best_regional_fit(scans, pose)).pose)
  }

  candidates.max_by(pose => @agreement(@pairs(scans, pose), Pose.identity()))
    else panic("there are candidates")
}

// Returns the pose that best fits the ground that already agrees at `start`.
pub fn refine(scans: Scans, start: Pose, tolerance: F64, max_rounds: Size) -> Pose {
  Stage.rough(tolerance, max_rounds).run(scans, start).pose
}

// Counts the pairs that would agree if `motion` moved the newer scan. A close one counts for far
// more, so that half of the ground matching well beats all of it matching loosely.
fn Stage.agreement(self, found: [Pair], motion: Pose) -> F64 {
  var total = 0.0
  for pair in found {
    gap = (motion.transform_point(pair.newer.center) - pair.older.center).dot(pair.normal())
    total += 1.0 / (1.0 + (gap / @close_gap(pair)).powi(2))
  }

  total
}

// Thin ground never matches as closely as dense ground, so a search by area asks less of it.
fn Stage.close_gap(self, pair: Pair) -> F64 {
  if not @is_by_area { return 0.2 * @tolerance }
  (0.03 * max(pair.older.radius, pair.newer.radius)).clamp(0.2 * @tolerance, @tolerance)
}

const region_count = 32

// Trimming can settle on a tilt that splits the difference between dug and untouched ground. But
// a small region is likely to be all one or the other. So this fits regions of an eighth of the
// pairs each, and returns the pose that suits the whole scan best.
fn Stage.best_regional_fit(self, scans: Scans, pose: Pose) -> Pose {
  found = @pairs(scans, pose)
  if found.is_empty() { return pose }

  motions = parallel.filled_by(region_count, region => {
    middle = found[samples.index_at(region, found.size, region_count)].newer.center
    fit.best_motion(nearest_pairs(found, middle, found.size / 8), scans.reach)
  })

  best = motions.filter_map(motion => motion).max_by(motion => @agreement(found, motion))
  (best else return pose).times(pose)
}

fn nearest_pairs(found: [Pair], to: Vector, count: Size) -> List<Pair> {
  var ranked = List.filled_by(found.size, i => ((found[i].newer.center - to).length_squared(), i))
  sorted.select_nth(edit ranked, count, (a, b) => a.0 < b.0)
  ranked[..count].map(((_, i)) => found[i])
}

// Rounds of pairing and fitting that all trim in the same way.
data Stage {
  sample_size: Size,
  is_by_area: Bool = false,
  // At 0, only the pairs within the tolerance are kept.
  kept_share: F64 = 0.0,
  tolerance: F64,
  // Two poses that are closer than this count as the same.
  precision: F64,
  max_rounds: Size,
}

fn Stage.rough(tolerance: F64, max_rounds: Size) -> Stage {
  Stage { sample_size: rough_sample, tolerance, precision: 0.05 * tolerance, max_rounds }
}

fn Stage.pairs(self, scans: Scans, pose: Pose) -> List<Pair> {
  if @is_by_area { return scans.pair_by_area(pose, @sample_size).all() }
  scans.pair_up(pose, @sample_size).all()
}

fn Stage.run(self, scans: Scans, start: Pose) -> Found {
  var pose = start, earlier = List<Pose>()
  for _ in 0..@max_rounds {
    found = @pairs(scans, pose)
    motion = fit.best_motion(found, @cutoff(found)) else break
    earlier.push(pose)
    pose = motion.times(pose)

    // A few pairs may swap partners forever, so coming back to any earlier pose is an end too.
    if earlier.any(other => is_small(other.times(pose.inverse()), found, @precision)) {
      return Found { pose, is_settled: true }
    }
  }

  Found { pose, is_settled: false }
}

// Returns the gap at which a pair is discarded.
fn Stage.cutoff(self, found: [Pair]) -> F64 {
  rank = (@kept_share * F64(found.size)).to_int() else panic("a share is from 0 to 1")
  if rank == 0 { return @tolerance }
  var gaps = found.map(pair => pair.gap().abs())
  sorted.select_nth(edit gaps, rank - 1, (a, b) => a < b)
  gaps[rank - 1] + @tolerance
}

pub fn is_small(motion: Pose, found: [Pair], limit: F64) -> Bool {
  found.all(
    pair => (motion.transform_point(pair.newer.center) - pair.newer.center).length() < limit
  )
}
