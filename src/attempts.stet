// Searches for the newer scan's pose, and judges whether what was found can be trusted.

import ../digalign { Options, Problem }
import ./evidence { Evidence }
import ./faces
import ./hold { Hold }
import ./pairs { Pairing, Scans }
import ./repeats
import ./rigid { Pose, Transform, Vector }
import ./rivals
import ./search

// A start that's within reach settles in ten rounds or so.
const max_rounds = 50

// The best pose that the search found, and what was measured there.
pub data Attempt { pose: Pose, evidence: Evidence, is_settled: Bool }

pub fn locate(scans: Scans, start: Transform, options: Options) -> Attempt {
  middle = scans.newer.patches[scans.newer.patches.size / 2]
  first_pose = start.to_pose(middle.center) else panic("the start is nearly rigid")
  found = search.best_pose(scans, first_pose, options.tolerance, max_rounds)
  Attempt {
    pose: found.pose,
    evidence: weigh(scans, first_pose, found.pose, options),
    is_settled: found.is_settled,
  }
}

fn weigh(scans: Scans, start: Pose, pose: Pose, options: Options) -> Evidence {
  pairing = scans.pair_up(pose, search.fine_sample)
  support = Evidence.of(pairing, scans.pair_by_area(pose, search.area_sample), options.tolerance)
  is_loose = could_slide(scans, start, pose, pairing, support, options)
  if is_loose { Evidence { ..support, firmness: 0.0 } } else { support }
}

// However firm the ground is at `pose`, nothing holds the scan if it could slide until other walls,
// the other face of a wall or another repeat match.
fn could_slide(
  scans: Scans,
  start: Pose,
  pose: Pose,
  pairing: Pairing,
  support: Evidence,
  options: Options,
) -> Bool {
  Options { tolerance, max_misfit, .. } = options
  if rivals.could_slide(scans, pose, pairing.from_older, tolerance, max_misfit) { return true }

  // These are refused anyway, and on ground that isn't firm, every slide would pass for a repeat.
  if support.overlap < options.min_overlap or support.firmness < options.min_firmness {
    return false
  }

  held = pairing.agreeing(tolerance)
  faces.could_slide(scans, pose, held, tolerance)
    or repeats.could_slide(scans, start, pose, held, tolerance, max_misfit)
}

// Ground that's firm in itself may not hold the unmarked points. The attempt then has the firmness
// at the loosest of them.
pub fn holding(unmarked: [Vector], scans: Scans, attempt: Attempt, options: Options) -> Attempt {
  claim identical(result.pose, attempt.pose) and result.is_settled == attempt.is_settled
  claim identical(result.evidence.overlap, attempt.evidence.overlap)
  claim identical(result.evidence.misfit, attempt.evidence.misfit)

  // The attempt is left as it is, unless it's firm in itself and an unmarked point isn't held.
  claim if attempt.evidence.firmness >= options.min_firmness
      and not are_held(
        unmarked,
        Transform.of(attempt.pose),
        hold_at(scans, attempt.pose, options),
        options,
      ) {
    not result.evidence.firmness >= options.min_firmness
  } else {
    identical(result, attempt)
  }

  if unmarked.is_empty() or not attempt.evidence.firmness >= options.min_firmness { return attempt }

  transform = Transform.of(attempt.pose)
  places = unmarked.map(position => transform.apply(position))
  firmness = hold_at(scans, attempt.pose, options).shortfall(places, options.min_firmness)
    else return attempt
  Attempt { ..attempt, evidence: Evidence { ..attempt.evidence, firmness } }
}

pub fn hold_at(scans: Scans, pose: Pose, options: Options) -> Hold {
  found = scans.pair_up(pose, search.fine_sample).all()
  Hold.new(scans.older, found.filter(pair => pair.agrees(options.tolerance)))
}

// A scan that can slide seldom settles, so that's reported first, as the cause.
pub fn refusal(support: Evidence, is_settled: Bool, options: Options) -> Problem? {
  if not support.overlap >= options.min_overlap { return :too_little_overlap(support.overlap) }
  if not support.firmness >= options.min_firmness { return :could_slide(support.firmness) }
  if not support.misfit <= options.max_misfit { return :shapes_differ(support.misfit) }
  if is_settled { none } else { :unsettled }
}

pub spec fn are_held(
  unmarked: [Vector],
  transform: Transform,
  hold: Hold,
  options: Options,
) -> Bool {
  every position in unmarked { hold.holds(transform.apply(position), options.min_firmness) }
}
