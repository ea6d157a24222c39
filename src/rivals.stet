// Finds other poses that a scan could slide to. Where the ground is flat or furrowed, a few walls
// may be all that holds the scan, and a wall that was cut back looks much like one that wasn't
// touched. So a trench that was widened fits against either of its old sides, and both are wrong.

import parallel
import extra/space { Quat }

import ./evidence
import ./fit
import ./level { Axes }
import ./pairs { Pair, Scans, Side }
import ./rigid { Pose, Vector }
import ./samples
import ./search
import ./surface { Surface }

// The sines of 30, 10 and 3 degrees. A slope that's under all three can hardly hold a scan.
const steep = 0.5
const gentle = 0.17
const slight = 0.05

// One for each side of a trench.
const max_slides = 4

// A slide begins close to where it will settle.
const max_rounds = 10

// A rival's walls need only this share of the resistance, since a scanner seldom sees both sides of
// a trench equally well.
const min_resistance_share = 0.25

// Whether the scan has a rival to `pose`. `from_older` has the pairs of the older scan there.
pub fn could_slide(
  scans: Scans,
  pose: Pose,
  from_older: Side,
  tolerance: F64,
  max_misfit: F64,
) -> Bool {
  not find(scans, pose, from_older, tolerance, max_misfit).is_empty()
}

// Returns the poses along the ground at which walls match that don't match at `pose`, and the
// shapes aren't clearly worse.
fn find(scans: Scans, pose: Pose, from_older: Side, tolerance: F64, max_misfit: F64) -> List<Pose> {
  held = from_older.agreeing(tolerance)
  Axes { along, across, up } = level.find_axes(from_older.pairs) else return []

  // A rough bed can't slide, and nearly all of it would have to be tried as a wall.
  flat = held.filter(pair => pair.is_flat(up))
  if flat.size <= held.size / 2 and fit.holds_without_walls(flat) { return [] }

  back = pose.inverse()
  swapped = Scans { older: scans.newer, newer: scans.older, reach: scans.reach }
  patches_per_pair = F64(scans.older.patches.size) / F64(from_older.sample_size)

  // A rough floor would crowd out the steeper walls around it, so those are also tried without it.
  // And a gentle wall among furrows faces many ways, though the scan can only slide in one.
  tracks = [
    Track { ways: [along, across], min_slope: steep },
    Track { ways: [along, across], min_slope: gentle },
    Track { ways: [along, across], min_slope: slight },
    Track { ways: [along], min_slope: gentle },
  ]

  var found = List<Pose>()
  for track in tracks {
    older = unmatched_walls(scans, pose, track, tolerance)
    newer = unmatched_walls(swapped, back, track.turned(back), tolerance)
    walls = Scans { older, newer, reach: scans.reach }
    wall_pairs = walls.pair_up(pose, search.rough_sample).all()
    for slide in likeliest_slides(wall_pairs, track, tolerance) {
      start = Pose { turn: Quat.identity(), at: slide }.times(pose)
      other = search.refine(scans, start, tolerance, max_rounds)
      gained = walls.pair_older(other, older.patches.size).agreeing(tolerance)
      if gained.is_empty() { continue }
      needed = min_resistance_share * patches_per_pair * resistance(held, slide)
      if resistance(gained, slide) < needed { continue }

      here = Misfits.of(from_older, up, slide, tolerance)
      there = Misfits.of(scans.pair_older(other, from_older.sample_size), up, slide, tolerance)
      if not there.are_clearly_worse(here, max_misfit) { found.push(other) }
    }
  }

  found
}

// As shares of the tolerance. `walls` is for those that face along a slide.
data Misfits { flat: F64, walls: F64 }

// Rough faces that differ cross each other, and the parts that agree would hide how much. So this
// takes in wider gaps too.
fn Misfits.of(side: Side, up: Vector, slide: Vector, tolerance: F64) -> Misfits {
  close = side.agreeing(3.0 * tolerance)
  Misfits {
    flat: evidence.misfit_facing(close, up) / tolerance,
    walls: evidence.misfit_facing(close, slide.normalize_or_zero()) / tolerance,
  }
}

// Of two wrong fits, one can have up to twice the other's misfit by chance.
fn Misfits.are_clearly_worse(self, other: Misfits, max_misfit: F64) -> Bool {
  @flat > 2.0 * other.flat + max_misfit or @walls > 2.0 * other.walls + max_misfit
}

// The directions that a slide may take, which are at right angles, and how steeply a surface has to
// stand in its way to be a wall.
data Track { ways: List<Vector>, min_slope: F64 }

fn Track.turned(self, pose: Pose) -> Track {
  Track { ..self, ways: @ways.map(way => pose.turn.rotate(way)) }
}

// Returns the part of `normal` that lies along the track.
fn Track.part_of(self, normal: Vector) -> Vector {
  var part = Vector.zero()
  for way in @ways { part += way * way.dot(normal) }
  part
}

fn Track.is_wall(self, normal: Vector) -> Bool { @part_of(normal).length() > @min_slope }

// Returns the older scan's walls that the newer one doesn't agree with. With the flat ground gone,
// a wall pairs with the next wall, and not with the floor at its foot.
fn unmatched_walls(scans: Scans, pose: Pose, track: Track, tolerance: F64) -> Surface {
  unmatched = parallel.filter(scans.older.patches, patch => {
    if patch.radius == 0.0 or not track.is_wall(patch.normal) { return false }
    pair = scans.pair_for(patch, pose) else return true
    not pair.agrees(tolerance)
  })

  Surface.around(unmatched.map(patch => patch.center), scans.older.cell_size)
}

// How hard the pairs resist a slide. Noise tilts each scan's patches differently, so it cancels.
fn resistance(found: [Pair], slide: Vector) -> F64 {
  found.sum(pair => pair.older.normal.dot(slide) * pair.newer.normal.dot(slide))
}

const trial_count = 32

// Returns the shifts along the track that would each close many of the pairs' gaps.
fn likeliest_slides(found: [Pair], track: Track, tolerance: F64) -> List<Vector> {
  var votes = found.filter(pair => track.is_wall(pair.normal())).map(pair => {
    across = track.part_of(pair.normal())
    across * (-pair.gap() / across.length_squared())
  })

  var slides = List<Vector>()
  while slides.size < max_slides and not votes.is_empty() {
    trials = samples.evenly(votes, trial_count)
    best = trials.max_by(trial => votes.count(vote => is_like(vote, trial, tolerance)))
      else panic("there are trials")
    alike = votes.filter(vote => is_like(vote, best, tolerance))
    var mean = Vector.zero()
    for vote in alike { mean += vote / F64(alike.size) }
    slides.push(mean)
    votes.retain(vote => not is_like(vote, best, tolerance))
  }

  slides
}

// A rough wall's normals scatter, so its votes do too, and more so for a longer slide.
fn is_like(vote: Vector, slide: Vector, tolerance: F64) -> Bool {
  (vote - slide).length() <= tolerance + 0.3 * slide.length()
}
