// Finds whether a scan is held by the wrong face of a thin wall. A wall's own points don't show
// which face was seen. But the ground at its foot is on the scanner's side, and its top is on the
// other. So where a back was matched to a front, the two scans have those on opposite sides.

import parallel

import ./fit
import ./kd_tree { KdTree }
import ./level
import ./pairs { Pair, Scans }
import ./rigid { Pose, Vector }
import ./samples
import ./search
import ./surface { Surface }

// The cosines of 25 and 45 degrees. Ground slopes by less than the first, and a wall by more than
// the second.
const ground_cosine = 0.9
const wall_cosine = 0.707

const sample_size = 500

// Whether walls that agree at `pose` were seen from opposite sides, and the ground wouldn't hold
// the scan there without them. `held` has the pairs that agree.
pub fn could_slide(scans: Scans, pose: Pose, held: [Pair], tolerance: F64) -> Bool {
  // Most beds have no walls, whichever way is up, and finding that takes time.
  [_, _, facing] = pairs.facing_axes(held)
  if held.all(pair => pair.normal().dot(facing).abs() > wall_cosine) { return false }

  up = (level.find_axes(held) else return false).up
  walls = held.filter(pair => pair.normal().dot(up).abs() < wall_cosine)
  ground = held.filter(pair => pair.normal().dot(up).abs() > ground_cosine)
  if walls.is_empty() or holds_in_place(ground, tolerance) { return false }

  back = pose.inverse()
  (older, newer) = (ground_of(scans.older, up), ground_of(scans.newer, back.turn.rotate(up)))
  votes = parallel.map(samples.evenly(walls, min(walls.size, sample_size)), pair => {
    to_older = try way_to(older, pair.older.center)
    to_newer = try way_to(newer, back.transform_point(pair.older.center))
    Vote.of(pair, to_older, pose.turn.rotate(to_newer), up, tolerance)
  })

  has_opposed_wall(votes.filter_map(vote => vote))
}

fn holds_in_place(ground: [Pair], tolerance: F64) -> Bool {
  fit.holds_without_walls(ground)
    and fit.best_motion(ground, tolerance) is some(motion)
    and search.is_small(motion, ground, tolerance)
}

fn ground_of(surface: Surface, up: Vector) -> KdTree {
  KdTree.new(surface.patches.filter_map(patch => {
    if patch.radius > 0.0 and patch.normal.dot(up).abs() > ground_cosine {
      patch.center
    } else {
      none
    }
  }))
}

// Returns the way from a place to the middle of the ground that's nearest to it.
fn way_to(ground: KdTree, place: Vector) -> Vector? {
  edge = ground.points[(try ground.nearest(place)).index]
  around = ground.nearest_several(edge, surface.patch_points)
  var way = Vector.zero()
  for near in around {
    way += (ground.points[near.index] - place) / F64(around.size)
  }

  way
}

// What one place on a wall shows.
data Vote { normal: Vector, is_opposed: Bool }

// Returns none unless both ways lead down the wall to its foot, or both lead up it to its top.
fn Vote.of(pair: Pair, to_older: Vector, to_newer: Vector, up: Vector, tolerance: F64) -> Vote? {
  normal = pair.normal()
  are_clear = [to_older, to_newer].all(way => {
    way.dot(up).abs() > wall_cosine * way.length() and way.dot(normal).abs() > tolerance
  })

  if not are_clear or (to_older.dot(up) > 0.0) != (to_newer.dot(up) > 0.0) { return none }
  Vote { normal, is_opposed: (to_older.dot(normal) > 0.0) != (to_newer.dot(normal) > 0.0) }
}

// Fewer than this may be chance, as at the end of a wall, which has ground on both sides.
const min_votes = 10

// Whether two thirds of the votes are opposed, among the walls that face any one way.
fn has_opposed_wall(votes: [Vote]) -> Bool {
  votes.any(vote => {
    alike = votes.filter(other => other.normal.dot(vote.normal).abs() > ground_cosine)
    opposed = alike.count(other => other.is_opposed)
    opposed >= min_votes and 3 * opposed > 2 * alike.size
  })
}
