// Judges how far a patch can be trusted to stand for the ground around it.

import math { tau }

import ../kd_tree { KdTree, Neighbor }
import ../surface { Patch }

pub type Coverage =
  // It's in the midst of a sheet.
  | solid
  // It reaches at least halfway to the next points, all round.
  | enough
  // It lies as its neighbors do, but they're mostly to one side, as at the edge of a close-up.
  | lopsided
  // Its neighbors aren't one sheet, as beside a peg.
  | uneven

// Whether there may be ground beside the patch that it misses.
pub fn Coverage.is_doubtful(self) -> Bool { self is :lopsided | :uneven }

// As shares of a patch's radius, these are the furthest that its rim may be from a neighbor. Where
// two strings cross, the rim is 0.64 from both somewhere, so that isn't solid.
const solid_rim_gap = 0.6
const max_rim_gap = 0.75

// `patch` was fitted to the `neighbors`.
pub fn of(patch: Patch, tree: KdTree, neighbors: [Neighbor], cell_size: F64) -> Coverage {
  (across, along) = surface.axes_across(patch.normal)
  var squares = [F64.infinity(); 9]
  for near in neighbors {
    way = tree.points[near.index] - patch.center
    (x, y, height) = (way.dot(across), way.dot(along), way.dot(patch.normal).abs())
    if not surface.keeps_to_plane(height, (x * x + y * y).sqrt(), cell_size) { return :uneven }
    for i, (rim_x, rim_y) in rim {
      square = (x - rim_x * patch.radius).powi(2) + (y - rim_y * patch.radius).powi(2)
      squares[i] = if square < squares[i] { square } else { squares[i] }
    }
  }

  rim_gap = (squares.max() else panic("there are nine")).sqrt() / patch.radius
  if rim_gap > max_rim_gap or is_crowded_out(tree, neighbors, cell_size) { return :lopsided }
  if rim_gap < solid_rim_gap { :solid } else { :enough }
}

// Nine places around a circle of radius 1.
const rim = places_on_rim()

fn places_on_rim() -> [(F64, F64); 9] {
  var places = [(0.0, 0.0); 9]
  for i in 0..9 {
    places[i] = ((tau * F64(i) / 9.0).cos(), (tau * F64(i) / 9.0).sin())
  }

  places
}

// In cells. Ground is thin if its points are further apart than this.
pub const thin_spacing = 3.0

// On even ground, the furthest neighbor's squared distance is at least this many times the squared
// spacing.
const min_extent = 2.0

// Two neighbors are close if their squared distance is under the squared spacing by this factor.
// One such pair may be chance.
const close_factor = 9.0
const min_close_pairs = 2

// Whether something far denser than the ground is among the nearest neighbors, which are in order
// from the center itself. They then end too soon, or some are too close together.
fn is_crowded_out(tree: KdTree, neighbors: [Neighbor], cell_size: F64) -> Bool {
  if neighbors.size != surface.patch_points { return false }
  spacing_squared = neighbors[2].distance_squared
  if neighbors[neighbors.size - 1].distance_squared < min_extent * spacing_squared { return true }
  if spacing_squared < (thin_spacing * cell_size).powi(2) { return false }

  var close_pairs = 0
  for i, near in neighbors {
    close_pairs += neighbors[..i].count(other => {
      between = tree.points[near.index] - tree.points[other.index]
      between.length_squared() < spacing_squared / close_factor
    })
  }

  close_pairs >= min_close_pairs
}
