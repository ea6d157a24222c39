// Measures how far points are from a scan's surface.

import extra/space { Mat3 }

import ./gaps/gaps { Gaps }
import ./kd_tree { KdTree, TurnedBoxes }
import ./rigid { Vector }
import ./spreads
import ./surface { Patch, Surface }

// A Surface has averaged the scan's points, so this keeps them all, for the sake of fine detail.
pub type Gauge {
  surface: read Surface,
  gaps: Gaps,
  all_points: KdTree,
  level_boxes: TurnedBoxes,
  // Within this distance, the level boxes may cost more time than they save. It changes no answer.
  close_by: F64,
}

// A point is close by if it's within this many of the patches' mean radius.
const close_radii = 20.0

// `surface` has to be made from `points`. Every point is measured to, so leave out any strays.
pub fn Gauge.new(surface: Surface, take points: List<Vector>) -> Gauge {
  require not points.is_empty()

  all_points = KdTree.new(points)
  level_boxes = all_points.turned_boxes(leveling(surface))
  mean_radius = surface.patches.sum(patch => patch.radius) / F64(surface.patches.size)
  close_by = close_radii * mean_radius
  Gauge { surface, gaps: Gaps(surface), all_points, level_boxes, close_by }
}

// Returns a turn to coordinates in which most of the surface is level.
fn leveling(surface: Surface) -> Mat3<F64> {
  [x, y, z] = spreads.facing_axes(surface.patches, patch => patch.normal)
  Mat3 { x, y, z }.transpose()
}

// Returns the distance to a disc around the scan's nearest point, which lies as the surface does
// there. The distance to that point itself would mostly measure the gaps between the samples. Where
// that disc falls short of the ground or is tilted off it, a gap's disc takes its place.
pub fn Gauge.distance_to(self, point: Vector) -> F64 {
  claim result.is_finite() and result >= 0.0

  near = @all_points.nearest(point, @close_by)
    else @all_points.nearest_using(@level_boxes, point)
    else panic("the scan has a point at a finite distance")
  center = @all_points.points[near.index]
  cell = @surface.nearest_center(center).index
  disc = Patch { ..@surface.patches[cell], center }

  to_center = near.distance_squared.sqrt()
  to_disc = min(disc.distance_to_ground(point), to_center)
  is_trusted = not @surface.coverage[cell].is_doubtful()
  noise = @surface.noise()
  is_on_surface = to_center < noise or (is_trusted and to_disc < noise)
  in_gap = if is_on_surface { none } else { @gaps.distance(@surface, point, disc, to_disc) }
  to_ground = in_gap else to_disc

  // The nearest point is surface too.
  if to_ground < to_center { to_ground } else { to_center }
}
