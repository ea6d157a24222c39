// Measures how far points are from a scan's surface.

import extra/space { Mat3 }

import ./kd_tree { KdTree, TurnedBoxes }
import ./rigid { Vector, vector_of }
import ./surface { Patch, Surface }
import ./symmetric { Matrix }

// A Surface has averaged the scan's points, so this keeps them all, for the sake of fine detail.
pub type Gauge {
  surface: read Surface,
  all_points: KdTree,
  level_boxes: TurnedBoxes,
  // Within this distance, the level boxes may cost more time than they save. It changes no answer.
  close_by: F64,
}

// `surface` has to be made from `points`. Every point is measured to, so leave out any strays.
pub fn Gauge.new(surface: Surface, take points: List<Vector>) -> Gauge {
  require not points.is_empty()

  all_points = KdTree.new(points)
  level_boxes = all_points.turned_boxes(leveling(surface))
  mean_radius = surface.patches.sum(patch => patch.radius) / F64(surface.patches.size)
  Gauge { surface, all_points, level_boxes, close_by: 20.0 * mean_radius }
}

// Returns a turn to coordinates in which most of the surface is level.
fn leveling(surface: Surface) -> Mat3<F64> {
  var facing = Matrix<3>.zero()
  for patch in surface.patches {
    facing.add_outer([patch.normal.x, patch.normal.y, patch.normal.z], 1.0)
  }

  [x, y, z] = facing.eigenpairs()
  axes = Mat3 { x: vector_of(x.direction), y: vector_of(y.direction), z: vector_of(z.direction) }
  axes.transpose()
}

// Returns the distance to a disc around the scan's nearest point, which lies as the surface does
// there. The distance to that point itself would mostly measure the gaps between the samples.
pub fn Gauge.distance_to(self, point: Vector) -> F64 {
  claim result.is_finite() and result >= 0.0

  near = @all_points.nearest(point, @close_by)
    else @all_points.nearest_using(@level_boxes, point)
    else panic("the scan has a point at a finite distance")
  center = @all_points.points[near.index]
  patch = @surface.nearest_patch(center) else panic("the point's cell has a patch")
  disc = Patch { ..patch, center }

  // From further away the gaps matter less, and a flat disc on curved ground does more harm. Half
  // of the radius still covers the gaps of an even grid.
  (height, _) = disc.height_and_offset(point)
  to_disc =
    Patch { ..disc, radius: max(disc.radius - height, disc.radius / 2.0) }.distance_to(point)

  // A disc is never further than its own center, though rounding could make it seem so.
  to_center = near.distance_squared.sqrt()
  if to_disc < to_center { to_disc } else { to_center }
}
