// Measures how far points are from a scan's surface.

import ./kd_tree { KdTree }
import ./rigid { Vector }
import ./surface { Patch, Surface }

// A Surface has averaged the scan's points, so this keeps them all, for the sake of fine detail.
pub type Gauge { surface: read Surface, all_points: KdTree }

// `surface` has to be made from `points`. Every point is measured to, so leave out any strays.
pub fn Gauge.new(surface: Surface, take points: List<Vector>) -> Gauge {
  require not points.is_empty()

  Gauge { surface, all_points: KdTree.new(points) }
}

// Returns the distance to a disc around the scan's nearest point, which lies as the surface does
// there. The distance to that point itself would mostly measure the gaps between the samples.
pub fn Gauge.distance_to(self, point: Vector) -> F64 {
  claim result.is_finite() and result >= 0.0

  near = @all_points.nearest(point) else panic("the scan has a point at a finite distance")
  center = @all_points.points[near.index]
  patch = @surface.nearest_patch(center) else panic("the point's cell has a patch")
  disc = Patch { ..patch, center }

  // From further away the gaps matter less, and a flat disc on curved ground does more harm. Half
  // of the radius still covers the gaps of an even grid.
  (height, _) = disc.height_and_offset(point)
  to_disc =
    Patch { ..disc, radius: max(disc.radius - height, disc.radius / 2.0) }.distance_to(point)

  // A disc is never further than its own center, though rounding could make it seem so.
  to_center = near.distance_squared.sqrt()
  if to_disc < to_center { to_disc } else { to_center }
}
