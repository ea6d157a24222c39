// Turns a scan's points into a surface, made of small flat patches.

import parallel
import vectors { vec3 }

import ./cells { Cells }
import ./kd_tree { KdTree, Neighbor }
import ./rigid { Vector }
import ./symmetric { Matrix }

// A disc that stands for the surface around `center`. `normal` has a length of 1, and may point to
// either side. Among dust, or along a wire, there's no surface, and the radius is 0.
pub data Patch { center: Vector, normal: Vector, radius: F64 }

// Each patch is centered on the tree's point of the same index.
pub type Surface { tree: KdTree, pub readonly patches: List<Patch> }

// A patch is fitted to this many points.
pub const patch_points = 16

// Far from the scanner, its lines lie much further apart than the points along them. A patch there
// needs this many points to reach the next line.
const wide_patch_points = 64

// Makes one patch for each cube of side `cell_size` that has any points.
pub fn Surface.new(points: [Vector], cell_size: F64) -> Surface {
  Surface.around(Cells.new(points, cell_size).means())
}

// Makes one patch around each of `centers`, which are the means of a scan's cells.
pub fn Surface.around(take centers: List<Vector>) -> Surface {
  tree = KdTree.new(centers)
  patches = parallel.map(tree.points, center => {
    fit_patch(tree, center, tree.nearest_several(center, patch_points))
      else fit_patch(tree, center, tree.nearest_several(center, wide_patch_points))
      else Patch { center, normal: vec3(0.0, 0.0, 1.0), radius: 0.0 }
  })

  Surface { tree, patches }
}

// Returns the patch whose center is nearest, or none if no center is closer than `reach`.
pub fn Surface.nearest_patch(self, to: Vector, reach: F64 = F64.infinity()) -> Patch? {
  @tree.nearest(to, reach).map(near => @patches[near.index])
}

// Returns how far a point is from the patch's plane, and how far along it from the center.
pub fn Patch.height_and_offset(self, point: Vector) -> (F64, F64) {
  away = point - @center
  (away.dot(@normal).abs(), away.cross(@normal).length())
}

// Returns the distance from a point to the disc.
pub fn Patch.distance_to(self, point: Vector) -> F64 {
  (height, offset) = @height_and_offset(point)
  past_rim = max(offset - @radius, 0.0)
  (height * height + past_rim * past_rim).sqrt()
}

// Returns a patch at `center` that lies as the `neighbors` do, or none unless they form a sheet.
pub fn fit_patch(tree: KdTree, center: Vector, neighbors: [Neighbor]) -> Patch? {
  share = 1.0 / F64(neighbors.size)
  var mean = Vector.zero(), spread = Matrix<3>.zero()
  for near in neighbors {
    away = tree.points[near.index] - center
    mean += away * share
    spread.add_outer([away.x, away.y, away.z], share)
  }

  spread.add_outer([mean.x, mean.y, mean.z], -1.0)
  [thickness, width, length] = spread.eigenpairs()
  is_sheet = width.value > 0.1 * length.value and thickness.value < 0.3 * width.value
  if not is_sheet { return none }

  // This is wide enough to cover the gaps between points that are scattered at random.
  radius = 1.5 * width.value.sqrt()
  [x, y, z] = thickness.direction
  Patch { center, normal: vec3(x, y, z), radius }
}
