// Turns a scan's points into a surface, made of small flat patches.

import math { tau }
import parallel
import vectors { vec3 }

import ./cells { Cells }
import ./gaps/coverage { Coverage }
import ./kd_tree { KdTree, Neighbor }
import ./rigid { Vector, vector_of }
import ./spreads { Spread }
import ./symmetric { Matrix }
import ./weights { Weights }

// A disc that stands for the surface around `center`. `normal` has a length of 1, and may point to
// either side. Among dust, or along a wire, there's no surface, and the radius is 0.
pub data Patch { center: Vector, normal: Vector, radius: F64 }

// Each patch is centered on the tree's point of the same index. `areas` has how much ground each
// stands for.
pub type Surface {
  pub readonly tree: KdTree,
  pub readonly patches: List<Patch>,
  pub readonly areas: Weights,
  pub readonly coverage: List<Coverage>,
  pub readonly cell_size: F64,
}

// A patch is fitted to this many points.
pub const patch_points = 16

// Far from the scanner, its lines lie much further apart than the points along them. A patch there
// needs this many points to reach the next line.
const wide_patch_points = 64

// Makes one patch for each cube of side `cell_size` that has any points.
pub fn Surface.new(points: [Vector], cell_size: F64) -> Surface {
  Surface.around(Cells.new(points, cell_size).means(), cell_size)
}

// Makes one patch around each of `centers`, which are the means of a scan's cells.
pub fn Surface.around(take centers: List<Vector>, cell_size: F64) -> Surface {
  tree = KdTree.new(centers)
  fits = parallel.map(tree.points, center => Fit.around(tree, center, cell_size))
  Surface {
    tree,
    patches: fits.map(fit => fit.patch),
    areas: Weights(fits.map(fit => fit.area)),
    coverage: fits.map(fit => fit.coverage),
    cell_size,
  }
}

// `area` is in faces of a cell.
data Fit { patch: Patch, area: F64, coverage: Coverage }

fn Fit.around(tree: KdTree, center: Vector, cell_size: F64) -> Fit {
  Fit.to(tree, center, tree.nearest_several(center, patch_points), cell_size)
    else Fit.across_lines(tree, center, cell_size)
    else Fit {
      patch: Patch { center, normal: vec3(0.0, 0.0, 1.0), radius: 0.0 },
      area: 1.0,
      coverage: :uneven,
    }
}

// In cells. This takes in enough of the next scan line, if that's up to 12 away.
const line_reach = 16.0

// A dense line that runs along the edges of its cells fills up to four of them side by side. Its
// nearest points then stop short of the next line, so it's fitted by distance instead.
fn Fit.across_lines(tree: KdTree, center: Vector, cell_size: F64) -> Fit? {
  nearest = tree.nearest_several(center, wide_patch_points)
  if Fit.to(tree, center, nearest, cell_size) is some(fit) { return fit }

  reach = line_reach * cell_size
  [_, width, length] = spread_of(tree, center, nearest).eigenpairs()
  if width.value > max_line_width * length.value or furthest_of(nearest) >= reach { return none }
  Fit.to(tree, center, tree.within(center, reach), cell_size)
}

// A patch stands for no more than a square of ten cells a side. Rough ground that's scanned more
// thinly seldom agrees even in its true place, and far from a tripod it would outweigh the rest.
const max_area = 100.0

fn Fit.to(tree: KdTree, center: Vector, neighbors: [Neighbor], cell_size: F64) -> Fit? {
  patch = try fit_patch(tree, center, neighbors)
  area = area_each(tree, center, neighbors, cell_size)
  Fit { patch, area: min(area, max_area), coverage: coverage.of(patch, tree, neighbors, cell_size) }
}

// Shares among the neighbors a disc that's as spread out as they are. That's right at an edge too.
fn area_each(tree: KdTree, center: Vector, neighbors: [Neighbor], cell_size: F64) -> F64 {
  share = 1.0 / F64(neighbors.size)
  var mean = Vector.zero(), mean_square = 0.0
  for near in neighbors {
    mean += (tree.points[near.index] - center) * share
    mean_square += near.distance_squared * share
  }

  tau * share * ((mean_square - mean.length_squared()) / cell_size / cell_size)
}

fn furthest_of(neighbors: [Neighbor]) -> F64 {
  var square = 0.0
  for near in neighbors { square = max(square, near.distance_squared) }
  square.sqrt()
}

// Returns two directions at right angles to `normal` and to each other. They're askew to a level
// grid, so that rounding doesn't decide which side of them its rows are on.
pub fn axes_across(normal: Vector) -> (Vector, Vector) {
  other = if normal.x.abs() < 0.5 { vec3(1.0, 0.3, 0.0) } else { vec3(0.0, 0.3, 1.0) }
  across = normal.cross(other).normalize_or_zero()
  (across, normal.cross(across))
}

// Returns eight directions at right angles to `normal`, at even steps around it.
pub fn ways_across(normal: Vector) -> [Vector; 8] {
  (a, b) = axes_across(normal)
  (c, d) = ((a + b) * cos_45, (b - a) * cos_45)
  [a, c, b, d, -a, -c, -b, -d]
}

// In cells, and as a slope. These allow for noise and for a gentle curve.
const plane_margin = 0.5
const plane_slope = 0.15

// Whether a point may be on the same ground as a plane, `offset` along it from where it was fitted.
pub fn keeps_to_plane(height: F64, offset: F64, cell_size: F64) -> Bool {
  height <= plane_margin * cell_size + plane_slope * offset
}

// In cells. A scan's points may be this far off the ground that they stand for.
const noise_in_cells = 0.4

pub fn Surface.noise(self) -> F64 { noise_in_cells * @cell_size }

// The surface mustn't be empty, and `to` has to be finite.
pub fn Surface.nearest_center(self, to: Vector) -> Neighbor {
  @tree.nearest(to) else panic("the scan has a point at a finite distance")
}

// Returns the patch whose center is nearest, or none if no center is closer than `reach`.
pub fn Surface.nearest_patch(self, to: Vector, reach: F64 = F64.infinity()) -> Patch? {
  @tree.nearest(to, reach).map(near => @patches[near.index])
}

// Returns the patches whose centers are closer than `reach`.
pub fn Surface.patches_within(self, to: Vector, reach: F64) -> List<Patch> {
  @tree.within(to, reach).map(near => @patches[near.index])
}

// Returns how far a point is from the patch's plane, and how far along it from the center.
pub fn Patch.height_and_offset(self, point: Vector) -> (F64, F64) {
  away = point - @center
  (away.dot(@normal).abs(), away.cross(@normal).length())
}

// Whether the patch is within 60 degrees of a plane with this normal, and so isn't a wall on it.
pub fn Patch.is_alongside(self, normal: Vector) -> Bool {
  @radius > 0.0 and @normal.dot(normal).abs() > 0.5
}

// Returns the distance from a point to the disc.
pub fn Patch.distance_to(self, point: Vector) -> F64 {
  (height, offset) = @height_and_offset(point)
  past_rim = max(offset - @radius, 0.0)
  (height * height + past_rim * past_rim).sqrt()
}

// Returns the distance from a point to the ground that the disc stands for. From further away the
// gaps matter less, and a flat disc on curved ground does more harm, so the disc shrinks. Half of
// the radius still covers the gaps of an even grid.
pub fn Patch.distance_to_ground(self, point: Vector) -> F64 {
  (height, _) = @height_and_offset(point)
  Patch { ..self, radius: max(@radius - height, @radius / 2.0) }.distance_to(point)
}

// Returns the normal of the plane that best fits the `neighbors` of `center`.
pub fn plane_normal(tree: KdTree, center: Vector, neighbors: [Neighbor]) -> Vector {
  vector_of(spread_of(tree, center, neighbors).eigenpairs()[0].direction)
}

fn spread_of(tree: KdTree, center: Vector, neighbors: [Neighbor]) -> Matrix<3> {
  Spread.about_mean(neighbors, near => tree.points[near.index] - center).squares
}

// Points form a line if their variance across it is no more than this share of that along it.
const max_line_width = 0.1

// Returns a patch at `center` that lies as the `neighbors` do, or none unless they form a sheet.
pub fn fit_patch(tree: KdTree, center: Vector, neighbors: [Neighbor]) -> Patch? {
  [thickness, width, length] = spread_of(tree, center, neighbors).eigenpairs()
  is_sheet = width.value > max_line_width * length.value and thickness.value < 0.3 * width.value
  if not is_sheet { return none }

  // The first covers the gaps between points that are scattered at random. But where they lie in
  // lines, few of the neighbors may be on the next line, and their spread then says too little.
  (across, along) = (vector_of(width.direction), vector_of(length.direction))
  radius = max(1.5 * width.value.sqrt(), line_gap(tree, center, neighbors, across, along))
  Patch { center, normal: vector_of(thickness.direction), radius }
}

// Returns how far it is to the next scan line, whichever way the lines run. That's the widest gap
// to either side of `center`, in any of four directions within the plane of `a` and `b`.
fn line_gap(tree: KdTree, center: Vector, neighbors: [Neighbor], a: Vector, b: Vector) -> F64 {
  // A line that runs along the side of its cells has points that are side by side. So those under
  // a fifth of the way to the furthest neighbor are skipped.
  var too_near = 0.0
  for near in neighbors { too_near = max(too_near, near.distance_squared / 25.0) }

  var widest = 0.0
  for way in [a, b, (a + b) * cos_45, (a - b) * cos_45] {
    var nearest = F64.infinity()
    for near in neighbors {
      along_way = (tree.points[near.index] - center).dot(way)
      is_that_way = 2.0 * along_way * along_way > near.distance_squared
      if is_that_way and too_near < near.distance_squared < nearest {
        nearest = near.distance_squared
      }
    }

    if nearest.is_finite() { widest = max(widest, nearest) }
  }

  widest.sqrt()
}

pub const cos_45 = 0.5.sqrt()
