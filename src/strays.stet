// Finds the points of a scan that aren't part of its surface, such as dust, rain and reflections.
// The surface is whatever can be reached in short steps from the points that are plainly ground.

import parallel
import vectors { vec3 }

import ./cells
import ./kd_tree { Column, KdTree, Neighbor }
import ./rigid { Vector, vector_of }
import ./spreads { Spread }
import ./surface

// A point is judged by this many others, so a clump needs more than this to be ground by itself.
const neighbor_count = 16

// In tolerances. A cell is two wide, so this spans the gaps along a peg or a ridge.
const short_step = 5.0

// In tolerances. Where dense ground gives way to thin, the first thin points are as lonely as
// strays. But they're level with the ground, so a step to such a point may be this long.
const long_step = 30.0

// Returns the strays among `points`, which are the means of a scan's cells.
pub fn find(take points: List<Vector>, tolerance: F64) -> List<Vector> {
  if points.size <= neighbor_count { return points }
  scan = Scan.new(points, tolerance)
  Outliers { apart, unreached } = Outliers.of(scan)
  ground = Set.of(overlooked_ground(apart, scan).map(cells.key_of))
  unreached.filter(point => not ground.has(cells.key_of(point)))
}

// Under grid strings, thin ground has only the strings for neighbors. So this returns the points of
// `apart` that are ground by themselves, where much of that has nothing over or under it. Dust has
// ground under it.
fn overlooked_ground(apart: [Vector], whole: Scan) -> List<Vector> {
  if apart.size <= neighbor_count { return [] }
  rest = Scan.new(apart, whole.tolerance)
  is_only_layer = parallel.filled_by(apart.size, i => {
    around = rest.neighborhoods[i]
    around.is_flat and not whole.overlies(rest.tree.points[i], around)
  })

  sheets = parallel.filter(rest.tree.points, point => {
    neighbors = rest.tree.nearest_several(point, neighbor_count)
    level_with = neighbors.count(near => {
      height = (point - rest.tree.points[near.index]).dot(rest.neighborhoods[near.index].normal)
      is_only_layer[near.index] and height.abs() < 2.0 * whole.tolerance
    })

    level_with > neighbor_count / 3
  })

  if sheets.size <= neighbor_count { return [] }
  strays = Set.of(Outliers.of(Scan.new(sheets, whole.tolerance)).unreached.map(cells.key_of))
  sheets.filter(point => not strays.has(cells.key_of(point)))
}

// Whether any of the scan is over or under a point of a sheet, to within a third of its spacing.
fn Scan.overlies(self, point: Vector, sheet: Neighborhood) -> Bool {
  radius = 0.15 * sheet.radius
  column = Column { middle: point, axis: sheet.normal, radius, reach: F64.infinity() }
  @tree.any_in_column(column, other => {
    (@tree.points[other] - point).dot(sheet.normal).abs() > short_step * @tolerance
  })
}

// The points that are over a step from any that's plainly ground, and those of them that no chain
// of steps reaches either.
data Outliers { apart: List<Vector>, unreached: List<Vector> }

fn Outliers.of(scan: Scan) -> Outliers {
  var plain = List<Vector>()
  for i, point in scan.tree.points {
    if scan.is_plainly_ground(i) { plain.push(point) }
  }

  if plain.is_empty() {
    return Outliers { apart: scan.tree.points, unreached: scan.tree.points }
  }

  ground = Ground { scan, tree: KdTree.new(plain) }

  // Nearly every point is within one step of the ground, and those can be settled in parallel.
  first_steps = parallel.filled_by(scan.tree.points.size, i => ground.first_step(i))
  var apart = List<Vector>()
  for i, step in first_steps {
    if step is none { apart.push(scan.tree.points[i]) }
  }

  var search = Search.new(apart, ground)
  for i, first_step in first_steps {
    if first_step is some(step) { search.spread(scan.foothold(scan.tree.points[i], step)) }
  }

  Outliers { apart, unreached: search.unreached.filter_map(stray => stray?.foothold.point) }
}

// Each neighborhood is around the tree's point of the same index.
type Scan { tree: KdTree, neighborhoods: List<Neighborhood>, tolerance: F64 }

fn Scan.new(take points: List<Vector>, tolerance: F64) -> Scan {
  tree = KdTree.new(points)
  neighborhoods = parallel.map(tree.points, center => {
    // The nearest of them is the center itself.
    Neighborhood.of(tree, center, tree.nearest_several(center, neighbor_count + 1)[1..])
  })

  Scan { tree, neighborhoods, tolerance }
}

data Neighborhood {
  // The index of the furthest neighbor, and the distance to it.
  furthest: Size,
  radius: F64,
  // The directions to the neighbors are about 10 degrees from one plane, or less. A line is flat.
  is_flat: Bool,
  normal: Vector,
  // Those directions nearly cancel out.
  is_balanced: Bool,
}

fn Neighborhood.of(tree: KdTree, center: Vector, neighbors: [Neighbor]) -> Neighborhood {
  ways =
    Spread.about_origin(neighbors, near => (tree.points[near.index] - center).normalize_or_zero())
  last = neighbors[neighbors.size - 1]
  thickness = ways.squares.eigenpairs()[0]
  Neighborhood {
    furthest: last.index,
    radius: last.distance_squared.sqrt(),
    is_flat: thickness.value < 0.03,
    normal: vector_of(thickness.direction),
    is_balanced: ways.mean.length() < 0.3,
  }
}

// Whether the point is in a crowd, or else in the midst of an even sheet or line.
fn Scan.is_plainly_ground(self, index: Size) -> Bool {
  own = @neighborhoods[index]
  if own.radius <= short_step * @tolerance { return true }

  // A stray's neighbors can lie flat by chance, above all if many are on denser ground. So the
  // furthest of them has to be on the same kind of sheet.
  other = @neighborhoods[own.furthest]
  own.is_flat and own.is_balanced and other.is_flat and own.radius <= 2.0 * other.radius
}

// On an even grid, this share of the radius is a third more than the spacing.
fn Scan.step(self, index: Size) -> F64 {
  max(short_step * @tolerance, 0.6 * @neighborhoods[index].radius)
}

fn Scan.step_at(self, point: Vector) -> F64 {
  @step((@tree.nearest(point) else panic("the point is in the scan")).index)
}

// A point of the surface. Whatever is within `step` of it is surface too, and so is whatever is
// level with the ground and within `level_step`.
data Foothold { point: Vector, step: F64, level_step: F64 }

// Twice the step gets from one scan line to the next.
fn Scan.foothold(self, point: Vector, step: F64) -> Foothold {
  Foothold { point, step, level_step: max(long_step * @tolerance, 2.0 * step) }
}

// The tree has the points that are plainly ground. There's at least one.
type Ground { scan: read Scan, tree: KdTree }

fn Ground.nearest(self, to: Vector) -> Neighbor { @tree.nearest(to) else panic("there is ground") }

// Returns the step of the ground that's nearest to a point, if the point is within it.
fn Ground.first_step(self, index: Size) -> F64? {
  if @scan.is_plainly_ground(index) { return @scan.step(index) }
  near = @nearest(@scan.tree.points[index])
  step = @scan.step_at(@tree.points[near.index])
  if near.distance_squared <= step * step { step } else { none }
}

// A point that may be a stray, and the foothold that it will be if it's reached.
data Candidate { foothold: Foothold, is_level: Bool }

// A point takes its steps from the nearest ground, or else dust could bridge its own wide gaps. But
// a level point may be on thinner ground than that.
fn Ground.candidate(self, point: Vector) -> Candidate {
  base = @tree.points[@nearest(point).index]
  var foothold = @scan.foothold(point, @scan.step_at(base))
  is_level = @is_level(point, base)
  if is_level { foothold.step = max(foothold.step, @scan.step_at(point)) }
  Candidate { foothold, is_level }
}

// Whether `point` lies along the ground rather than over it. `base` is the nearest ground, but that
// may be the side of a bone. So the plane is fitted to the ground that's nearest to 27 places in
// and around the point, among which a small, dense thing counts for little.
fn Ground.is_level(self, point: Vector, base: Vector) -> Bool {
  look = 3.0 * (point - base).length() + long_step * @scan.tolerance
  around = List.filled_by(27, i => {
    way = vec3(F64(i % 3 - 1), F64(i / 3 % 3 - 1), F64(i / 9 - 1)).normalize_or_zero()
    @nearest(point + way * look)
  })

  patch = surface.fit_patch(@tree, base, around) else return false
  (over_base, offset) = patch.height_and_offset(point)
  over_all = around.sum(near => (point - @tree.points[near.index]).dot(patch.normal)) / 27.0
  max(over_base, over_all.abs()) <= short_step * @scan.tolerance + offset / 3.0
}

// `unreached` has a place for each of the tree's points, which is emptied when that's reached.
type Search { tree: KdTree, unreached: List<Candidate?> }

fn Search.new(take points: List<Vector>, ground: Ground) -> Search {
  tree = KdTree.new(points)
  unreached: List<Candidate?> = parallel.map(tree.points, point => ground.candidate(point))
  Search { tree, unreached }
}

// Takes every chain of steps that leads from `start`.
fn Search.spread(edit self, start: Foothold) {
  var pending: List<Foothold> = [start]
  while pending.pop() is some(from) {
    // Only the nearest few are tried, so that a thicket beside thin ground doesn't take forever.
    for near in @tree.nearest_several(from.point, neighbor_count, max(from.step, from.level_step)) {
      to = @unreached[near.index] else continue
      if to.is_level or near.distance_squared <= from.step * from.step {
        pending.push(to.foothold)
        @unreached[near.index] = none
      }
    }
  }
}
