// Finds the points of a scan that are nearest to a given place.

import parallel
import sorted
import extra/space { Mat3 }

import ./rigid { Vector }

type Bounds = space.Bounds<F64>

const max_leaf_size = 24

// The tree is balanced, so it needs no links. The root is node 1, node k's children are 2k and
// 2k + 1, and the nodes of each level share `points` equally, in order.
pub type KdTree {
  // These are in the tree's own order, which keeps neighbors together.
  pub readonly points: List<Vector>,
  // The smallest box around each node's points. A scan is a thin sheet, so these rule out far more
  // than the splitting planes would.
  boxes: List<Bounds>,
  leaf_count: Size,
}

// `index` is a position in the tree's `points`.
pub data Neighbor { index: Size, distance_squared: F64 }

// The points have to be finite.
pub fn KdTree.new(take points: List<Vector>) -> KdTree {
  var boxes: List<Bounds> = [Bounds.empty()], width = 1
  loop {
    is_last_level = points.size <= width * max_leaf_size
    starts = List.filled_by(width + 1, part => part_start(part, width, points.size))
    boxes.append(parallel.map_parts(edit points, starts, (part, edit members) => {
      box = Bounds.from_points(members)
      if not is_last_level {
        middle = part_start(2 * part + 1, 2 * width, starts[width]) - starts[part]
        split(edit members, middle, box.size().dominant_axis())
      }

      box
    }))

    if is_last_level { return KdTree { points, boxes, leaf_count: width } }
    width *= 2
  }
}

// Returns where a part begins, when `total` points are shared among `width` parts. `width` is a
// power of two.
fn part_start(part: Int, width: Int, total: Int) -> Int { (part * total) >> width.trailing_zeros() }

fn split(edit points: [Vector], middle: Int, axis: Int) {
  match axis {
    0 => sorted.select_nth(edit points, middle, (a, b) => a.x < b.x)
    1 => sorted.select_nth(edit points, middle, (a, b) => a.y < b.y)
    else => sorted.select_nth(edit points, middle, (a, b) => a.z < b.z)
  }
}

// Returns the nearest point, or none if no point is closer than `reach`.
pub fn KdTree.nearest(self, to: Vector, reach: F64 = F64.infinity()) -> Neighbor? {
  claim if result is some(near) {
    near.distance_squared.is_finite() and near.distance_squared >= 0.0
  }

  var best: Neighbor? = none
  @search(to, reach * reach, no_bound, found => {
    best = found
    found.distance_squared
  })

  best
}

// Returns the `count` nearest points, nearest first, or fewer if no more are closer than `reach`.
pub fn KdTree.nearest_several(
  self,
  to: Vector,
  count: Size,
  reach: F64 = F64.infinity(),
) -> List<Neighbor> {
  require count > 0

  var best = List<Neighbor>()
  best.reserve(count)
  @search(to, reach * reach, no_bound, found => {
    if best.size < count { best.push(found) }
    var at = best.size - 1
    while at > 0 and best[at - 1].distance_squared > found.distance_squared {
      best[at] = best[at - 1]
      at -= 1
    }

    best[at] = found
    if best.size < count { reach * reach } else { best[count - 1].distance_squared }
  })

  best
}

// Returns every point that's closer than `reach`, in no order.
pub fn KdTree.within(self, to: Vector, reach: F64) -> List<Neighbor> {
  var found = List<Neighbor>()
  @search(to, reach * reach, no_bound, near => {
    found.push(near)
    reach * reach
  })

  found
}

// Whether `test` passes any point that's closer than `reach`.
pub inline fn KdTree.any_within(self, to: Vector, reach: F64, test: fn(Neighbor) -> Bool) -> Bool {
  var is_found = false
  @visit(to, reach, near => {
    is_found = test(near)
    if is_found { 0.0 } else { reach }
  })

  is_found
}

// Shows `look` the points that are closer than `reach`, and takes each result as the new reach.
pub inline fn KdTree.visit(self, to: Vector, reach: F64, look: fn(Neighbor) -> F64) {
  @search(to, reach * reach, no_bound, near => look(near).powi(2))
}

// The places within `radius` of the line through `middle` along `axis`, and closer to `middle` than
// `reach`. `axis` has a length of 1.
pub data Column { middle: Vector, axis: Vector, radius: F64, reach: F64 }

// Whether `test` passes the index of any point in the column.
pub inline fn KdTree.any_in_column(self, column: Column, test: fn(Size) -> Bool) -> Bool {
  limit = column.reach * column.reach
  var is_found = false
  @search(
    column.middle,
    limit,
    node => column.bound(@boxes[node]),
    near => {
      is_found = column.offset_of(@points[near.index]) <= column.radius and test(near.index)
      if is_found { 0.0 } else { limit }
    },
  )

  is_found
}

fn Column.offset_of(self, place: Vector) -> F64 { (place - @middle).cross(@axis).length() }

// Rules out a box that's well to the side of the column.
fn Column.bound(self, box: Bounds) -> F64 {
  offset = @offset_of((box.low + box.high) / 2.0)
  if offset > @radius + box.size().length() / 2.0 { F64.infinity() } else { 0.0 }
}

// The places between two planes through `tip`, whose normals point into it.
pub data Wedge { tip: Vector, inward: [Vector; 2] }

// Like `visit`, from the wedge's tip, but only for the points in the wedge.
pub inline fn KdTree.visit_wedge(self, wedge: Wedge, reach: F64, look: fn(Neighbor) -> F64) {
  var limit = reach * reach
  @search(
    wedge.tip,
    limit,
    node => wedge.bound(@boxes[node]),
    near => {
      if wedge.has(@points[near.index]) { limit = look(near).powi(2) }
      limit
    },
  )
}

fn Wedge.has(self, place: Vector) -> Bool { @inward.all(way => (place - @tip).dot(way) >= 0.0) }

// Rules out a box that's wholly behind either plane.
fn Wedge.bound(self, box: Bounds) -> F64 {
  (to_middle, half) = ((box.low + box.high) / 2.0 - @tip, box.size() / 2.0)
  is_outside = @inward.any(way => to_middle.dot(way) + half.dot(way.map(F64.abs)) < 0.0)
  if is_outside { F64.infinity() } else { 0.0 }
}

// A second box around each of a tree's nodes, in the coordinates that `turn` gives. On tilted
// ground the tree's own boxes are mostly air, so from far above, thousands seem nearer than the
// ground is. Boxes that lie as the ground does rule those out.
pub type TurnedBoxes { turn: Mat3<F64>, boxes: List<Bounds> }

// This share is far more than a turn loses to rounding, so the nearest point is never ruled out.
const turn_error = 1e-12

// `turn` has to keep lengths.
pub fn KdTree.turned_boxes(self, turn: Mat3<F64>) -> TurnedBoxes {
  leaves = parallel.filled_by(@leaf_count, leaf => {
    var box = Bounds.empty()
    start = part_start(leaf, @leaf_count, @points.size)
    for index in start..part_start(leaf + 1, @leaf_count, @points.size) {
      box = box.expand_to_point(turn.apply(@points[index]))
    }

    box.expand(turn_error * max(box.low.max_abs_component(), box.high.max_abs_component()))
  })

  var boxes = List.filled(@leaf_count, Bounds.empty()) + leaves
  for node in reverse 1..@leaf_count { boxes[node] = boxes[2 * node].union(boxes[2 * node + 1]) }
  TurnedBoxes { turn, boxes }
}

// Returns a squared distance that none of the node's points is under. `place` is already turned.
// The last term allows for squares that underflow.
inline fn TurnedBoxes.bound(self, node: Int, place: Vector) -> F64 {
  square = (@boxes[node].closest_point(place) - place).length_squared()
  square * (1.0 - turn_error) - F64.smallest_normal()
}

// Returns just what `nearest` does, even in a tie. `turned` has to be made from this tree.
pub fn KdTree.nearest_using(self, turned: TurnedBoxes, to: Vector) -> Neighbor? {
  claim if result is some(near) {
    near.distance_squared.is_finite() and near.distance_squared >= 0.0
  }

  place = turned.turn.apply(to)
  var best: Neighbor? = none
  @search(
    to,
    F64.infinity(),
    node => turned.bound(node, place),
    found => {
      best = found
      found.distance_squared
    },
  )

  best
}

// A node that's still to be searched.
data Branch { node: Int, distance_squared: F64 }

// Calls `visit` for each point whose squared distance is under the limit, and takes its result as
// the new limit. Ties are skipped, which keeps a heap of duplicate points from slowing it down.
// `bound` gives a squared distance that none of a node's points is under. It only skips nodes, and
// mustn't reorder them, since the order decides which of two equally near points is found.
inline fn KdTree.search(
  self,
  to: Vector,
  first_limit: F64,
  bound: fn(Int) -> F64,
  visit: fn(Neighbor) -> F64,
) {
  // Each level leaves one branch here, and a list's size has fewer than 64 bits.
  var pending = [@branch(1, to); 64], pending_count = 1, limit = first_limit
  while pending_count > 0 {
    pending_count -= 1
    var branch = pending[pending_count]
    while branch.distance_squared < limit and branch.node < @leaf_count {
      if bound(branch.node) >= limit { break }
      left = @branch(2 * branch.node, to)
      right = @branch(2 * branch.node + 1, to)
      is_left_nearer = left.distance_squared <= right.distance_squared
      (branch, pending[pending_count]) = if is_left_nearer { (left, right) } else { (right, left) }
      pending_count += 1
    }

    // This is written so that a NaN finds nothing.
    if not branch.distance_squared < limit or bound(branch.node) >= limit { continue }
    leaf = branch.node - @leaf_count
    start = part_start(leaf, @leaf_count, @points.size)
    for index in start..part_start(leaf + 1, @leaf_count, @points.size) {
      distance_squared = (@points[index] - to).length_squared()
      if distance_squared < limit { limit = visit(Neighbor { index, distance_squared }) }
    }
  }
}

fn no_bound(_node: Int) -> F64 { 0.0 }

inline fn KdTree.branch(self, node: Int, to: Vector) -> Branch {
  Branch { node, distance_squared: (@boxes[node].closest_point(to) - to).length_squared() }
}
