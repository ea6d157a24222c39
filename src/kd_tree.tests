import random
import vectors { vec3 }
import extra/space { Quat }

import ./dig_site { grid }

// Whole coordinates under `spread` give many ties and duplicates when it's small.
fn random_point(edit rng: random.Rng, spread: Int) -> Vector {
  vec3(F64(rng.below(spread)), F64(rng.below(spread)), F64(rng.below(spread)))
}

test "the tree finds what a look at every point finds" (seed: u32) {
  size = each(0, 1, 24, 25, 49, 700)
  spread = each(1, 4, 1000)
  var rng = random.new(seed)
  points = List.filled_by(size, _ => random_point(edit rng, spread))
  tree = KdTree.new(points)
  expect tree.points.sorted_by(p => (p.x, p.y, p.z)) == points.sorted_by(p => (p.x, p.y, p.z))

  for _ in 0..4 {
    to = random_point(edit rng, spread + 2) - 0.5
    squares = points.map(point => (point - to).length_squared()).sorted_by(square => square)
    found = tree.nearest_several(to, 16)
    expect found.map(near => (tree.points[near.index] - to).length_squared())
      == squares.first_items(16)
    expect Set.of(found.map(near => near.index)).size == found.size
    expect tree.nearest(to).map(near => (tree.points[near.index] - to).length_squared())
      == squares.first()
  }
}

test "a point that's out of reach isn't found" {
  tree = KdTree.new([vec3(3.0, 4.0, 0.0)])
  expect tree.nearest(Vector.zero(), 4.9) is none
  expect tree.nearest(Vector.zero(), 5.1) == Neighbor { index: 0, distance_squared: 25.0 }
}

test "of several points, only those within reach are found" {
  tree = KdTree.new(List.filled_by(100, i => vec3(F64(i), 0.0, 0.0)))
  found = tree.nearest_several(Vector.zero(), 16, 2.5)
  expect found.map(near => near.distance_squared) == [0.0, 1.0, 4.0]
}

test "nothing is near a place that isn't finite" {
  tree = KdTree.new(List.filled_by(100, i => vec3(F64(i), 0.0, 0.0)))
  expect tree.nearest(vec3(each(F64.nan(), F64.infinity()), 0.0, 0.0)) is none
}

// Some of these scales underflow, and at the far corner a turn's rounding is near the spacing.
test "neither turned boxes nor a reach change which point is found, at any scale" (seed: u32) {
  var rng = random.new(seed)
  (size, spread) = each((0, 1), (25, 1), (300, 4), (300, 12), (300, 1000))
  (unit, offset) = each((1.0, 0.0), (0.1, 0.0), (1e-162, 0.0), (0.01, 4e6), (0.25, 1e15))
  corner = vec3(offset, offset, offset)
  tree = KdTree.new(List.filled_by(size, _ => random_point(edit rng, spread) * unit + corner))
  angles = vec3(rng.normal(), rng.normal(), rng.normal()) * each(1e-15, 1.0)
  turned = tree.turned_boxes(Mat3.from_quat(Quat.from_rotation_vector(angles)))
  for gap in [0.0, 0.5, 100.0, 1e9, 1e16] {
    to = (random_point(edit rng, spread) + vec3(gap, gap, gap)) * unit + corner
    expect tree.nearest_using(turned, to) == tree.nearest(to)
    if tree.nearest(to, 3.0 * unit) is some(near) { expect near == tree.nearest(to) }
  }
}

test "from far above a tilted sheet, turned boxes rule out nearly all of its leaves" {
  tilt = Mat3.from_quat(Quat.from_rotation_vector(vec3(0.9, -0.4, 0.3)))
  tree = KdTree.new(grid(100, 100).map(point => tilt.apply(point)))
  turned = tree.turned_boxes(tilt.transpose())
  above = vec3(50.0, 50.0, 10_000.0)
  leaves = List.filled_by(tree.leaf_count, leaf => tree.leaf_count + leaf)
  expect leaves.count(node => tree.branch(node, tilt.apply(above)).distance_squared < 1e8) > 500
  expect leaves.count(node => turned.bound(node, above) < 1e8) <= 4
}

test "a column has the points that a look at every point finds" (seed: u32) {
  var rng = random.new(seed)
  tree = KdTree.new(List.filled_by(300, _ => random_point(edit rng, 20)))
  axis = (random_point(edit rng, 20) - 9.5).normalize_or_zero()
  column = Column { middle: random_point(edit rng, 20), axis, radius: 3.3, reach: 12.5 }
  var count = 0
  expect not tree.any_in_column(column, _ => {
    count += 1
    false
  })

  ways = tree.points.map(point => point - column.middle)
  expect count == ways.count(way => way.length() < 12.5 and way.cross(axis).length() <= 3.3)
  expect tree.any_in_column(column, _ => true) == (count > 0)
}

test "a wedge has the points that a look at every point finds" (seed: u32) {
  var rng = random.new(seed)
  tree = KdTree.new(List.filled_by(300, _ => random_point(edit rng, 20)))
  (a, b) = (random_point(edit rng, 5) - 2.0, random_point(edit rng, 5) - 2.0)
  wedge = Wedge { tip: random_point(edit rng, 20), inward: [a, b] }
  var count = 0
  tree.visit_wedge(wedge, 12.5, _ => {
    count += 1
    12.5
  })

  ways = tree.points.map(point => point - wedge.tip)
  expect count == ways.count(way => way.length() < 12.5 and min(way.dot(a), way.dot(b)) >= 0.0)
}
