// Measures how a set of points, or of directions, is spread in space. Each function is given any
// list, and a way to get a vector from each item.

import ./rigid { Vector, vector_of }
import ./symmetric { Matrix }

// The eigenvalues of `squares` are mean squares along its axes.
pub data Spread { mean: Vector, squares: Matrix<3> }

pub inline fn Spread.about_origin<T>(items: [T], vector_for: fn(T) -> Vector) -> Spread {
  share = 1.0 / F64(items.size)
  var mean = Vector.zero(), squares = Matrix<3>.zero()
  for item in items {
    v = vector_for(item)
    mean += v * share
    squares.add_outer([v.x, v.y, v.z], share)
  }

  Spread { mean, squares }
}

// Give this the ways from a place among the points. At survey coordinates, the points' own squares
// would lose their spread to rounding.
pub inline fn Spread.about_mean<T>(items: [T], way_to: fn(T) -> Vector) -> Spread {
  var spread = Spread.about_origin(items, way_to)
  mean = spread.mean
  spread.squares.add_outer([mean.x, mean.y, mean.z], -1.0)
  spread
}

pub inline fn sum_of_squares<T>(items: [T], vector_for: fn(T) -> Vector) -> Matrix<3> {
  var squares = Matrix<3>.zero()
  for item in items {
    v = vector_for(item)
    squares.add_outer([v.x, v.y, v.z], 1.0)
  }

  squares
}

// Returns three directions at right angles. The normals face the first one least, and the last
// most. On open ground the last is up or down.
pub inline fn facing_axes<T>(items: [T], normal_of: fn(T) -> Vector) -> [Vector; 3] {
  [least, middle, most] = sum_of_squares(items, normal_of).eigenpairs()
  [vector_of(least.direction), vector_of(middle.direction), vector_of(most.direction)]
}
