// Simulated excavations, for the tests. Lengths are in meters, and z is up.

import random
import vectors { vec3 }
import extra/space { Quat }

import ./rigid { Pose, Vector }

data Mound { x: F64, y: F64, width: F64, height: F64 }

// Mounds and hollows on a level floor.
pub type Ground { mounds: List<Mound> }

// The mounds lie in the square from 0 to `side`, and are up to `height` high.
pub fn Ground.new(edit rng: random.Rng, count: Size, side: F64, width: F64, height: F64) -> Ground {
  Ground {
    mounds: List.filled_by(count, _ => Mound {
      x: side * rng.float(),
      y: side * rng.float(),
      width: width * (0.7 + 0.6 * rng.float()),
      height: height * (0.5 + 0.5 * rng.float()) * if rng.chance(0.5) { 1.0 } else { -1.0 },
    }),
  }
}

// A rough bed, 1.5 m square.
pub fn bed(edit rng: random.Rng) -> Ground { Ground.new(edit rng, 60, 1.5, 0.12, 0.07) }

pub fn Ground.height(self, x: F64, y: F64) -> F64 {
  var total = 0.0
  for mound in @mounds {
    square = ((x - mound.x).powi(2) + (y - mound.y).powi(2)) / mound.width.powi(2)
    if square < 4.0 { total += mound.height * (1.0 - square / 4.0).powi(4) }
  }

  total
}

// What a scanner sees: a rectangle, with about one point for each `spacing`.
pub data View {
  left: F64 = 0.0,
  width: F64 = 1.5,
  depth: F64 = 1.5,
  spacing: F64 = 0.035,
  noise: F64 = 0.001,
}

pub fn View.scan(self, edit rng: random.Rng, height: fn(F64, F64) -> F64) -> List<Vector> {
  columns = (@width / @spacing).to_int() else panic("the view is finite")
  rows = (@depth / @spacing).to_int() else panic("the view is finite")
  List.filled_by(columns * rows, i => {
    x = @left + (F64(i % columns) + rng.float()) * @spacing
    y = (F64(i / columns) + rng.float()) * @spacing
    vec3(x, y, height(x, y) + @noise * rng.normal())
  })
}

fn direction(edit rng: random.Rng) -> Vector {
  vec3(rng.normal(), rng.normal(), rng.normal()).normalize_or_zero()
}

// Returns a turn about the middle of a bed and a shift, of these sizes and in random directions.
pub fn error(edit rng: random.Rng, degrees: F64, distance: F64) -> Pose {
  middle = vec3(0.75, 0.75, 0.0)
  turn = Quat.from_rotation_vector(direction(edit rng) * degrees.to_radians())
  Pose { turn, at: middle - turn.rotate(middle) + direction(edit rng) * distance }
}

// Returns the furthest that `pose` moves any of the points.
pub fn largest_move(pose: Pose, points: [Vector]) -> F64 {
  var largest = 0.0
  for point in points {
    largest = max(largest, (pose.transform_point(point) - point).length())
  }

  largest
}
