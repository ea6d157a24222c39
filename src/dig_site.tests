// Simulated excavations, for the tests. Lengths are in meters, and z is up.

import math { tau }
import random
import vectors { vec3 }
import extra/space { Quat }

import ./rigid { Pose, Vector }

data Mound { x: F64, y: F64, width: F64, height: F64 }

// Mounds and hollows on a level floor.
pub type Ground { mounds: List<Mound> }

// The mounds lie in the square from 0 to `side`, and are up to `height` high.
pub fn Ground.new(edit rng: random.Rng, count: Size, side: F64, width: F64, height: F64) -> Ground {
  Ground {
    mounds: List.filled_by(count, _ => Mound {
      x: side * rng.float(),
      y: side * rng.float(),
      width: width * (0.7 + 0.6 * rng.float()),
      height: height * (0.5 + 0.5 * rng.float()) * if rng.chance(0.5) { 1.0 } else { -1.0 },
    }),
  }
}

// A rough bed, 1.5 m square.
pub fn bed(edit rng: random.Rng) -> Ground { Ground.new(edit rng, 60, 1.5, 0.12, 0.07) }

pub fn Ground.height(self, x: F64, y: F64) -> F64 {
  var total = 0.0
  for mound in @mounds {
    square = ((x - mound.x).powi(2) + (y - mound.y).powi(2)) / mound.width.powi(2)
    if square < 4.0 { total += mound.height * (1.0 - square / 4.0).powi(4) }
  }

  total
}

pub type DigShape = one_side | bowl | strip | test_pits

// The earth that's removed from up to 40% of a bed. `heading` is in radians.
pub type Dig { shape: DigShape, heading: F64, least_depth: F64 }

pub fn Dig.new(edit rng: random.Rng, shape: DigShape) -> Dig {
  Dig { shape, heading: tau * rng.float(), least_depth: 0.02 + 0.15 * rng.float() }
}

pub fn Dig.depth(self, x: F64, y: F64) -> F64 {
  along = (x - 0.75) * @heading.cos() + (y - 0.75) * @heading.sin()
  across = (y - 0.75) * @heading.cos() - (x - 0.75) * @heading.sin()
  sloping = @least_depth * (1.6 + 0.5 * across)
  match @shape {
    :one_side if along > 0.15 => sloping
    :bowl => 2.0 * @least_depth * max(1.0 - ((along - 0.2).powi(2) + across.powi(2)) / 0.25, 0.0)
    :strip if along.abs() < 0.2 => @least_depth
    :test_pits if (8.0 * along).sin() > 0.0 and (8.0 * across).sin() > 0.0 => sloping
    else => 0.0
  }
}

// An exact grid at z = 0, row by row, whose first corner is at the origin.
pub fn grid(columns: Size, rows: Size, spacing: F64 = 1.0) -> List<Vector> {
  List.filled_by(columns * rows, i => vec3(F64(i % columns), F64(i / columns), 0.0) * spacing)
}

// The same, from `-half_side` to `half_side` in x and y.
pub fn centered_grid(half_side: F64, spacing: F64) -> List<Vector> {
  steps = (half_side / spacing).round().to_int() else panic("the spacing is over 0")
  middle = vec3(F64(steps), F64(steps), 0.0)
  grid(2 * steps + 1, 2 * steps + 1).map(point => (point - middle) * spacing)
}

// What a scanner sees: a rectangle, with about one point for each `spacing`.
pub data View {
  left: F64 = 0.0,
  width: F64 = 1.5,
  depth: F64 = 1.5,
  spacing: F64 = 0.035,
  noise: F64 = 0.001,
}

pub fn View.scan(self, edit rng: random.Rng, height: fn(F64, F64) -> F64) -> List<Vector> {
  columns = (@width / @spacing).to_int() else panic("the view is finite")
  rows = (@depth / @spacing).to_int() else panic("the view is finite")
  List.filled_by(columns * rows, i => {
    x = @left + (F64(i % columns) + rng.float()) * @spacing
    y = (F64(i / columns) + rng.float()) * @spacing
    vec3(x, y, height(x, y) + @noise * rng.normal())
  })
}

data Wave { x_rate: F64, y_rate: F64, phase: F64 }

// Random waves, which go on without end and don't repeat.
pub type Roughness { waves: List<Wave>, amplitude: F64 }

// The waves are about `length` long, and `height` is the root mean square of their sum.
pub fn Roughness.new(edit rng: random.Rng, length: F64, height: F64) -> Roughness {
  waves = List.filled_by(8, _ => {
    (heading, rate) = (tau * rng.float(), tau / length * (0.5 + rng.float()))
    Wave { x_rate: rate * heading.cos(), y_rate: rate * heading.sin(), phase: tau * rng.float() }
  })

  Roughness { waves, amplitude: height / 2.0 }
}

pub fn Roughness.height(self, x: F64, y: F64) -> F64 {
  @amplitude * @waves.sum(wave => (wave.x_rate * x + wave.y_rate * y + wave.phase).sin())
}

pub fn Roughness.highest(self) -> F64 { @amplitude * F64(@waves.size) }

// Ground with waves from 15 cm to 2 m long.
pub type RoughGround { scales: List<Roughness> }

// `slope` is the root mean square of the ground's slope.
pub fn RoughGround.new(edit rng: random.Rng, slope: F64 = 0.3) -> RoughGround {
  lengths = [0.225, 0.47, 1.0]
  RoughGround { scales: lengths.map(length => Roughness(edit rng, length, slope * length / 11.3)) }
}

pub fn RoughGround.height(self, x: F64, y: F64) -> F64 { @scales.sum(scale => scale.height(x, y)) }

// `distance` is from the middle of the trench to the top of the wall.
data Wall { distance: F64, face: Roughness }

// A trench in a square, level slab. The walls are to the east, north, west and south of
// the origin, and each comes in by `batter` for every unit that it goes down.
pub type Trench {
  walls: List<Wall>,
  roughness: F64,
  pub depth: F64 = 0.3,
  pub batter: F64 = 0.0,
  pub slab_side: F64 = 2.4,
}

// The trench starts out 1.4 m square.
pub fn Trench.new(edit rng: random.Rng, roughness: F64) -> Trench {
  walls = List.filled_by(4, _ => Wall { distance: 0.7, face: Roughness(edit rng, 0.2, roughness) })
  Trench { walls, roughness }
}

// Cuts each wall back by its amount. One that's cut gets a fresh face, as rough as the old one.
pub fn Trench.widened(self, edit rng: random.Rng, cuts: [F64; 4]) -> Trench {
  walls = List.filled_by(4, side => {
    if cuts[side] == 0.0 { return @walls[side] }
    Wall {
      distance: @walls[side].distance + cuts[side],
      face: Roughness(edit rng, 0.2, @roughness),
    }
  })

  Trench { ..self, walls }
}

// Scans the slab, the floor and all four walls evenly.
pub fn Trench.scan(
  self,
  edit rng: random.Rng,
  spacing: F64 = 0.03,
  noise: F64 = 0.001,
) -> List<Vector> {
  outward = [vec3(1.0, 0.0, 0.0), vec3(0.0, 1.0, 0.0), vec3(-1.0, 0.0, 0.0), vec3(0.0, -1.0, 0.0)]
  var points = List<Vector>()
  for spot in View { width: @slab_side, depth: @slab_side, spacing, noise }.scan(
    edit rng,
    (_, _) => 0.0,
  ) {
    point = spot - vec3(@slab_side, @slab_side, 0.0) / 2.0
    inset = [0, 1, 2, 3].map(side => @walls[side].distance - point.dot(outward[side])).min()
      else panic("there are walls")
    if inset <= 0.0 { points.push(point) }
    if inset > @batter * @depth { points.push(point - vec3(0.0, 0.0, @depth)) }
  }

  slant = (1.0 + @batter * @batter).sqrt()
  for side, wall in @walls {
    (left, right) = (@walls[(side + 3) % 4].distance, @walls[(side + 1) % 4].distance)
    view = View { left: -left, width: left + right, depth: @depth * slant, spacing, noise }
    for spot in view.scan(edit rng, (along, down) => wall.face.height(along, down)) {
      inset = (@batter * spot.y - spot.z) / slant
      down = (spot.y + @batter * spot.z) / slant
      if min(left + spot.x, right - spot.x) < @batter * down { continue }
      across = outward[side] * (wall.distance - inset) + outward[(side + 1) % 4] * spot.x
      points.push(across - vec3(0.0, 0.0, down))
    }
  }

  points
}

fn direction(edit rng: random.Rng) -> Vector {
  vec3(rng.normal(), rng.normal(), rng.normal()).normalize_or_zero()
}

// Returns a turn about the middle of a bed and a shift, of these sizes and in random directions.
pub fn random_motion(
  edit rng: random.Rng,
  degrees: F64,
  distance: F64,
  middle: Vector = vec3(0.75, 0.75, 0.0),
) -> Pose {
  turn = Quat.from_rotation_vector(direction(edit rng) * degrees.to_radians())
  Pose { turn, at: middle - turn.rotate(middle) + direction(edit rng) * distance }
}

// Returns a turn of any size, about the middle of a bed.
pub fn any_turn(edit rng: random.Rng) -> Pose { random_motion(edit rng, 180.0 * rng.float(), 0.0) }

// Returns any turn, and a shift of up to 100.
pub fn any_motion(edit rng: random.Rng) -> Pose {
  random_motion(edit rng, 180.0 * rng.float(), 100.0 * rng.float())
}

// Returns the furthest that `pose` moves any of the points.
pub fn largest_move(pose: Pose, points: [Vector]) -> F64 {
  var largest = 0.0
  for point in points {
    largest = max(largest, (pose.transform_point(point) - point).length())
  }

  largest
}

// Smooth waves, about 80 cm long and up to 5 cm high.
pub fn wavy_bed(x: F64, y: F64) -> F64 {
  0.03 * (7.0 * x + 2.0 * (3.0 * y).sin()).sin() + 0.02 * (9.0 * y + (5.0 * x).cos()).sin()
}

// Scans the square from `-half_side` to `half_side` in x and y.
pub fn square_scan(
  edit rng: random.Rng,
  half_side: F64,
  spacing: F64,
  height: fn(F64, F64) -> F64,
) -> List<Vector> {
  view = View { left: -half_side, width: 2.0 * half_side, depth: 2.0 * half_side, spacing }
  view
    .scan(edit rng, (x, y) => height(x, y - half_side))
    .map(spot => spot - vec3(0.0, half_side, 0.0))
}

pub fn is_in_square(x: F64, y: F64, half_side: F64) -> Bool { max(x.abs(), y.abs()) <= half_side }

const tripod_height = 1.6

// A scanner over (x, y), which casts a ray every `step` radians of bearing and of dip. Its points
// lie in rings that thin out with distance, and each rise casts a shadow. It keeps what it sees in
// the square from `-half_side` to `half_side`.
pub data Tripod {
  x: F64,
  y: F64,
  step: F64,
  half_side: F64,
  // The dip of the first ring, and how much that changes by the last.
  first_dip: F64 = 1.35,
  sweep: F64 = -1.3,
}

// `is_solid` says whether a place is in the ground, or in something on it. None is over `top`.
pub fn Tripod.scan(
  self,
  edit rng: random.Rng,
  top: F64,
  stride: F64,
  is_solid: fn(Vector) -> Bool,
) -> List<Vector> {
  rings = (@sweep.abs() / @step).to_int() else panic("the step is over 0")
  rays = (tau / @step).to_int() else panic("the step is over 0")
  furthest = (@x.abs() + @half_side).hypot(@y.abs() + @half_side)
  var points = List<Vector>()
  for ring in 0..rings {
    dip = @first_dip + @step.copysign(@sweep) * F64(ring)
    if (tripod_height - top) / dip.tan() > furthest { continue }
    for i in 0..rays {
      bearing = @step * F64(i)
      if @looks_away(bearing) { continue }
      ray = vec3(dip.cos() * bearing.cos(), dip.cos() * bearing.sin(), -dip.sin())

      // The ray can miss anything that's thinner than `stride`.
      var place = vec3(@x, @y, tripod_height) + ray * ((top - tripod_height) / ray.z)
      var length = stride
      while length > 1e-4 {
        if is_solid(place + ray * length) { length /= 2.0 } else { place += ray * length }
      }

      if is_in_square(place.x, place.y, @half_side) {
        points.push(place + ray * (0.001 * rng.normal()))
      }
    }
  }

  points
}

// Whether the rays on a bearing all miss the circle around the square.
fn Tripod.looks_away(self, bearing: F64) -> Bool {
  to_closest = max(-(@x * bearing.cos() + @y * bearing.sin()), 0.0)
  (@x + to_closest * bearing.cos()).hypot(@y + to_closest * bearing.sin()) > 1.5 * @half_side
}

pub fn moved_by(motion: Pose, points: [Vector]) -> List<Vector> {
  points.map(point => motion.transform_point(point))
}

pub fn shifted(points: [Vector], shift: Vector) -> List<Vector> {
  points.map(point => point + shift)
}

// How far a place is from the nearest side of a plot.
pub fn inset(place: Vector, side: F64) -> F64 {
  min(min(place.x, side - place.x), min(place.y, side - place.y))
}

pub fn peg_at(x: F64, y: F64) -> List<Vector> {
  List.filled_by(61, i => vec3(x, y, 0.005 * F64(i)))
}

// Three strings each way, 50 cm apart and 4 m long. The middle ones are where x or y is `middle`.
pub fn grid_strings(middle: F64, height: F64) -> List<Vector> {
  List.filled_by(6 * 801, i => {
    (across, along) = (middle + 0.5 * F64(i % 3 - 1), 0.005 * F64(i / 6 - 400))
    if i % 6 < 3 { vec3(across, along, height) } else { vec3(along, across, height) }
  })
}
