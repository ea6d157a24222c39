// Works out the small rigid motion that best closes the gaps of a set of pairs, and how firmly they
// hold the scan there.

import math
import vectors { vec3 }
import extra/space { Quat }

import ./pairs { Pair }
import ./rigid { Pose, Vector }
import ./spreads { Spread }
import ./symmetric { Matrix }

// Six independent ways for a set of pairs to move: three shifts, and three turns about its
// principal axes. Each is scaled to move the pairs by 1, as a root mean square, so that they can be
// compared even in a long narrow trench.
type Motions { center: Vector, turns: [Vector; 3] }

// Returns none if the pairs lie along a line, about which they could spin freely.
fn Motions.of(pairs: [Pair]) -> Motions? {
  origin = (try pairs.first()).newer.center
  spread = Spread.about_mean(pairs, pair => pair.newer.center - origin)
  [a, b, c] = spread.squares.eigenpairs()
  if b.value <= 1e-12 * c.value { return none }

  turns = [
    turn_about(a.direction, b.value + c.value),
    turn_about(b.direction, a.value + c.value),
    turn_about(c.direction, a.value + b.value),
  ]

  Motions { center: origin + spread.mean, turns }
}

fn turn_about(axis: [F64; 3], inertia: F64) -> Vector {
  vec3(axis[0], axis[1], axis[2]) / inertia.sqrt()
}

// Returns how far each of the six motions takes `point` along `normal`.
fn Motions.effects(self, point: Vector, normal: Vector) -> [F64; 6] {
  lever = (point - @center).cross(normal)
  [normal.x, normal.y, normal.z, lever.dot(@turns[0]), lever.dot(@turns[1]), lever.dot(@turns[2])]
}

// A small turn about the pairs' center, and a shift.
data Twist { turn: Vector, shift: Vector }

fn Motions.twist(self, amounts: [F64; 6]) -> Twist {
  Twist {
    turn: @turns[0] * amounts[3] + @turns[1] * amounts[4] + @turns[2] * amounts[5],
    shift: vec3(amounts[0], amounts[1], amounts[2]),
  }
}

fn Motions.combine(self, amounts: [F64; 6]) -> Pose {
  twist = @twist(amounts)
  turn = Quat.from_rotation_vector(twist.turn)
  Pose { turn, at: @center - turn.rotate(@center) + twist.shift }
}

// Keeps a step from running off in a direction that the surfaces hardly constrain. It only slows
// the approach, and doesn't change where the steps end.
const damping = 1e-4

// Returns the motion of the newer scan that best closes the gaps, by weighted least squares. Pairs
// whose gap is `cutoff` or more are discarded as changed ground. Returns none if too few are left.
pub fn best_motion(pairs: [Pair], cutoff: F64) -> Pose? {
  kept = pairs.filter(pair => pair.gap().abs() < cutoff)
  motions = try Motions.of(kept)

  var stiffness = Matrix<6>.zero(), pull = [0.0; 6], total_weight = 0.0
  for pair in kept {
    // Tukey's weight fades to 0 at the cutoff, so a pair that crosses it doesn't jolt the fit.
    gap = pair.gap()
    weight = (1.0 - (gap / cutoff).powi(2)).powi(2)
    effects = motions.effects(pair.newer.center, pair.normal())
    stiffness.add_outer(effects, weight)
    for k in 0..6 { pull[k] -= weight * gap * effects[k] }
    total_weight += weight
  }

  var amounts = [0.0; 6]
  for mode in stiffness.eigenpairs() {
    amount = math.dot(mode.direction, pull) / (mode.value + damping * total_weight)
    for k in 0..6 { amounts[k] += amount * mode.direction[k] }
  }

  motions.combine(amounts)
}

// A weight of 1 would just cancel the noise. The rest is a margin for likenesses that the search
// found by chance: in simulated scans of unrelated ground, those needed up to 2.7 to cancel fully.
const disagreement_weight = 2.5

// Returns how firmly the pairs hold the scan in place. That's how far the surfaces part, as a root
// mean square, for each unit that the scan moves in its loosest direction. It's 0 for a plane, a
// trough or a bowl, and about 0.58 at most.
pub fn firmness(pairs: [Pair]) -> F64 {
  motions = Motions.of(pairs) else return 0.0
  max(motions.stiffness(pairs).eigenpairs()[0].value, 0.0).sqrt()
}

// Noise tilts the patches of a flat floor, which then seem to grip. But it tilts each scan's
// differently. So only the shape that both scans saw counts, less their disagreement about it.
fn Motions.stiffness(self, pairs: [Pair]) -> Matrix<6> {
  var stiffness = Matrix<6>.zero()
  share = 1.0 / F64(pairs.size)
  for pair in pairs {
    disagreement = (pair.older.normal - pair.newer.normal) * 0.5
    stiffness.add_outer(@effects(pair.newer.center, pair.normal()), share)
    stiffness.add_outer(@effects(pair.newer.center, disagreement), -disagreement_weight * share)
  }

  stiffness
}

// Returns one pair's part in that stiffness, for a shift along `axis`, or 0 if it's only noise.
pub fn stiffness_along(pair: Pair, axis: Vector) -> F64 {
  disagreement = (pair.older.normal - pair.newer.normal).dot(axis) * 0.5
  max(pair.normal().dot(axis).powi(2) - disagreement_weight * disagreement.powi(2), 0.0)
}

// The play that a set of pairs leaves a scan: six independent small motions, each of which parts
// the surfaces by 1, as a root mean square.
pub type Play { center: Vector, twists: List<Twist> }

// Returns none if the pairs have no firmness.
pub fn Play.of(pairs: [Pair]) -> Play? {
  motions = try Motions.of(pairs)
  modes = motions.stiffness(pairs).eigenpairs()
  if modes[0].value <= 0.0 { return none }

  twists = modes.map(mode => {
    Twist { turn, shift } = motions.twist(mode.direction)
    Twist { turn: turn / mode.value.sqrt(), shift: shift / mode.value.sqrt() }
  })

  Play { center: motions.center, twists }
}

// Returns how far the surfaces part for each unit that `place` moves, when the scan slides and
// turns in the way that moves it most easily.
pub fn Play.firmness_at(self, place: Vector) -> F64 {
  spread = spreads.sum_of_squares(@twists, twist => twist.shift + twist.turn.cross(place - @center))

  // This overflows if the place is absurdly far from tiny ground, which doesn't hold it at all.
  if not (spread.rows[0][0] + spread.rows[1][1] + spread.rows[2][2]).is_finite() { return 0.0 }
  1.0 / spread.eigenpairs()[2].value.sqrt()
}

// Ground this firm holds the scan without its walls. Even a level slab has a little firmness, from
// the patches that round off the top and the foot of a wall.
const min_flat_firmness = 0.03

pub fn holds_without_walls(flat: [Pair]) -> Bool { firmness(flat) >= min_flat_firmness }
