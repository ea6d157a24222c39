// Works out which way is up, for want of being told. In a deep pit, more of the scan may face
// sideways than up. But walls stand opposite each other, and the ground has nothing over it.

import ./pairs { Pair }
import ./rigid { Vector }
import ./samples

const sample_size = 500
const trial_count = 32

// Three directions at right angles, each to either side. If there are furrows, they run `along`.
pub data Axes { along: Vector, across: Vector, up: Vector }

// Returns none if there are no pairs.
pub fn find_axes(found: [Pair]) -> Axes? {
  if found.is_empty() { return none }
  sample = samples.evenly(found, min(found.size, sample_size))
  trials = samples.evenly(found, trial_count).map(pair => pair.normal().normalize_or_zero())
  best = trials.max_by(trial => open_ground(sample, trial)) else panic("there are trials")
  [along, across, up] = pairs.facing_axes(found.filter(pair => pair.is_flat(best)))
  Axes { along, across, up }
}

// Counts the pairs that would be flat ground if `up` were up. Where two sheets overlie each other,
// about two thirds of their pairs seem to, so this counts both sheets for a fifth. That's enough
// for a floor under a roof to outweigh the walls of the room.
fn open_ground(sample: [Pair], up: Vector) -> F64 {
  places = sample.filter(pair => pair.is_flat(up)).map(pair => pair.older.center)
  F64(places.size) - 1.2 * F64(places.count(place => overlies_another(place, places, up)))
}

// Whether the place that looks nearest from above is over or under this one, and not beside it.
fn overlies_another(place: Vector, places: [Vector], up: Vector) -> Bool {
  ways = places.filter(other => other != place).map(other => other - place)
  way = ways.min_by(way => way.cross(up).length_squared()) else return false
  way.dot(up).abs() > way.cross(up).length()
}
