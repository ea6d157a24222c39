// Judges whether the ground that agrees also fixes the places that had no say in the alignment. A
// small patch can fit well, and still leave the far side of a site centimeters out.

import parallel

import ./cells
import ./fit { Play }
import ./pairs { Pair }
import ./rigid { Vector }
import ./samples
import ./surface { Surface }

// Noise averages out by the square root of the number of cells. With this many, the default
// firmness kept every place within the tolerance in simulation, on all but the thinnest scans.
const enough_cells = 2000.0

// A scanner's own distortion doesn't average out, so more cells only help so far. This much lets a
// wide rim that's just firm enough hold all that lies inside it.
const max_weight = 2.0

// How the agreeing ground holds other places. `weight` allows for how much of it there is.
pub type Hold { older: read Surface, older_width: F64, play: Play?, weight: F64 }

pub fn Hold.new(older: Surface, agreeing: [Pair]) -> Hold {
  // Where one scan is thinner, several pairs share each of its cells, and that cell's noise.
  cell_count = min(
    count_distinct(agreeing.map(pair => pair.older.center)),
    count_distinct(agreeing.map(pair => pair.newer.center)),
  )

  Hold {
    older,
    older_width: width_of(older),
    play: Play.of(agreeing),
    weight: min((F64(cell_count) / enough_cells).sqrt(), max_weight),
  }
}

fn count_distinct(places: [Vector]) -> Size { Set.of(places.map(cells.key_of)).size }

const width_sample = 100

// Returns twice the median distance between two of the surface's patches. That's about the side of
// a square, however it's turned, and a distant building in the scan hardly changes it.
fn width_of(surface: Surface) -> F64 {
  require not surface.patches.is_empty()

  sample = samples.evenly(surface.patches, width_sample).map(patch => patch.center)
  spans = sample.flat_map(from => sample.map(to => (to - from).length())).sorted_by(span => span)
  2.0 * spans[spans.size / 2]
}

// `place` is in the older scan's coordinates.
fn Hold.firmness_at(self, place: Vector) -> F64 {
  play = @play else return 0.0
  @weight * play.firmness_at(place)
}

// This goes by the scan's width and not by `reach`, since the floor of a deep pit has to be held.
fn Hold.is_far_beyond(self, place: Vector) -> Bool {
  @older.nearest_patch(place, @older_width) is none
}

pub fn Hold.holds(self, place: Vector, limit: F64) -> Bool {
  @firmness_at(place) >= limit or @is_far_beyond(place)
}

// Returns the least firmness at the places that aren't held, or none if they all are.
pub fn Hold.shortfall(self, places: [Vector], limit: F64) -> F64? {
  claim (result is none) == every place in places { @holds(place, limit) }
  claim if result is some(firmness) { not firmness >= limit }

  loose = parallel.filter(places, place => not @holds(place, limit))
  parallel.map(loose, place => @firmness_at(place)).min()
}
