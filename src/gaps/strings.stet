// Tells strings from bones and bushes. The ground goes on under a string, so one doesn't count as
// something over a gap. In this file, `ground` is any point of the ground's plane, and `up` is that
// plane's normal.

import ../rigid { Vector }
import ../surface { Surface }
import ./spans

// In cells. A string's direction is taken from a neighbor that's between these distances away.
const min_baseline = 2.0
const max_baseline = 4.0

// In cells. A long string is looked for at these distances along it, and may be `slack` to the
// side. The air beside it is looked for at `air_offset`.
const stops = [8.0, 16.0, 24.0, 32.0]
const slack = 1.5
const air_offset = 4.0

// Other strings may cross at some of the stops, so only this many have to look like a string.
const min_clear_stops = 2

// Whether a point isn't in a sheet, and a straight line of others runs on from it to the last stop.
// A bush has such lines too, but no air beside them, and a bone's aren't slender.
pub fn is_on_long_string(scan: Surface, index: Size, ground: Vector, up: Vector) -> Bool {
  (point, cell_size) = (scan.tree.points[index], scan.cell_size)
  if scan.coverage[index] is :solid { return false }
  scan.tree.any_within(point, max_baseline * cell_size, near => {
    if near.distance_squared < (min_baseline * cell_size).powi(2) { return false }
    var last = near, places = [point; 4], airy_stops = 0
    for k, length in stops {
      step = (scan.tree.points[last.index] - point).normalize_or_zero() * cell_size
      ahead = point + step * length
      last = scan.tree.nearest(ahead, slack * cell_size) else return false
      places[k] = scan.tree.points[last.index]
      beside = ahead + step.cross(up) * air_offset
      airy_stops += Int(scan.tree.nearest(beside, slack * cell_size) is none)
    }

    way = (places[3] - point).normalize_or_zero()
    airy_stops >= min_clear_stops
      and places.count(place => is_slender(scan, place, way, ground, up)) >= min_clear_stops
  })
}

// Whether a point is on any slender line, however short. That asks far less than the test for a
// long string, so it isn't enough to show that a thing in an opening is harmless.
pub fn is_on_short_string(scan: Surface, index: Size, ground: Vector, up: Vector) -> Bool {
  point = scan.tree.points[index]
  scan.tree.any_within(point, max_baseline * scan.cell_size, near => {
    way = scan.tree.points[near.index] - point
    way.length() > min_baseline * scan.cell_size
      and is_slender(scan, point, way.normalize_or_zero(), ground, up)
  })
}

// In cells. This is how far a slice reaches from the line.
const slice_radius = 3.0

// Whatever is under this share of the line's height is taken for ground.
const ground_share = 0.4

// Whether a slice through `place`, across `way`, shows only a thin line and the ground. The slice
// is a cell thick to each side, so that it fits between the strings of a planning frame.
fn is_slender(scan: Surface, place: Vector, way: Vector, ground: Vector, up: Vector) -> Bool {
  (cell_size, height) = (scan.cell_size, (place - ground).dot(up).abs())
  highest_ground = max(spans.gentle_roughness * cell_size, ground_share * height)
  not scan.tree.any_within(place, slice_radius * cell_size, near => {
    point = scan.tree.points[near.index]
    (point - place).dot(way).abs() < cell_size
      and (point - place).cross(way).length() > cell_size
      and (point - ground).dot(up).abs() > highest_ground
  })
}
