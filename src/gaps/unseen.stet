// Finds whether the ground at a place in a gap went unseen: under a bone or a stone, over a pit, or
// in the shadow of one. The ground does go on beside a peg or a wall, and under a string.
//
// There are two signs of that, and each catches what the other misses.
// - A shadow is an opening that's far wider than the ground's spacing, with something in it or at
//   its rim. That catches a bone or a hole that was scanned from one side. It has to let a narrower
//   opening pass, or else all thin ground beside a wall would read as dug.
// - A place is surrounded if points that stand off the ground lie all round it, seen from above.
//   That needs no wide opening, so it catches a stone that's hardly wider than the spacing. But a
//   tripod sees only one side of a thing, and one side surrounds nothing.

import ../kd_tree { Column }
import ../rigid { Vector }
import ../surface { Patch, Surface }
import ./gaps { Gap }
import ./next_ground
import ./strings { is_on_long_string, is_on_short_string }

pub fn is_at(scan: Surface, place: Vector, gap: Gap) -> Bool {
  is_in_shadow(scan, place, gap) or is_surrounded(scan, place, gap)
}

// In cells. Something that's further over the ground than this, such as a roof, doesn't hide it.
const headroom = 100.0

// In cells. What surrounds a place is looked for as far out as the gap's radius, within these.
const min_surround = 8.0
const max_surround = 16.0

// There's a bit for each of the eight ways from a place.
const all_closed: u8 = 255

// Whether the scan's points that stand off a gap lie all round `place`, seen from above. One is
// enough, if it may be all that a thin scan has of a stone.
fn is_surrounded(scan: Surface, place: Vector, gap: Gap) -> Bool {
  (up, cell_size) = (gap.disc.normal, scan.cell_size)
  radius = gap.disc.radius.clamp(min_surround * cell_size, max_surround * cell_size)
  (reach, ways) = (headroom * cell_size, surface.ways_across(up))
  var closed: u8 = 0
  scan.tree.any_in_column(Column { middle: place, axis: up, radius, reach }, i => {
    point = scan.tree.points[i]
    if not gap.is_clear_of(point, cell_size) { return false }

    offset = (point - place).cross(up).length()
    var closes: u8 = if is_lone(scan, point, up) { all_closed } else { 0 }
    for k, way in ways {
      if (point - place).dot(way) > cos_65 * offset { closes |= u8(1) << k }
    }

    if (closes & ~closed) != 0 and not is_on_long_string(scan, i, gap.disc.center, up) {
      closed |= closes
    }

    closed == all_closed
  })
}

// A point closes the ways within 65 degrees of it. So a straight wall always leaves one open.
const cos_65 = 0.42

// In cells. These are the reach and the radius of the column that a lone point has to itself.
const lone_reach = 4.0
const lone_radius = 1.5

// Whether a point has no other close beside it, nor one over or under it, as on a peg.
fn is_lone(scan: Surface, point: Vector, up: Vector) -> Bool {
  not scan.tree.any_within(point, lone_reach * scan.cell_size, near => {
    aside = (scan.tree.points[near.index] - point).cross(up).length()
    near.distance_squared > 0.0 and aside < lone_radius * scan.cell_size
  })
}

// In cells. A hole that's wider than this has no gaps across its edge.
const rim_reach = 100.0

// On very thin ground, the rim is looked for further out, to this many of the gap's radius.
const rim_radii = 3.0

// Whether `place` is in an opening that something over or under the ground has made.
fn is_in_shadow(scan: Surface, place: Vector, gap: Gap) -> Bool {
  Patch { center, normal, radius } = gap.disc
  spot = Spot { scan, middle: place - normal * (place - center).dot(normal), up: normal }
  reach = max(rim_reach * scan.cell_size, rim_radii * radius)
  is_covered = spot.is_covered()
  var rim = [spot.middle; 8]
  for eighth in 0..4 {
    ends = [
      next_ground.in_eighth(scan, spot.middle, normal, eighth, reach),
      next_ground.in_eighth(scan, spot.middle, normal, eighth + 4, reach),
    ]

    if not is_covered and spot.is_usual_opening(ends, reach) { return false }
    for side, end in ends { rim[eighth + 4 * side] = end else spot.middle }
  }

  spot.has_object(rim) or spot.has_deep_floor(rim)
}

// A place in a gap's plane. `up` is that plane's normal, and may point to either side.
type Spot { scan: read Surface, middle: Vector, up: Vector }

// The next point of the ground, in each eighth of the directions around a spot. Where
// there's none, this has the spot's middle, so that nothing is looked for that way.
type Rim = [Vector; 8]

// These are multiples of the way from a spot to the nearest point. The column is narrower than
// that, so it misses the ground and any upright wall.
const cover_radius = 0.85
const cover_reach = 4.0

// Whether anything but string is close over or under the spot.
fn Spot.is_covered(self) -> Bool {
  clearance = @scan.nearest_center(@middle).distance_squared.sqrt()
  radius = cover_radius * clearance - @scan.noise()
  column = Column { middle: @middle, axis: @up, radius, reach: cover_reach * clearance }
  @scan.tree.any_in_column(column, i => {
    not is_on_short_string(@scan, i, @middle, @up) and not is_on_long_string(@scan, i, @middle, @up)
  })
}

// Thin ground's own openings are up to about this many times its spacing.
const max_spacings = 3.5

// In cells. A point that's further than this from the ground's plane may be on a string, so it
// doesn't show that the ground is dense.
const ground_band = 2.0

// Whether the opening between two opposite `ends` is followed by another like it, past either one.
fn Spot.is_usual_opening(self, ends: [Vector?; 2], reach: F64) -> Bool {
  width = ends.sum(end => end.map(point => (point - @middle).length()) else reach)
  half_cell = 0.5 * @scan.cell_size
  ends.any(end => {
    point = end else return false
    outward = (point - @middle).normalize_or_zero()
    not @scan.tree.any_within(point, half_cell + width / max_spacings, near => {
      way = @scan.tree.points[near.index] - point
      is_in_band = way.dot(@up).abs() < ground_band * @scan.cell_size
      is_in_band and way.dot(outward) > max(half_cell, surface.cos_45 * way.length())
    })
  })
}

fn Spot.headroom(self) -> F64 { headroom * @scan.cell_size }

// Whether the opening has a bone, a stone or a hole's wall in it.
fn Spot.has_object(self, rim: Rim) -> Bool {
  @has_more_than_peg(rim, @headroom(), away => away.dot(@up).abs())
}

// No direction is up, so a floor is told from a roof by ending where the opening does.
fn Spot.has_deep_floor(self, rim: Rim) -> Bool {
  [@up, -@up].any(side => {
    @has_more_than_peg(rim, F64.infinity(), away => away.dot(side)) and not @has_roof(rim, side)
  })
}

// In cells. Something that's no wider than this may be a peg, or a knot where strings cross.
const peg_width = 3.0

// In cells. The rim is this wide.
const rim_width = 2.0

// In cells, and as a slope. Curved ground can rise or fall this much from a point of the rim.
const curve_margin = 0.8
const curve_slope = 0.3

// Whether more than strings or a peg stand off the rim's level, inside the rim and within `reach`.
// `height_of` is given the way from the rim to a point.
fn Spot.has_more_than_peg(self, rim: Rim, reach: F64, height_of: fn(Vector) -> F64) -> Bool {
  cell_size = @scan.cell_size
  var first: Vector? = none
  rim.any(edge => {
    radius = (edge - @middle).length() / 2.0 + rim_width * cell_size
    column = Column { middle: (edge + @middle) / 2.0, axis: @up, radius, reach }
    @scan.tree.any_in_column(column, i => {
      point = @scan.tree.points[i]
      ground_height = curve_margin * cell_size + curve_slope * @across(point - edge)
      follows_curve = height_of(point - edge) < ground_height
      if follows_curve or is_on_long_string(@scan, i, @middle, @up) { return false }
      if first is some(other) { return @across(point - other) > peg_width * cell_size }
      first = point
      false
    })
  })
}

// Returns how long a way looks from above.
fn Spot.across(self, way: Vector) -> F64 { way.cross(@up).length() }

// A roof is looked for in columns of this radius, in cells, that stand so many radii past the rim.
const roof_radius = 10.0
const roof_radii = 3.0

// Whether the ground all round the opening has something far to one `side` of it.
fn Spot.has_roof(self, rim: Rim, side: Vector) -> Bool {
  radius = roof_radius * @scan.cell_size
  rim.all(edge => {
    middle = edge + (edge - @middle).normalize_or_zero() * roof_radii * radius
    column = Column { middle, axis: side, radius, reach: F64.infinity() }
    @scan.tree.any_in_column(column, i => (@scan.tree.points[i] - middle).dot(side) > @headroom())
  })
}
