// Finds whether a place in a gap is really under a stone, or over the floor of a pit. There's no
// ground at such a place, though there is beside a peg or a wall, and under a string.

import ./gaps { Gap }
import ./kd_tree { Column }
import ./rigid { Vector }
import ./spans
import ./surface { Surface }

// In cells. Something that's further over the ground than this, such as a roof, doesn't hide it.
pub const headroom = 100.0

// Whether the scan's points that stand off a gap lie all round `place`, seen from above. One is
// enough, if it may be all that a thin scan has of a stone.
pub fn is_at(scan: Surface, place: Vector, gap: Gap) -> Bool {
  (up, cell_size) = (gap.disc.normal, scan.cell_size)
  radius = gap.disc.radius.clamp(8.0 * cell_size, 16.0 * cell_size)
  (reach, ways) = (headroom * cell_size, surface.ways_across(up))
  var closed: u8 = 0
  scan.tree.any_in_column(Column { middle: place, axis: up, radius, reach }, i => {
    point = scan.tree.points[i]
    if not gap.is_clear_of(point, cell_size) { return false }

    // There's a bit for each way.
    offset = (point - place).cross(up).length()
    var closes: u8 = if is_thin(scan, point, up) { 255 } else { 0 }
    for k, way in ways {
      if (point - place).dot(way) > cos_65 * offset { closes |= u8(1) << k }
    }

    if (closes & ~closed) != 0 and not spans.is_on_string(scan, i, gap.disc.center, up) {
      closed |= closes
    }

    closed == 255
  })
}

// With this, a straight wall always leaves one of the eight ways open.
const cos_65 = 0.42

// Whether a point has no other close beside it, nor one over or under it, as on a peg.
fn is_thin(scan: Surface, point: Vector, up: Vector) -> Bool {
  not scan.tree.any_within(point, 4.0 * scan.cell_size, near => {
    aside = (scan.tree.points[near.index] - point).cross(up).length()
    near.distance_squared > 0.0 and aside < 1.5 * scan.cell_size
  })
}
