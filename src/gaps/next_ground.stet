// Finds the next point of the ground in each eighth of the directions around a place, however many
// other points are nearer. Both searches take the point with the least cost, which is its distance
// plus a penalty for being off the ground's plane. They differ because they're asked differently.
// - `ring_around` starts from a scanned point, with a plane that was fitted there. Its answer makes
//   surface, so it's strict: height costs a lot, and one point off the plane spoils the ring. It
//   always needs all eight, so it finds them in one pass.
// - `in_eighth` starts from the midst of an opening, and looks for its rim, which may have curved
//   away from the gap's plane. So height costs less, and any point will do. Its caller often stops
//   after two, so it searches one at a time.
// The two penalties were tuned separately, and giving either search the other's changes distances.

import ../kd_tree { Neighbor, Wedge }
import ../rigid { Vector }
import ../surface { Surface }

// A height of one cell counts as this many cells of distance. With the first, the ground beats a
// string over it. With the second, it beats a bone on it, and may still curve.
const ring_penalty = 16.0
const rim_penalty = 4.0

// Height goes by its square, so noise hardly matters.
fn cost_of(distance: F64, height: F64, penalty: F64, cell_size: F64) -> F64 {
  distance + penalty * height * (height / cell_size)
}

// In cells. A line that runs along the side of its cells has points that are side by side, so a
// ring skips any that's closer than this.
const min_offset = 0.5

// Returns the next point in each eighth around `center`, or none unless they're all within `limit`
// and keep to its plane.
pub fn ring_around(scan: Surface, center: Vector, normal: Vector, limit: F64) -> List<Neighbor>? {
  (across, along) = surface.axes_across(normal)
  var best: [Neighbor?; 8] = [none; 8], costs = [F64.infinity(); 8], reach = limit
  scan.tree.visit(center, limit, near => {
    way = scan.tree.points[near.index] - center
    (x, y, height) = (way.dot(across), way.dot(along), way.dot(normal).abs())
    offset = (x * x + y * y).sqrt()
    eighth = 4 * Int(x < 0.0) + 2 * Int(y < 0.0) + Int(x.abs() < y.abs())
    cost = cost_of(offset, height, ring_penalty, scan.cell_size)
    if offset >= min_offset * scan.cell_size and cost < costs[eighth] {
      best[eighth] = if surface.keeps_to_plane(height, offset, scan.cell_size) {
        near
      } else {
        none
      }

      costs[eighth] = cost
      reach = min(costs.max() else panic("there are eight"), limit)
    }

    reach
  })

  ring = best.filter_map(near => near)
  if ring.size == best.size { ring } else { none }
}

// Returns the next point in one eighth around `middle`, or none if there's none within `reach`.
// Eighths that differ by four are opposite.
pub fn in_eighth(scan: Surface, middle: Vector, up: Vector, eighth: Int, reach: F64) -> Vector? {
  ways = surface.ways_across(up)
  wedge = Wedge { tip: middle, inward: [ways[eighth], ways[(eighth + 3) % 8]] }
  var best: Vector? = none, least = F64.infinity()
  scan.tree.visit_wedge(wedge, reach, near => {
    point = scan.tree.points[near.index]
    height = (point - middle).dot(up)
    cost = cost_of(near.distance_squared.sqrt(), height, rim_penalty, scan.cell_size)
    if cost < least { (best, least) = (some(point), cost) }
    min(least, reach)
  })

  best
}
