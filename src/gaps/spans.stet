// Finds the stretches of ground that lead from a scanned point to the next ones, all round it.

import vectors { vec3 }

import ../kd_tree { Column, Neighbor }
import ../rigid { Vector }
import ../surface { Patch, Surface }
import ./coverage
import ./next_ground
import ./strings { is_on_long_string }

// The way from one point of the ground to the next. The ground around the first is within
// `roughness` of a plane with this normal.
pub data Span { middle: Vector, length: F64, normal: Vector, roughness: F64 }

// In cells. Any patch covers a span that's shorter than this.
const min_length = 1.5

// In cells. Ground is flat if it's smoother than the first of these, and gentle if it's smoother
// than the second. On rougher ground, a rise can't be told from something that stands on it.
const flat_roughness = 0.4
pub const gentle_roughness = 0.8

pub fn is_flat(roughness: F64, cell_size: F64) -> Bool { roughness < flat_roughness * cell_size }

pub fn is_gentle(roughness: F64, cell_size: F64) -> Bool {
  roughness < gentle_roughness * cell_size
}

// These are multiples of a ring's median span. The ring is even if its longest span is under the
// first, and a span is ordinary if it's under the second.
const even_ratio = 3.0
const ordinary_ratio = 1.8

// Returns the spans from one patch's center. There are none unless the ground goes on all round it,
// within `limit`. So a peg, a string and the scan's edge have none.
pub fn from(scan: Surface, index: Size, limit: F64) -> List<Span> {
  center = scan.patches[index].center
  plane = plane_at(scan, index, limit) else return []
  ring = next_ground.ring_around(scan, center, plane.normal, limit) else return []
  normal = if is_flat(plane.roughness, scan.cell_size) {
    plane.normal
  } else {
    surface.plane_normal(scan.tree, center, ring)
  }

  roughness = max(plane.roughness, roughness_of(scan, center, normal, ring))

  // Thin ground has gaps all round, whatever stands on it. Any other gap may be a stone's shadow.
  var ways = ring.map(near => scan.tree.points[near.index] - center).sorted_by(way => way.length())
  (usual, longest) = (ways[ways.size / 2].length(), ways[ways.size - 1].length())
  is_thin_all_round =
    usual > coverage.thin_spacing * scan.cell_size and longest < even_ratio * usual
  ways.retain(way => way.length() >= min_length * scan.cell_size)
  ways.retain(way => {
    is_ordinary = is_thin_all_round and way.length() < ordinary_ratio * usual
    is_ordinary or is_bare(scan, center, normal, way)
  })

  ways.map(way => Span { middle: center + way / 2.0, length: way.length(), normal, roughness })
}

data Plane { normal: Vector, roughness: F64 }

// Returns the plane of the ground through a patch's center, which may not be the patch's own. On
// rough ground, only the patch can show that.
fn plane_at(scan: Surface, index: Size, look: F64) -> Plane? {
  Patch { center, normal, .. } = scan.patches[index]
  has_own_plane = scan.coverage[index] is :lopsided
  if has_own_plane and gentle_plane(scan, center, normal, look) is some(plane) { return plane }

  around = all_ways.map(way => scan.nearest_center(center + way * look))
  guess = surface.plane_normal(scan.tree, center, around)
  if gentle_plane(scan, center, guess, look) is some(plane) { return plane }
  if has_own_plane {
    Plane { normal, roughness: gentle_roughness * scan.cell_size }
  } else {
    none
  }
}

// The directions to a cube's corners.
const all_ways =
  List.filled_by(8, i => (vec3(F64(i % 2), F64(i / 2 % 2), F64(i / 4)) - 0.5).normalize_or_zero())

// Returns the plane through `center` that the ground around it keeps to, or none if it's rough.
// That's felt from each side, since from under the ground, whatever stands on it is out of the way.
fn gentle_plane(scan: Surface, center: Vector, guess: Vector, look: F64) -> Plane? {
  first = felt_from(scan, center, guess, look) else return felt_from(scan, center, -guess, look)
  if is_flat(first.roughness, scan.cell_size) { return first }
  second = felt_from(scan, center, -guess, look) else return first
  if first.roughness < second.roughness { first } else { second }
}

// The top of a rise may be nearest to all of the places, so they have to find this many points.
const min_felt_points = 6

// Fits a plane to the points nearest to eight places, around a square that's `look` across and
// as far to one `side`.
fn felt_from(scan: Surface, center: Vector, side: Vector, look: F64) -> Plane? {
  (a, b) = surface.axes_across(side)
  var felt = List<Neighbor>(), plane = Plane { normal: side, roughness: 0.0 }

  // The corners alone rule out most rough ground.
  for asides in [[a + b, a - b, -a - b, b - a], [a, b, -a, -b]] {
    for aside in asides {
      felt.push(scan.nearest_center(center + (side + aside / 2.0) * look))
    }

    normal = surface.plane_normal(scan.tree, center, felt)
    plane = Plane { normal, roughness: roughness_of(scan, center, normal, felt) }
    if not is_gentle(plane.roughness, scan.cell_size) { return none }
  }

  if Set.of(felt.map(near => near.index)).size < min_felt_points { none } else { plane }
}

fn roughness_of(scan: Surface, center: Vector, normal: Vector, points: [Neighbor]) -> F64 {
  var roughness = 0.0
  for near in points {
    roughness = max(roughness, (scan.tree.points[near.index] - center).dot(normal).abs())
  }

  roughness
}

// As a share of a span's length. This is about as wide as a gap's disc can be.
const bare_radius = 0.8

// Whether nothing but string is over or under the disc that would cover a span.
fn is_bare(scan: Surface, center: Vector, normal: Vector, way: Vector) -> Bool {
  (middle, length) = (center + way / 2.0, way.length())
  column = Column { middle, axis: normal, radius: bare_radius * length, reach: length }
  not scan.tree.any_in_column(column, i => {
    away = scan.tree.points[i] - center
    not surface.keeps_to_plane(away.dot(normal).abs(), away.length(), scan.cell_size)
      and not is_on_long_string(scan, i, center, normal)
  })
}
