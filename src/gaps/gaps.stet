// Covers the gaps in a scan that its patches miss. A patch is fitted to the nearest points, so
// beside a close-up, a peg or a string it sees only those, and not the thin ground beyond.
//
// A gap is surface if there's ground all round it, and nothing shows that the scanner couldn't see
// it. This folder decides that in five steps. The first three are taken once for a scan.
// 1. coverage.stet judges each patch. Gaps are only looked for beside the doubtful ones.
// 2. spans.stet finds the ways from each of those to the next ground, all round.
// 3. `Gaps.new` covers each span with a disc, which is a Gap.
// 4. For a point that isn't on the nearest patch, `Gaps.distance` measures to the nearest Gap.
// 5. If that would change the answer, unseen.stet checks that the place wasn't under a stone, over
//    a pit or in a shadow. A Gap's disc can be ground in one place and not in another.
//
// Steps 2 and 5 both use next_ground.stet to look around a place, and strings.stet to see past
// grid strings.

import parallel

import ../cells
import ../kd_tree { KdTree }
import ../rigid { Vector }
import ../surface { Patch, Surface }
import ./spans { Span }
import ./unseen

// A disc around the middle of each span. Each layer's discs have one radius, so that if any of them
// covers a place, the nearest does.
pub type Gaps { layers: List<Layer> }

// Each gap's disc is centered on the tree's point of the same index.
type Layer { tree: KdTree, gaps: List<Gap>, radius: F64 }

// The ground around the disc is within `roughness` of its plane.
pub data Gap { disc: Patch, roughness: F64 }

// A point is clear of a gap if it's higher than the sum of a margin in cells, a multiple of the
// roughness, and a slope from the gap's center.
const clear_margin = 0.5
const clear_roughness = 2.0
const clear_slope = 0.02

// Whether a point is further from the gap's plane than noise and roughness would explain.
pub fn Gap.is_clear_of(self, point: Vector, cell_size: F64) -> Bool {
  (height, offset) = @disc.height_and_offset(point)
  height > clear_margin * cell_size + clear_roughness * @roughness + clear_slope * offset
}

// As a share of its span. A half would just cover the ground.
const min_radius = 0.55

// Each layer's discs are this many times as wide as the last one's.
const growth = 1.5

pub fn Gaps.new(scan: Surface) -> Gaps {
  limits = Limits(scan)
  doubtful = List.filled_by(scan.patches.size, i => i).filter(i => scan.coverage[i].is_doubtful())
  found = parallel.map(doubtful, i => spans.from(scan, i, limits.at(scan.patches[i].center)))
  every_span = found.flat_map(from_one => from_one)
  flat = every_span.filter(span => spans.is_flat(span.roughness, scan.cell_size))
  curved = every_span.filter(span => not spans.is_flat(span.roughness, scan.cell_size))

  // These are kept apart, so that a curved gap can't hide a flat one.
  Gaps { layers: layers_of(flat, scan.cell_size) + layers_of(curved, scan.cell_size) }
}

fn layers_of(take rest: List<Span>, cell_size: F64) -> List<Layer> {
  var layers = List<Layer>(), longest = cell_size
  while not rest.is_empty() {
    longest *= growth
    members = rest.filter(span => span.length <= longest)
    if members.is_empty() { continue }
    rest.retain(span => span.length > longest)
    layers.push(Layer(members, min_radius * longest))
  }

  layers
}

fn Layer.new(members: [Span], radius: F64) -> Layer {
  by_middle = Map.of(members, span => (cells.key_of(span.middle), span))
  tree = KdTree.new(by_middle.map((_, span) => span.middle))
  gaps = parallel.map(tree.points, center => {
    span = by_middle.get(cells.key_of(center)) else panic("it's the middle of a span")
    Gap { disc: Patch { center, normal: span.normal, radius }, roughness: span.roughness }
  })

  Layer { tree, gaps, radius }
}

// As a share of the noise. A smaller change to a distance isn't worth the search for a shadow.
const least_change = 0.25

// Returns the point's height over a gap in the ground, if that's truer than `to_disc`, which is
// how far it is from `disc`, around the nearest point of `scan`.
pub fn Gaps.distance(self, scan: Surface, point: Vector, disc: Patch, to_disc: F64) -> F64? {
  (cell_size, to_center) = (scan.cell_size, (point - disc.center).length())
  gap = try @nearest(point, to_center + cell_size)
  (over_gap, _) = gap.disc.height_and_offset(point)
  stands_on_gap =
    spans.is_gentle(gap.roughness, cell_size) and gap.is_clear_of(disc.center, cell_size)

  // On curved ground, a gap only shows that the ground goes on, and the disc shows how it lies.
  distance = if spans.is_flat(gap.roughness, cell_size) {
    over_gap
  } else if stands_on_gap or not disc.is_alongside(gap.disc.normal) {
    min(over_gap, to_disc)
  } else {
    gap_width = 2.0 * gap.disc.radius
    Patch { ..disc, radius: max(disc.radius, gap_width) }.distance_to_ground(point)
  }

  matters = (min(distance, to_center) - to_disc).abs() > least_change * scan.noise()
  if matters and not unseen.is_at(scan, point, gap) { distance } else { none }
}

// Returns the nearest gap that `point` is straight over or under, if that's closer than `reach`.
fn Gaps.nearest(self, point: Vector, reach: F64) -> Gap? {
  var best: Gap? = none, least = F64.infinity()
  for layer in @layers {
    furthest = (reach * reach + layer.radius * layer.radius).sqrt()
    near = layer.tree.nearest(point, furthest) else continue
    gap = layer.gaps[near.index]
    (height, offset) = gap.disc.height_and_offset(point)
    cost = height + roughness_cost * gap.roughness
    if offset <= layer.radius and height < reach and cost < least {
      (best, least) = (some(gap), cost)
    }
  }

  best
}

// A gap's roughness counts as this many times as much distance, so a flat one is preferred.
const roughness_cost = 4.0

// In cells. In dense ground, a wider gap is a hole, or the air between two grid strings.
const usual_limit = 40.0

// As a share of a limit. Where a patch is wider than this, the ground may need longer spans.
const thin_radius = 0.55

// In cells. A patch on a string can be wide too, but it has another point this close.
const string_spacing = 1.5

// How long a span may be. The limit is doubled near the first tree's points, which are on thin
// ground, and doubled again near the next one's, which are on ground that's twice as thin.
type Limits { usual: F64, thin_ground: List<KdTree> }

fn Limits.new(scan: Surface) -> Limits {
  usual = usual_limit * scan.cell_size
  var wide = parallel.filter(scan.patches, patch => {
    patch.radius > thin_radius * usual
      and not scan.tree.any_within(
        patch.center,
        string_spacing * scan.cell_size,
        near => near.distance_squared > 0.0,
      )
  })

  var thin_ground = List<KdTree>(), limit = usual
  while not wide.is_empty() {
    thin_ground.push(KdTree.new(wide.map(patch => patch.center)))
    limit *= 2.0
    wide.retain(patch => patch.radius > thin_radius * limit)
  }

  Limits { usual, thin_ground }
}

fn Limits.at(self, place: Vector) -> F64 {
  var limit = @usual, doubled = @usual
  for tree in @thin_ground {
    doubled *= 2.0
    if tree.nearest(place, doubled) is not none { limit = doubled }
  }

  limit
}
