// Pairs places on the two scans that may be the same ground.

import parallel

import ./rigid { Pose, Vector }
import ./samples
import ./spreads
import ./surface { Patch, Surface }

// A patch of each scan, in the older scan's coordinates. The normals point to the same side.
pub data Pair { older: Patch, newer: Patch }

pub fn Pair.normal(self) -> Vector { (@older.normal + @newer.normal) * 0.5 }

// How far apart the surfaces are. Along the mean of the normals, the ground's curve between the
// two centers cancels out.
pub fn Pair.gap(self) -> F64 { (@newer.center - @older.center).dot(@normal()) }

pub fn Pair.agrees(self, tolerance: F64) -> Bool { @gap().abs() < tolerance }

// The cosine of 10 degrees.
pub const flat_cosine = 0.985

// Whether the pair faces within 10 degrees of `up`, on either side.
pub fn Pair.is_flat(self, up: Vector) -> Bool { @normal().dot(up).abs() > flat_cosine }

// The pairs face the first of these least, and the last most.
pub fn facing_axes(found: [Pair]) -> [Vector; 3] {
  spreads.facing_axes(found, pair => pair.normal())
}

// The pairs that were found for a sample of one scan's patches.
pub data Side { pairs: List<Pair>, sample_size: Size }

pub fn Side.agreeing(self, tolerance: F64) -> List<Pair> {
  @pairs.filter(pair => pair.agrees(tolerance))
}

// Each scan is sampled in turn, so that a close-up within a wide scan gets as many pairs whichever
// of them is older.
pub data Pairing { from_older: Side, from_newer: Side }

pub fn Pairing.all(take self) -> List<Pair> {
  var pairs = take @from_older.pairs
  pairs.append(take @from_newer.pairs)
  pairs
}

pub fn Pairing.agreeing(self, tolerance: F64) -> List<Pair> {
  @from_older.agreeing(tolerance) + @from_newer.agreeing(tolerance)
}

// `reach` is the furthest apart that two patches may be paired.
pub type Scans { pub older: read Surface, pub newer: read Surface, pub reach: F64 }

// Pairs up to `sample_size` patches of each scan with the nearest patch of the other, once `pose`
// has moved the newer one. Dense ground has more patches, so it gets more of the pairs.
pub fn Scans.pair_up(self, pose: Pose, sample_size: Size) -> Pairing {
  @pair_chosen(pose, by_patch(@older, sample_size), by_patch(@newer, sample_size))
}

// Like `pair_up`, but ground gets pairs by its area. So a pair on thin ground may be repeated.
pub fn Scans.pair_by_area(self, pose: Pose, sample_size: Size) -> Pairing {
  @pair_chosen(pose, by_area(@older, sample_size), by_area(@newer, sample_size))
}

fn Scans.pair_chosen(self, pose: Pose, of_older: [Size], of_newer: [Size]) -> Pairing {
  Pairing {
    from_older: side_of(@older, of_older, older => @pair_for(older, pose)),
    from_newer: side_of(@newer, of_newer, newer => @pair_for_newer(newer, pose)),
  }
}

pub fn Scans.pair_older(self, pose: Pose, sample_size: Size) -> Side {
  side_of(@older, by_patch(@older, sample_size), older => @pair_for(older, pose))
}

// Pairs one older patch with the nearest of the newer scan, once `pose` has moved that.
pub fn Scans.pair_for(self, older: Patch, pose: Pose) -> Pair? {
  newer = try @newer.nearest_patch(pose.inverse().transform_point(older.center), @reach)
  pair_if_alike(older, moved(newer, pose))
}

// Pairs one newer patch with the nearest of the older scan, once `pose` has moved it.
pub fn Scans.pair_for_newer(self, patch: Patch, pose: Pose) -> Pair? {
  newer = moved(patch, pose)
  pair_if_alike(try @older.nearest_patch(newer.center, @reach), newer)
}

// The patches are in their tree's order, so even steps through them cover the scan evenly.
fn by_patch(surface: Surface, most: Size) -> List<Size> {
  samples.indexes(surface.patches.size, min(most, surface.patches.size))
}

fn by_area(surface: Surface, most: Size) -> List<Size> {
  surface.areas.sample(min(most, surface.patches.size))
}

inline fn side_of(surface: Surface, chosen: [Size], find_pair: pure fn(Patch) -> Pair?) -> Side {
  found = parallel.map(chosen, index => find_pair(surface.patches[index]))
  Side { pairs: found.filter_map(pair => pair), sample_size: chosen.size }
}

fn moved(patch: Patch, pose: Pose) -> Patch {
  Patch {
    ..patch,
    center: pose.transform_point(patch.center),
    normal: pose.turn.rotate(patch.normal),
  }
}

// The cosine of 45 degrees. It leaves room for a rough start, but not for a new pit's wall.
const min_normal_agreement = 0.707

// Returns none unless the patches face each other. Ground that only one scan saw is nearest to the
// other's edge, and pairing it with that would drag the scans further over each other.
fn pair_if_alike(older: Patch, newer: Patch) -> Pair? {
  agreement = older.normal.dot(newer.normal)
  if older.radius == 0.0 or newer.radius == 0.0 or agreement.abs() < min_normal_agreement {
    return none
  }

  pair = Pair { older, newer: Patch { ..newer, normal: newer.normal * agreement.sign() } }
  offset = (newer.center - older.center).cross(pair.normal()).length()
  if offset <= max(older.radius, newer.radius) + 0.5 * pair.gap().abs() { pair } else { none }
}
