// Weighs how well the scans support an alignment.

import parallel

import ./fit
import ./kd_tree { KdTree }
import ./pairs { Pair, Pairing, Side }
import ./rigid { Vector }

pub data Evidence {
  // The share of a scan's area that agrees with the other to within the tolerance, from 0 to 1.
  // It's the larger of the two scans' shares, so a close-up inside a wide scan can reach 1.
  overlap: F64,
  // How far the agreeing surfaces would part for each unit that the scan moved in its loosest
  // direction. It's 0 for a plane, a trough or a bowl, and around 0.2 for a rough bed. Aligning
  // also makes it 0 if the scan could slide until other walls, the other face of a thin wall, or
  // another repeat of a pattern match instead. Where marked ground doesn't hold the unmarked
  // points, `could_slide` has the firmness at the loosest of those.
  firmness: F64,
  // The part of the agreeing ground's gap that isn't noise, as a share of the tolerance. It's under
  // 0.1 for a true match, and more where different shapes only happen to lie close together. Where
  // only walls hold the scan, they're also measured by themselves, and the worst misfit counts.
  misfit: F64,
}

// The overlap is measured on `by_area`, and the rest on `pairing`, which mustn't repeat a patch.
pub fn Evidence.of(pairing: Pairing, by_area: Pairing, tolerance: F64) -> Evidence {
  overlap = max(share(by_area.from_older, tolerance), share(by_area.from_newer, tolerance))
  both = pairing.agreeing(tolerance)
  Evidence { overlap, firmness: fit.firmness(both), misfit: worst_misfit(both) / tolerance }
}

fn share(side: Side, tolerance: F64) -> F64 {
  if side.pairs.is_empty() { return 0.0 }
  F64(side.pairs.count(pair => pair.agrees(tolerance))) / F64(side.sample_size)
}

// A few walls may be all that holds the scan, and a wide floor would average their misfit away.
fn worst_misfit(found: [Pair]) -> F64 {
  [across, along, up] = pairs.facing_axes(found)
  flat = found.filter(pair => pair.is_flat(up))
  if fit.holds_without_walls(flat) { return misfit(found) }
  max(misfit(found), max(misfit_facing(found, across), misfit_facing(found, along)))
}

// Noise is independent from one pair to the next, so it averages out of the product of their gaps.
// A difference in shape doesn't, since pairs that follow each other are close together.
pub fn misfit(found: [Pair]) -> F64 {
  var mean = 0.0
  for i in 1..found.size {
    (a, b) = (found[i - 1], found[i])
    mean += a.gap() * b.gap() * a.normal().dot(b.normal()) / F64(found.size - 1)
  }

  max(mean, 0.0).sqrt()
}

// Each of a wall's gaps is compared with this many around it.
const neighbor_count = 8

// Noise doesn't average out of a few pairs, so this many standard errors are put down to chance.
// It's more than the usual 3, because neighbors count each other twice.
const chance_margin = 4.0

// Like `misfit`, but each pair counts for as much as it holds the scan along `axis`. Those that do
// may be few, so noise could more easily pass for shape. It can't go by their order: a tree may
// split a wall down the middle, and so sort it by its noise.
pub fn misfit_facing(candidates: [Pair], axis: Vector) -> F64 {
  found = candidates.filter(pair => facing_share(pair, axis) > min_facing_share)
  tree = KdTree.new(found.map(pair => pair.older.center))

  // This is in the tree's order, and has one pair for each older patch.
  var by_index = List<Pair?>.filled(found.size, none)
  for pair in found {
    by_index[(tree.nearest(pair.older.center) else panic("the pair is in the tree")).index] = pair
  }

  distinct = by_index.filter_map(pair => pair)
  products = parallel.map(distinct, pair => {
    nearest = tree.nearest_several(pair.older.center, neighbor_count + 1)
    around = mean_gap_around(pair, nearest.filter_map(near => by_index[near.index]))
    facing_share(pair, axis) * pair.gap() * around
  })

  beyond_chance = products.sum() - chance_margin * products.sum(product => product * product).sqrt()
  if beyond_chance <= 0.0 { return 0.0 }
  (beyond_chance / distinct.sum(pair => facing_share(pair, axis))).sqrt()
}

// Flat ground faces sideways by less than this share.
const min_facing_share = 1.0 - pairs.flat_cosine * pairs.flat_cosine

// How squarely the pair faces along `axis`, from 0 to 1.
fn facing_share(pair: Pair, axis: Vector) -> F64 { pair.normal().dot(axis).powi(2) }

// A neighbor that shares the pair's newer patch shares its noise, so it's left out.
fn mean_gap_around(pair: Pair, neighbors: [Pair]) -> F64 {
  others = neighbors.filter(other => other.newer.center != pair.newer.center)
  others.sum(other => other.gap() * other.normal().dot(pair.normal()) / F64(others.size))
}
