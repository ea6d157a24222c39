// Weighs how well the scans support an alignment.

import ./fit
import ./pairs { Pair, Pairing, Side }

pub data Evidence {
  // The share of a scan that agrees with the other to within the tolerance, from 0 to 1. It's the
  // larger of the two scans' shares, so a close-up inside a wide scan can reach 1.
  overlap: F64,
  // How far the agreeing surfaces would part for each unit that the scan moved in its loosest
  // direction. It's 0 for a plane, a trough or a bowl, and around 0.2 for a rough bed.
  firmness: F64,
  // The part of the agreeing ground's gap that isn't noise, as a share of the tolerance. It's under
  // 0.1 for a true match, and more where different shapes only happen to lie close together.
  misfit: F64,
}

pub fn Evidence.of(pairing: Pairing, tolerance: F64) -> Evidence {
  from_older = agreeing(pairing.from_older, tolerance)
  from_newer = agreeing(pairing.from_newer, tolerance)
  overlap = max(share(from_older, pairing.from_older), share(from_newer, pairing.from_newer))
  both = from_older + from_newer
  Evidence { overlap, firmness: fit.firmness(both), misfit: misfit(both) / tolerance }
}

fn agreeing(side: Side, tolerance: F64) -> List<Pair> {
  side.pairs.filter(pair => pair.gap().abs() < tolerance)
}

fn share(some_pairs: [Pair], side: Side) -> F64 {
  if some_pairs.is_empty() { 0.0 } else { F64(some_pairs.size) / F64(side.sample_size) }
}

// Noise is independent from one pair to the next, so it averages out of the product of their gaps.
// A difference in shape doesn't, since pairs that follow each other are close together.
fn misfit(found: [Pair]) -> F64 {
  var mean = 0.0
  for i in 1..found.size {
    (a, b) = (found[i - 1], found[i])
    mean += a.gap() * b.gap() * a.normal().dot(b.normal()) / F64(found.size - 1)
  }

  max(mean, 0.0).sqrt()
}
