// Ground counts by its area, however unevenly it was scanned.

import random

import ../digalign { Vector }
import ../src/dig_site { Tripod, is_in_square, square_scan, wavy_bed }
import ./jobs { Cut, Job, Seed, tolerance }

// A square site, with a square in its middle that's scanned more densely.
data DenseMiddle { half_side: F64, spacing: F64, dense_half_side: F64, dense_spacing: F64 }

// `middle` gives the height of the middle, and the rest is the wavy bed.
fn DenseMiddle.scan(self, edit rng: random.Rng, middle: fn(F64, F64) -> F64) -> List<Vector> {
  around = square_scan(edit rng, @half_side, @spacing, wavy_bed)
  square_scan(edit rng, @dense_half_side, @dense_spacing, middle)
    + around.filter(spot => not is_in_square(spot.x, spot.y, @dense_half_side))
}

test "a ninth of the site that's lowered and densely scanned doesn't pull the scan" {
  var rng = random.new(1)
  site = DenseMiddle { half_side: 3.0, spacing: 0.04, dense_half_side: 1.0, dense_spacing: 0.01 }
  older = site.scan(edit rng, wavy_bed)
  var job = Job.in_place(older, site.scan(edit rng, (x, y) => wavy_bed(x, y) - 0.05))
  if each(false, true) { job.mark(spot => spot.x < 2.5) }
  _ = job.align_within(tolerance)
  expect 0.043 <= job.median_distance(spot => is_in_square(spot.x, spot.y, 1.0)) <= 0.053
  expect job.median_distance(spot => not is_in_square(spot.x, spot.y, 1.0)) < 0.005
}

fn wide_scan_from(edit rng: random.Rng, x: F64, height: fn(F64, F64) -> F64) -> List<Vector> {
  tripod = Tripod { x, y: 0.0, step: 0.005, half_side: 8.0 }
  tripod.scan(edit rng, 0.05, 0.04, spot => spot.z < height(spot.x, spot.y))
}

test "a dig around the tripod neither pulls the scan nor leaves too little overlap" {
  set_time_limit(120s)
  var rng = random.new(1)
  cut = each(Cut.lowered(0.05), Cut.reshaped(0.2))
  older = wide_scan_from(edit rng, -0.5, wavy_bed)
  newer = wide_scan_from(edit rng, 0.5, (x, y) => match cut {
    :lowered(depth) if x.hypot(y) < 3.0 => wavy_bed(x, y) - depth
    :reshaped(depth) if x.hypot(y) < 3.5 => wavy_bed(y + 3.0, x) - depth
    else => wavy_bed(x, y)
  })

  var job = Job.in_place(older, newer)
  _ = job.align_within(tolerance)
}

test "ground counts by its area, however densely the dug part was scanned" (seed: Seed) {
  set_time_limit(120s)
  var rng = random.new(seed)
  dug_share = 0.1 + 0.3 * rng.float()
  site = DenseMiddle {
    half_side: 1.5,
    spacing: 0.025 + 0.035 * rng.float(),
    dense_half_side: 1.5 * dug_share.sqrt(),
    dense_spacing: 0.008 + 0.012 * rng.float(),
  }

  depth = 0.02 + 0.15 * rng.float()
  older = site.scan(edit rng, wavy_bed)
  newer = site.scan(edit rng, (x, y) => {
    if seed % 2 == 0 { wavy_bed(x, y) - depth } else { wavy_bed(y + 3.0, x) - 0.1 - depth }
  })

  var job = Job.turned(edit rng, older, newer)
  expect job.align_within(tolerance).evidence.overlap.is_near(1.0 - dug_share, 0.05)
}
