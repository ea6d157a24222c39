// The back of a thin wall isn't aligned to its front.

import random

import ../digalign { Vector }
import ../src/dig_site { Tripod }
import ./jobs { Job, Seed, expect_right_or_could_slide, tolerance }

// A level slab with a hollow, and two upright walls 1.5 m long, along x = -0.6 and y = -0.6.
data Formwork { thickness: F64 = 0.1, height: F64 = 0.6, hollow_depth: F64 = 0.1 }

fn Formwork.is_solid(self, spot: Vector) -> Bool {
  square = (spot.x - 1.0).powi(2) + (spot.y - 1.0).powi(2)
  spot.z < -@hollow_depth * max(1.0 - square / 0.09, 0.0)
    or (spot.z < @height and (@is_in_wall(spot.x, spot.y) or @is_in_wall(spot.y, spot.x)))
}

fn Formwork.is_in_wall(self, across: F64, along: F64) -> Bool {
  (across + 0.6).abs() < @thickness / 2.0 and 0.0 < along < 1.5
}

fn Formwork.scan_from(self, edit rng: random.Rng, x: F64, y: F64, step: F64) -> List<Vector> {
  tripod = Tripod { x, y, step, half_side: 2.0 }
  tripod.scan(edit rng, @height, @thickness / 2.0, spot => @is_solid(spot))
}

// The older scan is from (-2, -2).
fn formwork_from(x: F64, y: F64) -> Job {
  var rng = random.new(1)
  older = Formwork {}.scan_from(edit rng, -2.0, -2.0, 0.003)
  Job.in_place(older, Formwork {}.scan_from(edit rng, x, y, 0.003))
}

test "the back of a thin wall isn't aligned to its front" {
  set_time_limit(120s)
  var job = formwork_from(2.0, 2.0)
  if each(false, true) { job.mark(spot => spot.x < 1.7) }
  expect_right_or_could_slide(job)
}

test "thin walls that were scanned from the same side hold the scan" {
  set_time_limit(120s)
  var job = formwork_from(-2.0, -1.2)
  _ = job.align_within(tolerance)
}

test "no thin wall misplaces a scan, whichever sides it was seen from" (seed: Seed) {
  set_time_limit(120s)
  var rng = random.new(seed)
  site = Formwork {
    thickness: 0.02 * 9.0.pow(rng.float()),
    height: 0.3 + 0.7 * rng.float(),
    hollow_depth: if rng.chance(0.5) { 0.1 } else { 0.0 },
  }

  // The second tripod is behind both walls, or just one.
  (x, y) = [(2.0, 2.0), (2.0, -1.5), (-1.5, 2.0)][seed % 3]
  older = site.scan_from(edit rng, -2.0, -2.0 + 0.5 * rng.float(), 0.008)
  var job = Job.turned(edit rng, older, site.scan_from(edit rng, x, y, 0.008))
  job.start_off(edit rng, 0.5, Vector.zero())
  expect_right_or_could_slide(job)
}
