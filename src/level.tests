import random
import vectors { vec3 }

import ./dig_site { Trench, View }
import ./pairs { Scans }
import ./rigid { Pose }
import ./surface { Surface }

fn axes_of(points: [Vector]) -> Axes {
  scan = Surface.new(points, 0.01)
  found = Scans { older: scan, newer: scan, reach: 0.3 }.pair_older(Pose.identity(), 2000)
  find_axes(found.pairs) else panic("a scan pairs with itself")
}

test "up is the way that the ground faces, however deep the pit, and under a roof too" {
  var rng = random.new(1)
  var pit = Trench(edit rng, 0.001)
  pit.depth = each(0.3, 1.4, 4.0)
  roof = View { width: 2.4, depth: 2.4, spacing: 0.05 }
    .scan(edit rng, (_, _) => 2.0)
    .map(point => point - vec3(1.2, 1.2, 0.0))
  is_roofed = pit.depth < 2.0 and each(false, true)
  scan = pit.scan(edit rng, 0.05)
  expect axes_of(if is_roofed { scan + roof } else { scan }).up.z.abs() > 0.999
}

test "furrows run along the first axis" {
  var rng = random.new(1)
  expect axes_of(View {}.scan(edit rng, (x, _) => 0.04 * (12.0 * x).sin())).along.y.abs() > 0.999
}

expect find_axes([]) is none
