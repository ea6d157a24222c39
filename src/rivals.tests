import random
import vectors { vec3 }

import ./dig_site { Trench }

// The rivals to the true places of two scans.
fn rivals_of(older: [Vector], newer: [Vector]) -> List<Pose> {
  (before, after) = (Surface.new(older, 0.01), Surface.new(newer, 0.01))
  scans = Scans { older: before, newer: after, reach: 0.3 }
  find(scans, Pose.identity(), scans.pair_older(Pose.identity(), 2000), 0.005, 0.2)
}

test "a wall that was cut back is a rival, at the depth of the cut" {
  var rng = random.new(1)
  cut = each(0.02, 0.25)
  trench = Trench(edit rng, 0.0)
  widened = trench.widened(edit rng, [cut, 0.0, 0.0, 0.0])
  found = rivals_of(trench.scan(edit rng), widened.scan(edit rng))
  expect not found.is_empty()
  expect found.all(rival => (rival.at - vec3(-cut, 0.0, 0.0)).length() < 0.002)
}

test "one side of a narrow trench is no rival to the other" {
  var rng = random.new(1)
  narrow = Trench(edit rng, 0.0).widened(edit rng, [-0.6, 0.0, -0.6, 0.0])
  expect rivals_of(narrow.scan(edit rng), narrow.scan(edit rng)).is_empty()
}

test "a wall is a rival even if under half of it was scanned" {
  var rng = random.new(1)
  trench = Trench(edit rng, 0.0)
  older = trench.scan(edit rng).filter(point => point.x < 0.65 or point.y.abs() < 0.28)
  newer = trench.widened(edit rng, [0.1, 0.0, 0.0, 0.0]).scan(edit rng)
  expect not rivals_of(older, newer).is_empty()
}
