test "each item is sampled as often as its weight calls for" {
  expect Weights([0.0, 1.0, 0.0, 3.0, 1.0, 0.0]).sample(5) == [1, 3, 3, 3, 4]
  expect Weights([]).sample(5).is_empty()
}

test "unevenness is the share of the weight that's in the wrong part of the list" {
  expect Weights(List.filled_by(6400, i => F64(1 + i % 2))).unevenness() < 0.001
  lopsided = Weights(List.filled(3200, 1.0) + List.filled(3200, 3.0))
  expect lopsided.unevenness().is_near(0.25, 0.001)
}
