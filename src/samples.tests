test "a sample takes even steps, and repeats the items of a short list" {
  expect indexes(10, 4) == [0, 2, 5, 7]
  expect evenly([7, 8], 4) == [7, 7, 8, 8]
  expect indexes(0, 0).is_empty()
}
