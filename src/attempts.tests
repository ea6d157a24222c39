test "evidence at the limits is enough, and the first cause is the one that's reported" {
  enough = Evidence { overlap: 0.3, firmness: 0.02, misfit: 0.2 }
  loose = Evidence { ..enough, firmness: 0.01 }
  expect refusal(enough, true, Options {}) is none
  expect refusal(enough, false, Options {}) == :unsettled
  expect refusal(Evidence { ..enough, misfit: 0.3 }, false, Options {}) == :shapes_differ(0.3)
  expect refusal(loose, false, Options {}) == :could_slide(0.01)
  expect refusal(Evidence { ..loose, overlap: 0.2 }, false, Options {}) == :too_little_overlap(0.2)
}
