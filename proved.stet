// Rules about more than one call. Nothing runs these, but they're proved for all arguments.

import ./digalign { Options, Point, Transform }

// If a scan is aligned, with marks or without, and a copy of it is placed by the transform that
// came back, then the transforms, the points and the distances are the same, bit for bit.
pub fn placing_repeats_an_alignment(
  older: [Point],
  newer: [Point],
  marks: List<u8>?,
  take aligned_distances: List<F64>,
  take placed_distances: List<F64>,
  start: Transform,
  options: Options,
) -> ProofOnly<Bool> {
  claim if succeeds { result }

  var aligned = copy newer, placed = copy newer
  alignment = if marks is some(bytes) {
    digalign.align_marked(older, edit aligned, bytes, edit aligned_distances, start, options)
  } else {
    digalign.align(older, edit aligned, edit aligned_distances, start, options)
  }

  applied = digalign.place(older, edit placed, edit placed_distances, alignment.transform, options)
  proof_only(
    identical(applied, alignment.transform)
      and identical(placed, aligned)
      and identical(placed_distances, aligned_distances)
  )
}
