// Samples a list so that each item turns up as often as its weight calls for.

pub type Weights { running_totals: List<F64> }

// None of the weights may be negative.
pub fn Weights.new(take weights: List<F64>) -> Weights {
  for i in 1..weights.size { weights[i] += weights[i - 1] }
  Weights { running_totals: weights }
}

// Returns `count` indexes, at even steps of weight through the list. A heavy item's is repeated.
pub fn Weights.sample(self, count: Size) -> List<Size> {
  total = @running_totals.last() else return []
  List.filled_by(count, i => {
    passed = total * (F64(i) + 0.5) / F64(count)
    @running_totals.partition_point(so_far => so_far < passed)
  })
}

const part_count = 64

// Returns the share of the weight that would have to move for all parts of the list to weigh alike.
pub fn Weights.unevenness(self) -> F64 {
  var shares = [0.0; part_count]
  indexes = @sample(100 * part_count)
  for index in indexes {
    shares[index * part_count / @running_totals.size] += 1.0 / F64(indexes.size)
  }

  shares.sum(share => max(share - 1.0 / F64(part_count), 0.0))
}
