// Samples a list at even steps through it. If the list is shorter than the sample, items repeat.

pub fn evenly<T: Plain>(items: [T], count: Size) -> List<T> {
  List.filled_by(count, step => items[index_at(step, items.size, count)])
}

pub fn indexes(total: Size, count: Size) -> List<Size> {
  List.filled_by(count, step => index_at(step, total, count))
}

// Returns where a sample of `count` from a list of `total` takes its item at `step`.
pub fn index_at(step: Size, total: Size, count: Size) -> Size { step * total / count }
