// Samples a list at even steps through it. If the list is shorter than the sample, items repeat.

pub fn indexes(total: Size, count: Size) -> List<Size> {
  List.filled_by(count, i => i * total / count)
}

pub fn evenly<T: Plain>(items: [T], count: Size) -> List<T> {
  indexes(items.size, count).map(index => items[index])
}
