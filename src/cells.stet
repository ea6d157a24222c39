// Gathers a scan's points into small cubes. That averages out noise, and keeps the dense ground
// beside the scanner from outvoting the rest.

import ./rigid { Vector }

// A vector's bits make a key that can't overflow.
pub type Key = (u64, u64, u64)

data Cell { sum: Vector, count: F64 }

// The cubes of side `side` that have any points.
pub type Cells { side: F64, by_corner: Map<Key, Cell> }

pub fn Cells.new(points: [Vector], side: F64) -> Cells {
  var by_corner = Map<Key, Cell>()
  for point in points {
    edit cell =
      by_corner.get_or_insert(corner(point, side), Cell { sum: Vector.zero(), count: 0.0 })
    cell.sum += point
    cell.count += 1.0
  }

  Cells { side, by_corner }
}

// Returns the mean of each cell's points.
pub fn Cells.means(self) -> List<Vector> { @by_corner.map((_, cell) => cell.mean()) }

// Removes the cells that have these means.
pub fn Cells.remove(edit self, means: [Vector]) {
  unwanted = Set.of(means.map(key_of))
  @by_corner.retain((_, cell) => not unwanted.has(key_of(cell.mean())))
}

// Whether `point` is in one of the cells.
pub fn Cells.covers(self, point: Vector) -> Bool { @by_corner.has(corner(point, @side)) }

fn Cell.mean(self) -> Vector { @sum / @count }

// Adding 0 turns -0 into 0.
fn corner(point: Vector, side: F64) -> Key { key_of((point / side).map(F64.floor) + 0.0) }

pub fn key_of(v: Vector) -> Key { (v.x.bits(), v.y.bits(), v.z.bits()) }
