// Positions, and the grid of cells that divides up space.

// A position in whole millimeters.
pub data Point { x: i32, y: i32, z: i32 }

// A cell's edge is at most a kilometer, so that its product with any distance fits in an Int.
pub const max_cell_size = 1_000_000

pub type CellSize = Int where 1 <= it <= max_cell_size

// Even with cells of one millimeter, every Point has an index in this range.
pub const min_index = -(1 << 31)
pub const max_index = (1 << 31) - 1

pub type Index = Int where min_index <= it <= max_index

// One of the map's smallest cubes, by its place in the grid.
pub data Cell { x: Index, y: Index, z: Index }

pub spec fn Cell.distance_squared(self, other: Cell) -> Int {
  (x, y, z) = (@x - other.x, @y - other.y, @z - other.z)
  x * x + y * y + z * z
}

// How many faces lie between two cells, so 1 if they share a face.
pub spec fn Cell.steps_to(self, other: Cell) -> Int {
  (@x - other.x).abs() + (@y - other.y).abs() + (@z - other.z).abs()
}

// The order in which loops over z, y and x visit cells.
pub spec fn Cell.is_before(self, x: Int, y: Int, z: Int) -> Bool {
  @z < z or (@z == z and (@y < y or (@y == y and @x < x)))
}

// A point on the face between two cells belongs to the higher one.
pub fn cell_of(point: Point, cell_size: CellSize) -> Cell {
  claim result.x * cell_size <= point.x < (result.x + 1) * cell_size
  claim result.y * cell_size <= point.y < (result.y + 1) * cell_size
  claim result.z * cell_size <= point.z < (result.z + 1) * cell_size

  Cell {
    x: index_of(point.x, cell_size),
    y: index_of(point.y, cell_size),
    z: index_of(point.z, cell_size),
  }
}

fn index_of(position: i32, cell_size: CellSize) -> Index {
  claim result * cell_size <= position < (result + 1) * cell_size

  Int(position).floor_div(cell_size)
}

// Along one axis, whether the cell at `index` has any position from `a` to `b`.
pub spec fn spans(a: Int, b: Int, index: Int, cell_size: Int) -> Bool {
  index * cell_size <= max(a, b) and min(a, b) < (index + 1) * cell_size
}

// Whether some Point is in the cell. With cells of over a millimeter, the grid goes on past them
// all.
pub spec fn Cell.has_position(self, cell_size: CellSize) -> Bool {
  (least, most) = (i32.min_value(), i32.max_value())
  spans(least, most, @x, cell_size)
    and spans(least, most, @y, cell_size)
    and spans(least, most, @z, cell_size)
}

// Whether a point is the center of the cell that it's in.
pub spec fn is_center(point: Point, cell_size: CellSize) -> Bool {
  cell = cell_of(point, cell_size)
  is_middle(point.x, cell.x, cell_size)
    and is_middle(point.y, cell.y, cell_size)
    and is_middle(point.z, cell.z, cell_size)
}

// Along one axis, whether a position is as far from one of its cell's faces as from the other, or a
// millimeter nearer to the lower one. It can only be elsewhere if there's no position beyond it.
spec fn is_middle(position: Int, index: Int, cell_size: Int) -> Bool {
  (below, above) = (position - index * cell_size, (index + 1) * cell_size - position)
  (below <= above or position == i32.min_value())
    and (above <= below + 1 or position == i32.max_value())
}

// The middle of a cell, rounded down. If that's past the range of a Point, which can happen in the
// outermost cells, this is the nearest Point to it.
pub fn center_of(cell: Cell, cell_size: CellSize) -> Point {
  Point {
    x: middle_of(cell.x, cell_size),
    y: middle_of(cell.y, cell_size),
    z: middle_of(cell.z, cell_size),
  }
}

fn middle_of(index: Index, cell_size: CellSize) -> i32 {
  claim if spans(i32.min_value(), i32.max_value(), index, cell_size) {
    index_of(result, cell_size) == index and is_middle(result, index, cell_size)
  }

  i32((index * cell_size + cell_size / 2).clamp(i32.min_value(), i32.max_value()))
}

// The cells from `low` to `high`, including both.
pub data CellBox { low: Cell, high: Cell } where low.x <= high.x, low.y <= high.y, low.z <= high.z

pub fn CellBox.has(self, cell: Cell) -> Bool {
  @low.x <= cell.x <= @high.x and @low.y <= cell.y <= @high.y and @low.z <= cell.z <= @high.z
}

// Whether this box has all of the other's cells.
pub fn CellBox.covers(self, other: CellBox) -> Bool { @has(other.low) and @has(other.high) }

// The cells that have a position.
pub fn all_positions(cell_size: CellSize) -> CellBox {
  claim every cell: Cell { result.has(cell) == cell.has_position(cell_size) }

  (least, most) = (index_of(i32.min_value(), cell_size), index_of(i32.max_value(), cell_size))
  CellBox { low: Cell { x: least, y: least, z: least }, high: Cell { x: most, y: most, z: most } }
}

// The box that has these cells at any two of its opposite corners.
pub fn CellBox.between(a: Cell, b: Cell) -> CellBox {
  CellBox { low: lower_corner(a, b), high: upper_corner(a, b) }
}

// The cells that are in both boxes, if there are any.
pub fn CellBox.overlap(self, other: CellBox) -> CellBox? {
  (low, high) = (upper_corner(@low, other.low), lower_corner(@high, other.high))
  if low.x <= high.x and low.y <= high.y and low.z <= high.z { CellBox { low, high } } else { none }
}

fn lower_corner(a: Cell, b: Cell) -> Cell {
  Cell { x: min(a.x, b.x), y: min(a.y, b.y), z: min(a.z, b.z) }
}

fn upper_corner(a: Cell, b: Cell) -> Cell {
  Cell { x: max(a.x, b.x), y: max(a.y, b.y), z: max(a.z, b.z) }
}

// Cells are stored and updated in blocks, which are cubes of this many cells on an edge.
pub const block_size = 8
pub const block_volume = block_size * block_size * block_size

// A cell's place in its block.
pub type Slot = Int where 0 <= it < block_volume

pub fn slot_of(cell: Cell) -> Slot {
  (offset_of(cell.z) * block_size + offset_of(cell.y)) * block_size + offset_of(cell.x)
}

// The lowest cell of the block that this cell is in.
pub fn corner_of(cell: Cell) -> Cell {
  Cell {
    x: cell.x - offset_of(cell.x),
    y: cell.y - offset_of(cell.y),
    z: cell.z - offset_of(cell.z),
  }
}

fn offset_of(index: Index) -> Int { index & (block_size - 1) }
