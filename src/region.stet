// The cubes of the grid that the tree's nodes stand for.

import ./grid { Cell, CellBox, Slot, block_size, corner_of, max_index, min_index, slot_of }

// One of a cube's eight halves. Bits 0, 1 and 2 say whether it's the upper half in x, y and z.
pub type Octant = Int where 0 <= it < 8

// A cube of whole blocks, which is `size` cells long on each edge.
pub data Region { low: Cell, size: Int }
  where block_size <= size <= 1 << 32,
    size.is_power_of_two(),
    corner_of(low) == low,
    max(low.x, max(low.y, low.z)) + size - 1 <= max_index

// Every cell that there is.
pub const world = Region { low: Cell { x: min_index, y: min_index, z: min_index }, size: 1 << 32 }

pub spec fn Region.has(self, cell: Cell) -> Bool {
  @low.x <= cell.x < @low.x + @size
    and @low.y <= cell.y < @low.y + @size
    and @low.z <= cell.z < @low.z + @size
}

// How many times the cube can be halved before it's a block, which limits the depth of a recursion
// down the tree. The `min` changes no result, but a release needs it to work out the stack's size.
pub inline fn Region.levels(self) -> Int { min(@size.trailing_zeros(), 32) - 3 }

pub fn Region.box(self) -> CellBox {
  span = @size - 1
  CellBox { low: @low, high: Cell { x: @low.x + span, y: @low.y + span, z: @low.z + span } }
}

pub fn Region.child(self, octant: Octant) -> Region {
  require @size > block_size

  claim result.size * 2 == @size
  claim result.levels() < @levels()
  claim every cell: Cell {
    result.has(cell) == (@has(cell) and @octant_of(cell) == octant)
  }

  half = @size / 2
  low = Cell {
    x: @low.x + if (octant & 1) != 0 { half } else { 0 },
    y: @low.y + if (octant & 2) != 0 { half } else { 0 },
    z: @low.z + if (octant & 4) != 0 { half } else { 0 },
  }

  Region { low, size: half }
}

// The child that a cell of this region is in.
pub fn Region.octant_of(self, cell: Cell) -> Octant {
  half = @size / 2
  Int(cell.x >= @low.x + half) + 2 * Int(cell.y >= @low.y + half) + 4 * Int(cell.z >= @low.z + half)
}

// The first and last of the children that a box inside this region meets.
pub fn Region.octants_of(self, box: CellBox) -> (Octant, Octant) {
  claim every cell: Cell {
    if box.has(cell) { result.0 <= @octant_of(cell) <= result.1 }
  }

  (@octant_of(box.low), @octant_of(box.high))
}

// The cell that has this slot in the cube's lowest block.
pub fn Region.cell_at(self, slot: Slot) -> Cell {
  claim @has(result) and slot_of(result) == slot
  claim every cell: Cell {
    if @size == block_size and @has(cell) and slot_of(cell) == slot { cell == result }
  }

  Cell {
    x: @low.x + slot % block_size,
    y: @low.y + slot / block_size % block_size,
    z: @low.z + slot / (block_size * block_size),
  }
}
