// Says which cells a straight line goes through. The walk in ray.stet is proved against this.
//
// Where a line meets an edge or a corner exactly, it goes as if it were moved a hair toward +x, a
// finer hair toward +y and a finer one still toward +z. So it has the same cells in both
// directions, and it can't slip between two cells that share only an edge.

part line_proofs

import ./grid { Cell, CellSize, Index, Point, spans }

pub data Line { from: Point, to: Point, cell_size: CellSize }

// A line and a cell, seen along one axis.
pub data Slab { from: i32, to: i32, cell_size: CellSize, index: Index }

pub spec fn Line.x(self, cell: Cell) -> Slab {
  Slab { from: @from.x, to: @to.x, cell_size: @cell_size, index: cell.x }
}

pub spec fn Line.y(self, cell: Cell) -> Slab {
  Slab { from: @from.y, to: @to.y, cell_size: @cell_size, index: cell.y }
}

pub spec fn Line.z(self, cell: Cell) -> Slab {
  Slab { from: @from.z, to: @to.z, cell_size: @cell_size, index: cell.z }
}

pub spec fn Slab.length(self) -> Int {
  if @to >= @from { @to - @from } else { @from - @to }
}

// How far the line goes along this axis before it leaves the cell. It enters `cell_size` sooner.
pub spec fn Slab.exit(self) -> Int {
  if @to >= @from { (@index + 1) * @cell_size - @from } else { @from - @index * @cell_size }
}

pub spec fn Slab.is_reached(self) -> Bool { spans(@from, @to, @index, @cell_size) }

// Negative if the line leaves this slab before the other, which is on a later axis. It compares the
// times `exit / length` without dividing, and its last term settles a tie.
pub spec fn Slab.lag(self, other: Slab) -> Int {
  @exit() * other.length() - other.exit() * @length() - Int(@to >= @from)
}

// Whether the line enters each of the two slabs before it leaves the other.
pub spec fn Slab.meets(self, other: Slab) -> Bool {
  @length() == 0
    or other.length() == 0
    or -@cell_size * @length() <= @lag(other) < @cell_size * other.length()
}

// Whether the line is in all three of the cell's slabs at some time.
pub spec fn Line.crosses(self, cell: Cell) -> Bool {
  (x, y, z) = (@x(cell), @y(cell), @z(cell))
  x.is_reached() and y.is_reached() and z.is_reached() and x.meets(y) and x.meets(z) and y.meets(z)
}

// Whether `later` is at least as far along the line as `earlier`.
pub spec fn Line.is_in_order(self, earlier: Cell, later: Cell) -> Bool {
  @x(earlier).precedes(later.x) and @y(earlier).precedes(later.y) and @z(earlier).precedes(later.z)
}

pub spec fn Slab.precedes(self, index: Int) -> Bool {
  if @to >= @from { @index <= index } else { @index >= index }
}
