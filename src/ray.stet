// Walks a straight line through the grid, one face at a time, in exact whole numbers.

part ray_proofs

import ./grid { Cell, CellSize, Index, cell_of, max_cell_size }
import ./line { Line, Slab }

// The line's movement along one axis. `stride` is its length there times the size of a cell.
type Axis { direction: Int, stride: Int }

pub type Walk {
  pub readonly line: Line,
  pub readonly cell: Cell,
  pub readonly last: Cell,
  x: Axis,
  y: Axis,
  z: Axis,
  // `x_after_y` is negative if the line reaches the cell's far face in x before the one in y.
  x_after_y: Int,
  x_after_z: Int,
  y_after_z: Int,
}
  claim @line.crosses(@cell) and @last == cell_of(@line.to, @line.cell_size)
  claim @x.follows(@line.x(@cell)) and @y.follows(@line.y(@cell)) and @z.follows(@line.z(@cell))
  claim @x_after_y == @line.x(@cell).lag(@line.y(@cell))
  claim @x_after_z == @line.x(@cell).lag(@line.z(@cell))
  claim @y_after_z == @line.y(@cell).lag(@line.z(@cell))

// Whether the walk is at this cell, or will come to it.
pub spec fn Walk.has_ahead(self, cell: Cell) -> Bool {
  @line.crosses(cell) and @line.is_in_order(@cell, cell)
}

pub spec fn Walk.steps_left(self) -> Int { @cell.steps_to(@last) }

// Starts in the cell of the line's `from`.
pub fn Walk.new(line: Line) -> Walk {
  claim result.line == line and result.cell == cell_of(line.from, line.cell_size)
  claim every cell: Cell { result.has_ahead(cell) == line.crosses(cell) }

  Line { from, to, cell_size } = line
  cell = cell_of(from, cell_size)
  x = Start(from.x, to.x, cell_size)
  y = Start(from.y, to.y, cell_size)
  z = Start(from.z, to.z, cell_size)
  proof first_slabs_meet(line.x(cell), line.y(cell))
  proof first_slabs_meet(line.x(cell), line.z(cell))
  proof first_slabs_meet(line.y(cell), line.z(cell))
  proof no_cell_is_before_start(line)
  Walk {
    line,
    cell,
    last: cell_of(to, cell_size),
    x: Axis { direction: x.direction, stride: x.length * cell_size },
    y: Axis { direction: y.direction, stride: y.length * cell_size },
    z: Axis { direction: z.direction, stride: z.length * cell_size },
    x_after_y: x.lag_behind(y),
    x_after_z: x.lag_behind(z),
    y_after_z: y.lag_behind(z),
  }
}

pub fn Walk.is_done(self) -> Bool {
  claim if result {
    every cell: Cell { @has_ahead(cell) == (cell == @cell) }
  }

  @cell == @last
}

// Moves on to the next cell.
pub inline fn Walk.step(edit self) {
  proved require @cell != @last

  claim @line == old @line
  claim @cell.steps_to(old @cell) == 1 and @steps_left() == (old self).steps_left() - 1
  claim every cell: Cell {
    @has_ahead(cell) == ((old self).has_ahead(cell) and cell != old @cell)
  }

  proof first_exit_is_next(@line, @cell)
  proof no_cell_is_skipped(@line, @cell)
  proof no_cell_is_after_end(@line, @cell)
  if @x_after_y < 0 and @x_after_z < 0 {
    @cell.x += @x.direction
    @x_after_y += @y.stride
    @x_after_z += @z.stride
  } else if @y_after_z < 0 {
    @cell.y += @y.direction
    @x_after_y -= @x.stride
    @y_after_z += @z.stride
  } else {
    @cell.z += @z.direction
    @x_after_z -= @x.stride
    @y_after_z -= @y.stride
  }
}

// How the line begins along one axis. `gap` is the distance to the first face that it crosses.
type Start { direction: Int, length: u32, gap: u32 } where gap <= max_cell_size

fn Start.new(from: i32, to: i32, cell_size: CellSize) -> Start {
  offset = Int(from).floor_mod(cell_size)
  if to >= from {
    Start { direction: 1, length: u32(Int(to) - from), gap: u32(cell_size - offset) }
  } else {
    Start { direction: -1, length: u32(Int(from) - to), gap: u32(offset) }
  }
}

// Compares the times `gap / length` without dividing. The last term settles a tie.
fn Start.lag_behind(self, other: Start) -> Int {
  Int(@gap) * other.length - Int(other.gap) * @length - Int(@direction > 0)
}
