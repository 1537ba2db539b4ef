// Walks a straight line through the grid, one cell at a time, in exact whole numbers.
//
// Each step crosses one face, so a line can't slip between two cells that share only an edge. Where
// it meets an edge or a corner exactly, it goes as if it were moved a hair toward +x, a finer hair
// toward +y and a finer one still toward +z. So it has the same cells in both directions.

import ./grid { Cell, CellSize, Point, cell_of }

// The line's movement along one axis. `stride` is its length there times the size of a cell.
type Axis { direction: Int, stride: Int }

pub type Walk {
  pub readonly cell: Cell,
  pub readonly last: Cell,
  x: Axis,
  y: Axis,
  z: Axis,
  // `x_after_y` is negative if the line reaches the cell's far face in x before the one in y.
  x_after_y: Int,
  x_after_z: Int,
  y_after_z: Int,
}

// Starts in the cell of `from`.
pub fn Walk.new(from: Point, to: Point, cell_size: CellSize) -> Walk {
  cell = cell_of(from, cell_size)
  x = Start(from.x, to.x, cell_size)
  y = Start(from.y, to.y, cell_size)
  z = Start(from.z, to.z, cell_size)
  Walk {
    cell,
    last: cell_of(to, cell_size),
    x: Axis { direction: x.direction, stride: x.length * cell_size },
    y: Axis { direction: y.direction, stride: y.length * cell_size },
    z: Axis { direction: z.direction, stride: z.length * cell_size },
    x_after_y: x.lag_behind(y),
    x_after_z: x.lag_behind(z),
    y_after_z: y.lag_behind(z),
  }
}

pub fn Walk.is_done(self) -> Bool { @cell == @last }

// Moves on to the next cell.
pub inline fn Walk.step(edit self) {
  if @x_after_y < 0 and @x_after_z < 0 {
    @cell.x += @x.direction
    @x_after_y += @y.stride
    @x_after_z += @z.stride
  } else if @y_after_z < 0 {
    @cell.y += @y.direction
    @x_after_y -= @x.stride
    @y_after_z += @z.stride
  } else {
    @cell.z += @z.direction
    @x_after_z -= @x.stride
    @y_after_z -= @y.stride
  }
}

// How the line begins along one axis. `gap` is the distance to the first face that it crosses.
type Start { direction: Int, length: Int, gap: Int }

fn Start.new(from: i32, to: i32, cell_size: CellSize) -> Start {
  offset = Int(from).floor_mod(cell_size)
  if to >= from {
    Start { direction: 1, length: Int(to) - from, gap: cell_size - offset }
  } else {
    Start { direction: -1, length: Int(from) - to, gap: offset }
  }
}

// Compares the times `gap / length` without dividing. The last term settles a tie.
fn Start.lag_behind(self, other: Start) -> Int {
  @gap * other.length - other.gap * @length - Int(@direction > 0)
}
