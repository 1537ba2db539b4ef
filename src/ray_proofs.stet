// Why a walk has exactly the cells of its line.

part of ray

spec fn Axis.follows(self, slab: Slab) -> Bool {
  @direction == direction_of(slab) and @stride == slab.length() * slab.cell_size
}

spec fn direction_of(slab: Slab) -> Int {
  if slab.to >= slab.from { 1 } else { -1 }
}

spec fn has_start(slab: Slab) -> Bool {
  slab.index * slab.cell_size <= slab.from < (slab.index + 1) * slab.cell_size
}

spec fn has_end(slab: Slab) -> Bool {
  slab.index * slab.cell_size <= slab.to < (slab.index + 1) * slab.cell_size
}

proof fn first_slabs_meet(a: Slab, b: Slab) {
  require has_start(a), has_start(b), a.cell_size == b.cell_size

  claim a.meets(b)
}

// The slab that has the line's end is never left before one that doesn't.
proof fn end_is_left_last(a: Slab, b: Slab) {
  require a.is_reached(), b.is_reached()

  claim if has_end(a) and not has_end(b) { a.lag(b) >= 0 }
  claim if has_end(b) and not has_end(a) { a.lag(b) < 0 }
}

// The three comparisons never go round in a circle.
proof fn exits_are_ordered(x: Slab, y: Slab, z: Slab) {
  require x.is_reached(), y.is_reached(), z.is_reached()

  claim if x.lag(y) < 0 and y.lag(z) < 0 { x.lag(z) < 0 }
  claim if x.lag(y) >= 0 and y.lag(z) >= 0 { x.lag(z) >= 0 }

  ratios_are_ordered(x.exit(), x.length(), y.exit(), y.length(), z.exit(), z.length())
}

// The order of a / p, b / q and c / r is transitive.
proof fn ratios_are_ordered(a: Int, p: Int, b: Int, q: Int, c: Int, r: Int) {
  require p >= 0, q >= 0, r >= 0, a >= 0, b >= 0, c >= 0, a + p > 0, b + q > 0, c + r > 0

  claim if a * q <= b * p and b * r <= c * q { a * r <= c * p }
  claim if a * q < b * p and b * r <= c * q { a * r < c * p }
  claim if a * q <= b * p and b * r < c * q { a * r < c * p }
  claim if a * q >= b * p and b * r >= c * q { a * r >= c * p }
  claim if a * q > b * p and b * r >= c * q { a * r > c * p }
  claim if a * q >= b * p and b * r > c * q { a * r > c * p }
}

proof fn start_is_first(slab: Slab, index: Index) {
  require has_start(slab)

  claim if Slab { ..slab, index }.is_reached() { slab.precedes(index) }
}

pub proof fn no_cell_is_before_start(line: Line) {
  spec first = cell_of(line.from, line.cell_size)

  claim every cell: Cell {
    if line.crosses(cell) { line.is_in_order(first, cell) }
  } by {
    // The same holds on each axis.
    start_is_first(line.x(first), cell.x)
    start_is_first(line.y(first), cell.y)
    start_is_first(line.z(first), cell.z)
  }
}

proof fn no_cell_is_after_end(line: Line, cell: Cell) {
  claim if line.crosses(cell) { line.is_in_order(cell, cell_of(line.to, line.cell_size)) }
}

// While the line is in the slab that it leaves first, it gets to no later slab on the other axis.
proof fn one_slab_at_a_time(a: Slab, b: Slab, a_index: Index, b_index: Index) {
  require a.is_reached(), b.is_reached(), a.cell_size == b.cell_size

  spec later_a = Slab { ..a, index: a_index }
  spec later_b = Slab { ..b, index: b_index }

  claim if a.lag(b) < 0 and not has_end(a) and b.precedes(b_index) and later_b.is_reached() {
    b_index == b.index or not a.meets(later_b)
  }

  claim if a.lag(b) >= 0 and not has_end(b) and a.precedes(a_index) and later_a.is_reached() {
    a_index == a.index or not later_a.meets(b)
  }
}

spec fn leaves_by_x(line: Line, cell: Cell) -> Bool {
  line.x(cell).lag(line.y(cell)) < 0 and line.x(cell).lag(line.z(cell)) < 0
}

// Every later cell of the line is past the face that a step crosses.
proof fn no_cell_is_skipped(line: Line, cell: Cell) {
  require line.crosses(cell), cell != cell_of(line.to, line.cell_size)

  claim every later: Cell {
    if line.crosses(later) and line.is_in_order(cell, later) and later != cell {
      if leaves_by_x(line, cell) {
        later.x != cell.x
      } else if line.y(cell).lag(line.z(cell)) < 0 {
        later.y != cell.y
      } else {
        later.z != cell.z
      }
    }
  } by {
    first_exit_is_next(line, cell)
    one_slab_at_a_time(line.x(cell), line.y(cell), later.x, later.y)
    one_slab_at_a_time(line.x(cell), line.z(cell), later.x, later.z)
    one_slab_at_a_time(line.y(cell), line.z(cell), later.y, later.z)
  }
}

proof fn first_exit_is_next(line: Line, cell: Cell) {
  require line.crosses(cell), cell != cell_of(line.to, line.cell_size)

  spec x = line.x(cell)
  spec y = line.y(cell)
  spec z = line.z(cell)
  spec last = cell_of(line.to, line.cell_size)

  claim if leaves_by_x(line, cell) {
    not has_end(x) and cell.x != last.x
  } else if y.lag(z) < 0 {
    not has_end(y) and cell.y != last.y and x.lag(y) >= 0
  } else {
    not has_end(z) and cell.z != last.z and x.lag(z) >= 0
  }

  end_is_left_last(x, y)
  end_is_left_last(x, z)
  end_is_left_last(y, z)
  exits_are_ordered(x, y, z)
}
