// Terms and lemmas for the proof that a scan has the right marks.

part of scan

spec fn has_only_corners(blocks: Map<Cell, Marks>) -> Bool {
  every corner, _ in blocks { corner_of(corner) == corner }
}

spec fn passes(ray: Line, reach: Reach, cell: Cell) -> Bool {
  ray.crosses(cell) and reach.encloses(cell) and cell != cell_of(ray.to, ray.cell_size)
}

spec fn with_pass(before: Mark, is_passed: Bool) -> Mark {
  if is_passed and before != :hit { :passed } else { before }
}

// Whether the marks that changed are those of the cells between two moments of a walk, and none of
// those cells should have stopped it.
spec fn is_marked_between(
  start: Walk,
  end: Walk,
  before: Marks,
  after: Marks,
  reach: Reach,
  stops_at_hit: Bool,
) -> Bool {
  every cell: Cell {
    is_walked = start.has_ahead(cell) and not end.has_ahead(cell)
    is_in_block = corner_of(cell) == corner_of(start.cell)
    (if end.has_ahead(cell) { start.has_ahead(cell) })
      and (if is_walked { is_in_block and passes(start.line, reach, cell) })
      and (if is_walked and stops_at_hit { before[slot_of(cell)] != :hit })
      and (if is_in_block {
        after[slot_of(cell)] == with_pass(before[slot_of(cell)], is_walked)
      })
  }
}

proof fn only_gets_farther(ray: Line, cell: Cell) {
  require ray.crosses(cell)

  spec first = cell_of(ray.from, ray.cell_size)

  claim ray.is_in_order(cell, cell_of(ray.to, ray.cell_size))
  claim every later: Cell {
    if ray.is_in_order(cell, later) {
      cell.distance_squared(first) <= later.distance_squared(first)
    }
  } by {
    no_cell_is_before_start(ray)
    squares_grow(cell.x - first.x, later.x - first.x)
    squares_grow(cell.y - first.y, later.y - first.y)
    squares_grow(cell.z - first.z, later.z - first.z)
  }
}

proof fn squares_grow(near: Int, far: Int) {
  claim if 0 <= near <= far or far <= near <= 0 { near * near <= far * far }
}
