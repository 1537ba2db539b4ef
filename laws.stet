// Rules that compare several of the library's calls.

part of octree

// Two maps whose cells have the same states give the very same answers, whichever cubes their trees
// have merged. That includes the order of a list, and the point that stands for each cell.
pub proof fn merging_changes_no_answer(a: OccupancyMap, b: OccupancyMap, from: Point, to: Point) {
  require a.cell_size == b.cell_size
  require every cell: Cell { a.tree.state(cell) == b.tree.state(cell) }

  claim a.box_state(from, to) == b.box_state(from, to)
  claim a.first_obstacle(from, to) == b.first_obstacle(from, to)
  claim if a.frontier(from, to) returns in_a and b.frontier(from, to) returns in_b { in_a == in_b }
  claim if a.occupied_cells(from, to) returns in_a and b.occupied_cells(from, to) returns in_b {
    in_a == in_b
  }

  if a.frontier(from, to) returns in_a and b.frontier(from, to) returns in_b {
    cells_decide_the_list(a, in_a, in_b)
  }

  if a.occupied_cells(from, to) returns in_a and b.occupied_cells(from, to) returns in_b {
    cells_decide_the_list(a, in_a, in_b)
  }
}

proof fn cells_decide_the_list(map: OccupancyMap, a: [Point], b: [Point]) {
  require map.are_ordered_centers(a), map.are_ordered_centers(b)
  require every cell: Cell {
    a.any(center => cell_of(center, map.cell_size) == cell)
      == b.any(center => cell_of(center, map.cell_size) == cell)
  }

  claim a == b

  spec a_cells = a.map(point => cell_of(point, map.cell_size))
  spec b_cells = b.map(point => cell_of(point, map.cell_size))
  order.ordered_cells_differ(a_cells)
  order.ordered_cells_differ(b_cells)
  same_members_sorted(a_cells, b_cells, order.comes_before)
  prove every at, point in a { a_cells[at] == b_cells[at] and point == b[at] }
}
