// Looks past the faces of free cells for unknown space, in two ways.
//
// `has_unknown_beyond` asks about a whole box in a merged cube, which may be vast, with one search
// of the tree. That decides which blocks are worth listing. `Surroundings` then answers for each
// cell of such a block, where a search for every cell would be too slow.

part of survey

// Whether a cell is free, and shares a face with one that's unknown or past the edge of the grid.
pub spec fn is_on_frontier(tree: Tree, cell: Cell) -> Bool {
  tree.state(cell) == :free
    and (is_unknown(tree, cell.x - 1, cell.y, cell.z)
      or is_unknown(tree, cell.x + 1, cell.y, cell.z)
      or is_unknown(tree, cell.x, cell.y - 1, cell.z)
      or is_unknown(tree, cell.x, cell.y + 1, cell.z)
      or is_unknown(tree, cell.x, cell.y, cell.z - 1)
      or is_unknown(tree, cell.x, cell.y, cell.z + 1))
}

spec fn is_unknown(tree: Tree, x: Int, y: Int, z: Int) -> Bool {
  if min(x, min(y, z)) < min_index or max(x, max(y, z)) > max_index { return true }
  tree.holds(Cell { x, y, z }) is none
}

table Face | x: Int | y: Int | z: Int {
  west     | -1     | 0      | 0
  east     | 1      | 0      | 0
  south    | 0      | -1     | 0
  north    | 0      | 1      | 0
  down     | 0      | 0      | -1
  up       | 0      | 0      | 1
}

// Returns none past the edge of the grid.
fn beyond(cell: Cell, face: Face, distance: u8) -> Cell? {
  Cell {
    x: try Index.of(cell.x + face.x * distance),
    y: try Index.of(cell.y + face.y * distance),
    z: try Index.of(cell.z + face.z * distance),
  }
}

// Whether any of the box's cells has unknown space beyond this face. The tree is only searched if
// that leads out of the free cube that the box is in.
fn has_unknown_beyond(tree: Tree, box: CellBox, cube: CellBox, face: Face) -> Bool {
  proved require is_all(tree, cube, :free)

  claim result == any cell: Cell { box.has(cell) and is_unknown_beyond(tree, cell, face) }

  prove if beyond(box.low, face, 1) is none {
    box.has(box.low) and is_unknown_beyond(tree, box.low, face)
  }

  prove if beyond(box.high, face, 1) is none {
    box.has(box.high) and is_unknown_beyond(tree, box.high, face)
  }

  low = beyond(box.low, face, 1) else return true
  high = beyond(box.high, face, 1) else return true
  moved = CellBox { low, high }
  prove every next: Cell {
    if moved.has(next) and tree.holds(next) is none {
      any cell: Cell { box.has(cell) and is_unknown_beyond(tree, cell, face) }
    }
  } by {
    spec inside = Cell { x: next.x - face.x, y: next.y - face.y, z: next.z - face.z }
    prove box.has(inside) and is_unknown_beyond(tree, inside, face)
  }

  not cube.covers(moved) and box_has_unknown(tree, moved)
}

// The leaves of one block and of the block beyond each face, so that its cells need no search.
type Surroundings { corner: Cell, leaf: Leaf, beside: List<Leaf> } where beside.size == 6
  claim corner_of(@corner) == @corner
  claim every face: Face {
    if beyond(@corner, face, block_size) is none { @beside[Int(face)] is :uniform(none) }
  }

fn Surroundings.new(tree: Tree, corner: Cell) -> Surroundings {
  proved require corner_of(corner) == corner

  claim result.corner == corner and result.is_from(tree)

  var beside = List<Leaf>()
  for done, face in Face.all {
    invariant beside.size == done
    invariant every i, leaf in beside { is_beside(tree, corner, Face.all[i], leaf) }

    if beyond(corner, face, block_size) is some(next) {
      beside.push(tree.leaf_at(next))
    } else {
      beside.push(:uniform(none))
    }
  }

  Surroundings { corner, leaf: tree.leaf_at(corner), beside }
}

fn Surroundings.may_have_frontier(self) -> Bool {
  claim result or every cell: Cell {
    if corner_of(cell) == @corner { not @shows_frontier(cell) }
  }

  @leaf.has_unknown() or @beside.any(leaf => leaf.has_unknown())
}

fn Surroundings.is_frontier(self, cell: Cell) -> Bool {
  claim result == @shows_frontier(cell)

  state_of(@leaf.at(cell)) == :free and Face.all.any(face => @state_beyond(cell, face) == :unknown)
}

fn Surroundings.state_beyond(self, cell: Cell, face: Face) -> State {
  next = beyond(cell, face, 1) else return :unknown
  leaf = if corner_of(next) == @corner { @leaf } else { @beside[Int(face)] }
  state_of(leaf.at(next))
}
