// Terms and lemmas for the proof that a list has the right cells, in order.

part of survey

spec fn is_in_any(pieces: [CellBox], cell: Cell) -> Bool {
  any piece in pieces { piece.has(cell) }
}

spec fn is_all(tree: Tree, box: CellBox, state: State) -> Bool {
  every cell: Cell {
    if box.has(cell) { tree.state(cell) == state }
  }
}

// A piece is inside the box, and inside one block.
spec fn is_piece_of(piece: CellBox, box: CellBox) -> Bool {
  box.has(piece.low) and box.has(piece.high) and corner_of(piece.low) == corner_of(piece.high)
}

spec fn is_before_box(earlier: Cell, box: CellBox) -> Bool {
  every later: Cell {
    if box.has(later) { comes_before(earlier, later) }
  }
}

// Whether all of each piece's cells come before those of the pieces after it.
spec fn are_ordered(pieces: [CellBox]) -> Bool {
  every j in 0..pieces.size {
    every i in 0..j {
      every earlier: Cell {
        if pieces[i].has(earlier) { is_before_box(earlier, pieces[j]) }
      }
    }
  }
}

spec fn are_before(pieces: [CellBox], region: Region) -> Bool {
  every earlier: Cell {
    every later: Cell {
      if is_in_any(pieces, earlier) and region.has(later) { comes_before(earlier, later) }
    }
  }
}

// Whether a region orders its cells as the world does, as each of the tree's cubes will.
spec fn keeps_order(region: Region) -> Bool {
  every a: Cell {
    every b: Cell {
      if region.has(a) and region.has(b) { comes_before(a, b) == comes_before_in(region, a, b) }
    }
  }
}

spec fn Surroundings.shows_frontier(self, cell: Cell) -> Bool {
  state_of(@leaf.at(cell)) == :free
    and (@state_beyond(cell, :west) == :unknown
      or @state_beyond(cell, :east) == :unknown
      or @state_beyond(cell, :south) == :unknown
      or @state_beyond(cell, :north) == :unknown
      or @state_beyond(cell, :down) == :unknown
      or @state_beyond(cell, :up) == :unknown)
}

spec fn is_unknown_beyond(tree: Tree, cell: Cell, face: Face) -> Bool {
  is_unknown(tree, cell.x + face.x, cell.y + face.y, cell.z + face.z)
}

spec fn is_beside(tree: Tree, corner: Cell, face: Face, leaf: Leaf) -> Bool {
  if beyond(corner, face, block_size) is some(next) {
    tree.has_leaf(leaf, next)
  } else {
    leaf is :uniform(none)
  }
}

spec fn Surroundings.is_from(self, tree: Tree) -> Bool {
  tree.has_leaf(@leaf, @corner)
    and every face: Face { is_beside(tree, @corner, face, @beside[Int(face)]) }
}

proof fn surroundings_are_enough(tree: Tree, around: Surroundings, cell: Cell) {
  require around.is_from(tree)

  claim if corner_of(cell) == around.corner {
    around.shows_frontier(cell) == is_on_frontier(tree, cell)
  }

  prove every face: Face {
    if corner_of(cell) == around.corner {
      (around.state_beyond(cell, face) == :unknown) == is_unknown_beyond(tree, cell, face)
    }
  }
}
