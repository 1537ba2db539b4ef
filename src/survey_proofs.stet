// Terms and lemmas for the proof that a list has the right cells.

part of survey

spec fn is_in_any(parts: [CellBox], cell: Cell) -> Bool {
  any part in parts { part.has(cell) }
}

spec fn is_part_of(part: CellBox, box: CellBox) -> Bool {
  box.has(part.low) and box.has(part.high) and corner_of(part.low) == corner_of(part.high)
}

spec fn Surroundings.shows_frontier(self, cell: Cell) -> Bool {
  state_of(@leaf.at(cell)) == :free
    and (@state_beyond(cell, :west) == :unknown
      or @state_beyond(cell, :east) == :unknown
      or @state_beyond(cell, :south) == :unknown
      or @state_beyond(cell, :north) == :unknown
      or @state_beyond(cell, :down) == :unknown
      or @state_beyond(cell, :up) == :unknown)
}

spec fn is_beside(tree: Tree, corner: Cell, face: Face, leaf: Leaf) -> Bool {
  if beyond(corner, face, block_size) is some(next) {
    tree.has_leaf(leaf, next)
  } else {
    leaf is :uniform(none)
  }
}

spec fn Surroundings.is_from(self, tree: Tree) -> Bool {
  tree.has_leaf(@leaf, @corner)
    and every face: Face { is_beside(tree, @corner, face, @beside[Int(face)]) }
}

proof fn surroundings_are_enough(tree: Tree, around: Surroundings, cell: Cell) {
  require around.is_from(tree)

  claim if corner_of(cell) == around.corner {
    around.shows_frontier(cell) == is_on_frontier(tree, cell)
  }

  prove every face: Face {
    if corner_of(cell) == around.corner {
      (around.state_beyond(cell, face) == :unknown)
        == is_unknown(tree, cell.x + face.x, cell.y + face.y, cell.z + face.z)
    }
  }
}
