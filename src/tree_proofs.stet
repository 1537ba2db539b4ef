// Shows that a tree's shape follows from its cells, so that it can't tell how it was made.

part of tree

pub proof fn cells_decide_the_tree(a: Tree, b: Tree) {
  require every cell: Cell { a.holds(cell) == b.holds(cell) }

  claim a == b

  cells_decide_the_node(a.root, b.root, world)
}

proof fn cells_decide_the_node(a: Node, b: Node, region: Region) {
  require a.fits(region.size), a.is_merged(), b.fits(region.size), b.is_merged()
  require every cell: Cell {
    if region.has(cell) { a.holds(region, cell) == b.holds(region, cell) }
  }

  claim a == b
  decreases region.size

  if region.size == block_size {
    prove every slot: Slot {
      a.holds(region, region.cell_at(slot)) == b.holds(region, region.cell_at(slot))
    }

    if a is :block(first) and b is :block(second) { slots_decide_the_block(first, second) }
  } else {
    prove every octant: Octant { a.half(octant) == b.half(octant) } by {
      cells_decide_the_node(a.half(octant), b.half(octant), region.child(octant))
    }
  }
}
