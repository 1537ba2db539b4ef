// Copies the part of a tree that's in a box.

part of tree

// Returns a tree that has the box's cells, and in which all else is unknown.
pub fn Tree.cropped(self, box: CellBox) -> Tree {
  claim every cell: Cell {
    result.holds(cell) == if box.has(cell) { @holds(cell) } else { none }
  }

  Tree { root: @root.cropped(world, box) }
}

// A merged cube is only divided where one of the box's faces cuts it.
fn Node.cropped(self, region: Region, box: CellBox) -> Node {
  proved require @fits(region.size) and @is_merged()

  claim result.fits(region.size) and result.is_merged()
  claim every cell: Cell {
    if region.has(cell) {
      result.holds(region, cell) == if box.has(cell) { @holds(region, cell) } else { none }
    }
  }

  decreases region.levels()

  if box.covers(region.box()) { return self }
  if self is :uniform(none) or box.overlap(region.box()) is none { return :uniform(none) }

  var inside = Node.uniform(none)
  if region.size == block_size {
    leaf = @leaf_at(region, region.low)
    var block = Block.filled(none)
    for slot in 0..block_volume {
      invariant every at: Slot {
        inner = region.cell_at(at)
        block.at(at) == if at < slot and box.has(inner) { leaf.at(inner) } else { none }
      }

      cell = region.cell_at(slot)
      if box.has(cell) { block.set(slot, leaf.at(cell)) }
    }

    inside = :block(Box.of(block))
  } else {
    var children = [Node.uniform(none); 8]
    for octant in 0..8 {
      invariant every cell: Cell {
        at = region.octant_of(cell)
        if region.has(cell) and at < octant {
          children[at].holds(region.child(at), cell)
            == if box.has(cell) { @holds(region, cell) } else { none }
        }
      }

      children[octant] = @half(octant).cropped(region.child(octant), box)
    }

    inside = :split(Box.of(children))
  }

  inside.merge()
  inside
}
