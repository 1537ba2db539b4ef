// Clears the obstacles in a box.

part of tree

pub fn Tree.clear(edit self, box: CellBox) {
  claim every cell: Cell {
    before = (old self).holds(cell)
    @holds(cell) == if box.has(cell) { cleared(before) } else { before }
  }

  @root.clear(world, box)
}

// A merged cube is only divided if it's occupied, and one of the box's faces cuts it.
fn Node.clear(edit self, region: Region, box: CellBox) {
  proved require @fits(region.size) and @is_merged()

  claim @fits(region.size) and @is_merged()
  claim every cell: Cell {
    if region.has(cell) {
      before = (old self).holds(region, cell)
      @holds(region, cell) == if box.has(cell) { cleared(before) } else { before }
    }
  }

  decreases region.levels()

  if box.overlap(region.box()) is none { return }
  if self is :uniform(evidence) {
    if state_of(evidence) != :occupied { return }
    if box.covers(region.box()) {
      self = :uniform(cleared(evidence))
      return
    }
  }

  @divide(region)
  spec divided = self
  if edit self is :block(block) {
    for slot in 0..block_volume {
      invariant every at: Slot {
        before = divided.holds(region, region.cell_at(at))
        block.at(at)
          == if at < slot and box.has(region.cell_at(at)) { cleared(before) } else { before }
      }

      if box.has(region.cell_at(slot)) { block.set(slot, cleared(block.at(slot))) }
    }
  }

  if edit self is :split(children) {
    for octant in 0..8 {
      invariant every cell: Cell {
        if region.has(cell) {
          (at, before) = (region.octant_of(cell), divided.holds(region, cell))
          children[at].holds(region.child(at), cell)
            == if at < octant and box.has(cell) { cleared(before) } else { before }
        }
      }

      children[octant].clear(region.child(octant), box)
    }
  }

  @merge()
}
