// Brings one tree's evidence into another.

part of tree

pub fn Tree.join(edit self, other: Tree, weights: Weights) {
  claim every cell: Cell {
    @holds(cell) == weights.joined((old self).holds(cell), other.holds(cell))
  }

  @root.join(world, other.root, weights)
}

// This only goes down where one of the two nodes is already divided.
fn Node.join(edit self, region: Region, other: Node, weights: Weights) {
  proved require @fits(region.size) and @is_merged() and other.fits(region.size)

  claim @fits(region.size) and @is_merged()
  claim every cell: Cell {
    if region.has(cell) {
      @holds(region, cell)
        == weights.joined((old self).holds(region, cell), other.holds(region, cell))
    }
  }

  decreases region.levels()

  if other is :uniform(none) { return }
  if self is :uniform(ours) and other is :uniform(theirs) {
    self = :uniform(weights.joined(ours, theirs))
    return
  }

  @divide(region)
  spec divided = self
  if edit self is :block(block) {
    leaf = other.leaf_at(region, region.low)
    for slot in 0..block_volume {
      invariant every at: Slot {
        before = divided.holds(region, region.cell_at(at))
        block.at(at)
          == if at < slot { weights.joined(before, leaf.at(region.cell_at(at))) } else { before }
      }

      block.set(slot, weights.joined(block.at(slot), leaf.at(region.cell_at(slot))))
    }
  }

  if edit self is :split(children) {
    for octant in 0..8 {
      invariant every cell: Cell {
        if region.has(cell) {
          (at, before) = (region.octant_of(cell), divided.holds(region, cell))
          children[at].holds(region.child(at), cell)
            == if at < octant { weights.joined(before, other.holds(region, cell)) } else { before }
        }
      }

      children[octant].join(region.child(octant), other.half(octant), weights)
    }
  }

  @merge()
}
