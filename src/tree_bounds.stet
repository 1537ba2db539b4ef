// Checks that a tree that's being loaded has only the cells and the evidence that its map may have.

part of tree

// Whether every known cell is in the box, and has evidence that the weights allow.
pub fn Tree.is_within(self, box: CellBox, weights: Weights) -> Bool {
  claim result == every cell: Cell { may_hold(cell, @holds(cell), box, weights) }

  @root.is_within(world, box, weights)
}

pub spec fn may_hold(cell: Cell, evidence: Evidence?, box: CellBox, weights: Weights) -> Bool {
  evidence is none or (box.has(cell) and weights.allows(evidence))
}

fn Node.is_within(self, region: Region, box: CellBox, weights: Weights) -> Bool {
  proved require @fits(region.size)

  claim result == every cell: Cell {
    if region.has(cell) { may_hold(cell, @holds(region, cell), box, weights) }
  }

  decreases region.levels()

  match self {
    :uniform(evidence) =>
      evidence is none or (box.covers(region.box()) and weights.allows(evidence))
    :block(block) => {
      for slot in 0..block_volume {
        if not weights.allows(block.at(slot)) { return false }
        if not box.has(region.cell_at(slot)) and block.at(slot) is not none { return false }
      }

      true
    }
    :split(children) => {
      for octant, child in children {
        if not child.is_within(region.child(octant), box, weights) { return false }
      }

      true
    }
  }
}
