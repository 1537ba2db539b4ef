// Adds a scan's marks to the evidence.

part of tree

pub fn Tree.add(edit self, scan: Scan, weights: Weights) {
  claim every cell: Cell {
    @holds(cell) == weights.updated((old self).holds(cell), scan.mark_at(cell))
  }

  for corner, marks in scan.blocks {
    invariant @root.fits(world.size) and @root.is_merged()
    invariant every cell: Cell {
      before = (old self).holds(cell)
      @root.holds(world, cell)
        == if _rest.has(corner_of(cell)) {
          before
        } else {
          weights.updated(before, scan.mark_at(cell))
        }
    }

    @root.add(world, corner, marks, weights)
  }
}

// Updates the block at `corner`, which is in this node's region.
fn Node.add(edit self, region: Region, corner: Cell, marks: Marks, weights: Weights) {
  proved require @fits(region.size) and region.has(corner) and corner_of(corner) == corner

  claim @fits(region.size)
  claim if (old self).is_merged() { @is_merged() }
  claim every cell: Cell {
    if region.has(cell) {
      before = (old self).holds(region, cell)
      @holds(region, cell)
        == if corner_of(cell) == corner {
          weights.updated(before, marks[slot_of(cell)])
        } else {
          before
        }
    }
  }

  decreases region.levels()

  @divide(region)
  if edit self is :block(block) { block.add(marks, weights) }
  if edit self is :split(children) {
    octant = region.octant_of(corner)
    children[octant].add(region.child(octant), corner, marks, weights)
  }

  @merge()
}
