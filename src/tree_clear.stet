// Clears the obstacles in a box.

part of tree

pub fn Tree.clear(edit self, box: CellBox) { @root.clear(world, box) }

// A merged cube is only divided if it's occupied, and one of the box's faces cuts it.
fn Node.clear(edit self, region: Region, box: CellBox) {
  proved require @fits(region.size) and @is_merged()

  claim @fits(region.size) and @is_merged()

  decreases region.levels()

  if box.overlap(region.box()) is none { return }
  if self is :uniform(evidence) {
    if state_of(evidence) != :occupied { return }
    if box.covers(region.box()) {
      self = :uniform(cleared(evidence))
      return
    }
  }

  @divide(region)
  if edit self is :block(block) {
    for slot in 0..block_volume {
      if box.has(region.cell_at(slot)) { block.fill(slot, slot + 1, cleared(block.at(slot))) }
    }
  }

  if edit self is :split(children) {
    for octant in 0..8 { children[octant].clear(region.child(octant), box) }
  }

  @merge()
}
