// The tree of cubes that holds the evidence. Eight equal cubes are always merged into one.

import ./evidence { Evidence, Weights }
import ./grid { Cell }
import ./region { Region, world }
import ./scan { Block, Scan, block_size }

pub type Node = uniform(Evidence?) | split(Box<[Node; 8]>)

pub type Tree { pub readonly root: Node }

pub fn Tree.new() -> Tree { Tree { root: :uniform(none) } }

pub fn Tree.evidence_at(self, cell: Cell) -> Evidence? { @root.evidence_at(world, cell) }

pub fn Tree.add(edit self, scan: Scan, weights: Weights) {
  for corner, block in scan.blocks { @root.add(world, corner, block, weights) }
}

fn Node.evidence_at(self, region: Region, cell: Cell) -> Evidence? {
  match self {
    :uniform(evidence) => evidence
    :split(children) => {
      octant = region.octant_of(cell)
      children[octant].evidence_at(region.child(octant), cell)
    }
  }
}

// Updates the cells that the region shares with the block at `corner`.
fn Node.add(edit self, region: Region, corner: Cell, block: Block, weights: Weights) {
  if self is :uniform(evidence) {
    if region.size == 1 {
      self = :uniform(weights.updated(evidence, block.mark_at(region.low)))
      return
    }

    self = :split(Box.of([Node.uniform(evidence); 8]))
  }

  if edit self is :split(children) {
    if region.size > block_size {
      octant = region.octant_of(corner)
      children[octant].add(region.child(octant), corner, block, weights)
    } else {
      for octant in 0..8 {
        children[octant].add(region.child(octant), corner, block, weights)
      }
    }
  }

  @merge()
}

fn Node.merge(edit self) {
  :split(children) = self else return
  :uniform(first) = children[0] else return
  if children.all(child => child is :uniform(evidence) and evidence == first) {
    self = :uniform(first)
  }
}
