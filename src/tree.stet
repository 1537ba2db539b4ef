// The tree of cubes that holds the evidence. A cube whose cells all have the same evidence is
// merged into one node, from the size of a block upward.

import ./block { Block }
import ./evidence { Evidence, Weights }
import ./grid { Cell, block_size, slot_of }
import ./region { Region, world }
import ./scan { Marks, Scan }

pub type Node = uniform(Evidence?) | block(Box<Block>) | split(Box<[Node; 8]>)

pub type Tree { pub readonly root: Node }

pub fn Tree.new() -> Tree { Tree { root: :uniform(none) } }

pub fn Tree.evidence_at(self, cell: Cell) -> Evidence? { @leaf_at(cell).evidence_in_leaf(cell) }

// The node that has this cell, and so all of its block. It's never a split.
pub fn Tree.leaf_at(self, cell: Cell) -> read Node { @root.leaf_at(world, cell) }

pub fn Tree.add(edit self, scan: Scan, weights: Weights) {
  for corner, marks in scan.blocks { @root.add(world, corner, marks, weights) }
}

pub fn Node.evidence_in_leaf(self, cell: Cell) -> Evidence? {
  match self {
    :uniform(evidence) => evidence
    :block(block) => block.at(slot_of(cell))
    :split(_) => panic("leaf_at never returns a split")
  }
}

pub fn Node.has_unknown(self) -> Bool {
  match self {
    :uniform(evidence) => evidence is none
    :block(block) => block.has_unknown()
    :split(children) => children.any(child => child.has_unknown())
  }
}

fn Node.leaf_at(self, region: Region, cell: Cell) -> read Node {
  :split(children) = self else return self
  octant = region.octant_of(cell)
  children[octant].leaf_at(region.child(octant), cell)
}

// Updates the block at `corner`, which is in this node's region.
fn Node.add(edit self, region: Region, corner: Cell, marks: Marks, weights: Weights) {
  @divide(region)
  if edit self is :block(block) { block.add(marks, weights) }
  if edit self is :split(children) {
    octant = region.octant_of(corner)
    children[octant].add(region.child(octant), corner, marks, weights)
  }

  @merge()
}

// Gives a uniform node parts that can be changed separately.
fn Node.divide(edit self, region: Region) {
  :uniform(evidence) = self else return
  self = if region.size == block_size {
    :block(Box.of(Block.filled(evidence)))
  } else {
    :split(Box.of([Node.uniform(evidence); 8]))
  }
}

// Makes a node uniform if its parts are all the same.
fn Node.merge(edit self) {
  match self {
    :uniform(_) => {}
    :block(block) => if block.is_uniform() { self = :uniform(block.at(0)) }
    :split(children) => {
      :uniform(first) = children[0] else return
      if children.all(child => child is :uniform(evidence) and evidence == first) {
        self = :uniform(first)
      }
    }
  }
}
