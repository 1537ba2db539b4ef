// The tree of cubes that holds the evidence. A cube whose cells all have the same evidence is
// merged into one node, from the size of a block upward. This file has what the walks share, and
// each of its parts has one job.

part tree_bounds, tree_clear, tree_join, tree_part, tree_proofs, tree_scan

import ./block { Block, slots_decide_the_block }
import ./evidence { Evidence, State, Weights, cleared, state_of }
import ./grid { Cell, CellBox, Slot, block_size, block_volume, corner_of, slot_of }
import ./region { Octant, Region, world }
import ./scan { Marks, Scan }

pub type Node = uniform(Evidence?) | block(Box<Block>) | split(Box<[Node; 8]>)

// Only a cube of a block's size is a block, and only a larger one is split.
pub spec fn Node.fits(self, size: Int) -> Bool {
  match self {
    :uniform(_) => true
    :block(_) => size == block_size
    :split(children) => size > block_size and every child in children { child.fits(size / 2) }
  }
}

// Whether there's nothing left to merge, in this node or below it.
pub spec fn Node.is_merged(self) -> Bool {
  match self {
    :uniform(_) => true
    :block(block) => any slot: Slot { block.at(slot) != block.at(0) }
    :split(children) => not are_alike(children[..])
      and every child in children { child.is_merged() }
  }
}

spec fn are_alike(nodes: [Node]) -> Bool {
  any shared: Evidence? {
    every node in nodes { node is :uniform(evidence) and evidence == shared }
  }
}

pub spec fn Node.has_merged_children(self) -> Bool {
  :split(children) = self else return true
  every child in children { child.is_merged() }
}

// What a node means: the evidence that it gives to each cell of its region.
pub spec fn Node.holds(self, region: Region, cell: Cell) -> Evidence? {
  match self {
    :uniform(evidence) => evidence
    :block(block) => block.at(slot_of(cell))
    :split(children) => {
      if region.size == block_size { return none }

      octant = region.octant_of(cell)
      children[octant].holds(region.child(octant), cell)
    }
  }
}

// A node that isn't split, borrowed so that the cells of one block can be read without a search.
pub type Leaf = uniform(Evidence?) | block(read Block)

pub fn Leaf.at(self, cell: Cell) -> Evidence? {
  match self {
    :uniform(evidence) => evidence
    :block(block) => block.at(slot_of(cell))
  }
}

pub fn Leaf.has_unknown(self) -> Bool {
  claim result or every cell: Cell { @at(cell) is not none }

  match self {
    :uniform(evidence) => evidence is none
    :block(block) => block.has_unknown()
  }
}

pub type Tree { pub readonly root: Node }
  claim @root.fits(world.size) and @root.is_merged()

pub spec fn Tree.holds(self, cell: Cell) -> Evidence? { @root.holds(world, cell) }

pub spec fn Tree.state(self, cell: Cell) -> State { state_of(@holds(cell)) }

pub fn Tree.new() -> Tree {
  claim every cell: Cell { result.holds(cell) is none }

  Tree { root: :uniform(none) }
}

pub fn Tree.of(take root: Node) -> Tree {
  proved require root.fits(world.size) and root.is_merged()

  Tree { root }
}

pub fn Tree.evidence_at(self, cell: Cell) -> Evidence? {
  claim result == @holds(cell)

  @leaf_at(cell).at(cell)
}

// The leaf that has this cell, and so all of its block.
pub fn Tree.leaf_at(self, cell: Cell) -> Leaf {
  claim @has_leaf(result, cell)

  @root.leaf_at(world, cell)
}

// Whether this leaf has the tree's evidence for the whole block that the cell is in.
pub spec fn Tree.has_leaf(self, leaf: Leaf, cell: Cell) -> Bool {
  every other: Cell {
    if corner_of(other) == corner_of(cell) { leaf.at(other) == @holds(other) }
  }
}

fn Node.leaf_at(self, region: Region, cell: Cell) -> Leaf {
  proved require @fits(region.size)

  claim every other: Cell {
    if corner_of(other) == corner_of(cell) { result.at(other) == @holds(region, other) }
  }

  decreases region.levels()

  match self {
    :uniform(evidence) => :uniform(evidence)
    :block(block) => :block(block)
    :split(children) => {
      octant = region.octant_of(cell)
      children[octant].leaf_at(region.child(octant), cell)
    }
  }
}

// One of the halves of a cube that's larger than a block. A merged cube stands for each of its own.
pub inline fn Node.half(self, octant: Octant) -> read Node {
  if self is :split(children) { children[octant] } else { self }
}

// Gives a uniform node parts that can be changed separately.
fn Node.divide(edit self, region: Region) {
  claim self is not :uniform(_)
  claim if (old self).is_merged() { @has_merged_children() }
  claim if (old self).fits(region.size) { @fits(region.size) }
  claim every cell: Cell { @holds(region, cell) == (old self).holds(region, cell) }

  :uniform(evidence) = self else return
  self = if region.size == block_size {
    :block(Box.of(Block.filled(evidence)))
  } else {
    :split(Box.of([Node.uniform(evidence); 8]))
  }
}

// Makes a node uniform if its parts are all the same.
pub fn Node.merge(edit self) {
  claim if (old self).has_merged_children() { @is_merged() }
  claim if (old self).is_merged() { self == old self }
  claim every region: Region {
    if (old self).fits(region.size) {
      @fits(region.size)
        and every cell: Cell { @holds(region, cell) == (old self).holds(region, cell) }
    }
  }

  match self {
    :uniform(_) => {}
    :block(block) => if block.is_uniform() { self = :uniform(block.at(0)) }
    :split(children) => {
      :uniform(first) = children[0] else return
      if children.all(child => child is :uniform(evidence) and evidence == first) {
        self = :uniform(first)
      }
    }
  }
}
