// Answers whether some space is clear.

import ./block { Block }
import ./evidence { State, state_of, worse }
import ./grid { Cell, CellBox, corner_of, slot_of }
import ./ray { Walk }
import ./region { Region, world }
import ./tree { Node, Tree }

// The worst state of any cell in the box.
pub fn box_state(tree: Tree, box: CellBox) -> State { node_state(tree.root, world, box) }

fn node_state(node: Node, region: Region, box: CellBox) -> State {
  shared = box.overlap(region.box()) else return :free
  match node {
    :uniform(evidence) => state_of(evidence)
    :block(block) => block_state(block, shared)
    :split(children) => {
      var worst = State.free
      for octant, child in children {
        worst = worse(worst, node_state(child, region.child(octant), box))
        if worst == :occupied { break }
      }

      worst
    }
  }
}

fn block_state(block: Block, box: CellBox) -> State {
  var worst = State.free
  for z in box.low.z..=box.high.z {
    for y in box.low.y..=box.high.y {
      for x in box.low.x..=box.high.x {
        worst = worse(worst, state_of(block.at(slot_of(Cell { x, y, z }))))
      }
    }
  }

  worst
}

// The first cell on the line that isn't free, and its state.
pub fn first_obstacle(tree: Tree, line: Walk) -> (Cell, State)? {
  var walk = line
  loop {
    corner = corner_of(walk.cell)
    leaf = tree.leaf_at(corner)
    while corner_of(walk.cell) == corner {
      state = state_of(leaf.evidence_in_leaf(walk.cell))
      if state != :free { return (walk.cell, state) }
      if walk.is_done() { return none }

      walk.step()
    }
  }
}
