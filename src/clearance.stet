// Answers whether some space is clear.

import ./block { Block }
import ./evidence { State, severity, state_of, worse }
import ./grid { Cell, CellBox, corner_of, slot_of }
import ./line { Line }
import ./ray { Walk }
import ./region { Region, world }
import ./tree { Node, Tree }

// The worst state of any cell in the box.
pub fn box_state(tree: Tree, box: CellBox) -> State {
  claim every cell: Cell {
    if box.has(cell) { severity(tree.state(cell)) <= severity(result) }
  }

  claim result == :free or any cell: Cell { box.has(cell) and tree.state(cell) == result }

  node_state(tree.root, world, box)
}

fn node_state(node: Node, region: Region, box: CellBox) -> State {
  proved require node.fits(region.size)

  claim every cell: Cell {
    if box.has(cell) and region.has(cell) {
      severity(state_of(node.holds(region, cell))) <= severity(result)
    }
  }

  claim result == :free or any cell: Cell {
    box.has(cell) and region.has(cell) and state_of(node.holds(region, cell)) == result
  }

  decreases region.levels()

  shared = box.overlap(region.box()) else return :free
  match node {
    :uniform(evidence) => state_of(evidence)
    :block(block) => block_state(block, shared)
    :split(children) => {
      // This tries all eight halves. `octants_of` would halve the time for a small box, but a box
      // that takes in many small merged cubes would need 70% more instructions.
      var worst = State.free
      for octant, child in children {
        invariant every cell: Cell {
          if box.has(cell) and region.has(cell) and region.octant_of(cell) < octant {
            severity(state_of(node.holds(region, cell))) <= severity(worst)
          }
        }

        invariant worst == :free or any cell: Cell {
          box.has(cell) and region.has(cell) and state_of(node.holds(region, cell)) == worst
        }

        worst = worse(worst, node_state(child, region.child(octant), box))
        if worst == :occupied { break }
      }

      worst
    }
  }
}

fn block_state(block: Block, box: CellBox) -> State {
  claim every cell: Cell {
    if box.has(cell) {
      severity(state_of(block.at(slot_of(cell)))) <= severity(result)
    }
  }

  claim result == :free or any cell: Cell {
    box.has(cell) and state_of(block.at(slot_of(cell))) == result
  }

  var worst = State.free
  for z in box.low.z..box.high.z + 1 {
    for y in box.low.y..box.high.y + 1 {
      for x in box.low.x..box.high.x + 1 {
        invariant is_worst_before(worst, block, box, x, y, z)

        worst = worse(worst, state_of(block.at(slot_of(Cell { x, y, z }))))
      }
    }
  }

  worst
}

spec fn is_worst_before(worst: State, block: Block, box: CellBox, x: Int, y: Int, z: Int) -> Bool {
  none_is_worse = every cell: Cell {
    if box.has(cell) and cell.is_before(x, y, z) {
      severity(state_of(block.at(slot_of(cell)))) <= severity(worst)
    }
  }

  none_is_worse
    and (worst == :free
      or any cell: Cell { box.has(cell) and state_of(block.at(slot_of(cell))) == worst })
}

// `box_state` can't answer this, since it stops at an occupied cell, which outweighs any unknown
// ones. The two walks stay apart for speed: with one for both, the frontier of a dense map took a
// quarter more instructions.
pub fn box_has_unknown(tree: Tree, box: CellBox) -> Bool {
  claim result == any cell: Cell { box.has(cell) and tree.holds(cell) is none }

  node_has_unknown(tree.root, world, box)
}

fn node_has_unknown(node: Node, region: Region, box: CellBox) -> Bool {
  proved require node.fits(region.size)

  claim result == any cell: Cell {
    box.has(cell) and region.has(cell) and node.holds(region, cell) is none
  }

  decreases region.levels()

  shared = box.overlap(region.box()) else return false
  match node {
    :uniform(evidence) => evidence is none
    :block(block) => block_has_unknown(block, shared)
    :split(children) => {
      (first, last) = region.octants_of(shared)
      for octant in first..last + 1 {
        invariant every cell: Cell {
          if shared.has(cell) and region.octant_of(cell) < octant {
            node.holds(region, cell) is not none
          }
        }

        if node_has_unknown(children[octant], region.child(octant), box) { return true }
      }

      false
    }
  }
}

fn block_has_unknown(block: Block, box: CellBox) -> Bool {
  claim result == any cell: Cell { box.has(cell) and block.at(slot_of(cell)) is none }

  for z in box.low.z..box.high.z + 1 {
    for y in box.low.y..box.high.y + 1 {
      for x in box.low.x..box.high.x + 1 {
        if block.at(slot_of(Cell { x, y, z })) is none { return true }
      }
    }
  }

  false
}

// The first cell on the line that isn't free, and its state.
pub fn first_obstacle(tree: Tree, line: Line) -> (Cell, State)? {
  claim match result {
    none => every cell: Cell {
      if line.crosses(cell) { tree.state(cell) == :free }
    }
    some((cell, state)) => is_first_obstacle(tree, line, cell) and state == tree.state(cell)
  }

  var walk = Walk(line)
  loop {
    invariant walk.line == line and is_clear_behind(tree, walk)
    decreases walk.steps_left()

    corner = corner_of(walk.cell)
    leaf = tree.leaf_at(corner)
    spec entered = walk
    while corner_of(walk.cell) == corner {
      invariant walk.cell == entered.cell or walk.steps_left() < entered.steps_left()
      decreases walk.steps_left()

      state = state_of(leaf.at(walk.cell))
      if state != :free { return (walk.cell, state) }
      if walk.is_done() { return none }

      walk.step()
    }
  }
}

pub spec fn is_first_obstacle(tree: Tree, line: Line, cell: Cell) -> Bool {
  line.crosses(cell) and tree.state(cell) != :free and every other: Cell {
    if line.crosses(other) and tree.state(other) != :free { line.is_in_order(cell, other) }
  }
}

spec fn is_clear_behind(tree: Tree, walk: Walk) -> Bool {
  every cell: Cell {
    if walk.line.crosses(cell) and not walk.has_ahead(cell) { tree.state(cell) == :free }
  }
}
