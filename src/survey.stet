// Lists cells of a kind. The work grows with the known space in the box, and not with the box.

part survey_proofs

import ./evidence { State, state_of }
import ./grid { Cell, CellBox, Index, block_size, corner_of, max_index, min_index }
import ./order { comes_before, comes_before_in, is_ordered, order_within_block }
import ./region { Region, world }
import ./tree { Leaf, Node, Tree }

// Whether a cell is free, and shares a face with one that's unknown or past the edge of the grid.
pub spec fn is_on_frontier(tree: Tree, cell: Cell) -> Bool {
  tree.state(cell) == :free
    and (is_unknown(tree, cell.x - 1, cell.y, cell.z)
      or is_unknown(tree, cell.x + 1, cell.y, cell.z)
      or is_unknown(tree, cell.x, cell.y - 1, cell.z)
      or is_unknown(tree, cell.x, cell.y + 1, cell.z)
      or is_unknown(tree, cell.x, cell.y, cell.z - 1)
      or is_unknown(tree, cell.x, cell.y, cell.z + 1))
}

spec fn is_unknown(tree: Tree, x: Int, y: Int, z: Int) -> Bool {
  if min(x, min(y, z)) < min_index or max(x, max(y, z)) > max_index { return true }
  tree.holds(Cell { x, y, z }) is none
}

pub fn frontier(tree: Tree, box: CellBox) -> List<Cell> {
  claim every cell: Cell {
    result.has(cell) == (box.has(cell) and is_on_frontier(tree, cell))
  }

  claim is_ordered(result)

  var found = List<Cell>()
  parts = known_parts(tree, box)
  for done, part in parts {
    invariant is_ordered(found)
    invariant every cell: Cell {
      found.has(cell) == (is_in_any(parts[..done], cell) and is_on_frontier(tree, cell))
    }

    around = Surroundings(tree, corner_of(part.low))
    prove every cell: Cell {
      if part.has(cell) { around.shows_frontier(cell) == is_on_frontier(tree, cell) }
    } by {
      surroundings_are_enough(tree, around, cell)
    }

    if around.may_have_frontier() {
      add_cells(edit found, part, cell => around.is_frontier(cell))
    }
  }

  found
}

pub fn occupied(tree: Tree, box: CellBox) -> List<Cell> {
  claim every cell: Cell {
    result.has(cell) == (box.has(cell) and tree.state(cell) == :occupied)
  }

  claim is_ordered(result)

  var found = List<Cell>()
  parts = known_parts(tree, box)
  for done, part in parts {
    invariant is_ordered(found)
    invariant every cell: Cell {
      found.has(cell) == (is_in_any(parts[..done], cell) and tree.state(cell) == :occupied)
    }

    leaf = tree.leaf_at(part.low)
    add_cells(edit found, part, cell => state_of(leaf.at(cell)) == :occupied)
  }

  found
}

fn add_cells(edit found: List<Cell>, box: CellBox, is_wanted: pure fn(Cell) -> Bool) {
  proved require corner_of(box.low) == corner_of(box.high), is_ordered(found)
  proved require every earlier in found { is_before_box(earlier, box) }

  claim is_ordered(found)
  claim every cell: Cell {
    found.has(cell) == ((old found).has(cell) or (box.has(cell) and is_wanted(cell)))
  }

  for z in box.low.z..box.high.z + 1 {
    for y in box.low.y..box.high.y + 1 {
      for x in box.low.x..box.high.x + 1 {
        invariant every cell: Cell {
          found.has(cell)
            == ((old found).has(cell)
              or (box.has(cell) and cell.is_before(x, y, z) and is_wanted(cell)))
        }

        next = Cell { x, y, z }
        prove every earlier in found { comes_before(earlier, next) } by {
          prove found.has(earlier)
          order_within_block(world, earlier, next)
        }

        if is_wanted(next) { found.push(next) }
      }
    }
  }
}

// The box's share of each block that has a known cell. A merged cube is cut into blocks too, so
// that merging doesn't even change the order of a list.
fn known_parts(tree: Tree, box: CellBox) -> List<CellBox> {
  claim every part in result { is_part_of(part, box) }
  claim are_ordered(result)
  claim every cell: Cell {
    if box.has(cell) and tree.holds(cell) is not none { is_in_any(result, cell) }
  }

  var parts = List<CellBox>()
  add_known_parts(edit parts, tree.root, world, box)
  parts
}

fn add_known_parts(edit parts: List<CellBox>, node: Node, region: Region, box: CellBox) {
  proved require node.fits(region.size), every part in parts { is_part_of(part, box) }
  proved require keeps_order(region), are_ordered(parts), are_before(parts, region)

  claim every part in parts { is_part_of(part, box) }
  claim are_ordered(parts)
  claim every cell: Cell {
    if is_in_any(parts, cell) { is_in_any(old parts, cell) or region.has(cell) }
  }

  claim every cell: Cell {
    is_known = box.has(cell) and region.has(cell) and node.holds(region, cell) is not none
    if is_known or is_in_any(old parts, cell) { is_in_any(parts, cell) }
  }

  decreases region.levels()

  shared = box.overlap(region.box()) else return
  if node is :uniform(none) { return }
  if region.size == block_size { return parts.push(shared) }

  for octant in 0..8 {
    invariant are_ordered(parts)
    invariant every cell: Cell {
      if is_in_any(parts, cell) {
        is_in_any(old parts, cell) or (region.has(cell) and region.octant_of(cell) < octant)
      }
    }

    invariant every cell: Cell {
      is_known = box.has(cell) and region.has(cell) and node.holds(region, cell) is not none
      if (is_known and region.octant_of(cell) < octant) or is_in_any(old parts, cell) {
        is_in_any(parts, cell)
      }
    }

    child = if node is :split(children) { children[octant] } else { node }
    add_known_parts(edit parts, child, region.child(octant), box)
  }
}

table Face | x: Int | y: Int | z: Int {
  west     | -1     | 0      | 0
  east     | 1      | 0      | 0
  south    | 0      | -1     | 0
  north    | 0      | 1      | 0
  down     | 0      | 0      | -1
  up       | 0      | 0      | 1
}

// Returns none past the edge of the grid.
fn beyond(cell: Cell, face: Face, distance: u8) -> Cell? {
  Cell {
    x: try Index.of(cell.x + face.x * distance),
    y: try Index.of(cell.y + face.y * distance),
    z: try Index.of(cell.z + face.z * distance),
  }
}

// The leaves of one block and of the block beyond each face, so that its cells need no search.
type Surroundings { corner: Cell, leaf: Leaf, beside: List<Leaf> } where beside.size == 6
  claim corner_of(@corner) == @corner
  claim every face: Face {
    if beyond(@corner, face, block_size) is none { @beside[Int(face)] is :uniform(none) }
  }

fn Surroundings.new(tree: Tree, corner: Cell) -> Surroundings {
  proved require corner_of(corner) == corner

  claim result.corner == corner and result.is_from(tree)

  var beside = List<Leaf>()
  for done, face in Face.all {
    invariant beside.size == done
    invariant every i, leaf in beside { is_beside(tree, corner, Face.all[i], leaf) }

    if beyond(corner, face, block_size) is some(next) {
      beside.push(tree.leaf_at(next))
    } else {
      beside.push(:uniform(none))
    }
  }

  Surroundings { corner, leaf: tree.leaf_at(corner), beside }
}

fn Surroundings.may_have_frontier(self) -> Bool {
  claim result or every cell: Cell {
    if corner_of(cell) == @corner { not @shows_frontier(cell) }
  }

  @leaf.has_unknown() or @beside.any(leaf => leaf.has_unknown())
}

fn Surroundings.is_frontier(self, cell: Cell) -> Bool {
  claim result == @shows_frontier(cell)

  state_of(@leaf.at(cell)) == :free and Face.all.any(face => @state_beyond(cell, face) == :unknown)
}

fn Surroundings.state_beyond(self, cell: Cell, face: Face) -> State {
  next = beyond(cell, face, 1) else return :unknown
  leaf = if corner_of(next) == @corner { @leaf } else { @beside[Int(face)] }
  state_of(leaf.at(next))
}
