// Lists cells of a kind. The work grows with the tree's nodes and the list's length, and not with
// the size of the box or of a merged cube.

part survey_proofs

import ./clearance { box_has_unknown }
import ./evidence { State, state_of }
import ./grid { Cell, CellBox, Index, block_size, corner_of, max_index, min_index }
import ./order { comes_before, comes_before_in, is_ordered, order_within_block }
import ./region { Region, world }
import ./tree { Leaf, Node, Tree }

// Whether a cell is free, and shares a face with one that's unknown or past the edge of the grid.
pub spec fn is_on_frontier(tree: Tree, cell: Cell) -> Bool {
  tree.state(cell) == :free
    and (is_unknown(tree, cell.x - 1, cell.y, cell.z)
      or is_unknown(tree, cell.x + 1, cell.y, cell.z)
      or is_unknown(tree, cell.x, cell.y - 1, cell.z)
      or is_unknown(tree, cell.x, cell.y + 1, cell.z)
      or is_unknown(tree, cell.x, cell.y, cell.z - 1)
      or is_unknown(tree, cell.x, cell.y, cell.z + 1))
}

spec fn is_unknown(tree: Tree, x: Int, y: Int, z: Int) -> Bool {
  if min(x, min(y, z)) < min_index or max(x, max(y, z)) > max_index { return true }
  tree.holds(Cell { x, y, z }) is none
}

pub fn frontier(tree: Tree, box: CellBox) -> List<Cell> {
  claim every cell: Cell {
    result.has(cell) == (box.has(cell) and is_on_frontier(tree, cell))
  }

  claim is_ordered(result)

  var found = List<Cell>()
  pieces = pieces_to_search(tree, box, :frontier)
  for done, piece in pieces {
    invariant is_ordered(found)
    invariant every cell: Cell {
      found.has(cell) == (is_in_any(pieces[..done], cell) and is_on_frontier(tree, cell))
    }

    around = Surroundings(tree, corner_of(piece.low))
    prove every cell: Cell {
      if piece.has(cell) { around.shows_frontier(cell) == is_on_frontier(tree, cell) }
    } by {
      surroundings_are_enough(tree, around, cell)
    }

    if around.may_have_frontier() {
      add_cells(edit found, piece, cell => around.is_frontier(cell))
    }
  }

  found
}

pub fn occupied(tree: Tree, box: CellBox) -> List<Cell> {
  claim every cell: Cell {
    result.has(cell) == (box.has(cell) and tree.state(cell) == :occupied)
  }

  claim is_ordered(result)

  var found = List<Cell>()
  pieces = pieces_to_search(tree, box, :occupied)
  for done, piece in pieces {
    invariant is_ordered(found)
    invariant every cell: Cell {
      found.has(cell) == (is_in_any(pieces[..done], cell) and tree.state(cell) == :occupied)
    }

    leaf = tree.leaf_at(piece.low)
    add_cells(edit found, piece, cell => state_of(leaf.at(cell)) == :occupied)
  }

  found
}

fn add_cells(edit found: List<Cell>, box: CellBox, is_wanted: pure fn(Cell) -> Bool) {
  proved require corner_of(box.low) == corner_of(box.high), is_ordered(found)
  proved require every earlier in found { is_before_box(earlier, box) }

  claim is_ordered(found)
  claim every cell: Cell {
    found.has(cell) == ((old found).has(cell) or (box.has(cell) and is_wanted(cell)))
  }

  for z in box.low.z..box.high.z + 1 {
    for y in box.low.y..box.high.y + 1 {
      for x in box.low.x..box.high.x + 1 {
        invariant every cell: Cell {
          found.has(cell)
            == ((old found).has(cell)
              or (box.has(cell) and cell.is_before(x, y, z) and is_wanted(cell)))
        }

        next = Cell { x, y, z }
        prove every earlier in found { comes_before(earlier, next) } by {
          prove found.has(earlier)
          order_within_block(world, earlier, next)
        }

        if is_wanted(next) { found.push(next) }
      }
    }
  }
}

type Kind = occupied | frontier

spec fn Kind.has(self, tree: Tree, cell: Cell) -> Bool {
  match self {
    :occupied => tree.state(cell) == :occupied
    :frontier => is_on_frontier(tree, cell)
  }
}

// Whether there's a cell of this kind in the box, which is inside a merged cube of this state.
fn Kind.is_in(self, tree: Tree, box: CellBox, cube: CellBox, state: State) -> Bool {
  proved require cube.covers(box), is_all(tree, cube, state)

  // A wrong `true` would change no list, but could have a vast cube cut into blocks for nothing.
  claim result == any cell: Cell { box.has(cell) and @has(tree, cell) }

  match self {
    :occupied => state == :occupied
    :frontier => state == :free and Face.all.any(face => has_unknown_beyond(tree, box, cube, face))
  }
}

// Whether any of the box's cells has unknown space beyond this face. The tree is only searched if
// that leads out of the free cube that the box is in.
fn has_unknown_beyond(tree: Tree, box: CellBox, cube: CellBox, face: Face) -> Bool {
  proved require is_all(tree, cube, :free)

  claim result == any cell: Cell { box.has(cell) and is_unknown_beyond(tree, cell, face) }

  prove if beyond(box.low, face, 1) is none {
    box.has(box.low) and is_unknown_beyond(tree, box.low, face)
  }

  prove if beyond(box.high, face, 1) is none {
    box.has(box.high) and is_unknown_beyond(tree, box.high, face)
  }

  low = beyond(box.low, face, 1) else return true
  high = beyond(box.high, face, 1) else return true
  moved = CellBox { low, high }
  prove every next: Cell {
    if moved.has(next) and tree.holds(next) is none {
      any cell: Cell { box.has(cell) and is_unknown_beyond(tree, cell, face) }
    }
  } by {
    spec inside = Cell { x: next.x - face.x, y: next.y - face.y, z: next.z - face.z }
    prove box.has(inside) and is_unknown_beyond(tree, inside, face)
  }

  not cube.covers(moved) and box_has_unknown(tree, moved)
}

// The box's share of each block that may have a cell of this kind. A merged cube is cut into blocks
// too, so that merging doesn't even change the order of a list, but only where it has such a cell.
fn pieces_to_search(tree: Tree, box: CellBox, kind: Kind) -> List<CellBox> {
  claim every piece in result { is_piece_of(piece, box) }
  claim are_ordered(result)
  claim every cell: Cell {
    if box.has(cell) and kind.has(tree, cell) { is_in_any(result, cell) }
  }

  var pieces = List<CellBox>()
  add_pieces(edit pieces, tree, tree.root, world, box, kind)
  pieces
}

fn add_pieces(
  edit pieces: List<CellBox>,
  tree: Tree,
  node: Node,
  region: Region,
  box: CellBox,
  kind: Kind,
) {
  proved require node.fits(region.size), every piece in pieces { is_piece_of(piece, box) }
  proved require keeps_order(region), are_ordered(pieces), are_before(pieces, region)
  proved require every cell: Cell {
    if region.has(cell) { node.holds(region, cell) == tree.holds(cell) }
  }

  claim every piece in pieces { is_piece_of(piece, box) }
  claim are_ordered(pieces)
  claim every cell: Cell {
    if is_in_any(pieces, cell) { is_in_any(old pieces, cell) or region.has(cell) }
  }

  claim every cell: Cell {
    is_wanted = box.has(cell) and region.has(cell) and kind.has(tree, cell)
    if is_wanted or is_in_any(old pieces, cell) { is_in_any(pieces, cell) }
  }

  decreases region.levels()

  shared = box.overlap(region.box()) else return
  if node is :uniform(evidence) and not kind.is_in(tree, shared, region.box(), state_of(evidence)) {
    return
  }

  if region.size == block_size { return pieces.push(shared) }

  (first, last) = region.octants_of(shared)
  for octant in first..last + 1 {
    invariant are_ordered(pieces)
    invariant every cell: Cell {
      if is_in_any(pieces, cell) {
        is_in_any(old pieces, cell) or (region.has(cell) and region.octant_of(cell) < octant)
      }
    }

    invariant every cell: Cell {
      is_wanted = box.has(cell) and region.has(cell) and kind.has(tree, cell)
      if (is_wanted and region.octant_of(cell) < octant) or is_in_any(old pieces, cell) {
        is_in_any(pieces, cell)
      }
    }

    add_pieces(edit pieces, tree, node.half(octant), region.child(octant), box, kind)
  }
}

table Face | x: Int | y: Int | z: Int {
  west     | -1     | 0      | 0
  east     | 1      | 0      | 0
  south    | 0      | -1     | 0
  north    | 0      | 1      | 0
  down     | 0      | 0      | -1
  up       | 0      | 0      | 1
}

// Returns none past the edge of the grid.
fn beyond(cell: Cell, face: Face, distance: u8) -> Cell? {
  Cell {
    x: try Index.of(cell.x + face.x * distance),
    y: try Index.of(cell.y + face.y * distance),
    z: try Index.of(cell.z + face.z * distance),
  }
}

// The leaves of one block and of the block beyond each face, so that its cells need no search.
type Surroundings { corner: Cell, leaf: Leaf, beside: List<Leaf> } where beside.size == 6
  claim corner_of(@corner) == @corner
  claim every face: Face {
    if beyond(@corner, face, block_size) is none { @beside[Int(face)] is :uniform(none) }
  }

fn Surroundings.new(tree: Tree, corner: Cell) -> Surroundings {
  proved require corner_of(corner) == corner

  claim result.corner == corner and result.is_from(tree)

  var beside = List<Leaf>()
  for done, face in Face.all {
    invariant beside.size == done
    invariant every i, leaf in beside { is_beside(tree, corner, Face.all[i], leaf) }

    if beyond(corner, face, block_size) is some(next) {
      beside.push(tree.leaf_at(next))
    } else {
      beside.push(:uniform(none))
    }
  }

  Surroundings { corner, leaf: tree.leaf_at(corner), beside }
}

fn Surroundings.may_have_frontier(self) -> Bool {
  claim result or every cell: Cell {
    if corner_of(cell) == @corner { not @shows_frontier(cell) }
  }

  @leaf.has_unknown() or @beside.any(leaf => leaf.has_unknown())
}

fn Surroundings.is_frontier(self, cell: Cell) -> Bool {
  claim result == @shows_frontier(cell)

  state_of(@leaf.at(cell)) == :free and Face.all.any(face => @state_beyond(cell, face) == :unknown)
}

fn Surroundings.state_beyond(self, cell: Cell, face: Face) -> State {
  next = beyond(cell, face, 1) else return :unknown
  leaf = if corner_of(next) == @corner { @leaf } else { @beside[Int(face)] }
  state_of(leaf.at(next))
}
