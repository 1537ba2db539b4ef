// Finds where a list has to look. A piece is a box's share of one block.

part of survey

// The box's share of each block that may have a cell of this kind. A merged cube is cut into blocks
// too, so that merging doesn't even change the order of a list, but only where it has such a cell.
fn pieces_to_search(tree: Tree, box: CellBox, kind: Kind) -> List<CellBox> {
  claim every piece in result { is_piece_of(piece, box) }
  claim are_ordered(result)
  claim every cell: Cell {
    if box.has(cell) and kind.has(tree, cell) { is_in_any(result, cell) }
  }

  var pieces = List<CellBox>()
  add_pieces(edit pieces, tree, tree.root, world, box, kind)
  pieces
}

fn add_pieces(
  edit pieces: List<CellBox>,
  tree: Tree,
  node: Node,
  region: Region,
  box: CellBox,
  kind: Kind,
) {
  proved require node.fits(region.size), every piece in pieces { is_piece_of(piece, box) }
  proved require keeps_order(region), are_ordered(pieces), are_before(pieces, region)
  proved require every cell: Cell {
    if region.has(cell) { node.holds(region, cell) == tree.holds(cell) }
  }

  claim every piece in pieces { is_piece_of(piece, box) }
  claim are_ordered(pieces)
  claim every cell: Cell {
    if is_in_any(pieces, cell) { is_in_any(old pieces, cell) or region.has(cell) }
  }

  claim every cell: Cell {
    is_wanted = box.has(cell) and region.has(cell) and kind.has(tree, cell)
    if is_wanted or is_in_any(old pieces, cell) { is_in_any(pieces, cell) }
  }

  decreases region.levels()

  shared = box.overlap(region.box()) else return
  if node is :uniform(evidence) and not kind.is_in(tree, shared, region.box(), state_of(evidence)) {
    return
  }

  if region.size == block_size { return pieces.push(shared) }

  (first, last) = region.octants_of(shared)
  for octant in first..last + 1 {
    invariant are_ordered(pieces)
    invariant every cell: Cell {
      if is_in_any(pieces, cell) {
        is_in_any(old pieces, cell) or (region.has(cell) and region.octant_of(cell) < octant)
      }
    }

    invariant every cell: Cell {
      is_wanted = box.has(cell) and region.has(cell) and kind.has(tree, cell)
      if (is_wanted and region.octant_of(cell) < octant) or is_in_any(old pieces, cell) {
        is_in_any(pieces, cell)
      }
    }

    add_pieces(edit pieces, tree, node.half(octant), region.child(octant), box, kind)
  }
}

// Whether there's a cell of this kind in the box, which is inside a merged cube of this state.
fn Kind.is_in(self, tree: Tree, box: CellBox, cube: CellBox, state: State) -> Bool {
  proved require cube.covers(box), is_all(tree, cube, state)

  // A wrong `true` would change no list, but could have a vast cube cut into blocks for nothing.
  claim result == any cell: Cell { box.has(cell) and @has(tree, cell) }

  match self {
    :occupied => state == :occupied
    :frontier => state == :free and Face.all.any(face => has_unknown_beyond(tree, box, cube, face))
  }
}
