// Lists cells of a kind. The work grows with the tree's nodes and the list's length, and not with
// the size of the box or of a merged cube.
//
// survey_pieces.stet finds the blocks to search, this file lists their cells, and
// survey_neighbors.stet says which cells are on the frontier.

part survey_neighbors, survey_pieces, survey_proofs

import ./clearance { box_has_unknown }
import ./evidence { State, state_of }
import ./grid { Cell, CellBox, Index, block_size, corner_of, max_index, min_index }
import ./order { comes_before, comes_before_in, is_ordered, order_within_block }
import ./region { Region, world }
import ./tree { Leaf, Node, Tree }

pub type Kind = occupied | frontier

pub spec fn Kind.has(self, tree: Tree, cell: Cell) -> Bool {
  match self {
    :occupied => tree.state(cell) == :occupied
    :frontier => is_on_frontier(tree, cell)
  }
}

pub fn list(tree: Tree, box: CellBox, kind: Kind) -> List<Cell> {
  claim every cell: Cell { result.has(cell) == (box.has(cell) and kind.has(tree, cell)) }
  claim is_ordered(result)

  var found = List<Cell>()
  pieces = pieces_to_search(tree, box, kind)
  for done, piece in pieces {
    invariant is_ordered(found)
    invariant every cell: Cell {
      found.has(cell) == (is_in_any(pieces[..done], cell) and kind.has(tree, cell))
    }

    match kind {
      :occupied => {
        leaf = tree.leaf_at(piece.low)
        add_cells(edit found, piece, cell => state_of(leaf.at(cell)) == :occupied)
      }
      :frontier => {
        around = Surroundings(tree, corner_of(piece.low))
        prove every cell: Cell {
          if piece.has(cell) { around.shows_frontier(cell) == is_on_frontier(tree, cell) }
        } by {
          surroundings_are_enough(tree, around, cell)
        }

        if around.may_have_frontier() {
          add_cells(edit found, piece, cell => around.is_frontier(cell))
        }
      }
    }
  }

  found
}

fn add_cells(edit found: List<Cell>, box: CellBox, is_wanted: pure fn(Cell) -> Bool) {
  proved require corner_of(box.low) == corner_of(box.high), is_ordered(found)
  proved require every earlier in found { is_before_box(earlier, box) }

  claim is_ordered(found)
  claim every cell: Cell {
    found.has(cell) == ((old found).has(cell) or (box.has(cell) and is_wanted(cell)))
  }

  for z in box.low.z..box.high.z + 1 {
    for y in box.low.y..box.high.y + 1 {
      for x in box.low.x..box.high.x + 1 {
        invariant every cell: Cell {
          found.has(cell)
            == ((old found).has(cell)
              or (box.has(cell) and cell.is_before(x, y, z) and is_wanted(cell)))
        }

        next = Cell { x, y, z }
        prove every earlier in found { comes_before(earlier, next) } by {
          prove found.has(earlier)
          order_within_block(world, earlier, next)
        }

        if is_wanted(next) { found.push(next) }
      }
    }
  }
}
