// Lists cells of a kind. The work grows with the known space in the box, and not with the box.

import ./evidence { State, state_of }
import ./grid { Cell, CellBox, Index, block_size, corner_of }
import ./region { Region, world }
import ./tree { Node, Tree }

// The free cells in the box that share a face with an unknown cell, in or out of the box.
pub fn frontier(tree: Tree, box: CellBox) -> List<Cell> {
  var found = List<Cell>()
  for part in known_parts(tree, box) {
    around = Surroundings(tree, corner_of(part.low))
    if around.may_have_frontier() {
      add_cells(edit found, part, cell => around.is_frontier(cell))
    }
  }

  found
}

pub fn occupied(tree: Tree, box: CellBox) -> List<Cell> {
  var found = List<Cell>()
  for part in known_parts(tree, box) {
    leaf = tree.leaf_at(part.low)
    add_cells(edit found, part, cell => state_of(leaf.evidence_in_leaf(cell)) == :occupied)
  }

  found
}

fn add_cells(edit found: List<Cell>, box: CellBox, is_wanted: fn(Cell) -> Bool) {
  for z in box.low.z..=box.high.z {
    for y in box.low.y..=box.high.y {
      for x in box.low.x..=box.high.x {
        cell = Cell { x, y, z }
        if is_wanted(cell) { found.push(cell) }
      }
    }
  }
}

// The box's share of each block that has a known cell. A merged cube is cut into blocks too, so
// that merging doesn't even change the order of a list.
fn known_parts(tree: Tree, box: CellBox) -> List<CellBox> {
  var parts = List<CellBox>()
  add_known_parts(edit parts, tree.root, world, box)
  parts
}

fn add_known_parts(edit parts: List<CellBox>, node: Node, region: Region, box: CellBox) {
  shared = box.overlap(region.box()) else return
  if node is :uniform(none) { return }
  if region.size == block_size { return parts.push(shared) }

  for octant in 0..8 {
    child = if node is :split(children) { children[octant] } else { node }
    add_known_parts(edit parts, child, region.child(octant), box)
  }
}

table Face | x: Int | y: Int | z: Int {
  west     | -1     | 0      | 0
  east     | 1      | 0      | 0
  south    | 0      | -1     | 0
  north    | 0      | 1      | 0
  down     | 0      | 0      | -1
  up       | 0      | 0      | 1
}

// Returns none past the edge of the grid.
fn beyond(cell: Cell, face: Face, distance: u8) -> Cell? {
  Cell {
    x: try Index.of(cell.x + face.x * distance),
    y: try Index.of(cell.y + face.y * distance),
    z: try Index.of(cell.z + face.z * distance),
  }
}

// The leaves of one block and of the block beyond each face, so that its cells need no search.
type Surroundings { corner: Cell, leaf: read Node, beside: List<read Node> } where beside.size == 6
  claim @leaf is not :split(_) and every leaf in @beside { leaf is not :split(_) }

const unknown_leaf = Node.uniform(none)

fn Surroundings.new(tree: Tree, corner: Cell) -> Surroundings {
  var beside = List<read Node>()
  for face in Face.all {
    if beyond(corner, face, block_size) is some(next) {
      beside.push(tree.leaf_at(next))
    } else {
      beside.push(unknown_leaf)
    }
  }

  Surroundings { corner, leaf: tree.leaf_at(corner), beside }
}

fn Surroundings.may_have_frontier(self) -> Bool {
  @leaf.has_unknown() or @beside.any(leaf => leaf.has_unknown())
}

fn Surroundings.is_frontier(self, cell: Cell) -> Bool {
  state_of(@leaf.evidence_in_leaf(cell)) == :free
    and Face.all.any(face => @state_beyond(cell, face) == :unknown)
}

fn Surroundings.state_beyond(self, cell: Cell, face: Face) -> State {
  next = beyond(cell, face, 1) else return :unknown
  leaf = if corner_of(next) == @corner { @leaf } else { @beside[Int(face)] }
  state_of(leaf.evidence_in_leaf(next))
}
