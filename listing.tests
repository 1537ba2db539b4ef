// Lists on maps that have merged cubes of every size. Those have too many cells for the plain grid,
// so the model here is a list of boxes. Code that went through such a cube's cells, or its blocks,
// would run past a test's limits.

import random

import ./fixtures { load_root, max_coordinate, min_coordinate }
import ./src/grid { Cell, Point }
import ./src/model { Grid, cell, point }

const axes = [0, 1, 2]

// The cells from `low` to `high`, including both. A cell here is a millimeter.
data Space { low: [Int; 3], high: [Int; 3] }

const everywhere = Space { low: [min_coordinate; 3], high: [max_coordinate; 3] }

fn Space.width(self, axis: Int) -> Int { @high[axis] - @low[axis] + 1 }
fn Space.volume(self) -> i128 { i128(@width(0)) * @width(1) * @width(2) }
fn Space.first(self) -> Point { point(@low[0], @low[1], @low[2]) }
fn Space.last(self) -> Point { point(@high[0], @high[1], @high[2]) }
fn Space.cells(self) -> List<Cell> { model.box_cells(@first(), @last(), 1) }

fn Space.overlap(self, other: Space) -> Space? {
  var both = self
  for axis in axes {
    both.low[axis] = max(@low[axis], other.low[axis])
    both.high[axis] = min(@high[axis], other.high[axis])
    if both.low[axis] > both.high[axis] { return none }
  }

  both
}

// The layer of cells just outside each of the six faces.
fn Space.layers(self) -> List<Space> {
  axes.flat_map(axis => [@flat_at(axis, @low[axis] - 1), @flat_at(axis, @high[axis] + 1)])
}

fn Space.flat_at(take self, axis: Int, index: Int) -> Space {
  @low[axis] = index
  @high[axis] = index
  self
}

// One of the eight parts that meet at the lowest corner of the cell `cut`.
fn Space.eighth(take self, number: Int, cut: [Int]) -> Space {
  for axis in axes {
    if ((number >> axis) & 1) == 1 { @low[axis] = cut[axis] } else { @high[axis] = cut[axis] - 1 }
  }

  self
}

fn new_grid() -> Grid {
  Grid { size: 1, range: 30_000, hit: 3, pass: 1, lowest: -3, highest: 6 }
}

// A map that's drawn at random, as the boxes that have each state.
type Sketch {
  rng: random.Rng,
  unknown_share: F64,
  unknown: List<Space> = [],
  free: List<Space> = [],
  occupied: List<Space> = [],
}

fn Sketch.pick(edit self, choices: [Int]) -> Int { choices[@rng.below(choices.size)] }

fn Sketch.fill(edit self, space: Space) -> Int? {
  if @rng.chance(@unknown_share) {
    @unknown.push(space)
    return none
  }

  total = @pick([-3, -1, -1, -1, -1, 0, 6])
  if total < 0 { @free.push(space) } else { @occupied.push(space) }
  total
}

// Draws a cube that's divided wherever it meets the focus, and returns its bytes.
fn Sketch.draw_cube(edit self, cube: Space, focus: Space) -> List<u8> {
  if cube.overlap(focus) is none { return [0, u8.wrap(@fill(cube) else -128)] }
  if cube.width(0) == 8 { return @draw_block(cube) }

  middle = axes.map(axis => cube.low[axis] + cube.width(axis) / 2)
  halves = List.filled_by(8, number => @draw_cube(cube.eighth(number, middle), focus))
  is_uniform = halves[0][0] == 0 and halves.all(half => half == halves[0])
  if is_uniform { halves[0] } else { [u8(1)] + halves.join([]) }
}

fn Sketch.draw_block(edit self, block: Space) -> List<u8> {
  var grid = new_grid()
  cut = axes.map(axis => block.low[axis] + @rng.between(1, 7))
  for number in 0..8 {
    piece = block.eighth(number, cut)
    total = @fill(piece) else continue
    for inside in piece.cells() { grid.evidence[inside] = total }
  }

  grid.cube_bytes(grid.evidence.keys(), cell(block.low[0], block.low[1], block.low[2]), 8)
}

// An index that's beside a face of a cube of any size, so that small cubes come to touch vast ones.
fn Sketch.draw_index(edit self) -> Int {
  edge = 1 << @pick([0, 3, 4, 32, @rng.between(5, 31), @rng.between(5, 31)])
  min_coordinate + @rng.below((1 << 32) / edge) * edge + @pick([0, edge - 1])
}

// A cell, a row, a sheet or a solid, whose ends are on the piece's faces or just beside them, near
// the focus, or at the ends of the range.
fn Sketch.draw_box(edit self, piece: Space, focus: Space) -> Space {
  var box = piece
  for axis in axes {
    (low, high) = (piece.low[axis], piece.high[axis])
    near = @pick([low, high, focus.low[axis]]) + @rng.between(-2, 2)
    (from, to) = match @rng.below(6) {
      0 => (min_coordinate, max_coordinate)
      1 => (low + 1, high - 1)
      2 => (low + @rng.between(-1, 1), high + @rng.between(-1, 1))
      3 => (near, near)
      else => (near, near + @rng.between(-9, 9))
    }

    box.low[axis] = min(from, to).clamp(min_coordinate, max_coordinate)
    box.high[axis] = max(from, to).clamp(min_coordinate, max_coordinate)
  }

  box
}

// These can overlap.
fn Sketch.frontier(self) -> List<Space> {
  ends = axes.flat_map(axis => [
    everywhere.flat_at(axis, min_coordinate),
    everywhere.flat_at(axis, max_coordinate),
  ])
  beside_unknown = ends + @unknown.flat_map(space => space.layers())
  beside_unknown.flat_map(layer => @free.filter_map(space => space.overlap(layer)))
}

// The list of the box's cells that are in any of these spaces, or none if that isn't short.
fn short_list(spaces: [Space], box: Space) -> List<Point>? {
  inside = spaces.filter_map(space => space.overlap(box))
  if inside.sum(space => space.volume()) > 300 { return none }
  new_grid().listed(Set.of(inside.flat_map(space => space.cells())).keys())
}

test "a short list is the model's and is soon made, however vast the cubes and the box" (
  seed: u64,
) {
  var rng = random.new(seed)
  unknown_share = [0.0, 0.05, 0.3][rng.below(3)]
  var sketch = Sketch { rng, unknown_share }
  center = [sketch.draw_index(), sketch.draw_index(), sketch.draw_index()]
  var focus = Space { low: center, high: center }
  for edit index in focus.high { index += sketch.rng.below(2) }
  root = sketch.draw_cube(everywhere, focus)
  map = load_root(root, cell_size: 1)

  (pieces, frontier) = (sketch.unknown + sketch.free + sketch.occupied, sketch.frontier())
  for _ in 0..30 {
    piece = pieces[sketch.rng.below(pieces.size)]
    box = sketch.draw_box(piece, focus)
    if short_list(sketch.occupied, box) is some(cells) {
      expect map.occupied_cells(box.first(), box.last()) == cells
    }

    if short_list(frontier, box) is some(cells) {
      expect map.frontier(box.first(), box.last()) == cells
    }
  }
}
