// Works out what one scan did to each cell, before any of it goes into the map. A cell has one
// mark, however many rays reach it, which is why a scan updates it only once.

import ./evidence { Mark }
import ./grid { Cell, CellSize, Index, Point, cell_of }
import ./ray { Walk }

// Marks are kept in blocks, so that a ray needs a hash lookup only every few cells.
pub const block_size = 8

pub type Block { marks: [Mark; block_size * block_size * block_size] }

fn Block.new() -> Block {
  Block { marks: [Mark.untouched; block_size * block_size * block_size] }
}

pub fn Block.mark_at(self, cell: Cell) -> Mark { @marks[slot_of(cell)] }

fn slot_of(cell: Cell) -> Int {
  (offset_of(cell.z) * block_size + offset_of(cell.y)) * block_size + offset_of(cell.x)
}

fn offset_of(index: Index) -> Int { index & (block_size - 1) }

// The lowest cell of the block that this cell is in.
pub fn corner_of(cell: Cell) -> Cell {
  Cell {
    x: cell.x - offset_of(cell.x),
    y: cell.y - offset_of(cell.y),
    z: cell.z - offset_of(cell.z),
  }
}

// Where the sensor is, and how far its readings are believed, in millimeters.
pub data Sensor { position: Point, range: i32 }

// The cells whose centers are within the sensor's range of the center of its own cell. Going by
// whole cells means that no ray can clear a cell in which another's hit was too far away to count.
type Reach { center: Cell, radius_squared: Int }

fn Reach.new(sensor: Sensor, cell_size: CellSize) -> Reach {
  Reach {
    center: cell_of(sensor.position, cell_size),
    radius_squared: Int(sensor.range) * sensor.range / (cell_size * cell_size),
  }
}

fn Reach.has(self, cell: Cell) -> Bool {
  (x, y, z) = (i128(cell.x - @center.x), i128(cell.y - @center.y), i128(cell.z - @center.z))
  x * x + y * y + z * z <= @radius_squared
}

pub type Scan {
  // Each block that a ray touched, by its corner.
  pub readonly blocks: Map<Cell, Block>,
  // How many points were too far away to count as hits.
  pub readonly out_of_range: Size,
}

pub fn Scan.new(sensor: Sensor, points: [Point], cell_size: CellSize) -> Scan {
  reach = Reach(sensor, cell_size)
  var blocks = Map<Cell, Block>(), out_of_range: Size = 0
  for point in points {
    mark_ray(edit blocks, Walk(sensor.position, point, cell_size), reach)
  }

  // The hits go in last, so that they replace the marks of the rays that passed through.
  for point in points {
    cell = cell_of(point, cell_size)
    if reach.has(cell) {
      blocks.get_or_insert_by(corner_of(cell), () => Block()).marks[slot_of(cell)] = :hit
    } else {
      out_of_range += 1
    }
  }

  Scan { blocks, out_of_range }
}

// Marks the cells that come before the ray's last one, as far as the sensor reaches.
fn mark_ray(edit blocks: Map<Cell, Block>, ray: Walk, reach: Reach) {
  var walk = ray

  // A walk only ever gets farther from the sensor, so a ray that ends in reach needs no more tests.
  ends_in_reach = reach.has(walk.last)
  while not walk.is_done() {
    corner = corner_of(walk.cell)
    edit block = blocks.get_or_insert_by(corner, () => Block())
    while not walk.is_done() and corner_of(walk.cell) == corner {
      if not ends_in_reach and not reach.has(walk.cell) { return }

      block.marks[slot_of(walk.cell)] = :passed
      walk.step()
    }
  }
}
