// Works out what one scan did to each cell, before any of it goes into the map. A cell has one
// mark, however many rays reach it, which is why a scan updates it only once.

import ./evidence { Mark }
import ./grid { Cell, CellSize, Point, block_volume, cell_of, corner_of, slot_of }
import ./line { Line }
import ./ray { Walk }

// The marks of one block, by slot. A ray needs a hash lookup only when it enters another block.
pub type Marks = [Mark; block_volume]

const no_marks: Marks = [Mark.untouched; block_volume]

// Where the sensor is, and how far its readings are believed, in millimeters.
pub data Sensor { position: Point, range: i32 }

// The cells whose centers are within the sensor's range of the center of its own cell. Going by
// whole cells means that no ray can clear a cell in which another's hit was too far away to count.
type Reach { center: Cell, radius_squared: Int }

fn Reach.new(sensor: Sensor, cell_size: CellSize) -> Reach {
  Reach {
    center: cell_of(sensor.position, cell_size),
    radius_squared: Int(sensor.range) * sensor.range / (cell_size * cell_size),
  }
}

fn Reach.has(self, cell: Cell) -> Bool {
  (x, y, z) = (i128(cell.x - @center.x), i128(cell.y - @center.y), i128(cell.z - @center.z))
  x * x + y * y + z * z <= @radius_squared
}

pub type Scan {
  // Each block that a ray touched, by its corner.
  pub readonly blocks: Map<Cell, Marks>,
  // How many points were too far away to count as hits.
  pub readonly out_of_range: Size,
}
  claim every corner, _ in @blocks { corner_of(corner) == corner }

pub spec fn Scan.mark_at(self, cell: Cell) -> Mark { mark_in(@blocks, cell) }

pub spec fn mark_in(blocks: Map<Cell, Marks>, cell: Cell) -> Mark {
  if blocks.get(corner_of(cell)) is some(marks) { marks[slot_of(cell)] } else { :untouched }
}

pub fn Scan.new(sensor: Sensor, points: [Point], cell_size: CellSize) -> Scan {
  reach = Reach(sensor, cell_size)
  var blocks = Map<Cell, Marks>(), out_of_range: Size = 0
  for point in points {
    mark_ray(edit blocks, Line { from: sensor.position, to: point, cell_size }, reach)
  }

  // The hits go in last, so that they replace the marks of the rays that passed through.
  for point in points {
    cell = cell_of(point, cell_size)
    if reach.has(cell) {
      blocks.get_or_insert_by(corner_of(cell), () => no_marks)[slot_of(cell)] = :hit
    } else {
      out_of_range += 1
    }
  }

  Scan { blocks, out_of_range }
}

// Marks the cells that come before the ray's last one, as far as the sensor reaches.
fn mark_ray(edit blocks: Map<Cell, Marks>, ray: Line, reach: Reach) {
  var walk = Walk(ray)

  // A walk only ever gets farther from the sensor, so a ray that ends in reach needs no more tests.
  ends_in_reach = reach.has(walk.last)
  while not walk.is_done() {
    corner = corner_of(walk.cell)
    edit marks = blocks.get_or_insert_by(corner, () => no_marks)
    while not walk.is_done() and corner_of(walk.cell) == corner {
      if not ends_in_reach and not reach.has(walk.cell) { return }

      marks[slot_of(walk.cell)] = :passed
      walk.step()
    }
  }
}
