// Works out what one scan did to each cell, before any of it goes into the map. A cell has one
// mark, however many rays reach it, which is why a scan updates it only once.

part scan_proofs

import ./evidence { Mark }
import ./grid { Cell, CellSize, Point, block_volume, cell_of, corner_of, slot_of }
import ./line { Line }
import ./ray { Walk, no_cell_is_before_start }

// The marks of one block, by slot. A ray needs a hash lookup only when it enters another block.
pub type Marks = [Mark; block_volume]

const no_marks: Marks = [Mark.untouched; block_volume]

// Where the sensor is, and how far its readings are believed, in millimeters.
pub data Sensor { position: Point, range: i32 }

// Whether the cell's center is within range of the center of the sensor's cell.
pub spec fn Sensor.reaches(self, cell: Cell, cell_size: CellSize) -> Bool {
  cell_size * cell_size * cell.distance_squared(cell_of(@position, cell_size)) <= @range * @range
}

// Whether a point counts as a hit, either by its own distance or by its cell's.
pub spec fn Sensor.is_in_range(self, point: Point, cell_size: CellSize) -> Bool {
  (x, y, z) = (point.x - @position.x, point.y - @position.y, point.z - @position.z)
  x * x + y * y + z * z <= @range * @range or @reaches(cell_of(point, cell_size), cell_size)
}

pub spec fn Sensor.hits(self, points: [Point], cell_size: CellSize, cell: Cell) -> Bool {
  any point in points {
    cell_of(point, cell_size) == cell and @is_in_range(point, cell_size)
  }
}

pub spec fn Sensor.ray(self, point: Point, cell_size: CellSize) -> Line {
  Line { from: @position, to: point, cell_size }
}

// Whether the point's ray gets as far as the cell. One from out of range stops at the first hit.
pub spec fn Sensor.sees(
  self,
  points: [Point],
  cell_size: CellSize,
  point: Point,
  cell: Cell,
) -> Bool {
  ray = @ray(point, cell_size)
  is_hidden = any wall: Cell {
    @hits(points, cell_size, wall) and is_on_the_way(ray, wall, cell)
  }

  ray.crosses(cell) and (@is_in_range(point, cell_size) or not is_hidden)
}

spec fn is_on_the_way(ray: Line, earlier: Cell, cell: Cell) -> Bool {
  ray.crosses(earlier) and ray.is_in_order(earlier, cell)
}

// What a scan of these points does to a cell. Neither their order nor any repeats can matter.
pub spec fn Sensor.mark(self, points: [Point], cell_size: CellSize, cell: Cell) -> Mark {
  if @hits(points, cell_size, cell) { return :hit }
  if not @reaches(cell, cell_size) { return :untouched }
  if any point in points { @sees(points, cell_size, point, cell) } { return :passed }
  :untouched
}

// The cells that a ray can clear, whose centers are within range of the center of the sensor's.
// Any point in one is in range, so no ray clears a cell in which a hit was too far away to count.
type Reach { center: Cell, radius_squared: Int }

fn Reach.new(sensor: Sensor, cell_size: CellSize) -> Reach {
  claim result.center == cell_of(sensor.position, cell_size)
  claim every cell: Cell { result.encloses(cell) == sensor.reaches(cell, cell_size) }

  Reach {
    center: cell_of(sensor.position, cell_size),
    radius_squared: Int(sensor.range) * sensor.range / (cell_size * cell_size),
  }
}

spec fn Reach.encloses(self, cell: Cell) -> Bool {
  cell.distance_squared(@center) <= @radius_squared
}

// `encloses`, in numbers that are wide enough to run.
fn Reach.has(self, cell: Cell) -> Bool {
  claim result == @encloses(cell)

  (x, y, z) = (i128(cell.x - @center.x), i128(cell.y - @center.y), i128(cell.z - @center.z))
  x * x + y * y + z * z <= @radius_squared
}

pub type Scan {
  // Each block that a ray touched, by its corner.
  pub readonly blocks: Map<Cell, Marks>,
  // How many points were too far away to count as hits.
  pub readonly out_of_range: Size,
}
  claim has_only_corners(@blocks)

pub spec fn Scan.mark_at(self, cell: Cell) -> Mark { mark_in(@blocks, cell) }

pub spec fn mark_in(blocks: Map<Cell, Marks>, cell: Cell) -> Mark {
  if blocks.get(corner_of(cell)) is some(marks) { marks[slot_of(cell)] } else { :untouched }
}

pub fn Scan.new(sensor: Sensor, points: [Point], cell_size: CellSize) -> Scan {
  claim every cell: Cell { result.mark_at(cell) == sensor.mark(points, cell_size, cell) }
  claim result.out_of_range == points.count(point => not sensor.is_in_range(point, cell_size))

  reach = Reach(sensor, cell_size)
  var blocks = Map<Cell, Marks>(), out_of_range: Size = 0

  // All the hits go in first, so that where a ray stops can't depend on the order of the points.
  for done, point in points {
    invariant every cell: Cell {
      mark_in(blocks, cell)
        == if sensor.hits(points[..done], cell_size, cell) { :hit } else { :untouched }
    }

    if sensor.believes(point, cell_size, reach) {
      mark_hit(edit blocks, cell_of(point, cell_size))
    } else {
      out_of_range += 1
    }
  }

  for done, point in points {
    invariant every cell: Cell {
      is_passed = reach.encloses(cell)
        and any earlier in points[..done] { sensor.sees(points, cell_size, earlier, cell) }
      mark_in(blocks, cell)
        == if sensor.hits(points, cell_size, cell) {
          :hit
        } else if is_passed {
          :passed
        } else {
          :untouched
        }
    }

    ray = Line { from: sensor.position, to: point, cell_size }
    stops_at_hit = not sensor.believes(point, cell_size, reach)
    mark_ray(edit blocks, ray, reach, stops_at_hit)
  }

  Scan { blocks, out_of_range }
}

fn Sensor.believes(self, point: Point, cell_size: CellSize, reach: Reach) -> Bool {
  proved require every cell: Cell { reach.encloses(cell) == @reaches(cell, cell_size) }

  claim result == @is_in_range(point, cell_size)

  from = @position
  (x, y, z) = (i128(point.x) - from.x, i128(point.y) - from.y, i128(point.z) - from.z)
  x * x + y * y + z * z <= Int(@range) * @range or reach.has(cell_of(point, cell_size))
}

fn mark_hit(edit blocks: Map<Cell, Marks>, hit: Cell) {
  claim if has_only_corners(old blocks) { has_only_corners(blocks) }
  claim every cell: Cell {
    mark_in(blocks, cell) == if cell == hit { :hit } else { mark_in(old blocks, cell) }
  }

  blocks.get_or_insert_by(corner_of(hit), () => no_marks)[slot_of(hit)] = :hit
}

// Marks the cells that come before the ray's last one, as far as the sensor reaches. A cell that
// was hit keeps its mark.
fn mark_ray(edit blocks: Map<Cell, Marks>, ray: Line, reach: Reach, stops_at_hit: Bool) {
  proved require reach.center == cell_of(ray.from, ray.cell_size), has_only_corners(blocks)

  claim has_only_corners(blocks)
  claim every cell: Cell {
    is_hidden = stops_at_hit and any wall: Cell {
      mark_in(old blocks, wall) == :hit and is_on_the_way(ray, wall, cell)
    }

    mark_in(blocks, cell)
      == with_pass(mark_in(old blocks, cell), passes(ray, reach, cell) and not is_hidden)
  }

  var walk = Walk(ray)

  // A walk only ever gets farther from the sensor, so a ray that ends in reach never leaves it.
  ends_in_reach = reach.has(walk.last)
  while not walk.is_done() {
    invariant walk.line == ray and has_only_corners(blocks)
    invariant every cell: Cell {
      is_walked = ray.crosses(cell) and not walk.has_ahead(cell)
      before = mark_in(old blocks, cell)
      mark_in(blocks, cell) == with_pass(before, is_walked)
        and (if is_walked {
          passes(ray, reach, cell) and not (stops_at_hit and before == :hit)
        })
    }

    decreases walk.steps_left()

    edit marks = blocks.get_or_insert_by(corner_of(walk.cell), () => no_marks)
    if not mark_block(edit marks, edit walk, reach, ends_in_reach, stops_at_hit) { return }
  }
}

// Walks until the ray ends or leaves its block. Returns false if it goes out of reach first, or
// stops at a hit.
inline fn mark_block(
  edit marks: Marks,
  edit walk: Walk,
  reach: Reach,
  ends_in_reach: Bool,
  stops_at_hit: Bool,
) -> Bool {
  proved require reach.center == cell_of(walk.line.from, walk.line.cell_size)
  proved require ends_in_reach == reach.encloses(walk.last)

  claim walk.line == old walk.line
  claim is_marked_between(old walk, walk, old marks, marks, reach, stops_at_hit)
  claim result
    or (stops_at_hit
      and corner_of(walk.cell) == corner_of(old walk.cell)
      and marks[slot_of(walk.cell)] == :hit)
    or every cell: Cell { not (walk.has_ahead(cell) and reach.encloses(cell)) }
  claim if result and not (old walk).is_done() { walk.steps_left() < (old walk).steps_left() }

  corner = corner_of(walk.cell)
  while not walk.is_done() {
    invariant corner_of(walk.cell) == corner
    invariant is_marked_between(old walk, walk, old marks, marks, reach, stops_at_hit)
    decreases walk.steps_left()

    proof only_gets_farther(walk.line, walk.cell)
    if not ends_in_reach and not reach.has(walk.cell) { return false }

    slot = slot_of(walk.cell)
    if marks[slot] != :hit { marks[slot] = :passed } else if stops_at_hit { return false }
    walk.step()
    if corner_of(walk.cell) != corner { break }
  }

  true
}
