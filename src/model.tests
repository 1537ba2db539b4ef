// A slow, plain version of the library, for tests to compare it with. It calls none of its code.

import ./evidence { State }
import ./grid { Cell, Point }

pub fn point(x: Int, y: Int, z: Int) -> Point { Point { x: i32(x), y: i32(y), z: i32(z) } }
pub fn cell(x: Int, y: Int, z: Int) -> Cell { Cell { x, y, z } }

// Generated points stay close together, so that rays often cross and often meet corners.
pub type NearCoordinate = Int where -12 <= it <= 12
pub data Near { x: NearCoordinate, y: NearCoordinate, z: NearCoordinate }

pub fn Near.point(self) -> Point { point(@x, @y, @z) }

pub fn cell_at(at: Point, size: Int) -> Cell {
  cell(Int(at.x).floor_div(size), Int(at.y).floor_div(size), Int(at.z).floor_div(size))
}

// Every cell in the box that has these two corners.
pub fn box_cells(a: Point, b: Point, size: Int) -> List<Cell> {
  (first, last) = (cell_at(a, size), cell_at(b, size))
  var cells = List<Cell>()
  for x in min(first.x, last.x)..=max(first.x, last.x) {
    for y in min(first.y, last.y)..=max(first.y, last.y) {
      for z in min(first.z, last.z)..=max(first.z, last.z) { cells.push(cell(x, y, z)) }
    }
  }

  cells
}

// The cells that a line goes through, in order. Each cell of its box is tried by itself.
pub fn line_cells(from: Point, to: Point, size: Int) -> List<Cell> {
  box_cells(from, to, size)
    .filter(candidate => entry_time(from, to, size, candidate) is not none)
    .sorted_by(crossed => entry_time(from, to, size, crossed) else panic("it was filtered"))
}

// The line is moved by these fractions of a millimeter, so that it meets no edge. For lines of up
// to 100 mm they're small enough to change nothing else, and large enough for an F64 to keep.
const nudge = [1e-3, 1e-6, 1e-9]

// When the line enters a cell, from 0 at its start to 1 at its end, or none if it misses the cell.
fn entry_time(from: Point, to: Point, size: Int, target: Cell) -> F64? {
  axes = [(from.x, to.x, target.x), (from.y, to.y, target.y), (from.z, to.z, target.z)]
  var enters = 0.0, leaves = 1.0
  for axis, (start, end, index) in axes {
    if start == end { continue }

    length = F64(Int(end) - start)
    at_low_face = (F64(index * size - start) - nudge[axis]) / length
    at_high_face = (F64((index + 1) * size - start) - nudge[axis]) / length
    enters = max(enters, min(at_low_face, at_high_face))
    leaves = min(leaves, max(at_low_face, at_high_face))
  }

  if enters < leaves { enters } else { none }
}

// Whether each cell that a scan touches was hit, or was only passed through.
pub fn scan_hits(sensor: Point, points: [Point], size: Int, range: Int) -> Map<Cell, Bool> {
  var is_hit = Map<Cell, Bool>()
  for end in points {
    for crossed in line_cells(sensor, end, size) {
      if is_in_range(cell_at(sensor, size), crossed, size, range) {
        is_hit[crossed] = points.any(other => cell_at(other, size) == crossed)
      }
    }
  }

  is_hit
}

fn is_in_range(a: Cell, b: Cell, size: Int, range: Int) -> Bool {
  [a.x - b.x, a.y - b.y, a.z - b.z].sum(cells => (cells * size).pow(2)) <= range * range
}

// A map with an entry for each cell that's known, which merges nothing.
pub data Grid {
  size: Int,
  range: Int,
  hit: Int,
  pass: Int,
  lowest: Int,
  highest: Int,
  evidence: Map<Cell, Int> = Map(),
}

pub fn Grid.add_scan(edit self, sensor: Point, points: [Point]) {
  for touched, is_hit in scan_hits(sensor, points, @size, @range) {
    total = (@evidence.get(touched) else 0) + if is_hit { @hit } else { -@pass }
    @evidence[touched] = total.clamp(@lowest, @highest)
  }
}

pub fn Grid.state(self, of: Cell) -> State {
  total = @evidence.get(of) else return :unknown
  if total >= 0 { :occupied } else { :free }
}

pub fn Grid.box_state(self, a: Point, b: Point) -> State {
  states = box_cells(a, b, @size).map(inside => @state(inside))
  if states.has(:occupied) { :occupied } else if states.has(:unknown) { :unknown } else { :free }
}

pub fn Grid.center(self, of: Cell) -> Point {
  point(of.x * @size + @size / 2, of.y * @size + @size / 2, of.z * @size + @size / 2)
}

pub fn Grid.first_obstacle(self, from: Point, to: Point) -> (Point, State)? {
  cells = line_cells(from, to, @size)
  found = try cells.first_where(crossed => @state(crossed) != :free)
  (@center(found), @state(found))
}

pub fn Grid.frontier(self, a: Point, b: Point) -> List<Point> {
  box_cells(a, b, @size)
    .filter(inside => @state(inside) == :free and @touches_unknown(inside))
    .map(edge => @center(edge))
}

fn Grid.touches_unknown(self, of: Cell) -> Bool {
  Cell { x, y, z } = of
  [-1, 1].any(
    step => [cell(x + step, y, z), cell(x, y + step, z), cell(x, y, z + step)].any(
      beside => not @evidence.has(beside)
    )
  )
}

pub fn Grid.occupied_cells(self, a: Point, b: Point) -> List<Point> {
  box_cells(a, b, @size).filter(inside => @state(inside) == :occupied).map(hit => @center(hit))
}
