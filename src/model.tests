// A slow, plain version of the library, for tests to compare it with. It calls none of its code.

import crc

import ./evidence { State }
import ./grid { Cell, Point }

pub fn point(x: Int, y: Int, z: Int) -> Point { Point { x: i32(x), y: i32(y), z: i32(z) } }
pub fn cell(x: Int, y: Int, z: Int) -> Cell { Cell { x, y, z } }

pub fn nearest_point(x: Int, y: Int, z: Int) -> Point {
  (least, most) = (i32.min_value(), i32.max_value())
  point(x.clamp(least, most), y.clamp(least, most), z.clamp(least, most))
}

// Generated points stay close together, so that rays often cross and often meet corners.
pub type NearCoordinate = Int where -12 <= it <= 12
pub data Near { x: NearCoordinate, y: NearCoordinate, z: NearCoordinate }

pub fn Near.point(self) -> Point { point(@x, @y, @z) }

pub fn cell_at(at: Point, size: Int) -> Cell {
  cell(Int(at.x).floor_div(size), Int(at.y).floor_div(size), Int(at.z).floor_div(size))
}

// Every cell in the box that has these two corners.
pub fn box_cells(a: Point, b: Point, size: Int) -> List<Cell> {
  (first, last) = (cell_at(a, size), cell_at(b, size))
  var cells = List<Cell>()
  for x in min(first.x, last.x)..=max(first.x, last.x) {
    for y in min(first.y, last.y)..=max(first.y, last.y) {
      for z in min(first.z, last.z)..=max(first.z, last.z) { cells.push(cell(x, y, z)) }
    }
  }

  cells
}

// The cells that a line goes through, in order, until it's over `reach` cells from its first along
// some axis.
pub fn line_cells(from: Point, to: Point, size: Int, reach: Int = 1 << 32) -> List<Cell> {
  (first, last) = (cell_at(from, size), cell_at(to, size))
  cells_in_spans(
    [
      Span(from.x, to.x, first.x, last.x, reach),
      Span(from.y, to.y, first.y, last.y, reach),
      Span(from.z, to.z, first.z, last.z, reach),
    ],
    size,
  )
}

// Along one axis, the two ends of a line, and the first and last index of a box of cells.
data Span { from: Int, to: Int, low: Int, high: Int }

fn Span.new(from: Int, to: Int, first: Int, last: Int, reach: Int) -> Span {
  end = last.clamp(first - reach, first + reach)
  Span { from, to, low: min(first, end), high: max(first, end) }
}

// Halves a box until the line misses it, or it's one cell.
fn cells_in_spans(box: [Span; 3], size: Int) -> List<Cell> {
  if not is_crossed(box, size) { return [] }

  axis = box.find_where(span => span.low < span.high)
    else return [cell(box[0].low, box[1].low, box[2].low)]
  var lower = copy box, upper = copy box
  lower[axis].high = (box[axis].low + box[axis].high).floor_div(2)
  upper[axis].low = lower[axis].high + 1
  (earlier, later) = if box[axis].from < box[axis].to { (lower, upper) } else { (upper, lower) }
  cells_in_spans(earlier, size) + cells_in_spans(later, size)
}

// A time from 0 at a line's start to 1 at its end, which is `(distance + hairs) / length`. The line
// is moved by a hair along each axis, so that it meets no edge. A hair in x is less than any
// distance, one in y is less than any part of that, and one in z is finer still.
data Time { distance: Int, hairs: [Int; 3] = [0; 3], length: Int = 1 }

fn Time.is_before(self, other: Time) -> Bool { @scaled(other.length) < other.scaled(@length) }

fn Time.scaled(self, factor: Int) -> (i128, Int, Int, Int) {
  (i128(@distance) * factor, @hairs[0] * factor, @hairs[1] * factor, @hairs[2] * factor)
}

fn Span.time_at(self, position: Int, axis: Int) -> Time {
  direction = (@to - @from).sign()
  var hairs = [0; 3]
  hairs[axis] = -direction
  Time { distance: (position - @from) * direction, hairs, length: (@to - @from).abs() }
}

fn is_crossed(box: [Span; 3], size: Int) -> Bool {
  var enters = Time { distance: 0 }, leaves = Time { distance: 1 }
  for axis, span in box {
    if span.from == span.to { continue }

    (a, b) = (span.time_at(span.low * size, axis), span.time_at((span.high + 1) * size, axis))
    (near, far) = if a.is_before(b) { (a, b) } else { (b, a) }
    if enters.is_before(near) { enters = near }
    if far.is_before(leaves) { leaves = far }
  }

  enters.is_before(leaves)
}

// Whether each cell that a scan touches was hit, or was only passed through.
pub fn scan_hits(sensor: Point, points: [Point], size: Int, range: Int) -> Map<Cell, Bool> {
  var is_hit = Map<Cell, Bool>()
  for end in points {
    if is_in_range(sensor, end, size, range) { is_hit[cell_at(end, size)] = true }
  }

  for end in points {
    for crossed in line_cells(sensor, end, size, reach: range / size) {
      if is_hit.get(crossed) == true {
        if not is_in_range(sensor, end, size, range) { break }
      } else if are_centers_in_range(cell_at(sensor, size), crossed, size, range) {
        is_hit[crossed] = false
      }
    }
  }

  is_hit
}

fn is_in_range(a: Point, b: Point, size: Int, range: Int) -> Bool {
  square(Int(a.x) - b.x) + square(Int(a.y) - b.y) + square(Int(a.z) - b.z) <= square(range)
    or are_centers_in_range(cell_at(a, size), cell_at(b, size), size, range)
}

fn are_centers_in_range(a: Cell, b: Cell, size: Int, range: Int) -> Bool {
  square((a.x - b.x) * size) + square((a.y - b.y) * size) + square((a.z - b.z) * size)
    <= square(range)
}

fn square(n: Int) -> i128 { i128(n) * n }

// A map with an entry for each cell that's known, which merges nothing.
pub data Grid {
  size: Int,
  range: Int,
  hit: Int,
  pass: Int,
  lowest: Int,
  highest: Int,
  evidence: Map<Cell, Int> = Map(),
}

pub fn Grid.add_scan(edit self, sensor: Point, points: [Point]) {
  for touched, is_hit in scan_hits(sensor, points, @size, @range) {
    total = (@evidence.get(touched) else 0) + if is_hit { @hit } else { -@pass }
    @evidence[touched] = total.clamp(@lowest, @highest)
  }
}

pub fn Grid.count_out_of_range(self, sensor: Point, points: [Point]) -> Int {
  points.count(end => not is_in_range(sensor, end, @size, @range))
}

pub fn Grid.state(self, of: Cell) -> State {
  total = @evidence.get(of) else return :unknown
  if total >= 0 { :occupied } else { :free }
}

fn Grid.known_cells(self, a: Point, b: Point) -> List<Cell> {
  (first, last) = (cell_at(a, @size), cell_at(b, @size))
  @evidence.keys().filter(
    at => is_between(at.x, first.x, last.x)
      and is_between(at.y, first.y, last.y)
      and is_between(at.z, first.z, last.z)
  )
}

fn is_between(n: Int, a: Int, b: Int) -> Bool { a <= n <= b or b <= n <= a }

pub fn Grid.box_state(self, a: Point, b: Point) -> State {
  known = @known_cells(a, b)
  if known.any(inside => @state(inside) == :occupied) { return :occupied }

  (first, last) = (cell_at(a, @size), cell_at(b, @size))
  volume = width(first.x, last.x) * width(first.y, last.y) * width(first.z, last.z)
  if known.size == volume { :free } else { :unknown }
}

fn width(first: Int, last: Int) -> i128 { (last - first).abs() + 1 }

pub fn Grid.center(self, of: Cell) -> Point {
  nearest_point(of.x * @size + @size / 2, of.y * @size + @size / 2, of.z * @size + @size / 2)
}

pub fn Grid.first_obstacle(self, from: Point, to: Point) -> (Point, State)? {
  // A line can have billions of cells, so longer and longer parts of it are tried.
  var reach = 8
  loop {
    cells = line_cells(from, to, @size, reach)
    if cells.first_where(crossed => @state(crossed) != :free) is some(found) {
      return (@center(found), @state(found))
    }

    if cells.last() == cell_at(to, @size) { return none }
    reach *= 4
  }
}

pub fn Grid.frontier(self, a: Point, b: Point) -> List<Point> {
  @listed(@known_cells(a, b).filter(inside => @state(inside) == :free and @touches_unknown(inside)))
}

fn Grid.touches_unknown(self, of: Cell) -> Bool {
  Cell { x, y, z } = of
  [-1, 1].any(
    step => @is_unknown(x + step, y, z)
      or @is_unknown(x, y + step, z)
      or @is_unknown(x, y, z + step)
  )
}

fn Grid.is_unknown(self, x: Int, y: Int, z: Int) -> Bool {
  [x, y, z].any(index => i32.of(index) is none) or not @evidence.has(cell(x, y, z))
}

pub fn Grid.occupied_cells(self, a: Point, b: Point) -> List<Point> {
  @listed(@known_cells(a, b).filter(inside => @state(inside) == :occupied))
}

pub fn Grid.listed(self, cells: [Cell]) -> List<Point> {
  ranked = cells.map(at => ((block_rank(at), at.z, at.y, at.x), at))
  ranked.sorted_by(((rank, _)) => rank).map(((_, at)) => @center(at))
}

// The Morton code of a cell's block, which interleaves the bits of its place along each axis.
fn block_rank(at: Cell) -> i128 {
  (x, y, z) = (at.x + (1 << 31), at.y + (1 << 31), at.z + (1 << 31))
  var rank: i128 = 0
  for bit in reverse 3..32 {
    rank = 8 * rank + 4 * ((z >> bit) & 1) + 2 * ((y >> bit) & 1) + ((x >> bit) & 1)
  }

  rank
}

pub fn Grid.join(edit self, other: Grid) {
  for at, theirs in other.evidence {
    @evidence[at] = max(@evidence.get(at) else theirs, theirs).clamp(@lowest, @highest)
  }
}

pub fn Grid.clear_box(edit self, a: Point, b: Point) {
  for inside in @known_cells(a, b) {
    if @state(inside) != :free { @evidence[inside] = -1 }
  }
}

pub fn Grid.cropped(self, a: Point, b: Point) -> Grid {
  var inside = Grid { ..self, evidence: Map() }
  for at in @known_cells(a, b) {
    inside.evidence[at] = @evidence.get(at) else panic("it's known")
  }

  inside
}

// The grid's bytes, written from FORMAT.md.
pub fn Grid.save(self) -> List<u8> {
  root = @cube_bytes(@evidence.keys(), cell(-1 << 31, -1 << 31, -1 << 31), 1 << 32)
  saved_form([@size, @range, @hit, @pass, @lowest, @highest], root)
}

// Puts a header and a checksum around any root cube, right or wrong.
pub fn saved_form(settings: [Int], root: [u8], version: Int = 1) -> List<u8> {
  var out = copy "OCCSPACE".bytes
  out.put_le32(u32(version))
  for setting in settings { out.put_le32(u32.wrap(setting)) }
  out.extend(root)
  with_checksum(out)
}

pub fn with_checksum(bytes: [u8]) -> List<u8> { concat([bytes, crc.crc32(0, bytes).le_bytes()]) }

fn Grid.byte(self, of: Cell) -> u8 { u8.wrap(@evidence.get(of) else -128) }

// `known` has the known cells of the cube.
pub fn Grid.cube_bytes(self, known: [Cell], low: Cell, edge: Int) -> List<u8> {
  is_full = known.size == square(edge) * edge
  if known.is_empty() or (is_full and known.all(inside => @byte(inside) == @byte(low))) {
    return [0, @byte(low)]
  }

  if edge == 8 { return [u8(2)] + @runs(low) }

  half = edge / 2
  var halves = List.filled(8, List<Cell>()), out: List<u8> = [1]
  for at in known {
    number = (at.x - low.x) / half + (at.y - low.y) / half * 2 + (at.z - low.z) / half * 4
    halves[number].push(at)
  }

  for i, cells in halves {
    corner = cell(low.x + i % 2 * half, low.y + i / 2 % 2 * half, low.z + i / 4 * half)
    out.append(@cube_bytes(cells, corner, half))
  }

  out
}

fn Grid.runs(self, low: Cell) -> List<u8> {
  var out = List<u8>()
  for place in 0..512 {
    byte = @byte(cell(low.x + place % 8, low.y + place / 8 % 8, low.z + place / 64))
    if out.last() == byte and out[out.size - 2] < 255 {
      out[out.size - 2] += 1
    } else {
      out.extend([0, byte])
    }
  }

  out
}
