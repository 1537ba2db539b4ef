// A sparse map of free, occupied and unknown space, built from laser scans. Every position and
// length is in whole millimeters.

// A panic would abort the C++ program, and so would a recursion with no limit on its depth.
must not panic

// A call that hung would stop the robot that's waiting for it.
must terminate

part contents, laws

import cursor { Cursor }

import ./src/clearance
import ./src/envelope { LoadError }
import ./src/evidence { Evidence, State, Weights }
import ./src/grid {
  Cell, CellBox, CellSize, Point, all_positions, cell_of, center_of, is_center, spans,
}
import ./src/line { Line, no_point_is_missed }
import ./src/order
import ./src/scan { Scan, Sensor }
import ./src/survey
import ./src/tree { Tree, cells_decide_the_tree }
import ./src/tree_bytes

pub data Settings {
  // The edge of the smallest cube, from 1 to 1,000,000.
  cell_size: i32,
  // How far the sensor's readings are believed. Rays clear nothing beyond this, so it also
  // limits one scan's memory, which grows with the cube of `range / cell_size`: up to about 250 MB
  // at 300 cells, and 9 GB at 1,000. So a smaller cell costs as much as a longer range.
  range: i32,
  // The evidence that a hit adds to a cell, from 1 to 127.
  hit_weight: i32,
  // The evidence that a passing ray takes away, from 1 to 127.
  pass_weight: i32,
  // The least evidence that a cell can have, from -127 to -1. A cell is free while it's negative.
  // If this is below `-hit_weight`, a cell that has long been clear is still free after one hit.
  min_evidence: i32,
  // The most evidence that a cell can have, from 1 to 127.
  max_evidence: i32,
}

// Cells of 10 cm and a range of 30 m. One hit blocks a cell however long it has been clear, and
// seven scans that pass through clear it however long it has been blocked.
export fn default_settings() -> Settings {
  claim Int(result.hit_weight) + result.min_evidence >= 0

  Settings {
    cell_size: 100,
    range: 30_000,
    hit_weight: 3,
    pass_weight: 1,
    min_evidence: -3,
    max_evidence: 6,
  }
}

// The setting that's out of its range.
pub type BadSetting = cell_size | range | hit_weight | pass_weight | min_evidence | max_evidence

pub type OccupancyMap { cell_size: CellSize, range: i32, weights: Weights, tree: Tree }
  claim @range >= 1
  // Evidence stays within its bounds.
  claim every cell: Cell { @weights.allows(@tree.holds(cell)) }
  // Space past the last position is unknown.
  claim every cell: Cell { @tree.holds(cell) is none or cell.has_position(@cell_size) }

spec fn OccupancyMap.has_settings(self, settings: Settings) -> Bool {
  @cell_size == settings.cell_size
    and @range == settings.range
    and @weights.hit == settings.hit_weight
    and @weights.pass == settings.pass_weight
    and @weights.lowest == settings.min_evidence
    and @weights.highest == settings.max_evidence
}

spec fn OccupancyMap.has_settings_of(self, other: OccupancyMap) -> Bool {
  @cell_size == other.cell_size and @range == other.range and @weights == other.weights
}

// Makes a map in which all space is unknown.
export fn OccupancyMap.new(settings: Settings) -> OccupancyMap fails BadSetting {
  claim succeeds
    == (1 <= settings.cell_size <= 1_000_000
      and settings.range >= 1
      and 1 <= settings.hit_weight <= 127
      and 1 <= settings.pass_weight <= 127
      and -127 <= settings.min_evidence <= -1
      and 1 <= settings.max_evidence <= 127)
  claim if succeeds { result.has_settings(settings) }
  claim if succeeds {
    every cell: Cell { result.tree.holds(cell) is none }
  }

  cell_size = CellSize.of(settings.cell_size) else fail :cell_size
  if settings.range <= 0 { fail :range }
  if not 1 <= settings.hit_weight <= 127 { fail :hit_weight }
  if not 1 <= settings.pass_weight <= 127 { fail :pass_weight }
  if not -127 <= settings.min_evidence <= -1 { fail :min_evidence }
  if not 1 <= settings.max_evidence <= 127 { fail :max_evidence }

  weights = Weights {
    hit: Evidence(settings.hit_weight),
    pass: Evidence(settings.pass_weight),
    lowest: Evidence(settings.min_evidence),
    highest: Evidence(settings.max_evidence),
  }

  OccupancyMap { cell_size, range: settings.range, weights, tree: Tree() }
}

// Returns the settings that the map was made with.
export fn OccupancyMap.settings(self) -> Settings {
  claim @has_settings(result)

  Settings {
    cell_size: i32(@cell_size),
    range: @range,
    hit_weight: @weights.hit,
    pass_weight: @weights.pass,
    min_evidence: @weights.lowest,
    max_evidence: @weights.highest,
  }
}

// Adds one scan, which has a ray from the sensor to each point. Returns how many of the points were
// out of range, both by their exact distance and between the centers of cells. Their rays mark no
// obstacle, and clear space as far as the range or the first cell that this scan hits.
export fn OccupancyMap.add_scan(edit self, sensor: Point, points: [Point]) -> Size {
  spec scanner = Sensor { position: sensor, range: old @range }

  // Each cell is updated once, by its one mark, and no setting changes.
  claim every cell: Cell {
    @tree.holds(cell)
      == @weights.updated((old @tree).holds(cell), scanner.mark(points, @cell_size, cell))
  }

  claim @has_settings_of(old self)
  claim result == points.count(point => not scanner.is_in_range(point, @cell_size))

  // Space that no ray crosses never becomes clear.
  claim every cell: Cell {
    if @tree.state(cell) == :free and (old @tree).state(cell) != :free {
      any point in points { scanner.ray(point, @cell_size).crosses(cell) }
    }
  }

  // Behind a wall that this scan hits, only a ray to a point in range changes anything.
  claim every cell: Cell {
    if @tree.holds(cell) != (old @tree).holds(cell) and not scanner.hits(points, @cell_size, cell) {
      any point in points {
        ray = scanner.ray(point, @cell_size)
        is_open = every earlier: Cell {
          if ray.crosses(earlier) and ray.is_in_order(earlier, cell) {
            not scanner.hits(points, @cell_size, earlier)
          }
        }

        ray.crosses(cell) and (is_open or scanner.is_in_range(point, @cell_size))
      }
    }
  }

  // With weights like the defaults, all that the sensor has just seen is an obstacle.
  claim if @weights.hit + @weights.lowest >= 0 {
    every point in points {
      cell = cell_of(point, @cell_size)
      if scanner.is_in_range(point, @cell_size) { @tree.state(cell) == :occupied }
    }
  }

  // Whatever the grid, no point within the range is thrown away.
  claim every point in points {
    (x, y, z) = (point.x - sensor.x, point.y - sensor.y, point.z - sensor.z)
    if x * x + y * y + z * z <= @range * @range {
      @evidence_at(point) == @weights.updated((old self).evidence_at(point), :hit)
    }
  }

  scan = Scan(Sensor { position: sensor, range: @range }, points, @cell_size)
  @tree.add(scan, @weights)
  scan.out_of_range
}

// Returns the evidence in the cell that has this point, or none if no ray has touched that cell.
export fn OccupancyMap.evidence_at(self, point: Point) -> Evidence? {
  claim result == @tree.holds(cell_of(point, @cell_size))

  @tree.evidence_at(cell_of(point, @cell_size))
}

// Returns the state of the box that has these opposite corners, including its faces. That's
// occupied if any of its cells is, or else unknown if any of them is, and free only if all of them
// are.
export fn OccupancyMap.box_state(self, corner: Point, opposite: Point) -> State {
  claim (result == :free) == every cell: Cell {
    if @box_has(corner, opposite, cell) { @tree.state(cell) == :free }
  }

  claim (result == :occupied) == any cell: Cell {
    @box_has(corner, opposite, cell) and @tree.state(cell) == :occupied
  }

  clearance.box_state(@tree, @box(corner, opposite))
}

// A cell that isn't known to be clear. Its state is occupied or unknown.
pub data Obstacle { center: Point, state: State }

// Returns the first cell that isn't free on the line, including the cells of both ends. So the
// result is none only if the whole line is clear.
export fn OccupancyMap.first_obstacle(self, from: Point, to: Point) -> Obstacle? {
  spec line = Line { from, to, cell_size: @cell_size }

  claim (result is none) == every cell: Cell {
    if line.crosses(cell) { @tree.state(cell) == :free }
  }

  claim if result is some(found) {
    cell = cell_of(found.center, @cell_size)
    clearance.is_first_obstacle(@tree, line, cell) and found.state == @tree.state(cell)
  }

  claim if result is some(found) { is_center(found.center, @cell_size) }

  (cell, state) = try clearance.first_obstacle(@tree, Line { from, to, cell_size: @cell_size })
  Obstacle { center: center_of(cell, @cell_size), state }
}

// Returns the edge of unexplored space, as the centers of the free cells in the box that share a
// face with an unknown cell. That cell may be outside the box.
export fn OccupancyMap.frontier(self, corner: Point, opposite: Point) -> List<Point> {
  claim every cell: Cell {
    result.any(center => cell_of(center, @cell_size) == cell)
      == (@box_has(corner, opposite, cell) and survey.is_on_frontier(@tree, cell))
  }

  claim @are_ordered_centers(result)

  @centers(survey.list(@tree, @box(corner, opposite), :frontier))
}

// Returns the centers of the occupied cells in the box, for a viewer to draw.
export fn OccupancyMap.occupied_cells(self, corner: Point, opposite: Point) -> List<Point> {
  claim every cell: Cell {
    result.any(center => cell_of(center, @cell_size) == cell)
      == (@box_has(corner, opposite, cell) and @tree.state(cell) == :occupied)
  }

  claim @are_ordered_centers(result)

  @centers(survey.list(@tree, @box(corner, opposite), :occupied))
}

// Returns the settings and every cell's evidence as bytes, in the form that FORMAT.md gives.
export fn OccupancyMap.save(self) -> List<u8> {
  claim result == @saved()

  envelope.seal(contents_of(@settings(), @tree))
}

// Saves a map that has this one's settings and the box's cells, and in which all else is unknown.
// That map has a block wherever a face of the box cuts a merged cube, however vast the cube is.
export fn OccupancyMap.save_part(self, corner: Point, opposite: Point) -> List<u8> {
  claim every part: OccupancyMap {
    if part.is_part_of(self, corner, opposite) { result == part.saved() }
  }

  inside = @tree.cropped(@box(corner, opposite))
  prove every part: OccupancyMap {
    if part.is_part_of(self, corner, opposite) { part.tree == inside }
  } by {
    cells_decide_the_tree(part.tree, inside)
  }

  envelope.seal(contents_of(@settings(), inside))
}

spec fn OccupancyMap.is_part_of(self, whole: OccupancyMap, corner: Point, opposite: Point) -> Bool {
  @has_settings_of(whole) and every cell: Cell {
    @tree.holds(cell)
      == if whole.box_has(corner, opposite, cell) { whole.tree.holds(cell) } else { none }
  }
}

// Makes the map that was saved as these bytes. Any bytes that `save` couldn't give are refused.
export fn OccupancyMap.load(bytes: [u8]) -> OccupancyMap fails LoadError {
  claim if succeeds { bytes == result.saved() }
  claim every original: OccupancyMap {
    if bytes == original.saved() { succeeds and result == original }
  }

  // No saved map is the start of another.
  claim every original: OccupancyMap {
    if succeeds and bytes.starts_with(original.saved()) { bytes == original.saved() }
  }

  contents = envelope.open(bytes)
  map = read_map(contents) catch _ { fail :damaged }

  // This refuses bytes that are left over, and every other way to write the same map.
  if map.save() != bytes { fail :damaged }
  map
}

// Two maps can't be joined, since their cells aren't the same size.
pub type JoinError = cell_sizes_differ

// Brings in another map's evidence. A cell that both know takes the higher, and evidence past this
// map's bounds becomes the nearer bound. In C, passing one handle as both maps stops the process,
// so skip that call, which would change nothing.
export fn OccupancyMap.join(edit self, other: OccupancyMap) fails JoinError {
  claim fails == (other.cell_size != old @cell_size)
  claim if fails { self == old self }
  claim @has_settings_of(old self)
  claim if succeeds {
    every cell: Cell {
      @weights.is_join_of(@tree.holds(cell), (old @tree).holds(cell), other.tree.holds(cell))
    }
  }

  // No obstacle is lost, and nothing is cleared that neither map had clear.
  claim if succeeds {
    every cell: Cell {
      (ours, theirs) = ((old @tree).state(cell), other.tree.state(cell))
      is_blocked = ours == :occupied or theirs == :occupied
      (@tree.state(cell) == :occupied) == is_blocked
        and (@tree.state(cell) == :free) == (not is_blocked and (ours == :free or theirs == :free))
    }
  }

  if other.cell_size != @cell_size { fail :cell_sizes_differ }
  @tree.join(other.tree, @weights)
}

// Makes the box's occupied cells free, with evidence -1. Its free cells keep their evidence, and
// its unknown cells stay unknown. A merged cube that's occupied is divided wherever a face of the
// box cuts it, however vast the cube is.
export fn OccupancyMap.clear_box(edit self, corner: Point, opposite: Point) {
  claim @has_settings_of(old self)
  claim every cell: Cell {
    is_freed = @box_has(corner, opposite, cell) and (old @tree).state(cell) == :occupied
    @tree.holds(cell) == if is_freed { -1 } else { (old @tree).holds(cell) }
  }

  // No obstacle is left in the box, and space that no ray has touched never becomes clear.
  claim @box_state(corner, opposite) != :occupied
  claim every point: Point {
    (@evidence_at(point) is none) == ((old self).evidence_at(point) is none)
  }

  @tree.clear(@box(corner, opposite))
}

// Whether each point is a cell's center, none is repeated, and they're in the one fixed order.
spec fn OccupancyMap.are_ordered_centers(self, points: [Point]) -> Bool {
  order.is_ordered(points.map(point => cell_of(point, @cell_size)))
    and every at, point in points { is_center(point, @cell_size) and not points[..at].has(point) }
}

fn OccupancyMap.centers(self, cells: [Cell]) -> List<Point> {
  proved require order.is_ordered(cells), every cell in cells { cell.has_position(@cell_size) }

  claim result.map(center => cell_of(center, @cell_size)) == cells
  claim @are_ordered_centers(result)

  proof order.ordered_cells_differ(cells)
  cells.map(cell => center_of(cell, @cell_size))
}

// Whether a cell has any position of the box.
spec fn OccupancyMap.box_has(self, corner: Point, opposite: Point, cell: Cell) -> Bool {
  spans(corner.x, opposite.x, cell.x, @cell_size)
    and spans(corner.y, opposite.y, cell.y, @cell_size)
    and spans(corner.z, opposite.z, cell.z, @cell_size)
}

fn OccupancyMap.box(self, corner: Point, opposite: Point) -> CellBox {
  claim every cell: Cell { result.has(cell) == @box_has(corner, opposite, cell) }

  CellBox.between(cell_of(corner, @cell_size), cell_of(opposite, @cell_size))
}
