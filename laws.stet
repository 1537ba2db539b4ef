// Rules that compare several of the library's calls.

part of octree

// Whether the space at a point is known to be clear. The next two rules use only this, the calls
// and millimeters, so they can't share a mistake with the grid or the tree.
spec fn OccupancyMap.is_free_at(self, point: Point) -> Bool {
  @evidence_at(point) is some(total) and total < 0
}

pub proof fn a_free_box_hides_nothing(map: OccupancyMap, a: Point, b: Point, point: Point) {
  require min(a.x, b.x) <= point.x <= max(a.x, b.x)
  require min(a.y, b.y) <= point.y <= max(a.y, b.y)
  require min(a.z, b.z) <= point.z <= max(a.z, b.z)

  claim if map.box_state(a, b) == :free { map.is_free_at(point) }
}

// The point is `share / whole` of the way along the line.
pub proof fn a_clear_line_hides_nothing(
  map: OccupancyMap,
  from: Point,
  to: Point,
  point: Point,
  share: Int,
  whole: Int,
) {
  require 0 <= share <= whole, whole > 0
  require (point.x - from.x) * whole == (to.x - from.x) * share
  require (point.y - from.y) * whole == (to.y - from.y) * share
  require (point.z - from.z) * whole == (to.z - from.z) * share

  claim if map.first_obstacle(from, to) is none { map.is_free_at(point) }

  no_point_is_missed(
    Line { from, to, cell_size: map.cell_size },
    cell_of(point, map.cell_size),
    share,
    whole,
  )
}

// Two maps whose cells have the same states give the very same answers, whichever cubes their trees
// have merged. That includes the order of a list, and the point that stands for each cell.
pub proof fn merging_changes_no_answer(a: OccupancyMap, b: OccupancyMap, from: Point, to: Point) {
  require a.cell_size == b.cell_size
  require every cell: Cell { a.tree.state(cell) == b.tree.state(cell) }

  claim a.box_state(from, to) == b.box_state(from, to)
  claim a.first_obstacle(from, to) == b.first_obstacle(from, to)
  claim if a.frontier(from, to) returns in_a and b.frontier(from, to) returns in_b { in_a == in_b }
  claim if a.occupied_cells(from, to) returns in_a and b.occupied_cells(from, to) returns in_b {
    in_a == in_b
  }

  if a.frontier(from, to) returns in_a and b.frontier(from, to) returns in_b {
    cells_decide_the_list(a, in_a, in_b)
  }

  if a.occupied_cells(from, to) returns in_a and b.occupied_cells(from, to) returns in_b {
    cells_decide_the_list(a, in_a, in_b)
  }
}

proof fn cells_decide_the_list(map: OccupancyMap, a: [Point], b: [Point]) {
  require map.are_ordered_centers(a), map.are_ordered_centers(b)
  require every cell: Cell {
    a.any(center => cell_of(center, map.cell_size) == cell)
      == b.any(center => cell_of(center, map.cell_size) == cell)
  }

  claim a == b

  spec a_cells = a.map(point => cell_of(point, map.cell_size))
  spec b_cells = b.map(point => cell_of(point, map.cell_size))

  // A set of cells has only one strict order, and each cell has only one center.
  order.ordered_cells_differ(a_cells)
  order.ordered_cells_differ(b_cells)
  same_members_sorted(a_cells, b_cells, order.comes_before)
}

pub proof fn equal_evidence_gives_equal_bytes(a: OccupancyMap, b: OccupancyMap) {
  require a.has_settings_of(b)
  require every point: Point { a.evidence_at(point) == b.evidence_at(point) }

  claim a.save() == b.save()

  prove every cell: Cell { a.tree.holds(cell) == b.tree.holds(cell) } by {
    prove a.evidence_at(center_of(cell, a.cell_size)) == b.evidence_at(center_of(cell, a.cell_size))
  }

  cells_decide_the_tree(a.tree, b.tree)
}

// Whatever two maps know outside a box, their parts can't be told apart.
pub proof fn a_part_says_nothing_of_the_rest(
  a: OccupancyMap,
  b: OccupancyMap,
  from: Point,
  to: Point,
) {
  require a.has_settings_of(b)
  require every cell: Cell {
    if a.box_has(from, to, cell) { a.tree.holds(cell) == b.tree.holds(cell) }
  }

  claim a.save_part(from, to) == b.save_part(from, to)

  if a.tree.cropped(a.box(from, to)) returns in_a and b.tree.cropped(b.box(from, to)) returns in_b {
    cells_decide_the_tree(in_a, in_b)
  }
}

// The two maps are equal in every field, so no query or later scan can tell them apart.
pub proof fn a_saved_map_loads_back(map: OccupancyMap) {
  claim OccupancyMap.load(map.save()) == map
}

pub proof fn added_bytes_are_refused(map: OccupancyMap, bytes: [u8]) {
  require bytes.starts_with(map.saved()), bytes.size > map.saved().size

  claim OccupancyMap.load(bytes) fails
}

pub proof fn bytes_cut_short_are_refused(map: OccupancyMap, bytes: [u8], size: Size) {
  require bytes == map.saved(), size < bytes.size

  claim if OccupancyMap.load(bytes) returns _ { OccupancyMap.load(bytes[..size]) fails }
}

pub proof fn a_changed_byte_is_refused(map: OccupancyMap, bytes: [u8], at: Size, byte: u8) {
  require at < map.saved().size, byte != map.saved()[at]
  require bytes == map.saved().with_item_at(at, byte)

  claim OccupancyMap.load(bytes) fails

  if OccupancyMap.load(bytes) returns other {
    envelope.a_changed_byte_breaks_the_seal(map.contents(), other.contents(), at, byte)
  }
}

// A claim can't make a call that edits, so the next two rules join a copy.
fn OccupancyMap.joined(take self, other: OccupancyMap) -> OccupancyMap {
  @join(other)
  self
}

pub proof fn joining_again_changes_nothing(a: OccupancyMap, b: OccupancyMap) {
  require a.cell_size == b.cell_size

  claim a.joined(a) == a
  claim a.joined(b).joined(b) == a.joined(b)

  if a.joined(a) returns doubled { cells_decide_the_tree(doubled.tree, a.tree) }
  if a.joined(b) returns once and once.joined(b) returns twice {
    cells_decide_the_tree(once.tree, twice.tree)
  }
}

pub proof fn either_order_joins_alike(a: OccupancyMap, b: OccupancyMap) {
  require a.has_settings_of(b)

  claim a.joined(b) == b.joined(a)

  if a.joined(b) returns first and b.joined(a) returns second {
    cells_decide_the_tree(first.tree, second.tree)
  }
}

// The next two rules clear a copy, for the same reason.
fn OccupancyMap.cleared(take self, corner: Point, opposite: Point) -> OccupancyMap {
  @clear_box(corner, opposite)
  self
}

pub proof fn clearing_again_changes_nothing(map: OccupancyMap, a: Point, b: Point) {
  claim map.cleared(a, b).cleared(a, b) == map.cleared(a, b)

  if map.cleared(a, b) returns once and once.cleared(a, b) returns twice {
    cells_decide_the_tree(once.tree, twice.tree)
  }
}

// Whatever the weights, a pallet that was cleared by mistake is back after one scan that hits it.
pub proof fn one_hit_blocks_a_cleared_obstacle(
  map: OccupancyMap,
  a: Point,
  b: Point,
  sensor: Point,
  points: [Point],
  cell: Cell,
) {
  require map.box_has(a, b, cell), map.tree.state(cell) == :occupied
  require Sensor { position: sensor, range: map.range }.hits(points, map.cell_size, cell)

  claim map.cleared(a, b).scanned(sensor, points).tree.state(cell) == :occupied
}

fn OccupancyMap.scanned(take self, sensor: Point, points: [Point]) -> OccupancyMap {
  _ = @add_scan(sensor, points)
  self
}
