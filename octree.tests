// Examples of the settings, scans and queries. histories.tests and extremes.tests compare those
// with the model.

import ./fixtures {
  FewPoints, Small, at_cell, at_mm, evidence_at_mm, fine_settings, least, most, new_map,
  world_with_unknown_eighth,
}
import ./src/model { Near, point }

test "each setting that's out of range is named" {
  good = default_settings()
  expect OccupancyMap(Settings { ..good, cell_size: each(0, -1, 1_000_001) }) fails :cell_size
  expect OccupancyMap(Settings { ..good, range: 0 }) fails :range
  expect OccupancyMap(Settings { ..good, hit_weight: each(0, 128) }) fails :hit_weight
  expect OccupancyMap(Settings { ..good, pass_weight: each(0, 128) }) fails :pass_weight
  expect OccupancyMap(Settings { ..good, min_evidence: each(0, -128) }) fails :min_evidence
  expect OccupancyMap(Settings { ..good, max_evidence: each(0, 128) }) fails :max_evidence
}

test "a map reports its settings" {
  settings = each(default_settings(), fine_settings)
  expect OccupancyMap(settings).settings() == settings
}

test "a scan updates a cell once, and a hit outweighs a hundred passing rays" {
  var map = new_map()
  expect map.add_scan(
    at_cell(0),
    List.filled(50, at_cell(3)) + [at_cell(2)] + List.filled(50, at_cell(3)),
  ) == 0
  expect [0, 1, 2, 3, 4].map(x => map.evidence_at(at_cell(x))) == [-1, -1, 3, 3, none]
}

test "by default, an obstacle shows after one scan and is gone after seven" {
  var map = new_map()
  for _ in 0..100 { _ = map.add_scan(at_cell(0), [at_cell(9)]) }
  _ = map.add_scan(at_cell(0), [at_cell(4)])
  expect map.evidence_at(at_cell(4)) == 0

  for _ in 0..100 { _ = map.add_scan(at_cell(0), [at_cell(4)]) }
  for _ in 0..6 { _ = map.add_scan(at_cell(0), [at_cell(9)]) }
  expect map.evidence_at(at_cell(4)) == 0
  _ = map.add_scan(at_cell(0), [at_cell(9)])
  expect map.evidence_at(at_cell(4)) == -1
}

test "a wild reading is counted, and clears no farther than the range" {
  var map = new_map()
  expect map.add_scan(at_cell(0), [point(2_147_483_647, 50, 50), at_cell(-1)]) == 1
  expect map.evidence_at(at_cell(300)) == -1 and map.evidence_at(at_cell(301)) == none
}

test "a point just within the range is a hit, though its cell's center is beyond it" {
  var map = new_map()
  _ = map.add_scan(at_cell(290, 2), [at_cell(310, 2)])

  // This is 29,952 mm from the sensor.
  seen = at_cell(300, 2)
  expect map.add_scan(point(99, 99, 50), [seen]) == 0
  expect map.box_state(seen, seen) == :occupied and map.evidence_at(seen) == 2
}

test "a point exactly at the range is a hit, and one just past it isn't" {
  // Both points are in one cell.
  (sensor, exact, past) = (point(99, 99, 50), point(16_227, 25_395, 50), point(16_227, 25_396, 50))
  var first = new_map(), second = new_map(), both = new_map()
  expect first.add_scan(sensor, [exact]) == 0 and first.evidence_at(exact) == 3
  expect second.add_scan(sensor, [past]) == 1 and second.evidence_at(past) == none
  expect both.add_scan(sensor, [exact, past]) == 1 and both.evidence_at(past) == 3
}

test "a point just past the range is a hit if its cell's center is within it" {
  var map = new_map()
  seen = point(30_099, 99, 99)
  expect map.add_scan(point(0, 0, 0), [seen]) == 0 and map.evidence_at(seen) == 3
}

test "the shortest range reaches a point in the next cell, and each point past it is counted" {
  var map = OccupancyMap(Settings { ..default_settings(), range: 1 })
  expect map.add_scan(at_mm(99), [at_mm(100), at_mm(101), at_mm(101)]) == 2
  expect evidence_at_mm(map, [50, 150, 250]) == [-1, 3, none]
}

const false_reading = Point { x: 65_535, y: 50, z: 50 }

test "a wild reading stops at a wall that its own scan hits" {
  var map = new_map()
  expect map.add_scan(at_cell(0), each([at_cell(20), false_reading], [false_reading, at_cell(20)]))
    == 1
  expect [19, 20, 21, 300].map(x => map.evidence_at(at_cell(x))) == [-1, 3, none, none]
}

test "a ray to a point in range goes on past a hit, where a wild reading stops" {
  var map = new_map()
  expect map.add_scan(at_cell(0), [at_cell(20), false_reading, at_cell(50)]) == 1
  expect [20, 21, 49, 50, 51].map(x => map.evidence_at(at_cell(x))) == [3, -1, -1, 3, none]
}

test "a ray goes on past a hit if its point is in range only by its exact distance" {
  var map = new_map()
  expect map.add_scan(point(99, 99, 50), [at_cell(20, 1), at_cell(300, 2)]) == 0
  expect [at_cell(20, 1), at_cell(21, 1), at_cell(299, 2)].map(on_ray => map.evidence_at(on_ray))
    == [3, -1, -1]
}

test "a hit in the sensor's own cell stops a wild reading at once" {
  var map = new_map()
  expect map.add_scan(at_cell(0), [false_reading, at_cell(0)]) == 1
  expect map.evidence_at(at_cell(0)) == 3 and map.frontier(least, most) == []
}

test "wild readings from straight behind a scan's points change nothing" (
  sensor: Near,
  offsets: FewPoints,
  size: Small,
) {
  from = sensor.point()
  walls = offsets.map(offset => moved(from, offset, 1))
  wild = offsets.map(offset => moved(from, offset, 1000))
  settings = Settings { ..default_settings(), cell_size: size, range: 40 }
  var clean = OccupancyMap(settings), noisy = OccupancyMap(settings)
  _ = clean.add_scan(from, walls)
  _ = noisy.add_scan(from, each(wild + walls, walls + wild))
  expect noisy.tree.root == clean.tree.root
}

fn moved(from: Point, offset: Near, times: Int) -> Point {
  point(from.x + times * offset.x, from.y + times * offset.y, from.z + times * offset.z)
}

// The next four show space that's free though an obstacle may be in it. README.md gives each limit.

test "a wild reading clears a wall that only earlier scans hit, and the space behind it" {
  var map = new_map()
  _ = map.add_scan(at_cell(0), [at_cell(20)])
  for _ in 0..4 { _ = map.add_scan(at_cell(0), [false_reading]) }
  expect [20, 300, 301].map(x => map.evidence_at(at_cell(x))) == [-1, -3, none]
  expect map.first_obstacle(at_cell(0), at_cell(300)) == none
}

test "later rays that graze a floor clear its cells" {
  var map = new_map()
  floor = point(1050, 50, -20)
  _ = map.add_scan(at_cell(10, 0, 10), [floor])
  expect map.box_state(floor, floor) == :occupied

  // These stay above the floor until they land on it, a cell farther on.
  for _ in 0..4 {
    _ = map.add_scan(at_cell(-200, 0, 10), [point(1150, 50, -20)])
  }

  expect map.box_state(floor, floor) == :free
}

test "a hit that's lighter than a cell's evidence leaves it free" {
  var map = OccupancyMap(Settings { ..default_settings(), min_evidence: -4 })
  for _ in 0..4 { _ = map.add_scan(at_cell(0), [at_cell(9)]) }
  _ = map.add_scan(at_cell(0), [at_cell(4)])
  expect map.first_obstacle(at_cell(0), at_cell(8)) == none
}

test "a ray through a corner clears one of the cells that it only touches there" {
  var map = new_map()
  _ = map.add_scan(at_cell(0, 0), [at_cell(1, 1)])
  expect map.box_state(at_cell(1, 0), at_cell(1, 0)) == :free
  expect map.box_state(at_cell(0, 1), at_cell(0, 1)) == :unknown
}

// A map whose rays have freed the cells from -16 to 15 on each axis, and no others. Those merge
// into eight cubes. The cells that were hit are a wall at x = 16.
fn free_room() -> OccupancyMap {
  var map = new_map()
  for y in -16..16 {
    for z in -16..16 { _ = map.add_scan(at_cell(-16, y, z), [at_cell(16, y, z)]) }
  }

  map
}

test "nothing in a new map is free" (corner: Point, opposite: Point) {
  expect new_map().box_state(corner, opposite) == :unknown
}

test "a box is free up to the last millimeter of cleared space" {
  map = free_room()
  (low, high) = (point(-1600, -1600, -1600), point(1599, 1599, 1599))
  expect map.box_state(low, high) == :free and map.box_state(high, low) == :free
  expect map.box_state(low, Point { ..high, x: 1600 }) == :occupied
  expect map.box_state(low, Point { ..high, y: 1600 }) == :unknown
  expect map.box_state(Point { ..low, z: -1601 }, high) == :unknown
  expect map.box_state(least, most) == :occupied
}

test "one hit in a merged cube blocks only the boxes that have it" {
  var map = free_room()
  for _ in 0..2 { _ = map.add_scan(at_cell(3, 4, 5), [at_cell(3, 4, 5)]) }
  expect map.box_state(at_cell(-9, -9, -9), at_cell(3, 4, 5)) == :occupied
  expect map.box_state(at_cell(-9, -9, -9), at_cell(3, 4, 4)) == :free
}

test "a line stops at the first cell that's occupied or unknown" {
  map = free_room()
  expect map.first_obstacle(at_cell(-16, -16, -16), at_cell(15, 15, 15)) == none
  expect map.first_obstacle(at_cell(0), at_cell(99))
    == Obstacle { center: at_cell(16), state: :occupied }
  expect map.first_obstacle(at_cell(0), at_cell(-17))
    == Obstacle { center: at_cell(-17), state: :unknown }
  expect map.first_obstacle(at_cell(16), at_cell(0))
    == Obstacle { center: at_cell(16), state: :occupied }
  expect map.first_obstacle(at_cell(0), at_cell(0)) == none
}

test "a line of no length stops in its own cell, unless that's free" {
  var map = new_map()
  _ = map.add_scan(at_mm(50), [at_mm(2050)])
  (hit, behind) = (point(2001, 0, 99), point(-1, 0, 0))
  expect map.first_obstacle(hit, hit) == Obstacle { center: at_mm(2050), state: :occupied }
  expect map.first_obstacle(behind, behind) == Obstacle { center: at_mm(-50), state: :unknown }
}

test "a line can't slip through a diagonal wall" {
  var map = free_room()
  wall = List.filled_by(21, i => at_cell(i - 10, 11 - i))
  for hit in wall { _ = map.add_scan(hit, [hit]) }
  expect map.first_obstacle(at_cell(-5, -5), at_cell(5, 5))?.state == :occupied
  expect map.first_obstacle(at_cell(5, 5), at_cell(-5, -5))?.state == :occupied
}

test "an obstacle in an outermost cell is given by a point in that cell" {
  map = new_map()
  expect map.first_obstacle(most, least) == Obstacle { center: most, state: :unknown }
  expect map.first_obstacle(least, most) == Obstacle { center: least, state: :unknown }
}

test "a room's frontier is its surface, apart from where it has a wall" {
  map = free_room()
  expect map.frontier(least, most).size == 32 * 32 * 32 - 31 * 30 * 30
  expect map.frontier(at_cell(-15, -15, -15), at_cell(99, 14, 14)) == []
  expect map.frontier(at_cell(-16), at_cell(16)) == [at_cell(-16)]
  expect new_map().frontier(least, most) == []
}

test "past the last position there's only unknown space" {
  var map = OccupancyMap(Settings { ..default_settings(), cell_size: 1 })
  for y in -1..=1 {
    for z in -1..=1 {
      _ = map.add_scan(point(most.x, y, z), [point(most.x - 3, y, z)])
    }
  }

  expect map.frontier(point(0, 0, 0), point(most.x, 0, 0)) == [point(most.x, 0, 0)]
}

test "a cell that shares only an edge with unknown space isn't on the frontier" {
  map = world_with_unknown_eighth()
  expect map.frontier(point(-1, -1, -1), point(0, 0, 0))
    == [point(0, 0, -1), point(0, -1, 0), point(-1, 0, 0)]
  expect map.frontier(point(-1, -1, least.z + 1), point(-1, -1, most.z - 1)) == []
}

test "one unknown cell at its corner makes a vast box unknown" {
  map = world_with_unknown_eighth()
  expect map.box_state(least, Point { ..most, z: -1 }) == :free
  expect map.box_state(least, point(0, 0, 0)) == :unknown
}

test "a list goes through its blocks in Morton order" {
  var map = new_map()
  (far, below) = (point(1650, 50, 50), point(1650, 50, -50))
  (along_x, along_y, along_z) = (point(850, 50, 50), point(50, 850, 50), point(50, 50, 850))
  _ = map.add_scan(at_mm(50), [far, along_z, along_y, along_x, below])
  expect map.occupied_cells(least, most) == [below, along_x, along_y, along_z, far]
}

test "merging changes no list, or its order" {
  merged = free_room()

  // Another ray gives some cells of each cube more evidence, but leaves every state as it was.
  var split = free_room()
  for y in [-3, 3] {
    for z in [-3, 3] { _ = split.add_scan(at_cell(-16, y, z), [at_cell(16, y, z)]) }
  }

  expect merged.tree.root != split.tree.root
  expect merged.frontier(least, most) == split.frontier(least, most)
  expect merged.occupied_cells(least, most) == split.occupied_cells(least, most)
}
