import ./src/model { Grid, Near, point }

fn new_map() -> OccupancyMap { OccupancyMap(default_settings()) }

// The middle of a cell of the default size.
fn at(x: Int, y: Int = 0, z: Int = 0) -> Point { point(100 * x + 50, 100 * y + 50, 100 * z + 50) }

test "each setting that's out of range is named" {
  good = default_settings()
  expect OccupancyMap(Settings { ..good, cell_size: each(0, -1, 1_000_001) }) fails :cell_size
  expect OccupancyMap(Settings { ..good, range: 0 }) fails :range
  expect OccupancyMap(Settings { ..good, hit_weight: each(0, 128) }) fails :hit_weight
  expect OccupancyMap(Settings { ..good, pass_weight: each(0, 128) }) fails :pass_weight
  expect OccupancyMap(Settings { ..good, min_evidence: each(0, -128) }) fails :min_evidence
  expect OccupancyMap(Settings { ..good, max_evidence: each(0, 128) }) fails :max_evidence
}

test "a scan updates a cell once, and a hit outweighs a hundred passing rays" {
  var map = new_map()
  expect map.add_scan(at(0), List.filled(50, at(3)) + [at(2)] + List.filled(50, at(3))) == 0
  expect [0, 1, 2, 3, 4].map(x => map.evidence_at(at(x))) == [-1, -1, 3, 3, none]
}

test "by default, an obstacle shows after one scan and is gone after seven" {
  var map = new_map()
  for _ in 0..100 { _ = map.add_scan(at(0), [at(9)]) }
  _ = map.add_scan(at(0), [at(4)])
  expect map.evidence_at(at(4)) == 0

  for _ in 0..100 { _ = map.add_scan(at(0), [at(4)]) }
  for _ in 0..6 { _ = map.add_scan(at(0), [at(9)]) }
  expect map.evidence_at(at(4)) == 0
  _ = map.add_scan(at(0), [at(9)])
  expect map.evidence_at(at(4)) == -1
}

test "a wild reading is counted, and clears no farther than the range" {
  var map = new_map()
  expect map.add_scan(at(0), [point(2_147_483_647, 50, 50), at(-1)]) == 1
  expect map.evidence_at(at(1000)) == -1 and map.evidence_at(at(1001)) == none
}

// Small weights reach their bounds quickly, and a few rays seldom make a cube uniform. So a step
// can also hit every cell of a box, or sweep one with rays.
type Small = i32 where 1 <= it <= 3
type SmallRange = i32 where 1 <= it <= 45
type FewPoints = List<Near> where it.size <= 5
type Step = rays(Near, FewPoints) | fill(Near, Near) | sweep(Near, Near)
type Steps = List<Step> where it.size <= 5

data History { size: Small, range: SmallRange, hit: Small, floor: Small, steps: Steps }

fn Step.scans(self, size: Int) -> List<(Point, List<Point>)> {
  match self {
    :rays(sensor, ends) => [(sensor.point(), ends.map(end => end.point()))]
    :fill(a, b) => [(a.point(), corners_between(a.point(), b.point(), size))]
    :sweep(a, b) => corners_between(a.point(), Point { ..b.point(), x: i32(a.x) }, size)
      .map(from => (from, [Point { ..from, x: i32(b.x) }]))
  }
}

fn corners_between(a: Point, b: Point, size: Int) -> List<Point> {
  model.box_cells(a, b, size).map(cell => point(cell.x * size, cell.y * size, cell.z * size))
}

// Plays the same scans into the library and the model.
fn History.play(self) -> (OccupancyMap, Grid) {
  size = @size + 3
  var map = OccupancyMap(Settings {
    cell_size: size,
    range: @range,
    hit_weight: @hit,
    pass_weight: 1,
    min_evidence: -@floor,
    max_evidence: 2,
  })

  var grid = Grid { size, range: @range, hit: @hit, pass: 1, lowest: -@floor, highest: 2 }
  for step in @steps {
    for (sensor, points) in step.scans(size) {
      _ = map.add_scan(sensor, points)
      grid.add_scan(sensor, points)
    }
  }

  (map, grid)
}

// The corners of a box with a margin around all that a History can touch.
const lowest = Point { x: -20, y: -20, z: -20 }
const highest = Point { x: 20, y: 20, z: 20 }

test "every cell has the model's evidence" (history: History) {
  (map, grid) = history.play()
  for corner in corners_between(lowest, highest, grid.size) {
    expect map.evidence_at(corner).map(total => Int(total))
      == grid.evidence.get(model.cell_at(corner, grid.size))
  }
}
