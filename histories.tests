// Compares the library with the plain grid near the origin, after generated scans that often make
// cubes merge and split again.

import ./fixtures { FewPoints, Small, least, most }
import ./octree { OccupancyMap, Settings }
import ./src/grid { Point }
import ./src/model { Near, point }
import ./twin { Twin }

// A few rays seldom make a cube uniform. So a step can also hit every cell of a box or sweep one
// with rays, and the box's faces are mostly on those of blocks. These are counted in cells.
type Step = rays(Near, FewPoints) | fill(Corner, Corner) | sweep(Corner, Corner)

table Place | index: Int {
  far_below | -8
  below     | -1
  above     | 0
  inside    | 3
  far_above | 7
}

data Corner { x: Place, y: Place, z: Place }

fn Corner.point(self, size: Int) -> Point {
  point(@x.index * size, @y.index * size, @z.index * size)
}

fn Step.scans(self, size: Int) -> List<(Point, List<Point>)> {
  match self {
    :rays(sensor, ends) => [(sensor.point(), ends.map(end => end.point()))]
    :fill(a, b) => corners_between(a.point(size), b.point(size), size).map(end => (end, [end]))
    :sweep(a, b) => {
      (first, last) = (a.point(size), b.point(size))
      corners_between(first, Point { ..last, x: first.x }, size)
        .map(from => (from, [Point { ..from, x: last.x + i32(size) }]))
    }
  }
}

fn corners_between(a: Point, b: Point, size: Int) -> List<Point> {
  model.box_cells(a, b, size).map(cell => point(cell.x * size, cell.y * size, cell.z * size))
}

type Steps = List<Step> where it.size <= 5

data History { size: Small, is_short_range: Bool, hit: Small, floor: Small, steps: Steps }

fn History.play(self) -> Twin {
  var twin = Twin(Settings {
    cell_size: @size,
    range: if @is_short_range { 10 } else { 100 },
    hit_weight: @hit,
    pass_weight: 1,
    min_evidence: -@floor,
    max_evidence: 2,
  })

  // Every history starts from some free space that has merged, so that queries are often clear.
  start = Step.sweep(
    Corner { x: :far_below, y: :far_below, z: :above },
    Corner { x: :far_above, y: :far_above, z: :far_above },
  )
  for step in [start] + @steps {
    for (sensor, points) in step.scans(@size) { twin.add_scan(sensor, points) }
  }

  twin
}

// The corners of a box with a margin around all that a History can touch.
fn History.bounds(self) -> (Point, Point) {
  reach = 10 * @size + 4
  (point(-reach, -reach, -reach), point(reach, reach, reach))
}

test "every cell has the model's evidence" (history: History) {
  twin = history.play()
  (low, high) = history.bounds()
  for corner in corners_between(low, high, history.size) { twin.compare_evidence(corner) }
}

test "a box has the model's state" (history: History, boxes: [(Near, Near)]) {
  twin = history.play()
  for (a, b) in boxes { twin.compare_box_state(a.point(), b.point()) }
}

test "a line has the model's first obstacle" (history: History, lines: [(Near, Near)]) {
  twin = history.play()
  for (a, b) in lines { twin.compare_first_obstacle(a.point(), b.point()) }
}

test "the frontier is the model's" (history: History, a: Near, b: Near) {
  twin = history.play()
  twin.compare_frontier(least, most)
  twin.compare_frontier(a.point(), b.point())
}

test "the occupied cells are the model's" (history: History, a: Near, b: Near) {
  twin = history.play()
  twin.compare_occupied_cells(least, most)
  twin.compare_occupied_cells(a.point(), b.point())
}

test "the saved bytes are the model's" (history: History) { history.play().compare_save() }

test "a saved part is the model's" (history: History, a: Near, b: Near, c: Corner, d: Corner) {
  twin = history.play()
  twin.compare_save_part(a.point(), b.point())
  twin.compare_save_part(c.point(history.size), d.point(history.size))
}

test "a loaded map is the saved one" (history: History) {
  twin = history.play()
  expect OccupancyMap.load(twin.map.save()) == twin.map
}

test "a joined map is the model's" (first: History, second: History) {
  var twin = first.play()
  twin.join(History { ..second, size: first.size }.play())
  twin.compare_save()
}

test "a cleared map is the model's" (history: History, a: Near, b: Near, c: Corner, d: Corner) {
  var twin = history.play()
  boxes = [(a.point(), b.point()), (c.point(history.size), d.point(history.size)), (least, most)]
  for (from, to) in boxes {
    twin.clear_box(from, to)
    twin.compare_save()
  }
}
