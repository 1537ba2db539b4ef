import ./model { Near, cell, point }

// Whether each marked cell was hit.
fn Scan.hits(self) -> Map<Cell, Bool> {
  var is_hit = Map<Cell, Bool>()
  for corner, marks in @blocks {
    for i in 0..512 {
      at = cell(corner.x + i % 8, corner.y + i / 8 % 8, corner.z + i / 64)
      if marks[slot_of(at)] != :untouched { is_hit[at] = marks[slot_of(at)] == :hit }
    }
  }

  is_hit
}

const sensor = Sensor { position: Point { x: 5, y: 5, z: 5 }, range: 30 }

// The marks of the cells from the sensor's along +x.
fn row(is_hit: [Bool]) -> Map<Cell, Bool> {
  Map.of_pairs(List.filled_by(is_hit.size, x => (cell(x, 0, 0), is_hit[x])))
}

test "a scan with no points marks nothing" { expect Scan(sensor, [], 10).blocks.is_empty() }

test "a hit outweighs the rays that pass through, in any order" {
  (near, far) = (point(15, 5, 5), point(35, 5, 5))
  expect Scan(sensor, [near, far, far], 10).hits() == row([false, true, false, true])
  expect Scan(sensor, [far, far, near], 10).hits() == row([false, true, false, true])
}

test "a point in the sensor's own cell is a hit there" {
  expect Scan(sensor, [sensor.position], 10).hits() == row([true])
}

test "a point beyond the range clears up to the range, and is no hit" {
  scan = Scan(sensor, [point(each(40, 2_147_483_647), 5, 5)], 10)
  expect scan.hits() == row([false, false, false, false])
  expect scan.out_of_range == 1
}

type SmallCell = Int where 1 <= it <= 4
type SmallRange = i32 where 1 <= it <= 45
type FewPoints = List<Near> where it.size <= 6

test "a scan has the model's marks" (
  from: Near,
  ends: FewPoints,
  size: SmallCell,
  range: SmallRange,
) {
  points = ends.map(end => end.point())
  expect Scan(Sensor { position: from.point(), range }, points, size).hits()
    == model.scan_hits(from.point(), points, size, range)
}
