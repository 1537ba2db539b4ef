// Saving a map and loading it again. octree.tests and extremes.tests compare those with the model.

import codec

import ./octree { OccupancyMap, Settings, default_settings }
import ./src/grid { Point }
import ./src/model { point }

// A point on the line that these tests' scans follow.
pub fn at(x: Int) -> Point { point(x, 50, 50) }

pub fn scanned(to: Int, times: Int) -> OccupancyMap {
  var map = OccupancyMap(default_settings())
  for _ in 0..times { _ = map.add_scan(at(50), [at(to)]) }
  map
}

pub fn new_map() -> OccupancyMap { OccupancyMap(default_settings()) }
pub fn map_a() -> OccupancyMap { scanned(2050, 1) }

test "FORMAT.md's examples are right" {
  header = "4f43435350414345" + "01000000" + "64000000307500000300000001000000fdffffff06000000"
  expect codec.hex(new_map().save()) == header + "0080" + "f93212a3"

  root = "01" + "0080".repeat(7) + "01".repeat(28) + "0201ff0003ff80fc80" + "0080".repeat(196)
  saved = scanned(250, 1).save()
  expect codec.hex(saved[..saved.size - 4]) == header + root
}

test "maps with the same evidence have the same bytes, however they were made" {
  expect scanned(2050, 3).save() == scanned(2050, 5).save()
  expect scanned(2050, 3).save() != scanned(2050, 2).save()
}
