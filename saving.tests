// Saving a map and loading it again. histories.tests and extremes.tests compare those with the
// model.

import codec

import ./fixtures {
  at_mm, evidence_at_mm, fine_settings, least, load_cube, most, new_map, pallet_map, saved_defaults,
  scanned_to, unknown_cube, whole_world,
}
import ./octree { Obstacle, OccupancyMap }
import ./src/grid { Point }
import ./src/model { point, saved_form, with_checksum }

test "FORMAT.md's examples are right" {
  header = "4f43435350414345" + "01000000" + "64000000307500000300000001000000fdffffff06000000"
  expect codec.hex(new_map().save()) == header + "0080" + "f93212a3"

  root = "01" + "0080".repeat(7) + "01".repeat(28) + "0201ff0003ff80fc80" + "0080".repeat(196)
  saved = scanned_to(250, 1).save()
  expect codec.hex(saved[..saved.size - 4]) == header + root
}

test "maps with the same evidence have the same bytes, however they were made" {
  expect scanned_to(2050, 3).save() == scanned_to(2050, 5).save()
  expect scanned_to(2050, 3).save() != scanned_to(2050, 2).save()
}

test "a loaded map has the saved one's evidence, and goes on by itself" {
  original = pallet_map()
  var loaded = OccupancyMap.load(original.save())
  expect evidence_at_mm(loaded, [1950, 2050, 2150]) == [-1, 3, none]
  expect loaded.save() == original.save()

  _ = loaded.add_scan(at_mm(50), [at_mm(2050)])
  expect evidence_at_mm(loaded, [1950, 2050]) == [-2, 6]
  expect evidence_at_mm(original, [1950, 2050]) == [-1, 3]
}

test "a new map loads as all unknown" {
  loaded = OccupancyMap.load(new_map().save())
  expect loaded.box_state(least, most) == :unknown and loaded.frontier(least, most) == []
}

test "a loaded map brings its own settings" {
  (sensor, wall) = (point(25, 25, 25), point(525, 25, 25))
  var map = OccupancyMap(fine_settings)
  _ = map.add_scan(sensor, [wall])

  var loaded = OccupancyMap.load(map.save())
  expect loaded.settings() == fine_settings
  expect loaded.add_scan(sensor, [wall, point(25, 2025, 25)]) == 1
  places = [wall, point(475, 25, 25), point(25, 1025, 25), point(25, 1075, 25)]
  expect places.map(place => loaded.evidence_at(place)) == [7, -4, -2, none]
}

test "a map with cells at both ends of the range is small" {
  sensors = [Point { ..most, x: most.x - 500 }, Point { ..least, x: least.x + 500 }]
  var map = new_map()
  _ = map.add_scan(sensors[0], [most])
  _ = map.add_scan(sensors[1], [least])
  expect map.save().size < 10_000 and map.save_part(least, most) == map.save()

  loaded = OccupancyMap.load(map.save())
  places = [most, least, sensors[0], sensors[1], point(0, 0, 0)]
  expect places.map(place => loaded.evidence_at(place)) == [3, 3, -1, -1, none]
}

test "other bytes are not a saved map" {
  expect OccupancyMap.load(each("", "this is not a map of any warehouse")) fails :not_a_map
}

test "bytes that are cut short or added to are refused" {
  saved = pallet_map().save()
  expect OccupancyMap.load(saved + [0]) fails :damaged
  for size in 0..8 { expect OccupancyMap.load(saved[..size]) fails :not_a_map }
  for size in 8..saved.size { expect OccupancyMap.load(saved[..size]) fails :damaged }

  // A checksum to match doesn't help.
  for size in 8..saved.size - 4 {
    expect OccupancyMap.load(with_checksum(saved[..size])) fails :damaged
  }

  expect OccupancyMap.load(with_checksum(saved)) fails :damaged
}

test "every change of one byte is refused" {
  var bytes = pallet_map().save()
  for place in 0..bytes.size {
    for flip in 1..256 {
      bytes[place] ^= u8(flip)
      if place < 8 {
        expect OccupancyMap.load(bytes) fails :not_a_map
      } else {
        expect OccupancyMap.load(bytes) fails :damaged
      }

      bytes[place] ^= u8(flip)
    }
  }
}

test "another version is unknown, whatever follows it" {
  saved = pallet_map().save()
  version = each(0, 2, 256, 0xffff_ffff)
  expect OccupancyMap.load(
    saved_form(saved_defaults, saved[36..saved.size - 4], version)
  ) fails :unknown_version
  expect OccupancyMap.load(saved_form([], [], version)) fails :unknown_version
}

test "a hand-made bad setting is refused" {
  (place, bad) = each((0, 0), (0, 1_000_001), (1, -1), (2, 259), (3, 0), (4, -128), (4, 0), (5, 0))
  var settings = copy saved_defaults
  settings[place] = bad
  expect OccupancyMap.load(saved_form(settings, unknown_cube)) fails :damaged
}

test "hand-made cubes that saving could give are accepted" {
  expect evidence_at_mm(load_cube([0, 6], 29), [-1, 0, 799, 800]) == [none, 6, 6, none]
  expect evidence_at_mm(load_cube([0, 0xfd], 28), [1599, 1600]) == [-3, none]
  expect evidence_at_mm(load_cube([2, 0, 6, 255, 0xfd, 254, 0xfd], 29), [0, 100]) == [6, -3]
}

test "hand-made cubes that saving could never give are refused" {
  cubes: List<(List<u8>, Int)> = [
    ([0, 7], 29),  // Evidence that's out of bounds.
    ([0, 0xfc], 29),
    ([2, 255, 1, 254, 1, 0, 7], 29),
    ([2, 0, 0xfc, 255, 1, 254, 1], 29),
    ([3, 1], 29),                                               // No such kind.
    ([2, 255, 1, 255, 2], 28),                                  // A block that's too large.
    ([1, 0, 1, 0, 2, 0, 1, 0, 1, 0, 1, 0, 1, 0, 1, 0, 1], 29),  // A split that's too small.
    ([1, 0, 1, 0, 1, 0, 1, 0, 1, 0, 1, 0, 1, 0, 1, 0, 1], 28),  // Cubes that could be merged.
    ([2, 255, 1, 255, 1], 29),
    ([0, 0x80], 29),
    ([2, 0, 1, 0, 1, 255, 2, 253, 2], 29),  // Runs that could be longer.
    ([2, 0, 1, 254, 2, 255, 2], 29),
    ([2, 0, 1, 255, 2, 255, 2], 29),  // Runs that add up to 513 or 511.
    ([2, 0, 1, 255, 2, 253, 2], 29),
  ]
  (cube, depth) = cubes[each(0..cubes.size)]
  expect load_cube(cube, depth) fails :damaged
}

test "splits without end are refused" {
  expect OccupancyMap.load(saved_form(saved_defaults, List.filled(100_000, u8(1)))) fails :damaged
}

test "a hand-made cell that has no position is refused" {
  // With cells of 2 mm, the last position is in the last cell of this cube.
  expect load_cube([0, 0xff], 2, cell_size: 2).box_state(point(0, 0, 0), most) == :free
  expect load_cube([0, 0xff], 2, cell_size: 3) fails :damaged
  expect load_cube([0, 0xff], 1, cell_size: 2) fails :damaged

  // In a block too: with cells of a kilometer, the last one is 2147, and its block ends at 2151.
  var grid = model.Grid { size: 1_000_000, range: 1, hit: 3, pass: 1, lowest: -3, highest: 6 }
  grid.evidence[model.cell(0, 2147, 0)] = -1
  expect OccupancyMap.load(grid.save()).evidence_at(point(0, most.y, 0)) == -1
  grid.evidence[model.cell(0, 2148, 0)] = -1
  expect OccupancyMap.load(grid.save()) fails :damaged
}

test "a few bytes can describe all of space" {
  var map = whole_world(-1)
  expect map.save().size == 42 and map.box_state(least, most) == :free

  _ = map.add_scan(at_mm(0), [at_mm(1)])
  expect evidence_at_mm(OccupancyMap.load(map.save()), [-1, 0, 1, 2]) == [-1, -2, 2, -1]
}

test "a part has the box's cells, up to its faces, and no others" {
  short = OccupancyMap.load(pallet_map().save_part(point(1999, 99, 99), point(1000, 0, 0)))
  expect evidence_at_mm(short, [950, 1050, 1950, 2050]) == [none, -1, -1, none]
  expect short.first_obstacle(at_mm(1050), at_mm(3000))
    == Obstacle { center: at_mm(2050), state: :unknown }

  long = OccupancyMap.load(pallet_map().save_part(point(2000, 99, 99), point(1000, 0, 0)))
  expect long.first_obstacle(at_mm(1050), at_mm(3000))
    == Obstacle { center: at_mm(2050), state: :occupied }
}

test "a part with no known cell is a new map" {
  expect pallet_map().save_part(point(5000, 0, 0), point(6000, 99, 99)) == new_map().save()
}

test "a part of a vast cube only divides it along the box's faces" {
  world = whole_world(-1)
  expect world.save_part(point(0, 0, 0), most) == load_cube([0, 0xff], 1, cell_size: 1).save()

  (low, high) = (point(-3, 1, 5), point(40, 50, 60))
  small = OccupancyMap.load(world.save_part(low, high))
  expect small.box_state(low, high) == :free
  expect small.frontier(least, most).size == 44 * 50 * 56 - 42 * 48 * 54
}
