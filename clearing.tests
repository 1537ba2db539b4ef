// Clearing a box. histories.tests and extremes.tests compare that with the model.

import ./fixtures {
  at_cell, at_mm, evidence_at_mm, fine_settings, joined, least, load_cube, most, new_map,
  pallet_map, scanned_to, wall_map, whole_world, world_with_unknown_eighth,
}
import ./octree { Obstacle, OccupancyMap, Settings, default_settings }
import ./src/grid { Point }
import ./src/model { point }

fn cleared(take map: OccupancyMap, corner: Point, opposite: Point) -> OccupancyMap {
  map.clear_box(corner, opposite)
  map
}

// This has a pallet at x = 2050, which only the older of the two maps saw.
fn pallet_and_wall() -> OccupancyMap { joined(pallet_map(), wall_map()) }

fn without_pallet(take map: OccupancyMap) -> OccupancyMap {
  cleared(map, point(1900, 0, 0), point(2199, 99, 99))
}

test "clearing frees a box's occupied cells, and its free ones keep their evidence" {
  map = without_pallet(pallet_and_wall())
  expect evidence_at_mm(map, [1950, 2050, 2150, 3050]) == [-1, -1, -3, 6]
  expect pallet_and_wall().first_obstacle(at_mm(50), at_mm(4000))
    == Obstacle { center: at_mm(2050), state: :occupied }
  expect map.first_obstacle(at_mm(50), at_mm(4000))
    == Obstacle { center: at_mm(3050), state: :occupied }
  expect without_pallet(map).save() == map.save()
}

test "a cleared box includes its faces, and its corners can be in any order" {
  gone = without_pallet(pallet_and_wall()).save()
  expect cleared(pallet_and_wall(), point(1999, 99, 99), point(1000, 0, 0)).save()
    == pallet_and_wall().save()
  expect cleared(pallet_and_wall(), point(2000, 99, 99), point(1000, 0, 0)).save() == gone
  expect cleared(pallet_and_wall(), point(2099, 99, 0), point(2099, 99, 0)).save() == gone
}

test "clearing reaches past the box to the end of a cell, which a list shows beforehand" {
  (map, low) = (scanned_to(2099, 1), point(1000, 0, 0))
  expect cleared(map, low, point(1999, 99, 99)).evidence_at(at_mm(2099)) == 3
  expect map.occupied_cells(low, point(2000, 99, 99)) == [at_mm(2050)]
  expect cleared(map, low, point(2000, 99, 99)).evidence_at(at_mm(2099)) == -1
}

test "later scans and joins treat a cleared cell like any other" {
  var hit = without_pallet(pallet_and_wall()), passed = without_pallet(pallet_and_wall())
  _ = hit.add_scan(at_mm(50), [at_mm(2050)])
  _ = passed.add_scan(at_mm(50), [at_mm(3050)])
  expect hit.evidence_at(at_mm(2050)) == 2 and passed.evidence_at(at_mm(2050)) == -2
  expect joined(without_pallet(pallet_and_wall()), pallet_map()).evidence_at(at_mm(2050)) == 3
}

test "the lightest hit blocks a cleared cell again" {
  settings = Settings {
    ..default_settings(),
    hit_weight: 1,
    pass_weight: 2,
    min_evidence: -5,
    max_evidence: 7,
  }

  var map = OccupancyMap(settings)
  for _ in 0..3 { _ = map.add_scan(at_mm(50), [at_mm(2050)]) }
  map.clear_box(point(0, 0, 0), point(2099, 99, 99))
  expect evidence_at_mm(map, [1950, 2050]) == [-5, -1] and map.settings() == settings

  _ = map.add_scan(at_mm(50), [at_mm(2050)])
  expect map.evidence_at(at_mm(2050)) == 0 and map.box_state(at_mm(2050), at_mm(2050)) == :occupied
}

test "a cleared box can't be told from one that rays cleared" {
  (low, high) = (point(0, 0, 0), point(2099, 99, 99))
  map = cleared(pallet_map(), low, high)
  expect map.box_state(low, high) == :free and map.occupied_cells(low, high) == []
  expect map.frontier(low, high).size == 21
  expect map.save() == scanned_to(3050, 1).save_part(low, high)
  expect OccupancyMap.load(map.save()).save() == map.save()
}

test "a block that's cleared in two halves merges again" {
  (low, high) = (point(0, 0, 0), point(799, 799, 799))
  centers = model.box_cells(low, high, 100).map(cell => at_cell(cell.x, cell.y, cell.z))
  var map = new_map()
  _ = map.add_scan(at_mm(50), centers)
  expect map.save().size == 477

  map.clear_box(low, point(399, 799, 799))
  expect map.occupied_cells(least, most).size == 256

  map.clear_box(point(400, 0, 0), high)
  expect centers.count(center => map.evidence_at(center) == -1) == 512
  expect map.save().size == 477
}

test "boxes at both ends of the range can be cleared" {
  (near_most, near_least) = (Point { ..most, x: most.x - 500 }, Point { ..least, x: least.x + 500 })
  var map = new_map()
  _ = map.add_scan(near_most, [most])
  _ = map.add_scan(near_least, [least])
  map.clear_box(most, near_most)
  expect map.evidence_at(most) == -1 and map.evidence_at(least) == 3

  map.clear_box(least, near_least)
  expect map.occupied_cells(least, most) == []
  expect OccupancyMap.load(map.save()).save() == map.save()
}

test "space that no ray has touched is still unknown in a cleared box" {
  expect cleared(new_map(), least, most).save() == new_map().save()

  // The pallet hid the cell behind it.
  var map = without_pallet(pallet_map())
  expect evidence_at_mm(map, [1950, 2050, 2150]) == [-1, -1, none]
  expect map.box_state(at_mm(1950), at_mm(2150)) == :unknown
  expect map.first_obstacle(at_mm(50), at_mm(4000))
    == Obstacle { center: at_mm(2150), state: :unknown }

  _ = map.add_scan(at_mm(50), [at_mm(3050)])
  expect map.box_state(at_mm(1950), at_mm(2150)) == :free
}

test "a vast cube that's inside the box is cleared whole, and merges again" {
  expect cleared(whole_world(each(0, 6)), least, most).save() == whole_world(-1).save()

  half = cleared(whole_world(6), least, Point { ..most, x: -1 })
  expect evidence_at_mm(half, [-1, 0]) == [-1, 6]
  expect cleared(half, Point { ..least, x: -5 }, most).save() == whole_world(-1).save()
}

test "a face that cuts a vast free or unknown cube doesn't divide it" {
  corner = point(-3, -5, -7)
  expect cleared(whole_world(-3), corner, most).save() == whole_world(-3).save()
  expect cleared(load_cube([0, 6], 8), corner, most).save() == load_cube([0, 0xff], 8).save()
}

test "a box inside a vast occupied cube is cleared up to its faces" {
  (low, high) = (point(-3, 1, 5), point(40, 50, 60))
  map = cleared(whole_world(6), low, high)
  expect map.box_state(low, high) == :free
  expect map.occupied_cells(point(-4, 0, 4), point(41, 51, 61)).size == 46 * 52 * 58 - 44 * 50 * 56
}

test "an eighth of space that's cleared stays one cube, and both lists show it" {
  map = cleared(whole_world(3), point(0, 0, 0), most)
  expect map.save().size == 57

  (from, to) = (point(-2, 5, 5), point(most.x, 5, 5))
  expect map.occupied_cells(from, to) == [from, point(-1, 5, 5)]
  expect map.frontier(from, to) == [to]
}

test "clearing all of space after a scan and a vast join frees only the hit" {
  var map = OccupancyMap(Settings { ..fine_settings, cell_size: 1, range: 30_000 })
  _ = map.add_scan(point(-2, 0, 0), [point(1, 0, 0)])
  map.join(world_with_unknown_eighth())
  places = [-3, -1, 0, 1, 2].map(x => point(x, 0, 0))
  expect places.map(place => map.evidence_at(place)) == [-1, -1, -2, 5, none]

  map.clear_box(least, most)
  expect places.map(place => map.evidence_at(place)) == [-1, -1, -2, -1, none]
}
