// Joining two maps. histories.tests and extremes.tests compare that with the model.

import ./fixtures {
  at_mm, evidence_at_mm, joined, least, most, new_map, pallet_map, wall_map, whole_world,
}
import ./octree { OccupancyMap, Settings, default_settings }
import ./src/model { point }

test "a join keeps what only one map knows, and otherwise the higher evidence" {
  other = wall_map()
  both = joined(pallet_map(), other)
  expect evidence_at_mm(both, [1950, 2050, 2150, 3050, 3150]) == [-1, 3, -3, 6, none]
  expect other.save() == wall_map().save()
}

test "a join is the same in either order, and joining again changes nothing" {
  both = joined(pallet_map(), wall_map())
  expect joined(wall_map(), pallet_map()).save() == both.save()
  expect joined(both, wall_map()).save() == both.save()
  expect joined(both, both).save() == both.save()
}

test "a joined obstacle stays until later scans clear it" {
  var map = joined(pallet_map(), wall_map())
  for _ in 0..3 { _ = map.add_scan(at_mm(50), [at_mm(3050)]) }
  expect map.evidence_at(at_mm(2050)) == 0 and map.box_state(at_mm(2050), at_mm(2050)) == :occupied
  _ = map.add_scan(at_mm(50), [at_mm(3050)])
  expect map.box_state(at_mm(2050), at_mm(2050)) == :free
}

const narrow = Settings { ..default_settings(), min_evidence: -1, max_evidence: 2 }

test "a map keeps its settings, and joined evidence stops at its bounds" {
  map = joined(OccupancyMap(narrow), wall_map())
  expect evidence_at_mm(map, [2150, 3050]) == [-1, 2] and map.settings() == narrow
}

test "a map with another cell size is refused, and nothing changes" {
  var map = pallet_map(), other = OccupancyMap(Settings { ..default_settings(), cell_size: 50 })
  if each(false, true) { _ = other.add_scan(at_mm(50), [at_mm(550)]) }
  expect map.join(other) fails :cell_sizes_differ
  expect map.save() == pallet_map().save()
}

test "two parts of a map join into the whole" {
  (edge, whole) = (each(0, 799, 1234, 2050), pallet_map())
  low = OccupancyMap.load(whole.save_part(least, point(edge, most.y, most.z)))
  high = OccupancyMap.load(whole.save_part(point(edge + 1, least.y, least.z), most))
  expect joined(joined(new_map(), high), low).save() == whole.save()
}

test "vast cubes are joined whole, and merge again" {
  expect joined(whole_world(-3), whole_world(2)).save() == whole_world(2).save()

  var marked = whole_world(-3)
  _ = marked.add_scan(at_mm(0), [at_mm(1)])
  expect evidence_at_mm(joined(whole_world(-2), marked), [0, 1, 2]) == [-2, 0, -2]
  expect evidence_at_mm(joined(marked, whole_world(-2)), [0, 1, 2]) == [-2, 0, -2]
  expect joined(marked, whole_world(0)).save() == whole_world(0).save()
}

test "cells that differ only past this map's bounds merge" {
  var marked = whole_world(3)
  _ = marked.add_scan(at_mm(0), [at_mm(1)])
  expect joined(OccupancyMap(Settings { ..narrow, cell_size: 1 }), marked).save().size == 42
}
