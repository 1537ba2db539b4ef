// Joining two maps. octree.tests and extremes.tests compare that with the model.

import ./octree { OccupancyMap, Settings, default_settings }
import ./saving { at, evidence, least, map_a, most, new_map, scanned, whole_world }
import ./src/model { point }

pub fn map_b() -> OccupancyMap { scanned(3050, 3) }

pub fn joined(take map: OccupancyMap, other: OccupancyMap) -> OccupancyMap {
  map.join(other)
  map
}

test "a join keeps what only one map knows, and otherwise the higher evidence" {
  b = map_b()
  expect evidence(joined(map_a(), b), [1950, 2050, 2150, 3050, 3150]) == [-1, 3, -3, 6, none]
  expect b.save() == map_b().save()
}

test "a join is the same in either order, and joining again changes nothing" {
  both = joined(map_a(), map_b())
  expect joined(map_b(), map_a()).save() == both.save()
  expect joined(both, map_b()).save() == both.save()
  expect joined(both, both).save() == both.save()
}

test "a joined obstacle stays until later scans clear it" {
  var map = joined(map_a(), map_b())
  for _ in 0..3 { _ = map.add_scan(at(50), [at(3050)]) }
  expect map.evidence_at(at(2050)) == 0 and map.box_state(at(2050), at(2050)) == :occupied
  _ = map.add_scan(at(50), [at(3050)])
  expect map.box_state(at(2050), at(2050)) == :free
}

const narrow = Settings { ..default_settings(), min_evidence: -1, max_evidence: 2 }

test "a map keeps its settings, and joined evidence stops at its bounds" {
  map = joined(OccupancyMap(narrow), map_b())
  expect evidence(map, [2150, 3050]) == [-1, 2] and map.settings() == narrow
}

test "a map with another cell size is refused, and nothing changes" {
  var a = map_a(), other = OccupancyMap(Settings { ..default_settings(), cell_size: 50 })
  if each(false, true) { _ = other.add_scan(at(50), [at(550)]) }
  expect a.join(other) fails :cell_sizes_differ
  expect a.save() == map_a().save()
}

test "two parts of a map join into the whole" {
  (edge, whole) = (each(0, 799, 1234, 2050), map_a())
  low = OccupancyMap.load(whole.save_part(least, point(edge, most.y, most.z)))
  high = OccupancyMap.load(whole.save_part(point(edge + 1, least.y, least.z), most))
  expect joined(joined(new_map(), high), low).save() == whole.save()
}

test "vast cubes are joined whole, and merge again" {
  expect joined(whole_world(-3), whole_world(2)).save() == whole_world(2).save()

  var marked = whole_world(-3)
  _ = marked.add_scan(at(0), [at(1)])
  expect evidence(joined(whole_world(-2), marked), [0, 1, 2]) == [-2, 0, -2]
  expect evidence(joined(marked, whole_world(-2)), [0, 1, 2]) == [-2, 0, -2]
  expect joined(marked, whole_world(0)).save() == whole_world(0).save()
}

test "cells that differ only past this map's bounds merge" {
  var marked = whole_world(3)
  _ = marked.add_scan(at(0), [at(1)])
  expect joined(OccupancyMap(Settings { ..narrow, cell_size: 1 }), marked).save().size == 42
}
