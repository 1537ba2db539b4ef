// The positions and small maps that several test files use.

import ./octree { OccupancyMap, Settings, default_settings }
import ./src/grid { Point }
import ./src/model { Near, point, saved_form }

pub const min_coordinate = -2_147_483_648
pub const max_coordinate = 2_147_483_647

// The corners of all space.
pub const least = point(min_coordinate, min_coordinate, min_coordinate)
pub const most = point(max_coordinate, max_coordinate, max_coordinate)

// The center of the cell that has these indexes, if cells are of the default size.
pub fn at_cell(x: Int, y: Int = 0, z: Int = 0) -> Point {
  point(100 * x + 50, 100 * y + 50, 100 * z + 50)
}

// The point that's x millimeters along the line that most of the tests' scans follow.
pub fn at_mm(x: Int) -> Point { point(x, 50, 50) }

pub fn evidence_at_mm(map: OccupancyMap, xs: [Int]) -> List<Int?> {
  xs.map(x => map.evidence_at(at_mm(x)).map(total => Int(total)))
}

// The points of a generated scan.
pub type FewPoints = List<Near> where it.size <= 5

// A generated cell size or weight. Small weights reach their bounds quickly.
pub type Small = i32 where 1 <= it <= 3

// Each of these differs from its default.
pub const fine_settings = Settings {
  cell_size: 50,
  range: 1000,
  hit_weight: 5,
  pass_weight: 2,
  min_evidence: -4,
  max_evidence: 7,
}

pub fn new_map() -> OccupancyMap { OccupancyMap(default_settings()) }

// A new map, after some scans of one point from `at_mm(50)`.
pub fn scanned_to(mm: Int, times: Int) -> OccupancyMap {
  var map = new_map()
  for _ in 0..times { _ = map.add_scan(at_mm(50), [at_mm(mm)]) }
  map
}

// One aisle, as it was seen with a pallet in it, and with a clear view of the wall behind.
pub fn pallet_map() -> OccupancyMap { scanned_to(2050, 1) }
pub fn wall_map() -> OccupancyMap { scanned_to(3050, 3) }

pub fn joined(take map: OccupancyMap, other: OccupancyMap) -> OccupancyMap {
  map.join(other)
  map
}

// The default settings and a cube that's all unknown, for bytes that are written from FORMAT.md.
pub const saved_defaults = [100, 30_000, 3, 1, -3, 6]
pub const unknown_cube: [u8] = [0, 0x80]

// The map that has this root cube and cell size, and otherwise the default settings.
pub fn load_root(root: [u8], cell_size: Int) -> OccupancyMap {
  OccupancyMap.load(saved_form([cell_size] + saved_defaults[1..], root))
}

// The map that's unknown except for the cube that begins at the origin, `depth` splits down.
pub fn load_cube(cube: [u8], depth: Int, cell_size: Int = 100) -> OccupancyMap {
  others = List.filled(7, copy unknown_cube).join([])
  root = concat([
    [1],
    others,
    List.filled(depth - 1, u8(1)),
    cube,
    List.filled(depth - 1, others).join([]),
  ])
  load_root(root, cell_size)
}

// The map in which every cell of a millimeter has this evidence.
pub fn whole_world(total: Int) -> OccupancyMap { load_root([0, u8.wrap(total)], cell_size: 1) }

// The map whose cells of a millimeter are unknown if x, y and z are all 0 or more, and
// otherwise -1.
pub fn world_with_unknown_eighth() -> OccupancyMap {
  free_cube: List<u8> = [0, 0xff]
  load_root(concat([[1], List.filled(7, free_cube).join([]), unknown_cube]), cell_size: 1)
}
