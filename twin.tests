// A map beside its model, the plain grid. Each change goes to both, and each `compare_` method
// expects them to give the same answer.

import ./fixtures { least, most }
import ./octree { OccupancyMap, Settings }
import ./src/grid { Point }
import ./src/model { Grid }

pub type Twin { pub readonly map: OccupancyMap, grid: Grid }

pub fn Twin.new(settings: Settings) -> Twin {
  grid = Grid {
    size: settings.cell_size,
    range: settings.range,
    hit: settings.hit_weight,
    pass: settings.pass_weight,
    lowest: settings.min_evidence,
    highest: settings.max_evidence,
  }

  Twin { map: OccupancyMap(settings), grid }
}

pub fn Twin.add_scan(edit self, sensor: Point, points: [Point]) {
  expect @map.add_scan(sensor, points) == @grid.count_out_of_range(sensor, points)
  @grid.add_scan(sensor, points)
}

pub fn Twin.join(edit self, other: Twin) {
  @map.join(other.map)
  @grid.join(other.grid)
}

pub fn Twin.clear_box(edit self, a: Point, b: Point) {
  @map.clear_box(a, b)
  @grid.clear_box(a, b)
}

// Saving and loading should change nothing, so the grid stays as it is.
pub fn Twin.reload(edit self) { @map = OccupancyMap.load(@map.save()) }

pub fn Twin.compare_evidence(self, at: Point) {
  expect @map.evidence_at(at).map(total => Int(total))
    == @grid.evidence.get(model.cell_at(at, @grid.size))
}

pub fn Twin.compare_box_state(self, a: Point, b: Point) {
  expect @map.box_state(a, b) == @grid.box_state(a, b)
}

pub fn Twin.compare_first_obstacle(self, from: Point, to: Point) {
  expect @map.first_obstacle(from, to).map(found => (found.center, found.state))
    == @grid.first_obstacle(from, to)
}

pub fn Twin.compare_frontier(self, a: Point, b: Point) {
  expect @map.frontier(a, b) == @grid.frontier(a, b)
}

pub fn Twin.compare_occupied_cells(self, a: Point, b: Point) {
  expect @map.occupied_cells(a, b) == @grid.occupied_cells(a, b)
}

pub fn Twin.compare_save(self) { expect @map.save() == @grid.save() }

pub fn Twin.compare_save_part(self, a: Point, b: Point) {
  expect @map.save_part(a, b) == @grid.cropped(a, b).save()
}

pub fn Twin.compare_queries(self, a: Point, b: Point) {
  @compare_box_state(a, b)
  @compare_first_obstacle(a, b)
  @compare_frontier(a, b)
  @compare_occupied_cells(a, b)
  @compare_save_part(a, b)
}

// A stray cell that only the library knew of would show in one of the two lists.
pub fn Twin.compare_everything(self) {
  for cell, _ in @grid.evidence { @compare_evidence(@grid.center(cell)) }
  @compare_queries(least, most)
  @compare_save()
}
