// Compares the library with the plain grid where the numbers are large: far from the origin, at the
// ends of the 32-bit range, in large cells, and with heavy weights.

import random

import ./fixtures { least, max_coordinate, min_coordinate, most }
import ./octree { Settings }
import ./src/grid { CellSize, Point }
import ./src/model { nearest_point, point }
import ./twin { Twin }

// The middle of one edge of all space.
const far_edge = point(max_coordinate, min_coordinate, 0)

fn draw_coordinate(edit rng: random.Rng) -> Int { rng.between(min_coordinate, max_coordinate) }

// Draws scans and queries for a twin, in the cells around an anchor.
type Trial { twin: Twin, cell_size: Int, anchor: Point, rng: random.Rng }

fn Trial.new(settings: Settings, anchor: Point, seed: u64) -> Trial {
  Trial { twin: Twin(settings), cell_size: settings.cell_size, anchor, rng: random.new(seed) }
}

// The point that's so many cells from the anchor, or as near to that as a position can be.
fn Trial.from_anchor(self, x: Int, y: Int, z: Int) -> Point {
  size = @cell_size
  nearest_point(@anchor.x + x * size, @anchor.y + y * size, @anchor.z + z * size)
}

// Scans a room with a wall at one end. Unless the end of the range cuts it short, it has a whole
// block in it, which merges.
fn Trial.scan_room(edit self) {
  for y in -8..=8 {
    for z in -8..=8 {
      wall = if @anchor.x < 0 { 9 } else { -9 }
      @twin.add_scan(@from_anchor(-wall, y, z), [@from_anchor(wall, y, z)])
    }
  }
}

// Most of these are on a face, just beside one or at a center, so that lines often meet an edge
// exactly or only just miss it.
fn Trial.near_coordinate(edit self, anchor: Int) -> Int {
  size = @cell_size
  offsets = [-1, 0, 0, 1, size / 2, @rng.below(size)]
  (anchor.floor_div(size) + @rng.between(-10, 10)) * size + offsets[@rng.below(offsets.size)]
}

fn Trial.near_point(edit self) -> Point {
  x = @near_coordinate(@anchor.x)
  y = @near_coordinate(@anchor.y)
  z = @near_coordinate(@anchor.z)
  nearest_point(x, y, z)
}

fn Trial.wild_coordinate(edit self) -> Int {
  choices = [min_coordinate, max_coordinate, draw_coordinate(edit @rng)]
  choices[@rng.below(choices.size)]
}

fn Trial.any_point(edit self) -> Point {
  if @rng.chance(0.75) { return @near_point() }
  point(@wild_coordinate(), @wild_coordinate(), @wild_coordinate())
}

fn Trial.run(edit self) {
  @scan_room()
  for round in 0..6 {
    sensor = @near_point()
    points = List.filled_by(@rng.between(1, 6), _ => @any_point())

    // Repeats take heavy weights to their bounds.
    for _ in 0..@rng.between(1, 3) { @twin.add_scan(sensor, points) }
    if round == 3 { @twin.reload() }
    @twin.compare_queries(sensor, points[0])
    for _ in 0..2 {
      (a, b) = (@near_point(), @any_point())
      @twin.compare_queries(a, b)
    }
  }

  @twin.compare_everything()
}

// These all start at the anchor, so that two trials know some of the same cells.
fn Trial.add_rays(edit self) {
  for _ in 0..6 {
    points = List.filled_by(6, _ => @any_point())
    for _ in 0..@rng.between(1, 3) { @twin.add_scan(@anchor, points) }
  }
}

type Weight = i32 where 1 <= it <= 127

data Weights { hit: Weight, pass: Weight, floor: Weight, ceiling: Weight }

const heavy = Weights { hit: 126, pass: 125, floor: 127, ceiling: 127 }

fn settings_for(cell_size: CellSize, range: Int, weights: Weights) -> Settings {
  Settings {
    cell_size: i32(cell_size),
    range: i32(range),
    hit_weight: weights.hit,
    pass_weight: weights.pass,
    min_evidence: -weights.floor,
    max_evidence: weights.ceiling,
  }
}

test "heavy weights at the ends of the range give the model's answers" {
  size: CellSize = each(1, 3, 100, 65_536, 999_999, 1_000_000)
  anchor = each(least, most, far_edge, point(0, 1 << 30, -(1 << 30)))
  var trial =
    Trial(settings_for(size, 20 * size, heavy), anchor, u64.wrap(size + anchor.x + anchor.y))
  trial.run()
}

test "any cells and weights in any place give the model's answers" (
  size: CellSize,
  weights: Weights,
  seed: u64,
) {
  // A generated Point would mostly be small or at an end, so this one is drawn evenly.
  var rng = random.new(seed)
  anchor = point(draw_coordinate(edit rng), draw_coordinate(edit rng), draw_coordinate(edit rng))
  var trial = Trial(settings_for(size, rng.between(1, 40 * size), weights), anchor, rng.next())
  trial.run()
}

test "maps with any weights join as the model's do" (
  size: CellSize,
  ours: Weights,
  theirs: Weights,
  seed: u64,
) {
  anchor = far_edge
  var trial = Trial(settings_for(size, 20 * size, ours), anchor, seed)
  var other = Trial(settings_for(size, 10 * size, theirs), anchor, ~seed)
  trial.add_rays()
  other.add_rays()
  trial.twin.join(other.twin)
  trial.twin.compare_everything()
}

test "boxes that are cleared between scans give the model's answers" (
  size: CellSize,
  weights: Weights,
  seed: u64,
) {
  var trial = Trial(settings_for(size, 20 * size, weights), far_edge, seed)
  for _ in 0..2 {
    trial.add_rays()
    (a, b) = (trial.any_point(), trial.any_point())
    trial.twin.clear_box(a, b)
  }

  trial.twin.compare_everything()
}

test "the longest rays in the largest cells give the model's answers" {
  size: CellSize = each(999_999, 1_000_000)
  sensor = each(point(min_coordinate, max_coordinate, min_coordinate), point(0, 0, 0))
  var trial = Trial(settings_for(size, max_coordinate, heavy), sensor, 0)
  ends = [
    point(max_coordinate, min_coordinate, max_coordinate),
    point(max_coordinate, min_coordinate + 1, max_coordinate - 1),
    point(-1 << 30, 1 << 30, -1 << 30),
    point(max_coordinate, 0, 0),
  ]
  trial.twin.add_scan(sensor, ends)
  for end in ends { trial.twin.compare_queries(sensor, end) }
  trial.twin.compare_everything()
}
