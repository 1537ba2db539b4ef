import ./grid { Point }
import ./model { Near, cell, point }

fn cells(from: Point, to: Point, cell_size: CellSize) -> List<Cell> {
  var walk = Walk(Line { from, to, cell_size }), seen: List<Cell> = [walk.cell]
  while not walk.is_done() {
    walk.step()
    seen.push(walk.cell)
  }

  seen
}

test "a line inside one cell has only that cell" {
  expect cells(point(1, 2, 3), point(9, 9, 0), 10) == [cell(0, 0, 0)]
  expect cells(point(-1, -10, -11), point(-1, -10, -11), 10) == [cell(-1, -1, -2)]
}

test "a line has each cell that it clips" {
  expect cells(point(5, 5, 5), point(25, 14, 5), 10)
    == [cell(0, 0, 0), cell(1, 0, 0), cell(1, 1, 0), cell(2, 1, 0)]
}

test "a line through a corner goes round it by faces" {
  expect cells(point(5, 5, 5), point(15, 15, 15), 10)
    == [cell(0, 0, 0), cell(1, 0, 0), cell(1, 1, 0), cell(1, 1, 1)]
}

test "a line along a face stays in the higher cells" {
  expect cells(point(10, 0, 0), point(-10, 0, 0), 10)
    == [cell(1, 0, 0), cell(0, 0, 0), cell(-1, 0, 0)]
}

test "the longest line doesn't overflow" {
  (least, most) = (i32.min_value(), i32.max_value())
  seen = cells(point(least, most, least), point(most, least, most), 1_000_000)
  expect seen.size == 3 * 4295 + 1
  expect seen.last() == cell(2147, -2148, 2147)
}

type SmallCell = Int where 1 <= it <= 7

test "a walk has the model's cells, and each is beside the one before" (
  from: Near,
  to: Near,
  size: SmallCell,
) {
  seen = cells(from.point(), to.point(), size)
  expect seen == model.line_cells(from.point(), to.point(), size)
  for i in 1..seen.size {
    (a, b) = (seen[i - 1], seen[i])
    expect (a.x - b.x).abs() + (a.y - b.y).abs() + (a.z - b.z).abs() == 1
  }
}

test "a walk backward has the same cells" (from: Near, to: Near, size: SmallCell) {
  expect cells(from.point(), to.point(), size) == cells(to.point(), from.point(), size).reversed()
}
