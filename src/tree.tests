import ./grid { Point }
import ./model { cell, point }
import ./scan { Sensor }

const weights = Weights { hit: 3, pass: 1, lowest: -3, highest: 6 }

fn Tree.add_points(edit self, from: Point, points: [Point]) {
  @add(Scan(Sensor { position: from, range: 1000 }, points, 1), weights)
}

fn Node.leaf_count(self) -> Int {
  match self {
    :uniform(evidence) => Int(evidence is not none)
    :block(_) => 1
    :split(children) => children.sum(child => child.leaf_count())
  }
}

test "a scan changes the cells that it marked, and no others" {
  var tree = Tree()
  tree.add_points(point(-1, 0, 0), [point(1, 0, 0)])
  expect [-2, -1, 0, 1, 2].map(x => tree.evidence_at(cell(x, 0, 0))) == [none, -1, -1, 3, none]
  expect tree.evidence_at(cell(0, 1, 0)) == none
}

test "equal cells merge, split when one changes, and merge again" {
  solid = model.box_cells(point(0, 0, 0), point(15, 15, 15), 1).map(at => point(at.x, at.y, at.z))
  var tree = Tree()
  tree.add_points(point(0, 0, 0), solid)
  expect tree.root.leaf_count() == 1

  tree.add_points(point(5, 5, 5), [point(5, 5, 5)])
  expect tree.root.leaf_count() == 8
  expect tree.evidence_at(cell(5, 5, 5)) == 6 and tree.evidence_at(cell(5, 5, 4)) == 3

  tree.add_points(point(0, 0, 0), solid)
  expect tree.root.leaf_count() == 1
}

test "the tree has room for the farthest cells" {
  far = each(-2_147_483_648, 2_147_483_647)
  var tree = Tree()
  tree.add_points(point(far, far, far), [point(far, far, far)])
  expect tree.evidence_at(cell(far, far, far)) == 3 and tree.root.leaf_count() == 1
}
