// Says in what order cells are listed. It depends only on where they are, and not on any tree, so
// merging can't change it. The lists in survey.stet are proved against this.

import ./grid { Cell, block_size, corner_of }
import ./region { Region, world }

pub spec fn comes_before(a: Cell, b: Cell) -> Bool { comes_before_in(world, a, b) }

// A cube is listed octant by octant, and a block by z, then y, then x.
pub spec fn comes_before_in(region: Region, a: Cell, b: Cell) -> Bool {
  decreases region.size

  if region.size == block_size { return a.is_before(b.x, b.y, b.z) }

  (first, second) = (region.octant_of(a), region.octant_of(b))
  if first == second { comes_before_in(region.child(first), a, b) } else { first < second }
}

pub spec fn is_ordered(cells: [Cell]) -> Bool {
  every j in 0..cells.size {
    every i in 0..j { comes_before(cells[i], cells[j]) }
  }
}

// Two cells never each come before the other. So none comes before itself, and an ordered list has
// no repeats.
pub proof fn order_is_strict(region: Region, a: Cell, b: Cell) {
  claim not (comes_before_in(region, a, b) and comes_before_in(region, b, a))
  decreases region.size

  if region.size > block_size { order_is_strict(region.child(region.octant_of(a)), a, b) }
}

pub proof fn ordered_cells_differ(cells: [Cell]) {
  require is_ordered(cells)

  claim cells.strictly_sorted(comes_before)

  prove every a: Cell {
    every b: Cell { not (comes_before(a, b) and comes_before(b, a)) }
  } by {
    order_is_strict(world, a, b)
  }
}

pub proof fn order_within_block(region: Region, a: Cell, b: Cell) {
  claim if corner_of(a) == corner_of(b) {
    comes_before_in(region, a, b) == a.is_before(b.x, b.y, b.z)
  }

  decreases region.size

  if region.size > block_size {
    prove if corner_of(a) == corner_of(b) { region.octant_of(a) == region.octant_of(b) }
    order_within_block(region.child(region.octant_of(a)), a, b)
  }
}
