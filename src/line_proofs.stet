// Checks the definition of `crosses` against the points that a line really has.

part of line

// Whether the point that's `share / whole` of the way along the line is in the slab. As with any
// position, one on a face belongs to the higher cell.
spec fn Slab.has_point(self, share: Int, whole: Int) -> Bool {
  position = @from * whole + (@to - @from) * share
  @index * @cell_size * whole <= position < (@index + 1) * @cell_size * whole
}

// A check of `crosses` from the other side: no point of a line is in a cell that it leaves out.
pub proof fn no_point_is_missed(line: Line, cell: Cell, share: Int, whole: Int) {
  require 0 <= share <= whole, whole > 0
  require line.x(cell).has_point(share, whole),
    line.y(cell).has_point(share, whole),
    line.z(cell).has_point(share, whole)

  claim line.crosses(cell)

  // The point is in all three slabs at once, so each pair of them meets.
  slabs_meet(line.x(cell), line.y(cell), share, whole)
  slabs_meet(line.x(cell), line.z(cell), share, whole)
  slabs_meet(line.y(cell), line.z(cell), share, whole)
}

proof fn slabs_meet(a: Slab, b: Slab, share: Int, whole: Int) {
  require 0 <= share <= whole, whole > 0, a.cell_size == b.cell_size
  require a.has_point(share, whole), b.has_point(share, whole)

  claim a.is_reached() and b.is_reached() and a.meets(b)

  is_between_faces(a, share, whole)
  is_between_faces(b, share, whole)
}

proof fn is_between_faces(slab: Slab, share: Int, whole: Int) {
  require 0 <= share <= whole, whole > 0, slab.has_point(share, whole)

  spec entry = (slab.exit() - slab.cell_size) * whole
  spec position = slab.length() * share
  spec exit = slab.exit() * whole

  claim if slab.to >= slab.from { entry <= position < exit } else { entry < position <= exit }
  claim slab.is_reached()
}

// So a line that's clear one way is clear on the way back.
pub proof fn direction_changes_no_cell(line: Line, cell: Cell) {
  claim line.crosses(cell) == Line { ..line, from: line.to, to: line.from }.crosses(cell)

  // A tie is settled the same way from either end, on each pair of axes.
  slabs_meet_both_ways(line.x(cell), line.y(cell))
  slabs_meet_both_ways(line.x(cell), line.z(cell))
  slabs_meet_both_ways(line.y(cell), line.z(cell))
}

spec fn Slab.reversed(self) -> Slab { Slab { ..self, from: @to, to: @from } }

proof fn slabs_meet_both_ways(a: Slab, b: Slab) {
  require a.cell_size == b.cell_size

  claim a.meets(b) == a.reversed().meets(b.reversed())
}

// `share / whole` of the way along a line.
pub spec data Time { share: Int, whole: Int }

// Whether the line is in the slab or on one of its faces at this time.
spec fn Slab.touches(self, time: Time) -> Bool {
  position = @from * time.whole + (@to - @from) * time.share
  @index * @cell_size * time.whole <= position <= (@index + 1) * @cell_size * time.whole
}

spec fn Line.touches(self, cell: Cell, time: Time) -> Bool {
  time.is_valid() and @x(cell).touches(time) and @y(cell).touches(time) and @z(cell).touches(time)
}

spec fn Time.is_valid(self) -> Bool { 0 <= @share <= @whole and @whole > 0 }

// Nor does `crosses` allow too much: some point of the line is in the cell, or on its surface.
pub proof fn crossed_cell_is_touched(line: Line, cell: Cell) {
  require line.crosses(cell)

  claim any time: Time { line.touches(cell, time) }

  spec x = line.x(cell)
  spec y = line.y(cell)
  spec z = line.z(cell)
  spec start = Time { share: 0, whole: 1 }
  spec in_x = x.entered(start)
  spec in_y = y.entered(in_x)
  spec in_z = z.entered(in_y)
  stays_in(x, y, start)
  stays_in(x, z, start)
  stays_in(y, x, in_x)
  stays_in(y, z, in_x)
  stays_in(z, x, in_y)
  stays_in(z, y, in_y)

  // When the line enters the last of the three slabs, it has left none of them.
  is_touched(x, in_z)
  is_touched(y, in_z)
  is_touched(z, in_z)
}

spec fn Slab.is_entered(self, time: Time) -> Bool {
  (@exit() - @cell_size) * time.whole <= @length() * time.share
}

spec fn Slab.is_left(self, time: Time) -> Bool { @exit() * time.whole < @length() * time.share }

// The first time, from this one on, at which the line has entered the slab.
spec fn Slab.entered(self, time: Time) -> Time {
  if @is_entered(time) { time } else { Time { share: @exit() - @cell_size, whole: @length() } }
}

// Waiting for the line to enter one slab doesn't take it out of another that meets it.
proof fn stays_in(a: Slab, b: Slab, time: Time) {
  require time.is_valid(), a.is_reached(), b.is_reached()
  require a.cell_size == b.cell_size, a.meets(b) or b.meets(a)

  spec next = a.entered(time)

  claim next.is_valid() and a.is_entered(next) and (a.is_left(time) or not a.is_left(next))
  claim b.is_left(time) or not b.is_left(next)
  claim if b.is_entered(time) { b.is_entered(next) }

  prove time.share * next.whole <= next.share * time.whole
  prove b.length() * time.share * next.whole <= b.length() * next.share * time.whole
}

proof fn is_touched(slab: Slab, time: Time) {
  claim if slab.is_entered(time) and not slab.is_left(time) { slab.touches(time) }
}
