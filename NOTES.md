# Notes

## Open questions
- **Should rays that graze a surface clear it?** A hit wins only within its scan, so later rays through
  the empty part of a cell can clear it, as with a floor, a wall or a thin pole. In README.md's warehouse,
  where nothing moves, about 1 in 1,000 of the cells that were hit end up free. A higher `max_evidence`
  or `hit_weight` makes that take longer, and also keeps an obstacle longer after it has gone.
- **Should one hit make a long-clear cell occupied?** The spec only says that a hit wins within
  one scan. The default weights say yes, since a person who steps into an aisle shouldn't be
  reported as clear. The cost is that one stray reading blocks a cell until the next ray through it.
  Settings in which `hit_weight + min_evidence` is negative are accepted, and with them a cell can be
  free just after a hit. They could be refused.
- **Is unknown space an obstacle on a line?** The line stops there, and the answer says that the cell
  is unknown and not occupied. There's no query that looks through unknown space.
- **What are "the edges of unexplored space"?** Here, the free cells that share a face with an unknown
  cell, since those are places that a robot can go to see more.
- **Has a ray touched a cell if it meets only its edge or corner?** Here it has, for the cell that it goes
  round by (see below), so that cell can become free with no part of the ray inside it. If it hadn't, a line
  along that very ray would stop there as unknown.
- **Should a scan that needs too much memory be refused?** Now it aborts the process. The spec gives no
  budget, and a limit on the settings would also refuse small cells in a small room, which are cheap.

## Rules that must always hold
1. Space that no ray has touched is never reported as clear, nor mistaken for it by a plain comparison
   or a zeroed value.
2. One scan updates a cell once, however many of its rays reach that cell.
3. Within a scan, a hit outweighs any rays that pass through the same cell.
4. Merging uniform cubes never changes the answer to a query.
5. Evidence stays within its bounds, so the map can always change its mind.
6. A box or a line with an occupied or unknown cell in it is never reported as clear.
7. No position or setting that the C++ program passes in can crash it, short of running out of memory
   or stack.
8. Every call ends.
9. Every point no farther than the range from the sensor is a hit in its scan.
10. An out-of-range ray clears nothing past a cell that its own scan hits, whatever the order of the points.

## Other rules
- A cell is occupied if its evidence is 0 or more. A cell that a ray has touched never becomes unknown again.
- A point on the face between two cells belongs to the higher one, and a box includes its own faces.
  Its two corners can be given in any order.
- A line that meets an edge or a corner of a cell exactly goes round it through a cell that it touches
  there, so it can't slip through a diagonal wall. The same goes for a scan's rays.
- A point in the sensor's own cell is a hit there, and a scan with no points changes nothing.
- Any 32-bit position is valid, and space past those is unknown.
- A cell's center is rounded down to a whole millimeter. If an outermost cell's center is past the last
  valid position, the nearest one stands for that cell.
- Lists come block by block in Morton order, and within a block by z, then y, then x.
