# Notes

## Open questions
- **Should one hit make a long-clear cell occupied?** The spec only says that a hit wins within
  one scan. The default weights say yes, since a person who steps into an aisle shouldn't be
  reported as clear. The cost is that one stray reading blocks a cell until the next ray through it.
- **Is unknown space an obstacle on a line?** The line stops there, and the answer says that the cell
  is unknown and not occupied. There's no query that looks through unknown space.
- **What are "the edges of unexplored space"?** Here, the free cells that share a face with an unknown
  cell, since those are places that a robot can go to see more.
- **What about a reading from beyond the sensor's range?** The spec gives no range, but one wild
  reading could otherwise fill memory. So the range is a setting. Such a ray clears space up to the
  range, and marks no obstacle.

## Rules that must always hold
1. Space that no ray has touched is never reported as clear.
2. One scan updates a cell once, however many of its rays reach that cell.
3. Within a scan, a hit outweighs any rays that pass through the same cell.
4. Merging uniform cubes never changes the answer to a query.
5. Evidence stays within its bounds, so the map can always change its mind.
6. A box or a line with an obstacle in it is never reported as clear.
7. No position or setting that the C++ program passes in can crash it, short of running out of memory
   or stack.
8. Every call ends.

## Other rules
- A cell is occupied if its evidence is 0 or more. A cell that a ray has touched never becomes unknown again.
- A hit wins only within its scan. Later scans that pass through the cell and hit nothing there can
  clear it, as can happen to a thin pole, or to a floor that rays graze.
- A point on the face between two cells belongs to the higher one, and a box includes its own faces.
  Its two corners can be given in any order.
- A line that meets an edge or a corner of a cell exactly goes round it through a cell that it touches
  there, so it can't slip through a diagonal wall. The same goes for a scan's rays.
- Range is measured from the center of the sensor's cell to the center of the other cell.
- A point in the sensor's own cell is a hit there, and a scan with no points changes nothing.
- Any 32-bit position is valid, and space past those is unknown.
- A cell's center is rounded down to a whole millimeter. If an outermost cell's center is past the last
  valid position, the nearest one stands for that cell.
- Lists come block by block in Morton order, and within a block by z, then y, then x.
