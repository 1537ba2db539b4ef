# Notes

## Open questions
- **Should a zeroed answer of `first_obstacle` mean unknown too?** It returns nothing for a clear line, so
  a `std::optional<Obstacle>` or an `octree_ObstacleOrNone` that a caller never filled in reads as clear.
  That's the one exception to rule 1, and README.md warns of it. Returning an `Obstacle` whose state is
  `free` would end it, but every caller of `first_obstacle` would have to be edited.

## Rules that must always hold
1. Space that no ray has touched is never reported as clear, nor mistaken for it by a plain comparison
   or a zeroed value.
2. One scan updates a cell once, however many of its rays reach that cell.
3. Within a scan, a hit outweighs any rays that pass through the same cell.
4. Merging uniform cubes never changes the answer to a query.
5. Evidence stays within its bounds, so the map can always change its mind.
6. A box or a line with an occupied or unknown cell in it is never reported as clear.
7. No position or setting that the C++ program passes in can crash it, short of running out of memory
   or stack.
8. Every call ends.
9. Every point no farther than the range from the sensor is a hit in its scan.
10. An out-of-range ray clears nothing past a cell that its own scan hits, whatever the order of the points.

## Other rules
- A cell is occupied if its evidence is 0 or more. A cell that a ray has touched never becomes unknown again.
- A point on the face between two cells belongs to the higher one, and a box includes its own faces.
  Its two corners can be given in any order.
- A line that meets an edge or a corner of a cell exactly goes round it through a cell that it touches
  there, so it can't slip through a diagonal wall. The same goes for a scan's rays, so that cell can
  become free with no part of the ray inside it.
- A point in the sensor's own cell is a hit there, and a scan with no points changes nothing.
- Any 32-bit position is valid, and space past those is unknown.
- A cell's center is rounded down to a whole millimeter. If an outermost cell's center is past the last
  valid position, the nearest one stands for that cell.
- Lists come block by block in Morton order, and within a block by z, then y, then x.
