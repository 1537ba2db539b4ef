# Notes

## Open questions
- **Should one hit make a long-clear cell occupied?** The spec only says that a hit wins within
  one scan. The default weights say yes, since a person who steps into an aisle shouldn't be
  reported as clear. The cost is that one stray reading blocks a cell until the next ray through it.
- **Is unknown space an obstacle on a line?** The line stops there, and the answer says that the cell
  is unknown and not occupied. There's no query that looks through unknown space.
- **What are "the edges of unexplored space"?** Here, the free cells that share a face with an unknown
  cell, since those are places that a robot can go to see more.
- **What about a reading from beyond the sensor's range?** The spec gives no range, but one wild
  reading could otherwise fill memory. So the range is a setting. Such a ray clears space up to the
  range, and marks no obstacle.

## Rules that must always hold
1. Space that no ray has touched is never reported as clear.
2. One scan updates a cell once, however many of its rays reach that cell.
3. Within a scan, a hit outweighs any rays that pass through the same cell.
4. Merging uniform cubes never changes the answer to a query.
5. Evidence stays within its bounds, so the map can always change its mind.
6. A box or a line with an obstacle in it is never reported as clear.
7. No position or setting that the C++ program passes in can crash it, short of running out of memory.
