# Notes

## Rules that must always hold
1. Space that no ray has touched is never reported as clear, and nor is a box or a line with an occupied or
   unknown cell in it. A zeroed value never reads as clear. In C++17, C++20 and C++23, unknown space never
   compares as clearer than free space, or as equally clear, whether the states are bare, held in a standard
   type or compared three-way. The one exception is that `first_obstacle` returns nothing for a clear line,
   so an answer that a caller never filled in reads as clear.
2. One scan updates a cell once, however many of its rays reach that cell, and a hit outweighs any rays
   that pass through.
3. Every point no farther than the range from the sensor is a hit in its scan.
4. An out-of-range ray clears nothing past a cell that its own scan hits, whatever the order of the points.
5. Evidence stays within its bounds, so the map can always change its mind.
6. Merging uniform cubes never changes the answer to a query. Each list gives exactly its cells, once each
   and in one fixed order.
7. A list's time and memory may grow with the map's saved size and the list's length, but not with the size of
   a merged cube. So on a map that saves to few bytes, a short list is quick and small, for any box.
8. A saved map loads back exactly, and two maps with the same settings and the same evidence in each cell
   save to the same bytes. Loading accepts only bytes that saving could give, so none give a map that breaks
   another of these rules.
9. A saved part says nothing about any cell outside its box.
10. A join never loses an obstacle, and a cell is free afterward only if one map had it free and neither
    had it occupied.
11. Clearing a box gives its occupied cells the evidence -1, and changes no other cell and no setting. So none
    of its cells is occupied afterward, its unknown cells stay unknown, and clearing it again changes nothing.
12. Every call ends, and no position, setting or bytes that the C++ program passes in can crash it, short of
    running out of memory or stack.

## Other rules
- A cell that a ray has touched never becomes unknown again.
- A point on the face between two cells belongs to the higher one.
- A line that meets an edge or a corner of a cell exactly goes round it through a cell that it touches
  there, as a scan's ray does. So it can't slip through a diagonal wall.
- A point in the sensor's own cell is a hit there, and a scan with no points changes nothing.
- Any 32-bit position is valid, and space past those is unknown. Bytes that give evidence to a cell with no
  valid position are refused as damaged.
- A cell's center is rounded down to a whole millimeter. If an outermost cell's center is past the last
  valid position, the nearest one stands for that cell.
- Lists come block by block in Morton order, and within a block by z, then y, then x.
- If several settings are out of range, the refusal names the first, in the order of their fields.
- Bytes that don't begin with the whole signature are not a saved map. The checksum is tested before the
  version, so a version that was changed by accident is damage, and any other but 1 is unknown.
