# Reviews

## 2027-01-08, at 3d70907

**No bug found.** The gaps below all follow the stated rules, but could hurt a user.

### What was tried
Everything ran from C++, against a release of the library.

- 90,000 random scans, clearings, joins, loads and saved parts, against a new model with its own line walk and
  its own writer of FORMAT.md. The bytes and all five queries matched after each step. The inputs had cells
  of 1 mm to 1 km, the ends of the 32-bit range, many exact ties, merged cubes and joins of unequal bounds.
- 547,000 altered saves with a correct checksum. Each was refused, or loaded and saved to the same bytes.
  A shorter run of both, with the caller under ASan and UBSan, was clean.
- Maps made and freed on different threads, 100,000 short threads, 300 reader threads, a fork, a fiber, a 256 KB
  stack, and thousands of loads and refused loads. Nothing crashed, and memory stayed level.
- One full-size scan, shuffled and moved up to 2,000 km. Shuffling gave the same bytes in twice the time, and
  moving didn't change the time. README.md's examples print what it says.

### For the owner to decide
Worst first. Settings are the defaults unless given. A position given only by x has y = z = 50, and the
sensor is at x = 50 unless given.

1. **Grazing rays can clear a real pallet while a robot drives toward it.** To
   `warehouse::build(40000, 12000, 6000)`, add an empty pallet from (15030, -470, -20) to (16230, 530, 124).
   Scan with 128 x 1024 beams from (1030, 30, 530), and again after each 100 mm along x. A truck's box, from
   (14000, -600, 100) to (17000, 600, 1800), overlaps the pallet's top 24 mm. It's `occupied` after scan 58,
   but `free` after scans 59 to 63, though each of those has 20 or more points on the pallet.
   README.md's "1 in 1,000" for such cells was also the best case tried. That run leaves 957 of 918,006 hit
   cells free, but with every position moved 70 mm along each axis it leaves 43,612 of 908,954, or 1 in 21.
   Should a grazing ray count for less, or should callers be told to leave a margin?
2. **One false reading opens space behind a wall.** A scan with points at x = 2050 and x = 9050, as a
   reflection might give, makes 2150 to 8950 free, since only an out-of-range ray stops at a hit. And after a
   scan of x = 2050, a scan of just x = 99050 makes 2150 to 30050 free. Four of those clear the wall too.
3. **Clearing a box may not open the bay.** To `warehouse::build(24000, 12000, 6000)`, add a load from
   (6030, -470, 130) to (7230, 530, 1630). Scan once from (1030, 30, 1530) with 16 x 1024 beams over 30 degrees,
   and clear that box. It reads `unknown`, as do 2,109 of its 2,288 cells, and 932 still do after 50 scans of the
   empty bay from there. The ticket says that they become free, and SPEC.md forbids it. This is NOTES.md's question.
4. **Some accepted settings hide a new obstacle.** With `min_evidence` at -5, scan x = 3050 five times and then
   x = 2050 once. That cell is at -2, and the line from 50 to 2950 is clear.
5. **Small inputs can take gigabytes,** and running out aborts the host. On a 42-byte map that's all free, in
   1 mm cells, `occupied_cells` from (0, 0, 0) to (2999, 2999, 2999) took 58 s and 2.5 GB, with nothing to list.
   With the range at `INT32_MAX`, a scan from (0, 0, 0) of the one point (`INT32_MAX`, 0, 0) took 3.1 GB.

Also seen, just as README.md warns: joining an older map brings a cleared obstacle back, a ray through an exact
edge frees the cell that it goes round by, and the process aborts on a 128 KB stack or a self-join in C.

## 2027-01-08, a second review, at 269f3eb

**One bug found,** in what a C++ caller sees.

### Bug: in C++20 and later, unknown space can compare as clearer than free space
**Input.** Build this as README.md says, but with `-std=c++20` or `-std=c++23` (g++ 12.2):

```cpp
using octree::State;
octree::OccupancyMap map;
map.add_scan({50, 50, 50}, {{2050, 50, 50}});
const State seen = map.box_state({50, 50, 50}, {1950, 50, 50});      // Free.
const State hidden = map.box_state({3050, 50, 50}, {3950, 50, 50});  // Unknown, behind the wall.
const std::optional<State> cached = hidden;
```

| Expression | Right answer | What it gave |
|-|-|-|
| `cached <= State::free` | false | true |
| `std::min(std::pair(seen, 1), std::pair(hidden, 2))`, the better route | the free one | the unknown one |
| `std::max` of the same two, a route's worst leg | the unknown one | the free one |
| `(hidden <=> seen) < 0` | false | true |

Tuples, arrays and vectors of states also put unknown before free. With `-std=c++17`, those and the first three
rows are right. A bare `hidden <= seen` is right in all three standards, and `-Wall -Wextra` gives no warning.

**Why.** README.md says "In C++, states compare as `free < unknown < occupied`", and NOTES.md's rule 1 says that
untouched space is never mistaken for clear by a plain comparison. README.md's command has `-std=c++17`, but
nothing refuses a later standard or warns of one. So a planner that's right today would choose the way behind
the wall once its build moves to C++20.

### What else was tried
Everything ran from C++, against a release, and none of it showed a fault.

- One fixed run of all the calls, on 300 random maps, gave the same answers and bytes in each case below. It had
  null and empty inputs, unaligned bytes, and buffers that end at an unreadable page.
  - With the library's code for older processors, and under Valgrind, which found no bad access or leak.
  - Built at `-O0`, with LTO, statically, as C++23 and with TSan on the caller, and as a plugin.
  - Before and after `main`, in a thread's destructor, with no file descriptors left, under constant signals,
    on a main stack of 1 MB, and on fibers beside or inside a thread's stack.
- Plugins loaded and unloaded 300 times while they edited their host's map, and four threads racing to make a
  process's first scan, 3,000 times.
- A save of 4.4 GB. It loaded, saved to the same size and checksum, and was refused with a byte changed past 4 GiB.
- The full-size warehouse, cut into 496 parts off the grid and joined in random order. The bytes were the same.
  Joining a part that was saved before its box was cleared also undid that clearing exactly.
- 12,000 noisy 16-beam scans with 240 clearings, which stayed at 47 MB and 11 to 12 ms a scan. One scan of
  8 million points took 3.2 s, and a million copies of a point gave the same map as one.

### For the owner to decide
1. **Clearing can free an obstacle that's up to a cell outside the box.** Scan (2099, 50, 50) from (50, 50, 50),
   and clear from (1000, 0, 0) to (2000, 99, 99). The line to that point is then clear, though it's 99 mm outside
   the box. The ticket asks for whole cells, but README.md warns only of a rack "that's in the box".
2. **README.md's "a billion cells take about a second and 100 MB" doesn't hold for a thin box.** On a map that's
   all free, in 1 mm cells, `occupied_cells` from (0, 0, 0) to (31622, 31622, 0) took 1.3 s and 718 MB. To
   (999999999, 0, 0), it took 10 s and 5.7 GB. Each box has a billion cells, and nothing to list.
