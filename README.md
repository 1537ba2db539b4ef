# Occupied Space Octree

This library builds a sparse 3D map from laser scans, for a program in C++ or C. It divides space into small
cubes, called cells, and knows each one as free, occupied or unknown.

Your program keeps the driver and the viewer. It passes in where the sensor was and the points that it
measured, and asks whether a box or a line is clear, and where the unexplored space begins. A map can
be saved as bytes, loaded again, and joined with another, and an operator can clear a box in it.

The map's main rules are [proved](#whats-proved) for every input, such as that a scan frees only cells that its
rays touch. The C and C++ interfaces, the speed and the memory are [only tested](#whats-only-tested).

**Before a vehicle relies on a map, read [When space can wrongly read as free](#when-space-can-wrongly-read-as-free)
and [When a call can abort](#when-a-call-can-abort).**

## Make your first map

You need `stet` and a compiler for C++17 or later. Save this program as first.cpp, in the project's top folder.

```cpp
#include <cstdio>

#include "occupancy_map.hpp"

int main() {
  octree::OccupancyMap map;  // Cells of 10 cm, and a range of 30 m.

  // A sensor that's 1 m up measures two points, 5 m along x and 3 m along y.
  map.add_scan({0, 0, 1000}, {{5000, 0, 1000}, {0, 3000, 1000}});

  if (map.box_state({0, 0, 1000}, {4000, 50, 1050}) == octree::State::free) {
    std::puts("The first 4 m are clear.");
  }
  if (auto obstacle = map.first_obstacle({0, 0, 1000}, {9000, 0, 1000})) {
    std::printf("The line stops at x = %d.\n", obstacle->center.x);
  }
}
```

In that folder, build the library, and then compile and run the program. The first build takes a few minutes,
since it also proves and tests the library.

```sh
stet release --lib c octree.stet -o dist/c
c++ -std=c++17 -O2 -I dist/c -I hosts/cpp first.cpp dist/c/liboctree.a -pthread -o dist/first
dist/first
```

The program prints these two lines. 5050 is the center of the cell that has the first point.

```text
The first 4 m are clear.
The line stops at x = 5050.
```

The demo is a larger example. It drives a simulated lidar down a warehouse aisle, and prints a floor plan and
the answers to some queries.

```sh
c++ -std=c++17 -O2 -I dist/c hosts/cpp/demo.cpp dist/c/liboctree.a -pthread -o dist/demo
dist/demo
```

## Use the library

### The calls

Positions are whole millimeters in the warehouse's frame, so the driver has to move its points into that
frame. A box is given by any two opposite corners, in either order, and it includes its own faces.

| Call | What it does |
|-|-|
| `OccupancyMap(settings)` | Makes an empty map, or throws `std::invalid_argument`. Start from `default_settings()`, and change the cell size, the range, or the evidence's weights and bounds |
| `settings()` | The map's six settings |
| `add_scan(sensor, points)` | Adds evidence for an obstacle at each point, and for empty space on the way there. Returns how many points were out of range |
| `box_state(corner, opposite)` | `occupied` if any cell of the box is, or else `unknown` if any is, or else `free` |
| `first_obstacle(from, to)` | The first cell on the line that's occupied or unknown, or nothing if the line is clear |
| `frontier(corner, opposite)` | The centers of the free cells in the box that share a face with an unknown cell |
| `occupied_cells(corner, opposite)` | The centers of the occupied cells in the box, for drawing |
| `evidence_at(point)` | Whether the cell `is_known`, and the `value` of its evidence, which is negative if it's free, and 0 if it's unknown |
| `save()` | The settings and every cell's evidence, as bytes. FORMAT.md gives their form |
| `save_part(corner, opposite)` | The same for just the box's cells, with all else unknown |
| `OccupancyMap::load(bytes)` | Makes the map that was saved, or throws `LoadError`, whose `reason()` is `not_a_map`, `unknown_version` or `damaged` |
| `join(other)` | Brings in another map's evidence, or throws `std::invalid_argument` if the cell sizes differ |
| `clear_box(corner, opposite)` | Makes the occupied cells in the box free, and leaves its unknown cells unknown |

These are in hosts/cpp/occupancy_map.hpp, which wraps the plain C interface in dist/c/octree.h. NOTES.md has
the finer rules, such as the order of a list.

### Evidence and states

A cell is unknown until a ray touches it. From then on it has *evidence*, a whole number that starts from 0.
The cell is free while that's negative, and occupied while it's 0 or more. A scan updates a cell once, and a
hit outweighs any rays of that scan that pass through.

| Setting | Default | What it is |
|-|-|-|
| `cell_size` | 100 | The edge of a cell, in millimeters |
| `range` | 30,000 | How far the sensor's readings are believed, in millimeters |
| `hit_weight` | 3 | The evidence that a hit adds |
| `pass_weight` | 1 | The evidence that a passing ray takes away |
| `min_evidence` | -3 | The least evidence that a cell can have |
| `max_evidence` | 6 | The most evidence that a cell can have |

To ask whether a point is clear, write `box_state(point, point) == State::free`. The answer of
`evidence_at` can't be compared with a number, so read its fields:

```cpp
const octree::Evidence evidence = map.evidence_at({2050, 50, 50});
if (evidence.is_known) {
  std::printf("%d\n", evidence.value);
} else {
  std::puts("unknown");
}
```

A zeroed `State` or `Evidence` is unknown. In C++17, C++20 and C++23, states compare as
`free < unknown < occupied`. That holds by `<=>` too, and in an optional, a pair, a tuple, an array, a vector
or a variant. It [doesn't hold in C](#reading-an-answer).

### The sensor's range

A point is in range, and so a hit, if it's no farther than the range from the sensor, or if its cell's
center is no farther than that from the center of the sensor's cell. Rays clear only the cells that are
in range by the second measure.

A point that's out of range is counted, and marks no obstacle. Its ray stops at the first cell that the
same scan hits, even the sensor's own. A cell that's occupied only from earlier scans doesn't stop it,
so an obstacle that has left an open hall still clears.

### Save, load and join

This program saves one robot's map to a file, and joins it into another's. Compile it as you did the first.

```cpp
#include <cstdio>
#include <fstream>
#include <iterator>

#include "occupancy_map.hpp"

int main() {
  octree::OccupancyMap hall;
  hall.add_scan({0, 0, 1000}, {{5000, 0, 1000}});

  const std::vector<std::uint8_t> saved = hall.save();
  std::ofstream out("hall.map", std::ios::binary);
  out.write(reinterpret_cast<const char *>(saved.data()), saved.size());
  out.close();
  if (!out) return 1;

  // Another robot, whose positions are in the same frame.
  octree::OccupancyMap map;
  map.add_scan({0, 0, 1000}, {{9000, 0, 1000}});

  std::ifstream in("hall.map", std::ios::binary);
  if (!in) return 1;
  const std::vector<std::uint8_t> bytes(std::istreambuf_iterator<char>(in), {});
  try {
    map.join(octree::OccupancyMap::load(bytes));
  } catch (const std::exception &error) {  // A LoadError, or cells of another size.
    std::puts(error.what());
    return 1;
  }

  if (auto obstacle = map.first_obstacle({0, 0, 1000}, {9000, 0, 1000})) {
    std::printf("%d\n", obstacle->center.x);  // 5050, which only the first robot saw.
  }
}
```

Two maps with the same settings and the same evidence in each cell give the same bytes, on any machine.
Loading refuses all bytes that saving couldn't give.

In a join, a cell that only one map knows takes that evidence, and one that both know takes the higher. So
an obstacle in either map stays until later scans clear it. The map keeps its own settings, and evidence
past its bounds becomes the nearer bound. Joining a map with itself changes nothing in C++, but
[aborts in C](#when-a-call-can-abort).

### Clear a box

A pallet that has been taken away stays on the map until enough rays pass through it. An operator who can
see that it's gone can clear a box round it, but should first see [what else will go](#clearing-and-loading).

```cpp
octree::OccupancyMap map;
map.add_scan({50, 50, 50}, {{2050, 50, 50}});
map.clear_box({1900, 0, 0}, {2199, 99, 99});
std::printf("%d\n", map.evidence_at({2050, 50, 50}).value);     // -1, where the pallet was.
std::printf("%d\n", map.evidence_at({2150, 50, 50}).is_known);  // 0, since no ray got behind it.
```

Each occupied cell in the box gets the evidence -1, so one hit blocks it again whatever the settings. A cell
that's already free keeps its evidence.

- **Unknown cells stay unknown,** since space that no ray has touched is never reported as clear. So if the
  pallet always hid some cells, the box is `unknown` afterward, and a line stops at them. One passing ray is
  enough to free each.
- **Joining an older map can bring the obstacle back.** The map doesn't remember the box, and a join keeps
  every obstacle that either map has. Clear the box in that map too, or again after the join.

### Threads

Several threads can query or save one map, or join it into maps of their own, but not during its `add_scan`,
`join` or `clear_box`.

### The order of the headers

The two headers can be included in either order. But octree.h hides its types if it comes first, and g++
then warns about any class of yours that has a `Point` or `Settings` field. To avoid that, include
occupancy_map.hpp first, or compile with `-DSTET_HIDES_NOTHING`.

## When space can wrongly read as free

### Scans

- **Rays that graze a surface may clear it.** A hit wins only within its scan, so later rays through the
  empty part of a cell can clear a floor, a wall or a thin pole. In the [test warehouse](#a-warehouse), where
  nothing moves, from about 1 in 1,000 to 1 in 20 of the cells that were hit end up free, depending on where its
  surfaces fall in their cells. With scans 10 cm apart and not 2 m, it can be 1 in 6. A higher
  `max_evidence` or `hit_weight` makes that take longer, and also keeps an obstacle longer after it has gone.
- **A false reading clears space, so the driver must drop invalid points.** If it's in range, its ray even goes
  on past a wall that the same scan hits. If it's out of range, its ray still clears space until it meets a
  hit of its own scan.
- **One hit blocks a cell by default, but not with all settings.** If `hit_weight + min_evidence` is
  negative, a cell can be free just after a hit. Such settings are accepted, since they filter noise.
- **A ray that meets an edge or a corner exactly** clears the cell that it goes round by.

**Widen a vehicle's box by at least a cell on every side, underneath too,** since grazing rays can clear the
cells at an obstacle's surface. As a 128-beam robot neared an empty pallet, a box that overlapped the
pallet's top 24 mm read `free` after five scans in a row, and one that reached a cell lower never did.
**Choose cells small enough for the vehicle's ground clearance,** so that the widened box stays out of the
floor's cells. On a level floor, that's at most half the clearance. This helps, but it guarantees nothing.

### Clearing and loading

**Clearing frees whatever is in the box,** including any floor or rack, or an obstacle that hasn't really gone.

**Clearing takes whole cells, so it reaches up to a cell past each face of the box.** A box that stops 10 mm
short of a rack can clear the rack's face. `occupied_cells` with the same corners lists exactly the cells that
will go, so show those to the operator first:

```cpp
octree::OccupancyMap map;
map.add_scan({50, 50, 50}, {{2099, 50, 50}});  // A rack, 99 mm past the box.
const octree::Point corner{1000, 0, 0}, opposite{2000, 99, 99};
for (const octree::Point center : map.occupied_cells(corner, opposite)) {
  std::printf("%d, %d, %d\n", center.x, center.y, center.z);  // 2050, 50, 50, which is the rack's cell.
}
// Call map.clear_box(corner, opposite) only if all of those should go.
```

A scan or a join in between can add to those cells, so list them again after one.

**Load maps only from a source that you trust.** The checksum only shows damage, and anyone can make valid bytes
that call any space free.

### Reading an answer

- **A `std::optional<Obstacle>` that you haven't filled in reads as clear,** since `first_obstacle` returns
  nothing for a clear line. Start one from `Obstacle{}`. A line itself stops at unknown space, and no query
  looks through it.
- **In C, test a state for `== octree_State_free`.** States are plain numbers there, with 0 for unknown, 1 for
  free and 2 for occupied, so `<=` would take unknown space for clear.

## When a call can abort

Each of these aborts the whole process.

- **A call runs out of memory.** No scan, box or saved map is refused for its size. `add_scan`, `frontier`,
  `occupied_cells`, `load`, `save_part` and `clear_box` can each take gigabytes, as the next section shows.
- **A call runs out of stack.** A stack of 1 MB is enough for any call, and 128 KB isn't. A release works out
  the most that a call can need, and puts it in octree.h as `octree_stet_deepest_stack`, now 160 KB. Each
  recursion checks what's left at run time.
- **A C program joins a map with itself,** by passing one handle as both maps. Skip that call, as the C++
  wrapper does.

## Time and memory

The tree's smallest nodes are blocks of 8 x 8 x 8 cells, at a byte for each cell. A block, or any larger
cube, whose cells all have the same evidence is merged into one value.

### A warehouse

hosts/cpp/full_size.cpp maps a 100 x 40 x 8 m warehouse in 10 cm cells, from 50 scans of 131,072
points each. On one core, that takes about:

| The map | A scan | A box of 1 x 1 x 2 m | A line of 100 m | The whole frontier |
|-|-|-|-|-|
| 46 MB | 85 ms | 3 µs | 10 µs | 0.3 s |

| Its bytes | Saving it | Saving most of it as a part | Loading it | Joining it |
|-|-|-|-|-|
| 8.2 MB | 70 ms | 75 ms | 160 ms | 75 ms |

| Clearing a pallet's box | Clearing all of it |
|-|-|
| 15 µs | 70 ms |

### Long ranges and small cells

A scan costs most when its rays go the whole range in every direction. With the defaults, that's 0.8 s
and 250 MB, and listing the whole frontier afterward takes another 1 GB. A scan's memory grows with the
cube of `range / cell_size`, so take care when you raise the range or shrink the cells. These are for
one scan, of 131,072 points unless it says otherwise:

| Cells | Range | The scan | Time | Memory |
|-|-|-|-|-|
| 10 cm | 100 m | Open space in every direction | 22 s | 8.5 GB |
| 2 cm | 30 m | The warehouse | 1.4 s | 1.2 GB |
| 1 cm | 30 m | The warehouse | 9 s | 5.8 GB |
| 10 cm | `INT32_MAX` | One wild point, at `INT32_MAX` | 2.3 s | 3.1 GB |

### Long lists

**A list that's too long runs out of memory.** `frontier` and `occupied_cells` need about 36 bytes for each
cell that they list, so 100 million cells take 3.5 GB, and from 4 to 25 s. Their time and memory also grow with
the map's saved size, by over a second for each megabyte of very dense bytes, but not with the size of a merged
cube, whatever the box's shape.

### Large saved maps

Loading takes time and memory in proportion to the number of bytes. The densest bytes take about
0.35 s and 105 MB for each megabyte, so limit the size of what you accept.

### Vast merged cubes

**A few valid bytes can describe a vast region,** and 42 are enough for all of space. Saving, loading and
joining take a merged cube whole, and `box_state`, `evidence_at` and a short list stay quick. But such a
region can have far too many cells to list, even on its frontier, and the calls below grow with it too. So on
such a map, keep their boxes and lines to the size of your site:

- **`first_obstacle`** goes through each free cell on the line, and a billion take about 3 s.
- **`save_part`** has to divide a merged cube wherever a face of the box cuts it. A box of 1,000 cells on
  each edge, inside such a cube, takes 0.2 s and 70 MB, and saves to 9.5 MB. Those grow with the faces' area,
  until memory runs out.
- **`clear_box`** has to divide a merged cube that's occupied, wherever a face of the box cuts it. A box of
  1,000 cells on each edge, inside such a cube, takes 0.1 s and adds 50 MB to the map, and one of 10,000 takes
  15 s and 5 GB. A larger one can run out of memory. A cube that's free, unknown or wholly inside the box is
  taken whole.

## What's proved

These hold for every map and input. The claims are in octree.stet and laws.stet, those about a line's
cells in src/line_proofs.stet, and the one that cubes do merge in src/tree.stet.

**Scans**

- A new map is all unknown. A scan frees a cell only if a ray touches it, if only at an edge or a corner.
- A scan updates a cell at most once. The cell gains `hit_weight` if a point in range is in it. Otherwise, it
  loses `pass_weight` if it's in range and a ray gets to it. Evidence stops at its bounds.
- Every point no farther than the range from the sensor is a hit. A scan returns how many points were out
  of range.
- With the default weights and bounds, a cell is occupied right after a scan that hits it.
- The ray of a point that's out of range stops at the first cell that the same scan hits, whatever the order
  of the points. The ray of a point in range goes on through such cells, even if the reading is false.

**Queries**

- A box is free exactly when all of its cells are, and occupied exactly when any of them is.
- A line is clear exactly when all the cells that it crosses are free. Otherwise, the answer is the first
  that isn't.
- A line crosses the cell of each of its points, and no cell that it doesn't touch. It crosses the same cells
  in both directions.
- At every position in a free box or on a clear line, the cell is known, and its evidence is negative.
- `occupied_cells` lists exactly the box's occupied cells, and `frontier` its free cells that share a face
  with an unknown one. Each comes once, in an order that depends only on where the cells are.
- A list or an obstacle gives each cell by its center, rounded as NOTES.md says.

**Merging**

- Merging changes no cell's evidence, and no query's answer.
- After a scan, a load, a join or a clearing, each of the tree's cubes whose cells all have the same evidence
  is merged. The smallest such cube is 8 cells on an edge.

**Saving and loading**

- A saved map loads back with the same settings and evidence. Two maps with the same settings and evidence
  save to the same bytes.
- A saved map's bytes are refused if they're cut short, added to at the end, or changed in any one byte.
- Any map that loads has valid settings and evidence within its bounds, and all of its cells beyond the
  32-bit positions are unknown. That it would save to the very same bytes is checked on every load.
- `save_part` saves the map's settings and the box's cells, and says nothing about any other cell.

**Joining**

- A cell gets the evidence of the one map that knows it, or the higher if both do, kept within this map's
  bounds. No setting changes.
- So a cell is occupied exactly when it was in either map, and free exactly when one had it free and neither
  had it occupied.
- A join is refused exactly when the cell sizes differ, and then nothing changes.
- Joining the same map twice in a row is the same as joining it once. After a scan or a clearing, joining it
  again can bring its obstacles back.
- Joining a map with its own copy changes nothing. With equal settings, either order gives the same map.

**Clearing**

- Clearing a box gives its occupied cells the evidence -1, and changes no other cell and no setting. So none
  of its cells is occupied afterward, and all unknown space is still unknown.
- Clearing the same box twice in a row is the same as clearing it once.
- With any settings, a cleared obstacle is occupied again if the very next scan hits it. That doesn't cover
  the box's cells that were already free, which keep their evidence.

**Every call**

- It ends, and no index or arithmetic in it can crash your program.

## Where the proofs stop

- They're about the evidence, and [a free cell can still have something in it](#when-space-can-wrongly-read-as-free).
- They can't show that a loaded map came from real scans. Its cells are free wherever its bytes say so.
- They don't limit a call's [time or memory](#time-and-memory), and can't know how much stack your thread has.
  So [a call can still abort](#when-a-call-can-abort).
- They end at the exported functions, and don't cover the generated C interface or the C++ wrapper.

## What's only tested

test/hosts.sh tests these on a release of the library:

- The C++ wrapper, with its header before or after octree.h, and queries, saves and joins from several
  threads. That includes joining a map with itself.
- The order of states, bare and in each of the holders above, as C++17, C++20 and C++23.
- That a zeroed state is unknown and an unknown cell's evidence reads as 0, in C and C++, and that
  comparing the answer of `evidence_at` with a number doesn't compile in C++.
- That every call runs on a thread with a stack of 1 MB, at the tree's full depth, and that the release's
  own figure is under that.
- That short lists from vast boxes, on maps of a few bytes, take under a second and under 100 MB.
- The full-size run, which includes 36 scans of a hall with false far readings. It prints its times and
  memory. The warehouse has to save to at most 10 MB, and be saved, loaded or joined in under a second.
  Clearing most or all of it has to take under a second too, and a pallet's box under a millisecond, on
  average over 30.

Every query is also compared with a plain grid that merges nothing (src/model.tests), on generated scans.
histories.tests does that near the origin. extremes.tests does it across the 32-bit range and at its ends,
with cells of up to a kilometer and weights of up to 127. listing.tests draws maps with merged cubes of
every size and boxes of every shape, and compares their short lists with a model made of boxes.

That the bytes are as FORMAT.md says is tested against that grid's own writer. saving.tests has which of the
three reasons a refusal gives, and it, joining.tests and clearing.tests check that vast cubes are taken whole.
