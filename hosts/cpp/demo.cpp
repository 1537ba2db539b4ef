// Drives a simulated lidar partway down a warehouse aisle, and prints the map that it makes.
#include <cstdio>

#include "occupancy_map.hpp"
#include "warehouse.hpp"

using octree::OccupancyMap;
using octree::Point;
using octree::State;

// Draws the slice at the sensor's height, with a character for each 30 x 60 cm.
static void draw_plan(const OccupancyMap &map) {
  for (int y = 6'000; y >= -6'600; y -= 600) {
    for (int x = -300; x <= 24'000; x += 300) {
      const State state = map.box_state({x, y, 1'000}, {x + 299, y + 599, 1'000});
      std::putchar(state == State::occupied ? '#' : state == State::unknown ? '?' : ' ');
    }
    std::putchar('\n');
  }
  std::puts("# is occupied, ? is unknown, and blank is free.\n");
}

static void report_line(const OccupancyMap &map, const char *name, Point from, Point to) {
  const auto obstacle = map.first_obstacle(from, to);
  if (!obstacle) {
    std::printf("%s: clear\n", name);
    return;
  }
  std::printf("%s: %s at (%d, %d, %d) mm\n", name,
              obstacle->state == State::occupied ? "occupied" : "unknown", obstacle->center.x,
              obstacle->center.y, obstacle->center.z);
}

int main() {
  const auto building = warehouse::build(24'000, 12'000, 6'000);
  OccupancyMap map;
  for (int x = 1'000; x <= 9'000; x += 2'000) {
    const Point sensor{x, 0, 1'050};
    map.add_scan(sensor, building.scan(sensor, 127, 2048));
  }

  draw_plan(map);

  const bool fits = map.box_state({2'000, -600, 200}, {12'000, 600, 1'800}) == State::free;
  std::printf("A truck %s drive down the aisle.\n", fits ? "can" : "can't");
  report_line(map, "Down the aisle", {1'000, 0, 1'000}, {20'000, 0, 1'000});
  report_line(map, "Across the racks", {1'000, 3'000, 1'000}, {20'000, 3'000, 1'000});
  report_line(map, "Into the far bay", {17'000, 0, 1'000}, {17'000, 5'000, 1'000});
  std::printf("%zu cells at this height border on unexplored space.\n",
              map.frontier({0, -6'000, 1'000}, {24'000, 6'000, 1'000}).size());
}
