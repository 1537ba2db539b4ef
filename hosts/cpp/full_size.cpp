// Maps a 100 x 40 x 8 m warehouse with a 128-beam lidar, checks the result, and prints the times.
#include <cstdio>

#include "check.hpp"
#include "warehouse.hpp"

using octree::Point;
using octree::State;

// A box that has most of the warehouse, and cuts through its map on all six sides.
constexpr Point inner_low{350, -19'750, 150}, inner_high{99'650, 19'750, 7'750};

template <class Work>
static void within_a_second(const char *job, Work work) {
  const double seconds = processor_seconds(work);
  std::printf("%.0f ms to %s\n", 1000 * seconds, job);
  CHECK(seconds < 1);
}

// Returns the points of the last scan.
static std::vector<Point> scan_down_the_aisle(octree::OccupancyMap &map,
                                              const warehouse::Building &building) {
  const int scans = 50;
  double seconds = 0;
  std::vector<Point> points;
  for (int i = 0; i < scans; i++) {
    const Point sensor{1'000 + 2'000 * i, 30, 1'530};
    points = building.scan(sensor, 128, 1024);
    seconds += processor_seconds([&] { CHECK(map.add_scan(sensor, points) == 0); });
  }
  std::printf("%.1f ms for a scan of %zu points\n", 1000 * seconds / scans, points.size());
  CHECK(map.box_state(least, most) == State::occupied);
  return points;
}

static void read_evidence_at_hits(const octree::OccupancyMap &map, const std::vector<Point> &hits) {
  const double seconds = processor_seconds([&] {
    for (Point hit : hits) {
      const auto evidence = map.evidence_at(hit);
      CHECK(evidence.is_known && evidence.value >= 0);
    }
  });
  std::printf("%.2f us for a cell's evidence\n", 1e6 * seconds / hits.size());
}

static void move_a_box_down_the_aisle(const octree::OccupancyMap &map) {
  const int boxes = 9'000;
  const double seconds = processor_seconds([&] {
    for (int x = 5'000; x < 5'000 + 10 * boxes; x += 10) {
      CHECK(map.box_state({x, -500, 200}, {x + 1'000, 500, 2'200}) == State::free);
    }
  });
  std::printf("%.1f us for a box of 1 x 1 x 2 m\n", 1e6 * seconds / boxes);
}

static void follow_lines_to_the_far_wall(const octree::OccupancyMap &map) {
  const int lines = 9'000;
  const double seconds = processor_seconds([&] {
    for (int i = 0; i < lines; i++) {
      const auto found = map.first_obstacle({1'000, i % 500, 1'000}, {200'000, 0, 1'000 + i % 999});
      CHECK(found.value().state == State::occupied && found->center.x == 100'050);
    }
  });
  std::printf("%.1f us for a line of 100 m\n", 1e6 * seconds / lines);
}

static void check_that_no_ray_entered_a_rack(const octree::OccupancyMap &map,
                                             const warehouse::Building &building) {
  const auto inset = [](const warehouse::Vector &corner, int by) {
    return Point{int(corner[0]) + by, int(corner[1]) + by, int(corner[2]) + by};
  };
  for (const auto &rack : building.racks) {
    CHECK(map.box_state(inset(rack.low, 100), inset(rack.high, -100)) == State::unknown);
  }
}

static void save_load_and_join(const octree::OccupancyMap &map) {
  Bytes saved;
  within_a_second("save it", [&] { saved = map.save(); });
  std::printf("%zu bytes saved\n", saved.size());
  CHECK(saved.size() <= 10'000'000);

  octree::OccupancyMap loaded;
  within_a_second("load it", [&] { loaded = octree::OccupancyMap::load(saved); });
  CHECK(loaded.save() == saved);

  within_a_second("save most of it as a part",
                  [&] { saved = map.save_part(inner_low, inner_high); });
  auto part = octree::OccupancyMap::load(saved);
  CHECK(part.occupied_cells(least, most).size() ==
        map.occupied_cells(inner_low, inner_high).size());

  within_a_second("join the whole into that part", [&] { part.join(map); });
  CHECK(part.save() == map.save());
}

static void list_the_whole_frontier(const octree::OccupancyMap &map) {
  std::vector<Point> frontier;
  const double seconds = processor_seconds([&] { frontier = map.frontier(least, most); });
  std::printf("%.0f ms for the whole frontier, of %zu cells\n", 1000 * seconds, frontier.size());
  CHECK(!frontier.empty());
  for (Point cell : frontier) CHECK(map.box_state(cell, cell) == State::free);
}

// Puts pallets of 1.2 x 1 x 1.5 m along the aisle, one at a time, and scans and clears each.
static void clear_pallets(octree::OccupancyMap &map, const warehouse::Building &building) {
  const int pallets = 30;
  double seconds = 0;
  for (int i = 0; i < pallets; i++) {
    const Point low{6'030 + 3'000 * i, -470, 130}, high{low.x + 1'200, 530, 1'630};
    const auto exact = [](Point p) { return warehouse::Vector{1.0 * p.x, 1.0 * p.y, 1.0 * p.z}; };
    auto blocked = building;
    blocked.racks.push_back({exact(low), exact(high)});
    const Point sensor{low.x - 5'000, 30, 1'530};
    map.add_scan(sensor, blocked.scan(sensor, 16, 1024, 30));
    CHECK(map.box_state(low, high) == State::occupied);

    seconds += processor_seconds([&] { map.clear_box(low, high); });
    CHECK(map.box_state(low, high) == State::free);
  }
  std::printf("%.0f us to clear a pallet's box\n", 1e6 * seconds / pallets);
  CHECK(seconds / pallets < 0.001);
}

static void clear_the_warehouse(octree::OccupancyMap &map) {
  const auto count_all = [&] { return map.occupied_cells(least, most).size(); };
  const std::size_t outside = count_all() - map.occupied_cells(inner_low, inner_high).size();
  within_a_second("clear most of it", [&] { map.clear_box(inner_low, inner_high); });
  CHECK(map.box_state(inner_low, inner_high) == State::unknown && count_all() == outside);

  within_a_second("clear all of space", [&] { map.clear_box(least, most); });
  CHECK(map.box_state(least, most) == State::unknown);
}

static void map_a_warehouse() {
  const auto building = warehouse::build(100'000, 40'000, 8'000);
  auto settings = octree::default_settings();
  settings.range = 100'000;
  octree::OccupancyMap map(settings);

  const auto last_hits = scan_down_the_aisle(map, building);
  read_evidence_at_hits(map, last_hits);
  move_a_box_down_the_aisle(map);
  follow_lines_to_the_far_wall(map);
  check_that_no_ray_entered_a_rack(map, building);
  std::printf("%ld MB of memory at most, so far\n", peak_megabytes());

  save_load_and_join(map);
  list_the_whole_frontier(map);
  clear_pallets(map, building);
  clear_the_warehouse(map);
}

// One beam in 1,000 also gives a false reading, from far behind what it hit.
static void scan_a_hall_with_false_readings() {
  const auto building = warehouse::build(24'000, 12'000, 6'000);
  octree::OccupancyMap map;
  for (int i = 0; i < 36; i++) {
    const Point sensor{1'000 + 600 * i, 30, 1'530};
    auto points = building.scan(sensor, 128, 1024);
    const std::size_t real = points.size();
    for (std::size_t beam = i; beam < real; beam += 1'000) {
      const Point hit = points[beam];
      points.push_back({sensor.x + 50 * (hit.x - sensor.x), sensor.y + 50 * (hit.y - sensor.y),
                        sensor.z + 50 * (hit.z - sensor.z)});
    }
    CHECK(map.add_scan(sensor, points) == points.size() - real);
  }

  // Any free space outside the walls would have a frontier.
  CHECK(map.frontier(least, most).size() ==
        map.frontier({-20, -6'020, -20}, {24'020, 6'020, 6'020}).size());
}

// Every ray goes the whole range. With a fan of 180 degrees they go in every direction too, and no
// scan takes much more memory than that.
static void scan_open_space(int fan) {
  const warehouse::Building nothing_near{{{-1e9, -1e9, -1e9}, {1e9, 1e9, 1e9}}, {}};
  const auto points = nothing_near.scan({0, 0, 0}, 128, 1024, fan);
  octree::OccupancyMap map;
  const double seconds =
      processor_seconds([&] { CHECK(map.add_scan({0, 0, 0}, points) == points.size()); });
  std::printf("%.0f ms and %ld MB for a fan of %d degrees that's all out of range\n", 1000 * seconds,
              peak_megabytes(), fan);
  CHECK(map.occupied_cells(least, most).empty());
  CHECK(map.box_state({30'100, -30'000, -30'000}, most) == State::unknown);
}

int main() {
  map_a_warehouse();
  scan_a_hall_with_false_readings();
  scan_open_space(90);
  scan_open_space(180);
}
