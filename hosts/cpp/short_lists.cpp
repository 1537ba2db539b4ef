// On a map that saves to a few bytes, a short list takes under a second and under 100 MB, however
// vast its box is.
#include <algorithm>
#include <vector>

#include "check.hpp"
#include "occupancy_map.hpp"

using octree::OccupancyMap;
using octree::Point;

constexpr std::int32_t low = INT32_MIN, high = INT32_MAX;

// The map that has cells of a millimeter and this root cube, as FORMAT.md writes it.
static OccupancyMap with_root(const Bytes &root) {
  auto settings = octree::default_settings();
  settings.cell_size = 1;
  auto bytes = OccupancyMap(settings).save();
  bytes.resize(36 + root.size() + 4);
  std::copy(root.begin(), root.end(), bytes.begin() + 36);
  mend_checksum(bytes);
  return OccupancyMap::load(bytes);
}

#define CHECK_QUICKLY(condition) \
  CHECK(processor_seconds([&] { CHECK(condition); }) < 1 && peak_megabytes() < 100)

static void list_free_space() {
  auto map = with_root({0, 0xff});
  for (Point far : {Point{2999, 2999, 2999}, Point{31622, 31622, 0}, Point{999'999'999, 0, 0}}) {
    CHECK_QUICKLY(map.occupied_cells({0, 0, 0}, far).empty());
    CHECK_QUICKLY(map.frontier({0, 0, 0}, far).empty());
  }
  CHECK_QUICKLY(map.frontier({low + 1, low + 1, low + 1}, {high - 1, high - 1, high - 1}).empty());
  CHECK_QUICKLY(same_list(map.frontier({low, 0, 0}, {high, 0, 0}), {{low, 0, 0}, {high, 0, 0}}));

  map.add_scan({5, 6, 7}, {{5, 6, 7}});
  CHECK_QUICKLY(same_list(map.occupied_cells(least, most), {{5, 6, 7}}));
}

static void list_a_free_eighth_of_space() {
  const auto map =
      with_root({1, 0, 0x80, 0, 0x80, 0, 0x80, 0, 0x80, 0, 0x80, 0, 0x80, 0, 0x80, 0, 0xff});
  CHECK(map.save().size() == 57);
  CHECK_QUICKLY(same_list(map.frontier({-5, 5, 5}, {999'999'999, 5, 5}), {{0, 5, 5}}));
  CHECK_QUICKLY(map.frontier({1, 1, 1}, {high - 1, high - 1, high - 1}).empty());
  CHECK_QUICKLY(map.frontier({0, 0, 0}, {9, 9, 9}).size() == 271);
}

static void list_occupied_space() {
  const auto map = with_root({0, 3});
  CHECK_QUICKLY(map.frontier(least, most).empty());
  CHECK_QUICKLY(same_list(map.occupied_cells({7, 0, 0}, {8, 1, 0}),
                          {{7, 0, 0}, {7, 1, 0}, {8, 0, 0}, {8, 1, 0}}));
}

int main() {
  list_free_space();
  list_a_free_eighth_of_space();
  list_occupied_space();
}
