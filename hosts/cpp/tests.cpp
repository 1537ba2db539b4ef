// Calls the built library as a C++ program would.
#include <pthread.h>

#include <algorithm>
#include <cstdio>
#include <functional>
#include <string>
#include <thread>
#include <type_traits>
#include <utility>
#include <vector>

#include "check.hpp"
#include "occupancy_map.hpp"

using octree::OccupancyMap;
using octree::Point;
using octree::Settings;
using octree::State;
using Evidence = decltype(OccupancyMap().evidence_at({}));

static bool is_unknown(Evidence found) { return !found.is_known && found.value == 0; }
static bool is_known_as(Evidence found, int value) { return found.is_known && found.value == value; }

static std::string refusal(const Settings &settings) {
  try {
    OccupancyMap map(settings);
  } catch (const std::invalid_argument &error) {
    return error.what();
  }
  return "accepted";
}

static Settings with_zero(std::int32_t Settings::*field,
                          Settings settings = octree::default_settings()) {
  settings.*field = 0;
  return settings;
}

static void bad_settings_throw() {
  CHECK(refusal(with_zero(&Settings::cell_size)) == "cell_size must be from 1 to 1,000,000");
  CHECK(refusal(with_zero(&Settings::range)) == "range must be positive");
  CHECK(refusal(with_zero(&Settings::hit_weight)) == "hit_weight must be from 1 to 127");
  CHECK(refusal(with_zero(&Settings::pass_weight)) == "pass_weight must be from 1 to 127");
  CHECK(refusal(with_zero(&Settings::min_evidence)) == "min_evidence must be from -127 to -1");
  CHECK(refusal(with_zero(&Settings::max_evidence)) == "max_evidence must be from 1 to 127");
}

static void the_first_bad_setting_is_named() {
  CHECK(refusal(Settings{}) == "cell_size must be from 1 to 1,000,000");
  CHECK(refusal(with_zero(&Settings::pass_weight, with_zero(&Settings::min_evidence))) ==
        "pass_weight must be from 1 to 127");
}

static void a_map_reports_its_settings() {
  const auto settings = OccupancyMap({50, 1000, 5, 2, -4, 7}).settings();
  CHECK(settings.cell_size == 50 && settings.range == 1000);
  CHECK(settings.hit_weight == 5 && settings.pass_weight == 2);
  CHECK(settings.min_evidence == -4 && settings.max_evidence == 7);
}

static void a_hit_outweighs_passing_rays() {
  OccupancyMap map;
  CHECK(map.add_scan({0, 0, 0}, {}) == 0);
  CHECK(is_unknown(map.evidence_at({0, 0, 0})));

  CHECK(map.add_scan({0, 0, 0}, {{900, 0, 0}, {400, 0, 0}, {900, 0, 0}, {0, INT32_MIN, 0}}) == 1);
  CHECK(is_known_as(map.evidence_at({200, 0, 0}), -1));
  CHECK(is_known_as(map.evidence_at({400, 0, 0}), 3));
  CHECK(is_known_as(map.evidence_at({900, 0, 0}), 3));
  CHECK(is_unknown(map.evidence_at({1000, 0, 0})));
}

static void a_false_reading_stops_at_a_wall() {
  const Point wall{2050, 50, 50}, far{65535, 50, 50};
  for (const auto &points : {std::vector{wall, far}, std::vector{far, wall}}) {
    OccupancyMap map;
    CHECK(map.add_scan({50, 50, 50}, points) == 1);
    CHECK(is_known_as(map.evidence_at({1950, 50, 50}), -1));
    CHECK(is_known_as(map.evidence_at(wall), 3));
    CHECK(is_unknown(map.evidence_at({2150, 50, 50})));
    CHECK(is_unknown(map.evidence_at({30050, 50, 50})));
  }
}

// The built library updates a block with vector instructions, whose lanes these sums could overflow.
static void the_heaviest_weights_stop_at_their_bounds() {
  auto settings = octree::default_settings();
  settings.hit_weight = settings.pass_weight = settings.max_evidence = 127;
  settings.min_evidence = -127;
  OccupancyMap map(settings);

  const Point cell{400, 0, 0}, beyond{900, 0, 0};
  const auto after_scan_to = [&](Point end) {
    map.add_scan({0, 0, 0}, {end});
    return map.evidence_at(cell);
  };
  for (int expected : {-127, -127}) CHECK(is_known_as(after_scan_to(beyond), expected));
  for (int expected : {0, 127, 127}) CHECK(is_known_as(after_scan_to(cell), expected));
  for (int expected : {0, -127}) CHECK(is_known_as(after_scan_to(beyond), expected));
}

static void a_box_has_its_worst_state() {
  OccupancyMap map;
  map.add_scan({0, 0, 0}, {{900, 0, 0}});
  CHECK(map.box_state({0, 0, 0}, {899, 99, 99}) == State::free);
  CHECK(map.box_state({0, 0, 0}, {899, 100, 99}) == State::unknown);
  CHECK(map.box_state({0, 0, 0}, {900, 100, 99}) == State::occupied);
}

static void an_untouched_point_is_not_clear() {
  OccupancyMap map;
  map.add_scan({0, 0, 0}, {{900, 0, 0}});
  const Point crossed{400, 0, 0}, untouched{400, 100, 0};
  CHECK(map.box_state(crossed, crossed) == State::free);
  CHECK(map.box_state(untouched, untouched) == State::unknown);
  CHECK(is_unknown(map.evidence_at(untouched)));
}

// Whether any of these operators compiles for an A and a B, in either order.
template <class A, class B, class... Operators>
constexpr bool has_any =
    ((std::is_invocable_v<Operators, A, B> || std::is_invocable_v<Operators, B, A>) || ...);

// Whether an A compares with any of these types, or converts to one.
template <class A, class... Numbers>
constexpr bool passes_for =
    ((has_any<A, Numbers, std::less<>, std::less_equal<>, std::greater<>, std::greater_equal<>,
              std::equal_to<>, std::not_equal_to<>> ||
      std::is_convertible_v<A, Numbers>) || ...);

// So nothing like `evidence_at(point) < 0` or `if (box_state(a, b))` compiles.
static_assert(!passes_for<Evidence, bool, std::int8_t, int, long, double, std::optional<int>>);
static_assert(!passes_for<State, bool, octree_State, int>);

static void zeroed_values_are_unknown() {
  CHECK(State{} == State::unknown);
  for (State state : std::vector<State>(3)) CHECK(state == State::unknown);
  CHECK(octree::Obstacle{}.state == State::unknown);
  CHECK(is_unknown(Evidence{}));
}

static void a_line_stops_where_space_is_not_free() {
  OccupancyMap map;
  map.add_scan({0, 0, 0}, {{900, 0, 0}});
  CHECK(!map.first_obstacle({0, 0, 0}, {899, 0, 0}));

  const auto ahead = map.first_obstacle({0, 0, 0}, {INT32_MAX, 0, 0}).value();
  CHECK(ahead.state == State::occupied && same(ahead.center, {950, 50, 50}));

  const auto behind = map.first_obstacle({0, 0, 0}, {INT32_MIN, 0, 0}).value();
  CHECK(behind.state == State::unknown && same(behind.center, {-50, 50, 50}));
}

static void the_frontier_is_free_space_beside_unknown() {
  OccupancyMap map;
  CHECK(map.frontier({-999, -999, -999}, {999, 999, 999}).empty());

  map.add_scan({0, 0, 0}, {{200, 0, 0}});
  const auto cells = map.frontier({-999, -999, -999}, {999, 999, 999});
  CHECK(same_list(cells, {{50, 50, 50}, {150, 50, 50}}));
}

static OccupancyMap scanned(int to, int times) {
  OccupancyMap map;
  for (int i = 0; i < times; i++) map.add_scan({50, 50, 50}, {{to, 50, 50}});
  return map;
}

static void a_saved_map_loads_back() {
  const auto map = scanned(2050, 1);
  auto loaded = OccupancyMap::load(map.save());
  CHECK(loaded.save() == map.save());

  loaded.add_scan({50, 50, 50}, {{2050, 50, 50}});
  CHECK(is_known_as(loaded.evidence_at({2050, 50, 50}), 6));
  CHECK(is_known_as(map.evidence_at({2050, 50, 50}), 3));
  CHECK(is_unknown(loaded.evidence_at({2150, 50, 50})));
}

static void a_pointer_is_read_only_up_to_its_count_and_is_not_kept() {
  const Point points[] = {{2050, 50, 50}, {50, 2050, 50}};
  OccupancyMap map;
  CHECK(map.add_scan({50, 50, 50}, points, 1) == 0);
  CHECK(map.add_scan({50, 50, 50}, nullptr, 0) == 0);
  const Bytes saved = map.save();
  CHECK(saved == scanned(2050, 1).save());

  Bytes buffer = saved;
  buffer.resize(saved.size() + 10);
  const auto loaded = OccupancyMap::load(buffer.data(), saved.size());
  std::fill(buffer.begin(), buffer.end(), 0);
  CHECK(loaded.save() == saved);
}

static bool is_refused(const Bytes &bytes, octree::LoadError::Reason reason, std::string message) {
  try {
    OccupancyMap::load(bytes);
  } catch (const octree::LoadError &error) {
    return error.reason() == reason && error.what() == message;
  }
  return false;
}

static void bad_bytes_throw_their_reason() {
  using Reason = octree::LoadError::Reason;
  CHECK(is_refused({}, Reason::not_a_map, "the bytes are not a saved map"));

  auto bytes = scanned(2050, 1).save();
  bytes[8] = 2;
  CHECK(is_refused(bytes, Reason::damaged, "the saved map is damaged"));
  mend_checksum(bytes);
  CHECK(is_refused(bytes, Reason::unknown_version, "the saved map has an unknown version"));
}

// With the checksum mended, each change gets as far as the reader of cubes.
static void changed_bytes_are_refused_or_are_another_map() {
  const auto saved = scanned(2050, 1).save();
  int accepted = 0;
  for (std::size_t at = 12; at < saved.size() - 4; at++) {
    for (int flip = 1; flip < 256; flip++) {
      auto bytes = saved;
      bytes[at] ^= flip;
      mend_checksum(bytes);
      try {
        CHECK(OccupancyMap::load(bytes).save() == bytes);
        accepted++;
      } catch (const octree::LoadError &error) {
        CHECK(error.reason() == octree::LoadError::Reason::damaged);
      }
    }
  }
  CHECK(accepted > 0);
}

static void maps_can_be_joined() {
  auto a = scanned(2050, 1), b = scanned(3050, 3);
  a.join(b);
  CHECK(is_known_as(a.evidence_at({2050, 50, 50}), 3));
  CHECK(is_known_as(a.evidence_at({2150, 50, 50}), -3));
  CHECK(b.save() == scanned(3050, 3).save());

  const auto both = a.save();
  a.join(a);
  CHECK(a.save() == both);

  try {
    a.join(OccupancyMap({50, 30'000, 3, 1, -3, 6}));
    CHECK(false);
  } catch (const std::invalid_argument &) {
    CHECK(a.save() == both);
  }
}

static void a_box_can_be_cleared() {
  auto map = scanned(2050, 1);
  map.join(scanned(3050, 3));
  map.clear_box({2199, 199, 99}, {1900, 0, 0});
  CHECK(is_known_as(map.evidence_at({2050, 50, 50}), -1));
  CHECK(is_known_as(map.evidence_at({2150, 50, 50}), -3));
  CHECK(is_unknown(map.evidence_at({2050, 150, 50})));
  CHECK(same(map.first_obstacle({50, 50, 50}, {4000, 50, 50}).value().center, {3050, 50, 50}));

  map.join(scanned(2050, 1));
  CHECK(is_known_as(map.evidence_at({2050, 50, 50}), 3));
}

static void several_threads_can_read_one_map() {
  OccupancyMap map;
  map.add_scan({0, 0, 0}, {{900, 0, 0}});
  const auto saved = map.save();

  std::vector<std::thread> readers;
  for (int i = 0; i < 4; i++) {
    readers.emplace_back([&map, &saved] {
      for (int round = 0; round < 1'000; round++) {
        const auto cells = map.occupied_cells({-999, -999, -999}, {999, 999, 999});
        CHECK(same_list(cells, {{950, 50, 50}}));
        CHECK(map.frontier({-999, -999, -999}, {999, 999, 999}).size() == 9);
        CHECK(map.box_state({0, 0, 0}, {899, 99, 99}) == State::free);
        CHECK(map.save() == saved && map.save_part({0, 0, 0}, {900, 0, 0}) == saved);

        OccupancyMap own;
        own.join(map);
        CHECK(own.save() == saved);
      }
    });
  }
  for (auto &reader : readers) reader.join();
}

static void a_map_can_be_moved() {
  OccupancyMap first, second;
  first.add_scan({0, 0, 0}, {{400, 0, 0}});
  second.add_scan({0, 0, 0}, {{900, 0, 0}});
  second = std::move(first);
  CHECK(is_known_as(second.evidence_at({400, 0, 0}), 3));
  CHECK(is_unknown(second.evidence_at({900, 0, 0})));
}

// Takes each call to the bottom of the tree, and has a cube merge, split again and be freed.
static void make_every_call(int low) {
  auto settings = octree::default_settings();
  settings.cell_size = 1;
  OccupancyMap map(settings);

  // Frees 16 x 16 x 16 cells, with a wall beyond their high side in x.
  const Point first{low, low, low}, last{low + 15, low + 15, low + 15};
  for (int y = low; y <= last.y; y++) {
    for (int z = low; z <= last.z; z++) CHECK(map.add_scan({low, y, z}, {{low + 16, y, z}}) == 0);
  }
  CHECK(map.box_state(first, last) == State::free);
  CHECK(map.frontier(first, last).size() == 16 * 16 * 16 - 15 * 14 * 14);

  map.add_scan(last, {last});
  CHECK(is_known_as(map.evidence_at(last), 2));
  CHECK(map.box_state(first, last) == State::occupied);
  CHECK(same(map.first_obstacle(first, last).value().center, last));

  CHECK(map.occupied_cells(least, most).size() == 16 * 16 + 1);
  CHECK(OccupancyMap::load(map.save()).save() == map.save());
  auto part = OccupancyMap::load(map.save_part({low + 1, low + 1, low + 1}, last));
  CHECK(is_unknown(part.evidence_at(first)) && is_known_as(part.evidence_at(last), 2));
  part.join(map);
  CHECK(part.save() == map.save());

  map.clear_box(last, last);
  CHECK(map.box_state(first, last) == State::free);
}

static void every_call_fits_the_promised_stack() {
  constexpr std::size_t promised_stack = 1 << 20;  // As README.md says.
  static_assert(octree_stet_deepest_stack < promised_stack);

  const auto work = [](void *) -> void * {
    for (int low : {INT32_MIN, 0, INT32_MAX - 31}) make_every_call(low);
    return nullptr;
  };

  pthread_attr_t attributes;
  pthread_t thread;
  CHECK(pthread_attr_init(&attributes) == 0);
  CHECK(pthread_attr_setstacksize(&attributes, promised_stack) == 0);
  CHECK(pthread_create(&thread, &attributes, work, nullptr) == 0);
  CHECK(pthread_join(thread, nullptr) == 0);
  CHECK(pthread_attr_destroy(&attributes) == 0);
}

int main() {
  bad_settings_throw();
  the_first_bad_setting_is_named();
  a_map_reports_its_settings();
  a_hit_outweighs_passing_rays();
  a_false_reading_stops_at_a_wall();
  the_heaviest_weights_stop_at_their_bounds();
  a_box_has_its_worst_state();
  an_untouched_point_is_not_clear();
  zeroed_values_are_unknown();
  a_line_stops_where_space_is_not_free();
  the_frontier_is_free_space_beside_unknown();
  a_saved_map_loads_back();
  a_pointer_is_read_only_up_to_its_count_and_is_not_kept();
  bad_bytes_throw_their_reason();
  changed_bytes_are_refused_or_are_another_map();
  maps_can_be_joined();
  a_box_can_be_cleared();
  several_threads_can_read_one_map();
  a_map_can_be_moved();
  every_call_fits_the_promised_stack();
  std::puts("The C++ tests passed.");
}
