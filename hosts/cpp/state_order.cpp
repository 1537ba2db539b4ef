// States compare as free < unknown < occupied. test/hosts.sh builds this in each C++ standard,
// since from C++20 on, the standard library compares what it holds by <=> and not by <.
#include <algorithm>
#include <array>
#include <optional>
#include <tuple>
#include <utility>
#include <variant>
#include <vector>

#include "check.hpp"
#include "occupancy_map.hpp"

using octree::State;

#if __cplusplus >= 202002L
struct Route {
  State state;
  int cost;
  auto operator<=>(const Route &) const = default;
};
#endif

static void a_planner_prefers_the_way_that_it_has_seen() {
  octree::OccupancyMap map;
  map.add_scan({50, 50, 50}, {{2050, 50, 50}});
  const State seen = map.box_state({50, 50, 50}, {1950, 50, 50});
  const State hidden = map.box_state({3050, 50, 50}, {3950, 50, 50});
  CHECK(seen == State::free && hidden == State::unknown);

  CHECK(!(std::optional(hidden) <= State::free));
  CHECK(std::min(std::pair(seen, 1), std::pair(hidden, 2)) == std::pair(seen, 1));
  CHECK(std::max(std::pair(seen, 1), std::pair(hidden, 2)) == std::pair(hidden, 2));
  CHECK(std::tuple(seen) < std::tuple(hidden));
  CHECK(std::array{seen} < std::array{hidden});
  CHECK(std::vector{seen} < std::vector{hidden});
  CHECK(std::variant<State>(seen) < std::variant<State>(hidden));

#if __cplusplus >= 202002L
  CHECK((hidden <=> seen) > 0);
  CHECK((hidden <=> State::occupied) < 0);
  CHECK((hidden <=> State{}) == 0);
  CHECK((Route{seen, 2} < Route{hidden, 1}));
#endif
}

int main() {
  a_planner_prefers_the_way_that_it_has_seen();
}
