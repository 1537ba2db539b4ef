// States compare as free < unknown < occupied. test/hosts.sh builds this in each C++ standard,
// since from C++20 on, the standard library compares what it holds by <=> and not by <.
#include <algorithm>
#include <array>
#include <optional>
#include <tuple>
#include <type_traits>
#include <utility>
#include <variant>
#include <vector>

#include "check.hpp"
#include "occupancy_map.hpp"

using octree::State;

#if __cplusplus >= 202002L
struct Route {
  State state;
  int cost;
  auto operator<=>(const Route &) const = default;
};
#endif

static void a_planner_prefers_the_way_that_it_has_seen() {
  octree::OccupancyMap map;
  map.add_scan({50, 50, 50}, {{2050, 50, 50}});
  const State seen = map.box_state({50, 50, 50}, {1950, 50, 50});
  const State hidden = map.box_state({3050, 50, 50}, {3950, 50, 50});
  CHECK(seen == State::free && hidden == State::unknown);

  CHECK(!(std::optional(hidden) <= State::free));
  CHECK(std::min(std::pair(seen, 1), std::pair(hidden, 2)) == std::pair(seen, 1));
  CHECK(std::max(std::pair(seen, 1), std::pair(hidden, 2)) == std::pair(hidden, 2));
  CHECK(std::tuple(seen) < std::tuple(hidden));
  CHECK(std::array{seen} < std::array{hidden});
  CHECK(std::vector{seen} < std::vector{hidden});
  CHECK(std::variant<State>(seen) < std::variant<State>(hidden));

#if __cplusplus >= 202002L
  CHECK((hidden <=> seen) > 0);
  CHECK((hidden <=> State::occupied) < 0);
  CHECK((hidden <=> State{}) == 0);
  CHECK((Route{seen, 2} < Route{hidden, 1}));
#endif
}

// Tries every comparison on every two states, as `left` and `right` hold them.
template <class Left, class Right>
static void check_order(Left left, Right right) {
  const State best_first[] = {State::free, State::unknown, State::occupied};
  for (int i = 0; i < 3; i++) {
    for (int j = 0; j < 3; j++) {
      const auto a = left(best_first[i]);
      const auto b = right(best_first[j]);
      CHECK((a == b) == (i == j) && (a != b) == (i != j));
      CHECK((a < b) == (i < j) && (a <= b) == (i <= j));
      CHECK((a > b) == (i > j) && (a >= b) == (i >= j));
      if constexpr (std::is_same_v<Left, Right>) {
        CHECK(std::max(a, b) == left(best_first[std::max(i, j)]));
      }
#if __cplusplus >= 202002L
      CHECK((a <=> b) == (i <=> j));
#endif
    }
  }
}

template <class Hold>
static void check_order(Hold hold) {
  check_order(hold, hold);
}

static void states_keep_their_order_however_they_are_held() {
  const auto bare = [](State state) { return state; };
  const auto optional = [](State state) { return std::optional(state); };
  check_order(bare);
  check_order(optional);
  check_order(bare, optional);
  check_order(optional, bare);
  check_order([](State state) { return std::pair(state, 1); });
  check_order([](State state) { return std::tuple(1.5, state); });
  check_order([](State state) { return std::array{State::free, state}; });
  check_order([](State state) { return std::vector(100, state); });
  check_order([](State state) { return std::variant<int, State>(state); });
  check_order([](State state) { return std::vector{std::pair(std::optional(state), 1)}; });
#if __cplusplus >= 202002L
  check_order([](State state) { return Route{state, 1}; });
#endif
}

int main() {
  states_keep_their_order_however_they_are_held();
  a_planner_prefers_the_way_that_it_has_seen();
}
