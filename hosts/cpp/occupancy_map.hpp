// An owner for the library's map, in C++17 or later. octree.h describes each call and each type.
#pragma once

#include <cstddef>
#include <cstdint>
#include <memory>
#include <optional>
#include <stdexcept>
#include <type_traits>
#include <utility>
#include <vector>

#ifdef __cpp_impl_three_way_comparison
#include <compare>
#endif

// Otherwise the C types are hidden, and g++ warns about each class that has one as a field.
#ifndef STET_HIDES_NOTHING
#define STET_HIDES_NOTHING
#endif
#include "octree.h"

// If octree.h was included first, it's too late for that. g++ doesn't warn about a class whose
// visibility is stated.
#pragma GCC visibility push(default)

namespace octree {

using Point = octree_Point;
using Settings = octree_Settings;

// A State that's been zeroed is `unknown`.
enum class State : octree_State {
  unknown = octree_State_unknown,
  free = octree_State_free,
  occupied = octree_State_occupied,
};

// States compare as free < unknown < occupied. By their numbers, `state <= State::free` would be
// true of unknown space, and std::max of free and unknown would be free.
constexpr bool operator<(State a, State b) {
  return a != b && (a == State::free || b == State::occupied);
}
constexpr bool operator>(State a, State b) { return b < a; }
constexpr bool operator<=(State a, State b) { return !(b < a); }
constexpr bool operator>=(State a, State b) { return !(a < b); }

#ifdef __cpp_impl_three_way_comparison
// From C++20 on, std::optional, std::pair and the like compare what they hold by this. It can't
// replace the four above, since an enum's built-in < would be chosen over it.
constexpr std::strong_ordering operator<=>(State a, State b) {
  if (a == b) return std::strong_ordering::equal;
  return a < b ? std::strong_ordering::less : std::strong_ordering::greater;
}
#endif

// A cell's evidence. It's not a std::optional, since an empty one is less than any number.
struct Evidence {
  bool is_known = false;
  int value = 0;  // Negative only if the cell is free. It's 0 if the cell is unknown.
};

// A cell that isn't known to be clear. Its state is occupied or unknown.
struct Obstacle {
  Point center;
  State state;
};

// What OccupancyMap::load throws.
class LoadError : public std::runtime_error {
 public:
  enum class Reason : octree_LoadError {
    not_a_map = octree_LoadError_not_a_map,
    unknown_version = octree_LoadError_unknown_version,
    damaged = octree_LoadError_damaged,
  };

  explicit LoadError(Reason reason) : std::runtime_error(describe(reason)), reason_(reason) {}

  Reason reason() const { return reason_; }

 private:
  static const char *describe(Reason reason) {
    switch (reason) {
      case Reason::not_a_map: return "the bytes are not a saved map";
      case Reason::unknown_version: return "the saved map has an unknown version";
      case Reason::damaged: break;
    }
    return "the saved map is damaged";
  }

  Reason reason_;
};

inline Settings default_settings() { return octree_default_settings(); }

// Several threads may call the const methods at once, but not while another is in add_scan, join
// or clear_box. A map that has been moved from can only be assigned to or destroyed.
class OccupancyMap {
 public:
  // Throws std::invalid_argument if a setting is out of range.
  explicit OccupancyMap(const Settings &settings = default_settings()) {
    auto handle = std::make_unique<octree_OccupancyMap>();
    const auto made = octree_OccupancyMap_new(&settings);
    if (made.kind != octree_OccupancyMapOrBadSetting_ok) {
      throw std::invalid_argument(describe(made.failed));
    }
    *handle = made.ok;
    map_.reset(handle.release());
  }

  // Throws LoadError unless `save` could have given these bytes. The map doesn't keep them.
  static OccupancyMap load(const std::uint8_t *bytes, std::size_t count) {
    auto handle = std::make_unique<octree_OccupancyMap>();
    const auto loaded = octree_OccupancyMap_load({bytes, count});
    if (loaded.kind != octree_OccupancyMapOrLoadError_ok) {
      throw LoadError(static_cast<LoadError::Reason>(loaded.failed));
    }
    *handle = loaded.ok;
    return OccupancyMap(std::move(handle));
  }

  static OccupancyMap load(const std::vector<std::uint8_t> &bytes) {
    return load(bytes.data(), bytes.size());
  }

  Settings settings() const { return octree_OccupancyMap_settings(map_.get()); }

  // Returns how many of the points were out of range.
  std::size_t add_scan(Point sensor, const Point *points, std::size_t count) {
    return static_cast<std::size_t>(
        octree_OccupancyMap_add_scan(map_.get(), &sensor, {points, count}));
  }

  std::size_t add_scan(Point sensor, const std::vector<Point> &points) {
    return add_scan(sensor, points.data(), points.size());
  }

  // Throws std::invalid_argument, and changes nothing, if the cell sizes differ.
  void join(const OccupancyMap &other) {
    // That would change nothing, and the library stops if it's asked to edit a map that it reads.
    if (&other == this) return;
    const auto joined = octree_OccupancyMap_join(map_.get(), other.map_.get());
    if (joined.kind != octree_NothingOrJoinError_ok) {
      throw std::invalid_argument("the maps' cell sizes differ");
    }
  }

  // Frees the box's occupied cells. Its unknown cells stay unknown.
  void clear_box(Point corner, Point opposite) {
    octree_OccupancyMap_clear_box(map_.get(), &corner, &opposite);
  }

  Evidence evidence_at(Point point) const {
    const auto evidence = octree_OccupancyMap_evidence_at(map_.get(), &point);
    if (!evidence.is_some) return {};
    return {true, evidence.value};
  }

  State box_state(Point corner, Point opposite) const {
    return static_cast<State>(octree_OccupancyMap_box_state(map_.get(), &corner, &opposite));
  }

  std::optional<Obstacle> first_obstacle(Point from, Point to) const {
    const auto found = octree_OccupancyMap_first_obstacle(map_.get(), &from, &to);
    if (!found.is_some) return std::nullopt;
    return Obstacle{found.value.center, static_cast<State>(found.value.state)};
  }

  std::vector<Point> frontier(Point corner, Point opposite) const {
    return into_vector(octree_OccupancyMap_frontier(map_.get(), &corner, &opposite),
                       octree_drop_PointList);
  }

  std::vector<Point> occupied_cells(Point corner, Point opposite) const {
    return into_vector(octree_OccupancyMap_occupied_cells(map_.get(), &corner, &opposite),
                       octree_drop_PointList);
  }

  std::vector<std::uint8_t> save() const {
    return into_vector(octree_OccupancyMap_save(map_.get()), octree_drop_U8List);
  }

  std::vector<std::uint8_t> save_part(Point corner, Point opposite) const {
    return into_vector(octree_OccupancyMap_save_part(map_.get(), &corner, &opposite),
                       octree_drop_U8List);
  }

 private:
  // A template, so that `OccupancyMap({})` can't be taken to mean this.
  template <class Handle>
  explicit OccupancyMap(std::unique_ptr<Handle> handle) : map_(handle.release()) {}

  template <class List, class Item = std::remove_pointer_t<decltype(List::data)>>
  static std::vector<Item> into_vector(List list, void (*drop)(List *)) {
    // The list is freed even if the copy throws.
    const std::unique_ptr<List, decltype(drop)> owner(&list, drop);
    return std::vector<Item>(list.data, list.data + list.size);
  }

  static const char *describe(octree_BadSetting setting) {
    switch (setting) {
      case octree_BadSetting_cell_size: return "cell_size must be from 1 to 1,000,000";
      case octree_BadSetting_range: return "range must be positive";
      case octree_BadSetting_hit_weight: return "hit_weight must be from 1 to 127";
      case octree_BadSetting_pass_weight: return "pass_weight must be from 1 to 127";
      case octree_BadSetting_min_evidence: return "min_evidence must be from -127 to -1";
      case octree_BadSetting_max_evidence: return "max_evidence must be from 1 to 127";
    }
    return "a setting is out of range";
  }

  struct Drop {
    void operator()(octree_OccupancyMap *map) const {
      octree_drop_OccupancyMap(map);
      delete map;
    }
  };

  std::unique_ptr<octree_OccupancyMap, Drop> map_;
};

}  // namespace octree

#pragma GCC visibility pop
