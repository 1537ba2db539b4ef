// A simulated warehouse and lidar, which stand in for the driver in the demo and the tests.
#pragma once

#include <algorithm>
#include <array>
#include <cmath>
#include <vector>

#include "occupancy_map.hpp"

namespace warehouse {

using Vector = std::array<double, 3>;  // In millimeters.

struct Box {
  Vector low, high;
};

// The stretch of a ray that's inside a box. It misses the box if it leaves before it enters.
struct Crossing {
  double enters = -INFINITY, leaves = INFINITY;

  Crossing(const Box &box, const Vector &from, const Vector &direction) {
    for (int axis = 0; axis < 3; axis++) {
      const double a = (box.low[axis] - from[axis]) / direction[axis];
      const double b = (box.high[axis] - from[axis]) / direction[axis];
      enters = std::max(enters, std::min(a, b));
      leaves = std::min(leaves, std::max(a, b));
    }
  }
};

struct Building {
  Box hall;
  std::vector<Box> racks;

  // One turn of a spinning lidar, whose beams fan out over `fan` degrees, around the level.
  std::vector<octree::Point> scan(octree::Point sensor, int beams, int columns,
                                  int fan = 90) const {
    const double pi = std::acos(-1.0);
    const Vector from{double(sensor.x), double(sensor.y), double(sensor.z)};
    std::vector<octree::Point> points;
    for (int column = 0; column < columns; column++) {
      for (int beam = 0; beam < beams; beam++) {
        const double around = 2 * pi * (column + 0.5) / columns;
        const double up = pi * (fan / 180.0) * ((beam + 0.5) / beams - 0.5);
        const Vector direction{std::cos(around) * std::cos(up), std::sin(around) * std::cos(up),
                               std::sin(up)};
        const double distance = measure(from, direction);
        const auto reached = [&](int axis) {
          return std::int32_t(std::lround(from[axis] + distance * direction[axis]));
        };
        points.push_back({reached(0), reached(1), reached(2)});
      }
    }
    return points;
  }

  double measure(const Vector &from, const Vector &direction) const {
    double nearest = Crossing(hall, from, direction).leaves;
    for (const Box &rack : racks) {
      const Crossing crossing(rack, from, direction);
      if (0 < crossing.enters && crossing.enters <= crossing.leaves) {
        nearest = std::min(nearest, crossing.enters);
      }
    }
    return nearest;
  }
};

// A hall with a rack every 5 m, on both sides of a 4 m aisle that runs along x at y = 0. The floor
// is at about z = 0, and the racks are about 1 m thick and 4 m high.
inline Building build(double length, double width, double height) {
  Building building{{{-20, -width / 2 - 20, -20}, {length + 20, width / 2 + 20, height + 20}}, {}};
  for (double x = 4020; x + 3000 < length; x += 5000) {
    building.racks.push_back({{x, 2020, -20}, {x + 960, width / 2 - 1520, 3980}});
    building.racks.push_back({{x, -width / 2 + 1520, -20}, {x + 960, -2020, 3980}});
  }
  return building;
}

}  // namespace warehouse
