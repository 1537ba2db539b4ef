// test/hosts.sh also compiles this with octree.h included first. Neither order may give a warning.
#include "occupancy_map.hpp"

#include "octree.h"

struct Robot {
  octree::OccupancyMap map;
  octree::Obstacle ahead;
  octree::Evidence evidence;
  octree::State state;
#ifdef HOLDS_C_TYPES
  octree::Point position;
  octree::Settings settings;
#endif
};

int main() { return Robot().map.evidence_at({0, 0, 0}).is_known; }
