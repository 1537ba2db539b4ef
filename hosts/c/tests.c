// Checks that a caller of the plain C interface can't mistake unknown space for free.
#undef NDEBUG
#include <assert.h>
#include <stdio.h>

#include "octree.h"

static void a_zeroed_state_is_unknown(void) {
  const octree_State state = 0;
  const octree_Obstacle obstacle = {0};
  assert(state == octree_State_unknown && obstacle.state == octree_State_unknown);
}

// The header doesn't say what `value` holds when `is_some` is false, so only this test does.
static void unknown_evidence_reads_as_zero(void) {
  const octree_Settings settings = octree_default_settings();
  octree_OccupancyMap map = octree_OccupancyMap_new(&settings).ok;
  const octree_Point sensor = {0, 0, 0}, wall = {400, 0, 0};
  octree_OccupancyMap_add_scan(&map, &sensor, (octree_PointSlice){&wall, 1});

  // The first is in the ray's block, where an unknown cell is stored as -128.
  const octree_Point untouched[] = {{0, 100, 0}, {0, 9000, 0}};
  for (int i = 0; i < 2; i++) {
    octree_I8OrNone evidence = octree_OccupancyMap_evidence_at(&map, &sensor);
    assert(evidence.is_some && evidence.value == -1);
    evidence = octree_OccupancyMap_evidence_at(&map, &untouched[i]);
    assert(!evidence.is_some && evidence.value == 0);
  }
  octree_drop_OccupancyMap(&map);
}

int main(void) {
  a_zeroed_state_is_unknown();
  unknown_evidence_reads_as_zero();
  puts("The C tests passed.");
}
