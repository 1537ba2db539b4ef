// Checks that a caller of the plain C interface can't mistake unknown space for free.
#undef NDEBUG
#include <assert.h>
#include <stdio.h>

#include "octree.h"

static void a_zeroed_state_is_unknown(void) {
  const octree_State state = 0;
  const octree_Obstacle obstacle = {0};
  assert(state == octree_State_unknown && obstacle.state == octree_State_unknown);
}

int main(void) {
  a_zeroed_state_is_unknown();
  puts("The C tests passed.");
}
