#!/bin/sh
# Builds the library for C++, and runs the callers in hosts/cpp. It starts in the project's folder.
set -eu

# This is README.md's command. Only a release works out the most stack that a call can need.
stet release --lib c octree.stet -o dist/c

compile() {
  name=$1
  shift
  c++ -std=c++17 -O2 -Wall -Wextra -Werror "$@" -I dist/c "hosts/cpp/$name.cpp" \
    dist/c/liboctree.a -pthread -o "dist/$name"
}

# This takes about as long as all the rest, so it runs beside them.
compile full_size
dist/full_size &
full_size=$!
trap wait EXIT

for standard in 17 20 23; do
  for caller in tests state_order; do
    compile "$caller" "-std=c++$standard"
    "dist/$caller"
  done
done

cc -O2 -Wall -Wextra -Werror -I dist/c hosts/c/tests.c dist/c/liboctree.a -pthread -o dist/c_tests
dist/c_tests

compile include_order -DHOLDS_C_TYPES
compile include_order -DHOLDS_C_TYPES -include octree.h -DSTET_HIDES_NOTHING
compile include_order -include octree.h
dist/include_order

compile short_lists
dist/short_lists

compile demo
dist/demo > dist/demo.txt
grep -qx "A truck can drive down the aisle." dist/demo.txt
grep -qx "Across the racks: occupied at (4050, 3050, 1050) mm" dist/demo.txt
grep -q "^Into the far bay: unknown" dist/demo.txt

wait "$full_size"
