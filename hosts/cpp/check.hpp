// What the C++ tests share.
#pragma once

#include <sys/resource.h>

#include <algorithm>
#include <cstdint>
#include <cstdio>
#include <cstdlib>
#include <ctime>
#include <vector>

#include "occupancy_map.hpp"

// An assert that no build turns off.
#define CHECK(condition)                                                           \
  do {                                                                             \
    if (!(condition)) {                                                            \
      std::fprintf(stderr, "%s:%d: failed: %s\n", __FILE__, __LINE__, #condition); \
      std::exit(1);                                                                \
    }                                                                              \
  } while (false)

// The corners of all space.
constexpr octree::Point least{INT32_MIN, INT32_MIN, INT32_MIN};
constexpr octree::Point most{INT32_MAX, INT32_MAX, INT32_MAX};

inline bool same(octree::Point a, octree::Point b) { return a.x == b.x && a.y == b.y && a.z == b.z; }

inline bool same_list(const std::vector<octree::Point> &a, const std::vector<octree::Point> &b) {
  return std::equal(a.begin(), a.end(), b.begin(), b.end(), same);
}

inline long peak_megabytes() {
  rusage usage{};
  getrusage(RUSAGE_SELF, &usage);
  return usage.ru_maxrss / 1024;
}

// This counts the processor's time, which a busy machine doesn't add to.
template <class Work>
double processor_seconds(Work work) {
  const std::clock_t start = std::clock();
  work();
  return double(std::clock() - start) / CLOCKS_PER_SEC;
}

using Bytes = std::vector<std::uint8_t>;

// Replaces the last four bytes with the CRC-32 of the rest, worked out a bit at a time.
inline void mend_checksum(Bytes &bytes) {
  const std::size_t end = bytes.size() - 4;
  std::uint32_t sum = 0xffffffff;
  for (std::size_t i = 0; i < end; i++) {
    sum ^= bytes[i];
    for (int bit = 0; bit < 8; bit++) sum = (sum >> 1) ^ (sum & 1 ? 0xedb88320 : 0);
  }
  for (int i = 0; i < 4; i++) bytes[end + i] = std::uint8_t(~sum >> (8 * i));
}
