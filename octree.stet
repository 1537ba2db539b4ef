// A sparse map of free, occupied and unknown space, built from laser scans.
