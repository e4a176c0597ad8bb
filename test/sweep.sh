#!/bin/sh
# Checks the real instructions of every painting loop, with and without AVX-512.
set -e
mkdir -p tmp

for flags in '' --no-avx512; do
  stet build tests/sweep.stet -o tmp/test-sweep $flags
  tmp/test-sweep || { echo "the sweep's checksum is wrong when built with '$flags'"; exit 1; }
done
