#!/bin/sh
# Tests run vector code a lane at a time, so this checks the real instructions, with and without
# AVX-512. The checksums are those of the painter that came before tiles, which tests/plain.tests
# follows.
set -e
mkdir -p tmp

expected='5 lines had no room
I420 checksum: 16364023268340881997
NV12 checksums: 11024610087410339552, 6825870127977652356'

for flags in '' --no-avx512; do
  stet build bench/main.stet -o tmp/test-bench $flags
  actual=$(tmp/test-bench)
  [ "$actual" = "$expected" ] || { echo "the benchmark printed: $actual"; exit 1; }

  stet build demo/main.stet -o tmp/test-demo $flags
  actual=$(tmp/test-demo | cksum)
  [ "$actual" = '1181928273 116640943' ] || { echo "the demo's checksum is $actual"; exit 1; }
done
