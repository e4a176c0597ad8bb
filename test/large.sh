#!/bin/sh
# Reads and plans very large subtitle files.
set -e
mkdir -p tmp

stet build tests/large.stet -o tmp/test-large
tmp/test-large
