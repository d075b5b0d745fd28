#!/bin/sh
# Runs both sessions at full size on an optimized build, whose vector instructions the other tests
# don't use. The checksums are those of the plain B-tree that the package had before it was tuned.
set -eu

mkdir -p tmp
expected='log: checksum 3532343893717712622
timeline: checksum -1297917597747042743'

# A machine with AVX-512 would otherwise never run the code that most others do.
for flags in "" --no-avx512; do
  stet build bench/session.stet $flags -o tmp/test-session
  for reading in by-screen by-row; do
    found=$(tmp/test-session "$reading")
    if [ "$found" != "$expected" ]; then
      echo "reading $reading, in a build with flags '$flags', gave: $found"
      exit 1
    fi
  done
done
