#!/bin/sh
# Checks that no question and no edit of one item costs much more on a long list than on a short one,
# and makes a million moves on ten million items.
set -eu

mkdir -p tmp
stet build bench/scaling.stet -o tmp/test-scaling
tmp/test-scaling
