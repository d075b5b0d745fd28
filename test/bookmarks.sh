#!/bin/sh
# Checks that no call walks the bookmarks, and runs a session with 100,000 on ten million items.
set -eu

mkdir -p tmp
stet build bench/bookmarks.stet -o tmp/test-bookmarks
tmp/test-bookmarks
