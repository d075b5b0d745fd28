#!/bin/sh
# Releases a program that says `must only panic explicitly`, and checks each position against
# `size()` as README.md says to. That proves part of the tree again for the program's type.
# Run it from the project's top after a change to the proofs. It takes about a minute.
set -eu

package=$(pwd)
program=$(mktemp -d)
trap 'rm -rf "$program"' EXIT
cd "$program"
stet new . tool empty >/dev/null
stet add "$package" local/thresholds >/dev/null

cat >src/main.stet <<'END'
must only panic explicitly

import local/thresholds { ThresholdList }

fn add(edit readings: ThresholdList<F64>, position: Size, reading: F64) {
  if position > readings.size() { panic("the position is in the list") }
  readings.insert(position, reading, 1)
}

fn hide(edit readings: ThresholdList<F64>, row: Int) {
  position = readings.position_of(row, 1) else return
  if position >= readings.size() { panic("a row's position is in the list") }
  readings.set_importance(position, 0)
}

fn mark_and_remove(edit readings: ThresholdList<F64>, position: Size) -> Int {
  if position >= readings.size() { panic("the position is in the list") }
  bookmark = readings.add_bookmark(position)
  if position >= readings.size() { panic("a bookmark removes nothing") }
  readings.remove(position)
  row = readings.bookmark_row(bookmark, 0) else 0
  readings.drop_bookmark(bookmark)
  if readings.bookmarks_in(0, readings.size()).is_empty() { row } else { -1 }
}

fn move_to_the_top(edit readings: ThresholdList<F64>, position: Size) {
  if position >= readings.size() { panic("the position is in the list") }
  readings.move(position, 0)
}

fn main() {
  var readings = ThresholdList<F64>.new()
  for reading in [1.5, 2.5, 3.5] { add(edit readings, 0, reading) }
  hide(edit readings, 0)
  threshold = readings.threshold_to_fit(0, readings.size(), 2)
  Console.print("{readings.nth_visible(0, threshold)?.value else 0.0}")
  Console.print("{mark_and_remove(edit readings, 2)}")
  saved = copy readings
  move_to_the_top(edit readings, 1)
  Console.print("{readings.get(0)?.value else 0.0}")
  readings.replace_with(saved)
  Console.print("{readings.get(0)?.value else 0.0}")
}
END

stet release
[ "$(out/main)" = "2.5
1
2.5
3.5" ]
