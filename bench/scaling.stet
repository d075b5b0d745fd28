// Times each call on a short list and on one that's 400 times as long, and fails if the long one is
// much slower. A call that walked the list, or even just its twigs, would be. It then checks and
// times a million moves on ten million items.

import random
import thresholds { Importance, ThresholdList }
import ./speed_check { Comparison, calls_in_a_round, finish_job }

const short_size = 20_000
const long_size = 400 * short_size

// The long list's tree has a height of three and the short one's of one, so its calls take
// two to four times as long. Most would take a hundred times as long if they walked its twigs.
const greatest_ratio = 15

const rounds = 40

// The calls keep to a few places, so that the times show the work and not the cache misses.
const places = 16

// Only the items at the two ends have this, so it leaves a gap as long as the list.
const rare: Importance = 200

type Call =
  | size
  | get
  | visible_count
  | nth_visible
  | position_of
  | visible_before
  | visible_in
  | hidden_before
  | visible_rows
  | threshold_to_fit
  | nearest_visible
  | keep_place
  | across_a_long_gap
  | push_and_remove
  | insert_and_remove
  | insert_and_remove_range
  | move_far_and_back
  | set_value
  | set_importance
  | edit_and_slide

fn list_of(size: Size) -> ThresholdList<Int> {
  var list = ThresholdList<Int>.new(), rng = random.new(1)
  for value in 0..size { list.push(value, rng.below(8)) }
  list.set_importance(0, rare)
  list.set_importance(size - 1, rare)
  list
}

// The threshold is different each time, as it is while the slider moves.
fn make_call(edit list: ThresholdList<Int>, call: Call, turn: Size) -> Int {
  size = list.size()
  position = size / places * (turn % places) + size / places / 2
  threshold = turn % 7 + 1
  row = position / 10
  match call {
    :size => list.size()
    :get => list.get(position)?.value else 0
    :visible_count => list.visible_count(threshold)
    :nth_visible => list.nth_visible(row, threshold)?.value else 0
    :position_of => list.position_of(row, threshold) else 0
    :visible_before => list.visible_before(position, threshold)
    :visible_in => list.visible_in(position / 2, position, threshold)
    :hidden_before => list.hidden_before(row, threshold) else 0
    :visible_rows => list.visible_rows(row, row + 10, threshold).size
    :threshold_to_fit => list.threshold_to_fit(position / 2, position, position / 8)
    :nearest_visible => list.nearest_visible(position, threshold) else 0
    :keep_place => list.keep_place(row, threshold, 8 - threshold) else 0
    :across_a_long_gap => (list.hidden_before(1, rare) else 0)
      + (list.nearest_visible(position, rare) else 0)
      + list.visible_rows(0, 2, rare).size
    :push_and_remove => {
      // Enough of them to fill the tail now and then.
      for value in 0..10 { list.push(value, threshold) }
      if turn % 16 == 15 {
        for _ in 0..160 { _ = list.remove(list.size() - 1) }
      }

      0
    }
    :insert_and_remove => {
      list.insert(position, 0, threshold)
      list.remove(position).value
    }
    :insert_and_remove_range => {
      list.insert(position, 0, threshold)
      list.remove_range(position, position + 1)
      0
    }
    :move_far_and_back => {
      opposite = (position + size / 2) % size
      list.move(position, opposite)
      list.move(opposite, position)
      0
    }
    :set_value => list.set_value(position, turn)
    :set_importance => {
      list.set_importance(position, threshold)
      0
    }
    // A view that was kept for each level would have to be built again here.
    :edit_and_slide => {
      list.set_importance(position, threshold)
      list.position_of(row, threshold) else 0
    }
  }
}

fn calls_scale() -> Bool {
  var short = list_of(short_size), long = list_of(long_size)
  var comparison = Comparison { rounds, greatest_ratio }
  Console.print("{calls_in_a_round} calls, on the short list and on the long one:")
  for call in Call.all {
    comparison.time(call.name, edit short, edit long, (edit list, turn) => {
      make_call(edit list, call, turn)
    })
  }

  comparison.finish()
}

// The first of ten million items goes to the end, a million times.
fn rotation_is_right() -> Bool {
  start = Clock.monotonic()
  var list = ThresholdList<Int>.new()
  for value in 0..10_000_000 { list.push(value, value % 8) }
  for _ in 0..1_000_000 { list.move(0, 9_999_999) }
  values = [0, 8_999_999, 9_000_000, 9_999_999].map(position => list.get(position)?.value)
  is_right = list.size() == 10_000_000 and values == [1_000_000, 9_999_999, 0, 999_999]
  finish_job("rotation", start, is_right)
}

fn main() -> u8 {
  verdicts = [calls_scale(), rotation_is_right()]
  u8(verdicts.has(false))
}
