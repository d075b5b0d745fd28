// Claims that each call ends, and doesn't panic, if its arguments are valid.
//
// A `must only panic explicitly` line in thresholds.stet would be shorter, but a user's release
// would then be refused, since it doesn't prove the guards that need this package's claims.
//
// The arguments here are plain Ints, with the ranges that README.md gives. If they had the
// package's own types, a type that was too narrow would narrow these claims with it.

import ../thresholds { Bookmark, ThresholdList }
import ../tree/tree

// No question panics or runs forever if its arguments are in range.
pub fn ask_everything(
  list: ThresholdList<Text>,
  start: Int,
  end: Int,
  row: Int,
  threshold: Int,
  new_threshold: Int,
  budget: Int,
  bookmark: Bookmark,
) {
  require 0 <= start <= end <= list.size()
  require threshold >= 0, new_threshold >= 0, budget >= 0
  claim never panics
  claim terminates

  // So none of them builds a view of a level.
  claim never allocates

  _ = list.get(row)
  _ = list.visible_count(threshold)
  _ = list.nth_visible(row, threshold)
  _ = list.position_of(row, threshold)
  _ = list.visible_before(end, threshold)
  _ = list.visible_in(start, end, threshold)
  _ = list.hidden_before(row, threshold)
  _ = list.threshold_to_fit(start, end, budget)
  _ = list.nearest_visible(end, threshold)
  _ = list.keep_place(row, threshold, new_threshold)
  _ = list.bookmark_position(bookmark)
  _ = list.is_displaced(bookmark)
  _ = list.bookmark_row(bookmark, threshold)
  _ = list.next_bookmarked(end)
  _ = list.previous_bookmarked(end)
}

pub fn make_a_list() -> ThresholdList<Text> {
  claim never panics
  claim terminates

  ThresholdList<Text>.new()
}

// This only allocates the rows that it returns.
pub fn read_a_screen(list: ThresholdList<Text>, start: Int, end: Int, threshold: Int) {
  require threshold >= 0
  claim never panics
  claim terminates

  _ = list.visible_rows(start, end, threshold)
}

pub fn list_bookmarks(list: ThresholdList<Text>, start: Int, end: Int) {
  require 0 <= start <= end <= list.size()
  claim never panics
  claim terminates

  _ = list.bookmarks_in(start, end)
}

// Making a bookmark only panics once the list has made as many as an Int can count.
pub fn make_a_bookmark(edit list: ThresholdList<Text>, position: Int) {
  require 0 <= position < list.size()
  proved require list.bookmarks_made() < Int.max_value()
  claim never panics
  claim terminates

  _ = list.add_bookmark(position)
}

pub fn drop_a_bookmark(edit list: ThresholdList<Text>, bookmark: Bookmark) {
  claim never panics
  claim terminates

  list.drop_bookmark(bookmark)
}

pub fn replace_a_list(edit list: ThresholdList<Text>, take replacement: ThresholdList<Text>) {
  claim never panics
  claim terminates

  list.replace_with(replacement)
}

pub type Edit =
  | push
  | insert(Size)
  | remove(Size)
  | remove_range(Size, Size)
  | move(Size, Size)
  | set_value(Size)
  | set_importance(Size)

// Nor does an edit, unless the stack is already nearly full, or the list has about 2^56 items.
pub fn make_edit(edit list: ThresholdList<Text>, change: Edit, importance: Int) {
  require 0 <= importance <= 255
  claim never panics except ["deep recursion", tree.count_more]
  claim terminates

  size = list.size()
  match change {
    :push => list.push("", importance)
    :insert(position) => if position <= size { list.insert(position, "", importance) }
    :remove(position) => if position < size { list.remove(position) }
    :remove_range(start, end) => if start <= end <= size { list.remove_range(start, end) }
    :move(from, to) => if from < size and to < size { list.move(from, to) }
    :set_value(position) => if position < size { list.set_value(position, "") }
    :set_importance(position) => if position < size { list.set_importance(position, importance) }
  }
}

// The claim above would let `count_more` panic at any size. This one says how large the list has to
// be for that, with a number of its own.
pub fn make_edit_with_room(edit list: ThresholdList<Text>, change: Edit, importance: Int) {
  require 0 <= importance <= 255, list.size() < (1 << 56) - 1000
  claim never panics except ["deep recursion"]

  make_edit(edit list, change, importance)
}
