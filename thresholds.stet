// A list of items with importance levels, which can be indexed as though everything below any
// chosen level were removed.
//
// A position counts all the items, and a row counts only the visible ones. Both start at 0.

pub module

import ./bookmarks { Bookmarks }
import ./spot { after_insert, after_move, follows_removal, position_after_move }
import ./tree/item as items { count_visible, filtered, is_nearest, visible_positions }
import ./tree/rows
import ./tree/tree { Tree }

// From 0 to 255. A higher number is more important.
pub type Importance = items.Importance

// The least importance that's shown. So 0 shows everything, and 256 or more shows nothing.
pub type Threshold = items.Threshold

// The most items to show. `Int.max_value()` is no limit.
pub type Budget = Int where it >= 0

// A `value` and its `importance`.
pub type Item<T: Owned> = items.Item<T>

// A visible `item`, its `position`, and the number of items that are `hidden_before` it.
pub type Row<T: Owned> = items.Row<T>

// A small value that stands for one bookmark. It can be compared with `==`, or be a Map's key. Use
// it only with the list that made it, or with a copy that was made later.
pub type Bookmark = bookmarks.Bookmark

// A `bookmark`, its `position`, and whether it `is_displaced`.
pub type Mark = bookmarks.Mark

// A bookmark's `position` and whether it `is_displaced`, for claims.
pub type Spot = spot.Spot

// This is above every importance.
const hide_everything = 256

pub type ThresholdList<T: Owned> { tree: Tree<T>, bookmarks: Bookmarks }
  claim @bookmarks.are_in_list(@tree.items().size)
  // No call lets a bookmark's number be used again, or brings back one that has ended.
  claim every pub method {
    @bookmarks_made() >= (old self).bookmarks_made() and every bookmark: Bookmark {
      if (old self).has_ended(bookmark) { @has_ended(bookmark) }
    }
  }

// All the items, in order. The claims below compare each call with this plain list.
pub spec fn ThresholdList.items(self) -> [Item<T>] { @tree.items() }

// Where a bookmark is, or none if it has ended. In an empty list it waits at position 0. The claims
// below say what each call does to that.
pub spec fn ThresholdList.spot(self, bookmark: Bookmark) -> Spot? { @bookmarks.spot(bookmark) }

// The number of bookmarks that were ever made. Each has the next `number()`, from 0. After
// `replace_with`, it's the greater of the two lists' numbers.
pub spec fn ThresholdList.bookmarks_made(self) -> Int { @bookmarks.made() }

// It isn't in the list, and no bookmark that's made from now on will equal it.
pub spec fn ThresholdList.has_ended(self, bookmark: Bookmark) -> Bool {
  @spot(bookmark) is none and bookmark.number() < @bookmarks_made()
}

pub spec fn ThresholdList.has_bookmark_at(self, position: Int) -> Bool {
  any bookmark: Bookmark { @spot(bookmark) is some(at) and at.position == position }
}

pub spec fn ThresholdList.has_bookmarks_of(self, before: ThresholdList<T>) -> Bool {
  @bookmarks_made() == before.bookmarks_made()
    and every bookmark: Bookmark { @spot(bookmark) == before.spot(bookmark) }
}

pub spec fn ThresholdList.bookmarks_followed_removal(
  self,
  before: ThresholdList<T>,
  start: Int,
  end: Int,
) -> Bool {
  @bookmarks_made() == before.bookmarks_made() and every bookmark: Bookmark {
    follows_removal(before.spot(bookmark), @spot(bookmark), start, end, before.items().size)
  }
}

pub fn ThresholdList.new() -> ThresholdList<T> {
  claim result.items().size == 0
  claim result.bookmarks_made() == 0 and every bookmark: Bookmark { result.spot(bookmark) is none }

  ThresholdList { tree: Tree.new(), bookmarks: Bookmarks.new() }
}

// The number of items, whether visible or hidden.
pub fn ThresholdList.size(self) -> Size {
  claim result == @items().size

  @tree.size()
}

// Returns the item at a position, or none if the position is outside the list.
pub fn ThresholdList.get(self, position: Int) -> read Item<T>? {
  claim identical(result, @items().get(position))

  if 0 <= position < @size() { @tree.get(position) } else { none }
}

pub fn ThresholdList.visible_count(self, threshold: Threshold) -> Size {
  claim result == filtered(@items(), threshold).size

  proof rows.rows_are_places(@items(), threshold)
  if threshold < hide_everything { @tree.visible_count(threshold) } else { 0 }
}

// Returns the visible item in a row, or none if there's no such row.
pub fn ThresholdList.nth_visible(self, row: Int, threshold: Threshold) -> read Item<T>? {
  claim identical(result, filtered(@items(), threshold).get(row))

  proof rows.rows_are_places(@items(), threshold)
  if row >= 0 and threshold < hide_everything { @tree.nth_visible(row, threshold) } else { none }
}

// Returns the position of the visible item in a row, or none if there's no such row.
pub fn ThresholdList.position_of(self, row: Int, threshold: Threshold) -> Size? {
  claim result == visible_positions(@items(), threshold).get(row)
  claim (result is none) == not (0 <= row < count_visible(@items(), threshold))
  claim if result is some(position) {
    position < @items().size
      and @items()[position].importance >= threshold
      and count_visible(@items()[..position], threshold) == row
  }

  proof if 0 <= row < count_visible(@items(), threshold) {
    rows.place_has_its_row(@items(), threshold, row)
  }

  if row >= 0 and threshold < hide_everything { @tree.position_of(row, threshold) } else { none }
}

// Counts the visible items before a position. If the item there is visible, that's its row.
pub fn ThresholdList.visible_before(self, position: Int, threshold: Threshold) -> Size {
  require 0 <= position <= @size()
  claim result == filtered(@items()[..position], threshold).size

  proof rows.rows_are_places(@items()[..position], threshold)
  if threshold < hide_everything { @tree.visible_before(position, threshold) } else { 0 }
}

// Counts the visible items from position `start` up to, but not including, `end`.
pub fn ThresholdList.visible_in(self, start: Int, end: Int, threshold: Threshold) -> Size {
  require 0 <= start <= end <= @size()
  claim result == filtered(@items()[start..end], threshold).size

  @visible_before(end, threshold) - @visible_before(start, threshold)
}

// Counts the items that are hidden between a row and the one before it. Row 0 gives those at the
// start of the list, and the row just past the last gives those at its end. Any other row that
// doesn't exist gives none.
pub fn ThresholdList.hidden_before(self, row: Int, threshold: Threshold) -> Size? {
  // The two ends of the list count as neighbors too.
  spec neighbors = [-1] + visible_positions(@items(), threshold) + [@items().size]

  claim (result is not none) == (0 <= row < neighbors.size - 1)
  claim if result is some(hidden) { hidden == neighbors[row + 1] - neighbors[row] - 1 }

  proof rows.rows_are_places(@items(), threshold)
  proof rows.places_at_the_ends(@items(), threshold)
  if row < 0 { return none }

  if threshold < hide_everything { return try @tree.hidden_before(row, threshold) }
  if row == 0 { @size() } else { none }
}

// Returns the rows from `start` up to, but not including, `end`, leaving out those that don't
// exist. For a screen of rows, that's several times quicker than asking about each.
pub fn ThresholdList.visible_rows(
  self,
  start: Int,
  end: Int,
  threshold: Threshold,
) -> List<Row<T>> {
  spec neighbors = [-1] + visible_positions(@items(), threshold)
  spec skipped = max(start, 0)

  claim result.size == max(min(end, neighbors.size - 1) - skipped, 0)
  claim every at, row in result {
    row.position == neighbors[skipped + at + 1]
      and identical(row.item, @items()[row.position])
      and row.hidden_before == row.position - neighbors[skipped + at] - 1
  }

  // A screen never shows an item that the reader has hidden.
  claim every row in result { row.item.importance >= threshold }

  proof rows.rows_are_places(@items(), threshold)
  proof rows.places_at_the_ends(@items(), threshold)
  prove every row in 0..count_visible(@items(), threshold) {
    rows.is_row(@items(), threshold, row, rows.place(@items(), threshold, row))
  } by {
    rows.place_has_its_row(@items(), threshold, row)
  }

  first = max(start, 0)
  limit = min(end, @visible_count(threshold))
  if first < limit { @tree.visible_rows(first, limit, threshold) } else { [] }
}

// Returns the lowest threshold that shows at most `budget` of the items from position `start` up
// to, but not including, `end`. If the most important of them are too many, it shows none.
pub fn ThresholdList.threshold_to_fit(self, start: Int, end: Int, budget: Budget) -> Threshold {
  require 0 <= start <= end <= @size()
  spec range = @items()[start..end]

  claim filtered(range, result).size <= budget
  claim every lower in 0..result { filtered(range, lower).size > budget }

  // Nothing is hidden if there's room for everything.
  claim if end - start <= budget { result == 0 }

  if end - start <= budget { return 0 }

  // The highest threshold always fits.
  proof rows.counts_fall(range)
  var low: Threshold = 0, high: Threshold = hide_everything
  while low < high {
    // The answer is always from `low` to `high`.
    invariant count_visible(range, high) <= budget
    invariant every lower in 0..low { count_visible(range, lower) > budget }

    middle = (low + high) / 2

    // If this one shows too many, so does each that's lower.
    proof items.lower_thresholds_show_more(range, middle)

    if @visible_in(start, end, middle) <= budget { high = middle } else { low = middle + 1 }
  }

  low
}

// Returns the position of the visible item that's nearest to a position, and the earlier one on a
// tie, or none if nothing is visible. The position may be the list's size, as it is for a reader
// whose item was the last and has been removed.
pub fn ThresholdList.nearest_visible(self, position: Int, threshold: Threshold) -> Size? {
  require 0 <= position <= @size()
  claim (result is none) == (filtered(@items(), threshold).size == 0)
  claim if result is some(nearest) { is_nearest(@items(), position, threshold, nearest) }

  // A reader whose item is visible is never moved.
  claim if position < @items().size and @items()[position].importance >= threshold {
    result == position
  }

  row = @visible_before(position, threshold)
  proof items.filtering_keeps_the_count(@items(), threshold)
  proof items.counts_only_grow(@items(), threshold)
  earlier = @position_of(row - 1, threshold) else return @position_of(row, threshold)
  later = @position_of(row, threshold) else return earlier
  if position - earlier <= later - position { earlier } else { later }
}

// Returns the row at the new threshold for a reader who was on `row` at the old one. That's the row
// of the same item, or else of the nearest visible one. It's none if there was no such row, or if
// nothing is visible now.
pub fn ThresholdList.keep_place(
  self,
  row: Int,
  old_threshold: Threshold,
  new_threshold: Threshold,
) -> Size? {
  spec old_rows = visible_positions(@items(), old_threshold)
  spec new_rows = visible_positions(@items(), new_threshold)

  claim (result is not none) == (0 <= row < old_rows.size and new_rows.size > 0)
  claim if result is some(new_row) {
    new_row < new_rows.size
      and is_nearest(@items(), old_rows[row], new_threshold, new_rows[new_row])
  }

  // Lowering the threshold never moves a reader off their item.
  claim if new_threshold <= old_threshold and result is some(new_row) {
    new_rows[new_row] == old_rows[row]
  }

  position = try @position_of(row, old_threshold)
  proof items.filtering_keeps_the_count(@items(), new_threshold)
  nearest = try @nearest_visible(position, new_threshold)
  proof items.row_is_the_count_before(@items(), nearest, new_threshold)
  @visible_before(nearest, new_threshold)
}

// Inserts an item at a position. The items from there on each move up by one.
pub fn ThresholdList.insert(edit self, position: Int, take value: T, importance: Importance) {
  require 0 <= position <= @size()
  spec before = (old self).items()
  claim identical(
    @items(),
    before[..position] + [Item { value: old value, importance }] + before[position..],
  )
  claim @bookmarks_made() == (old self).bookmarks_made()
  claim every bookmark: Bookmark {
    @spot(bookmark) == after_insert((old self).spot(bookmark), position, before.size)
  }

  @bookmarks.follow_insert(position, @tree.size())
  @tree.insert(position, Item { value, importance })
}

// Adds an item at the end.
pub fn ThresholdList.push(edit self, take value: T, importance: Importance) {
  claim identical(@items(), (old self).items() + [Item { value: old value, importance }])
  claim @has_bookmarks_of(old self)

  @tree.push(Item { value, importance })
}

// Removes the item at a position and returns it. The later items each move down by one.
pub fn ThresholdList.remove(edit self, position: Int) -> ignorable Item<T> {
  require 0 <= position < @size()
  claim identical(result, (old self).items()[position])
  claim identical(@items(), (old self).items().without(position))
  claim @bookmarks_followed_removal(old self, position, position + 1)

  @bookmarks.follow_removal(position, position + 1, @tree.size())
  @tree.remove(position)
}

// Removes the items from `start` up to, but not including, `end`.
pub fn ThresholdList.remove_range(edit self, start: Int, end: Int) {
  require 0 <= start <= end <= @size()
  claim identical(@items(), (old self).items()[..start] + (old self).items()[end..])
  claim @bookmarks_followed_removal(old self, start, end)

  @bookmarks.follow_removal(start, end, @tree.size())
  @tree.remove_range(start, end)
}

// Moves the item at `from`, with its bookmarks, so that it ends up at `to`. The items that it
// passes each shift by one, toward the place that it left. Both positions must have an item.
pub fn ThresholdList.move(edit self, from: Int, to: Int) {
  require 0 <= from < @size(), 0 <= to < @size()
  spec before = (old self).items()
  claim @items().size == before.size and every position, item in before {
    identical(@items()[position_after_move(position, from, to)], item)
  }

  claim @bookmarks_made() == (old self).bookmarks_made()
  claim every bookmark: Bookmark {
    @spot(bookmark) == after_move((old self).spot(bookmark), from, to)
  }

  // No item is lost, repeated or changed, and the others keep their order.
  claim identical(@items()[to], before[from])
    and identical(@items().without(to), before.without(from))
  claim every threshold: Threshold {
    filtered(@items(), threshold).size == filtered(before, threshold).size
  }

  if from == to { return }
  @bookmarks.follow_move(from, to)
  item = @tree.remove(from)
  @tree.insert(to, item)
  proof items.one_item_counts_once(before, from)
  proof items.one_item_counts_once(@items(), to)
}

// Replaces the value at a position, keeping its importance, and returns the value that it had.
pub fn ThresholdList.set_value(edit self, position: Int, take value: T) -> ignorable T {
  require 0 <= position < @size()
  spec before = (old self).items()
  claim identical(result, before[position].value)
  claim identical(
    @items(),
    before.with_item_at(position, Item { ..before[position], value: old value }),
  )
  claim @has_bookmarks_of(old self)

  @tree.set_value(position, value)
}

pub fn ThresholdList.set_importance(edit self, position: Int, importance: Importance) {
  require 0 <= position < @size()
  spec before = (old self).items()
  claim identical(@items(), before.with_item_at(position, Item { ..before[position], importance }))
  claim @has_bookmarks_of(old self)

  @tree.set_importance(position, importance)
}

// Replaces the list with another, such as a saved copy or a newly loaded list. A bookmark that both
// have is then as it was in the replacement, and every other one ends, as if it were dropped. Use
// this for an undo or a reload, since after a plain assignment an old bookmark may equal a new one.
//
// Bookmarks that the replacement made for itself may be taken for this list's, so make them
// afterward.
pub fn ThresholdList.replace_with(edit self, take replacement: ThresholdList<T>) {
  claim identical(@items(), (old replacement).items())
  claim every bookmark: Bookmark {
    @spot(bookmark)
      == if (old self).spot(bookmark) is none { none } else { (old replacement).spot(bookmark) }
  }

  claim @bookmarks_made() == max((old self).bookmarks_made(), (old replacement).bookmarks_made())

  @bookmarks.replace_with(take replacement.bookmarks)
  @tree = take replacement.tree
}

// Makes a bookmark on the item at a position. It follows that item until it's dropped, or
// `replace_with` ends it.
pub fn ThresholdList.add_bookmark(edit self, position: Int) -> Bookmark {
  require 0 <= position < @size()
  claim (old self).spot(result) is none and @spot(result) == Spot { position, is_displaced: false }
  claim result.number() == (old self).bookmarks_made() and @bookmarks_made() == result.number() + 1
  claim every other: Bookmark { other == result or @spot(other) == (old self).spot(other) }
  claim identical(@items(), (old self).items())

  @bookmarks.add(position)
}

// Drops a bookmark, so that every question about it returns none. Dropping it again does nothing.
pub fn ThresholdList.drop_bookmark(edit self, bookmark: Bookmark) {
  claim @spot(bookmark) is none and @bookmarks_made() == (old self).bookmarks_made()
  claim every other: Bookmark { other == bookmark or @spot(other) == (old self).spot(other) }
  claim identical(@items(), (old self).items())

  @bookmarks.drop(bookmark)
}

// Returns the position of a bookmark's item, or none if it has ended or the list is empty.
pub fn ThresholdList.bookmark_position(self, bookmark: Bookmark) -> Size? {
  claim (result is none) == (@spot(bookmark) is none or @items().size == 0)
  claim if result is some(position) {
    position < @items().size and @spot(bookmark) is some(at) and at.position == position
  }

  if @size() > 0 { @bookmarks.find(bookmark)?.position } else { none }
}

// Returns whether the item that a bookmark was made on has been removed, or none if it has ended.
pub fn ThresholdList.is_displaced(self, bookmark: Bookmark) -> Bool? {
  claim (result is none) == (@spot(bookmark) is none)
  claim if @spot(bookmark) is some(at) { result == at.is_displaced }

  @bookmarks.find(bookmark)?.is_displaced
}

// Returns the row of a bookmark's item, or else of the nearest visible one. It's none if the
// bookmark has ended, or if nothing is visible.
pub fn ThresholdList.bookmark_row(self, bookmark: Bookmark, threshold: Threshold) -> Size? {
  spec shown = visible_positions(@items(), threshold)

  claim (result is none) == (@spot(bookmark) is none or shown.size == 0)
  claim if result is some(row) and @spot(bookmark) is some(at) {
    row < shown.size and is_nearest(@items(), at.position, threshold, shown[row])
  }

  proof items.filtering_keeps_the_count(@items(), threshold)
  position = try @bookmark_position(bookmark)
  nearest = try @nearest_visible(position, threshold)
  proof items.row_is_the_count_before(@items(), nearest, threshold)
  @visible_before(nearest, threshold)
}

// Returns the bookmarks from position `start` up to, but not including, `end`. They're in order of
// position, and oldest first on one item.
pub fn ThresholdList.bookmarks_in(self, start: Int, end: Int) -> List<Mark> {
  require 0 <= start <= end <= @size()
  claim every mark in result {
    start <= mark.position < end and @spot(mark.bookmark) == mark.spot()
  }

  claim every bookmark: Bookmark {
    if @spot(bookmark) is some(at) and start <= at.position < end {
      any mark in result { mark.bookmark == bookmark }
    }
  }

  claim bookmarks.are_in_order(result)

  @bookmarks.in_range(start, end)
}

// Returns the first position that has a bookmark, at or after the given one.
pub fn ThresholdList.next_bookmarked(self, position: Int) -> Size? {
  require 0 <= position <= @size()
  claim if result is some(found) {
    position <= found < @items().size and @has_bookmark_at(found)
  }

  claim every skipped in position..(result else @items().size) { not @has_bookmark_at(skipped) }

  if position < @size() { @bookmarks.first_from(position) } else { none }
}

// Returns the last position that has a bookmark, before the given one.
pub fn ThresholdList.previous_bookmarked(self, position: Int) -> Size? {
  require 0 <= position <= @size()
  claim if result is some(found) { found < position and @has_bookmark_at(found) }
  claim every skipped in (result else -1) + 1..position { not @has_bookmark_at(skipped) }

  @bookmarks.last_before(position)
}
