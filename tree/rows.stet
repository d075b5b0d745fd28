// How rows and positions relate in a plain list. None of this is compiled.

import masks
import ./bits { ones_below }
import ./item { Item, count_visible, filtered, visible_positions }

// The position of a row. The rows before the first are at -1, and those after the last at the end.
pub spec fn place<T: Owned>(items: [Item<T>], threshold: Int, row: Int) -> Int {
  opaque
  if row < 0 { -1 } else { visible_positions(items, threshold).get(row) else items.size }
}

// The number of items between a row and the one before it.
pub spec fn gap_before<T: Owned>(items: [Item<T>], threshold: Int, row: Int) -> Int {
  place(items, threshold, row) - place(items, threshold, row - 1) - 1
}

pub spec fn is_row<T: Owned>(items: [Item<T>], threshold: Int, row: Int, position: Int) -> Bool {
  0 <= position < items.size
    and items[position].importance >= threshold
    and count_visible(items[..position], threshold) == row
}

pub proof fn row_has_its_place<T: Owned>(
  items: [Item<T>],
  threshold: Int,
  row: Int,
  position: Int,
) {
  require is_row(items, threshold, row, position)
  claim place(items, threshold, row) == position and 0 <= row < count_visible(items, threshold)

  item.row_is_the_count_before(items, position, threshold)
}

pub proof fn place_has_its_row<T: Owned>(items: [Item<T>], threshold: Int, row: Int) {
  require 0 <= row < count_visible(items, threshold)
  claim is_row(items, threshold, row, place(items, threshold, row))

  some_item_has_the_row(items, threshold, row, items.size)
  prove every position in 0..items.size {
    if is_row(items, threshold, row, position) { place(items, threshold, row) == position }
  } by {
    row_has_its_place(items, threshold, row, position)
  }
}

proof fn some_item_has_the_row<T: Owned>(items: [Item<T>], threshold: Int, row: Int, end: Int) {
  require 0 <= end <= items.size, 0 <= row < count_visible(items[..end], threshold)
  decreases end
  claim any position in 0..items.size { is_row(items, threshold, row, position) }

  if row < count_visible(items[..end - 1], threshold) {
    some_item_has_the_row(items, threshold, row, end - 1)
  }
}

// The filtered list, in terms of the places of its rows.
pub proof fn rows_are_places<T: Owned>(items: [Item<T>], threshold: Int) {
  spec count = count_visible(items, threshold)
  claim filtered(items, threshold).size == count
    and visible_positions(items, threshold).size == count
  claim count <= items.size and if threshold > 255 { count == 0 } else { true }
  claim every row in 0..count {
    position = place(items, threshold, row)
    visible_positions(items, threshold).get(row) == position
      and identical(filtered(items, threshold).get(row), items.get(position))
  } by {
    place_has_its_row(items, threshold, row)
    item.row_is_the_count_before(items, place(items, threshold, row), threshold)
  }
}

pub proof fn places_at_the_ends<T: Owned>(items: [Item<T>], threshold: Int) {
  claim place(items, threshold, -1) == -1
  claim place(items, threshold, count_visible(items, threshold)) == items.size

  item.filtering_keeps_the_count(items, threshold)
}

// The items between a row and the one before it are all hidden.
pub proof fn gap_is_hidden<T: Owned>(items: [Item<T>], threshold: Int, row: Int) {
  spec (earlier, later) = (place(items, threshold, row - 1), place(items, threshold, row))

  require 0 <= row <= count_visible(items, threshold)

  claim -1 <= earlier < later <= items.size
  claim every position in earlier + 1..later { items[position].importance < threshold }

  // Each end of the gap is a row, or else an end of the list. So no item between them is counted.
  if row > 0 { place_has_its_row(items, threshold, row - 1) }

  // The prover can find this end for itself, but a reader needs both.
  if row < count_visible(items, threshold) { place_has_its_row(items, threshold, row) }
}

pub proof fn counts_fall<T: Owned>(items: [Item<T>]) {
  claim count_visible(items, 0) == items.size and count_visible(items, 256) == 0
  claim every high in 0..=256 {
    every low in 0..=high { count_visible(items, low) >= count_visible(items, high) }
  }
}

pub proof fn rows_are_positions<T: Owned>(items: [Item<T>], threshold: Int, row: Int) {
  require count_visible(items, threshold) == items.size, -1 <= row < items.size
  claim place(items, threshold, row) == row
}

// `inner` is the run of the items from position `start` on, and its first row is `first_row`.
pub spec fn is_run<T: Owned>(
  inner: [Item<T>],
  items: [Item<T>],
  start: Int,
  threshold: Int,
  first_row: Int,
) -> Bool {
  opaque
  0 <= start
    and start + inner.size <= items.size
    and identical(items[start..start + inner.size], inner)
    and count_visible(items[..start], threshold) == first_row
}

pub proof fn middle_is_a_run<T: Owned>(
  earlier: [Item<T>],
  inner: [Item<T>],
  later: [Item<T>],
  threshold: Int,
) {
  spec all = earlier + inner + later
  claim is_run(inner, all, earlier.size, threshold, count_visible(earlier, threshold))
}

pub proof fn position_in_a_run<T: Owned>(
  inner: [Item<T>],
  items: [Item<T>],
  start: Int,
  threshold: Int,
  first_row: Int,
  offset: Int,
) {
  require is_run(inner, items, start, threshold, first_row), 0 <= offset <= inner.size
  claim 0 <= start and start + inner.size <= items.size and 0 <= first_row <= start
  claim count_visible(items[..start + offset], threshold)
    == first_row + count_visible(inner[..offset], threshold)
  claim if offset < inner.size { identical(items[start + offset], inner[offset]) }
}

pub proof fn run_fits<T: Owned>(
  inner: [Item<T>],
  items: [Item<T>],
  start: Int,
  threshold: Int,
  first_row: Int,
) {
  require is_run(inner, items, start, threshold, first_row)
  claim 0 <= first_row <= start and start + inner.size <= items.size
  claim first_row + count_visible(inner, threshold) <= count_visible(items, threshold) <= items.size
}

pub proof fn row_in_a_run<T: Owned>(
  inner: [Item<T>],
  items: [Item<T>],
  start: Int,
  threshold: Int,
  first_row: Int,
  row: Int,
) {
  spec offset = place(inner, threshold, row)

  require is_run(inner, items, start, threshold, first_row),
    0 <= row < count_visible(inner, threshold)

  claim 0 <= start and 0 <= offset < inner.size and start + inner.size <= items.size
  claim place(items, threshold, first_row + row) == start + offset
  claim identical(items[start + offset], inner[offset])

  place_has_its_row(inner, threshold, row)
  row_has_its_place(items, threshold, first_row + row, start + offset)
}

pub proof fn no_gap_while_all_are_visible<T: Owned>(
  first: [Item<T>],
  items: [Item<T>],
  threshold: Int,
  row: Int,
) {
  require is_run(first, items, 0, threshold, 0),
    0 <= row < count_visible(first, threshold) == first.size
  claim gap_before(items, threshold, row) == 0

  rows_are_positions(first, threshold, row)
  row_in_a_run(first, items, 0, threshold, 0, row)
}

pub proof fn run_in_a_run<T: Owned>(
  inner: [Item<T>],
  middle: [Item<T>],
  items: [Item<T>],
  threshold: Int,
  offset: Int,
  inner_row: Int,
  start: Int,
  first_row: Int,
) {
  require is_run(inner, middle, offset, threshold, inner_row)
  require is_run(middle, items, start, threshold, first_row)
  claim is_run(inner, items, start + offset, threshold, first_row + inner_row)
}

// A word has a bit for each visible item. Its bits past the last item may be anything.
pub spec fn marks<T: Owned>(word: u64, items: [Item<T>], threshold: Int) -> Bool {
  items.size <= 64 and every offset in 0..items.size {
    has_bit(word, offset) == (items[offset].importance >= threshold)
  }
}

pub proof fn marks_count<T: Owned>(word: u64, items: [Item<T>], threshold: Int, end: Int) {
  require marks(word, items, threshold), 0 <= end <= items.size
  decreases end
  claim ones_below(word, end) == count_visible(items[..end], threshold)

  if end > 0 { marks_count(word, items, threshold, end - 1) }
}

// Once the marks of the earlier rows have been cleared, a row's is the first.
pub proof fn first_mark_left<T: Owned>(
  word: u64,
  items: [Item<T>],
  threshold: Int,
  row: Int,
  first: Int,
) {
  require items.size <= 64,
    0 <= row < count_visible(items, threshold),
    first == masks.first_set_bit(word)
  require every at in 0..items.size {
    has_bit(word, at)
      == (items[at].importance >= threshold and at > place(items, threshold, row - 1))
  }

  claim first == place(items, threshold, row)
    and place(items, threshold, row - 1) < first < items.size
  claim every at in place(items, threshold, row - 1) + 1..first {
    0 <= at and items[at].importance < threshold
  }

  gap_is_hidden(items, threshold, row)
  place_has_its_row(items, threshold, row)
}

// A row's mark is the only one that has that many others below it.
pub proof fn marks_place<T: Owned>(word: u64, items: [Item<T>], threshold: Int, row: Int) {
  spec offset = place(items, threshold, row)

  require marks(word, items, threshold), 0 <= row < count_visible(items, threshold)

  claim row < word.count_ones() and row < 64 and 0 <= offset < items.size and has_bit(word, offset)
  claim every bit in 0..64 {
    if has_bit(word, bit) and ones_below(word, bit) == row { bit == offset }
  }

  place_has_its_row(items, threshold, row)
  marks_count(word, items, threshold, offset)
  bits.ranks_rise(word)
  bits.all_ones_are_below(word)
}
