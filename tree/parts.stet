// How a node's items and counts follow from its parts, which are the items under each child. None
// of this is compiled.

import ./counts { Count, Counts, Tally }
import ./item { Item, count_visible }
import ./rows { is_run }

internal type Parts<T: Owned> = List<List<Item<T>>>

internal spec fn joined<T: Owned>(parts: Parts<T>) -> [Item<T>] {
  opaque
  parts.flat_map(part => part)
}

// The position of a part's first item.
internal spec fn start_in<T: Owned>(parts: Parts<T>, index: Int) -> Int {
  opaque
  joined(parts[..max(min(index, parts.size), 0)]).size
}

// Every edit replaces a range of the items with some others.
internal spec fn spliced<T: Owned>(
  items: [Item<T>],
  start: Int,
  end: Int,
  added: [Item<T>],
) -> [Item<T>] {
  require 0 <= start <= end <= items.size

  items[..start] + added + items[end..]
}

internal spec fn are_counts_of<T: Owned, C: Count, n>(
  counts: Counts<C, n>,
  parts: Parts<T>,
) -> Bool {
  parts.size < n and every index in 0..n - 1 {
    every threshold in 0..=256 {
      counts.within(index, threshold)
        == if index < parts.size { count_visible(parts[index], threshold) } else { 0 }
    }
  }
}

internal proof fn few_parts<T: Owned>(parts: Parts<T>) {
  claim if parts.size == 0 { joined(parts).size == 0 }
  claim if parts.size == 1 { identical(joined(parts), parts[0]) }
  claim if parts.size == 2 { identical(joined(parts), parts[0] + parts[1]) }
}

internal proof fn joined_in_turn<T: Owned>(first: Parts<T>, second: Parts<T>) {
  claim identical(joined(first + second), joined(first) + joined(second))
}

internal proof fn cut_at<T: Owned>(parts: Parts<T>, index: Int) {
  require 0 <= index <= parts.size
  claim identical(joined(parts), joined(parts[..index]) + joined(parts[index..]))
  claim start_in(parts, index) == joined(parts[..index]).size
}

internal proof fn cut_around<T: Owned>(parts: Parts<T>, index: Int) {
  require 0 <= index < parts.size
  claim identical(joined(parts), joined(parts[..index]) + parts[index] + joined(parts[index + 1..]))
  claim start_in(parts, index) == joined(parts[..index]).size
  claim start_in(parts, index + 1) == start_in(parts, index) + parts[index].size
}

internal spec fn with_part_split<T: Owned>(parts: Parts<T>, index: Int, size: Int) -> Parts<T> {
  require 0 <= index < parts.size and 0 <= size <= parts[index].size

  parts[..index] + [parts[index][..size], parts[index][size..]] + parts[index + 1..]
}

internal spec fn with_parts_joined<T: Owned>(parts: Parts<T>, index: Int) -> Parts<T> {
  opaque

  require 0 <= index < parts.size - 1
  claim result.size == parts.size - 1 and identical(result[index], parts[index] + parts[index + 1])
  claim every other in 0..result.size {
    other == index or identical(result[other], parts[other + Int(other > index)])
  }

  parts[..index] + [parts[index] + parts[index + 1]] + parts[index + 2..]
}

internal proof fn splitting_keeps_the_items<T: Owned>(parts: Parts<T>, index: Int, size: Int) {
  require 0 <= index < parts.size, 0 <= size <= parts[index].size
  claim identical(joined(with_part_split(parts, index, size)), joined(parts))
}

internal proof fn joining_keeps_the_items<T: Owned>(parts: Parts<T>, index: Int) {
  require 0 <= index < parts.size - 1
  claim identical(joined(with_parts_joined(parts, index)), joined(parts))
}

internal proof fn joining_keeps_the_counts<T: Owned, C: Count, n>(
  before: Counts<C, n>,
  after: Counts<C, n>,
  parts: Parts<T>,
  index: Int,
) {
  require are_counts_of(before, parts), 0 <= index < parts.size - 1, after.are_joined(before, index)
  claim are_counts_of(after, with_parts_joined(parts, index))
}

// An edit of one part is the same edit of all the items.
internal proof fn part_spliced<T: Owned>(
  parts: Parts<T>,
  index: Int,
  start: Int,
  end: Int,
  added: [Item<T>],
) {
  spec offset = start_in(parts, index)
  spec after = parts.with_item_at(index, spliced(parts[index], start, end, added))

  require 0 <= index < parts.size, 0 <= start <= end <= parts[index].size

  claim 0 <= offset and offset + parts[index].size <= joined(parts).size
  claim identical(joined(after), spliced(joined(parts), offset + start, offset + end, added))
}

internal proof fn starts_rise<T: Owned>(parts: Parts<T>) {
  claim start_in(parts, 0) == 0 and start_in(parts, parts.size) == joined(parts).size
  claim every end in 0..=parts.size {
    every first in 0..=end {
      0 <= start_in(parts, first) <= start_in(parts, end) <= joined(parts).size
    }
  }
}

internal proof fn two_parts_fit<T: Owned>(parts: Parts<T>, index: Int) {
  require 0 <= index < parts.size - 1
  claim parts[index].size + parts[index + 1].size <= joined(parts).size
}

internal proof fn size_is_bounded<T: Owned>(parts: Parts<T>, most: Int) {
  require every index in 0..parts.size { parts[index].size <= most }
  decreases parts.size
  claim joined(parts).size <= parts.size * most

  if parts.size > 0 { size_is_bounded(parts[..parts.size - 1], most) }
}

internal proof fn part_trimmed<T: Owned>(parts: Parts<T>, index: Int, start: Int, end: Int) {
  spec offset = start_in(parts, index)
  spec after = parts.with_item_at(index, spliced(parts[index], start, end, []))

  require 0 <= index < parts.size, 0 <= start <= end <= parts[index].size

  claim 0 <= offset and offset + parts[index].size <= joined(parts).size
  claim identical(joined(after), spliced(joined(parts), offset + start, offset + end, []))
  claim every other in 0..=parts.size {
    start_in(after, other) == start_in(parts, other) - if other > index { end - start } else { 0 }
  }
}

internal proof fn last_part_extended<T: Owned>(parts: Parts<T>, added: [Item<T>]) {
  spec last = parts.size - 1
  spec after = parts.with_item_at(last, parts[last] + added)

  require parts.size > 0

  claim identical(joined(after), joined(parts) + added) and parts[last].size <= joined(parts).size
}

internal proof fn parts_dropped<T: Owned>(parts: Parts<T>, first: Int, end: Int) {
  require 0 <= first <= end <= parts.size
  claim 0 <= start_in(parts, first) <= start_in(parts, end) <= joined(parts).size
  claim identical(
    joined(parts[..first] + parts[end..]),
    spliced(joined(parts), start_in(parts, first), start_in(parts, end), []),
  )
}

// A range can be removed by taking off its end, then its start, and then what was between.
internal proof fn three_cuts_are_one<T: Owned>(
  items: [Item<T>],
  start: Int,
  first_cut: Int,
  last_cut: Int,
  end: Int,
) {
  require 0 <= start <= first_cut <= last_cut <= end <= items.size
  claim identical(
    spliced(
      spliced(spliced(items, last_cut, end, []), start, first_cut, []),
      start,
      start + last_cut - first_cut,
      [],
    ),
    spliced(items, start, end, []),
  )
}

// What's left of a part has no more of any importance than the part had.
internal proof fn rest_is_covered<T: Owned, C: Count, n, S: Tally>(
  counts: Counts<C, n>,
  parts: Parts<T>,
  index: Int,
  start: Int,
  end: Int,
  rest: S,
) {
  spec kept = spliced(parts[index], start, end, [])

  require are_counts_of(counts, parts),
    0 <= index < parts.size,
    0 <= start <= end <= parts[index].size
  require every threshold in 0..=256 { rest.shown(threshold) == count_visible(kept, threshold) }

  claim counts.covers(index, rest)

  rows.counts_fall(kept)
  rows.counts_fall(parts[index][start..end])
  prove every threshold in 0..=256 {
    counts.within(index, threshold)
      == rest.shown(threshold) + count_visible(parts[index][start..end], threshold)
  }
}

internal proof fn first_half_is_covered<T: Owned, C: Count, n, S: Tally>(
  counts: Counts<C, n>,
  parts: Parts<T>,
  index: Int,
  size: Int,
  half: S,
) {
  spec part = parts[index]

  require are_counts_of(counts, parts), 0 <= index < parts.size, 0 <= size <= part.size
  require every threshold in 0..=256 {
    half.shown(threshold) == count_visible(part[..size], threshold)
  }

  claim counts.covers(index, half)
  claim every threshold in 0..=256 {
    count_visible(part[size..], threshold)
      == counts.within(index, threshold) - half.shown(threshold)
  }
}

internal proof fn item_replaced<T: Owned>(parts: Parts<T>, index: Int, offset: Int, item: Item<T>) {
  spec part = parts[index]
  spec position = start_in(parts, index) + offset

  require 0 <= index < parts.size, 0 <= offset < part.size

  claim 0 <= position < joined(parts).size
  claim identical(part.with_item_at(offset, item), spliced(part, offset, offset + 1, [item]))
  claim identical(
    joined(parts.with_item_at(index, part.with_item_at(offset, item))),
    spliced(joined(parts), position, position + 1, [item]),
  )
  claim every threshold in 0..=256 {
    count_visible(part.with_item_at(offset, item), threshold)
      == count_visible(part, threshold)
        + Int(threshold <= item.importance)
        - Int(threshold <= part[offset].importance)
  }

  part_spliced(parts, index, offset, offset + 1, [item])
}

internal proof fn item_is_counted<T: Owned>(items: [Item<T>], position: Int) {
  spec importance = items[position].importance

  require 0 <= position < items.size

  claim count_visible(items, importance) > count_visible(items, importance + 1)
  claim every threshold in 0..=256 {
    count_visible(items[position..position + 1], threshold) == Int(threshold <= importance)
  }
}

internal proof fn splicing_counts<T: Owned>(
  items: [Item<T>],
  start: Int,
  end: Int,
  added: [Item<T>],
) {
  require 0 <= start <= end <= items.size
  claim every threshold in 0..=256 {
    count_visible(spliced(items, start, end, added), threshold)
      == count_visible(items, threshold)
        - count_visible(items[start..end], threshold)
        + count_visible(added, threshold)
  }
}

proof fn totals_before<T: Owned, C: Count, n>(
  counts: Counts<C, n>,
  parts: Parts<T>,
  index: Int,
  threshold: Int,
) {
  require are_counts_of(counts, parts), 0 <= index < n, 0 <= threshold <= 256
  decreases index
  claim counts.before(index, threshold)
    == count_visible(joined(parts[..min(index, parts.size)]), threshold)

  if index > 0 { totals_before(counts, parts, index - 1, threshold) }
}

internal proof fn totals<T: Owned, C: Count, n>(counts: Counts<C, n>, parts: Parts<T>) {
  require are_counts_of(counts, parts)
  claim every threshold in 0..=256 {
    counts.before(n - 1, threshold) == count_visible(joined(parts), threshold)
  } by {
    totals_before(counts, parts, n - 1, threshold)
  }

  claim counts.before(n - 1, 0) == joined(parts).size
}

internal proof fn start_is_counted<T: Owned, C: Count, n>(
  counts: Counts<C, n>,
  parts: Parts<T>,
  index: Int,
) {
  require are_counts_of(counts, parts), 0 <= index <= parts.size
  claim counts.before(index, 0) == start_in(parts, index)

  totals_before(counts, parts, index, 0)
}

internal proof fn size_is_counted<T: Owned, C: Count, n>(
  counts: Counts<C, n>,
  parts: Parts<T>,
  index: Int,
) {
  require are_counts_of(counts, parts), 0 <= index < parts.size
  claim counts.within(index, 0) == parts[index].size
}

// What the counts say about a part, once a search has found a row or a position in it.
internal proof fn part_is_a_run<T: Owned, C: Count, n>(
  counts: Counts<C, n>,
  parts: Parts<T>,
  index: Int,
  threshold: Int,
) {
  require are_counts_of(counts, parts), 0 <= index < n - 1, 0 <= threshold <= 256
  require counts.within(index, 0) > 0 or counts.within(index, threshold) > 0
  claim index < parts.size and counts.before(index, 0) == start_in(parts, index)
  claim counts.within(index, 0) == parts[index].size
  claim counts.within(index, threshold) == count_visible(parts[index], threshold)
  claim is_run(
    parts[index],
    joined(parts),
    counts.before(index, 0),
    threshold,
    counts.before(index, threshold),
  )

  start_is_counted(counts, parts, index)
  size_is_counted(counts, parts, index)
  totals_before(counts, parts, index, threshold)
  cut_around(parts, index)
  rows.middle_is_a_run(joined(parts[..index]), parts[index], joined(parts[index + 1..]), threshold)
}
