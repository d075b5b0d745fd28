// What the list holds, and what it means for an item to be visible.

// A higher number is more important.
pub type Importance = Int where 0 <= it <= 255

// The least importance that's shown. So 0 shows everything, and 256 or more shows nothing.
pub type Threshold = Int where it >= 0

// The most items that a list can count. No machine has the memory for so many.
pub const max_items = 1 << 56

pub data Item<T: Owned> { value: T, importance: Importance }

// A visible item, its position, and the number of items hidden between it and the previous row.
pub data Row<T: Owned> { item: read Item<T>, position: Size, hidden_before: Size }

// Claims use these definitions, which share nothing with the code.

pub spec fn filtered<T: Owned>(items: [Item<T>], threshold: Int) -> [Item<T>] {
  items.filter(item => item.importance >= threshold)
}

pub spec fn visible_positions<T: Owned>(items: [Item<T>], threshold: Int) -> [Int] {
  range_list(0, items.size).filter(position => items[position].importance >= threshold)
}

pub spec fn count_visible<T: Owned>(items: [Item<T>], threshold: Int) -> Int {
  items.count(item => item.importance >= threshold)
}

// The item at `nearest` is visible, and any other that's visible is further from the position, or
// is as far and comes later.
pub spec fn is_nearest<T: Owned>(
  items: [Item<T>],
  position: Int,
  threshold: Int,
  nearest: Int,
) -> Bool {
  0 <= nearest < items.size
    and items[nearest].importance >= threshold
    and every other, item in items {
      if item.importance >= threshold and other != nearest {
        distance(other, position) > distance(nearest, position)
          or (distance(other, position) == distance(nearest, position) and other > nearest)
      }
    }
}

pub spec fn distance(a: Int, b: Int) -> Int {
  if a < b { b - a } else { a - b }
}

pub proof fn filtering_keeps_the_count<T: Owned>(items: [Item<T>], threshold: Int) {
  claim filtered(items, threshold).size == count_visible(items, threshold)
  claim visible_positions(items, threshold).size == count_visible(items, threshold)
}

// A visible item's row is the number of visible items before it.
pub proof fn row_is_the_count_before<T: Owned>(items: [Item<T>], position: Int, threshold: Int) {
  spec row = count_visible(items[..position], threshold)

  require 0 <= position < items.size, items[position].importance >= threshold

  claim identical(filtered(items, threshold).get(row), some(items[position]))
  claim visible_positions(items, threshold).get(row) == position

  // Both lists are filtered in three pieces: before the item, the item itself, and after it.
  prove identical(items, items[..position] + [items[position]] + items[position + 1..])
  positions_before(items, position, threshold)
  prove range_list(0, items.size)
    == range_list(0, position) + [position] + range_list(position + 1, items.size)
}

proof fn positions_before<T: Owned>(items: [Item<T>], end: Int, threshold: Int) {
  require 0 <= end <= items.size
  claim range_list(0, end).filter(position => items[position].importance >= threshold).size
    == count_visible(items[..end], threshold)
}

pub proof fn lower_thresholds_show_more<T: Owned>(items: [Item<T>], threshold: Int) {
  claim every lower in 0..threshold {
    count_visible(items, lower) >= count_visible(items, threshold)
  }
}

// A list shows what it would without one of its items, and that item if it's visible.
pub proof fn one_item_counts_once<T: Owned>(items: [Item<T>], position: Int) {
  require 0 <= position < items.size
  claim every threshold: Threshold {
    filtered(items, threshold).size
      == filtered(items.without(position), threshold).size
        + Int(items[position].importance >= threshold)
  }
}

// The count of visible items never falls along the list, and it rises past each visible item.
pub proof fn counts_only_grow<T: Owned>(items: [Item<T>], threshold: Int) {
  claim every end in 0..=items.size {
    every position in 0..end {
      count_visible(items[..position], threshold) + Int(items[position].importance >= threshold)
        <= count_visible(items[..end], threshold)
    }
  }
}
