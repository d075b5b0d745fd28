// The items in list order: a B-tree, and then a short tail that goes into it once it has filled.
//
// From the top down, the tree has:
// - branches (node.stet), each with up to a few dozen children;
// - twigs (twig.stet), which each own a few thousand items, in no order;
// - leaves (leaf.stet), which each give the order and the importances of up to 63 of those.
// Each branch and twig counts the items before each of its children (counts.stet).
//
// A function that would have no version for AVX-512 asks for one, where that was measured to help.

import cpu/simd512
import ./item { Importance, Item, Row }
import ./node { Node }
import ./tail { Tail, tail_capacity }

pub type Tree<T: Owned> { root_size: Int, root: Node<T, 64, 32>, tail: Tail<T> }

pub fn Tree.new() -> Tree<T> { Tree { root_size: 0, root: Node.empty(), tail: Tail.new() } }

pub spec fn Tree.items(self) -> [Item<T>] { @root.items() + @tail.items }

pub spec fn Tree.is_valid(self) -> Bool {
  @root.is_valid() and @root_size == @root.items().size and @tail.items.size < tail_capacity
}

pub fn Tree.size(self) -> Int { @root_size + @tail.items.size }

pub simd fn Tree.visible_count(self, threshold: Importance) -> Int {
  @root.visible_count(threshold) + @tail.visible_count(threshold)
}

pub simd fn Tree.get(self, position: Int) -> read Item<T> {
  if position >= @root_size { return @tail.items[position - @root_size] }
  (twig, offset, _) = @root.twig_at(position, 0)
  twig.get(offset)
}

// Counts the visible items that come before a position.
pub simd fn Tree.visible_before(self, position: Int, threshold: Importance) -> Int {
  rows_in_root = @root.visible_count(threshold)
  if position >= @root_size {
    return rows_in_root + @tail.visible_before(position - @root_size, threshold)
  }

  if rows_in_root == 0 { return 0 }
  if rows_in_root == @root_size { return position }
  (twig, offset, rows) = @root.twig_at(position, threshold)
  rows + twig.visible_before(offset, threshold)
}

pub simd fn Tree.nth_visible(self, row: Int, threshold: Importance) -> read Item<T>? {
  simd512.enable()
  rows = @root.visible_count(threshold)
  if row >= rows {
    return @tail.items[try @tail.offset_of(row - rows, threshold)]
  }

  (twig, inner_row, _) = @root.twig_with_row(row, threshold)
  twig.nth_visible(inner_row, threshold)
}

pub simd fn Tree.position_of(self, row: Int, threshold: Importance) -> Int? {
  simd512.enable()
  rows = @root.visible_count(threshold)
  if row >= rows {
    return @root_size + try @tail.offset_of(row - rows, threshold)
  }

  if rows == @root_size { return row }
  (twig, inner_row, start) = @root.twig_with_row(row, threshold)
  start + twig.position_of(inner_row, threshold)
}

// Counts the items that are hidden before a row, which may be the one just past the last.
pub simd fn Tree.hidden_before(self, row: Int, threshold: Importance) -> Int? {
  simd512.enable()
  rows = @root.visible_count(threshold)
  if row < rows {
    if rows == @root_size { return 0 }
    (twig, inner_row, _) = @root.twig_with_row(row, threshold)
    if inner_row > 0 { return twig.hidden_before(inner_row, threshold) }
  }

  @hidden_between_twigs(row, threshold)
}

fn Tree.hidden_between_twigs(self, row: Int, threshold: Importance) -> Int? {
  start = if row == 0 { 0 } else { try @position_of(row - 1, threshold) + 1 }
  end = @position_of(row, threshold) else @size()
  end - start
}

// Returns the rows from `first` up to `end`, which all have to exist.
pub simd fn Tree.visible_rows(self, first: Int, end: Int, threshold: Importance) -> List<Row<T>> {
  simd512.enable()
  var found = List<Row<T>>()
  found.reserve_exact(end - first)
  var gap_start = if first > 0 and @position_of(first - 1, threshold) is some(previous) {
    previous + 1
  } else {
    0
  }

  rows = @root.visible_count(threshold)
  var row = first
  while row < min(end, rows) {
    (twig, inner_row, start) = @root.twig_with_row(row, threshold)
    count = min(twig.counts.visible_count(threshold) - inner_row, end - row)
    twig.each_row(inner_row, inner_row + count, threshold, (offset, slot) => {
      position = start + offset
      found.push(Row { item: twig.item_in(slot), position, hidden_before: position - gap_start })
      gap_start = position + 1
    })

    row += count
  }

  for tail_row in row - rows..end - rows {
    offset = @tail.offset_of(tail_row, threshold) else never
    position = @root_size + offset
    found.push(Row { item: @tail.items[offset], position, hidden_before: position - gap_start })
    gap_start = position + 1
  }

  found
}

pub inline fn Tree.push(edit self, take item: Item<T>) {
  @tail.push(item)
  if @tail.items.size == tail_capacity { @start_new_tail() }
}

pub fn Tree.insert(edit self, position: Int, take item: Item<T>) {
  if position < @root_size {
    @root_size += 1
    @root.insert(position, item)
  } else {
    @tail.insert(position - @root_size, item)
    if @tail.items.size == tail_capacity { @start_new_tail() }
  }
}

fn Tree.start_new_tail(edit self) {
  @root_size += @tail.items.size
  @root.push(replace(edit @tail, Tail.with_room()))
}

pub fn Tree.set_value(edit self, position: Int, take value: T) -> T {
  if position >= @root_size { return @tail.set_value(position - @root_size, value) }
  @root.set_value(position, value)
}

pub fn Tree.set_importance(edit self, position: Int, importance: Importance) {
  if position >= @root_size {
    return @tail.set_importance(position - @root_size, importance)
  }

  _ = @root.set_importance(position, importance)
}

pub fn Tree.remove(edit self, position: Int) -> Item<T> {
  if position >= @root_size { return @tail.remove(position - @root_size) }
  @root_size -= 1
  @root.remove(position)
}

pub fn Tree.remove_range(edit self, start: Int, end: Int) {
  @tail.remove_range(max(start - @root_size, 0), max(end - @root_size, 0))
  end_in_root = min(end, @root_size)
  if start < end_in_root {
    @root.remove_range(start, end_in_root)
    @root_size -= end_in_root - start
  }
}
