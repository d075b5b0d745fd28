// The items in list order: a B-tree, and then a leaf that the tree doesn't count. Pushing an item
// only touches that leaf, which goes into the tree whole once it has filled.

import ./bits { Bit }
import ./item { Importance, Item }
import ./leaf { Leaf, leaf_capacity }
import ./node { Node }

// This leaves a little room, or each late item would split a leaf and leave it half empty.
const tail_capacity = leaf_capacity - 4

pub type Tree<T: Owned> { root: Node<T>, root_size: Int, tail: Leaf<T> }

pub fn Tree.new() -> Tree<T> { Tree { root: Node.empty(), root_size: 0, tail: Leaf.new() } }

pub spec fn Tree.items(self) -> [Item<T>] { @root.items() + @tail.items() }

pub spec fn Tree.is_valid(self) -> Bool {
  @root.is_valid()
    and @root_size == @root.items().size
    and @tail.is_valid()
    and @tail.size() < tail_capacity
}

pub fn Tree.size(self) -> Int { @root_size + @tail.size() }

pub simd fn Tree.visible_count(self, threshold: Importance) -> Int {
  @root.visible_count(threshold) + @tail.visible_count(threshold)
}

pub simd fn Tree.get(self, position: Int) -> read Item<T> {
  if position >= @root_size { return @tail.get(position - @root_size) }
  (leaf, offset, _) = @root.leaf_at(position, 0)
  leaf.get(offset)
}

// Counts the visible items that come before a position.
pub simd fn Tree.visible_before(self, position: Int, threshold: Importance) -> Int {
  if position >= @root_size {
    return @root.visible_count(threshold) + @tail.visible_before(position - @root_size, threshold)
  }

  (leaf, offset, rows) = @root.leaf_at(position, threshold)
  rows + leaf.visible_before(offset, threshold)
}

pub simd fn Tree.nth_visible(self, row: Int, threshold: Importance) -> read Item<T>? {
  (leaf, inner_row, _) = try @leaf_with_row(row, threshold)
  leaf.get(leaf.offset_of(inner_row, threshold))
}

pub simd fn Tree.position_of(self, row: Int, threshold: Importance) -> Int? {
  (leaf, inner_row, start) = try @leaf_with_row(row, threshold)
  start + leaf.offset_of(inner_row, threshold)
}

// Returns the leaf that has a row, the row there, and the position of the leaf's first item.
inline fn Tree.leaf_with_row(self, row: Int, threshold: Importance) -> (read Leaf<T>, Bit, Int)? {
  tail_row = row - @root.visible_count(threshold)
  if tail_row < 0 { return @root.leaf_with_row(row, threshold) }
  if tail_row < @tail.visible_count(threshold) { (@tail, tail_row, @root_size) } else { none }
}

pub inline fn Tree.push(edit self, take item: Item<T>) {
  @tail.push(item)
  if @tail.size() == tail_capacity { @start_new_tail() }
}

pub simd fn Tree.insert(edit self, position: Int, take item: Item<T>) {
  if position < @root_size {
    @root_size += 1
    @root.insert(position, item)
  } else {
    @tail.insert(position - @root_size, item)
    if @tail.size() == tail_capacity { @start_new_tail() }
  }
}

fn Tree.start_new_tail(edit self) {
  @root_size += @tail.size()
  @root.push(replace(edit @tail, Leaf.with_room()))
}

pub simd fn Tree.remove(edit self, position: Int) -> Item<T> {
  if position >= @root_size { return @tail.remove(position - @root_size) }
  @root_size -= 1
  @root.remove(position)
}

pub fn Tree.remove_range(edit self, start: Int, end: Int) {
  @tail.remove_range(max(start - @root_size, 0), max(end - @root_size, 0))
  end_in_root = min(end, @root_size)
  if start < end_in_root {
    @root.remove_range(start, end_in_root)
    @root_size -= end_in_root - start
  }
}
