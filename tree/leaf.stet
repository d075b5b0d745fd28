// A short run of items, which one vector comparison filters at any threshold.
//
// An offset is a position within the leaf.

import masks
import ./bits { Bit }
import ./item { Importance, Item }

pub const leaf_capacity = 64

// The items lie in `stored` in any order, so that an edit only shifts bytes and doesn't wait for
// the items to be fetched. The two arrays are by offset, and mean nothing past the last item.
pub type Leaf<T: Owned> {
  importances: [u8; leaf_capacity],
  slots: [u8; leaf_capacity],
  stored: List<Item<T>>,
}

pub fn Leaf.new() -> Leaf<T> {
  Leaf { importances: [0; leaf_capacity], slots: [0; leaf_capacity], stored: [] }
}

// This allocates once, where a new leaf would grow in steps.
pub fn Leaf.with_room() -> Leaf<T> {
  var leaf = Leaf<T>.new()
  leaf.stored.reserve_exact(leaf_capacity)
  leaf
}

// The items, in order.
pub spec fn Leaf.items(self) -> [Item<T>] {
  range_list(0, @stored.size).map(offset => @stored[Int(@slots[offset])])
}

// Each item is in its own slot, and has its own importance listed.
pub spec fn Leaf.is_valid(self) -> Bool {
  @stored.size <= leaf_capacity and every offset in 0..@stored.size {
    @slots[offset] < @stored.size
      and not @slots[..offset].has(@slots[offset])
      and @importances[offset] == @stored[Int(@slots[offset])].importance
  }
}

pub fn Leaf.size(self) -> Size { @stored.size }

pub fn Leaf.get(self, offset: Bit) -> read Item<T> { @stored[Int(@slots[offset])] }

// Has a bit for each visible item. The bits past the last item mean nothing.
inline fn Leaf.visible_bits(self, threshold: Importance) -> u64 {
  least = u8(threshold)
  masks.bitmask_x64(offset => @importances[offset] >= least)
}

pub inline fn Leaf.visible_before(self, offset: Size, threshold: Importance) -> Size {
  (@visible_bits(threshold) & bits.lowest(offset)).count_ones()
}

pub inline fn Leaf.visible_count(self, threshold: Importance) -> Size {
  @visible_before(@size(), threshold)
}

// Finds the visible item that has `row` visible items before it. There has to be one.
pub inline fn Leaf.offset_of(self, row: Bit, threshold: Importance) -> Bit {
  bits.nth_set(@visible_bits(threshold), row)
}

// Calls `visit` once with each importance that an item has.
pub inline fn Leaf.each_importance(self, visit: fn(Importance)) {
  var unseen = bits.lowest(@size())
  while unseen != 0 {
    importance = @importances[unseen.trailing_zeros()]
    visit(importance)
    unseen &= masks.bitmask_x64(offset => @importances[offset] != importance)
  }
}

pub inline fn Leaf.push(edit self, take item: Item<T>) {
  require @size() < leaf_capacity

  offset = @size()
  @importances[offset] = u8(item.importance)
  @slots[offset] = u8(offset)
  @stored.push(item)
}

pub inline fn Leaf.insert(edit self, offset: Bit, take item: Item<T>) {
  require @size() < leaf_capacity

  insert_byte(edit @importances, offset, u8(item.importance))
  insert_byte(edit @slots, offset, u8(@size()))
  @stored.push(item)
}

pub inline fn Leaf.remove(edit self, offset: Bit) -> Item<T> {
  // The item in the last slot moves to the one that's freed.
  freed = @slots[offset]
  item = @stored.swap_remove(Int(freed))
  last = u8(@size())
  for edit slot in @slots {
    slot = if slot == last { freed } else { slot }
  }

  remove_byte(edit @importances, offset)
  remove_byte(edit @slots, offset)
  item
}

pub simd fn Leaf.remove_range(edit self, start: Size, end: Size) {
  for _ in start..end { _ = @remove(start) }
}

// Removes the items from an offset on, and returns them as a leaf.
pub simd fn Leaf.split_off(edit self, offset: Bit) -> Leaf<T> {
  var rest = Leaf<T>.with_room()
  while @size() > offset { rest.push(@remove(offset)) }
  rest
}

pub simd fn Leaf.append(edit self, take next: Leaf<T>) {
  while next.size() > 0 { @push(next.remove(0)) }
}

inline fn insert_byte(edit bytes: [u8; leaf_capacity], offset: Bit, byte: u8) {
  before = bytes
  at = u8(offset)
  var shifted = [u8(0); leaf_capacity]
  for k in 0..leaf_capacity { shifted[k] = before[max(k - 1, 0)] }
  for k in 0..leaf_capacity {
    bytes[k] = if u8(k) < at { before[k] } else if u8(k) == at { byte } else { shifted[k] }
  }
}

inline fn remove_byte(edit bytes: [u8; leaf_capacity], offset: Bit) {
  before = bytes
  at = u8(offset)
  var shifted = [u8(0); leaf_capacity]
  for k in 0..leaf_capacity { shifted[k] = before[min(k + 1, leaf_capacity - 1)] }
  for k in 0..leaf_capacity {
    bytes[k] = if u8(k) < at { before[k] } else { shifted[k] }
  }
}
