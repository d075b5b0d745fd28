// The last few items of the list, which the tree doesn't count. Pushing an item only touches these.

import masks
import ./bits { Bit }
import ./counts { Tally }
import ./item { Importance, Item, count_visible }
import ./leaf { leaf_capacity }

// A full tail becomes a leaf. This leaves it a little room, or each late item would split one.
pub const tail_capacity = leaf_capacity - 4

// The importances past the last item mean nothing.
pub type Tail<T: Owned> {
  pub readonly importances: [u8; leaf_capacity] = [0; leaf_capacity],
  pub readonly items: List<Item<T>> = [],
}

pub fn Tail.new() -> Tail<T> { Tail {} }

// This allocates once, where a new tail would grow in steps.
pub fn Tail.with_room() -> Tail<T> {
  var tail = Tail<T> {}
  tail.items.reserve_exact(tail_capacity)
  tail
}

pub spec fn Tail.is_valid(self) -> Bool {
  @items.size < tail_capacity
    and every offset, item in @items { @importances[offset] == item.importance }
}

pub fn Tail.into_items(take self) -> List<Item<T>> { take @items }

// Has a bit for each visible item.
pub inline fn Tail.visible_bits(self, threshold: Importance) -> u64 {
  leaf.visible_bits(@importances, threshold) & bits.lowest(@items.size)
}

pub inline fn Tail.visible_count(self, threshold: Importance) -> Int {
  @visible_bits(threshold).count_ones()
}

pub Tail<T: Owned> is Tally {
  spec fn shown(self, threshold: Int) -> Int { count_visible(@items, threshold) }
  inline fn shown_at(self, threshold: Importance) -> Int { @visible_count(threshold) }
}

// Calls `visit` once with each importance that an item has.
pub inline fn Tail.each_importance(self, visit: fn(u8)) {
  var unseen = bits.lowest(@items.size)
  while unseen != 0 {
    importance = @importances[unseen.trailing_zeros()]
    visit(importance)
    unseen &= masks.bitmask_x64(offset => @importances[offset] != importance)
  }
}

pub inline fn Tail.push(edit self, take item: Item<T>) {
  @importances[@items.size] = u8(item.importance)
  @items.push(item)
}

pub simd fn Tail.insert(edit self, offset: Bit, take item: Item<T>) {
  leaf.insert_into(edit @importances, offset, u8(item.importance))
  @items.insert(offset, item)
}

pub fn Tail.set_value(edit self, offset: Bit, take value: T) -> T {
  replace(edit @items[offset].value, value)
}

pub fn Tail.set_importance(edit self, offset: Bit, importance: Importance) {
  @importances[offset] = u8(importance)
  @items[offset].importance = importance
}

pub fn Tail.remove(edit self, offset: Bit) -> Item<T> {
  @importances.copy_items(offset + 1, offset, leaf_capacity - offset - 1)
  @items.remove(offset)
}

pub fn Tail.remove_range(edit self, start: Int, end: Int) {
  @importances.copy_items(end, start, leaf_capacity - end)
  @items.remove_range(start, end)
}
