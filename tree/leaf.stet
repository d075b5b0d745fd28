// A short run of items, which one vector comparison filters at any threshold. It only has each
// item's importance and its slot in a pool, so an edit shifts a few bytes and moves no items.
//
// An offset is a position within the leaf. A leaf doesn't know its size, and whatever it has past
// its last item means nothing.

import masks
import ./bits { Bit, ones_below }
import ./counts { Tally }
import ./item { Importance, Item, count_visible }

internal const leaf_capacity = 64

internal type Slot = u16

internal type Leaf {
  pub readonly importances: [u8; leaf_capacity],
  pub readonly slots: [Slot; leaf_capacity],
}

// A leaf whose items have the slots from `first` on, in order.
internal inline fn Leaf.in_order(importances: [u8; leaf_capacity], first: Slot) -> Leaf {
  proved require first <= Slot.max_value() - leaf_capacity
  claim result.importances == importances
  claim every offset in 0..leaf_capacity { result.slots[offset] == first + offset }
  claim never panics

  var slots = [first; leaf_capacity]
  for offset in 0..leaf_capacity { slots[offset] += Slot(offset) }
  Leaf { importances, slots }
}

// Has a bit for each offset whose item is visible.
internal inline fn visible_bits(importances: [u8; leaf_capacity], threshold: Importance) -> u64 {
  claim every offset in 0..leaf_capacity {
    has_bit(result, offset) == (importances[offset] >= threshold)
  }

  claim never panics

  least = u8(threshold)
  masks.bitmask_x64(offset => importances[offset] >= least)
}

// A leaf's first few items.
internal data Prefix { leaf: read Leaf, size: Int } where 0 <= size <= leaf_capacity

pub Prefix is Tally {
  spec fn shown(self, threshold: Int) -> Int { shown_before(@leaf.importances, @size, threshold) }

  inline fn shown_at(self, threshold: Importance) -> Int {
    visible = visible_bits(@leaf.importances, threshold)
    proof bits_count_the_shown(visible, @leaf.importances, @size, threshold)
    bits.count_below(visible, @size)
  }
}

internal spec fn shown_before(importances: [u8; leaf_capacity], end: Int, threshold: Int) -> Int {
  opaque
  if 0 < end <= leaf_capacity {
    shown_before(importances, end - 1, threshold) + Int(importances[end - 1] >= threshold)
  } else {
    0
  }
}

proof fn bits_count_the_shown(
  word: u64,
  importances: [u8; leaf_capacity],
  end: Int,
  threshold: Int,
) {
  require 0 <= end <= leaf_capacity
  require every offset in 0..leaf_capacity {
    has_bit(word, offset) == (importances[offset] >= threshold)
  }

  decreases end
  claim ones_below(word, end) == shown_before(importances, end, threshold)

  if end > 0 { bits_count_the_shown(word, importances, end - 1, threshold) }
}

internal proof fn prefix_shows_its_items<T: Owned>(
  importances: [u8; leaf_capacity],
  items: [Item<T>],
) {
  require items.size <= leaf_capacity
  require every offset in 0..items.size { importances[offset] == items[offset].importance }
  claim every threshold in 0..=256 {
    shown_before(importances, items.size, threshold) == count_visible(items, threshold)
  }
}

internal inline fn Leaf.insert(edit self, offset: Bit, importance: Importance, slot: Slot) {
  claim every at in 0..leaf_capacity {
    @importances[at]
      == if at == offset { u8(importance) } else { (old @importances)[at - Int(at > offset)] }
  }

  claim every at in 0..leaf_capacity {
    @slots[at] == if at == offset { slot } else { (old @slots)[at - Int(at > offset)] }
  }

  claim never panics

  insert_into(edit @importances, offset, u8(importance))
  insert_into(edit @slots, offset, slot)
}

internal fn Leaf.remove_range(edit self, start: Int, end: Int) {
  spec gone = end - start
  proved require 0 <= start <= end <= leaf_capacity
  claim every at in 0..leaf_capacity - gone {
    @importances[at] == (old @importances)[if at < start { at } else { at + gone }]
  }

  claim every at in 0..leaf_capacity - gone {
    @slots[at] == (old @slots)[if at < start { at } else { at + gone }]
  }

  claim never panics

  @importances.copy_items(end, start, leaf_capacity - end)
  @slots.copy_items(end, start, leaf_capacity - end)
}

// Puts as much of another leaf as fits after this one's first `size` items.
internal fn Leaf.append(edit self, size: Int, next: Leaf) {
  proved require 0 <= size <= leaf_capacity
  claim every at in 0..leaf_capacity {
    @importances[at] == if at < size { (old @importances)[at] } else { next.importances[at - size] }
  }

  claim every at in 0..leaf_capacity {
    @slots[at] == if at < size { (old @slots)[at] } else { next.slots[at - size] }
  }

  claim never panics

  @importances[size..].copy_from(next.importances[..leaf_capacity - size])
  @slots[size..].copy_from(next.slots[..leaf_capacity - size])
}

// These have a bit for each of the first `size` items whose slot is, is below, or is at least one.
internal inline fn Leaf.with_slot(self, size: Int, slot: Slot) -> u64 {
  proved require 0 <= size <= leaf_capacity
  claim every at in 0..leaf_capacity { has_bit(result, at) == (at < size and @slots[at] == slot) }
  claim never panics

  bits.only_below(masks.bitmask_x64(offset => @slots[offset] == slot), size)
}

internal inline fn Leaf.with_slots_below(self, size: Int, slot: Slot) -> u64 {
  proved require 0 <= size <= leaf_capacity
  claim every at in 0..leaf_capacity { has_bit(result, at) == (at < size and @slots[at] < slot) }
  claim never panics

  bits.only_below(masks.bitmask_x64(offset => @slots[offset] < slot), size)
}

internal inline fn Leaf.with_slots_from(self, size: Int, slot: Slot) -> u64 {
  proved require 0 <= size <= leaf_capacity
  claim every at in 0..leaf_capacity { has_bit(result, at) == (at < size and @slots[at] >= slot) }
  claim never panics

  bits.only_below(masks.bitmask_x64(offset => @slots[offset] >= slot), size)
}

internal inline fn Leaf.set_importance(edit self, offset: Bit, importance: Importance) {
  @importances[offset] = u8(importance)
}

internal inline fn Leaf.set_slot(edit self, offset: Bit, slot: Slot) { @slots[offset] = slot }

// Adds an amount to the slots of the first `size` items.
internal inline fn Leaf.shift_slots(edit self, size: Int, amount: Int) {
  proved require 0 <= size <= leaf_capacity
  proved require every at in 0..size { 0 <= @slots[at] + amount <= Slot.max_value() }
  claim @importances == old @importances
  claim every at in 0..size { @slots[at] == (old @slots)[at] + amount }
  claim never panics

  for edit slot in @slots[..size] { slot = Slot(slot + amount) }
}

internal inline fn insert_into<N: Plain>(edit row: [N; leaf_capacity], offset: Bit, value: N) {
  claim every at in 0..leaf_capacity {
    identical(row[at], if at == offset { value } else { (old row)[at - Int(at > offset)] })
  }

  claim never panics

  before = row
  at = u8(offset)
  var shifted = [value; leaf_capacity]
  for k in 0..leaf_capacity { shifted[k] = before[max(k - 1, 0)] }
  for k in 0..leaf_capacity {
    row[k] = if u8(k) < at { before[k] } else if u8(k) == at { value } else { shifted[k] }
  }
}
