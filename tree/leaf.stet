// A short run of items, which one vector comparison filters at any threshold. It only has each
// item's importance and its slot in a pool, so an edit shifts a few bytes and moves no items.
//
// An offset is a position within the leaf. A leaf doesn't know its size, and whatever it has past
// its last item means nothing.

import masks
import ./bits { Bit }
import ./counts { Tally }
import ./item { Importance }

pub const leaf_capacity = 64

pub type Slot = u16

pub type Leaf {
  pub readonly importances: [u8; leaf_capacity],
  pub readonly slots: [Slot; leaf_capacity],
}

pub inline fn Leaf.new(importances: [u8; leaf_capacity], slots: [Slot; leaf_capacity]) -> Leaf {
  Leaf { importances, slots }
}

// Has a bit for each offset whose item is visible.
pub inline fn visible_bits(importances: [u8; leaf_capacity], threshold: Importance) -> u64 {
  least = u8(threshold)
  masks.bitmask_x64(offset => importances[offset] >= least)
}

// A leaf's first few items.
pub data Prefix { leaf: read Leaf, size: Int } where 0 <= size <= leaf_capacity

pub Prefix is Tally {
  spec fn shown(self, threshold: Int) -> Int {
    @leaf.importances[..@size].count(importance => importance >= threshold)
  }

  inline fn shown_at(self, threshold: Importance) -> Int {
    bits.count_below(visible_bits(@leaf.importances, threshold), @size)
  }
}

pub inline fn Leaf.insert(edit self, offset: Bit, importance: Importance, slot: Slot) {
  insert_into(edit @importances, offset, u8(importance))
  insert_into(edit @slots, offset, slot)
}

pub fn Leaf.remove_range(edit self, start: Int, end: Int) {
  @importances.copy_items(end, start, leaf_capacity - end)
  @slots.copy_items(end, start, leaf_capacity - end)
}

// Puts as much of another leaf as fits after this one's first `size` items.
pub fn Leaf.append(edit self, size: Int, next: Leaf) {
  @importances[size..].copy_from(next.importances[..leaf_capacity - size])
  @slots[size..].copy_from(next.slots[..leaf_capacity - size])
}

// Has a bit for each offset whose slot passes a test.
pub inline fn Leaf.slot_bits(self, test: fn(Slot) -> Bool) -> u64 {
  masks.bitmask_x64(offset => test(@slots[offset]))
}

pub inline fn Leaf.set_importance(edit self, offset: Bit, importance: Importance) {
  @importances[offset] = u8(importance)
}

pub inline fn Leaf.set_slot(edit self, offset: Bit, slot: Slot) { @slots[offset] = slot }

// Adds an amount to the slots of the first `size` items.
pub inline fn Leaf.shift_slots(edit self, size: Int, amount: Int) {
  for edit slot in @slots[..size] { slot = Slot(slot + amount) }
}

pub inline fn insert_into<N: Plain>(edit row: [N; leaf_capacity], offset: Bit, value: N) {
  before = row
  at = u8(offset)
  var shifted = [value; leaf_capacity]
  for k in 0..leaf_capacity { shifted[k] = before[max(k - 1, 0)] }
  for k in 0..leaf_capacity {
    row[k] = if u8(k) < at { before[k] } else if u8(k) == at { value } else { shifted[k] }
  }
}
