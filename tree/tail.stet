// The last few items of the list, which the tree doesn't count. Pushing an item only touches these.

import masks
import ./bits { Bit }
import ./counts { Tally, has_only, is_falling, lists }
import ./item { Importance, Item, count_visible }
import ./leaf { leaf_capacity }
import ./parts { spliced }
import ./rows { marks, place }

// A full tail becomes a leaf. This leaves it a little room, or each late item would split one.
internal const tail_capacity = leaf_capacity - 4

// The importances past the last item mean nothing.
internal type Tail<T: Owned> {
  pub readonly importances: [u8; leaf_capacity] = [0; leaf_capacity],
  pub readonly items: List<Item<T>> = [],
}
  claim @items.size <= tail_capacity
  claim every offset in 0..@items.size { @importances[offset] == @items[offset].importance }

internal fn Tail.new() -> Tail<T> { Tail {} }

// This allocates once, where a new tail would grow in steps.
internal fn Tail.with_room() -> Tail<T> {
  claim result.items.size == 0

  var tail = Tail<T> {}
  tail.items.reserve_exact(tail_capacity)
  tail
}

internal fn Tail.into_items(take self) -> List<Item<T>> { take @items }

// Has a bit for each visible item.
inline fn Tail.visible_bits(self, threshold: Importance) -> u64 {
  claim marks(result, @items, threshold) and result.count_ones() == count_visible(@items, threshold)
  claim never panics

  all = leaf.visible_bits(@importances, threshold)
  proof rows.marks_count(all, @items, threshold, @items.size)
  proof bits.masking_counts(all, @items.size)
  bits.only_below(all, @items.size)
}

internal inline fn Tail.visible_count(self, threshold: Importance) -> Int {
  claim result == count_visible(@items, threshold)
  claim never panics

  @visible_bits(threshold).count_ones()
}

internal inline fn Tail.visible_before(self, offset: Int, threshold: Importance) -> Int {
  proved require 0 <= offset <= @items.size
  claim result == count_visible(@items[..offset], threshold)
  claim never panics

  visible = @visible_bits(threshold)
  proof rows.marks_count(visible, @items, threshold, offset)
  bits.count_below(visible, offset)
}

internal inline fn Tail.offset_of(self, row: Int, threshold: Importance) -> Int? {
  proved require row >= 0
  claim (result is none) == (row >= count_visible(@items, threshold))
  claim if result is some(offset) {
    offset == place(@items, threshold, row) and 0 <= offset < @items.size
  }

  claim never panics

  visible = @visible_bits(threshold)
  if row >= visible.count_ones() { return none }
  proof rows.marks_place(visible, @items, threshold, row)
  bits.nth_set(visible, row)
}

pub Tail<T: Owned> is Tally {
  spec fn shown(self, threshold: Int) -> Int { count_visible(@items, threshold) }
  inline fn shown_at(self, threshold: Importance) -> Int { @visible_count(threshold) }
}

// Puts each importance that an item has in `found`, once, and returns how many there are.
internal inline fn Tail.list_importances(self, edit found: [u8; leaf_capacity]) -> Int {
  claim 0 <= result <= leaf_capacity and has_only(self, found[..result])
  claim never panics
  claim terminates

  var unseen = bits.lowest(@items.size), count = 0
  while unseen != 0 {
    invariant every offset in 0..leaf_capacity {
      if has_bit(unseen, offset) { count <= offset < @items.size }
    }

    invariant every offset in 0..@items.size {
      has_bit(unseen, offset) or any at in 0..count { found[at] == @importances[offset] }
    }

    decreases leaf_capacity - count

    importance = @importances[masks.first_set_bit(unseen)]
    found[count] = importance
    count += 1
    unseen = bits.both(unseen, masks.bitmask_x64(offset => @importances[offset] != importance))
  }

  count
}

internal inline fn Tail.push(edit self, take item: Item<T>) {
  proved require @items.size < tail_capacity
  claim identical(@items, old @items + [old item])
  claim never panics

  @importances[@items.size] = u8(item.importance)
  @items.push(item)
}

internal simd fn Tail.insert(edit self, offset: Bit, take item: Item<T>) {
  proved require offset <= @items.size < tail_capacity
  claim identical(@items, spliced(old @items, offset, offset, [old item]))
  claim never panics

  leaf.insert_into(edit @importances, offset, u8(item.importance))
  @items.insert(offset, item)
}

internal fn Tail.set_value(edit self, offset: Bit, take value: T) -> T {
  spec previous = (old @items)[offset]
  proved require offset < @items.size
  claim identical(result, previous.value)
  claim identical(@items, (old @items).with_item_at(offset, Item { ..previous, value: old value }))
  claim never panics

  replace(edit @items[offset].value, value)
}

internal fn Tail.set_importance(edit self, offset: Bit, importance: Importance) {
  proved require offset < @items.size
  claim identical(@items, (old @items).with_item_at(offset, Item {
    ..(old @items)[offset],
    importance,
  }))

  claim never panics

  @importances[offset] = u8(importance)
  @items[offset].importance = importance
}

internal fn Tail.remove(edit self, offset: Bit) -> Item<T> {
  proved require offset < @items.size
  claim identical(result, (old @items)[offset])
  claim identical(@items, spliced(old @items, offset, offset + 1, []))
  claim never panics

  @importances.copy_items(offset + 1, offset, leaf_capacity - offset - 1)
  @items.remove(offset)
}

internal fn Tail.remove_range(edit self, start: Int, end: Int) {
  proved require 0 <= start <= end <= @items.size
  claim identical(@items, spliced(old @items, start, end, []))
  claim never panics

  @importances.copy_items(end, start, leaf_capacity - end)
  @items.remove_range(start, end)
}
