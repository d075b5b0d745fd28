// Holds a few thousand items in no order. An item stays in its slot until it's removed.

import ./item { Item }

pub type Slot = u16

// The pool grows by this many slots, since doubling could leave half of it unused.
const growth = 256

pub type Pool<T: Owned> { slots: List<Item<T>?> = [], free: List<Slot> = [] }

pub fn Pool.with_room(size: Int) -> Pool<T> {
  var pool = Pool<T> {}
  pool.slots.reserve_exact(size.round_up(growth))
  pool
}

// The free slots are the empty ones, and each is listed once.
pub spec fn Pool.is_valid(self) -> Bool {
  @free.size == @slots.count(item => item is none)
    and Set.of(@free).size == @free.size
    and every slot in @free { slot < @slots.size and not @has(slot) }
}

pub spec fn Pool.has(self, slot: Slot) -> Bool {
  slot < @slots.size and @slots[Int(slot)] is not none
}

pub fn Pool.size(self) -> Int { @slots.size - @free.size }

pub fn Pool.is_mostly_empty(self) -> Bool { @size() < @slots.size / 4 }

pub inline fn Pool.get(self, slot: Slot) -> read Item<T> {
  @slots[Int(slot)] else panic("the slot is in use")
}

pub inline fn Pool.add(edit self, take item: Item<T>) -> Slot {
  if @free.pop() is some(slot) {
    @slots[Int(slot)] = item
    if @free.last() is some(next) { @slots.prefetch(next) }
    return slot
  }

  if @slots.size % growth == 0 { @slots.reserve_exact(growth) }
  @slots.push(item)
  Slot(@slots.size - 1)
}

pub inline fn Pool.remove(edit self, slot: Slot) -> Item<T> {
  @free.push(slot)
  @slots[Int(slot)].take() else panic("the slot is in use")
}
