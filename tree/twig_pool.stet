// Moves items around a twig's pool, so that it never has gaps, and keeps their slots up to date.

part of twig

// The pool grows by this many items, since doubling could leave half of it unused.
const pool_growth = 256

// No item has this slot.
const vacant: Slot = Slot.max_value()

inline fn Twig.make_room(edit self, more: Int) {
  proved require 0 <= more <= max_twig_items
  claim identical(self, Twig { ..old self, room: @room })
  claim never panics

  if @pool.size + more <= @room { return }
  @room = (@pool.size + more).round_up(pool_growth)
  @pool.reserve_exact(@room - @pool.size)
}

fn Twig.give_back_room(edit self) {
  claim identical(self, Twig { ..old self, room: @room })
  claim never panics

  if @pool.size >= @room / 4 { return }
  @pool.shrink_to_fit()
  @leaves.shrink_to_fit()
  @room = @pool.size
}

// Takes an item out of the pool, and moves the pool's last one to its slot. Its leaf is left with a
// slot that no item has.
inline fn Twig.take_item(edit self, index: Int, offset: Bit) -> Item<T> {
  proved require @is_listed() and @deferred is none
  proved require 0 <= index < @parts.size
    and offset < @parts[index].size
    and @slot_of(index, offset) != vacant
  claim @is_listed()
    and @deferred is none
    and @keeps_the_counts(old self)
    and @pool.size == old @pool.size - 1
  claim identical(result, @parts[index][offset])
  claim every other in 0..@parts.size {
    every at in 0..@parts[other].size {
      (@slot_of(other, at) == vacant)
        == ((old self).slot_of(other, at) == vacant or (other == index and at == offset))
    }
  }

  claim never panics

  freed = @leaves[index].slots[offset]
  last = Slot(@pool.size - 1)
  @replace_slot(last, freed)
  @set_slot(index, offset, vacant)
  @pool.swap_remove(Int(freed))
}

inline fn Twig.replace_slot(edit self, slot: Slot, new_slot: Slot) {
  proved require @is_listed() and @deferred is none and slot != vacant
  claim @only_slots_differ(old self)
  claim every index in 0..@parts.size {
    every offset in 0..@parts[index].size {
      was = (old self).slot_of(index, offset)
      @slot_of(index, offset) == if was == slot { Int(new_slot) } else { was }
    }
  }

  claim never panics

  proof sizes_are_counted(@counts, @parts)

  // Pushing gives the last slots to the last leaves.
  for index in reverse 0..@leaves.size {
    found = @leaves[index].with_slot(@counts.size_of(index), slot)
    if found != 0 {
      offset = masks.first_set_bit(found)
      return @set_slot(index, offset, new_slot)
    }
  }
}

inline fn Twig.set_slot(edit self, index: Int, offset: Bit, slot: Slot) {
  proved require @deferred is none and 0 <= index < @leaves.size
  claim @only_slots_differ(old self)
  claim every other in 0..@leaves.size {
    every at in 0..leaf_capacity {
      @slot_of(other, at)
        == if other == index and at == offset { Int(slot) } else { (old self).slot_of(other, at) }
    }
  }

  claim never panics

  @leaves[index].set_slot(offset, slot)
}

// Removes from a leaf the items that have been taken out of the pool. It leaves the counts alone.
inline fn Twig.close_gap(edit self, index: Int, start: Int, end: Int) {
  proved require 0 <= index < @parts.size and 0 <= start <= end <= @parts[index].size
  proved require @lacks(index, start, end)
  claim identical(
    @parts,
    (old @parts).with_item_at(index, spliced((old @parts)[index], start, end, [])),
  )
  claim @deferred is none and identical(@counts, old @counts) and @pool.size == old @pool.size
  claim lists_items(@leaves, @deferred, @pool, @parts) and are_distinct(@leaves, @deferred, @parts)
  claim has_no_vacancy(@leaves, @deferred, @parts)
  claim never panics

  @leaves[index].remove_range(start, end)
  @parts = proof_only(@parts.with_item_at(index, spliced(@parts[index], start, end, [])))
  prove every other in 0..@parts.size {
    every at in 0..@parts[other].size {
      @slot_of(other, at) == (old self).slot_of(
        other,
        if other == index and at >= start { at + end - start } else { at },
      )
    }
  }
}

// Swaps items until those of the leaves from `first` up to `end` have the pool's last slots, and
// returns the first of those slots.
simd fn Twig.move_to_end_of_pool(edit self, first: Int, end: Int) -> Int {
  proved require @is_caught_up() and 0 <= first <= end <= @parts.size
  claim @is_caught_up() and @keeps_the_counts(old self) and @pool.size == old @pool.size
  claim result == @pool.size - (start_in(@parts, end) - start_in(@parts, first))
  claim every index in 0..@parts.size {
    every offset in 0..@parts[index].size {
      (@slot_of(index, offset) >= result) == (first <= index < end)
    }
  }

  claim never panics
  claim terminates

  proof parts.starts_rise(@parts)
  proof parts.start_is_counted(@counts, @parts, first)
  boundary = Slot(@pool.size - (@counts.start_of(end) - @counts.start_of(first)))
  var blockers = @blockers(first, end, boundary)
  for index in first..end {
    proof parts.size_is_counted(@counts, @parts, index)
    var early = @leaves[index].with_slots_below(@counts.size_of(index), boundary)
    spec var next = 0
    while early != 0 {
      invariant 0 <= next <= leaf_capacity
        and @is_moving(old self, blockers, first, end, boundary, index, next)
      invariant every at in 0..leaf_capacity {
        has_bit(early, at) == (next <= at < @parts[index].size and @slot_of(index, at) < boundary)
      }

      decreases leaf_capacity - next

      offset = masks.first_set_bit(early)
      @swap_with_blocker(index, offset, edit blockers, proof_only(Move { first, end, boundary }))
      early = masks.clear_first_set_bit(early)
      spec next = offset + 1
    }
  }

  proof one_side_places_both(self, first, end, boundary, true)
  boundary
}

// The other leaves' items that are in the way.
inline fn Twig.blockers(self, first: Int, end: Int, boundary: Slot) -> List<(u8, u8)> {
  proved require @is_caught_up()
  claim are_blockers(result, @leaves, @parts, first, end, boundary, (@parts.size, 0))
  claim never panics
  claim terminates

  var blockers = List<(u8, u8)>()
  blockers.reserve_exact(@pool.size - boundary)
  for index, other in @leaves {
    if first <= index < end { continue }
    var late = other.with_slots_from(@counts.size_of(index), boundary)
    spec var next = 0
    while late != 0 {
      invariant 0 <= next <= leaf_capacity
      invariant are_blockers(blockers, @leaves, @parts, first, end, boundary, (index, next))
      invariant every at in 0..leaf_capacity {
        has_bit(late, at) == (next <= at < @parts[index].size and @slot_of(index, at) >= boundary)
      }

      decreases leaf_capacity - next

      offset = masks.first_set_bit(late)
      prove every at in next..offset {
        not has_bit(late, at) and not is_blocker(@leaves, @parts, first, end, boundary, index, at)
      }

      proof one_more_blocker(blockers, @leaves, @parts, first, end, boundary, index, next, offset)
      blockers.push((u8(index), u8(offset)))
      late = masks.clear_first_set_bit(late)
      spec next = offset + 1
    }
  }

  blockers
}

inline fn Twig.swap_with_blocker(
  edit self,
  index: Int,
  offset: Bit,
  edit blockers: List<(u8, u8)>,
  move: ProofOnly<Move>,
) {
  spec first = move.first
  spec end = move.end
  spec boundary = move.boundary
  proved require @is_caught_up() and 0 <= first <= index < end <= @parts.size
  proved require boundary == @pool.size - (start_in(@parts, end) - start_in(@parts, first))
  proved require offset < @parts[index].size and @slot_of(index, offset) < boundary
  proved require are_blockers(blockers, @leaves, @parts, first, end, boundary, (@parts.size, 0))
  claim @is_caught_up() and @keeps_the_counts(old self) and @pool.size == old @pool.size
  claim are_blockers(blockers, @leaves, @parts, first, end, boundary, (@parts.size, 0))
  claim @slot_of(index, offset) >= boundary
  claim every other in first..end {
    every at in 0..leaf_capacity {
      (other == index and at == offset) or @slot_of(other, at) == (old self).slot_of(other, at)
    }
  }

  claim never panics

  // Each early item has a late one to swap with.
  proof if blockers.size == 0 { one_side_places_both(self, first, end, boundary, false) }
  (other, other_offset) = blockers.pop() else never
  @swap_items(index, offset, other, other_offset)
}

inline fn Twig.swap_items(edit self, index: Int, offset: Bit, other: Int, other_offset: Bit) {
  proved require @is_caught_up()
    and 0 <= index < @parts.size
    and 0 <= other < @parts.size
    and index != other
  proved require offset < @parts[index].size and other_offset < @parts[other].size
  claim @is_caught_up() and @keeps_the_counts(old self) and @pool.size == old @pool.size
  claim every any_leaf in 0..@parts.size {
    every at in 0..leaf_capacity {
      @slot_of(any_leaf, at)
        == if any_leaf == index and at == offset {
          (old self).slot_of(other, other_offset)
        } else if any_leaf == other and at == other_offset {
          (old self).slot_of(index, offset)
        } else {
          (old self).slot_of(any_leaf, at)
        }
    }
  }

  claim never panics

  slot = @slot_at(index, offset)
  other_slot = @slot_at(other, other_offset)
  @pool.swap(slot, other_slot)
  @set_slot(index, offset, other_slot)
  @set_slot(other, other_offset, slot)
}

// Adds an amount to every item's slot.
inline fn Twig.shift_slots(edit self, amount: Int) {
  proved require @deferred is none
    and @leaves.size == @parts.size
    and are_counts_of(@counts, @parts)
  proved require every index in 0..@parts.size { @parts[index].size <= leaf_capacity }
  proved require every index in 0..@parts.size {
    every offset in 0..@parts[index].size { 0 <= @slot_of(index, offset) + amount < vacant }
  }

  claim @only_slots_differ(old self)
  claim every index in 0..@parts.size {
    every offset in 0..@parts[index].size {
      @slot_of(index, offset) == (old self).slot_of(index, offset) + amount
    }
  }

  claim never panics

  for index in 0..@leaves.size { @leaves[index].shift_slots(@counts.size_of(index), amount) }
}
