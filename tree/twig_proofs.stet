// The definitions and lemmas behind the claims in twig.stet. None of this is compiled.

part of twig

// The slot and the importance that a leaf has at an offset, once it has caught up.
spec fn slot_in(leaves: [Leaf], deferred: Insertion?, index: Int, offset: Int) -> Int {
  if not (0 <= index < leaves.size and 0 <= offset < leaf_capacity) { return vacant }
  if deferred is some(late) and late.index == index and offset >= late.offset {
    return if offset == late.offset { late.slot } else { leaves[index].slots[offset - 1] }
  }

  leaves[index].slots[offset]
}

spec fn importance_in(leaves: [Leaf], deferred: Insertion?, index: Int, offset: Int) -> Int {
  if not (0 <= index < leaves.size and 0 <= offset < leaf_capacity) { return 0 }
  if deferred is some(late) and late.index == index and offset >= late.offset {
    return if offset == late.offset {
      late.importance
    } else {
      leaves[index].importances[offset - 1]
    }
  }

  leaves[index].importances[offset]
}

spec fn Twig.slot_of(self, index: Int, offset: Int) -> Int {
  slot_in(@leaves, @deferred, index, offset)
}

spec fn Twig.importance_of(self, index: Int, offset: Int) -> Int {
  importance_in(@leaves, @deferred, index, offset)
}

// Each leaf has the importances of its part, and the pool has the part's items at the leaf's slots,
// apart from any that have been taken out.
spec fn lists_items<T: Owned>(
  leaves: [Leaf],
  deferred: Insertion?,
  pool: [Item<T>],
  parts: Parts<T>,
) -> Bool {
  leaves.size == parts.size
    and (every index in 0..parts.size { parts[index].size <= leaf_capacity })
    and every index in 0..parts.size {
      every offset in 0..parts[index].size {
        slot = slot_in(leaves, deferred, index, offset)
        importance_in(leaves, deferred, index, offset) == parts[index][offset].importance
          and (slot == vacant
            or (0 <= slot < pool.size and identical(pool[slot], parts[index][offset])))
      }
    }
}

// No slot is listed twice.
spec fn are_distinct<T: Owned>(leaves: [Leaf], deferred: Insertion?, parts: Parts<T>) -> Bool {
  every index in 0..parts.size {
    every offset in 0..parts[index].size {
      every other in 0..parts.size {
        every other_offset in 0..parts[other].size {
          slot = slot_in(leaves, deferred, index, offset)
          slot == vacant
            or slot != slot_in(leaves, deferred, other, other_offset)
            or (index == other and offset == other_offset)
        }
      }
    }
  }
}

spec fn has_no_vacancy<T: Owned>(leaves: [Leaf], deferred: Insertion?, parts: Parts<T>) -> Bool {
  every index in 0..parts.size {
    every offset in 0..parts[index].size { slot_in(leaves, deferred, index, offset) != vacant }
  }
}

// This much holds even while items are being taken out of the pool.
spec fn Twig.is_listed(self) -> Bool {
  @pool.size <= max_twig_items
    and lists_items(@leaves, @deferred, @pool, @parts)
    and are_distinct(@leaves, @deferred, @parts)
    and are_counts_of(@counts, @parts)
}

// The leaves list each of the pool's items once, and the counts are right.
spec fn Twig.is_consistent(self) -> Bool {
  @is_listed()
    and has_no_vacancy(@leaves, @deferred, @parts)
    and @pool.size == joined(@parts).size
    and if @deferred is some(late) {
      late.index < @parts.size
        and late.offset < leaf_capacity
        and late.offset < @parts[late.index].size
    } else {
      true
    }
}

// What `is_mended` says of a twig's leaves: none is full, and none is sparse unless it's alone.
spec fn are_mended<T: Owned>(parts: Parts<T>) -> Bool {
  every index in 0..parts.size {
    parts[index].size < leaf_capacity and (parts.size == 1 or parts[index].size >= least_leaf_width)
  }
}

spec fn Twig.keeps_the_counts(self, before: Twig<T>) -> Bool {
  identical(@parts, before.parts)
    and identical(@counts, before.counts)
    and @leaves.size == before.leaves.size
}

proof fn sizes_are_counted<T: Owned>(counts: Counts<u16, twig_capacity + 2>, all: Parts<T>) {
  require are_counts_of(counts, all)
  claim every index in 0..all.size { counts.within(index, 0) == all[index].size }
}

// The items that the leaves before `limit` have, either of those from `first` up to `end`, or else
// of the others.
spec fn chosen_size<T: Owned>(
  all: Parts<T>,
  first: Int,
  end: Int,
  is_inside: Bool,
  limit: Int,
) -> Int {
  inside = start_in(all, max(min(limit, end), first)) - start_in(all, first)
  if is_inside { inside } else { start_in(all, limit) - inside }
}

// Those leaves' slots and some others are all different, so they need as many places in the pool.
proof fn slots_need_room<T: Owned>(
  leaves: [Leaf],
  all: Parts<T>,
  first: Int,
  end: Int,
  is_inside: Bool,
  limit: Int,
  others: [Int],
  low: Int,
  high: Int,
) {
  require are_distinct(leaves, none, all),
    0 <= first <= end <= all.size,
    0 <= limit <= all.size,
    low <= high <= vacant
  require every at in 0..others.size { low <= others[at] < high }
  require every at in 0..others.size {
    every earlier in 0..at { others[earlier] != others[at] }
  }

  require every index in 0..limit {
    every offset in 0..all[index].size {
      if (first <= index < end) == is_inside { low <= slot_in(leaves, none, index, offset) < high }
    }
  }

  require every index in 0..limit {
    every offset in 0..all[index].size {
      every at in 0..others.size {
        if (first <= index < end) == is_inside {
          others[at] != slot_in(leaves, none, index, offset)
        }
      }
    }
  }

  decreases limit
  claim others.size + chosen_size(all, first, end, is_inside, limit) <= high - low

  if limit == 0 {
    pigeonhole_in_range(others, slot => slot, low, high)
  } else {
    if (first < limit <= end) == is_inside {
      spec more = others
        + range_list(0, all[limit - 1].size).map(offset => slot_in(leaves, none, limit - 1, offset))

      slots_need_room(leaves, all, first, end, is_inside, limit - 1, more, low, high)
    } else {
      slots_need_room(leaves, all, first, end, is_inside, limit - 1, others, low, high)
    }
  }
}

// An item of the leaves from `first` up to `end` belongs at the boundary or after it, and any other
// item before it. This is true if those leaves' items are where they belong, or if the others' are.
spec fn are_placed<T: Owned>(
  leaves: [Leaf],
  all: Parts<T>,
  first: Int,
  end: Int,
  boundary: Int,
  is_inside: Bool,
) -> Bool {
  every index in 0..all.size {
    every offset in 0..all[index].size {
      if (first <= index < end) == is_inside {
        (slot_in(leaves, none, index, offset) >= boundary) == is_inside
      }
    }
  }
}

// Once either side's items are where they belong, they leave no room there for the other's.
proof fn one_side_places_both<T: Owned>(
  twig: Twig<T>,
  first: Int,
  end: Int,
  boundary: Int,
  is_inside: Bool,
) {
  spec all = twig.parts

  require twig.is_consistent(), twig.deferred is none, 0 <= first <= end <= all.size
  require boundary == twig.pool.size - (start_in(all, end) - start_in(all, first))
  require are_placed(twig.leaves, all, first, end, boundary, is_inside)

  claim are_placed(twig.leaves, all, first, end, boundary, not is_inside)

  spec (low, high) = if is_inside { (boundary, twig.pool.size) } else { (0, boundary) }
  prove every index in 0..all.size {
    every offset in 0..all[index].size {
      if (first <= index < end) != is_inside {
        not (low <= slot_in(twig.leaves, none, index, offset) < high)
      }
    }
  } by {
    slots_need_room(
      twig.leaves,
      all,
      first,
      end,
      is_inside,
      all.size,
      [slot_in(twig.leaves, none, index, offset)],
      low,
      high,
    )
  }
}

// A blocker is an item of one of the other leaves that's at the boundary or after it.
spec fn is_blocker<T: Owned>(
  leaves: [Leaf],
  all: Parts<T>,
  first: Int,
  end: Int,
  boundary: Int,
  index: Int,
  offset: Int,
) -> Bool {
  0 <= index < all.size
    and not (first <= index < end)
    and 0 <= offset < all[index].size
    and slot_in(leaves, none, index, offset) >= boundary
}

// The list has, in order, each blocker that comes before an offset of a leaf.
spec fn are_blockers<T: Owned>(
  blockers: [(u8, u8)],
  leaves: [Leaf],
  all: Parts<T>,
  first: Int,
  end: Int,
  boundary: Int,
  limit: (Int, Int),
) -> Bool {
  (every at in 0..blockers.size {
    is_blocker(leaves, all, first, end, boundary, blockers[at].0, blockers[at].1)
      and comes_before(blockers[at].0, blockers[at].1, limit.0, limit.1)
  })
    and (every at in 0..blockers.size {
      every earlier in 0..at {
        comes_before(blockers[earlier].0, blockers[earlier].1, blockers[at].0, blockers[at].1)
      }
    })
    and every index in 0..all.size {
      every offset in 0..all[index].size {
        if is_blocker(leaves, all, first, end, boundary, index, offset)
            and comes_before(index, offset, limit.0, limit.1) {
          any at in 0..blockers.size { blockers[at].0 == index and blockers[at].1 == offset }
        }
      }
    }
}

spec fn comes_before(index: Int, offset: Int, other: Int, other_offset: Int) -> Bool {
  index < other or (index == other and offset < other_offset)
}

proof fn one_more_blocker<T: Owned>(
  blockers: [(u8, u8)],
  leaves: [Leaf],
  all: Parts<T>,
  first: Int,
  end: Int,
  boundary: Int,
  index: Int,
  next: Int,
  offset: Int,
) {
  require are_blockers(blockers, leaves, all, first, end, boundary, (index, next))
  require 0 <= index < 256,
    0 <= next <= offset < 256,
    is_blocker(leaves, all, first, end, boundary, index, offset)
  require every at in next..offset { not is_blocker(leaves, all, first, end, boundary, index, at) }
  claim are_blockers(
    blockers + [(u8(index), u8(offset))],
    leaves,
    all,
    first,
    end,
    boundary,
    (index, offset + 1),
  )
}

spec data Move { first: Int, end: Int, boundary: Int }

// The items that come before an offset of a leaf have been moved to the end of the pool.
spec fn Twig.is_moving(
  self,
  before: Twig<T>,
  blockers: [(u8, u8)],
  first: Int,
  end: Int,
  boundary: Int,
  index: Int,
  offset: Int,
) -> Bool {
  @is_caught_up()
    and @keeps_the_counts(before)
    and @pool.size == before.pool.size
    and are_blockers(blockers, @leaves, @parts, first, end, boundary, (@parts.size, 0))
    and every other in 0..@parts.size {
      every at in 0..@parts[other].size {
        if first <= other and comes_before(other, at, index, offset) {
          @slot_of(other, at) >= boundary
        }
      }
    }
}

spec fn Twig.only_slots_differ(self, before: Twig<T>) -> Bool {
  @keeps_the_counts(before)
    and @deferred is none
    and identical(@pool, before.pool)
    and every index in 0..@leaves.size {
      every offset in 0..leaf_capacity {
        @importance_of(index, offset) == before.importance_of(index, offset)
      }
    }
}

// The twig is consistent, except that a range of one leaf's items has been taken out of the pool.
spec fn Twig.lacks(self, index: Int, start: Int, end: Int) -> Bool {
  @is_listed()
    and @deferred is none
    and @pool.size == joined(@parts).size - (end - start)
    and every other in 0..@parts.size {
      every at in 0..@parts[other].size {
        (@slot_of(other, at) == vacant) == (other == index and start <= at < end)
      }
    }
}

proof fn counts_are_right<T: Owned>(twig: Twig<T>) {
  require twig.is_balanced()
  claim are_counts_of(twig.counts, twig.parts) and twig.items().size <= max_twig_items
}

// The leaves from `width` on have the pool's last slots.
spec fn Twig.is_parted(self, width: Int) -> Bool {
  @is_caught_up() and 0 <= width <= @parts.size and every index in 0..@parts.size {
    every offset in 0..@parts[index].size {
      (@slot_of(index, offset) >= start_in(@parts, width)) == (index >= width)
    }
  }
}

proof fn first_leaves_are_consistent<T: Owned>(whole: Twig<T>, twig: Twig<T>, width: Int) {
  require whole.is_parted(width), twig.deferred is none, are_counts_of(twig.counts, twig.parts)
  require identical(twig.parts, whole.parts[..width]), identical(twig.leaves, whole.leaves[..width])
  require twig.pool.size == start_in(whole.parts, width),
    twig.pool.size <= whole.pool.size,
    identical(twig.pool, whole.pool[..twig.pool.size])
  claim twig.is_consistent()

  prove every index in 0..width {
    every offset in 0..twig.parts[index].size {
      twig.slot_of(index, offset) == whole.slot_of(index, offset)
        and twig.importance_of(index, offset) == whole.importance_of(index, offset)
    }
  }
}

proof fn last_leaves_are_consistent<T: Owned>(whole: Twig<T>, twig: Twig<T>, width: Int) {
  spec boundary = start_in(whole.parts, width)

  require whole.is_parted(width), twig.deferred is none, are_counts_of(twig.counts, twig.parts)
  require identical(twig.parts, whole.parts[width..]), twig.leaves.size == twig.parts.size
  require 0 <= boundary <= whole.pool.size, identical(twig.pool, whole.pool[boundary..])
  require every index in 0..twig.parts.size {
    every offset in 0..twig.parts[index].size {
      twig.slot_of(index, offset) == whole.slot_of(width + index, offset) - boundary
        and twig.importance_of(index, offset) == whole.importance_of(width + index, offset)
    }
  }

  claim twig.is_consistent()
}
