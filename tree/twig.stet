// A few thousand items in list order: some leaves, their counts, and the pool that has their items.

import masks
import ./bits { Bit }
import ./counts { Counts, Tally }
import ./item { Importance, Item }
import ./leaf { Leaf, Prefix, Slot, leaf_capacity }
import ./parent { Parent }
import ./parts { are_counts_of }
import ./tail { Tail, tail_capacity }

// One more leaf makes the twig overfull, and is only there until its parent has split it.
pub const twig_capacity = 62

// Pushing stops here, so that a few leaves can split without splitting the twig.
const pushed_capacity = twig_capacity - 4

// The pool grows by this many items, since doubling could leave half of it unused.
const pool_growth = 256

// Waiting for a leaf to come from memory would be most of an insert's time. So an insert only
// starts fetching it, and the twig's next edit makes the change. The counts and the pool already
// have the item, and a question allows for it as it reads the leaf.
type Insertion { index: u8, offset: u8, importance: u8, slot: Slot }

pub type Twig<T: Owned> {
  // The items, in no order. Each leaf lists the slots of its own.
  pool: List<Item<T>>,
  // How many items the pool has been given room for.
  room: Int = 0,
  leaves: List<Leaf>,
  deferred: Insertion? = none,
  pub readonly counts: Counts<u16, twig_capacity + 2>,
}

pub fn Twig.new() -> Twig<T> { Twig { pool: [], leaves: [], counts: Counts.new() } }

// This allocates once for all that will be pushed, where a new twig would grow in steps.
pub fn Twig.with_room() -> Twig<T> {
  var twig = Twig<T>.new()
  twig.make_room(pushed_capacity * tail_capacity)
  twig.leaves.reserve_exact(twig_capacity + 1)
  twig
}

inline fn Twig.make_room(edit self, more: Int) {
  if @pool.size + more <= @room { return }
  @room = (@pool.size + more).round_up(pool_growth)
  @pool.reserve_exact(@room - @pool.size)
}

fn Twig.give_back_room(edit self) {
  if @pool.size >= @room / 4 { return }
  @pool.shrink_to_fit()
  @leaves.shrink_to_fit()
  @room = @pool.size
}

// The items, in order.
pub spec fn Twig.items(self) -> [Item<T>] { @slots().map(slot => @pool[Int(slot)]) }

spec fn Twig.slots(self) -> [Slot] {
  range_list(0, @leaves.size)
    .flat_map(index => range_list(0, @width_of(index)).map(offset => @slot_at(index, offset)))
}

spec fn Twig.importances_in(self, index: Int) -> [Int] {
  listed = @leaves[index].importances[..].map(importance => Int(importance))
  if @deferred is some(late) and late.index == index {
    listed[..Int(late.offset)]
      + [Int(late.importance)]
      + listed[Int(late.offset)..@width_of(index) - 1]
  } else {
    listed[..@width_of(index)]
  }
}

// The leaves are balanced, they list each of the pool's items once, and the counts are right.
pub spec fn Twig.is_valid(self) -> Bool {
  indexes = range_list(0, @leaves.size)
  @leaves.size <= twig_capacity
    and (every index in indexes { 0 < @width_of(index) < leaf_capacity })
    and (@leaves.size == 1 or every index in indexes { not @is_sparse(index) })
    and (if @deferred is some(late) {
      late.index < @leaves.size and late.offset < @width_of(late.index)
    } else {
      true
    })
    and are_counts_of(
      @counts,
      indexes.map(index => @items()[@start_of(index)..@start_of(index + 1)]),
    )
    and (every slot in @slots() { slot < @pool.size })
    and Set.of(@slots()).size == @slots().size
    and @slots().size == @pool.size
    and @items().map(item => Int(item.importance))
      == indexes.flat_map(index => @importances_in(index))
}

// Has a bit for each of a leaf's visible items. The bits past its last item mean nothing.
inline fn Twig.visible_bits(self, index: Int, threshold: Importance) -> u64 {
  visible = leaf.visible_bits(@leaves[index].importances, threshold)
  if @deferred is some(late) and late.index == index {
    return bits.inserted(visible, late.offset, late.importance >= threshold)
  }

  visible
}

inline fn Twig.slot_at(self, index: Int, offset: Bit) -> Slot {
  if @deferred is some(late) and late.index == index and offset >= late.offset {
    return if offset == late.offset { late.slot } else { @leaves[index].slots[offset - 1] }
  }

  @leaves[index].slots[offset]
}

pub inline fn Twig.item_in(self, slot: Slot) -> read Item<T> { @pool[Int(slot)] }

pub inline fn Twig.get(self, position: Int) -> read Item<T> {
  (index, offset) = @counts.child_at(position)
  @item_in(@slot_at(index, offset))
}

// Counts the visible items that come before a position.
pub inline fn Twig.visible_before(self, position: Int, threshold: Importance) -> Int {
  (index, offset) = @counts.child_at(position)
  @counts.visible_before(index, threshold)
    + bits.count_below(@visible_bits(index, threshold), offset)
}

// Returns the leaf that has a row, and the offset of its item.
inline fn Twig.find(self, row: Int, threshold: Importance) -> (Int, Bit) {
  (index, inner_row) = @counts.child_with_row(row, threshold)
  (index, bits.nth_set(@visible_bits(index, threshold), inner_row))
}

pub inline fn Twig.nth_visible(self, row: Int, threshold: Importance) -> read Item<T> {
  if @counts.shows_all(threshold) { return @get(row) }
  (index, offset) = @find(row, threshold)
  @item_in(@slot_at(index, offset))
}

pub inline fn Twig.position_of(self, row: Int, threshold: Importance) -> Int {
  (index, offset) = @find(row, threshold)
  @counts.start_of(index) + offset
}

// Counts the items that are hidden before a row, back to the previous row or the twig's start.
pub inline fn Twig.hidden_before(self, row: Int, threshold: Importance) -> Int {
  (index, inner_row) = @counts.child_with_row(row, threshold)
  visible = @visible_bits(index, threshold)
  offset = bits.nth_set(visible, inner_row)
  if inner_row > 0 { return bits.clear_below(visible, offset) }
  position = @counts.start_of(index) + offset
  if row == 0 { position } else { position - @position_of(row - 1, threshold) - 1 }
}

// Calls `visit` with the position and the slot of each row from `first` up to `end`. The counts
// decide each branch, so the processor can fetch several leaves at once.
pub inline fn Twig.each_row(
  self,
  first: Int,
  end: Int,
  threshold: Importance,
  visit: fn(Int, Slot),
) {
  var row = first
  while row < end {
    (index, inner_row) = @counts.child_with_row(row, threshold)
    var visible = @visible_bits(index, threshold)
    if inner_row > 0 { visible &= ~bits.lowest(bits.nth_set(visible, inner_row)) }
    start = @counts.start_of(index)
    leaf_end = min(@counts.visible_before(index + 1, threshold), end)
    for _ in row..leaf_end {
      offset = visible.trailing_zeros()
      visit(start + offset, @slot_at(index, offset))
      visible = masks.clear_first_set_bit(visible)
    }

    row = leaf_end
  }
}

// Inserts an item before the one that's at a position. That may leave the twig overfull.
pub inline fn Twig.insert(edit self, position: Int, take item: Item<T>) {
  (index, offset) = @counts.child_at(position)
  @leaves.prefetch(index)
  importance = item.importance
  slot = Slot(@pool.size)
  @make_room(1)
  @pool.push(item)
  @catch_up()
  fills_leaf = @width_of(index) == leaf_capacity - 1
  @counts.add(index, importance)
  @deferred = Insertion { index: u8(index), offset: u8(offset), importance: u8(importance), slot }
  if fills_leaf { @halve_child(index) }
}

// Every edit of the leaves has to begin with this.
inline fn Twig.catch_up(edit self) {
  if @deferred.take() is some(late) {
    @leaves[Int(late.index)].insert(late.offset, late.importance, late.slot)
  }
}

pub fn Twig.has_room_to_push(self) -> Bool { @leaves.size < pushed_capacity }

// Adds a leaf at the end, with a full tail's items and the importances that they have.
pub inline fn Twig.push(edit self, take tail: Tail<T>, importances: [u8]) {
  @catch_up()
  @counts.add_many(@leaves.size, importances, tail)
  @leaves.push(Leaf.in_order(tail.importances, Slot(@pool.size)))
  @make_room(tail.items.size)
  @pool.append(tail.into_items())

  // The first leaf may be sparse for as long as it's alone.
  if @leaves.size == 2 { @mend() }
}

pub inline fn Twig.set_value(edit self, position: Int, take value: T) -> T {
  (index, offset) = @counts.child_at(position)
  slot = @slot_at(index, offset)
  replace(edit @pool[Int(slot)].value, value)
}

// Returns the importance that the item had.
pub inline fn Twig.set_importance(edit self, position: Int, importance: Importance) -> Importance {
  @catch_up()
  (index, offset) = @counts.child_at(position)
  previous = Int(@leaves[index].importances[offset])
  @leaves[index].set_importance(offset, importance)
  @pool[Int(@leaves[index].slots[offset])].importance = importance
  @counts.change(index, previous, importance)
  previous
}

pub simd fn Twig.remove(edit self, position: Int) -> Item<T> {
  @catch_up()
  (index, offset) = @counts.child_at(position)
  item = @take_item(index, offset)
  @leaves[index].remove_range(offset, offset + 1)
  @counts.remove(index, item.importance)
  if @is_sparse(index) { @mend() }
  @give_back_room()
  item
}

pub fn Twig.remove_range(edit self, start: Int, end: Int) {
  @catch_up()
  @cut_out(start, end)
  @give_back_room()
}

// Takes an item out of the pool, and moves the pool's last one to its slot. Its leaf is left with a
// slot that no item has.
inline fn Twig.take_item(edit self, index: Int, offset: Bit) -> Item<T> {
  freed = @leaves[index].slots[offset]
  last = Slot(@pool.size - 1)

  // Pushing gives the last slots to the last leaves.
  for other in reverse 0..@leaves.size {
    edit holder = @leaves[other]
    found = holder.with_slot(@counts.size_of(other), last)
    if found != 0 {
      holder.set_slot(found.trailing_zeros(), freed)
      break
    }
  }

  @leaves[index].set_slot(offset, Slot.max_value())
  @pool.swap_remove(Int(freed))
}

// Swaps items until those of the leaves from `first` up to `end` have the pool's last slots, and
// returns the first of those slots.
simd fn Twig.move_to_end_of_pool(edit self, first: Int, end: Int) -> Int {
  boundary = Slot(@pool.size - (@counts.start_of(end) - @counts.start_of(first)))

  // The other leaves' items that are in the way.
  var blockers = List<(u8, u8)>()
  blockers.reserve_exact(@pool.size - boundary)
  for index, other in @leaves {
    if first <= index < end { continue }
    var late = other.with_slots_from(@counts.size_of(index), boundary)
    while late != 0 {
      blockers.push((u8(index), u8(late.trailing_zeros())))
      late = masks.clear_first_set_bit(late)
    }
  }

  for index in first..end {
    var early = @leaves[index].with_slots_below(@counts.size_of(index), boundary)
    while early != 0 {
      offset = early.trailing_zeros()
      (other, other_offset) =
        blockers.pop() else panic("each early item has a late one to swap with")
      early_slot = @leaves[index].slots[offset]
      late_slot = @leaves[Int(other)].slots[Int(other_offset)]
      @pool.swap(early_slot, late_slot)
      @leaves[index].set_slot(offset, late_slot)
      @leaves[Int(other)].set_slot(other_offset, early_slot)
      early = masks.clear_first_set_bit(early)
    }
  }

  boundary
}

// Keeps the first `width` leaves, and returns the rest. Their pool has room for as many items as
// this one had, since they'll probably grow to that.
pub simd fn Twig.split_off(edit self, width: Int) -> Twig<T> {
  @catch_up()
  boundary = @move_to_end_of_pool(width, @leaves.size)
  var rest = Twig<T> { pool: [], leaves: [], counts: @counts }
  rest.make_room(@pool.size)
  rest.pool.append(@pool.split_off(boundary))
  rest.counts.remove_children(0, width)
  @counts.remove_children(width, @leaves.size)
  rest.leaves.reserve_exact(twig_capacity + 1)
  rest.leaves.extend(@leaves[width..])
  @leaves.truncate(width)
  for index, edit moved in rest.leaves { moved.shift_slots(rest.counts.size_of(index), -boundary) }
  rest
}

pub simd fn Twig.append(edit self, take next: Twig<T>) {
  @catch_up()
  next.catch_up()
  for index, edit moved in next.leaves { moved.shift_slots(next.counts.size_of(index), @pool.size) }
  @counts.append(@leaves.size, next.counts)
  @leaves.extend(next.leaves)
  @make_room(next.pool.size)
  @pool.append(take next.pool)

  // Either of the two may have had a sparse leaf with no neighbor.
  @mend()
}

pub Twig<T: Owned> is Tally {
  spec fn shown(self, threshold: Int) -> Int { @counts.before(twig_capacity + 1, threshold) }
  fn shown_at(self, threshold: Importance) -> Int { @counts.visible_count(threshold) }
}

pub Twig<T: Owned> is Parent {
  fn width(self) -> Int { @leaves.size }
  fn start_of(self, index: Int) -> Int { @counts.start_of(index) }
  fn index_at(self, position: Int) -> Int { @counts.child_at(position).0 }
  fn width_of(self, index: Int) -> Int { @counts.size_of(index) }
  fn greatest_width_of(self, _index: Int) -> Int { leaf_capacity - 1 }
  fn least_width_of(self, _index: Int) -> Int { leaf_capacity / 4 }

  simd fn split_child(edit self, index: Int, width: Int) {
    @catch_up()
    var rest = @leaves[index]
    rest.remove_range(0, width)
    @counts.split(index, Prefix { leaf: @leaves[index], size: width })
    @leaves.insert(index + 1, rest)
  }

  fn join_children(edit self, index: Int) {
    next = @leaves.remove(index + 1)
    @leaves[index].append(@counts.size_of(index), next)
    @counts.join(index)
  }

  simd fn trim_child(edit self, index: Int, start: Int, end: Int) {
    size = @width_of(index) - (end - start)
    for offset in start..end { _ = @take_item(index, offset) }
    edit trimmed = @leaves[index]
    trimmed.remove_range(start, end)
    @counts.shrink(index, Prefix { leaf: trimmed, size })
  }

  fn drop_children(edit self, first: Int, end: Int) {
    @pool.truncate(@move_to_end_of_pool(first, end))
    @leaves.remove_range(first, end)
    @counts.remove_children(first, end)
  }
}
