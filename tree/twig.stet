// A few thousand items in list order: some leaves, their counts, and the pool that has their items.

import hint
import ./bits { Bit }
import ./counts { Counts }
import ./item { Importance, Item }
import ./leaf { Leaf, leaf_capacity }
import ./parent { Parent }
import ./pool { Pool, Slot }
import ./tail { Tail, tail_capacity }

// One more leaf makes the twig overfull, and is only there until its parent has split it.
pub const twig_capacity = 62

// Pushing stops here, so that a few leaves can split without splitting the twig.
const pushed_capacity = twig_capacity - 4

// Waiting for a leaf to come from memory would be most of an insert's time. So an insert only
// starts fetching it, and the twig's next edit makes the change. The counts and the pool already
// have the item, and a question allows for it as it reads the leaf.
type Insertion { index: u8, offset: u8, importance: u8, slot: Slot }

pub type Twig<T: Owned> {
  pool: Pool<T>,
  leaves: List<Leaf>,
  deferred: Insertion? = none,
  pub readonly counts: Counts<u16, twig_capacity + 2>,
}

pub fn Twig.new() -> Twig<T> {
  Twig { pool: Pool.with_room(0), leaves: [], counts: Counts.new() }
}

// This allocates once for all that will be pushed, where a new twig would grow in steps.
pub fn Twig.with_room() -> Twig<T> {
  var twig = Twig<T> {
    pool: Pool.with_room(pushed_capacity * tail_capacity),
    leaves: [],
    counts: Counts.new(),
  }

  twig.leaves.reserve_exact(twig_capacity + 1)
  twig
}

// The items, in order.
pub spec fn Twig.items(self) -> [Item<T>] { @slots().map(slot => @pool.get(slot)) }

spec fn Twig.slots(self) -> [Slot] {
  range_list(0, @leaves.size)
    .flat_map(index => range_list(0, @width_of(index)).map(offset => @slot_at(index, offset)))
}

spec fn Twig.importances_in(self, index: Int) -> [Int] {
  listed = @leaves[index].importances[..].map(importance => Int(importance))
  if @deferred is some(late) and late.index == index {
    listed[..Int(late.offset)]
      + [Int(late.importance)]
      + listed[Int(late.offset)..@width_of(index) - 1]
  } else {
    listed[..@width_of(index)]
  }
}

// The leaves are balanced, they list each of the pool's items once, and the counts are right.
pub spec fn Twig.is_valid(self) -> Bool {
  indexes = range_list(0, @leaves.size)
  @leaves.size <= twig_capacity
    and (every index in indexes { 0 < @width_of(index) < leaf_capacity })
    and (@leaves.size == 1 or every index in indexes { not @is_sparse(index) })
    and (if @deferred is some(late) {
      late.index < @leaves.size and late.offset < @width_of(late.index)
    } else {
      true
    })
    and @counts.are_of(indexes.map(index => @importances_in(index)))
    and @pool.is_valid()
    and (every slot in @slots() { @pool.has(slot) })
    and Set.of(@slots()).size == @slots().size
    and @slots().size == @pool.size()
    and @items().map(item => Int(item.importance))
      == indexes.flat_map(index => @importances_in(index))
}

// Has a bit for each of a leaf's visible items. The bits past its last item mean nothing.
inline fn Twig.visible_bits(self, index: Int, threshold: Importance) -> u64 {
  visible = leaf.visible_bits(@leaves[index].importances, threshold)
  if @deferred is some(late) and late.index == index {
    hint.cold_path()
    return bits.inserted(visible, late.offset, late.importance >= threshold)
  }

  visible
}

inline fn Twig.slot_at(self, index: Int, offset: Bit) -> Slot {
  if @deferred is some(late) and late.index == index and offset >= late.offset {
    hint.cold_path()
    return if offset == late.offset { late.slot } else { @leaves[index].slots[offset - 1] }
  }

  @leaves[index].slots[offset]
}

inline fn Twig.item_at(self, index: Int, offset: Bit) -> read Item<T> {
  @pool.get(@slot_at(index, offset))
}

pub inline fn Twig.get(self, position: Int) -> read Item<T> {
  (index, offset) = @counts.child_at(position)
  @item_at(index, offset)
}

// Counts the visible items that come before a position.
pub inline fn Twig.visible_before(self, position: Int, threshold: Importance) -> Int {
  (index, offset) = @counts.child_at(position)
  @counts.visible_before(index, threshold)
    + bits.count_below(@visible_bits(index, threshold), offset)
}

// Returns the leaf that has a row, and the offset of its item.
inline fn Twig.find(self, row: Int, threshold: Importance) -> (Int, Bit) {
  (index, inner_row) = @counts.child_with_row(row, threshold)
  (index, bits.nth_set(@visible_bits(index, threshold), inner_row))
}

pub inline fn Twig.nth_visible(self, row: Int, threshold: Importance) -> read Item<T> {
  (index, offset) = @find(row, threshold)
  @item_at(index, offset)
}

pub inline fn Twig.position_of(self, row: Int, threshold: Importance) -> Int {
  (index, offset) = @find(row, threshold)
  @counts.start_of(index) + offset
}

// Inserts an item before the one that's at a position. That may leave the twig overfull.
pub inline fn Twig.insert(edit self, position: Int, take item: Item<T>) {
  (index, offset) = @counts.child_at(position)
  @leaves.prefetch(index)
  importance = item.importance
  slot = @pool.add(item)
  @catch_up()
  @counts.add(index, importance)
  @deferred = Insertion { index: u8(index), offset: u8(offset), importance: u8(importance), slot }
  if @width_of(index) == leaf_capacity { @halve_child(index) }
}

// Every edit of the leaves has to begin with this.
inline fn Twig.catch_up(edit self) {
  if @deferred.take() is some(late) {
    @leaves[Int(late.index)].insert(late.offset, late.importance, late.slot)
  }
}

pub fn Twig.has_room_to_push(self) -> Bool { @leaves.size < pushed_capacity }

// Adds a leaf at the end, with a full tail's items and the importances that they have.
pub inline fn Twig.push(edit self, take tail: Tail<T>, importances: [u8]) {
  @catch_up()
  @counts.add_many(@leaves.size, importances, threshold => tail.visible_count(threshold))
  var slots = [Slot(0); leaf_capacity]
  listed = tail.importances
  for offset, item in take tail.into_items() { slots[offset] = @pool.add(item) }
  @leaves.push(Leaf.new(listed, slots))

  // The first leaf may be sparse for as long as it's alone.
  if @leaves.size == 2 { @mend() }
}

pub fn Twig.remove(edit self, position: Int) -> Item<T> {
  @catch_up()
  (index, offset) = @counts.child_at(position)
  item = @pool.remove(@leaves[index].slots[offset])
  @leaves[index].remove_range(offset, offset + 1)
  @counts.remove(index, item.importance)
  if @is_sparse(index) { @mend() }
  @give_back_memory()
  item
}

pub fn Twig.remove_range(edit self, start: Int, end: Int) {
  @catch_up()
  @cut_out(start, end)
  @give_back_memory()
}

fn Twig.give_back_memory(edit self) {
  // An empty twig is about to be dropped.
  if @pool.is_mostly_empty() and @pool.size() > 0 { self = @split_off(0) }
}

// Keeps the first `width` leaves, and returns the rest. Their pool has room for as many items as
// this one had, since they'll probably grow to that.
pub fn Twig.split_off(edit self, width: Int) -> Twig<T> {
  @catch_up()
  var rest = Twig { pool: Pool<T>.with_room(@pool.size()), leaves: [], counts: @counts }
  rest.counts.remove_children(0, width)
  @counts.remove_children(width, @leaves.size)
  rest.leaves.reserve_exact(twig_capacity + 1)
  rest.leaves.extend(@leaves[width..])
  @leaves.truncate(width)
  rest.take_items(0, edit @pool)
  rest
}

pub fn Twig.append(edit self, take next: Twig<T>) {
  @catch_up()
  next.catch_up()
  width = @leaves.size
  @counts.append(width, next.counts)
  @leaves.extend(next.leaves)
  @take_items(width, edit next.pool)

  // Either of the two may have had a sparse leaf with no neighbor.
  @mend()
}

// Moves the items of the leaves from `first` on out of the pool that they came with.
fn Twig.take_items(edit self, first: Int, edit source: Pool<T>) {
  for index in first..@leaves.size {
    @leaves[index].move_slots(@counts.size_of(index), slot => @pool.add(source.remove(slot)))
  }
}

pub Twig<T: Owned> is Parent {
  fn width(self) -> Int { @leaves.size }
  fn start_of(self, index: Int) -> Int { @counts.start_of(index) }
  fn index_at(self, position: Int) -> Int { @counts.child_at(position).0 }
  fn width_of(self, index: Int) -> Int { @counts.size_of(index) }
  fn greatest_width_of(self, _index: Int) -> Int { leaf_capacity - 1 }
  fn least_width_of(self, _index: Int) -> Int { leaf_capacity / 4 }

  simd fn split_child(edit self, index: Int, width: Int) {
    @catch_up()
    var rest = @leaves[index]
    rest.remove_range(0, width)
    @counts.split(
      index,
      threshold => bits.count_below(
        leaf.visible_bits(@leaves[index].importances, threshold),
        width,
      ),
    )
    @leaves.insert(index + 1, rest)
  }

  fn join_children(edit self, index: Int) {
    next = @leaves.remove(index + 1)
    @leaves[index].append(@counts.size_of(index), next)
    @counts.join(index)
  }

  simd fn trim_child(edit self, index: Int, start: Int, end: Int) {
    size = @width_of(index) - (end - start)
    edit trimmed = @leaves[index]
    for slot in trimmed.slots[start..end] { _ = @pool.remove(slot) }
    trimmed.remove_range(start, end)
    @counts.shrink(
      index,
      threshold => bits.count_below(leaf.visible_bits(trimmed.importances, threshold), size),
    )
  }

  fn drop_children(edit self, first: Int, end: Int) {
    for index in first..end {
      for slot in @leaves[index].slots[..@counts.size_of(index)] { _ = @pool.remove(slot) }
    }

    @leaves.remove_range(first, end)
    @counts.remove_children(first, end)
  }
}
