// A few thousand items in list order: some leaves, their counts, and the pool that has their items.

import ./bits { Bit }
import ./counts { Counts }
import ./item { Importance, Item }
import ./leaf { Leaf, leaf_capacity }
import ./parent { Parent }
import ./pool { Pool, Slot }
import ./tail { Tail, tail_capacity }

// One more leaf makes the twig overfull, and is only there until its parent has split it.
pub const twig_capacity = 62

// Pushing stops here, so that a few leaves can split without splitting the twig.
const pushed_capacity = twig_capacity - 4

pub type Twig<T: Owned> {
  pool: Pool<T>,
  leaves: List<Leaf>,
  pub readonly counts: Counts<u16, twig_capacity + 2>,
}

pub fn Twig.new() -> Twig<T> {
  Twig { pool: Pool.with_room(0), leaves: [], counts: Counts.new() }
}

// This allocates once for all that will be pushed, where a new twig would grow in steps.
pub fn Twig.with_room() -> Twig<T> {
  var twig = Twig<T> {
    pool: Pool.with_room(pushed_capacity * tail_capacity),
    leaves: [],
    counts: Counts.new(),
  }

  twig.leaves.reserve_exact(twig_capacity + 1)
  twig
}

// The items, in order.
pub spec fn Twig.items(self) -> [Item<T>] { @slots().map(slot => @pool.get(slot)) }

spec fn Twig.slots(self) -> [Slot] {
  range_list(0, @leaves.size).flat_map(index => @leaves[index].slots[..@width_of(index)])
}

// The leaves are balanced, they list each of the pool's items once, and the counts are right.
pub spec fn Twig.is_valid(self) -> Bool {
  @leaves.size <= twig_capacity
    and @counts.are_of(
      range_list(0, @leaves.size).map(
        index => @leaves[index].importances[..@width_of(index)].map(importance => Int(importance))
      )
    )
    and @pool.is_valid()
    and Set.of(@slots()).size == @slots().size
    and @slots().size == @pool.size()
    and every index, leaf in @leaves {
      0 < @width_of(index) < leaf_capacity
        and (@leaves.size == 1 or not @is_sparse(index))
        and every offset, slot in leaf.slots[..@width_of(index)] {
          @pool.has(slot) and @pool.get(slot).importance == leaf.importances[offset]
        }
    }
}

// Has a bit for each of a leaf's visible items. The bits past its last item mean nothing.
inline fn Twig.visible_bits(self, index: Int, threshold: Importance) -> u64 {
  leaf.visible_bits(@leaves[index].importances, threshold)
}

inline fn Twig.item_at(self, index: Int, offset: Bit) -> read Item<T> {
  @pool.get(@leaves[index].slots[offset])
}

pub inline fn Twig.get(self, position: Int) -> read Item<T> {
  (index, offset) = @counts.child_at(position)
  @item_at(index, offset)
}

// Counts the visible items that come before a position.
pub inline fn Twig.visible_before(self, position: Int, threshold: Importance) -> Int {
  (index, offset) = @counts.child_at(position)
  @counts.visible_before(index, threshold)
    + bits.count_below(@visible_bits(index, threshold), offset)
}

// Returns the leaf that has a row, and the offset of its item.
inline fn Twig.find(self, row: Int, threshold: Importance) -> (Int, Bit) {
  (index, inner_row) = @counts.child_with_row(row, threshold)
  (index, bits.nth_set(@visible_bits(index, threshold), inner_row))
}

pub inline fn Twig.nth_visible(self, row: Int, threshold: Importance) -> read Item<T> {
  (index, offset) = @find(row, threshold)
  @item_at(index, offset)
}

pub inline fn Twig.position_of(self, row: Int, threshold: Importance) -> Int {
  (index, offset) = @find(row, threshold)
  @counts.start_of(index) + offset
}

// Inserts an item before the one that's at a position. That may leave the twig overfull.
pub inline fn Twig.insert(edit self, position: Int, take item: Item<T>) {
  (index, offset) = @counts.child_at(position)
  importance = item.importance
  @counts.add(index, importance)
  @leaves[index].insert(offset, importance, @pool.add(item))
  if @width_of(index) == leaf_capacity { @halve_child(index) }
}

pub fn Twig.has_room_to_push(self) -> Bool { @leaves.size < pushed_capacity }

// Adds a leaf at the end, with a full tail's items and the importances that they have.
pub inline fn Twig.push(edit self, take tail: Tail<T>, importances: [u8]) {
  @counts.add_many(@leaves.size, importances, threshold => tail.visible_count(threshold))
  var slots = [Slot(0); leaf_capacity]
  listed = tail.importances
  for offset, item in take tail.into_items() { slots[offset] = @pool.add(item) }
  @leaves.push(Leaf.new(listed, slots))

  // The first leaf may be sparse for as long as it's alone.
  if @leaves.size == 2 { @mend() }
}

pub fn Twig.remove(edit self, position: Int) -> Item<T> {
  (index, offset) = @counts.child_at(position)
  item = @pool.remove(@leaves[index].slots[offset])
  @leaves[index].remove_range(offset, offset + 1)
  @counts.remove(index, item.importance)
  if @is_sparse(index) { @mend() }
  @give_back_memory()
  item
}

pub fn Twig.remove_range(edit self, start: Int, end: Int) {
  @cut_out(start, end)
  @give_back_memory()
}

fn Twig.give_back_memory(edit self) {
  // An empty twig is about to be dropped.
  if @pool.is_mostly_empty() and @pool.size() > 0 { self = @split_off(0) }
}

// Keeps the first `width` leaves, and returns the rest. Their pool has room for as many items as
// this one had, since they'll probably grow to that.
pub fn Twig.split_off(edit self, width: Int) -> Twig<T> {
  var rest = Twig { pool: Pool<T>.with_room(@pool.size()), leaves: [], counts: @counts }
  rest.counts.remove_children(0, width)
  @counts.remove_children(width, @leaves.size)
  rest.leaves.reserve_exact(twig_capacity + 1)
  rest.leaves.extend(@leaves[width..])
  @leaves.truncate(width)
  rest.take_items(0, edit @pool)
  rest
}

pub fn Twig.append(edit self, take next: Twig<T>) {
  width = @leaves.size
  @counts.append(width, next.counts)
  @leaves.extend(next.leaves)
  @take_items(width, edit next.pool)

  // Either of the two may have had a sparse leaf with no neighbor.
  @mend()
}

// Moves the items of the leaves from `first` on out of the pool that they came with.
fn Twig.take_items(edit self, first: Int, edit source: Pool<T>) {
  for index in first..@leaves.size {
    @leaves[index].move_slots(@counts.size_of(index), slot => @pool.add(source.remove(slot)))
  }
}

pub Twig<T: Owned> is Parent {
  fn width(self) -> Int { @leaves.size }
  fn start_of(self, index: Int) -> Int { @counts.start_of(index) }
  fn index_at(self, position: Int) -> Int { @counts.child_at(position).0 }
  fn width_of(self, index: Int) -> Int { @counts.size_of(index) }
  fn greatest_width_of(self, _index: Int) -> Int { leaf_capacity - 1 }
  fn least_width_of(self, _index: Int) -> Int { leaf_capacity / 4 }

  simd fn split_child(edit self, index: Int, width: Int) {
    var rest = @leaves[index]
    rest.remove_range(0, width)
    @counts.split(
      index,
      threshold => bits.count_below(
        leaf.visible_bits(@leaves[index].importances, threshold),
        width,
      ),
    )
    @leaves.insert(index + 1, rest)
  }

  fn join_children(edit self, index: Int) {
    next = @leaves.remove(index + 1)
    @leaves[index].append(@counts.size_of(index), next)
    @counts.join(index)
  }

  simd fn trim_child(edit self, index: Int, start: Int, end: Int) {
    size = @width_of(index) - (end - start)
    edit trimmed = @leaves[index]
    for slot in trimmed.slots[start..end] { _ = @pool.remove(slot) }
    trimmed.remove_range(start, end)
    @counts.shrink(
      index,
      threshold => bits.count_below(leaf.visible_bits(trimmed.importances, threshold), size),
    )
  }

  fn drop_children(edit self, first: Int, end: Int) {
    for index in first..end {
      for slot in @leaves[index].slots[..@counts.size_of(index)] { _ = @pool.remove(slot) }
    }

    @leaves.remove_range(first, end)
    @counts.remove_children(first, end)
  }
}
