// A few thousand items in list order: some leaves, their counts, and the pool that has their items.

part twig_pool, twig_proofs

import masks
import ./bits { Bit }
import ./counts { Counts, Tally, has_only }
import ./item { Importance, Item, count_visible, max_items }
import ./leaf { Leaf, Prefix, Slot, leaf_capacity }
import ./parent { Parent }
import ./parts {
  Parts, are_counts_of, joined, spliced, start_in, with_part_split, with_parts_joined,
}
import ./rows { gap_before, is_run, marks, place }
import ./screen { Screen }
import ./tail { Tail, tail_capacity }

// One more leaf makes the twig overfull, and is only there until its parent has split it.
internal const twig_capacity = 62

internal const max_twig_items = (twig_capacity + 1) * leaf_capacity

// Pushing stops here, so that a few leaves can split without splitting the twig.
internal const pushed_capacity = twig_capacity - 4

const least_leaf_width = leaf_capacity / 4

// Waiting for a leaf to come from memory would be most of an insert's time. So an insert only
// starts fetching it, and the twig's next edit makes the change. The counts and the pool already
// have the item, and a question allows for it as it reads the leaf.
type Insertion { index: u8, offset: u8, importance: u8, slot: Slot }

internal type Twig<T: Owned> {
  // The items, in no order. Each leaf lists the slots of its own.
  pool: List<Item<T>>,
  // How many items the pool has been given room for.
  room: Int = 0,
  leaves: List<Leaf>,
  deferred: Insertion? = none,
  pub readonly counts: Counts<u16, twig_capacity + 2>,
  // The items of each leaf, in order.
  parts: ProofOnly<Parts<T>> = proof_only([]),
}

// The items, in order.
internal spec fn Twig.items(self) -> [Item<T>] { joined(@parts) }

internal spec fn Twig.spec_width(self) -> Int { @leaves.size }

// The leaves are mended, they list each of the pool's items once, and the counts are right.
internal spec fn Twig.is_balanced(self) -> Bool {
  opaque

  claim if result {
    @items().size <= max_twig_items
      and @spec_width() <= twig_capacity + 1
      and every threshold in 0..=256 { @shown(threshold) == count_visible(@items(), threshold) }
  } by {
    parts.totals(@counts, @parts)
  }

  @is_consistent() and are_mended(@parts)
}

internal fn Twig.new() -> Twig<T> {
  claim result.is_balanced() and result.spec_width() == 0 and result.items().size == 0
  claim never panics

  Twig { pool: [], leaves: [], counts: Counts.new() }
}

// This allocates once for all that will be pushed, where a new twig would grow in steps.
internal fn Twig.with_room() -> Twig<T> {
  claim result.is_balanced() and result.spec_width() == 0 and result.items().size == 0
  claim never panics

  var twig = Twig<T>.new()
  twig.make_room(pushed_capacity * tail_capacity)
  twig.leaves.reserve_exact(twig_capacity + 1)
  twig
}

internal inline fn Twig.width(self) -> Int {
  claim result == @spec_width()

  @leaves.size
}

// Has a bit for each of a leaf's visible items. The bits past its last item mean nothing.
inline fn Twig.visible_bits(self, index: Int, threshold: Importance) -> u64 {
  proved require @is_balanced() and 0 <= index < @parts.size
  claim marks(result, @parts[index], threshold)
  claim never panics

  prove every offset in 0..@parts[index].size {
    @importance_of(index, offset) == @parts[index][offset].importance
  }

  visible = leaf.visible_bits(@leaves[index].importances, threshold)
  if @deferred is some(late) and late.index == index {
    return bits.inserted(visible, late.offset, late.importance >= threshold)
  }

  visible
}

inline fn Twig.slot_at(self, index: Int, offset: Bit) -> Slot {
  proved require 0 <= index < @leaves.size
  claim result == @slot_of(index, offset)
  claim never panics

  if @deferred is some(late) and late.index == index and offset >= late.offset {
    return if offset == late.offset { late.slot } else { @leaves[index].slots[offset - 1] }
  }

  @leaves[index].slots[offset]
}

inline fn Twig.item_at(self, index: Int, offset: Int) -> read Item<T> {
  proved require @is_balanced() and 0 <= index < @parts.size and 0 <= offset < @parts[index].size
  claim identical(result, @parts[index][offset])
  claim never panics

  @pool[Int(@slot_at(index, offset))]
}

// Returns the leaf that has a position, and the offset there.
inline fn Twig.leaf_at(self, position: Int) -> (Int, Int) {
  proved require are_counts_of(@counts, @parts) and 0 <= position < @items().size
  claim 0 <= result.0 < @parts.size and 0 <= result.1 < @parts[result.0].size
  claim position == start_in(@parts, result.0) + result.1
    and position == @counts.before(result.0, 0) + result.1
  claim identical(@items()[position], @parts[result.0][result.1])
  claim never panics

  proof parts.totals(@counts, @parts)
  (index, offset) = @counts.child_at(position)
  proof parts.part_is_a_run(@counts, @parts, index, 0)
  (index, offset)
}

// Returns the leaf that has a row, and the row there.
inline fn Twig.leaf_with_row(self, row: Int, threshold: Importance) -> (Int, Int) {
  spec all = @parts
  proved require @is_balanced() and 0 <= row < count_visible(@items(), threshold)
  claim 0 <= result.0 < all.size <= twig_capacity + 1
    and 0 <= result.1 < count_visible(all[result.0], threshold)
  claim is_run(all[result.0], @items(), @counts.before(result.0, 0), threshold, row - result.1)
  claim @counts.before(result.0 + 1, threshold)
    == row - result.1 + count_visible(all[result.0], threshold)
  claim never panics

  (index, inner_row) = @counts.child_with_row(row, threshold)
  proof parts.part_is_a_run(@counts, all, index, threshold)
  (index, inner_row)
}

// The offset of a leaf's row, given the leaf's visible bits.
inline fn Twig.offset_of(self, index: Int, visible: u64, row: Int, threshold: Importance) -> Bit {
  proved require 0 <= index < @parts.size and marks(visible, @parts[index], threshold)
  proved require 0 <= row < count_visible(@parts[index], threshold)
  claim result == place(@parts[index], threshold, row) and result < @parts[index].size
  claim never panics

  proof rows.marks_place(visible, @parts[index], threshold, row)
  bits.nth_set(visible, row)
}

internal inline fn Twig.get(self, position: Int) -> read Item<T> {
  proved require @is_balanced() and 0 <= position < @items().size
  claim identical(result, @items()[position])
  claim never panics

  (index, offset) = @leaf_at(position)
  @item_at(index, offset)
}

// Counts the visible items that come before a position.
internal inline fn Twig.visible_before(self, position: Int, threshold: Importance) -> Int {
  proved require @is_balanced() and 0 <= position < @items().size
  claim result == count_visible(@items()[..position], threshold)
  claim never panics

  (index, offset) = @leaf_at(position)
  proof parts.part_is_a_run(@counts, @parts, index, threshold)
  earlier = @counts.visible_before(index, threshold)
  visible = @visible_bits(index, threshold)
  proof rows.position_in_a_run(
    @parts[index],
    @items(),
    position - offset,
    threshold,
    earlier,
    offset,
  )
  proof rows.marks_count(visible, @parts[index], threshold, offset)
  earlier + bits.count_below(visible, offset)
}

// Returns the leaf that has a row, and the offset of its item.
inline fn Twig.find(self, row: Int, threshold: Importance) -> (Int, Bit) {
  spec position = place(@items(), threshold, row)
  proved require @is_balanced() and 0 <= row < count_visible(@items(), threshold)
  claim 0 <= result.0 < @parts.size <= twig_capacity + 1 and result.1 < @parts[result.0].size
  claim position == @counts.before(result.0, 0) + result.1 and 0 <= position < @items().size
  claim identical(@items()[position], @parts[result.0][result.1])
  claim never panics

  (index, inner_row) = @leaf_with_row(row, threshold)
  proof rows.row_in_a_run(
    @parts[index],
    @items(),
    @counts.before(index, 0),
    threshold,
    row - inner_row,
    inner_row,
  )
  (index, @offset_of(index, @visible_bits(index, threshold), inner_row, threshold))
}

internal inline fn Twig.nth_visible(self, row: Int, threshold: Importance) -> read Item<T> {
  proved require @is_balanced() and 0 <= row < count_visible(@items(), threshold)
  claim identical(some(result), @items().get(place(@items(), threshold, row)))
  claim never panics

  if @counts.shows_all(threshold) {
    proof parts.totals(@counts, @parts)
    proof rows.rows_are_positions(@items(), threshold, row)
    return @get(row)
  }

  (index, offset) = @find(row, threshold)
  @item_at(index, offset)
}

internal inline fn Twig.position_of(self, row: Int, threshold: Importance) -> Int {
  proved require @is_balanced() and 0 <= row < count_visible(@items(), threshold)
  claim result == place(@items(), threshold, row) and 0 <= result < @items().size
  claim never panics

  (index, offset) = @find(row, threshold)
  @counts.start_of(index) + offset
}

// Counts the items that are hidden before a row, back to the previous row or the twig's start.
internal inline fn Twig.hidden_before(self, row: Int, threshold: Importance) -> Int {
  proved require @is_balanced() and 0 <= row < count_visible(@items(), threshold)
  claim result == gap_before(@items(), threshold, row)
  claim never panics

  (index, inner_row) = @leaf_with_row(row, threshold)
  spec (part, start) = (@parts[index], @counts.before(index, 0))
  visible = @visible_bits(index, threshold)
  offset = @offset_of(index, visible, inner_row, threshold)
  proof rows.row_in_a_run(part, @items(), start, threshold, row - inner_row, inner_row)
  if inner_row > 0 {
    proof rows.row_in_a_run(part, @items(), start, threshold, row - inner_row, inner_row - 1)
    proof rows.marks_place(visible, part, threshold, inner_row - 1)
    proof rows.gap_is_hidden(part, threshold, inner_row)
    return bits.clear_below(visible, offset)
  }

  proof counts_are_right(self)
  proof rows.places_at_the_ends(@items(), threshold)
  position = @counts.start_of(index) + offset
  if row == 0 { position } else { position - @position_of(row - 1, threshold) - 1 }
}

// Adds the rows from `first` up to `end` to a screen, given the position of the twig's first item.
// The counts decide each branch, so the processor can fetch several leaves at once.
internal inline fn Twig.show_rows(
  self,
  first: Int,
  end: Int,
  threshold: Importance,
  start: Int,
  edit screen: Screen<T>,
) {
  from self
  spec all = (old screen).view.items
  spec skipped = (old screen).next_row() - first
  require first < end
  proved require @is_balanced() and 0 <= first <= end <= count_visible(@items(), threshold)
  proved require screen.view.threshold == threshold and all.size <= max_items
  proved require is_run(@items(), all, start, threshold, skipped)
  claim identical(screen.view, old screen.view) and screen.next_row() == skipped + end
  claim never panics
  claim terminates

  var row = first
  while row < end {
    invariant identical(screen.view, old screen.view) and screen.next_row() == skipped + row
    invariant first <= row <= end
    decreases end - row

    (index, inner_row) = @leaf_with_row(row, threshold)
    leaf_end = min(@counts.visible_before(index + 1, threshold), end)
    leaf_start = @counts.start_of(index)
    proof rows.run_in_a_run(
      @parts[index],
      @items(),
      all,
      threshold,
      leaf_start,
      row - inner_row,
      start,
      skipped,
    )
    proof rows.run_fits(
      @parts[index],
      all,
      start + leaf_start,
      threshold,
      skipped + row - inner_row,
    )
    @show_leaf(
      index,
      inner_row,
      inner_row + (leaf_end - row),
      threshold,
      start + leaf_start,
      edit screen,
    )
    row = leaf_end
  }
}

inline fn Twig.show_leaf(
  self,
  index: Int,
  first: Int,
  end: Int,
  threshold: Importance,
  start: Int,
  edit screen: Screen<T>,
) {
  from self
  spec all = (old screen).view.items
  spec skipped = (old screen).next_row() - first
  spec part = @parts[index]
  require first < end
  proved require @is_balanced() and 0 <= index < @parts.size
  proved require 0 <= first < end <= count_visible(part, threshold)
  proved require screen.view.threshold == threshold and all.size <= max_items
  proved require is_run(part, all, start, threshold, skipped)
  claim identical(screen.view, old screen.view) and screen.next_row() == skipped + end
  claim never panics

  var visible = @visible_bits(index, threshold)
  proof rows.gap_is_hidden(part, threshold, first)
  proof rows.places_at_the_ends(part, threshold)
  proof rows.run_fits(part, all, start, threshold, skipped)
  if first > 0 {
    visible = bits.only_from(visible, @offset_of(index, visible, first, threshold))
  }

  for row in first..end {
    invariant identical(screen.view, old screen.view) and screen.next_row() == skipped + row
    invariant every at in 0..part.size {
      has_bit(visible, at)
        == (part[at].importance >= threshold and at > place(part, threshold, row - 1))
    }

    offset = masks.first_set_bit(visible)
    proof rows.first_mark_left(visible, part, threshold, row, offset)
    proof rows.row_in_a_run(part, all, start, threshold, skipped, row)
    screen.add(@item_at(index, offset), start + offset)
    visible = masks.clear_first_set_bit(visible)
  }
}

// Inserts an item before the one that's at a position. That may leave the twig overfull.
internal inline fn Twig.insert(edit self, position: Int, take item: Item<T>) {
  proved require @is_balanced() and @spec_width() <= twig_capacity and 0 <= position < @items().size
  claim @is_balanced() and 0 <= @spec_width() - (old self).spec_width() <= 1
  claim identical(@items(), spliced((old self).items(), position, position, [old item]))
  claim never panics

  (index, offset) = @leaf_at(position)
  @leaves.prefetch(index)
  fills_leaf = @counts.size_of(index) == leaf_capacity - 1
  proof parts.part_spliced(@parts, index, offset, offset, [item])
  @insert_later(index, offset, item)
  if fills_leaf { @halve_full_leaf(index) }
}

inline fn Twig.insert_later(edit self, index: Int, offset: Bit, take item: Item<T>) {
  spec part = (old @parts)[index]
  proved require @is_consistent()
    and 0 <= index < @parts.size <= twig_capacity
    and offset < part.size < leaf_capacity
  claim @is_consistent()
  claim identical(@parts, (old @parts).with_item_at(index, spliced(part, offset, offset, [
    old item,
  ])))
  claim never panics

  proof parts.totals(@counts, @parts)
  proof parts.size_is_bounded(@parts, leaf_capacity)
  proof parts.part_spliced(@parts, index, offset, offset, [item])
  proof parts.splicing_counts(part, offset, offset, [item])
  importance = item.importance
  slot = Slot(@pool.size)
  @make_room(1)
  @pool.push(item)
  @apply_deferred()
  @counts.add(index, importance)
  @deferred = Insertion { index: u8(index), offset: u8(offset), importance: u8(importance), slot }
  @parts = proof_only(@parts.with_item_at(index, spliced(part, offset, offset, [old item])))
  prove every other in 0..@parts.size {
    every at in 0..@parts[other].size {
      @slot_of(other, at)
        == if other == index and at == offset {
          Int(slot)
        } else {
          (old self).slot_of(other, at - Int(other == index and at > offset))
        }
    }
  }

  prove every other in 0..@parts.size {
    every at in 0..@parts[other].size {
      @importance_of(other, at)
        == if other == index and at == offset {
          Int(importance)
        } else {
          (old self).importance_of(other, at - Int(other == index and at > offset))
        }
    }
  }
}

simd fn Twig.halve_full_leaf(edit self, index: Int) {
  proved require @is_consistent()
    and 0 <= index < @parts.size <= twig_capacity
    and @parts[index].size == leaf_capacity
  proved require every other in 0..@parts.size {
    other == index or least_leaf_width <= @parts[other].size < leaf_capacity
  }

  claim @is_consistent() and are_mended(@parts) and @parts.size == old @parts.size + 1
  claim identical(@items(), (old self).items())
  claim never panics

  @catch_up()
  @halve_child(index)
}

// Every edit of the leaves has to begin with this.
inline fn Twig.catch_up(edit self) {
  proved require @is_consistent()
  claim @is_caught_up() and @keeps_the_counts(old self) and @pool.size == old @pool.size
  claim never panics

  @apply_deferred()
}

inline fn Twig.apply_deferred(edit self) {
  proved require if @deferred is some(late) {
    late.index < @leaves.size and late.offset < leaf_capacity
  }

  claim @deferred is none and @keeps_the_counts(old self) and identical(@pool, old @pool)
  claim every index in 0..@leaves.size {
    every offset in 0..leaf_capacity {
      @slot_of(index, offset) == (old self).slot_of(index, offset)
    }
  }

  claim every index in 0..@leaves.size {
    every offset in 0..leaf_capacity {
      @importance_of(index, offset) == (old self).importance_of(index, offset)
    }
  }

  claim never panics

  if @deferred.take() is some(late) {
    @leaves[Int(late.index)].insert(late.offset, late.importance, late.slot)
  }
}

internal fn Twig.has_room_to_push(self) -> Bool {
  claim result == (@spec_width() < pushed_capacity)

  @leaves.size < pushed_capacity
}

// Adds a leaf at the end, with a full tail's items and the importances that they have.
internal inline fn Twig.push(edit self, take tail: Tail<T>, importances: [u8]) {
  proved require @is_balanced() and @spec_width() < pushed_capacity
  proved require tail.items.size == tail_capacity and has_only(tail, importances)
  claim @is_balanced() and @spec_width() <= pushed_capacity
  claim identical(@items(), (old self).items() + old tail.items)
  claim never panics

  @catch_up()
  @push_leaf(tail, importances)

  // The first leaf may be sparse for as long as it's alone.
  if @leaves.size == 2 { @mend_leaves() }
}

inline fn Twig.push_leaf(edit self, take tail: Tail<T>, importances: [u8]) {
  proved require @is_caught_up() and @parts.size < pushed_capacity and has_only(tail, importances)
  claim @is_caught_up() and identical(@parts, old @parts + [old tail.items])
  claim identical(@items(), (old self).items() + old tail.items)
  claim never panics

  proof parts.totals(@counts, @parts)
  proof parts.size_is_bounded(@parts, leaf_capacity)
  proof parts.joined_in_turn(@parts, [tail.items])
  proof parts.few_parts([tail.items])
  @counts.add_many(@leaves.size, importances, tail)
  @leaves.push(Leaf.in_order(tail.importances, Slot(@pool.size)))
  @parts = proof_only(@parts + [tail.items])
  @make_room(tail.items.size)
  @pool.append(tail.into_items())
}

inline fn Twig.mend_leaves(edit self) {
  proved require @is_caught_up() and @parts.size <= twig_capacity
  proved require every index in 0..@parts.size { @parts[index].size < leaf_capacity }
  claim @is_caught_up() and are_mended(@parts) and @parts.size <= old @parts.size
  claim identical(@items(), (old self).items())
  claim never panics

  @mend()
}

internal inline fn Twig.set_value(edit self, position: Int, take value: T) -> T {
  spec previous = (old self).items()[position]
  spec item = Item { ..previous, value: old value }
  proved require @is_balanced() and 0 <= position < @items().size
  claim @is_balanced()
    and @spec_width() == (old self).spec_width()
    and identical(result, previous.value)
  claim identical(@items(), spliced((old self).items(), position, position + 1, [item]))
  claim never panics

  (index, offset) = @leaf_at(position)
  slot = @slot_at(index, offset)
  proof parts.item_replaced(@parts, index, offset, item)
  @parts = proof_only(@parts.with_item_at(index, @parts[index].with_item_at(offset, item)))
  replaced = replace(edit @pool[Int(slot)].value, value)
  replaced
}

// Returns the importance that the item had.
internal inline fn Twig.set_importance(
  edit self,
  position: Int,
  importance: Importance,
) -> Importance {
  spec before = (old self).items()[position]
  spec item = Item { ..before, importance }
  proved require @is_balanced() and 0 <= position < @items().size
  claim @is_balanced() and @spec_width() == (old self).spec_width() and result == before.importance
  claim identical(@items(), spliced((old self).items(), position, position + 1, [item]))
  claim never panics

  proof unfold @is_balanced()
  @catch_up()
  spec caught_up = self
  (index, offset) = @leaf_at(position)
  proof parts.totals(@counts, @parts)
  proof parts.item_replaced(@parts, index, offset, item)
  previous = Int(@leaves[index].importances[offset])
  prove previous == caught_up.importance_of(index, offset)
  @leaves[index].set_importance(offset, importance)
  slot = Int(@leaves[index].slots[offset])
  prove slot == caught_up.slot_of(index, offset)
  @pool[slot].importance = importance
  @counts.change(index, previous, importance)
  @parts = proof_only(@parts.with_item_at(index, @parts[index].with_item_at(offset, item)))
  prove identical(@pool, caught_up.pool.with_item_at(slot, item))

  proof unfold @is_balanced()
  previous
}

internal simd fn Twig.remove(edit self, position: Int) -> Item<T> {
  proved require @is_balanced() and @spec_width() <= twig_capacity and 0 <= position < @items().size
  claim @is_balanced() and @spec_width() <= (old self).spec_width()
  claim identical(result, (old self).items()[position])
  claim identical(@items(), spliced((old self).items(), position, position + 1, []))
  claim never panics

  @catch_up()
  (index, offset) = @leaf_at(position)
  proof parts.part_spliced(@parts, index, offset, offset + 1, [])
  item = @remove_from_leaf(index, offset)
  if @is_sparse(index) { @mend_leaves() }
  @give_back_room()
  item
}

inline fn Twig.remove_from_leaf(edit self, index: Int, offset: Bit) -> Item<T> {
  spec part = (old @parts)[index]
  proved require @is_caught_up() and 0 <= index < @parts.size and offset < part.size
  claim @is_caught_up() and identical(result, part[offset])
  claim identical(@parts, (old @parts).with_item_at(index, spliced(part, offset, offset + 1, [])))
  claim never panics

  item = @take_item(index, offset)
  proof parts.part_spliced(@parts, index, offset, offset + 1, [])
  proof parts.splicing_counts(part, offset, offset + 1, [])
  proof parts.item_is_counted(part, offset)
  @close_gap(index, offset, offset + 1)
  @counts.remove(index, item.importance)
  item
}

internal fn Twig.remove_range(edit self, start: Int, end: Int) {
  proved require @is_balanced()
    and @spec_width() <= twig_capacity
    and 0 <= start < end <= @items().size
  claim @is_balanced() and @spec_width() <= (old self).spec_width()
  claim identical(@items(), spliced((old self).items(), start, end, []))
  claim never panics

  @catch_up()
  @cut_out(start, end)
  @give_back_room()
}

// Keeps the first `width` leaves, and returns the rest. Their pool has room for as many items as
// this one had, since they'll probably grow to that.
internal simd fn Twig.split_off(edit self, width: Int) -> Twig<T> {
  proved require @is_balanced() and 0 < width < @spec_width()
  claim @is_balanced() and @spec_width() == width
  claim result.is_balanced() and result.spec_width() == (old self).spec_width() - width
  claim identical(@items() + result.items(), (old self).items())
  claim never panics

  @catch_up()
  boundary = @move_to_end_of_pool(width, @leaves.size)
  proof parts.starts_rise(@parts)
  proof parts.cut_at(@parts, width)
  spec whole = self
  var rest = Twig<T> { pool: [], leaves: [], counts: @counts, parts: proof_only(@parts[width..]) }
  rest.make_room(@pool.size)
  rest.pool.append(@pool.split_off(boundary))
  rest.counts.remove_children(0, width)
  @counts.remove_children(width, @leaves.size)
  rest.leaves.reserve_exact(twig_capacity + 1)
  rest.leaves.extend(@leaves[width..])
  @leaves.truncate(width)
  @parts = proof_only(@parts[..width])

  rest.shift_slots(-boundary)
  proof first_leaves_are_consistent(whole, self, width)
  proof last_leaves_are_consistent(whole, rest, width)
  rest
}

internal simd fn Twig.append(edit self, take next: Twig<T>) {
  proved require @is_balanced()
    and next.is_balanced()
    and @spec_width() + next.spec_width() <= twig_capacity
  claim @is_balanced() and @spec_width() <= (old self).spec_width() + (old next).spec_width()
  claim identical(@items(), (old self).items() + (old next).items())
  claim never panics

  @catch_up()
  next.catch_up()
  @append_leaves(next)

  // Either of the two may have had a sparse leaf with no neighbor.
  @mend_leaves()
}

inline fn Twig.append_leaves(edit self, take next: Twig<T>) {
  proved require @is_caught_up()
    and next.is_caught_up()
    and @parts.size + next.parts.size <= twig_capacity
  claim @is_caught_up() and identical(@parts, old @parts + old next.parts)
  claim identical(@items(), (old self).items() + (old next).items())
  claim never panics

  proof parts.totals(@counts, @parts)
  proof parts.size_is_bounded(@parts, leaf_capacity)
  proof parts.size_is_bounded(next.parts, leaf_capacity)
  proof parts.joined_in_turn(@parts, next.parts)
  next.shift_slots(@pool.size)
  spec shifted = next
  @counts.append(@leaves.size, next.counts)
  @leaves.extend(next.leaves)
  @parts = proof_only(@parts + next.parts)
  @make_room(next.pool.size)
  @pool.append(take next.pool)
  spec width = old @parts.size
  prove every index in 0..@parts.size {
    every offset in 0..@parts[index].size {
      @slot_of(index, offset)
        == if index < width {
          (old self).slot_of(index, offset)
        } else {
          (old next).slot_of(index - width, offset) + old @pool.size
        }
    }
  }
}

pub Twig<T: Owned> is Tally {
  spec fn shown(self, threshold: Int) -> Int { @counts.before(twig_capacity + 1, threshold) }
  fn shown_at(self, threshold: Importance) -> Int { @counts.visible_count(threshold) }
}

pub Twig<T: Owned> is Parent {
  Value = T
  capacity = twig_capacity

  spec fn parts(self) -> Parts<T> { @parts }
  spec fn is_caught_up(self) -> Bool { @is_consistent() and @deferred is none }
  fn height(self) -> Int { 0 }

  spec fn child_width(self, index: Int) -> Int {
    if 0 <= index < @parts.size { @parts[index].size } else { 0 }
  }

  spec fn greatest_child_width(_height: Int) -> Int { leaf_capacity - 1 }
  spec fn least_child_width(_height: Int) -> Int { least_leaf_width }

  fn width(self) -> Int { @leaves.size }

  fn start_of(self, index: Int) -> Int {
    proof parts.start_is_counted(@counts, @parts, index)
    @counts.start_of(index)
  }

  fn index_at(self, position: Int) -> Int {
    (index, _) = @leaf_at(position)
    index
  }

  fn width_of(self, index: Int) -> Int { @counts.size_of(index) }

  fn greatest_width_of(self, _index: Int) -> Int { leaf_capacity - 1 }
  fn least_width_of(self, _index: Int) -> Int { least_leaf_width }

  simd fn split_child(edit self, index: Int, width: Int) {
    spec part = @parts[index]
    var rest = @leaves[index]
    rest.remove_range(0, width)
    prove every offset in 0..part.size { @importance_of(index, offset) == part[offset].importance }
    proof leaf.prefix_shows_its_items(@leaves[index].importances, part[..width])
    kept = Prefix { leaf: @leaves[index], size: width }
    proof parts.first_half_is_covered(@counts, @parts, index, width, kept)
    proof parts.splitting_keeps_the_items(@parts, index, width)
    @counts.split(index, kept)
    @leaves.insert(index + 1, rest)
    @parts = proof_only(with_part_split(@parts, index, width))
    prove every other in 0..@parts.size {
      every at in 0..@parts[other].size {
        @slot_of(other, at) == (old self).slot_of(
          other - Int(other > index),
          if other == index + 1 { at + width } else { at },
        )
      }
    }
  }

  fn join_children(edit self, index: Int) {
    claim @is_joined(old self, index)
    claim never panics

    spec size = @parts[index].size
    proof parts.size_is_counted(@counts, @parts, index)
    proof parts.joining_keeps_the_items(@parts, index)
    next = @leaves.remove(index + 1)
    @leaves[index].append(@counts.size_of(index), next)
    @counts.join(index)
    proof parts.joining_keeps_the_counts(old @counts, @counts, @parts, index)
    @parts = proof_only(with_parts_joined(@parts, index))
    prove every other in 0..@parts.size {
      every at in 0..@parts[other].size {
        @slot_of(other, at)
          == if other == index and at >= size {
            (old self).slot_of(index + 1, at - size)
          } else {
            (old self).slot_of(other + Int(other > index), at)
          }
      }
    }

    prove every other in 0..@parts.size {
      every at in 0..@parts[other].size {
        @importance_of(other, at)
          == if other == index and at >= size {
            (old self).importance_of(index + 1, at - size)
          } else {
            (old self).importance_of(other + Int(other > index), at)
          }
      }
    }
  }

  simd fn trim_child(edit self, index: Int, start: Int, end: Int) {
    claim @is_trimmed(old self, index, start, end)
    claim never panics

    size = @width_of(index) - (end - start)
    for offset in start..end {
      invariant @lacks(index, start, offset) and @keeps_the_counts(old self)

      _ = @take_item(index, offset)
    }

    proof parts.part_spliced(@parts, index, start, end, [])
    @close_gap(index, start, end)
    prove every offset in 0..size {
      @importance_of(index, offset) == @parts[index][offset].importance
    }

    proof leaf.prefix_shows_its_items(@leaves[index].importances, @parts[index])
    kept = Prefix { leaf: @leaves[index], size }
    proof parts.rest_is_covered(@counts, old @parts, index, start, end, kept)
    @counts.shrink(index, kept)
    prove every other in 0..@parts.size { @parts[other].size <= (old self).child_width(other) }
  }

  fn drop_children(edit self, first: Int, end: Int) {
    boundary = @move_to_end_of_pool(first, end)
    spec whole = self
    proof parts.parts_dropped(@parts, first, end)
    @pool.truncate(boundary)
    @leaves.remove_range(first, end)
    @counts.remove_children(first, end)
    @parts = proof_only(@parts[..first] + @parts[end..])
    prove every index in 0..@parts.size {
      every at in 0..@parts[index].size {
        @slot_of(index, at)
          == whole.slot_of(if index < first { index } else { index + end - first }, at)
      }
    }

    prove every index in 0..@parts.size {
      every at in 0..@parts[index].size {
        @importance_of(index, at)
          == whole.importance_of(if index < first { index } else { index + end - first }, at)
      }
    }

    prove every index in 0..@parts.size {
      @parts[index].size
        == (old self).child_width(if index < first { index } else { index + end - first })
    }
  }
}
