// The items in list order: a B-tree, and then a short tail that goes into it once it has filled.
//
// From the top down, the tree has:
// - branches (node.stet and branch.stet), each with up to a few dozen children;
// - twigs (twig.stet), which each own a few thousand items, in no order;
// - leaves (leaf.stet), which each give the order and the importances of up to 63 of those.
// Each branch and twig counts the items before each of its children (counts.stet).
//
// The files here keep to one word for each of these ideas:
// - A *width* is the number of a branch's or a twig's own children, or of a leaf's items.
// - A *height* is the number of branches on the way down to any twig, so a twig's is 0.
// - A *level* is an importance that a twig or a branch keeps counts for. It's never a height.
// - A child is *sparse* if it's narrower than its parent allows, and *overfull* if it's wider.
// Where a spec function would have the name of the code that it checks, it begins with `spec_`.
//
// These are the conditions that the edits need and restore.
// - `is_consistent`: its counts are right, and a twig's leaves list each of its items once. A
//   branch always is, and its children are always balanced, by the claims on its type.
// - `is_caught_up`: it's consistent, and has no insert still to make in a leaf. Only a twig puts
//   one off. The edits in parent.stet need this.
// - `is_mended`: none of its children is overfull, and none is sparse unless it's alone. This is
//   only about their widths, and it's what `mend` leaves.
// - `is_balanced`: it's consistent and mended, except that a branch's last twig may be sparse. That
//   holds all the way down, but says nothing of its own width, which its parent has to mend.
// - `is_balanced_and_fits`: it's balanced and isn't overfull, so it can take another edit.
// - `is_root`: it's balanced and fits, and has no height to spare. A Tree's root always is.
//
// A function that would have no version for AVX-512 asks for one, where that was measured to help.
//
// For the proofs, each twig and branch also remembers its *parts*, which are the items under each
// of its children. That's never compiled. Each of them claims that its edits do to those what they
// would to a plain list, and that its answers are what that list would give (parts.stet and
// rows.stet).

import cpu/simd512
import ./counts { Tally }
import ./item { Importance, Item, Row, count_visible, max_items }
import ./node { Node, WideNode }
import ./parts { spliced }
import ./rows as runs { gap_before, is_run, place }
import ./screen { Screen, View, are_rows_of }
import ./tail { Tail, tail_capacity }
import ./twig { Twig }

pub type Tree<T: Owned> { root_size: Int, root: WideNode<T>, tail: Tail<T> }
  claim @root.is_root() and @root_size == @root.items().size <= max_items - tail_capacity
  claim @tail.items.size < tail_capacity

pub fn Tree.new() -> Tree<T> {
  claim result.items().size == 0

  Tree { root_size: 0, root: Node.empty(), tail: Tail.new() }
}

pub spec fn Tree.items(self) -> [Item<T>] { @root.items() + @tail.items }

pub fn Tree.size(self) -> Int {
  claim result == @items().size and result < max_items

  @root_size + @tail.items.size
}

pub simd fn Tree.visible_count(self, threshold: Importance) -> Int {
  claim result == count_visible(@items(), threshold)
  claim never panics

  @root.visible_count(threshold) + @tail.visible_count(threshold)
}

pub simd fn Tree.get(self, position: Int) -> read Item<T> {
  require 0 <= position < @size()
  claim identical(result, @items()[position])
  claim never panics

  if position >= @root_size { return @tail.items[position - @root_size] }
  (twig, offset, rows) = @root.twig_at(position, 0)
  proof runs.position_in_a_run(twig.items(), @root.items(), position - offset, 0, rows, offset)
  twig.get(offset)
}

// Counts the visible items that come before a position.
pub simd fn Tree.visible_before(self, position: Int, threshold: Importance) -> Int {
  require 0 <= position <= @size()
  claim result == count_visible(@items()[..position], threshold)
  claim never panics

  rows_in_root = @root.visible_count(threshold)
  if position >= @root_size {
    proof runs.position_in_a_run(
      @tail.items,
      @items(),
      @root_size,
      threshold,
      rows_in_root,
      position - @root_size,
    )
    return rows_in_root + @tail.visible_before(position - @root_size, threshold)
  }

  if rows_in_root == 0 { return 0 }
  if rows_in_root == @root_size { return position }
  (twig, offset, rows) = @root.twig_at(position, threshold)
  proof runs.position_in_a_run(
    twig.items(),
    @root.items(),
    position - offset,
    threshold,
    rows,
    offset,
  )
  rows + twig.visible_before(offset, threshold)
}

pub simd fn Tree.nth_visible(self, row: Int, threshold: Importance) -> read Item<T>? {
  require row >= 0
  claim (result is none) == (row >= count_visible(@items(), threshold))
  claim result is none or identical(result, @items().get(place(@items(), threshold, row)))
  claim never panics

  simd512.enable()
  rows = @root.visible_count(threshold)
  if row >= rows {
    offset = try @tail.offset_of(row - rows, threshold)
    proof runs.row_in_a_run(@tail.items, @items(), @root_size, threshold, rows, row - rows)
    return @tail.items[offset]
  }

  (twig, inner_row, start) = @twig_with_row(row, threshold)
  proof runs.row_in_a_run(twig.items(), @items(), start, threshold, row - inner_row, inner_row)
  twig.nth_visible(inner_row, threshold)
}

pub simd fn Tree.position_of(self, row: Int, threshold: Importance) -> Int? {
  require row >= 0
  claim (result is none) == (row >= count_visible(@items(), threshold))
  claim if result is some(position) {
    position == place(@items(), threshold, row) and 0 <= position < @items().size
  }

  claim never panics

  simd512.enable()
  proof root_then_tail(self, threshold)
  rows = @root.visible_count(threshold)
  if row >= rows {
    offset = try @tail.offset_of(row - rows, threshold)
    proof runs.row_in_a_run(@tail.items, @items(), @root_size, threshold, rows, row - rows)
    return @root_size + offset
  }

  if rows == @root_size {
    proof runs.row_in_a_run(@root.items(), @items(), 0, threshold, 0, row)
    return row
  }

  (twig, inner_row, start) = @twig_with_row(row, threshold)
  proof runs.row_in_a_run(twig.items(), @items(), start, threshold, row - inner_row, inner_row)
  start + twig.position_of(inner_row, threshold)
}

// Counts the items that are hidden before a row, which may be the one just past the last.
pub simd fn Tree.hidden_before(self, row: Int, threshold: Importance) -> Int? {
  require row >= 0
  claim (result is none) == (row > count_visible(@items(), threshold))
  claim if result is some(hidden) { hidden == gap_before(@items(), threshold, row) }
  claim never panics

  simd512.enable()
  rows = @root.visible_count(threshold)
  if row < rows {
    if rows == @root_size {
      proof runs.no_gap_while_all_are_visible(@root.items(), @items(), threshold, row)
      return 0
    }

    (twig, inner_row, start) = @twig_with_row(row, threshold)
    if inner_row > 0 {
      proof runs.row_in_a_run(twig.items(), @items(), start, threshold, row - inner_row, inner_row)
      proof runs.row_in_a_run(
        twig.items(),
        @items(),
        start,
        threshold,
        row - inner_row,
        inner_row - 1,
      )
      return twig.hidden_before(inner_row, threshold)
    }
  }

  @hidden_between_twigs(row, threshold)
}

fn Tree.hidden_between_twigs(self, row: Int, threshold: Importance) -> Int? {
  require row >= 0
  claim (result is none) == (row > count_visible(@items(), threshold))
  claim if result is some(hidden) { hidden == gap_before(@items(), threshold, row) }
  claim never panics

  proof runs.places_at_the_ends(@items(), threshold)
  start = if row == 0 { 0 } else { try @position_of(row - 1, threshold) + 1 }
  end = @position_of(row, threshold) else @size()
  end - start
}

// Returns the rows from `first` up to `end`, which all have to exist.
pub simd fn Tree.visible_rows(self, first: Int, end: Int, threshold: Importance) -> List<Row<T>> {
  require 0 <= first < end <= @visible_count(threshold)
  claim result.size == end - first and are_rows_of(result, @items(), threshold, first)
  claim never panics
  claim terminates

  simd512.enable()
  spec view = View<T> { items: @items(), threshold, first_row: first }
  proof root_then_tail(self, threshold)
  proof runs.places_at_the_ends(@items(), threshold)
  gap_start = if first > 0 and @position_of(first - 1, threshold) is some(previous) {
    previous + 1
  } else {
    0
  }

  var screen = Screen<T>.new(end - first, gap_start, proof_only(view))
  rows = @root.visible_count(threshold)
  var row = first
  while row < min(end, rows) {
    invariant identical(screen.view, view) and screen.next_row() == row and first <= row <= end
    decreases end - row

    (twig, inner_row, start) = @twig_with_row(row, threshold)
    count = min(twig.shown_at(threshold) - inner_row, end - row)
    twig.show_rows(inner_row, inner_row + count, threshold, start, edit screen)
    row += count
  }

  for next in row..end {
    invariant identical(screen.view, view) and screen.next_row() == next

    offset = @tail.offset_of(next - rows, threshold) else never
    proof runs.row_in_a_run(@tail.items, @items(), @root_size, threshold, rows, next - rows)
    screen.add(@tail.items[offset], @root_size + offset)
  }

  screen.into_rows()
}

// Returns the twig that has a row, the row there, and the position of the twig's first item.
inline fn Tree.twig_with_row(self, row: Int, threshold: Importance) -> (read Twig<T>, Int, Int) {
  proved require 0 <= row < count_visible(@root.items(), threshold)
  claim result.0.is_balanced() and 0 <= result.1 < count_visible(result.0.items(), threshold)
  claim is_run(result.0.items(), @items(), result.2, threshold, row - result.1)
  claim never panics

  (twig, inner_row, start) = @root.twig_with_row(row, threshold)
  (twig, inner_row, start)
}

// A search goes through one branch at each height, so this keeps it short.
pub proof fn tree_is_shallow<T: Owned>(tree: Tree<T>) {
  claim tree.root.spec_height() == 1 or 1 << tree.root.spec_height() <= tree.items().size

  node.root_is_shallow(tree.root)
}

proof fn root_then_tail<T: Owned>(tree: Tree<T>, threshold: Int) {
  spec in_root = tree.root.items()
  spec rows = count_visible(in_root, threshold)
  claim is_run(in_root, tree.items(), 0, threshold, 0)
  claim is_run(tree.tail.items, tree.items(), in_root.size, threshold, rows)
  claim count_visible(tree.items(), threshold) == rows + count_visible(tree.tail.items, threshold)
  claim 0 <= rows <= in_root.size
    and 0 <= count_visible(tree.tail.items, threshold) <= tree.tail.items.size
}

pub inline fn Tree.push(edit self, take item: Item<T>) {
  claim identical(@items(), (old self).items() + [old item])
  claim never panics except ["deep recursion", count_more]

  @tail.push(item)
  if @tail.items.size == tail_capacity { start_new_tail(edit @root, edit @root_size, edit @tail) }
}

pub fn Tree.insert(edit self, position: Int, take item: Item<T>) {
  require 0 <= position <= @size()
  claim identical(@items(), spliced((old self).items(), position, position, [old item]))
  claim never panics except ["deep recursion", count_more]

  if position < @root_size {
    count_more(edit @root_size, 1)
    @root.insert(position, item)
  } else {
    @tail.insert(position - @root_size, item)
    if @tail.items.size == tail_capacity { start_new_tail(edit @root, edit @root_size, edit @tail) }
  }
}

fn start_new_tail<T: Owned>(edit root: WideNode<T>, edit root_size: Int, edit tail: Tail<T>) {
  proved require root.is_root()
    and root_size == root.items().size
    and tail.items.size == tail_capacity
  claim root.is_root() and root_size == root.items().size <= max_items - tail_capacity
  claim identical(root.items(), (old root).items() + old tail.items) and tail.items.size == 0
  claim never panics except ["deep recursion", count_more]

  count_more(edit root_size, tail_capacity)
  root.push(replace(edit tail, Tail.with_room()))
}

// Memory would run out long before this panics.
inline fn count_more(edit root_size: Int, more: Int) {
  proved require root_size >= 0 and 0 <= more <= tail_capacity
  claim root_size == old root_size + more and root_size <= max_items - tail_capacity

  if root_size > max_items - tail_capacity - more { panic("the list has too many items to count") }
  root_size += more
}

pub fn Tree.set_value(edit self, position: Int, take value: T) -> T {
  spec previous = (old self).items()[position]
  require 0 <= position < @size()
  claim identical(result, previous.value)
  claim identical(
    @items(),
    (old self).items().with_item_at(position, Item { ..previous, value: old value }),
  )
  claim never panics except ["deep recursion"]

  if position >= @root_size { return @tail.set_value(position - @root_size, value) }
  @root.set_value(position, value)
}

pub fn Tree.set_importance(edit self, position: Int, importance: Importance) {
  spec previous = (old self).items()[position]
  require 0 <= position < @size()
  claim identical(
    @items(),
    (old self).items().with_item_at(position, Item { ..previous, importance }),
  )
  claim never panics except ["deep recursion"]

  if position >= @root_size {
    return @tail.set_importance(position - @root_size, importance)
  }

  _ = @root.set_importance(position, importance)
}

pub fn Tree.remove(edit self, position: Int) -> Item<T> {
  require 0 <= position < @size()
  claim identical(result, (old self).items()[position])
  claim identical(@items(), spliced((old self).items(), position, position + 1, []))
  claim never panics except ["deep recursion"]

  if position >= @root_size { return @tail.remove(position - @root_size) }
  @root_size -= 1
  @root.remove(position)
}

pub fn Tree.remove_range(edit self, start: Int, end: Int) {
  require 0 <= start <= end <= @size()
  claim identical(@items(), spliced((old self).items(), start, end, []))
  claim never panics except ["deep recursion"]

  @tail.remove_range(max(start - @root_size, 0), max(end - @root_size, 0))
  end_in_root = min(end, @root_size)
  if start < end_in_root {
    @root.remove_range(start, end_in_root)
    @root_size -= end_in_root - start
  }
}
