// A node's children and their counts, whether the children are twigs or other nodes.
//
// A branch has up to `n - 2` children. One more makes it overfull, and is only there until its own
// parent has split it.

part of node

// Any narrower, and half of a full branch could be sparse.
const least_n = 6

// A branch's height. A twig's is 0.
type Height = Int where 1 <= it <= 64

internal type Branch<Child: Subtree, C: Count, n> {
  children: List<Child>,
  counts: Counts<C, n>,
  height: Height,
  // The items under each child.
  parts: ProofOnly<Parts<Child.Value>> = proof_only([]),
} where least_n <= n <= 64
  // The counts are never stale.
  claim @parts.size == @children.size and are_counts_of(@counts, @parts)
  claim every index in 0..@children.size { identical(@children[index].contents(), @parts[index]) }
  // Each child is balanced, and they all have the same height.
  claim Child.can_have_height(@height - 1)
  claim every index in 0..@children.size {
    @children[index].is_balanced() and @children[index].height() == @height - 1
  }

// What a branch needs of its children. An edit may leave one sparse or overfull, for the branch to
// mend.
internal trait Subtree: Owned + Tally {
  type Value: Owned

  spec contents(self) -> [Item<Self.Value>]

  spec spec_width(self) -> Int

  // It's consistent and mended, and so is all that's below it. It may itself be sparse or overfull.
  spec is_balanced(self) -> Bool

  spec can_have_height(height: Int) -> Bool
  spec spec_greatest_width(height: Int) -> Int

  height(self) -> Int

  greatest_width(self) -> Int
    claim result == Self.spec_greatest_width(@height())
    claim never panics

  width(self) -> Int
    claim result == @spec_width()
    claim never panics

  // Inserts an item before the one that's at a position.
  put(edit self, position: Int, take item: Item<Self.Value>)
    proved require @is_balanced_and_fits() and 0 <= position < @contents().size < max_items
    claim @is_edit_of(old self, position, position, [old item])
      and 0 <= @spec_width() - (old self).spec_width() <= 1
    claim never panics except ["deep recursion"]

  take_out(edit self, position: Int) -> Item<Self.Value>
    proved require @is_balanced_and_fits() and 0 <= position < @contents().size
    claim @is_edit_of(old self, position, position + 1, [])
      and @spec_width() <= (old self).spec_width()
    claim identical(result, (old self).contents()[position])
    claim never panics except ["deep recursion"]

  // These return what the item had.
  replace_value(edit self, position: Int, take value: Self.Value) -> Self.Value
    proved require @is_balanced() and 0 <= position < @contents().size
    claim @is_edit_of(old self, position, position + 1, [
      Item { ..(old self).contents()[position], value: old value },
    ])
    claim identical(result, (old self).contents()[position].value)
      and @spec_width() == (old self).spec_width()
    claim never panics except ["deep recursion"]

  replace_importance(edit self, position: Int, importance: Importance) -> Importance
    proved require @is_balanced() and 0 <= position < @contents().size <= max_items
    claim @is_edit_of(old self, position, position + 1, [
      Item { ..(old self).contents()[position], importance },
    ])
    claim result == (old self).contents()[position].importance
      and @spec_width() == (old self).spec_width()
    claim never panics except ["deep recursion"]

  // Keeps the first `width` of its children, and returns the rest.
  cut(edit self, width: Int) -> Self
    proved require @is_balanced() and 0 < width < @spec_width()
    claim @is_balanced() and @height() == (old self).height() and @spec_width() == width
    claim result.is_balanced()
      and result.height() == @height()
      and result.spec_width() == (old self).spec_width() - width
    claim identical(@contents() + result.contents(), (old self).contents())
    claim never panics

  // The next two are part of a recursion (stage.stet), so they need a `decreases`, and Stet only
  // lets a member have one if it has a default body. These bodies never run, since Twig and Node
  // each have their own.

  // Adds the next sibling's children after its own.
  join(edit self, take next: Self) {
    proved require @is_balanced() and next.is_balanced() and @height() == next.height()
    proved require @spec_width() + next.spec_width() <= Self.spec_greatest_width(@height())
    proved require @contents().size + next.contents().size <= Int.max_value()
    decreases stage.per_height * @height() + stage.subtree_member

    panic("this default never runs, since Twig and Node each have their own")
  }

  // Removes a range of the items under it.
  trim(edit self, start: Int, end: Int) {
    proved require @is_balanced_and_fits() and 0 <= start < end <= @contents().size
    decreases stage.per_height * @height() + stage.subtree_member

    panic("this default never runs, since Twig and Node each have their own")
  }
}

spec fn Subtree.is_balanced_and_fits(self) -> Bool {
  @is_balanced() and @spec_width() <= Self.spec_greatest_width(@height())
}

spec fn Subtree.is_edit_of(
  self,
  before: Self,
  start: Int,
  end: Int,
  added: [Item<Self.Value>],
) -> Bool {
  @is_balanced()
    and @height() == before.height()
    and 0 <= start <= end <= before.contents().size
    and identical(@contents(), spliced(before.contents(), start, end, added))
}

fn Subtree.is_overfull(self) -> Bool {
  claim result == (@spec_width() > Self.spec_greatest_width(@height()))
  claim never panics

  @width() > @greatest_width()
}

fn least_width(greatest_width: Int) -> Int { max(greatest_width / 8, 2) }

// A child that isn't sparse is at least an eighth full, rounded down, and has two children of its
// own.
spec fn spec_least_width(greatest_width: Int) -> Int { max(greatest_width / 8, 2) }

spec fn Branch.items(self) -> [Item<Child.Value>] { joined(@parts) }

// No child is overfull. One may only be sparse if it has no neighbor, or if it's the last twig,
// since that's where a new one starts.
spec fn Branch.is_balanced(self) -> Bool {
  @has_no_overfull_child()
    and (@children.size == 1 or every index in 0..@children.size {
      @child_width(index) >= spec_least_width(Child.spec_greatest_width(@height() - 1))
        or (@height() == 1 and index == @children.size - 1 and @parts[index].size > 0)
    })
}

// The items are those of another branch, with a range of them replaced.
spec fn Branch.is_edit_of(
  self,
  before: Branch<Child, C, n>,
  start: Int,
  end: Int,
  added: [Item<Child.Value>],
) -> Bool {
  @is_balanced()
    and @height() == before.height()
    and 0 <= start <= end <= before.items().size
    and identical(@items(), spliced(before.items(), start, end, added))
}

proof fn branch_totals<Child: Subtree, C: Count, n>(branch: Branch<Child, C, n>) {
  claim every threshold in 0..=256 {
    branch.counts.before(n - 1, threshold) == count_visible(branch.items(), threshold)
  }

  claim branch.counts.before(n - 1, 0) == branch.items().size <= C.greatest
  claim if branch.height() == 1 { branch.items().size <= branch.children.size * max_twig_items }

  parts.totals(branch.counts, branch.parts)
  if branch.height() == 1 { parts.size_is_bounded(branch.parts, max_twig_items) }
}

inline fn Branch.visible_count(self, threshold: Importance) -> Int {
  claim result == count_visible(@items(), threshold)
  claim never panics

  proof branch_totals(self)
  @counts.visible_count(threshold)
}

// Returns the child that has a position, and the position there.
inline fn Branch.child_at(self, position: Int) -> (Int, Int) {
  proved require 0 <= position < @items().size
  claim 0 <= result.0 < @parts.size and 0 <= result.1 < @parts[result.0].size <= @items().size
  claim position == start_in(@parts, result.0) + result.1
    and position == @counts.before(result.0, 0) + result.1
  claim identical(@items()[position], @parts[result.0][result.1])
  claim never panics

  proof branch_totals(self)
  (index, offset) = @counts.child_at(position)
  proof parts.part_is_a_run(@counts, @parts, index, 0)
  (index, offset)
}

// One step of a search of `all` the items for the position that's `wanted`. Given the number of
// rows before the branch, it also returns the number before the child.
inline fn Branch.step_to_position(
  self,
  position: Int,
  threshold: Importance,
  rows: Int,
  all: ProofOnly<List<Item<Child.Value>>>,
  wanted: ProofOnly<Int>,
) -> (Int, Int, Int) {
  proved require 0 <= position < @items().size
    and is_run(@items(), all, wanted - position, threshold, rows)
  claim 0 <= result.0 < @children.size and 0 <= result.1 < @children[result.0].contents().size
  claim is_run(@children[result.0].contents(), all, wanted - result.1, threshold, result.2)
  claim never panics

  (index, offset) = @child_at(position)
  earlier = @counts.visible_before(index, threshold)
  proof parts.part_is_a_run(@counts, @parts, index, threshold)
  proof runs.run_in_a_run(
    @parts[index],
    @items(),
    all,
    threshold,
    position - offset,
    earlier,
    wanted - position,
    rows,
  )
  (index, offset, rows + earlier)
}

// The same for a row. Given the position of the branch's first item, it returns the child that has
// the row, the row there, and the position of the child's first item.
inline fn Branch.step_to_row(
  self,
  row: Int,
  threshold: Importance,
  start: Int,
  all: ProofOnly<List<Item<Child.Value>>>,
  wanted: ProofOnly<Int>,
) -> (Int, Int, Int) {
  proved require 0 <= row < count_visible(@items(), threshold) and all.size <= max_items
  proved require is_run(@items(), all, start, threshold, wanted - row)
  claim 0 <= result.0 < @children.size
  claim 0 <= result.1 < count_visible(@children[result.0].contents(), threshold)
  claim is_run(@children[result.0].contents(), all, result.2, threshold, wanted - result.1)
  claim never panics

  proof branch_totals(self)
  (index, inner_row) = @counts.usual_child_with_row(row, threshold)
  offset = @counts.start_of(index)
  proof parts.part_is_a_run(@counts, @parts, index, threshold)
  proof runs.run_in_a_run(
    @parts[index],
    @items(),
    all,
    threshold,
    offset,
    row - inner_row,
    start,
    wanted - row,
  )
  (index, inner_row, start + offset)
}

inline fn Branch.insert(edit self, position: Int, take item: Item<Child.Value>) {
  proved require @is_balanced()
    and @children.size <= n - 2
    and 0 <= position < @items().size < max_items
  claim @is_edit_of(old self, position, position, [old item])
  claim 0 <= @children.size - old @children.size <= 1
  claim never panics except ["deep recursion"]

  (index, offset) = @child_at(position)
  proof branch_totals(self)
  proof parts.part_spliced(@parts, index, offset, offset, [item])
  proof parts.splicing_counts(@parts[index], offset, offset, [item])
  prove @child_width(index) == @children[index].spec_width()
  @counts.add(index, item.importance)
  @children[index].put(offset, item)
  @parts = proof_only(@parts.with_item_at(index, @children[index].contents()))
  prove every other in 0..@children.size {
    other == index or @child_width(other) == (old self).child_width(other)
  }

  if @children[index].is_overfull() { @halve_child(index) }
}

inline fn Branch.remove(edit self, position: Int) -> Item<Child.Value> {
  proved require @is_balanced() and @children.size <= n - 2 and 0 <= position < @items().size
  claim @is_edit_of(old self, position, position + 1, []) and @children.size <= old @children.size
  claim identical(result, (old self).items()[position])
  claim never panics except ["deep recursion"]

  (index, offset) = @child_at(position)
  proof parts.part_spliced(@parts, index, offset, offset + 1, [])
  proof parts.splicing_counts(@parts[index], offset, offset + 1, [])
  proof parts.item_is_counted(@parts[index], offset)
  item = @children[index].take_out(offset)
  @counts.remove(index, item.importance)
  @parts = proof_only(@parts.with_item_at(index, @children[index].contents()))

  if @is_sparse(index) { @mend() }
  item
}

inline fn Branch.set_value(edit self, position: Int, take value: Child.Value) -> Child.Value {
  spec previous = (old self).items()[position]
  spec item = Item { ..previous, value: old value }
  proved require @is_balanced() and 0 <= position < @items().size
  claim @is_edit_of(old self, position, position + 1, [item])
    and @children.size == old @children.size
  claim identical(result, previous.value)
  claim never panics except ["deep recursion"]

  (index, offset) = @child_at(position)
  proof parts.item_replaced(@parts, index, offset, item)
  replaced = @children[index].replace_value(offset, value)
  @parts = proof_only(@parts.with_item_at(index, @children[index].contents()))
  replaced
}

inline fn Branch.set_importance(edit self, position: Int, importance: Importance) -> Importance {
  spec before = (old self).items()[position]
  spec item = Item { ..before, importance }
  proved require @is_balanced() and 0 <= position < @items().size <= max_items
  claim @is_edit_of(old self, position, position + 1, [item])
    and @children.size == old @children.size
  claim result == before.importance
  claim never panics except ["deep recursion"]

  (index, offset) = @child_at(position)
  proof branch_totals(self)
  proof parts.item_replaced(@parts, index, offset, item)
  proof parts.item_is_counted(@parts[index], offset)
  previous = @children[index].replace_importance(offset, importance)
  @counts.change(index, previous, importance)
  @parts = proof_only(@parts.with_item_at(index, @children[index].contents()))
  previous
}

fn Branch.split_off(edit self, width: Int) -> Branch<Child, C, n> {
  proved require @is_balanced() and 0 < width < @children.size
  claim @is_balanced() and @height() == (old self).height() and @children.size == width
  claim result.is_balanced()
    and result.height() == @height()
    and result.children.size == old @children.size - width
  claim identical(@items() + result.items(), (old self).items())
  claim never panics

  var counts = @counts
  counts.remove_children(0, width)
  @counts.remove_children(width, @children.size)
  rest = Branch<Child, C, n> {
    children: @children.split_off(width),
    counts,
    parts: proof_only(@parts[width..]),
    height: @height,
  }

  @parts = proof_only(@parts[..width])

  rest
}

fn Branch.append(edit self, take next: Branch<Child, C, n>) {
  proved require @has_no_overfull_child()
    and next.has_no_overfull_child()
    and @height() == next.height()
  proved require @children.size + next.children.size <= n - 2
  proved require @items().size + next.items().size <= Int.max_value()
  decreases stage.per_height * @height() + stage.branch_edit
  claim @is_balanced() and @height() == (old self).height()
  claim @children.size <= old @children.size + old next.children.size
  claim identical(@items(), (old self).items() + (old next).items())
  claim never panics except ["deep recursion"]

  proof branch_totals(self)
  proof branch_totals(next)
  proof parts.joined_in_turn(@parts, next.parts)
  @counts.append(@children.size, next.counts)
  @parts = proof_only(@parts + next.parts)
  @children.append(take next.children)

  // Either of the two may have had a sparse child with no neighbor.
  @mend()
}

Branch<Child: Subtree, C: Count, n> is Parent {
  Value = Child.Value
  capacity = n - 2

  spec fn parts(self) -> Parts<Child.Value> { @parts }
  spec fn is_caught_up(self) -> Bool { true }
  fn height(self) -> Int { @height }

  spec fn child_width(self, index: Int) -> Int {
    if 0 <= index < @children.size { @children[index].spec_width() } else { 0 }
  }

  spec fn greatest_child_width(height: Int) -> Int { Child.spec_greatest_width(height - 1) }

  spec fn least_child_width(height: Int) -> Int {
    spec_least_width(Child.spec_greatest_width(height - 1))
  }

  fn width(self) -> Int {
    claim terminates

    @children.size
  }

  fn start_of(self, index: Int) -> Int {
    claim terminates

    proof parts.start_is_counted(@counts, @parts, index)
    @counts.start_of(index)
  }

  fn index_at(self, position: Int) -> Int {
    claim terminates

    (index, _) = @child_at(position)
    proof parts.cut_around(@parts, index)
    index
  }

  fn width_of(self, index: Int) -> Int {
    claim terminates

    @children[index].width()
  }

  fn greatest_width_of(self, index: Int) -> Int {
    claim terminates

    @children[index].greatest_width()
  }

  fn least_width_of(self, index: Int) -> Int {
    claim terminates

    least_width(@greatest_width_of(index))
  }

  fn split_child(edit self, index: Int, width: Int) {
    claim terminates

    rest = @children[index].cut(width)
    spec size = @children[index].contents().size
    proof parts.first_half_is_covered(@counts, @parts, index, size, @children[index])
    proof parts.splitting_keeps_the_items(@parts, index, size)
    @counts.split(index, @children[index])
    @children.insert(index + 1, rest)
    @parts = proof_only(with_part_split(@parts, index, size))
  }

  fn join_children(edit self, index: Int) {
    decreases stage.per_height * @height() + stage.child_edit
    claim @is_joined(old self, index)
    claim never panics except ["deep recursion"]
    claim terminates

    prove @parts[index].size + @parts[index + 1].size <= Int.max_value() by {
      branch_totals(self)
      parts.two_parts_fit(@parts, index)
    }

    proof parts.joining_keeps_the_items(@parts, index)
    next = @children.remove(index + 1)
    check_is_lower(@children[index].height(), @height)
    @children[index].join(next)
    @counts.join(index)
    proof parts.joining_keeps_the_counts(old @counts, @counts, @parts, index)
    @parts = proof_only(with_parts_joined(@parts, index))
  }

  simd fn trim_child(edit self, index: Int, start: Int, end: Int) {
    decreases stage.per_height * @height() + stage.child_edit
    claim @is_trimmed(old self, index, start, end)
    claim never panics except ["deep recursion"]
    claim terminates

    check_is_lower(@children[index].height(), @height)
    @children[index].trim(start, end)
    proof parts.rest_is_covered(@counts, @parts, index, start, end, @children[index])
    @counts.shrink(index, @children[index])
    @parts = proof_only(@parts.with_item_at(index, @children[index].contents()))
  }

  fn drop_children(edit self, first: Int, end: Int) {
    claim terminates

    @children.remove_range(first, end)
    @counts.remove_children(first, end)
    @parts = proof_only(@parts[..first] + @parts[end..])
  }
}

// This is proved too. Testing it lets a program that uses none of the claims see that a recursion
// ends, and is shallow.
inline fn check_is_lower(child_height: Int, height: Height) { require 0 <= child_height < height }
