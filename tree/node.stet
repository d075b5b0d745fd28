// A B-tree of twigs in list order. Each node counts the items before each of its children, so a
// search at any threshold goes straight to one twig.

part branch

import ./counts { Count, Counts, Tally, has_only }
import ./item { Importance, Item, count_visible, max_items }
import ./leaf { leaf_capacity }
import ./parent { Parent }
import ./parts {
  Parts, are_counts_of, joined, spliced, start_in, with_part_split, with_parts_joined,
}
import ./rows as runs { is_run }
import ./stage
import ./tail { Tail, tail_capacity }
import ./twig { Twig, max_twig_items, pushed_capacity, twig_capacity }

// A branch of twigs has too few items to need wide counts, so it can have more children for the
// same work. `twigs` and `nodes` are the `n` of the two kinds. They're raised to the least that
// works, since the prover also tries a generic type's lines at small sizes of its own choosing.
internal type Node<T: Owned, twigs, nodes> =
  | lower(Branch<Twig<T>, u32, max(twigs, least_n)>)
  | upper(Branch<Node<T, twigs, nodes>, Int, max(nodes, least_n)>)

// The widths that a list uses. Tests use narrower ones too.
internal type WideNode<T: Owned> = Node<T, 64, 32>

// A dot finds a twig's own method before a trait's member of that name, so none of these recurses.
Twig<T: Owned> is Subtree {
  Value = T

  spec fn contents(self) -> [Item<T>] { @items() }
  fn height(self) -> Int { 0 }
  spec fn spec_width(self) -> Int { @spec_width() }
  spec fn is_balanced(self) -> Bool { @is_balanced() }
  spec fn can_have_height(height: Int) -> Bool { height == 0 }
  spec fn spec_greatest_width(_height: Int) -> Int { twig_capacity }

  fn greatest_width(self) -> Int { twig_capacity }
  fn width(self) -> Int { @width() }
  inline fn put(edit self, position: Int, take item: Item<T>) { @insert(position, item) }
  inline fn take_out(edit self, position: Int) -> Item<T> { @remove(position) }

  inline fn replace_value(edit self, position: Int, take value: T) -> T {
    @set_value(position, value)
  }

  inline fn replace_importance(edit self, position: Int, importance: Importance) -> Importance {
    @set_importance(position, importance)
  }

  fn cut(edit self, width: Int) -> Twig<T> { @split_off(width) }

  fn join(edit self, take next: Twig<T>) { @append(next) }

  fn trim(edit self, start: Int, end: Int) { @remove_range(start, end) }
}

Node<T: Owned, twigs, nodes> is Tally {
  spec fn shown(self, threshold: Int) -> Int { count_visible(@items(), threshold) }
  fn shown_at(self, threshold: Importance) -> Int { @visible_count(threshold) }
}

Node<T: Owned, twigs, nodes> is Subtree {
  Value = T

  spec fn contents(self) -> [Item<T>] { @items() }

  fn height(self) -> Int {
    match self {
      :lower(branch) => branch.height
      :upper(branch) => branch.height
    }
  }

  spec fn spec_width(self) -> Int {
    match self {
      :lower(branch) => branch.children.size
      :upper(branch) => branch.children.size
    }
  }

  spec fn is_balanced(self) -> Bool {
    match self {
      :lower(branch) => branch.is_balanced()
      :upper(branch) => branch.is_balanced()
    }
  }

  spec fn can_have_height(height: Int) -> Bool { height >= 1 }

  spec fn spec_greatest_width(height: Int) -> Int {
    if height == 1 { max(twigs, least_n) - 2 } else { max(nodes, least_n) - 2 }
  }

  fn greatest_width(self) -> Int {
    if self is :lower(_) { max(twigs, least_n) - 2 } else { max(nodes, least_n) - 2 }
  }

  fn width(self) -> Int {
    match self {
      :lower(branch) => branch.children.size
      :upper(branch) => branch.children.size
    }
  }

  simd fn put(edit self, position: Int, take item: Item<T>) {
    match edit self {
      :lower(branch) => branch.insert(position, item)
      :upper(branch) => branch.insert(position, item)
    }
  }

  simd fn take_out(edit self, position: Int) -> Item<T> {
    match edit self {
      :lower(branch) => branch.remove(position)
      :upper(branch) => branch.remove(position)
    }
  }

  simd fn replace_value(edit self, position: Int, take value: T) -> T {
    match edit self {
      :lower(branch) => branch.set_value(position, value)
      :upper(branch) => branch.set_value(position, value)
    }
  }

  simd fn replace_importance(edit self, position: Int, importance: Importance) -> Importance {
    match edit self {
      :lower(branch) => branch.set_importance(position, importance)
      :upper(branch) => branch.set_importance(position, importance)
    }
  }

  fn cut(edit self, width: Int) -> Node<T, twigs, nodes> {
    match edit self {
      :lower(branch) => :lower(branch.split_off(width))
      :upper(branch) => :upper(branch.split_off(width))
    }
  }

  fn join(edit self, take next: Node<T, twigs, nodes>) {
    decreases stage.per_height * @height() + stage.node_edit
    claim @is_balanced()
      and @height() == (old self).height()
      and @spec_width() <= (old self).spec_width() + (old next).spec_width()
    claim identical(@items(), (old self).items() + (old next).items())
    claim never panics except ["deep recursion"]

    match take next {
      :lower(right) => if edit self is :lower(left) { return left.append(right) }
      :upper(right) => if edit self is :upper(left) { return left.append(right) }
    }

    panic("siblings have the same height")
  }

  fn trim(edit self, start: Int, end: Int) {
    decreases stage.per_height * @height() + stage.node_edit
    claim @is_edit_of(old self, start, end, []) and @spec_width() <= (old self).spec_width()
    claim never panics except ["deep recursion"]

    match edit self {
      :lower(branch) => branch.cut_out(start, end)
      :upper(branch) => branch.cut_out(start, end)
    }
  }
}

// The items under a node, in order.
internal spec fn Node.items(self) -> [Item<T>] {
  match self {
    :lower(branch) => branch.items()
    :upper(branch) => branch.items()
  }
}

// With the claims on a Branch, this says that the whole tree is balanced. The root may be nearly
// empty, but its only child is never a branch, which could take its place.
internal spec fn Node.is_root(self) -> Bool {
  @is_balanced_and_fits()
    and (@height() == 1 or @spec_width() >= 2)
    and (@spec_width() == 0 or @items().size > 0)
}

internal fn Node.empty() -> Node<T, twigs, nodes> {
  claim result.is_root()
    and result.items().size == 0
    and result.height() == 1
    and result.spec_width() == 0
  claim never panics

  :lower(Branch { children: [], counts: Counts.new(), height: 1 })
}

internal inline fn Node.visible_count(self, threshold: Importance) -> Int {
  claim result == count_visible(@items(), threshold)
  claim never panics

  match self {
    :lower(branch) => branch.visible_count(threshold)
    :upper(branch) => branch.visible_count(threshold)
  }
}

// Returns the twig that has a position, the position there, and the number of visible items before
// the twig.
internal inline fn Node.twig_at(
  self,
  position: Int,
  threshold: Importance,
) -> (read Twig<T>, Int, Int) {
  proved require 0 <= position < @items().size
  claim result.0.is_balanced() and 0 <= result.1 < result.0.items().size
  claim is_run(result.0.items(), @items(), position - result.1, threshold, result.2)
  claim never panics
  claim terminates

  var node: read Node<T, twigs, nodes> = self, left = position, rows = 0
  loop {
    invariant 0 <= left < node.items().size
    invariant is_run(node.items(), @items(), position - left, threshold, rows)

    match node {
      :upper(branch) => {
        (index, offset, earlier) =
          branch.step_to_position(left, threshold, rows, proof_only(@items()), proof_only(position))
        (node, left, rows) = (branch.children[index], offset, earlier)
      }
      :lower(branch) => {
        (index, offset, earlier) =
          branch.step_to_position(left, threshold, rows, proof_only(@items()), proof_only(position))
        return (branch.children[index], offset, earlier)
      }
    }
  }
}

// Returns the twig that has a row, the row there, and the position of the twig's first item.
internal inline fn Node.twig_with_row(
  self,
  row: Int,
  threshold: Importance,
) -> (read Twig<T>, Int, Int) {
  proved require 0 <= row < count_visible(@items(), threshold) and @items().size <= max_items
  claim result.0.is_balanced() and 0 <= result.1 < count_visible(result.0.items(), threshold)
  claim is_run(result.0.items(), @items(), result.2, threshold, row - result.1)
  claim never panics
  claim terminates

  var node: read Node<T, twigs, nodes> = self, left = row, start = 0
  loop {
    invariant 0 <= left < count_visible(node.items(), threshold)
    invariant is_run(node.items(), @items(), start, threshold, row - left)

    match node {
      :upper(branch) => {
        (index, inner_row, inner_start) =
          branch.step_to_row(left, threshold, start, proof_only(@items()), proof_only(row))
        (node, left, start) = (branch.children[index], inner_row, inner_start)
      }
      :lower(branch) => {
        (index, inner_row, inner_start) =
          branch.step_to_row(left, threshold, start, proof_only(@items()), proof_only(row))
        return (branch.children[index], inner_row, inner_start)
      }
    }
  }
}

// Inserts an item under the root, before the one that's at a position.
internal inline fn Node.insert(edit self, position: Int, take item: Item<T>) {
  proved require @is_root() and 0 <= position < @items().size < max_items
  claim @is_root()
    and identical(@items(), spliced((old self).items(), position, position, [old item]))
  claim never panics except ["deep recursion"]

  @put(position, item)
  if @is_overfull() { @add_height(@width() / 2) }
}

// Adds a full tail's items after all the others under the root.
internal simd fn Node.push(edit self, take tail: Tail<T>) {
  proved require @is_root() and tail.items.size == tail_capacity and @items().size < max_items
  claim @is_root() and identical(@items(), (old self).items() + old tail.items)
  claim never panics except ["deep recursion"]

  var importances = [u8(0); leaf_capacity]
  count = tail.list_importances(edit importances)
  @push_below(tail, importances[..count])
  if @is_overfull() { @add_height(@width() - least_width(@greatest_width())) }
}

// This may leave the node overfull. It's then split near its end, since a list that's pushed to
// would never fill the first half.
simd fn Node.push_below(edit self, take tail: Tail<T>, importances: [u8]) {
  proved require @is_balanced_and_fits()
    and (@height() == 1 or @spec_width() >= 2)
    and @items().size < max_items
  proved require tail.items.size == tail_capacity and has_only(tail, importances)

  // There are two calls at each height: this one, and then `push_to_nodes`, which goes to a child.
  decreases 2 * @height() + 1
  claim @is_balanced()
    and @height() == (old self).height()
    and 0 <= @spec_width() - (old self).spec_width() <= 1
  claim identical(@items(), (old self).items() + old tail.items)
  claim never panics except ["deep recursion"]

  match edit self {
    :upper(branch) => push_to_nodes(edit branch, tail, importances)
    :lower(branch) => {
      start_twig(edit branch)
      push_to_twigs(edit branch, tail, importances)
    }
  }
}

inline fn push_to_nodes<T: Owned, twigs, nodes, n>(
  edit branch: Branch<Node<T, twigs, nodes>, Int, n>,
  take tail: Tail<T>,
  importances: [u8],
) {
  proved require branch.is_balanced()
    and 2 <= branch.children.size <= n - 2
    and branch.items().size < max_items
  proved require tail.items.size == tail_capacity and has_only(tail, importances)
  decreases 2 * branch.height
  claim branch.is_balanced() and branch.height == old branch.height
  claim 0 <= branch.children.size - old branch.children.size <= 1
  claim identical(branch.items(), (old branch).items() + old tail.items)
  claim never panics except ["deep recursion"]

  last = branch.children.size - 1
  proof parts.totals(branch.counts, branch.parts)
  proof parts.last_part_extended(branch.parts, tail.items)
  branch.counts.add_many(last, importances, tail)
  check_is_lower(branch.children[last].height(), branch.height)
  branch.children[last].push_below(tail, importances)
  branch.parts = proof_only(branch.parts.with_item_at(last, branch.children[last].items()))
  if branch.children[last].is_overfull() {
    branch.split_child(last, branch.width_of(last) - branch.least_width_of(last))
  }
}

// Adds an empty twig at the end, unless the last one has room.
inline fn start_twig<T: Owned, twigs>(edit branch: Branch<Twig<T>, u32, twigs>) {
  proved require branch.is_balanced() and branch.children.size <= twigs - 2
  claim is_open(branch)
    and identical(branch.items(), (old branch).items())
    and branch.height == old branch.height
  claim 0 <= branch.children.size - old branch.children.size <= 1
  claim never panics

  if branch.children.last() is some(twig) and twig.has_room_to_push() { return }
  fresh = if branch.children.is_empty() { Twig<T>.new() } else { Twig<T>.with_room() }
  branch.parts = proof_only(branch.parts + [fresh.items()])
  branch.children.push(fresh)
}

// The last twig has room for a tail, and no other is sparse or overfull.
spec fn is_open<T: Owned, twigs>(branch: Branch<Twig<T>, u32, twigs>) -> Bool {
  last = branch.children.size - 1
  last >= 0 and branch.child_width(last) < pushed_capacity and every index in 0..last {
    spec_least_width(twig_capacity) <= branch.child_width(index) <= twig_capacity
  }
}

inline fn push_to_twigs<T: Owned, twigs>(
  edit branch: Branch<Twig<T>, u32, twigs>,
  take tail: Tail<T>,
  importances: [u8],
) {
  proved require is_open(branch)
    and tail.items.size == tail_capacity
    and has_only(tail, importances)
  claim branch.is_balanced()
    and branch.height == old branch.height
    and branch.children.size == old branch.children.size
  claim identical(branch.items(), (old branch).items() + old tail.items)
  claim never panics

  last = branch.children.size - 1
  proof branch_totals(branch)
  proof parts.last_part_extended(branch.parts, tail.items)
  branch.counts.add_many(last, importances, tail)
  branch.children[last].push(tail, importances)
  branch.parts = proof_only(branch.parts.with_item_at(last, branch.children[last].items()))
}

// Splits the root, and puts a new one above the two parts.
fn Node.add_height(edit self, width: Int) {
  spec greatest = Node<T, twigs, nodes>.spec_greatest_width((old self).height())
  proved require @is_balanced()
    and @spec_width() == greatest + 1
    and 0 < @items().size < 2 * max_items
  proved require spec_least_width(greatest) <= width <= @spec_width() - spec_least_width(greatest)
  claim @is_root() and identical(@items(), (old self).items())
  claim never panics

  var counts = Counts<Int, max(nodes, least_n)>.new()
  importances = match self {
    :lower(branch) => branch.counts.importances
    :upper(branch) => branch.counts.importances
  }

  proof importances_are_listed(self)
  proof height_is_logarithmic(self)
  proof parts.totals<T, Int, max(nodes, least_n)>(counts, [])
  counts.add_many(0, importances, self)
  proof parts.few_parts([@items()])
  var root = Branch<Node<T, twigs, nodes>, Int, max(nodes, least_n)> {
    parts: proof_only([@items()]),
    height: @height() + 1,
    children: [replace(edit self, Node.empty())],
    counts,
  }

  root.split_child(0, width)
  self = :upper(root)
}

// Other modules can't call Subtree's `height` on a node.
internal spec fn Node.spec_height(self) -> Int { @height() }

internal proof fn root_is_shallow<T: Owned>(root: WideNode<T>) {
  require root.is_root()
  claim root.spec_height() == 1 or 1 << root.spec_height() <= root.items().size

  if root.height() > 1 { height_is_logarithmic(root) }
}

// A node has at least twice the items of the smaller of its first two children.
proof fn height_is_logarithmic<T: Owned, twigs, nodes>(node: Node<T, twigs, nodes>) {
  require node.is_balanced() and node.spec_width() >= 2
  decreases node.height()
  claim 1 << node.height() <= node.items().size

  if node is :lower(branch) { parts.two_parts_fit(branch.parts, 0) }

  if node is :upper(branch) {
    height_is_logarithmic(branch.children[0])
    height_is_logarithmic(branch.children[1])
    parts.two_parts_fit(branch.parts, 0)
  }
}

proof fn importances_are_listed<T: Owned, twigs, nodes>(node: Node<T, twigs, nodes>) {
  claim node.items().size <= Int.max_value()
  claim match node {
    :lower(branch) => has_only(node, branch.counts.importances)
    :upper(branch) => has_only(node, branch.counts.importances)
  }

  if node is :lower(branch) {
    branch_totals(branch)
    counts.levels_are_listed(branch.counts)
  }

  if node is :upper(branch) {
    branch_totals(branch)
    counts.levels_are_listed(branch.counts)
  }
}

internal fn Node.set_value(edit self, position: Int, take value: T) -> T {
  spec previous = (old self).items()[position]
  proved require @is_root() and 0 <= position < @items().size
  claim @is_root() and identical(result, previous.value)
  claim identical(
    @items(),
    spliced((old self).items(), position, position + 1, [Item { ..previous, value: old value }]),
  )
  claim never panics except ["deep recursion"]

  @replace_value(position, value)
}

// Returns the importance that the item had.
internal fn Node.set_importance(edit self, position: Int, importance: Importance) -> Importance {
  spec previous = (old self).items()[position]
  proved require @is_root() and 0 <= position < @items().size <= max_items
  claim @is_root()
  claim identical(
    @items(),
    spliced((old self).items(), position, position + 1, [Item { ..previous, importance }]),
  )
  claim never panics except ["deep recursion"]

  @replace_importance(position, importance)
}

// Removes an item from under the root.
internal fn Node.remove(edit self, position: Int) -> Item<T> {
  proved require @is_root() and 0 <= position < @items().size
  claim @is_root() and identical(result, (old self).items()[position])
  claim identical(@items(), spliced((old self).items(), position, position + 1, []))
  claim never panics except ["deep recursion"]

  item = @take_out(position)
  @drop_spare_height()
  item
}

// Removes a range of items from under the root.
internal fn Node.remove_range(edit self, start: Int, end: Int) {
  proved require @is_root() and 0 <= start < end <= @items().size
  claim @is_root() and identical(@items(), spliced((old self).items(), start, end, []))
  claim never panics except ["deep recursion"]

  @trim(start, end)
  @drop_spare_height()
}

fn Node.drop_spare_height(edit self) {
  proved require @is_balanced_and_fits()
  claim @is_root() and identical(@items(), (old self).items())
  claim never panics
  claim terminates

  if @visible_count(0) == 0 {
    self = Node.empty()
    return
  }

  while edit self is :upper(branch) and branch.children.size == 1 {
    invariant @is_balanced_and_fits() and identical(@items(), (old self).items())

    proof parts.few_parts(branch.parts)
    only_child = branch.children.remove(0)
    self = only_child
  }
}
