// A B-tree of twigs in list order. Each node counts the items before each of its children, so a
// search at any threshold goes straight to one twig.
//
// A branch has up to `n - 2` children. One more makes it overfull, and is only there until its own
// parent has split it.

import ./counts { Count, Counts, Tally }
import ./item { Importance, Item }
import ./leaf { leaf_capacity }
import ./parent { Parent }
import ./parts { are_counts_of }
import ./tail { Tail }
import ./twig { Twig, twig_capacity }

// A branch of twigs has too few items to need wide counts, so it can have more children for the
// same work. `twigs` and `nodes` are the `n` of the two kinds.
pub type Node<T: Owned, twigs, nodes> =
  | lower(Branch<Twig<T>, u32, twigs>)
  | upper(Branch<Node<T, twigs, nodes>, Int, nodes>)

pub type Branch<Child: Subtree, C: Count, n> { children: List<Child>, counts: Counts<C, n> }

// What a branch needs of its children.
pub trait Subtree: Owned + Tally {
  greatest_width(self) -> Int
  child_count(self) -> Int

  // Keeps the first `width` of its children, and returns the rest.
  cut(edit self, width: Int) -> Self
  join(edit self, take next: Self)

  // Removes a range of the items under it. That may leave it sparse.
  trim(edit self, start: Int, end: Int)
}

fn Subtree.is_overfull(self) -> Bool { @child_count() > @greatest_width() }

fn least_width(greatest_width: Int) -> Int { max(greatest_width / 8, 2) }

Twig<T: Owned> is Subtree {
  fn greatest_width(self) -> Int { twig_capacity }
  fn child_count(self) -> Int { @width() }
  fn cut(edit self, width: Int) -> Twig<T> { @split_off(width) }
  fn join(edit self, take next: Twig<T>) { @append(next) }
  fn trim(edit self, start: Int, end: Int) { @remove_range(start, end) }
}

Node<T: Owned, twigs, nodes> is Tally {
  spec fn shown(self, threshold: Int) -> Int {
    match self {
      :lower(branch) => branch.counts.before(twigs - 1, threshold)
      :upper(branch) => branch.counts.before(nodes - 1, threshold)
    }
  }

  fn shown_at(self, threshold: Importance) -> Int { @visible_count(threshold) }
}

Node<T: Owned, twigs, nodes> is Subtree {
  fn greatest_width(self) -> Int {
    if self is :lower(_) { twigs - 2 } else { nodes - 2 }
  }

  fn child_count(self) -> Int {
    match self {
      :lower(branch) => branch.children.size
      :upper(branch) => branch.children.size
    }
  }

  fn cut(edit self, width: Int) -> Node<T, twigs, nodes> {
    match edit self {
      :lower(branch) => :lower(branch.split_off(width))
      :upper(branch) => :upper(branch.split_off(width))
    }
  }

  fn join(edit self, take next: Node<T, twigs, nodes>) {
    match take next {
      :lower(right) => if edit self is :lower(left) { return left.append(right) }
      :upper(right) => if edit self is :upper(left) { return left.append(right) }
    }

    panic("siblings have the same height")
  }

  fn trim(edit self, start: Int, end: Int) {
    match edit self {
      :lower(branch) => branch.cut_out(start, end)
      :upper(branch) => branch.cut_out(start, end)
    }
  }
}

pub fn Node.empty() -> Node<T, twigs, nodes> {
  :lower(Branch { children: [], counts: Counts.new() })
}

// The items under a node, in order.
pub spec fn Node.items(self) -> [Item<T>] {
  match self {
    :lower(branch) => branch.children.flat_map(twig => twig.items())
    :upper(branch) => branch.children.flat_map(child => child.items())
  }
}

// The tree under a node is balanced, and its counts are right. Only a twig that's last may be
// sparse, since that's where a new one starts.
pub spec fn Node.is_valid(self) -> Bool {
  not @is_overfull() and match self {
    :lower(branch) => (every twig in branch.children { twig.is_valid() and twig.width() > 0 })
      and (every index in 0..branch.children.size - 1 { not branch.is_sparse(index) })
      and are_counts_of(branch.counts, branch.children.map(twig => twig.items()))
    :upper(branch) => branch.children.size >= 2
      and (every index, child in branch.children {
        child.is_valid() and not branch.is_sparse(index) and child.height() == @height() - 1
      })
      and are_counts_of(branch.counts, branch.children.map(child => child.items()))
  }
}

spec fn Node.height(self) -> Int {
  if self is :upper(branch) and branch.children.size > 0 {
    branch.children[0].height() + 1
  } else {
    0
  }
}

pub inline fn Node.visible_count(self, threshold: Importance) -> Int {
  match self {
    :lower(branch) => branch.counts.visible_count(threshold)
    :upper(branch) => branch.counts.visible_count(threshold)
  }
}

// Returns the twig that has a position, the position there, and the number of visible items before
// the twig.
pub inline fn Node.twig_at(self, position: Int, threshold: Importance) -> (read Twig<T>, Int, Int) {
  var node: read Node<T, twigs, nodes> = self, left = position, rows = 0
  loop {
    match node {
      :upper(branch) => {
        (index, offset) = branch.counts.child_at(left)
        rows += branch.counts.visible_before(index, threshold)
        (node, left) = (branch.children[index], offset)
      }
      :lower(branch) => {
        (index, offset) = branch.counts.child_at(left)
        return (
          branch.children[index],
          offset,
          rows + branch.counts.visible_before(index, threshold),
        )
      }
    }
  }
}

// Returns the twig that has a row, the row there, and the position of the twig's first item.
pub inline fn Node.twig_with_row(
  self,
  row: Int,
  threshold: Importance,
) -> (read Twig<T>, Int, Int) {
  var node: read Node<T, twigs, nodes> = self, left = row, start = 0
  loop {
    match node {
      :upper(branch) => {
        (index, inner_row) = branch.counts.usual_child_with_row(left, threshold)
        start += branch.counts.start_of(index)
        (node, left) = (branch.children[index], inner_row)
      }
      :lower(branch) => {
        (index, inner_row) = branch.counts.usual_child_with_row(left, threshold)
        return (branch.children[index], inner_row, start + branch.counts.start_of(index))
      }
    }
  }
}

// Inserts an item under the root, before the one that's at a position.
pub inline fn Node.insert(edit self, position: Int, take item: Item<T>) {
  @insert_below(position, item)
  if @is_overfull() { @add_height(@child_count() / 2) }
}

// This may leave the node overfull, for its parent to split.
simd fn Node.insert_below(edit self, position: Int, take item: Item<T>) {
  match edit self {
    :upper(branch) => {
      (index, offset) = branch.counts.child_at(position)
      branch.counts.add(index, item.importance)
      branch.children[index].insert_below(offset, item)
      if branch.children[index].is_overfull() { branch.halve_child(index) }
    }
    :lower(branch) => {
      (index, offset) = branch.counts.child_at(position)
      branch.counts.add(index, item.importance)
      branch.children[index].insert(offset, item)
      if branch.children[index].is_overfull() { branch.halve_child(index) }
    }
  }
}

// Adds a full tail's items after all the others under the root.
pub simd fn Node.push(edit self, take tail: Tail<T>) {
  var importances = [u8(0); leaf_capacity]
  count = tail.list_importances(edit importances)
  @push_below(tail, importances[..count])
  if @is_overfull() { @add_height(@child_count() - least_width(@greatest_width())) }
}

// This may leave the node overfull. It's then split near its end, since a list that's pushed to
// would never fill the first half.
simd fn Node.push_below(edit self, take tail: Tail<T>, importances: [u8]) {
  match edit self {
    :upper(branch) => {
      last = branch.children.size - 1
      branch.counts.add_many(last, importances, tail)
      branch.children[last].push_below(tail, importances)
      if branch.children[last].is_overfull() {
        branch.split_child(last, branch.width_of(last) - branch.least_width_of(last))
      }
    }
    :lower(branch) => {
      match branch.children.last() {
        none => branch.children.push(Twig.new())
        some(twig) => if not twig.has_room_to_push() { branch.children.push(Twig.with_room()) }
      }

      last = branch.children.size - 1
      branch.counts.add_many(last, importances, tail)
      branch.children[last].push(tail, importances)
    }
  }
}

// Splits the root, and puts a new one above the two parts.
fn Node.add_height(edit self, width: Int) {
  var root = Branch<Node<T, twigs, nodes>, Int, nodes> { children: [], counts: Counts.new() }
  importances = match self {
    :lower(branch) => branch.counts.importances
    :upper(branch) => branch.counts.importances
  }

  root.counts.add_many(0, importances, self)
  root.children.push(replace(edit self, Node.empty()))
  root.split_child(0, width)
  self = :upper(root)
}

pub simd fn Node.set_value(edit self, position: Int, take value: T) -> T {
  match edit self {
    :upper(branch) => {
      (index, offset) = branch.counts.child_at(position)
      branch.children[index].set_value(offset, value)
    }
    :lower(branch) => {
      (index, offset) = branch.counts.child_at(position)
      branch.children[index].set_value(offset, value)
    }
  }
}

// Returns the importance that the item had.
pub simd fn Node.set_importance(edit self, position: Int, importance: Importance) -> Importance {
  match edit self {
    :upper(branch) => {
      (index, offset) = branch.counts.child_at(position)
      previous = branch.children[index].set_importance(offset, importance)
      branch.counts.change(index, previous, importance)
      previous
    }
    :lower(branch) => {
      (index, offset) = branch.counts.child_at(position)
      previous = branch.children[index].set_importance(offset, importance)
      branch.counts.change(index, previous, importance)
      previous
    }
  }
}

// Removes an item from under the root.
pub fn Node.remove(edit self, position: Int) -> Item<T> {
  item = @remove_below(position)
  @drop_spare_height()
  item
}

// This may leave the node sparse, for its parent to mend.
simd fn Node.remove_below(edit self, position: Int) -> Item<T> {
  match edit self {
    :upper(branch) => {
      (index, offset) = branch.counts.child_at(position)
      item = branch.children[index].remove_below(offset)
      branch.note_removal(index, item.importance)
      item
    }
    :lower(branch) => {
      (index, offset) = branch.counts.child_at(position)
      item = branch.children[index].remove(offset)
      branch.note_removal(index, item.importance)
      item
    }
  }
}

// Removes a range of items from under the root.
pub fn Node.remove_range(edit self, start: Int, end: Int) {
  @trim(start, end)
  @drop_spare_height()
}

fn Node.drop_spare_height(edit self) {
  if @visible_count(0) == 0 { self = Node.empty() }
  while edit self is :upper(branch) and branch.children.size == 1 {
    only_child = branch.children.remove(0)
    self = only_child
  }
}

inline fn Branch.note_removal(edit self, index: Int, importance: Importance) {
  @counts.remove(index, importance)
  if @is_sparse(index) { @mend() }
}

fn Branch.split_off(edit self, width: Int) -> Branch<Child, C, n> {
  var counts = @counts
  counts.remove_children(0, width)
  @counts.remove_children(width, @children.size)
  Branch { children: @children.split_off(width), counts }
}

fn Branch.append(edit self, take next: Branch<Child, C, n>) {
  @counts.append(@children.size, next.counts)
  @children.append(take next.children)

  // Either of the two may have had a sparse child with no neighbor.
  @mend()
}

Branch<Child: Subtree, C: Count, n> is Parent {
  fn width(self) -> Int { @children.size }
  fn start_of(self, index: Int) -> Int { @counts.start_of(index) }
  fn index_at(self, position: Int) -> Int { @counts.child_at(position).0 }
  fn width_of(self, index: Int) -> Int { @children[index].child_count() }
  fn greatest_width_of(self, index: Int) -> Int { @children[index].greatest_width() }
  fn least_width_of(self, index: Int) -> Int { least_width(@greatest_width_of(index)) }

  fn split_child(edit self, index: Int, width: Int) {
    rest = @children[index].cut(width)
    @counts.split(index, @children[index])
    @children.insert(index + 1, rest)
  }

  fn join_children(edit self, index: Int) {
    next = @children.remove(index + 1)
    @children[index].join(next)
    @counts.join(index)
  }

  simd fn trim_child(edit self, index: Int, start: Int, end: Int) {
    @children[index].trim(start, end)
    @counts.shrink(index, @children[index])
  }

  fn drop_children(edit self, first: Int, end: Int) {
    @children.remove_range(first, end)
    @counts.remove_children(first, end)
  }
}
