// A B-tree of leaves in list order. Each node counts the items before each of its children, so a
// search at any threshold goes straight to one leaf.

import ./bits { Bit }
import ./counts { Count, Counts }
import ./item { Importance, Item }
import ./leaf { Leaf, leaf_capacity }

pub type Node<T: Owned> = twig(Twig<T>) | branch(Branch<T>)

// A twig has a few thousand items at most, so its counts can be narrow.
type Twig<T: Owned> = Parent<Leaf<T>, u16, 64>
type Branch<T: Owned> = Parent<Node<T>, Int, 64>

// The counts have room for `n - 1` children. The last of those makes the node overfull, and is only
// there until the node's own parent has split it.
pub type Parent<Child: Subtree, C: Count, n> { counts: Counts<C, n>, children: List<Child> }

// What a parent needs of its children, to keep them balanced.
pub trait Subtree: Owned {
  // The number of its own items or children, and not of all that's under it.
  width(self) -> Int
  capacity(self) -> Int

  // A split usually leaves nodes half full. This is well below that, so that inserting and removing
  // at one spot doesn't split and join the same nodes over and over.
  least_width(self) -> Int
  shown_at(self, threshold: Importance) -> Int

  // Keeps the first `width` of its items or children, and returns the rest.
  cut(edit self, width: Int) -> Self
  join(edit self, take next: Self)

  // Removes some of the items under it, but not all. That may leave it sparse.
  trim(edit self, start: Int, end: Int)
}

fn Subtree.is_sparse(self) -> Bool { @width() < @least_width() }

Leaf<T: Owned> is Subtree {
  fn width(self) -> Int { @size() }
  fn capacity(self) -> Int { leaf_capacity }
  fn least_width(self) -> Int { leaf_capacity / 4 }
  inline fn shown_at(self, threshold: Importance) -> Int { @visible_count(threshold) }
  fn cut(edit self, width: Int) -> Leaf<T> { @split_off(width) }
  fn join(edit self, take next: Leaf<T>) { @append(next) }
  fn trim(edit self, start: Int, end: Int) { @remove_range(start, end) }
}

Node<T: Owned> is Subtree {
  fn width(self) -> Int {
    match self {
      :twig(twig) => twig.children.size
      :branch(branch) => branch.children.size
    }
  }

  fn capacity(self) -> Int {
    match self {
      :twig(twig) => twig.capacity()
      :branch(branch) => branch.capacity()
    }
  }

  fn least_width(self) -> Int { @capacity() / 8 }
  fn shown_at(self, threshold: Importance) -> Int { @visible_count(threshold) }

  fn cut(edit self, width: Int) -> Node<T> {
    match edit self {
      :twig(twig) => :twig(twig.split_off(width))
      :branch(branch) => :branch(branch.split_off(width))
    }
  }

  fn join(edit self, take next: Node<T>) {
    match take next {
      :twig(right) => if edit self is :twig(left) { return left.append(right) }
      :branch(right) => if edit self is :branch(left) { return left.append(right) }
    }

    panic("siblings have the same height")
  }

  fn trim(edit self, start: Int, end: Int) {
    match edit self {
      :twig(twig) => twig.remove_range(start, end)
      :branch(branch) => branch.remove_range(start, end)
    }
  }
}

pub fn Node.empty() -> Node<T> { :twig(Parent { counts: Counts.new(), children: [] }) }

// The items under a node, in order.
pub spec fn Node.items(self) -> [Item<T>] {
  match self {
    :twig(twig) => twig.children.flat_map(leaf => leaf.items())
    :branch(branch) => branch.children.flat_map(child => child.items())
  }
}

// The tree under a node is balanced, and its counts are right. The root may be nearly empty, but is
// never a branch with just one child.
pub spec fn Node.is_valid(self) -> Bool {
  @width() <= @capacity() and match self {
    :twig(twig) => (every leaf in twig.children {
      leaf.is_valid() and 0 < leaf.size() < leaf_capacity
    })
      and (twig.children.size == 1 or every leaf in twig.children { not leaf.is_sparse() })
      and twig.counts.are_of(twig.children.map(leaf => importances_of(leaf.items())))
    :branch(branch) => branch.children.size >= 2
      and (every child in branch.children {
        child.is_valid() and not child.is_sparse() and child.height() == @height() - 1
      })
      and branch.counts.are_of(branch.children.map(child => importances_of(child.items())))
  }
}

spec fn Node.height(self) -> Int {
  if self is :branch(branch) and branch.children.size > 0 {
    branch.children[0].height() + 1
  } else {
    0
  }
}

spec fn importances_of<T: Owned>(items: [Item<T>]) -> [Int] {
  items.map(item => Int(item.importance))
}

pub inline fn Node.size(self) -> Int {
  match self {
    :twig(twig) => twig.counts.size()
    :branch(branch) => branch.counts.size()
  }
}

pub inline fn Node.visible_count(self, threshold: Importance) -> Int {
  match self {
    :twig(twig) => twig.counts.visible_count(threshold)
    :branch(branch) => branch.counts.visible_count(threshold)
  }
}

// Returns the leaf that has a position, the offset there, and the number of visible items before
// the leaf.
pub inline fn Node.leaf_at(self, position: Int, threshold: Importance) -> (read Leaf<T>, Bit, Int) {
  var node: read Node<T> = self, left = position, rows = 0
  loop {
    match node {
      :branch(branch) => {
        (index, offset) = branch.counts.child_at(left)
        rows += branch.counts.visible_before(index, threshold)
        (node, left) = (branch.children[index], offset)
      }
      :twig(twig) => {
        (index, offset) = twig.counts.child_at(left)
        return (twig.children[index], offset, rows + twig.counts.visible_before(index, threshold))
      }
    }
  }
}

// Returns the leaf that has a row, the row there, and the position of the leaf's first item.
pub inline fn Node.leaf_with_row(
  self,
  row: Int,
  threshold: Importance,
) -> (read Leaf<T>, Bit, Int) {
  var node: read Node<T> = self, left = row, start = 0
  loop {
    match node {
      :branch(branch) => {
        (index, inner_row) = branch.counts.usual_child_with_row(left, threshold)
        start += branch.counts.start_of(index)
        (node, left) = (branch.children[index], inner_row)
      }
      :twig(twig) => {
        (index, inner_row) = twig.counts.child_with_row(left, threshold)
        return (twig.children[index], inner_row, start + twig.counts.start_of(index))
      }
    }
  }
}

// Inserts an item under the root, before the one that's at a position.
pub inline fn Node.insert(edit self, position: Int, take item: Item<T>) {
  if @insert_below(position, item) { @add_height(@width() / 2) }
}

// Returns whether that left the node overfull.
simd fn Node.insert_below(edit self, position: Int, take item: Item<T>) -> Bool {
  match edit self {
    :branch(branch) => {
      (index, offset) = branch.counts.child_at(position)
      branch.counts.add(index, item.importance)
      if branch.children[index].insert_below(offset, item) { branch.halve_child(index) }
      branch.is_overfull()
    }
    :twig(twig) => {
      (index, offset) = twig.counts.child_at(position)
      twig.counts.add(index, item.importance)
      twig.children[index].insert(offset, item)
      if twig.children[index].size() == leaf_capacity { twig.halve_child(index) }
      twig.is_overfull()
    }
  }
}

// Adds a leaf after all the others under the root.
pub simd fn Node.push(edit self, take leaf: Leaf<T>) {
  var importances = [u8(0); leaf_capacity], count: Int = 0
  leaf.each_importance(importance => {
    importances[count] = u8(importance)
    count += 1
  })

  if @push_below(leaf, importances[..count]) { @add_height(@width() - @least_width()) }
}

// Returns whether that left the node overfull. A node that overflows here is split near its end,
// since a list that's pushed to would never fill the first half.
simd fn Node.push_below(edit self, take leaf: Leaf<T>, importances: [u8]) -> Bool {
  match edit self {
    :branch(branch) => {
      last = branch.children.size - 1
      branch.counts.add_many(last, importances, threshold => leaf.visible_count(threshold))
      edit child = branch.children[last]
      if child.push_below(leaf, importances) {
        branch.split_child(last, child.width() - child.least_width())
      }

      branch.is_overfull()
    }
    :twig(twig) => {
      twig.counts.add_many(
        twig.children.size,
        importances,
        threshold => leaf.visible_count(threshold),
      )
      twig.children.push(leaf)

      // The root's first leaf may be sparse for as long as it's alone.
      if twig.children.size == 2 { twig.mend() }
      twig.is_overfull()
    }
  }
}

// Splits the root, and puts a new one above the two parts.
fn Node.add_height(edit self, width: Int) {
  var root = Branch<T> { counts: Counts.new(), children: [] }
  importances = match self {
    :twig(twig) => twig.counts.importances
    :branch(branch) => branch.counts.importances
  }

  root.counts.add_many(0, importances, threshold => @visible_count(threshold))
  root.children.push(replace(edit self, Node.empty()))
  root.split_child(0, width)
  self = :branch(root)
}

// Removes an item from under the root.
pub fn Node.remove(edit self, position: Int) -> Item<T> {
  item = @remove_below(position)
  @drop_spare_height()
  item
}

// This may leave the node sparse, for its parent to mend.
simd fn Node.remove_below(edit self, position: Int) -> Item<T> {
  match edit self {
    :branch(branch) => {
      (index, offset) = branch.counts.child_at(position)
      item = branch.children[index].remove_below(offset)
      branch.note_removal(index, item.importance)
      item
    }
    :twig(twig) => {
      (index, offset) = twig.counts.child_at(position)
      item = twig.children[index].remove(offset)
      twig.note_removal(index, item.importance)
      item
    }
  }
}

// Removes a range of items from under the root.
pub fn Node.remove_range(edit self, start: Int, end: Int) {
  require start < end

  @trim(start, end)
  @drop_spare_height()
}

fn Node.drop_spare_height(edit self) {
  if @size() == 0 { self = Node.empty() }
  while edit self is :branch(branch) and branch.children.size == 1 {
    only_child = branch.children.remove(0)
    self = only_child
  }
}

fn Parent.capacity(self) -> Int { n - 2 }

fn Parent.is_overfull(self) -> Bool { @children.size > @capacity() }

inline fn Parent.note_removal(edit self, index: Int, importance: Importance) {
  @counts.remove(index, importance)
  if @children[index].is_sparse() { @mend() }
}

// Drops the children that are wholly in the range, and trims the one or two that are partly in it.
simd fn Parent.remove_range(edit self, start: Int, end: Int) {
  (first, _) = @counts.child_at(start)
  (last, _) = @counts.child_at(end - 1)
  keeps_first = start > @counts.start_of(first)
  keeps_last = end < @counts.start_of(last + 1)

  // The last child goes first, so that the first one's positions stay as they were.
  if keeps_last { @trim_child(last, start, end) }
  if keeps_first and not (keeps_last and first == last) { @trim_child(first, start, end) }

  first_dropped = first + Int(keeps_first)
  end_of_dropped = max(last + Int(not keeps_last), first_dropped)
  @counts.remove_children(first_dropped, end_of_dropped)
  @children.remove_range(first_dropped, end_of_dropped)
  @mend()
}

inline fn Parent.trim_child(edit self, index: Int, start: Int, end: Int) {
  offset = @counts.start_of(index)
  @children[index].trim(max(start - offset, 0), min(end, @counts.start_of(index + 1)) - offset)
  @counts.shrink(index, threshold => @children[index].shown_at(threshold))
}

fn Parent.halve_child(edit self, index: Int) { @split_child(index, @children[index].width() / 2) }

simd fn Parent.split_child(edit self, index: Int, width: Int) {
  rest = @children[index].cut(width)
  @counts.split(index, threshold => @children[index].shown_at(threshold))
  @children.insert(index + 1, rest)
}

// Joins each sparse child to a neighbor, unless it has none.
fn Parent.mend(edit self) {
  while @children.size > 1 and @children.find_where(child => child.is_sparse()) is some(sparse) {
    var first = max(sparse - 1, 0)
    if @children[first].width() + @children[first + 1].width() >= @children[first].capacity() {
      // That's too much for one node, so the child only takes the nearer half of its neighbor.
      @halve_child(if sparse == 0 { 1 } else { first })
      first = sparse
    }

    next = @children.remove(first + 1)
    @children[first].join(next)
    @counts.join(first)
  }
}

fn Parent.split_off(edit self, width: Int) -> Parent<Child, C, n> {
  var counts = @counts
  counts.remove_children(0, width)
  @counts.remove_children(width, @children.size)
  Parent { counts, children: @children.split_off(width) }
}

fn Parent.append(edit self, take next: Parent<Child, C, n>) {
  @counts.append(@children.size, next.counts)
  @children.append(take next.children)

  // Either of the two may have had a sparse child with no neighbor.
  @mend()
}
