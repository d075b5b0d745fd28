// A B-tree of items in list order. Each node has a tally of the items under it, so a search at any
// threshold can step over a whole subtree.

import ./item { Item, Threshold }
import ./tally { Tally }

// The most items in a leaf, and the most children of a branch.
const leaf_capacity = 128
const branch_capacity = 16

pub type Node<T: Owned> { tally: Tally, content: Content<T> }

// All leaves are at the same depth.
type Content<T: Owned> = leaf(List<Item<T>>) | branch(List<Node<T>>)

pub fn Node.empty() -> Node<T> { Node.leaf([]) }

fn Node.leaf(take items: List<Item<T>>) -> Node<T> {
  var tally = Tally.new()
  for item in items { tally.add(item.importance) }
  Node { tally, content: :leaf(items) }
}

fn Node.branch(take children: List<Node<T>>) -> Node<T> {
  var tally = Tally.new()
  for child in children { tally.add_all(child.tally) }
  Node { tally, content: :branch(children) }
}

pub fn Node.size(self) -> Size { @visible_count(0) }

pub fn Node.visible_count(self, threshold: Threshold) -> Size { @tally.visible(threshold) }

pub fn Node.get(self, position: Size) -> read Item<T> {
  match @content {
    :leaf(items) => items[position]
    :branch(children) => {
      (index, offset) = locate(children, position)
      children[index].get(offset)
    }
  }
}

// Counts the visible items that come before a position.
pub fn Node.visible_before(self, position: Size, threshold: Threshold) -> Size {
  match @content {
    :leaf(items) => items[..position].count(item => item.is_visible(threshold))
    :branch(children) => {
      (index, offset) = locate(children, position)
      in_earlier_children = children[..index].sum(child => child.visible_count(threshold))
      in_earlier_children + children[index].visible_before(offset, threshold)
    }
  }
}

// Finds the visible item that has `row` visible items before it. There has to be one.
pub fn Node.position_of(self, row: Size, threshold: Threshold) -> Size {
  var rows_left = row
  match @content {
    :leaf(items) => for position, item in items {
      if not item.is_visible(threshold) { continue }
      if rows_left == 0 { return position }
      rows_left -= 1
    }
    :branch(children) => {
      var start: Size = 0
      for child in children {
        rows = child.visible_count(threshold)
        if rows_left < rows { return start + child.position_of(rows_left, threshold) }
        rows_left -= rows
        start += child.size()
      }
    }
  }

  panic("the node has fewer visible items than its tally says")
}

// Returns which child has a position, and the position within that child. The position just past
// the last item belongs to the last child.
fn locate<T: Owned>(children: [Node<T>], position: Size) -> (Size, Size) {
  var index: Size = 0, offset = position
  while index < children.size - 1 and offset >= children[index].size() {
    offset -= children[index].size()
    index += 1
  }

  (index, offset)
}

// Inserts an item under the root, and adds a level if the root overflows.
pub fn Node.insert(edit self, position: Size, take item: Item<T>) {
  @insert_below(position, item)
  if @is_overfull() {
    (left, right) = replace(edit self, Node.empty()).halves()
    self = Node.branch([left, right])
  }
}

// This may leave the node overfull, for its parent to split.
fn Node.insert_below(edit self, position: Size, take item: Item<T>) {
  @tally.add(item.importance)
  match edit @content {
    :leaf(items) => items.insert(position, item)
    :branch(children) => {
      (index, offset) = locate(children, position)
      children[index].insert_below(offset, item)
      if children[index].is_overfull() { split_child(edit children, index) }
    }
  }
}

fn Node.is_overfull(self) -> Bool {
  match @content {
    :leaf(items) => items.size > leaf_capacity
    :branch(children) => children.size > branch_capacity
  }
}

fn split_child<T: Owned>(edit children: List<Node<T>>, index: Size) {
  (left, right) = children.remove(index).halves()
  children.insert(index, left)
  children.insert(index + 1, right)
}

fn Node.halves(take self) -> (Node<T>, Node<T>) {
  match take @content {
    :leaf(items) => {
      var left = items
      right = left.split_off(left.size / 2)
      (Node.leaf(left), Node.leaf(right))
    }
    :branch(children) => {
      var left = children
      right = left.split_off(left.size / 2)
      (Node.branch(left), Node.branch(right))
    }
  }
}

// Removes an item from under the root, and drops a level if the root is left with one child.
pub fn Node.remove(edit self, position: Size) -> Item<T> {
  item = @remove_below(position)
  if edit @content is :branch(children) and children.size == 1 {
    only_child = children.remove(0)
    self = only_child
  }

  item
}

// This may leave the node sparse, for its parent to refill.
fn Node.remove_below(edit self, position: Size) -> Item<T> {
  item = match edit @content {
    :leaf(items) => items.remove(position)
    :branch(children) => remove_from_child(edit children, position)
  }

  @tally.remove(item.importance)
  item
}

fn remove_from_child<T: Owned>(edit children: List<Node<T>>, position: Size) -> Item<T> {
  (index, offset) = locate(children, position)
  item = children[index].remove_below(offset)
  if children[index].is_sparse() {
    // The child joins a neighbor. If that's too much for one node, the two share it evenly.
    first = max(index - 1, 0)
    join_children(edit children, first)
    if children[first].is_overfull() { split_child(edit children, first) }
  }

  item
}

// A split leaves nodes half full. The limit is well below that, so that inserting and removing at
// one spot doesn't split and join the same nodes over and over.
fn Node.is_sparse(self) -> Bool {
  match @content {
    :leaf(items) => items.size < leaf_capacity / 4
    :branch(children) => children.size < branch_capacity / 4
  }
}

// Makes one child of the one at `index` and the next.
fn join_children<T: Owned>(edit children: List<Node<T>>, index: Size) {
  right = children.remove(index + 1)
  left = children.remove(index)
  children.insert(index, left.joined(right))
}

fn Node.joined(take self, take next: Node<T>) -> Node<T> {
  match (take @content, take next.content) {
    (:leaf(left), :leaf(right)) => Node.leaf(concatenated(left, right))
    (:branch(left), :branch(right)) => Node.branch(concatenated(left, right))
    else => panic("a leaf and a branch can't be neighbors")
  }
}

// Unlike `+`, this works for items that can't be copied.
fn concatenated<T: Owned>(take left: List<T>, take right: List<T>) -> List<T> {
  left.append(right)
  left
}
