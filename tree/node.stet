// A B-tree of items in list order. Each node has a tally of the items under it, so a search at any
// threshold can step over a whole subtree.

part node_proofs

import ./item { Item, Threshold, count_visible }
import ./tally { Tally, max_count }

// The most items in a leaf, and the most children of a branch.
const leaf_capacity = 128
const branch_capacity = 16

pub type Node<T: Owned> { tally: Tally, content: Content<T> }
  // The tally is never stale.
  claim every threshold: Threshold {
    @tally.visible(threshold) == count_visible(@content.items(), threshold)
  }
  claim if @content is :branch(children) {
    children.size > 0 and are_balanced(children, @height() - 1)
  }

type Content<T: Owned> = leaf(List<Item<T>>) | branch(List<Node<T>>)

// The items under a node, in order.
pub spec fn Node.items(self) -> [Item<T>] { @content.items() }

// The root may be nearly empty, but never has just one child.
pub spec fn Node.is_root(self) -> Bool {
  @width() <= capacity_at(@height()) and (@height() == 0 or @width() >= 2)
}

pub fn Node.empty() -> Node<T> {
  claim result.items().size == 0 and result.is_root()

  Node.leaf([])
}

fn Node.leaf(take items: List<Item<T>>) -> Node<T> {
  claim identical(result.content, :leaf(old items))

  var tally = Tally.new()
  for item in items { tally.add(item.importance) }
  Node { tally, content: :leaf(items) }
}

fn Node.branch(take children: List<Node<T>>) -> Node<T> {
  proved require children.size > 0 and are_balanced(children, children[0].height())
  proved require items_under(children).size <= max_count
  claim identical(result.content, :branch(old children))

  var tally = Tally.new()
  for at, child in children {
    invariant every threshold: Threshold {
      tally.visible(threshold) == count_visible(items_under(children[..at]), threshold)
    }

    tally.add_all(child.tally)
  }

  Node { tally, content: :branch(children) }
}

pub fn Node.size(self) -> Size {
  claim result == @items().size

  @visible_count(0)
}

pub fn Node.visible_count(self, threshold: Threshold) -> Size {
  claim result == count_visible(@items(), threshold)

  @tally.visible(threshold)
}

pub fn Node.get(self, position: Size) -> read Item<T> {
  proved require position < @items().size
  claim identical(result, @items()[position])

  match @content {
    :leaf(items) => items[position]
    :branch(children) => {
      (index, offset) = locate(children, position)
      children[index].get(offset)
    }
  }
}

// Counts the visible items that come before a position.
pub fn Node.visible_before(self, position: Size, threshold: Threshold) -> Size {
  proved require position <= @items().size
  claim result == count_visible(@items()[..position], threshold)

  match @content {
    :leaf(items) => items[..position].count(item => item.is_visible(threshold))
    :branch(children) => {
      (index, offset) = locate(children, position)
      proof prefix_ends_in_child(children, index, offset)
      var rows: Size = 0
      for earlier in 0..index {
        invariant rows == count_visible(items_under(children[..earlier]), threshold)

        rows += children[earlier].visible_count(threshold)
      }

      rows + children[index].visible_before(offset, threshold)
    }
  }
}

// Finds the visible item that has `row` visible items before it. There has to be one.
pub fn Node.position_of(self, row: Size, threshold: Threshold) -> Size {
  proved require row < count_visible(@items(), threshold)
  claim result < @items().size and @items()[result].importance >= threshold
  claim count_visible(@items()[..result], threshold) == row

  proof size_is_counted(self)
  var rows_left = row
  match @content {
    :leaf(items) => for position, item in items {
      invariant rows_left == row - count_visible(items[..position], threshold)

      if not item.is_visible(threshold) { continue }
      if rows_left == 0 { return position }
      rows_left -= 1
    }
    :branch(children) => {
      var start: Size = 0
      for index, child in children {
        invariant start == items_under(children[..index]).size
        invariant rows_left == row - count_visible(items_under(children[..index]), threshold)

        proof split_around(children, index, index + 1)
        prove every offset in 0..child.items().size {
          count_visible(@items()[..start + offset], threshold)
            == row - rows_left + count_visible(child.items()[..offset], threshold)
        } by {
          prefix_ends_in_child(children, index, offset)
        }

        rows = child.visible_count(threshold)
        if rows_left < rows { return start + child.position_of(rows_left, threshold) }
        rows_left -= rows
        start += child.size()
      }
    }
  }

  never
}

// Returns which child has a position, and the position within that child. The position just past
// the last item belongs to the last child.
fn locate<T: Owned>(children: [Node<T>], position: Size) -> (Size, Size) {
  proved require children.size > 0 and position <= items_under(children).size
  claim result.0 < children.size
  claim position == items_under(children[..result.0]).size + result.1
  claim result.1 <= children[result.0].items().size
  claim if position < items_under(children).size { result.1 < children[result.0].items().size }

  var index: Size = 0, offset = position
  while index < children.size - 1 and offset >= children[index].size() {
    offset -= children[index].size()
    index += 1
  }

  (index, offset)
}

// Inserts an item under the root, and adds a level if the root overflows.
pub fn Node.insert(edit self, position: Size, take item: Item<T>) {
  proved require @is_root() and position <= @items().size
  claim @is_root()
  claim identical(
    @items(),
    (old self).items()[..position] + [old item] + (old self).items()[position..],
  )

  @insert_below(position, item)
  if @is_overfull() {
    proof size_is_counted(self)
    (left, right) = replace(edit self, Node.empty()).halves()
    self = Node.branch([left, right])
  }
}

// This may leave the node overfull, for its parent to split.
fn Node.insert_below(edit self, position: Size, take item: Item<T>) {
  proved require position <= @items().size
  claim @height() == (old self).height() and 0 <= @width() - (old self).width() <= 1
  claim identical(
    @items(),
    (old self).items()[..position] + [old item] + (old self).items()[position..],
  )

  @tally.add(item.importance)
  match edit @content {
    :leaf(items) => items.insert(position, item)
    :branch(children) => {
      (index, offset) = locate(children, position)
      spec before = children
      children[index].insert_below(offset, item)
      proof spliced_into_child(before, children, index, offset, offset, [old item])
      if children[index].is_overfull() { split_child(edit children, index) }
    }
  }
}

fn Node.is_overfull(self) -> Bool {
  match @content {
    :leaf(items) => items.size > leaf_capacity
    :branch(children) => children.size > branch_capacity
  }
}

fn split_child<T: Owned>(edit children: List<Node<T>>, index: Size) {
  spec height = (old children)[index].height()

  proved require index < children.size and children[index].can_be_halved()
  proved require every other, child in children { other == index or child.is_balanced(height) }
  claim children.size == old children.size + 1 and are_balanced(children, height)
  claim identical(items_under(children), items_under(old children))

  (left, right) = children.remove(index).halves()
  children.insert(index, left)
  children.insert(index + 1, right)
  proof split_around(old children, index, index + 1)
  proof split_around(children, index, index + 2)
}

fn Node.halves(take self) -> (Node<T>, Node<T>) {
  proved require @can_be_halved()
  claim result.0.is_balanced((old self).height()) and result.1.is_balanced((old self).height())
  claim identical(result.0.items() + result.1.items(), (old self).items())

  proof size_is_counted(self)
  match take @content {
    :leaf(items) => {
      var left = items
      right = left.split_off(left.size / 2)
      (Node.leaf(left), Node.leaf(right))
    }
    :branch(children) => {
      // Without this step the search is long, and may give up in a user's release.
      proof split_at(children, children.size / 2)
      var left = children
      right = left.split_off(left.size / 2)
      (Node.branch(left), Node.branch(right))
    }
  }
}

// Removes an item from under the root, and drops a level if the root is left with one child.
pub fn Node.remove(edit self, position: Size) -> Item<T> {
  proved require @is_root() and position < @items().size
  claim @is_root()
  claim identical(result, (old self).items()[position])
  claim identical(@items(), (old self).items().without(position))

  item = @remove_below(position)
  if edit @content is :branch(children) and children.size == 1 {
    only_child = children.remove(0)
    self = only_child
  }

  item
}

// This may leave the node sparse, for its parent to refill.
fn Node.remove_below(edit self, position: Size) -> Item<T> {
  proved require position < @items().size and (@height() == 0 or @width() >= 2)
  claim @height() == (old self).height() and 0 <= (old self).width() - @width() <= 1
  claim identical(result, (old self).items()[position])
  claim identical(@items(), (old self).items().without(position))

  proof size_is_counted(self)
  item = match edit @content {
    :leaf(items) => items.remove(position)
    :branch(children) => remove_from_child(edit children, position)
  }

  @tally.remove(item.importance)
  item
}

fn remove_from_child<T: Owned>(edit children: List<Node<T>>, position: Size) -> Item<T> {
  spec height = (old children)[0].height()

  proved require children.size >= 2 and are_balanced(children, height)
  proved require position < items_under(children).size <= max_count
  claim 0 <= old children.size - children.size <= 1 and are_balanced(children, height)
  claim identical(result, items_under(old children)[position])
  claim identical(items_under(children), items_under(old children).without(position))

  (index, offset) = locate(children, position)
  item = children[index].remove_below(offset)
  proof spliced_into_child(old children, children, index, offset, offset + 1, [])
  if children[index].is_sparse() {
    // The child joins a neighbor. If that's too much for one node, the two share it evenly.
    first = max(index - 1, 0)
    join_children(edit children, first)
    if children[first].is_overfull() { split_child(edit children, first) }
  }

  item
}

// A split leaves nodes half full. The limit is well below that, so that inserting and removing at
// one spot doesn't split and join the same nodes over and over.
fn Node.is_sparse(self) -> Bool {
  match @content {
    :leaf(items) => items.size < leaf_capacity / 4
    :branch(children) => children.size < branch_capacity / 4
  }
}

// Makes one child of the one at `index` and the next.
fn join_children<T: Owned>(edit children: List<Node<T>>, index: Size) {
  spec before = old children

  proved require index + 1 < children.size
    and children[index].height() == children[index + 1].height()
  proved require items_under(children).size <= max_count
  claim identical(children, before[..index] + [children[index]] + before[index + 2..])
  claim children[index].height() == before[index].height()
  claim children[index].width() == before[index].width() + before[index + 1].width()
  claim identical(items_under(children), items_under(old children))

  proof split_around(children, index, index + 2)
  right = children.remove(index + 1)
  left = children.remove(index)
  children.insert(index, left.joined(right))
}

fn Node.joined(take self, take next: Node<T>) -> Node<T> {
  proved require @height() == next.height() and @items().size + next.items().size <= max_count
  claim result.height() == (old self).height()
  claim result.width() == (old self).width() + (old next).width()
  claim identical(result.items(), (old self).items() + (old next).items())

  match (take @content, take next.content) {
    (:leaf(left), :leaf(right)) => Node.leaf(concatenated(left, right))
    (:branch(left), :branch(right)) => Node.branch(concatenated(left, right))
    else => never
  }
}

// Unlike `+`, this works for items that can't be copied.
fn concatenated<T: Owned>(take left: List<T>, take right: List<T>) -> List<T> {
  left.append(right)
  left
}
