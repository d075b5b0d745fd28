// The definitions and lemmas that the tree's proofs use. None of this is compiled.

part of node

spec fn Content.items(self) -> [Item<T>] {
  match self {
    :leaf(items) => items
    :branch(children) => children.flat_map(child => child.content.items())
  }
}

spec fn items_under<T: Owned>(nodes: [Node<T>]) -> [Item<T>] {
  nodes.flat_map(node => node.content.items())
}

spec fn Node.height(self) -> Int { @content.height() }

spec fn Content.height(self) -> Int {
  claim result >= 0

  if self is :branch(children) and children.size > 0 { children[0].content.height() + 1 } else { 0 }
}

// A node's own items or children, and not all that's under it.
spec fn Node.width(self) -> Int {
  match @content {
    :leaf(items) => items.size
    :branch(children) => children.size
  }
}

spec fn capacity_at(height: Int) -> Int {
  if height == 0 { leaf_capacity } else { branch_capacity }
}

// A node below the root is at least a quarter full, and has the same height as its siblings.
spec fn Node.is_balanced(self, height: Int) -> Bool {
  @height() == height and capacity_at(height) / 4 <= @width() <= capacity_at(height)
}

spec fn are_balanced<T: Owned>(nodes: [Node<T>], height: Int) -> Bool {
  every node in nodes { node.is_balanced(height) }
}

spec fn Node.can_be_halved(self) -> Bool {
  capacity_at(@height()) < @width() <= 2 * capacity_at(@height())
}

proof fn split_at<T: Owned>(nodes: [Node<T>], index: Int) {
  require 0 <= index <= nodes.size
  claim identical(items_under(nodes), items_under(nodes[..index]) + items_under(nodes[index..]))
}

// The items under some nodes are those before, under and after any one node, or any two neighbors.
proof fn split_around<T: Owned>(nodes: [Node<T>], start: Int, end: Int) {
  require 0 <= start < end <= nodes.size

  spec before = items_under(nodes[..start])
  spec after = items_under(nodes[end..])
  claim if end == start + 1 {
    identical(items_under(nodes), before + nodes[start].items() + after)
  }

  claim if end == start + 2 {
    identical(
      items_under(nodes),
      before + (nodes[start].items() + nodes[start + 1].items()) + after,
    )
  }
}

// Replacing some of one child's items does the same to the items under all the children.
proof fn spliced_into_child<T: Owned>(
  before: [Node<T>],
  after: [Node<T>],
  index: Int,
  start: Int,
  end: Int,
  added: [Item<T>],
) {
  spec inside = before[index].items()
  spec offset = items_under(before[..index]).size
  spec all = items_under(before)

  require 0 <= index < before.size, after.size == before.size, 0 <= start <= end <= inside.size
  require identical(after, before.with_item_at(index, after[index]))
  require identical(after[index].items(), inside[..start] + added + inside[end..])

  claim offset + end <= all.size
  claim identical(items_under(after), all[..offset + start] + added + all[offset + end..])

  split_around(before, index, index + 1)
  split_around(after, index, index + 1)
}

proof fn prefix_ends_in_child<T: Owned>(nodes: [Node<T>], index: Int, offset: Int) {
  spec before = items_under(nodes[..index])

  require 0 <= index < nodes.size, 0 <= offset <= nodes[index].items().size

  claim before.size + offset <= items_under(nodes).size
  claim identical(
    items_under(nodes)[..before.size + offset],
    before + nodes[index].items()[..offset],
  )
}

// A tally counts every item at threshold 0, so a node's size fits in a count.
proof fn size_is_counted<T: Owned>(node: Node<T>) {
  claim node.items().size == node.tally.visible(0) <= max_count
}
