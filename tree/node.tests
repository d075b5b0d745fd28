import random

// Checks that the tree is balanced and its tallies are right, and returns its height.
fn checked_height(node: Node<Int>, is_root: Bool = true) -> Int {
  under = flattened(node)
  for threshold in [0, 1, 2, 7, 8] {
    expect node.visible_count(threshold) == under.count(item => item.importance >= threshold)
  }

  match node.content {
    :leaf(items) => {
      expect items.size <= leaf_capacity and (is_root or items.size >= leaf_capacity / 4)
      1
    }
    :branch(children) => {
      expect 2 <= children.size <= branch_capacity
      expect is_root or children.size >= branch_capacity / 4
      heights = children.map(child => checked_height(child, is_root: false))
      expect heights.all(height => height == heights[0])
      heights[0] + 1
    }
  }
}

fn flattened(node: Node<Int>) -> List<Item<Int>> {
  match node.content {
    :leaf(items) => items
    :branch(children) => children.flat_map(child => flattened(child))
  }
}

type Spot = front | middle | back | anywhere

fn Spot.pick(self, choices: Size, edit rng: random.Rng) -> Size {
  match self {
    :front => 0
    :middle => choices / 2
    :back => choices - 1
    :anywhere => rng.below(choices)
  }
}

test "the tree stays balanced and in order, wherever it grows" {
  spot = each(Spot.all)
  var rng = random.new(1), root = Node<Int>.empty(), model = List<Item<Int>>()
  for value in 0..30_000 {
    position = spot.pick(model.size + 1, edit rng)
    item = Item { value, importance: rng.below(8) }
    root.insert(position, item)
    model.insert(position, item)
    if value % 997 == 0 { _ = checked_height(root) }
  }

  expect checked_height(root) == 4
  expect flattened(root) == model
  for position, item in model { expect root.get(position) == item }
}

test "the tree stays balanced and in order, wherever it shrinks" {
  spot = each(Spot.all)
  var rng = random.new(2), root = Node<Int>.empty(), model = List<Item<Int>>()
  for value in 0..30_000 {
    position = rng.below(model.size + 1)
    item = Item { value, importance: rng.below(8) }
    root.insert(position, item)
    model.insert(position, item)
  }

  while not model.is_empty() {
    position = spot.pick(model.size, edit rng)
    expect root.remove(position) == model.remove(position)
    if model.size % 499 == 0 {
      _ = checked_height(root)
      expect flattened(root) == model
    }
  }

  expect checked_height(root) == 1
}
