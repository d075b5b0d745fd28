import random

// Checks that the tree is balanced and its counts are right, and returns its height.
fn checked_height(node: Node<Int>, is_root: Bool = true) -> Int {
  expect node.width() <= node.capacity() and (is_root or not node.is_sparse())
  match node {
    :twig(twig) => {
      expect_counts(twig, leaf => items_of(leaf))
      for leaf in twig.children {
        expect 0 < leaf.size() < leaf_capacity and (twig.children.size == 1 or not leaf.is_sparse())
      }

      2
    }
    :branch(branch) => {
      expect branch.children.size >= 2
      expect_counts(branch, child => flattened(child))
      heights = branch.children.map(child => checked_height(child, is_root: false))
      expect heights.all(height => height == heights[0])
      heights[0] + 1
    }
  }
}

fn expect_counts<Child: Subtree, C: Count, n>(
  parent: Parent<Child, C, n>,
  items_under: fn(Child) -> List<Item<Int>>,
) {
  under = parent.children.map(child => items_under(child))
  for threshold in [0, 1, 2, 7, 8] {
    var rows = 0
    for index in 0..n {
      expect parent.counts.visible_before(index, threshold) == rows
      if under.get(index) is some(items) {
        rows += items.count(item => item.importance >= threshold)
      }
    }
  }
}

fn items_of(leaf: Leaf<Int>) -> List<Item<Int>> {
  List.filled_by(leaf.size(), offset => leaf.get(offset))
}

fn flattened(node: Node<Int>) -> List<Item<Int>> {
  match node {
    :twig(twig) => twig.children.flat_map(leaf => items_of(leaf))
    :branch(branch) => branch.children.flat_map(child => flattened(child))
  }
}

type Spot = front | middle | back | anywhere

fn Spot.pick(self, choices: Size, edit rng: random.Rng) -> Size {
  match self {
    :front => 0
    :middle => choices / 2
    :back => choices - 1
    :anywhere => rng.below(choices)
  }
}

fn pushed(leaves: Size, leaf_size: Size, edit rng: random.Rng) -> (Node<Int>, List<Item<Int>>) {
  var root = Node<Int>.empty(), model = List<Item<Int>>()
  for _ in 0..leaves {
    var leaf = Leaf<Int>.new()
    for _ in 0..leaf_size {
      item = Item { value: -1 - model.size, importance: rng.below(8) }
      leaf.push(item)
      model.push(item)
    }

    root.push(leaf)
  }

  (root, model)
}

test "the tree stays balanced and in order, wherever it grows" {
  spot = each(Spot.all)
  var rng = random.new(1)

  // The larger one starts with a root that's nearly full.
  (leaves, height) = each((1, 3), (3470, 4))
  var (root, model) = pushed(leaves, 58, edit rng)
  expect checked_height(root) < height
  for value in 0..30_000 {
    position = spot.pick(model.size, edit rng)
    item = Item { value, importance: rng.below(8) }
    root.insert(position, item)
    model.insert(position, item)
    if value % 997 == 0 { _ = checked_height(root) }
  }

  expect checked_height(root) == height
  expect flattened(root) == model
  for position, item in model {
    (leaf, offset, _) = root.leaf_at(position, 0)
    expect leaf.get(offset) == item
  }
}

test "the tree stays balanced and in order, wherever it shrinks" {
  spot = each(Spot.all)
  var rng = random.new(2)

  // Small leaves make a tall tree from few items.
  var (root, model) = pushed(3600, 16, edit rng)
  expect checked_height(root) == 4
  while not model.is_empty() {
    position = spot.pick(model.size, edit rng)
    expect root.remove(position) == model.remove(position)
    if model.size % 499 == 0 {
      _ = checked_height(root)
      expect flattened(root) == model
    }
  }

  expect checked_height(root) == 2
}

test "the tree stays balanced and in order, whatever range is removed" {
  spot = each(Spot.all)
  var rng = random.new(each(1, 2, 3))
  var (root, model) = pushed(3600, each(16, 30), edit rng)
  while not model.is_empty() {
    length = max(rng.below(model.size + 1) >> rng.below(12), 1)
    start = spot.pick(model.size - length + 1, edit rng)
    root.remove_range(start, start + length)
    model.remove_range(start, start + length)
    _ = checked_height(root)
    expect flattened(root) == model
  }
}

test "removing all but the ends of a tall tree leaves a balanced one" {
  var rng = random.new(4)
  var (root, model) = pushed(3600, 16, edit rng)
  start = each(0, 1, 16, 17, 900)
  end = model.size - each(0, 1, 16, 17, 900)
  root.remove_range(start, end)
  model.remove_range(start, end)
  _ = checked_height(root)
  expect flattened(root) == model
}
