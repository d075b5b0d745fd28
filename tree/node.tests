import random
import ./counts { total }
import ./tail { tail_capacity }

// Narrow branches make a tall tree from few items.
type Root = Node<Int, 6, 6>

// Checks that the tree is balanced and its counts are right, and returns its height in branches.
fn checked_height(node: Root, is_last: Bool = true) -> Int {
  expect not node.is_overfull()
  match node {
    :lower(branch) => {
      expect_counts(branch, twig => items_of(twig))
      for index, twig in branch.children {
        expect twig.width() > 0 and not twig.is_overfull()
        expect not branch.is_sparse(index) or (is_last and index == branch.children.size - 1)
        for leaf in 0..twig.width() {
          expect 0 < twig.width_of(leaf) < leaf_capacity
          expect twig.width() == 1 or not twig.is_sparse(leaf)
        }
      }

      1
    }
    :upper(branch) => {
      expect branch.children.size >= 2
      expect_counts(branch, child => flattened(child))
      heights = List.filled_by(branch.children.size, index => {
        expect not branch.is_sparse(index)
        checked_height(branch.children[index], is_last and index == branch.children.size - 1)
      })

      expect heights.all(height => height == heights[0])
      heights[0] + 1
    }
  }
}

fn expect_counts<Child: Subtree, C: Count, n>(
  parent: Branch<Child, C, n>,
  items_under: fn(Child) -> List<Item<Int>>,
) {
  under = parent.children.map(child => items_under(child))
  for threshold in [0, 1, 2, 7, 8] {
    var rows = 0
    for index in 0..n {
      expect parent.counts.visible_before(index, threshold) == rows
      if under.get(index) is some(items) {
        rows += items.count(item => item.importance >= threshold)
      }
    }
  }
}

fn items_of(twig: Twig<Int>) -> List<Item<Int>> {
  List.filled_by(total(twig.counts), position => twig.get(position))
}

fn flattened(node: Root) -> List<Item<Int>> {
  match node {
    :lower(branch) => branch.children.flat_map(twig => items_of(twig))
    :upper(branch) => branch.children.flat_map(child => flattened(child))
  }
}

type Spot = front | middle | back | anywhere

fn Spot.pick(self, choices: Size, edit rng: random.Rng) -> Size {
  match self {
    :front => 0
    :middle => choices / 2
    :back => choices - 1
    :anywhere => rng.below(choices)
  }
}

fn push_tails(edit root: Root, edit model: List<Item<Int>>, tails: Size, edit rng: random.Rng) {
  for _ in 0..tails {
    var tail = Tail<Int>.new()
    for _ in 0..tail_capacity {
      item = Item { value: -1 - model.size, importance: rng.below(8) }
      tail.push(item)
      model.push(item)
    }

    root.push(tail)
  }
}

fn pushed(tails: Size, edit rng: random.Rng) -> (Root, List<Item<Int>>) {
  var root = Root.empty(), model = List<Item<Int>>()
  push_tails(edit root, edit model, tails, edit rng)
  (root, model)
}

// This many make a tree of height 3.
const tall = 58 * 16 + 2

fn expect_same(root: Root, model: List<Item<Int>>) {
  _ = checked_height(root)
  expect flattened(root) == model
}

test "the tree stays balanced and in order, wherever it grows" {
  set_time_limit(120s)
  spot = each(Spot.all)
  var rng = random.new(1)
  var (root, model) = pushed(1, edit rng)
  for value in 0..50_000 {
    position = spot.pick(model.size, edit rng)
    item = Item { value, importance: rng.below(8) }
    root.insert(position, item)
    model.insert(position, item)
    if value % 4999 == 0 { expect_same(root, model) }
  }

  expect checked_height(root) >= 3
  expect flattened(root) == model
  var rows = 0
  for position, item in model {
    (twig, offset, before) = root.twig_at(position, 5)
    expect twig.get(offset) == item and before + twig.visible_before(offset, 5) == rows
    if item.importance < 5 { continue }
    (same, row, start) = root.twig_with_row(rows, 5)
    expect start + same.position_of(row, 5) == position
    rows += 1
  }
}

test "the tree stays balanced and in order, wherever it shrinks" {
  set_time_limit(120s)
  spot = each(Spot.all)
  var rng = random.new(2)
  var (root, model) = pushed(tall, edit rng)
  expect checked_height(root) == 3
  while not model.is_empty() {
    position = spot.pick(model.size, edit rng)
    expect root.remove(position) == model.remove(position)
    if model.size % 4999 == 0 or model.size < 100 { expect_same(root, model) }
  }

  expect checked_height(root) == 1
}

test "the tree stays balanced and in order, whatever range is removed" {
  set_time_limit(120s)
  spot = each(Spot.all)
  var rng = random.new(each(1, 2))
  var (root, model) = pushed(tall, edit rng)
  while not model.is_empty() {
    length = max(rng.below(model.size + 1) >> rng.below(12), 1)
    start = spot.pick(model.size - length + 1, edit rng)
    root.remove_range(start, start + length)
    model.remove_range(start, start + length)
    expect_same(root, model)
  }
}

test "removing all but the ends of a tall tree leaves a balanced one, which can grow again" {
  var rng = random.new(4)
  var (root, model) = pushed(tall, edit rng)
  start = each(0, 1, 60, 61, 3480, 3481)
  end = model.size - each(0, 1, 60, 121, 3601)
  root.remove_range(start, end)
  model.remove_range(start, end)
  expect_same(root, model)
  push_tails(edit root, edit model, 60, edit rng)
  expect_same(root, model)
}

test "the counts at every height follow a change of importance" {
  var rng = random.new(5)
  var (root, model) = pushed(tall, edit rng)
  for value in 0..2000 {
    position = rng.below(model.size)
    importance = rng.below(10)
    expect root.set_importance(position, importance) == model[position].importance
    expect root.set_value(position, value) == model[position].value
    model[position] = Item { value, importance }
  }

  expect_same(root, model)
}

// Pushing this many items gives a list's tree a height of two, or of three.
pub const items_for_height_two = 450_000
pub const items_for_height_three = 6_500_000

fn height_after_pushing(size: Size) -> Int {
  var root = WideNode<Int>.empty()
  for _ in 0..size / tail_capacity {
    var tail = Tail<Int>.new()
    for value in 0..tail_capacity { tail.push(Item { value, importance: 0 }) }
    root.push(tail)
  }

  root.height()
}

test "the tall lists that other tests make are as tall as they think" {
  set_time_limit(120s)
  expect height_after_pushing(items_for_height_two) == 2
  expect height_after_pushing(items_for_height_three) == 3
}
