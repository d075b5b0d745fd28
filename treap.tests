import random

// A step's u8 picks a key that's there. There are few values of a key, so that many repeat.
type SmallKey = Int where 0 <= it <= 20

type Step =
  | add(SmallKey)
  | remove(u8)
  | shift(SmallKey, SmallKey)
  | collapse(SmallKey, SmallKey)
  | swap_stretches(SmallKey, SmallKey, SmallKey)

// Makes the same edits to a treap and to a plain list of slots and their keys.
type Pair { treap: Treap = Treap.new(), model: List<(Slot, Int)> = [] }

fn Pair.apply(edit self, step: Step) {
  match step {
    :add(key) => {
      slot = @treap.add(key)
      expect @model.all(((other, _)) => other != slot)
      @model.push((slot, key))
    }
    :remove(pick) => if not @model.is_empty() {
      @treap.remove(@model.remove(Int(pick) % @model.size).0)
    }
    :shift(start, distance) => {
      @treap.shift(start, distance)
      for edit entry in @model {
        if entry.1 >= start { entry.1 += distance }
      }
    }
    :collapse(start, length) => {
      @treap.collapse(start, length)
      for edit entry in @model {
        if entry.1 > start { entry.1 = max(entry.1 - length, start) }
      }
    }
    :swap_stretches(start, first_length, second_length) => if first_length > 0
        and second_length > 0 {
      middle = start + first_length
      @treap.swap_stretches(start, middle, middle + second_length)
      for edit entry in @model {
        if start <= entry.1 < middle {
          entry.1 += second_length
        } else if middle <= entry.1 < middle + second_length {
          entry.1 -= first_length
        }
      }
    }
  }
}

fn Pair.expect_same(self) {
  expect @treap.is_empty() == @model.is_empty()
  for (slot, key) in @model { expect @treap.key_of(slot) == key }
  keys = @model.map(((_, key)) => key)
  for edge in 0..=(keys.max() else 0) + 1 {
    expect @treap.first_from(edge) == keys.filter(key => key >= edge).min()
    expect @treap.last_before(edge) == keys.filter(key => key < edge).max()
    inside = @model.filter(((_, key)) => edge <= key < edge + 5).map(((slot, _)) => slot)
    expect @treap.slots_in(edge, edge + 5).sorted() == inside.sorted()
  }
}

test "a treap agrees with a plain list" (steps: List<Step>) {
  var pair = Pair {}
  for step in steps {
    pair.apply(step)
    pair.expect_same()
  }
}

fn Treap.height_from(self, link: Slot?) -> Int {
  node = @nodes[link else return 0]
  1 + max(@height_from(node.left), @height_from(node.right))
}

type Order = rising | falling | all_equal | from_both_ends | shuffled

fn key_in(order: Order, index: Int, count: Int, edit rng: random.Rng) -> Int {
  match order {
    :rising => index
    :falling => count - index
    :all_equal => 7
    :from_both_ends => if index % 2 == 0 { index } else { 2 * count - index }
    :shuffled => rng.below(count)
  }
}

// A random tree of 100,000 nodes is about 40 high.
test "a treap stays shallow, whatever order its keys come and go in" {
  order = each(Order.all)
  count = 100_000
  var treap = Treap.new(), rng = random.new(0)
  slots = List.filled_by(count, index => treap.add(key_in(order, index, count, edit rng)))
  expect treap.height_from(treap.root) <= 55

  for index in 0..count by 2 { treap.remove(slots[index]) }
  expect treap.height_from(treap.root) <= 55

  for index in 0..count / 2 { _ = treap.add(key_in(order, index, count, edit rng)) }
  expect treap.height_from(treap.root) <= 55 and treap.nodes.size == count
}

test "swapping stretches leaves each node above those of a lower priority, and no slot in use" {
  order = each(Order.all)
  count = 2000
  var treap = Treap.new(), rng = random.new(0)
  slots = List.filled_by(count, index => treap.add(key_in(order, index, count, edit rng)))
  for _ in 0..5000 {
    start = rng.below(count)
    middle = start + 1 + (rng.below(count) >> rng.below(12))
    treap.swap_stretches(start, middle, middle + 1 + (rng.below(count) >> rng.below(12)))
  }

  for slot in slots {
    if treap.nodes[slot].parent is some(parent) { expect priority(parent) > priority(slot) }
  }

  expect treap.nodes.size == count + 3 and treap.vacant.size == 3
}
