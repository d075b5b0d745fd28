// A set of numbers, called keys, in which all those from some point on can be shifted at once, and
// two neighboring stretches can trade places. Keys may repeat. Each has a slot, which it keeps
// until it's removed.
//
// It's a treap: a binary search tree in which a node is above those of a lower priority. The
// priorities are as good as random, so a path from the root is about 2 ln n nodes long, whatever
// order the keys came in.
//
// A node doesn't store its key. It stores its offset from its *base*, which is the key just before
// its subtree, or 0 if there's none. So a shift only changes nodes on one path down from the root,
// and a slot's key is found on the path up to it.
//
// No path is longer than the list of nodes. Each walk is a `for` over that many steps, so that a
// user's `must terminate` can see that it ends without using the claims.
//
// For the proofs, a treap also remembers its *shape*, which says where each node's subtree is in
// the order of the keys. That's never compiled.

part treap_proofs

import splitmix

internal type Slot = Size

internal const max_key = 1 << 60

type Node { offset: Int, parent: Slot?, left: Slot? = none, right: Slot? = none }

internal type Treap { nodes: List<Node>, root: Slot?, vacant: List<Slot>, shape: ProofOnly<Shape> }
  claim are_in_order(@shape.keys)
  claim are_inside(@shape.spans, @shape.keys.size)
  claim are_nested(@shape.spans)
  claim covers(@shape.spans, @root, 0, @shape.keys.size)
  claim children_cover(@nodes, @shape.spans)
  claim parents_agree(@nodes, @shape.spans, @root)
  claim offsets_agree(@nodes, @shape.spans, @shape.keys)
  claim are_vacant(@vacant, @shape.spans)
  claim @shape.keys.size - 1 + @vacant.size == @nodes.size

// To a caller's claims, a treap is just the slots that it has, and the key in each.
internal spec fn Treap.has(self, slot: Int) -> Bool { is_used(@shape.spans, slot) }
internal spec fn Treap.key(self, slot: Int) -> Int { key_at(@shape.keys, @span(slot).rank) }

internal spec fn Treap.is_same_at(self, other: Treap, slot: Int) -> Bool {
  @has(slot) == other.has(slot) and if @has(slot) { @key(slot) == other.key(slot) }
}

internal fn Treap.new() -> Treap {
  claim every slot: Slot { not result.has(slot) }
  claim never panics

  Treap { nodes: [], root: none, vacant: [], shape: proof_only(Shape { spans: [], keys: [0] }) }
}

internal fn Treap.is_empty(self) -> Bool {
  claim result == every slot: Slot { not @has(slot) }

  @root is none
}

// Mixing twice keeps the priorities unrelated to keys that a caller draws from the same generator.
fn priority(slot: Slot) -> u64 { splitmix.mix(splitmix.mix(u64(slot) +% splitmix.increment)) }

internal fn Treap.key_of(self, slot: Slot) -> Int {
  proved require @has(slot)
  claim result == @key(slot) and 0 <= result <= max_key
  claim never panics

  var at = slot, key = @nodes[slot].offset
  for steps in 0..@nodes.size {
    invariant @has(at) and @width(at) >= steps + 2
    invariant key == @key(slot) - key_at(@shape.keys, @span(at).low)

    parent = @nodes[at].parent else return key
    if @nodes[parent].right == at { key += @nodes[parent].offset }
    at = parent
  }

  panic("a path ends at the root")
}

// Where a search for a key leaves the tree, which is just before any keys that equal it.
data Gap { before: Slot? = none, after: Slot? = none, base: Int = 0 }

fn Treap.gap_at(self, key: Int) -> Gap {
  claim @is_search(key, result, none)
  claim never panics

  var gap = Gap {}, link = @root
  for steps in 0..@nodes.size + 1 {
    invariant @is_search(key, gap, link)
    invariant @rank_after(gap) - @rank_before(gap) + steps <= @shape.keys.size

    at = link else return gap
    node = @nodes[at]
    if gap.base + node.offset >= key {
      (gap.after, link) = (at, node.left)
    } else {
      (gap.before, gap.base, link) = (at, gap.base + node.offset, node.right)
    }
  }

  panic("a path ends at a leaf")
}

// Adds a key, and returns its slot. That's one that was vacated, if there is one.
internal fn Treap.add(edit self, key: Int) -> Slot {
  proved require 0 <= key <= max_key
  claim not (old self).has(result) and @has(result) and @key(result) == key
  claim every other: Slot { other == result or @is_same_at(old self, other) }
  claim never panics

  slot = @add_leaf(key)
  for _ in 0..@nodes.size {
    invariant @has(slot) and @key(slot) == key

    parent = @nodes[slot].parent else break
    if priority(parent) >= priority(slot) { break }
    @rotate_up(slot, parent)
  }

  slot
}

fn Treap.add_leaf(edit self, key: Int) -> Slot {
  proved require 0 <= key <= max_key
  claim not (old self).has(result) and @has(result) and @key(result) == key
  claim every other: Slot { other == result or @is_same_at(old self, other) }
  claim @is_first_with_its_key(result)
  claim every other: Slot {
    if (old self).has(other) and @key(other) < key {
      @span(other).rank == (old self).span(other).rank
    }
  }

  claim never panics

  gap = @gap_at(key)
  spec low = @rank_before(gap)
  spec keys = @shape.keys
  spec spans = if @vacant.is_empty() { @shape.spans + [no_span()] } else { @shape.spans }
  if @vacant.is_empty() {
    @vacant.push(@nodes.size)
    @nodes.push(Node { offset: 0, parent: none })
  }

  slot = @vacant.pop() else never
  var parent: Slot? = none
  if gap.before is some(before) and @nodes[before].right is none {
    (parent, @nodes[before].right) = (before, slot)
  } else if gap.after is some(after) {
    (parent, @nodes[after].left) = (after, slot)
  } else {
    @root = slot
  }

  @nodes[slot] = Node { offset: key - gap.base, parent }
  @shape = proof_only(
    Shape {
      spans: renumbered(spans, low, 1)
        .with_item_at(slot, Span { low, rank: low + 1, high: low + 2 }),
      keys: keys[..low + 1] + [key] + keys[low + 1..],
    }
  )

  slot
}

// Removes the key in a slot.
internal fn Treap.remove(edit self, slot: Slot) {
  proved require @has(slot)
  claim not @has(slot)
  claim every other: Slot { other == slot or @is_same_at(old self, other) }
  claim never panics

  for steps in 0..@nodes.size {
    invariant @has(slot)
      and @nodes.size == old @nodes.size
      and @width(slot) + steps <= @nodes.size + 1

    child = @higher_child(slot) else return @remove_leaf(slot)
    @rotate_up(child, slot)
  }

  panic("a path ends at a leaf")
}

fn Treap.higher_child(self, slot: Slot) -> Slot? {
  proved require @has(slot)
  claim (result is none) == (@nodes[slot].left is none and @nodes[slot].right is none)
  claim result == @nodes[slot].left or result == @nodes[slot].right
  claim never panics

  left = @nodes[slot].left else return @nodes[slot].right
  right = @nodes[slot].right else return left
  if priority(left) > priority(right) { left } else { right }
}

fn Treap.remove_leaf(edit self, slot: Slot) {
  proved require @has(slot) and @nodes[slot].left is none and @nodes[slot].right is none
  claim not @has(slot)
  claim every other: Slot { other == slot or @is_same_at(old self, other) }
  claim never panics

  spec rank = @span(slot).rank
  replace_link(edit @nodes, edit @root, slot, none)
  @vacant.push(slot)
  @shape = proof_only(
    Shape {
      spans: renumbered(@shape.spans, rank, -1).with_item_at(slot, no_span()),
      keys: @shape.keys.without(rank),
    }
  )
}

// Puts a child in its parent's place, and the parent below it. No key changes.
fn Treap.rotate_up(edit self, child: Slot, parent: Slot) {
  proved require @has(parent) and (@nodes[parent].left == child or @nodes[parent].right == child)
  claim every slot: Slot { @is_same_at(old self, slot) }
  claim @nodes.size == old @nodes.size and @width(parent) < (old self).width(parent)
  claim @shape.keys == (old @shape).keys
  claim every slot: Slot {
    @span(slot)
      == if slot == child {
        Span { ..(old self).span(parent), rank: (old self).span(child).rank }
      } else if slot == parent {
        cut_at((old self).span(parent), (old self).span(child).rank)
      } else {
        (old self).span(slot)
      }
  }

  claim never panics

  spec upper = @span(parent)
  spec rank = @span(child).rank
  replace_link(edit @nodes, edit @root, parent, child)
  var rising = @nodes[child], sinking = @nodes[parent]
  is_left = sinking.left == child
  between = if is_left { rising.right } else { rising.left }
  if is_left {
    (rising.right, sinking.left) = (parent, between)
    sinking.offset -= rising.offset
  } else {
    (rising.left, sinking.right) = (parent, between)
    rising.offset += sinking.offset
  }

  (rising.parent, sinking.parent) = (sinking.parent, child)
  (@nodes[child], @nodes[parent]) = (rising, sinking)
  if between is some(moved) { @nodes[moved].parent = parent }
  @shape = proof_only(
    Shape {
      spans: @shape.spans
        .with_item_at(child, Span { ..upper, rank })
        .with_item_at(
          parent,
          if is_left { Span { ..upper, low: rank } } else { Span { ..upper, high: rank } },
        ),
      keys: @shape.keys,
    }
  )
}

// Changes the link that leads down to a slot.
fn replace_link(edit nodes: [Node], edit root: Slot?, slot: Slot, link: Slot?) {
  if nodes[slot].parent is some(parent) {
    if nodes[parent].left == slot { nodes[parent].left = link } else { nodes[parent].right = link }
  } else {
    root = link
  }
}

// Adds a distance to each key from `start` on. That mustn't take one below an earlier key, or 0.
internal fn Treap.shift(edit self, start: Int, distance: Int) {
  spec keys = (old @shape).keys
  spec spans = (old @shape).spans
  proved require every slot: Slot {
    if @has(slot) and @key(slot) >= start { max(start - 1, 0) <= @key(slot) + distance <= max_key }
  }

  claim every slot: Slot { @has(slot) == (old self).has(slot) }
  claim every slot: Slot {
    key = (old self).key(slot)
    if @has(slot) {
      @key(slot) == if key >= start { key + distance } else { key }
    }
  }

  claim never panics

  prove every rank in 1..keys.size {
    if keys[rank] >= start { max(start - 1, 0) <= keys[rank] + distance <= max_key }
  } by {
    prove @key(@slot_with(@root, 0, keys.size, rank)) == keys[rank]
  }

  @shape = proof_only(Shape { spans, keys: shifted(keys, start, distance) })
  prove are_in_order(@shape.keys)
  var link = @root, base = 0
  spec var low = 0
  spec var high = keys.size
  for steps in 0..@nodes.size + 1 {
    invariant covers(spans, link, low, high)
      and 0 <= low < high <= keys.size
      and high - low + steps <= keys.size
    invariant base == keys[low] and (low == 0 or base < start)
    invariant @nodes.size == spans.size and every slot in 0..spans.size {
      before = (old @nodes)[slot]
      is_ahead = low <= spans[slot].low and spans[slot].high <= high
      has_moved = spans[slot].rank != 0 and straddles(keys, spans[slot], start) and not is_ahead
      @nodes[slot].offset == before.offset + (if has_moved { distance } else { 0 })
        and @nodes[slot].parent == before.parent
        and @nodes[slot].left == before.left
        and @nodes[slot].right == before.right
    }

    at = link else return
    edit node = @nodes[at]
    if base + node.offset >= start {
      node.offset += distance
      link = node.left
      spec high = spans[at].rank
    } else {
      spec low = spans[at].rank
      base += node.offset
      link = node.right
    }
  }

  panic("a path ends at a leaf")
}

// Cuts a stretch out of the number line. The keys from `start` to `start + length` all become
// `start`, and the later ones fall by `length`. Keys that are equal move together, in one shift.
internal fn Treap.collapse(edit self, start: Int, length: Int) {
  proved require 0 <= start <= max_key and length >= 0
  claim every slot: Slot { @has(slot) == (old self).has(slot) }
  claim every slot: Slot {
    if @has(slot) { @key(slot) == collapsed((old self).key(slot), start, length) }
  }

  claim never panics

  var left = length
  while left > 0 {
    invariant every slot: Slot {
      if @has(slot) {
        @key(slot) == collapsed((old self).key(slot), start, length - left)
      }
    }

    next = @first_from(start + 1) else return
    if next <= start { panic("the search began after `start`") }
    step = min(next - start, left)
    @shift(start + 1, -step)
    left -= step
  }
}

internal spec fn collapsed(key: Int, start: Int, length: Int) -> Int {
  if key <= start { key } else { max(key - length, start) }
}

// Makes two stretches of the number line trade places: the one from `start` up to `middle`, and the
// one from there up to `end`. That takes a few walks up and down, however many keys they hold.
internal fn Treap.swap_stretches(edit self, start: Int, middle: Int, end: Int) {
  proved require 0 <= start < middle < end <= max_key
  claim every slot: Slot { @has(slot) == (old self).has(slot) }
  claim every slot: Slot {
    if @has(slot) {
      @key(slot) == swapped((old self).key(slot), start, middle, end)
    }
  }

  claim never panics

  // A temporary key at each edge is lifted to the top. That leaves the middle one with just the two
  // stretches under it, one on each side.
  first = @add_leaf(start)
  pivot = @add_leaf(middle)
  last = @add_leaf(end)
  @lift(pivot)
  @lift(first)
  @lift(last)
  @swap_children(pivot, end - middle)

  // The pivot is the lowest and `last` is the root. Removing them from the bottom up keeps the
  // other nodes in order of priority.
  @remove(pivot)
  @remove(first)
  @remove(last)
}

internal spec fn swapped(key: Int, start: Int, middle: Int, end: Int) -> Int {
  if start <= key < middle {
    key + (end - middle)
  } else if middle <= key < end {
    key - (middle - start)
  } else {
    key
  }
}

// Makes a node the root, whatever its priority. No key changes.
fn Treap.lift(edit self, slot: Slot) {
  spec rank = (old self).span(slot).rank
  proved require @has(slot)
  claim @shape.keys == (old @shape).keys and @root == slot
  claim every other: Slot { @span(other).rank == (old self).span(other).rank }
  claim every other: Slot {
    if @has(other) and other != slot { @span(other) == cut_at((old self).span(other), rank) }
  }

  claim never panics

  for steps in 0..@nodes.size {
    invariant @has(slot) and @width(slot) >= steps + 2 and @nodes.size == old @nodes.size
    invariant every other: Slot { @span(other).rank == (old self).span(other).rank }
    invariant every other: Slot {
      if @has(other) and other != slot {
        cut_at(@span(other), rank) == cut_at((old self).span(other), rank)
      }
    }

    parent = @nodes[slot].parent else return
    @rotate_up(slot, parent)
  }

  panic("a path ends at the root")
}

// Swaps a node's subtrees, and gives it a new offset. Their own offsets don't change, since each
// subtree just takes the other's place after a base.
fn Treap.swap_children(edit self, slot: Slot, offset: Int) {
  spec top = (old self).span(slot)
  spec keys = (old @shape).keys
  proved require @has(slot) and top.high < keys.size
  proved require offset == keys[top.high] - keys[top.rank]
  claim every other: Slot { @has(other) == (old self).has(other) }
  claim every other: Slot {
    if @has(other) and other != slot {
      @key(other) == key_after_swap(keys, top, (old self).span(other).rank)
    }
  }

  claim never panics

  node = @nodes[slot]
  @nodes[slot] = Node { ..node, offset, left: node.right, right: node.left }
  @shape =
    proof_only(Shape { spans: swapped_spans(@shape.spans, top), keys: swapped_keys(keys, top) })
}

// Returns the least key that's at least `start`.
internal fn Treap.first_from(self, start: Int) -> Int? {
  claim if result is some(key) {
    start <= key and 0 <= key <= max_key and any slot: Slot { @has(slot) and @key(slot) == key }
  }

  claim every slot: Slot {
    if @has(slot) and @key(slot) >= start { result is some(key) and key <= @key(slot) }
  }

  claim never panics

  @key_of(try @gap_at(start).after)
}

// Returns the greatest key that's less than `end`.
internal fn Treap.last_before(self, end: Int) -> Int? {
  claim if result is some(key) {
    0 <= key < end and key <= max_key and any slot: Slot { @has(slot) and @key(slot) == key }
  }

  claim every slot: Slot {
    if @has(slot) and @key(slot) < end { result is some(key) and key >= @key(slot) }
  }

  claim never panics

  @key_of(try @gap_at(end).before)
}

// Returns the slots of the keys from `start` up to, but not including, `end`.
internal fn Treap.slots_in(self, start: Int, end: Int) -> List<Slot> {
  claim every slot in result { @has(slot) and start <= @key(slot) < end }
  claim every slot: Slot {
    if @has(slot) and start <= @key(slot) < end { result.has(slot) }
  }

  claim every j in 0..result.size {
    every i in 0..j { result[i] != result[j] }
  }

  claim never panics

  gap = @gap_at(start)
  spec first = @rank_after(gap)
  var slots = List<Slot>(), link = gap.after
  for steps in 0..@nodes.size + 1 {
    invariant slots.size == steps and @has_rank(link, first + steps)
    invariant every at, slot in slots {
      @has(slot) and @span(slot).rank == first + at and @key(slot) < end
    }

    invariant every slot: Slot {
      if @has(slot) and first <= @span(slot).rank < first + steps {
        slots[@span(slot).rank - first] == slot
      }
    }

    slot = link else return slots
    if @key_of(slot) >= end { return slots }
    slots.push(slot)
    link = @next_after(slot)
  }

  panic("no slot is visited twice")
}

// Returns the slot that's next in the tree's order.
fn Treap.next_after(self, slot: Slot) -> Slot? {
  proved require @has(slot)
  claim @has_rank(result, @span(slot).rank + 1)
  claim never panics

  if @nodes[slot].right is some(right) { return @first_under(right) }
  var at = slot
  for steps in 0..@nodes.size {
    invariant @has(at) and @span(at).high == @span(slot).rank + 1 and @width(at) >= steps + 2

    parent = try @nodes[at].parent
    if @nodes[parent].left == at { return parent }
    at = parent
  }

  panic("a path ends at the root")
}

fn Treap.first_under(self, slot: Slot) -> Slot {
  proved require @has(slot)
  claim @has(result) and @span(result).rank == @span(slot).low + 1
  claim never panics

  var at = slot
  for steps in 0..@nodes.size {
    invariant @has(at)
      and @span(at).low == @span(slot).low
      and @width(at) + steps <= @shape.keys.size

    at = @nodes[at].left else return at
  }

  panic("a path ends at a leaf")
}
