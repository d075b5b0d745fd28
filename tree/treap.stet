// A set of numbers, called keys, in which all those from some point on can be shifted at once. Keys
// may repeat. Each has a slot, which it keeps until it's removed.
//
// It's a treap: a binary search tree in which a node is above those of a lower priority. The
// priorities are as good as random, so a path from the root is about 2 ln n nodes long, whatever
// order the keys came in.
//
// A node doesn't store its key. It stores its offset from its *base*, which is the key just before
// its subtree, or 0 if there's none. So a shift only changes nodes on one path down from the root,
// and a slot's key is found on the path up to it.
//
// No path is longer than the list of nodes. Each walk is a `for` over that many steps, so that a
// user's `must terminate` can see that it ends without using the claims.

import splitmix

pub type Slot = Size

type Node { offset: Int, parent: Slot?, left: Slot? = none, right: Slot? = none }

pub type Treap { nodes: List<Node>, root: Slot?, vacant: List<Slot> }

pub fn Treap.new() -> Treap { Treap { nodes: [], root: none, vacant: [] } }

pub fn Treap.is_empty(self) -> Bool { @root is none }

// Mixing twice keeps the priorities unrelated to keys that a caller draws from the same generator.
fn priority(slot: Slot) -> u64 { splitmix.mix(splitmix.mix(u64(slot) +% splitmix.increment)) }

pub fn Treap.key_of(self, slot: Slot) -> Int {
  var at = slot, key = @nodes[slot].offset
  for _ in 0..@nodes.size {
    parent = @nodes[at].parent else return key
    if @nodes[parent].right == at { key += @nodes[parent].offset }
    at = parent
  }

  panic("a path ends at the root")
}

// Where a search for a key leaves the tree, which is just before any keys that equal it.
data Gap { before: Slot? = none, after: Slot? = none, base: Int = 0 }

fn Treap.gap_at(self, key: Int) -> Gap {
  var gap = Gap {}, link = @root
  for _ in 0..=@nodes.size {
    at = link else return gap
    node = @nodes[at]
    if gap.base + node.offset >= key {
      (gap.after, link) = (at, node.left)
    } else {
      (gap.before, gap.base, link) = (at, gap.base + node.offset, node.right)
    }
  }

  panic("a path ends at a leaf")
}

// Adds a key, and returns its slot. That's one that was vacated, if there is one.
pub fn Treap.add(edit self, key: Int) -> Slot {
  slot = @add_leaf(key)
  for _ in 0..@nodes.size {
    parent = @nodes[slot].parent else break
    if priority(parent) >= priority(slot) { break }
    @rotate_up(slot, parent)
  }

  slot
}

fn Treap.add_leaf(edit self, key: Int) -> Slot {
  gap = @gap_at(key)
  if @vacant.is_empty() {
    @vacant.push(@nodes.size)
    @nodes.push(Node { offset: 0, parent: none })
  }

  slot = @vacant.pop() else never
  var parent: Slot? = none
  if gap.before is some(before) and @nodes[before].right is none {
    (parent, @nodes[before].right) = (before, slot)
  } else if gap.after is some(after) {
    (parent, @nodes[after].left) = (after, slot)
  } else {
    @root = slot
  }

  @nodes[slot] = Node { offset: key - gap.base, parent }
  slot
}

// Removes the key in a slot.
pub fn Treap.remove(edit self, slot: Slot) {
  for _ in 0..@nodes.size {
    child = @higher_child(slot) else return @remove_leaf(slot)
    @rotate_up(child, slot)
  }

  panic("a path ends at a leaf")
}

fn Treap.higher_child(self, slot: Slot) -> Slot? {
  left = @nodes[slot].left else return @nodes[slot].right
  right = @nodes[slot].right else return left
  if priority(left) > priority(right) { left } else { right }
}

fn Treap.remove_leaf(edit self, slot: Slot) {
  replace_link(edit @nodes, edit @root, slot, none)
  @vacant.push(slot)
}

// Puts a child in its parent's place, and the parent below it. No key changes.
fn Treap.rotate_up(edit self, child: Slot, parent: Slot) {
  replace_link(edit @nodes, edit @root, parent, child)
  var rising = @nodes[child], sinking = @nodes[parent]
  is_left = sinking.left == child
  between = if is_left { rising.right } else { rising.left }
  if is_left {
    (rising.right, sinking.left) = (parent, between)
    sinking.offset -= rising.offset
  } else {
    (rising.left, sinking.right) = (parent, between)
    rising.offset += sinking.offset
  }

  (rising.parent, sinking.parent) = (sinking.parent, child)
  (@nodes[child], @nodes[parent]) = (rising, sinking)
  if between is some(moved) { @nodes[moved].parent = parent }
}

// Changes the link that leads down to a slot.
fn replace_link(edit nodes: [Node], edit root: Slot?, slot: Slot, link: Slot?) {
  if nodes[slot].parent is some(parent) {
    if nodes[parent].left == slot { nodes[parent].left = link } else { nodes[parent].right = link }
  } else {
    root = link
  }
}

// Adds a distance to each key from `start` on. That mustn't take one below an earlier key, or 0.
pub fn Treap.shift(edit self, start: Int, distance: Int) {
  var link = @root, base = 0
  for _ in 0..=@nodes.size {
    edit node = @nodes[link else return]
    if base + node.offset >= start {
      node.offset += distance
      link = node.left
    } else {
      base += node.offset
      link = node.right
    }
  }

  panic("a path ends at a leaf")
}

// Cuts a stretch out of the number line. The keys from `start` to `start + length` all become
// `start`, and the later ones fall by `length`. Keys that are equal move together, in one shift.
pub fn Treap.collapse(edit self, start: Int, length: Int) {
  var left = length
  while left > 0 {
    next = @first_from(start + 1) else return
    if next <= start { panic("the search began after `start`") }
    step = min(next - start, left)
    @shift(start + 1, -step)
    left -= step
  }
}

// Returns the least key that's at least `start`.
pub fn Treap.first_from(self, start: Int) -> Int? { @key_of(try @gap_at(start).after) }

// Returns the greatest key that's less than `end`.
pub fn Treap.last_before(self, end: Int) -> Int? { @key_of(try @gap_at(end).before) }

// Returns the slots of the keys from `start` up to, but not including, `end`.
pub fn Treap.slots_in(self, start: Int, end: Int) -> List<Slot> {
  var slots = List<Slot>(), link = @gap_at(start).after
  for _ in 0..=@nodes.size {
    slot = link else return slots
    if @key_of(slot) >= end { return slots }
    slots.push(slot)
    link = @next_after(slot)
  }

  panic("no slot is visited twice")
}

// Returns the slot that's next in the tree's order.
fn Treap.next_after(self, slot: Slot) -> Slot? {
  if @nodes[slot].right is some(right) { return @first_under(right) }
  var at = slot
  for _ in 0..@nodes.size {
    parent = try @nodes[at].parent
    if @nodes[parent].left == at { return parent }
    at = parent
  }

  panic("a path ends at the root")
}

fn Treap.first_under(self, slot: Slot) -> Slot {
  var at = slot
  for _ in 0..@nodes.size { at = @nodes[at].left else return at }
  panic("a path ends at a leaf")
}
