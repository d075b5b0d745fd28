// The definitions and lemmas behind the claims in treap.stet. None of this is compiled.

part of treap

// A node's *rank* is its place in the tree's order, from 1. Its subtree has the ranks that are
// between `low` and `high`, without those two. A vacant slot has rank 0.
spec data Span { low: Int, rank: Int, high: Int }

// Each slot's span, and the key at each rank. Rank 0 has the base of the whole tree, which is 0.
spec data Shape { spans: List<Span>, keys: List<Int> }

spec fn no_span() -> Span { Span { low: 0, rank: 0, high: 0 } }

spec fn is_used(spans: [Span], slot: Int) -> Bool {
  0 <= slot < spans.size and spans[slot].rank != 0
}

spec fn are_in_order(keys: [Int]) -> Bool {
  keys.size >= 1 and keys[0] == 0 and every later in 0..keys.size {
    0 <= keys[later] <= max_key and every earlier in 0..later { keys[earlier] <= keys[later] }
  }
}

spec fn is_under(lower: Span, upper: Span) -> Bool {
  (upper.low <= lower.low and lower.high <= upper.rank)
    or (upper.rank <= lower.low and lower.high <= upper.high)
}

// Of any two nodes, either one is under the other or their subtrees are apart.
spec fn are_nested(spans: [Span]) -> Bool {
  every i in 0..spans.size {
    every j in 0..spans.size {
      i == j or spans[i].rank == 0 or spans[j].rank == 0 or is_nested(spans[i], spans[j])
    }
  }
}

spec fn is_nested(a: Span, b: Span) -> Bool {
  a.high <= b.low or b.high <= a.low or is_under(a, b) or is_under(b, a)
}

spec fn are_inside(spans: [Span], end: Int) -> Bool {
  every slot in 0..spans.size {
    spans[slot].rank == 0 or 0 <= spans[slot].low < spans[slot].rank < spans[slot].high <= end
  }
}

// A link leads to the subtree that has just the ranks between `low` and `high`.
spec fn covers(spans: [Span], link: Slot?, low: Int, high: Int) -> Bool {
  slot = link else return high == low + 1
  is_used(spans, slot) and spans[slot].low == low and spans[slot].high == high
}

spec fn children_cover(nodes: [Node], spans: [Span]) -> Bool {
  nodes.size == spans.size and every slot in 0..nodes.size {
    if spans[slot].rank != 0 {
      covers(spans, nodes[slot].left, spans[slot].low, spans[slot].rank)
        and covers(spans, nodes[slot].right, spans[slot].rank, spans[slot].high)
    }
  }
}

// Each node is the child of its parent, or else the root.
spec fn parents_agree(nodes: [Node], spans: [Span], root: Slot?) -> Bool {
  nodes.size == spans.size and every slot in 0..nodes.size {
    if spans[slot].rank != 0 {
      if nodes[slot].parent is some(parent) {
        is_used(spans, parent) and (nodes[parent].left == slot or nodes[parent].right == slot)
      } else {
        root == slot
      }
    }
  }
}

spec fn key_at(keys: [Int], rank: Int) -> Int { keys.get(rank) else 0 }

spec fn offsets_agree(nodes: [Node], spans: [Span], keys: [Int]) -> Bool {
  nodes.size == spans.size and every slot in 0..nodes.size {
    if spans[slot].rank != 0 {
      nodes[slot].offset == key_at(keys, spans[slot].rank) - key_at(keys, spans[slot].low)
    }
  }
}

spec fn are_vacant(vacant: [Slot], spans: [Span]) -> Bool {
  every j in 0..vacant.size {
    vacant[j] < spans.size
      and spans[vacant[j]].rank == 0
      and every i in 0..j { vacant[i] != vacant[j] }
  }
}

spec fn Treap.span(self, slot: Int) -> Span { @shape.spans.get(slot) else no_span() }
spec fn Treap.width(self, slot: Int) -> Int { @span(slot).high - @span(slot).low }

// The ranks on each side of a gap.
spec fn Treap.rank_before(self, gap: Gap) -> Int {
  if gap.before is some(slot) { @span(slot).rank } else { 0 }
}

spec fn Treap.rank_after(self, gap: Gap) -> Int {
  if gap.after is some(slot) { @span(slot).rank } else { @shape.keys.size }
}

// None stands for the rank after the last.
spec fn Treap.has_rank(self, link: Slot?, rank: Int) -> Bool {
  slot = link else return rank == @shape.keys.size
  @has(slot) and @span(slot).rank == rank
}

// A search for a key has come this far, and goes on by `link`.
spec fn Treap.is_search(self, key: Int, gap: Gap, link: Slot?) -> Bool {
  low = @rank_before(gap)
  high = @rank_after(gap)
  (if gap.before is some(before) { @has(before) and @key(before) < key })
    and (if gap.after is some(after) { @has(after) and @key(after) >= key })
    and covers(@shape.spans, link, low, high)
    and gap.base == key_at(@shape.keys, low)
    and ((gap.before is some(before) and @nodes[before].right == link)
      or (gap.after is some(after) and @nodes[after].left == link)
      or (gap.before is none and gap.after is none and @root == link))
}

// Moves the ranks that are above `rank`, to make room for another or to close a gap.
spec fn renumbered(spans: [Span], rank: Int, step: Int) -> [Span] {
  spans.map(span => Span {
    low: if span.low > rank { span.low + step } else { span.low },
    rank: if span.rank > rank { span.rank + step } else { span.rank },
    high: if span.high > rank { span.high + step } else { span.high },
  })
}

spec fn shifted(keys: [Int], start: Int, distance: Int) -> [Int] {
  range_list(0, keys.size)
    .map(rank => if rank > 0 and keys[rank] >= start { keys[rank] + distance } else { keys[rank] })
}

// A shift changes the offset of a node whose key moves, unless its base moves too.
spec fn straddles(keys: [Int], span: Span, start: Int) -> Bool {
  key_at(keys, span.rank) >= start and (span.low == 0 or key_at(keys, span.low) < start)
}

// Searches a subtree for the slot that has a rank.
spec fn Treap.slot_with(self, link: Slot?, low: Int, high: Int, rank: Int) -> Int {
  decreases high - low
  claim if covers(@shape.spans, link, low, high) and low < rank < high {
    @has(result) and @span(result).rank == rank
  }

  slot = link else return 0
  middle = @span(slot).rank
  if not (@has(slot) and low < middle < high) or rank == middle { return slot }
  if rank < middle {
    @slot_with(@nodes[slot].left, low, middle, rank)
  } else {
    @slot_with(@nodes[slot].right, middle, high, rank)
  }
}

spec fn Treap.is_first_with_its_key(self, slot: Int) -> Bool {
  rank = @span(slot).rank
  rank == 1 or key_at(@shape.keys, rank - 1) < @key(slot)
}

// What's left of a node's span once the node with another rank is above it.
spec fn cut_at(span: Span, rank: Int) -> Span {
  if span.rank < rank {
    Span { ..span, high: min(span.high, rank) }
  } else {
    Span { ..span, low: max(span.low, rank) }
  }
}

// The definitions below are for a swap of the two subtrees under `top`.

spec fn swapped_spans(spans: [Span], top: Span) -> [Span] {
  spans.map(span => swapped_span(span, top))
}

spec fn swapped_span(span: Span, top: Span) -> Span {
  if span.rank == top.rank {
    Span { ..span, rank: top.low + top.high - top.rank }
  } else if top.low < span.rank < top.high {
    step = if span.rank < top.rank { top.high - top.rank } else { top.low - top.rank }
    Span { low: span.low + step, rank: span.rank + step, high: span.high + step }
  } else {
    span
  }
}

// The new key of the node that had a rank.
spec fn key_after_swap(keys: [Int], top: Span, rank: Int) -> Int {
  if top.low < rank < top.rank {
    key_at(keys, rank) + key_at(keys, top.high) - key_at(keys, top.rank)
  } else if top.rank < rank < top.high {
    key_at(keys, rank) + key_at(keys, top.low) - key_at(keys, top.rank)
  } else {
    key_at(keys, rank)
  }
}

spec fn swapped_keys(keys: [Int], top: Span) -> [Int] {
  range_list(0, keys.size).map(rank => swapped_key(keys, top, rank))
}

// The key that a rank has afterward.
spec fn swapped_key(keys: [Int], top: Span, rank: Int) -> Int {
  middle = top.low + top.high - top.rank
  if top.low < rank <= middle {
    key_at(keys, rank + top.rank - top.low) + key_at(keys, top.low) - key_at(keys, top.rank)
  } else if middle < rank < top.high {
    key_at(keys, rank + top.rank - top.high) + key_at(keys, top.high) - key_at(keys, top.rank)
  } else {
    key_at(keys, rank)
  }
}
