// Counts the visible items before each child of a node, at every threshold at once.
//
// The counts are running totals, so one vector comparison finds the child that has a row. There's a
// level for each importance that the node holds, so the gaps between importances cost nothing.

import ./item { Importance }

// A count's type. A node near the leaves has few items, and a narrow count makes its rows shorter.
pub trait Count: Number {
  of_int(count: Int) -> Self
  as_int(self) -> Int
}

u16 is Count {
  fn of_int(count: Int) -> u16 { u16(count) }
  fn as_int(self) -> Int { self }
}

u32 is Count {
  fn of_int(count: Int) -> u32 { u32(count) }
  fn as_int(self) -> Int { self }
}

Int is Count {
  fn of_int(count: Int) -> Int { count }
  fn as_int(self) -> Int { self }
}

// There's room for `n - 1` children, and `n` is at most 64. In each row of `starts`, the places
// past the last child have the total, as if there were empty children there.
pub type Counts<C: Count, n> {
  // The importance of each level, in rising order.
  pub readonly importances: List<u8>,
  // For each level and child, the number of items before that child at that level or a higher one.
  starts: List<[C; n]>,
  // For each threshold, the lowest level that it shows, or the number of levels if it shows none.
  level_at: [u8; 256],
}

pub fn Counts.new() -> Counts<C, n> { Counts { importances: [], starts: [], level_at: [0; 256] } }

// These are the counts of some children, given the importances of each one's items.
pub spec fn Counts.are_of(self, children: [[Int]]) -> Bool {
  @starts.size == @importances.size
    and (every level in 1..@importances.size { @importances[level - 1] < @importances[level] })
    and (every threshold in 0..256 {
      @level_at[threshold] == @importances.count(importance => importance < threshold)
    })
    and (every child in children {
      every importance in child { @importances.any(known => known == importance) }
    })
    and every level, starts in @starts {
      starts[0] == 0 and every child in 0..n - 1 {
        starts[child + 1]
          == starts[child] + C.of_int(
            if child < children.size {
              children[child].count(importance => importance >= @importances[level])
            } else {
              0
            }
          )
      }
    }
}

pub inline fn Counts.size(self) -> Int {
  if @starts.first() is some(starts) { starts[n - 1].as_int() } else { 0 }
}

pub inline fn Counts.visible_count(self, threshold: Importance) -> Int {
  @visible_before(n - 1, threshold)
}

pub inline fn Counts.visible_before(self, child: Int, threshold: Importance) -> Int {
  if @starts.get(@level_at[threshold]) is some(starts) { starts[child].as_int() } else { 0 }
}

// This may be false even though nothing is hidden, if the lowest level has been emptied.
pub inline fn Counts.shows_all(self, threshold: Importance) -> Bool { @level_at[threshold] == 0 }

// The position of a child's first item.
pub inline fn Counts.start_of(self, child: Int) -> Int { @starts[0][child].as_int() }

pub inline fn Counts.size_of(self, child: Int) -> Int { @start_of(child + 1) - @start_of(child) }

// Returns which child has a position, and the position within that child.
pub inline fn Counts.child_at(self, position: Int) -> (Int, Int) { search(@starts[0], position) }

// Returns which child has a row, and the row within that child.
pub inline fn Counts.child_with_row(self, row: Int, threshold: Importance) -> (Int, Int) {
  search(@starts[@level_at[threshold]], row)
}

// Gives the same answer by branches, which the processor can predict and run ahead of. That's
// quicker high in the tree, where the rows of a screen nearly all go the same way.
pub inline fn Counts.usual_child_with_row(self, row: Int, threshold: Importance) -> (Int, Int) {
  starts = @starts[@level_at[threshold]]
  limit = C.of_int(row)
  var child = 0
  while child + 8 < n and starts[child + 8] <= limit { child += 8 }
  while starts[child + 1] <= limit { child += 1 }
  (child, row - starts[child].as_int())
}

inline fn search<C: Count, n>(starts: [C; n], wanted: Int) -> (Int, Int) {
  limit = C.of_int(wanted)
  var later: u64 = 0
  for k in 0..n {
    later |= if starts[k] > limit { u64(1) << k } else { 0 }
  }

  child = later.trailing_zeros() - 1
  (child, wanted - starts[child].as_int())
}

// Counts one more item in a child.
pub inline fn Counts.add(edit self, child: Int, importance: Importance) {
  @make_level(importance)
  for edit starts in @starts[..=@level_at[importance]] { raise(edit starts, child, C.of_int(1)) }
}

// Takes away an item that was counted in a child.
pub inline fn Counts.remove(edit self, child: Int, importance: Importance) {
  for edit starts in @starts[..=@level_at[importance]] { lower(edit starts, child, C.of_int(1)) }
}

// Counts one of a child's items at another importance.
pub inline fn Counts.change(edit self, child: Int, previous: Importance, importance: Importance) {
  @make_level(importance)
  (from, to) = (Int(@level_at[previous]), Int(@level_at[importance]))
  for level in from + 1..=to { raise(edit @starts[level], child, C.of_int(1)) }
  for level in to + 1..=from { lower(edit @starts[level], child, C.of_int(1)) }
}

// Counts more items in a child, given their importances and how many of them each threshold shows.
pub inline fn Counts.add_many(
  edit self,
  child: Int,
  importances: [u8],
  visible: fn(Importance) -> Int,
) {
  for importance in importances { @make_level(importance) }
  for level, importance in @importances {
    count = visible(importance)
    if count == 0 { break }
    raise(edit @starts[level], child, C.of_int(count))
  }
}

// Counts a child again once it has lost items, given how many each threshold still shows.
pub inline fn Counts.shrink(edit self, child: Int, visible: fn(Importance) -> Int) {
  for level, importance in @importances {
    edit starts = @starts[level]
    lost = starts[child + 1] - starts[child] - C.of_int(visible(importance))
    if lost == 0 { break }
    lower(edit starts, child, lost)
  }
}

inline fn raise<C: Count, n>(edit starts: [C; n], child: Int, amount: C) {
  edited = C.of_int(child)
  for k in 0..n {
    starts[k] += if C.of_int(k) > edited { amount } else { 0 }
  }
}

inline fn lower<C: Count, n>(edit starts: [C; n], child: Int, amount: C) {
  edited = C.of_int(child)
  for k in 0..n {
    starts[k] -= if C.of_int(k) > edited { amount } else { 0 }
  }
}

// Makes two children of one, given how many items each threshold shows in the first of them.
pub inline fn Counts.split(edit self, child: Int, visible: fn(Importance) -> Int) {
  for level, importance in @importances {
    edit starts = @starts[level]
    starts.copy_items(child + 1, child + 2, n - child - 2)
    starts[child + 1] = starts[child] + C.of_int(visible(importance))
  }
}

// Makes one child of a child and the next.
pub fn Counts.join(edit self, child: Int) {
  for edit starts in @starts { starts.copy_items(child + 2, child + 1, n - child - 2) }
}

// Forgets the children from `first` up to, but not including, `end`, and any level that's left
// empty.
pub simd fn Counts.remove_children(edit self, first: Int, end: Int) {
  for edit starts in @starts {
    gone = starts[end] - starts[first]
    total = starts[n - 1]
    starts.copy_items(end, first, n - end)
    starts[first + n - end..].fill(total)
    if first > 0 {
      lower(edit starts, first - 1, gone)
    } else {
      for edit start in starts { start -= gone }
    }
  }

  for level in reverse 0..@starts.size {
    higher: C = if @starts.get(level + 1) is some(starts) { starts[n - 1] } else { 0 }
    if @starts[level][n - 1] == higher { @remove_level(level) }
  }
}

// Adds another node's children after this one's, of which there are `width`.
pub fn Counts.append(edit self, width: Int, next: Counts<C, n>) {
  for importance in next.importances { @make_level(importance) }
  for level, importance in @importances {
    edit starts = @starts[level]
    for child in width + 1..n {
      starts[child] += C.of_int(next.visible_before(child - width, importance))
    }
  }
}

inline fn Counts.make_level(edit self, importance: Importance) {
  // An importance has a level if the next threshold hides it. This spares reading `importances`.
  end = if importance == 255 { @starts.size } else { Int(@level_at[importance + 1]) }
  if end == @level_at[importance] { @insert_level(importance) }
}

fn Counts.insert_level(edit self, importance: Importance) {
  level = Int(@level_at[importance])
  zero: C = 0
  higher = if @starts.get(level) is some(starts) { starts } else { [zero; n] }
  @starts.reserve_exact(1)
  @starts.insert(level, higher)
  @importances.insert(level, u8(importance))
  for edit later in @level_at[importance + 1..] { later += 1 }
}

fn Counts.remove_level(edit self, level: Int) {
  importance = Int(@importances.remove(level))
  @starts.remove(level)
  for edit later in @level_at[importance + 1..] { later -= 1 }
}
