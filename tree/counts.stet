// Counts the visible items before each child of a node, at every threshold at once.
//
// The counts are running totals, so one vector comparison finds the child that has a row. There's a
// level for each importance that the node holds, so the gaps between importances cost nothing.

part counts_proofs

import masks
import ./item { Importance }

// A count's type. A node near the leaves has few items, and a narrow count makes its rows shorter.
internal trait Count: Number {
  const greatest: Int
  of_int(count: Int) -> Self
  as_int(self) -> Int
}

u16 is Count {
  greatest = 0xffff
  fn of_int(count: Int) -> u16 { u16(count) }
  fn as_int(self) -> Int { self }
}

u32 is Count {
  greatest = 0xffff_ffff
  fn of_int(count: Int) -> u32 { u32(count) }
  fn as_int(self) -> Int { self }
}

Int is Count {
  greatest = 0x7fff_ffff_ffff_ffff
  fn of_int(count: Int) -> Int { count }
  fn as_int(self) -> Int { self }
}

// There's room for `n - 1` children, and `n` is at most 64. In each row of `starts`, the places
// past the last child have the total, as if there were empty children there.
internal type Counts<C: Count, n> {
  // The importance of each level, in rising order.
  pub readonly importances: List<u8>,
  // For each level and child, the number of items before that child at that level or a higher one.
  starts: List<[C; n]>,
  // For each threshold, the lowest level that it shows, or the number of levels if it shows none.
  level_at: [u8; 256],
}
  claim are_levels(@importances, @level_at) and @starts.size == @importances.size
  claim every starts in @starts { starts[0] == 0 }
  claim are_ordered(@starts, @level_at)

// The number of visible items before a child.
internal spec fn Counts.before(self, child: Int, threshold: Int) -> Int {
  cell(@starts, level_of(@level_at, threshold), child)
}

// The number of visible items in a child. The claims below say how each edit changes this.
internal spec fn Counts.within(self, child: Int, threshold: Int) -> Int {
  step(@starts, @level_at, child, threshold)
}

// Some items that can say how many of them each threshold shows.
internal trait Tally {
  spec shown(self, threshold: Int) -> Int

  shown_at(self, threshold: Importance) -> Int
    claim result == @shown(threshold)
    claim never panics
}

internal spec fn lists(importances: [u8], importance: Int) -> Bool {
  any listed in importances { listed == importance }
}

// Each of the items has one of these importances.
internal spec fn has_only<S: Tally>(items: S, importances: [u8]) -> Bool {
  every threshold in 0..256 {
    items.shown(threshold) == items.shown(threshold + 1) or lists(importances, threshold)
  }
}

// A higher threshold never shows more.
internal spec fn is_falling<S: Tally>(items: S) -> Bool {
  items.shown(256) == 0 and every high in 0..=256 {
    every low in 0..=high { items.shown(low) >= items.shown(high) }
  }
}

// A child has at least as many of each importance as these items do.
internal spec fn Counts.covers<C: Count, n, S: Tally>(self, child: Int, items: S) -> Bool {
  is_falling(items) and every high in 0..=256 {
    every low in 0..=high {
      items.shown(low) - items.shown(high) <= @within(child, low) - @within(child, high)
    }
  }
}

internal fn Counts.new() -> Counts<C, n> {
  claim every child in 0..n - 1 {
    every threshold in 0..=256 { result.within(child, threshold) == 0 }
  }

  Counts { importances: [], starts: [], level_at: [0; 256] }
}

internal inline fn Counts.visible_count(self, threshold: Importance) -> Int {
  claim result == @before(n - 1, threshold)

  @visible_before(n - 1, threshold)
}

internal inline fn Counts.visible_before(self, child: Int, threshold: Importance) -> Int {
  proved require 0 <= child < n
  claim result == @before(child, threshold)
  claim never panics

  if @starts.get(@level_at[threshold]) is some(starts) { starts[child].as_int() } else { 0 }
}

// This may be false even though nothing is hidden, if the lowest level has been emptied.
internal inline fn Counts.shows_all(self, threshold: Importance) -> Bool {
  claim if result { @before(n - 1, threshold) == @before(n - 1, 0) }

  @level_at[threshold] == 0
}

// The position of a child's first item. A node that has no levels has no items.
internal inline fn Counts.start_of(self, child: Int) -> Int {
  proved require 0 <= child < n
  claim result == @before(child, 0)
  claim never panics

  if @starts.first() is some(starts) { starts[child].as_int() } else { 0 }
}

internal inline fn Counts.size_of(self, child: Int) -> Int {
  proved require 0 <= child < n - 1
  claim result == @within(child, 0)
  claim never panics

  @start_of(child + 1) - @start_of(child)
}

// A row is in a child, and has another number there.
internal spec fn Counts.locates(
  self,
  row: Int,
  threshold: Int,
  child: Int,
  inner_row: Int,
) -> Bool {
  0 <= child < n - 1
    and @before(child, threshold) + inner_row == row
    and 0 <= inner_row < @within(child, threshold)
}

// Returns which child has a position, and the position within that child.
internal inline fn Counts.child_at(self, position: Int) -> (Int, Int) {
  proved require 0 <= position < @before(n - 1, 0)
  claim @locates(position, 0, result.0, result.1)
  claim never panics

  proof totals_rise(self)
  search(@starts[0], position)
}

// Returns which child has a row, and the row within that child.
internal inline fn Counts.child_with_row(self, row: Int, threshold: Importance) -> (Int, Int) {
  proved require 0 <= row < @before(n - 1, threshold)
  claim @locates(row, threshold, result.0, result.1)
  claim never panics

  search(@starts[@level_at[threshold]], row)
}

// Gives the same answer by branches, which the processor can predict and run ahead of. That's
// quicker high in the tree, where the rows of a screen nearly all go the same way.
internal inline fn Counts.usual_child_with_row(
  self,
  row: Int,
  threshold: Importance,
) -> (Int, Int) {
  proved require 0 <= row < @before(n - 1, threshold)
  claim @locates(row, threshold, result.0, result.1)
  claim never panics
  claim terminates

  starts = @starts[@level_at[threshold]]
  limit = C.of_int(row)
  var child = 0
  while child + 8 < n and starts[child + 8] <= limit {
    invariant 0 <= child < n - 1 and starts[child] <= limit

    child += 8
  }

  while starts[child + 1] <= limit {
    decreases n - child

    child += 1
  }

  proof totals_rise(self)
  (child, row - starts[child].as_int())
}

inline fn search<C: Count, n>(starts: [C; n], wanted: Int) -> (Int, Int) {
  proved require starts[0] == 0 and 0 <= wanted < starts[n - 1].as_int()
  proved require every k in 0..n { starts[k] >= 0 }
  claim 0 <= result.0 < n - 1
    and starts[result.0].as_int() <= wanted < starts[result.0 + 1].as_int()
  claim result.1 == wanted - starts[result.0].as_int()
  claim never panics

  limit = C.of_int(wanted)
  var later: u64 = 0
  for k in 0..n {
    invariant every bit in 0..64 { has_bit(later, bit) == (bit < k and starts[bit] > limit) }

    later |= if starts[k] > limit { u64(1) << k } else { 0 }
  }

  child = masks.first_set_bit(later) - 1
  (child, wanted - starts[child].as_int())
}

// Counts one more item in a child.
internal inline fn Counts.add(edit self, child: Int, importance: Importance) {
  proved require 0 <= child < n - 1 and @before(n - 1, 0) < C.greatest
  claim every other in 0..n - 1 {
    every threshold in 0..=256 {
      @within(other, threshold)
        == (old self).within(other, threshold) + Int(other == child and threshold <= importance)
    }
  }

  claim never panics

  @make_level(importance)
  proof totals_rise(self)
  raise_levels(edit @starts, 0, Int(@level_at[importance]) + 1, child)
}

// Takes away an item that was counted in a child.
internal inline fn Counts.remove(edit self, child: Int, importance: Importance) {
  proved require 0 <= child < n - 1 and @within(child, importance) > @within(child, importance + 1)
  claim every other in 0..n - 1 {
    every threshold in 0..=256 {
      @within(other, threshold)
        == (old self).within(other, threshold) - Int(other == child and threshold <= importance)
    }
  }

  claim never panics

  proof totals_rise(self)
  proof counted_has_level(self, child, importance)
  lower_levels(edit @starts, 0, Int(@level_at[importance]) + 1, child)
}

// Counts one of a child's items at another importance.
internal inline fn Counts.change(
  edit self,
  child: Int,
  previous: Importance,
  importance: Importance,
) {
  proved require 0 <= child < n - 1 and @within(child, previous) > @within(child, previous + 1)
  proved require @before(n - 1, 0) < C.greatest
  claim every other in 0..n - 1 {
    every threshold in 0..=256 {
      @within(other, threshold)
        == (old self).within(other, threshold)
          + Int(other == child and threshold <= importance)
          - Int(other == child and threshold <= previous)
    }
  }

  claim never panics

  @make_level(importance)
  proof totals_rise(self)
  proof counted_has_level(self, child, previous)
  proof level_is_shown(self, importance)
  proof level_is_shown(self, previous)
  (from, to) = (Int(@level_at[previous]), Int(@level_at[importance]))
  if from < to {
    raise_levels(edit @starts, from + 1, to + 1, child)
  } else {
    lower_levels(edit @starts, to + 1, from + 1, child)
  }
}

// Counts more items in a child, given the importances that they have.
internal inline fn Counts.add_many<C: Count, n, S: Tally>(
  edit self,
  child: Int,
  importances: [u8],
  items: S,
) {
  proved require 0 <= child < n - 1 and @before(n - 1, 0) + items.shown(0) <= C.greatest
  proved require is_falling(items) and has_only(items, importances)

  claim every other in 0..n - 1 {
    every threshold in 0..=256 {
      @within(other, threshold)
        == (old self).within(other, threshold)
          + if other == child { items.shown(threshold) } else { 0 }
    }
  }

  claim never panics

  @make_levels(importances)
  spec leveled = self
  proof totals_rise(self)
  for level, importance in @importances {
    invariant every done in 0..@starts.size {
      every k in 0..n {
        cell(@starts, done, k)
          == cell(leveled.starts, done, k)
            + if done < level and k > child { items.shown(@importances[done]) } else { 0 }
      }
    }

    count = items.shown_at(importance)
    if count == 0 { break }
    raise(edit @starts[level], child, C.of_int(count))
  }

  prove every done in 0..@starts.size {
    every k in 0..n {
      cell(@starts, done, k)
        == cell(leveled.starts, done, k)
          + if k > child { items.shown(@importances[done]) } else { 0 }
    }
  }

  prove every threshold in 0..=256 {
    items.shown(threshold) == items.shown(leveled.rounded(threshold))
  } by {
    same_up_to_a_level(leveled, items, threshold)
  }

  prove every other in 0..n - 1 {
    every threshold in 0..=256 {
      @within(other, threshold)
        == leveled.within(other, threshold)
          + if other == child { items.shown(threshold) } else { 0 }
    }
  }
}

// Counts a child again once it has lost items, given those that it still has.
internal inline fn Counts.shrink<C: Count, n, S: Tally>(edit self, child: Int, items: S) {
  proved require 0 <= child < n - 1 and @covers(child, items)
  claim every other in 0..n - 1 {
    every threshold in 0..=256 {
      @within(other, threshold)
        == if other == child { items.shown(threshold) } else { (old self).within(other, threshold) }
    }
  }

  claim never panics

  proof totals_rise(self)
  for level, importance in @importances {
    invariant every done in 0..@starts.size {
      every k in 0..n {
        cell(@starts, done, k)
          == cell(old @starts, done, k)
            - if done < level and k > child {
              (old self).within(child, @importances[done]) - items.shown(@importances[done])
            } else {
              0
            }
      }
    }

    edit starts = @starts[level]
    lost = starts[child + 1] - starts[child] - C.of_int(items.shown_at(importance))
    if lost == 0 { break }
    lower(edit starts, child, lost)
  }

  prove every done in 0..@starts.size {
    every k in 0..n {
      cell(@starts, done, k)
        == cell(old @starts, done, k)
          - if k > child {
            (old self).within(child, @importances[done]) - items.shown(@importances[done])
          } else {
            0
          }
    }
  }

  proof covered_at_levels(old self, child, items)
}

// Counts one more item in a child, at each level from `first` up to `end`.
inline fn raise_levels<C: Count, n>(edit starts: List<[C; n]>, first: Int, end: Int, child: Int) {
  proved require 0 <= first <= end <= starts.size and 0 <= child < n - 1
  proved require every level in first..end {
    every k in 0..n { cell(starts, level, k) < C.greatest }
  }

  claim starts.size == old starts.size
  claim every level in 0..=256 {
    every k in 0..n {
      cell(starts, level, k) == cell(old starts, level, k) + Int(first <= level < end and k > child)
    }
  }

  claim never panics

  for edit row in starts[first..end] { raise(edit row, child, C.of_int(1)) }
}

inline fn lower_levels<C: Count, n>(edit starts: List<[C; n]>, first: Int, end: Int, child: Int) {
  proved require 0 <= first <= end <= starts.size and 0 <= child < n - 1
  proved require every level in first..end {
    every k in child + 1..n { cell(starts, level, k) > 0 }
  }

  claim starts.size == old starts.size
  claim every level in 0..=256 {
    every k in 0..n {
      cell(starts, level, k) == cell(old starts, level, k) - Int(first <= level < end and k > child)
    }
  }

  claim never panics

  for edit row in starts[first..end] { lower(edit row, child, C.of_int(1)) }
}

inline fn raise<C: Count, n>(edit starts: [C; n], child: Int, amount: C) {
  proved require 0 <= child < n and amount >= 0
  proved require every k in child + 1..n { starts[k].as_int() + amount.as_int() <= C.greatest }
  claim every k in 0..n {
    starts[k] == (old starts)[k] + if k > child { amount } else { 0 }
  }

  claim never panics

  edited = C.of_int(child)
  for k in 0..n {
    starts[k] += if C.of_int(k) > edited { amount } else { 0 }
  }
}

inline fn lower<C: Count, n>(edit starts: [C; n], child: Int, amount: C) {
  proved require 0 <= child < n and amount >= 0
  proved require every k in child + 1..n { starts[k] >= amount }
  claim every k in 0..n {
    starts[k] == (old starts)[k] - if k > child { amount } else { 0 }
  }

  claim never panics

  edited = C.of_int(child)
  for k in 0..n {
    starts[k] -= if C.of_int(k) > edited { amount } else { 0 }
  }
}

// Makes two children of one, given the items of the first of them.
internal inline fn Counts.split<C: Count, n, S: Tally>(edit self, child: Int, items: S) {
  proved require 0 <= child < n - 2 and @covers(child, items)
  claim every other in 0..n - 1 {
    every threshold in 0..=256 {
      @within(other, threshold)
        == if other == child {
          items.shown(threshold)
        } else if other == child + 1 {
          (old self).within(child, threshold) - items.shown(threshold)
        } else {
          (old self).within(other - Int(other > child), threshold)
        }
    }
  }

  claim never panics

  proof totals_rise(self)
  for level, importance in @importances {
    invariant every done in 0..@starts.size {
      every k in 0..n {
        cell(@starts, done, k)
          == if done >= level or k <= child {
            cell(old @starts, done, k)
          } else {
            cell(old @starts, done, k - 1)
              + if k == child + 1 { items.shown(@importances[done]) } else { 0 }
          }
      }
    }

    edit starts = @starts[level]
    starts.copy_items(child + 1, child + 2, n - child - 2)
    starts[child + 1] = starts[child] + C.of_int(items.shown_at(importance))
  }

  prove every other in 0..n - 1 {
    every threshold in 0..=256 {
      @within(other, threshold)
        == if other == child {
          items.shown(threshold)
        } else if other == child + 1 {
          (old self).within(child, threshold) - items.shown(threshold)
        } else {
          (old self).within(other - Int(other > child), threshold)
        }
    }
  }
}

// Makes one child of a child and the next.
internal fn Counts.join(edit self, child: Int) {
  proved require 0 <= child < n - 2
  claim @are_joined(old self, child)
  claim never panics

  for level, edit starts in @starts {
    invariant every done in 0..@starts.size {
      every k in 0..n {
        cell(@starts, done, k)
          == cell(old @starts, done, k + Int(done < level and child < k < n - 1))
      }
    }

    starts.copy_items(child + 2, child + 1, n - child - 2)
  }

  prove @are_joined(old self, child)
}

internal spec fn Counts.are_joined(self, before: Counts<C, n>, child: Int) -> Bool {
  every other in 0..n - 1 {
    every threshold in 0..=256 {
      @within(other, threshold)
        == (if other <= child { before.within(other, threshold) } else { 0 })
          + if child <= other < n - 2 { before.within(other + 1, threshold) } else { 0 }
    }
  }
}

// Forgets the children from `first` up to, but not including, `end`, and any level that's left
// empty.
internal simd fn Counts.remove_children(edit self, first: Int, end: Int) {
  proved require 0 <= first <= end < n
  claim every child in 0..n - 1 {
    every threshold in 0..=256 {
      @within(child, threshold)
        == if child < first {
          (old self).within(child, threshold)
        } else if child + end - first < n - 1 {
          (old self).within(child + end - first, threshold)
        } else {
          0
        }
    }
  }

  claim never panics

  proof totals_rise(self)
  for edit starts in @starts { cut_row(edit starts, first, end) }

  prove every child in 0..n - 1 {
    every threshold in 0..=256 {
      @within(child, threshold)
        == if child < first {
          (old self).within(child, threshold)
        } else if child + end - first < n - 1 {
          (old self).within(child + end - first, threshold)
        } else {
          0
        }
    }
  }

  @remove_empty_levels()
}

inline fn cut_row<C: Count, n>(edit starts: [C; n], first: Int, end: Int) {
  proved require 0 <= first <= end < n and starts[0] == 0
  proved require every k in 0..n {
    every j in 0..=k { starts[j] <= starts[k] }
  }

  claim every k in 0..n {
    starts[k]
      == if k < first {
        (old starts)[k]
      } else {
        (old starts)[min(k + end - first, n - 1)] - (old starts)[end] + (old starts)[first]
      }
  }

  claim never panics

  gone = starts[end] - starts[first]
  total = starts[n - 1]
  starts.copy_items(end, first, n - end)
  starts[first + n - end..].fill(total)

  if first > 0 {
    lower(edit starts, first - 1, gone)
  } else {
    for edit start in starts { start -= gone }
  }
}

inline fn Counts.remove_empty_levels(edit self) {
  claim @counts_the_same(old self)
  claim never panics

  for level in reverse 0..@starts.size {
    higher: C = if @starts.get(level + 1) is some(starts) { starts[n - 1] } else { 0 }
    if @starts[level][n - 1] == higher { @remove_level(level) }
  }
}

// Adds another node's children after this one's, of which there are `width`.
internal fn Counts.append(edit self, width: Int, next: Counts<C, n>) {
  proved require 0 <= width < n and @before(n - 1, 0) + next.before(n - 1, 0) <= C.greatest
  claim every child in 0..n - 1 {
    every threshold in 0..=256 {
      @within(child, threshold)
        == (old self).within(child, threshold)
          + if child >= width { next.within(child - width, threshold) } else { 0 }
    }
  }

  claim never panics

  @make_levels(next.importances)
  spec leveled = self
  proof totals_rise(self)
  proof totals_rise(next)
  for level, importance in @importances {
    invariant every done in 0..@starts.size {
      every k in 0..n {
        cell(@starts, done, k)
          == cell(leveled.starts, done, k)
            + if done < level and k > width {
              next.before(k - width, @importances[done])
            } else {
              0
            }
      }
    }

    append_row(edit @starts[level], width, next, importance)
  }

  proof same_at_levels(leveled, next)
  prove every child in 0..n - 1 {
    every threshold in 0..=256 {
      @within(child, threshold)
        == leveled.within(child, threshold)
          + if child >= width { next.within(child - width, threshold) } else { 0 }
    }
  }
}

inline fn append_row<C: Count, n>(
  edit starts: [C; n],
  width: Int,
  next: Counts<C, n>,
  importance: Importance,
) {
  proved require 0 <= width < n
  proved require every k in width + 1..n {
    0 <= next.before(k - width, importance) <= C.greatest - starts[k].as_int() and starts[k] >= 0
  }

  claim every k in 0..n {
    starts[k].as_int()
      == (old starts)[k].as_int() + if k > width { next.before(k - width, importance) } else { 0 }
  }

  claim never panics

  for child in width + 1..n {
    starts[child] += C.of_int(next.visible_before(child - width, importance))
  }
}

inline fn Counts.make_levels(edit self, importances: [u8]) {
  claim @counts_the_same(old self)
  claim every importance in importances { @has_level(importance) }
  claim never panics

  for importance in importances { @make_level(importance) }
}

inline fn Counts.make_level(edit self, importance: Importance) {
  claim @counts_the_same(old self) and @has_level(importance)
  claim every other in 0..256 {
    if (old self).has_level(other) { @has_level(other) }
  }

  claim never panics

  // An importance has a level if the next threshold hides it. This spares reading `importances`.
  proof next_level(self, importance)
  end = if importance == 255 { @starts.size } else { Int(@level_at[importance + 1]) }
  if end == @level_at[importance] { @insert_level(importance) }
}

fn Counts.insert_level(edit self, importance: Importance) {
  proved require not @has_level(importance)
  claim @counts_the_same(old self) and @has_level(importance)
  claim every other in 0..256 {
    if (old self).has_level(other) { @has_level(other) }
  }

  claim never panics

  level = Int(@level_at[importance])
  zero: C = 0
  higher = if @starts.get(level) is some(starts) { starts } else { [zero; n] }
  @starts.reserve_exact(1)
  @starts.insert(level, higher)
  list_level(edit @importances, edit @level_at, importance)
}

inline fn list_level(edit importances: List<u8>, edit level_at: [u8; 256], importance: Importance) {
  spec level = (old level_at)[importance]
  proved require are_levels(importances, level_at)
    and not is_level(importances, level_at, importance)
  claim are_levels(importances, level_at)
  claim importances == (old importances)[..level] + [u8(importance)] + (old importances)[level..]
  claim every threshold in 0..256 {
    level_at[threshold] == (old level_at)[threshold] + Int(threshold > importance)
  }

  claim never panics

  importances.insert(Int(level_at[importance]), u8(importance))
  proof levels_are_few(importances)

  for edit later in level_at[importance + 1..] { later += 1 }
}

// The level has no items of its own.
fn Counts.remove_level(edit self, level: Int) {
  proved require 0 <= level < @starts.size
    and cell(@starts, level, n - 1) == cell(@starts, level + 1, n - 1)
  claim @counts_the_same(old self) and @starts.size == old @starts.size - 1
  claim never panics

  proof empty_level_repeats(self, level)
  @starts.remove(level)
  unlist_level(edit @importances, edit @level_at, level)
}

inline fn unlist_level(edit importances: List<u8>, edit level_at: [u8; 256], level: Int) {
  proved require are_levels(importances, level_at) and 0 <= level < importances.size
  claim are_levels(importances, level_at) and importances.size == old importances.size - 1
  claim every threshold in 0..256 {
    level_at[threshold] == (old level_at)[threshold] - Int((old level_at)[threshold] > level)
  }

  claim never panics

  importance = Int(importances.remove(level))
  for edit later in level_at[importance + 1..] { later -= 1 }
}
