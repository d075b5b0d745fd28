// The definitions and lemmas behind the claims in counts.stet. None of this is compiled.

part of counts

// The importances rise, and each threshold's level is the number of them that it hides.
spec fn are_levels(importances: [u8], level_at: [u8; 256]) -> Bool {
  (every high in 0..importances.size {
    every low in 0..high { importances[low] < importances[high] }
  })
    and (every threshold in 0..256 { level_at[threshold] <= importances.size })
    and every threshold in 0..256 {
      every level in 0..importances.size {
        (level < level_at[threshold]) == (importances[level] < threshold)
      }
    }
}

spec fn is_level(importances: [u8], level_at: [u8; 256], importance: Int) -> Bool {
  0 <= importance < 256
    and level_at[importance] < importances.size
    and importances[level_at[importance]] == importance
}

spec fn Counts.has_level(self, importance: Int) -> Bool {
  is_level(@importances, @level_at, importance)
}

spec fn level_of(level_at: [u8; 256], threshold: Int) -> Int {
  if 0 <= threshold < 256 { level_at[threshold] } else { 256 }
}

// The lowest threshold from this one on that has a level, or else 256.
spec fn Counts.rounded(self, threshold: Int) -> Int {
  level = level_of(@level_at, threshold)
  if level < @importances.size { @importances[level] } else { 256 }
}

// The levels past the last count nothing.
spec fn cell<C: Count, n>(starts: [[C; n]], level: Int, child: Int) -> Int {
  if 0 <= level < starts.size and 0 <= child < n { starts[level][child].as_int() } else { 0 }
}

spec fn step<C: Count, n>(
  starts: [[C; n]],
  level_at: [u8; 256],
  child: Int,
  threshold: Int,
) -> Int {
  cell(starts, level_of(level_at, threshold), child + 1)
    - cell(starts, level_of(level_at, threshold), child)
}

// A higher threshold never shows more of a child.
spec fn are_ordered<C: Count, n>(starts: [[C; n]], level_at: [u8; 256]) -> Bool {
  starts.size <= 256 and every child in 0..n - 1 {
    every high in 0..=256 {
      every low in 0..=high {
        step(starts, level_at, child, low) >= step(starts, level_at, child, high)
      }
    }
  }
}

spec fn Counts.counts_the_same(self, other: Counts<C, n>) -> Bool {
  @before(n - 1, 0) == other.before(n - 1, 0) and every child in 0..n - 1 {
    every threshold in 0..=256 { @within(child, threshold) == other.within(child, threshold) }
  }
}

proof fn levels_are_few(importances: [u8]) {
  require every high in 0..importances.size {
    every low in 0..high { importances[low] < importances[high] }
  }

  claim every level in 0..importances.size { level <= importances[level] }
  claim importances.size <= 256
}

proof fn next_level<C: Count, n>(counts: Counts<C, n>, importance: Int) {
  require 0 <= importance < 256
  claim min(level_of(counts.level_at, importance + 1), counts.starts.size)
    == counts.level_at[importance] + Int(counts.has_level(importance))

  spec level = Int(counts.level_at[importance])
  if level + 1 < counts.importances.size {
    prove counts.importances[level + 1] > counts.importances[level]
  }
}

internal proof fn levels_are_listed<C: Count, n>(counts: Counts<C, n>) {
  claim every threshold in 0..256 {
    counts.before(n - 1, threshold) == counts.before(n - 1, threshold + 1)
      or lists(counts.importances, threshold)
  } by {
    next_level(counts, threshold)
  }
}

proof fn counted_has_level<C: Count, n>(counts: Counts<C, n>, child: Int, importance: Int) {
  require 0 <= importance < 256,
    counts.within(child, importance) != counts.within(child, importance + 1)
  claim counts.has_level(importance)
}

// The thresholds that show an importance are those of its level and the ones below.
proof fn level_is_shown<C: Count, n>(counts: Counts<C, n>, importance: Int) {
  require counts.has_level(importance)
  claim every threshold in 0..=256 {
    (level_of(counts.level_at, threshold) <= counts.level_at[importance])
      == (threshold <= importance)
  }
}

proof fn levels_are_their_own<C: Count, n>(counts: Counts<C, n>) {
  claim counts.level_at[0] == 0
  claim every level in 0..counts.importances.size {
    counts.level_at[counts.importances[level]] == level
  }
}

proof fn totals_differ<C: Count, n>(
  counts: Counts<C, n>,
  low: Int,
  high: Int,
  first: Int,
  end: Int,
) {
  require 0 <= low <= high <= 256, 0 <= first <= end < n
  decreases end
  claim counts.before(end, low) - counts.before(first, low)
    >= counts.before(end, high) - counts.before(first, high)

  if first < end { totals_differ(counts, low, high, first, end - 1) }
}

// Each row of totals rises from 0, and none passes the number of items.
proof fn totals_rise<C: Count, n>(counts: Counts<C, n>) {
  spec starts = counts.starts
  claim counts.level_at[0] == 0
  claim every level in 0..starts.size { counts.level_at[counts.importances[level]] == level }
  claim every level in 0..starts.size {
    every k in 0..n { 0 <= cell(starts, level, k) <= counts.before(n - 1, 0) }
  }

  claim every level in 0..starts.size {
    every k in 0..n {
      every j in 0..=k { cell(starts, level, j) <= cell(starts, level, k) }
    }
  }

  levels_are_their_own(counts)
  prove every level in 0..starts.size {
    every k in 0..n {
      every j in 0..=k { cell(starts, level, j) <= cell(starts, level, k) }
    }
  } by {
    totals_differ(counts, counts.importances[level], 256, j, k)
  }

  prove every level in 0..starts.size { cell(starts, level, n - 1) <= counts.before(n - 1, 0) } by {
    totals_differ(counts, 0, counts.importances[level], 0, n - 1)
  }
}

proof fn empty_level_repeats<C: Count, n>(counts: Counts<C, n>, level: Int) {
  spec starts = counts.starts

  require 0 <= level < starts.size, cell(starts, level, n - 1) == cell(starts, level + 1, n - 1)

  claim every k in 0..n { cell(starts, level, k) == cell(starts, level + 1, k) }

  spec importance = counts.importances[level]
  next_level(counts, importance)
  prove every k in 0..n { cell(starts, level, k) == cell(starts, level + 1, k) } by {
    totals_differ(counts, importance, importance + 1, 0, k)
    totals_differ(counts, importance, importance + 1, k, n - 1)
  }
}

// Items that only have the importances of levels look the same until the next level.
proof fn same_up_to_a_level<C: Count, n, S: Tally>(counts: Counts<C, n>, items: S, threshold: Int) {
  require 0 <= threshold <= 256
  require every other in 0..256 {
    items.shown(other) == items.shown(other + 1) or counts.has_level(other)
  }

  decreases 256 - threshold
  claim items.shown(threshold) == items.shown(counts.rounded(threshold))

  if threshold < 256 { same_up_to_a_level(counts, items, threshold + 1) }
}

proof fn rounding_keeps_the_level<C: Count, n>(counts: Counts<C, n>, threshold: Int) {
  require 0 <= threshold <= 256
  claim threshold <= counts.rounded(threshold) <= 256
  claim every k in 0..n {
    counts.before(k, threshold) == counts.before(k, counts.rounded(threshold))
  }
}

proof fn covered_at_levels<C: Count, n, S: Tally>(counts: Counts<C, n>, child: Int, items: S) {
  require 0 <= child < n - 1, counts.covers(child, items)
  claim every threshold in 0..=256 {
    items.shown(threshold) == items.shown(counts.rounded(threshold))
  } by {
    rounding_keeps_the_level(counts, threshold)
  }
}

proof fn same_at_levels<C: Count, n>(counts: Counts<C, n>, next: Counts<C, n>) {
  require every importance in next.importances { counts.has_level(importance) }
  claim every threshold in 0..=256 {
    every k in 0..n {
      next.before(k, threshold) == next.before(k, counts.rounded(threshold))
    }
  } by {
    same_at_a_level(counts, next, threshold, k)
  }
}

proof fn same_at_a_level<C: Count, n>(
  counts: Counts<C, n>,
  next: Counts<C, n>,
  threshold: Int,
  k: Int,
) {
  require 0 <= threshold <= 256,
    every importance in next.importances { counts.has_level(importance) }
  decreases 256 - threshold
  claim next.before(k, threshold) == next.before(k, counts.rounded(threshold))

  if threshold < 256 {
    next_level(next, threshold)
    same_at_a_level(counts, next, threshold + 1, k)
  }
}
