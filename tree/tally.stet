// Counts how many of some items are visible, at every threshold at once.

import ./item { Importance, Threshold }

// The largest Size.
pub const max_count = 1 << 56

// There's a count for each threshold up to the highest importance that was added, so a list that
// uses few levels only pays for those.
pub type Tally { counts: List<Size> }

pub fn Tally.new() -> Tally {
  claim every threshold: Threshold { result.visible(threshold) == 0 }

  Tally { counts: [] }
}

pub fn Tally.visible(self, threshold: Threshold) -> Size {
  if threshold < @counts.size { @counts[threshold] } else { 0 }
}

pub fn Tally.add(edit self, importance: Importance) {
  claim every threshold: Threshold {
    @visible(threshold) == (old self).visible(threshold) + Int(importance >= threshold)
  }

  @counts.grow_to(importance + 1, 0)
  for threshold in 0..=importance { @counts[threshold] += 1 }
}

// Takes away an item that was counted.
pub fn Tally.remove(edit self, importance: Importance) {
  proved require every threshold in 0..=importance { @visible(threshold) > 0 }
  claim every threshold: Threshold {
    @visible(threshold) == (old self).visible(threshold) - Int(importance >= threshold)
  }

  for threshold in 0..=importance { @counts[threshold] -= 1 }
}

pub fn Tally.add_all(edit self, other: Tally) {
  proved require every threshold: Threshold {
    @visible(threshold) + other.visible(threshold) <= max_count
  }

  claim every threshold: Threshold {
    @visible(threshold) == (old self).visible(threshold) + other.visible(threshold)
  }

  @counts.grow_to(other.counts.size, 0)
  for threshold, count in other.counts { @counts[threshold] += count }
}
