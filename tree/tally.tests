fn tally_of(importances: [Importance]) -> Tally {
  var tally = Tally.new()
  for importance in importances { tally.add(importance) }
  tally
}

fn expect_counts(tally: Tally, importances: [Importance]) {
  for threshold in 0..=257 {
    expect tally.visible(threshold) == importances.count(importance => importance >= threshold)
  }
}

test "an item is counted at its own importance and below" {
  tally = tally_of([0, 2, 2])
  expect [0, 1, 2, 3].map(threshold => tally.visible(threshold)) == [3, 2, 2, 0]
}

test "two tallies add up" (first: List<Importance>, second: List<Importance>) {
  var tally = tally_of(first)
  tally.add_all(tally_of(second))
  expect_counts(tally, first + second)
}

test "a removed item is no longer counted" (removed: List<Importance>, kept: List<Importance>) {
  var tally = tally_of(removed + kept)
  for importance in removed { tally.remove(importance) }
  expect_counts(tally, kept)
}
