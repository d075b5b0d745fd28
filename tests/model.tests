// Compares the package with a plain List that's filtered afresh for each question.

import random
import thresholds { Importance, Item, ThresholdList }
import /tree/node { items_for_height_three, items_for_height_two }

type Model { items: List<Item<Int>> = [] }

// The positions of the visible items.
fn Model.shown(self, threshold: Int) -> List<Int> {
  List
    .filled_by(@items.size, position => Int(position))
    .filter(position => @items[position].importance >= threshold)
}

// The lengths of the runs of hidden items, including empty ones.
fn Model.gaps(self, threshold: Int) -> List<Int> {
  var gaps: List<Int> = [0]
  for item in @items {
    if item.importance >= threshold { gaps.push(0) } else { gaps[gaps.size - 1] += 1 }
  }

  gaps
}

fn Model.lowest_fit(self, start: Int, end: Int, budget: Int) -> Int {
  var threshold = 0
  while @items[start..end].count(item => item.importance >= threshold) > budget { threshold += 1 }
  threshold
}

// Looks outward from the position, and at the earlier side first.
fn Model.nearest(self, position: Int, threshold: Int) -> Int? {
  for distance in 0..=@items.size {
    for candidate in [position - distance, position + distance] {
      if @items.get(candidate) is some(item) and item.importance >= threshold { return candidate }
    }
  }

  none
}

fn Model.new_row(self, row: Int, old_threshold: Int, new_threshold: Int) -> Int? {
  position = try @shown(old_threshold).get(row)
  try @shown(new_threshold).find(try @nearest(position, new_threshold))
}

// The items that it passes each shift by one, toward the place that it left.
fn Model.move(edit self, from: Int, to: Int) {
  item = @items[from]
  for at in from..to { @items[at] = @items[at + 1] }
  for at in reverse to..from { @items[at + 1] = @items[at] }
  @items[to] = item
}

fn expect_same_rows(list: ThresholdList<Int>, model: Model, threshold: Size) {
  shown = model.shown(threshold)
  gaps = model.gaps(threshold)
  expect list.size() == model.items.size
  expect list.visible_count(threshold) == shown.size
  expect list.visible_before(list.size(), threshold) == shown.size
  expect_same_screen(list, model, threshold, -1, shown.size + 1)
  for row in -1..=shown.size + 1 {
    expect list.position_of(row, threshold) == shown.get(row)
    expect list.hidden_before(row, threshold) == gaps.get(row)
    if shown.get(row) is some(position) {
      expect list.nth_visible(row, threshold) == model.items[position]
      expect list.visible_before(position, threshold) == row
      expect list.visible_before(position + 1, threshold) == row + 1
    } else {
      expect list.nth_visible(row, threshold) is none
    }
  }
}

fn expect_same_screen(
  list: ThresholdList<Int>,
  model: Model,
  threshold: Size,
  start: Int,
  end: Int,
) {
  gaps = model.gaps(threshold)
  var expected = List<(Item<Int>, Int, Int)>()
  for row, position in model.shown(threshold) {
    if start <= row < end { expected.push((model.items[position], position, gaps[row])) }
  }

  rows = list.visible_rows(start, end, threshold)
  expect rows.size == expected.size
  for at, row in rows {
    (item, position, hidden) = expected[at]
    expect row.item == item and row.position == position and row.hidden_before == hidden
  }
}

fn expect_same_fit(list: ThresholdList<Int>, model: Model, edit rng: random.Rng) {
  end = rng.below(model.items.size + 1)
  start = rng.below(end + 1)
  budget = rng.below(end - start + 2) >> rng.below(12)
  threshold = list.threshold_to_fit(start, end, budget)
  expect threshold == model.lowest_fit(start, end, budget)
  expect list.visible_in(start, end, threshold)
    == model.items[start..end].count(item => item.importance >= threshold)
}

fn expect_same_place(
  list: ThresholdList<Int>,
  model: Model,
  old_threshold: Size,
  new_threshold: Size,
  edit rng: random.Rng,
) {
  position = rng.below(model.items.size + 1)
  expect list.nearest_visible(position, new_threshold) == model.nearest(position, new_threshold)
  row = rng.below(model.shown(old_threshold).size + 1)
  expect_same_screen(list, model, old_threshold, row, row + rng.below(100))
  expect list.keep_place(row, old_threshold, new_threshold)
    == model.new_row(row, old_threshold, new_threshold)
}

// A step's first number picks a position. A run is long enough to split or join leaves.
type Step =
  | insert_run(u16, u8, Importance)
  | push(Importance)
  | remove(u16)
  | remove_run(u16, u8)
  | move(u16, u16)
  | set_value(u16)
  | set_importance(u16, Importance)

// Makes the same edits to both. Each value is new, so that no two items can be confused.
type Pair { list: ThresholdList<Int>, model: Model = Model {}, last_value: Int = 0 }

fn Pair.new() -> Pair { Pair { list: ThresholdList<Int>.new() } }

fn Pair.new_value(edit self) -> Int {
  @last_value += 1
  @last_value
}

fn Pair.apply(edit self, step: Step) {
  size = @model.items.size
  match step {
    :insert_run(pick, length, importance) => for offset in 0..=Int(length) {
      position = Int(pick) % (size + 1) + offset
      value = @new_value()
      @list.insert(position, value, importance)
      @model.items.insert(position, Item { value, importance })
    }
    :push(importance) => {
      value = @new_value()
      @list.push(value, importance)
      @model.items.push(Item { value, importance })
    }
    :remove(pick) => if size > 0 {
      expect @list.remove(Int(pick) % size) == @model.items.remove(Int(pick) % size)
    }
    :remove_run(pick, length) => {
      start = Int(pick) % (size + 1)
      end = min(start + length, size)
      @list.remove_range(start, end)
      @model.items.remove_range(start, end)
    }
    :move(from, to) => if size > 0 {
      @list.move(Int(from) % size, Int(to) % size)
      @model.move(Int(from) % size, Int(to) % size)
    }
    :set_value(pick) => if size > 0 {
      value = @new_value()
      expect @list.set_value(Int(pick) % size, value) == @model.items[Int(pick) % size].value
      @model.items[Int(pick) % size].value = value
    }
    :set_importance(pick, importance) => if size > 0 {
      @list.set_importance(Int(pick) % size, importance)
      @model.items[Int(pick) % size].importance = importance
    }
  }
}

test "every answer matches filtering, after any edits" (steps: List<Step>, level: Importance) {
  var pair = Pair.new(), rng = random.new(u64(level))
  for step in steps { pair.apply(step) }
  for threshold in [0, level, level + 1] { expect_same_rows(pair.list, pair.model, threshold) }
  for _ in 0..3 {
    expect_same_fit(pair.list, pair.model, edit rng)
    expect_same_place(pair.list, pair.model, rng.below(257), level, edit rng)
  }
}

// Each level is half as common as the one below, so the high ones leave whole subtrees hidden.
fn rare_importance(edit rng: random.Rng) -> Importance {
  var importance: Importance = 0
  while importance < 255 and rng.below(2) == 0 { importance += 1 }
  importance
}

fn random_step(edit rng: random.Rng) -> Step {
  pick = u16(rng.below(1 << 16))
  match rng.below(11) {
    0 => :push(rare_importance(edit rng))
    1 => :remove(pick)
    2 => :remove_run(pick, u8(rng.below(8)))
    3 => :set_value(pick)
    4 => :set_importance(pick, rare_importance(edit rng))
    5 => :move(pick, u16(rng.below(1 << 16)))
    else => :insert_run(pick, u8(rng.below(4)), rare_importance(edit rng))
  }
}

test "every answer matches filtering, on a long list" {
  var rng = random.new(3), pair = Pair.new()
  for _ in 0..44_000 { pair.apply(random_step(edit rng)) }
  expect pair.list.size() > 30_000
  for threshold in 0..20 { expect_same_rows(pair.list, pair.model, threshold) }
  for _ in 0..200 {
    expect_same_fit(pair.list, pair.model, edit rng)
    expect_same_place(pair.list, pair.model, rng.below(20), rng.below(20), edit rng)
  }
}

// A tall list's edits come in runs that are long enough to split and join its branches.
type Run = insert | push | remove | remove_range | move | set_value | set_importance

fn Pair.edit_a_run(edit self, run: Run, edit rng: random.Rng) {
  size = @model.items.size
  start = rng.below(size + 1)
  end = min(start + rng.below(20_000), size)
  match run {
    :insert => @insert_many(start, rng.below(20_000), edit rng)
    :push => @push_many(rng.below(20_000), edit rng)
    :remove => {
      for position in start..end { expect @list.remove(start) == @model.items[position] }
      @model.items.remove_range(start, end)
    }
    :remove_range =>
      @remove_range(start, start + (rng.below(size - start + 1) >> (3 + rng.below(9))))
    :move => @move_many(start, end, rng.below(size - (end - start) + 1))
    :set_value => for position in start..end by 7 {
      value = @new_value()
      expect @list.set_value(position, value) == replace(edit @model.items[position].value, value)
    }
    :set_importance => for position in start..end {
      // This leaves several twigs in a row with nothing to show.
      importance = if position == start { rare_importance(edit rng) + 8 } else { 0 }
      @list.set_importance(position, importance)
      @model.items[position].importance = importance
    }
  }
}

fn Pair.new_item(edit self, edit rng: random.Rng) -> Item<Int> {
  Item { value: @new_value(), importance: rare_importance(edit rng) }
}

fn Pair.push_many(edit self, count: Size, edit rng: random.Rng) {
  for _ in 0..count {
    item = @new_item(edit rng)
    @list.push(item.value, item.importance)
    @model.items.push(item)
  }
}

fn Pair.insert_many(edit self, start: Size, count: Size, edit rng: random.Rng) {
  added = List.filled_by(count, _ => @new_item(edit rng))
  for offset, item in added { @list.insert(start + offset, item.value, item.importance) }
  @model.items.replace_range(start, start, added)
}

// Moves the items of a range one at a time, so that it then starts at `to`.
fn Pair.move_many(edit self, start: Int, end: Int, to: Int) {
  if to < start {
    for offset in 0..end - start { @list.move(start + offset, to + offset) }
  } else {
    for offset in reverse 0..end - start { @list.move(start + offset, to + offset) }
  }

  moved = copy @model.items[start..end]
  @model.items.remove_range(start, end)
  @model.items.replace_range(to, to, moved)
}

fn Pair.remove_range(edit self, start: Int, end: Int) {
  @list.remove_range(start, end)
  @model.items.remove_range(start, end)
}

// Compares every item, and every row at two thresholds that leave some thousands of them or fewer.
// At a low one, it asks about a sample.
fn Pair.expect_same_when_tall(self, edit rng: random.Rng) {
  items = @model.items
  expect @list.size() == items.size
  for start in 0..items.size by 5000 {
    rows = @list.visible_rows(start, start + 5000, 0)
    expect rows.size == min(5000, items.size - start)
    for at, row in rows { expect row.item == items[start + at] }
  }

  rare = 64 - u64(items.size >> 13).leading_zeros()
  for threshold in [rare, rare + 8] { expect_same_rows(@list, @model, threshold) }
  shown = @model.shown(1)
  for _ in 0..min(shown.size, 2000) {
    row = rng.below(shown.size)
    position = shown[row]
    expect @list.get(position) == items[position] and @list.nth_visible(row, 1) == items[position]
    expect @list.position_of(row, 1) == position and @list.visible_before(position, 1) == row
    expect @list.hidden_before(row, 1) == position - (shown.get(row - 1) else -1) - 1
  }

  expect_same_fit(@list, @model, edit rng)
  expect_same_place(@list, @model, rare, rare + 6, edit rng)
}

test "every answer matches filtering, on a list that's tall enough for upper branches" {
  set_time_limit(300s)
  var rng = random.new(6), pair = Pair.new()
  pair.push_many(each(items_for_height_two, items_for_height_three), edit rng)
  for _ in 0..8 {
    for run in Run.all { pair.edit_a_run(run, edit rng) }
  }

  pair.expect_same_when_tall(edit rng)

  // It then loses its height again, a step at a time.
  while pair.list.size() > 100 {
    size = pair.list.size()
    start = rng.below(size / 16)
    pair.remove_range(start, start + size - size / 16)
    pair.expect_same_when_tall(edit rng)
  }
}

test "every answer matches filtering, on a tall list that was made by inserting" {
  set_time_limit(300s)
  var rng = random.new(7), pair = Pair.new()

  // A twig that's split by an insert is half full, so this is taller than if it were pushed.
  while pair.list.size() < items_for_height_two {
    pair.insert_many(rng.below(pair.list.size() + 1), rng.below(4000), edit rng)
  }

  pair.expect_same_when_tall(edit rng)
  while pair.list.size() > 50_000 { pair.edit_a_run(:remove, edit rng) }
  pair.expect_same_when_tall(edit rng)
}
