import sim
import tasks
import ./tests/helpers { Ticket, letters }

test "an item can be inserted at the start, in the middle or at the end" {
  var list = ThresholdList<Text>.new()
  list.push("b", 1)
  list.insert(0, "a", 0)
  list.insert(2, "d", 255)
  list.insert(2, "c", 1)
  expect list.size() == 4
  expect [0, 1, 2, 3].filter_map(position => list.get(position)?.value).join("") == "abcd"
  expect list.get(3)?.importance == 255
}

test "there's no item outside the list" {
  var list = ThresholdList<Text>.new()
  expect list.get(0) is none
  list.push("a", 0)
  expect list.get(each(Int.min_value(), -1, 1, Int.max_value())) is none
}

// Each item's value is the position that it starts at.
fn list_of(importances: [Importance]) -> ThresholdList<Int> {
  var list = ThresholdList<Int>.new()
  for position, importance in importances { list.push(position, importance) }
  list
}

fn pairs(list: ThresholdList<Int>) -> List<(Int, Int)> {
  List.filled_by(list.size(), position => {
    item = list.get(position) else panic("the position is in the list")
    (item.value, Int(item.importance))
  })
}

test "an edit changes only what it names" {
  var list = list_of([5, 6, 7, 8, 9])
  expect list.remove(1) == Item<Int> { value: 1, importance: 6 }
  expect list.set_value(0, 10) == 0
  list.set_importance(3, 0)
  expect pairs(list) == [(10, 5), (2, 7), (3, 8), (4, 0)]
  list.remove_range(1, 3)
  list.remove_range(2, 2)
  expect pairs(list) == [(10, 5), (4, 0)]
}

type Edit =
  | insert(Int)
  | remove(Int)
  | remove_range(Int, Int)
  | set_value(Int)
  | set_importance(Int)

fn edit_a_list_of_two(change: Edit) {
  var list = list_of([1, 2])
  match change {
    :insert(position) => list.insert(position, 0, 0)
    :remove(position) => list.remove(position)
    :remove_range(start, end) => list.remove_range(start, end)
    :set_value(position) => list.set_value(position, 0)
    :set_importance(position) => list.set_importance(position, 0)
  }
}

test "an edit outside the list panics" {
  mistakes: List<Edit> = [
    :insert(-1),
    :insert(3),
    :remove(-1),
    :remove(2),
    :set_value(2),
    :set_importance(2),
    :remove_range(-1, 0),
    :remove_range(1, 0),
    :remove_range(1, 3),
  ]

  sim.allow_panics(mistakes.size)
  for mistake in mistakes {
    expect tasks.isolated(() => edit_a_list_of_two(mistake)) fails tasks.StopReport { .. }
  }
}

test "the list can hold values that can't be copied" {
  var list = ThresholdList<Ticket>.new()
  for number in 0..2000 { list.push(Ticket { number }, 0) }
  list.set_importance(1500, 3)
  list.remove_range(0, 1500)
  expect list.set_value(0, Ticket { number: -1 }).number == 1500
  expect list.remove(0).importance == 3
}

test "rows skip the items that are below the threshold" {
  list = list_of([0, 3, 1, 1, 2, 2, 0])
  expect list.visible_count(2) == 3
  expect [0, 1, 2, 3].map(row => list.position_of(row, 2)) == [1, 4, 5, none]
  expect list.nth_visible(1, 2) == Item<Int> { value: 4, importance: 2 }
  expect list.visible_before(4, 2) == 1 and list.visible_before(7, 2) == 3
  expect [0, 1, 2, 3, 4].map(row => list.hidden_before(row, 2)) == [1, 2, 0, 1, none]
}

test "when nothing is visible, the whole list is one gap" {
  list = list_of([0, 255, 7])
  threshold = each(256, 1 << 56)
  expect list.visible_count(threshold) == 0 and list.nth_visible(0, threshold) is none
  expect list.hidden_before(0, threshold) == 3
  expect list_of([]).hidden_before(0, threshold) == 0
}

test "the greatest Int is a threshold that shows nothing" {
  list = list_of([0, 255, 7])
  threshold = each((1 << 56) + 1, Int.max_value())
  expect list.visible_count(threshold) == 0 and list.visible_in(0, 3, threshold) == 0
  expect list.visible_rows(0, 3, threshold).is_empty() and list.hidden_before(0, threshold) == 3
  expect list.keep_place(0, 0, threshold) is none and list.keep_place(0, threshold, 0) is none
}

test "there's no row far outside the list" {
  list = list_of([1])
  row = each(Int.min_value(), -1, 2, Int.max_value())
  expect list.nth_visible(row, 0) is none and list.hidden_before(row, 0) is none
}

test "a screen has the rows that exist, each with its position and the gap before it" {
  list = list_of([0, 3, 1, 1, 2, 2, 0])
  expect list.visible_rows(1, 60, 2).map(row => (row.item.value, row.position, row.hidden_before))
    == [(4, 4, 2), (5, 5, 0)]
  expect list.visible_rows(Int.min_value(), Int.max_value(), 2).size == 3
  expect list.visible_rows(2, 1, 2).is_empty() and list.visible_rows(3, 9, 2).is_empty()
  expect list.visible_rows(0, 60, 256).is_empty()
}

test "the chosen threshold is the lowest that fits, even if no item has that importance" {
  list = list_of([9, 0, 5, 5, 0, 9, 7])
  budgets: List<Size> = [7, 6, 5, 4, 3, 2, 1, 0]
  expect budgets.map(budget => list.threshold_to_fit(0, 7, budget)) == [0, 1, 1, 6, 6, 8, 10, 10]
}

test "only the items in the range count against the budget" {
  list = list_of([9, 0, 5, 5, 0, 9, 7])
  expect list.threshold_to_fit(1, 5, 1) == 6
  expect list.threshold_to_fit(3, 3, 0) == 0
  expect list_of([]).threshold_to_fit(0, 0, 0) == 0
}

test "the budget is kept even when too many items have the highest importance" {
  expect list_of([255, 255]).threshold_to_fit(0, 2, 1) == 256
}

test "the greatest Int is a budget that everything fits" {
  budget = each((1 << 56) + 1, Int.max_value())
  expect list_of([0, 255, 7]).threshold_to_fit(0, 3, budget) == 0
}

test "a hidden place moves to the nearest visible item, and to the earlier one on a tie" {
  list = list_of([0, 1, 0, 0, 0, 1, 1, 0])
  expect List.filled_by(9, position => list.nearest_visible(position, 1))
    == [1, 1, 1, 1, 5, 5, 6, 6, 6]
}

test "a reader keeps their item when its row changes" {
  list = list_of([0, 1, 0, 2])
  expect list.keep_place(1, 1, 0) == 3 and list.keep_place(3, 0, 2) == 0
}

test "a reader who was moved doesn't go back when the threshold does" {
  list = letters()
  expect list.keep_place(3, 0, 1) == 1 and list.nth_visible(1, 1)?.value == "C"
  expect list.keep_place(1, 1, 0) == 2 and list.nth_visible(2, 0)?.value == "C"
}

test "distance counts hidden items too, and not the rows that the reader had" {
  // At threshold 1 the reader has an important row on each side, but the later one is closer.
  expect list_of([2, 0, 0, 1, 2]).keep_place(1, 1, 2) == 1
}

test "there's no place when nothing is visible, or the row doesn't exist" {
  list = list_of([0, 1])
  expect list.nearest_visible(0, 2) is none and list.keep_place(0, 0, 2) is none
  expect list.keep_place(1, 1, 0) is none
  expect list_of([]).nearest_visible(0, 0) is none
}

// These hold plain Ints, so it's the call that has to refuse them, as the program runs.
type Call =
  | count_at_threshold(Int)
  | fit_to_budget(Int)
  | push_importance(Int)
  | set_importance(Int)
  | visible_before(Int)
  | visible_in(Int, Int)
  | fit_range(Int, Int)
  | nearest_visible(Int)

fn call_on_letters(call: Call) {
  var list = letters()
  match call {
    :count_at_threshold(threshold) => _ = list.visible_count(threshold)
    :fit_to_budget(budget) => _ = list.threshold_to_fit(0, 8, budget)
    :push_importance(importance) => list.push("X", importance)
    :set_importance(importance) => list.set_importance(0, importance)
    :visible_before(position) => _ = list.visible_before(position, 1)
    :visible_in(start, end) => _ = list.visible_in(start, end, 1)
    :fit_range(start, end) => _ = list.threshold_to_fit(start, end, 1)
    :nearest_visible(position) => _ = list.nearest_visible(position, 1)
  }
}

fn expect_each_panics(mistakes: [Call]) {
  sim.allow_panics(mistakes.size)
  for mistake in mistakes {
    expect tasks.isolated(() => call_on_letters(mistake)) fails tasks.StopReport { .. }
  }
}

test "a negative threshold or budget panics, and so does an importance outside 0 to 255" {
  expect_each_panics([
    :count_at_threshold(-1),
    :fit_to_budget(-1),
    :push_importance(256),
    :set_importance(-1),
  ])
}

test "a question about a position or a range outside the list panics" {
  expect_each_panics([
    :visible_before(9),
    :visible_in(3, 2),
    :fit_range(0, 9),
    :nearest_visible(9),
    :nearest_visible(-1),
  ])
}

test "a question may be about the position just past the last item" {
  expect letters().visible_before(8, 1) == 4 and letters().nearest_visible(8, 1) == 6
}
