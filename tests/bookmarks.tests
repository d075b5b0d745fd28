// Cases of what a bookmark does.

import sim
import tasks
import ./helpers { letters, listing, places, shown }

test "a bookmark stays on its item through every edit" {
  var list = letters()
  d = list.add_bookmark(3)
  list.insert(3, "X", 0)
  expect list.bookmark_position(d) == 4
  list.insert(5, "Y", 0)
  list.push("Z", 0)
  expect list.bookmark_position(d) == 4
  list.remove(0)
  expect list.bookmark_position(d) == 3
  expect list.set_value(3, "d") == "D"
  list.set_importance(3, 3)
  expect places(list, [d]) == [(3, false)] and list.bookmark_row(d, 3) == 0
}

test "a reader who slides up and back returns to their line" {
  var list = letters()
  d = list.add_bookmark(3)
  rows: List<(Int, Size?)> = [(0, 3), (1, 1), (2, 0), (3, 0), (4, none), (0, 3)]
  for (threshold, row) in rows {
    expect list.bookmark_row(d, threshold) == row and list.bookmark_position(d) == 3
  }

  expect list.bookmark_row(d, Int.max_value()) is none
}

test "a removed item's bookmark goes to the nearest survivor, and to the earlier one on a tie" {
  var list = letters()
  b_to_g = List.filled_by(6, at => list.add_bookmark(at + 1))
  list.remove_range(2, 5)
  expect places(list, b_to_g)
    == [(1, false), (1, true), (1, true), (2, true), (2, false), (3, false)]
}

test "removing a range at once can displace a bookmark elsewhere than removing it item by item" {
  var at_once = letters(), one_by_one = letters()
  p = at_once.add_bookmark(4)
  at_once.remove_range(2, 6)
  expect shown(at_once, 0) == "ABGH" and places(at_once, [p]) == [(2, true)]

  q = one_by_one.add_bookmark(4)
  for _ in 0..4 { one_by_one.remove(2) }
  expect shown(one_by_one, 0) == "ABGH" and places(one_by_one, [q]) == [(1, true)]
}

test "a bookmark at the end of the list goes back to the last survivor" {
  var list = letters()
  h = list.add_bookmark(7)
  list.remove_range(1, 8)
  list.push("X", 0)
  expect places(list, [h]) == [(0, true)]
}

test "removing an empty range displaces nothing" {
  var list = letters()
  ends = [list.add_bookmark(0), list.add_bookmark(3), list.add_bookmark(7)]
  position = each(0..=8)
  list.remove_range(position, position)
  expect places(list, ends) == [(0, false), (3, false), (7, false)]
}

test "when no item survives, a bookmark waits for the next one that's added" {
  var list = letters()
  both = [list.add_bookmark(1), list.add_bookmark(6)]
  list.remove_range(0, 3)
  expect places(list, both) == [(0, true), (3, false)]
  list.insert(0, "X", 0)
  expect places(list, both) == [(1, true), (4, false)]
  list.remove_range(0, 6)
  expect places(list, both) == [(none, true), (none, true)]
  expect both.all(bookmark => list.bookmark_row(bookmark, 0) is none)
  expect list.bookmarks_in(0, 0).is_empty()
  expect list.next_bookmarked(0) is none and list.previous_bookmarked(0) is none
  if each(true, false) { list.push("Y", 0) } else { list.insert(0, "Y", 0) }
  list.insert(0, "Z", 0)
  expect places(list, both) == [(1, true), (1, true)]
}

test "bookmarks are found in order of position, and oldest first on one item" {
  var list = letters()
  p = list.add_bookmark(5)
  q = list.add_bookmark(3)
  r = list.add_bookmark(5)
  s = list.add_bookmark(2)
  expect listing(list, 0, 8) == [(s, 2, false), (q, 3, false), (p, 5, false), (r, 5, false)]
  expect listing(list, 3, 5) == [(q, 3, false)]
  expect [3, 4, 6, 8].map(position => list.next_bookmarked(position)) == [3, 5, none, none]
  expect [8, 3, 2].map(position => list.previous_bookmarked(position)) == [5, 2, none]
  list.remove(3)
  expect listing(list, 0, 7) == [(q, 2, true), (s, 2, false), (p, 4, false), (r, 4, false)]
}

test "a bookmark that's made after an older one was dropped is still listed last" {
  var list = letters()
  p = list.add_bookmark(2)
  q = list.add_bookmark(2)
  list.drop_bookmark(p)
  r = list.add_bookmark(2)
  expect listing(list, 2, 3) == [(q, 2, false), (r, 2, false)]
}

type Search = list(Int, Int) | next(Int) | previous(Int)

fn search_letters(search: Search) {
  match search {
    :list(start, end) => _ = letters().bookmarks_in(start, end)
    :next(position) => _ = letters().next_bookmarked(position)
    :previous(position) => _ = letters().previous_bookmarked(position)
  }
}

test "a search outside the list panics" {
  mistakes: List<Search> = [
    :list(-1, 0),
    :list(3, 2),
    :list(0, 9),
    :next(-1),
    :next(9),
    :previous(-1),
    :previous(9),
  ]

  sim.allow_panics(mistakes.size)
  for mistake in mistakes {
    expect tasks.isolated(() => search_letters(mistake)) fails tasks.StopReport { .. }
  }
}

test "a dropped bookmark never comes to mean a later one" {
  var list = letters()

  // Dropping the last bookmark frees all their memory, and dropping another just frees its slot.
  has_another = each(false, true)
  if has_another { _ = list.add_bookmark(7) }
  p = list.add_bookmark(2)
  list.drop_bookmark(p)
  q = list.add_bookmark(2)
  expect p != q and Set.of([p, q, q]).size == 2
  expect places(list, [p]) == [(none, none)] and list.bookmark_row(p, 0) is none
  list.drop_bookmark(p)
  expect places(list, [q]) == [(2, false)]
  expect list.bookmarks_in(0, 8).first()?.bookmark == q
  expect list.bookmarks_in(0, 8).size == 1 + Int(has_another)
}

fn add_bookmark_to(size: Size, position: Int) {
  var list = letters()
  list.remove_range(size, 8)
  _ = list.add_bookmark(position)
}

test "making a bookmark where there's no item panics" {
  (size, position) = each((8, 8), (8, -1), (0, 0))
  sim.allow_panics(1)
  expect tasks.isolated(() => add_bookmark_to(size, position)) fails tasks.StopReport { .. }
}

test "a copy has the same bookmarks, and then keeps its own" {
  var original = letters()
  p = original.add_bookmark(4)
  var copied = copy original
  copied.remove(0)
  expect copied.bookmark_position(p) == 3 and original.bookmark_position(p) == 4
  original.drop_bookmark(p)
  expect copied.bookmark_position(p) == 3 and original.bookmark_position(p) is none
}
