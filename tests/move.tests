// Cases of what a move does.

import sim
import tasks
import thresholds { ThresholdList }
import ./helpers { Ticket, letters, places, shown }

// Each row's value and position, and the number hidden before it.
fn rows(list: ThresholdList<Text>, threshold: Size) -> List<(Text, Size, Size)> {
  list.visible_rows(0, list.size(), threshold)
    .map(row => (copy row.item.value, row.position, row.hidden_before))
}

test "an item that's moved later ends up at the second position, with its importance" {
  var list = letters()
  list.move(2, 5)
  expect shown(list, 0) == "ABDEFCGH" and list.get(5)?.importance == 2
  expect rows(list, 1) == [("A", 0, 0), ("E", 3, 2), ("C", 5, 1), ("G", 6, 0)]
  expect list.hidden_before(4, 1) == 1
}

test "the threshold that fits a range is that of the new order" {
  var list = letters()
  expect list.threshold_to_fit(0, 4, 1) == 2
  list.move(6, 1)
  expect shown(list, 0) == "AGBCDEFH" and list.threshold_to_fit(0, 4, 1) == 3
  expect rows(list, 2) == [("G", 1, 1), ("C", 3, 1)] and list.hidden_before(2, 2) == 4
}

test "a hidden item moves like any other" {
  var list = letters()
  list.move(3, 0)
  expect shown(list, 0) == "DABCEFGH"
  expect rows(list, 1) == [("A", 1, 1), ("C", 3, 1), ("E", 4, 0), ("G", 6, 1)]
  expect List.filled_by(5, threshold => list.visible_count(threshold)) == [8, 4, 2, 1, 0]
}

test "an item can move to either end, past a neighbor or to its own position" {
  var list = letters()
  list.move(0, 7)
  expect shown(list, 0) == "BCDEFGHA"
  list.move(7, 0)
  expect shown(list, 0) == "ABCDEFGH"
  list.move(3, 4)
  expect shown(list, 0) == "ABCEDFGH"
  list.move(4, 4)
  expect shown(list, 0) == "ABCEDFGH"
}

fn move_among(size: Size, from: Int, to: Int) -> Text {
  var list = letters()
  list.remove_range(size, 8)
  list.move(from, to)
  shown(list, 0)
}

test "a move from or to a position that has no item panics" {
  (size, from, to) = each((8, 0, 8), (8, 8, 0), (8, 8, 8), (8, -1, 0), (8, 0, -1), (0, 0, 0))
  sim.allow_panics(1)
  expect tasks.isolated(() => move_among(size, from, to)) fails tasks.StopReport { .. }
}

test "the only item can move to its own position" { expect move_among(1, 0, 0) == "A" }

test "a value that can't be copied moves like any other" {
  var list = ThresholdList<Ticket>.new()
  for number in 0..2000 { list.push(Ticket { number }, number % 4) }
  list.move(3, 1999)
  list.move(1998, 0)
  expect list.get(1999)?.value.number == 3 and list.get(1999)?.importance == 3
  expect list.get(0)?.value.number == 1999 and list.size() == 2000
}

test "each bookmark stays on its item through a move, and none is displaced" {
  var list = letters()
  bookmarks = List.filled_by(8, position => list.add_bookmark(position))
  list.move(each(0..8), each(0..8))
  for at, letter in "ABCDEFGH".bytes {
    expect places(list, [bookmarks[at]]) == [(shown(list, 0).find(letter), false)]
  }
}

test "bookmarks that were displaced onto an item move with it, and stay displaced" {
  var list = letters()
  a_to_d = List.filled_by(4, position => list.add_bookmark(position))

  // A's and C's bookmarks come to B from either side.
  list.remove(0)
  list.remove(1)
  list.move(0, 4)
  expect shown(list, 0) == "DEFGBH"
  expect places(list, a_to_d) == [(4, true), (4, false), (4, true), (0, false)]
  expect list.bookmarks_in(4, 5).map(mark => mark.bookmark) == a_to_d[..3]
  list.move(4, 1)
  expect places(list, a_to_d) == [(1, true), (1, false), (1, true), (0, false)]
}
