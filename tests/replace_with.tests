// Cases of what `replace_with` does, for an undo, a redo or a reload.

import thresholds { Bookmark, ThresholdList }
import ./helpers { Ticket, letters, listing, places, shown }

fn has_ended(list: ThresholdList<Text>, bookmark: Bookmark) -> Bool {
  places(list, [bookmark]) == [(none, none)] and list.bookmark_row(bookmark, 0) is none
}

test "after an undo, a bookmark that was made since isn't taken for a new one" {
  var list = letters()
  saved = copy list
  p = list.add_bookmark(1)
  list.replace_with(saved)
  q = list.add_bookmark(6)
  expect p != q and has_ended(list, p)
  list.drop_bookmark(p)
  expect places(list, [q]) == [(6, false)] and listing(list, 0, 8) == [(q, 6, false)]
}

test "after a reload, an old bookmark isn't taken for a new one" {
  var list = letters(), loaded = ThresholdList<Text>.new()
  p = list.add_bookmark(1)
  loaded.push("X", 2)
  loaded.push("Y", 0)
  loaded.push("Z", 1)
  list.replace_with(loaded)
  q = list.add_bookmark(2)
  expect list.size() == 3 and shown(list, 1) == "XZ"
  expect p != q and has_ended(list, p)
  list.drop_bookmark(p)
  expect list.bookmark_position(q) == 2 and list.bookmark_row(q, 1) == 1
}

test "an undo puts bookmarks back on their items, no longer displaced" {
  var list = letters()
  both = [list.add_bookmark(3), list.add_bookmark(6)]
  saved = copy list
  list.remove_range(2, 5)
  list.move(3, 0)
  expect shown(list, 0) == "GABFH" and places(list, both) == [(2, true), (0, false)]
  list.replace_with(saved)
  expect shown(list, 0) == "ABCDEFGH" and places(list, both) == [(3, false), (6, false)]
}

test "an undo doesn't bring back a dropped bookmark" {
  var list = letters()
  p = list.add_bookmark(2)
  r = list.add_bookmark(4)
  saved = copy list
  list.drop_bookmark(p)
  list.replace_with(saved)
  expect has_ended(list, p) and listing(list, 0, 8) == [(r, 4, false)]
  expect list.next_bookmarked(0) == 4
}

test "a redo doesn't bring back a bookmark that the undo ended" {
  var list = letters()
  r = list.add_bookmark(4)
  first = copy list
  list.remove(0)
  p = list.add_bookmark(0)
  second = copy list
  list.replace_with(first)
  expect list.size() == 8 and list.bookmark_position(r) == 4 and has_ended(list, p)
  q = list.add_bookmark(0)
  list.replace_with(second)
  expect list.size() == 7 and list.bookmark_position(r) == 3
  expect has_ended(list, p) and has_ended(list, q)
  s = list.add_bookmark(0)
  expect list.bookmark_position(s) == 0 and not [p, q, r].has(s)
}

test "a redo displaces a bookmark again" {
  var list = letters()
  p = list.add_bookmark(3)
  first = copy list
  list.remove(3)
  second = copy list
  list.replace_with(first)
  expect places(list, [p]) == [(3, false)]
  list.replace_with(second)
  expect places(list, [p]) == [(2, true)]
}

test "an undo puts back a marked item's value and importance" {
  var list = letters()
  p = list.add_bookmark(1)
  saved = copy list
  list.set_value(1, "X")
  list.set_importance(1, 3)
  expect list.visible_count(3) == 2 and list.bookmark_row(p, 3) == 0
  list.replace_with(saved)
  expect list.get(1)?.value == "B" and list.get(1)?.importance == 0
  expect places(list, [p]) == [(1, false)]
  expect list.visible_count(3) == 1 and shown(list, 3) == "G"
}

test "what was done to a copy reaches the list's bookmarks only when it replaces the list" {
  var list = letters()
  p = list.add_bookmark(3)
  q = list.add_bookmark(6)
  var edited = copy list
  edited.remove(3)
  edited.drop_bookmark(q)
  expect places(list, [p, q]) == [(3, false), (6, false)]
  list.replace_with(edited)
  expect list.size() == 7 and places(list, [p]) == [(2, true)] and has_ended(list, q)
}

test "a bookmark that an empty replacement ended doesn't wait for an item" {
  var list = letters()
  p = list.add_bookmark(1)
  list.replace_with(ThresholdList<Text>.new())
  expect list.size() == 0 and has_ended(list, p)
  list.push("X", 0)
  expect has_ended(list, p) and list.bookmarks_in(0, 1).is_empty()
}

test "a new bookmark equals none that the list or its replacement made" {
  var list = letters(), other = letters()
  ours = List.filled_by(each(0..4), at => list.add_bookmark(at))
  theirs = List.filled_by(each(0..4), at => other.add_bookmark(at))
  if each(false, true) {
    for bookmark in theirs { other.drop_bookmark(bookmark) }
  }

  list.replace_with(other)
  expect theirs[min(ours.size, theirs.size)..].all(bookmark => has_ended(list, bookmark))
  later = List.filled_by(4, at => list.add_bookmark(at))
  expect not later.any(bookmark => ours.has(bookmark) or theirs.has(bookmark))
}

test "a bookmark that was waiting in an empty copy waits again after an undo" {
  var list = letters()
  p = list.add_bookmark(1)
  list.remove_range(0, 8)
  saved = copy list
  list.push("X", 0)
  list.replace_with(saved)
  expect places(list, [p]) == [(none, true)]
  list.push("Y", 0)
  expect places(list, [p]) == [(0, true)]
}

test "replacing a list with itself changes nothing" {
  var list = letters()
  both = [list.add_bookmark(1), list.add_bookmark(6)]
  list.remove(1)
  list.replace_with(list)
  expect shown(list, 0) == "ACDEFGH" and places(list, both) == [(0, true), (5, false)]
}

test "a list of values that can't be copied can be replaced" {
  var list = ThresholdList<Ticket>.new(), loaded = ThresholdList<Ticket>.new()
  for number in 0..3000 { list.push(Ticket { number: -number }, 9) }
  for number in 0..2000 { loaded.push(Ticket { number }, number % 4) }
  place = list.add_bookmark(1)
  list.replace_with(loaded)
  expect list.size() == 2000 and list.visible_count(3) == 500 and list.visible_count(4) == 0
  expect list.nth_visible(499, 3)?.value.number == 1999 and list.bookmark_position(place) is none
}
