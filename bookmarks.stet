// A list's bookmarks. They're kept apart from its items, and the list reports each edit that moves
// an item.
//
// Each bookmark is a key in a treap, and each position has three keys. The middle one is for the
// bookmarks that were made on that item, and those on either side are for the ones that were
// displaced onto it from that side. So no insert or removal changes the order of the keys, and a
// move only has two stretches of them trade places. Bookmarks that have piled up on one item move
// together, however many there are.
//
// In an empty list every key is 0, which is already right for the first item that's added.
//
// A `proved require` on a `pub` function would have each user's release prove the whole package
// again. So these functions and the treap's are `internal`, and in the same folder as their
// callers.

import ./tree/item { max_items }
import ./spot { Spot, after_insert, after_move, follows_removal, is_in_list }
import ./treap { Slot, Treap }

// A slot is used again once its bookmark is dropped, but a number never is.
pub type Bookmark { number: Int, slot: Slot }

pub Bookmark is Equal

// The number of bookmarks that its list had made before it.
pub spec fn Bookmark.number(self) -> Int { @number }

// Where a bookmark is. Its position only means something if the list has an item.
pub data Mark { bookmark: Bookmark, position: Size, is_displaced: Bool }

pub spec fn Mark.spot(self) -> Spot { Spot { position: @position, is_displaced: @is_displaced } }

// In order of position, and oldest first on one item. So no bookmark is there twice.
pub spec fn are_in_order(marks: [Mark]) -> Bool {
  every j in 0..marks.size {
    every i in 0..j {
      marks[i].position < marks[j].position
        or (marks[i].position == marks[j].position
          and marks[i].bookmark.number() < marks[j].bookmark.number())
    }
  }
}

// For each slot that has a bookmark, its key and its number.
type Table { keys: Treap, numbers: List<Int?> }
  claim every slot: Slot {
    @keys.has(slot) == (slot < @numbers.size and @numbers[slot] is not none)
  }
  claim every j in 0..@numbers.size {
    every i in 0..j { @numbers[i] is none or @numbers[i] != @numbers[j] }
  }

// There's only a table while there's a bookmark, so other lists don't pay for one. `made` counts
// the bookmarks that were ever made, so it's the next one's number.
internal type Bookmarks { table: Box<Table>?, made: Int }
  claim if @table is some(table) {
    every entry in table.numbers {
      if entry is some(number) { number < @made }
    }
  }

internal spec fn Bookmarks.made(self) -> Int { @made }

internal spec fn Bookmarks.spot(self, bookmark: Bookmark) -> Spot? {
  table = @table else return none
  if table.has(bookmark) { spot_of(table.keys.key(bookmark.slot)) } else { none }
}

// What a key means, for claims. The code reads a key by its own functions, below.
spec fn spot_of(key: Int) -> Spot { Spot { position: key / 3, is_displaced: key % 3 != 1 } }

internal spec fn Bookmarks.are_in_list(self, size: Int) -> Bool {
  size < max_items and every bookmark: Bookmark { is_in_list(@spot(bookmark), size) }
}

// The bookmarks are in the longest list that there can be. A function that isn't told its list's
// size needs this, to know that each position is below `max_items`.
internal spec fn Bookmarks.are_in_longest_list(self) -> Bool { @are_in_list(max_items - 1) }

internal spec fn Bookmarks.has_one_at(self, position: Int) -> Bool {
  any bookmark: Bookmark { @spot(bookmark) is some(at) and at.position == position }
}

// This takes what's known of every bookmark to every key, and back.
proof fn each_key_is_a_bookmark(all: Bookmarks) {
  claim if all.table is some(table) {
    every slot: Slot {
      if table.keys.has(slot) {
        all.spot(Bookmark { number: table.numbers[slot] else 0, slot })
          == spot_of(table.keys.key(slot))
      }
    }
  }
}

internal fn Bookmarks.new() -> Bookmarks {
  claim result.made() == 0 and every bookmark: Bookmark { result.spot(bookmark) is none }

  Bookmarks { table: none, made: 0 }
}

const keys_per_position = 3

// A position's first key is for the bookmarks that were displaced onto its item from earlier in the
// list. Its own key is for those that were made on it, and its last for those displaced from later.
fn first_key(position: Int) -> Int { keys_per_position * position }
fn own_key(position: Int) -> Int { first_key(position) + 1 }
fn last_key_before(position: Int) -> Int { first_key(position) - 1 }

fn position_of(key: Int) -> Int { key / keys_per_position }
fn is_displaced(key: Int) -> Bool { key != own_key(position_of(key)) }

fn Bookmarks.has(self, bookmark: Bookmark) -> Bool { @table is some(table) and table.has(bookmark) }

fn Table.has(self, bookmark: Bookmark) -> Bool {
  bookmark.slot < @numbers.size and @numbers[bookmark.slot] == bookmark.number
}

internal fn Bookmarks.find(self, bookmark: Bookmark) -> Mark? {
  proved require is_in_list(@spot(bookmark), max_items)
  claim (result is none) == (@spot(bookmark) is none)
  claim if result is some(mark) { @spot(bookmark) == mark.spot() }
  claim never panics

  table = try @table
  if table.has(bookmark) { table.mark_in(bookmark.slot) } else { none }
}

internal fn Bookmarks.in_range(self, start: Int, end: Int) -> List<Mark> {
  proved require 0 <= start <= end <= max_items
  claim every mark in result {
    start <= mark.position < end and @spot(mark.bookmark) == mark.spot()
  }

  claim every bookmark: Bookmark {
    if @spot(bookmark) is some(at) and start <= at.position < end {
      any mark in result { mark.bookmark == bookmark }
    }
  }

  claim are_in_order(result)
  claim never panics

  table = @table else return []
  var marks = table.keys.slots_in(first_key(start), first_key(end)).map(slot => table.mark_in(slot))
  marks.sort_by(mark => (mark.position, mark.bookmark.number))
  marks
}

fn Table.mark_in(self, slot: Slot) -> Mark {
  proved require @keys.has(slot) and spot_of(@keys.key(slot)).position < max_items
  claim result.bookmark.slot == slot and @has(result.bookmark)
  claim result.spot() == spot_of(@keys.key(slot))
  claim never panics

  number = @numbers[slot] else panic("each key has a number")
  key = @keys.key_of(slot)
  Mark {
    bookmark: Bookmark { number, slot },
    position: position_of(key),
    is_displaced: is_displaced(key),
  }
}

internal fn Bookmarks.first_from(self, position: Int) -> Size? {
  proved require 0 <= position <= max_items and @are_in_longest_list()
  claim if result is some(found) { found >= position and @has_one_at(found) }
  claim every bookmark: Bookmark {
    if @spot(bookmark) is some(at) and at.position >= position {
      result is some(found) and found <= at.position
    }
  }

  claim never panics

  proof each_key_is_a_bookmark(self)
  table = try @table
  key = try table.keys.first_from(first_key(position))
  position_of(key)
}

internal fn Bookmarks.last_before(self, position: Int) -> Size? {
  proved require 0 <= position <= max_items
  claim if result is some(found) { found < position and @has_one_at(found) }
  claim every bookmark: Bookmark {
    if @spot(bookmark) is some(at) and at.position < position {
      result is some(found) and found >= at.position
    }
  }

  claim never panics

  proof each_key_is_a_bookmark(self)
  table = try @table
  key = try table.keys.last_before(first_key(position))
  position_of(key)
}

internal fn Bookmarks.add(edit self, position: Int) -> Bookmark {
  proved require 0 <= position < max_items
  claim result.number() == (old self).made() and @made() == (old self).made() + 1
  claim (old self).spot(result) is none and @spot(result) == Spot { position, is_displaced: false }
  claim every other: Bookmark { other == result or @spot(other) == (old self).spot(other) }
  claim never panics except [out_of_numbers]

  number = @made
  @made = number.checked_add(1) else out_of_numbers()
  var table = @table.take() else Box.of(Table { keys: Treap.new(), numbers: [] })
  slot = table.keys.add(own_key(position))
  table.numbers.grow_to(slot + 1, none)
  table.numbers[slot] = number
  @table = table
  Bookmark { number, slot }
}

// It would take centuries to make so many.
fn out_of_numbers() -> never { panic("the list has made too many bookmarks to count") }

internal fn Bookmarks.drop(edit self, bookmark: Bookmark) {
  claim @spot(bookmark) is none and @made() == (old self).made()
  claim every other: Bookmark { other == bookmark or @spot(other) == (old self).spot(other) }
  claim never panics

  edit table = @table else return
  if not table.has(bookmark) { return }
  table.keys.remove(bookmark.slot)
  table.numbers[bookmark.slot] = none
  if table.keys.is_empty() { @table = none }
}

// Takes on the replacement's bookmarks, apart from those that aren't here too. The numbers carry on
// after both.
internal fn Bookmarks.replace_with(edit self, take replacement: Bookmarks) {
  proved require replacement.are_in_longest_list()
  claim @made() == max((old self).made(), (old replacement).made())
  claim every bookmark: Bookmark {
    @spot(bookmark)
      == if (old self).spot(bookmark) is none { none } else { (old replacement).spot(bookmark) }
  }

  claim never panics

  marks = replacement.in_range(0, max_items)
  for done, mark in marks {
    invariant every bookmark: Bookmark {
      has_ended = not @has(bookmark) and any at in 0..done { marks[at].bookmark == bookmark }
      replacement.spot(bookmark) == if has_ended { none } else { (old replacement).spot(bookmark) }
    }

    if not @has(mark.bookmark) { replacement.drop(mark.bookmark) }
  }

  self = Bookmarks { ..replacement, made: max(@made, replacement.made) }
}

// Follows an insert into a list that had `size` items.
internal inline fn Bookmarks.follow_insert(edit self, position: Int, size: Int) {
  proved require 0 <= position <= size and @are_in_list(size)
  claim @made() == (old self).made()
  claim every bookmark: Bookmark {
    @spot(bookmark) == after_insert((old self).spot(bookmark), position, size)
  }

  claim never panics

  proof each_key_is_a_bookmark(self)
  if edit @table is some(table) and position < size {
    table.keys.shift(first_key(position), keys_per_position)
  }
}

// Follows a move, in which an item trades places with the ones that it passes.
internal inline fn Bookmarks.follow_move(edit self, from: Int, to: Int) {
  proved require 0 <= from < max_items and 0 <= to < max_items and from != to
  claim @made() == (old self).made()
  claim every bookmark: Bookmark {
    @spot(bookmark) == after_move((old self).spot(bookmark), from, to)
  }

  claim never panics

  if edit @table is some(table) {
    (start, middle, end) = if from < to { (from, from + 1, to + 1) } else { (to, from, from + 1) }
    table.keys.swap_stretches(first_key(start), first_key(middle), first_key(end))
  }
}

// Follows the removal of a range from a list that had `size` items.
internal inline fn Bookmarks.follow_removal(edit self, start: Int, end: Int, size: Int) {
  proved require 0 <= start <= end <= size and @are_in_list(size)
  claim @made() == (old self).made() and @are_in_list(size - (end - start))
  claim every bookmark: Bookmark {
    follows_removal((old self).spot(bookmark), @spot(bookmark), start, end, size)
  }

  claim never panics

  if edit @table is some(table) { displace(edit table.keys, start, end, size) }
}

// Moves each bookmark in the range to the nearer of the two items around it, and closes the gap.
fn displace(edit keys: Treap, start: Int, end: Int, size: Int) {
  proved require 0 <= start <= end <= size < max_items
  claim every slot: Slot { keys.has(slot) == (old keys).has(slot) }
  claim every slot: Slot {
    was = spot_of((old keys).key(slot))
    if keys.has(slot) and is_in_list(was, size) {
      follows_removal(was, spot_of(keys.key(slot)), start, end, size)
    }
  }

  claim never panics

  // The bookmarks before `middle` go to the item before the range, and the rest to the one after.
  // At an end of the list there's only one of those. Otherwise they're at `start - 1` and `end`,
  // and rounding up puts a position that's equally near to both before `middle`.
  middle = if start == 0 { start } else if end == size { end } else { (start + end + 1) / 2 }

  // The item after the range comes down to `middle`, and the later half lands on its first key.
  keys.collapse(first_key(middle), first_key(end) - first_key(middle))

  // The earlier half lands on the last key of the item before the range. So neither half passes the
  // bookmarks that are already on its new item, and neither is on that item's own key.
  if start < middle {
    keys.collapse(last_key_before(start), first_key(middle) - first_key(start))
  }
}
