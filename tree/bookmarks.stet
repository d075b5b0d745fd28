// A list's bookmarks. They're kept apart from its items, and the list reports each edit that moves
// an item.
//
// Each bookmark is a key in a treap, and each position has three keys. The middle one is for the
// bookmarks that were made on that item, and those on either side are for the ones that were
// displaced onto it from that side. So no edit changes the order of the keys, and bookmarks that
// have piled up on one item move together, however many there are.
//
// In an empty list every key is 0, which is already right for the first item that's added.

import ./treap { Slot, Treap }

// A slot is used again once its bookmark is dropped, but a serial number never is.
pub type Bookmark { serial: Int, slot: Slot }

pub Bookmark is Equal

// Where a bookmark is. Its position only means something if the list has an item.
pub data Mark { bookmark: Bookmark, position: Size, is_displaced: Bool }

type Table { keys: Treap, serials: List<Int?> }

// There's only a table while there's a bookmark, so other lists don't pay for one.
pub type Bookmarks { table: Box<Table>?, next_serial: Int }

pub fn Bookmarks.new() -> Bookmarks { Bookmarks { table: none, next_serial: 0 } }

// The least of a position's three keys.
fn first_key(position: Int) -> Int { 3 * position }

fn Table.has(self, bookmark: Bookmark) -> Bool {
  bookmark.slot < @serials.size and @serials[bookmark.slot] == bookmark.serial
}

pub fn Bookmarks.find(self, bookmark: Bookmark) -> Mark? {
  table = try @table
  if table.has(bookmark) { table.mark_in(bookmark.slot) } else { none }
}

pub fn Bookmarks.in_range(self, start: Int, end: Int) -> List<Mark> {
  table = @table else return []
  var marks = table.keys.slots_in(first_key(start), first_key(end)).map(slot => table.mark_in(slot))
  marks.sort_by(mark => (mark.position, mark.bookmark.serial))
  marks
}

fn Table.mark_in(self, slot: Slot) -> Mark {
  serial = @serials[slot] else panic("each key has a serial number")
  key = @keys.key_of(slot)
  Mark { bookmark: Bookmark { serial, slot }, position: key / 3, is_displaced: key % 3 != 1 }
}

pub fn Bookmarks.first_from(self, position: Int) -> Size? {
  table = try @table
  key = try table.keys.first_from(first_key(position))
  key / 3
}

pub fn Bookmarks.last_before(self, position: Int) -> Size? {
  table = try @table
  key = try table.keys.last_before(first_key(position))
  key / 3
}

pub fn Bookmarks.add(edit self, position: Int) -> Bookmark {
  serial = @next_serial
  @next_serial = serial.checked_add(1) else out_of_serials()
  var table = @table.take() else Box.of(Table { keys: Treap.new(), serials: [] })
  slot = table.keys.add(first_key(position) + 1)
  table.serials.grow_to(slot + 1, none)
  table.serials[slot] = serial
  @table = table
  Bookmark { serial, slot }
}

// It would take centuries to make so many.
fn out_of_serials() -> never { panic("the list has made too many bookmarks to count") }

pub fn Bookmarks.drop(edit self, bookmark: Bookmark) {
  edit table = @table else return
  if not table.has(bookmark) { return }
  table.keys.remove(bookmark.slot)
  table.serials[bookmark.slot] = none
  if table.keys.is_empty() { @table = none }
}

// Follows an insert into a list that had `size` items.
pub inline fn Bookmarks.follow_insert(edit self, position: Int, size: Int) {
  if edit @table is some(table) and position < size { table.keys.shift(first_key(position), 3) }
}

// Follows the removal of a range from a list that had `size` items.
pub inline fn Bookmarks.follow_removal(edit self, start: Int, end: Int, size: Int) {
  if edit @table is some(table) { displace(edit table.keys, start, end, size) }
}

fn displace(edit keys: Treap, start: Int, end: Int, size: Int) {
  // The bookmarks before `middle` go to the item before the range, and the rest to the one after.
  middle = if start == 0 { start } else if end == size { end } else { (start + end + 1) / 2 }
  keys.collapse(first_key(middle), first_key(end) - first_key(middle))
  if start < middle {
    keys.collapse(first_key(start) - 1, first_key(middle) - first_key(start))
  }
}
