// Claims that follow one bookmark through a viewer's session. They say what a reader must never
// see, without the rules for shifting positions.

import ../thresholds { Bookmark, Importance, ThresholdList }
import ./no_panics { Edit, make_edit }

// Any call that changes a list, apart from `replace_with`, which a Turn adds below.
pub type Event = edit_items(Edit, Importance) | add_bookmark(Size) | drop_bookmark(Bookmark)

// A blank line stays blank and any other stays written, and only blank ones are added.
inline fn let_happen(edit list: ThresholdList<Text>, event: Event) {
  match event {
    :edit_items(:set_value(position), _) => if list.get(position) is some(item) {
      list.set_value(position, if item.value.is_empty() { "" } else { "changed" })
    }
    :edit_items(change, importance) => make_edit(edit list, change, importance)
    :add_bookmark(position) => if position < list.size() { _ = list.add_bookmark(position) }
    :drop_bookmark(bookmark) => list.drop_bookmark(bookmark)
  }
}

// The bookmark is on the one line that's written, and it's displaced if there's no such line.
spec fn marks_the_written_line(list: ThresholdList<Text>, bookmark: Bookmark) -> Bool {
  at = list.spot(bookmark) else return false
  (at.is_displaced or at.position < list.items().size) and every position, item in list.items() {
    (item.value.size > 0) == (not at.is_displaced and position == at.position)
  }
}

// A bookmark never passes off another line as the marked one, and never gives up on a line that's
// still there. The marked line is told from the others by being the only one that's written.
pub fn mark_then_edit(edit list: ThresholdList<Text>, marked: Size, events: [Event]) -> Bookmark {
  require marked < list.size()
  proved require every position, item in list.items() {
    (item.value.size > 0) == (position == marked)
  }

  claim marks_the_written_line(list, result)

  bookmark = list.add_bookmark(marked)
  for event in events {
    invariant marks_the_written_line(list, bookmark)

    // The reader holds on to this bookmark, and may drop any other.
    if event != :drop_bookmark(bookmark) { let_happen(edit list, event) }
  }

  bookmark
}

// Dropping a bookmark ends it. ThresholdList's claim on every public method then keeps it ended, so
// it never comes back to life, or equals one that's made later.
pub fn mark_then_drop(edit list: ThresholdList<Text>, marked: Size) -> Bookmark {
  require marked < list.size()
  claim list.has_ended(result)

  bookmark = list.add_bookmark(marked)
  list.drop_bookmark(bookmark)
  bookmark
}

// What a viewer with undo does. To undo, redo or reload, it replaces its list with one that it has
// put aside.
pub type Turn = event(Event) | save | replace_with(Size)

// However often the list is replaced, a bookmark never passes off another line as the marked one.
//
// The lists that are put aside at the start may hold any lines. They can be newly loaded ones, or
// earlier copies, since neither has made more bookmarks than the viewer's list.
pub fn mark_then_replace(
  edit list: ThresholdList<Text>,
  edit aside: List<ThresholdList<Text>>,
  marked: Size,
  turns: [Turn],
) -> Bookmark {
  require marked < list.size()
  proved require every other in aside { other.bookmarks_made() <= list.bookmarks_made() }
  proved require every position, item in list.items() {
    (item.value.size > 0) == (position == marked)
  }

  claim list.has_ended(result) or marks_the_written_line(list, result)

  bookmark = list.add_bookmark(marked)
  for turn in turns {
    invariant bookmark.number() < list.bookmarks_made()
    invariant list.spot(bookmark) is none or marks_the_written_line(list, bookmark)
    invariant every other in aside {
      other.spot(bookmark) is none or marks_the_written_line(other, bookmark)
    }

    match turn {
      :event(event) => let_happen(edit list, event)
      :save => aside.push(list)
      :replace_with(index) => if index < aside.size { list.replace_with(aside[index]) }
    }
  }

  bookmark
}
