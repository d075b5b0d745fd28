// What the files of cases share. The models share nothing with these, or with each other.

import thresholds { Bookmark, Importance, Threshold, ThresholdList }

// A value that can't be copied.
pub unique type Ticket { pub number: Int }

// A to H are at positions 0 to 7.
pub fn letters() -> ThresholdList<Text> {
  importances: List<Importance> = [1, 0, 2, 0, 1, 0, 3, 0]
  var list = ThresholdList<Text>.new()
  for at, letter in "ABCDEFGH".char_list() { list.push("{letter}", importances[at]) }
  list
}

// The values that are visible at a threshold, joined.
pub fn shown(list: ThresholdList<Text>, threshold: Threshold) -> Text {
  list.visible_rows(0, list.size(), threshold).map(row => row.item.value).join("")
}

// Each bookmark's position, and whether it's displaced.
pub fn places(list: ThresholdList<Text>, bookmarks: [Bookmark]) -> List<(Size?, Bool?)> {
  bookmarks.map(bookmark => (list.bookmark_position(bookmark), list.is_displaced(bookmark)))
}

// Each bookmark in a range, with its position and whether it's displaced.
pub fn listing(list: ThresholdList<Text>, start: Int, end: Int) -> List<(Bookmark, Size, Bool)> {
  list.bookmarks_in(start, end).map(mark => (mark.bookmark, mark.position, mark.is_displaced))
}
