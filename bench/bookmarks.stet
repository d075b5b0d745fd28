// Times each call on ten million items, with 250 bookmarks and with 100,000, and fails if it's much
// slower with more. A call that walked them would be. It then checks and times a long session
// and an undo.

import thresholds { Bookmark, ThresholdList }
import ./speed_check { Comparison, calls_in_a_round, finish_job }

const size = 10_000_000
const few = 250
const many = 400 * few

// Most calls take up to four times as long with many, and one that keeps to a single path of the
// treap can take ten. A walk would take hundreds.
const greatest_ratio = 40

const rounds = 20
const places = 16

// Bookmarks are evenly spaced, or else they've all been displaced onto the first item, as they are
// when a live log has dropped their lines.
type Layout = spread | piled

type Call =
  | bookmark_position
  | is_displaced
  | bookmark_row
  | bookmarks_in
  | next_bookmarked
  | previous_bookmarked
  | drop_and_add_again
  | add_and_drop_at_the_start
  | insert_and_remove
  | insert_and_remove_range
  | remove_the_first
  | displace_onto_the_first
  | move_the_first_and_back
  | move_the_last_and_back
  | set_value_and_importance

type Marked { list: ThresholdList<Int>, bookmarks: List<Bookmark> }

fn Marked.new(count: Size, layout: Layout) -> Marked {
  var list = ThresholdList<Int>.new()
  for value in 0..size { list.push(value, value % 8) }
  bookmarks = List.filled_by(count, index => list.add_bookmark(size / count * index))
  if layout is :piled {
    list.remove_range(0, size)
    for value in 0..size { list.push(value, value % 8) }
  }

  Marked { list, bookmarks }
}

fn Marked.make_call(edit self, call: Call, turn: Size) -> Int {
  edit list = @list
  position = size / places * (turn % places) + size / places / 2
  edit bookmark = @bookmarks[@bookmarks.size / places * (turn % places)]
  match call {
    :bookmark_position => return list.bookmark_position(bookmark) else 0
    :is_displaced => return Int(list.is_displaced(bookmark) else false)
    :bookmark_row => return list.bookmark_row(bookmark, turn % 8) else 0
    :bookmarks_in => {
      start = list.next_bookmarked(position) else position
      return list.bookmarks_in(start, start + 60).size
    }
    :next_bookmarked => return list.next_bookmarked(position) else 0
    :previous_bookmarked => return list.previous_bookmarked(position) else 0
    :drop_and_add_again => {
      place = list.bookmark_position(bookmark) else 0
      list.drop_bookmark(bookmark)
      bookmark = list.add_bookmark(place)
    }
    :add_and_drop_at_the_start => list.drop_bookmark(list.add_bookmark(0))
    :insert_and_remove => {
      list.insert(position, 0, 0)
      list.remove(position)
    }
    :insert_and_remove_range => {
      list.insert(0, 0, 0)
      list.remove_range(0, 1)
    }
    :remove_the_first => {
      list.insert(1, 0, 0)
      list.remove(0)
    }
    :displace_onto_the_first => {
      list.insert(1, 0, 0)
      displaced = list.add_bookmark(1)
      list.remove(1)
      list.drop_bookmark(displaced)
    }
    // The first item takes its bookmarks along, which may be all of them. The last has none.
    :move_the_first_and_back => {
      list.move(0, position)
      list.move(position, 0)
    }
    :move_the_last_and_back => {
      list.move(size - 1, 0)
      list.move(0, size - 1)
    }
    :set_value_and_importance => list.set_importance(0, list.set_value(0, turn) % 8)
  }

  0
}

fn calls_scale(layout: Layout) -> Bool {
  var with_few = Marked.new(few, layout), with_many = Marked.new(many, layout)
  var comparison = Comparison { rounds, greatest_ratio }
  Console.print("{calls_in_a_round} calls, with the bookmarks {layout.name}:")
  for call in Call.all {
    comparison.time(call.name, edit with_few, edit with_many, (edit marked, turn) => {
      marked.make_call(call, turn)
    })
  }

  comparison.finish()
}

// A search leaves a bookmark on every hundredth item. A million items then go in at the start, and
// two million come out.
fn session_is_right() -> Bool {
  start = Clock.monotonic()
  var marked = Marked.new(many, :spread)
  edit list = marked.list
  middle = marked.bookmarks[5_000_000 / 100]
  early = marked.bookmarks[1_000_100 / 100]
  for value in 0..1_000_000 { list.insert(0, value, 0) }
  is_shifted = list.bookmark_position(middle) == 6_000_000

  list.remove_range(0, 2_000_050)
  pile = list.bookmarks_in(0, 1)
  is_right = is_shifted
    and list.bookmark_position(middle) == 3_999_950
    and list.bookmark_position(early) == 50
    and pile.map(mark => mark.bookmark) == marked.bookmarks[..10_001]
    and pile.all(mark => mark.position == 0 and mark.is_displaced)

  finish_job("session", start, is_right)
}

// Every other bookmark is dropped, and half of the items are removed. An undo brings back the
// items, but not those bookmarks.
fn undo_is_right() -> Bool {
  start = Clock.monotonic()
  var marked = Marked.new(many, :spread)
  edit list = marked.list
  saved = copy list
  for index in 1..many by 2 { list.drop_bookmark(marked.bookmarks[index]) }
  list.remove_range(0, 5_000_000)
  before_the_call = Clock.monotonic()
  list.replace_with(saved)
  call_time = Clock.monotonic() - before_the_call

  is_right = list.size() == size
    and list.bookmarks_in(0, size)
        .map(mark => (mark.bookmark, Int(mark.position), mark.is_displaced))
      == List.filled_by(50_000, index => (marked.bookmarks[2 * index], 200 * index, false))

  Console.print("The call of replace_with took {call_time}.")
  finish_job("undo", start, is_right)
}

fn main() -> u8 {
  verdicts = [calls_scale(:spread), calls_scale(:piled), session_is_right(), undo_is_right()]
  u8(verdicts.has(false))
}
