#!/bin/sh
# Releases a program that says `must terminate`, and whose own claims rest on the package's. That
# proves the tree again for the program's type, without proofs/found/, so it fails if a proof has
# come to depend on a saved search.
# Run it from the project's top after a change to the proofs. It takes a few minutes.
set -eu

package=$(pwd)
program=$(mktemp -d)
trap 'rm -rf "$program"' EXIT
cd "$program"
stet new . tool empty >/dev/null
stet add "$package" local/thresholds >/dev/null

cat >src/main.stet <<'END'
must terminate

import local/thresholds { ThresholdList }

unique type Ticket { number: Int, title: Text }

// An urgent ticket goes to the top, and no other is lost.
fn add_urgent(edit queue: ThresholdList<Ticket>, take ticket: Ticket) {
  claim queue.items().size == (old queue).items().size + 1 and queue.items()[0].importance == 9

  queue.insert(0, ticket, 9)
}

// Every edit leaves the list with the size that it should have.
fn shuffle_the_top(edit queue: ThresholdList<Ticket>, take ticket: Ticket) {
  require queue.size() >= 2
  claim queue.items().size == (old queue).items().size - 1

  previous = queue.set_value(0, ticket)
  queue.push(previous, 0)
  queue.set_importance(0, 1)
  _ = queue.remove(1)
  queue.remove_range(0, 1)
}

// The screen never overflows.
fn rows_that_fit(queue: ThresholdList<Ticket>, height: Size) -> Size {
  claim result <= height

  queue.visible_in(0, queue.size(), queue.threshold_to_fit(0, queue.size(), height))
}

// The reader's row is always on the screen that starts there.
fn can_follow(queue: ThresholdList<Ticket>, row: Size, from: Size, to: Size) -> Bool {
  claim result

  new_row = queue.keep_place(row, from, to) else return true
  queue.visible_rows(new_row, new_row + 1, to).size == 1
    and queue.nth_visible(new_row, to) is not none
    and queue.hidden_before(new_row, to) is not none
}

// A bookmark stays on its ticket when an urgent one goes in above it, and is gone once dropped.
fn stays_marked(edit queue: ThresholdList<Ticket>, position: Size, take ticket: Ticket) -> Bool {
  require position < queue.size()
  claim result

  bookmark = queue.add_bookmark(position)
  queue.insert(0, ticket, 9)
  is_there = queue.bookmark_position(bookmark) == position + 1
    and queue.is_displaced(bookmark) == false
    and queue.next_bookmarked(0) is not none
    and not queue.bookmarks_in(0, queue.size()).is_empty()

  queue.drop_bookmark(bookmark)
  is_there and queue.bookmark_row(bookmark, 0) is none
}

// A ticket that's moved to the top takes its bookmark along, and the screen keeps its size.
fn promote(edit queue: ThresholdList<Ticket>, position: Size) -> Bool {
  require position < queue.size()
  claim result

  shown = queue.visible_count(5)
  bookmark = queue.add_bookmark(position)
  queue.move(position, 0)
  queue.bookmark_position(bookmark) == 0 and queue.visible_count(5) == shown
}

// A reload leaves no bookmark on the old tickets, and a new one isn't taken for it.
fn reload(edit queue: ThresholdList<Ticket>, take ticket: Ticket) -> Bool {
  require queue.size() > 0
  claim result

  previous = queue.add_bookmark(0)
  var loaded = ThresholdList<Ticket>.new()
  loaded.push(ticket, 0)
  queue.replace_with(loaded)
  queue.add_bookmark(0) != previous and queue.bookmark_position(previous) is none
}

fn main() {
  var queue = ThresholdList<Ticket>.new()
  for number in 0..3 { add_urgent(edit queue, Ticket { number, title: "" }) }
  shuffle_the_top(edit queue, Ticket { number: 3, title: "" })
  Console.print("{rows_that_fit(queue, 1)} {can_follow(queue, 0, 0, 5)}")
  Console.print("{stays_marked(edit queue, 1, Ticket { number: 4, title: "" })} {promote(edit queue, 2)}")
  Console.print("{reload(edit queue, Ticket { number: 5, title: "" })}")
}
END

stet release
[ "$(out/main)" = "1 true
true true
true" ]
