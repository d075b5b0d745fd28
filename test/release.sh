#!/bin/sh
# Releases a new program that adds the package and makes every call, as a user would. It has no
# claims of its own, so its release shouldn't have to prove the package's. The script
# slow/release_with_claims.sh is for one that does.
set -eu

package=$(pwd)
program=$(mktemp -d)
trap 'rm -rf "$program"' EXIT
cd "$program"
stet new . tool empty >/dev/null
stet add "$package" local/thresholds >add.log 2>&1 || { cat add.log; exit 1; }
if grep 'may not terminate' add.log; then exit 1; fi

cat >src/main.stet <<'END'
import local/thresholds { Bookmark, Mark, ThresholdList }

unique type Ticket { number: Int }

fn main() {
  var log = ThresholdList<Text>.new()
  for value in 0..5000 { log.push("line {value}", value % 4) }
  kept = log.add_bookmark(4500)
  lost = log.add_bookmark(3000)
  log.insert(1, "inserted", 9)
  log.set_value(0, "first")
  log.set_importance(0, 9)
  log.remove(2)
  log.remove_range(10, 4000)
  threshold = log.threshold_to_fit(0, log.size(), 2)
  for row in log.visible_rows(0, 5, threshold) { Console.print(row.item.value) }
  Console.print("{log.visible_count(3)} {log.visible_in(0, 10, 3)} {log.visible_before(10, 3)}")
  Console.print("{log.position_of(2, 3) else -1} {log.hidden_before(2, 3) else -1}")
  Console.print("{log.nearest_visible(2, 3) else -1} {log.keep_place(2, 0, 3) else -1}")

  names = Map<Bookmark, Text>.of_pairs([(kept, "kept"), (lost, "lost")])
  marks: List<Mark> = log.bookmarks_in(0, log.size())
  for mark in marks { Console.print("{names[mark.bookmark]} {mark.position} {mark.is_displaced}") }
  Console.print("{log.next_bookmarked(11) else -1} {log.previous_bookmarked(11) else -1}")
  log.drop_bookmark(lost)
  Console.print("{log.bookmark_position(kept) else -1} {log.bookmark_row(kept, 9) else -1}")
  Console.print("{log.is_displaced(lost) is none} {kept == lost}")
  log.move(510, 3)
  Console.print("{log.get(3)?.value else ""} {log.bookmark_position(kept) else -1}")
  saved = copy log
  since = log.add_bookmark(0)
  log.remove(0)
  log.replace_with(saved)
  Console.print("{log.bookmark_position(kept) else -1} {log.add_bookmark(0) == since}")

  var tickets = ThresholdList<Ticket>.new()
  tickets.push(Ticket { number: 8 }, 0)
  tickets.push(Ticket { number: 7 }, 1)
  tickets.move(1, 0)
  Console.print("{tickets.get(0)?.value.number else 0} {tickets.nth_visible(0, 1)?.importance else 0}")
  tickets.replace_with(ThresholdList<Ticket>.new())
  Console.print("{tickets.size()}")
}
END

expected='first
inserted
254 4 4
3 1
1 1
lost 10 true
kept 510 false
510 10
510 1
true false
line 4500 3
3 false
7 1
0'

stet release >release.log 2>&1 || { cat release.log; exit 1; }
if grep -q '^Proved .* claims' release.log; then
  echo "the release proved the package's claims again, which takes minutes:"
  cat release.log
  exit 1
fi

found=$(out/main)
if [ "$found" != "$expected" ]; then
  echo "the program printed: $found"
  exit 1
fi
