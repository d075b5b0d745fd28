# thresholds
A list of items with importance levels, which can be indexed as though everything below any chosen level were removed. It suits a log viewer's severity slider or a timeline's zoom control. The threshold is just an argument of each question, so changing it costs nothing, and the list can be edited anywhere.

Add it to your project with `stet add PATH/TO/THIS/FOLDER local/thresholds`.

```stet
import local/thresholds { ThresholdList }

fn main() {
  var log = ThresholdList<Text>.new()
  log.push("server started", 1)
  log.push("cache warmed", 0)
  log.push("backup failed", 3)
  log.insert(2, "backup started", 1)

  // Show as much of the log as fits in three lines.
  threshold = log.threshold_to_fit(0, log.size(), 3)  // 1
  for row in log.visible_rows(0, 3, threshold) {
    if row.hidden_before > 0 { Console.print("({row.hidden_before} hidden)") }
    Console.print(row.item.value)
  }

  // The reader was on "cache warmed", which is row 1 at threshold 0. Its neighbors are equally
  // near, so they move to the earlier one, in row 0.
  if log.keep_place(1, 0, threshold) is some(row) { Console.print("the reader is on row {row}") }
}
```

demo/main.stet is a slightly larger viewer. Build it with `stet build demo/main.stet -o tmp/demo`, and run tmp/demo.

## Calls
An **importance** is from 0 to 255, and an item is visible if its importance is at least the **threshold**. So threshold 0 shows everything, and 256 or more shows nothing. A **position** counts all the items, and a **row** counts only the visible ones. Both start at 0. A range is two positions, and leaves out its end.

| Question | Its answer |
|-|-|
| `size()`, `get(position)` | The number of items, and one of them, with its `value` and `importance` |
| `visible_count(threshold)` | The number of rows |
| `nth_visible(row, threshold)` | The item in a row |
| `position_of(row, threshold)` | That item's position, to edit it by |
| `visible_before(position, threshold)` | The number of visible items before a position, which is a visible item's row |
| `visible_in(start, end, threshold)` | The number of visible items in a range |
| `hidden_before(row, threshold)` | The number hidden between a row and the one before it. Row 0 gives those at the start, and the row just past the last gives those at the end |
| `visible_rows(start_row, end_row, threshold)` | A List of those rows, each with its `item`, `position` and `hidden_before`. It leaves out `end_row`, and any rows that don't exist. Use it to draw a screen, since it's much quicker than asking about each row |
| `threshold_to_fit(start, end, budget)` | The lowest threshold that shows at most `budget` items of a range. If even its most important items are too many, that shows none. A budget of `Int.max_value()` is no limit |
| `nearest_visible(position, threshold)` | The position of the nearest visible item, and the earlier one on a tie |
| `keep_place(row, old_threshold, new_threshold)` | The same, from a row at one threshold to a row at another |

The edits are `push(value, importance)`, `insert(position, value, importance)`, `remove(position)`, `remove_range(start, end)`, `move(from, to)`, `set_value(position, value)` and `set_importance(position, importance)`. To replace the whole list, call `replace_with(other)`, which Undo and reload describes below.

After `move(from, to)`, the item that was at `from` is at `to`, with its value, its importance and its bookmarks. The items that it passed each shift by one, toward the place that it left. Both positions must have an item, so to move one to the end, give `size() - 1`. Moving an item to its own position does nothing.

A question returns none for a row that doesn't exist, or if there's no visible item to move to, and so does `get` outside the list. In any other call, a position or a range outside the list is the caller's mistake, and panics. So does a negative threshold or budget, or an importance outside 0 to 255.

`keep_place` doesn't remember where a reader started. To return them to their item when they slide back, give them a bookmark and ask `bookmark_row`, as the demo does.

## Bookmarks
A bookmark stays on its item through every edit, so it can hold a reader's place, a selection or a search hit. A `Bookmark` is a small value that you can compare with `==`, or use as a Map's key. An item may have several.

```stet
place = log.add_bookmark(2)  // "backup started"
log.remove(0)                // Now log.bookmark_position(place) is 1.
log.remove(1)                // Now it's 0, on "cache warmed", and log.is_displaced(place) is true.
log.drop_bookmark(place)
```

| Call | What it does |
|-|-|
| `add_bookmark(position)` | Makes a bookmark on the item there. It panics if there's no such item |
| `drop_bookmark(bookmark)` | Ends it. Every question about it then returns none, dropping it again does nothing, and it never comes to mean a later bookmark |
| `bookmark_position(bookmark)` | Its item's position, or none while the list is empty |
| `is_displaced(bookmark)` | Whether the item that it was made on has been removed |
| `bookmark_row(bookmark, threshold)` | Its item's row, or else the nearest visible item's, as `nearest_visible` chooses it. It's none if nothing is visible. Asking never moves the bookmark |
| `bookmarks_in(start, end)` | A List with a `Mark` for each bookmark in a range, which has its `bookmark`, `position` and `is_displaced`. They're in order of position, and oldest first on one item |
| `next_bookmarked(position)` | The first bookmarked position at or after a position, or none |
| `previous_bookmarked(position)` | The last one before it, or none |

The last three ignore the threshold. Their positions may be the list's size, and one outside the list panics.

**When its item is removed,** alone or in a range, a bookmark moves to the nearest surviving item, hidden or not, and to the earlier one on a tie. It follows that item from then on, and is *displaced* for good, unless `replace_with` undoes the removal. If no item survives, it has no position until one is added, and then it goes to that one.

**When its item is moved,** a bookmark goes with it, and that doesn't displace it. One that was displaced onto the item goes too, and stays displaced.

**A copy of a list** has the same bookmarks, and from then on each list keeps its own. Using a bookmark that some other list made is the caller's mistake, and so is using one that a copy made after the two parted. That isn't detected: it may answer none, or be taken for one of this list's bookmarks.

## Undo and reload
To go back to a saved copy, or on to a newly loaded list, call `list.replace_with(other)`, and don't assign it.

```stet
// An undo.
reader = log.add_bookmark(1)
saved = copy log
log.remove(1)            // This displaces the reader.
hit = log.add_bookmark(0)
log.replace_with(saved)  // The reader is back on their line, and `hit` has ended.

// A reload. The new list gets its bookmarks only after it has replaced the old one.
var loaded = ThresholdList<Text>.new()
loaded.push("server restarted", 1)
log.replace_with(loaded)  // Now `reader` has ended too.
new_reader = log.add_bookmark(0)
log.drop_bookmark(reader)  // This does nothing, so `new_reader` is safe.
```

For a redo, copy the list just before the undo, and later replace it with that copy.
- The list then has the replacement's items, with their importances. It takes the replacement, so the values needn't be ones that can be copied.
- A bookmark survives only if both lists have it. It's then as it was in the replacement: on that item, and displaced only if it was there.
- Every other bookmark ends, as if it were dropped. So one that was made since the copy answers none, even after a redo, and one that was dropped since doesn't come back.
- A bookmark that's made afterward equals none that either list made before.

**There are two limits, and neither is detected.**
1. **A plain assignment tells the list nothing.** After `log = saved` or `log = loaded`, an old bookmark may equal a new one. It then answers with the new one's line, and dropping it drops the new one. Bookmarks that were dropped since the copy come back, too. The same goes for `swap`, and for assigning a record that holds the list.
2. **A replacement's own bookmarks may be taken for this list's.** The first bookmarks of any two new lists are equal, for example. So don't call `add_bookmark` on a saved copy or a newly loaded list. Call it on your list, after `replace_with`.

## Speed
The items are in one B-tree, whose nodes count their visible items at each importance that they hold, or have held. `size` and `visible_count` take constant time, and the other calls take logarithmic time, apart from `replace_with`. `visible_rows` takes at most that for each row, and `remove_range` also has to drop each item. Edits and memory grow with the number of different importances, but not with how large they are. The top of tree/tree.stet describes the layout.

bench/session.stet runs a viewer's session of 100,000 frames, on a log and then on a timeline. These times include making the items, and are from a shared machine with AVX-512, where they vary by a quarter.

| Session | With `visible_rows` | With three calls for each row | Peak memory |
|-|-|-|-|
| A log of ten million Ints, which are pushed | 0.6 s | 0.9 s | 205 MB |
| A timeline of a million Texts, with ten million more inserted anywhere | 2.5 s | 3.7 s | 100 MB |

That log is only pushed to. A list that's edited all over can take twice as much, as Memory shows below.

bench/main.stet times single calls at random places. With ten million Ints on 8 levels, a push took 15 ns, and a question or another edit of one item took 0.2 to 0.8 µs, where filtering a List once took about 50 ms. With all 256 levels equally common, a question took up to 1 µs, and such an edit 3 to 5 µs. A move is a removal and an insert, however far the item goes, and took 1 to 2 µs on 8 levels and 9 µs on 256.

Bookmarks are in a tree of their own, which the tops of bookmarks.stet and treap.stet describe. It's balanced by pseudo-random priorities, so its calls are expected to take time for the logarithm of the number of bookmarks, and so are the extra steps in an insert, a removal or a move. That holds however many bookmarks a move passes or takes along. `bookmarks_in` takes that for each bookmark that it returns. A removal takes it for each bookmarked item that goes, however many bookmarks have piled up on that item. With 100,000 at random places on ten million Ints, making one or asking its position took 0.2 µs, an insert took 0.2 µs longer, a removal 0.8 µs longer and a move 4 µs longer, and listing them all took 20 ms.

`replace_with` lists the replacement's bookmarks, drops those that end, and lets the old items go. It doesn't walk the new items. Going back to a copy of that list took 30 ms, with half of its bookmarks ending.

## Memory
These are peaks for lists of Ints, whose levels are equally common. bench/memory.stet makes the lists, and says how to measure them. An MB is 2^20 bytes.

**An edited list can take twice the memory of a pushed one, or more,** even if its size never changes. Pushing fills the tree's nodes, and an insert or a move splits a full one in two.

| Ten million items | On 8 levels | On 256 levels |
|-|-|-|
| Pushed | 198 MB | 288 MB |
| Then three million random moves, or as many removals and inserts | 395 MB | 577 MB |
| Or thirty million of either | 396 MB | 578 MB |
| Or reversed by moves | 441 MB | 769 MB |

**Many short lists take far more for each item than one long one.** Up to 59 pushed items are kept in a plain array. At 60 a list gets its tree, and the tree's counts take room for each level.

| 10,000 lists, with this many pushed to each | On 8 levels | On 256 levels |
|-|-|-|
| 1 | 5 MB | 5 MB |
| 59 | 15 MB | 15 MB |
| 60 | 93 MB | 263 MB |
| 500 | 151 MB | 956 MB |
| 2,000 | 439 MB | 1,490 MB |

**To plan** for lists of Ints that are edited, short or both, allow 10 KB for each list and 55 bytes for each item on 8 levels, or 100 KB and 85 bytes on 256. That covered every size and pattern of edits that bench/memory.stet was run on, but it isn't a proved limit. A saved copy counts as another list.

A list that's thinned out gives back less memory if it has many importances. When seven of every eight Ints were removed, one with 8 levels kept a third of its memory, and one with all 256 kept over half.

A bookmark takes about 100 bytes. A dropped one's memory is used for the next, and it's all given back when the last is dropped. A list without any only has two more words, and its edits only check that it has none.

## What's proved
These are claims on the calls above, in thresholds.stet, and hold for a list of any size after any edits. Each compares the call with `items()`, the list as a plain sequence, so your own proofs can rest on them.
- Each edit changes just the items that it names, and keeps the rest in order.
- A move puts its item at the second position, and changes only the order. So the size and the visible count at every threshold are as before.
- The visible counts, the rows, their positions and the number hidden between neighbors are those of the filtered list. That includes each row of `visible_rows`, which leaves out only the rows that don't exist.
- The threshold from `threshold_to_fit` fits the budget, and no lower one does.
- A reader whose item is visible stays on it. Otherwise they move to the nearest visible item, and to the earlier one on a tie. They only have no place if nothing is visible, or their row didn't exist.
- A bookmark starts on the item that was named, and stays on it through every edit of the items, including a move, until that item is removed. Then, and only then, it's displaced. It goes to the nearest surviving item, or waits for the next one that's added if none survives.
- Making or dropping a bookmark changes no item and no other bookmark. So it changes no count, row or chosen threshold. A new bookmark equals none that the list made before.
- `replace_with` follows the four rules under Undo and reload.
- No call brings back a bookmark that has ended, whether it was dropped or `replace_with` ended it.
- A bookmark's row is that of its item, or else of the nearest visible one. `bookmarks_in` gives each bookmark in the range once, in order, and no others. `next_bookmarked` and `previous_bookmarked` give the closest bookmarked position in their direction, and none only if there isn't one.

These are proved too, in proved.stet and tree/:
- Given valid arguments, every call ends, and no question panics. An edit can only panic if the list has about 2^56 items, or if it runs out of stack, which it uses a little of for each level of the tree. Replacing a list and dropping a bookmark never panic, and making a bookmark only does once the list has made 2^63 - 1.
- Through any mix of edits, saves, undos, redos and reloads, a bookmark that hasn't ended is on the line that was marked, or else is displaced and that line is gone. That's within the two limits, and for a viewer that doesn't change a list once it has put it aside. Replacing with a copy that has been edited since is covered by the four rules, and by tests.
- The items' tree stays balanced. Every item is at the same depth, apart from up to 59 at the list's end that are kept outside the tree, and no node has too many children. It has one level of branches, or at most log2 of the list's size.

The compiler also checks that no question allocates, apart from `visible_rows` and `bookmarks_in`, so none of those builds a view of a level.

**Where the proofs stop.**
- They're checked here for lists of Text and of Int, and the ones in proved.stet just for Text. Your release proves them again for your own type only if your claims rely on them, or a `must` line needs them. That takes two or three minutes on four cores.
- The bookmarks' rules follow one list through its calls, so they don't cover a plain assignment. And if a replacement has made a bookmark that equals one of the list's, they count it as one that both lists have.
- They don't cover running out of memory.
- Your arguments are checked as the program runs. So are most indexes and sums inside the package, although those are proved.

**If your program has a `must` line.** Stet doesn't use these claims to clear your program's run-time checks, so:
- `must not panic` refuses nearly every call. Write `claim never panics` on your function instead. If it edits the list, add `except ["deep recursion"]`, and keep `size()` below a limit of your own when you add or move an item. If it makes a bookmark, the prover has to know that `bookmarks_made()` is below `Int.max_value()`.
- `must only panic explicitly` needs you to compare a position with `size()` before you pass it, even if it's 0 or came from `position_of`.
- `must terminate` needs nothing of you.

**Only tested:**
- Time. test/scaling.sh fails if a question or an edit of one item takes 15 times as long on 8,000,000 items as on 20,000. That includes a move across half of the list. It also fails if making ten million items and moving a million of them to the end takes five seconds. The times under Speed, and that of removing a long range, are only measured.
- The bookmarks' time. test/bookmarks.sh fails if a call takes 40 times as long with 100,000 bookmarks as with 250, whether they're spread out or piled on one item. It also fails if making ten million items with 100,000 bookmarks, editing them and undoing that takes five seconds. treap.tests checks that their tree stays shallow, and that moves keep it in the order of its priorities. That a list without bookmarks is no slower is only measured.
- Memory. tests/memory.tests checks that a drained list with one importance gives most of its memory back, that replacing a bookmark again and again doesn't grow it, and that dropping the last one frees them all. The figures for memory, under Speed and Memory, are only measured.
- The optimized build, with its vector instructions. test/session.sh checks a checksum of the answers in both sessions, at full size, with and without AVX-512, against the one that the earlier, plain tree gave.
- That a program which imports the package can be released. test/release.sh does that in the gate. The scripts in slow/ do it for a program with claims of its own and for one with `must only panic explicitly`, so run them after changing a proof.

The tests also compare every call with a plain List, on up to 6,500,000 items and three levels of branches, and try values that can't be copied. They compare bookmarks with a model that searches for each one's item, through undos and reloads too, and check that a copy keeps its own.
