# thresholds
This package is a list of items with importance levels, which you can index as though everything below a chosen level were removed. It suits a log viewer's severity slider or a timeline's zoom control, where what's shown changes many times a second.

You pass the threshold with each question, so changing it costs nothing. The list can also pick the threshold that fits a screen, and keep a reader's place. You can edit it anywhere, and bookmarks follow their items as you do.

## Getting started
Add the package to your project with `stet add PATH/TO/THIS/FOLDER local/thresholds`. Then put this in src/main.stet, and run it with `stet run src/main.stet`.

```stet
import local/thresholds { ThresholdList }

fn main() {
  // Each line has an importance, and a higher one is more important.
  var log = ThresholdList<Text>.new()
  log.push("server started", 1)
  log.push("cache warmed", 0)
  log.push("backup failed", 3)
  log.insert(2, "backup started", 1)

  // Show as much of the log as fits in three rows.
  threshold = log.threshold_to_fit(0, log.size(), 3)
  Console.print("At threshold {threshold}:")
  for row in log.visible_rows(0, 3, threshold) {
    if row.hidden_before > 0 { Console.print("({row.hidden_before} hidden)") }
    Console.print(row.item.value)
  }

  // The reader was on "cache warmed", which is row 1 at threshold 0. Its neighbors are equally
  // near, so they move to the earlier one.
  if log.keep_place(1, 0, threshold) is some(row) { Console.print("The reader is on row {row}.") }
}
```

It prints this:

```text
At threshold 1:
server started
(1 hidden)
backup started
backup failed
The reader is on row 0.
```

For a slightly larger viewer that uses a bookmark, run `stet run demo/main.stet` in this folder.

## What's proved
These hold for a list of any size, after any edits.
- Every count, row, position and number hidden is what you'd get by filtering the list.
- Each edit changes just the items that it names, and a move changes only the order.
- The threshold that's picked fits the budget, and no lower one does.
- A reader stays on their item if it's visible. Otherwise they move to the nearest visible item, and to the earlier one on a tie.
- A bookmark stays on its item through every edit, until that item is removed. Then, and only then, it's displaced to the nearest surviving item. Every question about bookmarks answers as described below, and making or dropping one changes no item and no other bookmark.
- `replace_with` follows the four rules under Undo and reload. No call brings back a bookmark that has ended, and a new one equals none that the list made before.
- Through any mix of edits, saves, undos, redos and reloads, a bookmark that hasn't ended is on the line that was marked, or else is displaced and that line is gone. That's within the two limits under Undo and reload, and for a viewer that doesn't edit the copies that it has put aside.
- Given valid arguments, every call ends, and no question panics. An edit can only panic if it runs out of stack, or the list has about 2^56 items. Making a bookmark only panics once the list has made 2^63 - 1. Dropping one and replacing the list never do.
- The items' tree stays balanced, and its height is one, or at most log2 of the list's size.

The compiler also checks that no question allocates, apart from `visible_rows` and `bookmarks_in`.

The claims are in thresholds.stet, proved/ and tree/. Those in thresholds.stet compare each call with `items()`, the list as a plain sequence, so your own proofs can rest on them.

The proofs don't cover running out of memory, or assigning over a list. They're checked here for lists of Text and of Int, and those in proved/ just for Text. Your release proves them again for your own type only if your claims or a `must` line need them, which takes two or three minutes on four cores.

## What's only tested
- Speed is tested. A question or an edit of one item has to take under 15 times as long on 8,000,000 items as on 20,000, and under 40 times as long with 100,000 bookmarks as with 250. Three jobs on ten million items, with moves, bookmarks and an undo, have five seconds each. That the bookmarks' own tree stays shallow is tested too.
- Memory is tested. A drained list with one importance has to give most of it back, and dropped bookmarks have to be reused or freed.
- The optimized build is tested against known checksums, with and without AVX-512.
- Releasing a program that imports the package is tested, and so is the example above.

The tests also compare every call with a plain model, on up to 6,500,000 items, and try values that can't be copied. The figures under Speed and Memory are only measured.

To check a change, run `stet prove --thorough` and `stet test --thorough --scripts`. If you changed a proof, run the scripts in slow/ too.

## Calls
An **importance** is from 0 to 255, and an item is visible if its importance is at least the **threshold**. So threshold 0 shows everything, and 256 or more shows nothing. A **position** counts all the items, and a **row** counts only the visible ones. Both start at 0. A range is two positions, and leaves out its end.

| Question | Its answer |
|-|-|
| `size()`, `get(position)` | The number of items, and one of them, with its `value` and `importance` |
| `visible_count(threshold)` | The number of rows |
| `nth_visible(row, threshold)` | The item in a row |
| `position_of(row, threshold)` | That item's position, to edit it by |
| `visible_before(position, threshold)` | The number of visible items before a position, which is a visible item's row |
| `visible_in(start, end, threshold)` | The number of visible items in a range |
| `hidden_before(row, threshold)` | The number hidden between a row and the one before it. Row 0 gives those at the start, and the row just past the last gives those at the end |
| `visible_rows(start_row, end_row, threshold)` | A List of those rows, each with its `item`, `position` and `hidden_before`. It leaves out `end_row`, and any rows that don't exist. It's the quickest way to draw a screen |
| `threshold_to_fit(start, end, budget)` | The lowest threshold that shows at most `budget` items of a range. If even its most important items are too many, that shows none. A budget of `Int.max_value()` is no limit |
| `nearest_visible(position, threshold)` | The position of the nearest visible item, and the earlier one on a tie. You may ask from the list's size |
| `keep_place(row, old_threshold, new_threshold)` | The same, from a row at one threshold to a row at another. It doesn't remember where the reader started, so use a bookmark to return them there |

The edits are `push(value, importance)`, `insert(position, value, importance)`, `remove(position)`, `remove_range(start, end)`, `move(from, to)`, `set_value(position, value)` and `set_importance(position, importance)`.

After `move(from, to)`, the item is at `to`, and those that it passed have each shifted by one. Both positions must have an item, so the end is `size() - 1`. Moving an item to its own position does nothing.

A question returns none for a row that doesn't exist, or if there's no visible item to move to, and so does `get` outside the list. In any other call, a position or a range outside the list is the caller's mistake, and panics. So does a negative threshold or budget, or an importance outside 0 to 255.

## Bookmarks
A `Bookmark` can hold a reader's place, a selection or a search hit. It's a small value that you can compare with `==`, or use as a Map's key. An item may have several, and a move takes them all along.

| Call | What it does |
|-|-|
| `add_bookmark(position)` | Makes a bookmark on the item there. It panics if there's no such item |
| `drop_bookmark(bookmark)` | Ends it. Every question about it then returns none, and dropping it again does nothing |
| `bookmark_position(bookmark)` | Its item's position, or none while the list is empty |
| `is_displaced(bookmark)` | Whether the item that it was made on has been removed |
| `bookmark_row(bookmark, threshold)` | Its item's row, or else the nearest visible item's, or none if nothing is visible. Asking never moves the bookmark |
| `bookmarks_in(start, end)` | A List with a `Mark` for each bookmark in a range, which has its `bookmark`, `position` and `is_displaced`. They're in order of position, and oldest first on one item |
| `next_bookmarked(position)` | The first bookmarked position at or after a position, or none |
| `previous_bookmarked(position)` | The last one before it, or none |

The last three ignore the threshold. Their positions may be the list's size, and one outside the list panics.

When its item is removed, a bookmark moves to the nearest surviving item, hidden or not, and to the earlier one on a tie. It follows that item from then on, and stays *displaced* unless `replace_with` undoes the removal. If no item survives, it waits for the next one that's added.

A copy of a list has the same bookmarks, and from then on each list keeps its own. Don't use a bookmark that some other list made, or that a copy made after the two parted. It may answer none, or be taken for one of this list's.

## Undo and reload
To go back to a saved copy, or on to a newly loaded list, call `list.replace_with(other)`. For a redo, copy the list just before the undo.

```stet
reader = log.add_bookmark(1)
saved = copy log
log.remove(1)            // This displaces the reader.
hit = log.add_bookmark(0)
log.replace_with(saved)  // The reader is back on their line, and `hit` has ended.
```

- The list then has the replacement's items, with their importances. It takes the replacement, so the values needn't be ones that can be copied.
- A bookmark survives only if both lists have it. It's then as it was in the replacement: on that item, and displaced only if it was there.
- Every other bookmark ends, as if it were dropped. So one that was made since the copy answers none, even after a redo, and one that was dropped since doesn't come back.
- A bookmark that's made afterward equals none that either list made before.

**There are two limits, and neither is detected.**
1. **A plain assignment tells the list nothing.** After `log = saved` or `log = loaded`, an old bookmark may equal a new one. It then answers with the new one's line, and dropping it drops the new one. Bookmarks that were dropped since the copy come back, too. The same goes for `swap`, and for assigning a record that holds the list.
2. **A replacement's own bookmarks may be taken for this list's.** The first bookmarks of any two new lists are equal, for example, and the rules above count them as one that both lists have. So don't call `add_bookmark` on a saved copy or a newly loaded list. Call it on your list, after `replace_with`.

## If your program has a `must` line
Your arguments are checked as the program runs, and so are most indexes and sums inside the package. Stet doesn't use the package's claims to clear those checks, so:
- `must not panic` refuses nearly every call. Write `claim never panics` on your function instead. If it edits the list, add `except ["deep recursion"]`, and keep `size()` below a limit of your own when you add or move an item. If it makes a bookmark, the prover has to know that `bookmarks_made()` is below `Int.max_value()`.
- `must only panic explicitly` needs you to compare a position with `size()` before you pass it, even if it's 0 or came from `position_of`.
- `must terminate` needs nothing of you.

## Speed
The items are in a B-tree, which the top of tree/tree.stet describes. `size` and `visible_count` take constant time, and the other calls take logarithmic time. A call that returns a List may take that for each entry, and `remove_range` also has to drop each item. Edits take longer with more different importances, but not with larger ones.

Bookmarks add time for the logarithm of their number, on average, and a removal adds it for each bookmarked item that goes. `replace_with` walks the replacement's bookmarks and drops the old items, but doesn't walk the new ones.

These times are for ten million Ints, on a shared machine with AVX-512, where they vary by a quarter. Filtering a plain List of that size once takes about 50 ms.
- On 8 levels, a push took 15 ns, a move 1 to 2 µs, and a question or another edit of one item 0.2 to 0.8 µs.
- On 256 levels, a question took up to 1 µs, a move 9 µs, and another edit 3 to 5 µs.
- With 100,000 bookmarks, making one or asking its position took 0.2 µs. An insert took 0.2 µs longer, a removal 0.8 µs longer and a move 4 µs longer. Listing them all took 20 ms, and an undo 30 ms.
- The viewer in bench/session.stet made such a log and drew 100,000 frames in 0.6 s.

## Memory
These are peaks for lists of Ints, whose levels are equally common, as bench/memory.stet measures them. An MB is 2^20 bytes.

**An edited list can take twice the memory of a pushed one, or more,** even if its size never changes, since an insert or a move splits a full node in two.

| Ten million items | On 8 levels | On 256 levels |
|-|-|-|
| Pushed | 198 MB | 288 MB |
| Then three million random moves, or as many removals and inserts | 395 MB | 577 MB |
| Or thirty million of either | 396 MB | 578 MB |
| Or reversed by moves | 441 MB | 769 MB |

**Many short lists take far more for each item than one long one.** At 60 items a list gets its tree, whose counts take room for each level.

| 10,000 lists, with this many pushed to each | On 8 levels | On 256 levels |
|-|-|-|
| 1 | 5 MB | 5 MB |
| 59 | 15 MB | 15 MB |
| 60 | 93 MB | 263 MB |
| 500 | 151 MB | 956 MB |
| 2,000 | 439 MB | 1,490 MB |

**To plan** for lists of Ints that are edited, short or both, allow 10 KB for each list and 55 bytes for each item on 8 levels, or 100 KB and 85 bytes on 256. That covered all that was measured, but it isn't a proved limit. A saved copy counts as another list.

A list that's thinned out gives back less memory if it has many importances. When seven of every eight Ints were removed, one with 8 levels kept a third of its memory, and one with 256 kept over half.

A bookmark takes about 100 bytes. A dropped one's memory is used for the next, and it's all given back when the last is dropped.
