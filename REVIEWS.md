# Reviews

## 2027-01-09, at f536397
**No bug found in the package.** One piece of advice in README.md was wrong, and is corrected.

### What I tried
All of it was from programs that add the package, as a user would.
- 136 million random edits against a plain model, with every question compared, on optimized builds with and without AVX-512. They mixed moves, range removals, bookmarks, copies and emptied lists, and favored the ends, ties, and importances 0 and 255. Another 1.9 million ran as JavaScript, and again as WebAssembly.
- 250 million items, with 400,000 far moves whose answers were known, and then nearly all removed at once.
- Positions, thresholds, budgets and importances at and just past their limits, and at the least and greatest Int, on an empty list and on one of 256 items. Just the invalid ones panic.
- Times of 12 patterns of edits, on 10,000 and two million items, with 8 and 256 levels. They included a live log, reversing by moves, a bookmark on every item and a million on one. None walked the list or its bookmarks.
- Values that are empty, NaN, optional, 64 KB inline, 2 MB Texts or other lists. A move was no slower with the large Texts or the lists.
- Releases with claims of their own about `F64` and `u8?`, with `must terminate` and `must only panic explicitly` over every call, and with `claim never panics`.

### Corrected in README.md
It said that `claim never panics except ["deep recursion"]` needs a limit on `size()` only when you add an item. A function that just checks both positions and calls `move` is refused, since the release "couldn't rule out the panic" in `count_more`. It passes with `size() < 1_000_000_000`.

### For the owner to decide
1. **Undo by going back to a copy can put a bookmark on the wrong line, with no warning.** With eight items, run `saved = copy list`, `p = list.add_bookmark(1)`, `list = saved` and `q = list.add_bookmark(6)`. Now `p == q`, and p is at 6 and isn't displaced. Dropping p drops q. The bookmarks' ticket and README.md both call using p the caller's mistake, but a viewer that has undo and holds on to a search hit could easily make it.
2. **Moves can double a list's memory.** Ten million pushed Ints on 8 levels peak at 199 MB. That's 395 MB after three million random moves, and 439 MB after reversing them with `move(i, 0)`, although the size never changes. Nothing rules that out, but README.md gives only the pushed list's figure for that size.
3. **A fitted screen can be blank.** With eight items of importance 3 and a budget of 7, the threshold is 4, which shows nothing. That follows SPEC.md, and the bookmarks' ticket settled it.

## 2027-01-09, a second review, at c46fa33
**No bug found.** The review above covered random edits and limits, so this one looked at how programs hold and use a list.

### What I tried
- Over eight million values that have a cleanup, through a million edits of every kind. After each edit, as many were open as the list had items, and none was closed twice or outlived the list. A `must finish` value doesn't compile.
- Using an item or a screen of rows after an edit, which doesn't compile. Passing one of the list's own values to an edit compiles, and is as quick on a million items as on a thousand.
- Twelve tasks on several cores that read one list, or edit copies of it. Also a list that's a `const`, is `Frozen`, is returned from an isolated task, or whose copy panics in one.
- Libraries for Python and Go that wrap the package: 1.9 million calls each, with 36,000 answers checked against a new model. Builds with `--min` and with a 64 KB stack gave the same output as a plain one.
- Six sessions of 30 million steps on a million Texts, including a rolling log with bookmarks, newest first, snapshots and endless moves. None slowed down. After the first three million steps, memory grew by under 7%, or by 14% where importances drifted through 250 levels, which README.md allows.
- Times of edits that cross the same boundary of the tree again and again, and of bookmarks at places from seven pseudo-random sequences. All were quick. Copying the treap's private formula for the places did make a call take 0.4 ms with 50,000 bookmarks, but a caller wouldn't do that by accident.
- README.md's two examples, the package's own release, and a user's release with claims about a record that holds a variant and a Map.

I didn't run it on another processor. It builds for aarch64 Linux, and the runtimes for a Mac and Windows weren't installed.

### For the owner to decide
The three points above still stand, and here are two more.

4. **Reloading a log into a new list can put an old bookmark on the wrong line, with no warning.** Run `p = log.add_bookmark(1)`, replace `log` with a new list of eight items, and run `q = log.add_bookmark(6)`. Now `p == q`, and p is at 6 and isn't displaced. Dropping p drops q. README.md says that another list's bookmark "may" be taken for one of this list's, but the first bookmarks of any two lists are always equal. So a viewer that makes the reader's new bookmark and then drops the old one loses their place. It's the same harm as in point 1, with no copy involved.
5. **Many short lists take far more memory for each item than one long one.** README.md's figure is about 20 bytes for an Int. Ten thousand lists of 500 pushed Ints, as a timeline's tracks might be, took 151 MB on 8 levels, and 958 MB on 256, which is 200 bytes an item. On 256 levels, they took 16 MB with 59 items each, and 261 MB with 60. README.md says that memory grows with the number of importances, but not by how much.
