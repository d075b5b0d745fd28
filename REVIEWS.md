# Reviews

## 2027-01-09, at f536397
**No bug found in the package.** One piece of advice in README.md was wrong, and is corrected.

### What I tried
All of it was from programs that add the package, as a user would.
- 136 million random edits against a plain model, with every question compared, on optimized builds with and without AVX-512. They mixed moves, range removals, bookmarks, copies and emptied lists, and favored the ends, ties, and importances 0 and 255. Another 1.9 million ran as JavaScript, and again as WebAssembly.
- 250 million items, with 400,000 far moves whose answers were known, and then nearly all removed at once.
- Positions, thresholds, budgets and importances at and just past their limits, and at the least and greatest Int, on an empty list and on one of 256 items. Just the invalid ones panic.
- Times of 12 patterns of edits, on 10,000 and two million items, with 8 and 256 levels. They included a live log, reversing by moves, a bookmark on every item and a million on one. None walked the list or its bookmarks.
- Values that are empty, NaN, optional, 64 KB inline, 2 MB Texts or other lists. A move was no slower with the large Texts or the lists.
- Releases with claims of their own about `F64` and `u8?`, with `must terminate` and `must only panic explicitly` over every call, and with `claim never panics`.

### Corrected in README.md
It said that `claim never panics except ["deep recursion"]` needs a limit on `size()` only when you add an item. A function that just checks both positions and calls `move` is refused, since the release "couldn't rule out the panic" in `count_more`. It passes with `size() < 1_000_000_000`.

### For the owner to decide
1. **Undo by going back to a copy can put a bookmark on the wrong line, with no warning.** With eight items, run `saved = copy list`, `p = list.add_bookmark(1)`, `list = saved` and `q = list.add_bookmark(6)`. Now `p == q`, and p is at 6 and isn't displaced. Dropping p drops q. The bookmarks' ticket and README.md both call using p the caller's mistake, but a viewer that has undo and holds on to a search hit could easily make it.
2. **Moves can double a list's memory.** Ten million pushed Ints on 8 levels peak at 199 MB. That's 395 MB after three million random moves, and 439 MB after reversing them with `move(i, 0)`, although the size never changes. Nothing rules that out, but README.md gives only the pushed list's figure for that size.
3. **A fitted screen can be blank.** With eight items of importance 3 and a budget of 7, the threshold is 4, which shows nothing. That follows SPEC.md, and the bookmarks' ticket settled it.
