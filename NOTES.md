# Notes

## Open questions about the spec
None.

## Rules that must always hold
1. An edit changes just the item that I named. No other item is lost, repeated, moved out of order
   or given another importance.
2. The visible count and the nth visible item are what I'd get by filtering the list at that
   threshold, whatever edits came before.
3. The number hidden between two visible neighbors is exactly the number of items between them.
4. The threshold that's picked for a range never shows more than my budget, and no lower one fits.
5. When the threshold changes, I stay on my item if it's visible. Otherwise I move to the nearest
   visible item, and to the earlier one on a tie.
6. Moving the slider stays quick on a long list: no answer and no edit of one item walks the list,
   and no view is built for a level.
7. Until I drop it or its item is removed, my bookmark is on the very item that I marked, whatever
   else is edited. It's displaced exactly when that item has been removed. The one exception is
   `replace_with`, which leaves it as it was in the replacement if both lists have it, and otherwise
   ends it.
8. Bookmarks change no item and no other answer.
9. A move changes only the order. No item is lost, repeated or given another value or importance,
   and the other items keep their order among themselves.
10. A move stays quick on a long list, however far the item goes.
11. However often I undo, redo or reload with `replace_with`, no bookmark ever comes to mean another,
    and one that has ended stays ended. That's so long as I don't assign over the list, and no
    replacement has made bookmarks of its own.

## Other rules
- The nearest visible item is the nearest by position, so hidden items count toward the distance.
- So is the nearest surviving item, for a displaced bookmark. That's in positions just before the
  removal, so removing a range at once can move it elsewhere than removing its items one by one.
