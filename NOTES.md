# Notes

## Open questions about the spec
None.

## Rules that must always hold
1. An edit changes just the item or the range that I named, and a move changes only the order. No
   other item is lost, repeated or given another value or importance, and the others keep their
   order among themselves.
2. The visible count and the nth visible item are what I'd get by filtering the list at that
   threshold, whatever edits came before.
3. The number hidden between two visible neighbors is exactly the number of items between them.
4. The threshold that's picked for a range never shows more than my budget, and no lower one fits.
5. When the threshold changes, I stay on my item if it's visible. Otherwise I move to the nearest
   visible item, and to the earlier one on a tie.
6. A long list stays quick. No answer and no edit of one item walks the list, however far a move
   takes the item, and no view is built for a level.
7. Until my bookmark ends or its item is removed, it's on the very item that I marked, whatever else
   is edited. It's displaced exactly when that item has been removed. It ends when I drop it, or when
   I call `replace_with` and the replacement doesn't have it. If both lists have it, it's then as it
   was in the replacement. However often I undo, redo or reload that way, no bookmark ever comes to
   mean another, and one that has ended stays ended. That's so long as I don't assign over the list,
   and no replacement has made bookmarks of its own.
8. Bookmarks change no item and no other answer.

## Other rules
- The nearest visible item is the nearest by position, so hidden items count toward the distance.
- So is the nearest surviving item, for a displaced bookmark. That's in positions just before the
  removal, so removing a range at once can move it elsewhere than removing its items one by one.
