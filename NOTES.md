# Notes

## Open questions about the spec
None.

## Rules that must always hold
1. An edit changes just the item that I named. No other item is lost, repeated, moved out of order
   or given another importance.
2. The visible count and the nth visible item are what I'd get by filtering the list at that
   threshold, whatever edits came before.
3. The number hidden between two visible neighbors is exactly the number of items between them.
4. The threshold that's picked for a range never shows more than my budget, and no lower one fits.
5. When the threshold changes, I stay on my item if it's visible. Otherwise I move to the nearest
   visible item, and to the earlier one on a tie.
6. Moving the slider stays quick on a long list: no answer and no edit of one item walks the list,
   and no view is built for a level.
7. Until I drop it or its item is removed, my bookmark is on the very item that I marked, whatever
   else is edited. It's displaced exactly when that item has been removed.
8. Bookmarks change no item and no other answer.

## Other rules
- The nearest visible item is the nearest by position, so hidden items count toward the distance.
- When its item is removed, a bookmark moves to the nearest surviving item, hidden or not, and to
  the earlier one on a tie. Distance is in positions just before that removal. If no item survives,
  it has no position until one is added, and then it goes to that one.
- A bookmark's row is its item's, or else the nearest visible item's. Asking never moves it.
- Bookmarks are listed in order of position, and oldest first on one item.
- A dropped bookmark answers none to every question, and never comes to mean a later one.
- A copy of a list has the same bookmarks, and from then on each list keeps its own.
- No question, edit of one item, or making or dropping of a bookmark walks all the bookmarks.
  Replacing one forever doesn't grow memory, and a list without any is no slower or larger for them.
