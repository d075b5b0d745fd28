# Notes

## Open questions about the spec
- **How small is "a small integer importance"?** We take 0 to 255, which covers syslog's,
  OpenTelemetry's and Python's severities and a map's zoom levels. Higher is more important.
- **By what measure is a visible item "nearest"?** We count positions in the whole list, hidden
  items included, and not rows of the view that the reader had before.
- **What if the most important items alone exceed the budget?** We follow the spec to the letter:
  the chosen threshold is one above their importance, and nothing in the range is visible.
- **Should a place follow its item through edits?** The spec only keeps it through a change of
  threshold. A place is a position, so a caller who inserts or removes before it has to shift it.
- **How much memory may a list keep once it's been thinned out?** The spec sets no limit, and we
  favor quick edits. With all 256 importances in use, a list that's left with one Int in 25 keeps
  about 300 bytes for each, which is five times what a new list of those items takes.

## Rules that must always hold
1. An edit changes just the item that I named. No other item is lost, repeated, moved out of order
   or given another importance.
2. The visible count and the nth visible item are what I'd get by filtering the list at that
   threshold, whatever edits came before.
3. The number hidden between two visible neighbors is exactly the number of items between them.
4. The threshold that's picked for a range never shows more than my budget, and no lower one fits.
5. When the threshold changes, I stay on my item if it's visible. Otherwise I move to the nearest
   visible item, and to the earlier one on a tie.
6. Moving the slider stays quick on a long list: no answer and no edit of one item walks the list,
   and no view is built for a level.
