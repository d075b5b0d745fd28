// Collects a run of visible rows, and works out the number of items hidden before each.

import ./item { Item, Row, count_visible, max_items }
import ./rows { gap_before, place }

// The list and the threshold that the rows are of, and the first of them.
internal spec data View<T: Owned> { items: List<Item<T>>, threshold: Int, first_row: Int }

internal type Screen<T: Owned> {
  rows: List<Row<T>>,
  // The position after the last row's.
  gap_start: Size,
  pub readonly view: ProofOnly<View<T>>,
}
  claim are_rows_of(@rows, @view.items, @view.threshold, @view.first_row)
  claim @gap_start == place(@view.items, @view.threshold, @view.first_row + @rows.size - 1) + 1

internal spec fn are_rows_of<T: Owned>(
  rows: [Row<T>],
  items: [Item<T>],
  threshold: Int,
  first: Int,
) -> Bool {
  every at in 0..rows.size {
    rows[at].position == place(items, threshold, first + at)
      and rows[at].position < items.size
      and identical(rows[at].item, items[rows[at].position])
      and rows[at].hidden_before == gap_before(items, threshold, first + at)
  }
}

internal spec fn Screen.next_row(self) -> Int { @view.first_row + @rows.size }

internal inline fn Screen.new(height: Int, gap_start: Size, view: ProofOnly<View<T>>) -> Screen<T> {
  proved require gap_start == place(view.items, view.threshold, view.first_row - 1) + 1
  claim identical(result.view, view) and result.next_row() == view.first_row
  claim never panics

  var found = List<Row<T>>()
  found.reserve_exact(height)
  Screen { rows: found, gap_start, view }
}

internal inline fn Screen.add(edit self, take item: read Item<T>, position: Size) {
  spec all = (old self).view.items
  proved require 0 <= @next_row() < count_visible(all, @view.threshold) and all.size <= max_items
  proved require position == place(all, @view.threshold, @next_row())
  proved require position < all.size and identical(item, all[position])
  claim identical(@view, old @view) and @next_row() == (old self).next_row() + 1
  claim never panics

  proof rows.gap_is_hidden(all, @view.threshold, @next_row())
  @rows.push(Row { item, position, hidden_before: position - @gap_start })
  @gap_start = position + 1
}

internal inline fn Screen.into_rows(take self) -> List<Row<T>> {
  claim result.size == @next_row() - @view.first_row
  claim are_rows_of(result, @view.items, @view.threshold, @view.first_row)

  take @rows
}
