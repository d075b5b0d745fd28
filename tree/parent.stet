// The edits that keep a node's children balanced, whether those are leaves or other nodes.
//
// A child's width is the number of its own items or children, and not of all that's under it.

pub trait Parent {
  width(self) -> Int

  // The position of a child's first item, and the child that has a position.
  start_of(self, index: Int) -> Int
  index_at(self, position: Int) -> Int

  width_of(self, index: Int) -> Int
  greatest_width_of(self, index: Int) -> Int

  // A split usually leaves a child half full. This is well below that, so that inserting and
  // removing at one spot doesn't split and join the same children over and over.
  least_width_of(self, index: Int) -> Int

  // Makes two children of one, with `width` in the first.
  split_child(edit self, index: Int, width: Int)

  // Makes one child of a child and the next.
  join_children(edit self, index: Int)

  // Removes some of a child's items but not all, by their positions in that child.
  trim_child(edit self, index: Int, start: Int, end: Int)
  drop_children(edit self, first: Int, end: Int)
}

pub fn Parent.is_sparse(self, index: Int) -> Bool { @width_of(index) < @least_width_of(index) }

pub fn Parent.halve_child(edit self, index: Int) { @split_child(index, @width_of(index) / 2) }

// Joins each sparse child to a neighbor, unless it has none.
pub fn Parent.mend(edit self) {
  var index = 0
  while index < @width() and @width() > 1 {
    if not @is_sparse(index) {
      index += 1
      continue
    }

    var first = max(index - 1, 0)
    if @width_of(first) + @width_of(first + 1) > @greatest_width_of(first) {
      // That's too much for one node, so the child only takes the nearer half of its neighbor.
      @halve_child(if index == 0 { 1 } else { first })
      first = index
    }

    @join_children(first)
    index = first
  }
}

// Drops the children that are wholly in a range, and trims the one or two that are partly in it.
pub fn Parent.cut_out(edit self, start: Int, end: Int) {
  require start < end

  first = @index_at(start)
  last = @index_at(end - 1)
  keeps_first = start > @start_of(first)
  keeps_last = end < @start_of(last + 1)

  // The last child goes first, so that the first one's positions stay as they were.
  if keeps_last {
    @trim_child(last, max(start - @start_of(last), 0), end - @start_of(last))
  }

  if keeps_first and not (keeps_last and first == last) {
    @trim_child(first, start - @start_of(first), @start_of(first + 1) - @start_of(first))
  }

  first_dropped = first + Int(keeps_first)
  end_of_dropped = last + Int(not keeps_last)
  if first_dropped < end_of_dropped { @drop_children(first_dropped, end_of_dropped) }
  @mend()
}
