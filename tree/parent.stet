// The edits that keep a node's children from being sparse or overfull, whether those are leaves or
// other nodes.
//
// The top of tree.stet says what the words here mean.

import ./item { Item }
import ./parts { Parts, joined, spliced, start_in, with_part_split, with_parts_joined }
import ./stage

internal trait Parent {
  type Value: Owned

  // It has room for one more child than this, for as long as it takes to split it.
  const capacity: Int

  // The items under each child.
  spec parts(self) -> Parts<Self.Value>

  // It's consistent, and has put off no insert. Its children may be sparse or overfull.
  spec is_caught_up(self) -> Bool

  spec child_width(self, index: Int) -> Int
  spec greatest_child_width(height: Int) -> Int
  spec least_child_width(height: Int) -> Int

  height(self) -> Int

  width(self) -> Int
    proved require @is_caught_up()
    claim result == @parts().size and result <= Self.capacity + 1 and @height() >= 0
    claim never panics

  // The position of a child's first item, and the child that has a position.
  start_of(self, index: Int) -> Int
    proved require @is_caught_up() and 0 <= index <= @parts().size
    claim result == start_in(@parts(), index)
    claim never panics

  index_at(self, position: Int) -> Int
    proved require @is_caught_up() and 0 <= position < joined(@parts()).size
    claim 0 <= result < @parts().size
    claim start_in(@parts(), result) <= position < start_in(@parts(), result + 1)
    claim never panics

  width_of(self, index: Int) -> Int
    proved require @is_caught_up() and 0 <= index < @parts().size
    claim result == @child_width(index) and 0 <= result <= 64
    claim never panics

  greatest_width_of(self, index: Int) -> Int
    proved require @is_caught_up() and 0 <= index < @parts().size
    claim result == Self.greatest_child_width(@height())
    claim never panics

  // A split usually leaves a child half full. This is well below that, so that inserting and
  // removing at one spot doesn't split and join the same children over and over.
  least_width_of(self, index: Int) -> Int
    proved require @is_caught_up() and 0 <= index < @parts().size
    claim result == Self.least_child_width(@height())
    claim never panics

  // Makes two children of one, with `width` in the first.
  split_child(edit self, index: Int, width: Int)
    proved require @is_caught_up() and 0 <= index < @parts().size <= Self.capacity
    proved require 0 < width < @child_width(index)
    claim @is_split(old self, index, width)
    claim never panics

  // The next two are part of a recursion (stage.stet), so they need a `decreases`, and Stet only
  // lets a member have one if it has a default body. These bodies never run, since Twig and Branch
  // each have their own. Those are what claim `is_joined` and `is_trimmed`.

  // Makes one child of a child and the next.
  join_children(edit self, index: Int) {
    proved require @is_caught_up() and 0 <= index < @parts().size - 1
    proved require @child_width(index) + @child_width(index + 1)
      <= Self.greatest_child_width(@height())
    decreases stage.per_height * @height() + stage.parent_member

    panic("this default never runs, since Twig and Branch each have their own")
  }

  // Removes some of a child's items but not all, by their positions in that child.
  trim_child(edit self, index: Int, start: Int, end: Int) {
    proved require @is_caught_up() and 0 <= index < @parts().size and @has_no_overfull_child()
    proved require 0 <= start < end <= @parts()[index].size
    decreases stage.per_height * @height() + stage.parent_member

    panic("this default never runs, since Twig and Branch each have their own")
  }

  drop_children(edit self, first: Int, end: Int)
    proved require @is_caught_up()
      and 0 <= first < end <= @parts().size
      and @has_no_overfull_child()
    claim @is_caught_up() and @height() == (old self).height() and @has_no_overfull_child()
    claim identical(@parts(), (old self).parts()[..first] + (old self).parts()[end..])
    claim never panics
}

internal spec fn Parent.has_no_overfull_child(self) -> Bool {
  every index in 0..@parts().size { @child_width(index) <= Self.greatest_child_width(@height()) }
}

// A child may be sparse if it has no neighbor to join.
internal spec fn Parent.is_mended(self) -> Bool {
  @has_no_overfull_child()
    and (@parts().size == 1 or every index in 0..@parts().size {
      @child_width(index) >= Self.least_child_width(@height())
    })
}

internal spec fn Parent.has_same_items(self, before: Self) -> Bool {
  @is_caught_up()
    and @height() == before.height()
    and identical(joined(@parts()), joined(before.parts()))
}

internal spec fn Parent.is_split(self, before: Self, index: Int, width: Int) -> Bool {
  @has_same_items(before)
    and @parts().size == before.parts().size + 1
    and 0 <= index < before.parts().size
    and (every other in index + 2..@parts().size {
      identical(@parts()[other], before.parts()[other - 1])
    })
    and @child_width(index) == width
    and @child_width(index + 1) == before.child_width(index) - width
    and every other in 0..@parts().size {
      index <= other <= index + 1
        or @child_width(other) == before.child_width(other - Int(other > index))
    }
}

internal spec fn Parent.is_joined(self, before: Self, index: Int) -> Bool {
  @has_same_items(before)
    and @parts().size == before.parts().size - 1
    and @child_width(index) <= before.child_width(index) + before.child_width(index + 1)
    and every other in 0..@parts().size {
      other == index or @child_width(other) == before.child_width(other + Int(other > index))
    }
}

internal spec fn Parent.is_trimmed(self, before: Self, index: Int, start: Int, end: Int) -> Bool {
  @is_caught_up()
    and @height() == before.height()
    and @has_no_overfull_child()
    and 0 <= index < before.parts().size
    and 0 <= start <= end <= before.parts()[index].size
    and identical(
      @parts(),
      before.parts().with_item_at(index, spliced(before.parts()[index], start, end, [])),
    )
}

internal fn Parent.is_sparse(self, index: Int) -> Bool {
  proved require @is_caught_up() and 0 <= index < @parts().size
  claim result == (@child_width(index) < Self.least_child_width(@height()))
  claim never panics

  @width_of(index) < @least_width_of(index)
}

internal fn Parent.halve_child(edit self, index: Int) {
  proved require @is_caught_up() and 0 <= index < @parts().size <= Self.capacity
  proved require @child_width(index) >= 2
  claim @is_split(old self, index, (old self).child_width(index) / 2)
  claim never panics

  @split_child(index, @width_of(index) / 2)
}

// A child and the neighbor that it would join are too much for one.
spec fn Parent.is_crowded(self, index: Int) -> Bool {
  first = max(index - 1, 0)
  @child_width(first) + @child_width(first + 1) > Self.greatest_child_width(@height())
}

// Joins each sparse child to a neighbor, unless it has none.
internal fn Parent.mend(edit self) {
  proved require @is_caught_up() and @parts().size <= Self.capacity and @has_no_overfull_child()
  decreases stage.per_height * @height() + stage.mending
  claim @has_same_items(old self) and @is_mended() and @parts().size <= (old self).parts().size
  claim never panics except ["deep recursion"]
  claim terminates

  var index = 0, width = @width(), has_just_halved = false
  while index < width and width > 1 {
    invariant @has_same_items(old self) and @has_no_overfull_child()
    invariant 0 <= index <= width <= (old self).parts().size and width == @parts().size
    invariant every done in 0..index { @child_width(done) >= Self.least_child_width(@height()) }

    // A child that has taken half of its neighbor, and is still sparse, has room for the rest.
    invariant if has_just_halved and @child_width(index) < Self.least_child_width(@height()) {
      not @is_crowded(index)
    }

    decreases (width, width - index, if has_just_halved { 0 } else { 1 })

    if not @is_sparse(index) {
      (index, has_just_halved) = (index + 1, false)
      continue
    }

    first = max(index - 1, 0)
    if not has_just_halved and @width_of(first) + @width_of(first + 1) > @greatest_width_of(first) {
      // That's too much for one node, so the child only takes the nearer half of its neighbor.
      @halve_child(if index == 0 { 1 } else { first })
      @join_children(index)
      has_just_halved = true
    } else {
      @join_children(first)
      (index, width, has_just_halved) = (first, width - 1, false)
    }
  }
}

// Drops the children that are wholly in a range, and trims the one or two that are partly in it.
internal fn Parent.cut_out(edit self, start: Int, end: Int) {
  spec all = joined((old self).parts())
  require start < end
  proved require @is_caught_up() and @parts().size <= Self.capacity and @has_no_overfull_child()
  proved require 0 <= start < end <= all.size
  decreases stage.per_height * @height() + stage.branch_edit
  claim @is_caught_up() and @height() == (old self).height() and @is_mended()
  claim @parts().size <= (old self).parts().size
  claim identical(joined(@parts()), spliced(all, start, end, []))
  claim never panics except ["deep recursion"]

  first = @index_at(start)
  last = @index_at(end - 1)
  keeps_first = start > @start_of(first)
  keeps_last = end < @start_of(last + 1)
  proof parts.starts_rise(@parts())
  proof parts.cut_around(@parts(), last)
  prove first <= last

  // The last child goes first, so that the first one's positions stay as they were.
  spec whole = @parts()
  spec last_cut = if keeps_last { max(start, start_in(whole, last)) } else { end }
  if keeps_last {
    proof parts.part_trimmed(
      whole,
      last,
      last_cut - start_in(whole, last),
      end - start_in(whole, last),
    )
    @trim_child(last, max(start - @start_of(last), 0), end - @start_of(last))
  }

  spec once = @parts()
  prove identical(joined(once), spliced(all, last_cut, end, []))
  spec first_cut = if keeps_first and not (keeps_last and first == last) {
    start_in(whole, first + 1)
  } else {
    start
  }

  prove start <= first_cut <= last_cut <= end
  if keeps_first and not (keeps_last and first == last) {
    proof parts.cut_around(once, first)
    proof parts.part_trimmed(once, first, start - start_in(once, first), once[first].size)
    @trim_child(first, start - @start_of(first), @start_of(first + 1) - @start_of(first))
  }

  spec twice = @parts()
  prove identical(joined(twice), spliced(joined(once), start, first_cut, []))
  first_dropped = first + Int(keeps_first)
  end_of_dropped = last + Int(not keeps_last)
  if first_dropped < end_of_dropped {
    proof parts.parts_dropped(twice, first_dropped, end_of_dropped)
    prove start_in(twice, first_dropped) == start
    prove start_in(twice, end_of_dropped) == start + last_cut - first_cut
    @drop_children(first_dropped, end_of_dropped)
  }

  proof parts.three_cuts_are_one(all, start, first_cut, last_cut, end)
  @mend()
}
