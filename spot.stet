// What each edit does to a bookmark. Claims use these definitions, which share nothing with the
// code. None of this is compiled.

import ./tree/item { distance }

// Where a bookmark is, or none if it has ended. In an empty list it waits at position 0.
pub spec data Spot { position: Int, is_displaced: Bool }

// The list has an item there, or else it's empty and the bookmark is waiting for one.
pub spec fn is_in_list(spot: Spot?, size: Int) -> Bool {
  at = spot else return true
  0 <= at.position < size or (size == 0 and at.position == 0 and at.is_displaced)
}

// An item was inserted at `position`, into a list that had `size` items.
pub spec fn after_insert(spot: Spot?, position: Int, size: Int) -> Spot? {
  at = spot else return none
  if size > 0 and at.position >= position { Spot { ..at, position: at.position + 1 } } else { at }
}

// The item at `from` was moved to `to`.
pub spec fn after_move(spot: Spot?, from: Int, to: Int) -> Spot? {
  at = spot else return none
  Spot { ..at, position: position_after_move(at.position, from, to) }
}

// The items that it passed each shift by one, toward the place that it left.
pub spec fn position_after_move(position: Int, from: Int, to: Int) -> Int {
  if position == from {
    to
  } else if from < position <= to {
    position - 1
  } else if to <= position < from {
    position + 1
  } else {
    position
  }
}

// The items from `start` up to `end` were removed, from a list that had `size` of them.
pub spec fn follows_removal(before: Spot?, after: Spot?, start: Int, end: Int, size: Int) -> Bool {
  was = before else return after is none
  now = after else return false
  if end - start == size { return now.position == 0 and now.is_displaced }

  // This is where the item that it's on now was.
  survivor = if now.position < start { now.position } else { now.position + end - start }
  if start <= was.position < end {
    now.is_displaced and is_nearest_survivor(survivor, was.position, start, end, size)
  } else {
    now.is_displaced == was.is_displaced and survivor == was.position
  }
}

// Any other item that survives is further from the position, or is as far and comes later.
pub spec fn is_nearest_survivor(
  survivor: Int,
  position: Int,
  start: Int,
  end: Int,
  size: Int,
) -> Bool {
  (0 <= survivor < start or end <= survivor < size) and every other in 0..size {
    if other != survivor and not start <= other < end {
      distance(other, position) > distance(survivor, position)
        or (distance(other, position) == distance(survivor, position) and other > survivor)
    }
  }
}
