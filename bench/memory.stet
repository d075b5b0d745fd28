// Fills some lists with Ints and edits them, for README.md's figures on memory. An edit leaves a
// list's size as it was. Run it under `/usr/bin/time -v`, and read the maximum resident set size.

import random
import thresholds { ThresholdList }

// A shuffle is random moves, and a churn is random removals, each with an insert somewhere else.
type Editing = pushed | shuffled | churned | reversed

fn make_list(
  size: Size,
  levels: Size,
  editing: Editing,
  edits: Size,
  edit rng: random.Rng,
) -> ThresholdList<Int> {
  var list = ThresholdList<Int>.new()
  for value in 0..size { list.push(value, rng.below(levels)) }
  match editing {
    :pushed => {}
    :shuffled => for _ in 0..edits { list.move(rng.below(size), rng.below(size)) }
    :churned => for value in 0..edits {
      list.remove(rng.below(size))
      list.insert(rng.below(size), value, rng.below(levels))
    }
    :reversed => for position in 0..size { list.move(position, 0) }
  }

  list
}

fn main() -> u8 {
  if Env.args() is [first, second, third, fourth, fifth]
      and first.to_int() is some(lists)
      and 1 <= lists <= 1 << 30
      and second.to_int() is some(size)
      and 1 <= size <= 1 << 30
      and third.to_int() is some(levels)
      and 1 <= levels <= 256
      and Editing.from_name(fourth) is some(editing)
      and fifth.to_int() is some(edits)
      and 0 <= edits <= 1 << 30 {
    var rng = random.new(1)
    kept = List.filled_by(lists, _ => make_list(size, levels, editing, edits, edit rng))
    Console.print("{kept.sum(list => list.size())} items")
    return 0
  }

  Log.line("usage: memory LISTS ITEMS LEVELS pushed|shuffled|churned|reversed EDITS")
  2
}
