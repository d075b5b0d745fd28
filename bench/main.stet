// Times each call on a long list, at random places, beside filtering a plain List.
// Its arguments are the number of items and the number of levels.

import random
import thresholds { Importance, ThresholdList }

// Prints a sum of the results too, so that the compiler can't drop the work.
fn time(name: Str, calls: Size, call: fn() -> Int) {
  start = Clock.monotonic()
  var sum = 0
  for _ in 0..calls { sum += call() }
  nanoseconds = (Clock.monotonic() - start).micros() * 1000 / calls
  Console.print("{name.pad_end(20)}{nanoseconds.with_commas().pad_start(12)} ns  (sum {sum})")
}

fn run(size: Size, levels: Size) {
  var rng = random.new(1), list = ThresholdList<Int>.new()
  time("push", size, () => {
    list.push(list.size(), rng.below(levels))
    1
  })

  calls = 200_000
  time("visible_count", calls, () => list.visible_count(rng.below(levels)))
  time("nth_visible", calls, () => {
    threshold = rng.below(levels)
    list.nth_visible(rng.below(list.visible_count(threshold) + 1), threshold)?.value else 0
  })

  time("hidden_before", calls, () => {
    threshold = rng.below(levels)
    list.hidden_before(rng.below(list.visible_count(threshold) + 1), threshold) else 0
  })

  time("threshold_to_fit", calls, () => {
    end = rng.below(size + 1)
    list.threshold_to_fit(rng.below(end + 1), end, rng.below(end + 1))
  })

  time("keep_place", calls, () => list.keep_place(rng.below(size), 0, rng.below(levels)) else 0)
  time("insert", calls, () => {
    list.insert(rng.below(size), 0, rng.below(levels))
    1
  })

  time("remove", calls, () => list.remove(rng.below(size)).value)
  time("move", calls, () => {
    list.move(rng.below(size), rng.below(size))
    1
  })

  time("set_importance", calls, () => {
    list.set_importance(rng.below(size), rng.below(levels))
    1
  })

  time("remove_range of 2", min(calls, size / 4) + 1, () => {
    start = rng.below(list.size() + 1)
    list.remove_range(start, min(start + 2, list.size()))
    1
  })

  time("remove_range of 100", size.ceil_div(100), () => {
    list.remove_range(0, min(100, list.size()))
    1
  })

  time("a new list of 5", calls, () => {
    var tiny = ThresholdList<Int>.new()
    for value in 0..5 { tiny.push(value, rng.below(levels)) }
    tiny.position_of(0, rng.below(levels)) else 0
  })

  plain = List.filled_by(size, value => (value, Importance(rng.below(levels))))
  time("filter a plain List", 10, () => {
    threshold = rng.below(levels)
    plain.filter(((_, importance)) => importance >= threshold).size
  })
}

fn main() -> u8 {
  if Env.args() is [first, second]
      and first.to_int() is some(size)
      and 1 <= size <= 1 << 30
      and second.to_int() is some(levels)
      and 1 <= levels <= 256 {
    run(size, levels)
    return 0
  }

  Log.line("usage: bench ITEMS LEVELS")
  2
}
