// Checks the memory that lists really hold, by keeping many of them under a limit.

import sim
import tasks
import thresholds { ThresholdList }

type Bulky = [Int; 16]

const lists = 24
const full_size = 20_000

// The full lists take about 70 MB, and an eighth of their items about 9 MB.
const memory_limit = 32 << 20

// Each way leaves an eighth of the items, spread so that no part of the list is dropped whole.
type Draining = not_at_all | one_at_a_time | by_ranges

fn drain(edit list: ThresholdList<Bulky>, way: Draining) {
  for start in reverse 0..full_size by 2000 {
    match way {
      :not_at_all => {}
      :one_at_a_time => for _ in 0..1750 { list.remove(start) }
      :by_ranges => list.remove_range(start, start + 1750)
    }
  }
}

// Returns the number of items that were kept.
fn keep_drained_lists(way: Draining) -> Int {
  tasks.isolated(limits: tasks.Limits { memory: memory_limit }, () => {
    kept = List.filled_by(lists, _ => {
      var list = ThresholdList<Bulky>.new()
      for value in 0..full_size { list.push([value; 16], 0) }
      drain(edit list, way)
      list
    })

    kept.sum(list => list.size())
  })
}

test "a drained list gives its memory back" {
  set_time_limit(120s)
  expect keep_drained_lists(each(:one_at_a_time, :by_ranges)) == lists * full_size / 8
}

test "the limit is too low for lists that keep their memory" {
  sim.allow_panics(1)
  expect keep_drained_lists(:not_at_all) fails tasks.StopReport { reason: :memory, .. }
}
