// Checks the memory that lists really hold, by keeping many of them under a limit.

import sim
import tasks
import thresholds { ThresholdList }

type Bulky = [Int; 16]

const lists = 24
const full_size = 20_000

// The full lists take about 70 MB, and an eighth of their items about 9 MB.
const memory_limit = 32 << 20

// Each way leaves an eighth of the items, spread so that no part of the list is dropped whole.
type Draining = not_at_all | one_at_a_time | by_ranges

fn drain(edit list: ThresholdList<Bulky>, way: Draining) {
  for start in reverse 0..full_size by 2000 {
    match way {
      :not_at_all => {}
      :one_at_a_time => for _ in 0..1750 { list.remove(start) }
      :by_ranges => list.remove_range(start, start + 1750)
    }
  }
}

// Returns the number of items that were kept.
fn keep_drained_lists(way: Draining) -> Int {
  tasks.isolated(limits: tasks.Limits { memory: memory_limit }, () => {
    kept = List.filled_by(lists, _ => {
      var list = ThresholdList<Bulky>.new()
      for value in 0..full_size { list.push([value; 16], 0) }
      drain(edit list, way)
      list
    })

    kept.sum(list => list.size())
  })
}

test "a drained list gives its memory back" {
  set_time_limit(120s)
  expect keep_drained_lists(each(:one_at_a_time, :by_ranges)) == lists * full_size / 8
}

test "the limit is too low for lists that keep their memory" {
  sim.allow_panics(1)
  expect keep_drained_lists(:not_at_all) fails tasks.StopReport { reason: :memory, .. }
}

// That's room for about 10,000 bookmarks.
const bookmark_limit = 1 << 20

// Returns the number of bookmarks that are left.
fn scroll(has_another: Bool, drops_each: Bool) -> Int {
  tasks.isolated(limits: tasks.Limits { memory: bookmark_limit }, () => {
    var list = ThresholdList<Int>.new()
    for value in 0..100 { list.push(value, 0) }
    if has_another { _ = list.add_bookmark(50) }
    for turn in 0..300_000 {
      place = list.add_bookmark(turn % 100)
      if drops_each { list.drop_bookmark(place) }
    }

    list.bookmarks_in(0, 100).size
  })
}

test "replacing a bookmark at every scroll doesn't grow memory" {
  has_another = each(false, true)
  expect scroll(has_another, drops_each: true) == Int(has_another)
}

test "the limit is too low for a viewer that keeps its bookmarks" {
  sim.allow_panics(1)
  expect scroll(has_another: false, drops_each: false) fails tasks.StopReport {
    reason: :memory,
    ..,
  }
}

test "a list gives its bookmarks' memory back when the last one is dropped" {
  kept = tasks.isolated(limits: tasks.Limits { memory: bookmark_limit }, () => {
    List.filled_by(50, _ => {
      var list = ThresholdList<Int>.new()
      list.push(0, 0)
      for bookmark in List.filled_by(2000, _ => list.add_bookmark(0)) {
        list.drop_bookmark(bookmark)
      }

      list
    }).size
  })

  expect kept == 50
}
