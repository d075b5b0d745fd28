import random
import ./counts { total }

fn expect_same(twig: Twig<Int>, model: [Item<Int>], threshold: Importance) {
  expect total(twig.counts) == model.size and twig.pool.size == model.size
  var row = 0, gap_start = 0
  for position, item in model {
    expect twig.get(position) == item and twig.visible_before(position, threshold) == row
    if item.importance < threshold { continue }
    expect twig.position_of(row, threshold) == position and twig.nth_visible(row, threshold) == item
    expect twig.hidden_before(row, threshold) == position - gap_start
    (row, gap_start) = (row + 1, position + 1)
  }

  expect twig.counts.visible_count(threshold) == row
}

fn push_tail(edit twig: Twig<Int>, edit model: List<Item<Int>>, edit rng: random.Rng) {
  var tail = Tail<Int>.new(), found = [u8(0); leaf_capacity]
  for _ in 0..tail_capacity {
    item = Item { value: rng.below(1 << 40), importance: rng.below(4) * 85 }
    tail.push(item)
    model.push(item)
  }

  count = tail.list_importances(edit found)
  importances = found[..count]
  expect importances == Set.of(tail.items.map(item => u8(item.importance))).keys()
  twig.push(tail, importances)
}

// A step's first number picks a position.
type Step =
  | push
  | insert_run(u16, u8, Importance)
  | remove(u16)
  | remove_run(u16, u8)
  | set_value(u16)
  | set_importance(u16, Importance)
  | split_and_join(u16)

type Steps = List<Step> where it.size <= 100

test "a twig matches a plain List" (steps: Steps, threshold: Importance) {
  var twig = Twig<Int>.new(), model = List<Item<Int>>(), rng = random.new(1)
  push_tail(edit twig, edit model, edit rng)

  // A twig's parent never lets it be empty or overfull.
  for step in steps {
    match step {
      :push => if twig.has_room_to_push() { push_tail(edit twig, edit model, edit rng) }
      :insert_run(pick, length, importance) => for _ in 0..=length % 40 {
        if twig.width() == twig_capacity { break }
        item = Item { value: rng.below(1 << 40), importance }
        twig.insert(Int(pick) % model.size, item)
        model.insert(Int(pick) % model.size, item)
      }
      :remove(pick) => if model.size > 1 {
        expect twig.remove(Int(pick) % model.size) == model.remove(Int(pick) % model.size)
      }
      :remove_run(pick, length) => if model.size > 1 {
        start = Int(pick) % model.size
        end = min(start + min(Int(length) + 1, model.size - 1), model.size)
        twig.remove_range(start, end)
        model.remove_range(start, end)
      }
      :set_value(pick) => {
        position = Int(pick) % model.size
        expect twig.set_value(position, pick) == replace(edit model[position].value, pick)
      }
      :set_importance(pick, importance) => {
        position = Int(pick) % model.size
        expect twig.set_importance(position, importance) == model[position].importance
        model[position].importance = importance
      }
      :split_and_join(pick) => if twig.width() > 1 {
        rest = twig.split_off(1 + Int(pick) % (twig.width() - 1))
        expect_same(rest, model[total(twig.counts)..], threshold)
        twig.append(rest)
      }
    }

    expect_same(twig, model, threshold)
  }
}
