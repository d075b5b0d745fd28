// The model is the importances of each child's items.
type Children = List<List<Importance>>

const places = 16

fn visible(importances: [Importance], threshold: Importance) -> Size {
  importances.count(importance => importance >= threshold)
}

data Run { importances: List<Importance> }

Run is Tally {
  spec fn shown(self, threshold: Int) -> Int { @importances.count(level => level >= threshold) }
  fn shown_at(self, threshold: Importance) -> Int { visible(@importances, threshold) }
}

fn counts_of<C: Count>(children: Children) -> Counts<C, places> {
  var counts = Counts<C, places>.new()
  for child, importances in children {
    for importance in importances { counts.add(child, importance) }
  }

  counts
}

// The number of items under all the children.
internal fn total<C: Count, n>(counts: Counts<C, n>) -> Int { counts.start_of(n - 1) }

fn expect_same<C: Count>(counts: Counts<C, places>, children: Children) {
  all = children.flatten()
  expect total(counts) == all.size
  for threshold in Set.of(all.flat_map(level => [level, min(level + 1, 255)]) + [0, 255]) {
    var row = 0
    for child, importances in children {
      expect counts.visible_before(child, threshold) == row
      for offset in 0..visible(importances, threshold) {
        expect counts.child_with_row(row, threshold) == (child, offset)
        expect counts.usual_child_with_row(row, threshold) == (child, offset)
        if threshold == 0 {
          expect counts.child_at(row) == (child, offset) and counts.start_of(child) == row - offset
        }

        row += 1
      }
    }

    expect counts.visible_count(threshold) == row
  }
}

// Deals the importances out to a few children, some of which may get none.
fn dealt(items: List<(u8, Importance)>) -> Children {
  var children = Children.filled(7, [])
  for (pick, importance) in items { children[Int(pick) % 7].push(importance) }
  children
}

type Change = remove_one | change_one | add_many | shrink | split | join | remove_children | append

fn expect_change_is_counted<C: Count>(change: Change, take children: Children, child: Size) {
  var counts = counts_of<C>(children)
  expect_same(counts, children)
  match change {
    :remove_one => if children[child].pop() is some(importance) { counts.remove(child, importance) }
    :change_one => if children[child].pop() is some(previous) {
      importance = (previous + 128) % 256
      counts.change(child, previous, importance)
      children[child].push(importance)
    }
    :add_many => {
      more: List<Importance> = [255, 0, 7, 7]
      counts.add_many(child, [255, 0, 7], Run { importances: more })
      children[child].append(more)
    }
    :shrink => {
      children[child].truncate(1)
      counts.shrink(child, Run { importances: children[child] })
    }
    :split => {
      rest = children[child].split_off(children[child].size / 2)
      children.insert(child + 1, rest)
      counts.split(child, Run { importances: children[child] })
    }
    :join => {
      next = children.remove(child + 1)
      children[child].append(next)
      counts.join(child)
    }
    :remove_children => {
      children.remove_range(child / 2, child + 2)
      counts.remove_children(child / 2, child + 2)
      expect counts.starts.size == Set.of(children.flatten()).size
    }
    :append => {
      next = children.map(importances => importances.map(level => Importance(255 - level)))
      counts.append(children.size, counts_of<C>(next))
      children.append(next)
    }
  }

  expect_same(counts, children)
}

test "the counts follow each change" (change: Change, items: List<(u8, Importance)>, pick: u8) {
  expect_change_is_counted<u16>(change, dealt(items), Int(pick) % 6)
  expect_change_is_counted<Int>(change, dealt(items), Int(pick) % 6)
}

test "every importance can have a level at once" {
  children = dealt(List.filled_by(256, level => (u8(level), Importance(level * 77 % 256))))
  expect_change_is_counted<u16>(each(Change.all), children, 1)
}
