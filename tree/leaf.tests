fn expect_same(leaf: Leaf<Int>, model: [Item<Int>], threshold: Importance) {
  expect leaf.size() == model.size
  var row = 0
  for offset, item in model {
    expect leaf.get(offset) == item and leaf.visible_before(offset, threshold) == row
    if item.importance < threshold { continue }
    expect leaf.offset_of(row, threshold) == offset
    row += 1
  }

  expect leaf.visible_count(threshold) == row
  var importances = List<Importance>()
  leaf.each_importance(importance => importances.push(importance))
  expect importances == Set.of(model.map(item => item.importance)).keys()
}

type Step = push(Importance) | insert(u8, Importance) | remove(u8) | split_and_join(u8)

test "a leaf matches a plain List" (steps: List<Step>, threshold: Importance, is_full: Bool) {
  var leaf = Leaf<Int>.new(), model = List<Item<Int>>()
  while is_full and model.size < leaf_capacity {
    item = Item { value: -1 - model.size, importance: model.size * 77 % 256 }
    leaf.push(item)
    model.push(item)
  }

  for value, step in steps {
    match step {
      :push(importance) => if model.size < leaf_capacity {
        leaf.push(Item { value, importance })
        model.push(Item { value, importance })
      }
      :insert(pick, importance) => if model.size < leaf_capacity {
        offset = Int(pick) % (model.size + 1)
        leaf.insert(offset, Item { value, importance })
        model.insert(offset, Item { value, importance })
      }
      :remove(pick) => if model.size > 0 {
        offset = Int(pick) % model.size
        expect leaf.remove(offset) == model.remove(offset)
      }
      :split_and_join(pick) => if model.size > 0 {
        offset = Int(pick) % model.size
        rest = leaf.split_off(offset)
        expect_same(leaf, model[..offset], threshold)
        expect_same(rest, model[offset..], threshold)
        leaf.append(rest)
      }
    }

    expect_same(leaf, model, threshold)
  }
}
