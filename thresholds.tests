test "an item can be inserted at the start, in the middle or at the end" {
  var list = ThresholdList<Text>.new()
  list.push("b", 1)
  list.insert(0, "a", 0)
  list.insert(2, "d", 255)
  list.insert(2, "c", 1)
  expect list.size() == 4
  expect [0, 1, 2, 3].filter_map(position => list.get(position)?.value).join("") == "abcd"
  expect list.get(3)?.importance == 255
}

test "there's no item outside the list" {
  var list = ThresholdList<Text>.new()
  expect list.get(0) is none
  list.push("a", 0)
  expect list.get(each(Int.min_value(), -1, 1, Int.max_value())) is none
}
