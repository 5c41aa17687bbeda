test find_bad_offset {
  [0]          => none
  [0, 2, 2, 5] => none
  []           => 0
  [1, 2]       => 0
  [0, -1]      => 1
  [0, 3, 2, 1] => 2
}

test "an item's holder is never one of the empty lists beside it" {
  level = Level([0, 0, 2, 2, 2, 3, 3])
  expect level.list_count() == 6 and level.item_count() == 3
  expect [0, 1, 2].map(item => level.holder_of(item)) == [1, 1, 4]
  expect level.size_of(1) == 2 and level.size_of(2) == 0
}
