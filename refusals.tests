// What each refusal says when it's printed.

test "a BadDepth says which depths would have been accepted" {
  expect "{BadDepth { depth: 4, lowest: 1, highest: 2 }}"
    == "depth 4 can't be used: it has to be from 1 to 2"
  expect "{BadDepth { depth: 1, lowest: 1, highest: 0 }}"
    == "depth 1 can't be used: the array is too shallow"
  expect "{BadDepth { depth: 2, lowest: 3, highest: 2 }}"
    == "depth 2 can't be used: the array is too shallow"
}

test "a refusal of a shape says where it's wrong" {
  expect "{BadOffsets { depth: 2, position: 5 }}"
    == "offset 5 at depth 2 is wrong: offsets run from 0 up to the number of items"
  expect "{Mismatch { path: [0, 1], left_size: 1, right_size: 0 }}"
    == "the lists at path [0, 1] differ in size: 1 on the left, 0 on the right"
  expect "{BadCount { path: [1], count: -1 }}"
    == "no list can have the count at path [1], which is -1"
}

test "a refusal of a key names its path" {
  expect "{RepeatedKey { path: [1, 1] }}"
    == "the wanted key at path [1, 1] repeats an earlier one in its list"
  expect "{UnwantedKey { path: [0, 1] }}" == "the item at path [0, 1] has a key that isn't wanted"
  expect "{AmbiguousKey { path: [0, 1] }}"
    == "the item at path [0, 1] has a key that's in more than one band"
}
