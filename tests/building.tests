import ../jagged { BadOffsets, Jagged }
import ./arrays { flat, three_deep, two_deep }

fn orders() -> Jagged<Int> { three_deep([[[1, 2], []], [], [[3]]]) }

test "nested lists become flat values and offsets" {
  array = orders()
  expect array.depth() == 3 and array.values == [1, 2, 3]
  expect array.offsets(0) == [0, 3]
  expect array.offsets(1) == [0, 2, 2, 3]
  expect array.offsets(2) == [0, 2, 2, 3]
  expect Jagged<Int>.from_offsets([1, 2, 3], [[0, 3], [0, 2, 2, 3], [0, 2, 2, 3]]) == array
}

test "an array that's saved as its values and offsets is loaded as it was" {
  array = two_deep([[1, 2], [3]])
  expect array.offsets(0) == [0, 2] and array.offsets(1) == [0, 2, 3]
  expect Jagged.from_offsets(array.values, [[0, 2], [0, 2, 3]]) == array
}

test "an array with no values still has a depth" {
  expect two_deep([]).depth() == 2
  expect two_deep([]) != flat([])
  expect Jagged<Int>.from_offsets([], [[0, 0], [0], [0], [0]]).depth() == 4
}

fn over_three_values(offsets: [List<Int>]) -> Jagged<Int> {
  Jagged.from_offsets([1, 2, 3], offsets)
}

test "an array is as deep as it has lists of offsets" {
  expect Jagged<Int>.from_offsets([7], []) == Jagged.scalar(7)
  expect over_three_values([[0, 3]]) == flat([1, 2, 3])
  expect Jagged<Int>.from_offsets([], [[0, 2], [0, 0, 0]]) == two_deep([[], []])

  empty = Jagged<Int>.from_offsets([], [[0, 0], [0], [0]])
  expect "{empty}" == "[]" and empty.depth() == 3
}

test "depth 0 has exactly two offsets" {
  expect over_three_values([[]]) fails BadOffsets { depth: 0, position: 0 }
  expect Jagged<Int>.from_offsets([], [[0]]) fails BadOffsets { depth: 0, position: 1 }
  expect over_three_values([[0, 2, 3]]) fails BadOffsets { depth: 0, position: 2 }
  expect over_three_values([[0, 3, 3, 3]]) fails BadOffsets { depth: 0, position: 2 }
}

test "with no offsets, there has to be exactly one value" {
  expect over_three_values([]) fails BadOffsets { depth: 0, position: 0 }
  expect Jagged<Int>.from_offsets([], []) fails BadOffsets { depth: 0, position: 0 }
}

test "offsets that would lose or repeat an item are refused" {
  expect over_three_values([[1, 3]]) fails BadOffsets { depth: 0, position: 0 }
  expect over_three_values([[0, 1], [0, 2, 3]]) fails BadOffsets { depth: 0, position: 1 }
  expect over_three_values([[0, 0], []]) fails BadOffsets { depth: 1, position: 0 }
  expect over_three_values([[0, 1], [1, 3]]) fails BadOffsets { depth: 1, position: 0 }
  expect over_three_values([[0, 1], [0, 2]]) fails BadOffsets { depth: 1, position: 1 }
  expect over_three_values([[0, 2], [0, each(1, 2), 4]]) fails BadOffsets { depth: 1, position: 2 }
  expect over_three_values([[0, 1], [0, 1], [0, 1, 3]]) fails BadOffsets { depth: 1, position: 1 }
  expect over_three_values([[0, 1], [0, 3], [0, 2, 1, 3]]) fails BadOffsets {
    depth: 2,
    position: 2,
  }
}

test "depth 0's number of offsets is checked first, and each depth's end last" {
  expect over_three_values([[5]]) fails BadOffsets { depth: 0, position: 1 }
  expect over_three_values([[1, 0, 3], []]) fails BadOffsets { depth: 0, position: 2 }
  expect over_three_values([[0, 9], [0, 2, 1, 3]]) fails BadOffsets { depth: 1, position: 2 }
}

test "a path finds a value, and never one in the next list" {
  array = orders()
  expect array.get([0, 0, 1]) == 2 and array.get([2, 0, 0]) == 3
  expect array.get([0, 0, 2]) is none and array.get([0, 1, 0]) is none
  expect array.get([2, 0, -1]) is none and array.get([0, 0, Int.max_value()]) is none
  expect array.get([0, 0]) is none and array.get([0, 0, 0, 0]) is none
  expect Jagged.scalar(7).get([]) == 7
}
