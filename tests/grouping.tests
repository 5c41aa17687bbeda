import random
import ../jagged { Jagged, Mismatch }
import ./arrays { flat, three_deep, two_deep }
import ./drawing { lookalike, random_keys, samples }

test "groups come in the order in which their keys first appear" {
  grouped = flat([10, 20, 30, 40, 50]).group_by(Jagged<Text>.from_list(["b", "a", "b", "c", "a"]))
  expect "{grouped.array}" == "[[10, 30], [20, 50], [40]]"
  expect grouped.keys == Jagged<Text>.from_list(["b", "a", "c"])
}

test "each list is grouped by itself, and an empty one keeps its place" {
  grouped = two_deep([[1, 2, 3], [], [4]]).group_by(two_deep([[5, 6, 5], [], [5]]))
  expect "{grouped.array}" == "[[[1, 3], [2]], [], [[4]]]"
  expect "{grouped.keys}" == "[[5, 6], [], [5]]"
}

test "a list that's grouped takes its contents along" {
  grouped = two_deep([[1, 2], [], [3], [4, 5]]).group_by(flat([0, 1, 1, 0]))
  expect "{grouped.array}" == "[[[1, 2], [4, 5]], [[], [3]]]"
}

test "an empty array gains a level too" {
  grouped = flat([]).group_by(flat([]))
  expect grouped.array == two_deep([]) and grouped.keys == flat([])
}

test "tuples are equal keys only if all their parts are" {
  keys = Jagged<(Int, Text)>.from_list([(1, "a"), (1, "b"), (2, "a"), (1, "a"), (1, "")])
  grouped = flat([1, 2, 3, 4, 5]).group_by(keys)
  expect "{grouped.array}" == "[[1, 4], [2], [3], [5]]"
  expect grouped.keys.values == [(1, "a"), (1, "b"), (2, "a"), (1, "")]
}

test "keys have to match the array" {
  array = two_deep([[1, 2, 3], [], [4]])
  expect array.group_by(two_deep([[5, 6, 5], [5], []])) fails Mismatch {
    path: [1],
    left_size: 0,
    right_size: 1,
  }
}

test "group_by agrees with the model" (seed: u64) {
  var rng = random.new(seed)
  for (tree, depth) in samples(seed) {
    for at in 1..=depth {
      keys = random_keys(tree, edit rng, at)
      (groups, group_keys) = tree.grouped(keys, at)
      grouped = tree.to_array(depth).group_by(keys.to_array(at))
      expect grouped.array == groups.to_array(depth + 1)
      expect grouped.keys == group_keys.to_array(at)
      expect grouped.array.check_match(grouped.keys) succeeds
    }
  }
}

test "keys are refused where the model first finds them different" (seed: u64) {
  var rng = random.new(seed)
  for (tree, depth) in samples(seed) {
    array = tree.to_array(depth)
    for at in 1..=depth {
      keys = lookalike(tree, edit rng, at, odds: 6)
      if tree.first_mismatch(keys) is some(expected) {
        expect array.group_by(keys.to_array(at)) fails Mismatch(mismatch) and mismatch == expected
      } else {
        expect array.group_by(keys.to_array(at)) succeeds
      }
    }
  }
}
