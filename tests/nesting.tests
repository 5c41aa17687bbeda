import random
import ../jagged { BadCount, Jagged, Mismatch }
import ./arrays { flat, three_deep, two_deep }
import ./drawing { lookalike, samples }
import ./model { Tree }

fn orders() -> Jagged<Int> { three_deep([[[1, 2], [], [3]], [], [[4]]]) }

test "flattening and counting at each depth" {
  expect "{orders().flatten(1)}" == "[[1, 2], [], [3], [4]]"
  expect "{orders().flatten(2)}" == "[[1, 2, 3], [], [4]]"

  expect "{orders().counts(0)}" == "3"
  expect "{orders().counts(1)}" == "[3, 0, 1]"
  expect "{orders().counts(2)}" == "[[2, 0, 1], [], [1]]"
}

test "flatten agrees with the model" (seed: u64) {
  for (tree, depth) in samples(seed) {
    for at in 1..depth {
      flattened =
        tree.changed_at(at - 1, holder => :list(holder.items().flat_map(list => list.items())))
      expect tree.to_array(depth).flatten(at) == flattened.to_array(depth - 1)
    }
  }
}

test "counts agrees with the model" (seed: u64) {
  for (tree, depth) in samples(seed) {
    for at in 0..depth {
      counts = tree.changed_at(at, list => :value(list.items().size))
      expect tree.to_array(depth).counts(at) == counts.to_array(at)
    }
  }
}

test "expand agrees with the model" (seed: u64) {
  for (tree, depth) in samples(seed) {
    deeper = tree.changed_at(depth, value => :list(List.filled(value.number() % 3, value)))
    expect tree.to_array(depth).expand(n => List.filled(n % 3, n)) == deeper.to_array(depth + 1)
  }
}

test "regrouping by a level's counts undoes flattening it" (seed: u64) {
  for (tree, depth) in samples(seed) {
    array = tree.to_array(depth)
    for at in 1..depth { expect array.flatten(at).regroup(array.counts(at)) == array }
  }
}

test "the counts say which list an empty group belongs to" {
  array = two_deep([[], []])
  expect "{array.regroup(two_deep([[0], []]))}" == "[[[]], []]"
  expect "{array.regroup(two_deep([[], [0]]))}" == "[[], [[]]]"
}

test "new counts can group values or whole lists" {
  array = two_deep([[1, 2, 3], [], [4]])
  expect "{array.regroup(flat([1, 0, 2]))}" == "[[[1, 2, 3]], [], [[], [4]]]"
  expect "{array.regroup(two_deep([[1, 2], [], [1]]))}" == "[[[1], [2, 3]], [], [[4]]]"
}

test "counts with the right total are refused if a group would reach across two lists" {
  array = two_deep([[1], [2, 3], [4]])
  expect array.regroup(two_deep([[1], [1, 2], []])) fails Mismatch {
    path: [1],
    left_size: 2,
    right_size: 3,
  }
}

test "counts that no lists could have are refused" {
  array = flat([1, 2])
  huge = Int.max_value()
  expect array.regroup(flat([3, -1])) fails BadCount { path: [1], count: -1 }
  expect array.regroup(flat([huge, huge, 4])) fails BadCount { path: [1], .. }
  expect array.regroup(flat([huge])) fails Mismatch { path: [], left_size: 2, .. }
}

test "a bad count is named by its path, however deep it is" {
  array = three_deep([[], [[1], [], [2, 3]]])
  huge = Int.max_value()
  expect array.regroup(three_deep([[], [[1], [], [3, -1]]])) fails BadCount {
    path: [1, 2, 1],
    count: -1,
  }

  expect array.regroup(three_deep([[], [[huge], [], [0, 2]]])) fails BadCount {
    path: [1, 2, 1],
    count: 2,
  }
}

test "the first negative count is the one that's refused" (seed: u64) {
  for (tree, depth) in samples(seed) {
    for at in 1..=depth {
      counts = tree.changed_at(at, item => :value(item.values().sum() % 9 - 2))
      if counts.paths(at).first_where(path => counts.at(path).number() < 0) is some(path) {
        expected = BadCount { path, count: counts.at(path).number() }
        expect tree.to_array(depth).regroup(counts.to_array(at)) fails BadCount(bad)
          and bad == expected
      }
    }
  }
}

test "any counts are either followed exactly, or refused where they first don't fit" (seed: u64) {
  var rng = random.new(seed)
  for (tree, depth) in samples(seed) {
    array = tree.to_array(depth)
    for at in 1..=depth {
      counts = lookalike(tree, edit rng, at, odds: 20).changed_at(at, n => :value(n.number() % 3))

      // This has the lists that an array would need, for the counts to fit it.
      needed =
        counts.changed_at(at - 1, list => :list(List.filled(list.values().sum(), Tree.value(0))))
      if tree.first_mismatch(needed) is some(expected) {
        expect array.regroup(counts.to_array(at)) fails Mismatch(mismatch) and mismatch == expected
      } else {
        grouped = array.regroup(counts.to_array(at))
        expect grouped.flatten(at) == array and grouped.counts(at) == counts.to_array(at)
      }
    }
  }
}
