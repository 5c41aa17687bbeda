import random
import ../jagged { Jagged, Mismatch }
import ./arrays { three_deep, two_deep }
import ./drawing { lookalike, samples }
import ./model { Tree }

test "lists that are empty, or end up empty, keep their places" {
  array = three_deep([[[], [1, 2, 4], [3]], [], [[5], []]])
  expect "{array.filter_values(n => n % 2 == 0)}" == "[[[], [2, 4], []], [], [[], []]]"
}

test "filter_values agrees with the model" (seed: u64, divisor: u8) {
  for (tree, depth) in samples(seed) {
    if depth == 0 { continue }
    kept = tree.changed_at(depth - 1, list => {
      :list(list.items().filter(value => value.number() % (divisor % 4 + 1) == 0))
    })

    expect tree.to_array(depth).filter_values(n => n % (divisor % 4 + 1) == 0)
      == kept.to_array(depth)
  }
}

test "filter_lists drops whole lists, and leaves their holders" {
  array = three_deep([[[], [1, 2]], [[]], [], [[3]]])
  expect "{array.filter_lists(2, list => not list.is_empty())}" == "[[[1, 2]], [], [], [[3]]]"
  expect "{array.filter_lists(1, list => list.size() == 1)}" == "[[[]], [[3]]]"
  expect "{array.filter_lists(2, list => list.path().last() == 0)}" == "[[[]], [[]], [], [[3]]]"
}

test "a mask has to match the array" {
  array = two_deep([[1, 2], [3]])
  expect "{array.select(Jagged.from_list([false, true]))}" == "[[3]]"
  expect "{array.select(Jagged.from_lists([[false, true], [false]]))}" == "[[2], []]"
  expect array.select(Jagged.from_lists([[true], [true, true]])) fails Mismatch {
    path: [0],
    left_size: 2,
    right_size: 1,
  }
}

fn is_wanted(item: Tree) -> Bool { item.values().sum() % 3 != 1 }

test "filter_lists and select agree with the model" (seed: u64) {
  for (tree, depth) in samples(seed) {
    array = tree.to_array(depth)
    for at in 1..=depth {
      kept = tree.changed_at(at - 1, list => :list(list.items().filter(is_wanted))).to_array(depth)
      mask = tree.changed_at(at, item => :value(Int(is_wanted(item)))).to_array(at)
      expect array.select(mask.map(flag => flag == 1)) == kept
      if at < depth {
        expect array.filter_lists(at, list => list.values().sum() % 3 != 1) == kept
      }
    }
  }
}

test "a mask is refused where the model first finds it different" (seed: u64) {
  var rng = random.new(seed)
  for (tree, depth) in samples(seed) {
    for at in 1..=depth {
      other = lookalike(tree, edit rng, at, odds: 6)
      mask = other.to_array(at).map(n => n % 2 == 0)
      if tree.first_mismatch(other) is some(expected) {
        expect tree.to_array(depth).select(mask) fails Mismatch(mismatch) and mismatch == expected
      } else {
        expect tree.to_array(depth).select(mask) succeeds
      }
    }
  }
}
