import random
import ../jagged { Jagged, Mismatch }
import ./arrays { flat, three_deep, two_deep }
import ./drawing { lookalike, random_keys, random_tree, samples }

test "each item goes back to where the one in its position came from" {
  grouped = flat([10, 20, 30, 40, 50]).group_by(Jagged<Text>.from_list(["b", "a", "b", "c", "a"]))
  expect two_deep([[1, 2], [3, 4], [5]]).put_back(grouped) == flat([1, 3, 2, 5, 4])

  // Sorting in between changes which item is in which position.
  expect grouped.array.sort_values(:descending).put_back(grouped) == flat([30, 50, 10, 40, 20])
}

test "what's put back may have other values, and anything under its items" {
  grouped = two_deep([[1, 2], [], [3], [4, 5]]).group_by(flat([0, 1, 1, 0]))
  sums = grouped.array.reduce(2, values => values.sum())
  expect sums == two_deep([[3, 9], [0, 3]])
  expect sums.put_back(grouped) == flat([3, 0, 3, 9])
  expect sums.map(sum => "${sum}").put_back(grouped).values == ["$3", "$0", "$3", "$9"]
  expect "{grouped.array.filter_values(n => n % 2 == 0).put_back(grouped)}" == "[[2], [], [], [4]]"
  expect "{grouped.array.expand(n => [n].list()).put_back(grouped)}"
    == "[[[1], [2]], [], [[3]], [[4], [5]]]"
}

test "an empty array loses the groups' level too" {
  grouped = flat([]).group_by(flat([]))
  expect grouped.array.put_back(grouped) == flat([])
}

test "what's put back has to match down to the grouped items" {
  grouped = two_deep([[1, 2, 3], [], [4]]).group_by(two_deep([[5, 6, 5], [], [5]]))
  expect three_deep([[[1], [2]], [], [[4]]]).put_back(grouped) fails Mismatch {
    path: [0, 0],
    left_size: 1,
    right_size: 2,
  }
}

test "a filtered group is refused, unless it's padded, which moves what's left to other rows" {
  grouped = flat([10, 20, 30, 40]).group_by(flat([1, 2, 1, 2]))
  filtered = grouped.array.filter_values(n => n != 10)
  expect filtered.put_back(grouped) fails Mismatch { path: [0], left_size: 1, right_size: 2 }
  expect filtered.pad_values(2, 0).put_back(grouped) == flat([30, 20, 0, 40])
}

test "two groupings at any depths are undone in reverse order" (seed: u64) {
  var rng = random.new(seed)
  for (tree, depth) in samples(seed) {
    if depth == 0 { continue }
    array = tree.to_array(depth)
    at = 1 + rng.below(depth)
    first = array.group_by(random_keys(tree, edit rng, at).to_array(at))
    for then_at in 1..=depth + 1 {
      keys = if then_at > depth { first.array } else { first.array.counts(then_at) }
      second = first.array.group_by(keys.map(_ => rng.below(3)))
      expect second.array.put_back(second).put_back(first) == array
    }
  }
}

test "put_back agrees with the model, and refuses where it first finds a difference" (seed: u64) {
  var rng = random.new(seed)
  for (tree, depth) in samples(seed) {
    for at in 1..=depth {
      keys = random_keys(tree, edit rng, at)
      (groups, group_keys) = tree.grouped(keys, at)
      grouped = tree.to_array(depth).group_by(keys.to_array(at))

      // Each item is replaced by a new one, which is from 0 to 2 levels deep.
      below = rng.below(3)
      outline = groups.changed_at(at + 1, _ => :value(0))
      results = lookalike(outline, edit rng, at + 1, odds: 40)
        .changed_at(at + 1, _ => random_tree(edit rng, below))
      array = results.to_array(at + 1 + below)
      if results.first_mismatch(outline) is some(expected) {
        expect array.put_back(grouped) fails Mismatch(mismatch) and mismatch == expected
      } else {
        expect array.put_back(grouped)
          == results.put_back(keys, group_keys, at).to_array(at + below)
      }
    }
  }
}
