import ../jagged { Jagged }
import ./arrays { three_deep }
import ./drawing { samples }

fn weights() -> Jagged<Int> { three_deep([[[1, 2], [], [3]], [], [[4]]]) }

test "totals at each depth" {
  expect "{weights().reduce(2, values => values.sum())}" == "[[3, 0, 3], [], [4]]"
  expect "{weights().reduce(1, values => values.sum())}" == "[6, 0, 4]"
  expect weights().reduce(0, values => values.sum()) == Jagged.scalar(10)
}

test "a list with no values has no maximum, and keeps its place" {
  expect weights().reduce(1, values => values.max()).values == [3, none, 4]
}

// This changes if a value is left out, repeated or moved.
fn fingerprint(values: [Int]) -> Int {
  var hash = 1
  for value in values { hash = (hash * 31 + value) % 1_000_000_007 }
  hash
}

test "reduce agrees with the model" (seed: u64) {
  for (tree, depth) in samples(seed) {
    for at in 0..depth {
      reduced = tree.changed_at(at, list => :value(fingerprint(list.values())))
      expect tree.to_array(depth).reduce(at, fingerprint) == reduced.to_array(at)
    }
  }
}
