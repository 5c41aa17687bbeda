import ../jagged { BadDepth, Jagged }
import ./model { samples, three_deep }

test "lists that are empty, or end up empty, keep their places" {
  array = three_deep([[[], [1, 2, 4], [3]], [], [[5], []]])
  expect "{array.filter_values(n => n % 2 == 0)}" == "[[[], [2, 4], []], [], [[], []]]"
}

test "a lone value has no list to be dropped from" {
  expect Jagged.scalar(1).filter_values(_ => false) fails BadDepth { depth: 0, .. }
}

test "filter_values agrees with the model" (seed: u64, divisor: u8) {
  for (tree, depth) in samples(seed) {
    if depth == 0 { continue }
    kept = tree.changed_at(depth - 1, list => {
      :list(list.items().filter(value => value.number() % (divisor % 4 + 1) == 0))
    })

    expect tree.to_array(depth).filter_values(n => n % (divisor % 4 + 1) == 0)
      == kept.to_array(depth)
  }
}
