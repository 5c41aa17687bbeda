import ../jagged { BadDepth, Jagged }
import ./model { Tree, samples }

fn orders() -> Jagged<Int> {
  Jagged<List<Int>>.from_lists([[[1, 2], [], [3]], [], [[4]]]).expand(parcels => parcels)
}

test "flattening and counting at each depth" {
  expect "{orders().flatten(1)}" == "[[1, 2], [], [3], [4]]"
  expect "{orders().flatten(2)}" == "[[1, 2, 3], [], [4]]"
  expect orders().flatten(each(0, 3)) fails BadDepth { lowest: 1, highest: 2, .. }

  expect "{orders().counts(0)}" == "3"
  expect "{orders().counts(1)}" == "[3, 0, 1]"
  expect "{orders().counts(2)}" == "[[2, 0, 1], [], [1]]"
  expect orders().counts(each(-1, 3)) fails BadDepth { lowest: 0, highest: 2, .. }
}

test "flatten agrees with the model" (seed: u64) {
  for (tree, depth) in samples(seed) {
    for at in 1..depth {
      flat = tree.changed_at(at - 1, holder => :list(holder.items().flat_map(list => list.items())))
      expect tree.to_array(depth).flatten(at) == flat.to_array(depth - 1)
    }
  }
}

test "counts agrees with the model" (seed: u64) {
  for (tree, depth) in samples(seed) {
    for at in 0..depth {
      counts = tree.changed_at(at, list => :value(list.items().size))
      expect tree.to_array(depth).counts(at) == counts.to_array(at)
    }
  }
}

test "expand agrees with the model" (seed: u64) {
  for (tree, depth) in samples(seed) {
    deeper = tree.changed_at(depth, value => :list(List.filled(value.number() % 3, value)))
    expect tree.to_array(depth).expand(n => List.filled(n % 3, n)) == deeper.to_array(depth + 1)
  }
}
