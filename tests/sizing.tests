import sim
import tasks
import ../jagged { Jagged }
import ./arrays { three_deep, two_deep }
import ./drawing { samples }
import ./model { Tree }

fn uneven() -> Jagged<Int> { three_deep([[[1, 2, 3], [], [4]], [], [[5]]]) }

test "padding never shortens a list" {
  expect "{uneven().pad_values(2, 0)}" == "[[[1, 2, 3], [0, 0], [4, 0]], [], [[5, 0]]]"
  expect "{uneven().pad_lists(2, 2)}" == "[[[1, 2, 3], [], [4]], [[], []], [[5], []]]"
  expect "{uneven().pad_lists(1, 4)}" == "[[[1, 2, 3], [], [4]], [], [[5]], []]"
}

test "truncating and padding at each depth makes an array rectangular" {
  block = uneven().truncate(2, 2).pad_lists(2, 2).truncate(3, 2).pad_values(2, 0)
  expect "{block}" == "[[[1, 2], [0, 0]], [[0, 0], [0, 0]], [[5, 0], [0, 0]]]"
}

test "a negative size panics" (below_zero: u8) {
  sim.allow_panics(3)
  size = -1 - Int(below_zero)
  expect tasks.isolated(() => uneven().pad_values(size, 0)) fails tasks.StopReport {
    reason: :panic,
    ..,
  }

  expect tasks.isolated(() => uneven().pad_lists(2, size)) fails tasks.StopReport {
    reason: :panic,
    ..,
  }

  expect tasks.isolated(() => uneven().truncate(2, size)) fails tasks.StopReport {
    reason: :panic,
    ..,
  }
}

// The size is a parameter so that the compiler can't see that it's out of range.
fn truncated_to(size: Int) -> Jagged<Int> { two_deep([[100, 200], [300, 400]]).truncate(2, size) }

test "a size above 2^56 panics" {
  sim.allow_panics(1)
  expect truncated_to(1 << 56) == two_deep([[100, 200], [300, 400]])
  expect tasks.isolated(() => truncated_to((1 << 56) + 1)) fails tasks.StopReport {
    reason: :panic,
    ..,
  }
}

// Returns the small sizes, and those around the longest list of the items at a depth.
fn sizes_to_try(tree: Tree, depth: Int) -> List<Int> {
  longest = tree.paths(depth - 1).map(path => tree.at(path).items().size).max() else 0
  var sizes: List<Int> = [0, 1, 2, 3, 4]
  if longest > 3 {
    sizes.extend([longest / 2, longest - 1, longest, longest + 1])
  }

  sizes
}

fn padded_list(list: Tree, size: Int, fill: Tree) -> Tree {
  var items = list.items()
  while items.size < size { items.push(fill) }
  :list(items)
}

test "padding at each depth agrees with the model" (seed: u64) {
  for (tree, depth) in samples(seed) {
    array = tree.to_array(depth)
    for at in 1..=depth {
      for size in sizes_to_try(tree, at) {
        padded = if at == depth { array.pad_values(size, -1) } else { array.pad_lists(at, size) }
        fill: Tree = if at == depth { :value(-1) } else { :list([]) }
        expected = tree.changed_at(at - 1, list => padded_list(list, size, fill))
        expect padded == expected.to_array(depth)
      }
    }
  }
}

test "truncating at each depth agrees with the model" (seed: u64) {
  for (tree, depth) in samples(seed) {
    array = tree.to_array(depth)
    for at in 1..=depth {
      for size in sizes_to_try(tree, at) + [Size.max_items()] {
        expected = tree.changed_at(at - 1, list => :list(list.items().first_items(size).list()))
        expect array.truncate(at, size) == expected.to_array(depth)
      }
    }
  }
}
