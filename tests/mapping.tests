import ../jagged { Jagged }
import ./drawing { samples }

test "map can change the values' type, and keeps empty lists" {
  words = Jagged<Text>.from_lists([[], ["to", "be"], [], ["free"], []])
  expect "{words.map(word => word.size)}" == "[[], [2, 2], [], [4], []]"
}

test "map agrees with the model" (seed: u64) {
  for (tree, depth) in samples(seed) {
    tripled = tree.changed_at(depth, value => :value(3 * value.number()))
    expect tree.to_array(depth).map(n => 3 * n) == tripled.to_array(depth)
  }
}
