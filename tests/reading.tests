import ../jagged { Jagged }
import ./arrays { two_deep }
import ./drawing { samples }

test "an array prints as its nested lists would" (seed: u64) {
  for (tree, depth) in samples(seed) { expect "{tree.to_array(depth)}" == tree.printed() }
}

test "text values are quoted, so that a comma in one can't pass for a boundary" {
  expect "{Jagged<Text>.from_lists([["a, b", ""], []])}" == `[["a, b", ""], []]`
}

test "bytes print as numbers" { expect "{Jagged<u8>.from_lists([[65, 66]])}" == "[[65, 66]]" }

test "every value is found at its path" (seed: u64) {
  for (tree, depth) in samples(seed) {
    array = tree.to_array(depth)
    expect array.values == tree.values()
    for path in tree.paths(depth) { expect array.get(path) == tree.at(path).number() }
  }
}

test "a view shows the list at its path" (seed: u64) {
  for (tree, depth) in samples(seed) {
    array = tree.to_array(depth)
    for at in 0..depth {
      expect array.lists(at).map(list => list.path()) == tree.paths(at)
      for path in tree.paths(at) {
        list = try array.list_at(path)
        expect list.path() == path
        expect list.size() == tree.at(path).items().size
        expect list.is_empty() == tree.at(path).items().is_empty()
        expect list.values() == tree.at(path).values()
        expect array.list_at(path + [list.size()]) is none
      }
    }
  }
}

test "a value isn't a list" {
  array = two_deep([[1]])
  expect array.list_at([0, 0]) is none
}

test "from_list and from_lists hold just what they were given" (lists: List<List<Int>>) {
  expect "{Jagged.from_lists(lists)}" == "{lists}"
  for list in lists { expect "{Jagged.from_list(list)}" == "{list}" }
}
