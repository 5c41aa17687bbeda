import ../jagged { Jagged, Order }
import ./arrays { three_deep }
import ./drawing { samples }
import ./model { Tree }

test "values are sorted within their own lists, and empty lists keep their places" {
  array = three_deep([[[], [9, 3, 5], [2, 1]], [], [[0], []]])
  expect "{array.sort_values()}" == "[[[], [3, 5, 9], [1, 2]], [], [[0], []]]"
  expect "{array.sort_values(:descending)}" == "[[[], [9, 5, 3], [2, 1]], [], [[0], []]]"
}

test "ties keep their order in both directions" {
  words = Jagged<Text>.from_list(["to", "a", "be", "I"])
  expect words.sort_values_by(word => word.size).values == ["a", "I", "to", "be"]
  expect words.sort_values_by(word => word.size, :descending).values == ["to", "be", "a", "I"]
}

test "a NaN sorts as the largest number" {
  numbers = Jagged<F64>.from_lists([[2.0, 0.0 / 0.0, 1.0]])
  expect "{numbers.sort_values()}" == "[[1, 2, NaN]]"
  expect "{numbers.sort_values(:descending)}" == "[[NaN, 2, 1]]"

  lists = Jagged<F64>.from_lists([[2.0], [0.0 / 0.0], [1.0]])
  expect "{lists.sort_lists_by(1, list => list.values()[0])}" == "[[1], [2], [NaN]]"
  expect "{lists.sort_lists_by(1, list => list.values()[0], :descending)}" == "[[NaN], [2], [1]]"
}

test "keys that hold a NaN go last and tie, whatever else they hold" {
  nan = 0.0 / 0.0
  pairs = Jagged<(Int, F64)>.from_list([(1, nan), (2, 1.0), (0, nan), (1, 5.0)])
  expect "{pairs.sort_values()}" == "[(1, 5), (2, 1), (1, NaN), (0, NaN)]"
  expect "{pairs.sort_values(:descending)}" == "[(1, NaN), (0, NaN), (2, 1), (1, 5)]"

  lists = Jagged<F64>.from_lists([[nan], [0.5, nan], [3.0]])
  expect "{lists.sort_lists_by(1, list => list.values())}" == "[[3], [NaN], [0.5, NaN]]"
}

test "a NaN price takes a row out of its region, unless the key leaves the NaN out" {
  rows = Jagged<(Int, F64)>.from_list([(0, 0.0 / 0.0), (1, 5.0), (0, 2.0)])
  expect "{rows.sort_values()}" == "[(0, 2), (1, 5), (0, NaN)]"

  by_region = rows.sort_values_by(((region, price)) => {
    (region, price.is_nan(), if price.is_nan() { 0.0 } else { price })
  })

  expect "{by_region}" == "[(0, 2), (0, NaN), (1, 5)]"
}

test "a sorted list takes its contents along" {
  array = three_deep([[[9, 1], [], [5]], [], [[0]]])
  expect "{array.sort_lists_by(1, list => list.size())}" == "[[], [[0]], [[9, 1], [], [5]]]"
  expect "{array.sort_lists_by(2, list => list.values())}" == "[[[], [5], [9, 1]], [], [[0]]]"
}

// There are only three keys, so most lists have ties.
fn key_of(values: [Int]) -> Int { values.sum() % 3 }

fn sorted_list(list: Tree, order: Order) -> Tree {
  keys = if order is :ascending { [0, 1, 2] } else { [2, 1, 0] }
  :list(keys.flat_map(key => list.items().filter(item => key_of(item.values()) == key)))
}

test "sorting at each depth agrees with the model" (seed: u64, order: Order) {
  for (tree, depth) in samples(seed) {
    array = tree.to_array(depth)
    for at in 1..=depth {
      sorted = if at == depth {
        array.sort_values_by(value => key_of([value]), order)
      } else {
        array.sort_lists_by(at, list => key_of(list.values()), order)
      }

      expect sorted == tree.changed_at(at - 1, list => sorted_list(list, order)).to_array(depth)
    }
  }
}

data NeverHappens {}

// The proofs of order leave these keys out, and std sorts by them in another way.
test "a key that could fail or has effects sorts as a plain one does" (seed: u64, order: Order) {
  var calls = 0
  for (tree, depth) in samples(seed) {
    if depth == 0 { continue }
    array = tree.to_array(depth)
    expected = tree.changed_at(depth - 1, list => sorted_list(list, order)).to_array(depth)
    counted = array.sort_values_by(value => {
      calls += 1
      key_of([value])
    }, order)

    checked = array.sort_values_by(value => {
      if value < 0 { fail NeverHappens {} }
      key_of([value])
    }, order)

    expect counted == expected and checked == expected
  }
}

// The proofs are for Ints, and std sorts texts by another method.
test "texts sort as they would in plain lists" (lists: List<List<Text>>) {
  array = Jagged.from_lists(lists)
  expect array.sort_values() == Jagged.from_lists(lists.map(list => list.sorted()))
  expect array.sort_values(:descending)
    == Jagged.from_lists(lists.map(list => list.sorted().reversed()))
  expect array.sort_lists_by(1, list => list.values()) == Jagged.from_lists(lists.sorted())
}
