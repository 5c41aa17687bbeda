// What each call does with a closure: which items it's given, and where its failure goes.
import ../jagged { Jagged, ListView, Mismatch, Order }
import ./arrays { flat, three_deep, two_deep }

data Rejected { value: Int }

// Some values are alone in their lists, where a sort has nothing to compare them with.
fn parcels() -> Jagged<Int> { three_deep([[[1, 2, 3], [], [4]], [], [[5]], [[], [6, 7]]]) }

fn accept(value: Int, rejected: Int) -> Int {
  if value == rejected { fail Rejected { value } }
  value
}

fn accept_all(values: [Int], rejected: Int) -> Int { values.sum(value => accept(value, rejected)) }

fn total(list: ListView<Int>, rejected: Int) -> Int { accept_all(list.values(), rejected) }

test "a closure's failure on any one value reaches the caller" {
  bad = each(1..=7)
  order = each(Order.all)
  expected = Rejected { value: bad }
  expect parcels().map(n => accept(n, bad)) fails e and e == expected
  expect parcels().expand(n => [accept(n, bad)].list()) fails e and e == expected
  expect parcels().filter_values(n => accept(n, bad) > 2) fails Rejected(e) and e == expected
  expect parcels().sort_values_by(n => accept(n, bad), order) fails Rejected(e) and e == expected
}

data NotANumber { word: Text }

test "if a closure would fail on several values, the first one's failure reaches the caller" {
  words = Jagged<Text>.from_lists([["1"], ["two", "three"]])
  expect words.map(word => word.to_int() else fail NotANumber { word }) fails NotANumber {
    word: "two",
  }
}

test "a closure's failure on any one list reaches the caller" {
  bad = each(1..=7)
  order = each(Order.all)
  expected = Rejected { value: bad }
  for depth in 0..=2 {
    expect parcels().reduce(depth, all => accept_all(all, bad)) fails Rejected(e) and e == expected
  }

  for depth in 1..=2 {
    expect parcels().filter_lists(depth, list => total(list, bad) > 2) fails Rejected(e)
      and e == expected
    expect parcels().sort_lists_by(depth, list => total(list, bad), order) fails Rejected(e)
      and e == expected
  }
}

test "a closure's failure reaches the caller of combine, whichever array is deeper" {
  bad = each(1..=7)
  expected = Rejected { value: bad }
  for other in [parcels(), parcels().counts(2), parcels().counts(1), parcels().counts(0)] {
    expect parcels().combine(other, (n, _) => accept(n, bad)) fails Rejected(e) and e == expected
    expect other.combine(parcels(), (_, n) => accept(n, bad)) fails Rejected(e) and e == expected
  }
}

test "a key's failure is passed on from a list of any length" {
  size = each(1, 2, 20, 21, 300)
  order = each(Order.all)
  array = flat(List.filled_by(size, n => n))
  for bad in [0, size / 2, size - 1] {
    expect array.sort_values_by(n => accept(n, bad), order) fails Rejected(e) and e.value == bad
  }
}

test "a reduction shows its closure each value once, and each list with none once" {
  var seen = List<List<Int>>()
  _ = parcels().reduce(1, values => {
    seen.push(values.list())
    0
  })

  expect seen == [[1, 2, 3, 4], [], [5], [6, 7]]
}

fn unsorted() -> Jagged<Int> { three_deep([[[3, 1], [], [2]], [], [[5, 4]]]) }

// Adds what a closure was given to those that it has seen, and passes its answer on.
fn noting<T: Owned, R: Owned>(edit seen: List<T>, take given: T, take answer: R) -> R {
  seen.push(given)
  answer
}

test "map, expand and filter_values show their closure each value once, in reading order" {
  var mapped = List<Int>(), expanded = List<Int>(), filtered = List<Int>()
  _ = unsorted().map(n => noting(edit mapped, n, n))
  _ = unsorted().expand(n => noting(edit expanded, n, [n, n].list()))
  _ = unsorted().filter_values(n => noting(edit filtered, n, n > 2))
  expect [mapped, expanded, filtered].all(seen => seen == [3, 1, 2, 5, 4])
}

test "filter_lists and sort_lists_by show their closure each list once, in reading order" {
  var filtered = List<List<Int>>(), sorted = List<List<Int>>()
  _ = unsorted().filter_lists(2, list => noting(edit filtered, list.path(), list.is_empty()))
  _ = unsorted()
    .sort_lists_by(2, list => noting(edit sorted, list.path(), list.size()), :descending)
  expect [filtered, sorted].all(seen => seen == [[0, 0], [0, 1], [0, 2], [2, 0]])
}

test "combine shows its closure each pair once, and never a value with nothing under it" {
  var seen = List<(Int, Int)>()
  _ = flat([7, 8, 9]).combine(unsorted(), (left, right) => noting(edit seen, (left, right), 0))
  expect seen == [(7, 3), (7, 1), (7, 2), (9, 5), (9, 4)]
}

test "a refused combination never calls its closure" {
  left = two_deep([[1], [2]])
  right = two_deep([[1], []])
  expect left.combine(right, (a, b) => if a == b { panic("called") } else { a }) fails Mismatch {
    path: [1],
    ..,
  }
}
