// Which depths each call accepts, and what its refusal of the others says.
import ../jagged { BadDepth, Jagged }

// Returns an array that has one item at every depth.
fn chain(depth: Int) -> Jagged<Int> {
  var array = Jagged.scalar(1)
  for _ in 0..depth { array = array.expand(n => [n].list()) }
  array
}

// Returns an array that has two items in each list, and -1 for each value. So it doesn't match a
// chain, and its values are bad counts, repeated keys, and keys that a chain doesn't want.
fn misfit(depth: Int) -> Jagged<Int> {
  var array = Jagged.scalar(-1)
  for _ in 0..depth { array = array.expand(n => [n, n].list()) }
  array
}

// Returns what a call should be refused with, if it works only from `lowest` to `highest`.
fn outside(depth: Int, lowest: Int, highest: Int) -> BadDepth? {
  if lowest <= depth <= highest { none } else { BadDepth { depth, lowest, highest } }
}

fn refusal<R>(call: fn() -> R fails BadDepth) -> BadDepth? {
  _ = call() catch bad { return bad }
  none
}

test "a call that's given a depth accepts exactly those that it can work at" {
  deepest = each(0..=4)
  depth = each(Int.min_value(), -1, 0, 1, 2, 3, 4, 5, Int.max_value())
  array = chain(deepest)

  any_list = outside(depth, 0, deepest - 1)
  expect refusal(() => array.offsets(depth).size) == any_list
  expect refusal(() => array.lists(depth).size) == any_list
  expect refusal(() => array.counts(depth)) == any_list
  expect refusal(() => array.reduce(depth, values => values.size)) == any_list

  inner_list = outside(depth, 1, deepest - 1)
  expect refusal(() => array.flatten(depth)) == inner_list
  expect refusal(() => array.filter_lists(depth, _ => true)) == inner_list
  expect refusal(() => array.sort_lists_by(depth, _ => 0)) == inner_list
  expect refusal(() => array.pad_lists(depth, 2)) == inner_list

  expect refusal(() => array.truncate(depth, 2)) == outside(depth, 1, deepest)
}

test "a call that's given an array names the depth that doesn't suit, whatever else is wrong" {
  deepest = each(0..=4)
  depth = each(0..=4)
  array = chain(deepest)
  other = each(chain(depth), misfit(depth))

  if outside(depth, 1, deepest) is some(expected) {
    expect array.regroup(other) fails BadDepth(bad) and bad == expected
    expect array.select(other.map(_ => true)) fails BadDepth(bad) and bad == expected
    expect array.group_by(other) fails BadDepth(bad) and bad == expected
    expect array.group_into(other, chain(1)) fails BadDepth(bad) and bad == expected
    expect array.group_into_bands(other, [(0, 9)]) fails BadDepth(bad) and bad == expected
    if deepest > 0 {
      expect chain(4).group_into(array, other) fails BadDepth(bad) and bad == expected
    }
  }

  if outside(depth, 0, deepest) is some(expected) {
    expect other.broadcast_to(array) fails BadDepth(bad) and bad == expected
  }
}

test "a call that's given an array accepts each depth that suits" {
  deepest = each(0..=4)
  array = chain(deepest)
  for depth in 0..=deepest { expect chain(depth).broadcast_to(array) succeeds }
  for depth in 1..=deepest {
    other = chain(depth)
    expect array.regroup(other) succeeds and array.select(other.map(_ => true)) succeeds
    expect array.group_by(other) succeeds and chain(4).group_into(array, other) succeeds
    expect array.group_into_bands(other, [(0, 9)]) succeeds
  }
}

test "a lone value has no list to be filtered, sorted or padded in" {
  too_shallow = BadDepth { depth: 0, lowest: 1, highest: 0 }
  expect refusal(() => chain(0).filter_values(_ => true)) == too_shallow
  expect refusal(() => chain(0).sort_values()) == too_shallow
  expect refusal(() => chain(0).sort_values_by(n => n)) == too_shallow
  expect refusal(() => chain(0).pad_values(2, 0)) == too_shallow
}

test "put_back refuses just the arrays that don't reach the grouped items" {
  depth = each(0..=5)
  key_depth = each(1..=3)
  grouped = chain(3).group_by(chain(key_depth))

  if depth <= key_depth {
    too_shallow = BadDepth { depth, lowest: key_depth + 1, highest: depth }
    expect each(chain(depth), misfit(depth)).put_back(grouped) fails BadDepth(bad)
      and bad == too_shallow
  } else {
    expect chain(depth).put_back(grouped) == chain(depth - 1)
  }
}
