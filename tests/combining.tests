import random
import ../jagged { Jagged, Mismatch }
import ./arrays { flat, three_deep, two_deep }
import ./drawing { lookalike, samples }

test "the same values in other lists don't match" {
  left = two_deep([[1], [2, 3], []])
  right = two_deep([[1], [2], [3]])
  expect left.check_match(right) fails Mismatch { path: [1], left_size: 2, right_size: 1 }
}

test "outermost lists of different sizes differ at the empty path" {
  left = flat([1])
  right = two_deep([[1], []])
  expect left.check_match(right) fails Mismatch { path: [], left_size: 1, right_size: 2 }
}

test "a deep difference is first if it's under an earlier list" {
  left = three_deep([[[1], [2]], [[3]]])
  right = three_deep([[[1], []], [[3], [4]]])
  expect left.check_match(right) fails Mismatch { path: [0, 1], left_size: 1, right_size: 0 }
}

test "a list's own size comes before any difference inside it" {
  left = three_deep([[[1]]])
  right = three_deep([[[], [2]]])
  expect left.check_match(right) fails Mismatch { path: [0], left_size: 1, right_size: 2 }
}

test "the first mismatch is the model's" (seed: u64) {
  var rng = random.new(seed)
  for (left, left_depth) in samples(seed) {
    for right_depth in 0..=5 {
      right = lookalike(left, edit rng, right_depth, odds: 6)
      left_array = left.to_array(left_depth)
      right_array = right.to_array(right_depth)
      if left.first_mismatch(right) is some(expected) {
        expect left_array.check_match(right_array) fails mismatch and mismatch == expected
      } else {
        expect left_array.check_match(right_array) succeeds
      }
    }
  }
}

test "an order with no parcels doesn't pass its discount on to the next" {
  prices = three_deep([[[100, 200], []], [], [[]], [[], [300]]])
  discounts = flat([1, 2, 3, 4])
  expect "{discounts.broadcast_to(prices)}" == "[[[1, 1], []], [], [[]], [[], [4]]]"
  expect "{prices.combine(discounts, (price, off) => price - off)}"
    == "[[[99, 199], []], [], [[]], [[], [296]]]"
}

test "the array that's being spread is on the left of broadcast_to's mismatch" {
  fees = two_deep([[], [5]])
  prices = three_deep([[], [[100], [], [200]]])
  expect fees.broadcast_to(prices) fails Mismatch { path: [1], left_size: 1, right_size: 3 }
}

test "combine and broadcast_to agree with the model" (seed: u64) {
  var rng = random.new(seed)
  for (left, left_depth) in samples(seed) {
    for right_depth in 0..=5 {
      right = lookalike(left, edit rng, right_depth, odds: 20)
      left_array = left.to_array(left_depth)
      right_array = right.to_array(right_depth)
      if left.first_mismatch(right) is some(expected) {
        expect left_array.combine(right_array, (a, _) => a) fails mismatch and mismatch == expected
        if left_depth <= right_depth {
          expect left_array.broadcast_to(right_array) fails Mismatch(mismatch)
            and mismatch == expected
        }

        continue
      }

      depth = max(left_depth, right_depth)
      expect left_array.combine(right_array, (a, b) => 100 * a + b)
        == left.combined(right, (a, b) => 100 * a + b).to_array(depth)
      if left_depth <= right_depth {
        expect left_array.broadcast_to(right_array)
          == left.combined(right, (a, _) => a).to_array(depth)
      }
    }
  }
}

fn discounted(prices: Jagged<Int>, percent_off: Jagged<Int>) -> Jagged<Int> {
  prices.combine(percent_off, (price, off) => price - price * off / 100)
}

fn by_total(prices: Jagged<Int>) -> Jagged<Int> {
  prices.sort_lists_by(1, order => order.values().sum())
}

test "discounts go by position, so they have to be taken off before a sort" {
  prices = two_deep([[300], [100], [200]])
  percent_off = flat([50, 0, 10])
  expect "{by_total(discounted(prices, percent_off))}" == "[[100], [150], [180]]"
  expect "{discounted(by_total(prices), percent_off)}" == "[[50], [200], [270]]"
}

test "what's combined before a sort stays with its own item" (seed: u64) {
  for (tree, depth) in samples(seed) {
    // Each value is replaced by its own path, and is then paired with an ancestor's.
    array = tree.to_array(depth)
    for at in 1..depth {
      paired = own_paths(array, depth).combine(own_paths(array, at), (own, spread) => (own, spread))
      var sorted = paired.sort_values_by(((own, _)) => tree.at(own).number())
      for moved in 1..depth {
        sorted = sorted.sort_lists_by(moved, list => list.values().size)
      }

      expect sorted.values.sorted() == tree.paths(depth).map(path => (path, copy path[..at]))
    }
  }
}

// Returns the paths of the items at a depth, each in its item's place.
fn own_paths(array: Jagged<Int>, depth: Int) -> Jagged<List<Int>> {
  var paths = Jagged.scalar(List<Int>())
  for above in 0..depth {
    paths = paths
      .combine(array.counts(above), (path, size) => List.filled_by(size, at => path + [at]))
      .expand(inner => inner)
  }

  paths
}
