import random
import ../jagged { BadDepth, Jagged, Mismatch }
import ./model { samples, three_deep }

test "the same values in other lists don't match" {
  left = Jagged<Int>.from_lists([[1], [2, 3], []])
  right = Jagged<Int>.from_lists([[1], [2], [3]])
  expect left.check_match(right) fails Mismatch { path: [1], left_size: 2, right_size: 1 }
}

test "outermost lists of different sizes differ at the empty path" {
  left = Jagged<Int>.from_list([1])
  right = Jagged<Int>.from_lists([[1], []])
  expect left.check_match(right) fails Mismatch { path: [], left_size: 1, right_size: 2 }
}

test "a deep difference is first if it's under an earlier list" {
  left = three_deep([[[1], [2]], [[3]]])
  right = three_deep([[[1], []], [[3], [4]]])
  expect left.check_match(right) fails Mismatch { path: [0, 1], left_size: 1, right_size: 0 }
}

test "a list's own size comes before any difference inside it" {
  left = three_deep([[[1]]])
  right = three_deep([[[], [2]]])
  expect left.check_match(right) fails Mismatch { path: [0], left_size: 1, right_size: 2 }
}

test "a mismatch names its path and both sizes" {
  expect "{Mismatch { path: [0, 1], left_size: 1, right_size: 0 }}"
    == "the lists at path [0, 1] differ in size: 1 on the left, 0 on the right"
}

test "the first mismatch is the model's" (seed: u64) {
  var rng = random.new(seed)
  for (left, left_depth) in samples(seed) {
    for right_depth in 0..=5 {
      right = left.lookalike(edit rng, right_depth, odds: 6)
      left_array = left.to_array(left_depth)
      right_array = right.to_array(right_depth)
      if left.first_mismatch(right) is some(expected) {
        expect left_array.check_match(right_array) fails mismatch and mismatch == expected
      } else {
        expect left_array.check_match(right_array) succeeds
      }
    }
  }
}

test "an order with no parcels doesn't pass its discount on to the next" {
  prices = three_deep([[[100, 200], []], [], [[]], [[], [300]]])
  discounts = Jagged<Int>.from_list([1, 2, 3, 4])
  expect "{discounts.broadcast_to(prices)}" == "[[[1, 1], []], [], [[]], [[], [4]]]"
  expect "{prices.combine(discounts, (price, off) => price - off)}"
    == "[[[99, 199], []], [], [[]], [[], [296]]]"
}

test "broadcast_to never makes an array shallower" {
  prices = three_deep([[[100]]])
  expect prices.broadcast_to(Jagged<Int>.from_list([1])) fails BadDepth { depth: 3, .. }
}

test "the array that's being spread is on the left of broadcast_to's mismatch" {
  fees = Jagged<Int>.from_lists([[], [5]])
  prices = three_deep([[], [[100], [], [200]]])
  expect fees.broadcast_to(prices) fails Mismatch { path: [1], left_size: 1, right_size: 3 }
}

test "a refused combination never calls its closure" {
  left = Jagged<Int>.from_lists([[1], [2]])
  right = Jagged<Int>.from_lists([[1], []])
  expect left.combine(right, (a, b) => if a == b { panic("called") } else { a }) fails Mismatch {
    path: [1],
    ..,
  }
}

test "combine and broadcast_to agree with the model" (seed: u64) {
  var rng = random.new(seed)
  for (left, left_depth) in samples(seed) {
    for right_depth in 0..=5 {
      right = left.lookalike(edit rng, right_depth, odds: 20)
      left_array = left.to_array(left_depth)
      right_array = right.to_array(right_depth)
      if left.first_mismatch(right) is some(expected) {
        expect left_array.combine(right_array, (a, _) => a) fails mismatch and mismatch == expected
        if left_depth <= right_depth {
          expect left_array.broadcast_to(right_array) fails Mismatch(mismatch)
            and mismatch == expected
        }

        continue
      }

      depth = max(left_depth, right_depth)
      expect left_array.combine(right_array, (a, b) => 100 * a + b)
        == left.combined(right, (a, b) => 100 * a + b).to_array(depth)
      if left_depth <= right_depth {
        expect left_array.broadcast_to(right_array)
          == left.combined(right, (a, _) => a).to_array(depth)
      }
    }
  }
}
