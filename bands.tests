import random

const nan = 0.0 / 0.0
const infinity = F64.infinity()

test "a band includes both its ends, and is known by its position" {
  finder = BandFinder<Int>.new([(10, 19), (-9, 8), (20, 20)])
  expect finder.find(each(10, 15, 19)) == :only(0)
  expect finder.find(each(-9, 8)) == :only(1)
  expect finder.find(20) == :only(2)
  expect finder.find(each(-10, 9, 21)) == :no_band
}

test "a key is found in a wide band, past the narrow ones inside it" {
  finder = BandFinder<Int>.new([(2, 3), (0, 100), (5, 6), (5, 6)])
  expect finder.find(each(0, 4, 7, 100)) == :only(1)
  expect finder.find(each(2, 3, 5, 6)) == :several
}

test "a band that's backward, or has a NaN for an end, holds nothing" {
  finder = BandFinder<F64>.new([(nan, 9.0), (3.0, 1.0), (2.0, 2.0), (0.0, nan), (nan, nan)])
  expect finder.find(2.0) == :only(2)
  expect finder.find(each(0.0, 1.0, 3.0, 9.0, nan)) == :no_band
}

test "every float but a NaN lies between the infinities" {
  finder = BandFinder<F64>.new([(-infinity, infinity)])
  expect finder.find(each(-infinity, 0.0, infinity)) == :only(0)
  expect finder.find(nan) == :no_band
}

test "the two zeros are the same key" {
  expect BandFinder<F64>.new([(0.0, -0.0)]).find(each(0.0, -0.0)) == :only(0)
  expect BandFinder<F64>.new([(-1.0, -0.0), (0.0, 1.0)]).find(each(0.0, -0.0)) == :several
}

// Draws up to 40 bands from some numbers, and looks for each of those in every band in turn.
fn compare_with_scan<K: Number>(numbers: [K], seed: u64) {
  var rng = random.new(seed)
  for count in [0, 1, 2, 3, 4, 6, 40] {
    bands = List.filled_by(count, _ => {
      (numbers[rng.below(numbers.size)], numbers[rng.below(numbers.size)])
    })

    finder = BandFinder.new(bands)
    for key in numbers {
      holders = List.filled_by(count, at => at).filter(at => bands[at].0 <= key <= bands[at].1)
      expected: Found = match holders {
        [] => :no_band
        [band] => :only(band)
        else => :several
      }

      expect finder.find(key) == expected
    }
  }
}

test "the search agrees with a look at every band" (seed: u64) {
  compare_with_scan([Int.min_value(), -2, -1, 0, 1, 2, Int.max_value() - 1, Int.max_value()], seed)
  compare_with_scan([u64(0), 1, 2, u64.max_value() - 1, u64.max_value()], seed)
  compare_with_scan([nan, -nan, -infinity, -1.5, -0.0, 0.0, 5e-324, 0.5, 1.5, infinity], seed)
  compare_with_scan([F32(nan), -1.5, -0.0, 0.0, 0.5, F32(infinity)], seed)
}
