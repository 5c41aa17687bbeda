import random

const nan = 0.0 / 0.0
const infinity = F64.infinity()

test "a band includes both its ends, and is known by its position" {
  finder = BandFinder<Int>.new([(10, 19), (-9, 8), (20, 20)])
  expect finder.find(each(10, 15, 19)) == :only(0)
  expect finder.find(each(-9, 8)) == :only(1)
  expect finder.find(20) == :only(2)
  expect finder.find(each(-10, 9, 21)) == :no_band
}

test "a key is found in a wide band, past the narrow ones inside it" {
  finder = BandFinder<Int>.new([(2, 3), (0, 100), (5, 6), (5, 6)])
  expect finder.find(each(0, 4, 7, 100)) == :only(1)
  expect finder.find(each(2, 3, 5, 6)) == :several
}

test "a band that's backward, or has a NaN for an end, holds nothing" {
  finder = BandFinder<F64>.new([(nan, 9.0), (3.0, 1.0), (2.0, 2.0), (0.0, nan), (nan, nan)])
  expect finder.find(2.0) == :only(2)
  expect finder.find(each(0.0, 1.0, 3.0, 9.0, nan)) == :no_band
}

test "every float but a NaN lies between the infinities" {
  finder = BandFinder<F64>.new([(-infinity, infinity)])
  expect finder.find(each(-infinity, 0.0, infinity)) == :only(0)
  expect finder.find(nan) == :no_band
}

test "the two zeros are the same key" {
  expect BandFinder<F64>.new([(0.0, -0.0)]).find(each(0.0, -0.0)) == :only(0)
  expect BandFinder<F64>.new([(-1.0, -0.0), (0.0, 1.0)]).find(each(0.0, -0.0)) == :several
}

// Draws up to 40 bands from some keys, and looks for each of those in every band in turn.
fn compare_with_scan<K: Ordered + Plain>(keys: [K], seed: u64) {
  var rng = random.new(seed)
  for count in [0, 1, 2, 3, 4, 6, 40] {
    bands = List.filled_by(count, _ => { (keys[rng.below(keys.size)], keys[rng.below(keys.size)]) })

    finder = BandFinder.new(bands)
    for key in keys {
      holders = List.filled_by(count, at => at).filter(at => {
        (low, high) = bands[at]

        // Only what is or holds a NaN differs from itself.
        low <= key <= high and [low, key, high].all(part => part == part)
      })

      expected: Found = match holders {
        [] => :no_band
        [band] => :only(band)
        else => :several
      }

      expect finder.find(key) == expected
    }
  }
}

test "the search agrees with a look at every band" (seed: u64) {
  compare_with_scan([Int.min_value(), -2, -1, 0, 1, 2, Int.max_value() - 1, Int.max_value()], seed)
  compare_with_scan([u64(0), 1, 2, u64.max_value() - 1, u64.max_value()], seed)
  compare_with_scan([nan, -nan, -infinity, -1.5, -0.0, 0.0, 5e-324, 0.5, 1.5, infinity], seed)
  compare_with_scan([F32(nan), -1.5, -0.0, 0.0, 0.5, F32(infinity)], seed)
}

type Grams = Int where 1 <= it <= 5000
type Percent = u8 where it <= 100
type Even = Int where it % 2 == 0
type Floor = distinct i32 where -3 <= it <= 40

test "the search works for whole numbers of any type, up to the ends of its range" (seed: u64) {
  compare_with_scan<Grams>([1, 2, 500, 501, 4999, 5000], seed)
  compare_with_scan<Size>([0, 1, 2, (1 << 56) - 1, 1 << 56], seed)
  compare_with_scan<Percent>([0, 1, 99, 100], seed)
  compare_with_scan<Even>([Int.min_value(), -2, 0, 2], seed)
  compare_with_scan<Floor>([-3, -1, 0, 39, 40], seed)
  compare_with_scan<i128>([-(1 << 100), -1, 0, 1 << 64, 1 << 100], seed)
}

data Reading { day: Int, level: F64 }
Reading is Ordered

// No trait takes in every type of whole number and leaves these out.
test "the search works for other plain values that have an order, even with a NaN inside" (
  seed: u64,
) {
  compare_with_scan([false, true], seed)
  compare_with_scan([0s, 1ms, 1s, 24h], seed)
  compare_with_scan([(0, 0), (0, 9), (1, -1), (1, 0), (2, 5)], seed)
  compare_with_scan(
    [(0, 1.0), (0, nan), (1, -0.0), (1, 0.0), (1, nan), (1, 5.0), (2, 0.0), (2, nan)],
    seed,
  )
  compare_with_scan([(nan, 0), (0.0, 1), (-0.0, 2), (0.0, 3), (infinity, 0)], seed)

  fixed: List<[F64; 2]> = [[0.0, 1.0], [-0.0, 2.0], [1.0, nan], [nan, 1.0], [2.0, 0.0]]
  compare_with_scan(fixed, seed)
  compare_with_scan(fixed.map(pair => Reading { day: 1, level: pair[1] }), seed)
}
