import random
import ../jagged { AmbiguousKey, Jagged, Mismatch, UnwantedKey }
import ./arrays { flat, three_deep, two_deep }
import ./drawing { random_keys, samples }

const nan = 0.0 / 0.0

test "parcels are grouped by weight band, and each gets its band's rate" {
  bands: List<(Int, Int)> = [(0, 500), (501, 2000), (2001, 5000)]
  grouped = flat([10, 20, 30, 40, 50]).group_into_bands(flat([700, 120, 2000, 500, 501]), bands)
  expect grouped.array == two_deep([[20, 40], [10, 30, 50], []])
  expect grouped.keys == Jagged.from_list(bands)
  expect flat([4, 7, 12]).broadcast_to(grouped.array).put_back(grouped) == flat([7, 4, 7, 4, 7])
}

fn prices() -> Jagged<Int> { two_deep([[3, 12, 7], [], [15]]) }

// Groups the prices by themselves, and prints the groups.
fn banded(bands: [(Int, Int)]) -> Text { "{prices().group_into_bands(prices(), bands).array}" }

test "every list gets the bands in the order given, even an empty list" {
  grouped = prices().group_into_bands(prices(), [(10, 19), (-9, 9)])
  expect "{grouped.array}" == "[[[12], [3, 7]], [[], []], [[15], []]]"
  expect grouped.array.counts(2) == two_deep([[1, 2], [0, 0], [1, 0]])
  expect "{grouped.keys}" == "[[(10, 19), (-9, 9)], [(10, 19), (-9, 9)], [(10, 19), (-9, 9)]]"
}

test "a list that goes into a band takes its contents along" {
  array = two_deep([[1, 2], [], [3], [4, 5]])
  grouped = array.group_into_bands(flat([3, 0, 3, 9]), [(0, 0), (1, 5), (6, 9)])
  expect "{grouped.array}" == "[[[]], [[1, 2], [3]], [[4, 5]]]"
  expect grouped.array.put_back(grouped) == array
}

type Grams = Int where 1 <= it <= 5000

test "keys and bands may be whole numbers of a type that has a range" {
  weights = Jagged<Grams>.from_list([700, 120, 500])
  grouped = weights.group_into_bands(weights, [(1, 500), (501, 5000)])
  expect "{grouped.array}" == "[[120, 500], [700]]"
  expect grouped.array.put_back(grouped) == weights
  expect weights.group_into_bands(weights, [(1, 500), (500, 5000)]) fails AmbiguousKey { path: [2] }

  sizes = Jagged<Size>.from_list([0, 5, 3])
  expect "{sizes.group_into_bands(sizes, [(0, 3), (4, 20)]).array}" == "[[0, 3], [5]]"
}

fn with_middle_key(key: F64) -> Jagged<Int> {
  keys = Jagged<F64>.from_list([0.25, key, 0.5])
  flat([1, 2, 3]).group_into_bands(keys, [(0.0, 0.5), (1.0, F64.infinity())]).array
}

test "keys and bands may be floats" {
  expect with_middle_key(1.5) == two_deep([[1, 3], [2]])
  expect with_middle_key(each(0.75, nan)) fails UnwantedKey { path: [1] }
}

test "a band with a NaN for an end keeps its place, and the grouping can be put back" {
  keys = Jagged<F64>.from_list([0.5, 0.0])
  grouped = flat([1, 2]).group_into_bands(keys, [(nan, 1.0), (-0.0, 1.0), (0.0, nan)])
  expect grouped.array == two_deep([[], [1, 2], []])
  expect grouped.keys.values.map(band => (band.0.bits(), band.1.bits()))
    == [(nan, 1.0), (-0.0, 1.0), (0.0, nan)].map(band => (band.0.bits(), band.1.bits()))
  expect grouped.array.put_back(grouped) == flat([1, 2])
}

test "a key or an end that holds a NaN counts as one" {
  band = ((0, 0.0), (2, 0.0))
  with_nan = Jagged<(Int, F64)>.from_list([(1, 5.0), (1, nan)])
  expect with_nan.group_into_bands(with_nan, [band]) fails UnwantedKey { path: [1] }

  keys = Jagged<(Int, F64)>.from_list([(1, 5.0)])
  expect keys.group_into_bands(keys, [((0, nan), (2, 0.0)), band]).array
    == Jagged<(Int, F64)>.from_lists([[], [(1, 5.0)]])
}

test "an item that's in no band is refused" {
  expect banded([(0, 9), (13, 19)]) fails UnwantedKey { path: [0, 1] }
}

test "a backward band holds nothing" {
  expect banded([(30, 25), (0, 19)]) == "[[[], [3, 12, 7]], [[], []], [[], [15]]]"
  expect banded([(19, 0)]) fails UnwantedKey { path: [0, 0] }
}

test "with no bands, only an array with no items can be grouped" {
  expect banded([]) fails UnwantedKey { path: [0, 0] }

  empty = two_deep([[], []])
  expect empty.group_into_bands(empty, []).array == three_deep([[], []])
}

test "the keys' levels are checked before their bands" {
  expect prices().group_into_bands(two_deep([[3, 12], [7], [15]]), [(0, 9)]) fails Mismatch {
    path: [0],
    left_size: 3,
    right_size: 2,
  }
}

test "bands may overlap or repeat where no key lies" {
  expect banded([(0, 10), (10, 19)]) == "[[[3, 7], [12]], [[], []], [[], [15]]]"
  expect banded([(4, 6), (0, 19), (4, 6)]) == "[[[], [3, 12, 7], []], [[], [], []], [[], [15], []]]"
}

test "an item that's in two bands is refused" {
  expect banded([(0, 12), (12, 19)]) fails AmbiguousKey { path: [0, 1] }
  expect banded([(0, 19), (15, 15)]) fails AmbiguousKey { path: [2, 0] }
  expect banded([(0, 19), (0, 19)]) fails AmbiguousKey { path: [0, 0] }
}

test "an item that's in no band is refused ahead of an earlier one that's in two" {
  expect banded([(0, 3), (3, 12)]) fails UnwantedKey { path: [2, 0] }
}

// Cuts the keys from 0 to 99 into bands, in any order. Now and then one is lost, or one is added
// that may be backward or overlap the others.
fn random_bands(edit rng: random.Rng) -> List<(Int, Int)> {
  var bands = List<(Int, Int)>(), low = 0
  while low < 100 {
    high = low + rng.below(2 + 2 * low)
    bands.push((low, high))
    low = high + 1
  }

  if rng.below(4) == 0 { bands.remove(rng.below(bands.size)) }
  while rng.below(2) == 0 { bands.push((rng.below(8), rng.below(8))) }
  rng.shuffle(edit bands)
  bands
}

test "group_into_bands agrees with the model, and is undone by put_back" (seed: u64) {
  var rng = random.new(seed)
  for (tree, depth) in samples(seed) {
    array = tree.to_array(depth)
    for at in 1..=depth {
      keys = random_keys(tree, edit rng, at)
      key_array = keys.to_array(at)
      bands = random_bands(edit rng)
      paths = keys.paths(at)
      band_counts = keys.values().map(key => bands.count(((low, high)) => low <= key <= high))
      if band_counts.find(0) is some(item) {
        expect array.group_into_bands(key_array, bands) fails UnwantedKey(bad)
          and bad.path == paths[item]
      } else if band_counts.find_where(count => count > 1) is some(item) {
        expect array.group_into_bands(key_array, bands) fails AmbiguousKey(bad)
          and bad.path == paths[item]
      } else {
        grouped = array.group_into_bands(key_array, bands)
        expect grouped.array == tree.banded(keys, bands, at).to_array(depth + 1)
        expect grouped.keys
          == keys.changed_at(at - 1, _ => :value(0)).to_array(at - 1).expand(_ => bands)
        expect grouped.array.put_back(grouped) == array

        float_bands = bands.map(((low, high)) => (F64(low), F64(high)))
        expect array.group_into_bands(key_array.map(key => F64(key)), float_bands).array
          == grouped.array
      }
    }
  }
}
