// The package's laws, each proved by making the calls that a user would. Nothing imports this file.

part proofs/never_panics

import ./jagged { Grouped, Jagged, ListView, Order, same_array }
import ./picks { Picks }

// Building from an array's values and its offsets at every depth is never refused, and gives that
// array.
pub fn save_then_load(array: Jagged<Int>) -> Jagged<Int> {
  claim succeeds and result == array

  Jagged.from_offsets(array.values, all_offsets(array))
}

// Offsets are accepted only if the new array reads back exactly those offsets and values.
pub fn load_then_save(values: List<Int>, offsets: List<List<Int>>) -> Bool {
  claim succeeds and result

  // Only the building may refuse.
  array = Jagged.from_offsets(values, offsets) catch _ { return true }
  array.values == values and all_offsets(array) == offsets
}

fn all_offsets(array: Jagged<Int>) -> List<List<Int>> {
  List.filled_by(array.depth(), depth => copy array.offsets(depth))
}

// Flattening a level and regrouping by its counts restores the original, and is never refused.
pub fn flatten_then_regroup(array: Jagged<Int>, depth: Int) -> Jagged<Int> {
  require 1 <= depth < array.depth()
  claim succeeds and result == array

  array.flatten(depth).regroup(array.counts(depth))
}

// Counts that regroup accepts are followed exactly: the new lists have those sizes, and hold the
// array's own items.
pub fn regroup_then_flatten(array: Jagged<Int>, counts: Jagged<Int>) -> Bool {
  claim if succeeds { result }

  grouped = array.regroup(counts)

  // Only regroup may refuse. If these calls passed a failure on, it would meet the claim.
  flat = grouped.flatten(counts.depth()) catch _ { return false }
  sizes = grouped.counts(counts.depth()) catch _ { return false }
  flat == array and sizes == counts
}

// Putting back what was grouped is never refused, and restores the original.
pub fn group_then_put_back(array: Jagged<Int>, keys: Jagged<Int>) -> Jagged<Int> {
  claim succeeds and result == array

  // Only the grouping may refuse.
  grouped = array.group_by(keys) catch _ { return array }
  restored = grouped.array.put_back(grouped)
  proof same_array(restored, array, keys.depth())
  restored
}

// The same goes for a grouping into wanted keys, whose groups may be empty.
pub fn group_into_then_put_back(
  array: Jagged<Int>,
  keys: Jagged<Int>,
  wanted: Jagged<Int>,
) -> Jagged<Int> {
  claim succeeds and result == array

  grouped = array.group_into(keys, wanted) catch _ { return array }
  restored = grouped.array.put_back(grouped)
  proof same_array(restored, array, keys.depth())
  restored
}

// And for a grouping into bands.
fn band_then_put_back<K: Ordered + Plain>(
  array: Jagged<Int>,
  keys: Jagged<K>,
  bands: [(K, K)],
) -> Jagged<Int> {
  claim succeeds and result == array

  grouped = array.group_into_bands(keys, bands) catch _ { return array }
  restored = grouped.array.put_back(grouped)
  proof same_array(restored, array, keys.depth())
  restored
}

pub data Banding<K: Plain> { keys: Jagged<K>, bands: List<(K, K)> }

// The claims about bands are proved for each type of key that's used here. The last can hold a NaN
// without being one.
pub fn band_each_type(
  array: Jagged<Int>,
  ints: Banding<Int>,
  sizes: Banding<Size>,
  floats: Banding<F64>,
  pairs: Banding<(Int, F64)>,
) {
  _ = band_then_put_back(array, ints.keys, ints.bands)
  _ = band_then_put_back(array, sizes.keys, sizes.bands)
  _ = band_then_put_back(array, floats.keys, floats.bands)
  _ = band_then_put_back(array, pairs.keys, pairs.bands)
}

// The groups' keys always combine with the grouped array, whichever call made them.
pub fn label_with_keys(grouped: Grouped<Int, Int>) -> Jagged<Int> {
  claim succeeds and result.depth() == grouped.array.depth()

  grouped.array.combine(grouped.keys, (_, key) => key)
}
