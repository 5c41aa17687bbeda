// Grouping into bands. bands.stet says what a band means, and finds the one that a key lies in.

part of jagged

// Groups as group_by does, but gives every list one group for each band, in the order given. A band
// is its lowest and its highest key, both included, and the groups' keys are the bands. Bands may
// overlap, but each item's key has to lie in exactly one. K isn't asked to be a Number, since a
// type of whole number that has a range isn't one.
pub fn Jagged.group_into_bands<T: Owned + Copy, K: Ordered + Plain>(
  self,
  keys: Jagged<K>,
  bands: [(K, K)],
) -> Grouped<T, (K, K)> fails BadDepth | Mismatch | UnwantedKey | AmbiguousKey {
  claim (fails BadDepth or fails Mismatch) == not @can_be_grouped_by(keys)
  claim if fails Mismatch(mismatch) { @shape.first_differs_at(keys.shape, mismatch) }
  claim if fails UnwantedKey(bad) {
    keys.index_at(bad.path) is some(item) and is_first_in_no_band(keys.values, bands, item)
  }

  claim if fails AmbiguousKey(bad) {
    keys.index_at(bad.path) is some(item) and is_first_in_several(keys.values, bands, item)
  }

  claim if succeeds {
    result.keys.has_lists_of(keys)
      and every list in 0..keys.innermost_count() { identical(result.keys.innermost(list), bands) }
  }

  claim if succeeds {
    result.has_groups_of(self, keys, lies_in) and result.leads_back_to(self)
  }

  // No item is lost, or counted twice.
  claim if succeeds {
    every key in keys.values {
      not is_in_no_band(key, bands) and not is_in_several(key, bands)
    }
  }

  check_depth(keys.depth(), 1, @depth())
  @check_match(keys)
  (group_keys, group_of) = groups_for_bands(keys, bands)
  proof members_belong(keys, group_keys, group_of, lies_in)
  @grouped(group_keys, group_of)
}

// Returns the bands for each list of keys, and the index among those of the one that each key lies
// in.
fn groups_for_bands<K: Ordered + Plain>(
  keys: Jagged<K>,
  bands: [(K, K)],
) -> (Jagged<(K, K)>, List<Int>) fails UnwantedKey | AmbiguousKey {
  require keys.depth() >= 1
  claim if fails UnwantedKey(bad) {
    keys.index_at(bad.path) is some(item) and is_first_in_no_band(keys.values, bands, item)
  }

  claim if fails AmbiguousKey(bad) {
    keys.index_at(bad.path) is some(item) and is_first_in_several(keys.values, bands, item)
  }

  claim if succeeds {
    result.0.has_lists_of(keys)
      and every list in 0..keys.innermost_count() { identical(result.0.innermost(list), bands) }
  }

  claim if succeeds { is_assignment(keys, result.0, result.1, lies_in) }
  claim if succeeds {
    every key in keys.values {
      not is_in_no_band(key, bands) and not is_in_several(key, bands)
    }
  }

  lists = keys.shape.levels[keys.depth() - 1]
  var group_keys = List<(K, K)>(), offsets: List<Int> = [0], group_of = List<Int>()
  offsets.reserve(lists.list_count())
  group_of.reserve(keys.values.size)

  finder = BandFinder.new(bands)
  for list in 0..lists.list_count() {
    invariant offsets.size == list + 1 and are_offsets(offsets) and offsets[list] == group_keys.size
    invariant group_of.size == lists.offsets[list]
    invariant every done in 0..list {
      identical(group_keys[offsets[done]..offsets[done + 1]], bands)
    }

    invariant every done in 0..list {
      every item in lists.offsets[done]..lists.offsets[done + 1] {
        is_only_in(keys.values[item], bands, group_of[item] - offsets[done])
      }
    }

    invariant every done in 0..group_of.size { not is_in_several(keys.values[done], bands) }

    spec groups_before = group_of
    for item in lists.offsets[list]..lists.offsets[list + 1] {
      invariant group_of.size == item and group_of[..groups_before.size] == groups_before
      invariant every done in lists.offsets[list]..item {
        is_only_in(keys.values[done], bands, group_of[done] - group_keys.size)
      }

      invariant every done in 0..item { not is_in_several(keys.values[done], bands) }

      :only(band) = finder.find(keys.values[item]) else {
        // A key that's in no band is refused ahead of one that's in several, even if it's later.
        if keys.values.find_where(key => finder.find(key) is :no_band) is some(unwanted) {
          fail UnwantedKey { path: keys.shape.path_of(keys.depth(), unwanted) }
        }

        fail AmbiguousKey { path: keys.shape.path_of(keys.depth(), item) }
      }

      group_of.push(group_keys.size + band)
    }

    group_keys.extend(bands)
    offsets.push(group_keys.size)
  }

  (keys.with_innermost(Level(offsets), group_keys), group_of)
}
