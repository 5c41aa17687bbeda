// Grouping into bands. bands.stet says what a band means, and finds the one that a key lies in.

part of jagged

// Groups as group_by does, but gives every list one group for each band, in the order given. A band
// is its lowest and its highest key, both included, and the groups' keys are the bands. Bands may
// overlap, but each item's key has to lie in exactly one. K isn't asked to be a Number, since a
// type of whole number that has a range isn't one.
pub fn Jagged.group_into_bands<T: Owned + Copy, K: Ordered + Plain>(
  self,
  keys: Jagged<K>,
  bands: [(K, K)],
) -> Grouped<T, (K, K)> fails BadDepth | Mismatch | UnwantedKey | AmbiguousKey {
  claim (fails BadDepth or fails Mismatch) == not @can_be_grouped_by(keys)
  claim if fails Mismatch(mismatch) { @shape.first_differs_at(keys.shape, mismatch) }
  claim if fails UnwantedKey(bad) {
    keys.index_at(bad.path) is some(item) and is_first_in_no_band(keys.values, bands, item)
  }

  claim if fails AmbiguousKey(bad) {
    keys.index_at(bad.path) is some(item) and is_first_in_several(keys.values, bands, item)
  }

  claim if succeeds {
    result.keys.has_lists_of(keys)
      and every list in 0..keys.innermost_count() { identical(result.keys.innermost(list), bands) }
  }

  claim if succeeds {
    result.has_groups_of(self, keys, lies_in) and result.leads_back_to(self)
  }

  // No item is lost, or counted twice.
  claim if succeeds {
    every key in keys.values { is_in_one_band(key, bands) }
  }

  check_depth(keys.depth(), 1, @depth())
  @check_match(keys)
  assignment = groups_for_bands(keys, bands)
  proof members_belong(keys, assignment, lies_in)
  @grouped(keys.depth(), assignment)
}

// Gives each list a group for each band. Without `inline`, the assignment is kept in memory and not
// in registers, and float keys take about 4% more instructions.
inline fn groups_for_bands<K: Ordered + Plain>(
  keys: Jagged<K>,
  bands: [(K, K)],
) -> Assignment<(K, K)> fails UnwantedKey | AmbiguousKey {
  require keys.depth() >= 1
  claim if fails UnwantedKey(bad) {
    keys.index_at(bad.path) is some(item) and is_first_in_no_band(keys.values, bands, item)
  }

  claim if fails AmbiguousKey(bad) {
    keys.index_at(bad.path) is some(item) and is_first_in_several(keys.values, bands, item)
  }

  claim if succeeds { result.covers(keys, keys.innermost_count(), lies_in) }
  claim if succeeds {
    every list in 0..keys.innermost_count() { identical(result.keys_of(list), bands) }
  }

  claim if succeeds {
    every key in keys.values { is_in_one_band(key, bands) }
  }

  finder = BandFinder.new(bands)
  lists = keys.shape.levels[keys.depth() - 1]
  var assignment = Assignment<(K, K)>.new(lists)
  for list in 0..lists.list_count() {
    invariant assignment.covers(keys, list, lies_in)
    invariant every done in 0..list { identical(assignment.keys_of(done), bands) }
    invariant every done in 0..lists.offsets[list] { is_in_one_band(keys.values[done], bands) }

    spec before = assignment
    for item in lists.offsets[list]..lists.offsets[list + 1] {
      invariant assignment.is_partway(
        before,
        keys.values[lists.offsets[list]..item],
        bands,
        lies_in,
      )
      invariant every done in 0..item { is_in_one_band(keys.values[done], bands) }

      :only(band) = finder.find(keys.values[item]) else {
        // A key that's in no band is refused ahead of one that's in several, even if it's later.
        if keys.values.find_where(key => finder.find(key) is :no_band) is some(unwanted) {
          fail UnwantedKey { path: keys.shape.path_of(keys.depth(), unwanted) }
        }

        fail AmbiguousKey { path: keys.shape.path_of(keys.depth(), item) }
      }

      assignment.group_of.push(assignment.group_keys.size + band)
    }

    assignment.group_keys.extend(bands)
    assignment.offsets.push(assignment.group_keys.size)
  }

  assignment
}
