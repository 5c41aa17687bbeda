// Why each band's group holds just the items whose keys lie in it. Nothing here is compiled.

part of jagged

proof fn keys_have_one_band<K: Ordered + Plain>(
  keys: Jagged<K>,
  bands: [(K, K)],
  group_keys: Jagged<(K, K)>,
  group_of: [Int],
) {
  require is_band_assignment(keys, bands, group_keys, group_of)
  claim every group in group_of { 0 <= group < group_keys.values.size }
  claim every key in keys.values {
    not is_in_no_band(key, bands) and not is_in_several(key, bands)
  }

  prove every item, group in group_of {
    0 <= group < group_keys.values.size
      and not is_in_no_band(keys.values[item], bands)
      and not is_in_several(keys.values[item], bands)
  } by {
    list = keys.shape.levels[keys.depth() - 1].holder_of(item)
    prove group_keys.innermost(list).size == bands.size
    prove is_only_in(
      keys.values[item],
      bands,
      group - group_keys.shape.levels[keys.depth() - 1].offsets[list],
    )
  }
}

// The items that are given a group are those in its list whose keys lie in its band.
proof fn members_lie_in_band<K: Ordered + Plain>(
  keys: Jagged<K>,
  bands: [(K, K)],
  group_keys: Jagged<(K, K)>,
  group_of: [Int],
  list: Int,
  group: Int,
) {
  require is_band_assignment(keys, bands, group_keys, group_of), 0 <= list < keys.innermost_count()

  spec lists = keys.shape.levels[keys.depth() - 1]
  spec groups = group_keys.shape.levels[keys.depth() - 1]

  require groups.offsets[list] <= group < groups.offsets[list + 1]

  claim members(group_of, group, group_of.size)
    == in_band(lists.items_of(list), keys.values, group_keys.values[group])

  start = lists.offsets[list]
  end = lists.offsets[list + 1]
  band = group_keys.values[group]
  prove identical(group_keys.innermost(list)[group - groups.offsets[list]], band)
  prove identical(bands[group - groups.offsets[list]], band)
  prove every item, given in group_of {
    (given == group) == (start <= item < end and lies_in(keys.values[item], band))
  } by {
    holder = lists.holder_of(item)
    prove group_keys.innermost(holder).size == bands.size
    prove is_only_in(keys.values[item], bands, given - groups.offsets[holder])
  }

  band_members_in_range(group_of, group, keys.values, band, start, end, group_of.size)
}

proof fn band_members_in_range<K: Ordered + Plain>(
  group_of: [Int],
  group: Int,
  keys: [K],
  band: (K, K),
  start: Int,
  end: Int,
  count: Int,
) {
  require 0 <= start <= end <= keys.size, 0 <= count <= keys.size, group_of.size == keys.size
  require every item, given in group_of {
    (given == group) == (start <= item < end and lies_in(keys[item], band))
  }

  decreases count
  claim members(group_of, group, count)
    == in_band(range_list(start, max(start, min(count, end))), keys, band)

  if count > 0 {
    band_members_in_range(group_of, group, keys, band, start, end, count - 1)
  }
}

proof fn bands_hold_their_items<T: Owned, K: Ordered + Plain>(
  original: Jagged<T>,
  keys: Jagged<K>,
  bands: [(K, K)],
  group_of: [Int],
  grouped: Grouped<T, (K, K)>,
) {
  require original.can_be_grouped_by(keys), is_band_assignment(keys, bands, grouped.keys, group_of)
  require grouped.has_members(original, group_of)
  claim has_items_by_band(grouped, original, keys)

  depth = keys.depth()
  lists = keys.shape.levels[depth - 1]
  groups = grouped.keys.shape.levels[depth - 1]
  prove every list in 0..keys.innermost_count() {
    every group in groups.offsets[list]..groups.offsets[list + 1] {
      identical(
        grouped.array.contents(depth, group),
        original.items_at(
          depth,
          in_band(lists.items_of(list), keys.values, grouped.keys.values[group]),
        ),
      )
    }
  } by {
    members_lie_in_band(keys, bands, grouped.keys, group_of, list, group)
  }
}
