// Which groups each list gets, and which of those each key belongs to.

part of jagged

// Returns the keys without their repeats in each list, and each key's index among those.
fn groups_that_appear<K: Owned + Key + Copy>(keys: Jagged<K>) -> (Jagged<K>, List<Int>) {
  require keys.depth() >= 1
  claim is_assignment(keys, result.0, result.1, is_same_key)
  claim every list in 0..keys.innermost_count() {
    result.0.innermost(list) == without_repeats(keys.innermost(list))
  }

  lists = keys.shape.levels[keys.depth() - 1]
  var group_keys = List<K>(), offsets: List<Int> = [0], group_of = List<Int>()
  offsets.reserve(lists.list_count())
  group_of.reserve(keys.values.size)

  // The lists share one map, to save allocating. Clearing it costs no more than filling it did.
  var seen = Map<K, ()>()
  for list in 0..lists.list_count() {
    invariant offsets.size == list + 1 and are_offsets(offsets) and offsets[list] == group_keys.size
    invariant group_of.size == lists.offsets[list]
    invariant every done in 0..list {
      group_keys[offsets[done]..offsets[done + 1]] == without_repeats(keys.innermost(done))
    }

    invariant every done in 0..list {
      every item in lists.offsets[done]..lists.offsets[done + 1] {
        offsets[done] <= group_of[item] < offsets[done + 1]
          and group_keys[group_of[item]] == keys.values[item]
      }
    }

    spec keys_before = group_keys
    spec groups_before = group_of
    seen.clear()
    for at, key in items_of(lists, list, keys.values) {
      invariant seen.keys() == without_repeats(keys.innermost(list)[..at])
      invariant group_keys == keys_before + seen.keys()
      invariant group_of.size == lists.offsets[list] + at
      invariant group_of[..groups_before.size] == groups_before
      invariant every item in lists.offsets[list]..group_of.size {
        offsets[list] <= group_of[item] < group_keys.size
          and group_keys[group_of[item]] == keys.values[item]
      }

      group = offsets[list] + seen.position_or_insert(key, ())
      if group == group_keys.size { group_keys.push(key) }
      group_of.push(group)
    }

    offsets.push(group_keys.size)
  }

  (keys.with_innermost(Level(offsets), group_keys), group_of)
}

// Returns the wanted keys for each list of keys, and each key's index among those. `served` shares
// out the lists of keys among the lists of wanted keys.
fn groups_that_are_wanted<K: Owned + Key + Copy>(
  keys: Jagged<K>,
  wanted: Jagged<K>,
  served: Level,
) -> (Jagged<K>, List<Int>) fails RepeatedKey | UnwantedKey {
  proved require follows_paths(served, keys, wanted)
  claim if fails RepeatedKey(bad) { wanted.first_repeats_at(bad.path) }
  claim if fails UnwantedKey(bad) {
    wanted.repeats_nothing() and is_first_unwanted(keys, wanted, bad.path)
  }

  claim if succeeds { wanted.repeats_nothing() and are_wanted(result.0, wanted) }
  claim if succeeds {
    result.0.repeats_nothing() and is_assignment(keys, result.0, result.1, is_same_key)
  }

  lists = keys.shape.levels[keys.depth() - 1]
  servers = wanted.shape.levels[wanted.depth() - 1]
  var group_keys = List<K>(), offsets: List<Int> = [0], group_of = List<Int>()
  offsets.reserve(lists.list_count())
  group_of.reserve(keys.values.size)

  var positions = Map<K, ()>()
  for server in 0..servers.list_count() {
    invariant every done in 0..server { has_no_repeats(wanted.innermost(done)) }
    invariant is_served_up_to(served.offsets[server], wanted, served, group_keys, offsets)
    invariant is_assigned_up_to(served.offsets[server], keys, group_keys, offsets, group_of)

    index_wanted(wanted, server, edit positions)
    for list in served.offsets[server]..served.offsets[server + 1] {
      invariant is_served_up_to(list, wanted, served, group_keys, offsets)
      invariant is_assigned_up_to(list, keys, group_keys, offsets, group_of)

      prove served.holder_of(list) == server
      spec groups_before = group_of
      for item in lists.offsets[list]..lists.offsets[list + 1] {
        invariant group_of.size == item and group_of[..groups_before.size] == groups_before
        invariant every done in lists.offsets[list]..item {
          0 <= group_of[done] - group_keys.size < wanted.innermost(server).size
            and wanted.innermost(server)[group_of[done] - group_keys.size] == keys.values[done]
        }

        position = positions.position(keys.values[item]) else {
          // A repeat is refused ahead of any item, even if it's in a later list.
          for later in server + 1..servers.list_count() {
            invariant every done in 0..later { has_no_repeats(wanted.innermost(done)) }

            index_wanted(wanted, later, edit positions)
          }

          path = keys.shape.path_of(keys.depth(), item)
          proof earlier_lists_are_wanted(
            list, keys, wanted, served, group_keys, offsets, groups_before,
          )
          prove every done in lists.offsets[list]..=item { lists.holder_of(done) == list }
          proof first_unwanted_by_paths(keys, wanted, served, path, item)
          fail UnwantedKey { path }
        }

        group_of.push(group_keys.size + position)
      }

      group_keys.extend(items_of(servers, server, wanted.values))
      offsets.push(group_keys.size)
    }
  }

  groups = keys.with_innermost(Level(offsets), group_keys)
  proof wanted_by_paths(keys, wanted, served, groups)
  (groups, group_of)
}

// Fills a map with just the keys of one innermost list, each at the position that it has there.
fn index_wanted<K: Owned + Key + Copy>(wanted: Jagged<K>, list: Int, edit positions: Map<K, ()>)
    fails RepeatedKey {
  require wanted.depth() >= 1, 0 <= list < wanted.shape.count_at(wanted.depth() - 1)
  proved require every earlier in 0..list { has_no_repeats(wanted.innermost(earlier)) }
  claim if fails bad { wanted.first_repeats_at(bad.path) }
  claim if succeeds {
    has_no_repeats(wanted.innermost(list)) and positions.keys() == wanted.innermost(list)
  }

  lists = wanted.shape.levels[wanted.depth() - 1]
  positions.clear()
  positions.reserve(lists.size_of(list))
  for at, key in items_of(lists, list, wanted.values) {
    invariant positions.keys() == wanted.innermost(list)[..at]
    invariant has_no_repeats(wanted.innermost(list)[..at])

    if positions.position_or_insert(key, ()) != at {
      fail RepeatedKey { path: wanted.shape.path_of(wanted.depth(), lists.offsets[list] + at) }
    }
  }
}

// Returns the bands for each list of keys, and the index among those of the one that each key lies
// in.
fn groups_for_bands<K: Ordered + Plain>(
  keys: Jagged<K>,
  bands: [(K, K)],
) -> (Jagged<(K, K)>, List<Int>) fails UnwantedKey | AmbiguousKey {
  require keys.depth() >= 1
  claim if fails UnwantedKey(bad) { is_first_in_no_band(keys, bands, bad.path) }
  claim if fails AmbiguousKey(bad) { is_first_in_several(keys, bands, bad.path) }
  claim if succeeds { are_the_bands(result.0, keys, bands) }
  claim if succeeds { is_assignment(keys, result.0, result.1, lies_in) }
  claim if succeeds {
    every key in keys.values {
      not is_in_no_band(key, bands) and not is_in_several(key, bands)
    }
  }

  lists = keys.shape.levels[keys.depth() - 1]
  var group_keys = List<(K, K)>(), offsets: List<Int> = [0], group_of = List<Int>()
  offsets.reserve(lists.list_count())
  group_of.reserve(keys.values.size)

  finder = BandFinder.new(bands)
  for list in 0..lists.list_count() {
    invariant offsets.size == list + 1 and are_offsets(offsets) and offsets[list] == group_keys.size
    invariant group_of.size == lists.offsets[list]
    invariant every done in 0..list {
      identical(group_keys[offsets[done]..offsets[done + 1]], bands)
    }

    invariant every done in 0..list {
      every item in lists.offsets[done]..lists.offsets[done + 1] {
        is_only_in(keys.values[item], bands, group_of[item] - offsets[done])
      }
    }

    invariant every done in 0..group_of.size { not is_in_several(keys.values[done], bands) }

    spec groups_before = group_of
    for item in lists.offsets[list]..lists.offsets[list + 1] {
      invariant group_of.size == item and group_of[..groups_before.size] == groups_before
      invariant every done in lists.offsets[list]..item {
        is_only_in(keys.values[done], bands, group_of[done] - group_keys.size)
      }

      invariant every done in 0..item { not is_in_several(keys.values[done], bands) }

      :only(band) = finder.find(keys.values[item]) else {
        // A key that's in no band is refused ahead of one that's in several, even if it's later.
        if keys.values.find_where(key => finder.find(key) is :no_band) is some(unwanted) {
          fail UnwantedKey { path: keys.shape.path_of(keys.depth(), unwanted) }
        }

        fail AmbiguousKey { path: keys.shape.path_of(keys.depth(), item) }
      }

      group_of.push(group_keys.size + band)
    }

    group_keys.extend(bands)
    offsets.push(group_keys.size)
  }

  (keys.with_innermost(Level(offsets), group_keys), group_of)
}

// Whether each item is given the only group in its own list that its key belongs to.
spec fn is_assignment<K: Owned, G: Owned>(
  keys: Jagged<K>,
  group_keys: Jagged<G>,
  group_of: [Int],
  belongs: fn(K, G) -> Bool,
) -> Bool {
  if keys.depth() == 0 or not group_keys.has_lists_of(keys) { return false }
  lists = keys.shape.levels[keys.depth() - 1]
  groups = group_keys.shape.levels[keys.depth() - 1]
  group_of.size == keys.values.size and every list in 0..keys.innermost_count() {
    every item in lists.offsets[list]..lists.offsets[list + 1] {
      belongs_only_to(
        keys.values[item],
        group_keys.innermost(list),
        group_of[item] - groups.offsets[list],
        belongs,
      )
    }
  }
}

// Whether a key belongs to the group at a position, and to none of the others.
spec fn belongs_only_to<K: Exact, G: Exact>(
  key: K,
  group_keys: [G],
  position: Int,
  belongs: fn(K, G) -> Bool,
) -> Bool {
  0 <= position < group_keys.size
    and belongs(key, group_keys[position])
    and every other in 0..group_keys.size {
      other == position or not belongs(key, group_keys[other])
    }
}

spec fn is_same_key<K: Exact + Equal>(key: K, group_key: K) -> Bool { key == group_key }

spec fn has_no_repeats<K: Exact + Equal>(keys: [K]) -> Bool {
  every later in 0..keys.size {
    every earlier in 0..later { keys[earlier] != keys[later] }
  }
}

// Each key where it first appears.
spec fn without_repeats<K: Exact + Equal>(keys: [K]) -> [K] {
  decreases keys.size
  claim has_no_repeats(result)

  last = keys.last() else return []
  earlier = without_repeats(keys[..keys.size - 1])
  if earlier.has(last) { earlier } else { earlier + [last] }
}

// Whether these wanted keys have a depth that suits some keys, and the same levels above their
// innermost lists.
spec fn Jagged.can_serve(self, keys: Jagged<T>) -> Bool {
  1 <= @depth() <= keys.depth()
    and every depth in 0..@depth() - 1 { @shape.levels[depth] == keys.shape.levels[depth] }
}

spec fn Jagged.repeats_nothing<T: Owned + Key>(self) -> Bool {
  @depth() >= 1 and every list in 0..@innermost_count() { has_no_repeats(@innermost(list)) }
}

// Whether the value at a path is also earlier in its list, and no value before it is.
spec fn Jagged.first_repeats_at<T: Owned + Key>(self, path: [Int]) -> Bool {
  if not (1 <= path.size == @depth()) { return false }
  list = @shape.follow(path, @depth() - 1) else return false
  at = path[@depth() - 1]
  0 <= at < @innermost(list).size
    and @innermost(list)[..at].has(@innermost(list)[at])
    and has_no_repeats(@innermost(list)[..at])
    and every earlier in 0..list { has_no_repeats(@innermost(earlier)) }
}

// The innermost list that a path leads to or passes through.
spec fn Jagged.innermost_along(self, path: [Int]) -> [T]? {
  if not (1 <= @depth() <= path.size + 1) { return none }
  @innermost(try @shape.follow(path, @depth() - 1))
}

// Whether each list of the groups' keys is the list of wanted keys that's on its path.
spec fn are_wanted<K: Owned + Key>(group_keys: Jagged<K>, wanted: Jagged<K>) -> Bool {
  every path: List<Int> {
    if group_keys.innermost_along(path) is some(list) {
      wanted.innermost_along(path) is some(served) and list == served
    }
  }
}

spec fn is_wanted<K: Owned + Key>(keys: Jagged<K>, wanted: Jagged<K>, path: [Int]) -> Bool {
  keys.value_along(path) is some(key)
    and wanted.innermost_along(path) is some(list)
    and list.has(key)
}

spec fn is_first_unwanted<K: Owned + Key>(keys: Jagged<K>, wanted: Jagged<K>, path: [Int]) -> Bool {
  path.size == keys.depth()
    and keys.shape.follow(path, path.size) is some(item)
    and not is_wanted(keys, wanted, path)
    and every other: List<Int> {
      if other.size == path.size
          and keys.shape.follow(other, path.size) is some(earlier)
          and earlier < item {
        is_wanted(keys, wanted, other)
      }
    }
}

// Whether the groups' keys have a list for each list of keys, and each is the bands, in order.
spec fn are_the_bands<K: Ordered + Plain>(
  group_keys: Jagged<(K, K)>,
  keys: Jagged<K>,
  bands: [(K, K)],
) -> Bool {
  keys.depth() >= 1
    and group_keys.has_lists_of(keys)
    and every list in 0..keys.innermost_count() { identical(group_keys.innermost(list), bands) }
}

// Whether the key at a path is in no band, and each key before it is in one at least.
spec fn is_first_in_no_band<K: Ordered + Plain>(
  keys: Jagged<K>,
  bands: [(K, K)],
  path: [Int],
) -> Bool {
  path.size == keys.depth()
    and keys.shape.follow(path, path.size) is some(item)
    and is_in_no_band(keys.values[item], bands)
    and every earlier in 0..item { not is_in_no_band(keys.values[earlier], bands) }
}

// Whether every key is in some band, and the one at a path is the first that's in several.
spec fn is_first_in_several<K: Ordered + Plain>(
  keys: Jagged<K>,
  bands: [(K, K)],
  path: [Int],
) -> Bool {
  path.size == keys.depth()
    and keys.shape.follow(path, path.size) is some(item)
    and is_in_several(keys.values[item], bands)
    and every earlier in 0..item { not is_in_several(keys.values[earlier], bands) }
    and every key in keys.values { not is_in_no_band(key, bands) }
}
