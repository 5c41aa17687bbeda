// Which groups each list gets, and which of those each key belongs to.

part of jagged

// Returns the keys without their repeats in each list, and each key's index among those.
fn groups_that_appear<K: Owned + Key + Copy>(keys: Jagged<K>) -> (Jagged<K>, List<Int>) {
  require keys.depth() >= 1
  claim is_assignment(keys, result.0, result.1)
  claim every list in 0..keys.innermost_count() {
    result.0.innermost(list) == without_repeats(keys.innermost(list))
  }

  lists = keys.shape.levels[keys.depth() - 1]
  var group_keys = List<K>(), offsets: List<Int> = [0], group_of = List<Int>()
  offsets.reserve(lists.list_count())
  group_of.reserve(keys.values.size)

  // The lists share one map, to save allocating. Clearing it costs no more than filling it did.
  var seen = Map<K, ()>()
  for list in 0..lists.list_count() {
    invariant offsets.size == list + 1 and are_offsets(offsets) and offsets[list] == group_keys.size
    invariant group_of.size == lists.offsets[list]
    invariant every done in 0..list {
      group_keys[offsets[done]..offsets[done + 1]] == without_repeats(keys.innermost(done))
    }

    invariant every done in 0..list {
      every item in lists.offsets[done]..lists.offsets[done + 1] {
        offsets[done] <= group_of[item] < offsets[done + 1]
          and group_keys[group_of[item]] == keys.values[item]
      }
    }

    spec keys_before = group_keys
    spec groups_before = group_of
    seen.clear()
    for at, key in items_of(lists, list, keys.values) {
      invariant seen.keys() == without_repeats(keys.innermost(list)[..at])
      invariant group_keys == keys_before + seen.keys()
      invariant group_of.size == lists.offsets[list] + at
      invariant group_of[..groups_before.size] == groups_before
      invariant every item in lists.offsets[list]..group_of.size {
        offsets[list] <= group_of[item] < group_keys.size
          and group_keys[group_of[item]] == keys.values[item]
      }

      group = offsets[list] + seen.position_or_insert(key, ())
      if group == group_keys.size { group_keys.push(key) }
      group_of.push(group)
    }

    offsets.push(group_keys.size)
  }

  (keys.with_innermost(Level(offsets), group_keys), group_of)
}

// Returns the wanted keys for each list of keys, and each key's index among those.
fn groups_that_are_wanted<K: Owned + Key + Copy>(
  keys: Jagged<K>,
  wanted: Jagged<K>,
) -> (Jagged<K>, List<Int>) fails RepeatedKey | UnwantedKey {
  require 1 <= wanted.depth() <= keys.depth()

  lists = keys.shape.levels[keys.depth() - 1]
  servers = wanted.shape.levels[wanted.depth() - 1]
  outer = keys.shape.down_to(keys.depth() - 1)
  var group_keys = List<K>(), offsets: List<Int> = [0], group_of = List<Int>()
  offsets.reserve(lists.list_count())
  group_of.reserve(keys.values.size)

  var positions = Map<K, ()>()
  for server in 0..servers.list_count() {
    index_wanted(wanted, server, edit positions)
    served = outer.values_under(wanted.depth() - 1, server)
    for list in served.start..served.end {
      for item in lists.offsets[list]..lists.offsets[list + 1] {
        position = positions.position(keys.values[item]) else {
          // A repeat is refused ahead of any item, even if it's in a later list.
          for later in server + 1..servers.list_count() {
            index_wanted(wanted, later, edit positions)
          }

          fail UnwantedKey { path: keys.shape.path_of(keys.depth(), item) }
        }

        group_of.push(group_keys.size + position)
      }

      group_keys.extend(items_of(servers, server, wanted.values))
      offsets.push(group_keys.size)
    }
  }

  (keys.with_innermost(Level(offsets), group_keys), group_of)
}

// Fills a map with just the keys of one innermost list, each at the position that it has there.
fn index_wanted<K: Owned + Key + Copy>(wanted: Jagged<K>, list: Int, edit positions: Map<K, ()>)
    fails RepeatedKey {
  lists = wanted.shape.levels[wanted.depth() - 1]
  positions.clear()
  positions.reserve(lists.size_of(list))
  for at, key in items_of(lists, list, wanted.values) {
    if positions.position_or_insert(key, ()) != at {
      fail RepeatedKey { path: wanted.shape.path_of(wanted.depth(), lists.offsets[list] + at) }
    }
  }
}

// Whether each list's groups have different keys, and each item is given the one with its key.
spec fn is_assignment<K: Owned + Key>(
  keys: Jagged<K>,
  group_keys: Jagged<K>,
  group_of: [Int],
) -> Bool {
  if keys.depth() == 0 or not group_keys.has_lists_of(keys) { return false }
  lists = keys.shape.levels[keys.depth() - 1]
  groups = group_keys.shape.levels[keys.depth() - 1]
  group_of.size == keys.values.size and every list in 0..keys.innermost_count() {
    has_no_repeats(group_keys.innermost(list))
      and every item in lists.offsets[list]..lists.offsets[list + 1] {
        groups.offsets[list] <= group_of[item] < groups.offsets[list + 1]
          and group_keys.values[group_of[item]] == keys.values[item]
      }
  }
}

spec fn has_no_repeats<K: Exact + Equal>(keys: [K]) -> Bool {
  every later in 0..keys.size {
    every earlier in 0..later { keys[earlier] != keys[later] }
  }
}

// Each key where it first appears.
spec fn without_repeats<K: Exact + Equal>(keys: [K]) -> [K] {
  decreases keys.size
  claim has_no_repeats(result)

  last = keys.last() else return []
  earlier = without_repeats(keys[..keys.size - 1])
  if earlier.has(last) { earlier } else { earlier + [last] }
}
