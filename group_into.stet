// Grouping into the keys that the caller wants.

part of jagged

// Groups as group_by does, but gives every list exactly the wanted groups, in the wanted order,
// even if they're empty. Each innermost list of `wanted` serves all the lists at or under its path,
// so a flat list serves them all.
pub fn Jagged.group_into<T: Owned + Copy, K: Owned + Key + Copy>(
  self,
  keys: Jagged<K>,
  wanted: Jagged<K>,
) -> Grouped<T, K> fails BadDepth | Mismatch | RepeatedKey | UnwantedKey {
  spec shapes_suit = @can_be_grouped_by(keys) and wanted.can_serve(keys)

  claim (fails BadDepth or fails Mismatch) == not shapes_suit
  claim if fails Mismatch(mismatch) {
    if @shape.matches(keys.shape) {
      wanted.depth() >= 1
        and @shape.first_differs_at(wanted.shape.down_to(wanted.depth() - 1), mismatch)
    } else {
      @shape.first_differs_at(keys.shape, mismatch)
    }
  }

  claim if fails RepeatedKey(bad) { wanted.first_repeats_at(bad.path) }
  claim if fails UnwantedKey(bad) {
    wanted.repeats_nothing() and is_first_unwanted(keys, wanted, bad.path)
  }

  claim if succeeds { wanted.repeats_nothing() and are_wanted(result.keys, wanted) }
  claim if succeeds { result.keys.repeats_nothing() }
  claim if succeeds {
    result.has_groups_of(self, keys, is_same_key) and result.leads_back_to(self)
  }

  check_depth(keys.depth(), 1, @depth())
  @check_match(keys)
  check_depth(wanted.depth(), 1, keys.depth())
  if @shape.first_mismatch(wanted.shape.down_to(wanted.depth() - 1)) is some(mismatch) {
    fail mismatch
  }

  served = keys.shape.items_by_ancestor(wanted.depth() - 1, keys.depth() - 1)
  (group_keys, group_of) = groups_that_are_wanted(keys, wanted, served)
  proof members_belong(keys, group_keys, group_of, is_same_key)
  @grouped(group_keys, group_of)
}

// Returns the wanted keys for each list of keys, and each key's index among those. `served` shares
// out the lists of keys among the lists of wanted keys.
fn groups_that_are_wanted<K: Owned + Key + Copy>(
  keys: Jagged<K>,
  wanted: Jagged<K>,
  served: Level,
) -> (Jagged<K>, List<Int>) fails RepeatedKey | UnwantedKey {
  proved require follows_paths(served, keys, wanted)
  claim if fails RepeatedKey(bad) { wanted.first_repeats_at(bad.path) }
  claim if fails UnwantedKey(bad) {
    wanted.repeats_nothing() and is_first_unwanted(keys, wanted, bad.path)
  }

  claim if succeeds { wanted.repeats_nothing() and are_wanted(result.0, wanted) }
  claim if succeeds {
    result.0.repeats_nothing() and is_assignment(keys, result.0, result.1, is_same_key)
  }

  lists = keys.shape.levels[keys.depth() - 1]
  servers = wanted.shape.levels[wanted.depth() - 1]
  var group_keys = List<K>(), offsets: List<Int> = [0], group_of = List<Int>()
  offsets.reserve(lists.list_count())
  group_of.reserve(keys.values.size)

  var positions = Map<K, ()>()
  for server in 0..servers.list_count() {
    invariant every done in 0..server { has_no_repeats(wanted.innermost(done)) }
    invariant is_served_up_to(served.offsets[server], wanted, served, group_keys, offsets)
    invariant is_assigned_up_to(served.offsets[server], keys, group_keys, offsets, group_of)

    index_wanted(wanted, server, edit positions)
    for list in served.offsets[server]..served.offsets[server + 1] {
      invariant is_served_up_to(list, wanted, served, group_keys, offsets)
      invariant is_assigned_up_to(list, keys, group_keys, offsets, group_of)

      prove served.holder_of(list) == server
      spec groups_before = group_of
      for item in lists.offsets[list]..lists.offsets[list + 1] {
        invariant group_of.size == item and group_of[..groups_before.size] == groups_before
        invariant every done in lists.offsets[list]..item {
          0 <= group_of[done] - group_keys.size < wanted.innermost(server).size
            and wanted.innermost(server)[group_of[done] - group_keys.size] == keys.values[done]
        }

        position = positions.position(keys.values[item]) else {
          // A repeat is refused ahead of any item, even if it's in a later list.
          for later in server + 1..servers.list_count() {
            invariant every done in 0..later { has_no_repeats(wanted.innermost(done)) }

            index_wanted(wanted, later, edit positions)
          }

          path = keys.shape.path_of(keys.depth(), item)
          proof earlier_lists_are_wanted(
            list, keys, wanted, served, group_keys, offsets, groups_before,
          )
          prove every done in lists.offsets[list]..=item { lists.holder_of(done) == list }
          proof first_unwanted_by_paths(keys, wanted, served, path, item)
          fail UnwantedKey { path }
        }

        group_of.push(group_keys.size + position)
      }

      group_keys.extend(items_of(servers, server, wanted.values))
      offsets.push(group_keys.size)
    }
  }

  groups = keys.with_innermost(Level(offsets), group_keys)
  proof wanted_by_paths(keys, wanted, served, groups)
  (groups, group_of)
}

// Fills a map with just the keys of one innermost list, each at the position that it has there.
fn index_wanted<K: Owned + Key + Copy>(wanted: Jagged<K>, list: Int, edit positions: Map<K, ()>)
    fails RepeatedKey {
  require wanted.depth() >= 1, 0 <= list < wanted.shape.count_at(wanted.depth() - 1)
  proved require every earlier in 0..list { has_no_repeats(wanted.innermost(earlier)) }
  claim if fails bad { wanted.first_repeats_at(bad.path) }
  claim if succeeds {
    has_no_repeats(wanted.innermost(list)) and positions.keys() == wanted.innermost(list)
  }

  lists = wanted.shape.levels[wanted.depth() - 1]
  positions.clear()
  positions.reserve(lists.size_of(list))
  for at, key in items_of(lists, list, wanted.values) {
    invariant positions.keys() == wanted.innermost(list)[..at]
    invariant has_no_repeats(wanted.innermost(list)[..at])

    if positions.position_or_insert(key, ()) != at {
      fail RepeatedKey { path: wanted.shape.path_of(wanted.depth(), lists.offsets[list] + at) }
    }
  }
}

// Whether these wanted keys have a depth that suits some keys, and the same levels above their
// innermost lists.
spec fn Jagged.can_serve(self, keys: Jagged<T>) -> Bool {
  1 <= @depth() <= keys.depth()
    and every depth in 0..@depth() - 1 { @shape.levels[depth] == keys.shape.levels[depth] }
}

// Whether the value at a path is also earlier in its list, and no value before it is.
spec fn Jagged.first_repeats_at<T: Owned + Key>(self, path: [Int]) -> Bool {
  if not (1 <= path.size == @depth()) { return false }
  list = @shape.follow(path, @depth() - 1) else return false
  at = path[@depth() - 1]
  0 <= at < @innermost(list).size
    and @innermost(list)[..at].has(@innermost(list)[at])
    and has_no_repeats(@innermost(list)[..at])
    and every earlier in 0..list { has_no_repeats(@innermost(earlier)) }
}

// The innermost list that a path leads to or passes through.
spec fn Jagged.innermost_along(self, path: [Int]) -> [T]? {
  if not (1 <= @depth() <= path.size + 1) { return none }
  @innermost(try @shape.follow(path, @depth() - 1))
}

// Whether each list of the groups' keys is the list of wanted keys that's on its path.
spec fn are_wanted<K: Owned + Key>(group_keys: Jagged<K>, wanted: Jagged<K>) -> Bool {
  every path: List<Int> {
    if group_keys.innermost_along(path) is some(list) {
      wanted.innermost_along(path) is some(served) and list == served
    }
  }
}

spec fn is_wanted<K: Owned + Key>(keys: Jagged<K>, wanted: Jagged<K>, path: [Int]) -> Bool {
  keys.value_along(path) is some(key)
    and wanted.innermost_along(path) is some(list)
    and list.has(key)
}

spec fn is_first_unwanted<K: Owned + Key>(keys: Jagged<K>, wanted: Jagged<K>, path: [Int]) -> Bool {
  keys.index_at(path) is some(item)
    and not is_wanted(keys, wanted, path)
    and every other: List<Int> {
      if keys.index_at(other) is some(earlier) and earlier < item { is_wanted(keys, wanted, other) }
    }
}
