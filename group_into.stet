// Grouping into the keys that the caller wants.

part of jagged

// Groups as group_by does, but gives every list exactly the wanted groups, in the wanted order,
// even if they're empty. Each innermost list of `wanted` serves all the lists at or under its path,
// so a flat list serves them all.
pub fn Jagged.group_into<T: Owned + Copy, K: Owned + Key + Copy>(
  self,
  keys: Jagged<K>,
  wanted: Jagged<K>,
) -> Grouped<T, K> fails BadDepth | Mismatch | RepeatedKey | UnwantedKey {
  spec shapes_suit = @can_be_grouped_by(keys) and wanted.can_serve(keys)

  claim (fails BadDepth or fails Mismatch) == not shapes_suit
  claim if fails Mismatch(mismatch) {
    if @shape.matches(keys.shape) {
      wanted.depth() >= 1
        and @shape.first_differs_at(wanted.shape.down_to(wanted.depth() - 1), mismatch)
    } else {
      @shape.first_differs_at(keys.shape, mismatch)
    }
  }

  claim if fails RepeatedKey(bad) { wanted.first_repeats_at(bad.path) }
  claim if fails UnwantedKey(bad) {
    wanted.repeats_nothing() and is_first_unwanted(keys, wanted, bad.path)
  }

  claim if succeeds { wanted.repeats_nothing() and are_wanted(result.keys, wanted) }
  claim if succeeds { result.keys.repeats_nothing() }
  claim if succeeds {
    result.has_groups_of(self, keys, is_same_key) and result.leads_back_to(self)
  }

  check_depth(keys.depth(), 1, @depth())
  @check_match(keys)
  check_depth(wanted.depth(), 1, keys.depth())
  if @shape.first_mismatch(wanted.shape.down_to(wanted.depth() - 1)) is some(mismatch) {
    fail mismatch
  }

  served = keys.shape.items_by_ancestor(wanted.depth() - 1, keys.depth() - 1)
  assignment = groups_that_are_wanted(keys, wanted, served)
  proof members_belong(keys, assignment, is_same_key)
  grouped = @grouped(keys.depth(), assignment)
  proof wanted_by_paths(keys, wanted, served, grouped.keys)
  grouped
}

// Gives each list a group for each key that's wanted for it. `served` shares out the lists of keys
// among the lists of wanted keys.
fn groups_that_are_wanted<K: Owned + Key + Copy>(
  keys: Jagged<K>,
  wanted: Jagged<K>,
  served: Level,
) -> Assignment<K> fails RepeatedKey | UnwantedKey {
  proved require follows_paths(served, keys, wanted)
  claim if fails RepeatedKey(bad) { wanted.first_repeats_at(bad.path) }
  claim if fails UnwantedKey(bad) {
    wanted.repeats_nothing() and is_first_unwanted(keys, wanted, bad.path)
  }

  claim if succeeds {
    wanted.repeats_nothing() and result.serves(keys, keys.innermost_count(), wanted, served)
  }

  var assignment = Assignment<K>.new(keys.shape.levels[keys.depth() - 1])
  var positions = Map<K, ()>(), unwanted: Int? = none

  // A repeat is refused at once, but an item only once every list has been checked for repeats.
  for wanted_list in 0..served.list_count() {
    invariant every done in 0..wanted_list { has_no_repeats(wanted.innermost(done)) }
    invariant if unwanted is some(item) {
      is_first_unserved(keys, wanted, served, item)
    } else {
      assignment.serves(keys, served.offsets[wanted_list], wanted, served)
    }

    index_wanted(wanted, wanted_list, edit positions)
    if unwanted is none {
      unwanted = assignment.serve(keys, wanted, served, wanted_list, positions)
    }
  }

  if unwanted is some(item) {
    path = keys.shape.path_of(keys.depth(), item)
    proof first_unwanted_by_paths(keys, wanted, served, path, item)
    fail UnwantedKey { path }
  }

  assignment
}

// Gives one list of wanted keys to each list that it serves. If it comes to an item whose key isn't
// among them, it stops and returns that item's index.
fn Assignment.serve<G: Owned + Key + Copy>(
  edit self,
  keys: Jagged<G>,
  wanted: Jagged<G>,
  served: Level,
  wanted_list: Int,
  positions: Map<G, ()>,
) -> Int? {
  proved require follows_paths(served, keys, wanted) and 0 <= wanted_list < served.list_count()
  proved require @serves(keys, served.offsets[wanted_list], wanted, served)
  proved require positions.keys() == wanted.innermost(wanted_list)
  claim if result is some(item) {
    is_first_unserved(keys, wanted, served, item)
  } else {
    @serves(keys, served.offsets[wanted_list + 1], wanted, served)
  }

  lists = keys.shape.levels[keys.depth() - 1]
  wanted_keys = items_of(wanted.shape.levels[wanted.depth() - 1], wanted_list, wanted.values)
  for list in served.offsets[wanted_list]..served.offsets[wanted_list + 1] {
    invariant @serves(keys, list, wanted, served)

    prove served.holder_of(list) == wanted_list
    spec before = self
    first_group = @group_keys.size
    for at, key in items_of(lists, list, keys.values) {
      invariant @is_partway(before, keys.innermost(list)[..at], wanted_keys, is_same_key)

      position = positions.position(key) else {
        proof earlier_lists_are_wanted(before, keys, list, wanted, served)
        prove every done in lists.offsets[list]..=@group_of.size { lists.holder_of(done) == list }
        return @group_of.size
      }

      @group_of.push(first_group + position)
    }

    @group_keys.extend(wanted_keys)
    @offsets.push(@group_keys.size)
  }

  none
}

// Fills a map with just the keys of one innermost list, each at the position that it has there.
fn index_wanted<K: Owned + Key + Copy>(wanted: Jagged<K>, list: Int, edit positions: Map<K, ()>)
    fails RepeatedKey {
  require wanted.depth() >= 1, 0 <= list < wanted.shape.count_at(wanted.depth() - 1)
  proved require every earlier in 0..list { has_no_repeats(wanted.innermost(earlier)) }
  claim if fails bad { wanted.first_repeats_at(bad.path) }
  claim if succeeds {
    has_no_repeats(wanted.innermost(list)) and positions.keys() == wanted.innermost(list)
  }

  lists = wanted.shape.levels[wanted.depth() - 1]
  positions.clear()
  positions.reserve(lists.size_of(list))
  for at, key in items_of(lists, list, wanted.values) {
    invariant positions.keys() == wanted.innermost(list)[..at]
    invariant has_no_repeats(wanted.innermost(list)[..at])

    if positions.position_or_insert(key, ()) != at {
      fail RepeatedKey { path: wanted.shape.path_of(wanted.depth(), lists.offsets[list] + at) }
    }
  }
}

// Whether these wanted keys have a depth that suits some keys, and the same levels above their
// innermost lists.
spec fn Jagged.can_serve(self, keys: Jagged<T>) -> Bool {
  1 <= @depth() <= keys.depth()
    and every depth in 0..@depth() - 1 { @shape.levels[depth] == keys.shape.levels[depth] }
}

// Whether the value at a path is also earlier in its list, and no value before it is.
spec fn Jagged.first_repeats_at<T: Owned + Key>(self, path: [Int]) -> Bool {
  if not (1 <= path.size == @depth()) { return false }
  list = @shape.follow(path, @depth() - 1) else return false
  at = path[@depth() - 1]
  0 <= at < @innermost(list).size
    and @innermost(list)[..at].has(@innermost(list)[at])
    and has_no_repeats(@innermost(list)[..at])
    and every earlier in 0..list { has_no_repeats(@innermost(earlier)) }
}

// The innermost list that a path leads to or passes through.
spec fn Jagged.innermost_along(self, path: [Int]) -> [T]? {
  if not (1 <= @depth() <= path.size + 1) { return none }
  @innermost(try @shape.follow(path, @depth() - 1))
}

// Whether each list of the groups' keys is the list of wanted keys that's on its path.
spec fn are_wanted<K: Owned + Key>(group_keys: Jagged<K>, wanted: Jagged<K>) -> Bool {
  every path: List<Int> {
    if group_keys.innermost_along(path) is some(list) {
      wanted.innermost_along(path) is some(served) and list == served
    }
  }
}

spec fn is_wanted<K: Owned + Key>(keys: Jagged<K>, wanted: Jagged<K>, path: [Int]) -> Bool {
  keys.value_along(path) is some(key)
    and wanted.innermost_along(path) is some(list)
    and list.has(key)
}

spec fn is_first_unwanted<K: Owned + Key>(keys: Jagged<K>, wanted: Jagged<K>, path: [Int]) -> Bool {
  keys.index_at(path) is some(item)
    and not is_wanted(keys, wanted, path)
    and every other: List<Int> {
      if keys.index_at(other) is some(earlier) and earlier < item { is_wanted(keys, wanted, other) }
    }
}
