// Calls that put the items of each list into groups by their keys, and put them back.

part of jagged

// What grouping makes. `keys` has one key at the path of each group in `array`.
pub type Grouped<T: Owned, K: Owned> {
  pub readonly array: Jagged<T>,
  pub readonly keys: Jagged<K>,

  // At the path that each item came from, this has its index among the grouped items.
  places: Jagged<Int>,
}

// Within each list, puts the items that have equal keys into a new list, which makes the array one
// level deeper. The keys' depth says which items those are. Groups come in the order in which their
// keys first appear, and their items keep their order and all that's under them.
pub fn Jagged.group_by<T: Owned + Copy, K: Owned + Key + Copy>(
  self,
  keys: Jagged<K>,
) -> Grouped<T, K> fails BadDepth | Mismatch {
  check_depth(keys.depth(), 1, @depth())
  @check_match(keys)
  (group_keys, group_of) = groups_that_appear(keys)
  @grouped(group_keys, group_of)
}

// Groups as group_by does, but gives every list exactly the wanted groups, in the wanted order,
// even if they're empty. Each innermost list of `wanted` serves all the lists at or under its path,
// so a flat list serves them all.
pub fn Jagged.group_into<T: Owned + Copy, K: Owned + Key + Copy>(
  self,
  keys: Jagged<K>,
  wanted: Jagged<K>,
) -> Grouped<T, K> fails BadDepth | Mismatch | RepeatedKey | UnwantedKey {
  check_depth(keys.depth(), 1, @depth())
  @check_match(keys)
  check_depth(wanted.depth(), 1, keys.depth())
  if @shape.first_mismatch(wanted.shape.down_to(wanted.depth() - 1)) is some(mismatch) {
    fail mismatch
  }

  (group_keys, group_of) = groups_that_are_wanted(keys, wanted)
  @grouped(group_keys, group_of)
}

// Undoes a grouping: each item goes back to where the one in its position came from, and the
// groups' level goes. This array has to match the grouped one down to the grouped items, and may
// have any values and anything under those items.
pub fn Jagged.put_back<T: Owned + Copy, U: Owned, K: Owned>(
  self,
  grouped: Grouped<U, K>,
) -> Jagged<T> fails BadDepth | Mismatch {
  depth = grouped.keys.depth() + 1
  check_depth(@depth(), depth, @depth())
  if @shape.first_mismatch(grouped.array.shape.down_to(depth)) is some(mismatch) { fail mismatch }
  @gathered(depth, grouped.places)
}

// Returns the keys without their repeats in each list, and each key's index among those.
fn groups_that_appear<K: Owned + Key + Copy>(keys: Jagged<K>) -> (Jagged<K>, List<Int>) {
  require keys.depth() >= 1

  lists = keys.shape.levels[keys.depth() - 1]
  var group_keys = List<K>(), offsets: List<Int> = [0], group_of = List<Int>()
  offsets.reserve(lists.list_count())
  group_of.reserve(keys.values.size)

  // The lists share one map, to save allocating. Clearing it costs no more than filling it did.
  var seen = Map<K, ()>()
  for list in 0..lists.list_count() {
    seen.clear()
    for key in items_of(lists, list, keys.values) {
      group = offsets[list] + seen.position_or_insert(key, ())
      if group == group_keys.size { group_keys.push(key) }
      group_of.push(group)
    }

    offsets.push(group_keys.size)
  }

  (keys.with_innermost(Level(offsets), group_keys), group_of)
}

// Returns the wanted keys for each list of keys, and each key's index among those.
fn groups_that_are_wanted<K: Owned + Key + Copy>(
  keys: Jagged<K>,
  wanted: Jagged<K>,
) -> (Jagged<K>, List<Int>) fails RepeatedKey | UnwantedKey {
  require 1 <= wanted.depth() <= keys.depth()

  lists = keys.shape.levels[keys.depth() - 1]
  servers = wanted.shape.levels[wanted.depth() - 1]
  outer = keys.shape.down_to(keys.depth() - 1)
  var group_keys = List<K>(), offsets: List<Int> = [0], group_of = List<Int>()
  offsets.reserve(lists.list_count())
  group_of.reserve(keys.values.size)

  var positions = Map<K, ()>()
  for server in 0..servers.list_count() {
    index_wanted(wanted, server, edit positions)
    served = outer.values_under(wanted.depth() - 1, server)
    for list in served.start..served.end {
      for item in lists.offsets[list]..lists.offsets[list + 1] {
        position = positions.position(keys.values[item]) else {
          // A repeat is refused ahead of any item, even if it's in a later list.
          for later in server + 1..servers.list_count() {
            index_wanted(wanted, later, edit positions)
          }

          fail UnwantedKey { path: keys.shape.path_of(keys.depth(), item) }
        }

        group_of.push(group_keys.size + position)
      }

      group_keys.extend(items_of(servers, server, wanted.values))
      offsets.push(group_keys.size)
    }
  }

  (keys.with_innermost(Level(offsets), group_keys), group_of)
}

// Fills a map with just the keys of one innermost list, each at the position that it has there.
fn index_wanted<K: Owned + Key + Copy>(wanted: Jagged<K>, list: Int, edit positions: Map<K, ()>)
    fails RepeatedKey {
  lists = wanted.shape.levels[wanted.depth() - 1]
  positions.clear()
  positions.reserve(lists.size_of(list))
  for at, key in items_of(lists, list, wanted.values) {
    if positions.position_or_insert(key, ()) != at {
      fail RepeatedKey { path: wanted.shape.path_of(wanted.depth(), lists.offsets[list] + at) }
    }
  }
}

// Moves each item at the depth of the groups' keys into the group that has the given index.
fn Jagged.grouped<T: Owned + Copy, K: Owned>(
  self,
  take group_keys: Jagged<K>,
  take group_of: List<Int>,
) -> Grouped<T, K> {
  depth = group_keys.depth()
  Placement { groups, places, sources } = Placement(group_of, group_keys.values.size)
  members = Jagged { shape: group_keys.shape.deepened(groups), values: sources }
  Grouped {
    array: @gathered(depth, members),
    keys: group_keys,
    places: Jagged { shape: @shape.down_to(depth), values: places },
  }
}

// Returns `indexes` with each replaced by the item that has that index at a depth of this array.
fn Jagged.gathered<T: Owned + Copy>(self, depth: Int, indexes: Jagged<Int>) -> Jagged<T> {
  require 1 <= depth <= @depth(), indexes.values.size == @shape.count_at(depth)

  // Values have nothing under them to carry along, so they need no picks.
  if depth == @depth() { return indexes.map(index => @values[index]) }

  var picks = Picks(indexes.values.size)
  for index in indexes.values { picks.add(Span.one(index)) }

  moved = @picked(depth, @shape.levels[depth - 1], picks)
  Jagged { shape: indexes.shape.holding(moved.shape, depth), values: take moved.values }
}
