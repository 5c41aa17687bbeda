// Which groups each list gets, and which of those each item goes in. Each way of grouping fills in
// an Assignment, a list at a time, and hands it to `grouped`.

part of jagged

// List i has the groups from offsets[i] up to offsets[i + 1], and item i goes in group group_of[i].
data Assignment<G: Owned> { group_keys: List<G>, offsets: List<Int>, group_of: List<Int> }

// Returns an assignment that covers none of a level's lists yet, and has room for them all.
fn Assignment.new(lists: Level) -> Assignment<G> {
  var offsets: List<Int> = [0], group_of = List<Int>()
  offsets.reserve(lists.list_count())
  group_of.reserve(lists.item_count())
  Assignment { group_keys: [], offsets, group_of }
}

// Whether just the first `count` lists of keys have their groups, and each of their items is given
// the only group in its own list that its key belongs to.
spec fn Assignment.covers<G: Owned, K: Owned>(
  self,
  keys: Jagged<K>,
  count: Int,
  belongs: fn(K, G) -> Bool,
) -> Bool {
  if keys.depth() == 0 or not (0 <= count <= keys.innermost_count()) { return false }
  lists = keys.shape.levels[keys.depth() - 1]
  @has_lists(count) and @group_of.size == lists.offsets[count] and every list in 0..count {
    every item in lists.offsets[list]..lists.offsets[list + 1] {
      belongs_only_to(keys.values[item], @keys_of(list), @group_of[item] - @offsets[list], belongs)
    }
  }
}

// Whether the groups are shared out among exactly `count` lists.
spec fn Assignment.has_lists(self, count: Int) -> Bool {
  @offsets.size == count + 1 and are_offsets(@offsets) and @offsets[count] == @group_keys.size
}

// The keys of one list's groups.
spec fn Assignment.keys_of(self, list: Int) -> [G] {
  require 0 <= list < @offsets.size - 1,
    0 <= @offsets[list] <= @offsets[list + 1] <= @group_keys.size

  @group_keys[@offsets[list]..@offsets[list + 1]]
}

// Whether a key belongs to the group at a position, and to none of the others.
spec fn belongs_only_to<K: Exact, G: Exact>(
  key: K,
  group_keys: [G],
  position: Int,
  belongs: fn(K, G) -> Bool,
) -> Bool {
  0 <= position < group_keys.size
    and belongs(key, group_keys[position])
    and every other in 0..group_keys.size {
      other == position or not belongs(key, group_keys[other])
    }
}

// Whether this has got partway through the list that comes after those in `before`. That list's
// groups have `group_keys`, and its first items, whose keys are `keys`, have been given theirs.
spec fn Assignment.is_partway<G: Owned, K: Exact>(
  self,
  before: Assignment<G>,
  keys: [K],
  group_keys: [G],
  belongs: fn(K, G) -> Bool,
) -> Bool {
  start = before.group_of.size
  @group_of.size == start + keys.size
    and @group_of[..start] == before.group_of
    and every at, key in keys {
      belongs_only_to(key, group_keys, @group_of[start + at] - before.group_keys.size, belongs)
    }
}
