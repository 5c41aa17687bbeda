// Why each group holds just the items that belong to it, whether that's by key or by band. Nothing
// here is compiled.

part of jagged

// This joins what a way of choosing groups claims to what `grouped` needs and claims.
proof fn members_belong<K: Owned, G: Owned>(
  keys: Jagged<K>,
  assignment: Assignment<G>,
  belongs: fn(K, G) -> Bool,
) {
  require keys.depth() >= 1, assignment.covers(keys, keys.innermost_count(), belongs)

  spec lists = keys.shape.levels[keys.depth() - 1]
  spec group_of = assignment.group_of

  claim every group in group_of { 0 <= group < assignment.group_keys.size }
  claim every list in 0..keys.innermost_count() {
    every key in keys.innermost(list) {
      any group_key in assignment.keys_of(list) { belongs(key, group_key) }
    }
  }

  claim every list in 0..keys.innermost_count() {
    every group in assignment.offsets[list]..assignment.offsets[list + 1] {
      members(group_of, group, group_of.size)
        == belonging(lists.indexes_of(list), keys.values, assignment.group_keys[group], belongs)
    }
  } by {
    members_of_group(keys, assignment, belongs, list, group)
  }

  prove every item, group in group_of { 0 <= group < assignment.group_keys.size } by {
    list = lists.holder_of(item)
    prove belongs_only_to(
      keys.values[item],
      assignment.keys_of(list),
      group - assignment.offsets[list],
      belongs,
    )
  }
}

// The items that are given a group are those in its list that belong to it.
proof fn members_of_group<K: Owned, G: Owned>(
  keys: Jagged<K>,
  assignment: Assignment<G>,
  belongs: fn(K, G) -> Bool,
  list: Int,
  group: Int,
) {
  require keys.depth() >= 1, assignment.covers(keys, keys.innermost_count(), belongs)
  require 0 <= list < keys.innermost_count()
  require assignment.offsets[list] <= group < assignment.offsets[list + 1]

  spec lists = keys.shape.levels[keys.depth() - 1]
  spec group_of = assignment.group_of

  claim members(group_of, group, group_of.size)
    == belonging(lists.indexes_of(list), keys.values, assignment.group_keys[group], belongs)

  start = lists.offsets[list]
  end = lists.offsets[list + 1]
  group_key = assignment.group_keys[group]
  prove identical(assignment.keys_of(list)[group - assignment.offsets[list]], group_key)
  prove every item, given in group_of {
    (given == group) == (start <= item < end and belongs(keys.values[item], group_key))
  } by {
    holder = lists.holder_of(item)
    prove belongs_only_to(
      keys.values[item],
      assignment.keys_of(holder),
      given - assignment.offsets[holder],
      belongs,
    )
  }

  members_in_range(group_of, group, keys.values, group_key, belongs, start, end, group_of.size)
}

proof fn members_in_range<K: Exact, G: Exact>(
  group_of: [Int],
  group: Int,
  keys: [K],
  group_key: G,
  belongs: fn(K, G) -> Bool,
  start: Int,
  end: Int,
  count: Int,
) {
  require 0 <= start <= end <= keys.size, 0 <= count <= keys.size, group_of.size == keys.size
  require every item, given in group_of {
    (given == group) == (start <= item < end and belongs(keys[item], group_key))
  }

  decreases count
  claim members(group_of, group, count)
    == belonging(range_list(start, max(start, min(count, end))), keys, group_key, belongs)

  if count > 0 {
    members_in_range(group_of, group, keys, group_key, belongs, start, end, count - 1)
  }
}
