// Why each group holds just the items that have its key. Nothing here is compiled.

part of jagged

proof fn groups_are_in_range<K: Owned + Key>(
  keys: Jagged<K>,
  group_keys: Jagged<K>,
  group_of: [Int],
) {
  require is_assignment(keys, group_keys, group_of)
  claim every group in group_of { 0 <= group < group_keys.values.size }

  prove every item, group in group_of { 0 <= group < group_keys.values.size } by {
    list = keys.shape.levels[keys.depth() - 1].holder_of(item)
    prove has_no_repeats(group_keys.innermost(list))
  }
}

// The items that are given a group are those in its list that have its key.
proof fn members_have_key<K: Owned + Key>(
  keys: Jagged<K>,
  group_keys: Jagged<K>,
  group_of: [Int],
  list: Int,
  group: Int,
) {
  require is_assignment(keys, group_keys, group_of), 0 <= list < keys.innermost_count()

  spec lists = keys.shape.levels[keys.depth() - 1]
  spec groups = group_keys.shape.levels[keys.depth() - 1]

  require groups.offsets[list] <= group < groups.offsets[list + 1]

  claim members(group_of, group, group_of.size)
    == with_key(lists.items_of(list), keys.values, group_keys.values[group])

  start = lists.offsets[list]
  end = lists.offsets[list + 1]
  key = group_keys.values[group]
  prove every item, given in group_of {
    (given == group) == (start <= item < end and keys.values[item] == key)
  } by {
    holder = lists.holder_of(item)
    prove has_no_repeats(group_keys.innermost(holder))
    prove groups.offsets[holder] <= given < groups.offsets[holder + 1]
    if holder == list {
      prove identical(
        group_keys.innermost(list)[given - groups.offsets[list]],
        group_keys.values[given],
      )
      prove identical(group_keys.innermost(list)[group - groups.offsets[list]], key)
    }
  }

  members_in_range(group_of, group, keys.values, key, start, end, group_of.size)
}

proof fn members_in_range<K: Exact + Equal>(
  group_of: [Int],
  group: Int,
  keys: [K],
  key: K,
  start: Int,
  end: Int,
  count: Int,
) {
  require 0 <= start <= end <= keys.size, 0 <= count <= keys.size, group_of.size == keys.size
  require every item, given in group_of {
    (given == group) == (start <= item < end and keys[item] == key)
  }

  decreases count
  claim members(group_of, group, count)
    == with_key(range_list(start, max(start, min(count, end))), keys, key)

  if count > 0 {
    members_in_range(group_of, group, keys, key, start, end, count - 1)
  }
}

proof fn groups_hold_their_items<T: Owned, K: Owned + Key>(
  original: Jagged<T>,
  keys: Jagged<K>,
  group_of: [Int],
  grouped: Grouped<T, K>,
) {
  require original.can_be_grouped_by(keys), is_assignment(keys, grouped.keys, group_of)
  require grouped.has_members(original, group_of)
  claim grouped.has_groups_of(original, keys)

  depth = keys.depth()
  lists = keys.shape.levels[depth - 1]
  groups = grouped.keys.shape.levels[depth - 1]
  prove every list in 0..keys.innermost_count() {
    every at, key in keys.innermost(list) { grouped.keys.innermost(list).has(key) }
  } by {
    prove grouped.keys.innermost(list)[group_of[lists.offsets[list] + at] - groups.offsets[list]]
      == key
  }

  prove every list in 0..keys.innermost_count() {
    every group in groups.offsets[list]..groups.offsets[list + 1] {
      identical(
        grouped.array.contents(depth, group),
        original.items_at(
          depth,
          with_key(lists.items_of(list), keys.values, grouped.keys.values[group]),
        ),
      )
    }
  } by {
    members_have_key(keys, grouped.keys, group_of, list, group)
  }
}
