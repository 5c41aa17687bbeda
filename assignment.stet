// What the three ways of choosing groups have in common.

part of jagged

// Whether each item is given the only group in its own list that its key belongs to.
spec fn is_assignment<K: Owned, G: Owned>(
  keys: Jagged<K>,
  group_keys: Jagged<G>,
  group_of: [Int],
  belongs: fn(K, G) -> Bool,
) -> Bool {
  if keys.depth() == 0 or not group_keys.has_lists_of(keys) { return false }
  lists = keys.shape.levels[keys.depth() - 1]
  groups = group_keys.shape.levels[keys.depth() - 1]
  group_of.size == keys.values.size and every list in 0..keys.innermost_count() {
    every item in lists.offsets[list]..lists.offsets[list + 1] {
      belongs_only_to(
        keys.values[item],
        group_keys.innermost(list),
        group_of[item] - groups.offsets[list],
        belongs,
      )
    }
  }
}

// Whether a key belongs to the group at a position, and to none of the others.
spec fn belongs_only_to<K: Exact, G: Exact>(
  key: K,
  group_keys: [G],
  position: Int,
  belongs: fn(K, G) -> Bool,
) -> Bool {
  0 <= position < group_keys.size
    and belongs(key, group_keys[position])
    and every other in 0..group_keys.size {
      other == position or not belongs(key, group_keys[other])
    }
}
