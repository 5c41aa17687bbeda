// Why each list gets the wanted keys that are on its path. The code goes by indexes, and its claims
// by paths. Nothing here is compiled.

part of jagged

// Whether `served` gives each list of keys to the list of wanted keys that's on its path.
spec fn follows_paths<K: Owned>(served: Level, keys: Jagged<K>, wanted: Jagged<K>) -> Bool {
  wanted.can_serve(keys) and keys.shape.is_by_ancestor(served, wanted.depth() - 1, keys.depth() - 1)
}

// Whether just the first `count` lists are covered, each by the wanted keys that serve it.
spec fn Assignment.serves<G: Owned + Key>(
  self,
  keys: Jagged<G>,
  count: Int,
  wanted: Jagged<G>,
  served: Level,
) -> Bool {
  follows_paths(served, keys, wanted)
    and @covers(keys, count, is_same_key)
    and every list in 0..count { @keys_of(list) == wanted.innermost(served.holder_of(list)) }
}

// Whether an item's key is among those that `served` gives to its list.
spec fn is_served<K: Owned + Key>(
  keys: Jagged<K>,
  wanted: Jagged<K>,
  served: Level,
  item: Int,
) -> Bool {
  keys.depth() >= 1
    and wanted.depth() >= 1
    and served.list_count() == wanted.innermost_count()
    and served.item_count() == keys.innermost_count()
    and 0 <= item < keys.values.size
    and wanted.innermost(served.holder_of(keys.shape.levels[keys.depth() - 1].holder_of(item)))
      .has(keys.values[item])
}

spec fn is_first_unserved<K: Owned + Key>(
  keys: Jagged<K>,
  wanted: Jagged<K>,
  served: Level,
  item: Int,
) -> Bool {
  0 <= item < keys.values.size
    and not is_served(keys, wanted, served, item)
    and every earlier in 0..item { is_served(keys, wanted, served, earlier) }
}

proof fn earlier_lists_are_wanted<K: Owned + Key>(
  assignment: Assignment<K>,
  keys: Jagged<K>,
  count: Int,
  wanted: Jagged<K>,
  served: Level,
) {
  require assignment.serves(keys, count, wanted, served)
  claim every item in 0..assignment.group_of.size { is_served(keys, wanted, served, item) }

  // Each item's group is one of its list's wanted keys, and has the item's key.
  prove every item, group in assignment.group_of { is_served(keys, wanted, served, item) } by {
    list = keys.shape.levels[keys.depth() - 1].holder_of(item)
    prove wanted.innermost(served.holder_of(list))[group - assignment.offsets[list]]
      == keys.values[item]
  }
}

proof fn wanted_list_is_on_path<K: Owned>(
  keys: Jagged<K>,
  wanted: Jagged<K>,
  served: Level,
  path: [Int],
  list: Int,
) {
  require follows_paths(served, keys, wanted), path.size >= keys.depth() - 1
  require keys.shape.follow(path, keys.depth() - 1) == list
  claim wanted.shape.follow(path, wanted.depth() - 1) == served.holder_of(list)

  alike_paths(keys.shape, wanted.shape, path, wanted.depth() - 1)
  ancestor_is_on_path(keys.shape, path, list, wanted.depth() - 1, keys.depth() - 1)
}

proof fn served_is_wanted<K: Owned + Key>(
  keys: Jagged<K>,
  wanted: Jagged<K>,
  served: Level,
  path: [Int],
  item: Int,
) {
  require follows_paths(served, keys, wanted), path.size == keys.depth()
  require keys.shape.follow(path, keys.depth()) == item
  claim is_wanted(keys, wanted, path) == is_served(keys, wanted, served, item)

  list = keys.shape.levels[keys.depth() - 1].holder_of(item)
  wanted_list_is_on_path(keys, wanted, served, path, list)
}

proof fn first_unwanted_by_paths<K: Owned + Key>(
  keys: Jagged<K>,
  wanted: Jagged<K>,
  served: Level,
  path: [Int],
  item: Int,
) {
  require follows_paths(served, keys, wanted), path.size == keys.depth()
  require keys.shape.follow(path, keys.depth()) == item,
    is_first_unserved(keys, wanted, served, item)
  claim is_first_unwanted(keys, wanted, path)

  served_is_wanted(keys, wanted, served, path, item)

  // An earlier path leads to an earlier index, which was served.
  prove every other: List<Int> {
    if keys.index_at(other) is some(earlier) and earlier < item { is_wanted(keys, wanted, other) }
  } by {
    if keys.index_at(other) is some(index) { served_is_wanted(keys, wanted, served, other, index) }
  }
}

proof fn wanted_by_paths<K: Owned + Key>(
  keys: Jagged<K>,
  wanted: Jagged<K>,
  served: Level,
  groups: Jagged<K>,
) {
  require follows_paths(served, keys, wanted), groups.has_lists_of(keys), wanted.repeats_nothing()
  require every list in 0..keys.innermost_count() {
    groups.innermost(list) == wanted.innermost(served.holder_of(list))
  }

  claim are_wanted(groups, wanted) and groups.repeats_nothing()

  prove every path: List<Int> {
    if groups.innermost_along(path) is some(list) {
      wanted.innermost_along(path) is some(serving) and list == serving
    }
  } by {
    alike_paths(keys.shape, groups.shape, path, keys.depth() - 1)
    if keys.shape.follow(path, keys.depth() - 1) is some(index) {
      wanted_list_is_on_path(keys, wanted, served, path, index)
    }
  }
}
