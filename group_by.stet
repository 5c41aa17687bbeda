// Grouping by the keys that appear in each list.

part of jagged

// Within each list, puts the items that have equal keys into a new list, which makes the array one
// level deeper. The keys' depth says which items those are. Groups come in the order in which their
// keys first appear, and their items keep their order and all that's under them.
pub fn Jagged.group_by<T: Owned + Copy, K: Owned + Key + Copy>(
  self,
  keys: Jagged<K>,
) -> Grouped<T, K> fails BadDepth | Mismatch {
  claim succeeds == @can_be_grouped_by(keys)
  claim if fails Mismatch(mismatch) { @shape.first_differs_at(keys.shape, mismatch) }
  claim if succeeds { result.keys.repeats_nothing() }
  claim if succeeds {
    result.has_groups_of(self, keys, is_same_key) and result.leads_back_to(self)
  }

  claim if succeeds {
    every list in 0..keys.innermost_count() {
      result.keys.innermost(list) == without_repeats(keys.innermost(list))
    }
  }

  check_depth(keys.depth(), 1, @depth())
  @check_match(keys)
  assignment = groups_that_appear(keys)
  proof members_belong(keys, assignment, is_same_key)
  @grouped(keys.depth(), assignment)
}

// Gives each list a group for each of its keys, without their repeats.
fn groups_that_appear<K: Owned + Key + Copy>(keys: Jagged<K>) -> Assignment<K> {
  require keys.depth() >= 1
  claim result.covers(keys, keys.innermost_count(), is_same_key)
  claim every list in 0..keys.innermost_count() {
    result.keys_of(list) == without_repeats(keys.innermost(list))
  }

  lists = keys.shape.levels[keys.depth() - 1]
  var assignment = Assignment<K>.new(lists)

  // The lists share one map, to save allocating. Clearing it costs no more than filling it did.
  var seen = Map<K, ()>()
  for list in 0..lists.list_count() {
    invariant assignment.covers(keys, list, is_same_key)
    invariant every done in 0..list {
      assignment.keys_of(done) == without_repeats(keys.innermost(done))
    }

    spec before = assignment
    first_group = assignment.group_keys.size
    seen.clear()
    for at, key in items_of(lists, list, keys.values) {
      invariant seen.keys() == without_repeats(keys.innermost(list)[..at])
      invariant assignment.group_keys == before.group_keys + seen.keys()
      invariant assignment.offsets == before.offsets
      invariant assignment.is_partway(before, keys.innermost(list)[..at], seen.keys(), is_same_key)

      group = first_group + seen.position_or_insert(key, ())
      if group == assignment.group_keys.size { assignment.group_keys.push(key) }
      assignment.group_of.push(group)
    }

    assignment.offsets.push(assignment.group_keys.size)
  }

  assignment
}

// Each key where it first appears.
spec fn without_repeats<K: Exact + Equal>(keys: [K]) -> [K] {
  decreases keys.size
  claim has_no_repeats(result)

  last = keys.last() else return []
  earlier = without_repeats(keys[..keys.size - 1])
  if earlier.has(last) { earlier } else { earlier + [last] }
}

// group_into shares the definitions from here on.

spec fn is_same_key<K: Exact + Equal>(key: K, group_key: K) -> Bool { key == group_key }

spec fn has_no_repeats<K: Exact + Equal>(keys: [K]) -> Bool {
  every later in 0..keys.size {
    every earlier in 0..later { keys[earlier] != keys[later] }
  }
}

spec fn Jagged.repeats_nothing<T: Owned + Key>(self) -> Bool {
  @depth() >= 1 and every list in 0..@innermost_count() { has_no_repeats(@innermost(list)) }
}
