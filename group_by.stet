// Grouping by the keys that appear in each list.

part of jagged

// Within each list, puts the items that have equal keys into a new list, which makes the array one
// level deeper. The keys' depth says which items those are. Groups come in the order in which their
// keys first appear, and their items keep their order and all that's under them.
pub fn Jagged.group_by<T: Owned + Copy, K: Owned + Key + Copy>(
  self,
  keys: Jagged<K>,
) -> Grouped<T, K> fails BadDepth | Mismatch {
  claim succeeds == @can_be_grouped_by(keys)
  claim if fails Mismatch(mismatch) { @shape.first_differs_at(keys.shape, mismatch) }
  claim if succeeds { result.keys.repeats_nothing() }
  claim if succeeds {
    result.has_groups_of(self, keys, is_same_key) and result.leads_back_to(self)
  }

  claim if succeeds {
    every list in 0..keys.innermost_count() {
      result.keys.innermost(list) == without_repeats(keys.innermost(list))
    }
  }

  check_depth(keys.depth(), 1, @depth())
  @check_match(keys)
  (group_keys, group_of) = groups_that_appear(keys)
  proof members_belong(keys, group_keys, group_of, is_same_key)
  @grouped(group_keys, group_of)
}

// Returns the keys without their repeats in each list, and each key's index among those.
fn groups_that_appear<K: Owned + Key + Copy>(keys: Jagged<K>) -> (Jagged<K>, List<Int>) {
  require keys.depth() >= 1
  claim is_assignment(keys, result.0, result.1, is_same_key)
  claim every list in 0..keys.innermost_count() {
    result.0.innermost(list) == without_repeats(keys.innermost(list))
  }

  lists = keys.shape.levels[keys.depth() - 1]
  var group_keys = List<K>(), offsets: List<Int> = [0], group_of = List<Int>()
  offsets.reserve(lists.list_count())
  group_of.reserve(keys.values.size)

  // The lists share one map, to save allocating. Clearing it costs no more than filling it did.
  var seen = Map<K, ()>()
  for list in 0..lists.list_count() {
    invariant offsets.size == list + 1 and are_offsets(offsets) and offsets[list] == group_keys.size
    invariant group_of.size == lists.offsets[list]
    invariant every done in 0..list {
      group_keys[offsets[done]..offsets[done + 1]] == without_repeats(keys.innermost(done))
    }

    invariant every done in 0..list {
      every item in lists.offsets[done]..lists.offsets[done + 1] {
        offsets[done] <= group_of[item] < offsets[done + 1]
          and group_keys[group_of[item]] == keys.values[item]
      }
    }

    spec keys_before = group_keys
    spec groups_before = group_of
    seen.clear()
    for at, key in items_of(lists, list, keys.values) {
      invariant seen.keys() == without_repeats(keys.innermost(list)[..at])
      invariant group_keys == keys_before + seen.keys()
      invariant group_of.size == lists.offsets[list] + at
      invariant group_of[..groups_before.size] == groups_before
      invariant every item in lists.offsets[list]..group_of.size {
        offsets[list] <= group_of[item] < group_keys.size
          and group_keys[group_of[item]] == keys.values[item]
      }

      group = offsets[list] + seen.position_or_insert(key, ())
      if group == group_keys.size { group_keys.push(key) }
      group_of.push(group)
    }

    offsets.push(group_keys.size)
  }

  (keys.with_innermost(Level(offsets), group_keys), group_of)
}

// Each key where it first appears.
spec fn without_repeats<K: Exact + Equal>(keys: [K]) -> [K] {
  decreases keys.size
  claim has_no_repeats(result)

  last = keys.last() else return []
  earlier = without_repeats(keys[..keys.size - 1])
  if earlier.has(last) { earlier } else { earlier + [last] }
}

// group_into shares the definitions from here on.

spec fn is_same_key<K: Exact + Equal>(key: K, group_key: K) -> Bool { key == group_key }

spec fn has_no_repeats<K: Exact + Equal>(keys: [K]) -> Bool {
  every later in 0..keys.size {
    every earlier in 0..later { keys[earlier] != keys[later] }
  }
}

spec fn Jagged.repeats_nothing<T: Owned + Key>(self) -> Bool {
  @depth() >= 1 and every list in 0..@innermost_count() { has_no_repeats(@innermost(list)) }
}
