// Why a sort leaves equal keys in their order, whichever way it goes. Nothing here is compiled.

part of jagged

// The indexes of the first `count` keys, in the order that a stable sort leaves them.
spec fn ranking<K: Ordered>(keys: [K], count: Int) -> [Int] {
  require 0 <= count <= keys.size
  decreases count
  claim result.size == count
  claim every index in result { 0 <= index < count }
  claim every index in 0..count { result.count_of(index) == 1 }
  claim every j in 0..count {
    every i in 0..j {
      keys[result[i]] < keys[result[j]]
        or (keys[result[i]] == keys[result[j]] and result[i] < result[j])
    }
  }

  if count == 0 { return [] }
  rest = ranking(keys, count - 1)
  at = rest.find_where(index => keys[count - 1] < keys[index]) else rest.size
  rest[..at] + [count - 1] + rest[at..]
}

// std says that a sort is stable without saying where each item came from. But there's only one
// stable order, so that has to be the ranking.
proof fn sorting_keeps_equal_keys<T: Exact, K: Ordered>(
  items: [T],
  original: [T],
  key: fn(T) -> K,
) {
  require items.sorted((a, b) => key(a) < key(b))
  require keeps_ties(items, original, (a, b) => key(a) < key(b))
  claim keeps_equal_keys(items, original, key)

  sources = ranking(original.map(key), original.size)

  ranked = sources.map(source => original[source])
  keeps_ties_by_indexes(ranked, original, sources, (a, b) => key(a) < key(b))
  stable_sorts_agree(items, ranked, original, (a, b) => key(a) < key(b))
  prove every shared: K {
    identical(
      ranked.filter(item => key(item) == shared),
      original.filter(item => key(item) == shared),
    )
  } by {
    filter_ignores_other_moves(original, sources, item => key(item) == shared)
  }
}

// Reordering a list doesn't change what a filter keeps, if those items don't pass one another.
proof fn filter_ignores_other_moves<T: Exact>(original: [T], sources: [Int], keep: fn(T) -> Bool) {
  require every source in sources { 0 <= source < original.size }
  require every source in 0..original.size { sources.count_of(source) == 1 }
  require every j in 0..sources.size {
    every i in 0..j {
      if keep(original[sources[i]]) and keep(original[sources[j]]) { sources[i] < sources[j] }
    }
  }

  claim identical(sources.map(source => original[source]).filter(keep), original.filter(keep))

  // The places that the kept items came from rise in both orders, so they are the same list.
  all = range_list(0, original.size)
  moved = sources.filter(source => is_kept(original, source, keep))
  unmoved = all.filter(source => is_kept(original, source, keep))
  prove every source in 0..original.size {
    all[source] == source and all.has(source) and sources.has(source)
  }

  prove every source in moved { unmoved.has(source) }
  filter_rises(sources, source => is_kept(original, source, keep))
  same_members_sorted(moved, unmoved, (a, b) => a < b)
  prove identical(all.map(source => original[source]), original)
  filter_by_sources(original, sources, keep)
}

spec fn is_kept<T: Exact>(original: [T], source: Int, keep: fn(T) -> Bool) -> Bool {
  0 <= source < original.size and keep(original[source])
}

proof fn filter_rises(numbers: [Int], keep: fn(Int) -> Bool) {
  require every j in 0..numbers.size {
    every i in 0..j {
      if keep(numbers[i]) and keep(numbers[j]) { numbers[i] < numbers[j] }
    }
  }

  decreases numbers.size
  claim numbers.filter(keep).strictly_sorted((a, b) => a < b)

  if numbers.last() is some(last) {
    rest = numbers[..numbers.size - 1]
    filter_rises(rest, keep)
  }
}

proof fn filter_by_sources<T: Exact>(original: [T], sources: [Int], keep: fn(T) -> Bool) {
  require every source in sources { 0 <= source < original.size }
  claim identical(
    sources.map(source => original[source]).filter(keep),
    sources.filter(source => is_kept(original, source, keep)).map(source => original[source]),
  )
}

// A descending sort reverses its items, sorts them and reverses them again.
proof fn reversing_keeps_equal_keys<T: Exact, K: Ordered>(
  items: [T],
  original: [T],
  key: fn(T) -> K,
) {
  require keeps_equal_keys(items, original.reversed(), key)
  claim keeps_equal_keys(items.reversed(), original, key)

  prove every shared: K {
    identical(
      items.reversed().filter(item => key(item) == shared),
      original.filter(item => key(item) == shared),
    )
  } by {
    filter_reversed(items, item => key(item) == shared)
  }
}

proof fn filter_reversed<T: Exact>(items: [T], keep: fn(T) -> Bool) {
  decreases items.size
  claim identical(items.reversed().filter(keep), items.filter(keep).reversed())

  if items.size > 0 { filter_reversed(items[1..], keep) }
}
