// Calls that reorder the items within each list. All are stable, whichever way they sort.

part of jagged

pub type Order = ascending | descending

// Sorts the values in each innermost list.
pub fn Jagged.sort_values<T: Owned + Copy + Ordered>(self, order: Order = :ascending) -> Jagged<T>
    fails BadDepth {
  claim succeeds == (@depth() >= 1)
  claim if succeeds { result.shape == @shape }
  claim if succeeds {
    every list in 0..@innermost_count() {
      is_sorted_from(result.innermost(list), @innermost(list), value => value, order)
    }
  }

  @sort_values_by(value => value, order)
}

// Sorts the values in each innermost list by a key.
pub fn Jagged.sort_values_by<T: Owned + Copy, K: Ordered, E>(
  self,
  key: fn(T) -> K fails E,
  order: Order = :ascending,
) -> Jagged<T> fails BadDepth | E {
  claim if E is nothing { succeeds == (@depth() >= 1) }
  claim if succeeds { result.shape == @shape }
  claim if succeeds {
    every list in 0..@innermost_count() { is_permutation(result.innermost(list), @innermost(list)) }
  }

  claim if E is nothing and succeeds {
    every list in 0..@innermost_count() {
      is_sorted_from(result.innermost(list), @innermost(list), key, order)
    }
  }

  var values = copy @values
  sort_each(@innermost_level(), edit values, key, order)
  Jagged { shape: @shape, values }
}

// Sorts the lists at a depth by a key, within the lists that hold them. Each takes its contents
// along.
pub fn Jagged.sort_lists_by<T: Owned + Copy, K: Ordered + Copy, E>(
  self,
  depth: Int,
  key: fn(ListView<T>) -> K fails E,
  order: Order = :ascending,
) -> Jagged<T> fails BadDepth | E {
  claim if E is nothing { succeeds == (1 <= depth < @depth()) }
  claim if succeeds { result.is_alike_above(self, depth) }
  claim if succeeds {
    every holder in 0..@shape.count_at(depth - 1) {
      is_permutation(result.contents(depth - 1, holder), @contents(depth - 1, holder))
    }
  }

  claim if E is nothing and succeeds {
    result.is_sorted_by_keys(
      self,
      depth,
      @lists(depth).map(list => Keyed { key: key(list), index: list.index }),
      order,
    )
  }

  check_depth(depth, 1, @depth() - 1)
  @sorted_by_keys(
    depth,
    @map_views(depth, list => Keyed { key: key(list), index: list.index }),
    order,
  )
}

// Moves the lists at a depth into the order of their keys, which are given in reading order.
fn Jagged.sorted_by_keys<T: Owned + Copy, K: Ordered + Copy>(
  self,
  depth: Int,
  take keyed: List<Keyed<K>>,
  order: Order,
) -> Jagged<T> {
  require 1 <= depth < @depth(), keyed.size == @shape.count_at(depth)
  require every at, list in keyed { list.index == at }
  claim result.is_sorted_by_keys(self, depth, old keyed, order)
  claim every holder in 0..@shape.count_at(depth - 1) {
    is_permutation(result.contents(depth - 1, holder), @contents(depth - 1, holder))
  }

  holders = @shape.levels[depth - 1]
  sort_each(holders, edit keyed, list => list.key, order)

  // The sort only moved each key within its holder, so every index is still a list's.
  prove every at, list in keyed { 0 <= list.index < keyed.size } by {
    holder = holders.holder_of(at)
    prove items_of(holders, holder, keyed)[at - holders.offsets[holder]] == list
  }

  var picks = Picks(keyed.size)
  for at, list in keyed {
    invariant picks.indexes() == keyed[..at].map(done => done.index)

    picks.add(Span.one(list.index))
  }

  array = @picked(depth, holders, picks)
  prove every holder in 0..holders.list_count() {
    is_permutation(array.contents(depth - 1, holder), @contents(depth - 1, holder))
  } by {
    lists_follow_their_keys(
      @items(depth),
      array.items(depth),
      keyed,
      old keyed,
      holders.offsets[holder],
      holders.offsets[holder + 1],
    )
  }

  prove is_arranged_by(array.items(depth), @items(depth), keyed)
  array
}

// A list's key, and its index before the sort.
data Keyed<K> { key: K, index: Int }

// Sorts the items within each of a level's lists.
fn sort_each<T: Any, K: Ordered, E>(
  lists: Level,
  edit items: [T],
  key: fn(T) -> K fails E,
  order: Order,
) fails E {
  require items.size == lists.item_count()
  claim if succeeds {
    every list in 0..lists.list_count() {
      is_permutation(items_of(lists, list, items), items_of(lists, list, old items))
    }
  }

  claim if E is nothing {
    every list in 0..lists.list_count() {
      is_sorted_from(items_of(lists, list, items), items_of(lists, list, old items), key, order)
    }
  }

  for list in 0..lists.list_count() {
    invariant identical(items[lists.offsets[list]..], (old items)[lists.offsets[list]..])

    // This is for a key that can fail, which only an importer passes.
    invariant every done in 0..list {
      is_permutation(items_of(lists, done, items), items_of(lists, done, old items))
    }

    // The lists that are done stay sorted, since each sort touches only its own list.
    invariant if E is nothing {
      every done in 0..list {
        is_sorted_from(items_of(lists, done, items), items_of(lists, done, old items), key, order)
      }
    }

    start = lists.offsets[list]
    end = lists.offsets[list + 1]
    sort_in_order(edit items[start..end], key, order)
  }
}

fn sort_in_order<T: Any, K: Ordered, E>(edit items: [T], key: fn(T) -> K fails E, order: Order)
    fails E {
  claim if succeeds { is_permutation(items, old items) }
  claim if E is nothing { is_sorted_from(items, old items, key, order) }

  // Reversing before the sort as well as after it leaves ties in the order that they had.
  if order is :descending { items.reverse() }
  spec unsorted = items
  items.sort_by(key)
  spec ascending = items
  prove if E is nothing { keeps_equal_keys(ascending, unsorted, key) } by {
    sorting_keeps_equal_keys(ascending, unsorted, key)
  }

  if order is :descending { items.reverse() }
  prove if E is nothing and order is :descending { keeps_equal_keys(items, old items, key) } by {
    reversing_keeps_equal_keys(ascending, old items, key)
  }
}

// Whether `items` is what a stable sort makes of `original`.
spec fn is_sorted_from<T: Exact, K: Ordered>(
  items: [T],
  original: [T],
  key: fn(T) -> K,
  order: Order,
) -> Bool {
  is_permutation(items, original)
    and is_in_order(items, key, order)
    and keeps_equal_keys(items, original, key)
}

// Whether no item's key belongs before that of an earlier item.
spec fn is_in_order<T: Exact, K: Ordered>(items: [T], key: fn(T) -> K, order: Order) -> Bool {
  every later in 0..items.size {
    every earlier in 0..later {
      match order {
        :ascending => not (key(items[later]) < key(items[earlier]))
        :descending => not (key(items[later]) > key(items[earlier]))
      }
    }
  }
}

// Whether the items that share a key are in the order that they had.
spec fn keeps_equal_keys<T: Exact, K: Ordered>(items: [T], original: [T], key: fn(T) -> K) -> Bool {
  every shared: K {
    identical(
      items.filter(item => key(item) == shared),
      original.filter(item => key(item) == shared),
    )
  }
}

// Whether the lists at a depth have moved just as their keys do, if those are sorted within each
// list that holds them.
spec fn Jagged.is_sorted_by_keys<T: Owned, K: Ordered>(
  self,
  original: Jagged<T>,
  depth: Int,
  keys: [Keyed<K>],
  order: Order,
) -> Bool {
  if not @is_alike_above(original, depth) { return false }
  holders = original.shape.levels[depth - 1]
  @shape.levels[depth - 1] == holders
    and keys.size == holders.item_count()
    and any sorted: List<Keyed<K>> {
      is_arranged_by(@items(depth), original.items(depth), sorted)
        and sorted.size == keys.size
        and every holder in 0..holders.list_count() {
          is_sorted_from(
            items_of(holders, holder, sorted),
            items_of(holders, holder, keys),
            list => list.key,
            order,
          )
        }
    }
}

// Whether each item is the original that its key came from.
spec fn is_arranged_by<T: Exact, K>(items: [T], original: [T], keys: [Keyed<K>]) -> Bool {
  items.size == keys.size and every at, keyed in keys {
    0 <= keyed.index < original.size and identical(items[at], original[keyed.index])
  }
}
