// Calls that reorder the items within each list. All are stable, whichever way they sort.

part of jagged

pub type Order = ascending | descending

// Sorts the values in each innermost list.
pub fn Jagged.sort_values<T: Owned + Copy + Ordered>(self, order: Order = :ascending) -> Jagged<T>
    fails BadDepth {
  claim succeeds == (@depth() >= 1)
  claim if succeeds { result.shape == @shape }
  claim if succeeds {
    every list in 0..@innermost_count() { is_permutation(result.innermost(list), @innermost(list)) }
  }

  @sort_values_by(value => value, order)
}

// Sorts the values in each innermost list by a key.
pub fn Jagged.sort_values_by<T: Owned + Copy, K: Ordered, E>(
  self,
  key: fn(T) -> K fails E,
  order: Order = :ascending,
) -> Jagged<T> fails BadDepth | E {
  claim if E is nothing { succeeds == (@depth() >= 1) }
  claim if succeeds { result.shape == @shape }
  claim if succeeds {
    every list in 0..@innermost_count() { is_permutation(result.innermost(list), @innermost(list)) }
  }

  var values = copy @values
  sort_each(@innermost_level(), edit values, key, order)
  Jagged { shape: @shape, values }
}

// Sorts the lists at a depth by a key, within the lists that hold them. Each takes its contents
// along.
pub fn Jagged.sort_lists_by<T: Owned + Copy, K: Ordered + Copy, E>(
  self,
  depth: Int,
  key: fn(ListView<T>) -> K fails E,
  order: Order = :ascending,
) -> Jagged<T> fails BadDepth | E {
  claim if E is nothing { succeeds == (1 <= depth < @depth()) }

  check_depth(depth, 1, @depth() - 1)
  holders = @shape.levels[depth - 1]
  keys = @map_views(depth, key)
  var indexes = List.filled_by(keys.size, index => index)
  sort_each(holders, edit indexes, index => keys[index], order)

  var picks = Picks(indexes.size)
  for index in indexes { picks.add(Span.one(index)) }
  @picked(depth, holders, picks)
}

// Sorts the items within each of a level's lists.
fn sort_each<T: Owned, K: Ordered, E>(
  lists: Level,
  edit items: [T],
  key: fn(T) -> K fails E,
  order: Order,
) fails E {
  require items.size == lists.item_count()
  claim if succeeds {
    every list in 0..lists.list_count() {
      is_permutation(items_of(lists, list, items), items_of(lists, list, old items))
    }
  }

  for list in 0..lists.list_count() {
    start = lists.offsets[list]
    end = lists.offsets[list + 1]
    sort_in_order(edit items[start..end], key, order)
  }
}

fn sort_in_order<T: Owned, K: Ordered, E>(edit items: [T], key: fn(T) -> K fails E, order: Order)
    fails E {
  claim if succeeds { is_permutation(items, old items) }

  // Reversing before the sort as well as after it leaves ties in the order that they had.
  if order is :descending { items.reverse() }
  items.sort_by(key)
  if order is :descending { items.reverse() }
}
