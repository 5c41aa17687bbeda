// Moves items into their groups, and puts them back. Which groups those are is chosen in
// group_by.stet, group_into.stet or group_into_bands.stet.

part of jagged

// What grouping makes. `keys` has one key at the path of each group in `array`.
pub type Grouped<T: Owned, K: Owned> {
  pub readonly array: Jagged<T>,
  pub readonly keys: Jagged<K>,

  // At the path that each item came from, this has its index among the grouped items.
  places: Jagged<Int>,
}
  claim 1 <= @keys.depth() < @array.depth() and @array.shape.matches(@keys.shape)
  claim @places.depth() == @keys.depth()
    and @places.values.size == @array.shape.count_at(@keys.depth() + 1)
    and every place in @places.values { 0 <= place < @places.values.size }

// Undoes a grouping: each item goes back to where the one in its position came from, and the
// groups' level goes. This array has to match the grouped one down to the grouped items, and may
// have any values and anything under those items.
pub fn Jagged.put_back<T: Owned + Copy, U: Owned, K: Owned>(
  self,
  grouped: Grouped<U, K>,
) -> Jagged<T> fails BadDepth | Mismatch {
  spec item_depth = grouped.keys.depth() + 1

  claim succeeds
    == (@depth() >= item_depth
      and @shape.levels[..item_depth] == grouped.array.shape.levels[..item_depth])
  claim if fails Mismatch(mismatch) {
    @shape.first_differs_at(grouped.array.shape.down_to(item_depth), mismatch)
  }

  claim if succeeds { result.is_gathered_from(self, item_depth, grouped.places) }

  depth = grouped.keys.depth() + 1
  check_depth(@depth(), depth, @depth())
  if @shape.first_mismatch(grouped.array.shape.down_to(depth)) is some(mismatch) { fail mismatch }
  @gathered(depth, grouped.places)
}

// Moves each item at a depth into the group that it's been assigned.
fn Jagged.grouped<T: Owned + Copy, K: Owned>(
  self,
  depth: Int,
  take assignment: Assignment<K>,
) -> Grouped<T, K> {
  proved require 1 <= depth <= @depth() and assignment.has_lists(@shape.count_at(depth - 1))
  proved require assignment.group_of.size == @shape.count_at(depth)
  proved require every group in assignment.group_of { 0 <= group < assignment.group_keys.size }
  claim result.keys.depth() == depth
    and result.keys.shape.levels[..depth - 1] == @shape.levels[..depth - 1]
  claim result.keys.shape.levels[depth - 1].offsets == (old assignment).offsets
  claim identical(result.keys.values, (old assignment).group_keys)
  claim result.has_members(self, (old assignment).group_of) and result.leads_back_to(self)

  Assignment { group_keys, offsets, group_of } = take assignment
  keys = Jagged { shape: @shape.down_to(depth - 1).deepened(Level(offsets)), values: group_keys }
  Placement { groups, places, sources } = Placement(group_of, keys.values.size)
  indexes = Jagged { shape: keys.shape.deepened(groups), values: sources }
  Grouped {
    array: @gathered(depth, indexes),
    keys,
    places: Jagged { shape: @shape.down_to(depth), values: places },
  }
}

// Returns `indexes` with each replaced by the item that has that index at a depth of this array.
fn Jagged.gathered<T: Owned + Copy>(self, depth: Int, indexes: Jagged<Int>) -> Jagged<T> {
  require 1 <= depth <= @depth(), indexes.values.size == @shape.count_at(depth)
  proved require every index in indexes.values { 0 <= index < indexes.values.size }
  claim result.is_gathered_from(self, depth, indexes)

  // Values have nothing under them to carry along, so they need no picks.
  if depth == @depth() { return indexes.map(index => @values[index]) }

  var picks = Picks(indexes.values.size)
  for at, index in indexes.values {
    invariant picks.indexes() == indexes.values[..at]

    picks.add(Span.one(index))
  }

  moved = @picked(depth, @shape.levels[depth - 1], picks)
  spec whole = moved
  array = Jagged { shape: indexes.shape.holding(moved.shape, depth), values: take moved.values }
  proof same_items_below(array, indexes.depth(), whole, depth)
  array
}

spec fn Jagged.can_be_grouped_by<T: Owned, K: Owned>(self, keys: Jagged<K>) -> Bool {
  1 <= keys.depth() <= @depth() and @shape.matches(keys.shape)
}

// Whether each list of the original has become groups, each of its items belongs to one of those,
// and each group has just that list's items that belong to it, whole and in order. `belongs` takes
// an item's key and a group's, and is all that differs between grouping by keys and by bands.
spec fn Grouped.has_groups_of<T: Owned, K: Owned, ItemKey: Owned>(
  self,
  original: Jagged<T>,
  keys: Jagged<ItemKey>,
  belongs: fn(ItemKey, K) -> Bool,
) -> Bool {
  require original.can_be_grouped_by(keys)

  depth = keys.depth()
  lists = keys.shape.levels[depth - 1]
  groups = @keys.shape.levels[@keys.depth() - 1]
  @array.depth() == original.depth() + 1
    and @keys.has_lists_of(keys)
    and every list in 0..keys.innermost_count() {
      (every key in keys.innermost(list) {
        any group_key in @keys.innermost(list) { belongs(key, group_key) }
      })
        and every group in groups.offsets[list]..groups.offsets[list + 1] {
          identical(
            @array.contents(depth, group),
            original.items_at(
              depth,
              belonging(lists.indexes_of(list), keys.values, @keys.values[group], belongs),
            ),
          )
        }
    }
}

// Whether each group has just the items that were given its index, whole and in order.
spec fn Grouped.has_members(self, original: Jagged<T>, group_of: [Int]) -> Bool {
  depth = @keys.depth()
  @array.depth() == original.depth() + 1
    and group_of.size == original.shape.count_at(depth)
    and every group in 0..@keys.values.size {
      identical(
        @array.contents(depth, group),
        original.items_at(depth, members(group_of, group, group_of.size)),
      )
    }
}

// Whether the places have the original's paths, and each leads to the item that was at its path.
spec fn Grouped.leads_back_to(self, original: Jagged<T>) -> Bool {
  depth = @keys.depth()
  @array.depth() == original.depth() + 1
    and @places.shape.levels == original.shape.levels[..depth]
    and identical(@array.items_at(depth + 1, @places.values), original.items(depth))
}

// Whether this is `indexes` with each replaced by that item at a depth of the source, whole.
spec fn Jagged.is_gathered_from(self, source: Jagged<T>, depth: Int, indexes: Jagged<Int>) -> Bool {
  0 <= depth <= source.depth()
    and @depth() == indexes.depth() + source.depth() - depth
    and @shape.levels[..indexes.depth()] == indexes.shape.levels
    and every index in indexes.values { 0 <= index < source.shape.count_at(depth) }
    and identical(@items(indexes.depth()), source.items_at(depth, indexes.values))
}

// Those of some indexes at which the key belongs to a group.
spec fn belonging<K: Exact, G: Exact>(
  indexes: [Int],
  keys: [K],
  group_key: G,
  belongs: fn(K, G) -> Bool,
) -> [Int] {
  claim every index in result { indexes.has(index) }

  indexes.filter(index => 0 <= index < keys.size and belongs(keys[index], group_key))
}
