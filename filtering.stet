// Calls that drop items. What's kept stays in its own list, in the order that it had.

part of jagged

// Keeps the values that pass a test. Every list keeps its place, even if it ends up empty.
pub fn Jagged.filter_values<T: Owned + Copy, E>(self, keep: fn(T) -> Bool fails E) -> Jagged<T>
    fails BadDepth | E {
  claim if E is nothing { succeeds == (@depth() >= 1) }
  claim if succeeds { result.has_lists_of(self) }
  claim if E is nothing and succeeds {
    every list in 0..@innermost_count() {
      identical(result.innermost(list), @innermost(list).filter(keep))
    }
  }

  lists = @innermost_level()
  var values = List<T>(), offsets: List<Int> = [0]
  offsets.reserve(lists.list_count())
  for list in 0..lists.list_count() {
    invariant offsets.size == list + 1 and are_offsets(offsets) and offsets[list] == values.size
    invariant if E is nothing {
      every done in 0..list {
        identical(values[offsets[done]..offsets[done + 1]], @innermost(done).filter(keep))
      }
    }

    spec before = values
    for at, value in items_of(lists, list, @values) {
      invariant if E is nothing {
        identical(values, before + @innermost(list)[..at].filter(keep))
      }

      if keep(value) { values.push(value) }
    }

    offsets.push(values.size)
  }

  @with_innermost(Level(offsets), values)
}

// Keeps the lists at a depth that pass a test, with all that they hold.
pub fn Jagged.filter_lists<T: Owned + Copy, E>(
  self,
  depth: Int,
  keep: fn(ListView<T>) -> Bool fails E,
) -> Jagged<T> fails BadDepth | E {
  claim if E is nothing { succeeds == (1 <= depth < @depth()) }
  claim if E is nothing and succeeds {
    result.is_filtered_from(self, depth, @lists(depth).map(keep))
  }

  check_depth(depth, 1, @depth() - 1)
  @kept(depth, @map_views(depth, keep))
}

// Keeps the items whose paths are true in a mask. The mask's depth says which items those are.
pub fn Jagged.select<T: Owned + Copy>(self, mask: Jagged<Bool>) -> Jagged<T>
    fails BadDepth | Mismatch {
  claim succeeds == (1 <= mask.depth() <= @depth() and @shape.matches(mask.shape))
  claim if fails Mismatch(mismatch) { @shape.first_differs_at(mask.shape, mismatch) }
  claim if succeeds { result.is_filtered_from(self, mask.depth(), mask.values) }

  check_depth(mask.depth(), 1, @depth())
  @check_match(mask)
  @kept(mask.depth(), mask.values)
}

fn Jagged.kept<T: Owned + Copy>(self, depth: Int, is_kept: [Bool]) -> Jagged<T> {
  require 1 <= depth <= @depth(), is_kept.size == @shape.count_at(depth)
  claim result.is_filtered_from(self, depth, is_kept)

  holders = @shape.levels[depth - 1]
  var picks = Picks(holders.item_count()), offsets: List<Int> = [0]
  for holder in 0..holders.list_count() {
    invariant offsets.size == holder + 1 and are_offsets(offsets) and offsets[holder] == picks.count
    invariant every done in 0..holder {
      picks.indexes()[offsets[done]..offsets[done + 1]]
        == flagged(holders.indexes_of(done), is_kept)
    }

    spec before = picks.indexes()
    for item in holders.offsets[holder]..holders.offsets[holder + 1] {
      invariant picks.indexes()
        == before + flagged(range_list(holders.offsets[holder], item), is_kept)

      if is_kept[item] { picks.add(Span.one(item)) }
    }

    offsets.push(picks.count)
  }

  @picked(depth, Level(offsets), picks)
}

// Whether each list that held items at a depth is still in its place, and has just those whose
// flags are true, whole and in their order.
spec fn Jagged.is_filtered_from(self, original: Jagged<T>, depth: Int, is_kept: [Bool]) -> Bool {
  @is_alike_above(original, depth) and every holder in 0..original.shape.count_at(depth - 1) {
    identical(
      @contents(depth - 1, holder),
      original.items_at(
        depth,
        flagged(original.shape.levels[depth - 1].indexes_of(holder), is_kept),
      ),
    )
  }
}

spec fn flagged(indexes: [Int], flags: [Bool]) -> [Int] {
  claim every index in result { indexes.has(index) }

  indexes.filter(index => flags.get(index) == true)
}
