// Calls that bring lists to a size. Padding and then truncating at each depth makes an array
// rectangular.

part of jagged

// Adds copies of `fill` to the end of each innermost list that has fewer than `size` values. Longer
// lists stay as they are.
pub fn Jagged.pad_values<T: Owned + Copy>(self, size: Size, fill: T) -> Jagged<T> fails BadDepth {
  claim succeeds == (@depth() >= 1)
  claim if succeeds { result.has_lists_of(self) }
  claim if succeeds {
    every list in 0..@innermost_count() {
      is_padded(result.innermost(list), @innermost(list), size, fill)
    }
  }

  lists = @innermost_level()
  var values = List<T>(), offsets: List<Int> = [0]
  offsets.reserve(lists.list_count())
  for list in 0..lists.list_count() {
    invariant offsets.size == list + 1 and are_offsets(offsets) and offsets[list] == values.size
    invariant every done in 0..list {
      is_padded(values[offsets[done]..offsets[done + 1]], @innermost(done), size, fill)
    }

    values.extend(items_of(lists, list, @values))
    values.grow_to(offsets[list] + size, fill)
    offsets.push(values.size)
  }

  @with_innermost(Level(offsets), values)
}

spec fn is_padded<T: Exact>(padded: [T], original: [T], size: Int, fill: T) -> Bool {
  padded.size == max(original.size, size) and every at, value in padded {
    identical(value, if at < original.size { original[at] } else { fill })
  }
}

// Adds empty lists at a depth, until each list that holds them has at least `size`.
pub fn Jagged.pad_lists<T: Owned + Copy>(self, depth: Int, size: Size) -> Jagged<T> fails BadDepth {
  claim succeeds == (1 <= depth < @depth())
  claim if succeeds {
    result.is_alike_above(self, depth) and identical(result.values, @values)
  }

  claim if succeeds {
    every holder in 0..@shape.count_at(depth - 1) {
      is_padded(
        result.contents(depth - 1, holder),
        @contents(depth - 1, holder),
        size,
        Item.list([]),
      )
    }
  }

  check_depth(depth, 1, @depth() - 1)
  array = Jagged { shape: @shape.padded(depth, size), values: @values }
  proof same_items_below(array, depth + 1, self, depth + 1)
  prove every holder in 0..@shape.count_at(depth - 1) {
    is_padded(array.contents(depth - 1, holder), @contents(depth - 1, holder), size, Item.list([]))
  } by {
    padded_holder(array, self, depth, holder, size)
  }

  array
}

// Keeps only the first `size` items of each list, where the items are the lists or values at a
// depth.
pub fn Jagged.truncate<T: Owned + Copy>(self, depth: Int, size: Size) -> Jagged<T> fails BadDepth {
  claim succeeds == (1 <= depth <= @depth())
  claim if succeeds { result.is_alike_above(self, depth) }
  claim if succeeds {
    every holder in 0..@shape.count_at(depth - 1) {
      identical(result.contents(depth - 1, holder), @contents(depth - 1, holder).first_items(size))
    }
  }

  check_depth(depth, 1, @depth())
  holders = @shape.levels[depth - 1]
  var picks = Picks(holders.item_count()), offsets: List<Int> = [0]
  for holder in 0..holders.list_count() {
    invariant offsets.size == holder + 1 and are_offsets(offsets) and offsets[holder] == picks.count
    invariant every done in 0..holder {
      picks.indexes()[offsets[done]..offsets[done + 1]]
        == holders.indexes_of(done).first_items(size)
    }

    start = holders.offsets[holder]
    picks.add(Span { start, end: start + min(holders.size_of(holder), size) })
    offsets.push(picks.count)
  }

  @picked(depth, Level(offsets), picks)
}
