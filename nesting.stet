// Calls that remove or add a level of lists, and leave the values as they are.

part of jagged

// Replaces each list at a depth by its contents, which makes the array one level shallower.
pub fn Jagged.flatten<T: Owned + Copy>(self, depth: Int) -> Jagged<T> fails BadDepth {
  claim succeeds == (1 <= depth < @depth())
  claim if succeeds {
    result.depth() == @depth() - 1 and identical(result.values, @values)
  }

  // The items that were two levels down from a list are now directly in it.
  claim if succeeds {
    result.shape.levels[..depth - 1] == @shape.levels[..depth - 1]
  }

  claim if succeeds {
    every holder in 0..@shape.count_at(depth - 1) {
      identical(
        result.contents(depth - 1, holder),
        @items_at(depth + 1, @shape.indexes_under(depth - 1, [holder], depth + 1)),
      )
    }
  }

  check_depth(depth, 1, @depth() - 1)
  array = Jagged { shape: @shape.flattened(depth), values: @values }
  proof same_items_below(array, depth, self, depth + 1)
  prove every holder in 0..@shape.count_at(depth - 1) {
    identical(
      array.contents(depth - 1, holder),
      @items_at(depth + 1, @shape.indexes_under(depth - 1, [holder], depth + 1)),
    )
  } by {
    holders = @shape.levels[depth - 1]
    prove @shape.indexes_under(depth - 1, [holder], depth) == [] + holders.indexes_of(holder)
    indexes_of_span(@shape.levels[depth], [], holders.offsets[holder], holders.offsets[holder + 1])
  }

  array
}

// Replaces each list at a depth by the number of items that are directly in it.
pub fn Jagged.counts(self, depth: Int) -> Jagged<Int> fails BadDepth {
  claim succeeds == (0 <= depth < @depth())
  claim if succeeds { result.shape.levels == @shape.levels[..depth] }
  claim if succeeds {
    every list, count in result.values { count == @contents(depth, list).size }
  }

  check_depth(depth, 0, @depth() - 1)
  Jagged { shape: @shape.down_to(depth), values: @shape.levels[depth].sizes() }
}

// Puts the items at the depth of `counts` into new lists of those sizes, which makes the array one
// level deeper. This undoes flatten: array.flatten(depth).regroup(array.counts(depth)) is array.
//
// A group can't reach across two lists, so each list of counts has to add up to the size of the
// list at the same path here. If it doesn't, the Mismatch has that sum as its right size.
pub fn Jagged.regroup<T: Owned + Copy>(self, counts: Jagged<Int>) -> Jagged<T>
    fails BadDepth | BadCount | Mismatch {
  claim if fails BadCount(bad) {
    counts.get(bad.path) == bad.count
      and counts.shape.follow(bad.path, bad.path.size) is some(at)
      and is_first_bad_size(counts.values, at)
  }

  check_depth(counts.depth(), 1, @depth())
  Jagged { shape: @shape.regrouped(counts.shape, counts.values), values: @values }
}
