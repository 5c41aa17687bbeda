// Why a list that's picked, moved or padded keeps all that's under it. Nothing here is compiled.

part of jagged

// The values were picked correctly, and each level above them has the right sizes. So going up from
// the values, each level's items are right too.
proof fn picked_items_are_whole<T: Owned>(
  source: Jagged<T>,
  picked: Jagged<T>,
  depth: Int,
  indexes: [Int],
  at: Int,
) {
  spec deepest = source.depth()

  require 0 <= depth <= at <= deepest, picked.depth() == deepest
  require every index in indexes { 0 <= index < source.shape.count_at(depth) }
  require picked.values.size == source.shape.indexes_under(depth, indexes, deepest).size
  require every place, index in source.shape.indexes_under(depth, indexes, deepest) {
    0 <= index < source.values.size and identical(picked.values[place], source.values[index])
  }

  require every below in depth..deepest {
    has_sizes(
      picked.shape.levels[below].offsets,
      source.shape.levels[below],
      source.shape.indexes_under(depth, indexes, below),
    )
  }

  decreases deepest - at

  claim identical(
    picked.items(at),
    source.items_at(at, source.shape.indexes_under(depth, indexes, at)),
  )

  if at < deepest {
    picked_items_are_whole(source, picked, depth, indexes, at + 1)
    picked_lists_are_whole(source, picked, at, source.shape.indexes_under(depth, indexes, at))
  }
}

proof fn picked_lists_are_whole<T: Owned>(
  source: Jagged<T>,
  picked: Jagged<T>,
  depth: Int,
  lists: [Int],
) {
  require 0 <= depth < source.depth(), picked.depth() == source.depth()
  require has_sizes(picked.shape.levels[depth].offsets, source.shape.levels[depth], lists)
  require identical(
    picked.items(depth + 1),
    source.items_at(depth + 1, source.shape.levels[depth].indexes_of_all(lists)),
  )
  claim identical(picked.items(depth), source.items_at(depth, lists))

  indexes_line_up(picked.shape.levels[depth].offsets, source.shape.levels[depth], lists)

  prove every at, list in lists {
    identical(picked.items(depth)[at], source.items(depth)[list])
  }
}

// If some keys only changed places among themselves, so did the items that they came from.
proof fn lists_follow_their_keys<T: Exact, K>(
  original: [T],
  items: [T],
  sorted: [Keyed<K>],
  keys: [Keyed<K>],
  start: Int,
  end: Int,
) {
  require 0 <= start <= end <= keys.size, sorted.size == keys.size, original.size == keys.size
  require every place, keyed in keys { keyed.index == place }
  require is_arranged_by(items, original, sorted),
    is_permutation(sorted[start..end], keys[start..end])
  claim is_permutation(items[start..end], original[start..end])

  // Each side is its keys, with each key replaced by its item.
  permutation_map(
    sorted[start..end],
    keys[start..end],
    keyed => original.get(keyed.index) else original[0],
  )
  prove identical(
    sorted[start..end].map(keyed => original.get(keyed.index) else original[0]),
    items[start..end],
  )
}

// The items at a depth depend only on the levels from there down, and on the values.
proof fn same_items_below<T: Owned>(
  left: Jagged<T>,
  left_depth: Int,
  right: Jagged<T>,
  right_depth: Int,
) {
  require 0 <= left_depth <= left.depth(), 0 <= right_depth <= right.depth()
  require left.shape.levels[left_depth..] == right.shape.levels[right_depth..]
  require identical(left.values, right.values)
  decreases left.depth() - left_depth
  claim identical(left.items(left_depth), right.items(right_depth))

  if left_depth < left.depth() {
    same_items_below(left, left_depth + 1, right, right_depth + 1)
  }
}

proof fn padded_holder<T: Owned>(
  padded: Jagged<T>,
  original: Jagged<T>,
  depth: Int,
  holder: Int,
  size: Int,
) {
  require 1 <= depth < original.depth(), padded.is_alike_above(original, depth)
  require 0 <= holder < original.shape.count_at(depth - 1)
  require identical(padded.items(depth + 1), original.items(depth + 1))
  require original.shape.is_padded_at(
    depth,
    holder,
    size,
    padded.shape.levels[depth - 1].offsets,
    padded.shape.levels[depth].offsets,
  )
  claim is_padded(
    padded.contents(depth - 1, holder),
    original.contents(depth - 1, holder),
    size,
    Item.list([]),
  )
}

// An array is settled by its levels above any depth, and its items at that depth.
pub proof fn same_array<T: Owned>(left: Jagged<T>, right: Jagged<T>, depth: Int) {
  require 0 <= depth <= left.depth(), right.depth() == left.depth()
  require left.shape.levels[..depth] == right.shape.levels[..depth]
  require identical(left.items(depth), right.items(depth))
  decreases left.depth() - depth
  claim left.shape == right.shape and identical(left.values, right.values)

  if depth < left.depth() {
    same_lists(left, right, depth, left.shape.count_at(depth))
    same_array(left, right, depth + 1)
  }
}

proof fn same_lists<T: Owned>(left: Jagged<T>, right: Jagged<T>, depth: Int, count: Int) {
  require 0 <= depth < left.depth(), right.depth() == left.depth()
  require identical(left.items(depth), right.items(depth)), 0 <= count <= left.shape.count_at(depth)
  decreases count

  spec offsets = left.shape.levels[depth].offsets

  claim offsets[..count + 1] == right.shape.levels[depth].offsets[..count + 1]
  claim identical(left.items(depth + 1)[..offsets[count]], right.items(depth + 1)[..offsets[count]])

  if count > 0 {
    same_lists(left, right, depth, count - 1)
    prove identical(left.items(depth)[count - 1], Item.list(left.contents(depth, count - 1)))
    prove identical(right.items(depth)[count - 1], Item.list(right.contents(depth, count - 1)))
    prove identical(left.contents(depth, count - 1), right.contents(depth, count - 1))
  }
}
