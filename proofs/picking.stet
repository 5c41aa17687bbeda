// Why a list that's picked keeps all that's under it. Nothing here is compiled.

part of jagged

// The values were picked correctly, and each level above them has the right sizes. So going up from
// the values, each level's items are right too.
proof fn picked_items_are_whole<T: Owned>(
  source: Jagged<T>,
  picked: Jagged<T>,
  depth: Int,
  indexes: [Int],
  at: Int,
) {
  spec deepest = source.depth()

  require 0 <= depth <= at <= deepest, picked.depth() == deepest
  require every index in indexes { 0 <= index < source.shape.count_at(depth) }
  require picked.values.size == source.shape.items_under(depth, indexes, deepest).size
  require every place, index in source.shape.items_under(depth, indexes, deepest) {
    0 <= index < source.values.size and identical(picked.values[place], source.values[index])
  }

  require every below in depth..deepest {
    has_sizes(
      picked.shape.levels[below].offsets,
      source.shape.levels[below],
      source.shape.items_under(depth, indexes, below),
    )
  }

  decreases deepest - at

  claim identical(
    picked.items(at),
    source.items_at(at, source.shape.items_under(depth, indexes, at)),
  )

  if at < deepest {
    picked_items_are_whole(source, picked, depth, indexes, at + 1)
    picked_lists_are_whole(source, picked, at, source.shape.items_under(depth, indexes, at))
  }
}

proof fn picked_lists_are_whole<T: Owned>(
  source: Jagged<T>,
  picked: Jagged<T>,
  depth: Int,
  lists: [Int],
) {
  require 0 <= depth < source.depth(), picked.depth() == source.depth()
  require has_sizes(picked.shape.levels[depth].offsets, source.shape.levels[depth], lists)
  require identical(
    picked.items(depth + 1),
    source.items_at(depth + 1, source.shape.levels[depth].items_in(lists)),
  )
  claim identical(picked.items(depth), source.items_at(depth, lists))

  items_line_up(picked.shape.levels[depth].offsets, source.shape.levels[depth], lists)
  prove every at, list in lists {
    identical(picked.contents(depth, at), source.contents(depth, list))
  }

  prove every at, list in lists {
    identical(picked.items(depth)[at], source.items(depth)[list])
  }
}
