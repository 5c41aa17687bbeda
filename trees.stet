// The nested lists that an array stands for, for the claims about whole lists. Nothing here is
// compiled.

part of jagged

// A value, or a list with everything that's under it.
pub spec type Item<T: Exact> = value(T) | list(List<Item<T>>)

// All the items at a depth, in reading order.
pub spec fn Jagged.items(self, depth: Int) -> [Item<T>] {
  require 0 <= depth <= @depth()
  decreases @depth() - depth
  claim result.size == @shape.count_at(depth)

  if depth == @depth() { return @values.map(value => Item.value(value)) }
  offsets = @shape.levels[depth].offsets
  below = @items(depth + 1)
  range_list(0, offsets.size - 1).map(list => Item.list(below[offsets[list]..offsets[list + 1]]))
}

// The items that are directly in one of the lists at a depth.
pub spec fn Jagged.contents(self, depth: Int, list: Int) -> [Item<T>] {
  require 0 <= depth < @depth(), 0 <= list < @shape.count_at(depth)

  offsets = @shape.levels[depth].offsets
  @items(depth + 1)[offsets[list]..offsets[list + 1]]
}

// The items at a depth that have some indexes, in the order of those.
pub spec fn Jagged.items_at(self, depth: Int, indexes: [Int]) -> [Item<T>] {
  require 0 <= depth <= @depth(), every index in indexes { 0 <= index < @shape.count_at(depth) }
  claim result.size == indexes.size
  claim every at, index in indexes { identical(result[at], @items(depth)[index]) }

  indexes.map(index => @items(depth)[index])
}

// Whether both arrays are equally deep, and have the same paths above a depth.
pub spec fn Jagged.is_alike_above(self, other: Jagged<T>, depth: Int) -> Bool {
  1 <= depth <= @depth()
    and @depth() == other.depth()
    and @shape.levels[..depth - 1] == other.shape.levels[..depth - 1]
}
