// How a jagged array's lists are nested, apart from the values that they hold.
//
// The whole array is the one item at depth 0, and the items of a list at depth d are at depth
// d + 1. The items at each depth are numbered in reading order, and that number is their index.

part paths

// Nothing here is generic, so a release can prove each index and sum once, for every importer.
must only panic explicitly

import ./level { Level, Span, are_offsets, find_bad_offset, has_sizes, is_first_bad_size }
import ./picks { Picks }
import ./refusals { BadCount, BadOffsets, Mismatch }

// levels[d] has the lists at depth d. Storing the outermost list like any other means that no
// operation needs a special case for it.
pub type Shape { pub readonly levels: List<Level> }
  claim fit_together(@levels)

// Each level has one list for each item of the level above.
pub spec fn fit_together(levels: [Level]) -> Bool {
  every depth in 0..levels.size {
    levels[depth].list_count() == if depth == 0 { 1 } else { levels[depth - 1].item_count() }
  }
}

// Returns the shape of one value that isn't in a list.
pub fn Shape.scalar() -> Shape { Shape { levels: [] } }

// Takes the offsets of each level, and checks them.
pub fn Shape.from_offsets(offsets: [List<Int>], value_count: Size) -> Shape fails BadOffsets {
  claim succeeds == are_well_formed(offsets, value_count)
  claim if succeeds {
    result.depth() == offsets.size and result.value_count() == value_count
  }

  claim if succeeds {
    every depth, given in offsets { result.levels[depth].offsets == given }
  }

  // Depth 0 has exactly one item, which is either a list or a value.
  if offsets.first() is some(outermost) {
    if outermost.size != 2 {
      fail BadOffsets { depth: 0, position: min(outermost.size, 2) }
    }
  } else if value_count != 1 {
    fail BadOffsets { depth: 0, position: 0 }
  }

  for depth, given in offsets {
    if find_bad_offset(given) is some(position) { fail BadOffsets { depth, position } }
  }

  var levels = List<Level>()
  for depth, given in offsets {
    // The level above holds as many items as this one has lists, so the levels fit together.
    invariant if depth > 0 {
      levels[depth - 1].item_count() == count_described(offsets, depth, value_count)
    }

    if given[given.size - 1] != count_described(offsets, depth + 1, value_count) {
      fail BadOffsets { depth, position: given.size - 1 }
    }

    levels.push(Level(given))
  }

  Shape { levels }
}

// Returns how many lists offsets[at] describes. After the last of them come the values.
fn count_described(offsets: [List<Int>], at: Size, value_count: Size) -> Int {
  if at < offsets.size { offsets[at].size - 1 } else { value_count }
}

// Whether there's one item at depth 0, and each other item is in exactly one list.
pub spec fn are_well_formed(offsets: [List<Int>], value_count: Int) -> Bool {
  (if offsets.size == 0 { value_count == 1 } else { offsets[0].size == 2 })
    and every at in 0..offsets.size { is_sound(offsets, at, value_count) }
}

// Whether offsets[at] shares out exactly the items one level down.
spec fn is_sound(offsets: [List<Int>], at: Int, value_count: Int) -> Bool {
  require 0 <= at < offsets.size

  below = if at + 1 < offsets.size { offsets[at + 1].size - 1 } else { value_count }
  are_offsets(offsets[at]) and offsets[at].last() == below
}

pub fn Shape.depth(self) -> Int { @levels.size }

// Returns the number of items at a depth.
pub fn Shape.count_at(self, depth: Int) -> Int {
  require 0 <= depth <= @depth()

  if depth == 0 { 1 } else { @levels[depth - 1].item_count() }
}

pub fn Shape.value_count(self) -> Int { @count_at(@depth()) }

// Returns this shape with a list in place of each value.
pub fn Shape.deepened(self, take level: Level) -> Shape {
  require level.list_count() == @value_count()
  claim result.levels == @levels + [old level]

  Shape { levels: @levels + [level] }
}

// Returns this shape with the items at a depth of another in place of its values.
pub fn Shape.holding(self, other: Shape, depth: Int) -> Shape {
  require 0 <= depth <= other.depth(), other.count_at(depth) == @value_count()
  claim result.levels == @levels + other.levels[depth..]
  claim result.value_count() == other.value_count()

  Shape { levels: @levels + other.levels[depth..] }
}

// Returns the index of the item that a path leads to, which is at depth path.size.
pub fn Shape.locate(self, path: [Int]) -> Int? {
  claim result == @follow(path, path.size)

  if path.size > @depth() { return none }
  var index = 0
  for depth, position in path {
    invariant @follow(path, depth) == index

    level = @levels[depth]
    if not (0 <= position < level.size_of(index)) { return none }
    index = level.offsets[index] + position
  }

  index
}

// Returns the path that leads to an item.
pub fn Shape.path_of(self, depth: Int, index: Int) -> List<Int> {
  require 0 <= depth <= @depth(), 0 <= index < @count_at(depth)
  claim result.size == depth and @follow(result, depth) == index

  var path = List.filled(depth, 0), item = index
  spec var trail = List.filled(depth + 1, index)  // The index of the item's holder at each depth.
  for above in reverse 0..depth {
    invariant trail.size == depth + 1 and trail[above] == item and trail[depth] == index

    // The end of the path is written, and leads along the trail.
    invariant every step in above..depth { is_step(self, path, trail, step) }

    level = @levels[above]
    holder = level.holder_of(item)
    path[above] = item - level.offsets[holder]
    item = holder
    spec trail = trail.with_item_at(above, holder)
  }

  proof follows_trail(self, path, trail, depth)
  path
}

// Returns the values that are under an item.
pub fn Shape.values_under(self, depth: Int, index: Int) -> Span {
  spec start = @items_before(depth, index, @depth())
  spec end = @items_before(depth, index + 1, @depth())

  require 0 <= depth <= @depth(), 0 <= index < @count_at(depth)
  claim result.is_within(@value_count())
  claim result.end - result.start == end - start
  claim result.start == result.end or result.start == start

  var span = Span.one(index)
  for below in depth..@depth() {
    invariant @items_before(below, span.start, @depth()) == start
    invariant @items_before(below, span.end, @depth()) == end

    // Stopping here keeps empty lists from costing time at every level below them.
    if span.start == span.end { return Span { start: 0, end: 0 } }

    // No claim needs this step. It's here so that the proof fails if that early return is lost.
    prove span.start < span.end
    span = @levels[below].contents(span)
  }

  span
}

// Returns the shape that's left if the items at a depth are taken as values.
pub fn Shape.down_to(self, depth: Int) -> Shape {
  require 0 <= depth <= @depth()
  claim result.levels == @levels[..depth]

  Shape { levels: copy @levels[..depth] }
}

// Returns this shape with each list at a depth replaced by its contents.
pub fn Shape.flattened(self, depth: Int) -> Shape {
  require 1 <= depth < @depth()
  claim result.depth() == @depth() - 1 and result.value_count() == @value_count()
  claim result.levels[..depth - 1] == @levels[..depth - 1]
  claim result.levels[depth - 1].offsets
    == @levels[depth - 1].offsets.map(offset => @levels[depth].offsets[offset])
  claim result.levels[depth..] == @levels[depth + 1..]

  var levels = copy @levels
  removed = levels.remove(depth)
  levels[depth - 1] = levels[depth - 1].merged(removed)
  Shape { levels }
}

// Whether the levels that both shapes have are the same.
pub spec fn Shape.matches(self, other: Shape) -> Bool {
  every depth in 0..min(@depth(), other.depth()) { @levels[depth] == other.levels[depth] }
}

// Compares the levels that both shapes have, and returns their first difference in reading order.
pub fn Shape.first_mismatch(self, other: Shape) -> Mismatch? {
  claim (result is none) == @matches(other)
  claim if result is some(mismatch) { @first_differs_at(other, mismatch) }

  // A deeper difference comes first if it's under an earlier list, so the search goes on down after
  // it finds one. `limit` counts the lists at this depth that come before what's been found.
  var found: (Int, Int)? = none, limit = 1
  spec var matched = List<Int>()  // How many lists were found to match at each depth.
  for depth in 0..min(@depth(), other.depth()) {
    invariant 0 <= limit <= @count_at(depth) and limit <= other.count_at(depth)
    invariant matched.size == depth and agree_on(self, other, matched)
    invariant limit == reach(self, matched, depth)
    invariant if found is some((at, list)) {
      0 <= at < depth
        and list == matched[at]
        and list < reach(self, matched, at)
        and @levels[at].offsets[list + 1] != other.levels[at].offsets[list + 1]
        and every below in at + 1..depth { matched[below] == reach(self, matched, below) }
    }

    invariant if found is some((at, list)) {
      0 <= at < depth
        and 0 <= list < min(@count_at(at), other.count_at(at))
        and @levels[at] != other.levels[at]
    } else {
      limit == @count_at(depth)
        and limit == other.count_at(depth)
        and every above in 0..depth { @levels[above] == other.levels[above] }
    }

    matching = @levels[depth].matching_lists(other.levels[depth], limit)
    if matching < limit { found = (depth, matching) }
    limit = @levels[depth].offsets[matching]
    spec matched = matched + [matching]
  }

  (depth, list) = try found
  path = @path_of(depth, list)
  proof within_reach(self, other, matched, path, depth)
  prove every earlier: List<Int> {
    if comes_before(earlier, path) and earlier.size < matched.size {
      @size_at(earlier) == other.size_at(earlier)
    }
  } by {
    earlier_lists_match(self, other, matched, path, earlier)
  }

  Mismatch {
    path,
    left_size: @levels[depth].size_of(list),
    right_size: other.levels[depth].size_of(list),
  }
}

// Returns a level with a list for each list at a depth, which holds the items under it at depth
// `below`. If the depths are equal, each holds just itself.
pub fn Shape.items_by_ancestor(self, depth: Int, below: Int) -> Level {
  require 0 <= depth < @depth(), depth <= below <= @depth()
  claim @is_by_ancestor(result, depth, below)

  if depth == below {
    return Level(List.filled_by(@count_at(depth) + 1, index => index))
  }

  // Going up visits each offset once, where going down would visit each list at every level.
  var level = @levels[below - 1]
  for above in reverse depth..below - 1 { level = @levels[above].merged(level) }

  level
}

// Returns the shape that starts with `outer`, has lists of the given sizes below that, and gives
// this shape when those lists are flattened.
pub fn Shape.regrouped(self, outer: Shape, sizes: [Int]) -> Shape fails BadCount | Mismatch {
  require 1 <= outer.depth() <= @depth(), sizes.size == outer.value_count()
  claim if succeeds {
    result.depth() == @depth() + 1 and result.value_count() == @value_count()
  }

  claim if fails BadCount(bad) {
    bad.path.size == outer.depth()
      and outer.follow(bad.path, outer.depth()) is some(at)
      and is_first_bad_size(sizes, at)
      and sizes[at] == bad.count
  }

  depth = outer.depth()
  groups = Level.from_sizes(sizes) catch bad {
    fail BadCount { path: outer.path_of(depth, bad.list), count: sizes[bad.list] }
  }

  grouped = outer.deepened(groups)
  if @first_mismatch(grouped.flattened(depth)) is some(mismatch) { fail mismatch }
  Shape { levels: grouped.levels + @levels[depth..] }
}

// Returns the shape that has only the picked items at a depth, and the values that are under those.
// `holders` shares the picked items out among the lists one level up.
pub fn Shape.picked(self, depth: Int, holders: Level, picks: Picks) -> (Shape, Picks) {
  require 1 <= depth <= @depth(), picks.available == @count_at(depth)
  require holders.list_count() == @count_at(depth - 1), holders.item_count() == picks.count
  claim result.0.depth() == @depth()
    and result.0.levels[..depth] == @levels[..depth - 1] + [holders]
  claim result.1.available == @value_count() and result.1.count == result.0.value_count()
  claim result.1.indexes() == @indexes_under(depth, picks.indexes(), @depth())
  claim every below in depth..@depth() {
    has_sizes(
      result.0.levels[below].offsets,
      @levels[below],
      @indexes_under(depth, picks.indexes(), below),
    )
  }

  var levels = copy @levels[..depth - 1], items = picks
  levels.push(holders)
  for below in depth..@depth() {
    invariant items.available == @count_at(below) and items.count == levels[below - 1].item_count()

    // At each depth, the picked items are exactly those under the ones that were picked first.
    invariant items.indexes() == @indexes_under(depth, picks.indexes(), below)

    (level, contents) = items.of_lists(@levels[below])
    levels.push(level)
    items = contents
  }

  (Shape { levels }, items)
}

// Returns this shape with empty lists added at a depth, until each of their holders has `size`.
pub fn Shape.padded(self, depth: Int, size: Size) -> Shape {
  require 1 <= depth < @depth()
  claim result.depth() == @depth() and result.value_count() == @value_count()
  claim result.levels[..depth - 1] == @levels[..depth - 1]
  claim result.levels[depth + 1..] == @levels[depth + 1..]
  claim every holder in 0..@count_at(depth - 1) {
    @is_padded_at(
      depth,
      holder,
      size,
      result.levels[depth - 1].offsets,
      result.levels[depth].offsets,
    )
  }

  holders = @levels[depth - 1]
  lists = @levels[depth]
  var holder_offsets: List<Int> = [0], list_offsets: List<Int> = [0]
  for holder in 0..holders.list_count() {
    invariant holder_offsets.size == holder + 1 and holder_offsets[holder] == list_offsets.size - 1
    invariant list_offsets[list_offsets.size - 1] == lists.offsets[holders.offsets[holder]]
    invariant every done in 0..holder {
      @is_padded_at(depth, done, size, holder_offsets, list_offsets)
    }

    held = holders.contents(Span.one(holder))
    list_offsets.extend(lists.offsets[held.start + 1..held.end + 1])

    // An empty list ends where the one before it did.
    list_offsets.grow_to(holder_offsets[holder] + size + 1, lists.offsets[held.end])
    holder_offsets.push(list_offsets.size - 1)
  }

  var levels = copy @levels
  levels[depth - 1] = Level(holder_offsets)
  levels[depth] = Level(list_offsets)
  Shape { levels }
}
