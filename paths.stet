// What a path means, for the claims about shapes. Nothing here is compiled.

part of shape

// The index of the item that the first `steps` positions of a path lead to, if there is one.
pub spec fn Shape.follow(self, path: [Int], steps: Int) -> Int? {
  require 0 <= steps <= path.size
  decreases steps
  claim if result is some(index) { steps <= @depth() and 0 <= index < @count_at(steps) }

  if steps == 0 { return 0 }
  if steps > @depth() { return none }
  holder = try @follow(path, steps - 1)
  offsets = @levels[steps - 1].offsets
  index = offsets[holder] + path[steps - 1]
  if offsets[holder] <= index < offsets[holder + 1] { index } else { none }
}

// The size of the list at a path, if there is one.
pub spec fn Shape.size_at(self, path: [Int]) -> Int? {
  if path.size >= @depth() { return none }
  list = try @follow(path, path.size)
  @levels[path.size].offsets[list + 1] - @levels[path.size].offsets[list]
}

// How many items at depth `below` come before an item. The index may be one past the last item at
// its depth. At the shape's own depth, the items that this counts are the values.
pub spec fn Shape.items_before(self, depth: Int, index: Int, below: Int) -> Int {
  require 0 <= depth <= below <= @depth(), 0 <= index <= @count_at(depth)
  decreases below - depth
  claim 0 <= result <= @count_at(below)

  if depth == below {
    index
  } else {
    @items_before(depth + 1, @levels[depth].offsets[index], below)
  }
}

// Whether an item at depth `below` is one of those that items_before gives to an item at a depth.
pub spec fn Shape.is_under(self, item: Int, below: Int, ancestor: Int, depth: Int) -> Bool {
  0 <= depth <= below <= @depth()
    and 0 <= ancestor < @count_at(depth)
    and @items_before(depth, ancestor, below) <= item < @items_before(depth, ancestor + 1, below)
}

// The indexes at depth `below` of all that's under some items at a depth, in the order of those.
pub spec fn Shape.indexes_under(self, depth: Int, items: [Int], below: Int) -> [Int] {
  require 0 <= depth <= below <= @depth()
  decreases below

  if below == depth {
    items
  } else {
    @levels[below - 1].indexes_of_all(@indexes_under(depth, items, below - 1))
  }
}

// Whether a level has a list for each item at a depth, which holds the items under it at depth
// `below`. ancestor_is_on_path shows that they're the right ones.
pub spec fn Shape.is_by_ancestor(self, level: Level, depth: Int, below: Int) -> Bool {
  0 <= depth <= below <= @depth()
    and level.list_count() == @count_at(depth)
    and level.item_count() == @count_at(below)
    and every index, offset in level.offsets { offset == @items_before(depth, index, below) }
}

// Whether new offsets give a holder its own lists at a depth, and then just enough empty ones.
pub spec fn Shape.is_padded_at(
  self,
  depth: Int,
  holder: Int,
  size: Int,
  holder_offsets: [Int],
  list_offsets: [Int],
) -> Bool {
  require 1 <= depth < @depth(),
    0 <= holder < @count_at(depth - 1),
    holder + 1 < holder_offsets.size

  start = @levels[depth - 1].offsets[holder]
  end = @levels[depth - 1].offsets[holder + 1]
  new_start = holder_offsets[holder]
  new_end = holder_offsets[holder + 1]
  0 <= new_start
    and new_end < list_offsets.size
    and new_end - new_start == max(end - start, size)
    and every list in new_start..=new_end {
      list_offsets[list] == @levels[depth].offsets[min(start + list - new_start, end)]
    }
}

// Reading order: a list comes before its contents, and those come before the next list.
pub spec fn comes_before(a: [Int], b: [Int]) -> Bool {
  (a.size < b.size and start_alike(a, b, a.size))
    or any at in 0..min(a.size, b.size) { start_alike(a, b, at) and a[at] < b[at] }
}

pub spec fn start_alike(a: [Int], b: [Int], steps: Int) -> Bool {
  0 <= steps <= min(a.size, b.size) and every at in 0..steps { a[at] == b[at] }
}

// Whether both shapes have lists of the mismatch's sizes at its path, those sizes differ, and each
// earlier list on a level that they share has the same size in both.
pub spec fn Shape.first_differs_at(self, other: Shape, mismatch: Mismatch) -> Bool {
  @size_at(mismatch.path) == mismatch.left_size
    and other.size_at(mismatch.path) == mismatch.right_size
    and mismatch.left_size != mismatch.right_size
    and every path: List<Int> {
      if comes_before(path, mismatch.path) and path.size < min(@depth(), other.depth()) {
        @size_at(path) == other.size_at(path)
      }
    }
}

proof fn same_start(shape: Shape, a: [Int], b: [Int], steps: Int) {
  require start_alike(a, b, steps)
  claim shape.follow(a, steps) == shape.follow(b, steps)
}

// Whether one position of a path leads from one item on a trail to the next.
spec fn is_step(shape: Shape, path: [Int], trail: [Int], step: Int) -> Bool {
  0 <= step < min(path.size, shape.depth())
    and step + 1 < trail.size
    and 0 <= trail[step] < shape.count_at(step)
    and path[step] >= 0
    and trail[step + 1] == shape.levels[step].offsets[trail[step]] + path[step]
    and trail[step + 1] < shape.levels[step].offsets[trail[step] + 1]
}

proof fn follows_trail(shape: Shape, path: [Int], trail: [Int], steps: Int) {
  require 0 <= steps <= path.size, steps < trail.size, trail[0] == 0
  require every step in 0..steps { is_step(shape, path, trail, step) }
  claim shape.follow(path, steps) == trail[steps]
}

proof fn items_are_in_order(shape: Shape, depth: Int, earlier: Int, later: Int, below: Int) {
  require 0 <= depth <= below <= shape.depth(), 0 <= earlier <= later <= shape.count_at(depth)
  decreases below - depth
  claim shape.items_before(depth, earlier, below) <= shape.items_before(depth, later, below)

  if depth < below {
    offsets = shape.levels[depth].offsets
    items_are_in_order(shape, depth + 1, offsets[earlier], offsets[later], below)
  }
}

// At each depth, an item is under the one that its path goes through, and under no other.
pub proof fn ancestor_is_on_path(shape: Shape, path: [Int], item: Int, depth: Int, below: Int) {
  require 0 <= depth <= below <= path.size, shape.follow(path, below) == item
  decreases below - depth
  claim shape.follow(path, depth) is some(ancestor) and shape.is_under(item, below, ancestor, depth)
  claim every other in 0..shape.count_at(depth) {
    if shape.is_under(item, below, other, depth) { shape.follow(path, depth) == other }
  }

  if depth == below { return }
  ancestor_is_on_path(shape, path, item, depth + 1, below)
  if shape.follow(path, depth) is some(list) and shape.follow(path, depth + 1) is some(inner) {
    offsets = shape.levels[depth].offsets
    items_are_in_order(shape, depth + 1, offsets[list], inner, below)
    items_are_in_order(shape, depth + 1, inner + 1, offsets[list + 1], below)
    prove every other in 0..shape.count_at(depth) {
      if shape.is_under(item, below, other, depth) { other == list }
    } by {
      if other < list { items_are_in_order(shape, depth, other + 1, list, below) }
      if other > list { items_are_in_order(shape, depth, list + 1, other, below) }
    }
  }
}

// A path leads to the same item in two shapes, as far down as their levels are the same.
pub proof fn alike_paths(left: Shape, right: Shape, path: [Int], steps: Int) {
  require 0 <= steps <= path.size, steps <= min(left.depth(), right.depth())
  require every depth in 0..steps { left.levels[depth] == right.levels[depth] }
  claim left.follow(path, steps) == right.follow(path, steps)
}

// The number of items at a depth that are held by the first matched[depth - 1] lists one level up.
spec fn reach(shape: Shape, matched: [Int], depth: Int) -> Int {
  require 0 <= depth <= min(matched.size, shape.depth())

  if depth == 0 {
    1
  } else {
    shape.levels[depth - 1].offsets.get(matched[depth - 1]) else 0
  }
}

// Whether the first matched[depth] lists at each depth are the same in both shapes, and are held by
// lists that are too.
spec fn agree_on(left: Shape, right: Shape, matched: [Int]) -> Bool {
  matched.size <= min(left.depth(), right.depth()) and every depth, count in matched {
    0 <= count <= min(left.count_at(depth), right.count_at(depth))
      and count <= reach(left, matched, depth)
      and every at in 0..=count {
        left.levels[depth].offsets[at] == right.levels[depth].offsets[at]
      }
  }
}

// An item within reach has only matched lists above it, so both shapes have it at the same path.
proof fn within_reach(left: Shape, right: Shape, matched: [Int], path: [Int], steps: Int) {
  require agree_on(left, right, matched), 0 <= steps <= min(path.size, matched.size)
  require left.follow(path, steps) is some(index) and index < reach(left, matched, steps)
  decreases steps
  claim right.follow(path, steps) == left.follow(path, steps)
  claim every above in 0..steps {
    left.follow(path, above) is some(list) and list < matched[above]
  }

  if steps > 0 { within_reach(left, right, matched, path, steps - 1) }
}

// Whether the search last stopped at this path, and matched all that it could reach below that.
spec fn stopped_at(left: Shape, matched: [Int], stop: [Int]) -> Bool {
  stop.size < matched.size <= left.depth()
    and left.follow(stop, stop.size) == matched[stop.size]
    and matched[stop.size] < reach(left, matched, stop.size)
    and every depth in stop.size + 1..matched.size { matched[depth] == reach(left, matched, depth) }
}

// Once a path turns off to the left of where the search stopped, it stays among the matched lists.
proof fn left_of_stop(
  left: Shape,
  right: Shape,
  matched: [Int],
  stop: [Int],
  path: [Int],
  fork: Int,
  steps: Int,
) {
  require agree_on(left, right, matched), stopped_at(left, matched, stop)
  require 0 <= fork < steps <= path.size, steps < matched.size, fork < stop.size
  require start_alike(path, stop, fork), path[fork] < stop[fork]
  decreases steps
  claim left.follow(path, steps) == right.follow(path, steps)
  claim if left.follow(path, steps) is some(list) { list < matched[steps] }
  claim if left.follow(path, steps) is some(list) and steps <= stop.size {
    left.follow(stop, steps) is some(stopped) and list < stopped
  }

  within_reach(left, right, matched, stop, stop.size)
  if steps == fork + 1 {
    same_start(left, path, stop, fork)
    same_start(right, path, stop, fork)
    within_reach(left, right, matched, stop, fork)
  } else {
    left_of_stop(left, right, matched, stop, path, fork, steps - 1)
  }
}

proof fn earlier_lists_match(left: Shape, right: Shape, matched: [Int], stop: [Int], path: [Int]) {
  require agree_on(left, right, matched), stopped_at(left, matched, stop)
  require comes_before(path, stop), path.size < matched.size
  claim left.size_at(path) == right.size_at(path)

  if path.size < stop.size and start_alike(path, stop, path.size) {
    same_start(left, path, stop, path.size)
    within_reach(left, right, matched, stop, stop.size)
  } else {
    prove every fork in 0..min(path.size, stop.size) {
      if start_alike(path, stop, fork) and path[fork] < stop[fork] {
        left.size_at(path) == right.size_at(path)
      }
    } by {
      left_of_stop(left, right, matched, stop, path, fork, path.size)
    }
  }
}
