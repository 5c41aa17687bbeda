// Lists of uneven lists, nested to any depth, held as one flat list of values and one list of
// offsets for each level.
//
// A depth is the number of positions in an item's path. In orders that hold shipments that hold
// parcels, the whole array is at depth 0, the orders at 1, the shipments at 2 and the parcels at 3.
// No call changes an array: each returns a new one.
//
// This module doesn't say `must only panic explicitly`, because the prover can't use claims for the
// guards of a generic function that takes a closure. Here the line would also cover bands.stet and
// picks.stet, which say why they can't have it. proofs/never_panics.stet rules out panics instead.

pub module

part views
part nesting
part combining
part filtering
part sorting
part sizing
part grouping
part assignment
part group_by
part group_into
part group_into_bands
part trees
part proofs/groups
part proofs/stability
part proofs/wanted
part proofs/whole_lists

import ./bands { BandFinder, is_first_in_no_band, is_first_in_several, is_in_one_band, lies_in }
import ./level {
  Level, Span, are_offsets, has_sizes, indexes_line_up, indexes_of_span, is_first_bad_size,
}
import ./picks { Picks }
import ./placement { Placement, members }
import ./refusals { check_depth }
import ./shape { Shape, alike_paths, ancestor_is_on_path, are_well_formed }

pub type AmbiguousKey = refusals.AmbiguousKey
pub type BadCount = refusals.BadCount
pub type BadDepth = refusals.BadDepth
pub type BadOffsets = refusals.BadOffsets
pub type Mismatch = refusals.Mismatch
pub type RepeatedKey = refusals.RepeatedKey
pub type UnwantedKey = refusals.UnwantedKey

// All the values are at the same depth, and are kept in reading order.
pub type Jagged<T: Owned> { shape: Shape, pub readonly values: List<T> }
  claim @values.size == @shape.value_count()

Jagged is Equal

// Returns an array of depth 0, which is one value that isn't in a list.
pub fn Jagged.scalar(take value: T) -> Jagged<T> {
  Jagged { shape: Shape.scalar(), values: [value] }
}

// Returns an array of depth 1.
pub fn Jagged.from_list(take values: List<T>) -> Jagged<T> {
  claim result.depth() == 1 and identical(result.innermost(0), old values)

  Jagged { shape: Shape.scalar().deepened(Level.single(values.size)), values }
}

// Returns an array of depth 2. For a deeper one, call expand on the result.
pub fn Jagged.from_lists(take lists: List<List<T>>) -> Jagged<T> {
  claim result.depth() == 2 and result.innermost_count() == (old lists).size
  claim every at, list in old lists { identical(result.innermost(at), list) }

  outer = Shape.scalar().deepened(Level.single(lists.size))
  var values = List<T>(), offsets: List<Int> = [0]
  for at, list in take lists {
    invariant offsets.size == at + 1 and are_offsets(offsets) and offsets[at] == values.size

    values.append(list)
    offsets.push(values.size)
  }

  Jagged { shape: outer.deepened(Level(offsets)), values }
}

// Takes offsets just as `offsets` gives them: one list for each depth, from depth 0. The array's
// depth is the number of those lists, so with none there has to be exactly one value.
pub fn Jagged.from_offsets(take values: List<T>, offsets: [List<Int>]) -> Jagged<T>
    fails BadOffsets {
  claim succeeds == are_well_formed(offsets, (old values).size)
  claim if succeeds {
    result.depth() == offsets.size and identical(result.values, old values)
  }

  claim if succeeds {
    every depth, given in offsets { result.shape.levels[depth].offsets == given }
  }

  Jagged { shape: Shape.from_offsets(offsets, values.size), values }
}

// Replaces each value by a list, which makes the array one level deeper.
pub fn Jagged.expand<T: Owned, U: Owned, E>(self, contents: fn(T) -> List<U> fails E) -> Jagged<U>
    fails E {
  claim if succeeds {
    result.depth() == @depth() + 1 and result.shape.levels[..@depth()] == @shape.levels
  }

  claim if E is nothing and succeeds {
    every at, value in @values { identical(result.innermost(at), contents(value)) }
  }

  var values = List<U>(), offsets: List<Int> = [0]
  for at, value in @values {
    invariant offsets.size == at + 1 and are_offsets(offsets) and offsets[at] == values.size

    values.append(contents(value))
    offsets.push(values.size)
  }

  Jagged { shape: @shape.deepened(Level(offsets)), values }
}

// Returns the depth of the values.
pub fn Jagged.depth(self) -> Int { @shape.depth() }

// Returns the offsets for the lists at a depth. List i there holds the items one level down from
// offsets[i] up to offsets[i + 1].
pub fn Jagged.offsets(self, depth: Int) -> [Int] fails BadDepth {
  check_depth(depth, 0, @depth() - 1)
  @shape.levels[depth].offsets
}

// Returns the value at a path, or none if the path doesn't lead to a value.
pub fn Jagged.get(self, path: [Int]) -> read T? {
  from self
  claim identical(result, if path.size == @depth() { @value_along(path) } else { none })

  if path.size != @depth() { return none }
  @values[try @shape.locate(path)]
}

// Replaces each value, and leaves every list where it was.
pub fn Jagged.map<T: Owned, U: Owned, E>(self, change: fn(T) -> U fails E) -> Jagged<U> fails E {
  claim if succeeds { result.shape == @shape }
  claim if E is nothing and succeeds { identical(result.values, @values.map(change)) }

  Jagged { shape: @shape, values: @values.map(change) }
}

// Replaces each list at a depth by one value, made from all the values under it. A list with no
// values keeps its place, and `summarize` is given an empty slice for it.
pub fn Jagged.reduce<T: Owned, U: Owned, E>(
  self,
  depth: Int,
  summarize: fn([T]) -> U fails E,
) -> Jagged<U> fails BadDepth | E {
  claim if E is nothing { succeeds == (0 <= depth < @depth()) }
  claim if succeeds { result.shape.levels == @shape.levels[..depth] }
  claim if E is nothing and succeeds {
    every list, summary in result.values {
      @values_under(depth, list) is some(under) and identical(summary, summarize(under))
    }
  }

  check_depth(depth, 0, @depth() - 1)
  lists = @shape.items_by_ancestor(depth, @depth())
  values = List.filled_by(lists.list_count(), list => summarize(items_of(lists, list, @values)))
  Jagged { shape: @shape.down_to(depth), values }
}

// Returns the items that one of a level's lists holds.
fn items_of<T: Any>(level: Level, list: Int, items: [T]) -> [T] {
  from items
  require 0 <= list < level.list_count(), level.item_count() == items.size

  items[level.offsets[list]..level.offsets[list + 1]]
}

// Returns the level whose lists hold the values. An array of depth 0 has none.
fn Jagged.innermost_level(self) -> read Level fails BadDepth {
  if @depth() == 0 { fail BadDepth { depth: 0, lowest: 1, highest: 0 } }
  @shape.levels[@depth() - 1]
}

// Returns this array with new contents in its innermost lists.
fn Jagged.with_innermost<T: Owned, U: Owned>(
  self,
  take lists: Level,
  take values: List<U>,
) -> Jagged<U> {
  require @depth() >= 1, lists.list_count() == @shape.count_at(@depth() - 1)
  require lists.item_count() == values.size

  Jagged { shape: @shape.down_to(@depth() - 1).deepened(lists), values }
}

// Returns an array with only the picked items at a depth, which `holders` puts into lists.
fn Jagged.picked<T: Owned + Copy>(self, depth: Int, holders: Level, picks: Picks) -> Jagged<T> {
  require 1 <= depth <= @depth(), picks.available == @shape.count_at(depth)
  require holders.list_count() == @shape.count_at(depth - 1), holders.item_count() == picks.count
  claim result.is_alike_above(self, depth) and result.shape.levels[depth - 1] == holders
  claim identical(result.items(depth), @items_at(depth, picks.indexes()))

  (shape, values) = @shape.picked(depth, holders, picks)
  array = Jagged { shape, values: values.of_values(@values) }
  proof picked_items_are_whole(self, array, depth, picks.indexes(), depth)
  array
}

// The claims are written in terms of these definitions, which are never compiled.

// The value that a path leads to or passes through. Positions past the array's depth are ignored.
pub spec fn Jagged.value_along(self, path: [Int]) -> T? {
  if path.size < @depth() { return none }
  @values[try @shape.follow(path, @depth())]
}

// The index of the value that a path leads to.
spec fn Jagged.index_at(self, path: [Int]) -> Int? {
  if path.size == @depth() { @shape.follow(path, path.size) } else { none }
}

// The values under an item. ancestor_is_on_path shows that they're the right ones.
pub spec fn Jagged.values_under(self, depth: Int, item: Int) -> [T]? {
  if not (0 <= depth <= @depth() and 0 <= item < @shape.count_at(depth)) { return none }
  @values.slice(
    @shape.items_before(depth, item, @depth()),
    @shape.items_before(depth, item + 1, @depth()),
  )
}

// Whether both arrays have lists at exactly the same paths. Only the number of values in an
// innermost list may differ.
pub spec fn Jagged.has_lists_of<T: Owned, U: Owned>(self, other: Jagged<U>) -> Bool {
  @depth() == other.depth()
    and every depth in 0..@depth() - 1 { @shape.levels[depth] == other.shape.levels[depth] }
}

pub spec fn Jagged.innermost_count(self) -> Int {
  require @depth() >= 1

  @shape.count_at(@depth() - 1)
}

// The values in one of the innermost lists.
pub spec fn Jagged.innermost(self, list: Int) -> [T] {
  require @depth() >= 1 and 0 <= list < @innermost_count()

  offsets = @shape.levels[@depth() - 1].offsets
  @values[offsets[list]..offsets[list + 1]]
}
