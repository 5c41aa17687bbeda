// The indexes of the items that some lists hold, for the claims about picks and groups. Nothing
// here is compiled.

part of level

// The indexes of the items that one list holds.
pub spec fn Level.indexes_of(self, list: Int) -> [Int] {
  require 0 <= list < @list_count()

  range_list(@offsets[list], @offsets[list + 1])
}

// The indexes of the items that some lists hold, in the order of those lists.
pub spec fn Level.indexes_of_all(self, lists: [Int]) -> [Int] {
  decreases lists.size
  claim every item in result { 0 <= item < @item_count() }

  last = lists.last() else return []
  if not (0 <= last < @list_count()) { return [] }
  @indexes_of_all(lists[..lists.size - 1]) + range_list(@offsets[last], @offsets[last + 1])
}

// Whether the offsets describe lists that are as long as some of a level's.
pub spec fn has_sizes(offsets: [Int], level: Level, lists: [Int]) -> Bool {
  offsets.size == lists.size + 1 and every at, list in lists {
    0 <= list < level.list_count()
      and offsets[at + 1] - offsets[at] == level.offsets[list + 1] - level.offsets[list]
  }
}

// Lists that are next to each other hold items that are too.
pub proof fn indexes_of_span(level: Level, earlier: [Int], start: Int, end: Int) {
  require 0 <= start <= end <= level.list_count()
  decreases end - start
  claim level.indexes_of_all(earlier + range_list(start, end))
    == level.indexes_of_all(earlier) + range_list(level.offsets[start], level.offsets[end])

  if start < end { indexes_of_span(level, earlier, start, end - 1) }
}

// If some lists are laid end to end, each one's place among their items holds its own.
pub proof fn indexes_line_up(offsets: [Int], level: Level, lists: [Int]) {
  require are_offsets(offsets), has_sizes(offsets, level, lists)
  decreases lists.size
  claim level.indexes_of_all(lists).size == offsets[lists.size]
  claim every at, list in lists {
    level.indexes_of_all(lists)[offsets[at]..offsets[at + 1]]
      == range_list(level.offsets[list], level.offsets[list + 1])
  }

  if lists.size > 0 {
    indexes_line_up(offsets[..lists.size], level, lists[..lists.size - 1])
  }
}
