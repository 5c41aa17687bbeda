// One level of a jagged array: a row of lists, told apart by where each one's items start.

part proofs/indexes

// All the rest relies on these offsets, so a release has to prove each index and sum here.
must only panic explicitly

// List i holds the items from offsets[i] up to offsets[i + 1]. The offsets are frozen so that
// arrays with a level in common share its memory.
pub type Level { pub readonly offsets: Frozen<List<Int>> }
  claim are_offsets(@offsets)

// Offsets start at 0 and never fall.
pub spec fn are_offsets(offsets: [Int]) -> Bool {
  offsets.size >= 1 and offsets[0] == 0 and every j in 0..offsets.size {
    every i in 0..j { offsets[i] <= offsets[j] }
  }
}

// Returns the position of the first offset that's missing, or that breaks the rule for offsets.
pub fn find_bad_offset(offsets: [Int]) -> Int? {
  claim (result is none) == are_offsets(offsets)

  if offsets.first() != 0 { return 0 }
  for at in 1..offsets.size {
    if offsets[at] < offsets[at - 1] { return at }
  }

  none
}

pub fn Level.new(take offsets: List<Int>) -> Level {
  proved require are_offsets(offsets)

  Level { offsets: Frozen.of(offsets) }
}

// Returns a level that has one list, which holds all the items.
pub fn Level.single(item_count: Size) -> Level { Level([0, item_count]) }

pub fn Level.list_count(self) -> Int { @offsets.size - 1 }

pub fn Level.item_count(self) -> Int { @offsets[@list_count()] }

pub fn Level.size_of(self, list: Int) -> Int {
  require 0 <= list < @list_count()

  @offsets[list + 1] - @offsets[list]
}

// Returns the list that holds an item.
pub fn Level.holder_of(self, item: Int) -> Int {
  require 0 <= item < @item_count()
  claim 0 <= result < @list_count() and @offsets[result] <= item < @offsets[result + 1]

  @offsets.partition_point(offset => offset <= item) - 1
}

// The items at one depth whose indexes are from start up to end.
pub data Span { start: Int, end: Int }

pub fn Span.one(index: Int) -> Span {
  require index < Int.max_value()

  Span { start: index, end: index + 1 }
}

pub fn Span.is_within(self, count: Int) -> Bool { 0 <= @start <= @end <= count }

// Returns the items that a span of lists holds.
pub fn Level.contents(self, lists: Span) -> Span {
  require lists.is_within(@list_count())
  claim result.is_within(@item_count())

  Span { start: @offsets[lists.start], end: @offsets[lists.end] }
}

// Returns these lists with each of their items replaced by its contents in the level below.
pub fn Level.merged(self, below: Level) -> Level {
  require below.list_count() == @item_count()
  claim result.offsets.size == @offsets.size
  claim every at, offset in @offsets { result.offsets[at] == below.offsets[offset] }

  Level(@offsets.map(offset => below.offsets[offset]))
}

pub fn Level.sizes(self) -> List<Int> {
  claim result.size == @list_count()
  claim every list, size in result { size == @offsets[list + 1] - @offsets[list] }
  claim result.all(size => size >= 0) and result.sum() == @item_count()
  claim every at, offset in @offsets { offset == result[..at].sum() }

  List.filled_by(@list_count(), list => @size_of(list))
}

// Returns how many lists, from the first up to a limit, have the same sizes in both levels.
pub fn Level.matching_lists(self, other: Level, limit: Int) -> Int {
  require 0 <= limit <= @list_count(), limit <= other.list_count()
  claim 0 <= result <= limit
  claim every at in 0..=result { @offsets[at] == other.offsets[at] }
  claim result == limit or @offsets[result + 1] != other.offsets[result + 1]

  for list in 0..limit {
    if @offsets[list + 1] != other.offsets[list + 1] { return list }
  }

  limit
}

pub data BadSize { list: Int }

// Whether lists can have all these sizes: none is negative, and their total fits in an Int.
pub spec fn are_sizes(sizes: [Int]) -> Bool {
  sizes.all(size => size >= 0) and sizes.sum() <= Int.max_value()
}

pub spec fn is_first_bad_size(sizes: [Int], at: Int) -> Bool {
  0 <= at < sizes.size and are_sizes(sizes[..at]) and not are_sizes(sizes[..at + 1])
}

// Returns the level whose lists have these sizes.
pub fn Level.from_sizes(sizes: [Int]) -> Level fails BadSize {
  claim succeeds == are_sizes(sizes)
  claim if fails bad { is_first_bad_size(sizes, bad.list) }
  claim if succeeds { result.list_count() == sizes.size }
  claim if succeeds {
    every at, offset in result.offsets { offset == sizes[..at].sum() }
  }

  var offsets: List<Int> = [0], total = 0
  offsets.reserve(sizes.size)
  for list, size in sizes {
    if size < 0 { fail BadSize { list } }
    total = total.checked_add(size) else fail BadSize { list }
    offsets.push(total)
  }

  Level(offsets)
}
