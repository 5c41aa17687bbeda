// A choice of items at one depth, which is carried down to the values. Filtering, truncating,
// sorting, grouping and putting back all use one to keep or move items with all they hold.
//
// This file doesn't say `must only panic explicitly`, because its two sums aren't proved to fit.
// They do fit, since no caller picks an item twice.

import ./level { Level, Span, are_offsets, has_sizes, indexes_of_span }

// Some of `available` items, in the order that they were picked. Neighbors share a span, so that a
// run of them is copied at once.
pub type Picks {
  pub readonly available: Int,
  pub readonly spans: List<Span>,
  pub readonly count: Int,
}
  // No span is empty, so there are never more spans to visit than picked items.
  claim every span in @spans { 0 <= span.start < span.end <= @available }
  claim @count == @spans.sum(span => span.end - span.start)

// The index of each picked item.
pub spec fn Picks.indexes(self) -> [Int] {
  claim result.size == @count and every index in result { 0 <= index < @available }

  indexes_in(@spans)
}

spec fn indexes_in(spans: [Span]) -> [Int] {
  decreases spans.size
  claim if every span in spans { span.start <= span.end } {
    result.size == spans.sum(span => span.end - span.start)
  }

  claim every index in result {
    any span in spans { span.start <= index < span.end }
  }

  last = spans.last() else return []
  indexes_in(spans[..spans.size - 1]) + range_list(last.start, last.end)
}

pub fn Picks.new(available: Int) -> Picks { Picks { available, spans: [], count: 0 } }

pub fn Picks.add(edit self, span: Span) {
  require span.is_within(@available)
  claim @count == old @count + span.end - span.start and @available == old @available
  claim @indexes() == (old self).indexes() + range_list(span.start, span.end)

  // Leaving out empty spans keeps empty lists from costing time at every level below them.
  if span.start == span.end { return }
  @count += span.end - span.start
  if edit @spans.last() is some(last) and last.end == span.start {
    last.end = span.end
  } else {
    @spans.push(span)
  }
}

// Returns the level that the picked lists make, and the items that they hold.
pub fn Picks.of_lists(self, level: Level) -> (Level, Picks) {
  require @available == level.list_count()
  claim result.0.list_count() == @count and result.0.item_count() == result.1.count
  claim result.1.available == level.item_count()
  claim result.1.indexes() == level.indexes_of_all(@indexes())
  claim has_sizes(result.0.offsets, level, @indexes())

  var offsets: List<Int> = [0], contents = Picks(level.item_count())
  offsets.reserve(@count)
  for at, lists in @spans {
    invariant are_offsets(offsets) and offsets[offsets.size - 1] == contents.count
    invariant contents.indexes() == level.indexes_of_all(indexes_in(@spans[..at]))

    spec done = indexes_in(@spans[..at])
    shift = contents.count - level.offsets[lists.start]
    for list in lists.start..lists.end {
      invariant are_offsets(offsets) and offsets[offsets.size - 1] == level.offsets[list] + shift
      invariant has_sizes(offsets, level, done + range_list(lists.start, list))

      offsets.push(level.offsets[list + 1] + shift)
    }

    contents.add(level.contents(lists))
    proof indexes_of_span(level, done, lists.start, lists.end)
    prove indexes_in(@spans[..at + 1]) == done + range_list(lists.start, lists.end)
  }

  (Level(offsets), contents)
}

// Returns copies of the picked values.
pub fn Picks.of_values<T: Copy>(self, values: [T]) -> List<T> {
  require @available == values.size
  claim result.size == @count
  claim every at, index in @indexes() { identical(result[at], values[index]) }

  var picked = List<T>()
  picked.reserve(@count)
  for at, run in @spans {
    invariant picked.size == @spans[..at].sum(span => span.end - span.start)
    invariant every place, index in indexes_in(@spans[..at]) {
      identical(picked[place], values[index])
    }

    picked.extend(values[run.start..run.end])
  }

  picked
}
