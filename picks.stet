// A choice of items at one depth, which filtering and sorting carry down to the values.

import ./level { Level, Span, are_offsets }

// Some of `available` items, in the order that they were picked. Neighbors share a span, so that a
// run of them is copied at once.
pub type Picks {
  pub readonly available: Int,
  pub readonly spans: List<Span>,
  pub readonly count: Int,
}
  claim every span in @spans { 0 <= span.start <= span.end <= @available }
  claim @count == @spans.sum(span => span.end - span.start)

pub fn Picks.new(available: Int) -> Picks { Picks { available, spans: [], count: 0 } }

pub fn Picks.add(edit self, span: Span) {
  require span.is_within(@available)
  claim @count == old @count + span.end - span.start and @available == old @available

  // Leaving out empty spans keeps empty lists from costing time at every level below them.
  if span.start == span.end { return }
  @count += span.end - span.start
  if edit @spans.last() is some(last) and last.end == span.start {
    last.end = span.end
  } else {
    @spans.push(span)
  }
}

// Returns the level that the picked lists make, and the items that they hold.
pub fn Picks.of_lists(self, level: Level) -> (Level, Picks) {
  require @available == level.list_count()
  claim result.0.list_count() == @count and result.0.item_count() == result.1.count
  claim result.1.available == level.item_count()

  var offsets: List<Int> = [0], contents = Picks(level.item_count())
  offsets.reserve(@count)
  for at, lists in @spans {
    invariant offsets.size == 1 + @spans[..at].sum(span => span.end - span.start)
    invariant are_offsets(offsets) and offsets[offsets.size - 1] == contents.count

    shift = contents.count - level.offsets[lists.start]
    spec size_before = offsets.size
    for list in lists.start..lists.end {
      invariant offsets.size == size_before + list - lists.start
      invariant are_offsets(offsets) and offsets[offsets.size - 1] == level.offsets[list] + shift

      offsets.push(level.offsets[list + 1] + shift)
    }

    contents.add(level.contents(lists))
  }

  (Level(offsets), contents)
}

// Returns copies of the picked values.
pub fn Picks.of_values<T: Copy>(self, values: [T]) -> List<T> {
  require @available == values.size
  claim result.size == @count

  var picked = List<T>()
  picked.reserve(@count)
  for at, run in @spans {
    invariant picked.size == @spans[..at].sum(span => span.end - span.start)

    picked.extend(values[run.start..run.end])
  }

  picked
}
