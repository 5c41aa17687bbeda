// Ways to look at an array's lists without copying them.

part of jagged

// One list of an array, which it borrows.
pub type ListView<T: Owned> { array: read Jagged<T>, depth: Int, index: Int }
  claim 0 <= @depth < @array.depth() and 0 <= @index < @array.shape.count_at(@depth)

// Returns the list at a path, or none if the path doesn't lead to a list.
pub fn Jagged.list_at(self, path: [Int]) -> ListView<T>? {
  from self
  claim (result is none) == (@shape.size_at(path) is none)
  claim if result is some(list) {
    identical(list.array, self)
      and list.depth == path.size
      and @shape.follow(path, path.size) == list.index
  }

  if path.size >= @depth() { return none }
  ListView { array: self, depth: path.size, index: try @shape.locate(path) }
}

// Returns all the lists at a depth, in reading order.
pub fn Jagged.lists(self, depth: Int) -> List<ListView<T>> fails BadDepth {
  claim succeeds == (0 <= depth < @depth())
  claim if succeeds { result.size == @shape.count_at(depth) }
  claim if succeeds {
    every index, list in result {
      identical(list.array, self) and list.depth == depth and list.index == index
    }
  }

  check_depth(depth, 0, @depth() - 1)
  List.filled_by(@shape.count_at(depth), index => @view(depth, index))
}

fn Jagged.view(self, depth: Int, index: Int) -> ListView<T> {
  from self
  require 0 <= depth < @depth(), 0 <= index < @shape.count_at(depth)

  ListView { array: self, depth, index }
}

// Calls a function on each list at a depth, without holding all their views at once.
fn Jagged.map_views<T: Owned, U, E>(
  self,
  depth: Int,
  read_list: fn(ListView<T>) -> U fails E,
) -> List<U> fails E {
  require 0 <= depth < @depth()
  claim if succeeds { result.size == @shape.count_at(depth) }
  claim if E is nothing and succeeds {
    every index, made in result { identical(made, read_list(@view(depth, index))) }
  }

  List.filled_by(@shape.count_at(depth), index => read_list(@view(depth, index)))
}

// Returns the number of items that are directly in the list.
pub fn ListView.size(self) -> Int {
  claim result == @array.contents(@depth, @index).size

  @array.shape.levels[@depth].size_of(@index)
}

pub fn ListView.is_empty(self) -> Bool { @size() == 0 }

// Returns all the values under the list, however deep they are.
pub fn ListView.values(self) -> [T] {
  claim @array.values_under(@depth, @index) is some(under) and identical(result, under)

  span = @array.shape.values_under(@depth, @index)
  @array.values[span.start..span.end]
}

pub fn ListView.path(self) -> List<Int> {
  claim result.size == @depth and @array.shape.follow(result, @depth) == @index

  @array.shape.path_of(@depth, @index)
}

// An array prints as its nested lists would, as in [[1, 2], []].
Jagged<T: Owned + Shown> is Shown {
  fn text(self) -> Text {
    if @depth() == 0 { "{@values[0]}" } else { @lists_text() }
  }
}

// This keeps a stack of its own, since an array can be deeper than recursion can go.
fn Jagged.lists_text<T: Owned + Shown>(self) -> Text {
  require @depth() >= 1

  // For each depth that's open, the lists there that are still to be printed.
  var pending: List<Span> = [Span.one(0)], text = "", needs_comma = false
  while not pending.is_empty() {
    invariant every open, span in pending { span.is_within(@shape.count_at(open)) }

    depth = pending.size - 1
    lists = pending.remove(depth)
    if lists.start == lists.end {
      if depth > 0 { text.add("]") }
      needs_comma = true
      continue
    }

    if needs_comma { text.add(", ") }
    pending.push(Span { ..lists, start: lists.start + 1 })
    items = @shape.levels[depth].contents(Span.one(lists.start))
    is_innermost = depth == @depth() - 1
    if is_innermost {
      text.add("{@values[items.start..items.end]}")
      needs_comma = true
    } else {
      text.add("[")
      pending.push(items)
      needs_comma = false
    }
  }

  text
}
