// Calls that line up two arrays, which have to match on the levels that both have.

part of jagged

// Fails unless the levels that both arrays have are the same.
pub fn Jagged.check_match<T: Owned, U: Owned>(self, other: Jagged<U>) fails Mismatch {
  claim succeeds == @shape.matches(other.shape)
  claim if fails mismatch { @shape.first_differs_at(other.shape, mismatch) }

  if @shape.first_mismatch(other.shape) is some(mismatch) { fail mismatch }
}

// Makes a value from each pair, with this array's value first. If one array is shallower, each of
// its values is paired with every value under the same path in the other. The result has the shape
// of the deeper array.
pub fn Jagged.combine<T: Owned, U: Owned, V: Owned, E>(
  self,
  other: Jagged<U>,
  pair: fn(T, U) -> V fails E,
) -> Jagged<V> fails Mismatch | E {
  claim if succeeds { @shape.matches(other.shape) }
  claim if E is nothing { succeeds == @shape.matches(other.shape) }
  claim if fails Mismatch(mismatch) { @shape.first_differs_at(other.shape, mismatch) }
  claim if succeeds {
    result.shape == if @depth() <= other.depth() { other.shape } else { @shape }
  }

  claim if E is nothing and succeeds {
    every path: List<Int> {
      if @value_along(path) is some(left) and other.value_along(path) is some(right) {
        result.value_along(path) is some(made) and identical(made, pair(left, right))
      }
    }
  }

  @check_match(other)
  if @depth() < other.depth() { return spread(self, other, pair) }
  if @depth() > other.depth() {
    return spread(other, self, (right, left) => pair(left, right))
  }

  prove every path: List<Int> {
    if path.size >= @depth() {
      @shape.follow(path, @depth()) == other.shape.follow(path, @depth())
    }
  } by {
    alike_paths(@shape, other.shape, path, @depth())
  }

  values = List.filled_by(@values.size, index => pair(@values[index], other.values[index]))
  Jagged { shape: other.shape, values }
}

// Returns an array with the shape of a deeper one, in which each value of this array is repeated
// for every value under the same path there.
pub fn Jagged.broadcast_to<T: Owned + Copy, U: Owned>(self, deeper: Jagged<U>) -> Jagged<T>
    fails BadDepth | Mismatch {
  claim succeeds == (@depth() <= deeper.depth() and @shape.matches(deeper.shape))
  claim if fails Mismatch(mismatch) { @shape.first_differs_at(deeper.shape, mismatch) }
  claim if succeeds { result.shape == deeper.shape }
  claim if succeeds {
    every path: List<Int> {
      if @value_along(path) is some(value) and deeper.value_along(path) is not none {
        identical(result.value_along(path), some(value))
      }
    }
  }

  check_depth(@depth(), 0, deeper.depth())
  @combine(deeper, (value, _) => value)
}

fn spread<T: Owned, U: Owned, V: Owned, E>(
  shallow: Jagged<T>,
  deep: Jagged<U>,
  pair: fn(T, U) -> V fails E,
) -> Jagged<V> fails E {
  require shallow.depth() < deep.depth()
  require shallow.values.size == deep.shape.count_at(shallow.depth())
  claim if succeeds { result.shape == deep.shape }
  claim if E is nothing and succeeds and shallow.shape.matches(deep.shape) {
    every path: List<Int> {
      if deep.value_along(path) is some(inner) {
        shallow.value_along(path) is some(outer)
          and result.value_along(path) is some(made)
          and identical(made, pair(outer, inner))
      }
    }
  }

  offsets = deep.shape.items_by_ancestor(shallow.depth(), deep.depth()).offsets
  var values = List<V>()
  values.reserve(deep.values.size)
  for list, spread_value in shallow.values {
    invariant values.size == offsets[list]
    invariant if E is nothing {
      every done in 0..list {
        every at in offsets[done]..offsets[done + 1] {
          identical(values[at], pair(shallow.values[done], deep.values[at]))
        }
      }
    }

    spec before = values
    for index in offsets[list]..offsets[list + 1] {
      invariant values.size == index and identical(values[..before.size], before)
      invariant if E is nothing {
        every at in offsets[list]..index {
          identical(values[at], pair(spread_value, deep.values[at]))
        }
      }

      values.push(pair(spread_value, deep.values[index]))
    }
  }

  prove every path: List<Int> {
    if shallow.shape.matches(deep.shape)
        and path.size >= deep.depth()
        and deep.shape.follow(path, deep.depth()) is some(at) {
      shallow.shape.follow(path, shallow.depth()) is some(list)
        and offsets[list] <= at < offsets[list + 1]
    }
  } by {
    alike_paths(shallow.shape, deep.shape, path, shallow.depth())
    if deep.shape.follow(path, deep.depth()) is some(value) {
      ancestor_is_on_path(deep.shape, path, value, shallow.depth(), deep.depth())
    }
  }

  Jagged { shape: deep.shape, values }
}
