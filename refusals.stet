// The reasons for which a call on a jagged array can be refused.

// The call works only at depths from lowest to highest, in an array like the one that it was given.
// If the array is too shallow for the call, highest is less than lowest.
pub data BadDepth { depth: Int, lowest: Int, highest: Int }

BadDepth is Shown {
  fn text(self) -> LogLine {
    if @highest < @lowest {
      return "depth {@depth} can't be used: the array is too shallow"
    }

    "depth {@depth} can't be used: it has to be from {@lowest} to {@highest}"
  }
}

pub fn check_depth(depth: Int, lowest: Int, highest: Int) fails BadDepth {
  claim succeeds == (lowest <= depth <= highest)

  if not (lowest <= depth <= highest) { fail BadDepth { depth, lowest, highest } }
}

// The offsets for the lists at this depth are wrong at this position. They have to start at 0,
// never fall, and end at the number of items one level down. Depth 0 has exactly two, unless the
// array is one value with no offsets at all.
pub data BadOffsets { depth: Int, position: Int }

BadOffsets is Shown {
  fn text(self) -> LogLine {
    "offset {@position} at depth {@depth} is wrong: offsets run from 0 up to the number of items"
  }
}

// Two arrays each have a list at this path, with these sizes. No list before it in reading order
// differs. Left is the array that the method was called on, and right is its argument.
pub data Mismatch { path: List<Int>, left_size: Int, right_size: Int }

Mismatch is Shown {
  fn text(self) -> LogLine {
    "the lists at path {@path} differ in size: {@left_size} on the left, {@right_size} on the right"
  }
}

// The count at this path is negative, or takes the total of the counts past the largest Int.
pub data BadCount { path: List<Int>, count: Int }

BadCount is Shown {
  fn text(self) -> LogLine {
    "no list can have the count at path {@path}, which is {@count}"
  }
}

// The wanted key at this path is already in its list. No wanted key before it is a repeat.
pub data RepeatedKey { path: List<Int> }

RepeatedKey is Shown {
  fn text(self) -> LogLine {
    "the wanted key at path {@path} repeats an earlier one in its list"
  }
}

// The item at this path is the first whose key isn't among those wanted for its list, or is in no
// band.
pub data UnwantedKey { path: List<Int> }

UnwantedKey is Shown {
  fn text(self) -> LogLine { "the item at path {@path} has a key that isn't wanted" }
}

// The item at this path is the first whose key lies in more than one band. It can only go in one
// group, and to choose for the caller could give it the wrong rate.
pub data AmbiguousKey { path: List<Int> }

AmbiguousKey is Shown {
  fn text(self) -> LogLine {
    "the item at path {@path} has a key that's in more than one band"
  }
}
