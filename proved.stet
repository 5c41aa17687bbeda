// The package's laws, each proved by making the calls that a user would. Nothing imports this file.
import ./jagged { Jagged }

// Flattening a level and regrouping by its counts restores the original, and is never refused.
pub fn flatten_then_regroup(array: Jagged<Int>, depth: Int) -> Jagged<Int> {
  require 1 <= depth < array.depth()
  claim succeeds and result == array

  array.flatten(depth).regroup(array.counts(depth))
}
