// Short ways to write out an array of Ints.
import ../jagged { Jagged }

pub fn flat(take values: List<Int>) -> Jagged<Int> { Jagged.from_list(values) }

pub fn two_deep(take lists: List<List<Int>>) -> Jagged<Int> { Jagged.from_lists(lists) }

pub fn three_deep(take lists: List<List<List<Int>>>) -> Jagged<Int> {
  Jagged.from_lists(lists).expand(values => values)
}
