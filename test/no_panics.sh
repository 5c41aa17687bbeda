#!/bin/sh
# A program that says `must not panic` has to pass a release. That proves the package's guards
# afresh, and can reject code that meets the claims in proofs/never_panics.stet.
set -eu
. test/support/importer.sh

cat > src/main.stet <<'END'
must not panic

import local/jagged { Jagged }

fn main() {
  orders = Jagged<Int>.from_lists([[1, 2], [], [3]])
  sizes = orders.reduce(1, all => all.size)
  Console.print("{orders.filter_values(n => n > 1)}")
  Console.print("{sizes}")
  Console.print("{orders.combine(sizes, (n, size) => max(n, size))}")
}
END

stet release
out/main > ../printed
diff - ../printed <<'END'
[[2], [], [3]]
[2, 0, 1]
[[2, 2], [], [3]]
END

# This one makes every call that README.md allows it, with arguments that a release can't foresee.
cat > src/main.stet <<'END'
must not panic

import local/jagged { Jagged }

type Grams = Int where 1 <= it <= 5000
data TooLarge {}

fn build<N: Ordered + Plain + Shown>(array: Jagged<N>, number: N) {
  offsets = List.filled_by(array.depth(), depth => copy array.offsets(depth))
  Console.print("{Jagged.from_offsets(array.values, offsets) == array}")
  Console.print("{Jagged.scalar(number)} {Jagged.from_list(array.values)}")
}

fn look<N: Ordered + Plain + Shown>(array: Jagged<N>, depth: Int) {
  Console.print("{array.get([0, depth]) is none} {array.list_at([depth]) is none}")
  for list in array.lists(depth) {
    Console.print("{list.size()} {list.is_empty()} {list.path()} {list.values()}")
  }
}

fn reshape<N: Ordered + Plain + Shown>(array: Jagged<N>, number: N, depth: Int, size: Size) {
  counts = array.counts(depth)
  array.check_match(counts)
  Console.print("{array.flatten(depth).regroup(counts)} {counts.broadcast_to(array)}")
  Console.print("{array.sort_values()} {array.sort_values(:descending)}")
  Console.print("{array.pad_values(size, number)} {array.pad_lists(depth, size)}")
}

fn pass_closures<N: Ordered + Plain + Shown, E>(
  array: Jagged<N>,
  number: N,
  depth: Int,
  change: fn(N) -> N fails E,
) fails jagged.BadDepth | jagged.Mismatch | E {
  largest = array.reduce(depth, all => change(all.max() else number))
  Console.print("{array.combine(largest, (left, right) => change(min(left, right)))}")
  Console.print("{array.map(change)} {array.expand(n => [n, change(n)].list())}")
  Console.print("{array.filter_values(n => change(n) > number)} {array.sort_values_by(change)}")
}

fn call_all<N: Ordered + Plain + Shown>(take lists: List<List<N>>, number: N) {
  array = Jagged.from_lists(lists)
  size = Env.args().size
  depth = size + 1
  build(array, number)
  look(array, depth)
  reshape(array, number, depth, size)
  pass_closures(array, number, depth, n => min(n, number))

  // This closure fails, has an effect, and edits what it captures.
  var last = number
  pass_closures(array, number, depth, n => {
    if n > number { fail TooLarge {} }
    Console.print("{n}")
    replace(edit last, n)
  })
}

fn main() {
  call_all<Int>([[1, 2], [], [3]], 3)
  call_all<u64>([[1, 2], [], [3]], 3)
  call_all<Grams>([[1, 2], [], [3]], 3)
}
END

stet release
out/main > /dev/null
