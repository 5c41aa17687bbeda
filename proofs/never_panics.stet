// The other claims are about calls that return, so a call that panicked would meet them all. These
// make the calls with any arguments, and with closures that don't panic. They catch each refusal,
// so that one call's success says nothing about the next one's arguments.
//
// An importer that says `must not panic` needs more, which test/no_panics.sh checks. Each helper
// has to state what its guards rely on in a plain `require`, since a `proved require` isn't enough
// there.

part of proved

pub fn build(array: Jagged<Int>, value: Int, values: List<Int>, lists: List<List<Int>>) {
  claim never panics

  _ = Jagged.scalar(value)
  _ = Jagged.from_list(values)
  _ = Jagged.from_lists(lists)
  _ = Jagged.from_offsets(values, lists) catch _ {}
  _ = array.expand(n => lists.get(n) else values)
}

pub fn look(array: Jagged<Int>, depth: Int, path: [Int]) {
  claim never panics

  _ = array.offsets(depth) catch _ {}
  _ = array.get(path)
  _ = array.list_at(path)
  _ = array.lists(depth) catch _ {}
}

pub fn print(array: Jagged<Int>) -> Text {
  claim never panics

  "{array}"
}

pub fn look_at_list(list: ListView<Int>) {
  claim never panics

  _ = list.size()
  _ = list.is_empty()
  _ = list.values()
  _ = list.path()
}

pub fn change_values(array: Jagged<Int>, answers: [Int], order: Order) {
  claim never panics

  _ = array.map(n => answers.get(n) else n)
  _ = array.filter_values(n => answers.has(n)) catch _ {}
  _ = array.sort_values(order) catch _ {}
  _ = array.sort_values_by(n => answers.get(n) else n, order) catch _ {}
}

// These add up the sizes of what they pick. Those totals fit because no item is picked twice, which
// isn't proved, so the two functions that keep them are left to their guards.
pub fn pick(
  array: Jagged<Int>,
  depth: Int,
  size: Size,
  mask: Jagged<Bool>,
  paths: [List<Int>],
  order: Order,
) {
  claim never panics except [Picks.add, Picks.of_lists]

  _ = array.filter_lists(depth, list => paths.has(list.path())) catch _ {}
  _ = array.select(mask) catch _ {}
  _ = array.truncate(depth, size) catch _ {}
  _ = array.sort_lists_by(depth, list => paths.find(list.path()) else -1, order) catch _ {}
}

pub fn pad(array: Jagged<Int>, depth: Int, size: Size, fill: Int) {
  claim never panics

  _ = array.pad_values(size, fill) catch _ {}
  _ = array.pad_lists(depth, size) catch _ {}
}

pub fn change_depth(array: Jagged<Int>, depth: Int, counts: Jagged<Int>) {
  claim never panics

  _ = array.reduce(depth, all => all.size) catch _ {}
  _ = array.counts(depth) catch _ {}
  _ = array.flatten(depth) catch _ {}
  _ = array.regroup(counts) catch _ {}
}

pub fn line_up(array: Jagged<Int>, other: Jagged<Int>) {
  claim never panics

  array.check_match(other) catch _ {}
  _ = array.combine(other, (left, right) => max(left, right)) catch _ {}
  _ = array.broadcast_to(other) catch _ {}
}

// Moving whole lists goes through the same two functions as `pick` does.
pub fn group(
  array: Jagged<Int>,
  keys: Jagged<Int>,
  wanted: Jagged<Int>,
  grouped: Grouped<Int, Int>,
) {
  claim never panics except [Picks.add, Picks.of_lists]

  _ = array.group_by(keys) catch _ {}
  _ = array.group_into(keys, wanted) catch _ {}
  _ = array.put_back(grouped) catch _ {}
}

pub fn band(
  array: Jagged<Int>,
  ints: Banding<Int>,
  sizes: Banding<Size>,
  floats: Banding<F64>,
  pairs: Banding<(Int, F64)>,
) {
  claim never panics except [Picks.add, Picks.of_lists]

  _ = array.group_into_bands(ints.keys, ints.bands) catch _ {}
  _ = array.group_into_bands(sizes.keys, sizes.bands) catch _ {}
  _ = array.group_into_bands(floats.keys, floats.bands) catch _ {}
  _ = array.group_into_bands(pairs.keys, pairs.bands) catch _ {}
}
