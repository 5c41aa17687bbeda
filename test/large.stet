// Runs the main calls on a wide array, a long one and a very deep one. It then checks that calls
// share the levels which they leave alone, groups huge lists and many small ones, and makes
// histograms with many bands. It fails if an answer is wrong or a call is far too slow, and prints
// the times. An argument sets the number of orders in the wide array.
import random
import tasks
import ../jagged { Jagged, UnwantedKey }

data WrongAnswer { call: Text }
data Stopped { call: Text, report: Text }

// The slowest check takes about 0.5 s, and a quadratic call would take minutes. This counts only
// CPU time, so a busy machine doesn't use it up.
const cpu_limit = 5s

fn check<E: Copy>(call: Str, is_right: concurrent fn() -> Bool fails E)
    fails WrongAnswer | Stopped | E {
  start = Clock.monotonic()
  limits = tasks.Limits { cpu: :total(cpu_limit) }
  passed = tasks.isolated(limits, f: is_right) catch tasks.StopReport(report) {
    fail Stopped { call, report: "{report}" }
  }

  if not passed { fail WrongAnswer { call } }
  Console.print("  {call.pad_end(16)}{(Clock.monotonic() - start).ms()} ms")
}

// Orders have 0 to 6 shipments, which have 0 to 6 parcels.
fn wide(order_count: Size) -> Jagged<Int> {
  var rng = random.new(1)
  Jagged.from_list(List.filled(order_count, 0))
    .expand(_ => List.filled(rng.below(7), 0))
    .expand(_ => List.filled_by(rng.below(7), _ => rng.below(1000)))
}

// One order has `size` shipments of a parcel each, and another has one shipment of `size` parcels.
fn long(size: Size) -> Jagged<Int> {
  var rng = random.new(1)
  values = List.filled_by(2 * size, _ => rng.below(1000))
  Jagged.from_offsets(values, [
    [0, 2],
    [0, size, size + 1],
    List.filled_by(size + 1, at => at) + [2 * size],
  ])
}

// One chain of lists goes all the way down, in the middle of as many empty lists as it has levels.
// A call that took each of those through each level would take quadratic time.
fn deep(depth: Size) -> Jagged<Int> {
  var levels = List.filled(depth, [0, 1].list())
  levels[1] = List.filled(depth / 2, 0) + List.filled(depth / 2, 1)
  levels[0] = [0, levels[1].size - 1]
  Jagged.from_offsets([7], levels)
}

fn check_all(array: Jagged<Int>) {
  total = array.values.sum()
  even_count = array.values.count(n => n % 2 == 0)
  outer = array.counts(1)
  depth = array.depth()
  inner = array.counts(depth - 1)
  Console.print("{array.values.size.with_noun("value", "values")} at depth {depth.with_commas()}")

  check("expand", () => array.expand(n => [n, n].list()).values.sum() == 2 * total)
  check("map", () => array.map(n => 2 * n).values.sum() == 2 * total)
  check("reduce", () => array.reduce(1, values => values.sum()).values.sum() == total)
  check("combine", () => array.combine(array, (a, b) => a + b).values.sum() == 2 * total)
  check("broadcast_to", () => outer.broadcast_to(array).values.size == array.values.size)
  check("regroup", () => array.flatten(2).regroup(array.counts(2)) == array)
  check("filter_values", () => array.filter_values(n => n % 2 == 0).values.size == even_count)
  check("select", () => array.select(array.map(n => n % 2 == 0)).values.size == even_count)
  check("filter_lists", () => {
    array.filter_lists(1, list => not list.values().is_empty()).values == array.values
  })

  check("sort_values", () => array.sort_values().values.sum() == total)
  check("sort_lists_by", () => {
    array.sort_lists_by(1, list => list.size()).counts(1).values == outer.values.sorted()
  })

  // This deals out the two halves in turn, so that no list keeps its neighbor.
  check("shuffling lists", () => {
    half = outer.values.size / 2
    array.sort_lists_by(1, list => list.path()[0] % half).values.sum() == total
  })

  check("pad_values", () => array.pad_values(6, 0).values.sum() == total)
  check("pad_lists", () => array.pad_lists(2, 6).counts(1) == outer.map(size => max(size, 6)))
  check("truncate", () => {
    [1, 100_000].all(limit => {
      array.truncate(depth, limit).counts(depth - 1) == inner.map(size => min(size, limit))
        and array.truncate(2, limit).counts(1) == outer.map(size => min(size, limit))
    })
  })

  check("group_by", () => {
    grouped = array.group_by(array.map(n => n % 3))
    grouped.array.put_back(grouped) == array
  })

  check("grouping lists", () => {
    grouped = array.group_by(outer)
    grouped.array.put_back(grouped) == array
  })

  check("group_into", () => {
    // Each item at depth 1 has its own list of wanted keys, which serves all the lists under it.
    grouped = array.group_into(array.map(n => n % 3), outer.expand(_ => [2, 0, 1].list()))
    grouped.keys.values.size == 3 * inner.values.size and grouped.array.put_back(grouped) == array
  })

  check("bands", () => {
    grouped = array.group_into_bands(array, [(500, 999), (0, 499)])
    grouped.keys.values.size == 2 * inner.values.size and grouped.array.put_back(grouped) == array
  })

  check("paths", () => {
    array.lists(depth - 1).all(list => {
      list.is_empty() or array.get(list.path() + [0]) == list.values()[0]
    })
  })

  check(
    "printing",
    () => "{array}".count("[")
      == List.filled_by(depth, at => at).sum(at => array.offsets(at).size - 1),
  )
}

// Groups lists of some sizes by keys that all differ, and by keys that all agree.
fn check_grouping(title: Str, take sizes: List<Int>) {
  array = Jagged.from_list(List.filled_by(sizes.sum(), at => at)).regroup(Jagged.from_list(sizes))
  Console.print(title)

  // These differ only in their high bits, which a weak hash would ignore.
  differing = array.map(n => n << 40)
  check("keys differ", () => has_groups(array, differing, array.values.size))
  check("keys agree", () => has_groups(array, array.map(_ => 7), sizes.size))
  check("text keys", () => has_groups(array, array.map(n => "key {n}"), array.values.size))
  check("wanted keys", () => array.group_into(differing, differing).array.flatten(2) == array)
}

fn has_groups<K: Owned + Key + Copy>(array: Jagged<Int>, keys: Jagged<K>, count: Int) -> Bool {
  grouped = array.group_by(keys)
  grouped.keys.values.size == count and grouped.array.put_back(grouped) == array
}

// Makes histograms of one list, in which each key from 0 up comes once. With 100,000 bands, a call
// that looked at each band for each key, or at each pair of bands, would take far too long.
fn check_histograms(band_count: Size) {
  size = 2_000_000
  width = size / band_count
  var rng = random.new(1), values = List.filled_by(size, at => at)
  var bands = List.filled_by(band_count, at => (at * width, (at + 1) * width - 1))
  rng.shuffle(edit values)
  rng.shuffle(edit bands)
  keys = Jagged.from_list(values)
  even = List.filled(band_count, width)
  Console.print("a histogram with {band_count.with_commas()} bands")

  check("Int keys", () => histogram(keys, bands) == even)
  check("float keys", () => {
    histogram(keys.map(key => F64(key)), bands.map(((low, high)) => (F64(low), F64(high)))) == even
  })

  // One wide band holds every key, and the narrow ones inside it lie between the keys.
  check("nested bands", () => {
    narrow = bands.map(((low, _)) => (2 * low + 1, 2 * low + 1))
    histogram(keys.map(key => 2 * key), narrow + [(0, 2 * size)])
      == List.filled(band_count, 0) + [size]
  })

  // Every key but the last lies in all the bands.
  check("refusing", () => {
    _ = histogram(
      Jagged.from_list(values + [-1]),
      List.filled(band_count, (0, size)),
    ) catch UnwantedKey(bad) {
      return bad.path == [size]
    }

    false
  })
}

fn histogram<K: Number>(keys: Jagged<K>, bands: [(K, K)]) -> List<Int> {
  keys.group_into_bands(keys, bands).array.counts(1).values
}

// A call that copied the levels which it leaves alone would move 800 GB here.
fn check_sharing() {
  var offsets = List.filled(1_000_000, 0)
  offsets.push(1)
  array = Jagged<Int>.from_offsets([7], [[0, 1_000_000], offsets, [0, 1]])
  Console.print("1 value beside a million lists, 100,000 times over")

  check("map", () => repeatedly(() => array.map(n => n + 1).values == [8]))
  check("reduce", () => repeatedly(() => array.reduce(2, values => values.sum()).values == [7]))
  check("filter_values", () => repeatedly(() => array.filter_values(n => n > 7).values.is_empty()))
  check("sort_values", () => repeatedly(() => array.sort_values().values == [7]))
  check("truncate", () => repeatedly(() => array.truncate(3, 1).values == [7]))
}

fn repeatedly<E>(is_right: fn() -> Bool fails E) -> Bool fails E {
  for _ in 0..100_000 {
    if not is_right() { return false }
  }

  true
}

fn main() {
  order_count = match Env.args() {
    [] => 200_000
    [count, ..] => count.to_int() else panic("the argument is a number of orders")
  }

  check_all(wide(order_count))
  check_all(long(500_000))
  check_all(deep(300_000))
  check_sharing()

  check_grouping("grouping one huge list", [1_000_000])
  check_grouping("grouping a million small lists", List.filled(1_000_000, 2))

  // The small lists mustn't each pay to clear a table that the huge one grew.
  check_grouping("grouping a mix", [1_000_000].list() + List.filled_by(100_000, at => 1 + at % 20))

  check_histograms(1000)
  check_histograms(100_000)
}
