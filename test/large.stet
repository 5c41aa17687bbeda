// Runs each call on a wide array and on a very deep one, checks the answers, and prints the times.
// An argument sets the number of orders in the wide one.
import random
import ../jagged { Jagged }

data WrongAnswer { call: Text }

fn check<E>(call: Str, is_right: fn() -> Bool fails E) fails WrongAnswer | E {
  start = Clock.monotonic()
  if not is_right() { fail WrongAnswer { call } }
  Console.print("  {call.pad_end(16)}{(Clock.monotonic() - start).ms()} ms")
}

// Orders have 0 to 6 shipments, which have 0 to 6 parcels.
fn wide(order_count: Size) -> Jagged<Int> {
  var rng = random.new(1)
  Jagged.from_list(List.filled(order_count, 0))
    .expand(_ => List.filled(rng.below(7), 0))
    .expand(_ => List.filled_by(rng.below(7), _ => rng.below(1000)))
}

// One chain of lists goes all the way down, beside as many empty lists as it has levels. A call
// that took each of those through each level would take quadratic time.
fn deep(depth: Size) -> Jagged<Int> {
  var levels = List.filled(depth - 1, [0, 1].list())
  levels[0] = List.filled(depth, 0) + [1]
  Jagged.from_offsets([7], levels)
}

fn check_all(array: Jagged<Int>) {
  total = array.values.sum()
  even_count = array.values.count(n => n % 2 == 0)
  outer = array.counts(1)
  depth = array.depth()
  Console.print("{array.values.size.with_noun("value", "values")} at depth {depth.with_commas()}")

  check("map", () => array.map(n => 2 * n).values.sum() == 2 * total)
  check("reduce", () => array.reduce(1, values => values.sum()).values.sum() == total)
  check("combine", () => array.combine(array, (a, b) => a + b).values.sum() == 2 * total)
  check("broadcast_to", () => outer.broadcast_to(array).values.size == array.values.size)
  check("regroup", () => array.flatten(2).regroup(array.counts(2)) == array)
  check("filter_values", () => array.filter_values(n => n % 2 == 0).values.size == even_count)
  check("select", () => array.select(array.map(n => n % 2 == 0)).values.size == even_count)
  check("filter_lists", () => {
    array.filter_lists(1, list => not list.values().is_empty()).values == array.values
  })

  check("sort_values", () => array.sort_values().values.sum() == total)
  check("sort_lists_by", () => {
    array.sort_lists_by(1, list => list.size()).counts(1).values == outer.values.sorted()
  })

  check("pad_values", () => array.pad_values(6, 0).values.sum() == total)
  check("pad_lists", () => array.pad_lists(2, 6).counts(1).values.all(size => size == 6))
  check("truncate", () => array.truncate(depth, 1).counts(depth - 1).values.all(size => size <= 1))
  check(
    "printing",
    () => "{array}".count("[")
      == List.filled_by(depth, at => at).sum(at => array.offsets(at).size - 1),
  )
}

fn main() {
  order_count = match Env.args() {
    [] => 200_000
    [count, ..] => count.to_int() else panic("the argument is a number of orders")
  }

  check_all(wide(order_count))
  check_all(deep(100_000))
}
