# jagged
This Stet package holds lists of uneven lists, nested to any depth. It's for data such as orders that hold shipments that hold parcels, or documents that hold sentences that hold words. It stores them as one flat list of values, and one list of offsets for each level.

You can filter, sort, pad, reduce, flatten, regroup and group at any depth. You can also spread a shallower array across a deeper one, such as a discount for each order onto every parcel. No call changes an array: each returns a new one.

The main rules are proved for arrays of Int, and the rest are tested. The sections "What's proved" and "What's only tested" below say which are which.

## A first program
Make a project, and add the package to it:

```sh
stet new shop tool empty
cd shop
stet add PATH/TO/THIS/FOLDER local/jagged
```

Put this in src/main.stet, and run it with `stet run`. The comments show what it prints.

```stet
import local/jagged { Jagged }

fn main() {
  // Orders hold shipments, which hold the prices of parcels.
  orders: List<List<List<Int>>> = [[[120, 30], [], [50]], [], [[80, 200]]]
  prices = Jagged.from_lists(orders).expand(parcels => parcels)
  percent_off = Jagged<Int>.from_list([10, 50, 25])

  charged = prices.combine(percent_off, (price, off) => price - price * off / 100)
  Console.print("{charged}")                              // [[[108, 27], [], [45]], [], [[60, 150]]]
  Console.print("{charged.reduce(1, all => all.sum())}")  // [180, 0, 210]
  Console.print("{prices.filter_values(n => n > 60)}")    // [[[120], [], []], [], [[80, 200]]]

  by_order = prices.flatten(2)
  Console.print("{by_order}")                                       // [[120, 30, 50], [], [80, 200]]
  Console.print("{by_order.regroup(prices.counts(2)) == prices}")   // true
}
```

demo/main.stet is a longer program, which starts from records and handles a refusal.

## Depths and paths
A *path* is an item's position in each list above it, from 0, and its *depth* is the length of that path. Above, the whole array is at depth 0, the orders are at 1, the shipments at 2 and the prices at 3, and `prices.get([2, 0, 1])` is 200. All of an array's values are at one depth, which is the array's. A call's `depth` is always that of the items which it drops, adds, moves or replaces.

In *reading order*, a list comes before its contents, and those come before the next list. So `[0, 1]` comes before `[1]`, though `[1]` is shallower.

## The calls
| To | Call |
|-|-|
| Build an array | `Jagged.scalar(value)`, `from_list(values)` and `from_lists(lists)` give depths 0, 1 and 2. `expand(f)` replaces each value by a list, and so adds a level. `from_offsets(values, offsets)` takes a list of offsets for each depth, from depth 0 |
| Read it | `depth()`, `values`, `offsets(depth)`, `get(path)`, `==` and `"{array}"` |
| Look at its lists | `list_at(path)` and `lists(depth)` return views, which have `size()`, `is_empty()`, `path()` and `values()` |
| Map | `map(f)` |
| Filter | `filter_values(keep)`, `filter_lists(depth, keep)`, or `select(mask)` with a `Jagged<Bool>` of any depth from 1 to the array's |
| Sort within each list | `sort_values()`, `sort_values_by(key)` and `sort_lists_by(depth, key)`. Each is stable, and takes `:descending` as a last argument |
| Pad or shorten | `pad_values(size, fill)`, `pad_lists(depth, size)`, which adds empty lists, and `truncate(depth, size)`. Padding never shortens a list |
| Reduce | `reduce(depth, f)` replaces each list there by `f` of all the values under it, and `counts(depth)` by its size |
| Remove or add a level | `flatten(depth)` replaces each list there by its contents, and `regroup(counts)` undoes that |
| Group by key | `group_by(keys)`, `group_into(keys, wanted)` or `group_into_bands(keys, bands)`, and `put_back(grouped)` undoes any of them |
| Combine two arrays | `combine(other, f)`, where either may be deeper, `broadcast_to(deeper)`, and `check_match(other)` |

The closures of `filter_lists` and `sort_lists_by` are given a view. Any closure may fail, and its failure is passed on. `sort_values_by` calls its key in no set order, so the key should depend only on the value. Every other closure is called once for each item, in reading order. To sort by the values of another array, `combine` the two first.

An array of optionals, such as `reduce` makes with `max`, can't be printed. Print its `values`, or `map` each none to something else first.

## When a call is refused
| A call fails with | When |
|-|-|
| `Mismatch { path, left_size, right_size }` | Two arrays differ on a level that both have. The path is that of the first list, in reading order, whose sizes differ. The array that the call was made on is on the left |
| `BadDepth { depth, lowest, highest }` | The array has nothing at that depth for the call to work on |
| `BadOffsets { depth, position }` | Offsets don't start at 0, or fall, or don't end at the number of items below. Or depth 0 doesn't have exactly two: the position is then the first that's missing, or 2 if there are more. With no lists of offsets, any number of values but one is refused at depth 0, position 0 |
| `BadCount { path, count }` | A count for `regroup` is negative, or the counts add up to more than an Int holds |
| `RepeatedKey { path }` | A key is wanted twice in one list. The path is the first repeat's, in `wanted` |
| `UnwantedKey { path }` | No key is wanted twice, but an item's key isn't wanted, or is in no band. The path is the first such item's |
| `AmbiguousKey { path }` | Every item's key is in a band, but one is in more than one. The path is the first such item's |

## Two arrays line up by position
**Two arrays line up by position alone, from the outermost list down, and only their lists' sizes are checked.** That goes for every call that takes two: `combine`, `broadcast_to`, `check_match`, `select`, `regroup`, `group_by`, `group_into`, `group_into_bands` and `put_back`.

An array can't say which order you meant. If you sort one of the two, or move its items in any other way, and the sizes still match, nothing is refused. Each item then gets the discount, the key or the row of the one whose position it took. So make those calls first, and sort afterward:

```stet
import local/jagged { Jagged }

fn less(price: Int, off: Int) -> Int { price - price * off / 100 }

fn by_total(prices: Jagged<Int>) -> Jagged<Int> {
  prices.sort_lists_by(1, order => order.values().sum())
}

fn main() {
  prices = Jagged<Int>.from_lists([[300], [100], [200]])
  percent_off = Jagged<Int>.from_list([50, 0, 10])

  // Safe: take the discounts off, and then sort.
  Console.print("{by_total(prices.combine(percent_off, less))}")  // [[100], [150], [180]]

  // Safe: to sort by the full prices, first pair each with its discount, so that they move together.
  paired = prices.combine(percent_off, (price, off) => (price, off))
  sorted = paired.sort_lists_by(1, order => order.values().sum(((price, _)) => price))
  Console.print("{sorted.map(((price, off)) => less(price, off))}")  // [[100], [180], [150]]

  // Wrong: the sort puts the order of 100 first, so that one gets the 50 percent.
  Console.print("{by_total(prices).combine(percent_off, less)}")  // [[50], [200], [270]]
}
```

## Sorting by keys that may be NaN
**A sort's key that is or holds a NaN counts as the largest,** and ties with any other such key. So it wins a "top N", and takes a row out of its place in a sort by several keys. Filter those values out first, or give the sort a key that has no NaN in it:

```stet
import local/jagged { Jagged }

fn main() {
  nan = 0.0 / 0.0
  prices = Jagged<F64>.from_list([1.0, nan, 5.0])
  known = prices.filter_values(price => not price.is_nan())
  Console.print("{prices.sort_values(:descending).truncate(1, 1)}")  // [NaN]
  Console.print("{known.sort_values(:descending).truncate(1, 1)}")   // [5]

  // Each row is a region and a price. The NaN takes its row out of region 0.
  rows = Jagged<(Int, F64)>.from_list([(0, nan), (1, 5.0), (0, 2.0)])
  Console.print("{rows.sort_values()}")  // [(0, 2), (1, 5), (0, NaN)]

  // This key keeps the regions together, and puts a NaN last in its own region.
  by_region = rows.sort_values_by(((region, price)) => {
    (region, price.is_nan(), if price.is_nan() { 0.0 } else { price })
  })

  Console.print("{by_region}")  // [(0, 2), (0, NaN), (1, 5)]
}
```

## Grouping by key
- `group_by(keys)` groups the items at the keys' depth, within each list, and so adds a level. Groups come in the order in which their keys first appear, and their items keep their order. An empty list keeps its place, with no groups. It returns a `Grouped`, which has the grouped `array` and the groups' `keys`. Keys may be whole numbers, texts or tuples of those, but floats don't compile. Group those into bands, as below.
- `group_into(keys, wanted)` gives every list, even an empty one, exactly the wanted groups, in the wanted order. Some of those may be empty. `wanted` has any depth from 1 to the keys'. Each of its innermost lists serves all the lists at or under its path, so a flat list serves them all.
- `put_back(grouped)` undoes a grouping. It works on any array that matches `grouped.array` down to the grouped items, whatever its values are and whatever is under those items. It goes by position, so if you filter a group and pad it again, what's left goes back to other rows.

This program goes from rows to totals, and back to rows:

```stet
import local/jagged { Jagged }

data Row { order: Int, shipment: Text, price: Int }

fn main() {
  rows = Jagged.from_list([
    Row { order: 9, shipment: "y", price: 80 },
    Row { order: 7, shipment: "x", price: 120 },
    Row { order: 7, shipment: "z", price: 50 },
    Row { order: 9, shipment: "y", price: 200 },
    Row { order: 7, shipment: "x", price: 30 },
  ])

  // Order 8 has no rows. Wanting it gives it a place, so the discounts line up.
  order_ids = Jagged<Int>.from_list([7, 8, 9])
  percent_off = Jagged<Int>.from_list([10, 50, 25])
  orders = rows.group_into(rows.map(row => row.order), order_ids)
  shipments = orders.array.group_by(orders.array.map(row => row.shipment))
  Console.print("{shipments.keys}")  // [["x", "z"], [], ["y"]]

  charged = shipments.array.combine(percent_off, (row, off) => row.price - row.price * off / 100)
  totals = charged.reduce(1, all => all.sum())
  Console.print("{charged}")  // [[[108, 27], [45]], [], [[60, 150]]]
  Console.print("{totals}")   // [180, 0, 210]

  // The last grouping is undone first.
  Console.print("{charged.put_back(shipments).put_back(orders)}")  // [60, 108, 45, 150, 27]

  // To give each row its order's total, spread the totals over the rows first.
  Console.print("{totals.broadcast_to(orders.array).put_back(orders)}")  // [210, 180, 180, 210, 180]
}
```

**`group_by` can order each list's groups differently, so a table of rates calls for `group_into`.** Rates line up with groups by position, and nothing is refused if the sizes match.

```stet
import local/jagged { Jagged }

fn main() {
  prices = Jagged<Int>.from_lists([[100, 200], [300, 400]])
  kinds = Jagged<Text>.from_lists([["book", "toy"], ["toy", "book"]])

  // The second order's first group is its toys, which would get the rate for books.
  Console.print("{prices.group_by(kinds).array}")  // [[[100], [200]], [[300], [400]]]

  // Here every order has its books first.
  wanted = Jagged<Text>.from_list(["book", "toy"])
  Console.print("{prices.group_into(kinds, wanted).array}")  // [[[100], [200]], [[400], [300]]]
}
```

## Grouping into bands
`group_into_bands(keys, bands)` gives every list, even an empty one, a group for each band, in the order given. A band is a pair of its lowest and its highest key, both included. The result is a `Grouped` like any other, whose `keys` are the bands, and its groups' sizes are a histogram. This program charges postage by weight:

```stet
import local/jagged { Jagged }

fn main() {
  // Orders hold the weights of parcels, in grams.
  weights = Jagged<Int>.from_lists([[700, 120, 2000], [], [500, 501]])
  bands: List<(Int, Int)> = [(0, 500), (501, 2000), (2001, 5000)]
  rates: List<Int> = [4, 7, 12]

  banded = weights.group_into_bands(weights, bands)
  Console.print("{banded.array}")            // [[[120], [700, 2000], []], [[], [], []], [[500], [501], []]]
  Console.print("{banded.array.counts(2)}")  // [[1, 2, 0], [0, 0, 0], [1, 1, 0]]

  // Each order has a group for each band, so each order gets the whole list of rates.
  rate_by_group = weights.counts(1).expand(_ => rates)
  postage = rate_by_group.broadcast_to(banded.array).put_back(banded)
  Console.print("{postage}")  // [[7, 4, 7], [], [4, 7]]
}
```

The keys and the bands' ends are numbers of one type. That may be a float, or any type of whole number, even one with a range, such as `Size` or `type Grams = Int where 1 <= it <= 5000`. Other plain values that have an order work too, such as Durations and tuples of numbers, but texts don't. Use a tuple in place of a fixed-size array such as `[Int; 2]`: that compiles and gives the right groups, but a release can't prove the search for it, and is rejected.

A band whose lowest is above its highest, or that has a NaN for an end, holds nothing, but still gets its group. An item whose key is in no band, as a NaN always is, is refused with UnwantedKey. A key or an end that holds a NaN, as `(1, NaN)` does, counts as one.

**An item whose key is in two bands is refused with AmbiguousKey,** since each item goes in exactly one group. Bands may come in any order, and may overlap or repeat where no key lies. So `(0.0, 1.0)` and `(1.0, 2.0)` work until a key is exactly 1.0.

To have float bands meet with no overlap and no gap, end each at the float just below the next one's start:

```stet
import local/jagged { Jagged }

// This works for any finite start, even zero or below.
fn just_below(start: F64) -> F64 { start.nextafter(-F64.infinity()) }

fn main() {
  bands: List<(F64, F64)> = [(-9.0, just_below(-1.0)), (-1.0, just_below(0.0)), (0.0, 9.0)]
  keys = Jagged<F64>.from_list([0.0, -1.0, -1.5, -0.5])
  Console.print("{keys.group_into_bands(keys, bands).array}")  // [[-1.5], [-1, -0.5], [0]]
}
```

## Saving and loading
An array is its `values` and its `offsets(depth)` at every depth, from depth 0. `from_offsets` takes just those, and makes an array whose depth is the number of lists of offsets.

```stet
import local/jagged { Jagged }

// The old form lacks the offsets for depth 0, which are 0 and the size of the outermost list.
fn from_old_offsets(take values: List<Int>, take offsets: List<List<Int>>) -> Jagged<Int> {
  size = if offsets.is_empty() { values.size } else { offsets[0].size - 1 }
  offsets.insert(0, [0, size])
  Jagged.from_offsets(values, offsets)
}

fn main() {
  array = Jagged<Int>.from_lists([[1, 2], [3]])
  offsets = List.filled_by(array.depth(), depth => copy array.offsets(depth))
  Console.print("{offsets}")                                     // [[0, 2], [0, 2, 3]]
  Console.print("{Jagged.from_offsets(array.values, offsets)}")  // [[1, 2], [3]]

  Console.print("{from_old_offsets([1, 2, 3], [[0, 2, 3]])}")  // [[1, 2], [3]]
  Console.print("{from_old_offsets([1, 2, 3], [[0, 3]])}")     // [[1, 2, 3]]
  Console.print("{from_old_offsets([1, 2, 3], [])}")           // [1, 2, 3]
}
```

**Load offsets in the old form, which began at depth 1, as `from_old_offsets` does.** Don't count on a refusal to tell the forms apart. If the outermost list had exactly one item, `from_offsets` accepts the old form, and gives that item alone.

## Time and memory
Apart from sorts, a call on a whole array takes time in proportion to the values and lists that it reads and makes. For `group_by` and `group_into` that's on average, since they hash the keys. Grouping into bands sorts the bands once, and then makes a binary search for each key, however they overlap.

Grouping is never quadratic, and usually takes within a few times as long as sorting shuffled keys in the same lists. But it can take much longer than that sort, as the first and last rows show. These times are for 2 million Ints.

| The array | The grouping | Its time | A sort's time |
|-|-|-|-|
| One value in each list | `group_by` | 39 ms | 5 ms |
| One list | `group_by`, with a million possible keys | about 190 ms | about 70 ms |
| One list | 1,000 bands | about 90 ms | about 70 ms |
| One list | A million bands | 726 ms | 56 ms |

Keys that are texts took up to about 0.5 s. The 1,000 bands took about 1.5 times as long as `group_into` by the bands' numbers, and `put_back` took less than a sort.

**Each group takes memory even if it's empty,** and `group_into` and `group_into_bands` give every list all its groups. So 100,000 lists in 1,000 bands took over 3 GB, and running out of memory stops the program.

Arrays share the levels that a call leaves alone, but not their values. Memory is the only limit on size and depth, except that one list can have at most 2^32 - 1 groups.

## What's checked at run time
- A size for padding or truncating that's negative, or above 2^56, panics. So `Int.max_value()` can't be passed to mean "no limit".
- Running out of memory, as padding to a huge size or wanting many groups in each of many lists can, stops the program.
- `filter_lists`, `select`, `truncate`, `sort_lists_by`, grouping and putting back share two helpers, whose sums and indexes are checked as they run. Only a bug of ours could fail one of those.

## In a program that must not panic
A program that says `must not panic` can't use the calls that share those two helpers: `filter_lists`, `select`, `truncate`, `sort_lists_by`, `group_by`, `group_into`, `group_into_bands` and `put_back`. If it makes one of them, its release may name its other calls on arrays too.

With whole numbers, and closures that can't panic, it can be released with every other call. For `pad_values` and `pad_lists`, the size has to be known to be in range, as a `Size` is. Each release proves that for its own program. test/no_panics.sh releases one that makes all those calls, with Int, u64 and a type that has a range.

## What's proved
These rules are proved for arrays of Int with Int keys, and for bands with keys of Size, F64 and `(Int, F64)` too. They share two gaps:
- A call that takes a closure is proved for the closures that this package passes to it, and not for every closure that you could write. Rules about a closure's answers cover only those that can't fail and have no effects.
- When levels don't match, it's proved that the call is refused, and that any Mismatch has the right path. For calls other than `combine` and `check_match`, it's only tested that the refusal is a Mismatch and not a BadDepth.

**Building and reading**
- Every array is well formed: each value and each inner list is in exactly one list. `from_offsets` accepts exactly the offsets that describe such an array.
- `from_list`, `from_lists`, `from_offsets` and `expand` hold just what they were given, in order.
- Building from an array's values and its offsets at every depth is never refused, and gives that array. Offsets are accepted only if the new array reads back exactly those offsets and values.
- `get` and `list_at` find what's at a path. A view gives its own list's size, path and values.

**Mapping, filtering, sorting and padding**
- Mapping and sorting values leave every list in its place and at its size. Filtering values leaves every list in its place, and each innermost list holds exactly those of its values that passed, in order.
- `filter_lists` and `select` keep exactly the items that passed, and `truncate` keeps each list's first items, up to the size. Each stays in its own list and in order, with all that's under it.
- All three sorts put each list's own items in the order of their keys, in either direction, and items with equal keys keep their order. A list that moves takes along all that's under it.
- Padding adds just enough fill, or just enough empty lists, after each list's own items.

**Flattening, reducing and combining**
- `flatten` replaces each list at its depth by that list's contents, and `counts` gives each list's size.
- Flattening a level and regrouping by its counts is never refused, and restores the original. If `regroup` accepts other counts, its new lists have those sizes and hold the array's own items.
- `reduce` gives each list exactly the values whose paths go through it.
- `combine`, `check_match`, `broadcast_to` and `select` succeed exactly when the call allows the arrays' depths and their shared levels match. Their Mismatch names the first list whose sizes differ, and gives both sizes.
- `combine` and `broadcast_to` pair each value of the deeper array with the value on the same path in the other.
- A BadCount has the path and the value of the first count that no list could have.

**Grouping and putting back**
- Each item lands, whole, in exactly one group: the one that has its key, or whose band its key lies in, in the item's own list. A group has no other items, and its items keep their order.
- The groups' keys match the grouped array, so the two always combine.
- `group_by` succeeds exactly when the keys' depth is from 1 to the array's, and their levels match the array's. Each list's groups are its own keys, in the order in which they first appear.
- `group_into` gives each list exactly the wanted keys that are on its path, in their order. It refuses just three things, in this order: a wrong depth or level, a key that's wanted twice, and an item whose key isn't wanted. It names the first such key or item.
- `group_into_bands` gives each list exactly the bands, in their order, and no item is in a band that its key lies outside. It refuses just three things, in this order: a wrong depth or level, an item whose key is in no band, and one whose key is in several. It names the first such item.
- Putting back what any of the three calls grouped is never refused, and restores the original.
- `put_back` accepts exactly the arrays that match down to the grouped items. It moves their items whole, and by position, just as it moves the grouped array's.
- A Mismatch from any of these calls names the first list that differs, with the array that's being grouped or put back on the left.

**Panics**
- No call panics, apart from the cases under "What's checked at run time". Your own closure still can.

**Time**
- Filtering, sorting, truncating and a view's `values()` never follow an empty list down through the levels below it. How long a call takes is only tested.

## What's only tested
- **Refusals:** what a BadDepth or a BadOffsets says, which other counts `regroup` accepts, and what its Mismatch says. Also whether a refusal is a BadDepth or a Mismatch, as above, and how refusals print.
- **Closures:** that each call passes on its closure's failure, that `sort_values_by` is still right if its key could fail or has effects, and that every other closure is called once for each item, in reading order.
- **Building and reading:** what an array prints as, what `scalar` and a view's `is_empty()` return, and that `offsets` refuses a depth that has no lists.
- **Other types:** texts and floats have a few tests, which include where a NaN sorts, and grouping by texts and tuples. test/float_keys.sh checks that `group_by` and `group_into` don't compile with floats. The search for a key's band is also tested with u64, i128, F32, whole numbers with ranges, Bools, Durations, tuples, fixed-size arrays and records, and test/band_keys.sh releases a program that groups F32s, grams, sizes, Durations and pairs into bands.
- **Time:** test/large.stet runs the main calls on 1.8 million values, on lists of 500,000 items and on an array of depth 300,000. It also groups one list of a million items, a million small lists and a mix, by keys that all differ and that all agree, and makes histograms of 2 million keys with 1,000 and 100,000 bands. It fails if a check takes 5 s of CPU time, where the slowest takes about 0.5 s. That catches a quadratic call, or a `map`, `reduce`, filter, sort or truncation of values that copies the levels above them. It wouldn't catch a call that's just a few times slower.

The calls are also compared with a plain tree of lists, on random arrays of depths 0 to 5. Up to depth 3, those have lists of up to 70 items. test/readme.sh runs the programs on this page, and checks what they print.

## Running the proofs and the tests
Run these in this folder. A change has to pass the last two, which take a few minutes together.

| To | Run |
|-|-|
| Run the tests, after an edit | `stet test` |
| Prove all the package's claims | `stet prove proved.stet` |
| Also prove them as the demo and the scripts use them | `stet prove --thorough` |
| Run the tests in full, and the scripts | `stet test --thorough --scripts` |

Each claim stands with the function or the type that it's about. proved.stet has the laws that take several calls, and proofs/ has lemmas, which are never compiled.

| A test of | Belongs in |
|-|-|
| A module that users can't import | A .tests file beside it, as bands.tests is beside bands.stet. refusals.tests has every refusal's sentence |
| A public call | The file in tests/ for that kind of call. But wrong depths all go in tests/depths.tests, and how closures are called in tests/closures.tests |
| What takes a release, a program that mustn't compile, or real time | A script in test/. One that needs a program that imports the package begins with test/support/importer.sh |

Three files in tests/ have only helpers. model.tests is the plain tree of lists, which has to stay apart from the code that it checks. drawing.tests draws random trees, and arrays.tests has short ways to write out an array.
