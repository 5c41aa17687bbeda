# jagged
Lists of uneven lists, nested to any depth, held as one flat list of values and one list of offsets for each level. You can filter, sort, pad, reduce, flatten and regroup at any depth, and spread a shallower array across a deeper one. No call changes an array: each returns a new one.

Add it to a Stet project with `stet add PATH/TO/THIS/FOLDER local/jagged`. Then:

```stet
import local/jagged { Jagged }

fn main() {
  // Orders hold shipments, which hold the prices of parcels.
  orders: List<List<List<Int>>> = [[[120, 30], [], [50]], [], [[80, 200]]]
  prices = Jagged.from_lists(orders).expand(parcels => parcels)
  percent_off = Jagged<Int>.from_list([10, 50, 25])

  charged = prices.combine(percent_off, (price, off) => price - price * off / 100)
  Console.print("{charged}")                              // [[[108, 27], [], [45]], [], [[60, 150]]]
  Console.print("{charged.reduce(1, all => all.sum())}")  // [180, 0, 210]
  Console.print("{prices.filter_values(n => n > 60)}")    // [[[120], [], []], [], [[80, 200]]]

  by_order = prices.flatten(2)
  Console.print("{by_order}")                                       // [[120, 30, 50], [], [80, 200]]
  Console.print("{by_order.regroup(prices.counts(2)) == prices}")   // true
}
```

demo/main.stet is a longer program, which starts from records and handles a refusal.

## Depths and paths
A *path* is an item's position in each list above it, from 0, and its *depth* is the length of that path. Above, the whole array is at depth 0, the orders are at 1, the shipments at 2 and the prices at 3, and `prices.get([2, 0, 1])` is 200. All of an array's values are at one depth, which is the array's. A call's `depth` is always that of the items which it drops, adds, moves or replaces.

| To | Call |
|-|-|
| Build an array | `Jagged.scalar(value)`, `from_list(values)` and `from_lists(lists)` give depths 0, 1 and 2. `expand(f)` replaces each value by a list, and so adds a level. `from_offsets(values, offsets)` takes the offsets for depths 1 and down |
| Read it | `depth()`, `values`, `offsets(depth)`, `get(path)`, `==` and `"{array}"` |
| Look at its lists | `list_at(path)` and `lists(depth)` return views, which have `size()`, `is_empty()`, `path()` and `values()` |
| Map | `map(f)` |
| Filter | `filter_values(keep)`, `filter_lists(depth, keep)`, or `select(mask)` with a `Jagged<Bool>` of any depth from 1 to the array's |
| Sort within each list | `sort_values()`, `sort_values_by(key)` and `sort_lists_by(depth, key)`. Each is stable, and takes `:descending` as a last argument |
| Pad or shorten | `pad_values(size, fill)`, `pad_lists(depth, size)`, which adds empty lists, and `truncate(depth, size)`. Padding never shortens a list |
| Reduce | `reduce(depth, f)` replaces each list there by `f` of all the values under it, and `counts(depth)` by its size |
| Remove or add a level | `flatten(depth)` replaces each list there by its contents, and `regroup(counts)` undoes that |
| Combine two arrays | `combine(other, f)`, where either may be deeper, `broadcast_to(deeper)`, and `check_match(other)` |

The closures of `filter_lists` and `sort_lists_by` are given a view. Any closure may fail, and its failure is passed on. `sort_values_by` calls its key in no set order, so the key should depend only on the value. To sort by the values of another array, `combine` the two first.

An array of optionals, such as `reduce` makes with `max`, can't be printed. Print its `values`, or `map` each none to something else first.

| A call fails with | When |
|-|-|
| `Mismatch { path, left_size, right_size }` | Two arrays differ on a level that both have. The path is that of the first list, in reading order, whose sizes differ |
| `BadDepth { depth, lowest, highest }` | The array has nothing at that depth for the call to work on |
| `BadOffsets { depth, position }` | Offsets don't start at 0, or fall, or don't end at the number of items below |
| `BadCount { path, count }` | A count for `regroup` is negative, or the counts add up to more than an Int holds |

Apart from sorts, a call on a whole array takes time in proportion to the values and lists that it reads and makes. Arrays share the levels that a call leaves alone, but not their values. Memory is the only limit on size and depth.

## What's proved
The proofs are checked for arrays of Int, with Int keys. Those about what a closure returns are for closures that can't fail and have no effects.

**Building and reading**
- Every array is well formed: each value and each inner list is in exactly one list. `from_offsets` accepts exactly the offsets that describe such an array.
- `from_list`, `from_lists`, `from_offsets` and `expand` hold just what they were given, in order.
- `get` and `list_at` find what's at a path. A view gives its own list's size, path and values.

**Mapping, filtering, sorting and padding**
- Mapping and sorting values leave every list in its place and at its size. Filtering values leaves every list in its place, and each innermost list holds exactly those of its values that passed, in order.
- `filter_lists` and `select` keep exactly the items that passed, and `truncate` keeps each list's first items, up to the size. Each stays in its own list and in order, with all that's under it.
- All three sorts put each list's own items in the order of their keys, in either direction, and items with equal keys keep their order. A list that moves takes along all that's under it.
- Padding adds just enough fill, or just enough empty lists, after each list's own items.

**Flattening, reducing and combining**
- `flatten` puts what was two levels down from each list directly in it, and `counts` gives each list's size.
- Flattening a level and regrouping by its counts is never refused, and restores the original. If `regroup` accepts other counts, its new lists have those sizes and hold the array's own items.
- `reduce` gives each list exactly the values whose paths go through it.
- `combine`, `check_match`, `broadcast_to` and `select` succeed exactly when the shared levels match, if the depths suit the call. Their Mismatch has the two lists' sizes at its path, each on its own side. Those differ, and no list before it differs.
- `combine` and `broadcast_to` pair each value of the deeper array with the value on the same path in the other.
- A BadCount has the path and the value of the first count that no list could have.

**Panics**
- With closures that neither fail nor panic, no call panics, apart from the cases under "What's checked at run time".

**Time**
- A view's `values()` goes down a level only while it has items left. Filtering, sorting and truncating never carry an empty run of items down to the next level. How long a call takes is only tested.

## What's only tested
- **Refusals:** what a BadDepth or a BadOffsets says, which other counts `regroup` accepts, and what its Mismatch says.
- **Closures:** that each call passes on its closure's failure, that `sort_values_by` is still right if its key could fail or has effects, and that `reduce` calls its closure just once for each list.
- **Reading:** what an array prints as, and what `offsets` and a view's `is_empty()` return.
- **Other types:** texts and floats have a few tests, which include where a NaN sorts.
- **Time:** test/large.stet runs the main calls on 1.8 million values, on lists of 500,000 items and on an array of depth 300,000. It fails if a check takes 5 s of CPU time, where the slowest takes under 0.2 s. That catches a quadratic call, or a `map`, `reduce`, filter, sort or truncation of values that copies the levels above them. It wouldn't catch a call that's just a few times slower.

The calls are also compared with a plain tree of lists, on random arrays of depths 0 to 5. Up to depth 3, those have lists of up to 70 items.

## What's checked at run time
- A size for padding or truncating that's negative, or above 2^56, panics.
- Running out of memory, as padding to a huge size can, stops the program.
- `filter_lists`, `select`, `truncate` and `sort_lists_by` share two helpers, whose sums and indexes are checked as they run. Only a bug of ours could fail one of those.
