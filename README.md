# jagged
Lists of uneven lists, nested to any depth, held as one flat list of values and one list of offsets for each level. You can filter, sort, pad, reduce, flatten and regroup at any depth, and spread a shallower array across a deeper one. No call changes an array: each returns a new one.

Add it to a Stet project with `stet add PATH/TO/THIS/FOLDER local/jagged`. Then:

```stet
import local/jagged { Jagged }

fn main() {
  // Orders hold shipments, which hold the prices of parcels.
  orders: List<List<List<Int>>> = [[[120, 30], [], [50]], [], [[80, 200]]]
  prices = Jagged.from_lists(orders).expand(parcels => parcels)
  percent_off = Jagged<Int>.from_list([10, 50, 25])

  charged = prices.combine(percent_off, (price, off) => price - price * off / 100)
  Console.print("{charged}")                              // [[[108, 27], [], [45]], [], [[60, 150]]]
  Console.print("{charged.reduce(1, all => all.sum())}")  // [180, 0, 210]
  Console.print("{prices.filter_values(n => n > 60)}")    // [[[120], [], []], [], [[80, 200]]]

  by_order = prices.flatten(2)
  Console.print("{by_order}")                                       // [[120, 30, 50], [], [80, 200]]
  Console.print("{by_order.regroup(prices.counts(2)) == prices}")   // true
}
```

demo/main.stet is a longer program, which starts from records and handles a refusal.

## Depths and paths
A *path* is an item's position in each list above it, from 0, and its *depth* is the length of that path. Above, the whole array is at depth 0, the orders are at 1, the shipments at 2 and the prices at 3, and `prices.get([2, 0, 1])` is 200. All of an array's values are at one depth, which is the array's. A call's `depth` is always that of the items which it drops, adds, moves or replaces.

| To | Call |
|-|-|
| Build an array | `Jagged.scalar(value)`, `from_list(values)` and `from_lists(lists)` give depths 0, 1 and 2. `expand(f)` replaces each value by a list, and so adds a level. `from_offsets(values, offsets)` takes the offsets for depths 1 and down |
| Read it | `depth()`, `values`, `offsets(depth)`, `get(path)`, `==` and `"{array}"` |
| Look at its lists | `list_at(path)` and `lists(depth)` return views, which have `size()`, `is_empty()`, `path()` and `values()` |
| Map | `map(f)` |
| Filter | `filter_values(keep)`, `filter_lists(depth, keep)`, or `select(mask)` with a `Jagged<Bool>` of any depth from 1 to the array's |
| Sort within each list | `sort_values()`, `sort_values_by(key)` and `sort_lists_by(depth, key)`. Each is stable, and takes `:descending` as a last argument |
| Pad or shorten | `pad_values(size, fill)`, `pad_lists(depth, size)`, which adds empty lists, and `truncate(depth, size)`. Padding never shortens a list |
| Reduce | `reduce(depth, f)` replaces each list there by `f` of all the values under it, and `counts(depth)` by its size |
| Remove or add a level | `flatten(depth)` replaces each list there by its contents, and `regroup(counts)` undoes that |
| Combine two arrays | `combine(other, f)`, where either may be deeper, `broadcast_to(deeper)`, and `check_match(other)` |

The closures of `filter_lists` and `sort_lists_by` are given a view. Any closure may fail, and its failure is passed on.

| A call fails with | When |
|-|-|
| `Mismatch { path, left_size, right_size }` | Two arrays differ on a level that both have. The path is that of the first list, in reading order, whose sizes differ |
| `BadDepth { depth, lowest, highest }` | The array has nothing at that depth for the call to work on |
| `BadOffsets { depth, position }` | Offsets don't start at 0, or fall, or don't end at the number of items below |
| `BadCount { path, count }` | A count for `regroup` is negative, or the counts add up to more than an Int holds |

Apart from sorts, a call on a whole array takes time in proportion to the values and lists that it reads and makes. Arrays share the levels that a call leaves alone, but not their values. Memory is the only limit on size and depth.

## What's proved
The proofs are checked for arrays of Int, and those about what a closure returns are for closures that can't fail.
- Every array is well formed: each value and each inner list is in exactly one list. `from_offsets` accepts exactly the offsets that describe such an array.
- Mapping and sorting values leave every list in its place and at its size. Filtering values leaves every list in its place, and each innermost list holds exactly those of its values that passed, in order.
- Flattening a level and regrouping by its counts is never refused, and restores the original.
- `combine` succeeds exactly when the shared levels match. Its refusal names a path where the two lists' sizes differ, and no list before it differs.
- `combine` and `broadcast_to` pair each value of the deeper array with the value on the same path in the other.
- `reduce` gives each list exactly the values whose paths go through it.
- Sorting values keeps each list's own values, and padding values adds just enough fill after them.

## What's only tested
These are compared with a plain tree of lists, on random arrays of depths 0 to 5: the order that the sorts give, what `filter_lists`, `select`, `sort_lists_by`, `pad_lists`, `truncate`, `expand`, `flatten` and `counts` return, `regroup` with other counts, views and printing. `from_list` and `from_lists` are tested by examples. test/large.stet runs the main calls on 1.8 million values, and on an array of depth 100,000.

Some indexes inside the package are checked at run time, and only a bug of ours could fail one.
