# Notes

## Open questions about the spec
None.

## Rules that must always hold
1. Every array is well formed: each value and each inner list is in exactly one list.
2. Empty inner lists keep their places when I map, sort or filter values.
3. Flattening a level and regrouping by its counts gives me back my array.
4. Two arrays combine exactly when their shared levels match, and a refusal names the first path where they differ.
5. A value that I spread reaches everything under the item in its position, and nothing else. Two arrays line up by position alone, from the outermost list down, and only their lists' sizes are checked. So a discount stays with its order if I combine first and sort afterward, and not if I sort first.
6. Sorting, filtering and padding never move anything into another list, and lose only what I filtered out.
7. A reduction counts each value once, for the item that holds it.
8. When I group, each item lands, whole, in exactly one group of its own list: the one that has its key, or whose band its key lies in. So an item whose key lies in two bands is refused, and never given to the first.
9. When I group into bands, every list gets exactly my bands, in my order.
10. The groups' keys always match the grouped array, so the two combine.
11. Putting back what I grouped is never refused, and gives me my array.
12. Saving and loading undo each other. An array's values and its offsets at every depth are never refused, and give me my array, and any that are accepted read back exactly.

## Other rules that a user would notice
- The "first" path is the first in reading order: a list comes before its contents, and those come before the next list. So `[0, 1]` is named before `[1]`, though `[1]` is shallower.
- Reducing at a depth turns each item there into one value, made from all the values under it. Nothing adds across sibling lists position by position, as a column sum would.
- A level's counts are a jagged array, and not a flat list. `[[[]], []]` and `[[], [[]]]` flatten to the same array and have the same flat counts, so a flat list couldn't restore both.
- An array with no values still has a depth, so empty arrays of different depths aren't equal.
- `from_offsets` checks that depth 0 has two offsets, then that each depth's start at 0 and never fall, and then where each depth's end. The first of those that's wrong is the refusal, so `[[5]]` is refused at position 1.
- If two arrays' outermost lists differ in size, the refusal's path is `[]`.
- A list of one item isn't stretched to match a longer one. Only a shallower array is spread.
- `combine` checks the shapes before it calls its closure at all.
- If `regroup`'s counts don't add up, the Mismatch has the list's size on the left and the counts' sum on the right.
- `reduce` gives its closure an empty slice for a list with no values, so `max` gives none there.
- A sort's key that is or holds a NaN sorts as the largest, and ties with any other such key. So sorting by `(region, price)` takes a row with a NaN price out of its region: `(0, NaN)` comes after `(1, 5)`. To keep the regions together, sort by `(region, price.is_nan(), if price.is_nan() { 0.0 } else { price })`.
- An array of depth 0 has no list, so filtering, sorting or padding its value fails with BadDepth.
- A size for padding or truncating that's negative, or above 2^56, is the caller's bug, and panics. So `Int.max_value()` can't be passed to mean "no limit".
- `sort_values_by` calls its key in no set order, and may skip a value that's alone in its list if the key can't fail. If the key would fail on several values, the failure that's passed on may be from any of them. Every other closure is called once for each item, in reading order.
- Groups come in the order in which their keys first appear, and items keep their order within a group. An empty list keeps its place, with no groups.
- With wanted keys, every list that's grouped, even an empty one, gets exactly the wanted groups, in the wanted order. Each innermost list of wanted keys serves every list at or under its path.
- Grouping checks the keys' depth, their levels, the wanted keys' depth, their levels, keys that are wanted twice, and then items that aren't wanted. The first of those that's wrong is the refusal.
- A key that's wanted twice in one list is refused at its second appearance, even if that list serves no list of the array.
- A Mismatch has the array that's being grouped or put back on the left.
- Putting back takes any array that matches the grouped one down to the grouped items. For one that doesn't go that deep, the BadDepth has that array's depth as `depth` and `highest`, and the grouped items' as `lowest`.
- `group_by` and `group_into` don't compile with keys that are or hold floats. Grouping into bands takes floats.
- A band includes both its ends. One whose lowest is above its highest, or that has a NaN for an end, holds nothing, but still gets its group. A NaN key is in no band, and -0.0 is in the same bands as 0.0.
- Bands may come in any order, and may overlap or repeat. Only an item is refused, and never a band.
- Grouping into bands checks the keys' depth, their levels, items that are in no band, and then items that are in several. So an UnwantedKey is the refusal even if an earlier item is in two bands.
- Grouping takes within a few times as long as a sort of shuffled keys, and is never quadratic. That goes for a thousand bands over one list of millions of keys too.
