# Notes

## Open questions about the spec
- **Which differing path is "first"?** We take reading order: a list comes before its contents, and those come before the next list. So `[0, 1]` is named before `[1]`, though `[1]` is shallower.
- **What does reducing at a depth combine?** We turn each item at that depth into one value, made from all the values under it. Nothing adds across sibling lists position by position, as a column sum would.
- **What are a level's "counts"?** We make them a jagged array, and not a flat list. `[[[]], []]` and `[[], [[]]]` flatten to the same array and have the same flat counts, so a flat list couldn't restore both.
- **Where does a key sort if one of its parts is a NaN?** We put it after all the keys with no NaN, as a plain list's sort does. So sorting by `(region, price)` takes a row with a NaN price out of its region: `(0, NaN)` comes after `(1, 5)`. The alternative is to refuse such keys. A caller can keep the regions together with `(region, price.is_nan(), if price.is_nan() { 0.0 } else { price })`.
- **May a sort's key rely on the order of its calls?** Not in `sort_values_by`, though every other closure is called once for each item, in reading order. A key that steps through a separate list of scores gives a wrong order, with no warning. To sort by another array, `combine` the two first. The alternative is to make all the keys before sorting, which takes memory for each.
- **Should a padding or truncating size that's out of range be refused?** It panics, so a program has to check a size that comes from its input, and can't pass `Int.max_value()` to mean "no limit". The alternative is a failure that every caller would have to handle.

## Rules that must always hold
1. Every array is well formed: each value and each inner list is in exactly one list.
2. Empty inner lists keep their places when I map, sort or filter values.
3. Flattening a level and regrouping by its counts gives me back my array.
4. Two arrays combine exactly when their shared levels match, and a refusal names the first path where they differ.
5. A value that I spread reaches everything under its own item, and nothing else. One order's discount never lands on another order's parcel.
6. Sorting, filtering and padding never move anything into another list, and lose only what I filtered out.
7. A reduction counts each value once, for the item that holds it.

## Other rules that a user would notice
- An array with no values still has a depth, so empty arrays of different depths aren't equal.
- If two arrays' outermost lists differ in size, the refusal's path is `[]`.
- A list of one item isn't stretched to match a longer one. Only a shallower array is spread.
- `combine` checks the shapes before it calls its closure at all.
- If `regroup`'s counts don't add up, the Mismatch has the list's size on the left and the counts' sum on the right.
- `reduce` gives its closure an empty slice for a list with no values, so `max` gives none there.
- A key that is or holds a NaN sorts as the largest, and ties with any other such key.
- An array of depth 0 has no list, so filtering, sorting or padding its value fails with BadDepth.
- A size for padding or truncating that's negative, or above 2^56, is the caller's bug, and panics.
- `sort_values_by` calls its key in no set order, and may skip a value that's alone in its list if the key can't fail. If the key would fail on several values, the failure that's passed on may be from any of them.
