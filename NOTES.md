# Notes

## Open questions about the spec
None.

## Rules that must always hold
1. Every array is well formed: each value and each inner list is in exactly one list.
2. Empty inner lists keep their places when I map, sort or filter values.
3. Flattening a level and regrouping by its counts gives me back my array.
4. Two arrays combine exactly when their shared levels match, and a refusal names the first path where they differ.
5. A value that I spread reaches everything under the item in its position, and nothing else. Two arrays line up by position alone, from the outermost list down, and only their lists' sizes are checked. So a discount stays with its order if I combine first and sort afterward, and not if I sort first.
6. Sorting, filtering and padding never move anything into another list, and lose only what I filtered out.
7. A reduction counts each value once, for the item that holds it.
8. When I group, each item lands, whole, in exactly one group of its own list: the one that has its key, or whose band its key lies in. So an item whose key lies in two bands is refused, and never given to the first.
9. When I group into bands, every list gets exactly my bands, in my order.
10. The groups' keys always match the grouped array, so the two combine.
11. Putting back what I grouped is never refused, and gives me my array.
12. Saving and loading undo each other. An array's values and its offsets at every depth are never refused, and give me my array, and any that are accepted read back exactly.

## Other rules that a user would notice
- An array with no values still has a depth, so empty arrays of different depths aren't equal.
- An array of depth 0 has no list, so filtering, sorting or padding its value fails with BadDepth.
- `from_offsets` checks that depth 0 has two offsets, then that each depth's start at 0 and never fall, and then where each depth's end. The first of those that's wrong is the refusal, so `[[5]]` is refused at position 1.
- A list of one item isn't stretched to match a longer one. Only a shallower array is spread. So if two arrays' outermost lists differ in size, they're refused, at the path `[]`.
- `combine` checks the shapes before it calls its closure at all.
- If `regroup`'s counts don't add up, the Mismatch has the list's size on the left and the counts' sum on the right.
- `reduce` gives its closure an empty slice for a list with no values, so `max` gives none there.
- `sort_values_by` may skip a value that's alone in its list if its key can't fail. If the key would fail on several values, the failure that's passed on may be from any of them.
- Grouping checks the keys' depth, their levels, any wanted keys' depth and their levels, in that order, before it looks at a key. The first of those that's wrong is the refusal.
- A key that's wanted twice in one list is refused even if that list serves no list of the array.
- -0.0 is in the same bands as 0.0.
- If an array that's put back doesn't reach the grouped items, the BadDepth has that array's depth as `depth` and `highest`, and the grouped items' as `lowest`.
