# Reviews

## 2027-01-06, at de6658b
**No bug was found.**

### What was tried
- 316,000 random calls, chained on arrays that start at depths 0 to 5, against a separate model in Python. They covered filtering, sorting, padding, truncating, flattening, regrouping, reducing, combining, the three groupings and putting back. Every answer and every refusal's sentence agreed.
- Sorts of up to 100,000 floats, in both directions, with many ties, both zeros, infinities and NaNs, alone and inside tuples and lists.
- The ends of Int as keys, bands, counts, offsets, depths and paths. Bands of u8 and Decimal, optional keys, arrays of arrays, and texts that look like lists.
- Times for 2 million keys that would trouble a weak hash, for 1 to a million bands, and for one huge list among many small ones. Nothing was quadratic.
- Releases of 11 importers: README.md's three programs, and others with floats, texts, and closures that fail or have effects. All passed.

### For the owner to decide
Each of these was seen. The first three give a wrong answer with no warning, though each follows the rules as they're written.
1. **A flat list of rates is spread over the orders, and not over the bands.** In README.md's postage example, using `Jagged.from_list(rates)` as `rate_by_group` gives `[[4, 4, 4], [], [12, 12]]` in place of `[[7, 4, 7], [], [4, 7]]`. That's how the ticket's first case spreads rates over a flat array. It's accepted whenever there are as many orders as bands. Do you want a call that gives each band its rate?
2. **`put_back` accepts any array of the right shape.** README.md warns of sorting, but there are other ways to go wrong. Group `[10, 20, 30, 40]` by `[1, 2, 1, 2]`. Filtering out the 10, padding to 2 with 0 and putting back gives `[30, 20, 0, 40]`, so the 30 has changed rows. Putting the groups back with the `Grouped` for `[1, 1, 2, 2]` gives `[10, 30, 20, 40]`.
3. **A NaN takes a row out of its place in a sort by several keys.** `[(0, NaN), (1, 5), (0, 2)]` sorts to `[(0, 2), (1, 5), (0, NaN)]`. Only NOTES.md warns of that.
4. **Bands that share an end work until a key lands on it,** and then the whole call is refused. That's the open question in NOTES.md. README.md's way around it, `end.nextafter(0.0)`, works only for an end above 0. At 0.0 or -1.0 the call is still refused. `end.nextafter(-F64.infinity())` works for all three.
5. **Many lists with many bands take a lot of memory.** 100,000 orders of one price each, in 1,000 bands, took 3.2 GB and 1 s. That's 32 bytes for each group, even an empty one, and running out stops the program.
6. **Very many bands take more than "a few times a sort".** 2 million keys took 88 ms to sort, 105 ms to put in the ticket's 1,000 bands, and 1.3 s to put in a million bands.
7. **A size of `Int.max_value()` panics,** so `truncate` can't be given that to mean "no limit".
8. **The result of reducing by `max` can't be printed,** and `max` can't be a sort's key as it stands, since it's optional. Neither compiles.

## 2027-01-06, a second review, at da9d4ed
**No bug was found.** This one looked where the first didn't, through programs that import the package.

### What was tried
- Filtering, sorting, padding, regrouping, spreading, grouping and putting back, in released programs, with values that are `()`, Bools, bytes, i128s, Durations, variants or Maps. Also documents split into sentences and words.
- 72,000 sorts of records by text keys, in both directions, with many ties, against a known answer. The keys were borrowed, built afresh, able to fail, or had effects. The lists had up to 600 items.
- Closures that fail part way through six of the calls. Each failure was passed on, and the array was left as it was.
- 2 million chains of calls on one array from several threads at once. Four programs were also run as JavaScript, and printed the same as their native builds.
- Times with one huge key among 400,000 small ones, with a huge fill or spread value, and for `get`, `list_at`, `offsets` and `path` in long loops. Nothing was quadratic.
- Ways for an importer to damage an array, by moving its values out or editing through `get`. Neither compiles.
- Importers with claims of their own, or with `must only panic explicitly`, and `stet prove deps`. All passed.

### For the owner to decide
Each of these was seen. The first four give a wrong answer with no warning, though each follows the rules as they're written.
1. **After sorting orders, one order's discount can land on another's parcels.** The prices `[[300], [100], [200]]`, less `[50, 0, 10]` percent, are `[[150], [100], [180]]`. Sort the orders by their totals first, and the same `combine` gives `[[50], [200], [270]]`. A sort keeps the number of orders, so that's never refused. README.md warns of sorting only for `put_back`, and a reader could take rule 5 in NOTES.md to rule this out. Do you want the warning for `combine` too?
2. **`group_by` can order each list's groups differently, and `combine` goes by position.** Group `[[100, 200], [100, 200]]` by `[["book", "toy"], ["toy", "book"]]`. Give each order `[0, 50]` percent off for books and toys, in the way that README.md gives each its rates, and put that back. The result is `[[100, 100], [100, 100]]`, where `[[100, 100], [50, 200]]` was meant. `group_into` is the call for this job.
3. **Saving every level's offsets and loading them adds a level.** `offsets` starts at depth 0, but `from_offsets` starts at depth 1. So `[[1, 2], [3]]` comes back as `[[[1, 2], [3]]]`. An array has no JSON form, so users have to write this themselves.
4. **A NaN wins a "top N".** Sorting `[1, NaN, 5]` in descending order and truncating to 1 gives `[NaN]`. Only NOTES.md says that a NaN is the largest.
5. **Whole numbers of a ranged type can't be grouped into bands.** With `type Grams = Int where 1 <= it <= 5000`, the keys `parcels.map(parcel => parcel.grams)` don't compile, and nor do keys of Size or Duration. `group_by` takes Grams. Mapping the keys by `Int(n)` first works.
6. **A program that says `must not panic` can't be released with many of the calls,** though README.md says that it's proved that no call panics. `filter_values`, `reduce` and `combine` were each rejected, with Ints and harmless closures. So were `pad_values`, `truncate` and `group_by`, whose checks README.md lists. `sort_values`, `flatten` and `regroup` passed. Nothing panicked.
7. **Grouping can be a little slower than README.md says,** which is 20 to 150 ms for 2 million Int keys, and at most about four times a sort. With keys that nearly all differ, in one list, `group_by` took 175 to 260 ms. With one key in each list it took 50 to 80 ms, which was nearly six times the sort.
