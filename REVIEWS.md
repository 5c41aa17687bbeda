# Reviews

## 2027-01-06, at de6658b
**No bug was found.**

### What was tried
- 316,000 random calls, chained on arrays that start at depths 0 to 5, against a separate model in Python. They covered filtering, sorting, padding, truncating, flattening, regrouping, reducing, combining, the three groupings and putting back. Every answer and every refusal's sentence agreed.
- Sorts of up to 100,000 floats, in both directions, with many ties, both zeros, infinities and NaNs, alone and inside tuples and lists.
- The ends of Int as keys, bands, counts, offsets, depths and paths. Bands of u8 and Decimal, optional keys, arrays of arrays, and texts that look like lists.
- Times for 2 million keys that would trouble a weak hash, for 1 to a million bands, and for one huge list among many small ones. Nothing was quadratic.
- Releases of 11 importers: README.md's three programs, and others with floats, texts, and closures that fail or have effects. All passed.

### For the owner to decide
Each of these was seen. The first three give a wrong answer with no warning, though each follows the rules as they're written.
1. **A flat list of rates is spread over the orders, and not over the bands.** In README.md's postage example, using `Jagged.from_list(rates)` as `rate_by_group` gives `[[4, 4, 4], [], [12, 12]]` in place of `[[7, 4, 7], [], [4, 7]]`. That's how the ticket's first case spreads rates over a flat array. It's accepted whenever there are as many orders as bands. Do you want a call that gives each band its rate?
2. **`put_back` accepts any array of the right shape.** README.md warns of sorting, but there are other ways to go wrong. Group `[10, 20, 30, 40]` by `[1, 2, 1, 2]`. Filtering out the 10, padding to 2 with 0 and putting back gives `[30, 20, 0, 40]`, so the 30 has changed rows. Putting the groups back with the `Grouped` for `[1, 1, 2, 2]` gives `[10, 30, 20, 40]`.
3. **A NaN takes a row out of its place in a sort by several keys.** `[(0, NaN), (1, 5), (0, 2)]` sorts to `[(0, 2), (1, 5), (0, NaN)]`. Only NOTES.md warns of that.
4. **Bands that share an end work until a key lands on it,** and then the whole call is refused. That's the open question in NOTES.md. README.md's way around it, `end.nextafter(0.0)`, works only for an end above 0. At 0.0 or -1.0 the call is still refused. `end.nextafter(-F64.infinity())` works for all three.
5. **Many lists with many bands take a lot of memory.** 100,000 orders of one price each, in 1,000 bands, took 3.2 GB and 1 s. That's 32 bytes for each group, even an empty one, and running out stops the program.
6. **Very many bands take more than "a few times a sort".** 2 million keys took 88 ms to sort, 105 ms to put in the ticket's 1,000 bands, and 1.3 s to put in a million bands.
7. **A size of `Int.max_value()` panics,** so `truncate` can't be given that to mean "no limit".
8. **The result of reducing by `max` can't be printed,** and `max` can't be a sort's key as it stands, since it's optional. Neither compiles.
