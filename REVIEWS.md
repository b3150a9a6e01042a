# Reviews

## 2027-01-07, of 03fec61
**No bug found.** Four gaps that the README or the notes name could hurt a user, and are listed below for the owner.

### What was tried
Everything ran in optimized builds of a separate program that added the package with `stet add`.
- **Every call against a plain model,** in about 8 million random steps, with thresholds from 0 to 100, lists on both sides of 255 cells, extreme indexes, copies of the map, and two trims in a row. It used 17 pairs of types, including Texts of NULs, recursive and ranged keys, a hash with three results, and optional, empty and 4 KB values.
- **A shared array of more than 2^32 cells,** with appends, a removal, a sweep, trims and compactions.
- **About 400 patterns of 200,000 keys,** such as strides, grids and padded or repeated Texts, with three seeds. None crowded the built-in hash.
- **Times on a million keys,** at thresholds of 1, 25, 99 and 100: queues and stacks after a trim, a key that keeps going from one value to two and back, draining, turnover, and merging maps. None took a second.
- **The README's four examples** print what they say. The compiler refuses a `retain` or `sweep_values` whose function fails, a `sweep_keys` whose function reads the map, and extending a list by an uncopied slice of the same map.

### For the owner to decide
1. **At the default threshold, a trim often takes no cells out of the shared array.** This is the open question in NOTES.md, and it's the usual case for lists that were built by `append`, one after another.
   - Append 12 values of 256 bytes to each of 100,000 keys, and trim. It reports 400,000, but the array still has all 1,600,000 cells. Memory goes from 439 MB to 437 MB, so about 100 MB stays. Lists of 5, 8, 9, 13 or 1,000 values, or of random sizes up to 200, kept all their cells too.
   - The README's way round it is a threshold of 0. A user who forgets to raise that again pays 1.1 ms for each list's next append, on 200,000 lists of six.
   - Should a trim always compact?
2. **A trim can nearly double the memory in use while it runs.** The map above peaks at 839 MB. The README's section on trimming only warns of the shared array's copy, but the hash table's slots cost as much. A million lone values of 256 bytes, beside a shared array of just 27 MB, go from 437 MB to a peak of 766 MB, and end at 363 MB. A million Text keys with u32 values go from 122 MB to 202 MB, and end at 102 MB. Is that acceptable for a user who trims because memory is short?
3. **A key that holds a NaN loses its values without warning.** This needs a hash of your own. With `data Point { x: F64 }`, three appends to `Point { x: NaN }` add three keys, `get` returns nothing, and `remove_key` returns 0. Likewise, `remove` never finds a value that's NaN. Both follow `==`. Is a warning in the README enough?
4. **The map's proofs are for sample types, and not for each user's.** The README didn't say so. I saw no type go wrong, and a caller's own claim about `append`, `trim` and `get` was proved with u16 keys and records that hold a float. Should proved.stet call every method, for more types?

Two slow cases that the owner has already accepted are still there: taking the first of `entries` over and over (0.7 s for 40,000 keys), and a bare id as the hash (0.7 s for 50,000 multiples of 832,040).
