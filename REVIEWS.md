# Reviews

## 2027-01-07, of 03fec61
**No bug found.** Four gaps that the README or the notes name could hurt a user, and are listed below for the owner.

### What was tried
Everything ran in optimized builds of a separate program that added the package with `stet add`.
- **Every call against a plain model,** in about 8 million random steps, with thresholds from 0 to 100, lists on both sides of 255 cells, extreme indexes, copies of the map, and two trims in a row. It used 17 pairs of types, including Texts of NULs, recursive and ranged keys, a hash with three results, and optional, empty and 4 KB values.
- **A shared array of more than 2^32 cells,** with appends, a removal, a sweep, trims and compactions.
- **About 400 patterns of 200,000 keys,** such as strides, grids and padded or repeated Texts, with three seeds. None crowded the built-in hash.
- **Times on a million keys,** at thresholds of 1, 25, 99 and 100: queues and stacks after a trim, a key that keeps going from one value to two and back, draining, turnover, and merging maps. None took a second.
- **The README's four examples** print what they say. The compiler refuses a `retain` or `sweep_values` whose function fails, a `sweep_keys` whose function reads the map, and extending a list by an uncopied slice of the same map.

### For the owner to decide
1. **At the default threshold, a trim often takes no cells out of the shared array.** This is the open question in NOTES.md, and it's the usual case for lists that were built by `append`, one after another.
   - Append 12 values of 256 bytes to each of 100,000 keys, and trim. It reports 400,000, but the array still has all 1,600,000 cells. Memory goes from 439 MB to 437 MB, so about 100 MB stays. Lists of 5, 8, 9, 13 or 1,000 values, or of random sizes up to 200, kept all their cells too.
   - The README's way round it is a threshold of 0. A user who forgets to raise that again pays 1.1 ms for each list's next append, on 200,000 lists of six.
   - Should a trim always compact?
2. **A trim can nearly double the memory in use while it runs.** The map above peaks at 839 MB. The README's section on trimming only warns of the shared array's copy, but the hash table's slots cost as much. A million lone values of 256 bytes, beside a shared array of just 27 MB, go from 437 MB to a peak of 766 MB, and end at 363 MB. A million Text keys with u32 values go from 122 MB to 202 MB, and end at 102 MB. Is that acceptable for a user who trims because memory is short?
3. **A key that holds a NaN loses its values without warning.** This needs a hash of your own. With `data Point { x: F64 }`, three appends to `Point { x: NaN }` add three keys, `get` returns nothing, and `remove_key` returns 0. Likewise, `remove` never finds a value that's NaN. Both follow `==`. Is a warning in the README enough?
4. **The map's proofs are for sample types, and not for each user's.** The README didn't say so. I saw no type go wrong, and a caller's own claim about `append`, `trim` and `get` was proved with u16 keys and records that hold a float. Should proved.stet call every method, for more types?

Two slow cases that the owner has already accepted are still there: taking the first of `entries` over and over (0.7 s for 40,000 keys), and a bare id as the hash (0.7 s for 50,000 multiples of 832,040).

## 2027-01-07, of 0115942
**One bug found:** four minutes of work where a second would do. I saw no wrong answer or panic. The four gaps in the review above are still open, and there's one more.

### The bug: a map that's filled with the first few entries of many other maps takes quadratic time
This keeps any ten keys from each batch, and gathers them in one index. It uses the built-in hash and every default, and no key is chosen by an attacker.

```stet
import local/multimap { MultiMap }

fn main() {
  var all = MultiMap<Int, u32>.new()
  for batch in 0..100_000 {
    var small = MultiMap<Int, u32>.new()
    for i in 0..100 { small.append(batch * 100 + i, 1) }
    for entry in small.entries().list().first_items(10) { all.extend(entry.key, entry.values) }
  }

  Console.print("{all.key_count()}")
}
```

**The right answer** is 1000000, in about a second. SPEC.md is about indexes of a million keys, and the README says that lookups and appends take constant time on average, and that keys come in no particular order. It takes 0.8 s if `all` is a `Map<Int, List<u32>>`, and 1.0 s if `all` is given `seed: 1`. Copying all ten million keys, and not just ten from each batch, takes 1.2 s.

**The program** prints 1000000 after **241 s**, in an optimized build. The finished index stays slow to read, where the README gives 14 ns for a `get`:

| Batches | Keys in `all` | Time to build | A `get` afterwards |
|-:|-:|-:|-:|
| 10,000 | 100,000 | 1.3 s | 6,000 ns |
| 20,000 | 200,000 | 6 s | 18,000 ns |
| 40,000 | 400,000 | 33 s | 37,000 ns |

It also happens with Text keys (8 s for 200,000), with 50 keys of each 100 (11 s for 500,000), with one key of each 20 (2 s for 100,000), and when `sweep_keys` keeps each batch's first ten and the whole batch is then copied (6.5 s for 200,000).

This isn't one of the two slow cases that the owner accepted: nothing is taken twice from one map, and the hash isn't the caller's. Neither the README nor the notes warn of it, or say to give maps different seeds.

### For the owner to decide
5. **A key with its own `equals` can be split in two without warning.** Give `type Login { name: Text }` an `equals` that ignores case, and `Login is Hashed { may read }`, which hashes its fields. "Ann" and "ANN" are then `==`, but appending to each makes two keys, and each `get` returns one of the two values. A comment in hashing.stet says that equal values must have equal hashes, but the README's section on keys doesn't, and says "A poor hash only costs time". Should it state that rule?

### What else was tried
All of it was in a separate program that added the package, and found nothing.
- **Other builds.** 1.2 million random calls against a model, in each of an optimized, a development, a JavaScript and a Wasm build. All four agreed, even on `space()` and the order of `entries`. The model also checked the questions of a `retain` that has effects, and that sweeps keep the order of `entries`.
- **Other types of key:** refined, distinct, boxed and frozen Texts, a refined Text with its own lookup that ignores case, optionals, `()`, and extreme u64s and i128s. A Set, a Deque, a Decimal and a Duration are refused when the program is built.
- **Arguments that come from the same map,** as in `append(k, get(k)[0])`, with values of up to 64 KB. They're right, and don't copy the map. Changing the map in a loop over `get` or `entries` is refused.
- **Hidden copies,** in optimized and development builds: sweeps and a trim of a million keys, and sweeps and visits of a 1 MB key with a million values.
- **Eight tasks** that append to and trim one shared map.
- **`stet release --scripts`** passes on a fresh clone.
