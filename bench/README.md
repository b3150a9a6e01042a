# Benchmarks
The programs here only measure, and nothing fails if they're slow. Build one with `stet build`, which optimizes, from the package's top folder. The figures below are from one machine. The checks that have limits are in test/ and optimized_checks/.

## Single calls
`stet build bench/main.stet -o tmp/bench && tmp/bench` gives nanoseconds a call, with a million lone values and a hundred lists of about 10,000, beside a `Map<K, List<u32>>`.

| | Int keys | Map of Lists | Text keys | Map of Lists |
|-|-:|-:|-:|-:|
| Get | 14 | 72 | 38 | 111 |
| Get a missing key | 9 | 19 | 19 | 29 |
| Remove a key | 20 | 85 | 74 | 212 |
| Append to a long list | 12 | 13 | 17 | 17 |
| Add a new key | 50 | 47 | 137 | 83 |

Adding keys is slower because growth moves whole slots. After `reserve`, a new Int key takes 20 ns, and a million of them peak at 21 MB. Without it they peak at 26 MB. `shrink_to_fit` takes that to about 50 MB while it moves them, and so can a long turnover of keys.

## A whole index
bench/tags.stet times a million items with three tags each, ten million lookups, a fifth of the items replaced, and a visit to every entry. That takes about 1.1 s and 54 MB with Int tags, and 2.2 s and 138 MB with Text tags. bench/unusual.stet times other uses, such as tiny maps and long keys.

## Sweeps
`stet build bench/sweeps.stet -o tmp/sweeps && command time -v tmp/sweeps values 0` sweeps 1.1 million Text keys with 3 million values. Deleting a fifth of the items and renumbering the rest takes 40 to 50 ms, at any threshold. Pruning a million of the keys takes about 60 ms. The peak is 130 MB, with or without the sweep.

## Trims
`stet build bench/trim.stet -o tmp/trim && tmp/trim trim 25 200000` trims 200,000 lists of six values, which takes about 20 ms. Appending once to each then takes about 32 ms, against 8 ms if they weren't trimmed. At a threshold of 0, it takes about 1.3 ms a list, or over four minutes for all of them.

A trim usually needs less extra memory than the limit in the package's README, which allows for freed memory that stays with the process.

| Map | Peak before | Limit on extra | Measured extra |
|-|-:|-:|-:|
| A million Int keys, each with one u32 | 27 MB | 59 MB | 25 MB |
| A million Text keys, each with one u32 | 117 MB | 167 MB | 80 MB |
| 100,000 lists of twelve 256-byte values, in 1.6 million cells | 450 MB | 475 MB | 406 MB |

## Slow uses and gathered keys
Taking the first key of `entries` and removing it, over and over, takes about a second for 40,000 keys.

An index of the first ten keys from each of 100,000 maps takes about half a second, including making the maps. Rearranging a large map's crowded keys takes up to about 50 ns a key. Mild crowding is left alone, and adds about 10 ns to a lookup.
