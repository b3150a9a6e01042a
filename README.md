# multimap
A flat map from each key to a list of values, for indexes that have a million keys with one value and a few with thousands. A lone value sits in its key's hash slot. Longer lists are runs in one shared array, which grow in place when there's room and relocate when there isn't. Either way, you read a key's values as one slice, in the order that you added them.

Add it to a Stet project with `stet add DIR local/multimap`, where DIR is this folder.

```stet
import local/multimap { MultiMap }

fn main() {
  var index = MultiMap<Text, u32>.new(max_waste_percent: 25)
  index.append("bird", 7)
  index.extend("bird", [3, 9])
  index.append("otter", 4)
  Console.print("{index.get("bird")}")  // [7, 3, 9]

  index.remove("otter", 4)
  Console.print("{index.has("otter")}")  // false
}
```

demo/main.stet is a longer example: `stet build demo/main.stet -o tmp/demo && tmp/demo`.

| Call | What it does |
|-|-|
| `get(key)` | Returns the key's values without copying them, or an empty slice. |
| `has(key)`, `is_empty()`, `key_count()`, `value_count` | Say what's in the map. |
| `entries()` | Iterates over each `key` and its `values`. Keys come in no particular order. |
| `append(key, value)`, `extend(key, values)` | Add to the end of the key's list. Duplicates are kept. |
| `remove(key, value)` | Removes the oldest equal value, and says whether there was one. |
| `remove_at(key, index)` | Removes and returns the value at that position, or returns none. |
| `retain(key, keep)` | Removes the key's values that fail a test, in one pass. |
| `remove_key(key)`, `clear()` | Remove one key, and return how many values it had, or remove them all. |
| `sweep_values(answer)` | Asks about every value, with its key, and removes or replaces it. |
| `sweep_keys(keep)` | Asks about every key, with its values, and keeps or removes them all. |
| `space()` | Returns the shared array's `cells`, how many are `wasted`, and its `compactions` so far. |
| `set_max_waste_percent(percent)` | Changes the threshold, and compacts if the waste is past it. |
| `reserve(more_keys)`, `shrink_to_fit()` | Make room for keys ahead of time, or free what's spare. |
| `trim()` | Takes away every list's spare room, returns how many cells that was, and frees what's spare. |

A key disappears with its last value. Lookups, appends and removals at either end of a list take constant time on average. Other removals take time in proportion to that key's list.

## Sweeps
A sweep changes the whole map in place, in one pass. This one deletes two items without knowing their tags, and renumbers the rest:

```stet
import local/multimap { MultiMap }

fn main() {
  var index = MultiMap<Text, u32>.new()
  index.extend("bird", [0, 2, 3, 4])
  index.append("otter", 1)
  index.extend("river", [1, 4])

  // Each item's new number, or none if it's deleted.
  new_ids: List<u32?> = [0, none, 1, none, 2]
  removed = index.sweep_values((_, item) => new_ids[item])
  Console.print("{removed.values} values and {removed.keys} key")  // 3 values and 1 key
  Console.print("{index.get("bird")} {index.get("river")}")  // [0, 1, 2] [2]

  // Prune the tags that have only one item left.
  index.sweep_keys((_, items) => items.size > 1)
  Console.print("{index.has("river")}")  // false
}
```

- **`sweep_values`** asks once about each value, and never about a replacement. Answer none to remove it, or the value to put in its position. If your values are optionals themselves, that's `some(value)`. One key's values come in a row, oldest first. Nothing is sorted or merged.
- **`sweep_keys`** asks once about each key, with all of its values as one slice. Answer true to keep them, or false to remove them.

Your function may have effects, but can't fail or use the map that's being swept. Keys come in no particular order, and `entries` visits those that remain in the same order as before. Both sweeps return a `Removed`, which you may ignore: how many `values` they removed, and how many `keys` disappeared.

A sweep compacts once at most, after your last answer, and only if the waste is then past the threshold. It copies no keys or lists, so its compaction keeps the array's spare memory unless no list is left. `shrink_to_fit` frees that.

Its time is in proportion to the table's size plus the shared array's. On 1.1 million Text keys with 3 million values, deleting a fifth of the items and renumbering the rest takes 40 to 50 ms, at any threshold. Pruning a million of the keys takes about 60 ms. The peak is 130 MB, with or without the sweep. To measure yours: `stet build bench/sweeps.stet -o tmp/sweeps && command time -v tmp/sweeps values 0`.

## Trimming a finished index
Lists keep spare room for their next values, even after `shrink_to_fit`. Once you'll only be reading, `trim` leaves each list exactly as many cells as it has values:

```stet
import local/multimap { MultiMap }

fn main() {
  var index = MultiMap<Text, u32>.new()
  index.extend("bird", [7, 3, 9, 3])
  index.extend("river", [3, 4])

  index.set_max_waste_percent(0)  // So that all of the room leaves the shared array.
  given_up = index.trim()
  Console.print("{given_up} cells went, and {index.space().cells} are left")  // 3 and 6
  index.set_max_waste_percent(25)  // So that later changes don't each compact.
}
```

It returns how many cells of spare room the lists gave up, which you may ignore. Those cells become waste, and **a trim only compacts if the waste is then past the threshold,** like any other call. Otherwise they stay in the shared array, so set the threshold to 0 first if you want them all back.

It also frees all that `shrink_to_fit` does, and like that, it may change the order of `entries`. Its time is in proportion to the table's size plus the shared array's: about 20 ms for 200,000 lists of six values.

**A trim or `shrink_to_fit` needs extra memory while it runs, even if it frees little or nothing.** It sets the keys aside to rebuild the hash table, and then copies both the table and the shared array, holding the old and the new at once. So plan for the map's memory to about double. On top of what the map already holds, the most that it can need is the sum of:
- **For the hash table,** 2¼ slots and 20 bytes for each key, and 100 slots more. With u32 values, a slot is 17 bytes for an Int key and 65 for a Text. In general it's about the size of a key and a value, plus up to 17 bytes, where a Text counts as 56. Slots are larger in a test than in an optimized build.
- **For the shared array,** the size of a value and one byte for each of `space().cells`, and 24 bytes for each list that has owned more than 255 cells.

| Map | Peak before | Most extra | Measured extra |
|-|-:|-:|-:|
| A million Int keys, each with one u32 | 27 MB | 59 MB | 25 MB |
| A million Text keys, each with one u32 | 117 MB | 167 MB | 80 MB |
| 100,000 lists of twelve 256-byte values, in 1.6 million cells | 450 MB | 475 MB | 406 MB |

The limit is higher than the usual need because it allows for freed memory that stays with the process. It doesn't cover a hash so poor that many keys share it, or what your own hash allocates.

**Appending to a trimmed map** works, but costs more at first:
- **A list's first append usually moves the whole list,** since there's no room after it. That leaves a gap, and gives the list spare room of half its size, so its next appends are as cheap as ever. Appending once to each of those 200,000 lists takes about 32 ms, against 8 ms if they weren't trimmed.
- **At a threshold of 0, each of those moves compacts the whole array.** That's about 1.3 ms a list there, or over four minutes for all of them. So raise the threshold before you append to many lists.
- **The first growth reallocates** the shared array, and the first new key rebuilds the hash table, as they do after `shrink_to_fit`.

To measure yours: `stet build bench/trim.stet -o tmp/trim && tmp/trim trim 25 200000`.

## The threshold
Relocations, removals and trims leave cells that no list owns. When *more* than `max_waste_percent` of the shared array is such waste (25 by default), the call that caused it slides the lists together. That visits the whole array, so its cost for each wasted cell rises as the threshold falls. At 0, any call that leaves a gap pays for it in full, though a sweep only pays once. At 100 the map never compacts, and the array can keep growing.

Apart from waste, a list owns at most twice the cells that it fills, and a bit for each. One that owns more than 255 cells also has a 24-byte record. With u32 values, a slot takes 17 bytes for an Int key. It takes 65 for a Text, as well as the Text's own allocation, because it has a copy of up to 31 of the key's bytes to save a cache miss. At most four fifths of the slots are used. Removing keys doesn't shrink the hash table until you call `shrink_to_fit` or `trim`.

## Keys and values
Values are plain data, such as ids or records of numbers. Keys can be integers, Bool, Char or Text, or tuples, lists, arrays, variants and `data` records of those. A Text key is looked up by a Str, with no copy.

**A key must equal itself, and equal keys must have equal hashes.** The built-in keys keep this rule. For a type of your own it's up to you: the map doesn't check, and if the rule is broken, lookups lose values without warning.
- **Equal keys with different hashes** usually become separate keys, each with some of the values, and a lookup or a removal finds one of them or none. That's what happens if you write `equals` but let the hash be made from the fields.
- **A key that doesn't equal itself,** such as one that holds a NaN, becomes a new key at every `append` or `extend`, and no lookup or removal finds it. If a key holds a float, keep NaNs out, and give 0.0 and -0.0 the same hash, since they're equal.

Either way, the values are still counted, and a visit or a sweep still reaches them.

So if you write a key's `equals`, write its hash to match. This key ignores the case of ASCII letters, and the map keeps the spelling that it was given first:

```stet
import local/multimap { MultiMap }
import local/multimap/hashing { Hashed }

type Login { name: Text }

Login is Equal {
  fn equals(self, other: Login) -> Bool { @name.equals_no_case_ascii(other.name) }
}

// The hash has to ignore all that `equals` does.
Login is Hashed {
  fn hash(self, seed: u64) -> u64 { @name.lower_ascii().hash(seed) }
}

fn main() {
  var index = MultiMap<Login, u32>.new()
  index.append(Login { name: "Ann" }, 1)
  index.append(Login { name: "ANN" }, 2)
  index.append(Login { name: "Bob" }, 3)
  Console.print("{index.key_count()} keys")            // 2 keys
  Console.print("{index.get(Login { name: "ann" })}")  // [1, 2]
  Console.print("{index.get(Login { name: "BOB" })}")  // [3]
}
```

The built-in hash isn't cryptographic, even if you give `new` a `seed`. For another type of key, or for keys that an attacker chooses, supply the hash yourself:

```stet
import local/multimap { MultiMap }
import local/multimap/hashing { Hashed }
import siphash

data Tag { name: Text }

Tag is Hashed {
  fn hash(self, seed: u64) -> u64 {
    var key = [u8(0); 16]
    key.store_le64(0, seed)
    siphash.siphash(key, @name)
  }
}

fn main() {
  var index = MultiMap<Tag, u32>.new(seed: Random.bytes(8).load_le64(0))
  index.append(Tag { name: "bird" }, 7)
  Console.print("{index.get(Tag { name: "bird" })}")  // [7]
}
```

A poor hash that keeps the rule above only costs time, but it can cost a lot. Return `@id.hash(seed)` and not the bare id, since some evenly spaced numbers would crowd into a few slots.

## Speed
These are nanoseconds a call on one machine, with a million lone values and a hundred lists of about 10,000, beside a `Map<K, List<u32>>`. To measure yours: `stet build bench/main.stet -o tmp/bench && tmp/bench`.

| | Int keys | Map of Lists | Text keys | Map of Lists |
|-|-:|-:|-:|-:|
| Get | 14 | 72 | 38 | 111 |
| Get a missing key | 9 | 19 | 19 | 29 |
| Remove a key | 20 | 85 | 74 | 212 |
| Append to a long list | 12 | 13 | 17 | 17 |
| Add a new key | 50 | 47 | 137 | 83 |

Adding keys is slower because growth moves whole slots, so call `reserve` if you know the count. A new Int key then takes 20 ns, and a million of them peak at 21 MB. Without `reserve` they peak at 26 MB. `shrink_to_fit` takes that to about 50 MB while it moves them, and so can a long turnover of keys.

`remove` has to scan the key's list from its start. If you add values in order, as with rising ids, it's quicker on a long list to find the position with `get(key).partition_point(…)` and call `remove_at`.

`entries` starts its search from the same slot each time, and goes past the empty ones. So taking its first key and removing it, over and over, takes quadratic time: about a second for 40,000 keys. Use `sweep_keys` instead.

You can gather keys from other maps' visits and sweeps, by any place in their order and with any seed. Such keys tend to have neighboring slots, so a map that finds its keys crowding together rearranges them, when a key is added or at `shrink_to_fit` or a trim. That usually happens once, and early, so an index of the first ten keys from each of 100,000 maps takes about half a second, including making the maps. If the map is already large, that one call takes up to about 50 ns a key, and briefly needs memory for about half of the keys again, even after `reserve`. Mild crowding is left alone, and adds about 10 ns to a lookup.

bench/tags.stet times a whole index: a million items with three tags each, ten million lookups, a fifth of the items replaced, and a visit to every entry. That takes about 1.1 s and 54 MB with Int tags, and 2.2 s and 138 MB with Text tags. bench/unusual.stet times other uses, such as tiny maps and long keys.

## What's proved, and what's tested
These are proved for any sequence of calls on a new map, with any threshold and seed:
- **Order.** `get` returns just the values that were added to a key and not removed, in the order that they were added, with any replacement in its value's position. Each removal takes out the values that it should, and returns what the table above says.
- **Other keys.** No call on one key changes another key's values. Nor does a compaction, `reserve`, `shrink_to_fit` or the rearranging of crowded keys change any.
- **Keys.** `has` is true exactly as long as a key has a value. `entries` gives each such key once, with its own values. `key_count` and `value_count` count just the keys and values that are there.
- **Waste.** `space().wasted` is the number of cells that no list owns, and no call leaves it past the threshold. The map only compacts when the waste is past the threshold, and a compaction leaves no waste.
- **Space.** A lone value owns no cells, and a longer list at most twice what it fills. A list grows without moving if there's room after it.
- **A sweep's questions.** Even if your function has effects, `sweep_values` asks about each key's values exactly once, oldest first, and the key ends up with just your answers, in order. `sweep_keys` asks once about each key, with all of its values, and they all stay or all go, as you said.
- **A sweep's report** counts just the values and keys that went. If none did, `space()` is as it was.
- **A sweep's compaction** comes after the last answer, once at most, and exactly when the waste that it leaves is past the threshold.
- **A trim** changes no key's values or their order, nor the counts of keys and values. It leaves each list exactly as many cells as it has values, and a lone value none. It returns how many cells the lists gave up. It compacts once if the waste is then past the threshold, and otherwise the shared array keeps all of its cells.
- **`clear`** leaves no keys, and keeps the threshold, the seed and the count of compactions.
- **Text keys.** One is never mistaken for another, though a key of up to 31 bytes is only compared by its copy in the slot.

The proofs stop at these points:
- **They cover calls that return.** That no call panics or loops forever is only tested.
- **They were run on sample types of key and value,** including Text and Int keys with integer values. To prove a rule for your own types, put a claim on a function of yours that uses the map.
- **A key has to match itself and no other key, and always get the same hash,** however poor. That's proved of the integers, Bool, Char and Text, and of one sample each of a tuple, a record, a variant, a list, an array and a key with its own `TableKey` lookup. Nothing checks it for a key whose hash or lookup you write. Keys that ignore case are only tested, and so is what happens to keys that break the rule under "Keys and values".
- **`retain` is proved for a `keep` that has no effects.** That it asks about each value once, oldest first, is only tested.
- **A sweep calls your function through a one-line wrapper,** in src/questions.stet, and the proofs are about that wrapper's calls. It's only tested that your function gets just those calls, that its answers are passed back, and that one key's values come in a row.
- **They say nothing of time, or of how much memory is allocated.** It's only tested that `reserve` makes enough room and seldom grows the table, that a sweep copies nothing, and that keys are spread over the table, even if they were gathered from other maps. So is the limit on a trim's extra memory, and that a compaction, `shrink_to_fit`, `trim` and `clear` free memory, which the tests infer from when the map next allocates.
- **`is_empty` is only tested,** and so are the promises that `entries` keeps its order.

The claims are in multimap.stet, and `stet prove --list-claims` lists them. They're about a map that `is_valid()`, which a new one is and every call keeps. Their terms are defined in src/terms/, and their lemmas are in src/proofs/. proved.stet has the proofs about the built-in keys.

The tests check the same rules on real runs. Generated and long random sequences of every call are compared with a plain list of pairs after each one, on up to 48 keys, and with lists on both sides of 255 cells. Text, integer, compound and callers' own keys are compared with a Map of Lists. Keys are picked at generated places in other tables' visits, and their searches have to stay short. Last, the scripts in test/ run the built package on a million keys, and put time limits on the sweeps, trims and gathering that could be quadratic. test/optimized.sh builds and runs the checks of gathering and of a trim's peak memory, which are in optimized_checks/.

Indexes and arithmetic that the compiler can't prove safe are checked at run time. A record's id has 32 bits, so a map panics if more than 2^32 of its lists need a record at once. Those are the lists that have owned more than 255 cells, or have started past the array's first 2^32.
