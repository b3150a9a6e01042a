# multimap
This package gives you a `MultiMap`, which keeps a list of values for each key. It's made for indexes from tags to items, where a million tags may have one item each and a few have thousands. You read a key's values as one slice, in the order that you added them.

## Building, reading and changing a tag index
Add the package to a Stet project with `stet add DIR local/multimap`, where DIR is this folder. This program then prints what its comments show:

```stet
import local/multimap { MultiMap }

fn main() {
  // Build an index from each tag to the ids of the items that have it.
  var index = MultiMap<Text, u32>.new()
  index.append("bird", 7)
  index.extend("bird", [3, 9])
  index.append("otter", 4)
  index.extend("river", [4, 9])

  // Read one tag's items, or visit every tag.
  Console.print("{index.get("bird")}")  // [7, 3, 9]
  for entry in index.entries() {
    if entry.values.size == 1 { Console.print(entry.key) }  // otter
  }

  // Take an item off one tag. A tag disappears with its last item.
  index.remove("otter", 4)
  Console.print("{index.has("otter")}")  // false

  // Delete item 9 everywhere, without knowing its tags.
  index.sweep_values((_, item) => if item == 9 { none } else { item })
  Console.print("{index.get("bird")} {index.get("river")}")  // [7, 3] [4]

  // Drop the tags that have only one item left.
  index.sweep_keys((_, items) => items.size > 1)
  Console.print("{index.key_count()}")  // 1
}
```

| Call | What it does |
|-|-|
| `get(key)` | Returns the key's values without copying them, or an empty slice. |
| `has(key)`, `is_empty()`, `key_count()`, `value_count` | Say what's in the map. |
| `entries()` | Visits each `key` and its `values`. |
| `append(key, value)`, `extend(key, values)` | Add to the end of the key's list, and keep duplicates. |
| `remove(key, value)` | Removes the oldest equal value, and says whether there was one. |
| `remove_at(key, index)` | Removes and returns the value at that position, or returns none. |
| `retain(key, keep)` | Removes the key's values that fail a test. |
| `remove_key(key)` | Removes a key, and returns how many values it had. |
| `clear()` | Removes every key, and frees the map's memory. |

Keys come in no particular order. Their order can change when a key is added, or at `reserve`, `shrink_to_fit` or `trim`, which are described under "Memory".

A *sweep* changes the whole map in one pass, by asking your function about everything in it:
- **`sweep_values`** asks once about each value, with its key. Answer none to remove it, or the value to put in its position. If your values are optionals, that's `some(value)`. One key's values come in a row, oldest first, and nothing is sorted or merged.
- **`sweep_keys`** asks once about each key, with all of its values. Answer true to keep them.

Your function may have effects, but it can't fail or use the map that's being swept. A sweep copies no keys or lists, and leaves the remaining keys in their order. It returns how many `values` it removed, not counting replacements, and how many `keys` disappeared.

## Keys and values
Values are plain data, such as ids or records of numbers. Keys can be integers, Bool, Char or Text, or tuples, lists, arrays, variants and `data` records of those. You look up a Text key by a Str, with no copy.

**A key must equal itself, and equal keys must have equal hashes.** The built-in keys keep this rule. For a type of your own, the map doesn't check it, and lookups lose values without warning if it's broken:
- **Equal keys with different hashes** usually become separate keys, and a lookup or a removal finds one of them or none. That happens if you write `equals` but let the hash be made from the fields.
- **A key that doesn't equal itself,** such as one that holds a NaN, becomes a new key at every `append` or `extend`, and is never found. If a key holds a float, keep NaNs out, and give 0.0 and -0.0 the same hash.

Either way, the values are still counted, and a visit or a sweep still reaches them.

So if you write a key's `equals`, write its hash to match. This key ignores the case of ASCII letters, and the map keeps the spelling that it was given first:

```stet
import local/multimap { MultiMap }
import local/multimap/hashing { Hashed }

type Login { name: Text }

Login is Equal {
  fn equals(self, other: Login) -> Bool { @name.equals_no_case_ascii(other.name) }
}

// The hash has to ignore all that `equals` does.
Login is Hashed {
  fn hash(self, seed: u64) -> u64 { @name.lower_ascii().hash(seed) }
}

fn main() {
  var index = MultiMap<Login, u32>.new()
  index.append(Login { name: "Ann" }, 1)
  index.append(Login { name: "ANN" }, 2)
  index.append(Login { name: "Bob" }, 3)
  Console.print("{index.key_count()} keys")            // 2 keys
  Console.print("{index.get(Login { name: "ann" })}")  // [1, 2]
  Console.print("{index.get(Login { name: "BOB" })}")  // [3]
}
```

The built-in hash isn't cryptographic, even if you give `new` a `seed`, the number that every hash starts from. For keys that an attacker chooses, supply the hash yourself:

```stet
import local/multimap { MultiMap }
import local/multimap/hashing { Hashed }
import siphash

data Tag { name: Text }

Tag is Hashed {
  fn hash(self, seed: u64) -> u64 {
    var key = [u8(0); 16]
    key.store_le64(0, seed)
    siphash.siphash(key, @name)
  }
}

fn main() {
  var index = MultiMap<Tag, u32>.new(seed: Random.bytes(8).load_le64(0))
  index.append(Tag { name: "bird" }, 7)
  Console.print("{index.get(Tag { name: "bird" })}")  // [7]
}
```

## Memory
Each key has a *slot* in a hash table, and a key's only value is kept in that slot. Longer lists all live in one *shared array*, where each value takes one *cell*. A list also owns some *spare room* for its next values, up to as many cells as it fills. It grows in place if there's room after it, and otherwise moves.

Moves and removals leave cells that no list owns, which are *waste*. The *threshold* is the percentage of the shared array that may be waste. It's 25 unless you pass `max_waste_percent` to `new`. When a call takes the waste past the threshold, and only then, the map *compacts*: it slides the lists together, which visits the whole array. At 0 it compacts at any waste, and at 100 it never does, so the array can keep growing. A sweep compacts once at most, after your last answer, and keeps the array's unused memory unless no list is left.

| Call | What it does |
|-|-|
| `space()` | Returns the shared array's `cells`, how many are `wasted`, and its `compactions` so far. |
| `set_max_waste_percent(percent)` | Changes the threshold, and compacts if the waste is past it. |
| `reserve(more_keys)` | Makes room for new keys, so that they're quicker to add. |
| `shrink_to_fit()` | Frees unused memory, including the slots of removed keys. It never compacts, and lists keep their spare room. |
| `trim()` | Turns every list's spare room into waste, returns how many cells that was, and frees all that `shrink_to_fit` does. |

Trim an index once you'll only be reading it. Like any call, a trim only compacts if the waste is then past the threshold. To get all of the cells back, set the threshold to 0 first, and raise it again afterwards.

**A trim or `shrink_to_fit` needs extra memory while it runs, even if it frees little or nothing,** so plan for the map's memory to about double. The most that it can need, on top of what the map holds, is the sum of these:
- **The hash table** needs 2¼ slots and 20 bytes for each key, and 100 slots more. With u32 values, a slot is 17 bytes for an Int key and 65 for a Text. In general it's about the size of a key and a value, plus up to 17 bytes, where a Text counts as 56. Slots are larger in a test than in an optimized build.
- **The shared array** needs the size of a value and one byte for each of `space().cells`, and 24 bytes for each list that has owned more than 255 cells.

For a million Text keys with one u32 each, that's 167 MB. The limit doesn't cover a hash so poor that many keys share it, or what your own hash allocates.

## Slow uses to avoid
Lookups, appends and removals at either end of a list take constant time on average. A sweep or a trim takes time in proportion to the hash table's size plus the shared array's. [bench/README.md](bench/README.md) has timings. These uses are slower:
- **Other removals take time in proportion to the key's list,** which `remove` scans from its start. If a long list is in rising order, find the position with `get(key).partition_point(…)` and call `remove_at`.
- **Taking the first key of `entries` and removing it, over and over, takes quadratic time.** Use `sweep_keys` instead.
- **A low threshold compacts often.** At 0, every call that leaves a gap visits the whole shared array.
- **Appending after a trim costs more at first.** A list's first append usually moves it and gives it spare room again. At a threshold of 0, each of those moves compacts, which can add up to minutes, so raise the threshold first. After a trim or `shrink_to_fit`, the first growth also reallocates the shared array, and the first new key rebuilds the hash table.
- **A poor hash of your own can cost a lot of time.** Return `@id.hash(seed)` and not the bare id, since some evenly spaced numbers would crowd into a few slots.
- **Keys gathered from other maps' visits or sweeps can make one call slow.** They tend to crowd into neighboring slots, so the map *rearranges* its keys when it notices that. It usually happens once, and early. In a map that's already large, that call moves every key, and briefly needs memory for about half of them again, even after `reserve`.

## What's proved
These are proved for any sequence of calls on a new map, with any threshold and seed:
- **`get` returns just the values that were added to a key and not removed,** in the order that they were added, with any replacement in its value's position. Each removal takes out the values that it should, and returns what the first table says.
- **No call on one key changes another key's values.** Compacting, rearranging, `reserve`, `shrink_to_fit` and `trim` change no values at all.
- **A key is there exactly as long as it has a value.** `entries` gives each key once, with its own values, and `key_count` and `value_count` are right.
- **No call leaves the waste past the threshold.** The map only compacts when the waste is past it, a compaction leaves none, and `space().wasted` counts it correctly.
- **A key with one value owns no cells,** and a longer list owns at most twice what it fills. A list grows without moving if there's room after it.
- **A sweep asks about each value or key exactly once, and follows your answers,** even if your function has effects. It asks about a key's values oldest first, and reports just what went. If nothing did, `space()` is as it was. It compacts after the last answer, exactly when the waste is then past the threshold.
- **A trim leaves no spare room,** and returns how many cells the lists gave up. It compacts once if the waste is then past the threshold, and otherwise the shared array keeps all of its cells.
- **`clear` leaves no keys,** and keeps the threshold, the seed and the count of compactions.
- **One Text key is never mistaken for another.**

The proofs were run on sample types, including Text and Int keys with integer values. To prove a rule for your own types, put a claim on a function of yours that uses the map. They also rely on each key matching only itself, and always getting the same hash. That's proved of the integers, Bool, Char and Text, and of one sample each of a tuple, a record, a variant, a list, an array and a key with its own lookup. Nothing checks it for a key whose hash or lookup you write.

The claims are in multimap.stet and proved.stet, and `stet prove --list-claims` lists them. They're about a map that `is_valid()`, which a new one is and every call keeps.

## What's only tested
- The proofs cover calls that return, so it's only tested that no call panics or loops forever. One limit is known: a map panics if more than 2^32 of its lists at once have owned over 255 cells, or started past the array's first 2^32.
- Time and allocated memory are only tested. That includes the limit on a trim's memory, that calls free what they should, that a sweep copies nothing, and that gathered keys are quick to add and find.
- `retain` is only proved for a function that has no effects. That it asks about each value once, oldest first, is tested.
- A sweep's proofs are about a one-line wrapper around your function. It's tested that your function gets just the wrapper's calls, that its answers are passed back, and that one key's values come in a row.
- `is_empty`, the order of the keys, keys that ignore case and keys that break the rule above are only tested.

`stet test` compares generated sequences of every call with a plain list of pairs, and several types of key with a Map of Lists. With `--scripts`, it also checks maps of a million keys against limits on time and memory. The checks in test/ get a development build, and those in optimized_checks/ get an optimized one. The programs in bench/ only measure.
