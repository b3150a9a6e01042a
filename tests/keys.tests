// Compares the package with a Map of Lists, for each way that a slot can hold a key.
import multimap { MultiMap, Space }
import random
import multimap/hashing { Hashed, TableKey }

import ./helpers { Mix }

// There are enough keys for the table to grow many times. A few of them get most of the values, so
// that their lists need records.
fn expect_same_as_map<K: TableKey + Key>(keys: [K], seed: u64) {
  mix = each(Mix.all)
  var map = MultiMap<K, Int>.new(seed: seed), plain = Map<K, List<Int>>(), rng = random.new(seed)
  for turn in 0..6000 {
    key = keys[rng.below(if turn % 2 == 0 { keys.size } else { 3 })]
    if rng.below(4) < (if turn < 4000 { 3 } else { 1 }) {
      map.append(key.lookup(), turn % 50)
      plain.get_or_insert(key, []).push(turn % 50)
    } else {
      edit values = plain.get_or_insert(key, [])
      value = rng.choice(values) else 0
      expect map.remove(key.lookup(), value) == not values.is_empty()
      if values.find(value) is some(at) { values.remove(at) }
    }

    expect map.get(key.lookup()) == plain[key]
    if turn % 1500 == 1499 {
      if mix.has_sweeps { sweep_both(edit map, edit plain, dropped: keys[turn / 1500]) }
      if mix.has_trims { map.trim() }
      plain.retain((_, values) => not values.is_empty())
      expect map.key_count() == plain.size and map.entries().count() == plain.size
      expect map.entries().all(entry => entry.values == plain[entry.key])
      expect keys.all(each_key => map.has(each_key.lookup()) == plain.has(each_key))
      map.shrink_to_fit()
    }
  }
}

fn sweep_both<K: TableKey + Key>(
  edit map: MultiMap<K, Int>,
  edit plain: Map<K, List<Int>>,
  dropped: K,
) {
  map.sweep_keys((key, values) => key != dropped and values.size != 3)
  for key, edit values in plain {
    if key == dropped or values.size == 3 { values.clear() }
  }

  map.sweep_values((key, value) => if value % 7 == 0 { none } else { value + plain[key].size })
  for _, edit values in plain {
    values = values.filter(value => value % 7 != 0).map(value => value + values.size)
  }
}

test "texts of any size agree with a Map" {
  texts =
    List.filled_by<Text>(900, n => "{"é".repeat(n % 21)}{n / 21}") + ["", "\u{0}", "\u{0}\u{0}"]
  expect_same_as_map(texts, each(u64(0), 1))
}

test "generated texts agree with a Map" (texts: List<Text>) {
  var map = MultiMap<Text, Int>.new(), plain = Map<Text, List<Int>>()
  for at, text in texts {
    for key in [text[..], text.first_bytes(at), text.last_bytes(at)] {
      map.append(key, at)
      plain.get_or_insert(key, []).push(at)
    }
  }

  expect map.key_count() == plain.size and plain.all((key, values) => map.get(key) == values)
}

test "numbers agree with a Map" {
  expect_same_as_map(List.filled_by(900, n => (n - 450) << 32), 0)
}

test "keys that hold a Text agree with a Map" {
  expect_same_as_map(List.filled_by<(Text, u8)>(900, n => ("tag {n / 3}", u8(n % 3))), 0)
}

// A caller's key with its own lookup, whose hash is only as good as its number.
data Sku { code: Text, number: u32 }

Sku is Hashed {
  fn hash(self, _seed: u64) -> u64 { @number }
}

Sku is TableKey {
  Lookup = u32
  fn lookup(self) -> u32 { @number }
  fn hash_lookup(key: u32, _seed: u64) -> u64 { key }
  fn matches(self, key: u32) -> Bool { @number == key }
  fn from_lookup(key: u32) -> Sku { Sku { code: "sku-{key}", number: key } }
}

test "a caller's own type of key agrees with a Map" {
  expect_same_as_map(List.filled_by(900, n => Sku.from_lookup(u32(n))), 0)
}

// A caller's key whose own lookup ignores case, though its `==` and its line for Hashed don't. So
// it's only found if the map goes by the lookup alone. The README's key ignores case by `equals`
// and `hash` instead, and is tested in demo/logins.tests.
data Nickname { name: Text }

Nickname is TableKey {
  Lookup = Str
  fn lookup(self) -> Str { @name }
  fn hash_lookup(key: Str, seed: u64) -> u64 { key.lower_ascii().hash(seed) }
  fn matches(self, key: Str) -> Bool { @name.equals_no_case_ascii(key) }
  fn from_lookup(key: Str) -> Nickname { Nickname { name: key } }
}

test "a key with its own lookup is still found after the table is rebuilt" {
  var map = MultiMap<Nickname, Int>.new()
  for n in 0..100 { map.append("Ann{n}", n) }
  for n in 0..100 { map.append("ANN{n}", -n) }
  map.shrink_to_fit()
  expect map.key_count() == 100
  for n in 0..100 { expect map.get("ann{n}") == [n, -n] }
}

// It breaks the rule for keys, since a NaN doesn't equal itself.
data Depth { meters: F64 }

Depth is Hashed {
  fn hash(self, seed: u64) -> u64 { @meters.bits().hash(seed) }
}

test "a key that doesn't equal itself is never found, but can be visited and swept" {
  (unknown, known) = (Depth { meters: 0.0 / 0.0 }, Depth { meters: 1.5 })
  count = each(3, 300)
  var map = MultiMap<Depth, Int>.new()
  map.extend(known, [7, 8])
  for n in 0..count { map.append(unknown, n) }
  expect map.key_count() == 1 + count and map.entries().count() == 1 + count
  expect not map.has(unknown) and map.get(unknown).is_empty() and map.remove_key(unknown) == 0
  expect map.sweep_keys((key, _) => not key.meters.is_nan()).values == count
  expect map.key_count() == 1 and map.get(known) == [7, 8]
}

test "the lists of keys that can't be found are still trimmed and compacted" {
  var map = MultiMap<Depth, Int>.new(max_waste_percent: 0)
  map.extend(Depth { meters: 0.0 / 0.0 }, [1, 2])
  map.extend(Depth { meters: 0.0 / 0.0 }, [3, 4])
  expect map.trim() == 2 and map.space() == Space { cells: 4, wasted: 0, compactions: 1 }
  expect map.entries().map(entry => "{entry.values}").sorted() == ["[1, 2]", "[3, 4]"]
}

// It breaks the rule too, since equal handles can have different hashes.
type Handle { name: Text }

Handle is Equal {
  fn equals(self, other: Handle) -> Bool { @name.equals_no_case_ascii(other.name) }
}

Handle is Hashed {
  fn hash(self, seed: u64) -> u64 { @name.hash(seed) }
}

test "equal keys with different hashes can be kept apart, but a visit gives all their values" {
  var map = MultiMap<Handle, Int>.new()
  map.append(Handle { name: "Ann" }, 1)
  map.append(Handle { name: "ANN" }, 2)
  expect map.get(Handle { name: "Ann" }) == [1] and not map.has(Handle { name: "ann" })
  expect map.entries().map(entry => "{entry.values}").sorted() == ["[1]", "[2]"]
}
