// Times the uses that a tag index doesn't cover, so that tuning for one doesn't slow down the rest.
// Each time is the best of three rounds.
import multimap { MultiMap, Percent }
import random
import multimap/hashing { TableKey }

const million = 1_000_000

// Each map has three keys, and is used once.
fn tiny_maps<K: TableKey>(keys: [K; 3]) -> Int {
  var total = 0
  for turn in 0..million {
    var map = MultiMap<K, Int>.new()
    for at in [0, 1, 1, 2] { map.append(keys[at].lookup(), turn) }
    total += map.get(keys[turn % 3].lookup()).size
  }

  total
}

// Adds half of the keys, and then looks up and removes any of them.
fn lone_values<K: TableKey>(keys: [K]) -> Int {
  var map = MultiMap<K, u32>.new(), rng = random.new(1), total = 0
  for key in keys[..keys.size / 2] { map.append(key.lookup(), 1) }
  for _ in 0..2 * million { total += map.get(keys[rng.below(keys.size)].lookup()).size }
  for key in keys { total += map.remove_key(key.lookup()) }
  total
}

// Lists grow and shrink at random, beside keys that have one value.
fn churn(lone_keys: Int, lists: Int, turns: Int, threshold: Percent) -> Int {
  var map = MultiMap<Int, Int>.new(threshold), rng = random.new(1)
  for key in 0..lone_keys { map.append(-1 - key, key) }
  for turn in 0..turns {
    map.append(rng.below(lists), turn)
    map.remove_at(rng.below(lists), rng.below(2))
  }

  map.space().compactions
}

// The oldest key is removed as each new one is added.
fn sliding_window() -> Int {
  var map = MultiMap<Int, Int>.new()
  for key in 0..5 * million {
    map.append(key, key)
    map.remove_key(key - 10_000)
  }

  map.key_count()
}

fn time(name: Str, work: fn() -> Int) {
  var best = 1h, answer = 0
  for _ in 0..3 {
    start = Clock.monotonic()
    answer = work()
    best = min(best, Clock.monotonic() - start)
  }

  Console.print("{name.pad_end(28)}{"{best.ms()}".pad_start(6)} ms  ({answer})")
}

fn time_keys<K: TableKey>(name: Str, count: Int, key_of: fn(Int) -> K) {
  keys = List.filled_by(count, n => key_of(n))
  time(name, () => lone_values(keys))
}

fn main() {
  time("tiny maps of Ints", () => tiny_maps([1, 2, 3]))
  time("tiny maps of Texts", () => tiny_maps<Text>(["a", "heron", "the river at dawn"]))
  time_keys("200 Texts", 200, n => "{n}")
  time_keys("u32 keys", 2 * million, n => u32(n))
  time_keys("long Texts", million, n => "photos/of/the/river/at/dawn/{n.zero_pad(12)}.jpg")
  time_keys<(Text, Int)>("compound keys", million, n => ("photo {n.zero_pad(7)}", 1))
  time("one list, many lone keys", () => churn(million, 1, million, 25))
  time("a threshold of 0", () => churn(0, 1000, 100_000, 0))
  time("many short lists", () => churn(0, 200_000, 3 * million, 25))
  time("a sliding window of keys", sliding_window)
}
