// Times a MultiMap beside a Map of Lists, on an index that has a million keys with one value and a
// hundred keys with ten thousand. Each time is in nanoseconds a call, and the best of five rounds.
import multimap { MultiMap }
import random
import multimap/hashing { TableKey }

const lone_keys = 1_000_000
const busy_keys = 100
const busy_values = 1_000_000

const jobs = ["add a new key", "append to a long list", "get", "get a missing key", "remove"]

// The keys of each job's calls.
data Calls<K> { lone: List<K>, busy: List<K>, shuffled: List<K>, missing: List<K> }

fn make_calls<K: Owned>(key_of: fn(Int) -> K) -> Calls<K> {
  var rng = random.new(1), order = List.filled_by(lone_keys, n => n)
  rng.shuffle(edit order)
  Calls {
    lone: List.filled_by(lone_keys, n => key_of(n)),
    busy: List.filled_by(busy_values, _ => key_of(-1 - rng.below(busy_keys))),
    shuffled: order.map(n => key_of(n)),
    missing: order.map(n => key_of(lone_keys + n)),
  }
}

// The calls' answers are added up and checked, so that the compiler can't drop them.
fn time_calls<K>(keys: [K], expected: Int, call: fn(K) -> Int) -> F64 {
  start = Clock.monotonic()
  total = keys.sum(key => call(key))
  elapsed = Clock.monotonic() - start
  if total != expected { panic("the calls gave wrong answers") }
  elapsed.float_seconds() * 1e9 / F64(keys.size)
}

fn time_multimap<K: TableKey>(calls: Calls<K>) -> [F64; 5] {
  var map = MultiMap<K, u32>.new()
  [
    time_calls(calls.lone, 0, key => {
      map.append(key.lookup(), 1)
      0
    }),
    time_calls(calls.busy, 0, key => {
      map.append(key.lookup(), 1)
      0
    }),
    time_calls(calls.shuffled, lone_keys, key => map.get(key.lookup())[0]),
    time_calls(calls.missing, 0, key => map.get(key.lookup()).size),
    time_calls(calls.shuffled, lone_keys, key => map.remove_key(key.lookup())),
  ]
}

fn time_plain<K: Key + Copy + Owned>(calls: Calls<K>) -> [F64; 5] {
  var map = Map<K, List<u32>>()
  [
    time_calls(calls.lone, 0, key => {
      map.get_or_insert(key, []).push(1)
      0
    }),
    time_calls(calls.busy, 0, key => {
      map.get_or_insert(key, []).push(1)
      0
    }),
    time_calls(calls.shuffled, lone_keys, key => map[key][0]),
    time_calls(calls.missing, 0, key => map.get(key)?.size else 0),
    time_calls(calls.shuffled, lone_keys, key => map.swap_remove(key)?.size else 0),
  ]
}

fn compare<K: TableKey + Key>(title: Str, calls: Calls<K>) {
  var flat = [F64.infinity(); 5], plain = [F64.infinity(); 5]
  for _ in 0..5 {
    for job, time in time_multimap(calls) { flat[job] = min(flat[job], time) }
    for job, time in time_plain(calls) { plain[job] = min(plain[job], time) }
  }

  print_row(title, "MultiMap", "Map of Lists")
  for job, name in jobs {
    print_row("  {name}", flat[job].to_fixed(1), plain[job].to_fixed(1))
  }
}

fn print_row(name: Str, flat: Str, plain: Str) {
  Console.print("{name.pad_end(24)}{flat.pad_start(10)}{plain.pad_start(14)}")
}

fn main() {
  compare("Int keys", make_calls(n => n))
  compare("Text keys", make_calls(n => "tag/{n}"))
}
