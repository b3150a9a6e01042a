// Trims a million Text keys, and panics if the process's peak memory rises by more than the
// README's limit. It's a program of its own, so that the peak is this map's.
import multimap { MultiMap }
import unix { Process }

const key_count = 1_000_000
const slot_bytes = 65

fn peak_bytes() -> Int {
  :ok(_, _, peak) = Process.resource_usage() else panic("the peak memory is known")
  peak
}

fn main() {
  var index = MultiMap<Text, u32>.new()
  for n in 0..key_count { index.append("tag/{n}", u32(n)) }
  before = peak_bytes()
  given_up = index.trim()
  rise = peak_bytes() - before
  Console.print("The peak rose by {rise} bytes, from {before}.")
  if rise > key_count * (9 * slot_bytes + 80) / 4 { panic("a trim took too much memory") }
  if given_up != 0 or index.key_count() != key_count { panic("a trim gave a wrong answer") }
  for n in 0..key_count {
    if index.get("tag/{n}") != [u32(n)] { panic("a trim lost a value") }
  }
}
