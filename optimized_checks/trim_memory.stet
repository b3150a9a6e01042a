// Checks that a trim of a million Text keys raises the process's peak memory by no more than the
// README's limit, in an optimized build. It's a program of its own, so that the peak is this map's.
import multimap { MultiMap }
import unix { Process }

import ../test/checks { verify }

const key_count = 1_000_000
const slot_bytes = 65

fn peak_bytes() -> Int {
  :ok(_, _, peak) = Process.resource_usage() else panic("the peak memory is known")
  peak
}

fn main() {
  var index = MultiMap<Text, u32>.new()
  for n in 0..key_count { index.append("tag/{n}", u32(n)) }
  before = peak_bytes()
  given_up = index.trim()
  rise = peak_bytes() - before
  Console.print("The peak rose by {rise} bytes, from {before}.")
  if rise > key_count * (9 * slot_bytes + 80) / 4 { panic("a trim took too much memory") }
  verify(given_up == 0 and index.key_count() == key_count)
  for n in 0..key_count { verify(index.get("tag/{n}") == [u32(n)]) }
}
