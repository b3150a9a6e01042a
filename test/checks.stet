// What the full-size checks share. Each of those is a program that panics if the package gives a
// wrong answer or passes a limit, and `stet test --scripts` runs them all.
//
// Those in test/ get a development build. Those in optimized_checks/ get an optimized one, from
// test/optimized.sh. The programs in bench/ only measure, and have no limits.
import multimap { MultiMap }

pub fn verify(holds: Bool) {
  if not holds { panic("the multimap gave a wrong answer") }
}

// Prints how long the work took, and panics if it reached the limit.
pub fn timed<T>(name: Str, limit: Duration, work: fn() -> T) -> T {
  start = Clock.monotonic()
  answer = work()
  elapsed = Clock.monotonic() - start
  Console.print("{name}: {elapsed.ms()} ms")
  if elapsed >= limit { panic("the multimap was too slow") }
  answer
}

pub const keys_per_half = 1_200_000

// Two maps that each have half of the keys, with each key as its own value. Tables of one size give
// a key the same home, so the keys of one could crowd as they're merged into the other.
pub fn halves_to_merge() -> (MultiMap<Int, Int>, MultiMap<Int, Int>) {
  var lower = MultiMap<Int, Int>.new(), upper = MultiMap<Int, Int>.new()
  for key in 0..keys_per_half {
    lower.append(key, key)
    upper.append(keys_per_half + key, keys_per_half + key)
  }

  (lower, upper)
}

pub fn verify_has_both_halves(merged: MultiMap<Int, Int>) {
  for key in 0..2 * keys_per_half { verify(merged.get(key) == [key]) }
}
