// Times one sweep of an index that has 1.1 million Text keys and 3 million values. It makes nothing
// else, so that the process's peak memory is the index's. `none` gives the peak without a sweep.
import multimap { MultiMap, Percent, Removed }
import random

const item_count = 1_000_000

// Each item has a tag of its own, one of 100,000 middling tags and one of 200 popular ones.
fn make_index(threshold: Percent) -> MultiMap<Text, u32> {
  var index = MultiMap<Text, u32>.new(), rng = random.new(1)
  for item in 0..item_count {
    index.append("item/{item}", u32(item))
    index.append("middling/{rng.below(100_000)}", u32(item))
    index.append("popular/{rng.below(200)}", u32(item))
  }

  index.set_max_waste_percent(threshold)
  index
}

fn usage() -> u8 {
  Log.line("usage: sweeps values|keys|none THRESHOLD")
  2
}

fn main() -> u8 {
  [kind, percent] = Env.args() else return usage()
  threshold = Percent.of(percent.to_int() else return usage()) else return usage()
  var index = make_index(threshold)
  (before, start) = (index.space(), Clock.monotonic())
  removed = match kind {
    // A fifth of the items are deleted, and the rest are renumbered.
    "values" => index.sweep_values((_, item) => {
      if item % 5 == 0 { none } else { item - item / 5 - 1 }
    })

    // The tags that are too rare or too common are pruned.
    "keys" => index.sweep_keys((_, items) => 2 <= items.size <= 1000)
    "none" => Removed { values: 0, keys: 0 }
    else => return usage()
  }

  elapsed = Clock.monotonic() - start
  Console.print("{elapsed.ms()} ms: {removed}, from {before} to {index.space()}")
  0
}
