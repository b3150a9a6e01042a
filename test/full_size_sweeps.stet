// Sweeps full-size maps with the optimized package, and panics at a wrong answer or a slow sweep.
import multimap { MultiMap, Percent, Removed }

const million = 1_000_000

fn verify(holds: Bool) {
  if not holds { panic("a sweep gave a wrong answer") }
}

// Each limit is over twenty times what the sweep takes, and less than a quadratic one would.
fn timed(limit: Duration, sweep: fn() -> Removed) -> Removed {
  start = Clock.monotonic()
  removed = sweep()
  if Clock.monotonic() - start >= limit { panic("a sweep was slow") }
  removed
}

// At a threshold of 0, removing these one at a time would compact after each.
fn many_short_lists() -> MultiMap<Int, Int> {
  var map = MultiMap<Int, Int>.new(max_waste_percent: 0)
  for key in 0..200_000 { map.extend(key, [1, 2, 3, 4, 5, 6]) }
  map
}

fn every_list_goes_back_to_its_slot() {
  var map = many_short_lists()
  compactions = map.space().compactions
  removed = timed(1s, () => map.sweep_values((_, value) => if value == 1 { 1 } else { none }))
  verify(removed == Removed { values: million, keys: 0 })
  for key in 0..200_000 { verify(map.get(key) == [1]) }
  verify(map.space().cells == 0 and map.space().compactions <= compactions + 1)
}

fn half_of_the_keys_go() {
  var map = many_short_lists()
  compactions = map.space().compactions
  removed = timed(1s, () => map.sweep_keys((key, _) => key % 2 == 1))
  verify(removed == Removed { values: 600_000, keys: 100_000 })
  for key in 0..200_000 by 2 {
    verify(not map.has(key) and map.get(key + 1) == [1, 2, 3, 4, 5, 6])
  }

  verify(map.space().wasted == 0 and map.space().compactions == compactions + 1)
}

// Each item has a key of its own, and is in a group of ten thousand.
fn items_are_deleted_and_renumbered(threshold: Percent) {
  var map = MultiMap<Text, Int>.new(threshold)
  for item in 0..million {
    map.append("item/{item}", item)
    map.append("group/{item / 10_000}", item)
  }

  removed = map.sweep_values((_, item) => if item % 5 == 0 { none } else { item - item / 5 - 1 })
  verify(removed == Removed { values: 400_000, keys: 200_000 })
  verify(map.key_count() == 800_100 and map.value_count == 1_600_000)
  verify(map.get("item/6") == [4] and not map.has("item/5"))
  for group in 0..100 {
    verify(map.get("group/{group}") == List.filled_by(8000, at => 8000 * group + at))
  }
}

// Two tables of one size give a key the same home, so the keys that are merged in could crowd.
fn entries_are_handed_on(by_key: Bool) {
  count = 1_200_000
  var merged = MultiMap<Int, Int>.new(), other = MultiMap<Int, Int>.new()
  for key in 0..count {
    merged.append(key, key)
    other.append(count + key, count + key)
  }

  removed = timed(4s, () => {
    if by_key {
      other.sweep_keys((key, values) => {
        merged.extend(key, values)
        false
      })
    } else {
      other.sweep_values((key, value) => {
        merged.append(key, value)
        none
      })
    }
  })

  verify(removed == Removed { values: count, keys: count })
  verify(other.is_empty() and other.value_count == 0)
  for key in 0..2 * count { verify(merged.get(key) == [key]) }
}

fn main() {
  every_list_goes_back_to_its_slot()
  half_of_the_keys_go()
  for threshold in [0, 25, 100] { items_are_deleted_and_renumbered(threshold) }
  for by_key in [true, false] { entries_are_handed_on(by_key) }
}
