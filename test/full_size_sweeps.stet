// Checks the answers and times of full-size sweeps, in a development build. Each time limit is
// several times what the sweep takes there, and less than a quadratic one would.
import multimap { MultiMap, Percent, Removed }

import ./checks { halves_to_merge, keys_per_half, timed, verify, verify_has_both_halves }

const million = 1_000_000

// At a threshold of 0, removing these one at a time would compact after each.
fn many_short_lists() -> MultiMap<Int, Int> {
  var map = MultiMap<Int, Int>.new(max_waste_percent: 0)
  for key in 0..200_000 { map.extend(key, [1, 2, 3, 4, 5, 6]) }
  map
}

fn every_list_goes_back_to_its_slot() {
  var map = many_short_lists()
  compactions = map.space().compactions
  removed = timed("shortening every list", 1s, () => {
    map.sweep_values((_, value) => if value == 1 { 1 } else { none })
  })

  verify(removed == Removed { values: million, keys: 0 })
  for key in 0..200_000 { verify(map.get(key) == [1]) }
  verify(map.space().cells == 0 and map.space().compactions <= compactions + 1)
}

fn half_of_the_keys_go() {
  var map = many_short_lists()
  compactions = map.space().compactions
  removed = timed("removing half of the keys", 1s, () => map.sweep_keys((key, _) => key % 2 == 1))
  verify(removed == Removed { values: 600_000, keys: 100_000 })
  for key in 0..200_000 by 2 {
    verify(not map.has(key) and map.get(key + 1) == [1, 2, 3, 4, 5, 6])
  }

  verify(map.space().wasted == 0 and map.space().compactions == compactions + 1)
}

// Each item has a key of its own, and is in a group of ten thousand.
fn items_are_deleted_and_renumbered(threshold: Percent) {
  var map = MultiMap<Text, Int>.new(threshold)
  for item in 0..million {
    map.append("item/{item}", item)
    map.append("group/{item / 10_000}", item)
  }

  removed = map.sweep_values((_, item) => if item % 5 == 0 { none } else { item - item / 5 - 1 })
  verify(removed == Removed { values: 400_000, keys: 200_000 })
  verify(map.key_count() == 800_100 and map.value_count == 1_600_000)
  verify(map.get("item/6") == [4] and not map.has("item/5"))
  for group in 0..100 {
    verify(map.get("group/{group}") == List.filled_by(8000, at => 8000 * group + at))
  }
}

fn entries_are_handed_on(by_key: Bool) {
  var (merged, other) = halves_to_merge()
  removed = timed("handing entries on", 4s, () => {
    if by_key {
      other.sweep_keys((key, values) => {
        merged.extend(key, values)
        false
      })
    } else {
      other.sweep_values((key, value) => {
        merged.append(key, value)
        none
      })
    }
  })

  verify(removed == Removed { values: keys_per_half, keys: keys_per_half })
  verify(other.is_empty() and other.value_count == 0)
  verify_has_both_halves(merged)
}

fn main() {
  every_list_goes_back_to_its_slot()
  half_of_the_keys_go()
  for threshold in [0, 25, 100] { items_are_deleted_and_renumbered(threshold) }
  for by_key in [true, false] { entries_are_handed_on(by_key) }
}
