// Checks the answers and times of full-size trims, in a development build. Each time limit is
// several times what the work takes there, and less than quadratic work would.
import multimap { MultiMap, Percent, Space }

import ./checks { timed, verify }

const list_count = 200_000

fn trimmed_short_lists(threshold: Percent) -> MultiMap<Int, Int> {
  var map = MultiMap<Int, Int>.new(threshold)
  for key in 0..list_count { map.extend(key, [1, 2, 3, 4, 5, 6]) }
  verify(map.space().cells == 1_800_000)
  timed("a trim", 1s, () => verify(map.trim() == 600_000))
  verify(map.key_count() == list_count and map.value_count == 1_200_000)
  for key in 0..list_count { verify(map.get(key) == [1, 2, 3, 4, 5, 6]) }
  map
}

// At a threshold of 0, trimming these one at a time would compact after each.
fn the_threshold_decides_what_is_freed() {
  for threshold in [0, 25] {
    space = trimmed_short_lists(threshold).space()
    verify(space == Space { cells: 1_200_000, wasted: 0, compactions: 1 })
  }

  space = trimmed_short_lists(100).space()
  verify(space == Space { cells: 1_800_000, wasted: 600_000, compactions: 0 })
}

fn every_list_grows_again() {
  var map = trimmed_short_lists(25)
  timed("growth after a trim", 1s, () => for key in 0..list_count { map.append(key, 7) })
  for key in 0..list_count { verify(map.get(key) == [1, 2, 3, 4, 5, 6, 7]) }
}

// Each item has a key of its own, and is in one of a hundred groups.
fn an_index_is_built_swept_and_trimmed() {
  var map = MultiMap<Int, Int>.new(max_waste_percent: 100)
  for item in 0..1_000_000 {
    map.append(100 + item, item)
    map.append(item % 100, item)
  }

  map.sweep_values((_, item) => if item < 200_000 { none } else { item })
  map.set_max_waste_percent(0)
  held = map.space().cells
  verify(map.trim() == held - 800_000 and map.space().cells == 800_000)
  verify(map.key_count() == 800_100 and map.value_count == 1_600_000)
  for item in 200_000..1_000_000 { verify(map.get(100 + item) == [item]) }
  for group in 0..100 {
    verify(map.get(group) == List.filled_by(8000, at => 200_000 + 100 * at + group))
  }
}

fn main() {
  the_threshold_decides_what_is_freed()
  every_list_grows_again()
  an_index_is_built_swept_and_trimmed()
}
