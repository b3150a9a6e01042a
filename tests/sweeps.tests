// Checks the two sweeps on examples, as a user sees them.
import multimap { MultiMap, Percent, Removed, Space }
import random { Rng }

import ./helpers { short_lists, sorted_lines, visited_keys }

fn wildlife(threshold: Percent = 25) -> MultiMap<Text, Int> {
  var map = MultiMap<Text, Int>.new(threshold)
  map.extend("bird", [7, 3, 9, 3])
  map.append("otter", 3)
  map.extend("river", [3, 4])
  map.append("gull", 5)
  map
}

test "a sweep of the values asks about each key's values in a row, and removes those with no answer" {
  var map = wildlife(), asked = List<(Text, Int)>()
  removed = map.sweep_values((key, value) => {
    asked.push((key, value))
    if value == 3 { none } else { value }
  })

  rows = asked.chunks_by(((key, _)) => key).map(row => "{row[0].0} {row.map(pair => pair.1)}")
  expect asked.size == 8 and rows.sorted() == sorted_lines(wildlife())
  expect removed == Removed { values: 4, keys: 1 }
  expect sorted_lines(map) == ["bird [7, 9]", "gull [5]", "river [4]"] and not map.has("otter")
  expect map.key_count() == 3 and map.value_count == 4
}

test "a replacement takes the old value's position, and equal values all stay" {
  var map = wildlife()
  removed = map.sweep_values((_, value) => if value is 4 | 5 { none } else { value / 2 })
  expect removed == Removed { values: 2, keys: 1 }
  expect sorted_lines(map) == ["bird [3, 1, 4, 1]", "otter [1]", "river [1]"]
  expect not map.has("gull")
}

test "a sweep that only replaces values leaves the shared array and the keys' order alone" {
  var map = wildlife(each(0, 25, 100))
  map.extend("tern", [1, 2])
  if each(true, false) { map.remove_key("tern") }
  (space, order) = (map.space(), visited_keys(map))
  removed = map.sweep_values((key, value) => {
    if key == "bird" or key == "otter" { value + 100 } else { value }
  })

  expect removed == Removed { values: 0, keys: 0 }
  expect map.get("bird") == [107, 103, 109, 103] and map.get("otter") == [103]
  expect map.get("river") == [3, 4] and map.get("gull") == [5]
  expect map.space() == space and visited_keys(map) == order
}

test "a list that a sweep shortens gives up its cells, even if the map never compacts" {
  var map = MultiMap<Text, Int>.new(max_waste_percent: 100)
  map.extend("a", List.filled_by(1000, value => value))
  map.extend("b", [1, 2, 3])
  removed = map.sweep_values((_, value) => if value % 100 == 0 { value } else { none })
  expect removed == Removed { values: 993, keys: 1 }
  expect map.get("a") == List.filled_by(10, at => 100 * at)
  expect 10 <= map.space().cells - map.space().wasted <= 20 and map.space().compactions == 0
}

test "a sweep of the keys shows each one with its values, and removes those that are refused" {
  var map = wildlife(), asked = List<Text>()
  removed = map.sweep_keys((key, values) => {
    asked.push("{key} {values}")
    2 <= values.size <= 3
  })

  expect asked.sorted() == ["bird [7, 3, 9, 3]", "gull [5]", "otter [3]", "river [3, 4]"]
  expect removed == Removed { values: 6, keys: 3 }
  expect sorted_lines(map) == ["river [3, 4]"] and map.key_count() == 1 and map.value_count == 2
  map.append("bird", 8)
  expect map.get("bird") == [8]
}

test "a sweep of the keys can hand every entry on as it empties the map" {
  var map = wildlife(), other = MultiMap<Text, Int>.new()
  map.sweep_keys((key, values) => {
    other.extend(key, values)
    false
  })

  expect sorted_lines(other) == sorted_lines(wildlife())
  expect map.is_empty() and map.value_count == 0
  expect map.space() == Space { cells: 0, wasted: 0, compactions: 1 }
}

test "a sweep of an empty map asks nothing" {
  var map = wildlife(), asked = 0
  if each(true, false) { map.clear() } else { map.sweep_keys((_, _) => false) }
  by_key = map.sweep_keys((_, _) => {
    asked += 1
    false
  })

  by_value = map.sweep_values((_, _) => {
    asked += 1
    none
  })

  expect asked == 0 and by_key == Removed { values: 0, keys: 0 } and by_value == by_key
}

test "a sweep compacts once if its waste passes the threshold, and not if it just reaches it" {
  threshold = each(0, 49, 50)
  var map = short_lists(count: 8, size: 2, threshold: threshold)
  if each(true, false) {
    map.sweep_keys((key, _) => key % 2 == 1)
  } else {
    map.sweep_values((key, value) => if key % 2 == 1 or value < 10 { value } else { none })
  }

  expect map.space()
    == if threshold == 50 {
      Space { cells: 24, wasted: 12, compactions: 0 }
    } else {
      Space { cells: 12, wasted: 0, compactions: 1 }
    }

  for key in [1, 3, 5, 7] { expect map.get(key) == [key, key + 10] }
}

test "a value that's none isn't taken for a removal" {
  var map = MultiMap<Int, Int?>.new()
  map.extend(1, [none, 5, 6])
  map.append(2, 5)
  map.sweep_values((_, value) => if value == 6 { none } else { some(none) })
  expect map.get(1) == [none, none] and map.get(2) == [none]
}

// A random generator is plain data, but it has no `==`.
test "the sweeps take compound keys, and values that can't be compared" {
  var map = MultiMap<(Text, Int), Rng>.new()
  for key in 0..3 { map.extend(("dice", key), [random.new(1), random.new(2)]) }
  map.sweep_values((key, _) => if key.1 == 0 { none } else { random.new(key.1) })
  map.sweep_keys((key, _) => key.1 != 1)
  expect map.key_count() == 1
  expect map.get(("dice", 2)).map(rng => first_roll(rng)) == [first_roll(random.new(2)); 2]
}

fn first_roll(take rng: Rng) -> Int { rng.below(1_000_000) }
