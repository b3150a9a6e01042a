// Checks the two sweeps on examples, as a user sees them.
import multimap { MultiMap, Percent, Removed, Space }

fn wildlife(threshold: Percent = 25) -> MultiMap<Text, Int> {
  var map = MultiMap<Text, Int>.new(threshold)
  map.extend("bird", [7, 3, 9, 3])
  map.append("otter", 3)
  map.extend("river", [3, 4])
  map.append("gull", 5)
  map
}

// A line for each key, in the order of a visit.
fn lines(map: MultiMap<Text, Int>) -> List<Text> {
  map.entries().map(entry => "{entry.key} {entry.values}")
}

test "a sweep of the keys shows each one with its values, and removes those that are refused" {
  var map = wildlife(), asked = List<Text>()
  removed = map.sweep_keys((key, values) => {
    asked.push("{key} {values}")
    2 <= values.size <= 3
  })

  expect asked.sorted() == ["bird [7, 3, 9, 3]", "gull [5]", "otter [3]", "river [3, 4]"]
  expect removed == Removed { values: 6, keys: 3 }
  expect lines(map) == ["river [3, 4]"] and map.key_count() == 1 and map.value_count == 2
  map.append("bird", 8)
  expect map.get("bird") == [8]
}

test "a sweep of the keys can hand every entry on as it empties the map" {
  var map = wildlife(), other = MultiMap<Text, Int>.new()
  map.sweep_keys((key, values) => {
    other.extend(key, values)
    false
  })

  expect lines(other).sorted() == lines(wildlife()).sorted()
  expect map.is_empty() and map.value_count == 0
  expect map.space() == Space { cells: 0, wasted: 0, compactions: 1 }
}

test "a sweep of an empty map asks nothing" {
  var map = wildlife(), asked = 0
  if each(true, false) { map.clear() } else { map.sweep_keys((_, _) => false) }
  by_key = map.sweep_keys((_, _) => {
    asked += 1
    false
  })

  expect asked == 0 and by_key == Removed { values: 0, keys: 0 }
}

// Makes eight lists, of three cells each.
fn eight_pairs(threshold: Percent) -> MultiMap<Int, Int> {
  var map = MultiMap<Int, Int>.new(threshold)
  for key in 0..8 { map.extend(key, [key, key + 10]) }
  map
}

test "a sweep compacts once if its waste passes the threshold, and not if it just reaches it" {
  threshold = each(0, 49, 50)
  var map = eight_pairs(threshold)
  map.sweep_keys((key, _) => key % 2 == 1)
  expect map.space()
    == if threshold == 50 {
      Space { cells: 24, wasted: 12, compactions: 0 }
    } else {
      Space { cells: 12, wasted: 0, compactions: 1 }
    }

  for key in [1, 3, 5, 7] { expect map.get(key) == [key, key + 10] }
}
