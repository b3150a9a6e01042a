// Checks a trim on examples, as a user sees it.
import multimap { MultiMap, Space }

import ./helpers { short_lists, sorted_lines }

fn numbers_below(end: Size) -> List<Int> { List.filled_by(end, number => number) }

fn fills_exactly(map: MultiMap<Text, Int>, cells: Size) -> Bool {
  map.space().cells == cells and map.space().wasted == 0
}

test "a trim leaves each list just the cells that it fills, and can be repeated after changes" {
  var map = MultiMap<Text, Int>.new(max_waste_percent: 0)
  map.extend("bird", [7, 3, 9, 3])
  map.append("otter", 3)
  map.extend("river", [3, 4])
  map.append("gull", 5)
  expect map.space().cells == 9
  expect map.trim() == 3 and fills_exactly(map, 6)
  expect sorted_lines(map) == ["bird [7, 3, 9, 3]", "gull [5]", "otter [3]", "river [3, 4]"]
  expect map.key_count() == 4 and map.value_count == 8

  map.append("bird", 8)
  map.append("otter", 6)
  map.remove("river", 3)
  map.trim()
  expect fills_exactly(map, 7)
  expect sorted_lines(map) == ["bird [7, 3, 9, 3, 8]", "gull [5]", "otter [3, 6]", "river [4]"]
}

test "a map with no lists has nothing to trim" {
  count = each(0, 1000)
  var map = MultiMap<Int, Int>.new()
  for key in 0..count { map.append(key, -key) }
  expect map.trim() == 0 and map.space() == Space { cells: 0, wasted: 0, compactions: 0 }
  expect map.key_count() == count
  for key in 0..count { expect map.get(key) == [-key] }
}

test "a trim takes the room that a sweep left, and the list can grow again" {
  var map = MultiMap<Text, Int>.new(max_waste_percent: 0)
  map.extend("a", numbers_below(1000))
  map.extend("b", [1, 2, 3])
  map.sweep_values((_, value) => if value % 5 == 0 { none } else { value })
  expect map.space().cells == 1504
  expect map.trim() == 701 and fills_exactly(map, 803)
  map.append("a", 1000)
  expect map.get("a") == numbers_below(1000).filter(value => value % 5 != 0) + [1000]
  expect map.get("a").size == 801 and map.get("b") == [1, 2, 3]
}

test "a list can be trimmed to under 256 cells, and grow past that again" {
  var map = MultiMap<Text, Int>.new(max_waste_percent: 0)
  map.extend("a", numbers_below(200))
  map.extend("b", [1, 2])
  expect map.trim() == 101 and fills_exactly(map, 202)
  for value in 200..300 { map.append("a", value) }
  expect map.get("a") == numbers_below(300) and map.get("b") == [1, 2]
}

test "a trim compacts once if its waste passes the threshold, and not if it just reaches it" {
  threshold = each(0, 24, 25, 100)
  var map = short_lists(count: 4, size: 3, threshold: threshold)
  expect map.trim() == 4 and map.trim() == 0
  expect map.space()
    == if threshold >= 25 {
      Space { cells: 16, wasted: 4, compactions: 0 }
    } else {
      Space { cells: 12, wasted: 0, compactions: 1 }
    }

  for key in 0..4 { expect map.get(key) == [key, key + 10, key + 20] }
}

test "waste that was already there counts toward the threshold, but isn't in a trim's report" {
  var map = short_lists(count: 4, size: 3, threshold: 25)
  map.remove_key(1)
  expect map.space() == Space { cells: 16, wasted: 4, compactions: 0 }
  expect map.trim() == 3 and map.space() == Space { cells: 9, wasted: 0, compactions: 1 }
}

test "after a trim that didn't compact, a list grows back into the room that it gave up" {
  var map = short_lists(count: 4, size: 3, threshold: 100)
  map.trim()
  map.append(1, 7)
  expect map.get(1) == [1, 11, 21, 7] and map.get(2) == [2, 12, 22]
  expect map.space() == Space { cells: 16, wasted: 3, compactions: 0 }
}

test "the waste that a trim leaves goes when the threshold is lowered" {
  var map = MultiMap<Int, Int>.new()
  for key in 0..4 { map.extend(key, [key, 8, 9]) }
  expect map.trim() == 4 and map.space() == Space { cells: 16, wasted: 4, compactions: 0 }
  map.set_max_waste_percent(0)
  expect map.space() == Space { cells: 12, wasted: 0, compactions: 1 }
  for key in 0..4 { expect map.get(key) == [key, 8, 9] }
}

test "a trim takes the room after a queue, and doesn't count the gap before it" {
  var map = MultiMap<Text, Int>.new(max_waste_percent: 100)
  map.extend("queue", [1, 2, 3, 4, 5, 6, 7, 8, 9, 10])
  for oldest in 1..=3 { expect map.remove_at("queue", 0) == oldest }
  expect map.space() == Space { cells: 15, wasted: 3, compactions: 0 }
  expect map.trim() == 5 and map.space() == Space { cells: 15, wasted: 8, compactions: 0 }
  expect map.get("queue") == [4, 5, 6, 7, 8, 9, 10]
}

test "a trim of an emptied map leaves its cells for the next list" {
  var map = MultiMap<Text, Int>.new(max_waste_percent: 100)
  map.extend("a", [1, 2, 3])
  map.remove_key("a")
  expect map.trim() == 0 and map.is_empty()
  expect map.space() == Space { cells: 4, wasted: 4, compactions: 0 }
  map.extend("b", [5, 6])
  expect map.get("b") == [5, 6] and map.space() == Space { cells: 4, wasted: 1, compactions: 0 }
}
