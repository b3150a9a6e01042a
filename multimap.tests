import ./tests/helpers { short_lists, sorted_lines, visited_keys }

test "a key's values come back in the order that they were added" {
  var index = MultiMap<Text, u32>.new()
  expect index.is_empty()
  index.append("red", 7)
  index.append("blue", 1)
  index.append("red", 3)
  index.extend("red", [7, 5])
  expect index.get("red") == [7, 3, 7, 5] and index.get("blue") == [1]
  expect index.key_count() == 2 and index.value_count == 5
}

test "a key that was given no values isn't there" {
  var index = MultiMap<Text, u32>.new()
  index.extend("red", [])
  expect not index.has("red") and index.get("red").is_empty() and index.is_empty()
}

test "lone values take no space in the shared array" {
  var index = MultiMap<Int, Int>.new()
  for key in 0..1000 { index.append(key, -key) }
  expect index.space().cells == 0
  for key in 0..1000 { expect index.get(key) == [-key] }
}

data Reading { hour: u8, degrees: F64 }

test "keys can be compound, and values can be records" {
  var readings = MultiMap<(Text, Int), Reading>.new()
  readings.append(("roof", 2), Reading { hour: 6, degrees: 1.5 })
  readings.append(("roof", 2), Reading { hour: 7, degrees: 2.5 })
  expect readings.get(("roof", 2)).map(reading => reading.degrees) == [1.5, 2.5]
  expect not readings.has(("roof", 3))
}

test "removing a value keeps the others in order" {
  var index = MultiMap<Text, u32>.new()
  index.extend("red", [1, 2, 3, 2, 4, 5, 6])
  expect index.remove("red", 2) and index.get("red") == [1, 3, 2, 4, 5, 6]
  expect index.remove_at("red", 4) == 5 and index.get("red") == [1, 3, 2, 4, 6]
  index.retain("red", value => value % 2 == 0)
  expect index.get("red") == [2, 4, 6] and index.value_count == 3
}

test "removing what isn't there changes nothing" {
  values = List.filled(each(1, 3), u32(7))
  var index = MultiMap<Text, u32>.new()
  index.extend("red", values)
  expect not index.remove("red", 8) and not index.remove("blue", 7)
  expect index.remove_at("red", each(-1, values.size, Int.min_value(), Int.max_value())) is none
  expect index.remove_at("blue", 0) is none and index.remove_key("blue") == 0
  index.retain("blue", _ => false)
  expect index.get("red") == values and index.value_count == values.size
}

test "values are removed by `==`, so a NaN can only be removed by its position" {
  var index = MultiMap<Text, F64>.new()
  index.extend("k", [1.5, 0.0 / 0.0, -0.0])
  expect not index.remove("k", 0.0 / 0.0) and index.remove("k", 0.0)
  expect index.remove_at("k", 1) is some(removed) and removed.is_nan()
  expect index.get("k") == [1.5]
}

test "a map and its copy change apart" {
  var original = MultiMap<Text, Int>.new()
  original.extend("bird", [7, 3, 9])
  original.append("otter", 4)
  var copied = copy original
  copied.append("bird", 5)
  copied.remove_key("otter")
  original.remove("bird", 3)
  expect original.key_count() == 2
    and original.get("bird") == [7, 9]
    and original.get("otter") == [4]
  expect copied.key_count() == 1 and copied.get("bird") == [7, 3, 9, 5]
}

type Removal = by_value | by_index | by_key | by_test

test "a key disappears with its last value" {
  count = each(1, 2, 5)
  var index = MultiMap<Text, u32>.new()
  index.extend("red", List.filled(count, u32(7)))
  match each(Removal.all) {
    :by_value => for _ in 0..count { expect index.remove("red", 7) }
    :by_index => for _ in 0..count { expect index.remove_at("red", 0) == 7 }
    :by_key => expect index.remove_key("red") == count
    :by_test => index.retain("red", _ => false)
  }

  expect not index.has("red") and index.is_empty() and index.value_count == 0
}

test "a list's last value goes back to the slot" {
  var index = MultiMap<Text, u32>.new()
  index.extend("red", [1, 2])
  index.remove("red", 1)
  expect index.slots.payload(try index.find("red")) == :lone([2])
}

test "waste has to pass the threshold, and not just reach it" {
  var at_threshold = short_lists(count: 4, size: 2, threshold: 25)
  var past_threshold = short_lists(count: 4, size: 2, threshold: 24)
  at_threshold.remove_key(1)
  past_threshold.remove_key(1)
  expect at_threshold.space() == Space { cells: 12, wasted: 3, compactions: 0 }
  expect past_threshold.space() == Space { cells: 9, wasted: 0, compactions: 1 }
  for key in [0, 2, 3] { expect past_threshold.get(key) == [key, key + 10] }
}

test "a threshold of 100 never compacts, until it's lowered" {
  var index = short_lists(count: 4, size: 2, threshold: 100)
  for key in 0..4 { index.remove_key(key) }
  expect index.space() == Space { cells: 12, wasted: 12, compactions: 0 }
  index.set_max_waste_percent(99)
  expect index.space() == Space { cells: 0, wasted: 0, compactions: 1 }
}

test "lists that grow in turn seldom compact, even at a threshold of 0" {
  var index = MultiMap<Int, Int>.new(max_waste_percent: 0)
  for value in 0..20_000 { index.append(value % 2, value) }
  expect index.space().compactions < 50
}

test "entries visits each key once" {
  var index = MultiMap<Text, Int>.new()
  expect index.entries().count() == 0
  index.extend("red", [1, 2])
  index.append("blue", 3)
  index.append("green", 4)
  index.remove_key("green")
  expect sorted_lines(index) == ["blue [3]", "red [1, 2]"]
}

test "a map that was cleared is empty, and keeps its threshold" {
  var index = short_lists(count: 4, size: 2, threshold: 100)
  index.clear()
  expect index.is_empty() and index.value_count == 0 and not index.has(1)
  index.extend(1, [5, 6])
  expect index.get(1) == [5, 6]
  index.remove_key(1)
  expect index.space() == Space { cells: 3, wasted: 3, compactions: 0 }
}

test "a map that was cleared keeps its count of compactions" {
  var index = short_lists(count: 4, size: 2, threshold: 0)
  for key in 0..2 { index.remove_key(key) }
  index.clear()
  expect index.space() == Space { cells: 0, wasted: 0, compactions: 2 }
}

// A caller only sees the seed in the order of the keys.
fn order_of_new_keys(take index: MultiMap<Int, Int>) -> List<Int> {
  for key in 0..50 { index.append(key, key) }
  visited_keys(index)
}

test "the seed decides the order of the keys, even in a map that was cleared" {
  var cleared = MultiMap<Int, Int>.new(seed: 7)
  cleared.extend(1, [5, 6])
  cleared.clear()
  order = order_of_new_keys(cleared)
  expect order == order_of_new_keys(MultiMap.new(seed: 7))
  expect order != order_of_new_keys(MultiMap.new(seed: 0))
}

test "retain asks about each value once, oldest first" {
  values = List.filled_by(each(1, 2, 5, 300), at => 1000 - at)
  var index = short_lists(count: 4, size: 2, threshold: 0), asked = List<Int>()
  index.extend(9, values)
  index.retain(9, value => {
    asked.push(value)
    asked.size % 2 == 1
  })

  expect asked == values and index.get(9) == values.filter(value => value % 2 == 0)
}

test "the keys keep their order as their lists grow, shrink and are compacted" {
  var index = MultiMap<Int, Int>.new(max_waste_percent: 0)
  for key in 0..100 { index.append(key, key) }
  order = visited_keys(index)
  for key in 0..100 { index.extend(key, [1, 2, 3]) }
  for key in 0..100 { index.retain(key, value => key % 3 != 0 and value != 2) }
  expect visited_keys(index) == order.filter(key => key % 3 != 0)
}

// Marks that piled up would give the right answers, but slow down every later compaction.
test "a compaction or shrink_to_fit unmarks the slots that have lost their runs" {
  var index = MultiMap<Int, Int>.new(max_waste_percent: 100)
  for key in 0..300 { index.extend(key, [1, 2]) }
  for key in 1..300 { index.retain(key, value => value <= key % 2) }
  if each(true, false) { index.set_max_waste_percent(0) } else { index.shrink_to_fit() }
  var cursor = index.slots.marked.cursor()
  expect index.slots.marked.next(edit cursor) == index.find(0)
  expect index.slots.marked.next(edit cursor) is none
}
