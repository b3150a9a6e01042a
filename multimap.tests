test "a key's values come back in the order that they were added" {
  var index = MultiMap<Text, u32>.new()
  expect index.is_empty()
  index.append("red", 7)
  index.append("blue", 1)
  index.append("red", 3)
  index.extend("red", [7, 5])
  expect index.get("red") == [7, 3, 7, 5] and index.get("blue") == [1]
  expect index.key_count() == 2 and index.value_count == 5
}

test "a key that was given no values isn't there" {
  var index = MultiMap<Text, u32>.new()
  index.extend("red", [])
  expect not index.has("red") and index.get("red").is_empty() and index.is_empty()
}

test "lone values take no space in the shared array" {
  var index = MultiMap<Int, Int>.new()
  for key in 0..1000 { index.append(key, -key) }
  expect index.runs.cell_count() == 0
  for key in 0..1000 { expect index.get(key) == [-key] }
}

data Reading { hour: u8, degrees: F64 }

test "keys can be compound, and values can be records" {
  var readings = MultiMap<(Text, Int), Reading>.new()
  readings.append(("roof", 2), Reading { hour: 6, degrees: 1.5 })
  readings.append(("roof", 2), Reading { hour: 7, degrees: 2.5 })
  expect readings.get(("roof", 2)).map(reading => reading.degrees) == [1.5, 2.5]
  expect not readings.has(("roof", 3))
}
