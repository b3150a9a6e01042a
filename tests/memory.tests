// Checks when the package asks the heap for memory. A test can't see memory being freed, but it can
// see that the map has to ask for it again.
import multimap { MultiMap, Percent }
import sim
import multimap/hashing { TableKey }

const value_bytes = 8
const long_list: List<Int> = List.filled(10_000, 7)

fn bytes_to_add_keys(edit map: MultiMap<Int, Int>, first: Int, count: Int) -> Int {
  sim.bytes_allocated(() => for key in first..first + count { map.append(key, key) })
}

fn bytes_to_add_list(edit map: MultiMap<Int, Int>, key: Int) -> Int {
  sim.bytes_allocated(() => map.extend(key, long_list))
}

test "keys that were reserved are added without allocating" {
  (present, more) = (each(0, 5, 300), each(1, 8, 100, 1000))
  var map = MultiMap<Int, Int>.new()
  for key in 0..present { map.append(key, key) }
  for key in 0..each(0, present / 2) { map.remove_key(key) }
  map.reserve(more)
  expect bytes_to_add_keys(edit map, first: present, count: more) == 0
}

test "a compaction gives memory back once half of the array is free" {
  var map = MultiMap<Int, Int>.new(max_waste_percent: 0)
  for key in 0..4 { map.extend(key, long_list) }
  removed = each(1, 2, 4)
  for key in 0..removed { map.remove_key(key) }
  expect map.space().compactions == removed
  asked_again = bytes_to_add_list(edit map, key: 0) >= long_list.size * value_bytes
  expect asked_again == (removed >= 2)
}

test "shrink_to_fit gives back the memory that a compaction kept" {
  var map = MultiMap<Int, Int>.new(max_waste_percent: 0)
  for key in 0..4 { map.extend(key, long_list) }
  map.remove_key(0)
  map.shrink_to_fit()
  expect bytes_to_add_list(edit map, key: 0) >= long_list.size * value_bytes
}

test "the slots of removed keys are kept until shrink_to_fit" {
  var map = MultiMap<Int, Int>.new()
  map.reserve(2000)
  for key in 0..1000 { map.append(key, key) }
  for key in 0..1000 { map.remove_key(key) }
  expect bytes_to_add_keys(edit map, first: 0, count: 500) == 0
  map.shrink_to_fit()
  expect bytes_to_add_keys(edit map, first: 500, count: 500) >= 500 * value_bytes
}

test "clear gives back the slots and the shared array" {
  var map = MultiMap<Int, Int>.new()
  for_keys = bytes_to_add_keys(edit map, first: 0, count: 1000)
  for_list = bytes_to_add_list(edit map, key: 0)
  map.clear()
  expect bytes_to_add_keys(edit map, first: 0, count: 1000) == for_keys
  expect bytes_to_add_list(edit map, key: 0) == for_list
}

// Each time that it allocates, it also moves every key.
test "reserving room for a large batch before each small one seldom grows the table" {
  var map = MultiMap<Int, Int>.new(), growths = 0
  for key in 0..1000 {
    growths += Int(sim.bytes_allocated(() => map.reserve(1000)) > 0)
    map.append(key, key)
  }

  expect growths <= 25
}

// Makes 200 lists and 200 lone values, with keys that are too long to be kept in a slot alone.
fn long_keys_and_lists() -> MultiMap<Text, Int> {
  var map = MultiMap<Text, Int>.new(max_waste_percent: 0)
  for key in 0..400 {
    map.extend("{key}".pad_start(500), List.filled(if key < 200 { 100 } else { 1 }, key % 200))
  }

  map
}

// A compaction takes two bits for each cell, which is a fraction of a byte.
test "a sweep copies no keys or lists, even when it compacts" {
  var map = long_keys_and_lists()
  (cells, kept) = (map.space().cells, each(0, 20, 100, 199, 200))
  by_key = each(true, false)
  bytes = sim.bytes_allocated(() => {
    if by_key {
      map.sweep_keys((_, values) => values[0] < kept)
    } else {
      map.sweep_values((_, value) => if value < kept { value + 1 } else { none })
    }
  })

  expect map.key_count() == 2 * kept and bytes <= if kept == 200 { 0 } else { cells / 3 }
}

test "the memory that a sweep keeps goes back at the next compaction, or with the last list" {
  var map = MultiMap<Int, Int>.new(max_waste_percent: 0)
  for key in 0..8 { map.extend(key, long_list) }
  (kept, compacts_again) = each((0, false), (2, false), (2, true))
  map.sweep_keys((key, _) => key < kept)
  if compacts_again { map.remove_key(0) }
  asked_again = bytes_to_add_list(edit map, key: 8) >= long_list.size * value_bytes
  expect asked_again == (kept == 0 or compacts_again)
}

test "a trim gives back the slots of removed keys, and the room in the lists" {
  var map = MultiMap<Int, Int>.new()
  for key in 0..1000 { map.append(key, key) }
  for key in 4..1000 { map.remove_key(key) }
  for key in 0..4 { map.extend(key, long_list) }
  map.trim()
  expect bytes_to_add_keys(edit map, first: 4, count: 500) >= 500 * value_bytes
  expect bytes_to_add_list(edit map, key: 4) >= long_list.size * value_bytes
}

test "a trim gives back the memory that a sweep kept, even if it doesn't compact" {
  var map = MultiMap<Int, Int>.new(max_waste_percent: 50)
  for key in 0..8 { map.extend(key, long_list) }
  map.sweep_keys((key, _) => key < 2)
  map.trim()
  expect map.space().compactions == 1
  expect bytes_to_add_list(edit map, key: 8) >= long_list.size * value_bytes
}

// The lists need records until they're trimmed, and again when they grow.
test "a trim leaves nothing for shrink_to_fit to give back" {
  var trimmed = MultiMap<Int, Int>.new(max_waste_percent: 100)
  var shrunk = MultiMap<Int, Int>.new(max_waste_percent: 100)
  for key in 0..100 {
    trimmed.extend(key, long_list[..200])
    shrunk.extend(key, long_list[..200])
  }

  trimmed.trim()
  shrunk.trim()
  shrunk.shrink_to_fit()
  expect bytes_to_grow_lists(edit trimmed) == bytes_to_grow_lists(edit shrunk)
}

fn bytes_to_grow_lists(edit map: MultiMap<Int, Int>) -> Int {
  sim.bytes_allocated(() => for key in 0..map.key_count() { map.append(key, key) })
}

// A map to trim or shrink. Its first keys have lists, and then some of its keys and values go.
data Shape {
  key_count: Int where 0 <= it <= 3000,
  list_count: Int where 0 <= it <= 200,
  list_size: Int where 2 <= it <= 400,
  kept_keys_percent: Percent,
  kept_values: Int where 1 <= it <= 400,
  reserved: Int where 0 <= it <= 10_000,
  threshold: Percent,
}

// Slots are larger in a test than in an optimized build. Room for 8,000 keys takes about 10,256.
fn bytes_per_slot<K: TableKey>() -> Int {
  var map = MultiMap<K, Int>.new()
  sim.bytes_allocated(() => map.reserve(8000)) / 10_256
}

// It counts all that's allocated, so the limit holds even if freed memory stays with the process.
fn expect_readme_limit<K: TableKey>(shape: Shape, key_of: fn(Int) -> K) {
  slot_bytes = bytes_per_slot<K>()
  var map = MultiMap<K, Int>.new(max_waste_percent: 100)
  map.reserve(shape.reserved)
  for n in 0..shape.key_count {
    size = if n < shape.list_count { shape.list_size } else { 1 }
    map.extend(key_of(n).lookup(), List.filled_by(size, at => at))
  }

  records = if shape.list_size > 170 { min(shape.list_count, shape.key_count) } else { 0 }
  map.sweep_values((_, value) => if value < shape.kept_values { value } else { none })
  map.set_max_waste_percent(shape.threshold)
  for trims in [each(true, false), true] {
    var asked = 0
    map.sweep_keys((_, _) => {
      asked += 1
      100 * asked <= shape.kept_keys_percent * shape.key_count
    })

    for_table = map.key_count() * (9 * slot_bytes + 80) / 4
    before = map.space()
    for_lists = before.cells * (value_bytes + 1) + 24 * records
    bytes = sim.bytes_allocated(() => if trims { map.trim() } else { map.shrink_to_fit() })

    // A compaction may copy the array too, but then the second copy fits in what the first freed.
    reused = if map.space().compactions > before.compactions { map.space().cells } else { 0 }
    expect bytes - reused * value_bytes <= for_table + for_lists + 100 * slot_bytes
  }
}

test "a trim or a shrink needs no more memory than the README says" (
  shape: Shape,
  has_texts: Bool,
) {
  if has_texts {
    expect_readme_limit<Text>(shape, n => "tag/{n}")
  } else {
    expect_readme_limit(shape, n => n)
  }
}
