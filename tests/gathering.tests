// Checks the answers of an index whose keys come from other maps' visits, and so get new homes.
import multimap { MultiMap }

import ./helpers { visited_keys }

// Most keys have one value, and some have a list, which for a few is long enough to need a record.
fn values_of(key: Int) -> List<Int> {
  List.filled_by(if key % 50 == 0 { 300 } else if key % 3 == 0 { 4 } else { 1 }, at => key + at)
}

// Takes the first key of each of a thousand maps. Returns the index, and its keys.
fn gather(reserved: Size) -> (MultiMap<Int, Int>, List<Int>) {
  var index = MultiMap<Int, Int>.new(max_waste_percent: 0), picks = List<Int>()
  index.reserve(reserved)
  for start in 0..20_000 by 20 {
    var other = MultiMap<Int, Int>.new()
    for key in start..start + 20 { other.append(key, 0) }
    picked = visited_keys(other)[0]
    index.extend(picked, values_of(picked))
    picks.push(picked)
  }

  (index, picks)
}

test "a visit and a sweep give each gathered key once, with its own values" {
  (gathered, picks) = gather(reserved: each(0, 1000, 40_000))
  var index = gathered, asked = List<Int>()
  if each(false, true) { index.trim() }
  order = visited_keys(index)
  expect order.sorted() == picks
  expect index.entries().all(entry => entry.values == values_of(entry.key))

  // The sweep compacts, so every list that's left has to follow its cells.
  index.sweep_keys((key, values) => {
    asked.push(key)
    key % 2 == 0 and values == values_of(key)
  })

  expect asked == order and visited_keys(index) == order.filter(key => key % 2 == 0)
  expect picks.all(key => index.get(key) == if key % 2 == 0 { values_of(key) } else { [] })
}

test "the same calls give the same order, and a cleared index starts afresh" {
  (first, picks) = gather(reserved: 0)
  var cleared = gather(reserved: 0).0
  expect visited_keys(cleared) == visited_keys(first)
  cleared.clear()
  for key in picks { cleared.append(key, 0) }
  expect visited_keys(cleared) == visited_keys(first)
}
