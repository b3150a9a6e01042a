// Checks the answers and times of an index whose keys are gathered from many maps, by their places
// in each map's visit, in an optimized build. Each time limit is several times what the work takes,
// and less than it would with crowded keys.
import multimap { MultiMap }
import multimap/hashing { TableKey }

import ../test/checks { timed, verify }

fn batch<K: TableKey>(number: Int, size: Int, key_of: fn(Int) -> K) -> MultiMap<K, u32> {
  var map = MultiMap<K, u32>.new()
  for n in number * size..(number + 1) * size { map.append(key_of(n).lookup(), 1) }
  map
}

fn add_places<K: TableKey>(
  edit index: MultiMap<K, u32>,
  from: MultiMap<K, u32>,
  first: Int,
  end: Int,
) {
  for entry in from.entries().list()[first..end] { index.extend(entry.key.lookup(), entry.values) }
}

fn read_every_key<K: TableKey>(index: MultiMap<K, u32>, key_count: Int) {
  verify(index.key_count() == key_count and index.entries().count() == key_count)
  verify(index.entries().all(entry => index.get(entry.key.lookup()) == [1]))
}

fn first_tenths<K: TableKey>(batch_count: Int, size: Int, key_of: fn(Int) -> K) {
  var index = MultiMap<K, u32>.new()
  for number in 0..batch_count {
    add_places(edit index, batch(number, size, key_of), 0, size / 10)
  }

  read_every_key(index, batch_count * size / 10)
}

// The first index rearranges its keys, and the second takes half of them in that new order.
fn gathered_twice() {
  var first = MultiMap<Int, u32>.new(), second = MultiMap<Int, u32>.new()
  for number in 0..20_000 { add_places(edit first, batch(number, 100, n => n), 0, 10) }
  add_places(edit second, first, 0, 100_000)
  read_every_key(second, 100_000)
}

// With room to spare, the keys may only crowd once the table is trimmed.
fn last_tenths_with_a_seed(reserved: Size) {
  var index = MultiMap<Int, u32>.new(seed: 7), other = MultiMap<Int, u32>.new(seed: 7)
  index.reserve(reserved)
  for number in 0..20_000 {
    other.clear()
    for key in 100 * number..100 * (number + 1) { other.append(key, 1) }
    add_places(edit index, other, 90, 100)
  }

  index.trim()
  read_every_key(index, 200_000)
}

fn kept_by_sweeps() -> MultiMap<Int, u32> {
  var index = MultiMap<Int, u32>.new()
  for number in 0..20_000 {
    var other = batch(number, 100, n => n), asked = 0
    other.sweep_keys((_, _) => {
      asked += 1
      asked <= 10
    })

    add_places(edit index, other, 0, other.key_count())
  }

  index
}

// The tests have this helper too, but a program can't import theirs.
fn visited_keys(index: MultiMap<Int, u32>) -> List<Int> {
  index.entries().map(entry => Int(entry.key))
}

fn the_order_is_repeatable_and_outlasts_a_sweep() {
  var index = kept_by_sweeps()
  order = visited_keys(index)
  verify(order == visited_keys(kept_by_sweeps()))
  index.sweep_keys((key, _) => key % 2 == 0)
  verify(visited_keys(index) == order.filter(key => key % 2 == 0))
}

fn main() {
  timed("texts", 2s, () => first_tenths<Text>(20_000, 100, n => "tag/{n}"))
  timed("reserved", 2s, () => last_tenths_with_a_seed(reserved: 200_000))
  timed("trimmed", 2s, () => last_tenths_with_a_seed(reserved: 4_000_000))
  timed("swept", 2s, () => read_every_key(kept_by_sweeps(), 200_000))
  timed("gathered twice", 2s, gathered_twice)
  timed("batches of 1,000", 3s, () => first_tenths(5000, 1000, n => n))
  timed("a million keys", 5s, () => first_tenths(100_000, 100, n => n))
  the_order_is_repeatable_and_outlasts_a_sweep()
}
