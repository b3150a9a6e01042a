import ../hashing { Hashed }

fn Slots.put(edit self, key: K.Lookup, payload: P) { @insert(key, @probe(key), payload) }
fn Slots.position(self, key: K.Lookup) -> Int? { @find(key, @probe(key)) }

fn with_room(capacity: Size) -> Slots<Int, Int> {
  var slots = Slots<Int, Int>.new(0)
  slots.reserve(capacity)
  slots
}

// With only two hashes, keys overflow their groups, and the table's end.
data Colliding { number: Int }

Colliding is Hashed {
  fn hash(self, seed: u64) -> u64 { (@number % 2).hash(seed) }
}

type KeyNumber = Int where 0 <= it <= 60

test "colliding keys are found as in a Set" (toggles: List<(KeyNumber, KeyNumber)>, seed: u64) {
  var slots = Slots<Colliding, Int>.new(seed), model = Set<Int>()
  for (first, last) in toggles {
    for number in first..=max(first, last) {
      if slots.position(Colliding { number }) is some(at) {
        expect model.swap_remove(number) and slots.payload(at) == number
        slots.remove(at)
      } else {
        expect model.add(number)
        slots.put(Colliding { number }, number)
      }
    }

    expect slots.size == model.size
    expect model.all(number => slots.position(Colliding { number }) is not none)
    deleted_count = slots.controls.count(byte => byte == deleted)
    expect slots.size + deleted_count + slots.room == slots.capacity
  }
}

test "a steady turnover of keys doesn't keep growing the table" {
  var slots = Slots<Int, Int>.new(0)
  for key in 0..20_000 {
    slots.put(key, key)
    if key >= 100 { slots.remove(try slots.position(key - 100)) }
  }

  expect slots.size == 100 and slots.capacity <= 204
}

// The most groups that any search has to pass.
fn Slots.longest_search(self) -> Int {
  var longest = 0, current = 0
  for controls in @controls.chunks(lane_count) {
    current = if controls.has(empty) { 0 } else { current + 1 }
    longest = max(longest, current)
  }

  longest
}

test "keys in a regular pattern are spread out" {
  stride = each(1, 1000, 1 << 16, 1 << 32, 1 << 48)
  var slots = with_room(12_000)
  for n in 0..12_000 { slots.put(n * stride, n) }
  expect slots.longest_search() < 20
}

test "keys in another table's order are spread out" {
  var large = Slots<Int, Int>.new(0), small = Slots<Int, Int>.new(0)
  for key in 0..20_000 { large.put(key, key) }
  var walk = Walk {}
  for _ in 0..4000 {
    small.put(large.key(try large.next_position(edit walk)), 0)
    if small.size % 100 == 0 { expect small.longest_search() < 20 }
  }
}

test "reserved room is enough, and is given back by shrink_to_fit" {
  var slots = Slots<Int, Int>.new(0)
  slots.reserve(600)
  for key in 0..600 { slots.put(key, key) }
  expect slots.capacity == 600
  for key in 12..600 { slots.remove(try slots.position(key)) }
  slots.shrink_to_fit()
  expect slots.capacity == 12
  for key in 0..12 { expect slots.payload(try slots.position(key)) == key }
}

test "a walk visits each key once, whatever the table's size" {
  count = each(0..120)
  var slots = with_room(count)
  for key in 0..count { slots.put(key, key) }
  expect slots.walked().sorted() == List.filled_by(count, key => key)
}

test "keys that are merged from a table of the same size are spread out" {
  var merged = with_room(12_000), other = with_room(12_000)
  for key in 0..9000 {
    merged.put(key, 0)
    other.put(9000 + key, 0)
  }

  var walk = Walk {}
  for _ in 0..2000 { merged.put(other.key(try other.next_position(edit walk)), 0) }
  expect merged.longest_search() < 20
}

test "removing keys doesn't change the order of the others" {
  var slots = with_room(300)
  for key in 0..300 { slots.put(key, key) }
  before = slots.walked()
  for key in 0..300 by 3 { slots.remove(try slots.position(key)) }
  expect slots.walked() == before.filter(key => key % 3 != 0)
}

fn Slots.walked(self) -> List<P> {
  var walk = Walk {}, seen = List<P>()
  while @next_position(edit walk) is some(at) { seen.push(@payload(at)) }
  seen
}

// Its hash puts every key at the last home, whatever the table's size, unless they're rearranged.
data Last { number: Int }

Last is Hashed {
  fn hash(self, _seed: u64) -> u64 { 0x0e21_7c1e_66c8_8cc3 }
}

test "keys that overflow the last home are kept as the table grows and shrinks" {
  var slots = Slots<Last, Int>.new(0)
  for number in 0..400 {
    slots.crowding = Crowding.new()  // So that they aren't rearranged.
    slots.put(Last { number }, number)
  }

  expect slots.slots.size == slots.home_count + 399
  for number in 20..400 { slots.remove(try slots.position(Last { number })) }
  slots.rebuild(20, slots.multiplier)
  expect slots.slots.size == slots.home_count + 19
  for number in 0..20 {
    expect slots.payload(try slots.position(Last { number })) == number
  }
}

test "keys that all have one hash are seldom rearranged, and are still found" {
  var slots = Slots<Last, Int>.new(0), multipliers = Set<u64>()
  for number in 0..1500 {
    slots.put(Last { number }, number)
    multipliers.add(slots.multiplier)
  }

  expect 2 <= multipliers.size <= 6
  for number in 750..1500 { slots.remove(try slots.position(Last { number })) }
  slots.shrink_to_fit()
  for number in 0..750 {
    expect slots.payload(try slots.position(Last { number })) == number
  }
}

test "a shrink gives crowded keys new homes without raising the limit on crowding" {
  var slots = Slots<Last, Int>.new(0)
  for number in 0..300 { slots.put(Last { number }, number) }
  (multiplier, crowding) = (slots.multiplier, slots.crowding)
  slots.shrink_to_fit()
  expect slots.multiplier != multiplier and slots.crowding == crowding
}

// Rearranging a large table takes time and memory that ordinary use shouldn't pay.
test "keys that are added, turned over, merged or shrunk in the usual way aren't rearranged" {
  var slots = Slots<Int, Int>.new(0), other = Slots<Int, Int>.new(0)
  slots.reserve(each(0, 10_000))
  for key in 0..30_000 {
    slots.put(key, key)
    if key >= 10_000 { slots.remove(try slots.position(key - 10_000)) }
  }

  for key in 0..each(0, 2000, 10_000) { other.put(key, key) }
  for key in other.walked() { slots.put(key, key) }
  slots.shrink_to_fit()
  expect slots.multiplier == splitmix.increment
}

test "a mark stays with its key as the table is rebuilt" {
  var slots = Slots<Int, Int>.new(0)
  for key in 0..1000 {
    at = slots.insert(key, slots.probe(key), key)
    if key % 7 == 0 { slots.mark(at) }
  }

  for key in 500..1000 { slots.remove(try slots.position(key)) }
  slots.shrink_to_fit()
  var seen = List<Int>(), cursor = slots.marked.cursor()
  while slots.marked.next(edit cursor) is some(at) { seen.push(slots.payload(at)) }
  expect seen.sorted() == List.filled_by(72, n => 7 * n)
}

test "long texts whose digests collide are told apart" {
  var slots = Slots<Text, Int>.new(0)
  (one, other) = ("a".repeat(40), "b".repeat(40))
  probe = slots.probe(one)
  slots.insert(one, probe, 1)
  expect slots.find(other, probe) is none
  slots.insert(other, probe, 2)
  expect slots.payload(try slots.find(one, probe)) == 1
  expect slots.payload(try slots.find(other, probe)) == 2
}

test "texts in a regular pattern are spread out" {
  var slots = Slots<Text, Int>.new(0)
  slots.reserve(12_000)
  (before, after) = ("x".repeat(each(0, 3, 8, 16, 26, 40)), "y".repeat(each(0, 9)))
  for n in 0..12_000 { slots.put("{before}{n}{after}", n) }
  expect slots.longest_search() < 20
}

// Which keys to take from each of many tables, by their places in its walk, and where to put them.
data Gathering {
  table_size: Int where 2 <= it <= 10_000,
  first_percent: Int where 0 <= it < 100,
  percent: Int where 1 <= it <= 100,
  stride: Int where 1 <= it <= 3,
  keys_before: Int where 0 <= it <= 4000,
  room_per_key: Int where 0 <= it <= 20,
  seed: u64,
}

fn Gathering.picks<K: TableKey>(self, key_of: fn(Int) -> K) -> List<Int> {
  first = @table_size * @first_percent / 100
  end = min(first + (@table_size * @percent).ceil_div(100), @table_size)
  var picks = List<Int>()
  for start in 0..20_000 by @table_size {
    var other = Slots<K, Int>.new(@seed)
    for n in start..start + @table_size { other.put(key_of(n).lookup(), n) }
    order = other.walked()
    for place in first..end by @stride { picks.push(order[place]) }
  }

  picks
}

// How many slots a search for a key passes before it finds it.
fn Slots.distance(self, key: K.Lookup) -> Int {
  at = @position(key) else panic("the key was added")
  at - @home(@probe(key).hash)
}

fn expect_short_searches<K: TableKey>(gathering: Gathering, key_of: fn(Int) -> K) {
  keys = gathering.picks(key_of).map(key_of)

  // Two groups a key, and a fixed amount more for the first keys that crowd.
  limit = 2 * lane_count * keys.size + 40_000
  var slots = Slots<K, Int>.new(gathering.seed), to_add = 0
  slots.reserve(gathering.room_per_key * keys.size)
  for n in 0..gathering.keys_before { slots.put(key_of(-1 - n).lookup(), 0) }
  for key in keys {
    slots.put(key.lookup(), 0)
    to_add += slots.distance(key.lookup())
  }

  expect to_add <= limit
  expect keys.sum(key => slots.distance(key.lookup())) <= limit
  slots.shrink_to_fit()
  expect keys.sum(key => slots.distance(key.lookup())) <= limit
}

// A caller's hash that's well mixed, but has no use for a seed.
data Unseeded { number: Int }

Unseeded is Hashed {
  fn hash(self, _seed: u64) -> u64 { @number.hash(0) }
}

type KeyKind = int | text | unseeded

test "keys that are picked by their places in other tables' walks are quick to add and find" (
  gathering: Gathering,
  kind: KeyKind,
) {
  match kind {
    :int => expect_short_searches(gathering, n => n)
    :text => expect_short_searches<Text>(gathering, n => "tag/{n}")
    :unseeded => expect_short_searches(gathering, number => Unseeded { number })
  }
}
