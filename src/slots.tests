import ../hashing { Hashed }

fn Slots.put(edit self, key: K.Lookup, payload: P) { @insert(key, @hash_of(key), payload) }
fn Slots.position(self, key: K.Lookup) -> Int? { @find(key, @hash_of(key)) }

// With only two hashes, keys overflow their groups, and searches wrap around the table's end.
data Colliding { number: Int }

Colliding is Hashed {
  fn hash(self, seed: u64) -> u64 { (@number % 2).hash(seed) }
}

type KeyNumber = Int where 0 <= it <= 60

test "colliding keys are found as in a Set" (toggles: List<(KeyNumber, KeyNumber)>, seed: u64) {
  var slots = Slots<Colliding, Int>.new(seed), model = Set<Int>()
  for (first, last) in toggles {
    for number in first..=max(first, last) {
      if slots.position(Colliding { number }) is some(at) {
        expect model.swap_remove(number) and slots.payload(at) == number
        slots.remove(at)
      } else {
        expect model.add(number)
        slots.put(Colliding { number }, number)
      }
    }

    expect slots.size == model.size
    expect model.all(number => slots.position(Colliding { number }) is not none)
    expect slots.deleted_count == slots.groups.sum(controls => controls.matching(deleted).count())
    expect slots.size + slots.deleted_count <= slots.capacity()
  }
}

test "a steady turnover of keys doesn't keep growing the table" {
  var slots = Slots<Int, Int>.new(0)
  for key in 0..20_000 {
    slots.put(key, key)
    if key >= 100 { slots.remove(try slots.position(key - 100)) }
  }

  expect slots.size == 100 and slots.capacity() <= 204
}

// The most groups that any search has to pass.
fn Slots.longest_search(self) -> Int {
  var longest = 0, current = 0
  for controls in @groups {
    current = if controls.has_empty() { 0 } else { current + 1 }
    longest = max(longest, current)
  }

  longest
}

test "keys in a regular pattern are spread out" {
  stride = each(1, 1000, 1 << 16, 1 << 32, 1 << 48)
  var slots = Slots<Int, Int>.new(0, 12_000)
  for n in 0..12_000 { slots.put(n * stride, n) }
  expect slots.longest_search() < 40
}

test "keys in another table's order are spread out" {
  var large = Slots<Int, Int>.new(0), small = Slots<Int, Int>.new(0)
  for key in 0..20_000 { large.put(key, key) }
  for each_slot in large.slots[..4000] {
    if each_slot is some(slot) { small.put(slot.key, slot.payload) }
  }

  expect small.size > 1500 and small.longest_search() < 40
}

test "reserved room is enough, and is given back by shrink_to_fit" {
  var slots = Slots<Int, Int>.new(0)
  slots.reserve(600)
  for key in 0..600 { slots.put(key, key) }
  expect slots.capacity() == 600
  for key in 12..600 { slots.remove(try slots.position(key)) }
  slots.shrink_to_fit()
  expect slots.capacity() == 12
  for key in 0..12 { expect slots.payload(try slots.position(key)) == key }
}

test "a walk visits each key once, whatever the table's size" {
  count = each(0..60)
  var slots = Slots<Int, Int>.new(0, count), walk = Walk {}, seen = List<Int>()
  for key in 0..count { slots.put(key, key) }
  while slots.next_position(edit walk) is some(at) { seen.push(slots.payload(at)) }
  expect seen.sorted() == List.filled_by(count, key => key)
}

test "keys that are merged from a table of the same size are spread out" {
  var merged = Slots<Int, Int>.new(0, 12_000), other = Slots<Int, Int>.new(0, 12_000)
  for key in 0..9000 {
    merged.put(key, 0)
    other.put(9000 + key, 0)
  }

  var walk = Walk {}
  for _ in 0..2000 { merged.put(other.key(try other.next_position(edit walk)), 0) }
  expect merged.longest_search() < 40
}
