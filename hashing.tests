test "a Text and a borrow of it hash alike" (text: Text, seed: u64) {
  expect Text.hash_lookup(text, seed) == text.hash(seed)
}

test "every byte of a text counts, and so does its size" {
  var texts = List<Text>()
  for size in 0..=33 {
    texts.push("a".repeat(size))
    for at in 0..size { texts.push("a".repeat(at) + "b" + "a".repeat(size - at - 1)) }
  }

  expect all_differ(texts)
}

data Point { x: i32, y: i32 }
type Shelf = top | numbered(u8) | lettered(Char) | bottom
type Aisle = distinct u16

test "every part of a compound key counts, and so does their order" {
  expect all_differ([(0, 0), (0, 1), (1, 0), (1, 1)])
  expect all_differ([Point { x: -1, y: 2 }, Point { x: 2, y: -1 }, Point { x: 2, y: 2 }])
  expect all_differ([Shelf.top, :numbered(97), :numbered(98), :lettered('a'), :bottom])
  expect all_differ([Aisle(1), Aisle(2)])
  expect all_differ([[true, false], [false, true]])
  expect all_differ<List<i8>>([[], [0], [0, 0], [0, -1], [-1, 0]])
  expect all_differ<i128>([0, 1, -1, 1 << 64])
}

test "the seed changes the hash" {
  expect i16(7).hash(1) != i16(7).hash(2)
  expect Text.hash_lookup("tag", 1) != Text.hash_lookup("tag", 2)
}

fn all_differ<K: Hashed>(keys: [K], seed: u64 = 0) -> Bool {
  Set.of(keys.map(key => key.hash(seed))).size == keys.size
}

test "a key is found by its own lookup" (text: Text, narrow: u32, wide: u64, seed: u64) {
  expect finds_itself(text, seed) and finds_itself((text, narrow, wide), seed)
}

fn finds_itself<K: TableKey>(key: K, seed: u64) -> Bool {
  key.matches(key.lookup())
    and K.from_lookup(key.lookup()) == key
    and K.hash_lookup(key.lookup(), seed) == key.hash(seed)
}

// A caller's hash that gives each key its own number, and has no use for a seed.
data Color { number: u8 }

Color is Hashed {
  fn hash(self, _seed: u64) -> u64 { @number }
}

test "a part that ignores its seed doesn't hide the parts before it" {
  expect all_differ([(1, Color { number: 7 }), (2, Color { number: 7 })])
}

// The ways in which a caller's hash might use its seed. Each tells a part's numbers apart.
type Style = ignores | xors | adds(factor: u64) | rotates(bits: u8) | passes_on

data Part { style: Style, number: u64 }

Part is Hashed {
  fn hash(self, seed: u64) -> u64 {
    match @style {
      :ignores => @number
      :xors => seed ^ @number
      :adds(factor) => seed *% factor +% @number
      :rotates(bits) => seed.rotate_left(bits % 64) ^ @number
      :passes_on => @number.hash(seed)
    }
  }
}

data Boxed { part: Part }
type Either = left(Part, Part) | right(Part, Part)

test "compound keys differ if their parts do, however those use the seed" (
  first: Style,
  second: Style,
  seed: u64,
) {
  pairs = List.filled_by(
    64,
    n => (Part { style: first, number: u64(n / 8) }, Part { style: second, number: u64(n % 8) }),
  )

  expect all_differ(pairs, seed)
  expect all_differ(pairs.map(((a, b)) => (a, Boxed { part: b })), seed)
  expect all_differ(pairs.map(((a, b)) => [a, b]), seed)
  expect all_differ(pairs.flat_map(((a, b)) => [[a, b].list(), [a, b, b].list()].list()), seed)
  expect all_differ(pairs.flat_map(((a, b)) => [Either.left(a, b), :right(a, b)].list()), seed)
}
