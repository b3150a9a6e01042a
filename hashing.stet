// Says which types can be a multimap's keys, and how they're hashed.
//
// Integers, Bool, Char and Text are keys, and so are tuples, lists, arrays, variants and `data`
// records of those. Any other type becomes one with a line for Hashed.
//
// The hash is fast and isn't cryptographic. For keys that an attacker chooses, wrap them in a type
// whose line for Hashed calls siphash.

pub module

import splitmix
import type_parts { Array }

import ./src/digests { Digested, word_of_tiny }

// A key must equal itself, and equal keys must have equal hashes, or else lookups lose values. So a
// type with its own `equals` needs its own `hash`. A hash may ignore its seed, but the ones here
// all use theirs, so to hash several such parts, pass each one's hash as the seed of the next.
pub trait Hashed reads { hash(self, seed: u64) -> u64 uses nothing }

// Lets a key be looked up by a borrow of it, so that a Str finds a Text without being copied. Every
// Hashed type that can be stored and compared meets this trait, with no line of its own. In a line
// of your own, all the lookups that match one key must have the same hash, and `lookup` has to give
// one of them. The map then hashes the key by `hash_lookup` alone.
pub trait TableKey: Hashed + Owned + Copy + Equal + Digested {
  type Lookup
  lookup(self) -> Self.Lookup uses nothing
  hash_lookup(key: Self.Lookup, seed: u64) -> u64 uses nothing
  matches(self, key: Self.Lookup) -> Bool uses nothing
  from_lookup(key: Self.Lookup) -> Self uses nothing
  internal text_to_digest(_key: Self.Lookup) -> Str uses nothing { "" }
  internal hash_stored(self, seed: u64) -> u64 uses nothing { Self.hash_lookup(@lookup(), seed) }
}

Text is TableKey {
  Lookup = Str
  fn lookup(self) -> Str { self }
  fn hash_lookup(key: Str, seed: u64) -> u64 { hash_bytes(key, seed) }
  fn matches(self, key: Str) -> Bool { self == key }
  fn from_lookup(key: Str) -> Text { key }
  fn text_to_digest(key: Str) -> Str { key }
}

every other Hashed is TableKey {
  Lookup = Self
  fn lookup(self) -> Self { self }
  fn hash_lookup(key: Self, seed: u64) -> u64 { key.hash(seed) }
  fn matches(self, key: Self) -> Bool { self == key }
  fn from_lookup(key: Self) -> Self { key }
  fn hash_stored(self, seed: u64) -> u64 { @hash(seed) }  // `lookup` would copy the key.
}

u8 is Hashed {
  fn hash(self, seed: u64) -> u64 { mix(seed, self) }
}

u16 is Hashed {
  fn hash(self, seed: u64) -> u64 { mix(seed, self) }
}

u32 is Hashed {
  fn hash(self, seed: u64) -> u64 { mix(seed, self) }
}

u64 is Hashed {
  fn hash(self, seed: u64) -> u64 { mix(seed, self) }
}

i8 is Hashed {
  fn hash(self, seed: u64) -> u64 { mix(seed, u64.wrap(self)) }
}

i16 is Hashed {
  fn hash(self, seed: u64) -> u64 { mix(seed, u64.wrap(self)) }
}

i32 is Hashed {
  fn hash(self, seed: u64) -> u64 { mix(seed, u64.wrap(self)) }
}

Int is Hashed {
  fn hash(self, seed: u64) -> u64 { mix(seed, u64.wrap(self)) }
}

Bool is Hashed {
  fn hash(self, seed: u64) -> u64 { Int(self).hash(seed) }
}

Char is Hashed {
  fn hash(self, seed: u64) -> u64 { Int(self).hash(seed) }
}

Text is Hashed {
  fn hash(self, seed: u64) -> u64 { hash_bytes(self, seed) }
}

i128 is Hashed {
  fn hash(self, seed: u64) -> u64 { mix(mix(seed, u64.wrap(self)), u64.wrap(self >> 64)) }
}

List<T: Hashed> is Hashed {
  fn hash(self, seed: u64) -> u64 { hash_items(self, seed) }
}

Array<T: Hashed, n> is Hashed {
  fn hash(self, seed: u64) -> u64 { hash_items(self, seed) }
}

every record of Hashed is Hashed {
  fn hash(self, seed: u64) -> u64 {
    var state = seed
    for part in Self { state = add_part(state, self[part].hash(seed)) }
    state
  }
}

every wrapper of Hashed is Hashed {
  fn hash(self, seed: u64) -> u64 {
    var state = seed
    for part in Self { state = self[part].hash(state) }
    state
  }
}

every variant of Hashed is Hashed {
  fn hash(self, seed: u64) -> u64 {
    match self {
      for case(values) => {
        var state = mix(seed, u64(case.index))
        for part in case { state = add_part(state, values[part].hash(seed)) }
        state
      }
    }
  }
}

// Folds the two halves of a 128-bit product together, so that high and low bits affect each other.
fn mix(state: u64, word: u64) -> u64 {
  // A fold leaves 0 and -1 as they are, so without the constant (0, 0) would collide with (-1, -1).
  both = (state ^ 0x243f_6a88_85a3_08d3) ^ word
  (both *% splitmix.increment) ^ both.mul_high(splitmix.increment)
}

// A part's hash may be a caller's, so it isn't trusted to carry the state or to be well mixed. The
// rotation keeps it from canceling a state that was made from the same values.
fn add_part(state: u64, hash: u64) -> u64 { mix(state.rotate_left(23), hash) }

fn hash_items<T: Hashed>(items: [T], seed: u64) -> u64 {
  var state = mix(seed, u64(items.size))
  for item in items { state = add_part(state, item.hash(seed)) }
  state
}

// Reads whole words, which may overlap, in place of a loop over the last few bytes.
inline fn hash_bytes(bytes: [u8], seed: u64) -> u64 {
  size = bytes.size
  var state = mix(seed, u64(size))
  if size >= 8 {
    for at in 0..size - 8 by 8 { state = mix(state, bytes.load_le64(at)) }
    mix(state, bytes.load_le64(size - 8))
  } else if word_of_tiny(bytes) is some(word) {
    mix(state, word)
  } else {
    state
  }
}
