// What a slot keeps beside its key, so that a search doesn't have to follow the key's pointer.
//
// A Text's bytes are on the heap, where reading them is one more cache miss. So its slot also has
// four words, which stand for the whole of a short Text, and have the hash of a long one. Keys of
// other types have no digest.

import ../hashing { TableKey }

part proofs/digests

// Equal keys have equal digests.
pub trait Digested {
  type Digest: Plain + Equal

  // A key that isn't a Text passes an empty one.
  digest_of_text(text: Str, seed: u64) -> Self.Digest uses nothing

  // The hash that places the key in a table, or none if that's up to the key.
  hash_of_digest(digest: Self.Digest, seed: u64) -> u64? uses nothing

  // Whether no other key has this digest.
  is_whole_digest(digest: Self.Digest) -> Bool uses nothing
}

const max_short_size = 31
const long_marker: u64 = 0xff

// The low byte of `third` is a short text's size, or else `long_marker`.
pub type TextDigest { first: u64, second: u64, third: u64, fourth: u64 }

TextDigest is Equal

pub Text is Digested {
  Digest = TextDigest

  // The words overlap, so that texts of most sizes take the same path, with no loop to mispredict.
  // The byte that the size replaces is always in `first` or `second` too.
  inline fn digest_of_text(text: Str, seed: u64) -> TextDigest {
    claim Int(result.third & 0xff) == if text.size <= max_short_size { text.size } else { 0xff }

    size = text.size
    if 8 <= size <= max_short_size {
      step = size / 16 * 8
      TextDigest {
        first: text.load_le64(0),
        second: text.load_le64(step),
        third: (text.load_le64(size - 8 - step) & ~u64(0xff)) | u64(size),
        fourth: text.load_le64(size - 8),
      }
    } else if size < 8 {
      TextDigest { first: word_of_tiny(text) else 0, second: 0, third: u64(size), fourth: 0 }
    } else {
      TextDigest { first: Text.hash_lookup(text, seed), second: 0, third: long_marker, fourth: 0 }
    }
  }

  inline fn hash_of_digest(digest: TextDigest, seed: u64) -> u64? {
    // UTF-8 never has this constant's top byte, so no text makes a factor 0 by canceling it.
    salt: u64 = 0xf93f_6a88_85a3_08d3
    front = fold(digest.first ^ (seed ^ 0xf819_8a2e_0370_7344), digest.second ^ salt)
    fold(front ^ digest.third, digest.fourth ^ salt)
  }

  inline fn is_whole_digest(digest: TextDigest) -> Bool { digest.third & 0xff != long_marker }
}

// A lookup compares nothing but the digest of a short Text, and no other Text of any size has it.
pub proof fn only_one_text_has_a_whole_digest(one: Str, other: Str, seed: u64) {
  spec digest = Text.digest_of_text(one, seed)

  claim Text.is_whole_digest(digest) == (one.size <= 31)
  claim if Text.is_whole_digest(digest) and digest == Text.digest_of_text(other, seed) {
    one == other
  } by {
    prove one.size == other.size
    if one.size < 8 { tiny_texts_match(one, other) } else { short_texts_match(one, other) }
  }
}

pub data NoDigest {}

every other type is Digested {
  Digest = NoDigest
  fn digest_of_text(_text: Str, _seed: u64) -> NoDigest { NoDigest {} }
  fn hash_of_digest(_digest: NoDigest, _seed: u64) -> u64? { none }
  fn is_whole_digest(_digest: NoDigest) -> Bool { false }
}

// A word that has each of the bytes at least once, or none if there are no bytes.
pub inline fn word_of_tiny(bytes: [u8]) -> u64? {
  require bytes.size < 8

  size = bytes.size
  if size >= 4 {
    (u64(bytes.load_le32(0)) << 32) | u64(bytes.load_le32(size - 4))
  } else if size > 0 {
    (u64(bytes[0]) << 16) | (u64(bytes[size / 2]) << 8) | u64(bytes[size - 1])
  } else {
    none
  }
}

inline fn fold(a: u64, b: u64) -> u64 { (a *% b) ^ a.mul_high(b) }
