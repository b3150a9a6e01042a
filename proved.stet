// The map's claims are about a valid map with a sound type of key. This file shows that real maps
// meet those conditions. It's only here for its proofs, and users can't import it.

import ./hashing { TableKey }
import ./multimap { MultiMap, Percent }
import ./src/digests
import ./src/slots { is_sound_key, is_sound_lookup }

pub data Shelf { room: Text, number: u16 }
pub type Label = unlabeled | numbered(Int) | named(Text)

pub proof fn built_in_keys_are_sound() {
  claim is_sound_key<u8>(), is_sound_key<u16>(), is_sound_key<u32>(), is_sound_key<u64>()
  claim is_sound_key<i8>(), is_sound_key<i16>(), is_sound_key<i32>(), is_sound_key<Int>()
  claim is_sound_key<i128>(), is_sound_key<Bool>(), is_sound_key<Char>()
  claim is_sound_key<Text>()

  prove every lookup: Str {
    every other: Text {
      every seed: u64 { is_sound_lookup<Text>(lookup, other, seed) }
    }
  } by {
    digests.only_one_text_has_a_whole_digest(lookup, other, seed)
  }
}

// A proof can't cover every compound type at once, so these stand for the rest.
pub proof fn compound_keys_are_sound() {
  claim is_sound_key<(Text, Int)>(), is_sound_key<Shelf>(), is_sound_key<Label>()
  claim is_sound_key<List<u32>>(), is_sound_key<[u8; 4]>()
}

// It stands for a caller's key with its own lookup, whose hash has nothing to do with Hashed.
pub data Seat { number: u32 }

pub Seat is TableKey {
  Lookup = u32
  fn lookup(self) -> u32 { @number }
  fn hash_lookup(key: u32, seed: u64) -> u64 { seed ^ key }
  fn matches(self, key: u32) -> Bool { @number == key }
  fn from_lookup(key: u32) -> Seat { Seat { number: key } }
}

// A line for TableKey only has to agree with itself.
pub proof fn keys_with_their_own_lookups_are_sound() { claim is_sound_key<Seat>() }

pub data Tagging { tag: Text, item: u32 }

// Whatever the threshold and the seed, each tag gets back just its own items, in order.
pub fn items_of(tag: Str, taggings: [Tagging], threshold: Percent, seed: u64) -> List<u32> {
  claim result == items_among(taggings, tag)

  var index = MultiMap<Text, u32>.new(threshold, seed)
  proof built_in_keys_are_sound()
  for done, tagging in taggings {
    invariant index.is_valid() and index.list(tag) == items_among(taggings[..done], tag)

    index.append(tagging.tag, tagging.item)
  }

  index.get(tag)
}

pub spec fn items_among(taggings: [Tagging], tag: Str) -> [u32] {
  taggings.filter(tagging => tagging.tag == tag).map(tagging => tagging.item)
}
