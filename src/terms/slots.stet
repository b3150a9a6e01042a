// The terms in which the claims about the table are written. None of this is compiled.

part of slots

// What the table relies on in a type of key: that a lookup stands for exactly one key, and has that
// key's hash and digest, and that no two keys share a whole digest.
pub spec fn is_sound_key<K: TableKey>() -> Bool {
  opaque

  every lookup: K.Lookup {
    every other: K {
      every seed: u64 { is_sound_lookup(lookup, other, seed) }
    }
  }
}

pub spec fn is_sound_lookup<K: TableKey>(lookup: K.Lookup, other: K, seed: u64) -> Bool {
  key = K.from_lookup(lookup)
  digest = K.digest_of_text(K.text_to_digest(lookup), seed)
  other.matches(lookup) == identical(other, key)
    and K.hash_lookup(lookup, seed) == key.hash_stored(seed)
    and identical(digest, digest_of(key, seed))
    and (digest == digest_of(other, seed) or not identical(other, key))
    and (identical(other, key) or digest != digest_of(other, seed) or not K.is_whole_digest(digest))
}

// Where a key is, by a search of every slot.
pub spec fn Slots.place_of(self, key: K) -> Int? { place_among(@slots, key) }

spec fn place_among<K: TableKey, P: Plain>(slots: [Slot<K, P>?], key: K) -> Int? {
  opaque

  claim if result is some(at) {
    0 <= at < slots.size and slots[at] is some(slot) and identical(slot.key, key)
  }

  claim every at in 0..(result else slots.size) {
    not (slots[at] is some(slot) and identical(slot.key, key))
  }

  slots.find_where(entry => entry is some(slot) and identical(slot.key, key))
}

pub spec fn Slots.slot_count(self) -> Int { @slots.size }

pub spec fn Slots.key_at(self, at: Int) -> K? {
  if 0 <= at < @slots.size and @slots[at] is some(slot) { slot.key } else { none }
}

pub spec fn Slots.get(self, key: K) -> P? {
  if @place_of(key) is some(at) and @slots[at] is some(slot) { slot.payload } else { none }
}

pub spec fn Slots.is_marked(self, key: K) -> Bool {
  @place_of(key) is some(at) and @marked.includes(at)
}

// A key is as present as it was before, with the same payload, and hasn't lost a mark.
pub spec fn Slots.keeps_key(self, before: Slots<K, P>, key: K) -> Bool {
  identical(@get(key), before.get(key)) and (@is_marked(key) or not before.is_marked(key))
}

pub spec fn Slots.keeps_keys(self, before: Slots<K, P>) -> Bool {
  every key: K { @keeps_key(before, key) }
}

pub spec fn Slots.keeps_other_keys(self, before: Slots<K, P>, changed: K) -> Bool {
  every key: K { identical(key, changed) or @keeps_key(before, key) }
}

// No key is there twice, and a search for each one reaches it.
pub spec fn Slots.is_valid(self) -> Bool { @is_valid_from(0) }

// Partway through a rebuild, only the slots from `from` up can be searched.
spec fn Slots.is_valid_from(self, from: Size) -> Bool {
  @has_its_controls() and @has_distinct_keys() and every at in from..@slots.size {
    if @slots[at] is some(slot) { @is_found_at(slot, at, from) } else { @controls[at] < 0x80 }
  }
}

spec fn Slots.has_its_controls(self) -> Bool {
  (@controls.size == @slots.size + lane_count or (@controls.size == 0 and @slots.size == 0))
    and every at in @slots.size..@controls.size { @controls[at] == empty }
}

spec fn Slots.has_distinct_keys(self) -> Bool {
  every at in 0..@slots.size {
    if @slots[at] is some(slot) { @place_of(slot.key) == at }
  }
}

spec fn Slots.is_found_at(self, slot: Slot<K, P>, at: Int, from: Int) -> Bool {
  hash = hash_of(slot.key, @seed)
  home = home_of(hash, @multiplier, @home_count)
  identical(slot.digest, digest_of(slot.key, @seed))
    and @controls.get(at) == tag_of(hash)
    and from <= home <= at
    and (at < home + lane_count or has_no_gap(@controls, home, at))
}

spec fn has_no_gap(controls: [u8], first: Int, last: Int) -> Bool {
  0 <= first and last < controls.size and every at in first..last + 1 { controls[at] != empty }
}

pub spec fn Slots.is_probe_for(self, key: K, probe: Probe<K>) -> Bool { probe.is_for(key, @seed) }

spec fn Probe.is_for(self, key: K, seed: u64) -> Bool {
  identical(@digest, digest_of(key, seed))
    and @is_whole == K.is_whole_digest(@digest)
    and @hash == hash_of(key, seed)
}

spec fn digest_of<K: TableKey>(key: K, seed: u64) -> K.Digest {
  opaque

  K.digest_of_text(K.text_to_digest(key.lookup()), seed)
}

spec fn hash_of<K: TableKey>(key: K, seed: u64) -> u64 {
  opaque

  K.hash_of_digest(digest_of(key, seed), seed) else key.hash_stored(seed)
}

spec fn home_of(hash: u64, multiplier: u64, home_count: Size) -> Int {
  opaque

  claim result >= 0

  Int((hash *% multiplier).mul_high(u64(home_count)))
}

// It has gained empty slots at its end, if anything.
spec fn Slots.extends(self, before: Slots<K, P>) -> Bool {
  has_more_empty_slots(@slots, before.slots)
    and @controls.size - before.controls.size == @slots.size - before.slots.size
    and every at in 0..@controls.size { @controls[at] == (before.controls.get(at) else empty) }
}

spec fn has_more_empty_slots<T: Exact>(longer: [T?], shorter: [T?]) -> Bool {
  longer.size >= shorter.size and every at in 0..longer.size {
    if at < shorter.size { identical(longer[at], shorter[at]) } else { longer[at] is none }
  }
}

spec fn Slots.has_tag(self, at: Int) -> Bool { @controls.get(at) is some(byte) and byte >= 0x80 }

// The step of a walk that visits a slot, if it has a key.
spec fn Slots.step_of(self, at: Int) -> Int? {
  if @key_at(at) is none { none } else { mirrored(at / walk_block, @step_width()) }
}

spec fn mirrored(n: Size, width: Int) -> Int {
  opaque

  require 1 <= width <= 56
  claim 0 <= result < 1 << width

  reverse_low_bits(n, width)
}

pub spec fn Slots.will_visit(self, walk: Walk, at: Int) -> Bool {
  @step_of(at) is some(step) and (step >= walk.step or has_bit(walk.left, at - walk.block_start))
}

pub spec fn Slots.is_walked_by(self, walk: Walk) -> Bool {
  @is_valid() and every bit in 0..64 {
    if has_bit(walk.left, bit) {
      @step_of(walk.block_start + bit) is some(step) and step < walk.step
    }
  }
}

// No key has come or moved, and only the one at `changed` may have gone.
pub spec fn Slots.keeps_other_places(self, before: Slots<K, P>, changed: Int) -> Bool {
  @slots.size == before.slots.size and every at: Int {
    identical(@key_at(at), before.key_at(at)) or (at == changed and @key_at(at) is none)
  }
}
