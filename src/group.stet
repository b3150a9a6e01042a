// The control bytes of sixteen neighboring slots, which a lookup tests with one vector instruction.
//
// A slot's byte says that it's empty, that its key was deleted, or else has the top bit set and
// seven bits of its key's hash.

must not panic

import masks

pub const lane_count = 16

pub const empty: u8 = 0x00
pub const deleted: u8 = 0x40

pub type Lane = Int where 0 <= it < lane_count
pub type Group { bytes: [u8] } where bytes.size == lane_count

// A set of lanes, as a bit for each.
// The word is wider than it needs to be, since a u16 takes more instructions.
pub type Lanes { pub readonly bits: u64 } where bits <= 0xffff

// The control byte of a slot whose key has this hash.
pub fn tag_of(hash: u64) -> u8 {
  claim result >= 0x80

  u8.wrap(hash | 0x80)
}

// The group that starts at any byte of a table's control bytes.
pub inline fn Group.at(controls: [u8], start: Int) -> Group {
  require 0 <= start <= controls.size - lane_count
  claim every lane in 0..16 { result.bytes[lane] == controls[start + lane] }

  Group { bytes: controls[start..start + lane_count] }
}

// The lanes whose control byte is `byte`.
pub inline fn Group.matching(self, byte: u8) -> Lanes {
  claim every lane in 0..16 { result.includes(lane) == (@bytes[lane] == byte) }

  Lanes { bits: masks.bitmask_x16(lane => @bytes[lane] == byte) }
}

pub inline fn Group.has_empty(self) -> Bool {
  claim result == any lane in 0..16 { @bytes[lane] == empty }

  not @matching(empty).is_empty()
}

// The lanes that hold no key.
pub inline fn Group.vacant(self) -> Lanes {
  claim every lane in 0..16 { result.includes(lane) == (@bytes[lane] < 0x80) }

  Lanes { bits: masks.bitmask_x16(lane => @bytes[lane] < 0x80) }
}

pub inline fn Group.occupied(self) -> Lanes {
  claim every lane in 0..16 { result.includes(lane) == (@bytes[lane] >= 0x80) }

  Lanes { bits: masks.bitmask_x16(lane => @bytes[lane] >= 0x80) }
}

pub fn Lanes.is_empty(self) -> Bool {
  claim result == every lane in 0..16 { not @includes(lane) }

  @bits == 0
}

pub inline fn Lanes.first(self) -> Lane {
  require not @is_empty()
  claim @includes(result) and every lane in 0..16 { lane >= result or not @includes(lane) }

  @bits.trailing_zeros()
}

pub inline fn Lanes.without_first(self) -> Lanes {
  claim every lane in 0..16 {
    result.includes(lane) == (@includes(lane) and lane != @bits.trailing_zeros())
  }

  Lanes { bits: @bits & (@bits -% 1) }
}

// Sets a bit of `word` for each of the lanes, counting from bit `first`.
pub inline fn Lanes.added_to(self, word: u64, first: Int) -> u64 {
  require 0 <= first <= 64 - lane_count
  claim every bit in 0..64 {
    has_bit(result, bit)
      == (has_bit(word, bit) or (first <= bit < first + 16 and @includes(bit - first)))
  }

  word | (@bits <<% first)
}

// How many lanes come before the first of these, or after the last. Both are 16 if there are none.
pub fn Lanes.count_before(self) -> Int { u16(@bits).trailing_zeros() }
pub fn Lanes.count_after(self) -> Int { u16(@bits).leading_zeros() }

pub spec fn Lanes.includes(self, lane: Lane) -> Bool { (@bits >> lane) & 1 != 0 }
