// The control bytes of eight neighboring slots, in one word, so that a lookup tests them together.
//
// A slot's byte says that it's empty, that its key was deleted, or else has the top bit set and
// seven bits of its key's hash.

must not panic

pub const lane_count = 8

pub const empty: u8 = 0x00
pub const deleted: u8 = 0x40

const low_bits: u64 = 0x0101_0101_0101_0101
const high_bits: u64 = 0x8080_8080_8080_8080

pub type Lane = Int where 0 <= it < lane_count
pub type Group { bytes: u64 }

// A set of lanes, as the top bit of each one's byte.
pub type Lanes { bits: u64 }

// The control byte of a slot whose key has this hash.
pub fn tag_of(hash: u64) -> u8 {
  claim result >= 0x80

  u8.wrap(hash) | 0x80
}

// The group that starts at any byte of a table's control bytes.
pub inline fn Group.at(controls: [u8], start: Int) -> Group {
  require 0 <= start <= controls.size - lane_count
  tested claim every lane in 0..8 { result.byte(lane) == controls[start + lane] }

  Group { bytes: controls.load_le64(start) }
}

pub fn Group.byte(self, lane: Lane) -> u8 { u8.wrap(@bytes >> (lane * 8)) }

// The lanes whose control byte is `byte`.
pub fn Group.matching(self, byte: u8) -> Lanes {
  claim every lane in 0..8 { result.includes(lane) == (@byte(lane) == byte) }

  difference = @bytes ^ (low_bits * u64(byte))

  // The sum carries into a byte's top bit if any of its other bits is set.
  nonzero = ((difference & ~high_bits) + ~high_bits) | difference
  Lanes { bits: ~nonzero & high_bits }
}

pub fn Group.has_empty(self) -> Bool {
  tested claim result == any lane in 0..8 { @byte(lane) == empty }

  (@bytes -% low_bits) & ~@bytes & high_bits != 0
}

// The lanes that hold no key.
pub fn Group.vacant(self) -> Lanes {
  claim every lane in 0..8 { result.includes(lane) == (@byte(lane) < 0x80) }

  Lanes { bits: ~@bytes & high_bits }
}

// How many lanes come before the first of these, or after the last. Both are 8 if there are none.
pub fn Lanes.count_before(self) -> Int { @bits.trailing_zeros() / 8 }
pub fn Lanes.count_after(self) -> Int { @bits.leading_zeros() / 8 }

pub Lanes is Iterator {
  fn next(edit self) -> Lane? {
    if @bits == 0 { return none }
    lane = @bits.trailing_zeros() / 8
    @bits &= @bits - 1
    lane
  }
}

pub spec fn Lanes.includes(self, lane: Lane) -> Bool { ((@bits >> (lane * 8)) & 0x80) != 0 }
