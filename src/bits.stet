// Two sets of positions that take a bit for each: one for ranges, and one for a scattered few.

// It holds positions below the size that it was last given.
pub type RangeSet { words: List<u64> = [] }

pub fn RangeSet.new() -> RangeSet { RangeSet {} }

pub inline fn RangeSet.grow_to(edit self, size: Size) { @words.grow_to(size.ceil_div(64), 0) }

// Makes the set hold just the positions below `size`.
pub fn RangeSet.reset(edit self, size: Size) {
  @words.clear()
  @grow_to(size)
  @add(0, size)
}

pub fn RangeSet.shrink_to_fit(edit self) { @words.shrink_to_fit() }

pub inline fn RangeSet.add(edit self, start: Size, end: Size) {
  each_word(start, end, (index, mask) => { @words[index] |= mask })
}

pub inline fn RangeSet.remove(edit self, start: Size, end: Size) {
  each_word(start, end, (index, mask) => { @words[index] &= ~mask })
}

// The first position from `start` that's in the set, or `end` if none comes before that.
pub fn RangeSet.first_present(self, start: Size, end: Size) -> Size { @first(start, end, flip: 0) }

pub fn RangeSet.first_absent(self, start: Size, end: Size) -> Size {
  @first(start, end, flip: u64.max_value())
}

// The position after the set's last, or 0. None of them may be `limit` or more.
pub fn RangeSet.end(self, limit: Size) -> Size {
  for index in reverse 0..limit.ceil_div(64) {
    if @words[index] != 0 { return index * 64 + @words[index].bit_width() }
  }

  0
}

// Says in constant time how many of a set's positions come before any one of them.
pub type Ranks { words: List<RankedWord> }

type RankedWord { bits: u64, count_before: Size }

pub fn RangeSet.ranks(self) -> Ranks {
  var count = 0
  words = @words.map(bits => {
    count += bits.count_ones()
    RankedWord { bits, count_before: count - bits.count_ones() }
  })

  Ranks { words }
}

pub inline fn Ranks.count_before(self, position: Size) -> Size {
  word = @words[position / 64]
  word.count_before + (word.bits & ~bits_from(position)).count_ones()
}

inline fn RangeSet.first(self, start: Size, end: Size, flip: u64) -> Size {
  var wanted = bits_from(start)
  for index in start / 64..min(end.ceil_div(64), @words.size) {
    found = (@words[index] ^ flip) & wanted
    if found != 0 { return min(index * 64 + found.trailing_zeros(), end) }
    wanted = u64.max_value()
  }

  end
}

// The bits of a position's word, from its own on.
fn bits_from(position: Size) -> u64 { u64.max_value() <<% (position % 64) }

// Calls `visit` with the index of each word that a range touches, and its bits in that word.
inline fn each_word(start: Size, end: Size, visit: fn(Int, u64)) {
  if start >= end { return }
  var mask = bits_from(start)
  last = end - 1
  for index in start / 64..last / 64 {
    visit(index, mask)
    mask = u64.max_value()
  }

  visit(last / 64, mask & (u64.max_value() >> (63 - last % 64)))
}

// Going through it takes time in proportion to how many positions it has, however large they are.
pub type SparseSet {
  first: u64 = 0,  // It stands in for the first word, so that a small set allocates nothing.
  words: List<u64> = [],
  used: List<Int> = [],  // The indexes of the words that aren't 0.
}

pub fn SparseSet.new() -> SparseSet { SparseSet {} }

pub inline fn SparseSet.add(edit self, position: Size) {
  index = position / 64
  bit = u64(1) << (position % 64)
  if index == 0 {
    @first |= bit
    return
  }

  @words.grow_to(index + 1, 0)
  if @words[index] == 0 { @used.push(index) }
  @words[index] |= bit
}

pub inline fn SparseSet.has(self, position: Size) -> Bool {
  word = if position < 64 { @first } else { @words.get(position / 64) else return false }
  (word >> (position % 64)) & 1 != 0
}

// Removes the positions for which `keep` returns false.
pub inline fn SparseSet.retain(edit self, keep: fn(Int) -> Bool) {
  retain_bits(edit @first, keep)
  @used.retain(index => {
    retain_bits(edit @words[index], bit => keep(index * 64 + bit))
    @words[index] != 0
  })
}

inline fn retain_bits(edit word: u64, keep: fn(Int) -> Bool) {
  var left = copy word
  while left != 0 {
    bit = left.trailing_zeros()
    if not keep(bit) { word ^= u64(1) << bit }
    left &= left - 1
  }
}
