// Two sets of positions that take a bit for each: one for ranges, and one for a few far apart.

part proofs/bits

// It holds positions below the size that it was last given.
pub type RangeSet { words: List<u64> = [] }

pub spec fn RangeSet.has(self, position: Int) -> Bool {
  opaque
  0 <= position < 64 * @words.size and has_bit(@words[position / 64], position % 64)
}

// It has a bit for each position below this.
pub spec fn RangeSet.limit(self) -> Int { 64 * @words.size }

// How many of the set's positions come before this one.
pub spec fn RangeSet.rank(self, position: Int) -> Int {
  opaque

  claim 0 <= result <= max(position, 0)

  if position <= 0 { 0 } else { @rank(position - 1) + Int(@has(position - 1)) }
}

pub fn RangeSet.new() -> RangeSet {
  claim every at: Int { not result.has(at) }

  RangeSet {}
}

pub inline fn RangeSet.grow_to(edit self, size: Size) {
  claim @limit() >= max(size, (old self).limit())
  claim every at: Int { @has(at) == (old self).has(at) }

  @words.grow_to(size.ceil_div(64), 0)
}

// Makes the set hold just the positions below `size`.
pub fn RangeSet.reset(edit self, size: Size) {
  claim @limit() >= size
  claim every at: Int { @has(at) == (0 <= at < size) }

  @words.clear()
  @grow_to(size)
  @add(0, size)
}

pub fn RangeSet.shrink_to_fit(edit self) {
  claim identical(self, old self)

  @words.shrink_to_fit()
}

pub inline fn RangeSet.add(edit self, start: Size, end: Size) { @fill(start, end, true) }
pub inline fn RangeSet.remove(edit self, start: Size, end: Size) { @fill(start, end, false) }

// The first position from `start` that's in the set, or `end` if none comes before that.
pub fn RangeSet.first_present(self, start: Size, end: Size) -> Size {
  claim min(start, end) <= result <= end and (result == end or @has(result))
  claim every at in start..result { not @has(at) }

  @first(start, end, is_present: true)
}

pub fn RangeSet.first_absent(self, start: Size, end: Size) -> Size {
  claim min(start, end) <= result <= end and (result == end or not @has(result))
  claim every at in start..min(result, @limit()) { @has(at) }

  @first(start, end, is_present: false)
}

// The position after the set's last, or 0. None of them may be `limit` or more.
pub fn RangeSet.end(self, limit: Size) -> Size {
  claim result == 0 or @has(result - 1)
  claim every at in result..limit { not @has(at) }

  for index in reverse 0..limit.ceil_div(64) {
    word = @words[index]
    if word != 0 { return index * 64 + word.bit_width() }
  }

  0
}

// Says in constant time how many of a set's positions come before any one of them.
pub type Ranks { words: List<RankedWord> }

type RankedWord { bits: u64, count_before: Size }

pub spec fn Ranks.are_of(self, set: RangeSet) -> Bool {
  opaque
  @words.size == set.words.size and every index, word in @words {
    word.bits == set.words[index] and word.count_before == set.rank(64 * index)
  }
}

pub fn RangeSet.ranks(self) -> Ranks {
  claim result.are_of(self)

  var words = List<RankedWord>(), count = 0
  words.reserve_exact(@words.size)
  for done, bits in @words {
    invariant words.size == done and count == @rank(64 * done)

    proof rank_after_word(self, done)
    words.push(RankedWord { bits, count_before: count })
    count += bits.count_ones()
  }

  Ranks { words }
}

pub inline fn Ranks.count_before(self, position: Size) -> Int {
  claim every set: RangeSet {
    if @are_of(set) { result == set.rank(position) }
  } by {
    rank_in_word(set, position / 64, position % 64)
  }

  word = @words[position / 64]
  word.count_before + (word.bits & ~bits_from(position % 64)).count_ones()
}

inline fn RangeSet.first(self, start: Size, end: Size, is_present: Bool) -> Size {
  claim min(start, end) <= result <= end and (result == end or @has(result) == is_present)
  claim every at in start..min(result, @limit()) { @has(at) != is_present }

  var wanted = bits_from(start % 64)
  for index in start / 64..min(end.ceil_div(64), @words.size) {
    invariant every bit in 0..64 { has_bit(wanted, bit) == (index * 64 + bit >= start) }
    invariant every at in start..index * 64 { @has(at) != is_present }

    found = matching_bits(@words[index], wanted, is_present)
    proof lowest_bit(found)
    if found != 0 { return min(index * 64 + found.trailing_zeros(), end) }
    wanted = bits_from(0)
  }

  end
}

inline fn RangeSet.fill(edit self, start: Size, end: Size, is_present: Bool) {
  claim @limit() == (old self).limit()
  claim every at: Int {
    @has(at) == if start <= at < end { is_present } else { (old self).has(at) }
  }

  if start >= end { return }
  var mask = bits_from(start % 64)
  last = end - 1
  for index in start / 64..last / 64 {
    invariant every bit in 0..64 { has_bit(mask, bit) == (index * 64 + bit >= start) }
    invariant every at: Int {
      @has(at) == if start <= at < index * 64 { is_present } else { (old self).has(at) }
    }

    @fill_word(index, mask, is_present)
    mask = bits_from(0)
  }

  @fill_word(last / 64, bits_through(mask, last % 64), is_present)
}

inline fn RangeSet.fill_word(edit self, index: Size, mask: u64, is_present: Bool) {
  claim @limit() == (old self).limit()
  claim every at: Int {
    @has(at)
      == if at / 64 == index and has_bit(mask, at % 64) { is_present } else { (old self).has(at) }
  }

  @words[index] = with_bits(@words[index], mask, is_present)
}

type Bit = Int where 0 <= it < 64

inline fn bits_from(first: Bit) -> u64 {
  claim every bit in 0..64 { has_bit(result, bit) == (bit >= first) }

  u64.max_value() <<% first
}

inline fn bits_through(word: u64, last: Bit) -> u64 {
  claim every bit in 0..64 { has_bit(result, bit) == (has_bit(word, bit) and bit <= last) }

  word & (u64.max_value() >> (63 - last))
}

inline fn matching_bits(word: u64, mask: u64, is_set: Bool) -> u64 {
  claim every bit in 0..64 {
    has_bit(result, bit) == (has_bit(mask, bit) and has_bit(word, bit) == is_set)
  }

  if is_set { word & mask } else { ~word & mask }
}

inline fn with_bits(word: u64, mask: u64, is_set: Bool) -> u64 {
  claim every bit in 0..64 {
    has_bit(result, bit) == if has_bit(mask, bit) { is_set } else { has_bit(word, bit) }
  }

  if is_set { word | mask } else { word & ~mask }
}

// Going through it takes time in proportion to how many positions it has, however large they are.
pub type SparseSet {
  first: u64 = 0,  // It stands in for the first word, so that a small set allocates nothing.
  words: List<u64> = [],
  used: List<Size> = [],  // The indexes of the words that aren't 0.
}
  claim every index in @used { 0 < index < @words.size and @words[index] != 0 }
  claim every index in 1..@words.size { @words[index] == 0 or @used.has(index) }
  claim @used.all_distinct(index => index)

pub spec fn SparseSet.includes(self, position: Int) -> Bool {
  opaque

  position >= 0 and has_bit(@word(position / 64), position % 64)
}

spec fn SparseSet.word(self, index: Int) -> u64 {
  if index == 0 { @first } else { @words.get(index) else 0 }
}

pub fn SparseSet.new() -> SparseSet { SparseSet {} }

pub inline fn SparseSet.add(edit self, position: Size) {
  claim every at: Int { @includes(at) == ((old self).includes(at) or at == position) }

  index = position / 64
  if index == 0 {
    @first = with_bit(@first, position % 64, true)
    return
  }

  @words.grow_to(index + 1, 0)
  if @words[index] == 0 { @used.push(index) }
  @words[index] = with_bit(@words[index], position % 64, true)
}

pub inline fn SparseSet.has(self, position: Size) -> Bool {
  claim result == @includes(position)

  word = if position < 64 { @first } else { @words.get(position / 64) else return false }
  (word >> (position % 64)) & 1 != 0
}

// How far a pass over a SparseSet's positions has got. `left` has the bits still to come from the
// word at `index`. After those come the first `words_left` of the set's used words, last first.
pub type Cursor { index: Size, left: u64, words_left: Size }

pub spec fn Cursor.is_of(self, set: SparseSet) -> Bool {
  @words_left <= set.used.size
    and not set.used[..@words_left].has(@index)
    and (@left == 0 or @is_in_used_word(set))
    and every bit in 0..64 { not has_bit(@left, bit) or has_bit(set.word(@index), bit) }
}

spec fn Cursor.is_in_used_word(self, set: SparseSet) -> Bool {
  @index == 0 or set.used.get(@words_left) == @index
}

pub spec fn Cursor.will_visit(self, set: SparseSet, position: Int) -> Bool {
  opaque

  set.includes(position)
    and if position / 64 == @index {
      has_bit(@left, position % 64)
    } else {
      any turn in 0..@words_left { set.used.get(turn) is some(index) and index == position / 64 }
    }
}

pub spec fn Cursor.is_at(self, set: SparseSet, position: Int) -> Bool {
  @is_of(set)
    and @is_in_used_word(set)
    and position / 64 == @index
    and not @will_visit(set, position)
}

pub inline fn SparseSet.cursor(self) -> Cursor {
  claim result.is_of(self) and every at: Int { result.will_visit(self, at) == @includes(at) }

  Cursor { index: 0, left: @first, words_left: @used.size }
}

// A cursor returns each position once.
pub inline fn SparseSet.next(self, edit cursor: Cursor) -> Int? {
  spec was_ours = (old cursor).is_of(self)

  claim if was_ours and result is some(at) {
    (old cursor).will_visit(self, at) and cursor.is_at(self, at)
  }

  claim every at: Int {
    if was_ours and result != at {
      cursor.will_visit(self, at) == (old cursor).will_visit(self, at)
    }
  }

  claim if result is none {
    every at: Int { not cursor.will_visit(self, at) }
  }

  if cursor.left == 0 {
    if cursor.words_left == 0 { return none }
    index = @used[cursor.words_left - 1]
    cursor = Cursor { index, left: @words[index], words_left: cursor.words_left - 1 }
  }

  prove if was_ours { cursor.is_of(self) }
  cursor.index * 64 + take_lowest(edit cursor.left)
}

// Removes the position that the cursor has just returned.
pub fn SparseSet.remove(edit self, position: Size, cursor: Cursor) {
  spec is_there = cursor.is_at(old self, position)

  claim every at: Int {
    @includes(at) == ((old self).includes(at) and at != position)
  }

  claim if is_there { cursor.is_of(self) }
  claim every at: Int {
    if is_there {
      cursor.will_visit(self, at) == cursor.will_visit(old self, at)
    }
  }

  index = position / 64
  if index == 0 {
    @first = with_bit(@first, position % 64, false)
    return
  }

  if @used[cursor.words_left] != index { panic("a cursor only removes the position that it's at") }
  @words[index] = with_bit(@words[index], position % 64, false)
  if @words[index] == 0 { @used.swap_remove(cursor.words_left) }
}

inline fn with_bit(word: u64, changed: Bit, is_set: Bool) -> u64 {
  claim if is_set { result != 0 }
  claim every bit in 0..64 {
    has_bit(result, bit) == if bit == changed { is_set } else { has_bit(word, bit) }
  }

  with_bits(word, u64(1) << changed, is_set)
}

// Clears the lowest bit that's set, and says which it was.
pub inline fn take_lowest(edit word: u64) -> Size {
  claim if old word != 0 { has_bit(old word, result) }
  claim every bit in 0..64 {
    has_bit(word, bit) == (has_bit(old word, bit) and bit != result)
  }

  lowest = word.trailing_zeros()
  word &= word -% 1
  lowest
}

// Clears the highest bit that's set, and says which it was.
pub inline fn take_highest(edit word: u64) -> Size {
  require word != 0
  claim has_bit(old word, result)
  claim every bit in 0..64 { bit <= result or not has_bit(old word, bit) }
  claim every bit in 0..64 {
    has_bit(word, bit) == (has_bit(old word, bit) and bit != result)
  }

  highest = word.bit_width() - 1
  word ^= u64(1) << highest
  highest
}
