// Facts about a word's bits, and about how many of a set's positions come before another.

part of bits

proof fn lowest_bit(word: u64) {
  claim word == 0 or (word.trailing_zeros() < 64 and has_bit(word, word.trailing_zeros()))
  claim every bit in 0..64 {
    if has_bit(word, bit) { word != 0 and bit >= word.trailing_zeros() }
  }
}

spec fn ones_below(word: u64, bit: Bit) -> Int { (word & ~bits_from(bit)).count_ones() }

proof fn one_more_bit(word: u64, bit: Bit) {
  claim ones_below(word, bit) + Int(has_bit(word, bit))
    == if bit == 63 { word.count_ones() } else { ones_below(word, bit + 1) }
}

proof fn rank_in_word(set: RangeSet, index: Int, bit: Bit) {
  require 0 <= index < set.words.size
  claim set.rank(64 * index + bit) == set.rank(64 * index) + ones_below(set.words[index], bit)

  if bit > 0 {
    rank_in_word(set, index, bit - 1)
    one_more_bit(set.words[index], bit - 1)
  }
}

proof fn rank_after_word(set: RangeSet, index: Int) {
  require 0 <= index < set.words.size
  claim set.rank(64 * (index + 1)) == set.rank(64 * index) + set.words[index].count_ones()

  rank_in_word(set, index, 63)
  one_more_bit(set.words[index], 63)
}

pub proof fn rank_over_present(set: RangeSet, start: Int, end: Int) {
  require 0 <= start <= end, every at in start..end { set.has(at) }
  claim set.rank(end) == set.rank(start) + end - start

  if start < end { rank_over_present(set, start, end - 1) }
}

pub proof fn rank_only_grows(set: RangeSet, start: Int, end: Int) {
  require 0 <= start <= end
  claim set.rank(start) <= set.rank(end)

  if start < end { rank_only_grows(set, start, end - 1) }
}

// The larger set is the smaller one and a range that wasn't in it.
pub proof fn rank_with_range(
  smaller: RangeSet,
  larger: RangeSet,
  start: Size,
  end: Size,
  at: Size,
) {
  require start <= end, every added in start..end { not smaller.has(added) }
  require every other: Int {
    larger.has(other) == (smaller.has(other) or start <= other < end)
  }

  claim larger.rank(at) == smaller.rank(at) + min(at, end) - min(at, start)

  if at > 0 { rank_with_range(smaller, larger, start, end, at - 1) }
}
