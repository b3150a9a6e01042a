// Why the words of a digest leave none of a short Text's bytes out.

part of digests

proof fn tiny_texts_match(one: [u8], other: [u8]) {
  require one.size == other.size, one.size < 8, word_of_tiny(one) == word_of_tiny(other)
  claim one == other
}

proof fn short_texts_match(one: [u8], other: [u8]) {
  spec size = one.size
  spec step = size / 16 * 8

  require size == other.size, 8 <= size <= 31
  require one.load_le64(0) == other.load_le64(0), one.load_le64(step) == other.load_le64(step)
  require one.load_le64(size - 8 - step) >> 8 == other.load_le64(size - 8 - step) >> 8
  require one.load_le64(size - 8) == other.load_le64(size - 8)

  claim one == other

  // The size takes the place of the third word's low byte, so only its other seven are compared.
  last_seven_bytes_match(one, other, size - 8 - step)
}

proof fn last_seven_bytes_match(one: [u8], other: [u8], start: Int) {
  require one.size == other.size, 0 <= start <= one.size - 8
  require one.load_le64(start) >> 8 == other.load_le64(start) >> 8
  claim every at in start + 1..start + 8 { one[at] == other[at] }
}
