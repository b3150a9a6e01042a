// Why the words of a digest leave none of a short Text's bytes out.

part of digests

proof fn tiny_texts_match(one: [u8], other: [u8]) {
  require one.size == other.size, one.size < 8, word_of_tiny(one) == word_of_tiny(other)
  claim one == other

  size = one.size
  if size >= 4 {
    prove one.load_le32(0) == other.load_le32(0)
    prove one.load_le32(size - 4) == other.load_le32(size - 4)
    four_bytes_match(one, other, 0)
    four_bytes_match(one, other, size - 4)
  } else {
    if size > 0 {
      prove one[0] == other[0]
      prove one[size / 2] == other[size / 2]
      prove one[size - 1] == other[size - 1]
    }
  }

  prove every at in 0..size { one[at] == other[at] }
}

proof fn four_bytes_match(one: [u8], other: [u8], start: Int) {
  require one.size == other.size, 0 <= start <= one.size - 4
  require one.load_le32(start) == other.load_le32(start)
  claim every at in start..start + 4 { one[at] == other[at] }

  loads_32(one, start)
  loads_32(other, start)
  little_endian_same(one[start..start + 4], other[start..start + 4])
}

proof fn short_texts_match(one: [u8], other: [u8]) {
  spec size = one.size
  spec step = size / 16 * 8

  require size == other.size, 8 <= size <= 31
  require one.load_le64(0) == other.load_le64(0), one.load_le64(step) == other.load_le64(step)
  require one.load_le64(size - 8 - step) >> 8 == other.load_le64(size - 8 - step) >> 8
  require one.load_le64(size - 8) == other.load_le64(size - 8)

  claim one == other

  loads_same(one, 0, other, 0)
  loads_same(one, step, other, step)
  last_seven_bytes_match(one, other, size - 8 - step)
  loads_same(one, size - 8, other, size - 8)
  prove every at in 0..size { one[at] == other[at] }
}

proof fn last_seven_bytes_match(one: [u8], other: [u8], start: Int) {
  require one.size == other.size, 0 <= start <= one.size - 8
  require one.load_le64(start) >> 8 == other.load_le64(start) >> 8
  claim every at in start + 1..start + 8 { one[at] == other[at] } by {
    loaded_word_has_bytes(one, start)
    loaded_word_has_bytes(other, start)
    prove byte_of(one.load_le64(start), at - start) == byte_of(other.load_le64(start), at - start)
  }
}
