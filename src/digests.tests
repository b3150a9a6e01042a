fn digest(text: Str) -> TextDigest { Text.digest_of_text(text, 0) }

// Texts of each size, that are all of one byte or have another in one place.
fn near_texts(filler: Str) -> List<Text> {
  var texts = List<Text>()
  for size in 0..=40 {
    texts.push(filler.repeat(size))
    for at in 0..size {
      texts.push(filler.repeat(at) + "b" + filler.repeat(size - at - 1))
    }
  }

  texts
}

test "every byte of a text counts, and so does its size" {
  texts = near_texts(each("a", "\u{0}", "\u{8}"))
  expect Set.of(texts.map(text => Text.hash_of_digest(digest(text), 0) else 0)).size == texts.size
}

test "only a short text's digest is whole" {
  size = each(0..300)
  expect Text.is_whole_digest(digest("a".repeat(size))) == (size <= 31)
}

test "a short text can be read back from its digest" (text: Text) {
  for size in 0..=max_short_size {
    short = (text + "0123456789abcdéfghijklmnopqrstuvwxyz").first_bytes(size)
    expect bytes_in(digest(short)) == short.bytes
  }
}

fn bytes_in(short: TextDigest) -> List<u8> {
  size = Int(short.third & 0xff)
  var bytes = List.filled(size, u8(0))
  if size >= 8 {
    step = if size >= 16 { 8 } else { 0 }
    bytes.store_le64(size - 8 - step, short.third)
    bytes.store_le64(size - 8, short.fourth)
    bytes.store_le64(step, short.second)
    bytes.store_le64(0, short.first)
  } else if size >= 4 {
    bytes.store_le32(0, u32.wrap(short.first >> 32))
    bytes.store_le32(size - 4, u32.wrap(short.first))
  } else if size > 0 {
    for turn, at in [size - 1, size / 2, 0] { bytes[at] = u8.wrap(short.first >> (8 * turn)) }
  }

  bytes
}
