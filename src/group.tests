test "a group finds the same lanes as a search of its bytes" (bytes: [u8; 8], wanted: u8) {
  var group = Group.new()
  for lane, byte in bytes { group.set(lane, byte) }
  lanes: [Lane; 8] = [0, 1, 2, 3, 4, 5, 6, 7]
  for byte in [wanted, bytes[3]] {
    expect group.matching(byte).list() == lanes.filter(lane => bytes[lane] == byte)
  }

  expect group.vacant().list() == lanes.filter(lane => bytes[lane] < 0x80)
  expect group.has_empty() == bytes.has(empty)
}

test "a deleted slot is vacant, but isn't empty" {
  var group = Group.new()
  for lane in 0..lane_count { group.set(lane, tag_of(0)) }
  group.set(5, deleted)
  expect group.vacant().list() == [5] and not group.has_empty()
}
