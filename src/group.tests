test "a group finds the same lanes as a search of its bytes" (bytes: [u8; 16], wanted: u8) {
  group = Group.at(bytes, 0)
  lanes = List.filled_by<Lane>(16, lane => lane)
  for byte in [wanted, bytes[3]] {
    expect group.matching(byte).list() == lanes.filter(lane => bytes[lane] == byte)
  }

  expect group.vacant().list() == lanes.filter(lane => bytes[lane] < 0x80)
  expect group.occupied().list() == lanes.filter(lane => bytes[lane] >= 0x80)
  expect group.has_empty() == bytes.has(empty)

  found = group.matching(bytes[3])
  expect found.count_before() == bytes.find(bytes[3])
  expect 15 - found.count_after() == bytes.find_last(bytes[3])
}

test "a deleted slot is vacant, but isn't empty" {
  var controls = [tag_of(0); 18]
  controls[7] = deleted
  group = Group.at(controls, 2)
  expect group.vacant().list() == [5] and not group.has_empty()
}

fn Lanes.list(self) -> List<Lane> {
  var lanes = List<Lane>(), left = self
  while not left.is_empty() {
    lanes.push(left.first())
    left = left.without_first()
  }

  lanes
}
