const size = 200

type Position = Int where 0 <= it <= size

test "a set of ranges agrees with a list of Bools" (
  changes: List<(Position, Position, Bool)>,
  start: Position,
  end: Position,
) {
  var set = RangeSet.new(), model = [false; size]
  set.grow_to(size)
  for (one, other, is_added) in changes {
    (from, to) = (min(one, other), max(one, other))
    if is_added { set.add(from, to) } else { set.remove(from, to) }
    model[from..to].fill(is_added)
  }

  if start <= end {
    expect set.first_present(start, end) == start + (model[start..end].find(true) else end - start)
    expect set.first_absent(start, end) == start + (model[start..end].find(false) else end - start)
  }

  expect set.end(limit: size) == (model.find_last(true) else -1) + 1
  ranks = set.ranks()
  for position in 0..size {
    expect ranks.count_before(position) == model[..position].count(is_in => is_in)
  }
}

test "a set that was reset holds just the first positions" {
  var set = RangeSet.new()
  set.reset(size)
  count = each(0, 1, 63, 64, 65, 128)
  set.reset(count)
  expect set.first_absent(0, count) == count and set.first_present(count, size) == size
}

test "a sparse set visits each position once, until it's dropped" (rounds: List<List<Position>>) {
  var set = SparseSet.new(), model = Set<Int>()
  for round, positions in rounds {
    for position in positions {
      set.add(position)
      model.add(position)
    }

    var seen = List<Int>(), cursor = set.cursor()
    while set.next(edit cursor) is some(position) {
      seen.push(position)
      if position % 3 == round % 3 { set.remove(position, cursor) }
    }

    expect seen.sorted() == model.keys().sorted()
    model.retain(position => position % 3 != round % 3)
    expect positions.all(position => set.has(position) == model.has(position))
  }
}
