test "the last run grows in place" {
  var runs = Runs<Int>.new(max_waste_percent: 100), run = runs.open(0, [1])
  for value in 2..400 { runs.push(edit run, value) }
  expect runs.values(run) == List.filled_by(400, value => value)
  expect runs.extent(run).start == 0 and runs.wasted() == 0
}

fn Runs.push(edit self, edit run: Run, value: V) {
  if not @push_if_room(edit run, value) { @extend(edit run, [value]) }
}

test "a run fills its spare room, and relocates when it meets its neighbor" {
  var runs = Runs<Int>.new(max_waste_percent: 100), left = runs.open(1, [2])
  right = runs.open(8, [9])
  runs.push(edit left, 3)
  expect runs.extent(left).start == 0
  runs.push(edit left, 4)
  expect runs.extent(left).start == 6 and runs.wasted() == 3
  expect runs.values(left) == [1, 2, 3, 4] and runs.values(right) == [8, 9]
}

test "a run grows into all the space that its neighbor abandoned, and no further" {
  var runs = Runs<Int>.new(max_waste_percent: 100)
  var left = runs.open(1, [2]), middle = runs.open(11, [12])
  right = runs.open(21, [22])
  runs.extend(edit middle, [13, 14])
  runs.extend(edit left, [3, 4, 5, 6])
  expect runs.extent(left).start == 0 and runs.wasted() == 0
  runs.extend(edit left, [7])
  expect runs.extent(left).start == 15
  expect runs.values(left) == [1, 2, 3, 4, 5, 6, 7]
  expect runs.values(middle) == [11, 12, 13, 14] and runs.values(right) == [21, 22]
}

test "a new run reuses the record and the cells of a last run that was closed" {
  var runs = Runs<Int>.new(max_waste_percent: 100)
  _ = runs.open(0, [0; 200])
  rest = List.filled(each(1, 200), 2)
  first = runs.open(1, rest)
  cell_count = runs.cell_count()
  runs.close(first)
  expect runs.open(3, rest) == first and runs.cell_count() == cell_count
}

test "a run has a record only if its numbers don't fit beside its key" {
  var runs = Runs<Int>.new(max_waste_percent: 100)
  expect runs.run_for(Extent { start: (1 << 32) - 1, size: 255, capacity: 255 }) is :short(..)
  for extent in [
    Extent { start: 0, size: 2, capacity: 256 },
    Extent { start: 1 << 32, size: 2, capacity: 3 },
  ] {
    run = runs.run_for(extent)
    expect run is :recorded(_) and runs.extent(run) == extent
  }
}

test "a run gives up room only when it's less than half full" {
  var runs = Runs<Int>.new(max_waste_percent: 100), run = runs.open(1, [2, 3, 4, 5, 6, 7, 8])
  for (size, capacity) in [(7, 12), (6, 12), (5, 7)] {
    runs.remove_at(edit run, size)
    runs.keep_half_full(edit run)
    expect runs.extent(run).capacity == capacity
  }
}

test "a run that's trimmed gives up all of its room, and any record that it no longer needs" {
  size = each(2, 170, 171, 255, 256)
  var runs = Runs<Int>.new(max_waste_percent: 100), run = runs.open(7, List.filled(size - 1, 7))
  expect runs.trim(edit run) == size / 2 and runs.trim(edit run) == 0
  expect runs.extent(run) == Extent { start: 0, size, capacity: size } and runs.wasted() == size / 2
  expect runs.records.size - runs.free_ids.size == Int(size > 255)
}

type Pick = Int where 0 <= it <= 40

type Step =
  | open(Pick)
  | open_long
  | extend(Pick, Pick)
  | remove_at(Pick, Pick)
  | keep_even(Pick)
  | trim(Pick)
  | close(Pick)

test "runs never share a cell, and every other cell counts as waste" (
  steps: List<Step>,
  percent: Percent,
) {
  var runs = Runs<Int>.new(percent), open = List<Run>()
  for step in steps {
    if open.size < 3 { open.push(runs.open(0, [1])) }
    apply(edit runs, step, edit open)

    lists = open.map(run => runs.values(run).list())
    if runs.compact_if_due() is some(moves) {
      for edit run in open { runs.follow(edit run, moves) }
      expect open.map(run => runs.values(run).list()) == lists
    }

    var owners = List.filled(runs.cell_count(), 0)
    for run in open {
      extent = runs.extent(run)
      expect extent.size <= extent.capacity <= 2 * extent.size
      for cell in extent.start..extent.end() { owners[cell] += 1 }
    }

    expect owners.all(count => count <= 1)
    expect owners.count(count => count == 0) == runs.wasted()
    expect runs.wasted() <= owners.size * percent / 100
    expect runs.last_end == (owners.find_last(1) else -1) + 1
  }
}

fn apply(edit runs: Runs<Int>, step: Step, edit open: List<Run>) {
  match step {
    :open(count) => open.push(runs.open(0, List.filled_by(count + 1, value => value)))

    // It's one value short of needing a record.
    :open_long => open.push(runs.open(0, List.filled_by(169, value => value)))
    :extend(pick, count) => {
      runs.extend(edit open[pick % open.size], List.filled_by(3 * count + pick % 3, value => value))
    }
    :remove_at(pick, index) => {
      edit run = open[pick % open.size]
      if index < runs.values(run).size { runs.remove_at(edit run, index) }
      keep_half_full_or_close(edit runs, edit open, pick % open.size)
    }
    :keep_even(pick) => {
      _ = runs.retain(edit open[pick % open.size], value => value % 2 == 0)
      keep_half_full_or_close(edit runs, edit open, pick % open.size)
    }
    :trim(pick) => _ = runs.trim(edit open[pick % open.size])
    :close(pick) => runs.close(open.remove(pick % open.size))
  }
}

fn keep_half_full_or_close(edit runs: Runs<Int>, edit open: List<Run>, at: Int) {
  if runs.values(open[at]).is_empty() {
    runs.close(open.remove(at))
  } else {
    runs.keep_half_full(edit open[at])
  }
}

test "shrink_to_fit drops the records of closed runs" {
  var runs = Runs<Int>.new(max_waste_percent: 100)
  var open = List.filled_by(10, value => runs.open(value, [value; 199]))
  for run in open[..9] { runs.close(run) }
  before = runs.shrink_to_fit()
  runs.renew(edit open[9], before)
  expect runs.records.size == 1 and runs.values(open[9]) == [9; 200]
}

test "a run relocates into abandoned cells at the array's end" {
  var runs = Runs<Int>.new(max_waste_percent: 100), left = runs.open(1, [2])
  middle = runs.open(8, [9])
  runs.close(runs.open(0, [0; 19]))
  runs.extend(edit left, [3, 4])
  expect runs.extent(left).start == 6 and runs.cell_count() == 36
  expect runs.values(left) == [1, 2, 3, 4] and runs.values(middle) == [8, 9]
}
