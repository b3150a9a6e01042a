test "the last run grows in place" {
  var runs = Runs<Int>.new(max_waste_percent: 100)
  id = runs.open(0, [1])
  for value in 2..100 { runs.extend(id, [value]) }
  expect runs.values(id) == List.filled_by(100, value => value)
  expect runs.run(id).start == 0 and runs.wasted() == 0
}

test "a run fills its spare room, and relocates when it meets its neighbor" {
  var runs = Runs<Int>.new(max_waste_percent: 100)
  left = runs.open(1, [2])
  right = runs.open(8, [9])
  runs.extend(left, [3])
  expect runs.run(left).start == 0
  runs.extend(left, [4])
  expect runs.run(left).start == 6 and runs.wasted() == 3
  expect runs.values(left) == [1, 2, 3, 4] and runs.values(right) == [8, 9]
}

test "a run grows into all the space that its neighbor abandoned, and no further" {
  var runs = Runs<Int>.new(max_waste_percent: 100)
  left = runs.open(1, [2])
  middle = runs.open(11, [12])
  right = runs.open(21, [22])
  runs.extend(middle, [13, 14])
  runs.extend(left, [3, 4, 5, 6])
  expect runs.run(left).start == 0 and runs.wasted() == 0
  runs.extend(left, [7])
  expect runs.run(left).start == 15
  expect runs.values(left) == [1, 2, 3, 4, 5, 6, 7]
  expect runs.values(middle) == [11, 12, 13, 14] and runs.values(right) == [21, 22]
}

test "a new run reuses the id and the cells of a last run that was closed" {
  var runs = Runs<Int>.new(max_waste_percent: 100)
  _ = runs.open(0, [0; 20])
  first = runs.open(1, [2])
  cell_count = runs.cell_count()
  runs.close(first)
  expect runs.open(3, [4]) == first and runs.cell_count() == cell_count
}

test "a run gives up room only when it's less than half full" {
  var runs = Runs<Int>.new(max_waste_percent: 100)
  id = runs.open(1, [2, 3, 4, 5, 6, 7, 8])
  for (size, capacity) in [(7, 12), (6, 12), (5, 7)] {
    runs.remove_at(id, size)
    runs.trim(id)
    expect runs.run(id).capacity == capacity
  }
}

type Pick = Int where 0 <= it <= 40
type Step = open(Pick) | extend(Pick, Pick) | remove_at(Pick, Pick) | keep_even(Pick) | close(Pick)

test "runs never share a cell, and every other cell counts as waste" (
  steps: List<Step>,
  percent: Percent,
) {
  var runs = Runs<Int>.new(percent), ids = List<RunId>()
  for step in steps {
    if ids.size < 3 { ids.push(runs.open(0, [1])) }
    apply(edit runs, step, edit ids)

    var owners = List.filled(runs.cell_count(), 0)
    for id in ids {
      run = runs.run(id)
      expect run.size <= run.capacity <= 2 * run.size
      for cell in run.start..run.start + run.capacity { owners[cell] += 1 }
    }

    expect owners.all(count => count <= 1)
    expect owners.count(count => count == 0) == runs.wasted()
    expect runs.wasted() <= owners.size * percent / 100
  }
}

fn apply(edit runs: Runs<Int>, step: Step, edit ids: List<RunId>) {
  match step {
    :open(count) => ids.push(runs.open(0, List.filled_by(count + 1, value => value)))
    :extend(pick, count) => runs.extend(ids[pick % ids.size], List.filled_by(count, value => value))
    :remove_at(pick, index) => {
      id = ids[pick % ids.size]
      if index < runs.values(id).size { runs.remove_at(id, index) }
      trim_or_close(edit runs, edit ids, pick % ids.size)
    }
    :keep_even(pick) => {
      _ = runs.retain(ids[pick % ids.size], value => value % 2 == 0)
      trim_or_close(edit runs, edit ids, pick % ids.size)
    }
    :close(pick) => runs.close(ids.remove(pick % ids.size))
  }
}

fn trim_or_close(edit runs: Runs<Int>, edit ids: List<RunId>, at: Int) {
  if runs.values(ids[at]).is_empty() { runs.close(ids.remove(at)) } else { runs.trim(ids[at]) }
}

test "shrink_to_fit drops the records of closed runs" {
  var runs = Runs<Int>.new(max_waste_percent: 100)
  ids = List.filled_by(10, value => runs.open(value, [value]))
  for id in ids[..9] { runs.close(id) }
  new_ids = runs.shrink_to_fit()
  expect runs.records.size == 2 and runs.values(new_ids[Int(ids[9])]) == [9, 9]
}

test "a run relocates into abandoned cells at the array's end" {
  var runs = Runs<Int>.new(max_waste_percent: 100)
  left = runs.open(1, [2])
  middle = runs.open(8, [9])
  runs.close(runs.open(0, [0; 19]))
  runs.extend(left, [3, 4])
  expect runs.run(left).start == 6 and runs.cell_count() == 36
  expect runs.values(left) == [1, 2, 3, 4] and runs.values(middle) == [8, 9]
}
