test "the last run grows in place" {
  var runs = Runs<Int>.new(max_waste_percent: 100)
  id = runs.open(0, [1])
  for value in 2..100 { runs.extend(id, [value]) }
  expect runs.values(id) == List.filled_by(100, value => value)
  expect runs.run(id).start == 0 and runs.wasted() == 0
}

test "a run fills its spare room, and relocates when it meets its neighbor" {
  var runs = Runs<Int>.new(max_waste_percent: 100)
  left = runs.open(1, [2])
  right = runs.open(8, [9])
  runs.extend(left, [3])
  expect runs.run(left).start == 0
  runs.extend(left, [4])
  expect runs.run(left).start == 6 and runs.wasted() == 3
  expect runs.values(left) == [1, 2, 3, 4] and runs.values(right) == [8, 9]
}

test "a run grows into all the space that its neighbor abandoned, and no further" {
  var runs = Runs<Int>.new(max_waste_percent: 100)
  left = runs.open(1, [2])
  middle = runs.open(11, [12])
  right = runs.open(21, [22])
  runs.extend(middle, [13, 14])
  runs.extend(left, [3, 4, 5, 6])
  expect runs.run(left).start == 0 and runs.wasted() == 0
  runs.extend(left, [7])
  expect runs.run(left).start == 15
  expect runs.values(left) == [1, 2, 3, 4, 5, 6, 7]
  expect runs.values(middle) == [11, 12, 13, 14] and runs.values(right) == [21, 22]
}

test "a new run reuses the id and the cells of a last run that was closed" {
  var runs = Runs<Int>.new(max_waste_percent: 100)
  _ = runs.open(0, [0; 20])
  first = runs.open(1, [2])
  cell_count = runs.cell_count()
  runs.close(first)
  expect runs.open(3, [4]) == first and runs.cell_count() == cell_count
}

test "a run gives up room only when it's less than half full" {
  var runs = Runs<Int>.new(max_waste_percent: 100)
  id = runs.open(1, [2, 3, 4, 5, 6, 7, 8])
  for (size, capacity) in [(7, 12), (6, 12), (5, 7)] {
    runs.remove_at(id, size)
    runs.trim(id)
    expect runs.run(id).capacity == capacity
  }
}
