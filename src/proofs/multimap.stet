// Why the map stays valid, and keeps its lists, as its slots and runs change.

part of multimap

spec fn MultiMap.has_distinct_records(self) -> Bool {
  every one: K {
    every other: K {
      identical(one, other)
        or not runs.share_a_record(@run_of(one) else no_run, @run_of(other) else no_run)
    }
  }
}

proof fn records_differ<K: TableKey, V: Plain>(map: MultiMap<K, V>) {
  require map.is_consistent()
  claim map.has_distinct_records()
}

spec fn MultiMap.knows_run(self, key: K) -> Bool { @runs.knows(@run_of(key) else no_run) }

spec fn MultiMap.is_ahead(self, cursor: Cursor, key: K) -> Bool {
  @slots.place_of(key) is some(at) and cursor.will_visit(@slots.marked, at)
}

// The cells and the lone values are as they were, and the same keys have runs.
spec fn MultiMap.keeps_all_but_places(self, before: MultiMap<K, V>) -> Bool {
  @marks_its_runs()
    and @slots.size == before.slots.size
    and @runs.has_cells_of(before.runs)
    and (@runs.is_valid() or not before.runs.is_valid())
    and every key: K {
      if before.run_of(key) is none {
        identical(@slots.get(key), before.slots.get(key))
      } else {
        @run_of(key) is not none
      }
    }
}

proof fn lists_are_moved<K: TableKey, V: Plain>(
  before: MultiMap<K, V>,
  after: MultiMap<K, V>,
  moves: Moves,
) {
  require before.is_consistent(),
    after.marks_its_runs(),
    after.runs.is_compacted_from(before.runs, moves)
  require every key: K {
    if before.run_of(key) is none {
      identical(after.slots.get(key), before.slots.get(key))
    } else {
      after.run_of(key) is not none
        and after.knows_run(key)
        and after.cells_of(key) == moves.moved(before.cells_of(key))
    }
  }

  claim after.is_consistent()
  claim every key: K { identical(after.list(key), before.list(key)) }

  prove every key: K {
    after.has_proper_run(key) and identical(after.list(key), before.list(key))
  } by {
    if before.run_of(key) is not none {
      runs.moved_run_is_kept(before.runs, after.runs, moves, before.cells_of(key))
    }
  }

  prove every one: K {
    every other: K {
      identical(one, other) or after.cells_of(one).is_apart_from(after.cells_of(other))
    }
  } by {
    if before.run_of(one) is not none
        and before.run_of(other) is not none
        and not identical(one, other) {
      runs.moved_runs_stay_apart(
        before.runs,
        after.runs,
        moves,
        before.cells_of(one),
        before.cells_of(other),
      )
    }
  }

  prove every cell: Int {
    if after.runs.owns(cell) { after.is_in_a_list(cell) }
  } by {
    source = before.runs.source(cell)
    prove every key: K {
      if before.cells_of(key).covers(source) { after.cells_of(key).covers(cell) }
    } by {
      runs.moved_run_has_its_cells(before.runs, after.runs, moves, before.cells_of(key), cell)
    }
  }
}

proof fn one_list_is_changed<K: TableKey, V: Plain>(
  before: MultiMap<K, V>,
  after: MultiMap<K, V>,
  changed: K,
) {
  spec was = before.run_of(changed) else no_run
  spec now = after.run_of(changed) else no_run

  require before.is_consistent(),
    after.slots.is_valid(),
    after.slots.keeps_other_keys(before.slots, changed)
  require after.runs.replaces(before.runs, was, now), after.has_proper_run(changed)
  require after.run_of(changed) is none or after.slots.is_marked(changed)

  claim after.is_consistent()
  claim every key: K {
    identical(key, changed) or identical(after.list(key), before.list(key))
  }

  prove every key: K {
    if not identical(key, changed) {
      after.has_proper_run(key)
        and after.cells_of(key) == before.cells_of(key)
        and after.cells_of(key).is_apart_from(after.cells_of(changed))
        and identical(after.list(key), before.list(key))
    }
  } by {
    if before.run_of(key) is some(other) {
      runs.other_run_is_kept(before.runs, after.runs, was, now, other)
    }
  }

  prove every cell: Int {
    if after.runs.owns(cell) { after.is_in_a_list(cell) }
  }
}

spec fn MultiMap.is_trimmed(self, key: K) -> Bool { @capacity_of(key) == @cells_of(key).size }

// The lists have given up this many cells, and nothing else has happened.
spec fn MultiMap.has_given_up(self, before: MultiMap<K, V>, cells: Int) -> Bool {
  @is_consistent()
    and @keeps_lists(before)
    and @cells_in_lists() == before.cells_in_lists() - cells
    and @runs.cell_count() == before.runs.cell_count()
    and @runs.compactions == before.runs.compactions
    and @threshold() == before.threshold()
}

// The key in a slot, if the map was consistent and the only change is that its run became `run`.
spec fn MultiMap.shortened_key(self, before: MultiMap<K, V>, at: Int, run: Run) -> K? {
  key = try before.consistent_key_at(at)
  was = try before.run_of(key)
  is_only_change = identical(@slots, before.slots) and @runs.replaces(before.runs, was, run)
  if is_only_change and @runs.holds(run) { key } else { none }
}

proof fn lists_stay_in_place<K: TableKey, V: Plain>(before: MultiMap<K, V>, after: MultiMap<K, V>) {
  require before.is_valid(), after.keeps_all_but_places(before)
  require every key: K {
    after.knows_run(key) and after.cells_of(key) == before.cells_of(key)
  }

  claim after.is_valid()
  claim every key: K { identical(after.list(key), before.list(key)) }
}

proof fn unowned_cells_are_counted<K: TableKey, V: Plain>(map: MultiMap<K, V>, end: Size) {
  require map.is_consistent()
  claim range_list(0, end).count(cell => not map.is_in_a_list(cell)) == map.runs.waste_before(end)

  if end > 0 { unowned_cells_are_counted(map, end - 1) }
}
