// The terms in which the map's claims are written. None of this is compiled.

part of multimap

// A key's values, which are what `get` returns.
pub spec fn MultiMap.list(self, key: K) -> [V] {
  match @slots.get(key) {
    none => []
    some(:lone(value)) => value[..]
    some(:run(run)) => @runs.list(run)
  }
}

pub spec fn MultiMap.threshold(self) -> Int { @runs.max_waste_percent }

pub spec fn MultiMap.has_nothing(self) -> Bool {
  @key_count() == 0 and @value_count == 0 and every key: K { @list(key).size == 0 }
}

pub spec fn MultiMap.keeps_lists(self, before: MultiMap<K, V>) -> Bool {
  @key_count() == before.key_count()
    and @value_count == before.value_count
    and every key: K { identical(@list(key), before.list(key)) }
}

// The key now has just these values, every other key has the ones that it had before, and the
// counts of keys and values have changed to match.
pub spec fn MultiMap.changes_only(self, before: MultiMap<K, V>, key: K, values: [V]) -> Bool {
  @sets_list(before, key, values)
    and @value_count == before.value_count + values.size - before.list(key).size
}

spec fn MultiMap.sets_list(self, before: MultiMap<K, V>, key: K, values: [V]) -> Bool {
  identical(@list(key), values)
    and @key_count() == before.key_count() + Int(values.size > 0) - Int(before.list(key).size > 0)
    and every other: K {
      identical(other, key) or identical(@list(other), before.list(other))
    }
}

// The report counts just the values and keys that have gone, and the map's counts fell by as much.
// If nothing has gone, the shared array's figures are as they were.
pub spec fn MultiMap.has_lost(self, before: MultiMap<K, V>, removed: Removed) -> Bool {
  opaque

  end = before.slots.slot_count()
  removed.values == @values_lost(before, end) == before.value_count - @value_count
    and removed.keys == @keys_lost(before, end) == before.key_count() - @key_count()
    and (removed.values > 0
      or (@runs.waste() == before.runs.waste()
        and @runs.cell_count() == before.runs.cell_count()
        and @runs.compactions == before.runs.compactions))
}

// How many values have gone from the keys that were in the slots before `end`.
spec fn MultiMap.values_lost(self, before: MultiMap<K, V>, end: Int) -> Int {
  claim if identical(self, before) { result == 0 }

  if end <= 0 { return 0 }
  key = before.slots.key_at(end - 1) else return @values_lost(before, end - 1)
  @values_lost(before, end - 1) + before.list(key).size - @list(key).size
}

spec fn MultiMap.keys_lost(self, before: MultiMap<K, V>, end: Int) -> Int {
  claim if identical(self, before) { result == 0 }

  if end <= 0 { return 0 }
  key = before.slots.key_at(end - 1) else return @keys_lost(before, end - 1)
  @keys_lost(before, end - 1) + Int(before.list(key).size > 0) - Int(@list(key).size > 0)
}

// It has compacted once if the cells that no list owns any more were past the threshold, and
// otherwise it hasn't compacted. Either way, the array hasn't grown.
pub spec fn MultiMap.has_compacted_as_due(self, before: MultiMap<K, V>) -> Bool {
  opaque

  cells = before.runs.cell_count()
  owned = @runs.cell_count() - @runs.waste()
  if 100 * (cells - owned) > before.threshold() * cells {
    @runs.compactions == before.runs.compactions + 1 and @runs.cell_count() == owned
  } else {
    @runs.compactions == before.runs.compactions and @runs.cell_count() == cells
  }
}

// Whether the cells that `more` values would take after a key's run are its own, or else free.
pub spec fn MultiMap.has_room(self, key: K, more: Int) -> Bool {
  @run_of(key) is some(run) and @runs.has_room(run, more)
}

pub spec fn MultiMap.start_of(self, key: K) -> Int { @cells_of(key).start }
pub spec fn MultiMap.capacity_of(self, key: K) -> Int { @cells_of(key).capacity }

pub spec fn MultiMap.keeps_capacities(self, before: MultiMap<K, V>) -> Bool {
  every key: K { @capacity_of(key) == before.capacity_of(key) }
}

// How many cells the lists hold in all, including their spare room.
pub spec fn MultiMap.cells_in_lists(self) -> Int { @runs.cell_count() - @runs.waste() }

// A new map is valid, and every call keeps it so.
pub spec fn MultiMap.is_valid(self) -> Bool { @is_consistent() and @is_within_threshold() }

spec fn MultiMap.is_within_threshold(self) -> Bool {
  100 * @runs.waste() <= @threshold() * @runs.cell_count()
}

// It's valid, except that a compaction may be due.
spec fn MultiMap.is_consistent(self) -> Bool {
  slots.is_sound_key<K>()
    and @marks_its_runs()
    and @runs.is_valid()
    and (every key: K { @has_proper_run(key) })
    and @keeps_runs_apart()
    and every cell: Int { not @runs.owns(cell) or @is_in_a_list(cell) }
}

spec fn MultiMap.run_of(self, key: K) -> Run? {
  if @slots.get(key) is some(:run(run)) { run } else { none }
}

// The cells of the shared array that a key holds on to, including its spare room.
spec fn MultiMap.cells_of(self, key: K) -> Extent { @runs.place(@run_of(key) else no_run) }

pub spec fn MultiMap.is_in_a_list(self, cell: Int) -> Bool {
  any key: K { @cells_of(key).covers(cell) }
}

spec fn MultiMap.marks_its_runs(self) -> Bool {
  @slots.is_valid() and every key: K { @run_of(key) is none or @slots.is_marked(key) }
}

spec fn MultiMap.has_proper_run(self, key: K) -> Bool {
  run = @run_of(key) else return true
  @runs.holds(run) and @runs.is_half_full(run) and @runs.place(run).size >= 2
}

spec fn MultiMap.keeps_runs_apart(self) -> Bool {
  every one: K {
    every other: K {
      identical(one, other) or @cells_of(one).is_apart_from(@cells_of(other))
    }
  }
}

// The key in a slot, if the map is valid.
spec fn MultiMap.valid_key_at(self, at: Int) -> K? {
  if @is_valid() { @slots.key_at(at) } else { none }
}

spec fn MultiMap.consistent_key_at(self, at: Int) -> K? {
  if @is_consistent() { @slots.key_at(at) } else { none }
}

pub spec fn Entries.is_valid(self) -> Bool { @map.is_valid() and @map.slots.is_walked_by(@walk) }

pub spec fn Entries.will_visit(self, key: K) -> Bool {
  @map.slots.place_of(key) is some(at) and @map.slots.will_visit(@walk, at)
}
