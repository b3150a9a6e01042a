// The terms in which the claims about runs are written. None of this is compiled.

part of runs

// It stands for a list that has no cells, before it's opened or after it's closed.
pub const no_run: Run = :short(0, 0, 0)

pub spec fn Extent.limit(self) -> Int { @start + @capacity }
pub spec fn Extent.covers(self, cell: Int) -> Bool { @start <= cell < @limit() }

pub spec fn Extent.is_apart_from(self, other: Extent) -> Bool {
  @limit() <= other.start or other.limit() <= @start
}

pub spec fn Runs.is_valid(self) -> Bool { @counts_cells() and @lists_free_ids() }
pub spec fn Runs.owns(self, cell: Int) -> Bool { @owned.has(cell) }

// `owned_count` and `last_end` agree with the bits.
spec fn Runs.counts_cells(self) -> Bool {
  @last_end <= @cells.size <= @owned.limit()
    and @owned_count == @owned.rank(@cells.size)
    and (@last_end == 0 or @owns(@last_end - 1))
    and every cell: Int { not @owns(cell) or 0 <= cell < @last_end }
}

spec fn Runs.lists_free_ids(self) -> Bool {
  (every id in @free_ids { id < @records.size }) and @free_ids.all_distinct(id => id)
}

// Where a run is.
pub spec fn Runs.place(self, run: Run) -> Extent { place_by(@records, run) }
pub spec fn OldRecords.place(self, run: Run) -> Extent { place_by(@records, run) }

spec fn place_by(records: [Extent], run: Run) -> Extent {
  match run {
    :short(start, size, capacity) => Extent { start, size, capacity }
    :recorded(id) => records.get(id) else Extent { start: 0, size: 0, capacity: 0 }
  }
}

// A run's values.
pub spec fn Runs.list(self, run: Run) -> [V] { @values_in(@place(run)) }

pub spec fn Runs.values_in(self, extent: Extent) -> [V] {
  end = extent.start + extent.size
  if end <= @cells.size { @cells[extent.start..end] } else { [] }
}

// Whether a run is open, with all of its cells marked as owned.
pub spec fn Runs.holds(self, run: Run) -> Bool { @knows(run) and @owns_all(@place(run)) }

pub spec fn Runs.knows(self, run: Run) -> Bool {
  if run is :recorded(id) { @is_in_use(id) } else { true }
}

spec fn Runs.is_in_use(self, id: u32) -> Bool { id < @records.size and not @free_ids.has(id) }

pub spec fn Runs.owns_all(self, extent: Extent) -> Bool {
  max(extent.size, 1) <= extent.capacity
    and extent.limit() <= @cells.size
    and every cell in extent.start..extent.limit() { @owns(cell) }
}

pub spec fn Runs.is_half_full(self, run: Run) -> Bool {
  @place(run).capacity <= 2 * @place(run).size
}

// Whether `more` values would fit before the next run.
pub spec fn Runs.has_room(self, run: Run, more: Int) -> Bool {
  extent = @place(run)
  every cell in extent.limit()..extent.start + extent.size + more { not @owns(cell) }
}

pub spec fn Runs.waste(self) -> Int { @cells.size - @owned_count }

pub spec fn Runs.adds_no_waste(self, before: Runs<V>) -> Bool {
  @waste() <= before.waste() and @cells.size >= before.cells.size
}

// One run has become another, and every other run's cells and record are as they were before.
pub spec fn Runs.replaces(self, before: Runs<V>, was: Run, now: Run) -> Bool {
  @is_valid()
    and @replaces_cells(before, before.place(was), @place(now))
    and @keeps_other_records(before, was, now)
}

spec fn Runs.replaces_cells(self, before: Runs<V>, was: Extent, now: Extent) -> Bool {
  every cell: Int {
    if before.owns(cell) and not was.covers(cell) {
      @owns(cell) and not now.covers(cell) and identical(@cells.get(cell), before.cells.get(cell))
    } else {
      @owns(cell) == now.covers(cell)
    }
  }
}

spec fn Runs.keeps_other_records(self, before: Runs<V>, was: Run, now: Run) -> Bool {
  every id: u32 {
    if before.is_in_use(id) and was != :recorded(id) {
      @is_in_use(id) and @records[id] == before.records[id] and now != :recorded(id)
    }
  }
}

pub spec fn record_id(run: Run) -> u32? {
  if run is :recorded(id) { id } else { none }
}

pub spec fn share_a_record(one: Run, other: Run) -> Bool {
  record_id(one) is not none and record_id(one) == record_id(other)
}

// Nothing but the records has changed.
pub spec fn Runs.has_cells_of(self, before: Runs<V>) -> Bool {
  identical(self, Runs { ..before, records: @records, free_ids: @free_ids, peak: @peak })
}

pub spec fn Moves.moved(self, extent: Extent) -> Extent {
  Extent { ..extent, start: @owned.rank(extent.start) }
}

// The array has just the cells that were owned, in the same order, and `moves` says where they are.
pub spec fn Runs.is_compacted_from(self, before: Runs<V>, moves: Moves) -> Bool {
  @is_valid()
    and identical(moves.owned, before.owned)
    and @cells.size == before.owned_count
    and @owned_count == before.owned_count
    and (every cell in 0..@cells.size { @owns(cell) })
    and have_slid(before.cells, @cells, before.owned, before.last_end)
}

// Each owned cell before `end` has moved down by as many cells as were free before it.
spec fn have_slid<V: Exact>(before: [V], after: [V], owned: RangeSet, end: Int) -> Bool {
  every cell in 0..end {
    if owned.has(cell) {
      owned.rank(cell) < owned.rank(end)
        and identical(after.get(owned.rank(cell)), before.get(cell))
    }
  }
}
