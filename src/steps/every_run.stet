// The private steps that change every run: a compaction, a trim and a shrink.

part of multimap

inline fn MultiMap.compact_if_due(edit self, may_copy: Bool = true) {
  claim if (old self).is_consistent() { @is_valid() and @keeps_lists(old self) }
  claim if (old self).is_consistent() { @keeps_capacities(old self) }
  claim if (old self).is_within_threshold() { identical(self, old self) }

  if @runs.compact_if_due(may_copy) is some(moves) {
    proof if (old self).is_consistent() { records_differ(old self) }
    @follow(moves)
    proof if (old self).is_consistent() { lists_are_moved(old self, self, moves) }
  }
}

fn MultiMap.follow(edit self, moves: Moves) {
  spec can_follow = (old self).marks_its_runs() and (old self).has_distinct_records()

  // Every run follows its cells, and only once.
  claim if can_follow { @keeps_all_but_places(old self) }
  claim every key: K {
    if can_follow and @run_of(key) is not none {
      @cells_of(key) == moves.moved((old self).cells_of(key))
    }
  }

  claim every key: K {
    if can_follow and (old self).knows_run(key) { @knows_run(key) }
  }

  var cursor = @slots.marked.cursor()
  loop {
    invariant cursor.is_of(@slots.marked)
    invariant if can_follow { @keeps_all_but_places(old self) }
    invariant every key: K {
      if can_follow and @run_of(key) is some(run) and (old self).run_of(key) is some(was) {
        cells = (old @runs).place(was)
        runs.record_id(run) == runs.record_id(was)
          and @runs.place(run) == if @is_ahead(cursor, key) { cells } else { moves.moved(cells) }
      }
    }

    spec before = @slots
    at = @slots.marked.next(edit cursor) else return
    if @slots.is_filled(at) and edit @slots.payload(at) is :run(run) {
      @runs.follow(edit run, moves)
      proof if can_follow { slots.payload_is_changed(before, @slots, at) }
    } else {
      @slots.unmark(at, cursor)
    }
  }
}

// Returns how many cells the runs gave up. It may leave a compaction due.
fn MultiMap.trim_runs(edit self) -> Size {
  spec was_consistent = (old self).is_consistent()

  claim if was_consistent { @has_given_up(old self, result) }
  claim every key: K {
    if was_consistent { @is_trimmed(key) }
  }

  var cursor = @slots.marked.cursor(), given_up = 0
  loop {
    invariant cursor.is_of(@slots.marked)
    invariant if was_consistent { @has_given_up(old self, given_up) }
    invariant every key: K {
      if was_consistent { @is_trimmed(key) or @is_ahead(cursor, key) }
    }

    spec before = self
    at = @slots.marked.next(edit cursor) else return given_up
    if @slots.is_filled(at) and edit @slots.payload(at) is :run(run) {
      given_up += @runs.trim(edit run)
      proof if was_consistent and before.slots.key_at(at) is some(key) {
        slots.payload_is_changed(before.slots, @slots, at)
        one_list_is_changed(before, self, key)
      }
    }
  }
}

fn MultiMap.renew_runs(edit self) {
  spec was_valid = (old self).is_valid()

  claim if was_valid {
    @is_valid() and @keeps_lists(old self) and @runs.has_cells_of(old @runs)
  }

  claim if was_valid { @keeps_capacities(old self) }

  records = @runs.shrink_to_fit()
  var cursor = @slots.marked.cursor()
  loop {
    invariant cursor.is_of(@slots.marked)
    invariant if was_valid { @keeps_all_but_places(old self) }
    invariant every key: K {
      if was_valid and @run_of(key) is some(run) and (old self).run_of(key) is some(was) {
        if @is_ahead(cursor, key) {
          run == was
        } else {
          @runs.knows(run) and @runs.place(run) == records.place(was)
        }
      }
    }

    spec before = @slots
    at = @slots.marked.next(edit cursor) else break
    if @slots.is_filled(at) and edit @slots.payload(at) is :run(run) {
      @runs.renew(edit run, records)
      proof if was_valid { slots.payload_is_changed(before, @slots, at) }
    } else {
      @slots.unmark(at, cursor)
    }
  }

  proof if was_valid { lists_stay_in_place(old self, self) }
}
