// The private steps that change every run: a compaction, a trim and a shrink.
//
// They find the runs by the slots' marks, with `change_next_run`. Each has a loop of its own around
// that, since its proof has to say what has become of the runs that the cursor has passed.

part of multimap

inline fn MultiMap.compact_if_due(edit self, may_copy: Bool = true) {
  claim if (old self).is_consistent() { @is_valid() and @keeps_lists(old self) }
  claim if (old self).is_consistent() { @keeps_capacities(old self) }
  claim if (old self).is_within_threshold() { identical(self, old self) }

  if @runs.compact_if_due(may_copy) is some(moves) {
    proof if (old self).is_consistent() { records_differ(old self) }
    @follow(moves)
    proof if (old self).is_consistent() { lists_are_moved(old self, self, moves) }
  }
}

fn MultiMap.follow(edit self, moves: Moves) {
  spec can_follow = (old self).marks_its_runs() and (old self).has_distinct_records()

  // Every run follows its cells, and only once.
  claim if can_follow { @keeps_all_but_places(old self) }
  claim every key: K {
    if can_follow and @run_of(key) is not none {
      @cells_of(key) == moves.moved((old self).cells_of(key))
    }
  }

  claim every key: K {
    if can_follow and (old self).knows_run(key) { @knows_run(key) }
  }

  var cursor = @slots.marked.cursor()
  loop {
    invariant cursor.is_of(@slots.marked)
    invariant if can_follow { @keeps_all_but_places(old self) }
    invariant every key: K {
      if can_follow and @run_of(key) is some(run) and (old self).run_of(key) is some(was) {
        cells = (old @runs).place(was)
        runs.record_id(run) == runs.record_id(was)
          and @runs.place(run) == if @is_ahead(cursor, key) { cells } else { moves.moved(cells) }
      }
    }

    at = change_next_run(edit @slots, edit cursor, (edit run) => @runs.follow(edit run, moves))
    if at is none { return }
  }
}

// Returns how many cells the runs gave up. It may leave a compaction due.
fn MultiMap.trim_runs(edit self) -> Size {
  spec was_consistent = (old self).is_consistent()

  claim if was_consistent { @has_given_up(old self, result) }
  claim every key: K {
    if was_consistent { @is_trimmed(key) }
  }

  var cursor = @slots.marked.cursor(), given_up = 0
  loop {
    invariant cursor.is_of(@slots.marked)
    invariant if was_consistent { @has_given_up(old self, given_up) }
    invariant every key: K {
      if was_consistent { @is_trimmed(key) or @is_ahead(cursor, key) }
    }

    spec before = self

    // A trim ends by rebuilding the table, which drops the marks of empty slots at no cost.
    at = change_next_run(edit @slots, edit cursor, unmarks: false, change: (edit run) => {
      given_up += @runs.trim(edit run)
    }) else return given_up

    proof if was_consistent and before.slots.key_at(at) is some(key) {
      if before.run_of(key) is not none { one_list_is_changed(before, self, key) }
    }
  }
}

fn MultiMap.renew_runs(edit self) {
  spec was_valid = (old self).is_valid()

  claim if was_valid {
    @is_valid() and @keeps_lists(old self) and @runs.has_cells_of(old @runs)
  }

  claim if was_valid { @keeps_capacities(old self) }

  records = @runs.shrink_to_fit()
  var cursor = @slots.marked.cursor()
  loop {
    invariant cursor.is_of(@slots.marked)
    invariant if was_valid { @keeps_all_but_places(old self) }
    invariant every key: K {
      if was_valid and @run_of(key) is some(run) and (old self).run_of(key) is some(was) {
        if @is_ahead(cursor, key) {
          run == was
        } else {
          @runs.knows(run) and @runs.place(run) == records.place(was)
        }
      }
    }

    at = change_next_run(edit @slots, edit cursor, (edit run) => @runs.renew(edit run, records))
    if at is none { break }
  }

  proof if was_valid { lists_stay_in_place(old self, self) }
}

// Goes on to the next marked slot, changes its run, and returns its position. A slot may have lost
// its run since it was marked. If so, it `unmarks` the slot, so that later passes don't stop there.
inline fn change_next_run<K: TableKey, V: Plain>(
  edit table: Slots<K, Values<V>>,
  edit cursor: Cursor,
  change: fn(edit Run),
  unmarks: Bool = true,
) -> Int? {
  at = try table.marked.next(edit cursor)
  if table.is_filled(at) and edit table.payload(at) is :run(run) {
    change(edit run)
    proof if (old table).is_valid() { slots.payload_is_changed(old table, table, at) }
  } else if unmarks {
    table.unmark(at, cursor)
  }

  at
}
