// The private steps that find, lengthen or shorten one key's list. `at` is its slot's position.

part of multimap

inline fn MultiMap.find(self, key: K.Lookup) -> Int? { @slots.find(key, @slots.probe(key)) }

inline fn MultiMap.values_at(self, at: Int) -> [V] {
  match @slots.payload(at) {
    :lone(value) => value[..]
    :run(run) => @runs.values(run)
  }
}

fn MultiMap.extend_at(edit self, at: Int, values: [V]) {
  claim if (old self).valid_key_at(at) is some(key) and values.size > 0 {
    @is_valid() and @sets_list(old self, key, (old self).list(key) + values)
  }

  claim if (old self).valid_key_at(at) is some(key) and (old self).has_room(key, values.size) {
    @start_of(key) == (old self).start_of(key)
  }

  match edit @slots.payload(at) {
    :run(run) => @runs.extend(edit run, values)
    :lone([first]) => {
      opened = @runs.open(first, values)
      @slots.payload(at) = :run(opened)
      @slots.mark(at)
    }
  }

  proof if (old self).valid_key_at(at) is some(key) {
    slots.payload_is_changed(old @slots, @slots, at)
    if values.size > 0 { one_list_is_changed(old self, self, key) }
  }

  @compact_if_due()
}

fn MultiMap.remove_value(edit self, at: Int, index: Int) {
  claim if (old self).valid_key_at(at) is some(key) and 0 <= index < (old self).list(key).size {
    @is_valid() and @changes_only(old self, key, (old self).list(key).without(index))
  }

  match @slots.payload(at) {
    :lone(_) => {
      @slots.remove(at)
      proof if (old self).valid_key_at(at) is some(key) { one_list_is_changed(old self, self, key) }
    }
    :run(before) => {
      var run = copy before
      @runs.remove_at(edit run, index)
      prove identical(@shortened_key(old self, at, run), (old self).consistent_key_at(at))
      @settle(at, run, proof_only(old self))
      @compact_if_due()
    }
  }

  @value_count -= 1
}

// Returns how many values the key had. It may leave a compaction due.
inline fn MultiMap.remove_key_at(edit self, at: Int) -> ignorable Size {
  claim if (old self).consistent_key_at(at) is some(key) {
    @sweeps_only(old self, at, key) and result == (old self).list(key).size and @list(key).size == 0
  }

  count = @values_at(at).size
  if @slots.payload(at) is :run(run) { @runs.close(run) }
  @slots.remove(at)
  @value_count -= count
  proof if (old self).consistent_key_at(at) is some(key) {
    one_list_is_changed(old self, self, key)
  }

  count
}

// Stores a run that has lost values, and frees what it no longer needs. A last value goes back to
// the slot. It may leave a compaction due.
fn MultiMap.settle(edit self, at: Int, run: Run, before: ProofOnly<MultiMap<K, V>>) {
  spec shortened = (old self).shortened_key(before, at, run)

  claim if shortened is some(key) {
    @is_consistent() and @sets_list(before, key, (old @runs).list(run))
  }

  claim @slots.keeps_other_places(old @slots, at)
  claim if (old @runs).list(run).size >= 2 and (old @runs).is_half_full(run) {
    identical(@runs, old @runs)
  }

  match @runs.values(run) {
    [] => {
      @slots.remove(at)
      @runs.close(run)
    }
    [last] => {
      @slots.payload(at) = :lone([last])
      @runs.close(run)
    }
    else => {
      var kept = run
      @runs.keep_half_full(edit kept)
      @slots.payload(at) = :run(kept)
    }
  }

  proof if shortened is some(key) {
    if @slots.key_at(at) is not none { slots.payload_is_changed(old @slots, @slots, at) }
    runs.changes_combine(
      before.runs,
      old @runs,
      @runs,
      before.run_of(key) else no_run,
      run,
      @run_of(key) else no_run,
    )
    one_list_is_changed(before, self, key)
  }
}
