// Why a sweep meets each key once, while it changes the table that it's walking.

part of multimap

spec fn MultiMap.will_sweep(self, walk: Walk, key: K) -> Bool {
  @slots.place_of(key) is some(at) and @slots.will_visit(walk, at)
}

// A sweep of `first` has got as far as `walk`, and hasn't touched the keys that are still to come.
spec fn MultiMap.is_sweeping(self, first: MultiMap<K, V>, walk: Walk) -> Bool {
  opaque

  @is_swept_from(first)
    and @is_consistent()
    and @slots.is_walked_by(walk)
    and (every key: K { @list(key).size <= first.list(key).size })
    and every key: K {
      not @will_sweep(walk, key) or identical(@list(key), first.list(key))
    }
}

// Some of `first` has been swept. No key has moved, and the counts have followed the removals.
spec fn MultiMap.is_swept_from(self, first: MultiMap<K, V>) -> Bool {
  opaque

  end = first.slots.slot_count()
  first.is_valid()
    and @is_consistent()
    and @keeps_array(first)
    and @values_lost(first, end) == first.value_count - @value_count
    and @keys_lost(first, end) == first.key_count() - @key_count()
    and every key: K {
      @slots.place_of(key) is none or @slots.place_of(key) == first.slots.place_of(key)
    }
}

proof fn sweep_begins<K: TableKey, V: Plain>(map: MultiMap<K, V>) {
  require map.is_valid()
  claim map.is_sweeping(map, Walk {})
  claim every key: K { map.will_sweep(Walk {}, key) == (map.list(key).size > 0) }
}

// The shared array hasn't been compacted or changed its size, and only removals have added waste.
spec fn MultiMap.keeps_array(self, before: MultiMap<K, V>) -> Bool {
  @runs.cell_count() == before.runs.cell_count()
    and @runs.compactions == before.runs.compactions
    and @threshold() == before.threshold()
    and @value_count <= before.value_count
    and (@value_count < before.value_count or @runs.waste() == before.runs.waste())
}

// The key that was at `at` has had values replaced or removed, and nothing else has happened.
spec fn MultiMap.sweeps_only(self, before: MultiMap<K, V>, at: Int, key: K) -> Bool {
  opaque

  @is_consistent()
    and @changes_only(before, key, @list(key))
    and @list(key).size <= before.list(key).size
    and @slots.keeps_other_places(before.slots, at)
    and @keeps_array(before)
}

proof fn one_key_is_swept<K: TableKey, V: Plain>(
  first: MultiMap<K, V>,
  before: MultiMap<K, V>,
  after: MultiMap<K, V>,
  earlier: Walk,
  walk: Walk,
  at: Int,
) {
  require before.is_sweeping(first, earlier), before.slots.is_walked_by(walk)
  require before.slots.will_visit(earlier, at)
  require every other: Int {
    before.slots.will_visit(walk, other)
      == (before.slots.will_visit(earlier, other) and other != at)
  }

  require before.slots.key_at(at) is some(key) and after.sweeps_only(before, at, key)
  claim after.is_sweeping(first, walk)
  claim every key: K {
    after.will_sweep(walk, key)
      == (before.will_sweep(earlier, key) and not identical(before.slots.key_at(at), some(key)))
  }

  slots.walk_goes_on(before.slots, after.slots, walk, at)
  losses_are_counted(first, before, after, at)

  // Without these steps, the search can take minutes.
  prove every key: K { after.list(key).size <= first.list(key).size }
  prove every key: K {
    not after.will_sweep(walk, key)
      or (before.will_sweep(earlier, key) and before.slots.place_of(key) != at)
  }

  prove every key: K {
    not after.will_sweep(walk, key) or identical(after.list(key), first.list(key))
  }
}

proof fn losses_are_counted<K: TableKey, V: Plain>(
  first: MultiMap<K, V>,
  before: MultiMap<K, V>,
  after: MultiMap<K, V>,
  at: Int,
) {
  require before.is_swept_from(first)
  require before.slots.key_at(at) is some(key) and after.sweeps_only(before, at, key)
  require every key: K {
    after.slots.place_of(key) is none or after.slots.place_of(key) == before.slots.place_of(key)
  }

  claim after.is_swept_from(first)

  // The key is where it was when the sweep began.
  prove identical(first.slots.key_at(at), before.slots.key_at(at))

  losses_change(first, before, after, at, first.slots.slot_count())
}

// Only the list of the key that `first` has at `changed` differs between the other two.
proof fn losses_change<K: TableKey, V: Plain>(
  first: MultiMap<K, V>,
  before: MultiMap<K, V>,
  after: MultiMap<K, V>,
  changed: Int,
  end: Int,
) {
  require first.slots.is_valid()
  require every key: K {
    first.slots.place_of(key) == changed or after.list(key).size == before.list(key).size
  }

  claim if changed < end and first.slots.key_at(changed) is some(key) {
    (was, now) = (before.list(key).size, after.list(key).size)
    after.values_lost(first, end) == before.values_lost(first, end) + was - now
      and after.keys_lost(first, end) == before.keys_lost(first, end) + Int(was > 0) - Int(now > 0)
  } else {
    after.values_lost(first, end) == before.values_lost(first, end)
      and after.keys_lost(first, end) == before.keys_lost(first, end)
  }

  if end > 0 { losses_change(first, before, after, changed, end - 1) }
}

proof fn losses_are_kept<K: TableKey, V: Plain>(
  first: MultiMap<K, V>,
  before: MultiMap<K, V>,
  after: MultiMap<K, V>,
  end: Int,
) {
  require after.keeps_lists(before)
  claim after.values_lost(first, end) == before.values_lost(first, end)
  claim after.keys_lost(first, end) == before.keys_lost(first, end)

  if end > 0 { losses_are_kept(first, before, after, end - 1) }
}

// No answer is about a key that's still to come, and every other key has what its answers left.
spec fn MultiMap.follows_answers(
  self,
  first: MultiMap<K, V>,
  walk: Walk,
  given: [Answer<K, V>],
) -> Bool {
  opaque

  every key: K {
    its_own = questions.those_about(given, key)
    if @will_sweep(walk, key) {
      its_own.size == 0
    } else {
      turn_into(its_own, first.list(key), @list(key))
    }
  }
}

// The key at `at` has been swept, by the answers in `given` that come after `answered`.
proof fn answers_are_followed<K: TableKey, V: Plain>(
  first: MultiMap<K, V>,
  before: MultiMap<K, V>,
  after: MultiMap<K, V>,
  earlier: Walk,
  walk: Walk,
  at: Int,
  answered: [Answer<K, V>],
  given: [Answer<K, V>],
) {
  require before.is_sweeping(first, earlier), before.follows_answers(first, earlier, answered)
  require before.slots.will_visit(earlier, at), answered.is_prefix_of(given)
  require before.slots.key_at(at) is some(key)
    and after.sweeps_only(before, at, key)
    and are_about(given[answered.size..], key)
    and turn_into(given[answered.size..], before.list(key), after.list(key))
  require every key: K {
    after.will_sweep(walk, key)
      == (before.will_sweep(earlier, key) and not identical(before.slots.key_at(at), some(key)))
  }

  claim after.follows_answers(first, walk, given)

  if before.slots.key_at(at) is some(swept) {
    prove before.will_sweep(earlier, swept) and identical(before.list(swept), first.list(swept))
    questions.one_key_is_answered(answered, given[answered.size..], given, swept)
  }
}
