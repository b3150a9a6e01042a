// A map from each key to a list of values, for indexes in which most keys have one value and a few
// have thousands.
//
// A lone value is stored in its key's hash slot. Longer lists are runs in one shared array. Either
// way, `get` returns a key's values as one slice, in the order that they were added.
//
// This file has the public calls and their claims. The steps that they take are in src/steps/, the
// claims' terms are in src/terms/, and the lemmas are in src/proofs/.

pub module

import ./hashing { TableKey }
import ./src/bits { Cursor }
import ./src/questions {
  Answer, answers, answers_about, are_about, ask_about_key, ask_about_value, turn_into,
}
import ./src/runs { Extent, Moves, Run, Runs, no_run }
import ./src/slots { Slots, Walk }

part src/steps/one_key, src/steps/every_run, src/steps/sweeps
part src/terms/multimap, src/proofs/multimap, src/proofs/sweeps

pub type Percent = runs.Percent

// The state of the shared array. A cell has room for one value, and is wasted if no list owns it.
// `compactions` counts from when the map was made.
pub data Space { cells: Size, wasted: Size, compactions: Size }

// A lone value is an array so that it can be lent as a slice. A run has at least two values.
type Values<V: Plain> = lone([V; 1]) | run(Run)

// Its methods take a key as a `K.Lookup`, which is a Str if K is Text, and otherwise is K itself.
pub type MultiMap<K: TableKey, V: Plain> {
  slots: Slots<K, Values<V>>,  // Each slot that has a run is marked.
  runs: Runs<V>,
  pub readonly value_count: Size = 0,
}
  claim every pub method {
    if (old self).is_valid() { @is_valid() }
  }
  claim every pub method except [set_max_waste_percent] { @threshold() == (old self).threshold() }

// Nothing compacts without testing the waste against the threshold.
claim never uses Runs.compact except [Runs.compact_if_due]

// The map compacts its shared array whenever more than `max_waste_percent` of it is wasted. A lower
// threshold saves memory and compacts more often: 0 compacts at any waste, and 100 never does.
//
// The seed decides which slots the keys get.
pub fn MultiMap.new(max_waste_percent: Percent = 25, seed: u64 = 0) -> MultiMap<K, V> {
  claim if slots.is_sound_key<K>() { result.is_valid() }
  claim result.has_nothing() and result.threshold() == max_waste_percent

  MultiMap { slots: Slots.new(seed), runs: Runs.new(max_waste_percent) }
}

// Changes the threshold, and compacts at once if the waste is past the new one.
pub fn MultiMap.set_max_waste_percent(edit self, percent: Percent) {
  claim @threshold() == percent
  claim if (old self).is_valid() { @keeps_lists(old self) }

  @runs.set_max_waste_percent(percent)
  @compact_if_due()
}

pub fn MultiMap.space(self) -> Space {
  // The waste is just the cells that no key's list owns, and is never past the threshold.
  claim if @is_valid() {
    result.wasted == range_list(0, result.cells).count(cell => not @is_in_a_list(cell))
  } by {
    unowned_cells_are_counted(self, result.cells)
  }

  claim result.cells == @runs.cell_count() and result.compactions == @runs.compactions
  claim if @is_valid() { 100 * result.wasted <= @threshold() * result.cells }

  Space { cells: @runs.cell_count(), wasted: @runs.wasted(), compactions: @runs.compactions }
}

// A lone value takes no space in the shared array, and a longer list at most twice what it needs.
pub proof fn lists_own_few_cells<K: TableKey, V: Plain>(map: MultiMap<K, V>, key: K) {
  spec size = map.list(key).size
  spec cells = map.capacity_of(key)

  require map.is_valid()

  claim if size <= 1 { cells == 0 } else { size <= cells <= 2 * size }
}

pub fn MultiMap.key_count(self) -> Size { @slots.size }
pub fn MultiMap.is_empty(self) -> Bool { @slots.size == 0 }

pub fn MultiMap.has(self, key: K.Lookup) -> Bool {
  // A key is there exactly as long as it has a value.
  claim if @is_valid() { result == (@list(K.from_lookup(key)).size > 0) }

  @find(key) is not none
}

// Returns the key's values, oldest first, without copying them. It's empty if the key isn't there.
pub inline fn MultiMap.get(self, key: K.Lookup) -> [V] {
  from self
  claim if @is_valid() { identical(result, @list(K.from_lookup(key))) }

  at = @find(key) else return []
  @values_at(at)
}

pub data Entry<K, V> { key: read K, values: [V] }
pub type Entries<K: TableKey, V: Plain> { map: read MultiMap<K, V>, walk: Walk }

// Visits each key and its values, without copying them. The keys come in no particular order.
pub fn MultiMap.entries(self) -> Entries<K, V> {
  claim identical(result.map, self)
  claim if @is_valid() {
    result.is_valid() and every key: K { result.will_visit(key) == (@list(key).size > 0) }
  }

  Entries { map: self, walk: Walk {} }
}

pub Entries<K, V> is Iterator {
  fn next(edit self) -> Entry<K, V>? {
    spec was_valid = (old self).is_valid()

    // Each key comes once, with its own values, and none is left out.
    claim if was_valid { @is_valid() and identical(@map, old @map) }
    claim if was_valid and result is some(entry) {
      (old self).will_visit(entry.key) and identical(entry.values, @map.list(entry.key))
    }

    claim every key: K {
      if was_valid and result is some(entry) {
        @will_visit(key) == ((old self).will_visit(key) and not identical(key, entry.key))
      }
    }

    claim every key: K {
      if was_valid and result is none { not (old self).will_visit(key) }
    }

    at = try @map.slots.next_position(edit @walk)
    Entry { key: @map.slots.key(at), values: @map.values_at(at) }
  }
}

// Adds a value after the key's others, even if it's already among them.
pub inline fn MultiMap.append(edit self, key: K.Lookup, value: V) {
  spec was_valid = (old self).is_valid()
  spec changed = K.from_lookup(key)

  claim if was_valid {
    @changes_only(old self, changed, (old self).list(changed) + [value])
  }

  claim if was_valid and (old self).has_room(changed, 1) {
    @start_of(changed) == (old self).start_of(changed)
  }

  probe = @slots.probe(key)
  if @slots.find(key, probe) is some(at) {
    had_room = edit @slots.payload(at) is :run(run) and @runs.push_if_room(edit run, value)
    proof if was_valid {
      slots.payload_is_changed(old @slots, @slots, at)
      one_list_is_changed(old self, self, changed)
    }

    if not had_room { @extend_at(at, [value]) }
  } else {
    @slots.insert(key, probe, :lone([value]))
    proof if was_valid { one_list_is_changed(old self, self, changed) }
  }

  @value_count += 1
}

// Appends several values, with one lookup and at most one relocation.
pub fn MultiMap.extend(edit self, key: K.Lookup, values: [V]) {
  spec was_valid = (old self).is_valid()
  spec changed = K.from_lookup(key)

  claim if was_valid {
    @changes_only(old self, changed, (old self).list(changed) + values)
  }

  claim if was_valid and (old self).has_room(changed, values.size) {
    @start_of(changed) == (old self).start_of(changed)
  }

  if values.is_empty() { return }
  probe = @slots.probe(key)
  if @slots.find(key, probe) is some(at) {
    @extend_at(at, values)
  } else {
    at = @slots.insert(key, probe, :lone([values[0]]))
    proof if was_valid { one_list_is_changed(old self, self, changed) }
    if values.size > 1 { @extend_at(at, values[1..]) }
  }

  @value_count += values.size
}

// Removes the key's oldest value that equals `value`, and returns false if there isn't one. Like
// every removal, it keeps the rest in order, and removes the key along with its last value.
pub fn MultiMap.remove<K: TableKey, V: Plain + Equal>(
  edit self,
  key: K.Lookup,
  value: V,
) -> ignorable Bool {
  spec was_valid = (old self).is_valid()
  spec changed = K.from_lookup(key)
  spec all = (old self).list(changed)

  claim if was_valid {
    if all.find(value) is some(index) {
      result and @changes_only(old self, changed, all.without(index))
    } else {
      not result and identical(self, old self)
    }
  }

  at = @find(key) else return false
  index = @values_at(at).find(value) else return false
  @remove_value(at, index)
  true
}

// Removes and returns `get(key)[index]`, or returns none if there's no such value.
pub fn MultiMap.remove_at(edit self, key: K.Lookup, index: Int) -> ignorable V? {
  spec was_valid = (old self).is_valid()
  spec changed = K.from_lookup(key)
  spec all = (old self).list(changed)

  claim if was_valid { identical(result, all.get(index)) }
  claim if was_valid {
    if 0 <= index < all.size {
      @changes_only(old self, changed, all.without(index))
    } else {
      identical(self, old self)
    }
  }

  at = try @find(key)
  value = copy try @values_at(at).get(index)
  @remove_value(at, index)
  value
}

// Removes a key and all its values, and returns how many it had.
pub fn MultiMap.remove_key(edit self, key: K.Lookup) -> ignorable Size {
  spec was_valid = (old self).is_valid()
  spec changed = K.from_lookup(key)

  claim if was_valid {
    result == (old self).list(changed).size and @changes_only(old self, changed, [])
  }

  at = @find(key) else return 0
  count = @remove_key_at(at)
  @compact_if_due()
  count
}

// Removes the key's values for which `keep` returns false, in one pass from oldest to newest.
pub fn MultiMap.retain(edit self, key: K.Lookup, keep: fn(V) -> Bool) {
  spec was_valid = (old self).is_valid()
  spec changed = K.from_lookup(key)

  claim if was_valid { @changes_only(old self, changed, @list(changed)) }

  // This one only covers a `keep` that has no effects.
  claim if was_valid {
    identical(@list(changed), (old self).list(changed).filter(keep))
  }

  at = @find(key) else return
  match @slots.payload(at) {
    :lone([value]) => if not keep(value) { @remove_value(at, 0) }
    :run(before) => {
      var run = copy before
      @value_count -= @runs.retain(edit run, keep)
      @settle(at, run, proof_only(old self))
      @compact_if_due()
    }
  }
}

// How many values a sweep removed, and how many keys disappeared.
pub data Removed { values: Size, keys: Size }

// Asks `answer` once about each value, with its key. It returns none to remove the value, or else
// the value to put in its place. A key's values come in a row, oldest first, and the keys come in
// no particular order. It compacts once at most, after the last answer.
pub fn MultiMap.sweep_values(edit self, answer: fn(K, V) -> V?) -> ignorable Removed {
  spec was_valid = (old self).is_valid()

  // It asks about each of a key's values once, oldest first, and the key ends up with the answers.
  claim every key: K {
    if was_valid {
      turn_into(answers_about<K, V>(key), (old self).list(key), @list(key))
    }
  } except [answer]

  claim if was_valid { @has_lost(old self, result) }
  claim if was_valid { @has_compacted_as_due(old self) }
  claim before ask_about_value(_, _, _) { Runs.compact never called } except [answer]

  before = @counts()
  @ask_about_every_value(answer)
  @finish_sweep(before)
}

// Asks `keep` once about each key and its values, and removes the keys for which it returns false.
// The keys come in no particular order. It compacts once at most, after the last answer.
pub fn MultiMap.sweep_keys(edit self, keep: fn(K, [V]) -> Bool) -> ignorable Removed {
  spec was_valid = (old self).is_valid()

  // It asks once about each key that's there, and doesn't ask about or add any other.
  claim every key: K {
    if was_valid {
      ask_about_key<K, V>(key).calls.size == Int((old self).list(key).size > 0)
    }
  } except [keep]

  claim every key: K {
    if was_valid and (old self).list(key).size == 0 { @list(key).size == 0 }
  }

  // It shows all of the key's values, and they all stay or all go, as the answer says.
  claim every ask_about_key<K, V>(key, shown) returned stays {
    if was_valid {
      identical(shown, (old self).list(key))
        and identical(@list(key), if stays { shown } else { [] })
    }
  } except [keep]

  claim if was_valid { @has_lost(old self, result) }
  claim if was_valid { @has_compacted_as_due(old self) }
  claim before ask_about_key(_, _, _) { Runs.compact never called } except [keep]

  before = @counts()
  @ask_about_every_key(keep)
  @finish_sweep(before)
}

// Removes every key, and frees the map's memory.
pub fn MultiMap.clear(edit self) {
  claim @has_nothing() and @runs.cell_count() == 0
  claim @slots.seed == old @slots.seed and @runs.compactions == old @runs.compactions

  @slots.clear()
  @runs.clear()
  @value_count = 0
}

// Makes room for `more_keys` new keys, so that adding them doesn't grow the hash table.
pub fn MultiMap.reserve(edit self, more_keys: Size) {
  claim if (old self).is_valid() { @keeps_lists(old self) }

  @slots.reserve(more_keys)
  proof if (old self).is_valid() { lists_stay_in_place(old self, self) }
}

// Frees the memory that was kept for more keys and more lists. It leaves the shared array's waste
// to the threshold.
pub fn MultiMap.shrink_to_fit(edit self) {
  claim if (old self).is_valid() { @keeps_lists(old self) and @runs.has_cells_of(old @runs) }
  claim if (old self).is_valid() { @keeps_capacities(old self) }

  @slots.shrink_to_fit()
  proof if (old self).is_valid() { lists_stay_in_place(old self, self) }
  @renew_runs()
}

// For a map that's finished. Takes away each list's spare room, frees what `shrink_to_fit` does,
// and returns how many cells the lists gave up. Those are then waste, so they leave the shared
// array only if the waste is past the threshold.
pub fn MultiMap.trim(edit self) -> ignorable Size {
  spec was_valid = (old self).is_valid()

  claim if was_valid { @keeps_lists(old self) }

  // No list holds more cells than it has values, and a lone value still holds none.
  claim every key: K {
    if was_valid {
      @capacity_of(key) == if @list(key).size <= 1 { 0 } else { @list(key).size }
    }
  }

  claim if was_valid { result == (old self).cells_in_lists() - @cells_in_lists() }
  claim if was_valid { @has_compacted_as_due(old self) }

  given_up = @trim_runs()
  @compact_if_due()
  @shrink_to_fit()
  given_up
}
