// A map from each key to a list of values, for indexes in which most keys have one value and a few
// have thousands.
//
// A lone value is stored in its key's hash slot. Longer lists are runs in one shared array. Either
// way, `get` returns a key's values as one slice, in the order that they were added.

pub module

import ./hashing { TableKey }
import ./src/runs { RunId, Runs }
import ./src/slots { Slots }

// A lone value is an array so that it can be lent as a slice. A run has at least two values.
type Values<V: Plain> = lone([V; 1]) | run(RunId)

// Its methods take a key as a `K.Lookup`, which is a Str if K is Text, and otherwise is K itself.
pub type MultiMap<K: TableKey, V: Plain> {
  slots: Slots<K, Values<V>>,
  runs: Runs<V>,
  pub readonly value_count: Size = 0,
}

// The seed decides which slots the keys get.
pub fn MultiMap.new(seed: u64 = 0) -> MultiMap<K, V> {
  MultiMap { slots: Slots.new(seed), runs: Runs.new() }
}

pub fn MultiMap.key_count(self) -> Size { @slots.size }
pub fn MultiMap.is_empty(self) -> Bool { @slots.size == 0 }
pub fn MultiMap.has(self, key: K.Lookup) -> Bool { @find(key) is not none }

// Returns the key's values, oldest first, without copying them. It's empty if the key isn't there.
pub fn MultiMap.get(self, key: K.Lookup) -> [V] {
  from self

  at = @find(key) else return []
  @values_at(at)
}

// Adds a value after the key's others, even if it's already among them.
pub fn MultiMap.append(edit self, key: K.Lookup, value: V) { @extend(key, [value]) }

// Appends several values, with one lookup and at most one relocation.
pub inline fn MultiMap.extend(edit self, key: K.Lookup, values: [V]) {
  if values.is_empty() { return }
  hash = @slots.hash_of(key)
  if @slots.find(key, hash) is some(at) {
    match @slots.payload(at) {
      :lone([first]) => @slots.payload(at) = :run(@runs.open(first, values))
      :run(id) => @runs.extend(id, values)
    }
  } else if values.size == 1 {
    @slots.insert(key, hash, :lone([values[0]]))
  } else {
    @slots.insert(key, hash, :run(@runs.open(values[0], values[1..])))
  }

  @value_count += values.size
}

fn MultiMap.find(self, key: K.Lookup) -> Int? { @slots.find(key, @slots.hash_of(key)) }

fn MultiMap.values_at(self, at: Int) -> [V] {
  match @slots.payload(at) {
    :lone(value) => value[..]
    :run(id) => @runs.values(id)
  }
}
