// An open-addressed hash table that keeps each key and its payload in the slot itself.
//
// Slots come in groups of eight. A search starts at the key's home group, and goes on to the next
// until it has seen a group with an empty slot.

import splitmix

import ../hashing { TableKey }
import ./group { Group, deleted, empty, lane_count, tag_of }

// Keys and deleted slots fill at most six slots in eight, so searches are short, and always end.
const keys_per_group = 6

const batch_size = 64      // How many keys a rebuild moves at a time.
const walk_lookahead = 16  // How many steps ahead a walk prefetches.

pub data Slot<K, P> { key: K, payload: P }

pub type Slots<K: TableKey, P: Plain> {
  groups: List<Group>,
  slots: List<Slot<K, P>?>,
  pub readonly size: Size = 0,
  deleted_count: Size = 0,
  seed: u64,

  // An odd multiplier that makes a key's home depend on all of its hash. Each size of table has its
  // own, so that keys which are neighbors in one table don't pile up in a smaller one.
  scatter: u64,
}

pub fn Slots.new(seed: u64, capacity: Size = 0) -> Slots<K, P> {
  group_count = max(capacity.ceil_div(keys_per_group), 1)
  Slots {
    groups: List.filled(group_count, Group.new()),
    slots: List<Slot<K, P>?>.filled(group_count * lane_count, none),
    seed,
    scatter: splitmix.mix(u64(group_count)) | 1,
  }
}

// How many keys the table can hold without growing.
pub fn Slots.capacity(self) -> Size { @groups.size * keys_per_group }

pub fn Slots.hash_of(self, key: K.Lookup) -> u64 { K.hash_lookup(key, @seed) }

// Returns the position of the key's slot, which is good until the table is next rebuilt.
pub inline fn Slots.find(self, key: K.Lookup, hash: u64) -> Int? {
  var index = @home(hash)

  // The slots are fetched while the control bytes are, and not after them.
  @prefetch_slots(index)
  loop {
    controls = @groups[index]
    for lane in controls.matching(tag_of(hash)) {
      at = index * lane_count + lane
      if @slots[at] is some(slot) and slot.key.matches(key) { return at }
    }

    if controls.has_empty() { return none }
    index = @group_after(index)
  }
}

// How far a visit to all the keys has got.
pub data Walk { step: Size = 0, lane: Size = 0 }

// Returns the position of the walk's next key. Groups are visited in bit-reversed order, so that
// the keys so far are always spread over the whole table. From first to last, merging them into
// another table of this size would fill up one end of it, and take quadratic time.
pub fn Slots.next_position(self, edit walk: Walk) -> Int? {
  bits = u64(@groups.size).bit_width()
  while walk.step < (1 << bits) {
    index = reverse_low_bits(walk.step, bits)
    while index < @groups.size and walk.lane < lane_count {
      at = index * lane_count + walk.lane
      walk.lane += 1
      if @slots[at] is not none { return at }
    }

    walk = Walk { step: walk.step + 1 }
    @prefetch_slots(reverse_low_bits(walk.step + walk_lookahead, bits))
  }

  none
}

fn reverse_low_bits(n: Size, bits: Int) -> Int { Int(u64(n).reverse_bits() >> (64 - bits)) }

pub fn Slots.key(self, at: Int) -> read K { @slot(at).key }
pub fn Slots.payload(self, at: Int) -> edit P { @slot(at).payload }

// Adds a key that `find` didn't find.
pub fn Slots.insert(edit self, key: K.Lookup, hash: u64, payload: P) {
  @reserve(1)
  @place(Slot { key: K.from_lookup(key), payload }, hash)
}

pub fn Slots.remove(edit self, at: Int) {
  require @slots[at] is not none

  // A search only goes past a group that has no empty slot, so such a group mustn't gain one.
  edit controls = @groups[at / lane_count]
  if controls.has_empty() {
    controls.set(at % lane_count, empty)
  } else {
    controls.set(at % lane_count, deleted)
    @deleted_count += 1
  }

  @slots[at] = none
  @size -= 1
}

// Makes sure that `more` keys can be inserted without a rebuild. A rebuild leaves room for as many
// keys again, so its cost is constant per key.
pub fn Slots.reserve(edit self, more: Size) {
  if @size + @deleted_count + more > @capacity() {
    @rebuild(max(@capacity(), @size + max(more, @size)))
  }
}

pub fn Slots.shrink_to_fit(edit self) { @rebuild(@size) }

pub fn Slots.edit_payloads(edit self, change: fn(edit P)) {
  for edit each_slot in @slots {
    if edit each_slot is some(slot) { change(edit slot.payload) }
  }
}

pub fn Slots.clear(edit self) { self = Slots.new(@seed) }

fn Slots.slot(self, at: Int) -> edit Slot<K, P> {
  edit slot = @slots[at] else panic("a position that was found holds a key")
  slot
}

fn Slots.home(self, hash: u64) -> Int { Int((hash *% @scatter).mul_high(u64(@groups.size))) }

// A group fills from its first lane, so these cover most of its keys.
fn Slots.prefetch_slots(self, index: Int) {
  for lane in [0, 2, 4] { @slots.prefetch(index * lane_count + lane) }
}

fn Slots.group_after(self, index: Int) -> Int {
  if index + 1 == @groups.size { 0 } else { index + 1 }
}

inline fn Slots.place(edit self, take slot: Slot<K, P>, hash: u64) {
  var index = @home(hash)
  loop {
    if @groups[index].vacant().first() is some(lane) {
      if @groups[index].byte(lane) == deleted { @deleted_count -= 1 }
      @groups[index].set(lane, tag_of(hash))
      @slots[index * lane_count + lane] = slot
      @size += 1
      return
    }

    index = @group_after(index)
  }
}

// Moves the keys to a new table, which has no deleted slots.
fn Slots.rebuild(edit self, capacity: Size) {
  require capacity >= @size

  before = replace(edit self, Slots.new(@seed, capacity))
  var batch = List<Slot<K, P>>()
  for each_slot in take before.slots {
    batch.push(take each_slot else continue)
    if batch.size == batch_size { @place_batch(edit batch) }
  }

  @place_batch(edit batch)
}

// Empties the batch into the table. Each stage has its own loop so that its cache misses overlap.
fn Slots.place_batch(edit self, edit batch: List<Slot<K, P>>) {
  require batch.size <= batch_size

  var hashes = [u64(0); batch_size]
  for index, slot in batch { hashes[index] = slot.key.hash(@seed) }
  for hash in hashes[..batch.size] {
    @groups.prefetch(@home(hash))
    @prefetch_slots(@home(hash))
  }

  while batch.pop() is some(slot) { @place(slot, hashes[batch.size]) }
}
