// An open-addressed hash table that keeps each key and its payload in the slot itself.
//
// Each slot has a control byte. A search reads those sixteen at a time, from the key's home slot
// up, until it has seen a group with an empty one. Most keys are within a slot or two of their
// homes, so a search can fetch the right slot while it's still waiting for the control bytes.
//
// Every table starts by choosing homes in the same way, and changes to a way of its own if its keys
// crowd together.

import splitmix

import ../hashing { TableKey }
import ./bits { Cursor, SparseSet }
import ./crowding { Crowding, would_crowd }
import ./group { Group, deleted, empty, lane_count, tag_of }

part terms/slots, proofs/slots

// Keys and deleted slots number at most four for every five homes, so searches are short.
const keys_per_spare_home = 4
const min_capacity = 7

// How many slots after the last home are allocated ahead of time, for keys that overflow it.
const homes_per_extra_slot = 4
const max_extra_slots = 256

const walk_block = 32     // How many neighboring slots a walk visits at a time.
const walk_lookahead = 4  // How many blocks ahead a walk prefetches.

type Slot<K: TableKey, P> { digest: K.Digest, payload: P, key: K }

// What a search needs to know about a key, which an insertion can then use again.
pub type Probe<K: TableKey> { digest: K.Digest, is_whole: Bool, hash: u64 }

pub type Slots<K: TableKey, P: Plain> {
  // Searches don't wrap around. Keys that overflow the last home go in extra slots after it.
  slots: List<Slot<K, P>?> = [],

  // A byte for each slot, and then an empty group that ends any search. A new table has none.
  controls: List<u8> = [],
  home_count: Size = 0,
  multiplier: u64 = splitmix.increment,  // An odd number, which decides each hash's home.
  crowding: Crowding = Crowding.new(),
  pub readonly capacity: Size = 0,  // How many keys the table can hold without growing.
  pub readonly size: Size = 0,
  room: Size = 0,  // How many more of the empty slots may be filled.
  pub readonly marked: SparseSet = SparseSet.new(),
  pub readonly seed: u64,
}

pub fn Slots.new(seed: u64) -> Slots<K, P> {
  claim result.is_valid() and every key: K { result.place_of(key) is none }

  Slots { seed }
}

pub inline fn Slots.probe(self, key: K.Lookup) -> Probe<K> {
  claim if is_sound_key<K>() { @is_probe_for(K.from_lookup(key), result) }

  digest = K.digest_of_text(K.text_to_digest(key), @seed)
  hash = K.hash_of_digest(digest, @seed) else K.hash_lookup(key, @seed)
  Probe { digest, is_whole: K.is_whole_digest(digest), hash }
}

// Returns the position of the key's slot, which is good until the table is next rebuilt.
//
// In a large table, the processor overlaps as many searches as it has room for their instructions.
// So each one that's added here costs about 1% of a lookup, though the time goes on cache misses.
pub inline fn Slots.find(self, key: K.Lookup, probe: Probe<K>) -> Int? {
  spec can_search = is_sound_key<K>() and @is_valid() and @is_probe_for(K.from_lookup(key), probe)
  spec wanted = @place_of(K.from_lookup(key))

  claim if can_search { result == wanted }

  var start = @home(probe.hash)
  @slots.prefetch(start)

  // A key that's there has its tag, and no empty slot would end the search before its group.
  prove if can_search and wanted is some(at) {
    @slots[at] is some(slot) and @is_found_at(slot, at, 0)
  }

  while start <= @controls.size - lane_count {
    invariant if can_search and wanted is some(at) { @home(probe.hash) <= start <= at }

    controls = Group.at(@controls, start)
    var lanes = controls.matching(tag_of(probe.hash))
    while not lanes.is_empty() {
      invariant if can_search and wanted is some(place) and place < start + lane_count {
        lanes.includes(place - start)
      }

      at = start + lanes.first()
      if @slots[at] is some(slot) and slot.holds(key, probe) { return at }
      lanes = lanes.without_first()
    }

    if controls.has_empty() { break }
    start += lane_count
  }

  none
}

pub inline fn Slots.is_filled(self, at: Int) -> Bool { @slots[at] is not none }
pub inline fn Slots.key(self, at: Int) -> read K { @slot(at).key }
pub inline fn Slots.payload(self, at: Int) -> edit P { @slot(at).payload }

// Adds a key that `find` didn't find, and returns its position.
pub inline fn Slots.insert(edit self, key: K.Lookup, probe: Probe<K>, payload: P) -> ignorable Int {
  spec added = K.from_lookup(key)
  spec is_new = (old self).is_valid()
    and (old self).is_probe_for(added, probe)
    and (old self).place_of(added) is none

  claim @size == old @size + 1
  claim if is_new { @is_valid() }
  claim if is_new { @keeps_other_keys(old self, added) }
  claim if is_new {
    @place_of(added) == result and identical(@get(added), some(payload))
  }

  if @crowding.is_past_limit { @rearrange() }
  @reserve(1)
  home = @home(probe.hash)
  at = @vacancy(home)
  @crowding.count(at - home, @size)
  spec before = self
  @room -= Int(@controls[at] == empty)
  @controls[at] = tag_of(probe.hash)
  @slots[at] = Slot { digest: probe.digest, payload, key: K.from_lookup(key) }
  @size += 1
  proof if is_new { slot_is_filled(before, self, at, 0) }
  at
}

// No other key moves, so the order of a walk stays the same.
pub fn Slots.remove(edit self, at: Int) {
  require @slots[at] is not none
  claim @size == old @size - 1
  claim if (old self).is_valid() { @is_valid() }
  claim if (old self).is_valid() and (old self).key_at(at) is some(key) {
    @place_of(key) is none and @keeps_other_keys(old self, key)
  }

  can_be_empty = not @is_in_full_group(at)
  @controls[at] = if can_be_empty { empty } else { deleted }
  @room += Int(can_be_empty)
  @slots[at] = none
  @size -= 1
}

// A search only goes past a group that has no empty slot, so such a group mustn't gain one.
inline fn Slots.is_in_full_group(self, at: Int) -> Bool {
  claim every home: Size {
    every end: Size {
      if home <= at <= end and end - home >= lane_count and has_no_gap(@controls, home, end) {
        result
      }
    }
  }

  after = Group.at(@controls, at).matching(empty).count_before()
  before = if at < lane_count {
    at
  } else {
    Group.at(@controls, at - lane_count).matching(empty).count_after()
  }

  prove before >= lane_count or before == at or @controls[at - before - 1] == empty
  before + after >= lane_count
}

// Makes sure that `more` keys can be inserted without a rebuild.
pub inline fn Slots.reserve(edit self, more: Size) {
  claim @room >= more
  claim if (old self).is_valid() { @is_valid() and @keeps_keys(old self) }

  // After a rebuild, the same request can't cause another until half as many keys again are added.
  claim if more <= old @room { identical(self, old self) } else { @room - more + 1 >= @size / 2 }

  if more > @room {
    spare = max(@size / 2 - 1, 0)
    @rebuild(max(max(@capacity, min_capacity), @size + more + spare), @multiplier)
  }
}

pub fn Slots.shrink_to_fit(edit self) {
  claim if (old self).is_valid() { @is_valid() and @keeps_keys(old self) }

  // Keys that had room enough in a large table may crowd a smaller one. Unlike `rearrange`, this
  // leaves `crowding` alone. It costs no extra rebuild, so there's no reason to raise the limit,
  // and a table that's often shrunk would stop noticing crowds if it did.
  is_crowded = @size > 0 and would_crowd(@controls, share: F64(@size) / F64(@capacity))
  @rebuild(@size, if is_crowded { @next_multiplier() } else { @multiplier }, is_shrink: true)
  @slots.shrink_to_fit()
  @controls.shrink_to_fit()
}

// Adds a key's position to `marked`. The mark moves with the key, and can outlast it.
pub inline fn Slots.mark(edit self, at: Int) { @marked.add(at) }

pub inline fn Slots.unmark(edit self, at: Int, cursor: Cursor) { @marked.remove(at, cursor) }

pub fn Slots.clear(edit self) {
  claim @is_valid() and every key: K { @place_of(key) is none }
  claim @seed == old @seed

  self = Slots.new(@seed)
}

// How far a pass over all the keys has got. Each visit and each sweep of the map is one walk.
// `left` has a bit for each of the block's remaining keys.
pub data Walk { step: Size = 0, block_start: Size = 0, left: u64 = 0 }

// Returns the position of the walk's next key. Blocks are visited in bit-reversed order, so that
// the keys so far are always spread over the whole range of hashes. From first to last, adding them
// to another table would fill up one end of it, and it would have to give all its keys new homes.
pub inline fn Slots.next_position(self, edit walk: Walk) -> Int? {
  spec was_ours = @is_walked_by(old walk)

  claim if was_ours { @is_walked_by(walk) }
  claim if was_ours and result is some(at) { @will_visit(old walk, at) }
  claim every at: Int {
    if was_ours {
      @will_visit(walk, at) == (@will_visit(old walk, at) and result != at)
    }
  }

  claim every at: Int {
    if was_ours and result is none { not @will_visit(walk, at) }
  }

  if walk.left == 0 { walk = try @next_block(walk.step) }
  walk.block_start + bits.take_lowest(edit walk.left)
}

// Goes on to the next block that has any keys.
fn Slots.next_block(self, first_step: Size) -> Walk? {
  claim if @is_valid() and result is some(walk) { walk.left != 0 and @is_walked_by(walk) }
  claim every at: Int {
    if @is_valid() and @step_of(at) is some(step) {
      (step >= first_step) == (result is some(walk) and @will_visit(walk, at))
    }
  }

  width = @step_width()
  for step in first_step..1 << width {
    invariant every at: Int {
      if @is_valid() and @step_of(at) is some(its_step) { not (first_step <= its_step < step) }
    }

    @prefetch_block(reverse_low_bits(step + walk_lookahead, width) * walk_block)
    block_start = reverse_low_bits(step, width) * walk_block
    left = @keys_between(block_start, min(block_start + walk_block, @slots.size))
    proof if @is_valid() { block_has_keys_of_step(self, step, block_start, left) }
    if left != 0 { return Walk { step: step + 1, block_start, left } }
  }

  none
}

inline fn Slots.prefetch_block(self, start: Int) {
  @controls.prefetch(start)
  for at in start..min(start + walk_block, @slots.size) { @slots.prefetch(at) }
}

// How many bits it takes to number the steps of a walk.
inline fn Slots.step_width(self) -> Int {
  claim 1 <= result <= 56 and @slots.size / walk_block < 1 << result

  u64(@slots.size / walk_block + 1).bit_width()
}

fn reverse_low_bits(n: Size, width: Int) -> Int {
  require 1 <= width <= 56
  claim never panics

  Int(u64(n).reverse_bits() >> (64 - width))
}

// A bit for each slot from `start` that holds a key. `end` is the end of a group or of the table.
inline fn Slots.keys_between(self, start: Int, end: Int) -> u64 {
  claim every bit in 0..64 {
    has_bit(result, bit) == (start + bit / 16 * 16 < end and @has_tag(start + bit))
  }

  var keys: u64 = 0, at = start
  while at < end {
    invariant at >= start and (at - start) % 16 == 0 and (at == start or at - 16 < end)

    keys = Group.at(@controls, at).occupied().added_to(keys, at - start)
    at += lane_count
  }

  keys
}

inline fn Slot.holds(self, key: K.Lookup, probe: Probe<K>) -> Bool {
  claim every seed: u64 {
    if is_sound_key<K>()
        and identical(@digest, digest_of(@key, seed))
        and probe.is_for(K.from_lookup(key), seed) {
      result == (@key == K.from_lookup(key))
    }
  }

  @digest == probe.digest and (probe.is_whole or @key.matches(key))
}

inline fn Slot.hash(self, seed: u64) -> u64 {
  claim if identical(@digest, digest_of(@key, seed)) { result == hash_of(@key, seed) }

  K.hash_of_digest(@digest, seed) else @key.hash_stored(seed)
}

inline fn Slots.slot(self, at: Int) -> edit Slot<K, P> {
  edit slot = @slots[at] else panic("a position that was found holds a key")
  slot
}

// The multiplier makes the top bits depend on all of a hash that a caller may have written. Homes
// are in the same order in a table of any size, so growth goes through memory in order.
inline fn Slots.home(self, hash: u64) -> Int {
  claim result == home_of(hash, @multiplier, @home_count)

  Int((hash *% @multiplier).mul_high(u64(@home_count)))
}

// The first slot from `home` up that has no key. It's added if all of them have one.
inline fn Slots.vacancy(edit self, home: Int) -> Int {
  claim home <= result < @controls.size and @controls[result] < 0x80
  claim every at in home..result { @has_tag(at) }
  claim @extends(old self)
  claim every key: K { @place_of(key) == (old self).place_of(key) }
  claim every from: Size {
    if (old self).is_valid_from(from) { @is_valid_from(from) }
  }

  var start = home
  loop {
    vacant = Group.at(@controls, start).vacant()
    if not vacant.is_empty() {
      at = start + vacant.first()
      if at == @slots.size { @add_slot() }
      return at
    }

    start += lane_count
  }
}

fn Slots.add_slot(edit self) {
  @slots.push(none)
  @controls.push(empty)
}

// Gives every key a new home, which has nothing to do with its homes in other tables.
fn Slots.rearrange(edit self) {
  claim if (old self).is_valid() { @is_valid() and @keeps_keys(old self) }

  @rebuild(@capacity, @next_multiplier())
  @crowding.start_again()
}

// It's made from all the keys, so that it's the same on every run, but not in other tables.
fn Slots.next_multiplier(self) -> u64 {
  var sum = @multiplier
  for entry in @slots {
    if entry is some(slot) { sum +%= splitmix.mix(slot.hash(@seed)) }
  }

  splitmix.mix(sum) | 1
}

// Moves each key to its home in a table for `capacity` keys, which has no deleted slots. It works
// in place, so that growing doesn't need the memory for two tables.
fn Slots.rebuild(edit self, capacity: Size, multiplier: u64, is_shrink: Bool = false) {
  require capacity >= @size
  claim if (old self).is_valid() { @is_valid() and @keeps_keys(old self) }

  old_size = @slots.size
  @multiplier = multiplier
  @set_capacity(capacity)

  // A shrink needs no more slots, but nearly every key has to wait for its new one. The README's
  // limit on its memory counts on this one allocation.
  var waiting = List<Moving<K, P>>()
  if is_shrink { waiting.reserve_exact(@size) } else { @allocate_slots() }

  @add_homes()
  proof if (old self).is_valid() { slots_are_added(old self, self) }
  @move_keys(old_size, waiting, proof_only(old self))
  @drop_extra_slots()
}

inline fn Slots.set_capacity(edit self, capacity: Size) {
  @capacity = capacity
  @home_count = capacity + capacity.ceil_div(keys_per_spare_home)
  @room = capacity - @size
}

// It allows for some overflow, or else the first extra slot would double the allocations.
inline fn Slots.allocate_slots(edit self) {
  slot_count = @home_count + min(@home_count / homes_per_extra_slot, max_extra_slots)
  @slots.reserve_exact(slot_count - @slots.size)
  @controls.reserve_exact(slot_count + lane_count - @controls.size)
}

// Adds an empty slot for each home that has none.
inline fn Slots.add_homes(edit self) {
  for _ in @slots.size..@home_count { @slots.push(none) }  // `grow_to` would make a second list.
  @controls.grow_to(@home_count + lane_count, empty)
}

// Moves the keys in the first `old_size` slots to their new homes. It goes from the top down, and
// a key has to wait if its new home hasn't been cleared yet. `first` is the table before a rebuild.
inline fn Slots.move_keys(
  edit self,
  old_size: Size,
  take waiting: List<Moving<K, P>>,
  first: ProofOnly<Slots<K, P>>,
) {
  spec can_move = (old self).has_moved_down_to(old_size, first, old waiting)
    and (old self).is_empty_from(old_size)
    and identical(old @marked, first.marked)

  claim if can_move { @is_rebuilding(first, 0, []) }

  marked = replace(edit @marked, SparseSet.new())
  for block in reverse 0..old_size.ceil_div(64) {
    spec unmoved = min(block * 64, old_size)

    invariant if can_move { @has_moved_down_to(unmoved, first, waiting) }
    invariant if can_move and unmoved == old_size { @is_empty_from(old_size) }

    start = block * 64
    @move_block(start, min(start + 64, old_size), marked, edit waiting, first)
  }

  spec all = waiting
  for done, moving in take waiting {
    invariant if can_move { @is_rebuilding(first, 0, all[done..]) }

    @place(moving)
  }
}

// Clears up to 64 slots, and puts each of their keys either in its new slot or in `waiting`.
inline fn Slots.move_block(
  edit self,
  start: Int,
  end: Int,
  marked: SparseSet,
  edit waiting: List<Moving<K, P>>,
  first: ProofOnly<Slots<K, P>>,
) {
  spec can_move = (old self).has_moved_down_to(end, first, old waiting)
    and 0 <= start <= end <= start + 64
    and (end == start + 64 or (old self).is_empty_from(end))
    and identical(marked, first.marked)

  claim if can_move { @has_moved_down_to(start, first, waiting) }

  var left = @keys_between(start, end)
  @controls[start..end].fill(empty)
  spec var cut = end
  while left != 0 {
    invariant if can_move { start <= cut <= end and @is_rebuilding(first, cut, waiting) }

    invariant if can_move {
      every at in 0..cut {
        @controls[at] == if at < start { first.controls[at] } else { empty }
      }
    }

    invariant if can_move {
      every bit in 0..64 {
        has_bit(left, bit) == (start + bit < cut and first.slots[start + bit] is not none)
      }
    }

    spec before = self
    at = start + bits.take_highest(edit left)
    slot = @slots[at].take() else panic("a slot with a tag holds a key")
    moving = Moving { hash: slot.hash(@seed), is_marked: marked.has(at), slot }
    proof if can_move { key_is_lifted(first, before, self, cut, at, waiting, moving) }

    spec cut = at
    spec lifted = self
    spec all = waiting + [moving]
    if @home(moving.hash) >= at {
      @place(moving)
      proof if can_move {
        key_is_placed(first, lifted, self, at, all, waiting.size, waiting)
      }
    } else {
      waiting.push(moving)
    }
  }
}

inline fn Slots.drop_extra_slots(edit self) {
  claim if (old self).is_valid() and (old self).has_none_deleted_from(0) {
    @is_valid() and @keeps_keys(old self)
  }

  while @slots.size > @home_count and @slots[@slots.size - 1] is none {
    invariant has_more_empty_slots(old @slots, @slots)

    @slots.pop()
  }

  @controls.truncate(@slots.size + lane_count)
}

type Moving<K: TableKey, P: Plain> { slot: Slot<K, P>, hash: u64, is_marked: Bool }

inline fn Slots.place(edit self, take moving: Moving<K, P>) {
  claim every from: Size {
    if (old self).can_place(moving, from) { @has_placed(old self, moving, from) }
  }

  at = @vacancy(@home(moving.hash))
  @controls[at] = tag_of(moving.hash)
  if moving.is_marked { @mark(at) }
  @slots[at] = take moving.slot
}
