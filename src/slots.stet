// An open-addressed hash table that keeps each key and its payload in the slot itself.
//
// Each slot has a control byte. A search reads those sixteen at a time, from the key's home slot
// up, until it has seen a group with an empty one. Most keys are within a slot or two of their
// homes, so a search can fetch the right slot while it's still waiting for the control bytes.

import splitmix

import ../hashing { TableKey }
import ./bits { SparseSet, Sweep }
import ./group { Group, deleted, empty, lane_count, tag_of }

// Keys and deleted slots number at most four for every five homes, so searches are short.
const keys_per_spare_home = 4
const min_capacity = 7

const walk_block = 32     // How many neighboring slots a walk visits at a time.
const walk_lookahead = 4  // How many blocks ahead a walk prefetches.

type Slot<K: TableKey, P> { digest: K.Digest, payload: P, key: K }

// What a search needs to know about a key, which an insertion can then use again.
pub type Probe<K: TableKey> { digest: K.Digest, is_whole: Bool, hash: u64 }

pub type Slots<K: TableKey, P: Plain> {
  // Searches don't wrap around. Keys that overflow the last home go in extra slots after it.
  slots: List<Slot<K, P>?> = [],

  // A byte for each slot, and then an empty group that ends any search. A new table has none.
  controls: List<u8> = [],
  home_count: Size = 0,
  pub readonly capacity: Size = 0,  // How many keys the table can hold without growing.
  pub readonly size: Size = 0,
  room: Size = 0,  // How many more of the empty slots may be filled.
  pub readonly marked: SparseSet = SparseSet.new(),
  seed: u64,
}

pub fn Slots.new(seed: u64) -> Slots<K, P> { Slots { seed } }

pub inline fn Slots.probe(self, key: K.Lookup) -> Probe<K> {
  digest = K.digest_of_text(K.text_to_digest(key), @seed)
  hash = K.hash_of_digest(digest, @seed) else spread(K.hash_lookup(key, @seed))
  Probe { digest, is_whole: K.is_whole_digest(digest), hash }
}

// Returns the position of the key's slot, which is good until the table is next rebuilt.
//
// In a large table, the processor overlaps as many searches as it has room for their instructions.
// So each one that's added here costs about 1% of a lookup, though the time goes on cache misses.
pub inline fn Slots.find(self, key: K.Lookup, probe: Probe<K>) -> Int? {
  var start = @home(probe.hash)
  @slots.prefetch(start)
  while start <= @controls.size - lane_count {
    controls = Group.at(@controls, start)
    var lanes = controls.matching(tag_of(probe.hash))
    while not lanes.is_empty() {
      at = start + lanes.first()
      if @slots[at] is some(slot) and slot.holds(key, probe) { return at }
      lanes = lanes.without_first()
    }

    if controls.has_empty() { break }
    start += lane_count
  }

  none
}

pub inline fn Slots.is_filled(self, at: Int) -> Bool { @slots[at] is not none }
pub inline fn Slots.key(self, at: Int) -> read K { @slot(at).key }
pub inline fn Slots.payload(self, at: Int) -> edit P { @slot(at).payload }

// Adds a key that `find` didn't find, and returns its position.
pub inline fn Slots.insert(edit self, key: K.Lookup, probe: Probe<K>, payload: P) -> ignorable Int {
  @reserve(1)
  at = @vacancy(@home(probe.hash))
  @room -= Int(@controls[at] == empty)
  @controls[at] = tag_of(probe.hash)
  @slots[at] = Slot { digest: probe.digest, payload, key: K.from_lookup(key) }
  @size += 1
  at
}

// No other key moves, so the order of a walk stays the same.
pub fn Slots.remove(edit self, at: Int) {
  require @slots[at] is not none

  // A search only goes past a group that has no empty slot, so such a group mustn't gain one.
  after = Group.at(@controls, at).matching(empty).count_before()
  before = if at < lane_count {
    at
  } else {
    Group.at(@controls, at - lane_count).matching(empty).count_after()
  }

  can_be_empty = before + after < lane_count
  @controls[at] = if can_be_empty { empty } else { deleted }
  @room += Int(can_be_empty)
  @slots[at] = none
  @size -= 1
}

// Makes sure that `more` keys can be inserted without a rebuild. A rebuild leaves room for half as
// many keys again, so its cost is constant per key.
pub inline fn Slots.reserve(edit self, more: Size) {
  if more > @room {
    @rebuild(max(max(@capacity, min_capacity), @size + max(more, @size / 2)))
  }
}

pub fn Slots.shrink_to_fit(edit self) {
  @rebuild(@size)
  @slots.shrink_to_fit()
  @controls.shrink_to_fit()
}

// Adds a key's position to `marked`. The mark moves with the key, and can outlast it.
pub inline fn Slots.mark(edit self, at: Int) { @marked.add(at) }

pub inline fn Slots.unmark(edit self, at: Int, sweep: Sweep) { @marked.remove(at, sweep) }

pub fn Slots.clear(edit self) { self = Slots.new(@seed) }

// How far a visit to all the keys has got. `left` has a bit for each of the block's remaining keys.
pub data Walk { step: Size = 0, block_start: Size = 0, left: u64 = 0 }

// Returns the position of the walk's next key. Blocks are visited in bit-reversed order, so that
// the keys so far are always spread over the whole range of hashes. From first to last, adding them
// to another table would fill up one end of it, and take quadratic time.
pub inline fn Slots.next_position(self, edit walk: Walk) -> Int? {
  if walk.left == 0 { walk = try @next_block(walk.step) }
  at = walk.block_start + walk.left.trailing_zeros()
  walk.left &= walk.left - 1
  at
}

// Goes on to the next block that has any keys.
fn Slots.next_block(self, first_step: Size) -> Walk? {
  bits = u64(@slots.size / walk_block + 1).bit_width()
  for step in first_step..1 << bits {
    ahead = reverse_low_bits(step + walk_lookahead, bits) * walk_block
    @controls.prefetch(ahead)
    for at in ahead..min(ahead + walk_block, @slots.size) { @slots.prefetch(at) }

    block_start = reverse_low_bits(step, bits) * walk_block
    left = @keys_between(block_start, min(block_start + walk_block, @slots.size))
    if left != 0 { return Walk { step: step + 1, block_start, left } }
  }

  none
}

fn reverse_low_bits(n: Size, bits: Int) -> Int { Int(u64(n).reverse_bits() >> (64 - bits)) }

// A bit for each slot from `start` that holds a key. `end` is the end of a group or of the table.
inline fn Slots.keys_between(self, start: Int, end: Int) -> u64 {
  var bits: u64 = 0
  for at in start..end by lane_count {
    bits |= Group.at(@controls, at).occupied().bits << (at - start)
  }

  bits
}

inline fn Slot.holds(self, key: K.Lookup, probe: Probe<K>) -> Bool {
  @digest == probe.digest and (probe.is_whole or @key.matches(key))
}

inline fn Slot.hash(self, seed: u64) -> u64 {
  K.hash_of_digest(@digest, seed) else spread(@key.hash(seed))
}

inline fn Slots.slot(self, at: Int) -> edit Slot<K, P> {
  edit slot = @slots[at] else panic("a position that was found holds a key")
  slot
}

// Makes the top bits, which choose a home, depend on all of a hash that a caller may have written.
inline fn spread(hash: u64) -> u64 { hash *% splitmix.increment }

// Homes are in the same order in a table of any size, so a rebuild goes through memory in order.
inline fn Slots.home(self, hash: u64) -> Int { Int(hash.mul_high(u64(@home_count))) }

// The first slot from `home` up that has no key. It's added if all of them have one.
inline fn Slots.vacancy(edit self, home: Int) -> Int {
  var start = home
  loop {
    vacant = Group.at(@controls, start).vacant()
    if not vacant.is_empty() {
      at = start + vacant.first()
      if at == @slots.size { @add_slot() }
      return at
    }

    start += lane_count
  }
}

fn Slots.add_slot(edit self) {
  @slots.push(none)
  @controls.push(empty)
}

// Moves each key to its home in a table for `capacity` keys, which has no deleted slots. It works
// in place, so that growing doesn't need the memory for two tables.
fn Slots.rebuild(edit self, capacity: Size) {
  require capacity >= @size

  old_size = @slots.size
  @capacity = capacity
  @home_count = capacity + capacity.ceil_div(keys_per_spare_home)
  @room = capacity - @size

  // The allocations allow for some overflow, or else the first extra slot would double them.
  allocated = @home_count + min(@home_count / 4, 256)
  @slots.reserve_exact(allocated - old_size)
  @controls.reserve_exact(allocated + lane_count - @controls.size)
  for _ in old_size..@home_count { @slots.push(none) }  // `grow_to` would make a second list.
  @controls.grow_to(@home_count + lane_count, empty)

  // It goes from the top down. A key has to wait if its new home hasn't been cleared yet.
  var waiting = List<Moving<K, P>>()
  marked = replace(edit @marked, SparseSet.new())
  for block in reverse 0..old_size.ceil_div(64) {
    start = block * 64
    end = min(start + 64, old_size)
    var left = @keys_between(start, end)
    @controls[start..end].fill(empty)
    while left != 0 {
      lane = left.bit_width() - 1
      left ^= u64(1) << lane
      slot = @slots[start + lane].take() else panic("a slot with a tag holds a key")
      moving = Moving { hash: slot.hash(@seed), is_marked: marked.has(start + lane), slot }
      if @home(moving.hash) >= start + lane { @place(moving) } else { waiting.push(moving) }
    }
  }

  for moving in take waiting { @place(moving) }
  while @slots.size > @home_count and @slots[@slots.size - 1] is none { @slots.pop() }
  @controls.truncate(@slots.size + lane_count)
}

type Moving<K: TableKey, P> { slot: Slot<K, P>, hash: u64, is_marked: Bool }

inline fn Slots.place(edit self, take moving: Moving<K, P>) {
  at = @vacancy(@home(moving.hash))
  @controls[at] = tag_of(moving.hash)
  if moving.is_marked { @mark(at) }
  @slots[at] = take moving.slot
}
