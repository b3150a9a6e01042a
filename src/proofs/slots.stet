// Why each kind of change to a slot leaves the other keys where a search finds them.

part of slots

spec fn Slots.differs_only_at(self, before: Slots<K, P>, changed: Int) -> Bool {
  @slots.size == before.slots.size
    and 0 <= changed < @slots.size
    and every at in 0..@slots.size { at == changed or identical(@slots[at], before.slots[at]) }
}

proof fn slots_are_added<K: TableKey, P: Plain>(before: Slots<K, P>, after: Slots<K, P>) {
  require has_more_empty_slots(after.slots, before.slots)
  claim every key: K { after.place_of(key) == before.place_of(key) }
}

proof fn slot_is_filled<K: TableKey, P: Plain>(
  before: Slots<K, P>,
  after: Slots<K, P>,
  at: Int,
  from: Size,
) {
  require before.is_valid_from(from), after.differs_only_at(before, at), before.slots[at] is none
  require after.seed == before.seed, after.home_count == before.home_count
  require after.multiplier == before.multiplier
  require after.slots[at] is some(slot)
    and before.place_of(slot.key) is none
    and after.is_found_at(slot, at, from)
    and after.controls == before.controls.with_item_at(at, tag_of(hash_of(slot.key, after.seed)))
  claim every key: K {
    after.place_of(key)
      == if identical(after.key_at(at), some(key)) { some(at) } else { before.place_of(key) }
  }

  claim after.is_valid_from(from)
}

proof fn slot_is_emptied<K: TableKey, P: Plain>(before: Slots<K, P>, after: Slots<K, P>, at: Int) {
  require before.has_distinct_keys(), after.differs_only_at(before, at), after.slots[at] is none
  claim every key: K {
    after.place_of(key)
      == if identical(before.key_at(at), some(key)) { none } else { before.place_of(key) }
  }

  claim after.has_distinct_keys()
}

pub proof fn payload_is_changed<K: TableKey, P: Plain>(
  before: Slots<K, P>,
  after: Slots<K, P>,
  at: Int,
) {
  require before.is_valid(), after.differs_only_at(before, at)
  require identical(after, Slots { ..before, slots: after.slots, marked: after.marked })
  require before.slots[at] is some(was)
    and after.slots[at] is some(now)
    and identical(now, Slot { ..was, payload: now.payload })
  claim after.is_valid()
  claim before.key_at(at) is some(key) and before.place_of(key) == at
  claim every key: K { after.place_of(key) == before.place_of(key) }
  claim every key: K {
    before.place_of(key) == at or identical(after.get(key), before.get(key))
  }
}

// A rebuild of `first` has reached `cut`, from the top. Each key from there up is now either in its
// new slot or waiting.
spec fn Slots.is_rebuilding(self, first: Slots<K, P>, cut: Int, waiting: [Moving<K, P>]) -> Bool {
  @seed == first.seed
    and 0 <= cut <= min(@slots.size, first.slots.size)
    and @is_valid_from(cut)
    and @has_none_deleted_from(cut)
    and (every at in 0..cut { identical(@slots[at], first.slots[at]) })
    and (every key: K {
      not (@place_of(key) is some(at) and at >= cut) or @keeps_key(first, key)
    })
    and (every key: K {
      @place_of(key) is not none or first.place_of(key) is none or is_waiting(waiting, key)
    })
    and (every moving in waiting { @place_of(moving.slot.key) is none and moving.is_from(first) })
    and every later in 0..waiting.size {
      every earlier in 0..later {
        not identical(waiting[earlier].slot.key, waiting[later].slot.key)
      }
    }
}

// The same, of a table that was valid, and the control bytes below `cut` are as they were.
spec fn Slots.has_moved_down_to(
  self,
  cut: Int,
  first: Slots<K, P>,
  waiting: [Moving<K, P>],
) -> Bool {
  first.is_valid()
    and @is_rebuilding(first, cut, waiting)
    and every at in 0..cut { @controls[at] == first.controls[at] }
}

spec fn Slots.is_empty_from(self, from: Int) -> Bool {
  every at in from..@controls.size { @controls.get(at) == empty }
}

spec fn Slots.has_none_deleted_from(self, from: Size) -> Bool {
  every at in from..@controls.size { @controls[at] == empty or @controls[at] >= 0x80 }
}

spec fn is_waiting<K: TableKey, P: Plain>(waiting: [Moving<K, P>], key: K) -> Bool {
  any turn in 0..waiting.size { identical(waiting[turn].slot.key, key) }
}

spec fn Moving.is_from(self, first: Slots<K, P>) -> Bool {
  @is_hashed_by(first.seed)
    and identical(first.get(@slot.key), some(@slot.payload))
    and @is_marked == first.is_marked(@slot.key)
}

spec fn Moving.is_hashed_by(self, seed: u64) -> Bool {
  identical(@slot.digest, digest_of(@slot.key, seed)) and @hash == hash_of(@slot.key, seed)
}

spec fn Slots.can_place(self, moving: Moving<K, P>, from: Size) -> Bool {
  @is_valid_from(from)
    and moving.is_hashed_by(@seed)
    and @place_of(moving.slot.key) is none
    and home_of(moving.hash, @multiplier, @home_count) >= from
}

spec fn Slots.has_placed(self, before: Slots<K, P>, moving: Moving<K, P>, from: Size) -> Bool {
  @is_valid_from(from)
    and @seed == before.seed
    and (@has_none_deleted_from(from) or not before.has_none_deleted_from(from))
    and @keeps_other_keys(before, moving.slot.key)
    and (every key: K {
      identical(key, moving.slot.key) or @place_of(key) == before.place_of(key)
    })
    and identical(@get(moving.slot.key), some(moving.slot.payload))
    and (@is_marked(moving.slot.key) or not moving.is_marked)
    and @slots.size >= before.slots.size
    and every at in 0..min(from, before.slots.size) {
      identical(@slots[at], before.slots[at]) and @controls.get(at) == before.controls.get(at)
    }
}

proof fn key_is_lifted<K: TableKey, P: Plain>(
  first: Slots<K, P>,
  before: Slots<K, P>,
  after: Slots<K, P>,
  cut: Int,
  lifted: Int,
  waiting: [Moving<K, P>],
  moving: Moving<K, P>,
) {
  require before.is_rebuilding(first, cut, waiting), 0 <= lifted < cut, moving.is_from(first)
  require identical(before.key_at(lifted), some(moving.slot.key))
  require identical(after, Slots { ..before, slots: after.slots }),
    after.differs_only_at(before, lifted)
  require every at in lifted..cut { after.slots[at] is none and after.controls[at] == empty }
  claim after.is_rebuilding(first, lifted, waiting + [moving])

  slot_is_emptied(before, after, lifted)
}

proof fn key_is_placed<K: TableKey, P: Plain>(
  first: Slots<K, P>,
  before: Slots<K, P>,
  after: Slots<K, P>,
  cut: Int,
  waiting: [Moving<K, P>],
  placed: Int,
  rest: [Moving<K, P>],
) {
  require before.is_rebuilding(first, cut, waiting), 0 <= placed < waiting.size
  require after.has_placed(before, waiting[placed], cut), identical(rest, waiting.without(placed))
  claim after.is_rebuilding(first, cut, rest)
}

proof fn mirroring_undoes_itself(n: Size, width: Int) {
  require 1 <= width <= 56, n < 1 << width
  claim mirrored(n, width) < 1 << 56 and mirrored(mirrored(n, width), width) == n by { cases width }
}

proof fn block_has_keys_of_step<K: TableKey, P: Plain>(
  table: Slots<K, P>,
  step: Size,
  start: Size,
  keys: u64,
) {
  spec width = table.step_width()

  require table.is_valid(), step < 1 << width, start == mirrored(step, width) * walk_block
  require every bit in 0..64 {
    has_bit(keys, bit)
      == (start + bit / 16 * 16 < min(start + walk_block, table.slots.size)
        and table.has_tag(start + bit))
  }

  claim every at: Int { has_bit(keys, at - start) == (table.step_of(at) == step) } by {
    mirroring_undoes_itself(step, width)
  }

  claim every bit in 0..64 { has_bit(keys, bit) == (table.step_of(start + bit) == step) }
}

pub proof fn walk_goes_on<K: TableKey, P: Plain>(
  before: Slots<K, P>,
  after: Slots<K, P>,
  walk: Walk,
  visited: Int,
) {
  require before.is_walked_by(walk), not before.will_visit(walk, visited)
  require after.is_valid(), after.keeps_other_places(before, visited)
  claim after.is_walked_by(walk)
  claim every at: Int { after.will_visit(walk, at) == before.will_visit(walk, at) }
  claim every key: K {
    before.place_of(key) == visited or after.place_of(key) == before.place_of(key)
  }

  claim every key: K {
    after.place_of(key) is none or after.place_of(key) == before.place_of(key)
  }
}
