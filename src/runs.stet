// Many lists in one shared array, each in a run of neighboring cells.
//
// A run's cells are its values and then some spare room. Cells that belong to no run are wasted. A
// bit for each cell says whether a run owns it, so a run can see the gap that follows it.
//
// Callers keep each list's Run, which for most lists says where it is, with no record to look up.
// So after a compaction they have to pass each of their Runs to `follow`.

import ./bits { RangeSet, Ranks }
import ./questions { answers, are_about, replace_values, turn_into }

part terms/runs, proofs/runs

pub type Percent = Int where 0 <= it <= 100

// It's small enough to share a slot's eight bytes with a lone u32. A run whose numbers don't fit
// has a record.
pub type Run = short(start: u32, size: u8, capacity: u8) | recorded(id: u32)

pub data Extent { start: Size, size: Size, capacity: Size }

fn Extent.end(self) -> Size { @start + @capacity }

pub type Runs<V: Plain> {
  cells: List<V> = [],
  owned: RangeSet = RangeSet.new(),
  owned_count: Size = 0,  // The sum of the runs' capacities.
  last_end: Size = 0,     // Where the last run ends.
  records: List<Extent> = [],
  free_ids: List<u32> = [],
  pub readonly max_waste_percent: Percent,
  pub readonly compactions: Size = 0,
  peak: Size = 0,  // The most cells that a compaction has met since memory was last freed.
}

// The capacity that a run is given when it's resized. It grows by a proportion so that relocations
// take constant time per value.
fn capacity_for(size: Size) -> Int {
  claim size <= result <= 2 * size

  size + size / 2
}

pub fn Runs.new(max_waste_percent: Percent) -> Runs<V> {
  claim result.is_valid() and every cell: Int { not result.owns(cell) }

  Runs { max_waste_percent }
}

pub fn Runs.set_max_waste_percent(edit self, percent: Percent) { @max_waste_percent = percent }

pub fn Runs.cell_count(self) -> Size { @cells.size }
pub fn Runs.wasted(self) -> Size { @cells.size - @owned_count }

pub inline fn Runs.values(self, run: Run) -> [V] {
  from self
  claim identical(result, @list(run))

  extent = @extent(run)
  @cells[extent.start..extent.start + extent.size]
}

// Starts a run after all the others.
pub fn Runs.open(edit self, first: V, rest: [V]) -> Run {
  claim if (old self).is_valid() {
    @replaces(old self, no_run, result)
      and @holds(result)
      and @is_half_full(result)
      and identical(@list(result), [first] + rest)
  }

  size = 1 + rest.size
  extent = Extent { start: @last_end, size, capacity: capacity_for(size) }
  @own(extent.start, extent.end(), first)
  @cells[extent.start] = first
  @cells[extent.start + 1..extent.start + size].copy_from(rest)
  @run_for(extent)
}

// Adds a value if the run has spare room, and otherwise returns false.
pub inline fn Runs.push_if_room(edit self, edit run: Run, value: V) -> Bool {
  claim if result and (old self).is_valid() and (old self).holds(old run) {
    @replaces(old self, old run, run)
      and @holds(run)
      and identical(@list(run), (old self).list(old run) + [value])
  }

  claim @place(run).start == (old self).place(old run).start
  claim @place(run).capacity == (old self).place(old run).capacity
  claim result or (identical(self, old self) and run == old run)

  match edit run {
    :short(start, size, capacity) => {
      if size >= capacity { return false }
      @cells[Int(start) + size] = value
      size += 1
    }
    :recorded(id) => {
      edit extent = @records[id]
      if extent.size >= extent.capacity { return false }
      @cells[extent.start + extent.size] = value
      extent.size += 1
    }
  }

  true
}

pub fn Runs.extend(edit self, edit run: Run, values: [V]) {
  spec was_held = (old self).is_valid() and (old self).holds(old run)

  claim if was_held { @replaces(old self, old run, run) and @holds(run) }
  claim if was_held { identical(@list(run), (old self).list(old run) + values) }
  claim if was_held and (old self).is_half_full(old run) { @is_half_full(run) }
  claim if was_held and (old self).has_room(old run, values.size) {
    @place(run).start == (old self).place(old run).start and @adds_no_waste(old self)
  }

  var extent = @extent(run)
  size = extent.size + values.size
  if size > extent.capacity { @make_room(edit extent, size) }
  @cells[extent.start + extent.size..extent.start + size].copy_from(values)
  extent.size = size
  @update(edit run, extent)
}

// Removes a value by moving the shorter side of the run over it, so either end takes constant time.
// Follow it with `keep_half_full` or `close`.
pub fn Runs.remove_at(edit self, edit run: Run, index: Int) {
  spec was_held = (old self).is_valid() and (old self).holds(old run)

  require 0 <= index < @values(run).size
  claim if was_held { @replaces(old self, old run, run) and @holds(run) }
  claim if was_held {
    identical(@list(run), (old self).list(old run).without(index))
  }

  var extent = @extent(run)
  after = extent.size - 1 - index
  if index < after {
    @cells.copy_items(extent.start, extent.start + 1, index)
    @abandon(extent.start, extent.start + 1)
    extent.start += 1
    extent.capacity -= 1
  } else {
    @cells.copy_items(extent.start + index + 1, extent.start + index, after)
  }

  extent.size -= 1
  @update(edit run, extent)
}

// Returns how many values it removed. Follow it with `keep_half_full` or `close`.
pub fn Runs.retain(edit self, edit run: Run, keep: fn(V) -> Bool) -> Size {
  spec was_held = (old self).is_valid() and (old self).holds(old run)
  spec all = (old self).list(old run)

  claim if was_held { @replaces(old self, old run, run) and @holds(run) }
  claim if was_held { result == all.size - @list(run).size }
  claim if was_held { identical(@list(run), all.filter(keep)) }

  @shorten(edit run, (edit values) => move_to_front(edit values, keep))
}

// Returns how many values passed the test.
//
// `replace_values` has a loop like this one. That one has to ask through `ask_about_value`, whose
// calls a sweep's claims count, and it branches on each answer. This one has no branch to
// mispredict, and its claim is in terms of `keep` itself.
inline fn move_to_front<V: Plain>(edit values: [V], keep: fn(V) -> Bool) -> Size {
  claim result <= values.size
  claim identical(values[..result], (old values).filter(keep))

  var kept = 0
  for index in 0..values.size {
    invariant 0 <= kept <= index and identical(values[index..], (old values)[index..])
    invariant identical(values[..kept], (old values)[..index].filter(keep))

    value = values[index]
    values[kept] = value
    kept += Int(keep(value))
  }

  kept
}

// Puts each value's answer in its place, and returns how many it removed because they had none.
// Follow it with `keep_half_full` or `close`.
pub inline fn Runs.rewrite<V: Plain, K: Owned + Copy>(
  edit self,
  edit run: Run,
  key: K,
  answer: fn(K, V) -> V?,
) -> Size {
  spec was_held = (old self).is_valid() and (old self).holds(old run)
  spec all = (old self).list(old run)

  claim if was_held { @replaces(old self, old run, run) and @holds(run) }
  claim if was_held { result == all.size - @list(run).size }
  claim @owned_count == old @owned_count and @cells.size == old @cells.size
  claim @place(run).capacity == (old self).place(old run).capacity
  claim are_about(answers<K, V>(), key) except [answer]
  claim if was_held { turn_into(answers<K, V>(), all, @list(run)) } except [answer]

  @shorten(edit run, (edit values) => replace_values(key, edit values, answer))
}

// `pack` puts the values that stay at the run's front, and says how many there are. This drops
// the rest, and returns their count.
inline fn Runs.shorten(edit self, edit run: Run, pack: fn(edit [V]) -> Size) -> Size {
  extent = @extent(run)
  kept = pack(edit @cells[extent.start..extent.start + extent.size])
  @update(edit run, Extent { ..extent, size: kept })
  extent.size - kept
}

// Gives up some of a run's spare room, if it's less than half full. An empty run is closed instead.
pub fn Runs.keep_half_full(edit self, edit run: Run) {
  require not @values(run).is_empty()
  claim if (old self).is_valid() and (old self).holds(old run) {
    @replaces(old self, old run, run)
      and @holds(run)
      and @is_half_full(run)
      and identical(@list(run), (old self).list(old run))
  }

  extent = @extent(run)
  if extent.capacity <= 2 * extent.size { return }
  smaller = Extent { ..extent, capacity: capacity_for(extent.size) }
  @abandon(smaller.end(), extent.end())
  @update(edit run, smaller)
}

// Gives up all of a run's spare room, and returns how many cells that was. It also frees a record
// that the run no longer needs, or else `shrink_to_fit` would keep room for it.
pub fn Runs.trim(edit self, edit run: Run) -> Size {
  spec was_held = (old self).is_valid() and (old self).holds(old run)

  require not @values(run).is_empty()
  claim if was_held { @replaces(old self, old run, run) and @holds(run) }
  claim if was_held { identical(@list(run), (old self).list(old run)) }
  claim @place(run).capacity == @place(run).size == (old self).place(old run).size
  claim @owned_count == old @owned_count - result and @cells.size == old @cells.size

  extent = @extent(run)
  trimmed = Extent { ..extent, capacity: extent.size }
  if trimmed.end() < extent.end() { @abandon(trimmed.end(), extent.end()) }
  if run is :recorded(id) { @free_ids.push(id) }
  run = @run_for(trimmed)
  extent.capacity - extent.size
}

// Abandons a run's cells, and frees its record.
pub fn Runs.close(edit self, run: Run) {
  claim if (old self).is_valid() and (old self).holds(run) { @replaces(old self, run, no_run) }

  extent = @extent(run)
  @abandon(extent.start, extent.end())
  if run is :recorded(id) { @free_ids.push(id) }
}

// Where the cells went in a compaction.
pub type Moves { ranks: Ranks, owned: ProofOnly<RangeSet> }
  claim @ranks.are_of(@owned)

// Returns none if it didn't compact. Unless it `may_copy`, it keeps any memory that it could only
// free by copying the runs to a smaller array.
pub inline fn Runs.compact_if_due(edit self, may_copy: Bool = true) -> Moves? {
  // At or under the threshold, nothing changes.
  claim if 100 * old @owned_count >= (100 - old @max_waste_percent) * old @cells.size {
    result is none and identical(self, old self)
  } else {
    result is not none and @compactions == old @compactions + 1
  }

  claim if (old self).is_valid() and result is some(moves) { @is_compacted_from(old self, moves) }

  if @wasted() * 100 > @cells.size * @max_waste_percent { @compact(may_copy) } else { none }
}

pub inline fn Runs.follow(edit self, edit run: Run, moves: Moves) {
  claim @place(run) == moves.moved((old self).place(old run))
  claim record_id(run) == record_id(old run)
  claim @has_cells_of(old self) and @is_valid() == (old self).is_valid()
  claim every other: Run { @knows(other) == (old self).knows(other) }
  claim every other: Run {
    share_a_record(other, run) or @place(other) == (old self).place(other)
  }

  match edit run {
    :short(start, _, _) => start = u32(moves.ranks.count_before(start))
    :recorded(id) => @records[id].start = moves.ranks.count_before(@records[id].start)
  }
}

// The records from before a call of `shrink_to_fit`.
pub type OldRecords { records: List<Extent> }

// Frees the records and the array's unused allocation. No run changes its cells, but each has to be
// passed to `renew`, which gives it a new record if it needs one.
pub fn Runs.shrink_to_fit(edit self) -> OldRecords {
  claim @has_cells_of(old self) and (@is_valid() or not (old self).is_valid())
  claim every run: Run { result.place(run) == (old self).place(run) }

  before = OldRecords { records: @records.take() }
  @records.reserve_exact(before.records.size - @free_ids.size)
  @free_ids = []
  @free_spare_cells()
  before
}

pub fn Runs.renew(edit self, edit run: Run, before: OldRecords) {
  claim @has_cells_of(old self) and @place(run) == before.place(old run)
  claim if (old self).is_valid() { @is_valid() and @knows(run) }
  claim every other: Run {
    if (old self).is_valid() and (old self).knows(other) {
      @knows(other) and @place(other) == (old self).place(other)
    }
  }

  if run is :recorded(id) { run = @run_for(before.records[id]) }
}

pub fn Runs.clear(edit self) {
  claim @is_valid() and every cell: Int { not @owns(cell) }

  self = Runs { max_waste_percent: @max_waste_percent, compactions: @compactions }
}

// Grows a run in place if `size` values fit before the next run, and otherwise moves it to just
// after the last one. The last run always has room, since the array grows with it.
fn Runs.make_room(edit self, edit extent: Extent, size: Size) {
  spec was_held =
    (old self).counts_cells() and (old self).owns_all(old extent) and size > old extent.capacity

  claim if was_held { @counts_cells() and @owns_all(extent) }
  claim if was_held { @replaces_cells(old self, old extent, extent) }
  claim if was_held {
    identical(@values_in(extent), (old self).values_in(old extent))
  }

  claim extent.size == old extent.size and size <= extent.capacity <= 2 * size
  claim if was_held and every cell in (old extent).limit()..old extent.start + size {
    not (old self).owns(cell)
  } {
    extent.start == old extent.start and @adds_no_waste(old self)
  }

  before = extent
  filler = @cells[before.start]
  wanted_end = before.start + capacity_for(size)
  is_last = before.end() == @last_end
  end = if is_last { wanted_end } else { @owned.first_present(before.end(), wanted_end) }
  if before.start + size <= end {
    @own(before.end(), end, filler)
    extent.capacity = end - before.start
    return
  }

  extent = Extent { start: @last_end, size: before.size, capacity: capacity_for(size) }
  @own(extent.start, extent.end(), filler)
  @cells.copy_items(before.start, extent.start, before.size)
  @abandon(before.start, before.end())
}

// Slides the runs together. They keep their spare room, or else each one's next value would
// relocate it, and soon bring on another compaction.
fn Runs.compact(edit self, may_copy: Bool) -> Moves {
  spec was_valid = (old self).is_valid()

  claim if was_valid { @is_compacted_from(old self, result) }
  claim @compactions == old @compactions + 1

  end = slide_together(edit @cells, @owned, @last_end)
  moves = Moves { ranks: @owned.ranks(), owned: proof_only(@owned) }
  @peak = max(@peak, @cells.size)
  @cells.truncate(end)
  @owned.reset(end)
  @last_end = end
  @compactions += 1
  proof bits.rank_over_present(@owned, 0, end)

  // Freeing memory copies the array, so it waits until half can be freed.
  if end <= @peak / 2 and (may_copy or end == 0) { @free_spare_cells() }
  moves
}

// Moves the owned cells before `last_end` to the front, in order, and returns how many there are.
inline fn slide_together<V: Plain>(edit cells: [V], owned: RangeSet, last_end: Size) -> Size {
  spec has_bits = last_end <= owned.limit() and last_end <= old cells.size

  claim if has_bits { result == owned.rank(last_end) }
  claim if has_bits { have_slid(old cells, cells, owned, last_end) }

  var from = owned.first_present(0, last_end), end = 0
  while from < last_end {
    invariant 0 <= end <= from <= last_end
    invariant every cell in from..cells.size { identical(cells[cell], (old cells)[cell]) }
    invariant if has_bits {
      end == owned.rank(from) and have_slid(old cells, cells, owned, from)
    }

    spec start = from
    spec earlier = cells
    gap = owned.first_absent(from, last_end)
    if from != end { cells.copy_items(from, end, gap - from) }
    end += gap - from
    from = owned.first_present(gap, last_end)
    proof if has_bits {
      one_more_stretch(old cells, earlier, cells, owned, start, gap, from)
    }
  }

  end
}

fn Runs.free_spare_cells(edit self) {
  @cells.shrink_to_fit()
  @owned.shrink_to_fit()
  @peak = 0
}

// Gives free cells to a run, and adds any that are past the array's end. `filler` is never read.
inline fn Runs.own(edit self, start: Size, end: Size, filler: V) {
  spec were_free = (old self).counts_cells()
    and start < end
    and every cell in start..end { not (old self).owns(cell) }

  claim if were_free { @counts_cells() }
  claim every cell: Int {
    @owns(cell) == ((old self).owns(cell) or start <= cell < end)
  }

  claim @cells.size == max(old @cells.size, end)
    and identical(@cells[..old @cells.size], old @cells)

  @cells.grow_to(end, filler)
  @owned.grow_to(end)
  @owned.add(start, end)
  @owned_count += end - start
  @last_end = max(@last_end, end)
  proof if were_free {
    bits.rank_with_range(old @owned, @owned, start, end, @cells.size)
  }
}

inline fn Runs.abandon(edit self, start: Size, end: Size) {
  spec were_owned = (old self).counts_cells()
    and start < end
    and every cell in start..end { (old self).owns(cell) }

  claim if were_owned { @counts_cells() }
  claim every cell: Int {
    @owns(cell) == ((old self).owns(cell) and not (start <= cell < end))
  }

  @owned.remove(start, end)
  @owned_count -= end - start
  if end == @last_end { @last_end = @owned.end(limit: start) }
  proof if were_owned {
    bits.rank_with_range(@owned, old @owned, start, end, @cells.size)
  }
}

inline fn Runs.extent(self, run: Run) -> Extent {
  claim result == @place(run)

  match run {
    :short(start, size, capacity) => Extent { start, size, capacity }
    :recorded(id) => @records[id]
  }
}

// A run that has a record keeps it.
inline fn Runs.update(edit self, edit run: Run, extent: Extent) {
  claim @place(run) == extent
  claim if (old self).lists_free_ids() and (old self).knows(old run) {
    @lists_free_ids() and @knows(run) and @keeps_other_records(old self, old run, run)
  }

  if run is :recorded(id) { @records[id] = extent } else { run = @run_for(extent) }
}

inline fn Runs.run_for(edit self, extent: Extent) -> Run {
  claim @place(result) == extent
  claim if (old self).lists_free_ids() {
    @lists_free_ids() and @knows(result) and @keeps_other_records(old self, no_run, result)
  }

  if u32.of(extent.start) is some(start) and u8.of(extent.capacity) is some(capacity) {
    return :short(start, u8(extent.size), capacity)
  }

  :recorded(@add_record(extent))
}

fn Runs.add_record(edit self, extent: Extent) -> u32 {
  claim @records.get(result) == extent
  claim if (old self).lists_free_ids() {
    @lists_free_ids()
      and @is_in_use(result)
      and @keeps_other_records(old self, no_run, :recorded(result))
  }

  if @free_ids.pop() is some(id) {
    @records[id] = extent
    return id
  }

  @records.push(extent)
  u32.of(@records.size - 1) else panic("a multimap holds at most 2^32 long lists")
}
