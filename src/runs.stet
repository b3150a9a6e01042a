// Many lists in one shared array, each in a run of neighboring cells.
//
// A run's cells are its values and then some spare room. Cells that belong to no run are wasted.
// The runs' records are linked in the order of their cells, so a run can see the gap that follows
// it. Callers hold a run's id, which stays the same when the run moves.

pub type Percent = Int where 0 <= it <= 100

// It has 32 bits so that it fits in a slot in place of a lone u32.
pub type RunId = distinct u32

// The links form a ring through this run, which has no cells and stays at the array's start.
const anchor = RunId(0)

type Run {
  start: Size = 0,
  size: Size = 0,
  capacity: Size = 0,
  previous: RunId = anchor,
  next: RunId = anchor,
}

fn Run.end(self) -> Int { @start + @capacity }

pub type Runs<V: Plain> {
  cells: List<V> = [],
  records: List<Run> = [Run {}],
  reserved: Size = 0,        // The sum of the runs' capacities.
  closed: List<RunId> = [],  // The ids that are free to be used again.
  max_waste_percent: Percent,
  pub readonly compactions: Size = 0,
  peak: Size = 0,  // The most cells that a compaction has met since memory was last freed.
}

// The capacity that a run is given when it's resized. It grows by a proportion so that relocations
// take constant time per value.
fn capacity_for(size: Size) -> Int {
  claim size <= result <= 2 * size

  size + size / 2
}

pub fn Runs.new(max_waste_percent: Percent) -> Runs<V> { Runs { max_waste_percent } }

pub fn Runs.set_max_waste_percent(edit self, percent: Percent) {
  @max_waste_percent = percent
  @compact_if_due()
}

pub fn Runs.cell_count(self) -> Size { @cells.size }
pub fn Runs.wasted(self) -> Size { @cells.size - @reserved }

pub fn Runs.values(self, id: RunId) -> [V] {
  run = @run(id)
  @cells[run.start..run.start + run.size]
}

// Starts a run after all the others.
pub fn Runs.open(edit self, first: V, rest: [V]) -> RunId {
  id = @closed.pop() else { @add_record() }
  start = @free_from()
  @run(id) = Run { start, size: 1 + rest.size }
  @link_last(id)
  @grow_last(id, capacity_for(1 + rest.size), first)
  @cells[start] = first
  @cells[start + 1..start + 1 + rest.size].copy_from(rest)
  id
}

pub inline fn Runs.extend(edit self, id: RunId, values: [V]) {
  size = @run(id).size + values.size
  if size > @run(id).capacity { @make_room(id, size) }
  edit run = @run(id)
  @cells[run.start + run.size..run.start + size].copy_from(values)
  run.size = size
}

// Removes a value by moving the shorter side of the run over it, so either end takes constant time.
// Follow it with `trim` or `close`.
pub fn Runs.remove_at(edit self, id: RunId, index: Int) {
  require 0 <= index < @values(id).size

  edit run = @run(id)
  after = run.size - 1 - index
  if index < after {
    @cells.copy_items(run.start, run.start + 1, index)
    run.start += 1
    run.capacity -= 1
    @reserved -= 1
  } else {
    @cells.copy_items(run.start + index + 1, run.start + index, after)
  }

  run.size -= 1
}

// Returns how many values it removed. Follow it with `trim` or `close`.
pub fn Runs.retain(edit self, id: RunId, keep: fn(V) -> Bool) -> Size {
  run = @run(id)
  edit values = @cells[run.start..run.start + run.size]
  var kept = 0
  for index in 0..values.size {
    value = values[index]
    values[kept] = value
    kept += Int(keep(value))
  }

  @run(id).size = kept
  run.size - kept
}

// Gives up some of a run's spare room, if it's less than half full. An empty run is closed instead.
pub fn Runs.trim(edit self, id: RunId) {
  require not @values(id).is_empty()

  run = @run(id)
  if run.capacity > 2 * run.size { @set_capacity(id, capacity_for(run.size)) }
  @compact_if_due()
}

// Abandons a run's cells, and frees its id.
pub fn Runs.close(edit self, id: RunId) {
  @set_capacity(id, 0)
  @unlink(id)
  @closed.push(id)
  @compact_if_due()
}

// Frees the records of closed runs, and the array's unused allocation. No run changes its cells,
// but they all get new ids, which the result lists by old id.
pub fn Runs.shrink_to_fit(edit self) -> List<RunId> {
  before = replace(edit @records, [Run {}])
  @records.reserve_exact(before.size - @closed.size - 1)
  var new_ids = List.filled(before.size, anchor), old_id = before[Int(anchor)].next
  while old_id != anchor {
    id = @add_record()
    @run(id) = before[Int(old_id)]
    @link_last(id)
    new_ids[Int(old_id)] = id
    old_id = before[Int(old_id)].next
  }

  @closed = []
  @free_spare_cells()
  new_ids
}

pub fn Runs.clear(edit self) {
  self = Runs { max_waste_percent: @max_waste_percent, compactions: @compactions }
}

// Grows a run in place if `size` values fit before the next run, and otherwise relocates it.
fn Runs.make_room(edit self, id: RunId, size: Size) {
  run = @run(id)
  if run.next != anchor {
    room = @run(run.next).start - run.start
    if size <= room {
      @set_capacity(id, min(room, capacity_for(size)))
      return
    }

    @relocate(id)
  }

  @grow_last(id, capacity_for(size), @cells[run.start])
  @compact_if_due()
}

fn Runs.compact_if_due(edit self) {
  // At or under the threshold, nothing changes.
  claim if 100 * old @reserved >= (100 - old @max_waste_percent) * old @cells.size {
    identical(self, old self)
  } else {
    @compactions == old @compactions + 1
  }

  if @wasted() * 100 > @cells.size * @max_waste_percent { @compact() }
}

// Slides the runs together. They keep their spare room, or else each one's next value would
// relocate it, and soon bring on another compaction.
fn Runs.compact(edit self) {
  var id = @run(anchor).next, end = 0
  while id != anchor {
    edit run = @run(id)
    if run.start != end { @cells.copy_items(run.start, end, run.size) }
    run.start = end
    end += run.capacity
    id = run.next
  }

  @peak = max(@peak, @cells.size)
  @cells.truncate(end)
  @compactions += 1

  // Freeing memory copies the array, so it waits until half can be freed.
  if end <= @peak / 2 { @free_spare_cells() }
}

fn Runs.free_spare_cells(edit self) {
  @cells.shrink_to_fit()
  @peak = 0
}

// Moves a run to just after the last one, and abandons its old cells.
fn Runs.relocate(edit self, id: RunId) {
  run = @run(id)
  start = @free_from()
  @cells.grow_to(start + run.capacity, @cells[run.start])
  @cells.copy_items(run.start, start, run.size)
  @run(id).start = start
  @unlink(id)
  @link_last(id)
}

// The last run always has room, since the array grows with it. `filler` is never read.
fn Runs.grow_last(edit self, id: RunId, capacity: Size, filler: V) {
  require @run(id).next == anchor

  @set_capacity(id, capacity)
  @cells.grow_to(@run(id).end(), filler)
}

fn Runs.set_capacity(edit self, id: RunId, capacity: Size) {
  @reserved += capacity - @run(id).capacity
  @run(id).capacity = capacity
}

fn Runs.run(self, id: RunId) -> edit Run { @records[Int(id)] }

fn Runs.add_record(edit self) -> RunId {
  id = u32.of(@records.size) else panic("a multimap holds fewer than 2^32 lists")
  @records.push(Run {})
  RunId(id)
}

// Where the last run ends.
fn Runs.free_from(self) -> Int { @run(@run(anchor).previous).end() }

fn Runs.link_last(edit self, id: RunId) {
  last = @run(anchor).previous
  @join(last, id)
  @join(id, anchor)
}

fn Runs.unlink(edit self, id: RunId) { @join(@run(id).previous, @run(id).next) }

fn Runs.join(edit self, earlier: RunId, later: RunId) {
  @run(earlier).next = later
  @run(later).previous = earlier
}
