// Why a change to some cells leaves the other runs alone.

part of runs

pub proof fn other_run_is_kept<V: Plain>(
  before: Runs<V>,
  after: Runs<V>,
  was: Run,
  now: Run,
  other: Run,
) {
  require after.replaces(before, was, now), now == no_run or after.holds(now)
  require before.holds(other), before.place(other).is_apart_from(before.place(was))
  claim after.holds(other) and after.place(other) == before.place(other)
  claim after.place(other).is_apart_from(after.place(now))
  claim identical(after.list(other), before.list(other))

  extent = before.place(other)
  prove after.place(other) == extent
  shared = max(extent.start, after.place(now).start)
  prove if extent.covers(shared) { before.owns(shared) and not after.place(now).covers(shared) }
}

pub proof fn changes_combine<V: Plain>(
  before: Runs<V>,
  between: Runs<V>,
  after: Runs<V>,
  was: Run,
  then: Run,
  now: Run,
) {
  require between.replaces(before, was, then), after.replaces(between, then, now)
  claim after.replaces(before, was, now)
}

// The owned cells from `start` to `gap` have been copied down, and the next owned one is `next`.
proof fn one_more_stretch<V: Exact>(
  first: [V],
  before: [V],
  after: [V],
  owned: RangeSet,
  start: Int,
  gap: Int,
  next: Int,
) {
  spec to = owned.rank(start)

  require 0 <= start <= gap <= next <= first.size,
    before.size == first.size,
    after.size == first.size
  require every cell in start..gap { owned.has(cell) }
  require every cell in gap..next { not owned.has(cell) }
  require have_slid(first, before, owned, start), identical(after[..to], before[..to])
  require identical(after[to..to + gap - start], first[start..gap])

  claim owned.rank(next) == to + gap - start and have_slid(first, after, owned, next)

  prove every cell in start..gap { owned.rank(cell) == to + cell - start }
}

pub proof fn moved_run_is_kept<V: Plain>(
  before: Runs<V>,
  after: Runs<V>,
  moves: Moves,
  extent: Extent,
) {
  require before.is_valid(), after.is_compacted_from(before, moves), before.owns_all(extent)
  claim after.owns_all(moves.moved(extent))
  claim identical(after.values_in(moves.moved(extent)), before.values_in(extent))

  to = moves.moved(extent).start
  bits.rank_over_present(before.owned, extent.start, extent.limit())
  prove every index in 0..extent.size {
    identical(after.cells[to + index], before.cells[extent.start + index])
  } by {
    bits.rank_over_present(before.owned, extent.start, extent.start + index)
  }
}

pub proof fn moved_runs_stay_apart<V: Plain>(
  before: Runs<V>,
  after: Runs<V>,
  moves: Moves,
  one: Extent,
  other: Extent,
) {
  require after.is_compacted_from(before, moves)
  require before.owns_all(one), before.owns_all(other), one.is_apart_from(other)
  claim moves.moved(one).is_apart_from(moves.moved(other))

  (left, right) = if one.start < other.start { (one, other) } else { (other, one) }
  bits.rank_over_present(before.owned, left.start, left.limit())

  // Cells keep their order, so the left run still ends before the right one starts.
  bits.rank_only_grows(before.owned, left.limit(), right.start)
}

// Where a cell of the compacted array came from.
pub spec fn Runs.source(self, cell: Int) -> Int { cell_with_rank(@owned, cell, @cells.size) }

spec fn cell_with_rank(owned: RangeSet, rank: Int, end: Int) -> Int {
  claim if 0 <= rank < owned.rank(end) { owned.has(result) and owned.rank(result) == rank }

  if end <= 0 { return 0 }
  if rank < owned.rank(end - 1) { cell_with_rank(owned, rank, end - 1) } else { end - 1 }
}

pub proof fn moved_run_has_its_cells<V: Plain>(
  before: Runs<V>,
  after: Runs<V>,
  moves: Moves,
  extent: Extent,
  cell: Int,
) {
  require before.is_valid(), after.is_compacted_from(before, moves), after.owns(cell)
  require before.owns_all(extent), extent.covers(before.source(cell))
  claim moves.moved(extent).covers(cell)

  bits.rank_over_present(before.owned, extent.start, before.source(cell))
}

pub spec fn Runs.waste_before(self, end: Int) -> Int {
  claim result == if end <= 0 { 0 } else { end - @owned.rank(end) }

  if end <= 0 { 0 } else { @waste_before(end - 1) + Int(not @owns(end - 1)) }
}
