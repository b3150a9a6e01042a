// Why a change to some cells leaves the other runs alone.

part of runs

pub proof fn other_run_is_kept<V: Plain>(
  before: Runs<V>,
  after: Runs<V>,
  was: Run,
  now: Run,
  other: Run,
) {
  require after.replaces(before, was, now), now == no_run or after.holds(now)
  require before.holds(other), before.place(other).is_apart_from(before.place(was))
  claim after.holds(other) and after.place(other) == before.place(other)
  claim after.place(other).is_apart_from(after.place(now))
  claim identical(after.list(other), before.list(other))

  extent = before.place(other)
  prove after.place(other) == extent
  prove before.owns(extent.limit() - 1) and after.owns(extent.limit() - 1)
  shared = max(extent.start, after.place(now).start)
  prove if extent.covers(shared) { before.owns(shared) and not after.place(now).covers(shared) }
  prove every cell in extent.start..extent.limit() {
    before.owns(cell) and identical(after.cells[cell], before.cells[cell])
  }
}
