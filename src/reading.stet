// Reads the stored data as it is at one moment, however long that takes.
import error
import tasks
import server/marks
import server/store
import ./refusal { Refusal }
import ./state { State, database }

// A read that runs out of memory is refused as `full`.
pub fn read_latest<T: Copy + Owned>(
  work: pure fn(State) -> T fails Refusal | error.Error allowing marks.Rows,
) -> T {
  tasks.isolated(
    () => until_not_cut_off(() => store.read_state(database.state(), work))
  ) catch tasks.StopReport(report) {
    if report.reason is :memory { fail Refusal.full }
    fail error.other("the read was stopped: {report.reason}")
  }
}

// When the store compacts or merges its files, it can cut off a long read of the old ones. Nothing
// is wrong then, so the read starts again.
fn until_not_cut_off<T>(attempt: fn() -> T fails Refusal | error.Error) -> T {
  loop {
    return attempt() catch error.Error(failure) {
      if failure.cause is not :slow or not tasks.yield_now() { fail failure }
      Log.line("reading again, since the store failed: {failure}")
      continue
    }
  }
}
