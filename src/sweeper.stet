// Removes the rows of dropped builds in the background, a batch at a time so that workers don't
// wait. What's left to do is in the store, so it goes on after a restart.
import tasks
import server/rules
import ./state { database }

const batch_size = 1_000

pub fn run() {
  while tasks.sleep(5s) is :woke {
    sweep() catch e { Log.line("can't remove a dropped build yet: {e}") }
  }
}

fn sweep() {
  while database.state().dropped.size() > 0 and not tasks.is_canceled() {
    database.change(rules.no_caller(), (state, tx) => {
      tx.allow_when_full()
      state.sweep(batch_size)
    })
  }
}
