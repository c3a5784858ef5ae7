// How much memory a choice of seeds may use to save time, and what it's spent on. A smaller budget
// makes a choice slower, and never changes its result.
//
// Once three quarters of the server's limit is in use, a request that holds much is stopped. A
// choice gets a third of what's free below that line, so two at once leave a third for everything
// else. That comes to a quarter of the limit on an empty server, and to nothing on a full one.
//
// Up to half of the budget holds runs, so that they needn't be read from the disk again. Each plain
// choice may use the rest for its ledger, which is gone before the next one starts.
import runtime

// How many choices may run at once.
pub const max_choices = 2

pub type Budget { bytes: Int, held: Int = 0 }

pub fn Budget.new(bytes: Int) -> Budget { Budget { bytes } }

// The budget for a choice that starts now.
pub fn current() -> Budget {
  limit = runtime.read(:memory_limit) else return Budget(Size.max_items())
  share_of(limit, in_use: runtime.read(:memory) else 0)
}

fn share_of(limit: Int, in_use: Int) -> Budget {
  free = limit / 4 * 3 - in_use
  Budget(free / (max_choices + 1))
}

pub fn Budget.can_hold_runs(self) -> Bool { @left() > @bytes / 2 }

pub fn Budget.hold_run(edit self, bytes: Int) { @held += bytes }

pub fn Budget.can_afford_ledger(self, bytes: Int) -> Bool { bytes <= @left() }

fn Budget.left(self) -> Int { @bytes - @held }
