// Estimates what more testing would find, from the checkpoints that just one run has reached.

// The Good-Turing estimate, for some runs and the checkpoints that only one of them reached. Leave
// out any one run, and its lone checkpoints are what it would have discovered had it come last. So
// their average is about what the next run will discover.
pub data Yield { runs: Size, cost: i128, once: Size }

// With no runs, nothing is known, which isn't the same as there being nothing to find.
pub fn Yield.new_per_run(self) -> F64? {
  if @runs == 0 { none } else { F64(@once) / F64(@runs) }
}

pub fn Yield.cost_per_new(self) -> F64? {
  if @once == 0 { none } else { F64(@cost) / F64(@once) }
}

// Estimates how many of the `unreached` checkpoints these tests can reach at all, from the numbers
// that one and two runs have reached. This is Chao's bound, which follows from Good-Turing if the
// undiscovered checkpoints are as easy to reach as those found once. They're usually harder, so it
// tends to be low.
pub fn undiscovered(once: Size, twice: Size, unreached: Size) -> Size {
  // The team isn't told to stop while runs find new ground, or to look for what doesn't exist.
  claim (result == 0) == (once == 0 or unreached == 0)
  claim result <= unreached

  min((once * once).ceil_div(2 * max(twice, 1)), unreached)
}

// Estimates how many checkpoints `more_runs` will discover. Discoveries start at `new_per_run`, and
// slow down as the `remaining` ones are used up.
pub fn expected_new(new_per_run: F64, remaining: Size, more_runs: Size) -> F64 {
  if remaining == 0 { return 0.0 }
  share_found = -(-new_per_run * F64(more_runs) / F64(remaining)).expm1()
  share_found * F64(remaining)
}
