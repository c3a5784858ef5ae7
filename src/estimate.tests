import random

expect Yield { runs: 8, cost: 100, once: 2 }.new_per_run() == 0.25
expect Yield { runs: 8, cost: 100, once: 2 }.cost_per_new() == 50.0
expect Yield { runs: 8, cost: 100, once: 0 }.cost_per_new() is none
expect Yield { runs: 0, cost: 0, once: 0 }.new_per_run() is none

expect undiscovered(once: 10, twice: 5, unreached: 99) == 10
expect undiscovered(once: 10, twice: 0, unreached: 99) == 50
expect undiscovered(once: 10, twice: 0, unreached: 7) == 7
expect undiscovered(once: 1, twice: 500, unreached: 99) == 1

test "a forecast grows, within what remains and the present pace" (
  once: u16,
  earlier_runs: u32,
  remaining: u16,
  more_runs: u32,
) {
  pace = F64(once) / (F64(earlier_runs) + 1.0)
  forecast = expected_new(pace, remaining, more_runs)
  expect 0.0 <= forecast <= F64(remaining)
  expect forecast <= pace * F64(more_runs) * (1.0 + 1e-12)
  expect forecast <= expected_new(pace, remaining, 2 * Int(more_runs))
}

// Checkpoint i is reached by one run in i + 1, so the true answers can be worked out.
test "the estimates are near the truth for a program with a long tail of rare checkpoints" {
  runs = 300
  chances = List.filled_by(10_000, i => 1.0 / F64(i + 1))
  var rng = random.new(u64(each(1..4)))
  hits = chances.map(chance => List.filled_by(runs, _ => rng.float()).count(roll => roll < chance))

  var true_pace = 0.0, true_forecast = 0.0
  for i, chance in chances {
    if hits[i] == 0 {
      true_pace += chance
      true_forecast += 1.0 - (1.0 - chance).pow(F64(runs))
    }
  }

  once = hits.count(n => n == 1)
  unreached = hits.count(n => n == 0)
  pace = Yield { runs, cost: 0, once }.new_per_run() else panic("there were runs")
  remaining = undiscovered(once, hits.count(n => n == 2), unreached)
  expect 0.9 < pace / true_pace < 1.1
  expect 0.85 < expected_new(pace, remaining, runs) / true_forecast < 1.15
}
