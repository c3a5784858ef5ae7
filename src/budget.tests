test "a choice gets a quarter of an empty server's memory, and nothing of a full one's" {
  expect share_of(2_000, in_use: 0).bytes == 500
  for in_use in [1_500, 2_000] {
    full = share_of(2_000, in_use)
    expect not full.can_hold_runs() and not full.can_afford_ledger(1)
  }
}

test "runs are held until half of the budget is spent, and a ledger may have the rest" {
  var budget = Budget(100)
  budget.hold_run(49)
  expect budget.can_hold_runs()

  budget.hold_run(1)
  expect not budget.can_hold_runs()
  expect budget.can_afford_ledger(50) and not budget.can_afford_ledger(51)
}
