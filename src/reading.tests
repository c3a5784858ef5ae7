// Returns how many attempts were made, of which the first few fail.
fn attempts_made(failures: u8, cause: error.Cause) -> Int {
  var attempts = 0
  until_not_cut_off(() => {
    attempts += 1
    if attempts <= failures { fail error.failed("the read failed", cause, :store) }
    attempts
  })
}

test "a read that's cut off starts again, however often" (failures: u8) {
  expect attempts_made(failures, :slow) == Int(failures) + 1
}

test "one that fails for another reason doesn't" {
  expect attempts_made(1, each(:damaged, :down, :stopped)) fails error.Error { .. }
}
