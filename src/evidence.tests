fn count(edit evidence: Evidence, build: Int, word: Str) {
  settings = Settings.parse(word) else panic("these settings are valid")
  evidence.count_run(BuildId(build), RunId { settings: settings.id(), seed: 0 }, settings, 1)
}

test "a build at its quota of settings still counts runs with those that it has" {
  set_time_limit(120s)
  var evidence = Evidence()
  for i in 0..100_000 { count(edit evidence, 0, "n={i}") }

  count(edit evidence, 0, "n=7")
  count(edit evidence, 1, "n=new")
  expect count(edit evidence, 0, "n=new") fails :too_many_settings
}
