import random

fn spelling(word: Str) -> Text? { Settings.parse(word)?.text }

expect spelling("-") == "-"
expect spelling("size=9,depth=3") == "depth=3,size=9"
expect spelling("flags=,rule=a=b") == "flags=,rule=a=b"

test "settings that are malformed or ambiguous are refused" {
  expect spelling(each("", "fast", "=1", "a=1,", ",a=1", "a=1,a=2", "a=1,a=1", "a=é", "-,a=1"))
    is none
}

test "settings may have 512 bytes" {
  expect spelling("a={"x".repeat(510)}") is not none
  expect spelling("a={"x".repeat(511)}") is none
}

test "the order of the pairs doesn't matter, but each value does" (values: [u8; 4], seed: u64) {
  var pairs = List.filled_by(4, i => "{"k".repeat(i + 1)}={values[i]}"), rng = random.new(seed)
  original = Settings.parse(pairs.join(","))?.id()
  expect original is not none

  rng.shuffle(edit pairs)
  expect Settings.parse(pairs.join(","))?.id() == original

  pairs[0].add("0")
  expect Settings.parse(pairs.join(","))?.id() != original
}
