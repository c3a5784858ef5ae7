// These tests run the real main on a simulated network, disk and clock.
import codec
import sha256
import tasks
import server/scenarios { close, kill, power_loss, set_disk_fault, start, wait, write_bytes }

with scenarios

fn with_server(scenario: fn()) {
  scenarios.run(main, settings: ["--listen", "127.0.0.1:8090"], scenario)
}

// Sends a request on the named connection, which stays open. Returns the reply, which is empty if
// there wasn't one.
fn send(connection: Str, request: Str) -> Text {
  write_bytes(connection, "{request}\n", 10s).bytes().utf8_lossy().trim_end()
}

fn is_refused(reply: Str, code: Str) -> Bool {
  reply.starts_with("ERR {code} ") and reply.lines().size == 1
}

// Works out a list's id as README.md tells a worker to.
fn list_id(lines: Str) -> Text { codec.hex(sha256.sha256("{lines}\n")) }

// Sends a list for the build "nightly", and returns the start of a RUN request that uses it.
fn run_on(names: [Str]) -> Text {
  lines = names.join("\n")
  expect send("setup", "LIST nightly {names.size}\n{lines}") == "OK {list_id(lines)}"
  close("setup")
  "RUN nightly {list_id(lines)}"
}

// ## Checkpoint lists

test "a line that isn't a command closes the connection, and the lines after it aren't run" {
  with_server(() => {
    for line in ["HELLO", "", "LIST nightly", "LIST nightly 0", "LIST nightly 100001"] {
      reply = write_bytes("stranger {line}", "{line}\nLIST nightly 1\nx\n", 1s)
      expect reply.bytes() == "ERR unknown not a command\n" and reply.is_closed()
    }

    expect send("a", "LIST nightly 1\ny") == "OK {list_id("y")}"
  })
}

test "stalled lists don't hold up reports, and give up their places after two minutes" {
  with_server(() => {
    run = run_on(["a"])
    for i in 0..3 { _ = write_bytes("stalled-{i}", "LIST stalled 2\nx\n", 1s) }

    expect send("w", "{run} 1 1 - 0") == "OK fresh"
    expect send("next", "LIST next 1\ny") == ""

    wait(2m)
    expect write_bytes("next", "", 1s).bytes() == "OK {list_id("y")}\n"
    expect write_bytes("stalled-0", "", 1s).is_closed()
    expect send("team", "BUILDS") == "OK 2\nbuild=next\nbuild=nightly"
  })
}

// ## Runs

test "when workers report the same run at once, it's fresh for just one" {
  with_server(() => {
    run = run_on(["a"])
    replies = simulate(only: [], () => tasks.map_index(3, i => send("w{i}", "{run} 1 1 - 0")))
    expect replies.sorted() == ["OK fresh", "OK repeat", "OK repeat"]
  })
}

// ## Dropping a build

test "a report or a query that races with a drop and a new list belongs to one build or the other" {
  with_server(() => {
    run = run_on(["a", "b"])
    expect send("w", "{run} 1 5 - 0") == "OK fresh"
    requests = ["DROP nightly\nLIST nightly 2\nb\na", "{run} 2 5 - 1", "RARE nightly"]
    replies = simulate(only: [], () => tasks.map_index(3, i => send("c{i}", requests[i])))

    expect replies[0] == "OK\nOK {list_id("b\na")}"
    expect replies[1] == "OK fresh" or ["no_build", "no_list"].any(it => is_refused(replies[1], it))
    first = "runs=1 seed=1 settings=- checkpoint=a"
    second = "runs=1 seed=2 settings=- checkpoint=b"
    expect replies[2] == "OK 1\n{first}"
      or (replies[2] == "OK 2\n{first}\n{second}" and replies[1] == "OK fresh")
      or is_refused(replies[2], "no_build")
      or replies[2] == "OK 0"

    wait(6s)
    expect send("team", "ESTIMATE nightly").starts_with("OK listed=2 reached=0 runs=0 cost=0 ")
    expect send("team", "SEEDS nightly") == "OK 0"
  })
}

// ## Carrying seeds to the next build

// The builds' lists. Each letter is a checkpoint's name.
table letters_of(build: Str) -> Str {
  "tue" => "fedcba"
  "wed" => "abdef"
  else  => "abcdef"
}

fn lines_of(letters: Str) -> Text { letters.char_list().map(letter => "{letter}").join("\n") }

fn send_letters(build: Str, letters: Str) {
  lines = lines_of(letters)
  expect send("setup", "LIST {build} {letters.size}\n{lines}") == "OK {list_id(lines)}"
  close("setup")
}

// A RUN request on the build's list. `run` is the seed, the cost and the settings.
fn reaching(build: Str, run: Str, letters: Str) -> Text {
  list = letters_of(build)
  positions = letters.bytes.map(letter => "{list.find(letter) else panic("it's in the list")}")
  "RUN {build} {list_id(lines_of(list))} {run} {positions.join(" ")}"
}

// SEEDS on "mon" is seed 1 and then seed 2, and "tue" has no runs.
fn with_two_days(scenario: fn()) {
  with_server(() => {
    for build in ["mon", "tue"] { send_letters(build, letters_of(build)) }

    for (run, letters) in [("1 1 -", "abc"), ("2 1 -", "ad"), ("3 1 -", "a")] {
      expect send("setup", reaching("mon", run, letters)) == "OK fresh"
    }

    close("setup")
    scenario()
  })
}

// Each line has a state, a seed and a checkpoint.
fn expect_missing(build: Str, lines: [(Str, Int, Str)]) {
  var expected = "OK {lines.size}"
  for (state, seed, name) in lines {
    expected.add("\nstate={state} seed={seed} settings=- checkpoint={name}")
  }

  expect send("team", "MISSING {build}") == expected
}

fn expect_nothing_rerun() {
  expect_missing("tue", [("due", 1, "a"), ("due", 1, "b"), ("due", 1, "c"), ("due", 2, "d")])
  expect send("team", "DUE tue") == "OK 2\nseed=1 settings=- cost=1\nseed=2 settings=- cost=1"
  expect send("team", "SEEDS tue") == "OK 0"
}

test "when carries from two builds race, one build wins and its retry is told the same" {
  with_two_days(() => {
    send_letters("sun", "a")
    requests = ["CARRY tue mon", "CARRY tue sun", "CARRY tue mon"]
    replies = simulate(only: [], () => tasks.map_index(3, i => send("c{i}", requests[i])))

    expect replies[0] == replies[2]
    if replies[0] == "OK carried=2" {
      expect is_refused(replies[1], "already_carried")
      expect_nothing_rerun()
    } else {
      expect is_refused(replies[0], "already_carried") and replies[1] == "OK carried=0"
      expect_missing("tue", [])
    }
  })
}

test "reports on either build that race with a carry come wholly before it or after it" {
  delays = each([0ms, 0ms, 0ms], [50ms, 0ms, 50ms], [0ms, 50ms, 50ms])
  with_two_days(() => {
    requests = ["CARRY tue mon", reaching("mon", "4 1 -", "f"), reaching("tue", "1 1 -", "abc")]
    replies = simulate(only: [], () => tasks.map_index(3, i => {
      _ = tasks.sleep(delays[i])
      send("c{i}", requests[i])
    }))

    if replies[0] == "OK carried=2" {
      expect_missing("tue", [("due", 2, "d")])
    } else {
      expect replies[0] == "OK carried=3"
      expect_missing("tue", [("due", 2, "d"), ("due", 4, "f")])
    }

    expect replies[2] == "OK fresh" or replies[2] == "OK carried"
    counts = if replies[2] == "OK fresh" { "runs=1 cost=1 once=3" } else { "runs=0 cost=0 once=0" }
    expect send("team", "ESTIMATE tue").contains(" reached=3 {counts} ")
  })
}

test "a carry that races with a drop of the earlier build is whole, or is refused" {
  with_two_days(() => {
    requests = ["CARRY tue mon", "DROP mon"]
    replies = simulate(only: [], () => tasks.map_index(2, i => send("c{i}", requests[i])))

    wait(6s)
    if replies[0] == "OK carried=2" {
      expect_nothing_rerun()
    } else {
      expect is_refused(replies[0], "no_build")
      expect is_refused(send("team", "DUE tue"), "not_carried")
    }
  })
}

// ## Ceilings

// SEEDS on "mon" is seed 1 alone, which is slow. Nothing has reached f.
fn with_slow_seed(scenario: fn()) {
  with_server(() => {
    send_letters("mon", letters_of("mon"))
    report_on_mon([("1 100", "abcde"), ("2 10", "abc"), ("3 20", "de"), ("4 5", "a")], "fresh")
    scenario()
  })
}

// Each report has a seed and a cost, and then the letters that it reached.
fn report_on_mon(reports: [(Str, Str)], answer: Str) {
  for (run, letters) in reports {
    expect send("setup", reaching("mon", "{run} -", letters)) == "OK {answer}"
  }

  close("setup")
}

// Each line has a seed, its cost and its `only`, and is of a run that doesn't vary.
fn seeds_reply(lines: [(Int, Int, Str)]) -> Text {
  var reply = "OK {lines.size}"
  for (seed, cost, only) in lines {
    reply.add("\nseed={seed} settings=- cost={cost} varies=false only={only}")
  }

  reply
}

fn expect_seeds(lines: [(Int, Int, Str)]) { expect send("team", "SEEDS mon") == seeds_reply(lines) }

fn expect_slow_seed() { expect_seeds([(1, 100, "a")]) }

fn expect_quick_seeds() { expect_seeds([(2, 10, "a"), (3, 20, "d")]) }

test "when ceilings race with each other, a report and a carry, each comes wholly before or after" {
  delays = each([0ms, 0ms, 0ms, 0ms], [50ms, 0ms, 0ms, 25ms], [0ms, 50ms, 50ms, 25ms])
  with_slow_seed(() => {
    send_letters("tue", letters_of("mon"))
    requests = [
      "CEILING mon 50",
      "CEILING mon 100",
      reaching("mon", "5 101 -", "abc"),
      "CARRY tue mon",
    ]
    replies = simulate(only: [], () => tasks.map_index(4, i => {
      _ = tasks.sleep(delays[i])
      send("c{i}", requests[i])
    }))

    expect replies[..3] == ["OK ceiling=50", "OK ceiling=100", "OK fresh"]
    saved = send("team", "CEILING mon")
    expect replies[..2].has(saved)
    if saved == "OK ceiling=50" { expect_quick_seeds() } else { expect_slow_seed() }

    due = send("team", "DUE tue")
    if replies[3] == "OK carried=2" {
      expect due == "OK 2\nseed=2 settings=- cost=10\nseed=3 settings=- cost=20"
    } else {
      expect replies[3] == "OK carried=1" and due == "OK 1\nseed=1 settings=- cost=100"
    }
  })
}

// ## Waiting for a choice

// Work takes no time in a scene, so a slow disk keeps the carries busy.
fn with_carries_under_way(count: Int, scenario: fn()) {
  with_two_days(() => {
    expect send("setup", "CARRY tue mon") == "OK carried=2"
    close("setup")
    for i in 0..count { send_letters("next{i}", "a") }

    set_disk_fault(:slow(3s))
    for i in 0..count {
      expect write_bytes("c{i}", "CARRY next{i} mon\n", 10ms).bytes() == ""
    }

    scenario()
  })
}

fn is_answered_at_once(request: Str) -> Bool {
  write_bytes("team", "{request}\n", 200ms).bytes().starts_with("OK")
}

test "an estimate doesn't wait for two carries" {
  with_carries_under_way(2, () => { expect is_answered_at_once("ESTIMATE tue") })
}

test "no other query waits for the choices, however many there are and whoever has hung up" {
  count = each(1, 8)
  with_carries_under_way(count, () => {
    for i in 2..max(count, 2) { close("c{i}") }

    expect is_answered_at_once("BUILDS")
    for query in ["CEILING", "ESTIMATE", "SETTINGS", "RARE", "DUE", "MISSING"] {
      expect is_answered_at_once("{query} tue")
    }
  })
}

test "a reply isn't held back by a choice that was sent ahead on the same connection" {
  choice = each("SEEDS mon", "CARRY mon tue")
  with_carries_under_way(2, () => { expect is_answered_at_once("ESTIMATE tue\n{choice}") })
}

// ## Tokens

test "with TOKENS set, nothing runs until the client has sent one" {
  token = "0123456789abcdef0123456789abcdef"
  scenarios.run(main, settings: ["--listen", "127.0.0.1:8090", "TOKENS=team:{token}"], () => {
    expect send("team", "AUTH {token}") == "OK"
    expect send("team", "LIST nightly 1\na") == "OK {list_id("a")}"

    for line in ["DROP nightly", "BUILDS", "AUTH ", "AUTH team", "AUTH {token}0", token] {
      reply = write_bytes("stranger {line}", "{line}\nDROP nightly\n", 1s)
      expect is_refused(reply.bytes().utf8_lossy(), "denied") and reply.is_closed()
    }

    expect send("team", "BUILDS") == "OK 1\nbuild=nightly"
  })
}

// Every run has to send the same bytes, so they can't depend on the tokens or on what's saved.
test "a stranger learns nothing of the tokens or the builds" {
  tokens = each(
    "team:0123456789abcdef0123456789abcdef",
    "ops:0123456789abcdef0123456789abcdee,lab:fedcba9876543210fedcba9876543210fedcba98",
  )
  has_build = each(false, true)
  scenarios.run(main, settings: ["--listen", "127.0.0.1:8090", "TOKENS={tokens}"], () => {
    expect send("member", "AUTH {tokens.split(':').last() else panic("there's a token")}") == "OK"
    if has_build {
      expect send("member", "LIST nightly 1\na") == "OK {list_id("a")}"
    }

    for line in ["AUTH 0123456789abcdef", "AUTH {"f".repeat(32)}", "AUTH team", "SEEDS nightly"] {
      reply = write_bytes("stranger {line}", "{line}\nBUILDS\n", 1s)
      expect reply.bytes() == "ERR denied begin with AUTH and a valid token\n" and reply.is_closed()
    }
  })
}
