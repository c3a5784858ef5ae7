// When a connection is closed, what it has to wait for, and who may use it.
import server/scenarios { close, set_disk_fault, wait, write_bytes }
import ../main
import ./carries { with_two_days }
import ./setup { expect_reply, is_refused, list_id, send, send_list, with_server }

with scenarios

// ## Commands

test "a line that isn't a command closes the connection, and the lines after it aren't run" {
  with_server(() => {
    for line in ["HELLO", "", "LIST nightly", "LIST nightly 0", "LIST nightly 100001"] {
      reply = write_bytes("stranger {line}", "{line}\nLIST nightly 1\nx\n", 1s)
      expect reply.bytes() == "ERR unknown not a command\n" and reply.is_closed()
    }

    expect send("a", "LIST nightly 1\ny") == "OK {list_id("y")}"
  })
}

test "extra spaces, a tab and an id in capitals are accepted, but a command in small letters isn't" {
  with_server(() => {
    id = send_list("mon", "a,b").list_id()
    expect send("w", "RUN  mon\t{id.upper_ascii()} 1 10 - 0 ") == "OK fresh"
    expect send("w", "RARE mon") == "OK 1\nruns=1 seed=1 settings=- checkpoint=a"

    reply = write_bytes("w", "seeds mon\n", 1s)
    expect reply.bytes() == "ERR unknown not a command\n" and reply.is_closed()
  })
}

// ## Waiting for others

test "stalled lists don't hold up reports, and give up their places after two minutes" {
  with_server(() => {
    nightly = send_list("nightly", "a")
    for i in 0..3 { _ = write_bytes("stalled-{i}", "LIST stalled 2\nx\n", 1s) }

    expect send("w", nightly.run(1, "a")) == "OK fresh"
    expect send("next", "LIST next 1\ny") == ""

    wait(2m)
    expect write_bytes("next", "", 1s).bytes() == "OK {list_id("y")}\n"
    expect write_bytes("stalled-0", "", 1s).is_closed()
    expect send("team", "BUILDS") == "OK 2\nbuild=next\nbuild=nightly"
  })
}

test "a list that waits two minutes for a place is told busy, and its connection is closed" {
  with_server(() => {
    // Stalled lists won't do, since their own two minutes would run out first.
    set_disk_fault(:slow(3s))
    for i in 0..150 { _ = write_bytes("ahead-{i}", "LIST ahead-{i} 1\nx\n", 10ms) }

    reply = write_bytes("next", "LIST next 1\ny\n", 3m)
    expect reply.bytes() == "ERR busy try again later\n" and reply.is_closed()
  })
}

// Work takes no time in a scene, so a slow disk keeps the carries busy.
fn with_carries_under_way(count: Int, scenario: fn()) {
  with_two_days((_, _) => {
    expect_reply("CARRY tue mon", "OK carried=2")
    for i in 0..count { _ = send_list("next{i}", "a") }

    set_disk_fault(:slow(3s))
    for i in 0..count {
      expect write_bytes("c{i}", "CARRY next{i} mon\n", 10ms).bytes() == ""
    }

    scenario()
  })
}

fn is_answered_at_once(request: Str) -> Bool {
  write_bytes("team", "{request}\n", 200ms).bytes().starts_with("OK")
}

test "an estimate doesn't wait for two carries" {
  with_carries_under_way(2, () => { expect is_answered_at_once("ESTIMATE tue") })
}

test "no other query waits for the choices, however many there are and whoever has hung up" {
  count = each(1, 8)
  with_carries_under_way(count, () => {
    for i in 2..max(count, 2) { close("c{i}") }

    expect is_answered_at_once("BUILDS")
    for query in ["CEILING", "ESTIMATE", "SETTINGS", "RARE", "DUE", "MISSING"] {
      expect is_answered_at_once("{query} tue")
    }
  })
}

test "a reply isn't held back by a choice that was sent ahead on the same connection" {
  choice = each("SEEDS mon", "CARRY mon tue")
  with_carries_under_way(2, () => { expect is_answered_at_once("ESTIMATE tue\n{choice}") })
}

test "a choice that waits two minutes for its turn is told busy, and its connection stays open" {
  with_carries_under_way(100, () => {
    expect write_bytes("team", "SEEDS mon\n", 119s).bytes() == ""
    expect write_bytes("team", "", 2s).bytes() == "ERR busy try again later\n"
    expect is_answered_at_once("BUILDS")
  })
}

// ## Tokens

test "with TOKENS set, nothing runs until the client has sent one" {
  token = "0123456789abcdef0123456789abcdef"
  scenarios.run(main.main, settings: ["--listen", "127.0.0.1:8090", "TOKENS=team:{token}"], () => {
    expect send("team", "AUTH {token}") == "OK"
    expect send("team", "LIST nightly 1\na") == "OK {list_id("a")}"

    for line in ["DROP nightly", "BUILDS", "AUTH ", "AUTH team", "AUTH {token}0", token] {
      reply = write_bytes("stranger {line}", "{line}\nDROP nightly\n", 1s)
      expect is_refused(reply.bytes().utf8_lossy(), "denied") and reply.is_closed()
    }

    expect send("team", "BUILDS") == "OK 1\nbuild=nightly"
  })
}

// Every run has to send the same bytes, so they can't depend on the tokens or on what's saved.
test "a stranger learns nothing of the tokens or the builds" {
  tokens = each(
    "team:0123456789abcdef0123456789abcdef",
    "ops:0123456789abcdef0123456789abcdee,lab:fedcba9876543210fedcba9876543210fedcba98",
  )
  has_build = each(false, true)
  scenarios.run(main.main, settings: ["--listen", "127.0.0.1:8090", "TOKENS={tokens}"], () => {
    expect send("member", "AUTH {tokens.split(':').last() else panic("there's a token")}") == "OK"
    if has_build {
      expect send("member", "LIST nightly 1\na") == "OK {list_id("a")}"
    }

    for line in ["AUTH 0123456789abcdef", "AUTH {"f".repeat(32)}", "AUTH team", "SEEDS nightly"] {
      reply = write_bytes("stranger {line}", "{line}\nBUILDS\n", 1s)
      expect reply.bytes() == "ERR denied begin with AUTH and a valid token\n" and reply.is_closed()
    }
  })
}
