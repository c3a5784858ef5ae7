// Saves that fail, are slow, or have no room. A scene that calls `simulate` runs many times, with a
// crash, a power loss or a bad disk at each write and sync in turn.
import runtime
import tasks
import server/scenarios { close, kill, power_loss, set_disk_fault, start, wait, write_bytes }
import ./carries { expect_missing, expect_nothing_rerun, with_two_days }
import ./ceilings { expect_quick_seeds, expect_slow_seed, set_ceiling, with_slow_seed }
import ./setup { Build, expect_fresh, is_refused, kept, seeds, send, send_list, with_server }

with scenarios

// ## Crashes and bad disks

test "a report that a bad disk can't save closes the connection, and isn't counted" {
  with_server(() => {
    report = send_list("mon", "a").run(1, "a", cost: 5)
    set_disk_fault(:error)
    reply = write_bytes("w", "{report}\n", 10s)
    expect reply.bytes() == "ERR down the request may or may not have taken effect\n"
    expect reply.is_closed()
    expect seeds("mon") == []
  })
}

test "whatever fails, a report counts whole or not at all, and a retry counts it once" {
  with_server(() => {
    report = send_list("mon", "a,b").run(1, "b", cost: 5)
    reply = simulate(() => send("w", report))

    // A report that got no reply may still be on its way to a slow disk.
    if reply.is_empty() { wait(10s) }
    was_saved = seeds("mon") != []
    expect was_saved or not reply.starts_with("OK")
    expect send("team", "RARE mon").starts_with(if was_saved { "OK 1" } else { "OK 0" })
    expect send("retry", report) == if was_saved { "OK repeat" } else { "OK fresh" }

    power_loss()
    start([])
    close("team")
    expect seeds("mon") == [kept(1, "b", cost: 5)]
    expect send("team", "ESTIMATE mon").contains(" reached=1 runs=1 cost=5 once=1 ")
  })
}

// A repeat writes nothing if it adds nothing, but its OK still vouches for the report before it.
test "whatever fails while workers report one run at once, what any was told is true" {
  set_time_limit(120s)
  with_server(() => {
    mon = send_list("mon", "a,b")
    reports = [mon.run(1, "a", cost: 5), mon.run(1, "a", cost: 5), mon.run(1, "a,b", cost: 5)]
    replies = simulate(() => tasks.map_index(3, i => send("w{i}", reports[i])))
    expect replies.count(reply => reply == "OK fresh") <= 1

    power_loss()
    start([])
    was_saved = seeds("mon") != []
    expect was_saved or not replies.any(reply => reply.starts_with("OK"))
    expect send("team", "ESTIMATE mon")
      .contains(if was_saved { " runs=1 cost=5 " } else { " runs=0 cost=0 " })

    // Once a wider run has "a", the first is only kept if it's known to reach "b".
    expect_fresh(send_list("mon", "a,c,d").run(2, "a,c,d", cost: 5))
    expect send("team", "SEEDS mon").ends_with("only=b") or not replies[2].starts_with("OK")
  })
}

test "whatever fails while repeats that miss checkpoints arrive at once, each miss that's OK counts" {
  set_time_limit(120s)
  with_server(() => {
    mon = send_list("mon", "a,b,c")
    for report in [mon.run(1, "a"), mon.run(2, "b"), mon.run(3, "a,b,c")] { expect_fresh(report) }

    repeats = [mon.run(3, "b,c"), mon.run(3, "a,c")]
    replies = simulate(() => tasks.map_index(2, i => send("w{i}", repeats[i])))

    power_loss()
    start([])
    lines = seeds("mon")
    stand_ins = [kept(1, "a"), kept(2, "b")]
    for i, reply in replies {
      expect lines.has(stand_ins[i]) or not reply.starts_with("OK")
    }

    [flaky] = lines.filter(line => not stand_ins.has(line)) else panic("only seed 3 reaches c")
    expect flaky.starts_with("seed=3 settings=- cost=1 varies={lines.size > 1} ")
  })
}

test "whatever fails, a list is saved whole or not at all, and its positions keep their names" {
  set_time_limit(120s)
  with_server(() => {
    expect send("w", send_list("mon", "a,b").run(1, "a", cost: 5)) == "OK fresh"
    reply = simulate(() => send("w", "LIST mon 2\nc\na"))

    power_loss()
    start([])
    was_saved = send("team", "ESTIMATE mon").starts_with("OK listed=3 ")
    expect was_saved or not reply.starts_with("OK")
    report = Build("mon", "c,a").run(2, "a", cost: 5)
    if not was_saved {
      expect is_refused(send("after", report), "no_list")
      _ = send_list("mon", "c,a")
    }

    expect send("after", report) == "OK fresh"
    expect send("team", "RARE mon") == "OK 1\nruns=2 seed=1 settings=- checkpoint=a"
  })
}

test "whatever fails, a carry is saved whole or not at all, and a retry finishes it" {
  set_time_limit(120s)
  with_two_days((_, tue) => {
    reply = simulate(() => send("w", "CARRY tue mon"))

    power_loss()
    start([])
    if is_refused(send("team", "DUE tue"), "not_carried") {
      expect not reply.starts_with("OK")
      expect is_refused(send("team", "MISSING tue"), "not_carried")
    } else {
      expect_nothing_rerun()
    }

    expect send("retry", "CARRY tue mon") == "OK carried=2"
    expect_nothing_rerun()
    expect send("retry", tue.run(1, "a")) == "OK carried"
  })
}

test "whatever fails, a carried run's report counts whole or not at all, and is never fresh" {
  set_time_limit(120s)
  with_two_days((_, tue) => {
    expect send("setup", "CARRY tue mon") == "OK carried=2"
    report = tue.run(2, "a,d")
    reply = simulate(() => send("w", report))

    power_loss()
    start([])
    was_saved = send("team", "DUE tue") == "OK 1\nseed=1 settings=- cost=1"
    expect was_saved or not reply.starts_with("OK")
    if not was_saved { expect_nothing_rerun() }
    expect send("retry", report) == if was_saved { "OK repeat" } else { "OK carried" }
    expect seeds("tue") == [kept(2, "d")]
    expect send("team", "ESTIMATE tue").contains(" reached=2 runs=0 cost=0 once=0 ")
    expect_missing("tue", [("due", 1, "b"), ("due", 1, "c")])
  })
}

test "whatever fails, a ceiling that was acknowledged is kept, and SEEDS agrees with it" {
  set_time_limit(120s)
  (before, after) = each(("-", "50"), ("50", "-"), ("100", "50"))
  with_slow_seed(_ => {
    set_ceiling("mon", before)
    reply = simulate(() => send("w", "CEILING mon {after}"))

    power_loss()
    start([])
    saved = send("team", "CEILING mon")
    expect saved == "OK ceiling={after}"
      or (saved == "OK ceiling={before}" and not reply.starts_with("OK"))
    if saved == "OK ceiling=50" { expect_quick_seeds() } else { expect_slow_seed() }
  })
}

test "whatever fails while a dropped build is removed, a new one of that name starts afresh" {
  set_time_limit(120s)
  with_server(() => {
    mon = send_list("mon", "a,b")
    expect_fresh(mon.run(1, "a,b", cost: 5))
    _ = send_list("tue", "a")
    expect send("w", "BUILDS") == "OK 2\nbuild=mon\nbuild=tue"
    expect send("w", "DROP mon") == "OK"
    expect send("w", "BUILDS") == "OK 1\nbuild=tue"
    for request in [mon.run(2, "a", cost: 5), "DROP mon"] {
      expect is_refused(send("w", request), "no_build")
    }

    expect_fresh(send_list("mon", "c").run(1, "c", cost: 7))
    simulate(() => wait(6s))

    wait(6s)
    expect is_refused(send("after", mon.run(2, "a", cost: 5)), "no_list")
    expect seeds("mon") == [kept(1, "c", cost: 7)]
  })
}

// ## Retries while the disk is slow

test "a report that's retried while it's still being saved counts once" {
  with_server(() => {
    report = send_list("mon", "a,b").run(1, "b", cost: 5)
    set_disk_fault(:slow(700ms))
    expect write_bytes("w", "{report}\n", 100ms).bytes() == ""
    close("w")
    expect send("retry", report) == "OK repeat"

    set_disk_fault(:ok)
    power_loss()
    start([])
    expect send("after", "ESTIMATE mon").contains(" reached=1 runs=1 cost=5 once=1 ")
  })
}

test "a carry that's retried while it's still being saved isn't acknowledged until it's on disk" {
  with_two_days((_, _) => {
    set_disk_fault(:slow(700ms))
    expect write_bytes("w", "CARRY tue mon\n", 100ms).bytes() == ""
    expect send("retry", "CARRY tue mon") == "OK carried=2"

    power_loss()
    set_disk_fault(:ok)
    start([])
    expect_nothing_rerun()
  })
}

// The second request finds nothing to change, but its OK still vouches for the first.
test "a ceiling that's retried while it's still being saved isn't acknowledged until it's on disk" {
  (before, after) = each(("-", "50"), ("50", "-"))
  with_slow_seed(_ => {
    set_ceiling("mon", before)
    set_disk_fault(:slow(700ms))
    expect write_bytes("w", "CEILING mon {after}\n", 100ms).bytes() == ""
    expect send("retry", "CEILING mon {after}") == "OK ceiling={after}"

    power_loss()
    set_disk_fault(:ok)
    start([])
    expect send("team", "CEILING mon") == "OK ceiling={after}"
  })
}

// ## A full server

test "a report that there's no memory for answers ERR full, and is accepted once there's room" {
  with_two_days((_, tue) => {
    report = tue.run(1, "a,b,c")
    before = send("w", "BUILDS\nESTIMATE tue")
    runtime.simulate_memory_shortage(true)
    reply = send("w", report)
    expect is_refused(reply, "full") and reply.contains("drop old builds")
    expect send("w", "BUILDS\nESTIMATE tue") == before
    expect send("w", "DROP mon") == "OK"

    runtime.simulate_memory_shortage(false)
    expect send("w", report) == "OK fresh"
  })
}

type Shortage = memory | disk

fn Shortage.set(self, is_on: Bool) {
  match self {
    :memory => runtime.simulate_memory_shortage(is_on)
    :disk => set_disk_fault(if is_on { :full } else { :ok })
  }
}

// The kinds of request that add data.
type Addition = build | list | fresh_run | repeat | carry | ceiling

fn Addition.request(self, mon: Build) -> Text {
  match self {
    :build => "LIST wed 1\na"
    :list => "LIST mon 1\nz"
    :fresh_run => mon.run(4, "e,f", settings: "x=1")
    :repeat => mon.run(1, "a,f")
    :carry => "CARRY tue mon"
    :ceiling => "CEILING mon 0"
  }
}

fn all_answers(connection: Str) -> Text {
  var requests: List<Text> = ["BUILDS", "DUE tue", "MISSING tue"]
  for query in ["ESTIMATE", "SETTINGS", "RARE", "SEEDS", "CEILING"] { requests.push("{query} mon") }

  send(connection, requests.join("\n"))
}

test "whatever there's no room for answers ERR full, changes nothing, and leaves the connection open" {
  (shortage, addition) = (each(Shortage.all), each(Addition.all))
  with_two_days((mon, _) => {
    request = addition.request(mon)
    before = all_answers("w")
    shortage.set(true)
    for _ in 0..2 { expect is_refused(send("w", request), "full") }

    expect all_answers("w") == before

    shortage.set(false)
    wait(1m)
    kill()
    start([])
    expect all_answers("team") == before
    expect send("team", request).starts_with("OK")
    expect all_answers("team") != before
  })
}

test "whatever fails, a request that answers ERR full has changed nothing" {
  set_time_limit(120s)
  addition = each(Addition.all)
  with_two_days((mon, _) => {
    before = all_answers("setup")
    close("setup")
    reply = simulate(() => send("w", addition.request(mon)))
    if not reply.starts_with("ERR full") { return }
    expect all_answers("team") == before

    wait(10s)
    kill()
    start([])
    expect all_answers("after") == before
  })
}
