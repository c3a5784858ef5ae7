// Setting a ceiling on a seed's cost, and which runs SEEDS keeps under one.
import server/scenarios { kill, start, wait }
import ./carries { expect_missing }
import ./setup {
  Build, expect_fresh, expect_repeat, expect_reply, is_refused, kept, seeds, send, send_list,
  with_server,
}

with scenarios

// SEEDS on "mon" is seed 1 alone, which is slow. Nothing has reached f.
pub fn with_slow_seed(scenario: fn(Build)) {
  with_server(() => {
    mon = send_list("mon", "a,b,c,d,e,f")
    expect_fresh(mon.run(1, "a,b,c,d,e", cost: 100))
    expect_fresh(mon.run(2, "a,b,c", cost: 10))
    expect_fresh(mon.run(3, "d,e", cost: 20))
    expect_fresh(mon.run(4, "a", cost: 5))
    scenario(mon)
  })
}

pub fn set_ceiling(build: Str, cost: Str) {
  expect_reply("CEILING {build} {cost}", "OK ceiling={cost}")
}

pub fn expect_slow_seed() { expect seeds("mon") == [kept(1, "a", cost: 100)] }

pub fn expect_quick_seeds() {
  expect seeds("mon") == [kept(2, "a", cost: 10), kept(3, "d", cost: 20)]
}

// ## Setting a ceiling

test "a ceiling is set, replaced and removed, on just its own build" {
  with_slow_seed(_ => {
    _ = send_list("tue", "f,e,d,c,b,a")
    expect send("team", "CEILING mon") == "OK ceiling=-"
    for (sent, meant) in [("50", "50"), ("020", "20"), ("0", "0"), ("-", "-"), ("-", "-")] {
      expect send("team", "CEILING mon {sent}") == "OK ceiling={meant}"
      expect send("team", "CEILING mon") == "OK ceiling={meant}"
      expect send("team", "CEILING tue") == "OK ceiling=-"
    }
  })
}

test "a ceiling needs a build and a cost, and a refused one changes nothing" {
  with_slow_seed(_ => {
    for cost in ["5", "-", ""] {
      expect is_refused(send("team", "CEILING nope {cost}"), "no_build")
    }

    expect is_refused(send("team", "CEILING naïve 5"), "bad_build")
    expect is_refused(send("team", "CEILING nope 1.5"), "bad_cost")
    set_ceiling("mon", "1000000000000000")
    for cost in ["1000000000000001", "-1", "1.5", "+1", "--", "99999999999999999999"] {
      expect is_refused(send("team", "CEILING mon {cost}"), "bad_cost")
    }

    expect is_refused(send("stranger", "CEILING mon 5 6"), "unknown")
    expect send("team", "CEILING mon") == "OK ceiling=1000000000000000"
  })
}

test "a ceiling survives a restart, and is forgotten when its build is dropped" {
  with_slow_seed(_ => {
    set_ceiling("mon", "50")
    kill()
    start([])
    expect send("team", "CEILING mon") == "OK ceiling=50"
    expect_quick_seeds()

    expect send("team", "DROP mon") == "OK"
    _ = send_list("mon", "a,b,c,d,e,f")
    expect send("team", "CEILING mon") == "OK ceiling=-"
    set_ceiling("mon", "0")
    expect seeds("mon") == []

    wait(6s)  // Long enough for the old build's rows to be removed.
    expect send("team", "CEILING mon") == "OK ceiling=0"
  })
}

// ## Runs within the ceiling

test "under a ceiling, quick runs take a slow one's place, and the estimates don't change" {
  with_slow_seed(_ => {
    queries = "ESTIMATE mon\nSETTINGS mon\nRARE mon"
    estimates = send("team", queries)
    expect_slow_seed()

    set_ceiling("mon", "50")
    expect_quick_seeds()
    expect send("team", queries) == estimates
  })
}

test "a run that costs exactly the ceiling is within it, and removing the ceiling undoes it" {
  with_slow_seed(_ => {
    for (cost, is_slow) in [("99", false), ("100", true), ("20", false), ("-", true), ("-", true)] {
      set_ceiling("mon", cost)
      if is_slow { expect_slow_seed() } else { expect_quick_seeds() }
    }
  })
}

test "a later run counts as evidence whatever it costs, and is kept if it's within the ceiling" {
  with_slow_seed(mon => {
    set_ceiling("mon", "50")
    expect_fresh(mon.run(5, "a,b,c,d,e", cost: 51))
    expect send("team", "ESTIMATE mon").contains(" runs=5 cost=186 ")
    expect_quick_seeds()

    expect_fresh(mon.run(6, "a,b,c,d,e", cost: 50))
    expect seeds("mon") == [kept(6, "a", cost: 50)]
  })
}

test "a repeat's cost doesn't move a run across the ceiling" {
  with_slow_seed(mon => {
    set_ceiling("mon", "50")
    expect_repeat(mon.run(1, "a,b,c,d,e", cost: 1))
    expect_repeat(mon.run(2, "a,b,c", cost: 900))
    expect_quick_seeds()
  })
}

test "when a repeat misses a checkpoint, a run within the ceiling takes over" {
  with_slow_seed(mon => {
    set_ceiling("mon", "50")
    expect_fresh(mon.run(5, "c", cost: 30))
    expect_quick_seeds()

    expect_repeat(mon.run(2, "a,b", cost: 10))
    expect seeds("mon")
      == [kept(2, "a", cost: 10, varies: true), kept(3, "d", cost: 20), kept(5, "c", cost: 30)]
  })
}

test "a carry follows the earlier build's ceiling, and doesn't take it along" {
  with_slow_seed(_ => {
    set_ceiling("mon", "50")
    _ = send_list("tue", "a,b,c,d,e,f")
    expect send("team", "CARRY tue mon") == "OK carried=2"
    for cost in ["50", "-"] {
      set_ceiling("mon", cost)
      expect send("team", "DUE tue") == "OK 2\nseed=2 settings=- cost=10\nseed=3 settings=- cost=20"
      expect_missing("tue", [
        ("due", 2, "a"),
        ("due", 2, "b"),
        ("due", 2, "c"),
        ("due", 3, "d"),
        ("due", 3, "e"),
      ])
      expect send("team", "CEILING tue") == "OK ceiling=-"
    }
  })
}

// ## Runs over the ceiling

test "a run over the ceiling is kept for what only it reached, and makes quick ones redundant" {
  with_slow_seed(mon => {
    set_ceiling("mon", "50")
    expect_fresh(mon.run(5, "d,e,f", cost: 70))
    expect seeds("mon") == [kept(2, "a", cost: 10), kept(5, "f", cost: 70)]

    _ = send_list("tue", "a,b,c,d,e,f")
    expect send("team", "CARRY tue mon") == "OK carried=2"
    expect send("team", "MISSING tue").ends_with("state=due seed=5 settings=- checkpoint=f")

    expect_fresh(mon.run(6, "f", cost: 50))
    expect seeds("mon") == [kept(2, "a", cost: 10), kept(3, "d", cost: 20), kept(6, "f", cost: 50)]
  })
}

test "a run over the ceiling is kept for what only it is sure of" {
  with_slow_seed(mon => {
    set_ceiling("mon", "50")
    expect_repeat(mon.run(2, "a,b", cost: 10))
    expect seeds("mon") == [kept(1, "c", cost: 100)]

    // Once no run is sure of c, the quick one counts for it again.
    expect_repeat(mon.run(1, "a,b,d,e", cost: 100))
    expect seeds("mon") == [kept(2, "a", cost: 10, varies: true), kept(3, "d", cost: 20)]
  })
}

test "where the ceiling can't be met, the slowest seed is as quick as it can be" {
  with_slow_seed(_ => {
    // A slow run's `only` says why it's kept. With a ceiling of 5, seed 4 would do for a.
    for (cost, only) in [("0", "a"), ("5", "b"), ("19", "a")] {
      set_ceiling("mon", cost)
      expect seeds("mon") == [kept(2, only, cost: 10), kept(3, "d", cost: 20)]
    }
  })
}

test "where a slow seed has to be kept, one nearly as slow is preferred to two just over the ceiling" {
  with_server(() => {
    mon = send_list("mon", "a,b,c")
    expect_fresh(mon.run(1, "a", cost: 9_000))
    expect_fresh(mon.run(2, "b", cost: 51))
    expect_fresh(mon.run(3, "c", cost: 51))
    expect_fresh(mon.run(4, "b,c", cost: 8_999))
    set_ceiling("mon", "50")
    expect seeds("mon") == [kept(4, "b", cost: 8_999), kept(1, "a", cost: 9_000)]

    set_ceiling("mon", "51")
    expect seeds("mon")
      == [kept(2, "b", cost: 51), kept(3, "c", cost: 51), kept(1, "a", cost: 9_000)]
  })
}
