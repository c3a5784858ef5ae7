// Carrying the seeds to the next build: CARRY, DUE and MISSING.
import server/scenarios { kill, start, wait }
import ./setup {
  Build, expect_carried, expect_fresh, expect_repeat, is_refused, kept, seeds, send, send_list,
  with_server,
}

with scenarios

// SEEDS on "mon" is seed 1 and then seed 2. "tue" has no runs, and its list is in the other order.
pub fn with_two_days(scenario: fn(Build, Build)) {
  with_server(() => {
    mon = send_list("mon", "a,b,c,d,e,f")
    tue = send_list("tue", "f,e,d,c,b,a")
    for report in [mon.run(1, "a,b,c"), mon.run(2, "a,d"), mon.run(3, "a")] { expect_fresh(report) }

    scenario(mon, tue)
  })
}

// Each line has a state, a seed and a checkpoint.
pub fn expect_missing(build: Str, lines: [(Str, Int, Str)]) {
  var expected = "OK {lines.size}"
  for (state, seed, name) in lines {
    expected.add("\nstate={state} seed={seed} settings=- checkpoint={name}")
  }

  expect send("team", "MISSING {build}") == expected
}

// This is how "tue" is just after it has carried from "mon".
pub fn expect_nothing_rerun() {
  expect_missing("tue", [("due", 1, "a"), ("due", 1, "b"), ("due", 1, "c"), ("due", 2, "d")])
  expect send("team", "DUE tue") == "OK 2\nseed=1 settings=- cost=1\nseed=2 settings=- cost=1"
  expect seeds("tue") == []
}

// ## Making a carry

test "carried runs are due, and aren't in SEEDS until they're reported" {
  with_two_days((_, _) => {
    expect send("team", "CARRY tue mon") == "OK carried=2"
    expect_nothing_rerun()
  })
}

test "a run that was carried can be carried again, with settings that no fresh run has used" {
  with_two_days((mon, tue) => {
    expect_fresh(mon.run(4, "a,b,c,d,e", cost: 5, settings: "y=2,x=1"))
    expect send("team", "CARRY tue mon") == "OK carried=1"
    expect_carried(tue.run_spelled("004 7 x=1,y=2 5 4"))
    _ = send_list("wed", "a,b,d,e,f")
    expect send("team", "CARRY wed tue") == "OK carried=1"
    expect send("team", "DUE wed") == "OK 1\nseed=4 settings=x=1,y=2 cost=7"
  })
}

test "a build carries once, and keeps what it carried whatever happens to the earlier one" {
  with_two_days((mon, _) => {
    expect send("w", "CARRY tue mon") == "OK carried=2"
    expect_fresh(mon.run(4, "f"))
    expect send("w", "CARRY tue mon") == "OK carried=2"
    expect send("w", "DROP mon") == "OK"
    wait(each(0s, 6s))  // Long enough, or not, for its rows to be removed.
    kill()
    start([])
    expect_nothing_rerun()
    expect send("team", "CARRY tue mon") == "OK carried=2"

    for build in ["sun", "mon"] { _ = send_list(build, "a") }

    expect is_refused(send("team", "CARRY tue sun"), "already_carried")
    expect is_refused(send("team", "CARRY tue nope"), "no_build")
    expect is_refused(send("team", "CARRY tue tue"), "same_build")
    expect send("team", "CARRY tue mon") == "OK carried=2"
    expect_nothing_rerun()
  })
}

test "a carry needs two builds, and is forgotten when its build is dropped" {
  with_two_days((_, _) => {
    for (request, code) in [
      ("CARRY tue nope", "no_build"),
      ("CARRY nope mon", "no_build"),
      ("CARRY nope nope", "no_build"),
      ("CARRY tue naïve", "bad_build"),
      ("CARRY tue tue", "same_build"),
      ("DUE tue", "not_carried"),
      ("MISSING tue", "not_carried"),
      ("DUE nope", "no_build"),
      ("MISSING nope", "no_build"),
    ] {
      expect is_refused(send("team", request), code)
    }

    expect send("team", "CARRY tue mon") == "OK carried=2"
    expect send("team", "DROP tue") == "OK"
    new_tue = send_list("tue", "f,e,d,c,b,a")
    expect is_refused(send("team", "DUE tue"), "not_carried")
    expect_fresh(new_tue.run(1, "a,b,c"))
  })
}

test "carrying no runs is still the build's one carry" {
  with_two_days((_, _) => {
    expect send("team", "CARRY mon tue") == "OK carried=0"
    for query in ["DUE", "MISSING"] { expect send("team", "{query} mon") == "OK 0" }

    _ = send_list("sun", "a")
    expect is_refused(send("team", "CARRY mon sun"), "already_carried")
  })
}

// ## Reports of carried runs

test "a carried run's report makes what it reached known, and isn't evidence" {
  with_two_days((_, tue) => {
    expect send("team", "CARRY tue mon") == "OK carried=2"
    expect_carried(tue.run(1, "a,b", cost: 9))
    expect send("team", "DUE tue") == "OK 1\nseed=2 settings=- cost=1"
    expect_missing("tue", [("lost", 1, "c"), ("due", 2, "d")])
    expect seeds("tue") == [kept(1, "b", cost: 9)]
    for query in ["SETTINGS", "RARE"] { expect send("team", "{query} tue") == "OK 0" }

    expect send("team", "ESTIMATE tue")
      == "OK listed=6 reached=2 runs=0 cost=0 once=0 new_per_run=unknown cost_per_new=unknown "
        + "twice=0 undiscovered=unknown more_runs=0 expected_new=unknown"
  })
}

fn expect_only_e_discovered() {
  expect send("team", "DUE tue") == "OK 0"
  expect send("team", "RARE tue") == "OK 1\nruns=1 seed=3 settings=- checkpoint=e"
  expect send("team", "SETTINGS tue")
    == "OK 1\nsettings=- runs=1 cost=1 once=1 new_per_run=1 cost_per_new=1"
  expect send("team", "ESTIMATE tue")
    == "OK listed=6 reached=4 runs=1 cost=1 once=1 new_per_run=1 cost_per_new=1 twice=0 "
      + "undiscovered=1 more_runs=1 expected_new=0.6321"
}

test "what's known is no discovery, whichever report comes first, and repeats make nothing known" {
  is_fresh_first = each(false, true)
  with_two_days((_, tue) => {
    expect send("team", "CARRY tue mon") == "OK carried=2"
    expect_carried(tue.run(1, "a,b", cost: 9))
    fresh = tue.run(3, "a,d,e")
    if is_fresh_first {
      expect_fresh(fresh)
      expect send("team", "ESTIMATE tue").contains(" reached=4 runs=1 cost=1 once=2 ")
      expect_missing("tue", [("lost", 1, "c")])
      expect send("team", "DUE tue") == "OK 1\nseed=2 settings=- cost=1"
    }

    expect_carried(tue.run(2, "a,d"))
    if not is_fresh_first { expect_fresh(fresh) }
    expect_only_e_discovered()

    expect_repeat(tue.run(1, "a,b,c,e"))
    expect_missing("tue", [])
    expect_only_e_discovered()
  })
}

test "what a carried run only reaches on a repeat isn't missing, and can still be discovered" {
  with_server(() => {
    (mon, tue) = (send_list("mon", "a,b,c,d"), send_list("tue", "a,b,c,d"))
    expect_fresh(mon.run(1, "a,b", cost: 10))
    expect send("team", "CARRY tue mon") == "OK carried=1"
    expect_carried(tue.run(1, "", cost: 10))
    expect_missing("tue", [("lost", 1, "a"), ("lost", 1, "b")])

    expect_repeat(tue.run(1, "a,b", cost: 10))
    expect_missing("tue", [])
    expect send("team", "ESTIMATE tue").contains(" reached=0 runs=0 ")
    expect seeds("tue") == [kept(1, "a", cost: 10, varies: true)]

    expect_fresh(tue.run(7, "a,b", cost: 10))
    expect seeds("tue") == [kept(7, "a", cost: 10)]
    expect send("team", "ESTIMATE tue")
      == "OK listed=4 reached=2 runs=1 cost=10 once=2 new_per_run=2 cost_per_new=5 twice=0 "
        + "undiscovered=2 more_runs=1 expected_new=1.264"
  })
}

test "a run that the build had before it carried stays fresh evidence, and isn't due" {
  with_two_days((_, tue) => {
    expect_fresh(tue.run(1, "a,b,c"))
    expect send("team", "CARRY tue mon") == "OK carried=2"
    expect_fresh(tue.run(2, "", settings: "x=1"))
    expect_repeat(tue.run(1, "a,b,c"))
    expect send("team", "DUE tue") == "OK 1\nseed=2 settings=- cost=1"
    expect_missing("tue", [("due", 2, "d")])
    expect send("team", "ESTIMATE tue").contains(" reached=3 runs=2 cost=2 once=3 ")
  })
}

// ## Missing checkpoints

test "a missing checkpoint is lost, flaky, due or gone, and a new list can bring it back" {
  with_two_days((mon, _) => {
    expect_repeat(mon.run(1, "a,c"))
    wed = send_list("wed", "a,b,d,e,f")
    expect send("team", "CARRY wed mon") == "OK carried=2"
    expect_carried(wed.run(1, ""))
    expect_missing("wed", [("lost", 1, "a"), ("flaky", 1, "b"), ("due", 2, "d"), ("gone", 1, "c")])

    _ = send_list("wed", "c")
    expect_missing("wed", [("lost", 1, "a"), ("lost", 1, "c"), ("flaky", 1, "b"), ("due", 2, "d")])
  })
}

test "a missing checkpoint's run counted for it, though one above it in SEEDS once reached it" {
  with_two_days((mon, tue) => {
    expect_repeat(mon.run(1, "a,b,c,d,f"))
    expect send("team", "CARRY tue mon") == "OK carried=2"
    expect_carried(tue.run(1, "a,b,c"))
    expect_missing("tue", [("flaky", 1, "f"), ("due", 2, "d")])
  })
}

test "a checkpoint that any of the build's lists names is lost, and not gone" {
  with_server(() => {
    expect_fresh(send_list("mon", "a,b,c").run(1, "a,b,c", cost: 10))
    _ = send_list("tue", "a,b,c")
    shorter = send_list("tue", "a,b")
    expect send("team", "CARRY tue mon") == "OK carried=1"
    expect_carried(shorter.run(1, "a,b", cost: 10))
    expect_missing("tue", [("lost", 1, "c")])
    expect send("team", "ESTIMATE tue").starts_with("OK listed=3 reached=2 runs=0 ")
  })
}

test "what's still lost or due isn't passed on to the next build" {
  with_server(() => {
    mon = send_list("mon", "a,b,c")
    tue = send_list("tue", "a,b,c")
    wed = send_list("wed", "a,b,c")
    expect_fresh(mon.run(1, "a,b", cost: 10))
    expect_fresh(mon.run(2, "c", cost: 10))
    expect send("team", "CARRY tue mon") == "OK carried=2"
    expect_carried(tue.run(1, "a", cost: 10))
    expect_missing("tue", [("lost", 1, "b"), ("due", 2, "c")])

    expect send("team", "CARRY wed tue") == "OK carried=1"
    expect_carried(wed.run(1, "a", cost: 10))
    for query in ["DUE", "MISSING"] { expect send("team", "{query} wed") == "OK 0" }

    expect_missing("tue", [("lost", 1, "b"), ("due", 2, "c")])
  })
}

test "missing checkpoints go by the bytes of their names" {
  with_server(() => {
    names = "é,z,a b,a,Z,9,10"
    expect_fresh(send_list("mon", names).run(1, names))
    _ = send_list("tue", "x")
    expect send("team", "CARRY tue mon") == "OK carried=1"
    in_order: List<Str> = ["10", "9", "Z", "a", "a b", "z", "é"]
    expect_missing("tue", in_order.map(name => ("gone", 1, name)))
  })
}
