// What the fresh runs say about further testing: RARE, ESTIMATE and SETTINGS.
import server/scenarios
import ./setup { expect_fresh, expect_repeat, is_refused, send, send_list, with_server }

with scenarios

// ## Rare checkpoints

test "a checkpoint is rare until six runs have reached it, and repeats don't count" {
  with_server(() => {
    mon = send_list("mon", "entry,retry loop,overflow,never")
    expect send("team", "RARE mon") == "OK 0"
    for seed in 1..=5 { expect_fresh(mon.run(seed, "entry")) }

    expect_fresh(mon.run(9, "overflow,overflow,overflow", settings: "size=big"))
    expect_repeat(mon.run(9, "entry,retry loop,overflow", settings: "size=big"))
    expect send("team", "RARE mon") == """
      OK 2
      runs=1 seed=9 settings=size=big checkpoint=overflow
      runs=5 seed=1 settings=- checkpoint=entry
      """

    expect_fresh(mon.run(6, "retry loop,entry"))
    expect send("team", "RARE mon") == """
      OK 2
      runs=1 seed=6 settings=- checkpoint=retry loop
      runs=1 seed=9 settings=size=big checkpoint=overflow
      """
    expect is_refused(send("team", "RARE missing"), "no_build")
  })
}

// ## Estimates

test "the estimate comes from the checkpoints that one run reached, and repeats don't move it" {
  with_server(() => {
    mon = send_list("mon", "a,b,c,d,e,f,g,h,i,j")
    expect_fresh(mon.run(1, "a,b,c", cost: 10))
    expect_fresh(mon.run(2, "a,b", cost: 10))
    expect_fresh(mon.run(3, "a,d", cost: 20, settings: "x=1"))
    expect_fresh(mon.run(4, "a", cost: 20, settings: "x=1"))
    so_far = "OK listed=10 reached=4 runs=4 cost=60 once=2 new_per_run=0.5 cost_per_new=30 twice=1"
    expect send("team", "ESTIMATE mon") == "{so_far} undiscovered=2 more_runs=4 expected_new=1.264"

    expect_repeat(mon.run(1, "a,b,c", cost: 10))
    expect_repeat(mon.run(3, "a,c,j", cost: 500, settings: "x=1"))
    expect send("team", "ESTIMATE mon 1000")
      == "{so_far} undiscovered=2 more_runs=1000 expected_new=2"
    expect send("team", "ESTIMATE mon 0") == "{so_far} undiscovered=2 more_runs=0 expected_new=0"
    expect is_refused(send("team", "ESTIMATE mon -1"), "bad_runs")
  })
}

test "with no runs nothing is known, and with everything reached nothing is left" {
  with_server(() => {
    mon = send_list("mon", "a,b")
    expect send("team", "ESTIMATE mon 5")
      == "OK listed=2 reached=0 runs=0 cost=0 once=0 new_per_run=unknown cost_per_new=unknown "
        + "twice=0 undiscovered=unknown more_runs=5 expected_new=unknown"

    expect_fresh(mon.run(1, "a", cost: 0))
    expect send("team", "ESTIMATE mon").ends_with("undiscovered=1 more_runs=1 expected_new=0.6321")

    expect_fresh(mon.run(2, "b", cost: 0))
    expect send("team", "ESTIMATE mon").ends_with("undiscovered=0 more_runs=2 expected_new=0")
  })
}

// ## Settings

test "settings are ranked by what a discovery costs, and lose credit when another run catches up" {
  with_server(() => {
    mon = send_list("mon", "a,b,c,d,e")
    expect send("team", "SETTINGS mon") == "OK 0"

    deep = mon.run(1, "a,b,c,d", cost: 90, settings: "mode=deep")
    expect_fresh(mon.run(1, "a", cost: 5))
    expect_fresh(deep)
    expect_fresh(mon.run(1, "a,e", cost: 4, settings: "mode=wide"))
    expect_fresh(mon.run(2, "a", cost: 6, settings: "mode=wide"))
    expect send("team", "SETTINGS mon") == """
      OK 3
      settings=mode=wide runs=2 cost=10 once=1 new_per_run=0.5 cost_per_new=10
      settings=mode=deep runs=1 cost=90 once=3 new_per_run=3 cost_per_new=30
      settings=- runs=1 cost=5 once=0 new_per_run=0 cost_per_new=unknown
      """

    expect_fresh(mon.run(2, "e", cost: 5))
    expect_repeat(deep)
    expect send("team", "SETTINGS mon") == """
      OK 3
      settings=mode=deep runs=1 cost=90 once=3 new_per_run=3 cost_per_new=30
      settings=- runs=2 cost=10 once=0 new_per_run=0 cost_per_new=unknown
      settings=mode=wide runs=2 cost=10 once=0 new_per_run=0 cost_per_new=unknown
      """
  })
}

test "when runs cost nothing, the settings that find most in a run come first" {
  with_server(() => {
    mon = send_list("mon", "a,b,c")
    expect_fresh(mon.run(1, "", cost: 0, settings: "n=1"))
    expect_fresh(mon.run(1, "a", cost: 0, settings: "n=2"))
    expect_fresh(mon.run(1, "b,c", cost: 0, settings: "n=3"))
    ranking = send("team", "SETTINGS mon").lines()[1..].map(line => copy line.cut(' ').0)
    expect ranking == ["settings=n=3", "settings=n=2", "settings=n=1"]
  })
}
