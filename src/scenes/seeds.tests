// Which runs SEEDS keeps on a build that has no ceiling, and in what order.
import server/scenarios { close, kill, start }
import ./setup {
  expect_fresh, expect_repeat, expect_reply, kept, seeds, send, send_list, with_server,
}

with scenarios

// ## Few runs

test "kept runs give way to a wider run, and to a cheaper one that's as wide" {
  with_server(() => {
    mon = send_list("mon", "a,b,c,d")
    expect_fresh(mon.run(0, ""))
    expect send("team", "SEEDS mon") == "OK 0"

    expect_fresh(mon.run(1, "a", cost: 5))
    expect_fresh(mon.run(2, "b", cost: 5))
    expect_fresh(mon.run(3, "d", cost: 5, settings: "x=1"))
    expect seeds("mon").size == 3

    expect_fresh(mon.run(4, "a,b,c", cost: 50))
    for seed in [5, 6] { expect_fresh(mon.run(seed, "a,b,c", cost: 40)) }

    expect send("team", "SEEDS mon") == """
      OK 2
      seed=5 settings=- cost=40 varies=false only=a
      seed=3 settings=x=1 cost=5 varies=false only=d
      """
  })
}

test "a narrow run is kept in place of many wider ones that each add one of its checkpoints" {
  is_narrow_first = each(false, true)
  with_server(() => {
    mon = send_list("mon", "a,b,c,d,e,w,x,y,z")
    narrow = mon.run(9, "w,x,y,z", cost: 5, settings: "mode=errors")
    if is_narrow_first { expect_fresh(narrow) }
    for seed, own in ["w", "x", "y", "z"] {
      expect_fresh(mon.run(seed, "a,b,c,d,e,{own}", cost: 5, settings: "mode=broad"))
    }

    if not is_narrow_first { expect_fresh(narrow) }
    expect seeds("mon") == [
      kept(0, "a", cost: 5, settings: "mode=broad"),
      kept(9, "x", cost: 5, settings: "mode=errors"),
    ]
  })
}

test "the seeds start with the run that adds the most, even once the widest run is left out" {
  with_server(() => {
    mon = send_list("mon", "a,b,c,d,e,f,x,y,z")
    expect_fresh(mon.run(1, "a,b,c,d,e,f", cost: 5))
    expect_fresh(mon.run(2, "a,b,c,d,x", cost: 5))
    expect_fresh(mon.run(3, "e,f,y,z", cost: 5))
    expect seeds("mon") == [kept(2, "x", cost: 5), kept(3, "y", cost: 5)]
  })
}

// ## Ties

test "of runs that add equally the cheapest is kept, and few runs still come first" {
  order = each([0, 1, 2], [0, 2, 1], [1, 0, 2], [1, 2, 0], [2, 0, 1], [2, 1, 0])
  with_server(() => {
    mon = send_list("mon", "a,b,c,d,e,f")
    reports = [mon.run(1, "a,b,c", cost: 10), mon.run(2, "a,d", cost: 9_000), mon.run(3, "d")]
    for i in order { expect_fresh(reports[i]) }

    expect seeds("mon") == [kept(1, "a", cost: 10), kept(3, "d")]

    expect_fresh(mon.run(4, "a,b,c,d", cost: 20_000))
    expect seeds("mon") == [kept(4, "a", cost: 20_000)]

    expect_reply("CEILING mon 10000", "OK ceiling=10000")
    expect seeds("mon") == [kept(1, "a", cost: 10), kept(3, "d")]
  })
}

test "of runs that add equally and cost the same, the wider is kept" {
  with_server(() => {
    mon = send_list("mon", "a,b,c,d")
    expect_fresh(mon.run(1, "a,b,c", cost: 10))
    expect_fresh(mon.run(2, "d", cost: 10))
    expect_fresh(mon.run(3, "a,d", cost: 10))
    expect seeds("mon") == [kept(1, "b", cost: 10), kept(3, "d", cost: 10)]

    expect_fresh(mon.run(4, "d", cost: 9))
    expect seeds("mon") == [kept(1, "a", cost: 10), kept(4, "d", cost: 9)]
  })
}

test "a slow run gives way to a quick one that adds the same to the rest of the list" {
  with_server(() => {
    mon = send_list("mon", "a,b,c,d,e,f")
    expect_fresh(mon.run(1, "a,b,c,d", cost: 9_000))
    expect_fresh(mon.run(2, "d,e,f", cost: 10))
    expect_fresh(mon.run(3, "a,b,c"))
    expect seeds("mon") == [kept(3, "a"), kept(2, "d", cost: 10)]
  })
}

// ## Runs that vary

test "a checkpoint that only a repeat reached is kept, and that run is marked" {
  with_server(() => {
    mon = send_list("mon", "a,b,c")
    expect_fresh(mon.run(1, "a", cost: 5))
    expect_fresh(mon.run(2, "a,b", cost: 5))
    expect_repeat(mon.run(1, "c", cost: 9))
    expect seeds("mon") == [kept(2, "a", cost: 5), kept(1, "c", cost: 5, varies: true)]
  })
}

test "steady runs are kept in place of one that reaches their checkpoints by turns" {
  with_server(() => {
    mon = send_list("mon", "a,b,c,d")
    for report in [mon.run(1, "a,b"), mon.run(2, "a,c"), mon.run(3, "a,b")] { expect_fresh(report) }

    expect_repeat(mon.run(3, "a,c"))
    expect seeds("mon").sorted() == [kept(1, "b"), kept(2, "c")]
  })
}

test "a run that's sure of what a repeat missed takes over, and if none is, any that reached it" {
  with_server(() => {
    mon = send_list("mon", "a,b,c,d")
    for report in [mon.run(1, "a"), mon.run(2, "b"), mon.run(3, "a,b,c")] { expect_fresh(report) }

    expect seeds("mon") == [kept(3, "a")]

    estimate = send("team", "ESTIMATE mon")
    expect_repeat(mon.run(3, "a,c"))
    expect seeds("mon") == [kept(3, "a", varies: true), kept(2, "b")]

    kill()
    start([])
    close("team")
    expect seeds("mon") == [kept(3, "a", varies: true), kept(2, "b")]
    expect send("team", "ESTIMATE mon") == estimate

    expect_repeat(mon.run(2, ""))
    expect seeds("mon") == [kept(3, "a", varies: true)]

    expect_fresh(mon.run(4, "b"))
    expect seeds("mon") == [kept(3, "a", varies: true), kept(4, "b")]
  })
}

test "a run that varies is ranked by what it counts for, and not by all that it reached" {
  with_server(() => {
    mon = send_list("mon", "a,b,c,d")
    expect_fresh(mon.run(1, "a,b,c,d"))
    expect_repeat(mon.run(1, "d"))
    expect_fresh(mon.run(2, "a,b,c"))
    expect seeds("mon") == [kept(2, "a"), kept(1, "d", varies: true)]
  })
}

test "a run that's sure of nothing is kept for what no other has reached" {
  with_server(() => {
    mon = send_list("mon", "a,b,c,d")
    expect_fresh(mon.run(1, "a"))
    expect_repeat(mon.run(1, "b"))
    expect seeds("mon") == [kept(1, "a", varies: true)]
  })
}

test "a repeat on a list that doesn't name a checkpoint has missed it" {
  with_server(() => {
    mon = send_list("mon", "a,b")
    for report in [mon.run(1, "a,b"), mon.run(2, "b")] { expect_fresh(report) }

    expect_repeat(send_list("mon", "b,a").run(1, "b,a"))
    expect seeds("mon") == [kept(1, "a")]

    expect_repeat(send_list("mon", "a").run(1, "a"))
    expect seeds("mon").sorted() == [kept(1, "a", varies: true), kept(2, "b")]
  })
}

test "the one steady run among a thousand is found, though it was never kept" {
  set_time_limit(120s)
  with_server(() => {
    mon = send_list("mon", "a,b,c,d")
    for seed in 1..=1_000 { expect_fresh(mon.run(seed, "a")) }

    for seed in 1..=1_000 {
      if seed != 500 { expect_repeat(mon.run(seed, "")) }
    }

    expect seeds("mon") == [kept(500, "a")]
  })
}
