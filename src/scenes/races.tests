// Requests that arrive at the same time. Each scene runs in many orders, with no faults.
import tasks
import server/scenarios { wait }
import ./carries { expect_missing, expect_nothing_rerun, with_two_days }
import ./ceilings { expect_quick_seeds, expect_slow_seed, with_slow_seed }
import ./setup { expect_fresh, is_refused, list_id, seeds, send, send_list, with_server }

with scenarios

test "when workers report the same run at once, it's fresh for just one" {
  with_server(() => {
    report = send_list("mon", "a").run(1, "a")
    replies = simulate(only: [], () => tasks.map_index(3, i => send("w{i}", report)))
    expect replies.sorted() == ["OK fresh", "OK repeat", "OK repeat"]
  })
}

test "a report or a query that races with a drop and a new list belongs to one build or the other" {
  with_server(() => {
    mon = send_list("mon", "a,b")
    expect_fresh(mon.run(1, "a", cost: 5))
    requests = ["DROP mon\nLIST mon 2\nb\na", mon.run(2, "b", cost: 5), "RARE mon"]
    replies = simulate(only: [], () => tasks.map_index(3, i => send("c{i}", requests[i])))

    expect replies[0] == "OK\nOK {list_id("b\na")}"
    expect replies[1] == "OK fresh" or ["no_build", "no_list"].any(it => is_refused(replies[1], it))
    first = "runs=1 seed=1 settings=- checkpoint=a"
    second = "runs=1 seed=2 settings=- checkpoint=b"
    expect replies[2] == "OK 1\n{first}"
      or (replies[2] == "OK 2\n{first}\n{second}" and replies[1] == "OK fresh")
      or is_refused(replies[2], "no_build")
      or replies[2] == "OK 0"

    wait(6s)
    expect send("team", "ESTIMATE mon").starts_with("OK listed=2 reached=0 runs=0 cost=0 ")
    expect seeds("mon") == []
  })
}

test "when carries from two builds race, one build wins and its retry is told the same" {
  with_two_days((_, _) => {
    _ = send_list("sun", "a")
    requests = ["CARRY tue mon", "CARRY tue sun", "CARRY tue mon"]
    replies = simulate(only: [], () => tasks.map_index(3, i => send("c{i}", requests[i])))

    expect replies[0] == replies[2]
    if replies[0] == "OK carried=2" {
      expect is_refused(replies[1], "already_carried")
      expect_nothing_rerun()
    } else {
      expect is_refused(replies[0], "already_carried") and replies[1] == "OK carried=0"
      expect_missing("tue", [])
    }
  })
}

test "reports on either build that race with a carry come wholly before it or after it" {
  delays = each([0ms, 0ms, 0ms], [50ms, 0ms, 50ms], [0ms, 50ms, 50ms])
  with_two_days((mon, tue) => {
    requests = ["CARRY tue mon", mon.run(4, "f"), tue.run(1, "a,b,c")]
    replies = simulate(only: [], () => tasks.map_index(3, i => {
      _ = tasks.sleep(delays[i])
      send("c{i}", requests[i])
    }))

    if replies[0] == "OK carried=2" {
      expect_missing("tue", [("due", 2, "d")])
    } else {
      expect replies[0] == "OK carried=3"
      expect_missing("tue", [("due", 2, "d"), ("due", 4, "f")])
    }

    expect replies[2] == "OK fresh" or replies[2] == "OK carried"
    counts = if replies[2] == "OK fresh" { "runs=1 cost=1 once=3" } else { "runs=0 cost=0 once=0" }
    expect send("team", "ESTIMATE tue").contains(" reached=3 {counts} ")
  })
}

test "a carry that races with a drop of the earlier build is whole, or is refused" {
  with_two_days((_, _) => {
    requests = ["CARRY tue mon", "DROP mon"]
    replies = simulate(only: [], () => tasks.map_index(2, i => send("c{i}", requests[i])))

    wait(6s)
    if replies[0] == "OK carried=2" {
      expect_nothing_rerun()
    } else {
      expect is_refused(replies[0], "no_build")
      expect is_refused(send("team", "DUE tue"), "not_carried")
    }
  })
}

test "when ceilings race with each other, a report and a carry, each comes wholly before or after" {
  delays = each([0ms, 0ms, 0ms, 0ms], [50ms, 0ms, 0ms, 25ms], [0ms, 50ms, 50ms, 25ms])
  with_slow_seed(mon => {
    _ = send_list("tue", "a,b,c,d,e,f")
    requests = [
      "CEILING mon 50",
      "CEILING mon 100",
      mon.run(5, "a,b,c", cost: 101),
      "CARRY tue mon",
    ]
    replies = simulate(only: [], () => tasks.map_index(4, i => {
      _ = tasks.sleep(delays[i])
      send("c{i}", requests[i])
    }))

    expect replies[..3] == ["OK ceiling=50", "OK ceiling=100", "OK fresh"]
    saved = send("team", "CEILING mon")
    expect replies[..2].has(saved)
    if saved == "OK ceiling=50" { expect_quick_seeds() } else { expect_slow_seed() }

    due = send("team", "DUE tue")
    if replies[3] == "OK carried=2" {
      expect due == "OK 2\nseed=2 settings=- cost=10\nseed=3 settings=- cost=20"
    } else {
      expect replies[3] == "OK carried=1" and due == "OK 1\nseed=1 settings=- cost=100"
    }
  })
}
