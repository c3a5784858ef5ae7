// What workers send: checkpoint lists, and the runs that are reported on them.
import server/scenarios { close, power_loss, start, write_bytes }
import ./setup { expect_fresh, is_refused, list_id, send, send_list, with_server }

with scenarios

// ## Checkpoint lists

test "a list's id depends only on its names and their order" {
  with_server(() => {
    names = "open\nint f(int, char)"
    expect send("a", "LIST nightly 2\n{names}") == "OK {list_id(names)}"
    power_loss()
    start([])
    expect send("b", "LIST nightly 2\r\nopen\r\nint f(int, char)\r") == "OK {list_id(names)}"
    expect send("b", "LIST other 2\n{names}") == "OK {list_id(names)}"
  })
}

test "a bad list is read to its end and refused, and the connection goes on" {
  with_server(() => {
    expect is_refused(send("a", "LIST nightly 3\nx\ny\nx"), "duplicate_checkpoint")
    expect is_refused(send("a", "LIST naïve 2\nx\ny"), "bad_build")
    for name in ["", " x", "x\ty", "\u{1b}[2J"] {
      expect is_refused(send("a", "LIST nightly 2\n{name}\ny"), "bad_checkpoint")
    }

    expect send("a", "LIST nightly 1\nz") == "OK {list_id("z")}"
  })
}

test "a name may have 256 bytes, and a longer one closes the connection" {
  with_server(() => {
    longest = "x".repeat(256)
    expect send("a", "LIST nightly 1\n{longest}\r") == "OK {list_id(longest)}"
    reply = write_bytes("a", "LIST nightly 1\n{longest}x\n", 1s)
    expect reply.bytes() == "ERR too_long the line is over its limit\n" and reply.is_closed()
  })
}

test "a build's name may have 128 characters, and the connection goes on after a longer one" {
  with_server(() => {
    longest = "x".repeat(128)
    expect send("a", "LIST {longest} 1\na") == "OK {list_id("a")}"
    expect is_refused(send("a", "LIST {longest}x 1\na"), "bad_build")
    expect send("a", "BUILDS") == "OK 1\nbuild={longest}"
  })
}

test "reports on different lists are merged by name, and never by position" {
  with_server(() => {
    first = send_list("mon", "a,b")
    second = send_list("mon", "c,a")
    for report in [first.run(1, "a"), second.run(2, "c"), second.run(3, "a")] {
      expect_fresh(report)
    }

    expect send("team", "RARE mon") == """
      OK 2
      runs=1 seed=2 settings=- checkpoint=c
      runs=2 seed=1 settings=- checkpoint=a
      """
  })
}

// ## Runs

test "a seed is fresh once for each choice of settings, however it's spelled" {
  with_server(() => {
    mon = send_list("mon", "a,b")
    expect send("w", mon.run_spelled("7 10 size=9,depth=3 0")) == "OK fresh"
    expect send("w", mon.run_spelled("007 99 depth=3,size=9 1")) == "OK repeat"
    expect send("w", send_list("mon", "b,a").run_spelled("7 10 depth=3,size=9 1")) == "OK repeat"
    expect send("w", mon.run_spelled("7 10 depth=4,size=9 0")) == "OK fresh"
    expect send("w", mon.run_spelled("18446744073709551615 0 -")) == "OK fresh"

    power_loss()
    start([])
    expect send("after", mon.run_spelled("7 10 depth=3,size=9 0")) == "OK repeat"
    expect send("after", send_list("tue", "a").run_spelled("7 10 depth=3,size=9 0")) == "OK fresh"
  })
}

test "a refused report doesn't use up its seed" {
  with_server(() => {
    mon = send_list("mon", "a,b")
    tue = send_list("tue", "a")
    for (request, code) in [
      ("RUN missing {mon.list_id()} 1 1 - 0", "no_build"),
      ("RUN mon {tue.list_id()} 1 1 - 0", "no_list"),
      ("RUN mon abcd 1 1 - 0", "bad_list"),
      (mon.run_spelled("-1 1 - 0"), "bad_seed"),
      (mon.run_spelled("18446744073709551616 1 - 0"), "bad_seed"),
      (mon.run_spelled("1 1.5 - 0"), "bad_cost"),
      (mon.run_spelled("1 1000000000000001 - 0"), "bad_cost"),
      (mon.run_spelled("1 1 0 1"), "bad_settings"),
      (mon.run_spelled("1 1 - 0 2"), "bad_position"),
      (mon.run_spelled("1 1 - -1"), "bad_position"),
      (mon.run_spelled("1 1 - 99999999999999999999"), "bad_position"),
    ] {
      expect is_refused(send("w", request), code)
    }

    expect send("w", mon.run(1, "a")) == "OK fresh"
  })
}

test "a report that's cut off isn't counted" {
  with_server(() => {
    mon = send_list("mon", "a,b")
    _ = write_bytes("dying", mon.run(1, "a"), 1s)
    close("dying")
    expect_fresh(mon.run(1, "a,b"))
  })
}
