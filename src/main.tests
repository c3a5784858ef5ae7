// These tests run the real main on a simulated network, disk and clock.
import server/scenarios { power_loss, start, write_bytes }

with scenarios

fn with_server(scenario: fn()) {
  scenarios.run(main, settings: ["--listen", "127.0.0.1:8090"], scenario)
}

// Sends a request on the named connection, which stays open. Returns the reply, which is empty if
// there wasn't one.
fn send(connection: Str, request: Str) -> Text {
  write_bytes(connection, "{request}\n", 10s).bytes().utf8_lossy().trim_end()
}

fn is_refused(reply: Str, code: Str) -> Bool {
  reply.starts_with("ERR {code} ") and reply.lines().size == 1
}

// ## Checkpoint lists

test "a build's lists are matched by name, and survive a power failure" {
  with_server(() => {
    expect send("a", "LIST nightly 2\nopen\nint f(int, char)") == "OK listed=2"
    power_loss()
    start([])
    expect send("b", "LIST nightly 2\r\nclose\r\nopen\r") == "OK listed=3"
    expect send("b", "LIST other 1\nopen") == "OK listed=1"
  })
}

test "a bad list is read to its end and refused, and the connection goes on" {
  with_server(() => {
    expect is_refused(send("a", "LIST nightly 3\nx\ny\nx"), "duplicate_checkpoint")
    expect is_refused(send("a", "LIST naïve 2\nx\ny"), "bad_build")
    for name in ["", " x", "x\ty", "\u{1b}[2J"] {
      expect is_refused(send("a", "LIST nightly 2\n{name}\ny"), "bad_checkpoint")
    }

    expect send("a", "LIST nightly 1\nz") == "OK listed=1"
  })
}

test "a line that isn't a command closes the connection, and the lines after it aren't run" {
  with_server(() => {
    for line in ["HELLO", "", "LIST nightly", "LIST nightly 0", "LIST nightly 100001"] {
      reply = write_bytes("stranger {line}", "{line}\nLIST nightly 1\nx\n", 1s)
      expect reply.bytes() == "ERR unknown not a command\n" and reply.is_closed()
    }

    expect send("a", "LIST nightly 1\ny") == "OK listed=1"
  })
}

test "a name may have 256 bytes, and a longer one closes the connection" {
  with_server(() => {
    expect send("a", "LIST nightly 1\n{"x".repeat(256)}\r") == "OK listed=1"
    reply = write_bytes("a", "LIST nightly 1\n{"x".repeat(257)}\n", 1s)
    expect is_refused(reply.bytes().utf8_lossy(), "too_long") and reply.is_closed()
  })
}
