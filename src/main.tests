// These tests run the real main on a simulated network, disk and clock.
import codec
import sha256
import server/scenarios { power_loss, start, write_bytes }

with scenarios

fn with_server(scenario: fn()) {
  scenarios.run(main, settings: ["--listen", "127.0.0.1:8090"], scenario)
}

// Sends a request on the named connection, which stays open. Returns the reply, which is empty if
// there wasn't one.
fn send(connection: Str, request: Str) -> Text {
  write_bytes(connection, "{request}\n", 10s).bytes().utf8_lossy().trim_end()
}

fn is_refused(reply: Str, code: Str) -> Bool {
  reply.starts_with("ERR {code} ") and reply.lines().size == 1
}

// Works out a list's id as README.md tells a worker to.
fn list_id(lines: Str) -> Text { codec.hex(sha256.sha256("{lines}\n")) }

// ## Checkpoint lists

test "a list's id depends only on its names and their order" {
  with_server(() => {
    names = "open\nint f(int, char)"
    expect send("a", "LIST nightly 2\n{names}") == "OK {list_id(names)}"
    power_loss()
    start([])
    expect send("b", "LIST nightly 2\r\nopen\r\nint f(int, char)\r") == "OK {list_id(names)}"
    expect send("b", "LIST other 2\n{names}") == "OK {list_id(names)}"
  })
}

test "a bad list is read to its end and refused, and the connection goes on" {
  with_server(() => {
    expect is_refused(send("a", "LIST nightly 3\nx\ny\nx"), "duplicate_checkpoint")
    expect is_refused(send("a", "LIST naïve 2\nx\ny"), "bad_build")
    for name in ["", " x", "x\ty", "\u{1b}[2J"] {
      expect is_refused(send("a", "LIST nightly 2\n{name}\ny"), "bad_checkpoint")
    }

    expect send("a", "LIST nightly 1\nz") == "OK {list_id("z")}"
  })
}

test "a line that isn't a command closes the connection, and the lines after it aren't run" {
  with_server(() => {
    for line in ["HELLO", "", "LIST nightly", "LIST nightly 0", "LIST nightly 100001"] {
      reply = write_bytes("stranger {line}", "{line}\nLIST nightly 1\nx\n", 1s)
      expect reply.bytes() == "ERR unknown not a command\n" and reply.is_closed()
    }

    expect send("a", "LIST nightly 1\ny") == "OK {list_id("y")}"
  })
}

test "a name may have 256 bytes, and a longer one closes the connection" {
  with_server(() => {
    longest = "x".repeat(256)
    expect send("a", "LIST nightly 1\n{longest}\r") == "OK {list_id(longest)}"
    reply = write_bytes("a", "LIST nightly 1\n{longest}x\n", 1s)
    expect is_refused(reply.bytes().utf8_lossy(), "too_long") and reply.is_closed()
  })
}
