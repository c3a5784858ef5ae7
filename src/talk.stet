// Handles one connection. A write gets its reply only once it's on disk.
import codec
import error
import net
import tasks
import server/auth_throttle
import server/config
import server/listener
import server/rules
import server/slots
import ./budget { max_choices }
import ./chooser
import ./protocol { ListSize }
import ./queries
import ./reading
import ./refusal { Refusal }
import ./state { database }
import ./suite
import ./terms { BuildName, max_name_size }

const max_line_size = 1 << 20
const max_auth_size = 1_024

// A list can take tens of megabytes, so only a few are read at once, and each has a time limit.
const max_uploads = 4
const transfer_timeout = 2m

// A query goes through a whole build, so only a few run at once.
const max_queries = 2
const max_query_wait = 2m

// Choosing seeds can take minutes, so it has slots of its own. src/budget.stet says how many.
const max_choice_wait = 2m

pub const options: listener.Options = listener.Options {
  idle_timeout: 1h,  // A worker is silent for as long as its test runs.
  request_read_timeout: transfer_timeout,
  shutdown_timeout: 4s,
  // Heavy requests wait for slots anyway, and a worker that has just connected shouldn't wait too.
  queues_new_callers: false,
  files_per_connection: 0,
  memory_per_connection: max_line_size,
}

// If there are no `tokens`, anyone who can connect may do anything.
pub fn handle_connection(edit connection: listener.Connection, tokens: config.Tokens?) {
  // With tokens, no request runs until the library has accepted one on this connection.
  claim before respond(_, _) {
    tokens is none or auth_throttle.verify_token_text returned :valid(_)
  }

  // The connections share a core, so none of them may choose seeds on it.
  claim suite.choose_seeds never called

  if tokens is some(known) {
    if not is_admitted(edit connection, known) { return connection.send(Refusal.denied.reply()) }

    connection.send("OK\n")
  }

  loop {
    connection.mark_idle()  // A shutdown doesn't wait for a connection that is between requests.
    line = connection.read_line(max_line_size)
    respond(edit connection, line) catch e {
      refusal = match e {
        Refusal(given) => given
        listener.EndReason(reason) => fail reason
        error.Error(failure) => {
          Log.line("the store failed: {failure}")
          if is_full(failure) { Refusal.full } else { Refusal.down }
        }
      }

      connection.send(refusal.reply())
      if refusal.closes { return }
    }
  }
}

fn is_full(failure: error.Error) -> Bool {
  // A request that may have taken effect is never told that it changed nothing.
  claim if result { failure.effect is :not_applied }

  failure.had_no_effect() and failure.cause is :full | :no_memory
}

fn is_admitted(edit connection: listener.Connection, tokens: config.Tokens) -> Bool {
  connection.mark_idle()
  line = connection.read_line(max_auth_size)
  token = line.utf8()?.strip_prefix("AUTH ") else return false
  auth_throttle.verify_token_text(connection.socket, token, tokens) is :valid(_)
}

pub fn send_goodbye(socket: net.Conn, reason: listener.EndReason) {
  match reason {
    :full => _ = Net.write(socket, Refusal.crowded.reply())
    :too_long => _ = Net.write(socket, Refusal.too_long.reply())
    :draining | :idle | :stopped(_) | :closed | :aborted => {}
  }
}

fn respond(edit connection: listener.Connection, line: [u8]) {
  request = protocol.parse(line) else fail Refusal.unknown
  match request {
    :list(build, size) => {
      reply = slots.run_when_free(
        "uploads",
        () => max_uploads,
        transfer_timeout,
        max_per_tenant: max_uploads - 1,  // One machine can't shut out the others.
        () => add_list(edit connection, build, size),
      )

      connection.send(reply else fail Refusal.crowded)
    }
    :run(build, report) => {
      novelty = database.change(rules.no_caller(), (state, _) => state.add_report(build, report))
      connection.send("OK {novelty.name}\n")
    }
    :seeds(build) => {
      reply = in_choice_slot(edit connection, () => chooser.seeds(build))
      connection.send(reply)
    }
    :carry(build, earlier) => {
      count = in_choice_slot(edit connection, () => carry(build, earlier))
      connection.send("OK carried={count}\n")
    }
    :set_ceiling(build, ceiling) => {
      database.change(rules.no_caller(), (state, _) => state.set_ceiling(build, ceiling))
      connection.send(queries.ceiling_reply(ceiling))
    }
    :drop(build) => {
      database.change(rules.no_caller(), (state, tx) => {
        tx.allow_when_full()
        state.drop_build(build)
      })

      connection.send("OK\n")
    }
    :query(query) => {
      reply = in_query_slot(() => reading.read_latest(state => queries.answer(state, query)))
      connection.send(reply)
    }
  }
}

fn in_query_slot<T, E>(work: fn() -> T fails E) -> T {
  slots.run_when_free("queries", () => max_queries, max_query_wait, work) else fail Refusal.busy
}

fn in_choice_slot<T, E>(edit connection: listener.Connection, work: fn() -> T fails E) -> T {
  connection.flush()  // The replies to earlier requests mustn't wait for the choice.
  slots.run_when_free("choices", () => max_choices, max_choice_wait, work) else fail Refusal.busy
}

// The seeds are chosen outside the change, since reports wait for a change.
fn carry(name: BuildName, earlier: BuildName) -> Size {
  match chooser.plan_carry(name, earlier) {
    :done(count) => count
    :save(builds, made) =>
      database.change(rules.no_caller(), (state, _) => state.add_carry(name, builds, made))
  }
}

fn add_list(edit connection: listener.Connection, build_word: Str, size: ListSize) -> Text {
  var lines = List<List<u8>>()
  tasks.limit_waits(transfer_timeout, () => {
    for _ in 0..size { lines.push(connection.read_line(max_name_size)) }
  })

  build = protocol.parse_build(build_word)
  list = protocol.parse_list(lines)
  id = database.change(rules.no_caller(), (state, _) => state.add_list(build, list))
  "OK {codec.hex(id)}\n"
}
