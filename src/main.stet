// A server that collects coverage reports from random tests. README.md describes its protocol.
import cli
import cores
import net
import settings
import system
import tasks
import server/config
import server/listener
import server/mailbox
import server/saved_state
import server/saved_state_disk
import ./chooser
import ./state { database }
import ./sweeper
import ./talk

// Collects coverage reports from random tests, and estimates how much remains undiscovered.
data Options is cli.Cli {
  listen: net.Address,  // where workers and readers connect
  data: cli.File?,      // the folder that holds the reports (data by default)
  require_token: Bool,  // refuse to start unless TOKENS has some
}

// A carry is one change, and the largest copies 100,000 settings and as many names, or 90 MB.
const store_options: saved_state.Options = saved_state.Options { max_change_bytes: 128 << 20 }

fn serve(address: net.Address, tokens: config.Tokens?) {
  has_listened = listener.serve(
    address.host,
    address.port,
    talk.options,
    port => Console.line("listening on {address.line_with_port(port)}"),
    connection => talk.handle_connection(edit connection, tokens),
    talk.send_goodbye,
    background: sweeper.run,
  )
  if not has_listened { tasks.quit(1) }
}

// One core has all the connections, and another chooses seeds.
fn run_cores(address: net.Address, tokens: config.Tokens?) {
  with chooser.Jobs = mailbox.new() {
    cores.each(2, core => {
      if core == 1 { return chooser.run() }
      serve(address, tokens)
      chooser.Jobs.close()
    })
  }
}

// An empty TOKENS counts as unset, so without `is_required` a secret that goes missing would let
// everyone in.
fn read_tokens(is_required: Bool) -> config.Tokens? {
  if is_required or settings.has("TOKENS") { config.tokens_from_env("TOKENS") } else { none }
}

fn main() {
  system.private_file_modes()
  options = cli.read<Options>("worthwhile")
  tokens = read_tokens(options.require_token)
  data: Path = options.data?.path() else "data"
  with saved_state.Store = saved_state_disk.open_in(database, data, store_options) {
    database.upkeep().run(() => run_cores(options.listen, tokens))
  }
}
