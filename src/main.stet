// A server that collects coverage reports from random tests. README.md describes its protocol.
import cli
import net
import system
import tasks
import server/listener
import server/saved_state
import server/saved_state_disk
import ./state { database }
import ./sweeper
import ./talk

// Collects coverage reports from random tests, and estimates how much remains undiscovered.
data Options is cli.Cli {
  listen: net.Address,  // where workers and readers connect
  data: cli.File?,      // the folder that holds the reports (data by default)
}

fn serve(address: net.Address) {
  has_listened = listener.serve(
    address.host,
    address.port,
    talk.options,
    port => Console.line("listening on {address.line_with_port(port)}"),
    connection => talk.handle_connection(edit connection),
    talk.send_goodbye,
    background: sweeper.run,
  )
  if not has_listened { tasks.quit(1) }
}

fn main() {
  system.private_file_modes()
  options = cli.read<Options>("worthwhile")
  data: Path = options.data?.path() else "data"
  with saved_state.Store = saved_state_disk.open_in(database, data) {
    database.upkeep().run(() => serve(options.listen))
  }
}
